// The sound steps that a working may take. Each starts from sides that are simplified to an x term
// and a number.
import ./effort { Effort }
import ./equation { Equation, proportion_keeps_solutions }
import ./meanings { Form, Meaning }

pub type Step = simplify | from_left(Move) | from_right(Move)

// `move_both` moves this side's x term and the other side's number. `divide` divides both sides by
// this side's coefficient of x.
pub type Move = move_x_term | move_number | move_both | divide

pub const sound_steps: List<Step> =
  [Step.simplify] + Move.all.flat_map(move => [Step.from_left(move), Step.from_right(move)])

// Returns none if it would divide by 0. Each side stays where it was.
pub fn Step.apply(self, line: Equation, edit effort: Effort) -> Equation? {
  claim if result is some(next) { next.meaning().is_equivalent_to(line.meaning()) }

  effort.spend(4)
  effort.spend_on_words(line.word_count() * line.word_count())
  match self {
    :simplify => line
    :from_left(move) => move.from_left(line)
    :from_right(move) => (try move.from_left(line.swapped())).swapped()
  }
}

fn Move.from_left(self, line: Equation) -> Equation? {
  claim if result is some(next) { next.meaning().is_equivalent_to(line.meaning()) }

  Equation { left, right, letter } = line
  (new_left, new_right) = match self {
    :move_x_term => (left.number(), right.minus(left.x_term()))
    :move_number => (left.x_term(), right.minus(left.number()))
    :move_both => (left.number().minus(right.number()), right.x_term().minus(left.x_term()))
    :divide => (left.over(left.coefficient()), right.over(left.coefficient())) catch _ {
      return none
    }
  }

  next = Equation { left: new_left, right: new_right, letter }
  proof moves_keep_solutions(self, line.meaning(), next.meaning())
  next
}

// Each move multiplies the gap between the sides by a number that isn't 0.
proof fn moves_keep_solutions(move: Move, line: Meaning, next: Meaning) {
  spec (a, b, d) = (line.left.slope, line.left.offset, line.left.denominator)
  spec (c, e, f) = (line.right.slope, line.right.offset, line.right.denominator)

  require d != 0 and f != 0 and (move is not :divide or a != 0)
  require (next.left, next.right) == match move {
    :move_x_term => (form(0, b, d), form(c * d - a * f, e * d, f * d))
    :move_number => (form(a, 0, d), form(c * d, e * d - b * f, f * d))
    :move_both => (form(0, b * f - e * d, d * f), form(c * d - a * f, 0, f * d))
    :divide => (form(a * d, b * d, d * a), form(c * d, e * d, f * a))
  }

  claim next.is_equivalent_to(line)

  match move {
    :move_x_term => proportion_keeps_solutions(1, next, d, line)
    :move_number => proportion_keeps_solutions(1, next, d, line)
    :move_both => proportion_keeps_solutions(1, next, d * f, line)
    :divide => proportion_keeps_solutions(1, next, d * a, line)
  }
}

spec fn form(slope: Int, offset: Int, denominator: Int) -> Form {
  Form { slope, offset, denominator }
}
