// The sound steps that a working may take. Each starts from sides that are simplified to an x term
// and a number.
import ./effort { Effort }
import ./equation { Equation }

pub type Step = simplify | from_left(Move) | from_right(Move)

// `move_both` moves this side's x term and the other side's number. `divide` divides both sides by
// this side's coefficient of x.
pub type Move = move_x_term | move_number | move_both | divide

pub const sound_steps: List<Step> =
  [Step.simplify] + Move.all.flat_map(move => [Step.from_left(move), Step.from_right(move)])

// Returns none if it would divide by 0. Each side stays where it was.
pub fn Step.apply(self, line: Equation, edit effort: Effort) -> Equation? {
  claim if result is some(next) { next.meaning().is_equivalent_to(line.meaning()) }

  effort.spend(4)
  effort.spend_on_words(line.word_count() * line.word_count())
  match self {
    :simplify => line
    :from_left(move) => move.from_left(line)
    :from_right(move) => (try move.from_left(line.swapped())).swapped()
  }
}

fn Move.from_left(self, line: Equation) -> Equation? {
  claim if result is some(next) { next.meaning().is_equivalent_to(line.meaning()) }

  Equation { left, right, letter } = line
  (new_left, new_right) = match self {
    :move_x_term => (left.number(), right.minus(left.x_term()))
    :move_number => (left.x_term(), right.minus(left.number()))
    :move_both => (left.number().minus(right.number()), right.x_term().minus(left.x_term()))
    :divide => (left.over(left.coefficient()), right.over(left.coefficient())) catch _ {
      return none
    }
  }

  Equation { left: new_left, right: new_right, letter }
}
