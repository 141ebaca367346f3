// Linear equations, and whether two of them have the same solutions.
import ./fractions { Fraction }
import ./linear { Linear }
import ./meanings { Form, Meaning }

// `letter` is the name of the unknown, if the equation mentions one.
pub data Equation { left: Linear, right: Linear, letter: Char? }

pub spec fn Equation.meaning(self) -> Meaning {
  Meaning { left: @left.form(), right: @right.form(), letter: @letter }
}

pub fn Equation.word_count(self) -> Int { @left.word_count() + @right.word_count() }

pub fn Equation.swapped(self) -> Equation {
  Equation { left: @right, right: @left, letter: @letter }
}

pub fn Equation.agrees_on_letter(self, other: Equation) -> Bool {
  claim result == not @meaning().changes_letter_of(other.meaning())

  @letter is none or other.letter is none or @letter == other.letter
}

pub fn have_same_solutions(a: Equation, b: Equation) -> Bool {
  claim result == a.meaning().is_equivalent_to(b.meaning())

  have_same_roots(a.difference(), b.difference())
}

// Whether they're the same line once each side is simplified, left for left and right for right.
pub fn have_same_sides(a: Equation, b: Equation) -> Bool {
  claim result == a.meaning().has_sides_of(b.meaning())

  a.left.is_same_as(b.left) and a.right.is_same_as(b.right)
}

// Whether each has on its left what the other has on its right, once each side is simplified.
pub fn have_swapped_sides(a: Equation, b: Equation) -> Bool {
  claim result == a.meaning().has_sides_of(b.meaning().swapped())

  a.left.is_same_as(b.right) and a.right.is_same_as(b.left)
}

spec fn is_root(expression: Linear, x: Fraction) -> Bool {
  x.bottom != 0 and expression.at(x).top == 0
}

fn Equation.difference(self) -> Linear {
  claim every x: Fraction { is_root(result, x) == @meaning().is_solved_by(x) }

  difference = @left.minus(@right)
  prove every x: Fraction { is_root(difference, x) == @meaning().is_solved_by(x) } by {
    solutions_close_the_gap(@meaning(), x)
  }

  difference
}

fn have_same_roots(a: Linear, b: Linear) -> Bool {
  claim result == every x: Fraction { is_root(a, x) == is_root(b, x) }

  // If their roots differ, then one of these four numbers shows it.
  prove is_root(a, Fraction { top: 0, bottom: 1 }) == a.offset.is_zero()
  prove is_root(a, Fraction { top: 1, bottom: 1 }) == (a.slope.value() + a.offset.value() == 0)
  prove a.is_constant() or is_root(a, Fraction { top: -a.offset.value(), bottom: a.slope.value() })
  prove b.is_constant() or is_root(b, Fraction { top: -b.offset.value(), bottom: b.slope.value() })

  // Every number is a root of 0, and no number is a root of any other constant.
  if a.is_constant() and b.is_constant() { return a.offset.is_zero() == b.offset.is_zero() }
  if a.is_constant() or b.is_constant() { return false }

  are_proportional = a.slope.mul(b.offset).compare(b.slope.mul(a.offset)) == 0
  prove every x: Fraction {
    if are_proportional { is_root(a, x) == is_root(b, x) }
  } by {
    zero_together(b.slope.value(), a.at(x).top, a.slope.value(), b.at(x).top)
  }

  are_proportional
}

// Whether left minus right, without its denominator, is the same in both once each is multiplied by
// its factor.
spec fn are_in_proportion(a_factor: Int, a: Meaning, b_factor: Int, b: Meaning) -> Bool {
  a_factor * gap(a).slope == b_factor * gap(b).slope
    and a_factor * gap(a).offset == b_factor * gap(b).offset
}

spec fn gap(line: Meaning) -> Form { line.left.plus(line.right.negated()) }

pub proof fn proportion_keeps_solutions(a_factor: Int, a: Meaning, b_factor: Int, b: Meaning) {
  require a_factor != 0 and b_factor != 0 and are_in_proportion(a_factor, a, b_factor, b)
  claim a.is_equivalent_to(b)

  prove every x: Fraction { a.is_solved_by(x) == b.is_solved_by(x) } by {
    solutions_close_the_gap(a, x)
    solutions_close_the_gap(b, x)  // The argument is the same for both lines.
    zero_together(a_factor, gap(a).at(x).top, b_factor, gap(b).at(x).top)
  }
}

proof fn solutions_close_the_gap(line: Meaning, x: Fraction) {
  claim line.is_solved_by(x) == (x.bottom != 0 and gap(line).at(x).top == 0)

  spec left = line.left.at(x)
  spec right = line.right.at(x)
  zero_together(x.bottom, gap(line).at(x).top, 1, left.top * right.bottom - right.top * left.bottom)
}

pub proof fn same_sides_keep_solutions(a: Equation, b: Equation) {
  require a.meaning().has_sides_of(b.meaning())
  claim a.meaning().is_equivalent_to(b.meaning())

  same_sides_are_in_proportion(a.left.form(), b.left.form())
  same_sides_are_in_proportion(a.right.form(), b.right.form())
  spec a_bottom = gap(a.meaning()).denominator
  spec b_bottom = gap(b.meaning()).denominator
  proportion_keeps_solutions(b_bottom, a.meaning(), a_bottom, b.meaning())
}

proof fn same_sides_are_in_proportion(a: Form, b: Form) {
  require a.always_equals(b)
  claim a.offset * b.denominator == b.offset * a.denominator
  claim a.slope * b.denominator == b.slope * a.denominator

  spec zero = Fraction { top: 0, bottom: 1 }
  spec one = Fraction { top: 1, bottom: 1 }
  prove a.at(zero).equals(b.at(zero)) and a.at(one).equals(b.at(one))
}

proof fn zero_together(a_factor: Int, a: Int, b_factor: Int, b: Int) {
  require a_factor * a == b_factor * b
  claim if a_factor != 0 and b_factor != 0 { (a == 0) == (b == 0) }
}
