// Linear equations, and whether two of them have the same solutions.
import ./fractions { Fraction }
import ./linear { Linear }

// `letter` is the name of the unknown, if the equation mentions one.
pub data Equation { left: Linear, right: Linear, letter: Char? }

pub fn Equation.word_count(self) -> Int { @left.word_count() + @right.word_count() }

pub fn Equation.agrees_on_letter(self, other: Equation) -> Bool {
  @letter is none or other.letter is none or @letter == other.letter
}

pub spec fn Equation.is_solved_by(self, x: Fraction) -> Bool {
  x.bottom != 0 and @left.at(x).equals(@right.at(x))
}

pub spec fn are_equivalent(a: Equation, b: Equation) -> Bool {
  every x: Fraction { a.is_solved_by(x) == b.is_solved_by(x) }
}

pub fn have_same_solutions(a: Equation, b: Equation) -> Bool {
  claim result == are_equivalent(a, b)

  have_same_roots(a.difference(), b.difference())
}

// Whether they're the same line once each side is simplified, left for left and right for right.
pub fn have_same_sides(a: Equation, b: Equation) -> Bool {
  claim result == (a.left.always_equals(b.left) and a.right.always_equals(b.right))

  a.left.is_same_as(b.left) and a.right.is_same_as(b.right)
}

// Whether each has on its left what the other has on its right, once each side is simplified.
pub fn have_swapped_sides(a: Equation, b: Equation) -> Bool {
  claim result == (a.left.always_equals(b.right) and a.right.always_equals(b.left))

  a.left.is_same_as(b.right) and a.right.is_same_as(b.left)
}

spec fn is_root(expression: Linear, x: Fraction) -> Bool {
  x.bottom != 0 and expression.at(x).top == 0
}

fn Equation.difference(self) -> Linear {
  claim every x: Fraction { is_root(result, x) == @is_solved_by(x) }

  difference = @left.minus(@right)
  prove every x: Fraction { is_root(difference, x) == @is_solved_by(x) } by {
    spec left = @left.at(x)
    spec right = @right.at(x)
    zero_together(
      x.bottom,
      difference.at(x).top,
      1,
      left.top * right.bottom - right.top * left.bottom,
    )
  }

  difference
}

fn have_same_roots(a: Linear, b: Linear) -> Bool {
  claim result == every x: Fraction { is_root(a, x) == is_root(b, x) }

  // If their roots differ, then one of these four numbers shows it.
  prove is_root(a, Fraction { top: 0, bottom: 1 }) == a.offset.is_zero()
  prove is_root(a, Fraction { top: 1, bottom: 1 }) == (a.slope.value() + a.offset.value() == 0)
  prove a.is_constant() or is_root(a, Fraction { top: -a.offset.value(), bottom: a.slope.value() })
  prove b.is_constant() or is_root(b, Fraction { top: -b.offset.value(), bottom: b.slope.value() })

  // Every number is a root of 0, and no number is a root of any other constant.
  if a.is_constant() and b.is_constant() { return a.offset.is_zero() == b.offset.is_zero() }
  if a.is_constant() or b.is_constant() { return false }

  are_proportional = a.slope.mul(b.offset).compare(b.slope.mul(a.offset)) == 0
  prove every x: Fraction {
    if are_proportional { is_root(a, x) == is_root(b, x) }
  } by {
    zero_together(b.slope.value(), a.at(x).top, a.slope.value(), b.at(x).top)
  }

  are_proportional
}

proof fn zero_together(a_factor: Int, a: Int, b_factor: Int, b: Int) {
  require a_factor * a == b_factor * b
  claim if a_factor != 0 and b_factor != 0 { (a == 0) == (b == 0) }
}
