// What expressions and equations stand for, in whole numbers of any size. Only claims use these.
import ./fractions { Fraction }

// The expression (slope * x + offset) / denominator.
pub spec data Form { slope: Int = 0, offset: Int = 0, denominator: Int = 1 }

// The expression's value when the unknown is `x`.
pub spec fn Form.at(self, x: Fraction) -> Fraction {
  Fraction { top: @slope * x.top + @offset * x.bottom, bottom: @denominator * x.bottom }
}

pub spec fn Form.always_equals(self, other: Form) -> Bool {
  every x: Fraction { @at(x).equals(other.at(x)) }
}

// Whether it's below 0 for every positive value of the unknown, like -6 or -2x - 1.
pub spec fn Form.is_negative(self) -> Bool {
  @slope * @denominator <= 0 and @offset * @denominator <= 0 and (@slope != 0 or @offset != 0)
}

pub spec fn Form.negated(self) -> Form {
  Form { slope: -@slope, offset: -@offset, denominator: @denominator }
}

pub spec fn Form.plus(self, other: Form) -> Form {
  Form {
    slope: @slope * other.denominator + other.slope * @denominator,
    offset: @offset * other.denominator + other.offset * @denominator,
    denominator: @denominator * other.denominator,
  }
}

// Returns none if the product isn't linear.
pub spec fn Form.times(self, other: Form) -> Form? {
  if @slope != 0 and other.slope != 0 { return none }
  Form {
    slope: @slope * other.offset + other.slope * @offset,
    offset: @offset * other.offset,
    denominator: @denominator * other.denominator,
  }
}

// Returns none unless the divisor is a number other than 0.
pub spec fn Form.over(self, divisor: Form) -> Form? {
  if divisor.slope != 0 or divisor.offset == 0 { return none }
  Form {
    slope: @slope * divisor.denominator,
    offset: @offset * divisor.denominator,
    denominator: @denominator * divisor.offset,
  }
}

pub proof fn forms_follow_fractions(a: Form, b: Form, x: Fraction) {
  claim a.negated().at(x).equals(a.at(x).negated())
  claim a.plus(b).at(x).equals(a.at(x).plus(b.at(x)))
  claim if a.times(b) is some(product) { product.at(x).equals(a.at(x).times(b.at(x))) }
  claim if a.over(b) is some(quotient) { quotient.at(x).equals(a.at(x).over(b.at(x))) }
}

// An equation. `letter` is the name of its unknown, if it mentions one.
pub spec data Meaning { left: Form, right: Form, letter: Char? }

pub spec fn Meaning.is_solved_by(self, x: Fraction) -> Bool {
  x.bottom != 0 and @left.at(x).equals(@right.at(x))
}

pub spec fn Meaning.is_equivalent_to(self, other: Meaning) -> Bool {
  every x: Fraction { @is_solved_by(x) == other.is_solved_by(x) }
}

pub spec fn Meaning.changes_letter_of(self, other: Meaning) -> Bool {
  @letter is some(own) and other.letter is some(others) and own != others
}

pub spec fn Meaning.has_sides_of(self, other: Meaning) -> Bool {
  @left.always_equals(other.left) and @right.always_equals(other.right)
}

pub spec fn Meaning.swapped(self) -> Meaning { Meaning { ..self, left: @right, right: @left } }
