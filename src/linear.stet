// Exact arithmetic on expressions that are linear in one unknown. Each operation claims to do the
// same as a Form's, and `meanings.forms_follow_fractions` shows that those are right for any x.
import big { Integer }
import ./fractions { Fraction }
import ./meanings { Form }

// The expression (slope * x + offset) / denominator. It isn't kept in lowest terms, because finding
// the common factor of two enormous numbers would take far longer than a student's turn.
pub type Linear {
  pub readonly slope: Integer,
  pub readonly offset: Integer,
  pub readonly denominator: Integer,
}
  claim @denominator.value() != 0

pub type ArithmeticError = not_linear | division_by_zero

pub spec fn Linear.form(self) -> Form {
  Form { slope: @slope.value(), offset: @offset.value(), denominator: @denominator.value() }
}

pub spec fn Linear.at(self, x: Fraction) -> Fraction { @form().at(x) }

pub fn Linear.fraction(take top: Integer, take bottom: Integer) -> Linear {
  require not bottom.is_zero()
  claim result.form() == Form { offset: top.value(), denominator: bottom.value() }
  claim every x: Fraction {
    result.at(x).equals(Fraction { top: top.value(), bottom: bottom.value() })
  }

  Linear { slope: Integer.from_int(0), offset: top, denominator: bottom }
}

pub fn Linear.of(number: Int) -> Linear {
  claim result.form() == Form { offset: number }

  Linear.fraction(Integer.from_int(number), Integer.from_int(1))
}

pub fn Linear.unknown() -> Linear {
  claim result.form() == Form { slope: 1 }
  claim every x: Fraction { result.at(x).equals(x) }

  Linear {
    slope: Integer.from_int(1),
    offset: Integer.from_int(0),
    denominator: Integer.from_int(1),
  }
}

pub fn Linear.is_constant(self) -> Bool { @slope.is_zero() }

pub fn Linear.is_negative(self) -> Bool {
  claim result == @form().is_negative()

  sign = @denominator.sign()
  @slope.sign() != sign and @offset.sign() != sign and not (@slope.is_zero() and @offset.is_zero())
}

// The number of 64-bit words that it takes up.
pub fn Linear.word_count(self) -> Int {
  @slope.magnitude.limbs.size + @offset.magnitude.limbs.size + @denominator.magnitude.limbs.size
}

pub fn Linear.x_term(self) -> Linear {
  claim result.form() == Form { ..@form(), offset: 0 }

  Linear { slope: @slope, offset: Integer.from_int(0), denominator: @denominator }
}

pub fn Linear.number(self) -> Linear { Linear.fraction(@offset, @denominator) }

pub fn Linear.coefficient(self) -> Linear { Linear.fraction(@slope, @denominator) }

pub fn Linear.negated(self) -> Linear {
  claim result.form() == @form().negated()

  Linear { slope: @slope.neg(), offset: @offset.neg(), denominator: copy @denominator }
}

pub fn Linear.plus(self, other: Linear) -> Linear {
  claim result.form() == @form().plus(other.form())

  Linear {
    slope: @slope.mul(other.denominator).add(other.slope.mul(@denominator)),
    offset: @offset.mul(other.denominator).add(other.offset.mul(@denominator)),
    denominator: @denominator.mul(other.denominator),
  }
}

pub fn Linear.minus(self, other: Linear) -> Linear { @plus(other.negated()) }

pub fn Linear.times(self, other: Linear) -> Linear fails ArithmeticError {
  claim succeeds == (@is_constant() or other.is_constant())
  claim if succeeds { @form().times(other.form()) == result.form() }

  if not @is_constant() and not other.is_constant() { fail :not_linear }
  Linear {
    slope: @slope.mul(other.offset).add(other.slope.mul(@offset)),
    offset: @offset.mul(other.offset),
    denominator: @denominator.mul(other.denominator),
  }
}

pub fn Linear.over(self, divisor: Linear) -> Linear fails ArithmeticError {
  claim succeeds == (divisor.is_constant() and divisor.offset.value() != 0)
  claim if succeeds { @form().over(divisor.form()) == result.form() }

  if not divisor.is_constant() { fail :not_linear }
  if divisor.offset.is_zero() { fail :division_by_zero }
  Linear {
    slope: @slope.mul(divisor.denominator),
    offset: @offset.mul(divisor.denominator),
    denominator: @denominator.mul(divisor.offset),
  }
}

pub fn Linear.is_same_as(self, other: Linear) -> Bool {
  claim result == @form().always_equals(other.form())

  difference = @minus(other)

  // Two that differ anywhere differ at 0 or at 1.
  spec zero = Fraction { top: 0, bottom: 1 }
  spec one = Fraction { top: 1, bottom: 1 }
  prove @at(zero).equals(other.at(zero)) == difference.offset.is_zero()
  prove @at(one).equals(other.at(one))
    == (difference.slope.value() + difference.offset.value() == 0)

  difference.slope.is_zero() and difference.offset.is_zero()
}
