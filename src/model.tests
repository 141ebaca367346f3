// A plain model of what each slip means. It works on the values of a line's terms, where the real
// code edits the line's text.
import ./hints { Hint }
import ./linear { Linear }
import ./slips { Slip }

// With so few numbers, different slips often give the same line, and a side is often 0.
type Digit = Int where 1 <= it <= 3

type Shape =
  | zero
  | number(Digit)
  | unknown
  | multiple(Digit)
  | fraction(top: Digit?, bottom: Digit)
  | bracket(Digit?)
  | bracketed(Term)

data Term { is_negative: Bool, shape: Shape }
type Side = List<Term> where 1 <= it.size <= 3

pub data Line { left: Side, right: Side }

// A line, with each side simplified.
pub data Sides { left: Linear, right: Linear }

// The line that a slip gives, and the hint that names it.
pub data Slipped { hint: Hint, sides: Sides }

pub fn Line.text(self) -> Text { "{side_text(@left)} = {side_text(@right)}" }

pub fn Sides.text(self) -> Text { "{linear_text(@left)} = {linear_text(@right)}" }

pub fn Sides.swapped(self) -> Sides { Sides { left: @right, right: @left } }

pub fn Sides.equals(self, other: Sides) -> Bool {
  @left.is_same_as(other.left) and @right.is_same_as(other.right)
}

// For each term from left to right, the slips that can be made in it, in the order they're tried.
pub fn Line.slips_by_term(self) -> List<List<Slipped>> {
  var all = List<List<Slipped>>()
  for at in 0..@left.size { all.push(slips_in_term(@left, at, @right, 0)) }
  for at in 0..@right.size {
    slips = slips_in_term(@right, at, @left, side_text(@left).size + " = ".size)
    all.push(slips.map(slipped => Slipped { ..slipped, sides: slipped.sides.swapped() }))
  }

  all
}

// Treats `side` as the left one. It has `margin` columns before it.
fn slips_in_term(side: [Term], at: Size, other_side: [Term], margin: Int) -> List<Slipped> {
  term = side[at]
  first = margin + side_text(side[..at]).size + (if at == 0 { 1 } else { 2 })
  last = margin + side_text(side[..at + 1]).size
  (whole, other, value) = (total(side), total(other_side), term.value())
  rest = whole.minus(value)

  var made = List<Slipped>()
  if term.is_negative or at > 0 {
    slip: Slip = if term.is_negative { :lost_minus } else { :flipped_plus }
    made.push(slipped_at(slip, first, first, rest.minus(value), other))
  }

  for (slip, column, slipped) in term.slips_inside(last) {
    made.push(slipped_at(slip, column, column, rest.plus(slipped), other))
  }

  var results: List<(Slip, Linear, Linear)> = [
    (:kept_sign, rest, other.plus(value)),
    (:dropped_term, rest, other),
  ]
  if side.get(at + 1) is some(next) and next.is_negative {
    results.push(
      (:lost_minus_moving, rest.minus(next.value()).minus(next.value()), other.minus(value))
    )
  }

  results.push((:subtracted_backwards, rest, value.minus(other)))

  for coefficient in term.coefficients() {
    all_divided = whole.over(coefficient)
    one_divided = rest.plus(value.over(coefficient))
    if is_negative(coefficient) or is_negative(other) {
      results.push((:lost_minus_dividing, all_divided, other.over(coefficient).negated()))
    }

    results.push((:wrong_inverse, all_divided, other.times(coefficient)))
    results.push((:subtracted_coefficient, one_divided, other.minus(coefficient)))
    if other.is_constant() and not other.offset.is_zero() {
      results.push((:divided_backwards, all_divided, coefficient.over(other)))
    }

    results.push((:scaled_one_side, all_divided, other))
    results.push((:scaled_one_term, one_divided, other.over(coefficient)))
  }

  made + results.map(((slip, left, right)) => slipped_at(slip, first, last, left, right))
}

// What the term comes to for each slip at a sign in its brackets, and that sign's column. The term
// ends at column `last`.
fn Term.slips_inside(self, last: Int) -> List<(Slip, Int, Linear)> {
  if @shape is :bracketed(inner) {
    var inside = inner.slips_inside(last - 1)
    if inner.is_negative {
      inside.insert(0, (:lost_minus, last - side_text([inner]).size, inner.value().negated()))
    }

    return inside.map(((slip, column, value)) => (slip, column, @signed(value)))
  }

  :bracket(number) = @shape else return []
  (x, one, multiplier) = (Linear.unknown(), Linear.of(1), @multiplier())
  plus = last - " 1)".size

  // A term that the multiplier misses is left as it is, or gets just the minus.
  var signs = List<Linear>(), made = List<(Slip, Int, Linear)>()
  if @is_negative or number is not none { signs.push(one) }
  if @is_negative and number is not none { signs.push(one.negated()) }
  for sign in signs {
    for partly in [multiplier.times(x).plus(sign), sign.times(x).plus(multiplier)] {
      made.push((:partial_bracket, plus, partly))
    }
  }

  made.push((:flipped_plus, plus, multiplier.times(x.minus(one))))
  made
}

fn slipped_at(
  slip: Slip,
  first_column: Int,
  last_column: Int,
  left: Linear,
  right: Linear,
) -> Slipped {
  Slipped { hint: Hint { slip, first_column, last_column }, sides: Sides { left, right } }
}

// Those that a student might clear, in the order they're tried.
fn Term.coefficients(self) -> List<Linear> {
  match @shape {
    :zero | :number(_) => []
    :unknown | :bracket(none) => if @is_negative { [Linear.of(-1)] } else { [] }
    :multiple(_) | :bracket(some(_)) => [@multiplier()]
    :fraction(_, bottom) => [@multiplier(), Linear.of(1).over(Linear.of(bottom))]
    :bracketed(inner) => {
      without = Term { ..inner, is_negative: @is_negative != inner.is_negative }.coefficients()
      if @is_negative and not inner.value().is_constant() {
        [Linear.of(-1)] + without
      } else {
        without
      }
    }
  }
}

fn Term.multiplier(self) -> Linear {
  @signed(match @shape {
    :zero => Linear.of(0)
    :unknown => Linear.of(1)
    :number(n) | :multiple(n) => Linear.of(n)
    :bracket(n) => Linear.of(n else 1)
    :fraction(top, bottom) => Linear.of(top else 1).over(Linear.of(bottom))
    :bracketed(inner) => inner.multiplier()
  })
}

fn Term.signed(self, value: Linear) -> Linear {
  if @is_negative { value.negated() } else { value }
}

fn Term.value(self) -> Linear {
  match @shape {
    :zero | :number(_) => @multiplier()
    :unknown | :multiple(_) | :fraction(_, _) => @multiplier().times(Linear.unknown())
    :bracket(_) => @multiplier().times(Linear.unknown().plus(Linear.of(1)))
    :bracketed(inner) => @signed(inner.value())
  }
}

// Whether it's below 0 for every positive x. The numbers here are far too small for it to change
// sign outside these two.
fn is_negative(value: Linear) -> Bool {
  [(1, 1_000_000), (1_000_000, 1)].all(((top, bottom)) => {
    numerator = value.slope.mul_int(top).add(value.offset.mul_int(bottom))
    numerator.mul(value.denominator).negative
  })
}

fn total(side: [Term]) -> Linear {
  var sum = Linear.of(0)
  for term in side { sum = sum.plus(term.value()) }
  sum
}

fn side_text(side: [Term]) -> Text {
  var text = ""
  for at, term in side {
    if at > 0 {
      text.add(if term.is_negative { " - " } else { " + " })
    } else if term.is_negative {
      text.add("-")
    }

    text.add(match term.shape {
      :zero => "0"
      :number(n) => "{n}"
      :unknown => "x"
      :multiple(n) => "{n}x"
      :fraction(none, bottom) => "x/{bottom}"
      :fraction(some(top), bottom) => "{top}x/{bottom}"
      :bracket(none) => "(x + 1)"
      :bracket(some(n)) => "{n}(x + 1)"
      :bracketed(inner) => "({side_text([inner])})"
    })
  }

  text
}

fn linear_text(side: Linear) -> Text { "({side.slope}x + {side.offset})/{side.denominator}" }
