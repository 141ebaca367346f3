// A plain model of `partial_bracket`, on sums whose brackets nest and have any factors around them.
// It works on the values of the terms and factors, where the real code edits the line's text. The
// sums are drawn from a seed, since generated trees seldom have a bracket with several terms.
import random { Rng }
import ./linear { Linear }

// What an expression comes to if the slip is made at the sign in this column.
pub data Miss { column: Int, value: Linear }

// `splits` has the signs that separate its terms.
pub type Expression {
  pub readonly text: Text = "",
  pub readonly value: Linear,
  pub readonly misses: List<Miss> = [],
  splits: List<Split> = [],
}

// `ahead` is the sum of the terms ahead of the sign in this column.
type Split { column: Int, ahead: Linear }

// `margin` is the number of columns before the factor.
type Operand { divides: Bool, is_negative: Bool, margin: Int, factor: Expression }

pub fn drawn_side(seed: u64) -> Expression {
  var rng = random.new(seed)
  draw_sum(edit rng, depth: 2, may_hold_unknown: true)
}

fn draw_sum(edit rng: Rng, depth: Int, may_hold_unknown: Bool) -> Expression {
  var sum = Expression { value: Linear.of(0) }
  for at in 0..=rng.below(3) {
    if at > 0 {
      sum.splits.push(Split { column: sum.text.char_count() + 2, ahead: sum.value })
    }

    next = draw_term(edit rng, sum.text, depth, may_hold_unknown)
    sum.misses = sum.misses.map(miss => Miss { ..miss, value: miss.value.plus(next.value) })
      + next.misses.map(miss => Miss { ..miss, value: sum.value.plus(miss.value) })
    sum.value = sum.value.plus(next.value)
    sum.text = next.text
  }

  sum
}

// Writes a term after the `earlier` ones. So that it's readable, only one factor holds the unknown,
// and no divisor is 0.
fn draw_term(edit rng: Rng, earlier: Str, depth: Int, may_hold_unknown: Bool) -> Expression {
  is_subtracted = rng.below(3) == 0
  var text = "{earlier}", operands = List<Operand>()
  text.add(if is_subtracted { " − " } else if earlier.is_empty() { "" } else { " + " })
  for at in 0..=rng.below(3) {
    is_constant = operands.all(operand => not operand.factor.text.has('x'))
    factor = draw_factor(edit rng, depth, may_hold_unknown and is_constant)
    can_divide = at > 0 and not factor.text.has('x') and not factor.value.offset.is_zero()
    divides = can_divide and rng.below(2) == 0
    is_negative = rng.below(5) == 0
    is_implied = not is_negative and (text.ends_with(")") or not factor.text[0].is_digit())
    text.add(if divides { "/" } else if at == 0 or is_implied { "" } else { "×" })
    if is_negative { text.add("-") }
    operands.push(Operand { divides, is_negative, margin: text.char_count(), factor })
    text.add(factor.text)
  }

  sign = Linear.of(if is_subtracted { -1 } else { 1 })
  starts_with_minus = is_subtracted or operands[0].is_negative
  var misses = List<Miss>()
  for at, operand in operands {
    before = operand.signed(product(sign, operands[..at]))
    after = product(Linear.of(1), operands[at + 1..])
    for miss in operand.misses(before, after, starts_with_minus) {
      misses.push(Miss { ..miss, column: operand.margin + miss.column })
    }
  }

  Expression { text, value: product(sign, operands), misses }
}

fn draw_factor(edit rng: Rng, depth: Int, may_hold_unknown: Bool) -> Expression {
  if depth > 0 and rng.below(3) == 0 {
    inside = draw_sum(edit rng, depth - 1, may_hold_unknown)
    Expression {
      text: "({inside.text})",
      value: inside.value,
      misses: inside.misses.map(miss => Miss { ..miss, column: miss.column + 1 }),
      splits: inside.splits.map(split => Split { ..split, column: split.column + 1 }),
    }
  } else if may_hold_unknown and rng.below(4) == 0 {
    Expression { text: "x", value: Linear.unknown() }
  } else {
    number = rng.below(6)
    Expression { text: "{number}", value: Linear.of(number) }
  }
}

// What the operand's term comes to, for each slip in the operand.
fn Operand.misses(self, before: Linear, after: Linear, starts_with_minus: Bool) -> List<Miss> {
  var misses = List<Miss>()
  for miss in @factor.misses {
    value = @joined(before, miss.value) catch :division_by_zero { continue }
    misses.push(Miss { ..miss, value: value.times(after) })
  }

  if @divides { return misses }

  // What a term in the bracket is multiplied by if that's done correctly, and if a factor is
  // missed.
  correct = before.times(after)
  var mistaken: List<Linear> = [after, before]
  if starts_with_minus { mistaken.push(after.negated()) }

  for split in @factor.splits {
    rest = @factor.value.minus(split.ahead)
    for wrong in mistaken {
      for (on_ahead, on_rest) in [(correct, wrong), (wrong, correct)] {
        value = split.ahead.times(on_ahead).plus(rest.times(on_rest))
        misses.push(Miss { column: split.column, value })
      }
    }
  }

  misses
}

fn Operand.signed(self, value: Linear) -> Linear {
  if @is_negative { value.negated() } else { value }
}

fn Operand.joined(self, before: Linear, value: Linear) -> Linear {
  if @divides { before.over(value) } else { before.times(value) }
}

fn product(start: Linear, operands: [Operand]) -> Linear {
  var value = start
  for operand in operands {
    value = operand.joined(operand.signed(value), operand.factor.value)
  }

  value
}
