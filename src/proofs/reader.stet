// Why the reader agrees with the grammar. Wherever the reader has got to, the grammar can take over
// from its state and finish the line. No token changes what that would give.
part of reader

// What the grammar makes of the line, if it takes over at byte `from`.
spec fn Reader.finished_by_grammar(self, from: Int, previous: Kind?) -> Meaning? {
  if @limits_depth and not grammar.is_shallow(@line, from, @outer_groups.size) { return none }
  if not grammar.has_one_unknown(@line, from, @letter) { return none }

  letter = @letter else grammar.first_letter(@line, from)
  side = @side_by_grammar(from, previous)
  if @left_side is some(left) {
    return Meaning { left: left.form(), right: (try ended_by(@line, side, :end)).value, letter }
  }

  left = try ended_by(@line, side, :equals)
  right = try ended_by(@line, grammar.sum(@line, left.end), :end)
  Meaning { left: left.value, right: right.value, letter }
}

spec fn Reader.side_by_grammar(self, from: Int, previous: Kind?) -> Phrase? {
  close_brackets(@line, @group.finished(@line, from, previous), @outer_groups)
}

// What holds between any two tokens.
spec fn Reader.is_settled(self, previous: Kind?) -> Bool {
  not (@group.is_dividing and previous is some(:number | :letter | :close))
    and (not @limits_depth or @outer_groups.size <= max_open_brackets)
}

spec fn Group.finished(self, line: [u8], from: Int, previous: Kind?) -> Phrase? {
  if previous is some(:number | :letter | :close) {
    after_operand(line, from, @sum.form(), @term.form(), previous is some(:close))
  } else {
    before_operand(line, from, @sum.form(), @term.form(), @is_dividing)
  }
}

spec fn before_operand(
  line: [u8],
  from: Int,
  total: Form,
  product: Form,
  is_divisor: Bool,
) -> Phrase? {
  opaque

  term = try grammar.operands(line, from, product, is_divisor)
  grammar.more_terms(line, term.end, total.plus(term.value))
}

spec fn after_operand(
  line: [u8],
  from: Int,
  total: Form,
  product: Form?,
  follows_bracket: Bool,
) -> Phrase? {
  opaque

  claim if product is none { result is none }

  term = try grammar.more_operands(line, from, try product, follows_bracket)
  grammar.more_terms(line, term.end, total.plus(term.value))
}

spec fn Group.term_with(self, factor: Form) -> Form? {
  if @is_dividing { @term.form().over(factor) } else { @term.form().times(factor) }
}

spec fn Group.around(self, line: [u8], inside: Phrase?) -> Phrase? {
  bracket = try ended_by(line, inside, :close)
  after_operand(line, bracket.end, @sum.form(), @term_with(bracket.value), true)
}

// The whole side, given the inside of its innermost open bracket.
spec fn close_brackets(line: [u8], inside: Phrase?, outer_groups: [Group]) -> Phrase? {
  decreases outer_groups.size
  claim if inside is none { result is none }

  group = outer_groups.last() else return inside
  close_brackets(line, group.around(line, inside), outer_groups[..outer_groups.size - 1])
}

// What the grammar does with the next symbol, in the reader's terms.
proof fn one_symbol(line: [u8], from: Int, previous: Kind?, group: Group) {
  spec next = symbol_at(line, from)
  spec whole = group.finished(line, from, previous)
  spec follows_value = previous is some(:number | :letter | :close)
  spec total = group.sum.form()
  spec product = group.term.form()
  spec one = Form { offset: 1 }

  require not (follows_value and group.is_dividing)

  claim grammar.sum(line, next.end) == before_operand(line, next.end, Form {}, one, false)
  claim if next.kind is :number {
    number = number_value(line[next.start..next.end])
    if previous is not some(:number | :letter) and number is some(value) {
      whole == after_operand(line, next.end, total, group.term_with(value), false)
    } else {
      whole is none
    }
  }

  claim if next.kind is :letter {
    whole == after_operand(line, next.end, total, group.term_with(Form { slope: 1 }), false)
  }

  claim if next.kind is :plus | :minus {
    unsigned = if follows_value { one } else { product }
    signed = if next.kind is :minus { unsigned.negated() } else { unsigned }
    whole
      == if follows_value {
        before_operand(line, next.end, total.plus(product), signed, false)
      } else {
        before_operand(line, next.end, total, signed, group.is_dividing)
      }
  }

  claim if next.kind is :times | :divide {
    whole
      == if follows_value {
        before_operand(line, next.end, total, product, next.kind is :divide)
      } else {
        none
      }
  }

  claim if next.kind is :open { whole == group.around(line, grammar.sum(line, next.end)) }
  claim if next.kind is :close | :equals | :end | :other {
    whole == if follows_value { Phrase { value: total.plus(product), end: from } } else { none }
  }

  unfold grammar.more_operands(line, from, product, previous is some(:close))
}
