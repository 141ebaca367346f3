// What a line of text means, by a grammar that reads it in one go. Only claims use this. The reader
// is proved to agree with it, and the two mustn't share code.
//
//   equation = sum "=" sum
//   sum      = term, and a further term for each "+" or "-" that follows
//   term     = operands, each joined to the last by "*", "/" or nothing
//   operand  = any signs, and then a factor
//   factor   = a number, a letter or "(" sum ")"
import ./meanings { Form, Meaning }
import ./symbols { Symbol, number_value, symbol_at }
import ./tokens { Kind }

// What a student's line means, or none if it's unreadable.
pub spec fn line_meaning(line: [u8]) -> Meaning? {
  if is_shallow(line, 0, 0) { meaning_at_any_depth(line) } else { none }
}

pub spec fn meaning_at_any_depth(line: [u8]) -> Meaning? {
  opaque

  if not has_one_unknown(line, 0, none) { return none }
  left = try ended_by(line, sum(line, 0), :equals)
  right = try ended_by(line, sum(line, left.end), :end)
  Meaning { left: left.value, right: right.value, letter: first_letter(line, 0) }
}

// The value of a part of a line, and the byte where the rest begins.
pub spec data Phrase { value: Form, end: Int }

// The phrase together with the symbol after it, which has to be of this kind.
pub spec fn ended_by(line: [u8], phrase: Phrase?, kind: Kind) -> Phrase? {
  inside = try phrase
  next = symbol_at(line, inside.end)
  if next.kind == kind { Phrase { value: inside.value, end: next.end } } else { none }
}

pub spec fn sum(line: [u8], from: Int) -> Phrase? {
  decreases (max(line.size - from, 0), 3)
  claim if result is some(phrase) { from < phrase.end <= line.size }

  first = try term(line, from)
  more_terms(line, first.end, Form {}.plus(first.value))
}

// A term's sign is read as a part of it, so subtracting is adding a negative term.
pub spec fn more_terms(line: [u8], from: Int, total: Form) -> Phrase? {
  decreases (max(line.size - from, 0), 3)
  claim if result is some(phrase) { from <= phrase.end <= max(from, line.size) }

  if symbol_at(line, from).kind is not (:plus | :minus) {
    return Phrase { value: total, end: from }
  }

  next = try term(line, from)
  more_terms(line, next.end, total.plus(next.value))
}

pub spec fn term(line: [u8], from: Int) -> Phrase? {
  decreases (max(line.size - from, 0), 2)
  claim if result is some(phrase) { from < phrase.end <= line.size }

  operands(line, from, Form { offset: 1 }, false)
}

// The rest of a term, where an operand is due. `product` is the value of the term so far.
pub spec fn operands(line: [u8], from: Int, product: Form, is_divisor: Bool) -> Phrase? {
  decreases (max(line.size - from, 0), 1)
  claim if result is some(phrase) { from < phrase.end <= line.size }

  first = symbol_at(line, from)
  if first.kind is :plus { return operands(line, first.end, product, is_divisor) }
  if first.kind is :minus {
    return operands(line, first.end, product.negated(), is_divisor)
  }

  next = try factor(line, from)
  value = try if is_divisor { product.over(next.value) } else { product.times(next.value) }
  more_operands(line, next.end, value, first.kind is :open)
}

// The rest of a term, just after an operand.
pub spec fn more_operands(line: [u8], from: Int, product: Form, follows_bracket: Bool) -> Phrase? {
  decreases (max(line.size - from, 0), 2)
  claim if result is some(phrase) { from <= phrase.end <= max(from, line.size) }

  next = symbol_at(line, from)
  match next.kind {
    :times => operands(line, next.end, product, false)
    :divide => operands(line, next.end, product, true)
    :letter | :open => operands(line, from, product, false)
    :number => if follows_bracket { operands(line, from, product, false) } else { none }
    else => Phrase { value: product, end: from }
  }
}

pub spec fn factor(line: [u8], from: Int) -> Phrase? {
  decreases (max(line.size - from, 0), 0)
  claim if result is some(phrase) { from < phrase.end <= line.size }

  first = symbol_at(line, from)
  match first.kind {
    :number => Phrase { value: try number_value(line[first.start..first.end]), end: first.end }
    :letter => Phrase { value: Form { slope: 1 }, end: first.end }
    :open => ended_by(line, sum(line, first.end), :close)
    else => none
  }
}

pub spec fn first_letter(line: [u8], from: Int) -> Char? {
  decreases max(line.size - from, 0)

  next = symbol_at(line, from)
  match next.kind {
    :end => none
    :letter => Char(line[next.start])
    else => first_letter(line, next.end)
  }
}

// Whether the letters in the rest of a line are the same as each other, and as any that was seen.
pub spec fn has_one_unknown(line: [u8], from: Int, seen: Char?) -> Bool {
  decreases max(line.size - from, 0)

  next = symbol_at(line, from)
  if next.kind is :end { return true }
  if next.kind is not :letter { return has_one_unknown(line, next.end, seen) }
  letter = Char(line[next.start])
  (seen is none or seen == letter) and has_one_unknown(line, next.end, letter)
}

// Whether the rest of a line keeps to 200 open brackets, if `depth` are open already.
pub spec fn is_shallow(line: [u8], from: Int, depth: Int) -> Bool {
  decreases max(line.size - from, 0)

  next = symbol_at(line, from)
  match next.kind {
    :end => true
    :open => depth < 200 and is_shallow(line, next.end, depth + 1)
    :close => is_shallow(line, next.end, depth - 1)
    else => is_shallow(line, next.end, depth)
  }
}

// Whether a line has a plain number on one side, and the unknown or a plain number on the other.
pub spec fn has_answer_form(line: [u8]) -> Bool {
  opaque

  left = side_from(line, 0)
  right = side_from(line, left.closer.end)
  if left.closer.kind is not :equals or right.closer.kind is not :end { return false }
  if left.elements is [:unknown] { return is_plain_number(right.elements) }
  is_plain_number(left.elements)
    and (right.elements is [:unknown] or is_plain_number(right.elements))
}

pub spec type Element = whole_number | decimal | unknown | minus | over | other

pub spec fn is_plain_number(elements: [Element]) -> Bool {
  unsigned = if elements is [:minus, ..] { elements[1..] } else { elements }
  unsigned is [:whole_number] | [:decimal] | [:whole_number, :over, :whole_number]
}

// All that's written up to the next equals sign or the end of the line, which is the `closer`.
pub spec data WrittenSide { elements: [Element], closer: Symbol }

pub spec fn side_from(line: [u8], from: Int) -> WrittenSide {
  decreases max(line.size - from, 0)

  next = symbol_at(line, from)
  if next.kind is :equals | :end { return WrittenSide { elements: [], closer: next } }
  element: Element = match next.kind {
    :number => if line[next.start..next.end].has('.') { :decimal } else { :whole_number }
    :letter => :unknown
    :minus => :minus
    :divide => :over
    else => :other
  }

  rest = side_from(line, next.end)
  WrittenSide { elements: [element] + rest.elements, closer: rest.closer }
}
