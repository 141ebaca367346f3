// Whether a line is written as an answer. That goes by its symbols, and not by what they come to.
import ./grammar { has_answer_form, is_plain_number, side_from }
import ./tokens { Token }

// A side that's the unknown alone or a plain number. `closer` is an equals sign or the line's end.
data Side { is_unknown: Bool, closer: Token }

// This leaves it to the reader to refuse a number like `1.2.3` or `1/0`.
pub fn is_answer(line: Str) -> Bool {
  claim result == has_answer_form(line)

  left = side_at(line, 0) else return false
  if left.closer.kind is not :equals { return false }
  right = side_at(line, left.closer.span.end) else return false
  right.closer.kind is :end and not (left.is_unknown and right.is_unknown)
}

fn side_at(line: Str, position: Size) -> Side? {
  spec written = side_from(line, position)
  claim (result is not none)
    == (written.elements is [:unknown] or is_plain_number(written.elements))
  claim if result is some(side) {
    side.is_unknown == (written.elements is [:unknown])
      and side.closer.kind == written.closer.kind
      and side.closer.span.end == written.closer.end
  }

  first = tokens.next(line, position)
  is_unknown = first.kind is :letter
  closer = if is_unknown { after(line, first) } else { try after_plain_number(line, first) }
  if closer.kind is :equals | :end { Side { is_unknown, closer } } else { none }
}

// Returns none unless a plain number begins at `first`.
fn after_plain_number(line: Str, first: Token) -> Token? {
  top = if first.kind is :minus { after(line, first) } else { first }
  if top.kind is not :number { return none }
  next = after(line, top)
  if next.kind is not :divide { return next }

  bottom = after(line, next)
  if is_whole_number(line, top) and is_whole_number(line, bottom) {
    after(line, bottom)
  } else {
    none
  }
}

fn after(line: Str, token: Token) -> Token { tokens.next(line, token.span.end) }

fn is_whole_number(line: Str, token: Token) -> Bool {
  token.kind is :number and not token.span.of(line).has('.')
}
