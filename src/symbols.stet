// The symbols that a line is written in, as README.md lists them. Only claims use this, so it
// shares no code with tokens.stet.
import big
import ./meanings { Form }
import ./tokens { Kind }

// `start` and `end` count bytes.
pub spec data Symbol { kind: Kind, start: Int, end: Int }

// The first symbol at or after byte `from`.
pub spec fn symbol_at(line: [u8], from: Int) -> Symbol {
  opaque

  claim from <= result.start <= result.end
  claim if result.kind is not :end { 0 <= from and result.start < result.end <= line.size }

  if not 0 <= from <= line.size { return Symbol { kind: :end, start: from, end: from } }
  start = after_blanks(line, from)
  if start == line.size or not utf8_whole(line, start) {
    return Symbol { kind: :end, start, end: start }
  }

  if is_numeral(line[start]) {
    return Symbol { kind: :number, start, end: after_numerals(line, start) }
  }

  Symbol { kind: kind_of(utf8_point(line, start)), start, end: start + utf8_width(line[start]) }
}

spec fn kind_of(c: Int) -> Kind {
  if Int('a') <= c <= Int('z') or Int('A') <= c <= Int('Z') { return :letter }
  if c == Int('+') { return :plus }
  if c == Int('-') or c == Int('−') or c == Int('\u{2013}') { return :minus }
  if c == Int('*') or c == Int('×') or c == Int('·') { return :times }
  if c == Int('/') or c == Int('÷') { return :divide }
  if c == Int('(') { return :open }
  if c == Int(')') { return :close }
  if c == Int('=') { :equals } else { :other }
}

pub spec fn is_numeral(byte: u8) -> Bool { '0' <= byte <= '9' or byte == '.' }

spec fn is_blank(c: Int) -> Bool { c == Int(' ') or c == Int('\t') or c == Int('\u{a0}') }

pub spec fn after_blanks(line: [u8], from: Int) -> Int {
  require 0 <= from <= line.size
  decreases line.size - from
  claim from <= result <= line.size

  if from < line.size and utf8_whole(line, from) and is_blank(utf8_point(line, from)) {
    after_blanks(line, from + utf8_width(line[from]))
  } else {
    from
  }
}

pub proof fn skips_ascii_blanks(line: [u8], from: Int, to: Int) {
  require 0 <= from <= to <= line.size
  require every at in from..to { line[at] == ' ' or line[at] == '\t' }
  decreases to - from
  claim after_blanks(line, from) == after_blanks(line, to)

  if from < to { skips_ascii_blanks(line, from + 1, to) }
}

spec fn after_numerals(line: [u8], from: Int) -> Int {
  require 0 <= from <= line.size
  decreases line.size - from
  claim from <= result <= line.size and (result == line.size or not is_numeral(line[result]))
  claim every at in from..result { is_numeral(line[at]) }

  if from < line.size and is_numeral(line[from]) { after_numerals(line, from + 1) } else { from }
}

// A number has at least one digit, and at most one decimal point.
pub spec fn number_value(numerals: [u8]) -> Form? {
  opaque

  (whole, after_point) = numerals.cut('.')
  places = after_point else []
  digits = whole + places
  if digits.size == 0 or not every digit in digits { '0' <= digit <= '9' } { return none }
  Form { offset: value_of_digits(digits, 10), denominator: big.power(10, places.size) }
}
