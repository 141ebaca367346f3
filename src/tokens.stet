// Splits a line into numbers, letters and symbols.
import ./symbols { Symbol, after_blanks, symbol_at }

// A range of bytes in a line.
pub data Span { start: Size, end: Size }

pub fn Span.of(self, line: Str) -> Str { line[@start..@end] }

// Columns count characters, from 1.
pub fn Span.first_column(self, line: Str) -> Int { line[..@start].char_count() + 1 }

pub fn Span.last_column(self, line: Str) -> Int { line[..@end].char_count() }

pub type Kind =
  | number
  | letter
  | plus
  | minus
  | times
  | divide
  | open
  | close
  | equals
  | other
  | end

pub fn Kind.ends_value(self) -> Bool { self is :number | :letter | :close }

pub data Token { kind: Kind, span: Span }

const no_break_space: Char = '\u{a0}'
const ascii_blanks = ascii_set(" \t")
const numerals = ascii_set("0123456789.")

table kind_of(first: Char) -> Kind {
  '0'..='9' or '.'       => :number
  'a'..='z' or 'A'..='Z' => :letter
  '+'                    => :plus
  '-' or '−'             => :minus
  '\u{2013}'             => :minus  // This is an en dash.
  '*' or '×' or '·'      => :times
  '/' or '÷'             => :divide
  '('                    => :open
  ')'                    => :close
  '='                    => :equals
  else                   => :other
}

// Returns the first token at or after `position`.
pub fn next(line: Str, position: Size) -> Token {
  claim symbol_at(line, position)
    == Symbol { kind: result.kind, start: result.span.start, end: result.span.end }

  start = skip_blanks(line, position)
  (first, size) = line.decode_char(start)
    else return Token { kind: :end, span: Span { start, end: start } }
  kind = kind_of(first)
  end = if kind is :number { line.skip(start, numerals) } else { start + size }
  Token { kind, span: Span { start, end } }
}

fn skip_blanks(line: Str, position: Size) -> Size {
  require position <= line.size
  claim result == after_blanks(line, position)

  var at = position
  loop {
    invariant at <= line.size and after_blanks(line, at) == after_blanks(line, position)

    end = line.skip(at, ascii_blanks)
    proof symbols.skips_ascii_blanks(line, at, end)
    some((tokens.no_break_space, size)) = line.decode_char(end) else return end
    at = end + size
  }
}
