// Finds the end of the bracket that a sign is in, and the factors around it. They may reach a long
// way from the sign, so this goes a token at a time.
import ./cursors { Cursor, Placed }
import ./tokens { Span, Token }

// `term` is the term that the bracket is directly in, less any plus signs that it starts with.
pub data Bracket { span: Span, term: Span }

// What a student could miss: all that stands before the bracket in its term, the same without a
// minus that starts the term, and all that stands after the bracket. Empty ones are left out.
pub fn Bracket.factors(self, line: Str) -> List<Span> {
  var factors: List<Span> = [Span { start: @term.start, end: @span.start }]
  first = tokens.next(line, @term.start)
  if first.kind is :minus {
    factors.push(Span { start: tokens.next(line, first.span.end).span.start, end: @span.start })
  }

  factors.push(Span { start: @span.end, end: @term.end })
  factors.filter(factor => factor.start < factor.end)
}

// Looks for the start of the bracket's term, the end of the bracket and the end of that term, in
// that order. The term is inside `term_depth` other brackets.
pub type Survey {
  pub readonly sign: Span,
  pub readonly cursor: Cursor,
  term_depth: Size,
  term_start: Size? = none,
  bracket_start: Size,
  bracket_end: Size? = none,
}

// `from` is the start of the term that holds the sign and is outside all brackets.
pub fn Survey.new(sign: Placed, bracket_start: Size, from: Size) -> Survey {
  Survey { sign: sign.span, cursor: Cursor(from), term_depth: sign.depth - 1, bracket_start }
}

// Takes the token at its cursor. Returns the bracket if its term ended just before that.
pub fn Survey.accept(edit self, token: Token) -> Bracket? {
  claim result is not none or (token.kind is not :end and @cursor.position == token.span.end)

  previous_end = @cursor.position
  placed = @cursor.pass(token)
  if token.span.start <= @bracket_start {
    @look_for_term_start(placed)
  } else if @bracket_end is none {
    if token.kind is :close and placed.depth == @term_depth + 1 { @bracket_end = token.span.end }
  } else if placed.ends_term_at(@term_depth) {
    return @bracket(term_end: previous_end) else panic("the term and its bracket were found")
  }

  if placed.ends_side() { panic("a term ends within its side") }
  none
}

// The bracket's term is the last one to start at its depth before the bracket opens.
fn Survey.look_for_term_start(edit self, token: Placed) {
  if token.ends_term_at(@term_depth) { @term_start = none }
  if @term_start is none and token.depth == @term_depth and token.kind is not (:plus | :close) {
    @term_start = token.span.start
  }
}

fn Survey.bracket(self, term_end: Size) -> Bracket? {
  Bracket {
    span: Span { start: @bracket_start, end: try @bracket_end },
    term: Span { start: try @term_start, end: term_end },
  }
}
