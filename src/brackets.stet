// Finds the bracket that a sign is in, and the factors around it. They may reach a long way from
// the sign, so this goes a token at a time.
import ./tokens { Kind, Span, Token }

// `term` is the term that the bracket is directly in, less any plus signs that it starts with.
pub data Bracket { span: Span, term: Span }

// What a student could miss: all that stands before the bracket in its term, the same without a
// minus that starts the term, and all that stands after the bracket. Empty ones are left out.
pub fn Bracket.factors(self, line: Str) -> List<Span> {
  var factors: List<Span> = [Span { start: @term.start, end: @span.start }]
  first = tokens.next(line, @term.start)
  if first.kind is :minus {
    factors.push(Span { start: tokens.next(line, first.span.end).span.start, end: @span.start })
  }

  factors.push(Span { start: @span.end, end: @term.end })
  factors.filter(factor => factor.start < factor.end)
}

// `depth` counts the brackets that are open, from 0 in the term that's wanted. Until the sign has
// been passed, `term` and `bracket` are just the latest ones at that depth.
pub type Survey {
  pub readonly sign: Span,
  pub readonly position: Size,
  depth: Int,
  previous: Kind? = none,
  term: Span? = none,
  bracket: Span = Span { start: 0, end: 0 },
}

// `start` is where a term outside all brackets begins. The sign is `depth` brackets deep in it.
pub fn Survey.new(sign: Span, depth: Int, start: Size) -> Survey {
  Survey { sign, position: start, depth: 1 - depth }
}

// Takes the token at `position`. Returns the bracket if its term ended just before that.
pub fn Survey.accept(edit self, token: Token) -> Bracket? {
  claim result is not none or (token.kind is not :end and @position == token.span.end)

  follows_value = @previous is some(kind) and kind.ends_value()
  ends_term = token.kind is :close or (token.kind is :plus | :minus and follows_value)
  is_past_sign = @position > @sign.start
  if token.kind is :equals | :end or (@depth == 0 and ends_term and is_past_sign) {
    return Bracket { span: @bracket, term: @term else panic("the sign is in a bracket") }
  }

  if @depth < 0 or (@depth == 0 and ends_term) { @term = none }
  if @depth == 0 and @term is none and token.kind is not :plus { @term = token.span }
  if edit @term is some(term) { term.end = token.span.end }

  if @depth == 0 and token.kind is :open and not is_past_sign { @bracket = token.span }
  if @depth == 1 and token.kind is :close and @bracket.end <= @sign.start {
    @bracket.end = token.span.end
  }

  if token.kind is :open { @depth += 1 }
  if token.kind is :close { @depth -= 1 }
  @position = token.span.end
  @previous = token.kind
  none
}
