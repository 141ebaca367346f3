// Finds the coefficients of a term that a student might clear. A term may be as long as its line,
// so this goes a token at a time.
import ./tokens { Kind, Span, Token }

// - `:all_but` is the whole term apart from its core, which is the unknown or a bracket that holds
//   it.
// - `:division` is one over the term's last divisor. Its span begins at the division sign.
pub type Coefficient = all_but(core: Span) | division(Span)

// The coefficient of the term at that span, in brackets.
pub fn Coefficient.text(self, line: Str, term: Span) -> Text {
  match self {
    :all_but(core) => "({line[term.start..core.start]}(1){line[core.end..term.end]})"
    :division(division) => "(1{division.of(line)})"
  }
}

// What's left of the term once the coefficient is cleared.
pub fn Coefficient.cleared_from(self, line: Str, term: Span) -> Text {
  match self {
    :all_but(core) => core.of(line)
    :division(division) => line[term.start..division.start] + line[division.end..term.end]
  }
}

// The part of a term that has been scanned, in which `depth` brackets are open. A bracket that
// comes before any factor may turn out to hold the whole term, so `product` goes into it, and comes
// back out when it closes. `outer_minuses` has `is_negative` for each product that it's inside. No
// more is kept of those, since every wrong line may have a search waiting 200 brackets deep.
pub type Term {
  pub readonly span: Span,
  depth: Int = 0,
  follows_value: Bool = false,
  has_letter: Bool = false,
  outer_minuses: List<Bool> = [],
  product: Product = Product {},
}

type Product {
  is_negative: Bool = false,  // whether all the signs before the first factor come to a minus
  is_sum: Bool = false,       // whether it has turned out to be more than one term
  factor_count: Int = 0,
  first_start: Size = 0,
  latest_start: Size = 0,
  core: Span? = none,
  division: Span? = none,            // the latest factor with its division sign, if it's a divisor
  in_first: List<Coefficient> = [],  // the coefficients that were found inside the first factor
}

pub fn Term.new(start: Size) -> Term { Term { span: Span { start, end: start } } }

pub fn Term.accept(edit self, line: Str, token: Token) {
  if @depth > @outer_minuses.size {
    @product.extend_factor(token)
  } else if token.kind is :open and @product.factor_count == 0 {
    @outer_minuses.push(@product.is_negative)
  } else if token.kind is :close {
    @leave_bracket(line, token.span.end)
  } else {
    @product.accept(token, @follows_value)
  }

  if token.kind is :open { @depth += 1 }
  if token.kind is :close { @depth -= 1 }
  if token.kind is :letter { @has_letter = true }
  @span.end = token.span.end
  @follows_value = token.kind.ends_value()
}

// There are at most three, and they're tried in this order.
pub fn Term.coefficients(self) -> List<Coefficient> {
  core = @product.core else return []
  if @product.is_sum { return [] }

  var found = List<Coefficient>()
  if @product.factor_count == 1 {
    // This is -1. Clearing it is the same at any depth, so only the outermost counts.
    if @product.is_negative and not @outer_minuses.has(true) { found.push(:all_but(core)) }
    return found + @product.in_first
  }

  found.push(:all_but(core))

  // In a term like `x/2`, the second would be the same as the first.
  if @product.division is some(division) and (@product.factor_count > 2 or @product.is_negative) {
    found.push(:division(division))
  }

  found
}

// The bracket that held the product becomes the first factor of the one around it.
fn Term.leave_bracket(edit self, line: Str, end: Size) {
  start = line[..@product.first_start].find_last('(') else panic("the bracket was opened")
  in_first = @coefficients()
  @product = Product {
    is_negative: @outer_minuses.pop() else panic("the bracket was opened"),
    factor_count: 1,
    first_start: start,
    latest_start: start,
    core: if @has_letter { Span { start, end } } else { none },
    in_first,
  }
}

// Takes a token that's outside the brackets of the product's factors, or that opens one.
fn Product.accept(edit self, token: Token, follows_value: Bool) {
  if @factor_count == 0 and token.kind is :minus { @is_negative = not @is_negative }
  if follows_value {
    @division = if token.kind is :divide { token.span } else { none }
  }

  if follows_value and token.kind is :plus | :minus { @is_sum = true }
  if token.kind is :number | :letter | :open {
    if @factor_count == 0 { @first_start = token.span.start }
    @factor_count += 1
    @latest_start = token.span.start
    @extend_factor(token)
  }
}

// The core is the whole factor that the letter is in, so it grows until that factor ends.
fn Product.extend_factor(edit self, token: Token) {
  if edit @division is some(division) {
    division.end = token.span.end
  } else if token.kind is :letter or @core?.start == @latest_start {
    @core = Span { start: @latest_start, end: token.span.end }
  }
}
