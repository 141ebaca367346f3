// Finds the coefficients of a term that a student might clear. A term may be as long as its line,
// so this goes a token at a time.
import ./tokens { Span, Token }

// - `:all_but` is the whole term apart from its core, which is the unknown or a bracket that holds
//   it.
// - `:division` is one over the term's last divisor. Its span begins at the division sign.
pub type Coefficient = all_but(core: Span) | division(Span)

// The coefficient of the term at that span, in brackets.
pub fn Coefficient.text(self, line: Str, term: Span) -> Text {
  match self {
    :all_but(core) => "({line[term.start..core.start]}(1){line[core.end..term.end]})"
    :division(division) => "(1{division.of(line)})"
  }
}

// What's left of the term once the coefficient is cleared.
pub fn Coefficient.cleared_from(self, line: Str, term: Span) -> Text {
  match self {
    :all_but(core) => core.of(line)
    :division(division) => line[term.start..division.start] + line[division.end..term.end]
  }
}

// The part of a term that has been scanned. `depth` counts the brackets that are open, and
// `is_negative` is whether the signs that it starts with come to a minus.
pub type Term {
  pub readonly span: Span,
  depth: Int = 0,
  follows_value: Bool = false,
  is_negative: Bool = false,
  product: Product = Product {},
}

// `factor_start` is where the latest factor began. If that factor is a divisor, `division` reaches
// from its division sign to its end.
type Product {
  factor_count: Int = 0,
  factor_start: Size = 0,
  core: Span? = none,
  division: Span? = none,
}

pub fn Term.new(start: Size) -> Term { Term { span: Span { start, end: start } } }

pub fn Term.accept(edit self, token: Token) {
  if @product.factor_count == 0 and token.kind is :minus { @is_negative = not @is_negative }
  if @depth == 0 { @product.accept(token, @follows_value) } else { @product.extend_factor(token) }

  if token.kind is :open { @depth += 1 }
  if token.kind is :close { @depth -= 1 }
  @span.end = token.span.end
  @follows_value = token.kind.ends_value()
}

// In the order they're tried.
pub fn Term.coefficients(self) -> List<Coefficient> {
  core = @product.core else return []
  var found = List<Coefficient>()
  if @product.factor_count > 1 or @is_negative { found.push(:all_but(core)) }

  // In a term like `x/2`, the second would be the same as the first.
  if @product.division is some(division) and (@product.factor_count > 2 or @is_negative) {
    found.push(:division(division))
  }

  found
}

// Takes a token that's outside the brackets of the product's factors, or that opens one.
fn Product.accept(edit self, token: Token, follows_value: Bool) {
  if follows_value {
    @division = if token.kind is :divide { token.span } else { none }
  }

  if token.kind is :number | :letter | :open {
    @factor_count += 1
    @factor_start = token.span.start
    @extend_factor(token)
  }
}

// The core is the whole factor that the letter is in, so it grows until that factor ends.
fn Product.extend_factor(edit self, token: Token) {
  if edit @division is some(division) {
    division.end = token.span.end
  } else if token.kind is :letter or @core?.start == @factor_start {
    @core = Span { start: @factor_start, end: token.span.end }
  }
}
