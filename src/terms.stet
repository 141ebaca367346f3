// Remembers what a scan has passed in a term that's outside all brackets: the brackets that are
// still open, and the coefficients that a student might clear.
import ./cursors { Placed }
import ./tokens { Span }

// - `:all_but` is the whole term apart from its core, which is the unknown or a bracket that holds
//   it.
// - `:division` is one over the term's last divisor. Its span begins at the division sign.
pub type Coefficient = all_but(core: Span) | division(Span)

// The coefficient of the term at that span, in brackets.
pub fn Coefficient.text(self, line: Str, term: Span) -> Text {
  match self {
    :all_but(core) => "({line[term.start..core.start]}(1){line[core.end..term.end]})"
    :division(division) => "(1{division.of(line)})"
  }
}

// What's left of the term once the coefficient is cleared.
pub fn Coefficient.cleared_from(self, line: Str, term: Span) -> Text {
  match self {
    :all_but(core) => core.of(line)
    :division(division) => line[term.start..division.start] + line[division.end..term.end]
  }
}

// `awaits_divisor` holds from a division sign, through any signs after it, to the next factor.
pub type Term {
  pub readonly span: Span,
  brackets: List<OpenBracket> = [],
  awaits_divisor: Bool = false,
  latest_letter: Size? = none,
  product: Product = Product {},
}

// Every wrong line may have a search waiting 200 brackets deep, so this is kept small.
// `was_negative` is the product's `is_negative` as the bracket opened.
type OpenBracket { start: u32, is_divisor: Bool, was_negative: Bool }

// The factors that are inside `depth` brackets. A bracket that comes before any factor may turn out
// to hold the whole term, so the product goes into that one, and comes back out when it closes.
type Product {
  depth: Size = 0,
  is_negative: Bool = false,  // whether all the signs before the first factor come to a minus
  is_sum: Bool = false,       // whether it has turned out to be more than one term
  factor_count: Int = 0,
  core: Span? = none,                // the factor that holds the unknown, and isn't a divisor
  division: Span? = none,            // the latest factor with its division sign, if it's a divisor
  in_first: List<Coefficient> = [],  // the coefficients that were found inside the first factor
}

pub fn Term.new(start: Size) -> Term { Term { span: Span { start, end: start } } }

// Where the innermost open bracket starts, unless it's a divisor, which can't be multiplied out.
pub fn Term.bracket_to_multiply_out(self) -> Size? {
  bracket = try @brackets.last()
  if bracket.is_divisor { none } else { Size(bracket.start) }
}

// They're tried in this order. The rows are those of README.md's table of coefficients.
pub fn Term.coefficients(self) -> List<Coefficient> {
  core = @product.core else return []
  if @product.is_sum { return [] }
  has_other_factors = @product.factor_count > 1
  var found = List<Coefficient>()

  // Row 1 is all the rest of the term.
  if has_other_factors { found.push(:all_but(core)) }

  // Row 2 is -1. Clearing that is the same at any depth, so only the outermost counts.
  if not has_other_factors and @has_outermost_minus() { found.push(:all_but(core)) }

  // Row 3 is one over the last divisor. In a term like `x/2`, row 1 has already given that.
  is_just_divided = @product.factor_count == 2 and not @product.is_negative
  if @product.division is some(division) and not is_just_divided { found.push(:division(division)) }

  // Row 4 is those inside brackets that hold the whole term.
  if not has_other_factors { found.extend(@product.in_first) }

  found
}

fn Term.has_outermost_minus(self) -> Bool {
  @product.is_negative and not @brackets.any(bracket => bracket.was_negative)
}

pub fn Term.accept(edit self, token: Placed) {
  if token.kind is :letter { @latest_letter = token.span.start }
  if token.kind is :close {
    @close_bracket(token)
  } else if token.depth == @product.depth {
    @product.accept(token)
  }

  if token.kind is :open { @open_bracket(token) }
  if token.kind is not (:plus | :minus) { @awaits_divisor = token.kind is :divide }
  @span.end = token.span.end
}

fn Term.open_bracket(edit self, opener: Placed) {
  @brackets.push(OpenBracket {
    start: u32(opener.span.start),
    is_divisor: @awaits_divisor,
    was_negative: @product.is_negative,
  })

  if @product.factor_count == 0 { @product.depth += 1 }
}

fn Term.close_bracket(edit self, closer: Placed) {
  depth = closer.depth - 1
  bracket = @brackets[depth]
  if @product.depth > depth {
    @product = Product { depth, is_negative: bracket.was_negative, in_first: @coefficients() }
  }

  if @product.depth == depth {
    holds_unknown = @latest_letter is some(letter) and letter > bracket.start
    @product.add_factor(Span { start: bracket.start, end: closer.span.end }, holds_unknown)
  }

  @brackets.truncate(depth)
}

// Takes a token at the product's own depth. A bracket isn't a factor until it closes.
fn Product.accept(edit self, token: Placed) {
  if @factor_count == 0 and token.kind is :minus { @is_negative = not @is_negative }
  if @factor_count > 0 and token.separates_terms() { @is_sum = true }
  if token.follows_value {
    @division = if token.kind is :divide { token.span } else { none }
  }

  if token.kind is :number | :letter {
    @add_factor(token.span, holds_unknown: token.kind is :letter)
  }
}

fn Product.add_factor(edit self, factor: Span, holds_unknown: Bool) {
  @factor_count += 1
  if edit @division is some(division) {
    division.end = factor.end
  } else if holds_unknown {
    @core = factor
  }
}
