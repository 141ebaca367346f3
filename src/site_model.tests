// A plain model of a line's sites. It writes the line out from a tree, noting where each piece
// went, and then works out the sites from those notes. So it never scans the text for them.
import ./sites { BracketPart, Omission, Site }
import ./terms { Coefficient }
import ./tokens { Span }

type Factor = number | unknown | bracket(Sum)
data Operand { is_negative: Bool, factor: Factor }
type Operator = times | divide
data Product { first: Operand, others: List<(Operator, Operand)> }
pub type Sum = List<Product> where 1 <= it.size <= 3

// `sign` separates the term from the one before it, and is part of its span.
type WrittenTerm { span: Span, sign: Span?, is_subtracted: Bool, factors: List<WrittenFactor> }

// `minus` is just before the factor's span. `inside` has the terms of a bracket.
type WrittenFactor {
  span: Span,
  minus: Span?,
  division_sign: Span?,
  holds_unknown: Bool,
  inside: List<WrittenTerm>,
}

// Returns the equation's text and its sites.
pub fn line_and_sites(left: Sum, right: Sum) -> (Text, List<Site>) {
  var line = ""
  var terms = write_sum(edit line, left, may_hold_unknown: true)
  line.add(" =")
  terms.append(write_sum(edit line, right, may_hold_unknown: true))
  (line, terms.flat_map(term => term.sign_sites(splits: []) + term.whole_sites()))
}

fn write(edit line: Text, piece: Str) -> Span {
  line.add(piece)
  Span { start: line.size - piece.size, end: line.size }
}

// The second term is added, and the third is subtracted.
fn write_sum(edit line: Text, sum: [Product], may_hold_unknown: Bool) -> List<WrittenTerm> {
  var terms = List<WrittenTerm>()
  for at, product in sum {
    line.add(" ")
    start = line.size
    is_subtracted = at == 2
    symbol = if is_subtracted { "−" } else { "+" }
    sign: Span? = if at == 0 { none } else { write(edit line, symbol) }
    factors = write_product(edit line, product, may_hold_unknown)
    terms.push(WrittenTerm { span: Span { start, end: line.size }, sign, is_subtracted, factors })
  }

  terms
}

// Only one factor holds the unknown, so that the line is linear. A divisor may mention it too, as
// `(0x + 2)` does.
fn write_product(edit line: Text, product: Product, may_hold_unknown: Bool) -> List<WrittenFactor> {
  var factors: List<WrittenFactor> = [write_operand(edit line, product.first, may_hold_unknown)]
  for (operator, operand) in product.others {
    if operator is :times {
      line.add("*")
      has_core = factors.any(factor => factor.is_core())
      factors.push(write_operand(edit line, operand, may_hold_unknown and not has_core))
    } else {
      division_sign = write(edit line, "/")
      factors.push(write_operand(edit line, operand, may_hold_unknown, division_sign))
    }
  }

  factors
}

fn write_operand(
  edit line: Text,
  operand: Operand,
  may_hold_unknown: Bool,
  division_sign: Span? = none,
) -> WrittenFactor {
  minus: Span? = if operand.is_negative { write(edit line, "-") } else { none }
  start = line.size
  var inside = List<WrittenTerm>()
  match operand.factor {
    :unknown if may_hold_unknown => line.add("x")
    :number | :unknown => line.add("2.5")
    :bracket(sum) => {
      line.add("(")
      inside = write_sum(edit line, sum, may_hold_unknown)
      line.add(")")
    }
  }

  span = Span { start, end: line.size }
  WrittenFactor { span, minus, division_sign, holds_unknown: span.of(line).has('x'), inside }
}

fn WrittenFactor.is_core(self) -> Bool { @holds_unknown and @division_sign is none }

// The sites at all of the term's signs, from left to right. `splits` are those at its own sign.
fn WrittenTerm.sign_sites(self, splits: [Omission]) -> List<Site> {
  var sites = List<Site>()
  if @sign is some(span) {
    sites.append(splits.map(omission => Site { span, role: :split(omission) }))
    sites.push(Site { span, role: :sign })
  }

  for factor in @factors {
    if factor.minus is some(span) { sites.push(Site { span, role: :sign }) }
    for term in factor.inside { sites.append(term.sign_sites(@omissions(factor))) }
  }

  sites
}

// The ways to miss a factor of this term, in multiplying out one of its brackets.
fn WrittenTerm.omissions(self, bracket: WrittenFactor) -> List<Omission> {
  if bracket.division_sign is not none { return [] }
  start = if @sign is some(plus) and not @is_subtracted { plus.end } else { @span.start }
  first_minus = if @is_subtracted { @sign } else { @factors[0].minus }

  var factors: List<Span> = [Span { start, end: bracket.span.start }]
  if first_minus is some(minus) {
    factors.push(Span { start: minus.end, end: bracket.span.start })
  }

  factors.push(Span { start: bracket.span.end, end: @span.end })
  factors.retain(factor => factor.start != factor.end)
  factors.flat_map(factor => {
    BracketPart.all.map(applied_to => Omission { bracket: bracket.span, factor, applied_to })
  })
}

// The sites that span a whole term, if it's outside all brackets.
fn WrittenTerm.whole_sites(self) -> List<Site> {
  [Site { span: @span, role: :term }]
    + @coefficients([]).map(coefficient => Site { span: @span, role: :coefficient(coefficient) })
}

// For each term that this one is inside, `outer_minuses` says whether the signs up to its first
// factor come to a minus.
fn WrittenTerm.coefficients(self, outer_minuses: [Bool]) -> List<Coefficient> {
  core = @factors.first_where(factor => factor.is_core()) else return []
  (first, last) = (@factors[0], @factors[@factors.size - 1])
  minuses = [outer_minuses.last() == true, @is_subtracted, first.minus is not none]
  is_negative = minuses.count(minus => minus) % 2 == 1

  var found = List<Coefficient>()
  if @factors.size > 1 or (is_negative and not outer_minuses.has(true)) {
    found.push(:all_but(core.span))
  }

  if last.division_sign is some(sign) and (is_negative or @factors.size > 2) {
    found.push(:division(Span { start: sign.start, end: last.span.end }))
  }

  if @factors.size == 1 and first.inside is [only] {
    found.append(only.coefficients(outer_minuses + [is_negative]))
  }

  found
}
