import ./helpers { sites_in }

fn described(line: Str) -> Text {
  sites_in(line)
    .map(site => match site.role {
      :sign => "sign {site.span.of(line)}"
      :split(omission) => "{omission.factor.of(line)} on {omission.applied_to}"
      :term => "[{site.span.of(line)}]"
      :coefficient(coefficient) => "of {coefficient.cleared_from(line, site.span)}"
    })
    .join(", ")
}

expect described("2x + 3 = 11") == "[2x], of x, sign +, [+ 3], [11]"
expect described("-x = 2*-3") == "sign -, [-x], of x, sign -, [2*-3]"
expect described("x/2 = (x)") == "[x/2], of x, [(x)]"

expect described("3(-(x) - 1)/4 = 0")
  == "sign -, 3 on ahead, 3 on rest, /4 on ahead, /4 on rest, sign -, "
    + "[3(-(x) - 1)/4], of (-(x) - 1), of 3(-(x) - 1), [0]"

expect described("(1 + 2)x = 0") == "x on ahead, x on rest, sign +, [(1 + 2)x], of x, [0]"

type Factor = number | unknown | bracket(Sum)
data Operand { is_negative: Bool, factor: Factor }
type Operator = times | divide
data Product { first: Operand, others: List<(Operator, Operand)> }
type Sum = List<Product> where 1 <= it.size <= 3

// Writes out a line from its structure, so it knows each site without scanning for it.
// `brackets` has those that multiply, in terms that aren't finished yet. `coefficients` are those
// of the latest term to be finished.
type Writer {
  text: Text = "",
  sites: List<Site> = [],
  brackets: List<Multiplied> = [],
  coefficients: List<Coefficient> = [],
}

// `signs` are those that separate the bracket's terms.
type Multiplied { span: Span, signs: List<Span> }

fn Writer.span_from(self, start: Size) -> Span { Span { start, end: @text.size } }

fn Writer.add_sign(edit self, sign: Str) {
  start = @text.size
  @text.add(sign)
  @sites.push(Site { span: @span_from(start), role: :sign })
}

// Puts the splits of a bracket ahead of each of its signs, once its whole term has been written.
fn Writer.add_splits(edit self, bracket: Multiplied, term: Span) {
  before = Span { start: term.start, end: bracket.span.start }
  after_minus = ["-", "−"]
    .filter_map(minus => before.of(@text).strip_prefix(minus))
    .map(rest => Span { ..before, start: before.end - rest.size })
  factors = [before] + after_minus + [Span { start: bracket.span.end, end: term.end }]
  for sign in bracket.signs {
    for (factor, applied_to) in factors.flat_map(
      factor => BracketPart.all.map(part => (factor, part))
    ) {
      if factor.of(@text).is_empty() { continue }
      at = @sites.find(Site { span: sign, role: :sign }) else panic("the sign was written")
      @sites.insert(at, Site {
        span: sign,
        role: :split(Omission { bracket: bracket.span, factor, applied_to }),
      })
    }
  }
}

// For each term that a sum is inside, whether the signs up to its first factor come to a minus.
type Place = List<Bool>

// Returns the signs that separate the terms.
fn Writer.add_sum(edit self, terms: [Product], place: Place, may_hold_unknown: Bool) -> List<Span> {
  var signs = List<Span>()
  for at, term in terms {
    @text.add(" ")
    start = @text.size
    if at > 0 {
      @add_sign(if at == 1 { "+" } else { "−" })
      signs.push(@span_from(start))
    }

    outer_brackets = @brackets.size
    is_negative =
      [place.last() == true, at > 1, term.first.is_negative].count(minus => minus) % 2 == 1
    inner = place + [is_negative]

    // Only one factor holds the unknown, so that the line is linear. A divisor may mention it too,
    // as `(0x + 2)` does.
    var core = @add_operand(:times, term.first, inner, may_hold_unknown)
    var division: Span? = none
    for (operator, operand) in term.others {
      operator_start = @text.size
      if operator is :times {
        @text.add("*")
        core = @add_operand(operator, operand, inner, may_hold_unknown and core is none) else core
      } else {
        @text.add("/")
        _ = @add_operand(operator, operand, inner, may_hold_unknown)
      }

      division = if operator is :divide { @span_from(operator_start) } else { none }
    }

    without_plus = @span_from(if at == 1 { start + 1 } else { start })
    for bracket in @brackets.split_off(outer_brackets) { @add_splits(bracket, without_plus) }

    var found = List<Coefficient>()
    is_first_minus = is_negative and not place.has(true)
    if core is some(unknown) and (is_first_minus or not term.others.is_empty()) {
      found.push(:all_but(unknown))
      if division is some(last) and (is_negative or term.others.size > 1) {
        found.push(:division(last))
      }
    }

    if term.others.is_empty() and term.first.factor is :bracket([_]) { found.append(@coefficients) }
    @coefficients = found
    if place.is_empty() {
      span = @span_from(start)
      @sites.push(Site { span, role: :term })
      @sites.append(found.map(coefficient => Site { span, role: :coefficient(coefficient) }))
    }
  }

  signs
}

// Returns the factor's span if it holds the unknown.
fn Writer.add_operand(
  edit self,
  operator: Operator,
  operand: Operand,
  place: Place,
  may_hold_unknown: Bool,
) -> Span? {
  if operand.is_negative { @add_sign("-") }
  start = @text.size
  match operand.factor {
    :unknown if may_hold_unknown => @text.add("x")
    :number | :unknown => @text.add("2.5")
    :bracket(terms) => {
      @text.add("(")
      signs = @add_sum(terms, place, may_hold_unknown)
      @text.add(")")
      if operator is :times {
        @brackets.push(Multiplied { span: @span_from(start), signs })
      }
    }
  }

  if @text[start..].has('x') { @span_from(start) } else { none }
}

test "the sites are a line's signs and terms, however its brackets nest" (left: Sum, right: Sum) {
  var line = Writer {}
  _ = line.add_sum(left, [], true)
  line.text.add(" =")
  _ = line.add_sum(right, [], true)
  expect sites_in(line.text) == line.sites
}

expect described("x(1 + 2) = 0") == "x on ahead, x on rest, sign +, [x(1 + 2)], of x, [0]"

expect described("2(3(x - 1)) = 0")
  == "3 on ahead, 3 on rest, sign -, [2(3(x - 1))], of (3(x - 1)), [0]"
