import ./helpers { sites_in }

fn described(line: Str) -> Text {
  sites_in(line)
    .map(site => match site.role {
      :sign => "sign {site.span.of(line)}"
      :inner_sign => "inner {site.span.of(line)}"
      :term(none) => "[{site.span.of(line)}]"
      :term(some(core)) => "[{site.span.of(line)}] of {core.of(line)}"
    })
    .join(", ")
}

expect described("2x + 3 = 11") == "[2x] of x, sign +, [+ 3], [11]"
expect described("-x = 2*-3") == "sign -, [-x], sign -, [2*-3]"
expect described("x/2 = (x)") == "[x/2] of x, [(x)]"
expect described("3(-(x) - 1)/4 = 0") == "sign -, inner -, [3(-(x) - 1)/4] of (-(x) - 1), [0]"
expect described("(1 + 2)x = 0") == "inner +, [(1 + 2)x] of x, [0]"

type Factor = number | unknown | bracket(Sum)
data Operand { is_negative: Bool, factor: Factor }
type Operator = times | divide
data Product { first: Operand, others: List<(Operator, Operand)> }
type Sum = List<Product> where 1 <= it.size <= 3

// Writes out a line from its structure, so it knows each site without scanning for it.
type Writer { text: Text = "", sites: List<Site> = [] }

fn Writer.span_from(self, start: Size) -> Span { Span { start, end: @text.size } }

fn Writer.add_sign(edit self, sign: Str, role: Role) {
  start = @text.size
  @text.add(sign)
  @sites.push(Site { span: @span_from(start), role })
}

// Where a sum stands: as a whole side, or as a bracket that multiplies or divides.
type Place = side | bracket(Operator)

fn Writer.add_sum(edit self, terms: [Product], place: Place, may_hold_unknown: Bool) {
  for at, term in terms {
    @text.add(" ")
    start = @text.size
    if at > 0 {
      sign = if at == 1 { "+" } else { "−" }
      @add_sign(sign, if place is :bracket(:times) { :inner_sign } else { :sign })
    }

    // Only one factor holds the unknown, so that the line is linear. A divisor may mention it too,
    // as `(0x + 2)` does.
    var core = @add_operand(:times, term.first, may_hold_unknown)
    for (operator, operand) in term.others {
      if operator is :times {
        @text.add("*")
        core = @add_operand(operator, operand, may_hold_unknown and core is none) else core
      } else {
        @text.add("/")
        _ = @add_operand(operator, operand, may_hold_unknown)
      }
    }

    role: Role = :term(if term.others.is_empty() { none } else { core })
    if place is :side { @sites.push(Site { span: @span_from(start), role }) }
  }
}

// Returns the factor's span if it holds the unknown.
fn Writer.add_operand(
  edit self,
  operator: Operator,
  operand: Operand,
  may_hold_unknown: Bool,
) -> Span? {
  if operand.is_negative { @add_sign("-", :sign) }
  start = @text.size
  match operand.factor {
    :unknown if may_hold_unknown => @text.add("x")
    :number | :unknown => @text.add("2.5")
    :bracket(terms) => {
      @text.add("(")
      @add_sum(terms, :bracket(operator), may_hold_unknown)
      @text.add(")")
    }
  }

  if @text[start..].has('x') { @span_from(start) } else { none }
}

test "the sites are a line's signs and terms, however its brackets nest" (left: Sum, right: Sum) {
  var line = Writer {}
  line.add_sum(left, :side, true)
  line.text.add(" =")
  line.add_sum(right, :side, true)
  expect sites_in(line.text) == line.sites
}

expect described("x(1 + 2) = 0") == "inner +, [x(1 + 2)] of x, [0]"
expect described("2(3(x - 1)) = 0") == "inner -, [2(3(x - 1))] of (3(x - 1)), [0]"
