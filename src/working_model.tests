// A plain model of workings, from the words of README.md. It lists them all, in small fractions of
// its own. A line is four numbers, which are a, b, c and d in ax + b = cx + d.
import ./equation { Equation }
import ./helpers { read_equation, sites_in }
import ./hints { Hint }
import ./linear { Linear }
import ./model { Line }
import ./slips { Slip }
import ./workings { Working }

// It's in lowest terms, and `bottom` is positive.
data Number { top: Int, bottom: Int }

const zero = Number { top: 0, bottom: 1 }

fn number(top: Int, bottom: Int) -> Number {
  common = top.gcd(bottom) * bottom.sign()
  Number { top: top / common, bottom: bottom / common }
}

fn Number.minus(self, other: Number) -> Number {
  number(@top * other.bottom - other.top * @bottom, @bottom * other.bottom)
}

fn Number.over(self, other: Number) -> Number { number(@top * other.bottom, @bottom * other.top) }

pub type Simple { a: Number, b: Number, c: Number, d: Number }

fn simplified(left: Linear, right: Linear) -> Simple {
  parts = [left, right].flat_map(side => [side.slope, side.offset].map(top => {
    number(top.to_int() else panic("too large"), side.denominator.to_int() else panic("too large"))
  }))

  Simple { a: parts[0], b: parts[1], c: parts[2], d: parts[3] }
}

pub fn Simple.swapped(self) -> Simple { Simple { a: @c, b: @d, c: @a, d: @b } }

// The left side of this line, and the right side of another.
pub fn Simple.mixed_with(self, other: Simple) -> Simple { Simple { ..other, a: @a, b: @b } }

pub fn Simple.text(self) -> Text { "{side_text(@a, @b)}={side_text(@c, @d)}" }

fn side_text(coefficient: Number, constant: Number) -> Text {
  x_term = match coefficient.top {
    0 => ""
    1 => "x{divisor_text(coefficient)}"
    -1 => "-x{divisor_text(coefficient)}"
    else => "{coefficient.top}x{divisor_text(coefficient)}"
  }

  if x_term != "" and constant == zero { return x_term }
  plus = if x_term != "" and constant.top > 0 { "+" } else { "" }
  "{x_term}{plus}{constant.top}{divisor_text(constant)}"
}

fn divisor_text(n: Number) -> Text {
  if n.bottom == 1 { "" } else { "/{n.bottom}" }
}

fn Simple.after_sound_steps(self) -> List<Simple> {
  Simple { a, b, c, d } = self
  var lines: List<Simple> = [
    self,
    Simple { ..self, a: zero, c: c.minus(a) },
    Simple { ..self, c: zero, a: a.minus(c) },
    Simple { ..self, b: zero, d: d.minus(b) },
    Simple { ..self, d: zero, b: b.minus(d) },
    Simple { a: zero, c: c.minus(a), d: zero, b: b.minus(d) },
    Simple { c: zero, a: a.minus(c), b: zero, d: d.minus(b) },
  ]
  for n in [a, c] {
    if n != zero {
      lines.push(Simple { a: a.over(n), b: b.over(n), c: c.over(n), d: d.over(n) })
    }
  }

  lines
}

// A working, and the line that it ends at, side for side.
pub data Route { working: Working, end: Simple }

pub fn all_routes(above: Line) -> List<Route> {
  var routes = List<Route>()
  for slipped in above.slips_by_term().flat_map(slips => slips) {
    skipped = simplified(slipped.sides.left, slipped.sides.right)
    working = Working { order: :slip_first, skipped: skipped.text(), hint: slipped.hint }
    for end in skipped.after_sound_steps() { routes.push(Route { working, end }) }
  }

  start = read_equation(above.text())
  for skipped in simplified(start.left, start.right).after_sound_steps() {
    for (hint, end) in slips_on(skipped.text()) {
      working = Working { order: :slip_second, skipped: skipped.text(), hint }
      routes.push(Route { working, end: simplified(end.left, end.right) })
    }
  }

  routes
}

// model.tests can't write every skipped line, so this uses the real slips, which it checks.
fn slips_on(line: Str) -> List<(Hint, Equation)> {
  var made = List<(Hint, Equation)>()
  for site in sites_in(line) {
    for slip in Slip.all {
      if slip.needs_minus_in(line, site) is some(text) {
        sides = read_equation(text)
        if not sides.left.is_negative() and not sides.right.is_negative() { continue }
      }

      end = read_equation(slip.apply(line, site) else continue) catch _ { continue }
      made.push((Hint { slip, first_column: site.span.start + 1, last_column: site.span.end }, end))
    }
  }

  made
}

// The workings that may be sent for the line.
pub fn preferred(routes: [Route], line: Simple) -> List<Working> {
  var fitting = routes.filter(route => route.end == line or route.end == line.swapped())
  prefer(edit fitting, route => route.end == line)
  prefer(edit fitting, route => route.working.hint.slip is :partial_bracket)
  prefer(edit fitting, route => route.working.hint.slip is :kept_sign)
  prefer(edit fitting, route => route.working.order is :slip_first)
  fitting.map(route => route.working)
}

fn prefer(edit routes: List<Route>, is_wanted: fn(Route) -> Bool) {
  if routes.any(is_wanted) { routes.retain(is_wanted) }
}
