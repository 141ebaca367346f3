// The common slips. Each is an edit to the text of a line, which gives what a student who made that
// slip would write next, before any simplifying.
import ./sites { Omission, Site, SiteKind }
import ./tokens { Span }

// At any one site, they're tried in this order.
pub table Slip           | made_at: SiteKind | question: Str {
  partial_bracket        | :split            | "Did you apply what's outside the bracket to every term inside it?"
  lost_minus             | :sign             | "Did you lose this minus sign?"
  flipped_plus           | :sign             | "Did you give the term after this plus the wrong sign?"
  kept_sign              | :term             | "Did you move this term across without changing its sign?"
  dropped_term           | :term             | "Did you take this term away from only one side?"
  lost_minus_moving      | :term             | "Did you lose the minus sign after this term when you moved it?"
  subtracted_backwards   | :term             | "Did you subtract the wrong way round when you moved this term?"
  lost_minus_dividing    | :coefficient      | "Did you lose a minus sign when you cleared this coefficient?"
  wrong_inverse          | :coefficient      | "Did you mix up multiplying and dividing when you cleared this coefficient?"
  subtracted_coefficient | :coefficient      | "Did you subtract this coefficient instead of dividing by it?"
  divided_backwards      | :coefficient      | "Did you divide the wrong way round when you cleared this coefficient?"
  scaled_one_side        | :coefficient      | "Did you multiply or divide only one side when you cleared this coefficient?"
  scaled_one_term        | :coefficient      | "Did you leave out the other terms on this side when you cleared this coefficient?"
}

// Whether it's worth trying at the site.
pub fn Slip.suits(self, site: Site) -> Bool { @made_at == site.kind() }

// Returns the line with the slip made at `site`, or none if it can't be made there. Each side stays
// where it was.
pub fn Slip.apply(self, line: Str, site: Site) -> Text? {
  claim result is none or @suits(site)

  if not @suits(site) { return none }
  (own, other) = try @new_sides(line, site)
  if site.span.start <= find_equals(line) { "{own} = {other}" } else { "{other} = {own}" }
}

// A minus can't be lost in dividing unless the coefficient or the other side is negative, and the
// text doesn't show that, as in `-4 + 10`. For that slip, this returns a line with those two as its
// sides, for the caller to read.
pub fn Slip.needs_minus_in(self, line: Str, site: Site) -> Text? {
  if self is not :lost_minus_dividing or not @suits(site) { return none }
  "{coefficient_at(line, site)} = {cut_around(line, site.span).other}"
}

// Returns what becomes of the side that holds the site, and of the other side. The slip has to suit
// the site.
fn Slip.new_sides(self, line: Str, site: Site) -> (Text, Text)? {
  Cut { before, piece, after, other } = cut_around(line, site.span)
  match self {
    :partial_bracket => (with_factor_missed(line, site.span, site.omission()), other)
    :lost_minus => if starts_with_minus(piece) { ("{before}+{after}", other) } else { none }
    :flipped_plus => if piece == "+" { ("{before}-{after}", other) } else { none }

    :kept_sign => ("{before} + 0 {after}", "{other} + ({piece})")
    :dropped_term => ("{before} + 0 {after}", other)
    :lost_minus_moving => ("{before} + {try strip_minus(after)}", "{other} - ({piece})")
    :subtracted_backwards => ("{before} + 0 {after}", "{piece} - ({other})")

    :lost_minus_dividing => (side_divided(line, site), "-({other})/{coefficient_at(line, site)}")
    :wrong_inverse => (side_divided(line, site), "({other}){coefficient_at(line, site)}")
    :subtracted_coefficient => (term_divided(line, site), "{other} - {coefficient_at(line, site)}")
    :divided_backwards => (side_divided(line, site), "{coefficient_at(line, site)}/({other})")
    :scaled_one_side => (side_divided(line, site), other)
    :scaled_one_term => (term_divided(line, site), "({other})/{coefficient_at(line, site)}")
  }
}

fn coefficient_at(line: Str, site: Site) -> Text { site.coefficient().text(line, site.span) }

// The site's side, with every term divided by its coefficient.
fn side_divided(line: Str, site: Site) -> Text {
  cut = cut_around(line, site.span)
  "({cut.before}{cut.piece}{cut.after})/{coefficient_at(line, site)}"
}

// The site's side, with just its own term divided by its coefficient.
fn term_divided(line: Str, site: Site) -> Text {
  cut = cut_around(line, site.span)
  "{cut.before} + {site.coefficient().cleared_from(line, site.span)}{cut.after}"
}

// Moves the factor inside the bracket, onto one of its parts, and returns that side of the line. So
// `2(x + 3)/4` may become `+ (2(x) + (+ 3))/4`, in which the other factor still reaches every term.
fn with_factor_missed(line: Str, sign: Span, omission: Omission) -> Text {
  Omission { bracket, factor: span, applied_to } = omission
  factor = span.of(line)
  (ahead, rest) = ("{line[bracket.start..sign.start]})", "({line[sign.start..bracket.end]}")

  // A factor before the bracket may take the term's sign with it, so a plus is left in its place.
  moved = match (span.start < bracket.start, applied_to) {
    (true, :ahead) => "+ ({factor}{ahead} + {rest})"
    (true, :rest) => "+ ({ahead} + {factor}{rest})"
    (false, :ahead) => "({ahead}{factor} + {rest})"
    (false, :rest) => "({ahead} + {rest}{factor})"
  }

  whole = Span { start: min(span.start, bracket.start), end: max(span.end, bracket.end) }
  cut = cut_around(line, whole)
  "{cut.before}{moved}{cut.after}"
}

// One side of an equation is `before`, `piece` and `after`, and `other` is its other side.
type Cut { before: Str, piece: Str, after: Str, other: Str }

fn cut_around(line: Str, span: Span) -> Cut {
  equals = find_equals(line)
  piece = span.of(line)
  if span.start <= equals {
    Cut {
      before: line[..span.start],
      piece,
      after: line[span.end..equals],
      other: line[equals + 1..],
    }
  } else {
    Cut {
      before: line[equals + 1..span.start],
      piece,
      after: line[span.end..],
      other: line[..equals],
    }
  }
}

fn find_equals(line: Str) -> Size {
  line.find('=') else panic("slips are only made on equations")
}

fn strip_minus(text: Str) -> Str? {
  first = tokens.next(text, 0)
  if first.kind is :minus { text[first.span.end..] } else { none }
}

fn starts_with_minus(text: Str) -> Bool { strip_minus(text) is not none }
