// The common slips. Each is an edit to the text of a line, which gives what a student who made that
// slip would write next, before any simplifying.
import ./sites { Omission, Site }
import ./tokens { Span }

// At any one site, they're tried in this order.
pub table Slip           | question: Str {
  partial_bracket        | "Did you apply what's outside the bracket to every term inside it?"
  lost_minus             | "Did you lose this minus sign?"
  flipped_plus           | "Did you give the term after this plus the wrong sign?"
  kept_sign              | "Did you move this term across without changing its sign?"
  dropped_term           | "Did you take this term away from only one side?"
  lost_minus_moving      | "Did you lose the minus sign after this term when you moved it?"
  subtracted_backwards   | "Did you subtract the wrong way round when you moved this term?"
  lost_minus_dividing    | "Did you lose a minus sign when you cleared this coefficient?"
  wrong_inverse          | "Did you mix up multiplying and dividing when you cleared this coefficient?"
  subtracted_coefficient | "Did you subtract this coefficient instead of dividing by it?"
  divided_backwards      | "Did you divide the wrong way round when you cleared this coefficient?"
  scaled_one_side        | "Did you multiply or divide only one side when you cleared this coefficient?"
  scaled_one_term        | "Did you leave out the other terms on this side when you cleared this coefficient?"
}

// Whether it's worth trying at the site.
pub fn Slip.suits(self, site: Site) -> Bool {
  match self {
    :partial_bracket => site.role is :split(_)
    :lost_minus | :flipped_plus => site.role is :sign
    :kept_sign | :dropped_term | :lost_minus_moving | :subtracted_backwards => site.role is :term
    else => site.role is :coefficient(_)
  }
}

// Returns the line with the slip made at `site`, or none if it can't be made there. Each side stays
// where it was.
pub fn Slip.apply(self, line: Str, site: Site) -> Text? {
  claim result is none or @suits(site)

  (own, other) = try @new_sides(line, site)
  if site.span.start <= find_equals(line) { "{own} = {other}" } else { "{other} = {own}" }
}

// A minus can't be lost in dividing unless the coefficient or the other side is negative, and the
// text doesn't show that, as in `-4 + 10`. For that slip, this returns a line with those two as its
// sides, for the caller to read.
pub fn Slip.needs_minus_in(self, line: Str, site: Site) -> Text? {
  (:lost_minus_dividing, :coefficient(coefficient)) = (self, site.role) else return none
  "{coefficient.text(line, site.span)} = {cut_around(line, site.span).other}"
}

// Returns what becomes of the side that holds the site, and of the other side.
fn Slip.new_sides(self, line: Str, site: Site) -> (Text, Text)? {
  Cut { before, piece, after, other } = cut_around(line, site.span)
  match (self, site.role) {
    (:partial_bracket, :split(omission)) => (with_factor_missed(line, site.span, omission), other)
    (:lost_minus, :sign) if starts_with_minus(piece) => ("{before}+{after}", other)
    (:flipped_plus, :sign) if piece == "+" => ("{before}-{after}", other)

    (:kept_sign, :term) => ("{before} + 0 {after}", "{other} + ({piece})")
    (:dropped_term, :term) => ("{before} + 0 {after}", other)
    (:lost_minus_moving, :term) => ("{before} + {try strip_minus(after)}", "{other} - ({piece})")
    (:subtracted_backwards, :term) => ("{before} + 0 {after}", "{piece} - ({other})")

    (_, :coefficient(cleared)) => {
      coefficient = cleared.text(line, site.span)
      side_divided = "({before}{piece}{after})/{coefficient}"
      term_divided = "{before} + {cleared.cleared_from(line, site.span)}{after}"
      match self {
        :lost_minus_dividing => (side_divided, "-({other})/{coefficient}")
        :wrong_inverse => (side_divided, "({other}){coefficient}")
        :subtracted_coefficient => (term_divided, "{other} - {coefficient}")
        :divided_backwards => (side_divided, "{coefficient}/({other})")
        :scaled_one_side => (side_divided, other)
        :scaled_one_term => (term_divided, "({other})/{coefficient}")
        else => none
      }
    }

    else => none
  }
}

// Moves the factor inside the bracket, onto one of its parts, and returns that side of the line. So
// `2(x + 3)/4` may become `+ (2(x) + (+ 3))/4`, in which the other factor still reaches every term.
fn with_factor_missed(line: Str, sign: Span, omission: Omission) -> Text {
  Omission { bracket, factor: span, applied_to } = omission
  factor = span.of(line)
  (ahead, rest) = ("{line[bracket.start..sign.start]})", "({line[sign.start..bracket.end]}")

  // A factor before the bracket may take the term's sign with it, so a plus is left in its place.
  moved = match (span.start < bracket.start, applied_to) {
    (true, :ahead) => "+ ({factor}{ahead} + {rest})"
    (true, :rest) => "+ ({ahead} + {factor}{rest})"
    (false, :ahead) => "({ahead}{factor} + {rest})"
    (false, :rest) => "({ahead} + {rest}{factor})"
  }

  whole = Span { start: min(span.start, bracket.start), end: max(span.end, bracket.end) }
  cut = cut_around(line, whole)
  "{cut.before}{moved}{cut.after}"
}

// One side of an equation is `before`, `piece` and `after`, and `other` is its other side.
type Cut { before: Str, piece: Str, after: Str, other: Str }

fn cut_around(line: Str, span: Span) -> Cut {
  equals = find_equals(line)
  piece = span.of(line)
  if span.start <= equals {
    Cut {
      before: line[..span.start],
      piece,
      after: line[span.end..equals],
      other: line[equals + 1..],
    }
  } else {
    Cut {
      before: line[equals + 1..span.start],
      piece,
      after: line[span.end..],
      other: line[..equals],
    }
  }
}

fn find_equals(line: Str) -> Size {
  line.find('=') else panic("slips are only made on equations")
}

fn strip_minus(text: Str) -> Str? {
  first = tokens.next(text, 0)
  if first.kind is :minus { text[first.span.end..] } else { none }
}

fn starts_with_minus(text: Str) -> Bool { strip_minus(text) is not none }
