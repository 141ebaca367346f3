// Finds the places in an equation where a slip could be made, a few tokens at a time.
//
// A Finder goes along the line once, and reports each site. It has three helpers:
// - A Cursor says how deep each token is, and whether it ends a term.
// - A Term remembers what has been passed, and so knows the open brackets and the coefficients.
// - A Survey looks beyond a sign in a bracket, for the factors on both sides of that bracket. It
//   goes over the term again with a Cursor of its own, while the Finder waits.
import ./brackets { Bracket, Survey }
import ./cursors { Cursor }
import ./effort { Effort }
import ./symbols { Symbol, symbol_at }
import ./terms { Coefficient, Term }
import ./tokens { Span, Token }

pub data Site { span: Span, role: Role }

// - `:sign` is a plus or a minus.
// - `:split` is a sign that separates two terms in a bracket that could be multiplied out. A
//   divisor can't be. There's one for each way to miss a factor there, and they come before its
//   `:sign`.
// - `:term` is a term outside all brackets, with its sign.
// - `:coefficient` is such a term too. There's one for each of its coefficients, after its `:term`.
pub type Role = sign | split(Omission) | term | coefficient(Coefficient)

// A role without its details.
pub type SiteKind = sign | split | term | coefficient

pub fn Site.kind(self) -> SiteKind {
  match @role {
    :sign => :sign
    :split(_) => :split
    :term => :term
    :coefficient(_) => :coefficient
  }
}

pub fn Site.omission(self) -> Omission {
  :split(omission) = @role else panic("only a split has an omission")
  omission
}

pub fn Site.coefficient(self) -> Coefficient {
  :coefficient(coefficient) = @role else panic("only a coefficient's site has one")
  coefficient
}

// `factor` stands just before or just after `bracket`, and is applied to only one part of it.
pub data Omission { bracket: Span, factor: Span, applied_to: BracketPart }

// The terms ahead of the sign, or the terms from that sign on.
pub type BracketPart = ahead | rest

// While there's a `survey`, the cursor waits just after that survey's sign.
pub type Finder {
  cursor: Cursor = Cursor(0),
  term: Term? = none,
  survey: Survey? = none,
  pub readonly is_finished: Bool = false,
}

pub fn Finder.new() -> Finder { Finder {} }

// Whether a scan of the whole line reports the site. This is defined by the code, so it shows that
// a search keeps to the sites that are found and loses none, and not that the right ones are found.
pub spec fn is_site(line: Str, site: Site) -> Bool { Finder().will_report(line, site) }

pub spec fn Finder.will_report(self, line: Str, site: Site) -> Bool {
  decreases (
    if @is_finished { 0 } else { max(line.size - @cursor.position, 0) + 1 },
    if @survey is some(survey) { max(line.size - survey.cursor.position, 0) + 1 } else { 0 },
  )

  not @is_finished
    and @after_scan(line) returns _
    and @after_scan(line) is some((next, found))
    and (found.has(site) or next.will_report(line, site))
}

// Scans one token, and returns the sites that it completes. Every call has to be given the same
// line, which has to be a readable equation.
pub fn Finder.advance(edit self, line: Str, edit effort: Effort) -> List<Site> {
  proved require not @is_finished
  claim every site: Site {
    (old self).will_report(line, site) == (result.has(site) or @will_report(line, site))
  }

  token = tokens.next(line, @position())
  effort.spend(token.span.end - @position())
  @scan(line, token)
}

fn Finder.position(self) -> Size { @survey?.cursor.position else @cursor.position }

// Lets a claim call `scan`, which edits its finder.
fn Finder.after_scan(self, line: Str) -> (Finder, List<Site>)? {
  var next = self
  found = next.scan(line, tokens.next(line, @position()))
  (next, found)
}

fn Finder.scan(edit self, line: Str, token: Token) -> List<Site> {
  // Given the next token, the scan or its survey always gets further, or comes to its end.
  claim if symbol_at(line, (old self).position())
      == Symbol { kind: token.kind, start: token.span.start, end: token.span.end } {
    if old @survey is some(earlier) {
      @cursor.position == old @cursor.position
        and (@survey is none or earlier.cursor.position < @position() <= line.size)
    } else {
      @is_finished or old @cursor.position < @cursor.position <= line.size
    }
  }

  if edit @survey is some(survey) {
    bracket = survey.accept(token) else return []
    found = sites_at(survey.sign, bracket, line)
    @survey = none
    return found
  }

  placed = @cursor.pass(token)
  var found = List<Site>()
  if placed.ends_term_at(0) and @term.take() is some(term) { found = sites_of(term) }
  if placed.ends_side() {
    @is_finished = token.kind is :end
    return found
  }

  if @term is none { @term = Term(token.span.start) }
  edit term = @term else panic("a term has begun")
  if placed.separates_terms() and term.bracket_to_multiply_out() is some(bracket_start) {
    @survey = Survey(placed, bracket_start, from: term.span.start)
  } else if token.kind is :plus | :minus {
    found.push(Site { span: token.span, role: :sign })
  }

  term.accept(placed)
  found
}

fn sites_of(term: Term) -> List<Site> {
  var found: List<Site> = [Site { span: term.span, role: :term }]
  for coefficient in term.coefficients() {
    found.push(Site { span: term.span, role: :coefficient(coefficient) })
  }

  found
}

// The sites at a sign that separates two of the bracket's terms.
fn sites_at(sign: Span, bracket: Bracket, line: Str) -> List<Site> {
  var found = List<Site>()
  for factor in bracket.factors(line) {
    for applied_to in BracketPart.all {
      omission = Omission { bracket: bracket.span, factor, applied_to }
      found.push(Site { span: sign, role: :split(omission) })
    }
  }

  found.push(Site { span: sign, role: :sign })
  found
}
