// Finds the places in an equation where a slip could be made, a few tokens at a time.
import ./brackets { Bracket, Survey }
import ./effort { Effort }
import ./symbols { Symbol, symbol_at }
import ./terms { Coefficient, Term }
import ./tokens { Kind, Span, Token }

pub data Site { span: Span, role: Role }

// - `:sign` is a plus or a minus.
// - `:split` is a sign that separates two terms in a bracket that could be multiplied out. A
//   divisor can't be. There's one for each way to miss a factor there, and they come before its
//   `:sign`.
// - `:term` is a term outside all brackets, with its sign.
// - `:coefficient` is such a term too. There's one for each of its coefficients, after its `:term`.
pub type Role = sign | split(Omission) | term | coefficient(Coefficient)

// A role without its details.
pub type SiteKind = sign | split | term | coefficient

pub fn Site.kind(self) -> SiteKind {
  match @role {
    :sign => :sign
    :split(_) => :split
    :term => :term
    :coefficient(_) => :coefficient
  }
}

pub fn Site.omission(self) -> Omission {
  :split(omission) = @role else panic("only a split has an omission")
  omission
}

pub fn Site.coefficient(self) -> Coefficient {
  :coefficient(coefficient) = @role else panic("only a coefficient's site has one")
  coefficient
}

// `factor` stands just before or just after `bracket`, and is applied to only one part of it.
pub data Omission { bracket: Span, factor: Span, applied_to: BracketPart }

// The terms ahead of the sign, or the terms from that sign on.
pub type BracketPart = ahead | rest

// How a factor joins those before it.
type Operation = multiplies | divides

// `brackets` has an operation for each bracket that's open, and `operation` is the next factor's.
// While there's a `survey`, the scan waits just after that survey's sign.
pub type Finder {
  position: Size = 0,
  previous: Kind? = none,
  brackets: List<Operation> = [],
  operation: Operation = :multiplies,
  term: Term? = none,
  survey: Survey? = none,
}

pub fn Finder.new() -> Finder { Finder {} }

pub fn Finder.is_finished(self) -> Bool { @previous is some(:end) }

// Whether a scan of the whole line reports the site. This is defined by the code, so it shows that
// a search keeps to the sites that are found and loses none, and not that the right ones are found.
pub spec fn is_site(line: Str, site: Site) -> Bool { Finder().will_report(line, site) }

pub spec fn Finder.will_report(self, line: Str, site: Site) -> Bool {
  decreases (
    if @is_finished() { 0 } else { max(line.size - @position, 0) + 1 },
    if @survey is some(survey) { max(line.size - survey.position, 0) + 1 } else { 0 },
  )

  not @is_finished()
    and @after_scan(line) returns _
    and @after_scan(line) is some((next, found))
    and (found.has(site) or next.will_report(line, site))
}

// Scans one token, and returns the sites that it completes. Every call has to be given the same
// line, which has to be a readable equation.
pub fn Finder.advance(edit self, line: Str, edit effort: Effort) -> List<Site> {
  proved require not @is_finished()
  claim every site: Site {
    (old self).will_report(line, site) == (result.has(site) or @will_report(line, site))
  }

  token = tokens.next(line, @cursor())
  effort.spend(token.span.end - @cursor())
  @scan(line, token)
}

fn Finder.cursor(self) -> Size { @survey?.position else @position }

// Lets a claim call `scan`, which edits its finder.
fn Finder.after_scan(self, line: Str) -> (Finder, List<Site>)? {
  var next = self
  found = next.scan(line, tokens.next(line, @cursor()))
  (next, found)
}

fn Finder.scan(edit self, line: Str, token: Token) -> List<Site> {
  // Given the next token, the scan or its survey always gets further, or comes to its end.
  claim if symbol_at(line, (old self).cursor())
      == Symbol { kind: token.kind, start: token.span.start, end: token.span.end } {
    if old @survey is some(earlier) {
      @position == old @position and (@survey is none or earlier.position < @cursor() <= line.size)
    } else {
      @is_finished() or old @position < @position <= line.size
    }
  }

  if edit @survey is some(survey) {
    bracket = survey.accept(token) else return []
    found = sites_at(survey.sign, bracket, line)
    @survey = none
    return found
  }

  var found = List<Site>()
  is_sign = token.kind is :plus | :minus
  separates_terms = is_sign and @previous is some(kind) and kind.ends_value()
  ends_side = token.kind is :equals | :end
  if (ends_side or (separates_terms and @brackets.is_empty())) and @term.take() is some(term) {
    found.push(Site { span: term.span, role: :term })
    for coefficient in term.coefficients() {
      found.push(Site { span: term.span, role: :coefficient(coefficient) })
    }
  }

  if separates_terms and @brackets.last() is some(:multiplies) and @term is some(term) {
    @survey = Survey(token.span, @brackets.size, term.span.start)
  } else if is_sign {
    found.push(Site { span: token.span, role: :sign })
  }

  if not ends_side { @extend_term(line, token) }

  @position = token.span.end
  @previous = token.kind
  found
}

// The sites at a sign that separates two of the bracket's terms.
fn sites_at(sign: Span, bracket: Bracket, line: Str) -> List<Site> {
  var found = List<Site>()
  for factor in bracket.factors(line) {
    for applied_to in BracketPart.all {
      omission = Omission { bracket: bracket.span, factor, applied_to }
      found.push(Site { span: sign, role: :split(omission) })
    }
  }

  found.push(Site { span: sign, role: :sign })
  found
}

fn Finder.extend_term(edit self, line: Str, token: Token) {
  var term = @term.take() else Term(token.span.start)
  term.accept(line, token)
  @term = term

  if token.kind is :open { @brackets.push(@operation) }
  if token.kind is :close { _ = @brackets.pop() }
  @operation = match token.kind {
    :divide => :divides
    :plus | :minus => @operation
    else => :multiplies
  }
}
