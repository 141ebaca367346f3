// Works out where each token stands among a line's brackets and terms.
import ./tokens { Kind, Span, Token }

// `depth` counts the brackets that are open just before the token.
pub data Placed { kind: Kind, span: Span, depth: Size, follows_value: Bool }

// Whether it's a sign that adds or subtracts, and so both ends one term and starts the next.
pub fn Placed.separates_terms(self) -> Bool { @kind is :plus | :minus and @follows_value }

pub fn Placed.ends_side(self) -> Bool { @kind is :equals | :end }

// Whether a term that's inside `depth` brackets ended just before it.
pub fn Placed.ends_term_at(self, depth: Size) -> Bool {
  @depth == depth and (@separates_terms() or @kind is :close or @ends_side())
}

pub type Cursor { pub readonly position: Size, depth: Size = 0, follows_value: Bool = false }

// `position` has to be where a term outside all brackets begins, in a readable equation.
pub fn Cursor.new(position: Size) -> Cursor { Cursor { position } }

// Moves past the token at `position`.
pub fn Cursor.pass(edit self, token: Token) -> Placed {
  placed = Placed {
    kind: token.kind,
    span: token.span,
    depth: @depth,
    follows_value: @follows_value,
  }

  if token.kind is :open { @depth += 1 }
  if token.kind is :close { @depth -= 1 }
  @follows_value = token.kind.ends_value()
  @position = token.span.end
  placed
}
