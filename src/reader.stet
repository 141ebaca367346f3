// Reads a line as an equation, and simplifies each side as it goes. It can stop after any token and
// carry on in a later turn, so it keeps a stack of its own and doesn't recurse.
part proofs/reader

import big { Integer, Nat }
import ./effort { Effort }
import ./equation { Equation }
import ./grammar { Phrase, ended_by, line_meaning, meaning_at_any_depth }
import ./linear { ArithmeticError, Linear }
import ./meanings { Form, Meaning }
import ./symbols { Symbol, number_value, symbol_at }
import ./tokens { Kind, Token }

const max_open_brackets = 200

pub table Reason   | message: Str {
  unknown_symbol   | "this symbol isn't understood"
  bad_number       | "this isn't a number"
  missing_value    | "a number, a letter or a bracket is missing"
  missing_operator | "an operator is missing before this number"
  unopened_bracket | "this bracket was never opened"
  unclosed_bracket | "a bracket is still open"
  too_deep         | "too many brackets are open"
  missing_equals   | "there is no equals sign"
  second_equals    | "there is more than one equals sign"
  second_letter    | "there is more than one unknown"
  not_linear       | "this isn't linear"
  division_by_zero | "this divides by zero"
}

pub data Problem { column: Int, reason: Reason }

// A side of the equation, or the inside of a bracket. `sum` adds up its finished terms, and `term`
// is the product of the current term's factors so far.
type Group { sum: Linear = Linear.of(0), term: Linear = Linear.of(1), is_dividing: Bool = false }

pub type Reader {
  line: Text,
  limits_depth: Bool,
  position: Size = 0,
  previous: Kind? = none,
  group: Group = Group {},
  outer_groups: List<Group> = [],
  left_side: Linear? = none,
  letter: Char? = none,
}

// Whether the reading will end in an equation with this meaning, or for none, in a Problem.
pub spec fn Reader.will_find(self, meaning: Meaning?) -> Bool {
  opaque

  @is_settled(@previous) and @finished_by_grammar(@position, @previous) == meaning
}

pub fn Reader.new(take line: Text, limits_depth: Bool = true) -> Reader {
  claim result.will_find(if limits_depth { line_meaning(line) } else { meaning_at_any_depth(line) })
  claim not result.has_begun()

  Reader { line, limits_depth }
}

pub fn Reader.has_begun(self) -> Bool { @position > 0 }

// Returns none if the effort runs out first, and can then be called again.
pub fn Reader.advance(edit self, edit effort: Effort) -> Equation? fails Problem {
  claim every meaning: Meaning? {
    if (old self).will_find(meaning) {
      if fails {
        meaning is none
      } else if result is some(found) {
        meaning == found.meaning()
      } else {
        @will_find(meaning)
      }
    }
  }

  // A turn always gets further through the line.
  claim if succeeds and result is none and (old effort).remains() {
    old @position < @position <= @line.size
  }

  spec whole = @finished_by_grammar(@position, @previous)
  while effort.remains() {
    invariant (effort == old effort and @position == old @position)
      or old @position < @position <= @line.size
    invariant if (old self).will_find(whole) { @will_find(whole) }

    token = tokens.next(@line, @position)
    effort.spend(token.span.end - @position)
    equation = @accept(token, edit effort) catch reason {
      fail Problem { column: token.span.first_column(@line), reason }
    }

    if equation is not none { return equation }

    @position = token.span.end
    @previous = token.kind
  }

  none
}

// Returns the equation if the token ends it.
fn Reader.accept(edit self, token: Token, edit effort: Effort) -> Equation? fails Reason {
  spec whole = (old self).finished_by_grammar(old @position, old @previous)
  proved require symbol_at(@line, @position)
    == Symbol { kind: token.kind, start: token.span.start, end: token.span.end }
  claim if (old self).is_settled(old @previous) {
    if fails {
      whole is none
    } else if result is some(found) {
      whole == found.meaning()
    } else {
      @is_settled(token.kind) and whole == @finished_by_grammar(token.span.end, token.kind)
    }
  }

  proof if @is_settled(@previous) { one_symbol(@line, @position, @previous, @group) }

  match token.kind {
    :number => {
      // "1 1/2" and "x2" are unlikely to mean products, so they aren't guessed at.
      if @previous is some(:number | :letter) { fail :missing_operator }
      @group.add_factor(parse_number(token.span.of(@line)) else fail :bad_number, edit effort)
    }
    :letter => {
      letter = Char(@line[token.span.start])
      if @letter is some(earlier) and earlier != letter { fail :second_letter }
      @letter = letter
      @group.add_factor(Linear.unknown(), edit effort)
    }
    :plus | :minus => {
      if @follows_value() { @group = Group { sum: @group.total(edit effort) } }
      if token.kind is :minus { @group.negate_term(edit effort) }
    }
    :times | :divide => {
      if not @follows_value() { fail :missing_value }
      @group.is_dividing = token.kind is :divide
    }
    :open => {
      if @limits_depth and @outer_groups.size == max_open_brackets { fail :too_deep }
      @outer_groups.push(replace(edit @group, Group {}))
    }
    :close => {
      inside = @end_group(edit effort)
      @group = @outer_groups.pop() else fail :unopened_bracket
      @group.add_factor(inside, edit effort)
    }
    :equals => {
      if @left_side is not none { fail :second_equals }
      @left_side = @end_side(edit effort)
    }
    :end => {
      right = @end_side(edit effort)
      left = @left_side.take() else fail :missing_equals
      return Equation { left, right, letter: @letter }
    }
    :other => fail :unknown_symbol
  }

  // The group that's being read will come to the same value as before, unless it's a new one.
  prove if (old self).is_settled(old @previous) and token.kind is not (:open | :close | :equals) {
    @group.finished(@line, token.span.end, token.kind)
      == (old @group).finished(@line, @position, @previous)
  }

  // So will the side.
  prove if (old self).is_settled(old @previous) and token.kind is not :equals {
    @side_by_grammar(token.span.end, token.kind)
      == (old self).side_by_grammar(old @position, old @previous)
  }

  none
}

fn Reader.follows_value(self) -> Bool { @previous is some(kind) and kind.ends_value() }

fn Reader.end_group(edit self, edit effort: Effort) -> Linear fails Reason {
  if not @follows_value() { fail :missing_value }
  replace(edit @group, Group {}).total(edit effort)
}

fn Reader.end_side(edit self, edit effort: Effort) -> Linear fails Reason {
  if not @outer_groups.is_empty() { fail :unclosed_bracket }
  @end_group(edit effort)
}

fn Group.add_factor(edit self, factor: Linear, edit effort: Effort) fails Reason {
  claim (old self).term_with(factor.form()) == if succeeds { @term.form() } else { none }
  claim if succeeds { @sum == old @sum and not @is_dividing }

  effort.spend_on_words(@term.word_count() * factor.word_count())
  @term = (if @is_dividing { @term.over(factor) } else { @term.times(factor) }) catch error {
    match error {
      :not_linear => fail :not_linear
      :division_by_zero => fail :division_by_zero
    }
  }

  @is_dividing = false
}

fn Group.negate_term(edit self, edit effort: Effort) {
  effort.spend_on_words(@term.word_count())
  @term = @term.negated()
}

fn Group.total(self, edit effort: Effort) -> Linear {
  effort.spend_on_words(@sum.word_count() * @term.word_count())
  @sum.plus(@term)
}

// Reads digits, which may have a decimal point among them.
fn parse_number(text: Str) -> Linear? {
  claim number_value(text) == if result is some(number) { number.form() } else { none }

  (whole, after_point) = text.cut('.')
  places = after_point else ""
  digits = try Nat.parse_decimal(whole + places, max_digits: text.size)
  Linear.fraction(digits.to_integer(), Integer.from_int(10).pow(places.size))
}
