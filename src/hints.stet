// Looks for a slip that explains a wrong line, by comparing what each slip makes of the line above
// with what the student wrote.
import ./effort { Effort }
import ./endings { ending_at }
import ./equation { Equation }
import ./guesses { Guess, Guesser }
import ./meanings { Meaning }
import ./sites { Site }
import ./slips { Slip }
import ./tokens { Span }

// The columns are those of the line above, and include both ends.
pub data Hint { slip: Slip, first_column: Int, last_column: Int }

pub type Outcome = found(Hint) | nothing_found

// Whether making the slip at those columns of `above` gives `line`, left for left and right for
// right.
pub spec fn Hint.gives(self, above: Str, line: Meaning) -> Bool {
  opaque

  any site: Site {
    @marks(above, site.span) and gives(Guess { slip: @slip, site }, above, line)
  }
}

spec fn Hint.marks(self, above: Str, span: Span) -> Bool {
  max(span.start, span.end) <= above.size
    and @first_column == above[..span.start].char_count() + 1
    and @last_column == above[..span.end].char_count()
}

pub spec fn Hint.reproduces(self, above: Str, line: Meaning) -> Bool {
  @gives(above, line) or @gives(above, line.swapped())
}

// Whether no slip at any site of `above` would have made a better outcome.
pub spec fn Outcome.is_best(self, above: Str, line: Meaning) -> Bool {
  match self {
    :found(hint) => hint.gives(above, line) or no_slip_gives(above, line)
    :nothing_found => no_slip_gives(above, line) and no_slip_gives(above, line.swapped())
  }
}

spec fn no_slip_gives(above: Str, line: Meaning) -> Bool {
  every guess: Guess { not gives(guess, above, line) }
}

spec fn gives(guess: Guess, above: Str, line: Meaning) -> Bool {
  guess.made_on(above) is some(slipped) and slipped.has_sides_of(line)
}

pub fn Hint.new(guess: Guess, above: Str) -> Hint {
  claim every line: Meaning {
    if gives(guess, above, line) { result.gives(above, line) }
  }

  span = guess.site.span
  Hint {
    slip: guess.slip,
    first_column: span.first_column(above),
    last_column: span.last_column(above),
  }
}

// `fallback` is the first guess that gave the student's line with its sides swapped. The search
// goes on after that, since a later guess may give the line as written.
pub type Search { guesser: Guesser, pub readonly written: Equation, fallback: Guess? = none }
  claim if @fallback is some(guess) { gives(guess, @guesser.above, @written.meaning().swapped()) }

pub spec fn Search.above(self) -> Text { @guesser.above }

// Whether each slip at each site has been tried, or is still to come.
pub spec fn Search.has_missed_nothing(self) -> Bool {
  every guess: Guess { @guesser.owes(guess) or not @could_improve_by(guess) }
}

spec fn Search.could_improve_by(self, guess: Guess) -> Bool {
  line = @written.meaning()
  gives(guess, @above(), line) or (@fallback is none and gives(guess, @above(), line.swapped()))
}

pub spec fn Search.is_in_trial(self) -> Bool { @guesser.is_in_trial() }

// `above` has to be a readable equation.
pub fn Search.new(take above: Text, take written: Equation) -> Search {
  claim result.has_missed_nothing() and not result.is_in_trial()

  Search { guesser: Guesser(above), written }
}

// Returns none if the effort runs out first, and can then be called again.
pub fn Search.advance(edit self, edit effort: Effort) -> Outcome? {
  claim @above() == (old self).above() and @written == old @written
  claim if result is some(:found(hint)) { hint.reproduces(@above(), @written.meaning()) }
  claim if (old self).has_missed_nothing() {
    if result is some(outcome) {
      outcome.is_best(@above(), @written.meaning())
    } else {
      @has_missed_nothing()
    }
  }

  while effort.remains() {
    invariant @above() == (old self).above()
    invariant if (old self).has_missed_nothing() { @has_missed_nothing() }

    if @guesser.is_finished() { return @best_so_far() }
    slipped = @guesser.advance(edit effort) else continue
    match ending_at(@written, slipped.equation, edit effort, may_swap: @fallback is none) {
      some(:as_written) => return :found(Hint(slipped.guess, @guesser.above))
      some(:swapped) => @fallback = slipped.guess
      none => {}
    }
  }

  none
}

// Frees the reading of a slipped line. The search takes up that guess again when it carries on.
pub fn Search.put_off_trial(edit self) {
  claim @above() == (old self).above() and @written == old @written and not @is_in_trial()
  claim if (old self).has_missed_nothing() { @has_missed_nothing() }

  @guesser.put_off_trial()
}

// The outcome if the search goes no further, when `advance` hasn't returned one.
pub fn Search.best_so_far(self) -> Outcome {
  claim if result is :found(hint) { hint.gives(@above(), @written.meaning().swapped()) }

  // A slip that has been found to fit isn't forgotten.
  claim if result is :nothing_found and @has_missed_nothing() {
    every guess: Guess {
      if not @guesser.owes(guess) {
        not gives(guess, @above(), @written.meaning())
          and not gives(guess, @above(), @written.meaning().swapped())
      }
    }
  }

  if @fallback is some(guess) { :found(Hint(guess, @guesser.above)) } else { :nothing_found }
}
