// Looks for a slip that explains a wrong line. It makes each slip at each site of the line above,
// reads the result, and compares that with what the student wrote.
import ./effort { Effort }
import ./equation { Equation, have_same_sides, have_swapped_sides }
import ./grammar { meaning_at_any_depth }
import ./meanings { Meaning }
import ./reader { Reader }
import ./sites { Finder, Site, is_site }
import ./slips { Slip }
import ./tokens { Span }

// The columns are those of the line above, and include both ends.
pub data Hint { slip: Slip, first_column: Int, last_column: Int }

pub type Outcome = found(Hint) | nothing_found

type Guess { slip: Slip, site: Site }

// Whether making the slip at those columns of `above` gives `line`, left for left and right for
// right.
pub spec fn Hint.gives(self, above: Str, line: Meaning) -> Bool {
  opaque

  any site: Site {
    @marks(above, site.span) and Guess { slip: @slip, site }.gives(above, line)
  }
}

spec fn Hint.marks(self, above: Str, span: Span) -> Bool {
  max(span.start, span.end) <= above.size
    and @first_column == above[..span.start].char_count() + 1
    and @last_column == above[..span.end].char_count()
}

pub spec fn Hint.reproduces(self, above: Str, line: Meaning) -> Bool {
  @gives(above, line) or @gives(above, line.swapped())
}

// Whether no slip at any site of `above` would have made a better outcome.
pub spec fn Outcome.is_best(self, above: Str, line: Meaning) -> Bool {
  match self {
    :found(hint) => hint.gives(above, line) or no_slip_gives(above, line)
    :nothing_found => no_slip_gives(above, line) and no_slip_gives(above, line.swapped())
  }
}

spec fn no_slip_gives(above: Str, line: Meaning) -> Bool {
  every guess: Guess { not guess.gives(above, line) }
}

spec fn Guess.gives(self, above: Str, line: Meaning) -> Bool {
  opaque

  claim if result { @slip.suits(@site) }

  is_site(above, @site)
    and @has_its_minus(above)
    and @slip.apply(above, @site) returns _
    and @slip.apply(above, @site) is some(text)
    and meaning_at_any_depth(text) is some(slipped)
    and slipped.has_sides_of(line)
}

// Whether there's a minus to lose, if the slip needs one.
spec fn Guess.has_its_minus(self, above: Str) -> Bool {
  @slip.needs_minus_in(above, @site) returns _
    and if @slip.needs_minus_in(above, @site) is some(text) {
      meaning_at_any_depth(text) is some(sides)
        and (sides.left.is_negative() or sides.right.is_negative())
    } else {
      true
    }
}

// A guess, and the reading of the line that it gives. If the slip needs a minus, the line that has
// to hold it is read first.
type Trial { guess: Guess, stage: Stage, reading: Reader }

type Stage = finding_minus | comparing

spec fn Trial.is_made_on(self, above: Str) -> Bool {
  Guess { slip, site } = @guess
  if not is_site(above, site) { return false }
  match @stage {
    :finding_minus => slip.needs_minus_in(above, site) returns _
      and slip.needs_minus_in(above, site) is some(text)
      and @reading.will_find(meaning_at_any_depth(text))
    :comparing => @guess.has_its_minus(above)
      and slip.apply(above, site) returns _
      and slip.apply(above, site) is some(text)
      and @reading.will_find(meaning_at_any_depth(text))
  }
}

// The line above may be as deep as a student's can be, and a slip adds brackets of its own.
fn Trial.new(guess: Guess, stage: Stage, take line: Text) -> Trial {
  Trial { guess, stage, reading: Reader(line, limits_depth: false) }
}

// `fallback` is the first guess that gave the student's line with its sides swapped. The search
// goes on after that, since a later guess may give the line as written.
pub type Search {
  pub readonly above: Text,
  pub readonly written: Equation,
  finder: Finder = Finder(),
  guesses: Deque<Guess> = Deque(),
  trial: Trial? = none,
  fallback: Guess? = none,
}
  claim every site: Site {
    if @finder.will_report(@above, site) { is_site(@above, site) }
  }
  claim every guess in @guesses.items() { is_site(@above, guess.site) }
  claim if @trial is some(trial) { trial.is_made_on(@above) }
  claim if @fallback is some(guess) { guess.gives(@above, @written.meaning().swapped()) }

// Whether each slip at each site has been tried, or is still to come.
pub spec fn Search.has_missed_nothing(self) -> Bool {
  every guess: Guess {
    if is_site(@above, guess.site) { @accounts_for(guess) }
  }
}

spec fn Search.accounts_for(self, guess: Guess) -> Bool {
  @is_still_to_try(guess) or not @could_improve_by(guess)
}

spec fn Search.is_still_to_try(self, guess: Guess) -> Bool {
  @finder.will_report(@above, guess.site) or @guesses.items().has(guess) or @trial?.guess == guess
}

spec fn Search.could_improve_by(self, guess: Guess) -> Bool {
  line = @written.meaning()
  guess.gives(@above, line) or (@fallback is none and guess.gives(@above, line.swapped()))
}

pub spec fn Search.is_in_trial(self) -> Bool { @trial is not none }

// `above` has to be a readable equation.
pub fn Search.new(take above: Text, take written: Equation) -> Search {
  claim result.has_missed_nothing() and not result.is_in_trial()

  Search { above, written }
}

// Returns none if the effort runs out first, and can then be called again.
pub fn Search.advance(edit self, edit effort: Effort) -> Outcome? {
  claim @above == old @above and @written == old @written
  claim if result is some(:found(hint)) { hint.reproduces(@above, @written.meaning()) }
  claim if (old self).has_missed_nothing() {
    if result is some(outcome) {
      outcome.is_best(@above, @written.meaning())
    } else {
      @has_missed_nothing()
    }
  }

  while effort.remains() {
    invariant if (old self).has_missed_nothing() { @has_missed_nothing() }

    if @trial.take() is some(trial) {
      if @continue_trial(trial, edit effort) is some(guess) { return :found(@hint(guess)) }
    } else if @guesses.pop_front() is some(guess) {
      @begin_trial(guess, edit effort)
    } else if @finder.is_finished() {
      return @best_so_far()
    } else {
      @add_guesses(edit effort)
    }
  }

  none
}

// Frees the reading of a slipped line. The search takes up that guess again when it carries on.
pub fn Search.put_off_trial(edit self) {
  claim @above == old @above and @written == old @written and not @is_in_trial()
  claim if (old self).has_missed_nothing() { @has_missed_nothing() }

  if @trial.take() is some(trial) { @guesses.push_front(trial.guess) }
}

// The outcome if the search goes no further, when `advance` hasn't returned one.
pub fn Search.best_so_far(self) -> Outcome {
  claim if result is :found(hint) { hint.gives(@above, @written.meaning().swapped()) }

  // A slip that has been found to fit isn't forgotten.
  claim if result is :nothing_found and @has_missed_nothing() {
    every guess: Guess {
      if is_site(@above, guess.site) and not @is_still_to_try(guess) {
        not guess.gives(@above, @written.meaning())
          and not guess.gives(@above, @written.meaning().swapped())
      }
    }
  }

  if @fallback is some(guess) { :found(@hint(guess)) } else { :nothing_found }
}

fn Search.add_guesses(edit self, edit effort: Effort) {
  proved require not @finder.is_finished()
  claim every guess: Guess {
    if (old self).is_still_to_try(guess) and guess.slip.suits(guess.site) {
      @is_still_to_try(guess)
    }
  }

  found = @finder.advance(@above, edit effort)
  for sites_done, site in found {
    invariant every guess: Guess {
      is_new = found[..sites_done].has(guess.site) and guess.slip.suits(guess.site)
      if (old @guesses).items().has(guess) or is_new { @guesses.items().has(guess) }
    }

    spec earlier = @guesses.items()
    for slips_done, slip in Slip.all {
      invariant every guess in earlier { @guesses.items().has(guess) }
      invariant every other: Slip {
        if Int(other) < slips_done and other.suits(site) {
          @guesses.items().has(Guess { slip: other, site })
        }
      }

      if slip.suits(site) { @guesses.push_back(Guess { slip, site }) }
    }
  }
}

fn Search.begin_trial(edit self, guess: Guess, edit effort: Effort) {
  proved require @trial is none and is_site(@above, guess.site)
  claim every other: Guess {
    if other == guess or (old self).accounts_for(other) { @accounts_for(other) }
  }

  effort.spend(1)
  effort.spend_on_words(@above.size)
  if guess.slip.needs_minus_in(@above, guess.site) is some(line) {
    @trial = Trial(guess, :finding_minus, line)
  } else {
    @make_slip(guess)
  }
}

fn Search.make_slip(edit self, guess: Guess) {
  proved require is_site(@above, guess.site) and guess.has_its_minus(@above)

  @trial = guess.slip.apply(@above, guess.site).map(line => Trial(guess, :comparing, line))
}

// Returns the guess if it has turned out to give the student's line as written.
fn Search.continue_trial(edit self, take trial: Trial, edit effort: Effort) -> Guess? {
  proved require trial.is_made_on(@above)
  proved require @trial is none
  claim if result is some(guess) { guess.gives(@above, @written.meaning()) }
  claim if result is none {
    every other: Guess {
      if other == trial.guess or (old self).accounts_for(other) { @accounts_for(other) }
    }
  }

  // A slip can give a line that's unreadable, as by dividing by zero. The student's line isn't.
  finished = trial.reading.advance(edit effort) catch _ { return none }
  found = finished else {
    @trial = trial
    return none
  }

  if trial.stage is :finding_minus {
    if found.left.is_negative() or found.right.is_negative() { @make_slip(trial.guess) }
    return none
  }

  effort.spend_on_words(found.word_count() * @written.word_count())
  if have_same_sides(found, @written) { return trial.guess }
  if @fallback is none and have_swapped_sides(found, @written) { @fallback = trial.guess }
  none
}

fn Search.hint(self, guess: Guess) -> Hint {
  spec line = @written.meaning()
  proved require guess.gives(@above, line) or guess.gives(@above, line.swapped())
  claim if guess.gives(@above, line) { result.gives(@above, line) }
  claim if guess.gives(@above, line.swapped()) { result.gives(@above, line.swapped()) }

  span = guess.site.span
  Hint {
    slip: guess.slip,
    first_column: span.first_column(@above),
    last_column: span.last_column(@above),
  }
}
