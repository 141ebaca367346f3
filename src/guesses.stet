// Makes each slip at each site of a line and reads the result, a little at a time.
import ./effort { Effort }
import ./equation { Equation }
import ./grammar { meaning_at_any_depth }
import ./meanings { Meaning }
import ./reader { Reader }
import ./sites { Finder, Site, is_site }
import ./slips { Slip }

pub data Guess { slip: Slip, site: Site }

// A guess, and the line that it gives.
pub data Slipped { guess: Guess, equation: Equation }

// What making the slip on `above` gives, or none if it can't be made there or is unreadable.
pub spec fn Guess.made_on(self, above: Str) -> Meaning? {
  opaque

  claim if result is not none { is_site(above, @site) and @slip.suits(@site) }

  if is_site(above, @site)
      and @has_its_minus(above)
      and @slip.apply(above, @site) returns _
      and @slip.apply(above, @site) is some(text) {
    meaning_at_any_depth(text)
  } else {
    none
  }
}

// Whether there's a minus to lose, if the slip needs one.
spec fn Guess.has_its_minus(self, above: Str) -> Bool {
  @slip.needs_minus_in(above, @site) returns _
    and if @slip.needs_minus_in(above, @site) is some(text) {
      meaning_at_any_depth(text) is some(sides)
        and (sides.left.is_negative() or sides.right.is_negative())
    } else {
      true
    }
}

// A guess, and the reading of the line that it gives. If the slip needs a minus, the line that has
// to hold it is read first.
type Trial { guess: Guess, stage: Stage, reading: Reader }

type Stage = finding_minus | slipping

spec fn Trial.is_made_on(self, above: Str) -> Bool {
  Guess { slip, site } = @guess
  if not is_site(above, site) { return false }
  match @stage {
    :finding_minus => slip.needs_minus_in(above, site) returns _
      and slip.needs_minus_in(above, site) is some(text)
      and @reading.will_find(meaning_at_any_depth(text))
    :slipping => @guess.has_its_minus(above)
      and slip.apply(above, site) returns _
      and slip.apply(above, site) is some(text)
      and @reading.will_find(meaning_at_any_depth(text))
  }
}

// The line above may be as deep as a student's can be, and a slip adds brackets of its own.
fn Trial.new(guess: Guess, stage: Stage, take line: Text) -> Trial {
  Trial { guess, stage, reading: Reader(line, limits_depth: false) }
}

pub type Guesser {
  pub readonly above: Text,
  finder: Finder = Finder(),
  guesses: Deque<Guess> = Deque(),
  trial: Trial? = none,
}
  claim every site: Site {
    if @finder.will_report(@above, site) { is_site(@above, site) }
  }
  claim every guess in @guesses.items() { is_site(@above, guess.site) }
  claim if @trial is some(trial) { trial.is_made_on(@above) }

// Whether the guess gives a line that `advance` has yet to return.
pub spec fn Guesser.owes(self, guess: Guess) -> Bool {
  guess.made_on(@above) is not none and @is_still_to_try(guess)
}

spec fn Guesser.is_still_to_try(self, guess: Guess) -> Bool {
  @finder.will_report(@above, guess.site) or @guesses.items().has(guess) or @trial?.guess == guess
}

pub spec fn Guesser.is_in_trial(self) -> Bool { @trial is not none }

// `above` has to be a readable equation.
pub fn Guesser.new(take above: Text) -> Guesser {
  claim result.above == above and not result.is_in_trial()
  claim every guess: Guess { result.owes(guess) == (guess.made_on(above) is not none) }

  Guesser { above }
}

pub fn Guesser.is_finished(self) -> Bool {
  claim if result {
    every guess: Guess { not @owes(guess) }
  }

  @trial is none and @guesses.is_empty() and @finder.is_finished
}

// Gets a little further, and returns a slipped line if that finishes the reading of one.
pub fn Guesser.advance(edit self, edit effort: Effort) -> Slipped? {
  proved require not @is_finished()
  claim @above == old @above
  claim if result is some(slipped) { slipped.guess.made_on(@above) == slipped.equation.meaning() }
  claim every guess: Guess {
    if (old self).owes(guess) { @owes(guess) or result?.guess == guess }
  }

  if @trial.take() is some(trial) { return @continue_trial(trial, edit effort) }
  if @guesses.pop_front() is some(guess) {
    @begin_trial(guess, edit effort)
  } else {
    @add_guesses(edit effort)
  }

  none
}

// Frees the reading of a slipped line. That guess is the next to be taken up.
pub fn Guesser.put_off_trial(edit self) {
  claim @above == old @above and not @is_in_trial()
  claim every guess: Guess { @owes(guess) == (old self).owes(guess) }

  if @trial.take() is some(trial) { @guesses.push_front(trial.guess) }
}

fn Guesser.add_guesses(edit self, edit effort: Effort) {
  proved require not @finder.is_finished
  claim every guess: Guess {
    if (old self).is_still_to_try(guess) and guess.slip.suits(guess.site) {
      @is_still_to_try(guess)
    }
  }

  found = @finder.advance(@above, edit effort)
  for sites_done, site in found {
    invariant every guess: Guess {
      is_new = found[..sites_done].has(guess.site) and guess.slip.suits(guess.site)
      if (old @guesses).items().has(guess) or is_new { @guesses.items().has(guess) }
    }

    spec earlier = @guesses.items()
    for slips_done, slip in Slip.all {
      invariant every guess in earlier { @guesses.items().has(guess) }
      invariant every other: Slip {
        if Int(other) < slips_done and other.suits(site) {
          @guesses.items().has(Guess { slip: other, site })
        }
      }

      if slip.suits(site) { @guesses.push_back(Guess { slip, site }) }
    }
  }
}

fn Guesser.begin_trial(edit self, guess: Guess, edit effort: Effort) {
  proved require @trial is none and is_site(@above, guess.site)
  claim if guess.made_on(@above) is not none { @trial?.guess == guess }

  effort.spend(1)
  effort.spend_on_words(@above.size)
  if guess.slip.needs_minus_in(@above, guess.site) is some(line) {
    @trial = Trial(guess, :finding_minus, line)
  } else {
    @make_slip(guess)
  }
}

fn Guesser.make_slip(edit self, guess: Guess) {
  proved require is_site(@above, guess.site) and guess.has_its_minus(@above)

  @trial = guess.slip.apply(@above, guess.site).map(line => Trial(guess, :slipping, line))
}

fn Guesser.continue_trial(edit self, take trial: Trial, edit effort: Effort) -> Slipped? {
  proved require trial.is_made_on(@above)
  proved require @trial is none
  claim if result is some(slipped) {
    slipped.guess == trial.guess and trial.guess.made_on(@above) == slipped.equation.meaning()
  } else {
    trial.guess.made_on(@above) is none or @trial?.guess == trial.guess
  }

  // A slip can give a line that's unreadable, as by dividing by zero. The student's line isn't.
  finished = trial.reading.advance(edit effort) catch _ { return none }
  found = finished else {
    @trial = trial
    return none
  }

  if trial.stage is :slipping { return Slipped { guess: trial.guess, equation: found } }
  if found.left.is_negative() or found.right.is_negative() { @make_slip(trial.guess) }
  none
}
