// Looks for a working, which gets from the line above to a wrong line by one slip and one sound
// step, with a line between them that the student skipped.
import ./effort { Effort }
import ./endings { Ending, ending_at }
import ./equation { Equation }
import ./grammar { line_meaning }
import ./guesses { Guesser, Slipped }
import ./hints { Hint }
import ./meanings { Meaning }
import ./skipped { Skipped }
import ./steps { Step, sound_steps }

// Each slip leads to many comparisons, so even those of small numbers count toward a turn.
const units_per_comparison = 4

pub type Order = slip_first | slip_second

// The hint's columns are those of the line above if the slip comes first, and else of `skipped`.
pub data Working { order: Order, skipped: Text, hint: Hint }

// Whether, written out between `above` and `line`, one of its steps keeps the solutions and the
// other is just the slip that it names.
pub spec fn Working.joins(self, above: Str, line: Meaning) -> Bool {
  opaque

  line_meaning(above) is some(start) and line_meaning(@skipped) is some(between) and match @order {
    :slip_first => @hint.gives(above, between) and between.is_equivalent_to(line)
    :slip_second => start.is_equivalent_to(between) and @hint.reproduces(@skipped, line)
  }
}

type Candidate { working: Working, ending: Ending }

// The lowest is preferred.
fn Candidate.rank(self) -> (Bool, Int, Bool) {
  slip_rank = match @working.hint.slip {
    :partial_bracket => 0
    :kept_sign => 1
    else => 2
  }

  (@ending is :swapped, slip_rank, @working.order is :slip_second)
}

// `start` is what the line above says. `on_above` makes slips on that line, and `on_skipped` on the
// line that the latest sound step from it gave.
pub type Explainer {
  start: Equation,
  pub readonly written: Equation,
  steps_taken: Size = 0,
  on_skipped: Guesser? = none,
  on_above: Guesser,
  best: Candidate? = none,
}
  claim line_meaning(@on_above.above) == @start.meaning()
  claim if @on_skipped is some(guesser) {
    line_meaning(guesser.above) is some(between) and @start.meaning().is_equivalent_to(between)
  }
  claim if @best is some(best) { best.working.joins(@on_above.above, @written.meaning()) }

pub spec fn Explainer.above(self) -> Text { @on_above.above }

// Only the line above counts, since a skipped line is short.
pub spec fn Explainer.is_in_trial(self) -> Bool { @on_above.is_in_trial() }

pub fn Explainer.new(take above: Text, take start: Equation, take written: Equation) -> Explainer {
  proved require line_meaning(above) == start.meaning()
  claim result.above() == above and result.written == written

  Explainer { start, written, on_above: Guesser(above) }
}

// Returns false if the effort runs out before every working has been tried, and can then be called
// again. Skipped lines are short, so their slips go first, or a long line above could leave no time
// for them.
pub fn Explainer.advance(edit self, edit effort: Effort) -> Bool {
  claim @above() == (old self).above() and @written == old @written

  while effort.remains() {
    if edit @on_skipped is some(guesser) and not guesser.is_finished() {
      slipped = guesser.advance(edit effort) else continue
      effort.spend(units_per_comparison)
      ending = ending_at(@written, slipped.equation, edit effort) else continue
      hint = Hint(slipped.guess, guesser.above)
      @offer(Working { order: :slip_second, skipped: guesser.above, hint }, ending)
    } else if sound_steps.get(@steps_taken) is some(step) {
      @steps_taken += 1
      @begin_with(step, edit effort)
    } else if not @on_above.is_finished() {
      slipped = @on_above.advance(edit effort) else continue
      @try_steps_after(slipped, edit effort)
    } else {
      return true
    }
  }

  false
}

// Frees the reading of a slipped line. The search takes up that guess again when it carries on.
pub fn Explainer.put_off_trial(edit self) {
  claim @above() == (old self).above() and @written == old @written and not @is_in_trial()

  @on_above.put_off_trial()
}

pub fn Explainer.best_so_far(self) -> Working? {
  claim if result is some(working) { working.joins(@above(), @written.meaning()) }

  @best?.working
}

fn Explainer.begin_with(edit self, step: Step, edit effort: Effort) {
  next = step.apply(@start, edit effort) else return
  skipped = Skipped.of(next, edit effort) else return
  @on_skipped = Guesser(skipped.text)
}

// The steps are taken from the skipped line, since the slipped one may hold enormous numbers.
fn Explainer.try_steps_after(edit self, slipped: Slipped, edit effort: Effort) {
  proved require slipped.guess.made_on(@above()) == slipped.equation.meaning()

  skipped = Skipped.of(slipped.equation, edit effort) else return
  for step in sound_steps {
    last = step.apply(skipped.equation, edit effort) else continue
    effort.spend(units_per_comparison)
    ending = ending_at(@written, last, edit effort) else continue
    effort.spend_on_words(@on_above.above.size)
    hint = Hint(slipped.guess, @on_above.above)
    @offer(Working { order: :slip_first, skipped: skipped.text, hint }, ending)
  }
}

fn Explainer.offer(edit self, take working: Working, ending: Ending) {
  proved require working.joins(@above(), @written.meaning())

  candidate = Candidate { working, ending }
  if @best is some(best) and best.rank() <= candidate.rank() { return }
  @best = candidate
}
