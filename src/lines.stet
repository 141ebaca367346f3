// One line of a student's work, and how far its check has got. A line holds its own unfinished
// check, so replacing the line cancels the check.
import ./answers { is_answer }
import ./equation { Equation }
import ./grammar { has_answer_form, line_meaning }
import ./hints { Outcome, Search }
import ./reader { Reader }
import ./stopwatch { Stopwatch }
import ./verdict { Reading, Verdict, judge_first, judge_step }

pub type Progress = underway(Reader) | ended(Reading)

// Every turn looks through the classroom's lines for a search, which takes nearly twice as long if
// the settled results are cases of their own.
pub type HintState = searching(Search) | settled(HintResult)
pub type HintResult = not_needed | found | nothing_found

// `is_answer` is kept so that a short command can't make the server scan a long line.
pub type Line {
  pub readonly text: Text,
  pub readonly is_answer: Bool,
  pub readonly progress: Progress,
  pub readonly reading_time: Stopwatch = Stopwatch(),
  pub readonly verdict: Verdict? = none,
  pub readonly hint: HintState = :settled(:not_needed),
  pub readonly search_time: Stopwatch = Stopwatch(),
}
  // The reading is always that of this text.
  claim match @progress {
    :underway(reading) => reading.will_find(line_meaning(@text))
    :ended(:equation(equation)) => line_meaning(@text) == equation.meaning()
    :ended(:unreadable(_)) => line_meaning(@text) is none
    :ended(:out_of_time) => true
  }

  claim @is_answer == has_answer_form(@text)

  // No hint outlives the verdict that called for it.
  claim (@hint is not :settled(:not_needed)) == (@verdict == :wrong)
  claim if @hint is :searching(search) {
    search.has_missed_nothing() and @progress == :ended(:equation(search.written))
  }

pub fn Line.new(text: Str) -> Line {
  claim result.text == text and result.verdict is none and not result.is_half_read()

  Line { text, is_answer: is_answer(text), progress: :underway(Reader(text)) }
}

pub fn Line.owes_verdict(self) -> Bool { @verdict is none }

pub fn Line.owes_hint(self) -> Bool { @hint is :searching(_) }

// Claims use this in place of `owes_hint`, so that a slip there can't change them too.
pub spec fn Line.is_searching(self) -> Bool { @hint is :searching(_) }

pub spec fn Line.has_timed_out(self) -> Bool { @progress is :ended(:out_of_time) }

pub spec fn Line.is_half_read(self) -> Bool {
  @progress is :underway(reading) and reading.has_begun()
}

pub spec fn Line.is_in_trial(self) -> Bool { @hint is :searching(search) and search.is_in_trial() }

// Whether it has a reading or a search that's unfinished, and may go on.
pub spec fn Line.has_time_left(self, time_limit: Duration) -> Bool {
  (@progress is :underway(_) and @reading_time.elapsed < time_limit)
    or (@is_searching() and @search_time.elapsed < time_limit)
}

pub fn Line.read_more(edit self, time_limit: Duration) {
  claim if old @progress is :ended(_) { self == old self }
  claim if @has_timed_out() {
    (old self).has_timed_out() or @reading_time.elapsed >= time_limit
  }

  claim if @progress is :underway(_) { @reading_time.elapsed < time_limit }

  :underway(reading) = edit @progress else return
  equation = @reading_time.time_turn((edit effort) => reading.advance(edit effort)) catch problem {
    @progress = :ended(:unreadable(problem))
    return
  }

  if equation is some(whole) {
    @progress = :ended(:equation(whole))
  } else if @reading_time.has_reached(time_limit) {
    @progress = :ended(:out_of_time)
  }
}

// Returns none until the line and the one above it have been read.
pub fn judge(lines: [Line], at: Size) -> Verdict? {
  :ended(line) = lines[at].progress else return none
  if at == 0 { return judge_first(line) }
  :ended(above) = lines[at - 1].progress else return none
  judge_step(above, line)
}

// Records any verdict that calls for no hint.
pub fn Line.record_verdict(edit self, told: Verdict) {
  proved require @verdict is none and told is not :wrong

  @verdict = told
}

// Records that the line doesn't follow from `above`, and starts the search for its hint.
pub fn Line.record_wrong_step(edit self, take above: Text) {
  claim @verdict == :wrong and not @is_in_trial()
  claim @hint is :searching(search) and search.above() == above

  :ended(:equation(written)) = @progress else panic("a wrong line is an equation")
  @verdict = :wrong
  @hint = :searching(Search(above, written))
  @search_time = Stopwatch()
}

pub spec fn Line.without_verdict(self) -> Line {
  Line { ..self, verdict: none, hint: :settled(:not_needed) }
}

// Forgets all that depended on the line above.
pub fn Line.forget_verdict(edit self) {
  claim self == (old self).without_verdict()

  @verdict = none
  @hint = :settled(:not_needed)
}

// Returns the outcome once the search has ended, or has run out of time.
pub fn Line.search_more(edit self, time_limit: Duration) -> Outcome? {
  claim (result is not none) == ((old self).is_searching() and not @is_searching())
  claim if @is_searching() { @hint.carries_on(old @hint) }
  claim if result is some(:found(hint)) {
    old @hint is :searching(search) and hint.reproduces(search.above(), search.written.meaning())
  }

  claim if old @hint is :searching(search) {
    if @search_time.elapsed >= time_limit {
      result is not none
    } else if result is some(outcome) {
      outcome.is_best(search.above(), search.written.meaning())
    }
  }

  :searching(search) = edit @hint else return none
  outcome = @search_time.time_turn((edit effort) => search.advance(edit effort))
  if outcome is none and not @search_time.has_reached(time_limit) { return none }

  best = outcome else search.best_so_far()
  @hint = :settled(if best is :found(_) { :found } else { :nothing_found })
  best
}

// Whether it's as it was, or is still a search about the same two lines.
spec fn HintState.carries_on(self, before: HintState) -> Bool {
  if self is :searching(search) {
    before is :searching(earlier)
      and search.above() == earlier.above()
      and search.written == earlier.written
  } else {
    self == before
  }
}

pub spec fn Line.is_set_aside_from(self, before: Line) -> Bool {
  @text == before.text
    and @verdict == before.verdict
    and (@progress == before.progress
      or (@progress is :underway(_) and before.progress is :underway(_)))
    and (@progress is :underway(_) or @reading_time == before.reading_time)
    and @hint.carries_on(before.hint)
    and @search_time == before.search_time
    and not @is_half_read()
    and not @is_in_trial()
}

// Frees the memory of any reading that has begun. A half-read line will be read again from its
// start, with the whole of its time.
pub fn Line.set_aside(edit self) {
  claim @is_set_aside_from(old self)

  if edit @hint is :searching(search) { search.put_off_trial() }
  if @progress is :underway(reading) and reading.has_begun() {
    @progress = :underway(Reader(@text))
    @reading_time = Stopwatch()
  }
}
