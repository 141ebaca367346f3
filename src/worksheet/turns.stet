// Which of a student's work is done in a turn.
part of worksheet

// Whether the news is true of the lines as they are now.
pub spec fn Worksheet.bears_out(self, news: News) -> Bool {
  is_true_of(news, @texts()) and match news {
    :verdict(number, told) => 1 <= number <= @lines.size and judge(@lines, number - 1) == told
    :hint(number, _) => 1 <= number <= @lines.size and judge(@lines, number - 1) == :wrong
    :working(number, found) => 1 <= number <= @lines.size
      and (found is none
        or (@is_marked_wrong(number) and @lines[number - 1].hint is :settled(:nothing_found)))
    :first_fault(fault) => @first_fault() == fault
  }
}

// Nothing counts as told until it's returned, and nothing is told twice.
pub spec fn Worksheet.has_told_just(self, told: News?, before: Worksheet) -> Bool {
  every topic: Topic {
    if told is some(news) and news.topic() == topic {
      @has_told(topic) and not before.has_told(topic)
    } else {
      @has_told(topic) == before.has_told(topic)
    }
  }
}

// A reading isn't cut short until its time is up.
pub spec fn Worksheet.has_cut_no_reading_short(
  self,
  before: Worksheet,
  time_limit: Duration,
) -> Bool {
  @lines.size == before.lines.size and every at, line in @lines {
    if line.has_timed_out() {
      before.lines[at].has_timed_out() or line.reading_time.elapsed >= time_limit
    }
  }
}

// Nor is a search for a hint.
pub spec fn Worksheet.is_best_in_time(
  self,
  number: Int,
  outcome: Outcome,
  time_limit: Duration,
) -> Bool {
  if not 1 < number <= @lines.size { return false }
  (above, line) = (@lines[number - 2], @lines[number - 1])
  line.search_time.elapsed >= time_limit
    or (line_meaning(line.text) is some(meaning) and outcome.is_best(above.text, meaning))
}

// Does one turn's work. `time_limit` is for all the turns of one reading or one search.
pub fn Worksheet.take_turn(edit self, time_limit: Duration) -> News? {
  claim if result is some(news) { @bears_out(news) }
  claim @texts() == (old self).texts()
  claim @has_told_just(result, old self)
  claim @has_cut_no_reading_short(old self, time_limit)
  claim if result is some(:hint(number, outcome)) { @is_best_in_time(number, outcome, time_limit) }

  // If there's work, only a reading or a search that has time left can make a turn end in silence.
  claim if result is none and (old self).has_work() {
    (any line in @lines { line.has_time_left(time_limit) }) or @requests.has_time_left(time_limit)
  }

  // Workings wait while any verdict or hint is due.
  claim if result is some(:working(_, _)) or @requests.search_time != old @requests.search_time {
    every line in old @lines { line.verdict is not none and not line.is_searching() }
  }

  if @tell_first_fault() is some(news) { return news }
  if @lines.find_where(line => line.owes_verdict()) is some(at) {
    return @work_on_verdict(at, time_limit)
  }

  // Hints come next and workings last, so that a long search never holds up a verdict.
  if @lines.find_where(line => line.owes_hint()) is some(at) {
    return @work_on_hint(at, time_limit)
  }

  @work_on_request(time_limit)
}

// Returns none unless the first fault is both due and known.
fn Worksheet.tell_first_fault(edit self) -> News? {
  claim @lines == old @lines and @requests == old @requests
  claim @has_told_just(result, old self)
  claim if result is some(news) {
    news is :first_fault(_) and @bears_out(news)
  } else {
    self == old self and (not @owes_first_fault or @lines.any(line => line.verdict is none))
  }

  proof verdicts_are_fair(self)
  if not @owes_first_fault { return none }
  fault = try @first_fault()
  @owes_first_fault = false
  :first_fault(fault)
}

fn Worksheet.first_fault(self) -> FirstFault? {
  verdict.first_fault(@lines.map(line => line.verdict))
}

// Reads more of the first line that's due its verdict.
fn Worksheet.work_on_verdict(edit self, at: Size, time_limit: Duration) -> News? {
  proved require at < @lines.size and @lines[at].verdict is none
  proved require every above in 0..at { @lines[above].verdict is not none }
  claim @texts() == (old self).texts() and @requests == old @requests
  claim @has_told_just(result, old self)
  claim @has_cut_no_reading_short(old self, time_limit)
  claim if result is some(news) {
    news is :verdict(_, _) and @bears_out(news)
  } else {
    @lines[at].has_time_left(time_limit)
  }

  @set_aside_below(at)
  @lines[at].read_more(time_limit)
  :verdict(at + 1, try @give_verdict(at))
}

// Gives a line its verdict, if that's known, and starts the search for a hint if it's wrong.
fn Worksheet.give_verdict(edit self, at: Size) -> Verdict? {
  proved require at < @lines.size and @lines[at].verdict is none
  claim if result is some(told) { @bears_out(:verdict(at + 1, told)) }
  claim if result is none {
    self == old self
      and (@lines[at].progress is :underway(_) or (at > 0 and @lines[at - 1].verdict is none))
  }

  told = try judge(@lines, at)
  if told is :wrong {
    @lines[at].record_wrong_step(@lines[at - 1].text)
  } else {
    @lines[at].record_verdict(told)
  }

  told
}

// Searches further for the hint of the first line that's due one.
fn Worksheet.work_on_hint(edit self, at: Size, time_limit: Duration) -> News? {
  proved require at < @lines.size and @lines[at].is_searching()
  proved require every above in 0..at { not @lines[above].is_searching() }
  claim @texts() == (old self).texts() and @requests.search_time == old @requests.search_time
  claim @has_told_just(result, old self)
  claim @has_cut_no_reading_short(old self, time_limit)
  claim if result is some(news) {
    news is :hint(number, outcome)
      and @bears_out(news)
      and @is_best_in_time(number, outcome, time_limit)
  } else {
    @lines[at].has_time_left(time_limit)
  }

  @requests.set_aside()
  @set_aside_below(at)
  :hint(at + 1, try @lines[at].search_more(time_limit))
}

// Searches further for the first working that was asked for, if there is one.
fn Worksheet.work_on_request(edit self, time_limit: Duration) -> News? {
  proved require every line in @lines { line.verdict is not none and not line.is_searching() }
  claim @lines == old @lines
  claim @has_told_just(result, old self)
  claim if result is some(news) {
    news is :working(_, _) and @bears_out(news)
  } else {
    (old @requests).numbers.is_empty() or @requests.has_time_left(time_limit)
  }

  @requests.answer_first(@lines, time_limit)
}

// Work goes from the top, so an edit can send it back above a line that it has begun on.
fn Worksheet.set_aside_below(edit self, at: Size) {
  claim @lines.size == old @lines.size and @owes_first_fault == old @owes_first_fault
  claim @requests == old @requests
  claim every i, line in @lines {
    if i > at { line.is_set_aside_from((old @lines)[i]) } else { line == (old @lines)[i] }
  }

  for below in at + 1..@lines.size {
    invariant every i, line in @lines {
      if at < i < below { line.is_set_aside_from((old @lines)[i]) } else { line == (old @lines)[i] }
    }

    @lines[below].set_aside()
  }
}
