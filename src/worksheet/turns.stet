// Which of a student's work is done in a turn.
part of worksheet

// Whether the news is true of the lines as they are now.
pub spec fn Worksheet.bears_out(self, news: news.News) -> Bool {
  is_true_of(news, @texts()) and match news {
    :verdict(number, told) => 1 <= number <= @lines.size and judge(@lines, number - 1) == told
    :hint(number, _) => 1 <= number <= @lines.size and judge(@lines, number - 1) == :wrong
    :working(number, found) => 1 <= number <= @lines.size
      and (found is none
        or (@is_marked_wrong(number) and @lines[number - 1].hint is :nothing_found))
    :first_fault(fault) => @first_fault() == fault
  }
}

// Does one turn's work. `time_limit` is for all the turns of one check, and leaves out the time
// between them, so a busy classroom doesn't make anyone run out of time.
pub fn Worksheet.take_turn(edit self, time_limit: Duration) -> news.News? {
  claim if result is some(news) { @bears_out(news) }
  claim @texts() == (old self).texts()

  // Nothing counts as told until it's returned, and nothing is told twice.
  claim every topic: news.Topic {
    is_told_now = result is some(news) and news.topic() == topic
    @has_told(topic) == ((old self).has_told(topic) or is_told_now)
  }

  claim if result is some(news) { not (old self).has_told(news.topic()) }

  // A reading isn't cut short until its time is up, and nor is a search for a hint.
  claim every at, line in @lines {
    if line.has_timed_out() {
      (old @lines)[at].has_timed_out() or line.reading_time.has_reached(time_limit)
    }
  }

  claim if result is some(:hint(number, outcome))
      and not @lines[number - 1].search_time.has_reached(time_limit) {
    line_meaning(@lines[number - 1].text) is some(line)
      and outcome.is_best(@lines[number - 2].text, line)
  }

  // If there's work, only a reading or a search that has time left can make a turn end in silence.
  claim if result is none and (old self).has_work() {
    (any line in @lines { line.has_time_left(time_limit) }) or @requests.has_time_left(time_limit)
  }

  // Workings wait while any verdict or hint is due.
  claim if result is some(:working(_, _)) or @requests.search_time != old @requests.search_time {
    every line in old @lines { not line.owes_verdict() and not line.owes_hint() }
  }

  proof verdicts_are_fair(self)
  if @owes_first_fault and @first_fault() is some(fault) {
    @owes_first_fault = false
    return :first_fault(fault)
  }

  if @lines.find_where(line => line.owes_verdict()) is some(at) {
    @set_aside_below(at)
    @lines[at].read_more(time_limit)
    return :verdict(at + 1, try @give_verdict(at))
  }

  // Hints come next and workings last, so that a long search never holds up a verdict.
  at = @lines.find_where(line => line.owes_hint())
    else return @requests.answer_first(@lines, time_limit)
  @requests.set_aside()
  @set_aside_below(at)

  // The search is about this line and the one above. Saying so here keeps the proof quick.
  prove @lines[at].hint is :searching(search)
    and at > 0
    and search.has_missed_nothing()
    and search.above() == @lines[at - 1].text
    and line_meaning(@lines[at].text) == search.written.meaning()

  // Setting work aside tells the student nothing.
  prove every topic: news.Topic { @has_told(topic) == (old self).has_told(topic) }

  outcome = try @lines[at].search_more(time_limit)
  proof hint_is_borne_out(self, at, outcome)  // This too keeps the proof quick.
  :hint(at + 1, outcome)
}

fn Worksheet.first_fault(self) -> FirstFault? {
  claim if result is some(:at(number)) {
    @lines[number - 1].verdict is some(:wrong | :unreadable(_))
      and every at in 0..number - 1 { @lines[at].verdict is some(:start | :right) }
  }

  verdict.first_fault(@lines.map(line => line.verdict))
}

// Work goes from the top, so an edit can send it back above a line that it has begun on.
fn Worksheet.set_aside_below(edit self, at: Size) {
  claim @lines.size == old @lines.size and @owes_first_fault == old @owes_first_fault
  claim @requests == old @requests
  claim every i, line in @lines {
    if i > at { line.is_set_aside_from((old @lines)[i]) } else { line == (old @lines)[i] }
  }

  for below in at + 1..@lines.size {
    invariant @lines.size == old @lines.size
    invariant every i, line in @lines {
      if at < i < below { line.is_set_aside_from((old @lines)[i]) } else { line == (old @lines)[i] }
    }

    @lines[below].set_aside()
  }
}

// Gives a line its verdict, if that's known, and starts the search for a hint if it's wrong.
fn Worksheet.give_verdict(edit self, at: Size) -> Verdict? {
  proved require at < @lines.size and @lines[at].verdict is none
  claim if result is some(told) { @bears_out(:verdict(at + 1, told)) }
  claim if result is none {
    self == old self
      and (@lines[at].progress is :underway(_) or (at > 0 and @lines[at - 1].verdict is none))
  }

  told = try judge(@lines, at)
  if told is :wrong {
    @lines[at].record_wrong_step(@lines[at - 1].text)
  } else {
    @lines[at].record_verdict(told)
  }

  told
}
