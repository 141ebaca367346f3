// One student's lines, which are numbered from 1, and the work that's left to do on them.
import ./grammar { has_answer_form, line_meaning }
import ./hints { Outcome, Search }
import ./lines { Line, judge }
import ./marks { Mark, finds_mistake, mark_for }
import ./reader { Reader }
import ./requests { Requests }
import ./truth { has_first_lines_solutions, is_earned, is_faulty, is_sound, is_true_of }
import ./verdict { FirstFault, Reading, Verdict, judge_first, judge_step }
import ./workings { Explainer, Working }
import ./news

// These quotas are each student's own, so that nobody can use up another's room.
pub const max_line_size = 100_000
const max_total_size = 500_000
const max_lines = 200

pub type Refusal = no_such_line | line_too_long | worksheet_full | classroom_full

pub type Worksheet {
  lines: List<Line> = [],
  owes_first_fault: Bool = false,
  requests: Requests = Requests(),
}
  // No verdict outlives the lines that it was about.
  claim every at, line in @lines { line.verdict is none or line.verdict == judge(@lines, at) }

  // Nor does any search for a hint.
  claim every at, line in @lines {
    if line.hint is :searching(search) { at > 0 and search.above() == @lines[at - 1].text }
  }

  // A line is never marked unless both it and the line above were read to the end in time.
  claim every at, line in @lines {
    if line.verdict is some(:right | :wrong) {
      at > 0
        and line.progress is :ended(:equation(_))
        and @lines[at - 1].progress is :ended(:equation(_))
    }
  }

  // Open brackets take far more memory than the quotas count them for. So a student has at most one
  // line that's half read, and one search that's partway through reading a slipped line.
  claim every at, line in @lines {
    every above in 0..at {
      not (line.is_half_read() and @lines[above].is_half_read())
        and not (line.is_in_trial() and @lines[above].is_in_trial())
    }
  }

  claim if @requests.is_in_trial() {
    every line in @lines { not line.is_in_trial() }
  }

  // No request or search for a working outlives the lines that it was about.
  claim @requests.are_about(@lines)

pub fn Worksheet.new() -> Worksheet { Worksheet {} }

pub spec fn Worksheet.texts(self) -> [Text] { @lines.map(line => line.text) }

// Whether the student is up to date on a topic. The claims below show that only a turn's news makes
// this true, and that an edit makes it false for just the topics that it touches. A working is owed
// only once it's asked for, and an edit that touches its line cancels it.
pub spec fn Worksheet.has_told(self, topic: news.Topic) -> Bool {
  match topic {
    :verdict(number) => @lines.get(number - 1) is some(line) and line.verdict is not none
    :hint(number) => @is_marked_wrong(number) and not @lines[number - 1].owes_hint()
    :working(number) => not @requests.numbers.has(number)
    :first_fault => not @owes_first_fault
  }
}

spec fn Worksheet.is_marked_wrong(self, number: Int) -> Bool {
  1 <= number <= @lines.size and @lines[number - 1].verdict == :wrong
}

pub spec fn Worksheet.has_told_all(self) -> Bool {
  @has_told(:first_fault) and every number in 1..=@lines.size {
    @has_told(:verdict(number))
      and @has_told(:hint(number)) == @is_marked_wrong(number)
      and @has_told(:working(number))
  }
}

pub fn Worksheet.is_empty(self) -> Bool { @lines.is_empty() }

pub spec fn with_line(texts: [Text], number: Int, text: Text) -> [Text] {
  if 1 <= number <= texts.size { texts.with_item_at(number - 1, text) } else { texts + [text] }
}

// The quotas are written out as README.md gives them, so that a slip in a constant is noticed.
pub spec fn may_write(texts: [Text], number: Int, text: Str) -> Bool {
  replaced_size = if 1 <= number <= texts.size { texts[number - 1].size } else { 0 }
  1 <= number <= min(texts.size + 1, 200)
    and text.size <= 100_000
    and texts.sum(line => line.size) - replaced_size + text.size <= 500_000
}

// Rewrites a line, or adds the one after the last.
pub fn Worksheet.write(edit self, number: Int, text: Str) fails Refusal {
  claim if fails { self == old self }
  claim if succeeds { @lines[number - 1] == Line(text) }
  claim succeeds == may_write((old self).texts(), number, text)
  claim if succeeds { @texts() == with_line((old self).texts(), number, text) }

  // The line below loses only its verdict and its search, and the others lose nothing.
  claim if succeeds {
    every at, line in old @lines {
      if at == number {
        @lines[at] == line.without_verdict()
      } else {
        at == number - 1 or @lines[at] == line
      }
    }
  }

  claim if succeeds {
    every topic: news.Topic {
      is_elsewhere = topic is :verdict(other) | :hint(other) | :working(other)
        and not number <= other <= number + 1
      is_canceled = topic is :working(asked) and number <= asked <= number + 1
      @has_told(topic) == (((old self).has_told(topic) and is_elsewhere) or is_canceled)
    }
  }

  if not 1 <= number <= @lines.size + 1 { fail :no_such_line }
  if text.size > max_line_size { fail :line_too_long }

  at = number - 1
  kept_size = @lines.sum(line => line.text.size) - (@lines.get(at)?.text.size else 0)
  if number > max_lines or kept_size + text.size > max_total_size { fail :worksheet_full }

  @requests.remove(number, number + 1)
  if at == @lines.size { @lines.push(Line(text)) } else { @lines[at] = Line(text) }
  if edit @lines.get(at + 1) is some(below) { below.forget_verdict() }

  @owes_first_fault = true
}

// Erases a line and all those below it.
pub fn Worksheet.erase(edit self, number: Int) fails Refusal {
  claim if fails { self == old self }
  claim succeeds == (1 <= number <= old @lines.size)
  claim if succeeds { @lines == (old @lines)[..number - 1] }
  claim if succeeds {
    every topic: news.Topic {
      is_above = topic is :verdict(other) | :hint(other) | :working(other) and other < number
      is_canceled = topic is :working(asked) and asked >= number
      @has_told(topic) == (((old self).has_told(topic) and is_above) or is_canceled)
    }
  }

  if not 1 <= number <= @lines.size { fail :no_such_line }
  @requests.remove(number, @lines.size)
  @lines.truncate(number - 1)
  @owes_first_fault = true
}

// Asks for a line's working.
pub fn Worksheet.explain(edit self, number: Int) fails Refusal {
  claim if fails { self == old self }
  claim succeeds == (1 <= number <= old @lines.size)
  claim @lines == old @lines and @texts() == (old self).texts()
  claim if succeeds {
    every topic: news.Topic {
      @has_told(topic) == ((old self).has_told(topic) and topic != :working(number))
    }
  }

  if not 1 <= number <= @lines.size { fail :no_such_line }
  @requests.add(number)
}

// Whether one of lines 1 to `number` is due its verdict, or timed out with no mistake in the rest.
pub spec fn Worksheet.is_undecided(self, number: Int) -> Bool {
  count = min(number, @lines.size)
  is_due = any at in 0..count { @lines[at].verdict is none }
  has_timed_out = any at in 0..count { @lines[at].has_timed_out() }
  has_mistake = any at in 0..count { finds_mistake(@lines[at].verdict) }
  is_due or (has_timed_out and not has_mistake)
}

// Marks lines 1 to `number`, by the verdicts that they have now.
pub fn Worksheet.mark(self, number: Int) -> Mark fails Refusal {
  claim succeeds == (1 <= number <= @lines.size)
  claim if succeeds { is_earned(result, @texts(), number) }
  claim if succeeds { (result is :undecided) == @is_undecided(number) }

  // Nobody is told that they've solved a problem with the answer to another.
  claim if succeeds and result is :solved { has_first_lines_solutions(@texts(), number) }

  if not 1 <= number <= @lines.size { fail :no_such_line }
  verdicts = @lines[..number].map(line => line.verdict)
  proof verdicts_account_for_marks(self)
  proof truth.sound_steps_keep_solutions(@texts(), number)
  mark_for(verdicts, @lines[number - 1].is_answer)
}

proof fn verdicts_account_for_marks(sheet: Worksheet) {
  claim every at, line in sheet.lines {
    if line.verdict is some(:start | :right) {
      is_sound(sheet.texts(), at + 1) and not line.has_timed_out()
    }
  }

  claim every at, line in sheet.lines {
    if finds_mistake(line.verdict) { not is_sound(sheet.texts(), at + 1) }
  }

  // Any other verdict comes of a timeout, or of a mistake in the line above.
  claim every at, line in sheet.lines {
    if line.verdict is some(:timeout | :unchecked(:above_unread)) {
      line.has_timed_out()
        or (at > 0
          and (sheet.lines[at - 1].has_timed_out()
            or sheet.lines[at - 1].verdict is none
            or finds_mistake(sheet.lines[at - 1].verdict)))
    }
  }
}

pub fn Worksheet.has_work(self) -> Bool {
  claim result == not @has_told_all()

  prove if @requests.numbers.first() is some(number) { not @has_told(:working(number)) }
  @owes_first_fault
    or not @requests.numbers.is_empty()
    or @lines.any(line => line.owes_verdict() or line.owes_hint())
}

// Whether the news is true of the lines as they are now.
pub spec fn Worksheet.bears_out(self, news: news.News) -> Bool {
  is_true_of(news, @texts()) and match news {
    :verdict(number, told) => 1 <= number <= @lines.size and judge(@lines, number - 1) == told
    :hint(number, _) => 1 <= number <= @lines.size and judge(@lines, number - 1) == :wrong
    :working(number, found) => 1 <= number <= @lines.size
      and (found is none
        or (@is_marked_wrong(number) and @lines[number - 1].hint is :nothing_found))
    :first_fault(fault) => @first_fault() == fault
  }
}

pub proof fn verdicts_are_fair(sheet: Worksheet) {
  claim every at, line in sheet.lines {
    if line.verdict is some(told) { is_true_of(:verdict(at + 1, told), sheet.texts()) }
  }

  // Only a lack of time keeps a sound line from being accepted, or a faulty one from being marked.
  claim every at, line in sheet.lines {
    if line.verdict is some(told)
        and not line.has_timed_out()
        and (at == 0 or not sheet.lines[at - 1].has_timed_out()) {
      (told is :start | :right) == is_sound(sheet.texts(), at + 1)
        and (told is :wrong | :unreadable(_)) == is_faulty(sheet.texts(), at + 1)
    }
  }
}

// Does one turn's work. `time_limit` is for all the turns of one check, and leaves out the time
// between them, so a busy classroom doesn't make anyone run out of time.
pub fn Worksheet.take_turn(edit self, time_limit: Duration) -> news.News? {
  claim if result is some(news) { @bears_out(news) }
  claim @texts() == (old self).texts()

  // Nothing counts as told until it's returned, and nothing is told twice.
  claim every topic: news.Topic {
    is_told_now = result is some(news) and news.topic() == topic
    @has_told(topic) == ((old self).has_told(topic) or is_told_now)
  }

  claim if result is some(news) { not (old self).has_told(news.topic()) }

  // A reading isn't cut short until its time is up, and nor is a search for a hint.
  claim every at, line in @lines {
    if line.has_timed_out() {
      (old @lines)[at].has_timed_out() or line.reading_time.has_reached(time_limit)
    }
  }

  claim if result is some(:hint(number, outcome))
      and not @lines[number - 1].search_time.has_reached(time_limit) {
    line_meaning(@lines[number - 1].text) is some(line)
      and outcome.is_best(@lines[number - 2].text, line)
  }

  // If there's work, only a reading or a search that has time left can make a turn end in silence.
  claim if result is none and (old self).has_work() {
    (any line in @lines { line.has_time_left(time_limit) }) or @requests.has_time_left(time_limit)
  }

  // Workings wait while any verdict or hint is due.
  claim if result is some(:working(_, _)) or @requests.search_time != old @requests.search_time {
    every line in old @lines { not line.owes_verdict() and not line.owes_hint() }
  }

  proof verdicts_are_fair(self)
  if @owes_first_fault and @first_fault() is some(fault) {
    @owes_first_fault = false
    return :first_fault(fault)
  }

  if @lines.find_where(line => line.owes_verdict()) is some(at) {
    @set_aside_below(at)
    @lines[at].read_more(time_limit)
    return :verdict(at + 1, try @give_verdict(at))
  }

  // Hints come next and workings last, so that a long search never holds up a verdict.
  at = @lines.find_where(line => line.owes_hint())
    else return @requests.answer_first(@lines, time_limit)
  @requests.set_aside()
  @set_aside_below(at)

  // The search is about this line and the one above. Saying so here keeps the proof quick.
  prove @lines[at].hint is :searching(search)
    and at > 0
    and search.has_missed_nothing()
    and search.above() == @lines[at - 1].text
    and line_meaning(@lines[at].text) == search.written.meaning()

  // Setting work aside tells the student nothing.
  prove every topic: news.Topic { @has_told(topic) == (old self).has_told(topic) }

  outcome = try @lines[at].search_more(time_limit)
  proof hint_is_borne_out(self, at, outcome)  // This too keeps the proof quick.
  :hint(at + 1, outcome)
}

proof fn hint_is_borne_out(sheet: Worksheet, at: Size, outcome: Outcome) {
  require 0 < at < sheet.lines.size and sheet.lines[at].verdict == :wrong
  require if outcome is :found(hint) {
    line_meaning(sheet.lines[at].text) is some(line)
      and hint.reproduces(sheet.lines[at - 1].text, line)
  }

  claim sheet.bears_out(:hint(at + 1, outcome))
}

fn Worksheet.first_fault(self) -> FirstFault? {
  claim if result is some(:at(number)) {
    @lines[number - 1].verdict is some(:wrong | :unreadable(_))
      and every at in 0..number - 1 { @lines[at].verdict is some(:start | :right) }
  }

  verdict.first_fault(@lines.map(line => line.verdict))
}

// Work goes from the top, so an edit can send it back above a line that it has begun on.
fn Worksheet.set_aside_below(edit self, at: Size) {
  claim @lines.size == old @lines.size and @owes_first_fault == old @owes_first_fault
  claim @requests == old @requests
  claim every i, line in @lines {
    if i > at { line.is_set_aside_from((old @lines)[i]) } else { line == (old @lines)[i] }
  }

  for below in at + 1..@lines.size {
    invariant @lines.size == old @lines.size
    invariant every i, line in @lines {
      if at < i < below { line.is_set_aside_from((old @lines)[i]) } else { line == (old @lines)[i] }
    }

    @lines[below].set_aside()
  }
}

// Gives a line its verdict, if that's known, and starts the search for a hint if it's wrong.
fn Worksheet.give_verdict(edit self, at: Size) -> Verdict? {
  proved require at < @lines.size and @lines[at].verdict is none
  claim if result is some(told) { @bears_out(:verdict(at + 1, told)) }
  claim if result is none {
    self == old self
      and (@lines[at].progress is :underway(_) or (at > 0 and @lines[at - 1].verdict is none))
  }

  told = try judge(@lines, at)
  if told is :wrong {
    @lines[at].record_wrong_step(@lines[at - 1].text)
  } else {
    @lines[at].record_verdict(told)
  }

  told
}
