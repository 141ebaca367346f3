// One student's lines, which are numbered from 1, and the work that's left to do on them.
part worksheet/edits, worksheet/turns, proofs/worksheet

import ./grammar { line_meaning }
import ./hints { Outcome }
import ./lines { Line, judge }
import ./marks { Mark, finds_mistake, mark_for }
import ./news { News, Topic }
import ./requests { Requests }
import ./truth { has_first_lines_solutions, is_earned, is_faulty, is_sound, is_true_of }
import ./verdict { FirstFault, Verdict }

// These quotas are each student's own, so that nobody can use up another's room.
pub const max_line_size = 100_000
const max_total_size = 500_000
const max_lines = 200

pub type Refusal = no_such_line | line_too_long | worksheet_full | classroom_full

pub type Worksheet {
  lines: List<Line> = [],
  owes_first_fault: Bool = false,
  requests: Requests = Requests(),
}
  // No verdict outlives the lines that it was about.
  claim every at, line in @lines { line.verdict is none or line.verdict == judge(@lines, at) }

  // Nor does any search for a hint.
  claim every at, line in @lines {
    if line.hint is :searching(search) { at > 0 and search.above() == @lines[at - 1].text }
  }

  // A line is never marked unless both it and the line above were read to the end in time.
  claim every at, line in @lines {
    if line.verdict is some(:right | :wrong) {
      at > 0
        and line.progress is :ended(:equation(_))
        and @lines[at - 1].progress is :ended(:equation(_))
    }
  }

  // Open brackets take far more memory than the quotas count them for. So a student has at most one
  // line that's half read, and one search that's partway through reading a slipped line.
  claim every at, line in @lines {
    every above in 0..at {
      not (line.is_half_read() and @lines[above].is_half_read())
        and not (line.is_in_trial() and @lines[above].is_in_trial())
    }
  }

  claim if @requests.is_in_trial() {
    every line in @lines { not line.is_in_trial() }
  }

  // No request or search for a working outlives the lines that it was about.
  claim @requests.are_about(@lines)

pub fn Worksheet.new() -> Worksheet { Worksheet {} }

pub spec fn Worksheet.texts(self) -> [Text] { @lines.map(line => line.text) }

// Whether the student is up to date on a topic. The claims on turns and edits show that only a
// turn's news makes this true, and that an edit makes it false for just the topics that it touches.
// A working is owed only once it's asked for, and an edit that touches its line cancels it.
pub spec fn Worksheet.has_told(self, topic: Topic) -> Bool {
  match topic {
    :verdict(number) => @lines.get(number - 1) is some(line) and line.verdict is not none
    :hint(number) => @is_marked_wrong(number) and not @lines[number - 1].is_searching()
    :working(number) => not @requests.numbers.has(number)
    :first_fault => not @owes_first_fault
  }
}

spec fn Worksheet.is_marked_wrong(self, number: Int) -> Bool {
  1 <= number <= @lines.size and @lines[number - 1].verdict == :wrong
}

pub spec fn Worksheet.has_told_all(self) -> Bool {
  @has_told(:first_fault) and every number in 1..=@lines.size {
    @has_told(:verdict(number))
      and @has_told(:hint(number)) == @is_marked_wrong(number)
      and @has_told(:working(number))
  }
}

pub fn Worksheet.has_work(self) -> Bool {
  claim result == not @has_told_all()

  prove if @requests.numbers.first() is some(number) { not @has_told(:working(number)) }
  @owes_first_fault
    or not @requests.numbers.is_empty()
    or @lines.any(line => line.owes_verdict() or line.owes_hint())
}

pub fn Worksheet.is_empty(self) -> Bool { @lines.is_empty() }

// Whether one of lines 1 to `number` is due its verdict, or timed out with no mistake in the rest.
pub spec fn Worksheet.is_undecided(self, number: Int) -> Bool {
  count = min(number, @lines.size)
  is_due = any at in 0..count { @lines[at].verdict is none }
  has_timed_out = any at in 0..count { @lines[at].has_timed_out() }
  has_mistake = any at in 0..count { finds_mistake(@lines[at].verdict) }
  is_due or (has_timed_out and not has_mistake)
}

// Marks lines 1 to `number`, by the verdicts that they have now.
pub fn Worksheet.mark(self, number: Int) -> Mark fails Refusal {
  claim succeeds == (1 <= number <= @lines.size)
  claim if succeeds { is_earned(result, @texts(), number) }
  claim if succeeds { (result is :undecided) == @is_undecided(number) }

  // Nobody is told that they've solved a problem with the answer to another.
  claim if succeeds and result is :solved { has_first_lines_solutions(@texts(), number) }

  if not 1 <= number <= @lines.size { fail :no_such_line }
  verdicts = @lines[..number].map(line => line.verdict)
  proof verdicts_account_for_marks(self)
  proof truth.sound_steps_keep_solutions(@texts(), number)
  mark_for(verdicts, @lines[number - 1].is_answer)
}
