// The text of the commands and the replies. Each is one line, without its line ending.
import server/listener { EndReason }
import ./classroom { Notice }
import ./hints { Hint }
import ./marks { Mark }
import ./verdict { Verdict }
import ./workings { Working }
import ./worksheet { Refusal }

const max_name_size = 64

// Leaves room for a command's other words beside the longest equation.
pub const max_command_size = worksheet.max_line_size + 256

pub type Action = write(Text) | erase | explain | mark
pub data Command { student: Text, number: Int, action: Action }

// Reads `line STUDENT NUMBER EQUATION`, or `erase`, `explain` or `mark` and then `STUDENT NUMBER`.
pub fn parse_command(line: [u8]) -> Command? {
  (verb, after_verb) = line.cut(' ')
  (name, after_name) = (try after_verb).cut(' ')
  (number, equation) = (try after_name).cut(' ')
  action: Action = match try verb.utf8() {
    "line" => :write((equation else []).utf8_lossy())
    "erase" if equation is none => :erase
    "explain" if equation is none => :explain
    "mark" if equation is none => :mark
    else => return none
  }

  Command { student: try parse_name(name), number: try number.to_int(), action }
}

// Replies repeat the name, so it can't hold anything that an app might take for a separator.
fn parse_name(bytes: [u8]) -> Str? {
  name = try bytes.utf8()
  if not 1 <= name.size <= max_name_size { return none }
  if name.chars.any(c => c.is_space() or c.is_unsafe_to_print()) { return none }
  name
}

pub const bad_command = "bad expected: line STUDENT NUMBER EQUATION, erase STUDENT NUMBER, explain STUDENT NUMBER, or mark STUDENT NUMBER"

pub const busy = "busy"

// Returns none if the connection ends without a word.
pub fn goodbye(reason: EndReason) -> Text? {
  match reason {
    :full => "bye full"
    :idle => "bye idle"
    :draining => "bye shutdown"
    :too_long | :stopped(_) | :closed | :aborted => none
  }
}

pub fn accepted(command: Command) -> Text { "ok {command.student} {command.number}" }

pub fn marked(command: Command, mark: Mark) -> Text {
  "marked {command.student} {command.number} {mark.name}"
}

pub fn refused(command: Command, refusal: Refusal) -> Text {
  "refused {command.student} {command.number} {refusal.name}"
}

pub fn announce(notice: Notice) -> Text {
  match notice.news {
    :verdict(number, told) => announce_verdict("{notice.student} {number}", told)
    :hint(number, :found(hint)) => "hint {notice.student} {number} {describe(hint)}"
    :hint(number, :nothing_found) => "no_hint {notice.student} {number}"
    :working(number, some(Working { order, skipped, hint })) => {
      "working {notice.student} {number} {order.name} {skipped} {describe(hint)}"
    }
    :working(number, none) => "no_working {notice.student} {number}"
    :first_fault(:no_fault) => "first_fault {notice.student} none"
    :first_fault(:at(number)) => "first_fault {notice.student} {number}"
    :first_fault(:unknown(number)) => "first_fault {notice.student} unknown {number}"
  }
}

fn describe(hint: Hint) -> Text {
  "{hint.slip.name} {hint.first_column}-{hint.last_column} {hint.slip.question}"
}

fn announce_verdict(subject: Str, told: Verdict) -> Text {
  match told {
    :start => "start {subject}"
    :right => "right {subject}"
    :wrong => "wrong {subject}"
    :unreadable(problem) => "unreadable {subject} {problem.column} {problem.reason.message}"
    :timeout => "timeout {subject}"
    :unchecked(obstacle) => "unchecked {subject} {obstacle.message}"
  }
}
