// One student's lines, which are numbered from 1.

// These quotas are each student's own, so that nobody can use up another's room.
pub const max_line_size = 100_000
const max_total_size = 500_000
const max_lines = 200

pub type Refusal = no_such_line | line_too_long | worksheet_full | classroom_full

type Line { text: Text }

pub type Worksheet { lines: List<Line> = [] }

pub fn Worksheet.new() -> Worksheet { Worksheet {} }

pub fn Worksheet.is_empty(self) -> Bool { @lines.is_empty() }

// Rewrites a line, or adds the one after the last.
pub fn Worksheet.write(edit self, number: Int, text: Str) fails Refusal {
  claim if fails { self == old self }

  if not 1 <= number <= @lines.size + 1 { fail :no_such_line }
  if text.size > max_line_size { fail :line_too_long }

  at = number - 1
  kept_size = @lines.sum(line => line.text.size) - (@lines.get(at)?.text.size else 0)
  if number > max_lines or kept_size + text.size > max_total_size { fail :worksheet_full }

  line = Line { text }
  if at == @lines.size { @lines.push(line) } else { @lines[at] = line }
}

// Erases a line and all those below it.
pub fn Worksheet.erase(edit self, number: Int) fails Refusal {
  claim if fails { self == old self }

  if not 1 <= number <= @lines.size { fail :no_such_line }
  @lines.truncate(number - 1)
}
