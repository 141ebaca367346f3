// Writes out the line that a student skipped.
import big { Integer, Nat }
import ./effort { Effort }
import ./equation { Equation, have_same_sides, same_sides_keep_solutions }
import ./grammar { line_meaning }
import ./linear { Linear }
import ./lowest_terms { Ratio, lowest_terms }
import ./reader { Reader }

const max_size = 200

// A number of more bits than this has too many digits by itself.
const max_bits = max_size * 10 / 3

// `equation` is read back from the text, so its numbers are short even if the original's weren't.
pub type Skipped { pub readonly text: Text, pub readonly equation: Equation }
  claim @text.size <= 200 and line_meaning(@text) == @equation.meaning()

// Returns none if it would be too long.
pub fn Skipped.of(line: Equation, edit effort: Effort) -> Skipped? {
  claim if result is some(skipped) {
    line.meaning().has_sides_of(skipped.equation.meaning())
      and line.meaning().is_equivalent_to(skipped.equation.meaning())
  }

  left = try side_text(line.left, line.letter, edit effort)
  right = try side_text(line.right, line.letter, edit effort)
  text = "{left}={right}"
  if text.size > max_size { return none }

  equation = read_whole(text, edit effort)
  effort.spend_on_words(line.word_count() * equation.word_count())
  if not have_same_sides(line, equation) { panic("a skipped line reads back as it was written") }
  proof same_sides_keep_solutions(line, equation)
  Skipped { text, equation }
}

fn side_text(side: Linear, letter: Char?, edit effort: Effort) -> Text? {
  var text = ""
  if not side.slope.is_zero() {
    unknown = letter else panic("a line with an x term has a letter")
    text.add(try term_text(side.slope, side.denominator, "{unknown}", edit effort))
  }

  if not side.offset.is_zero() {
    text.add(try term_text(side.offset, side.denominator, "", edit effort))
  }

  if text.is_empty() { "0" } else { text.trim_prefix("+") }
}

// The term with its sign, even if that's a plus. `unknown` is empty for a number.
fn term_text(top: Integer, bottom: Integer, unknown: Str, edit effort: Effort) -> Text? {
  ratio = try lowest_terms(top.magnitude, bottom.magnitude, max_bits, edit effort)
  one = Nat.from_u64(1)
  sign = if top.negative == bottom.negative { "+" } else { "-" }
  multiple = if ratio.top == one and not unknown.is_empty() { "" } else { "{ratio.top}" }
  divisor = if ratio.bottom == one { "" } else { "/{ratio.bottom}" }
  "{sign}{multiple}{unknown}{divisor}"
}

// The line is short, so it's read in one go even if that overspends.
fn read_whole(text: Str, edit effort: Effort) -> Equation {
  claim line_meaning(text) == result.meaning()

  effort.spend(text.size)
  var reading = Reader(text)
  loop {
    var plenty = Effort {}
    found = reading.advance(edit plenty) catch _ { panic("a skipped line is readable") }
    if found is some(equation) { return equation }
  }
}
