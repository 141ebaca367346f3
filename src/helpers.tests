import ./effort { Effort }
import ./equation { Equation }
import ./reader { Reader }

// Reads a line with a pause after every token.
pub fn read_equation(line: Str) -> Equation {
  var reading = Reader(line)
  loop {
    var turn = Effort { units: 1 }
    if reading.advance(edit turn) is some(done) { return done }
  }
}

// A line that says x = `solution`, and takes about a turn to read for each 500 terms.
pub fn long_line(terms: Size, solution: Int) -> Text {
  "x{" + 1".repeat(terms)} = {terms + solution}"
}
