import ./effort { Effort }
import ./equation { Equation }
import ./reader { Reader }
import ./sites { Finder, Site }

// Reads a line with a pause after every token.
pub fn read_equation(line: Str) -> Equation {
  var reading = Reader(line)
  loop {
    var turn = Effort { units: 1 }
    if reading.advance(edit turn) is some(done) { return done }
  }
}

pub fn sites_in(line: Str) -> List<Site> {
  var finder = Finder(), turn = Effort {}, found = List<Site>()
  while not finder.is_finished { found.append(finder.advance(line, edit turn)) }
  found
}

// A line that says x = `solution`, and takes about a turn to read for each 500 terms.
pub fn long_line(terms: Size, solution: Int) -> Text {
  "x{" + 1".repeat(terms)} = {terms + solution}"
}

// Each turn takes a millisecond by this clock.
pub type TickingClock { pub time: MonotonicTime = MonotonicTime.distant_past() }

pub TickingClock is Clock {
  forward now, monotonic_micros

  fn monotonic(edit self) -> MonotonicTime {
    @time += 1ms
    @time
  }
}
