// Adds up the turns of one reading or one search. The time between them is left out, so a busy
// classroom doesn't make anyone run out of time.
import ./effort { Effort }

pub type Stopwatch { pub readonly elapsed: Duration = 0s }

pub fn Stopwatch.new() -> Stopwatch { Stopwatch {} }

pub fn Stopwatch.has_reached(self, time_limit: Duration) -> Bool { @elapsed >= time_limit }

// Gives `work` one turn's effort, and counts the time that it takes.
pub fn Stopwatch.time_turn<T, E>(edit self, work: fn(edit Effort) -> T fails E) -> T {
  started = Clock.monotonic()
  var effort = Effort {}
  found = work(edit effort)
  @elapsed += Clock.monotonic() - started
  found
}
