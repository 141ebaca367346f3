import ./helpers { long_line }
import ./reader { Problem }

fn written(lines: [Str]) -> Worksheet {
  var sheet = Worksheet()
  for at, line in lines { sheet.write(at + 1, line) }
  sheet
}

fn Worksheet.finish(edit self, time_limit: Duration = 2s) -> List<News> {
  var all = List<News>()
  while @has_work() {
    if @take_turn(time_limit) is some(news) { all.push(news) }
  }

  all
}

fn Worksheet.verdicts(edit self, time_limit: Duration = 2s) -> List<(Int, Verdict)> {
  @finish(time_limit)
    .filter_map(news => if news is :verdict(number, told) { (number, told) } else { none })
}

fn verdict_on(above: Str, line: Str) -> Verdict {
  var sheet = written([above, line])
  sheet.verdicts()[1].1
}

test "any method is accepted" {
  line = each("2x + 6 = 10", "x + 3 = 5", "10 = 2(3 + x)", "0.2x - 0.4 = 0", "x = 2", "x/7 = 4/14")
  expect verdict_on("2(x + 3) = 10", line) == :right
}

expect verdict_on("2(x + 3) = 10", "2x + 3 = 10") == :wrong
expect verdict_on("2x = 3x", "2 = 3") == :wrong
expect verdict_on("x + 2 = x + 3", "2 = 3") == :right
expect verdict_on("2x = 4", "y = 2") == :unchecked(:letter_changed)
expect verdict_on("2x =", "x = 2") == :unchecked(:above_unread)
expect verdict_on("2x = 4", "x") == :unreadable(Problem { column: 2, reason: :missing_equals })

test "rewriting a line checks it and the next one again" {
  var sheet = written(["2x + 3 = 11", "2x = 14", "x = 7", "7 = x"])
  expect sheet.verdicts() == [(1, :start), (2, :wrong), (3, :right), (4, :right)]
  sheet.write(2, "2x = 8")
  expect sheet.verdicts() == [(2, :right), (3, :wrong)]
}

test "rewriting or erasing a line cancels its check" {
  var sheet = written(["x = 1", long_line(5_000, 2)])
  for _ in 0..3 { _ = sheet.take_turn(2s) }

  var erased = copy sheet
  erased.erase(2)
  expect erased.verdicts() == []

  sheet.write(2, "2x = 2")
  expect sheet.verdicts() == [(2, :right)]
}

// Each turn takes a millisecond by this clock.
type TickingClock { time: MonotonicTime = MonotonicTime.distant_past() }

TickingClock is Clock {
  forward now, monotonic_micros

  fn monotonic(edit self) -> MonotonicTime {
    @time += 1ms
    @time
  }
}

test "a wrong line that runs out of time isn't marked, and nor is the next"
    with Clock = TickingClock {} {
  var sheet = written(["x = 1", long_line(5_000, 2), "x = 3", "x = 4"])
  expect sheet.verdicts(5ms)
    == [(1, :start), (2, :timeout), (3, :unchecked(:above_unread)), (4, :wrong)]

  sheet.write(2, long_line(5_000, 2))
  expect sheet.verdicts(20ms) == [(2, :wrong), (3, :wrong)]
}

test "waiting for a turn doesn't use up a check's time" with Clock = TickingClock {} {
  var sheet = written([long_line(5_000, 2)])
  expect sheet.take_turn(20ms) is none
  Clock.time += 60s
  expect sheet.verdicts(20ms) == [(1, :start)]
}
