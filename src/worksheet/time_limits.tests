// How much time a reading or a search for a hint gets, and what's told when it runs out.
import ../helpers { TickingClock, long_line }
import ../hints { Hint, Outcome }
import ../worksheet { finish, sheet_of, turns_until, verdicts }

// The outcomes of line 2's search under longer and longer time limits, without repeats.
fn outcomes_as_time_grows(above: Str, line: Str) -> List<Outcome> {
  var outcomes = List<Outcome>()
  for ms in 1..=100 {
    var sheet = sheet_of([above, line])
    for news in finish(edit sheet, Duration.from_ms(ms)) {
      if news is :hint(_, outcome) { outcomes.push(outcome) }
    }
  }

  outcomes.dedup()
  outcomes
}

test "a wrong line that runs out of time isn't marked, and nor is the next"
    with Clock = TickingClock {} {
  var sheet = sheet_of(["x = 1", long_line(5_000, 2), "x = 3", "x = 4"])
  expect verdicts(edit sheet, 5ms)
    == [(1, :start), (2, :timeout), (3, :unchecked(:above_unread)), (4, :wrong)]

  sheet.write(2, long_line(5_000, 2))
  expect verdicts(edit sheet, 20ms) == [(2, :wrong), (3, :wrong)]
}

test "waiting for a turn doesn't use up a check's time" with Clock = TickingClock {} {
  var sheet = sheet_of([long_line(5_000, 2)])
  expect sheet.take_turn(20ms) is none
  Clock.time += 60s
  expect verdicts(edit sheet, 20ms) == [(1, :start)]
}

test "a search that runs out of time gives no hint, and holds up no verdict"
    with Clock = TickingClock {} {
  var sheet = sheet_of([long_line(200, 1), "x = 201", "201 = x"])
  expect finish(edit sheet, 5ms) == [
    :verdict(1, :start),
    :verdict(2, :wrong),
    :first_fault(:at(2)),
    :verdict(3, :right),
    :hint(2, :nothing_found),
  ]
}

test "a search that runs out of time gives the best hint that it has found"
    with Clock = TickingClock {} {
  zeros = " + 0".repeat(20)
  above = "0{zeros} + 2x{zeros} + 6 = 0"
  moved_2x = Outcome.found(Hint { slip: :kept_sign, first_column: 83, last_column: 86 })
  moved_6 = Outcome.found(Hint { slip: :kept_sign, first_column: 168, last_column: 170 })
  expect outcomes_as_time_grows(above, "2x = 6") == [:nothing_found, moved_2x, moved_6]
}

test "a check gets just its time limit" with Clock = TickingClock {} {
  var sheet = sheet_of([long_line(20_000, 1)])
  expect turns_until(edit sheet, :verdict(1, :timeout), 20ms) == 20
}

test "each search gets the whole time limit, whatever its line has used before"
    with Clock = TickingClock {} {
  var sheet = sheet_of([long_line(200, 1), long_line(5_000, 2)])
  expect turns_until(edit sheet, :hint(2, :nothing_found), 20ms) == 20
  sheet.write(1, long_line(200, 3))
  expect turns_until(edit sheet, :hint(2, :nothing_found), 20ms) == 20
}

test "a line that's set aside for one above it still gets its whole time limit"
    with Clock = TickingClock {} {
  var sheet = sheet_of(["x = 1", long_line(20_000, 1)])
  for _ in 0..10 { _ = sheet.take_turn(20ms) }
  sheet.write(1, "x = 2")
  expect turns_until(edit sheet, :verdict(2, :timeout), 20ms) == 20
}
