import ./helpers { TickingClock, long_line }
import ./hints { Hint }
import ./worksheet { finish, sheet_of, turns_until }

// The working of `x = 7` after `2x + 3 = 11`.
pub fn kept_the_threes_sign(number: Int) -> News {
  hint = Hint { slip: :kept_sign, first_column: 4, last_column: 6 }
  :working(number, Working { order: :slip_first, skipped: "2x=14", hint })
}

test "an edit cancels a request just if it would cancel that line's hint, at whatever turn" {
  lines: List<Str> = ["x = 4", "2x + 3 = 11", "x = 7", "7 = x"]
  (is_erasing, number) = (each(false, true), each(1..=4))
  is_canceled = if is_erasing { number <= 3 } else { 2 <= number <= 3 }
  var sheet = sheet_of(lines)
  sheet.explain(3)
  while sheet.has_work() {
    var edited = copy sheet
    if is_erasing { edited.erase(number) } else { edited.write(number, lines[number - 1]) }
    told = finish(edit edited).filter(news => news is :working(_, _))
    expect told == [kept_the_threes_sign(3)].first_items(if is_canceled { 0 } else { 1 })
    _ = sheet.take_turn(2s)
  }
}

test "requests share a result until it's sent, and are answered in the order they were made" {
  var sheet = sheet_of(["2x + 3 = 11", "x = 7", "7 = x"])
  _ = finish(edit sheet)
  for number in [3, 2, 1, 3, 2] { sheet.explain(number) }
  expect finish(edit sheet) == [:working(3, none), kept_the_threes_sign(2), :working(1, none)]
  sheet.explain(2)
  expect finish(edit sheet) == [kept_the_threes_sign(2)]
}

test "whether a line can have a working goes by its latest hint" {
  var sheet = sheet_of(["x + 2 = 5", "x = 7"])
  for _ in 0..2 {
    sheet.write(1, "x + 2 = 5")
    sheet.explain(2)
    expect finish(edit sheet).last() == :working(2, none)
    sheet.write(1, "2x + 3 = 11")
    sheet.explain(2)
    expect finish(edit sheet).last() == kept_the_threes_sign(2)
  }
}

test "a search for a working waits for later verdicts and hints, and gets just its own time limit"
    with Clock = TickingClock {} {
  var sheet = sheet_of([long_line(200, 1), "x = 1000"])
  _ = finish(edit sheet, 20ms)
  sheet.explain(2)
  for _ in 0..5 { expect sheet.take_turn(20ms) is none }

  sheet.explain(2)
  sheet.write(3, "x = 3")
  Clock.time += 60s
  _ = turns_until(edit sheet, :hint(3, :nothing_found), 20ms)
  expect turns_until(edit sheet, :working(2, none), 20ms) == 15

  sheet.explain(2)
  expect turns_until(edit sheet, :working(2, none), 20ms) == 20
}

test "a search for a working that's set aside for a hint, at whatever turn, finds the same one" {
  var sheet = sheet_of(["2x + 3({"1 * ".repeat(1_000)}1) = 11", "x = 7"])
  hint = Hint { slip: :kept_sign, first_column: 4, last_column: 4_009 }
  working = Working { order: :slip_first, skipped: "2x=14", hint }
  sheet.explain(2)
  while sheet.has_work() {
    var edited = copy sheet
    edited.write(3, "x = 8")
    expect finish(edit edited).last() == :working(2, working)
    _ = sheet.take_turn(2s)
  }
}

test "a search that runs out of time gives the best working that it has found"
    with Clock = TickingClock {} {
  var sheet = sheet_of(["2x{" + 0".repeat(20)} + 3 = 11", "x = 7"]), told = List<Text?>()
  _ = finish(edit sheet)
  for ms in 1..=100 {
    sheet.explain(2)
    for news in finish(edit sheet, Duration.from_ms(ms)) {
      if news is :working(_, found) { told.push(found?.skipped) }
    }
  }

  told.dedup()
  expect told == [none, "x+3/2=11/2", "2x=14"]
}
