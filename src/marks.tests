import ./helpers { TickingClock, long_line }
import ./requests { kept_the_threes_sign }
import ./worksheet { finish, marks_now, sheet_of, turns_until, verdict_on, verdicts }

fn marks_of(lines: [Str], time_limit: Duration = 2s) -> List<Mark> {
  var sheet = sheet_of(lines)
  _ = finish(edit sheet, time_limit)
  marks_now(sheet)
}

test "a sound line is solved if it's an answer" {
  line = each("y = -3/2", "-1.5 = y", "y=-6/4", "y = − 3 ÷ 2", "y = -1.50")
  expect marks_of(["2y + 3 = 0", line]) == [:unfinished, :solved]
}

test "a sound line is unfinished if it isn't an answer" {
  line = each(
    "-y = 3/2",
    "1y = -3/2",
    "y = 3/-2",
    "y = -(3/2)",
    "(y) = -1.5",
    "y = -4.5/3",
    "y = -6/2/2",
    "y = 0 - 1.5",
    "y = ---1.5",
  )
  expect verdict_on("2y + 3 = 0", line) == :right
  expect marks_of(["2y + 3 = 0", line]) == [:unfinished, :unfinished]
}

test "the first line can be an answer" { expect marks_of(["y = .5"]) == [:solved] }

test "a number with a plus sign isn't an answer" {
  expect marks_of(["2x = 8", "x = +4"]) == [:unfinished, :unfinished]
}

test "a problem that no number or every number solves ends at two plain numbers" {
  expect marks_of(["2x + 1 = 2x + 3", "1 = 3"]) == [:unfinished, :solved]
  expect marks_of(["2x + 1 = 2x + 3", "0x = 2"]) == [:unfinished, :unfinished]
  expect marks_of(["2(x + 1) = 2x + 2", "0 = 0"]) == [:unfinished, :solved]
  expect marks_of(["2(x + 1) = 2x + 2", "x = x"]) == [:unfinished, :unfinished]
}

test "a line that's wrong, unreadable or in another unknown makes work wrong" {
  expect marks_of(["2x = 8", "x ="]) == [:unfinished, :wrong]
  expect marks_of(["2x = 8", "x = 4", "x = 5"]) == [:unfinished, :solved, :wrong]
  expect marks_of(["2x = 8", "y = 4"]) == [:unfinished, :wrong]
  expect marks_of(["x = 1/0", "x = 1.2.3"]) == [:wrong, :wrong]
}

test "work is wrong until every step is mended" {
  var sheet = sheet_of(["2x + 3 = 11", "2x = 14", "x = 7"])
  expect verdicts(edit sheet) == [(1, :start), (2, :wrong), (3, :right)]
  expect marks_now(sheet) == [:unfinished, :wrong, :wrong]
  sheet.write(3, "x = 4")
  _ = finish(edit sheet)
  expect marks_now(sheet) == [:unfinished, :wrong, :wrong]
  sheet.write(2, "2x = 8")
  _ = finish(edit sheet)
  expect marks_now(sheet) == [:unfinished, :unfinished, :solved]
}

test "work is undecided until each of its lines has its new verdict" {
  var sheet = sheet_of(["2x + 3 = 11", "2x = 8", "x = 4"])
  _ = finish(edit sheet)
  sheet.write(2, "2x = 11 - 3")
  expect marks_now(sheet) == [:unfinished, :undecided, :undecided]
  _ = turns_until(edit sheet, :verdict(2, :right), 2s)
  expect marks_now(sheet) == [:unfinished, :unfinished, :undecided]
  _ = turns_until(edit sheet, :verdict(3, :right), 2s)
  expect marks_now(sheet) == [:unfinished, :unfinished, :solved]
}

test "a mark waits for a verdict below a wrong line, but for no hint or working" {
  var sheet = sheet_of(["2x + 3 = 11", "x = 7", "7 = x"])
  sheet.explain(2)
  _ = turns_until(edit sheet, :verdict(2, :wrong), 2s)
  expect marks_now(sheet) == [:unfinished, :wrong, :undecided]
  _ = turns_until(edit sheet, :verdict(3, :right), 2s)
  expect marks_now(sheet) == [:unfinished, :wrong, :wrong]
  expect finish(edit sheet) == [:hint(2, :nothing_found), kept_the_threes_sign(2)]
}

test "work is undecided after a check runs out of time, until that line is sent again"
    with Clock = TickingClock {} {
  (slow, final) = each((long_line(5_000, 4), Mark.solved), (long_line(5_000, 5), Mark.wrong))
  var sheet = sheet_of(["2x = 8", slow, "x = 4", "4 = x"])
  _ = finish(edit sheet, 5ms)
  expect marks_now(sheet) == [:unfinished, :undecided, :undecided, :undecided]
  sheet.write(2, slow)
  _ = finish(edit sheet, 20ms)
  expect sheet.mark(4) == final
}

test "a check that runs out of time hides no mistake above or below it"
    with Clock = TickingClock {} {
  slow = long_line(5_000, 4)
  mistake = each("x = 5", "x =", "y = 4")
  expect marks_of(["x = 4", mistake, slow], 5ms) == [:solved, :wrong, :wrong]
  expect marks_of([slow, "x = 4", mistake], 5ms) == [:undecided, :undecided, :wrong]
}
