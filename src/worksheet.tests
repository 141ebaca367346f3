// Tests of verdicts and hints as lines are edited, and the helpers that all tests of a worksheet
// share. The others are in marks.tests, requests.tests and worksheet/.
import ./helpers { long_line }
import ./hints { Hint }
import ./reader { Problem }

pub fn sheet_of(lines: [Str]) -> Worksheet {
  var sheet = Worksheet()
  for at, line in lines { sheet.write(at + 1, line) }
  sheet
}

pub fn finish(edit sheet: Worksheet, time_limit: Duration = 2s) -> List<News> {
  var all = List<News>()
  while sheet.has_work() {
    if sheet.take_turn(time_limit) is some(news) { all.push(news) }
  }

  all
}

pub fn verdicts(edit sheet: Worksheet, time_limit: Duration = 2s) -> List<(Int, Verdict)> {
  finish(edit sheet, time_limit)
    .filter_map(news => if news is :verdict(number, told) { (number, told) } else { none })
}

// Takes turns until this news is told, and returns how many it took since the news before.
pub fn turns_until(edit sheet: Worksheet, wanted: News, time_limit: Duration) -> Int {
  var turns = 0
  loop {
    expect sheet.has_work()
    turns += 1
    news = sheet.take_turn(time_limit) else continue
    if news == wanted { return turns }
    turns = 0
  }
}

// Each line's mark, as things stand.
pub fn marks_now(sheet: Worksheet) -> List<Mark> {
  List.filled_by(sheet.lines.size, at => sheet.mark(at + 1))
}

pub fn count_verdicts_due(sheet: Worksheet) -> Int {
  sheet.lines.count(line => line.owes_verdict())
}

pub fn count_hints_due(sheet: Worksheet) -> Int { sheet.lines.count(line => line.owes_hint()) }

pub fn count_workings_due(sheet: Worksheet) -> Int { sheet.requests.numbers.size }

pub fn verdict_on(above: Str, line: Str) -> Verdict {
  var sheet = sheet_of([above, line])
  verdicts(edit sheet)[1].1
}

test "any method is accepted" {
  line = each("2x + 6 = 10", "x + 3 = 5", "10 = 2(3 + x)", "0.2x - 0.4 = 0", "x = 2", "x/7 = 4/14")
  expect verdict_on("2(x + 3) = 10", line) == :right
}

test "a step is right just if it keeps the solutions" {
  expect verdict_on("2(x + 3) = 10", "2x + 3 = 10") == :wrong
  expect verdict_on("2x = 3x", "2 = 3") == :wrong
  expect verdict_on("x + 2 = x + 3", "2 = 3") == :right
}

test "a step is judged only between two equations in the same unknown" {
  expect verdict_on("2x = 4", "y = 2") == :unchecked(:letter_changed)
  expect verdict_on("2x =", "x = 2") == :unchecked(:above_unread)
  expect verdict_on("2x = 4", "x") == :unreadable(Problem { column: 2, reason: :missing_equals })
}

test "rewriting a line checks it and the next one again" {
  var sheet = sheet_of(["2x + 3 = 11", "2x = 14", "x = 7", "7 = x"])
  expect verdicts(edit sheet) == [(1, :start), (2, :wrong), (3, :right), (4, :right)]
  sheet.write(2, "2x = 8")
  expect verdicts(edit sheet) == [(2, :right), (3, :wrong)]
}

test "rewriting or erasing a line cancels its check" {
  var sheet = sheet_of(["x = 1", long_line(5_000, 2)])
  for _ in 0..3 { _ = sheet.take_turn(2s) }

  var erased = copy sheet
  erased.erase(2)
  expect verdicts(edit erased) == []

  sheet.write(2, "2x = 2")
  expect verdicts(edit sheet) == [(2, :right)]
}

test "rewriting either line of a wrong step cancels the search for its hint" {
  var sheet = sheet_of([long_line(200, 1), "x = 2"])
  for _ in 0..4 { _ = sheet.take_turn(2s) }
  expect sheet.lines[1].owes_hint()

  (number, text) = each((1, "2x = 4"), (2, "x = 1"))
  sheet.write(number, text)
  expect finish(edit sheet).all(news => news is not :hint(_, _))
}

test "a search that's set aside, at whatever turn, finds the same hint" {
  above = "2x + 3({"1 * ".repeat(1_000)}1) = 11"
  var sheet = sheet_of(["x = 4", "x = 4", above, "2x = 14"])
  hint = Hint { slip: :kept_sign, first_column: 4, last_column: 4_009 }
  while sheet.has_work() {
    var edited = copy sheet
    edited.write(1, "2x = 8")
    expect finish(edit edited).last() == :hint(4, :found(hint))
    _ = sheet.take_turn(2s)
  }
}

test "the first wrong line gets its hint first" {
  var sheet = sheet_of(["x = 1", "x = 2", "x = 3"])
  expect finish(edit sheet).last_items(2) == [:hint(2, :nothing_found), :hint(3, :nothing_found)]
}
