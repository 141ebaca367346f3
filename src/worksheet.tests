import random { Rng }
import tasks
import ./helpers { long_line }
import ./hints { Hint, Outcome }
import ./model
import ./reader { Problem }
import ./workings { Working }

fn sheet_of(lines: [Str]) -> Worksheet {
  var sheet = Worksheet()
  for at, line in lines { sheet.write(at + 1, line) }
  sheet
}

fn Worksheet.finish(edit self, time_limit: Duration = 2s) -> List<News> {
  var all = List<News>()
  while @has_work() {
    if @take_turn(time_limit) is some(news) { all.push(news) }
  }

  all
}

fn Worksheet.verdicts(edit self, time_limit: Duration = 2s) -> List<(Int, Verdict)> {
  @finish(time_limit)
    .filter_map(news => if news is :verdict(number, told) { (number, told) } else { none })
}

fn verdict_on(above: Str, line: Str) -> Verdict {
  var sheet = sheet_of([above, line])
  sheet.verdicts()[1].1
}

test "any method is accepted" {
  line = each("2x + 6 = 10", "x + 3 = 5", "10 = 2(3 + x)", "0.2x - 0.4 = 0", "x = 2", "x/7 = 4/14")
  expect verdict_on("2(x + 3) = 10", line) == :right
}

expect verdict_on("2(x + 3) = 10", "2x + 3 = 10") == :wrong
expect verdict_on("2x = 3x", "2 = 3") == :wrong
expect verdict_on("x + 2 = x + 3", "2 = 3") == :right
expect verdict_on("2x = 4", "y = 2") == :unchecked(:letter_changed)
expect verdict_on("2x =", "x = 2") == :unchecked(:above_unread)
expect verdict_on("2x = 4", "x") == :unreadable(Problem { column: 2, reason: :missing_equals })

test "rewriting a line checks it and the next one again" {
  var sheet = sheet_of(["2x + 3 = 11", "2x = 14", "x = 7", "7 = x"])
  expect sheet.verdicts() == [(1, :start), (2, :wrong), (3, :right), (4, :right)]
  sheet.write(2, "2x = 8")
  expect sheet.verdicts() == [(2, :right), (3, :wrong)]
}

test "rewriting or erasing a line cancels its check" {
  var sheet = sheet_of(["x = 1", long_line(5_000, 2)])
  for _ in 0..3 { _ = sheet.take_turn(2s) }

  var erased = copy sheet
  erased.erase(2)
  expect erased.verdicts() == []

  sheet.write(2, "2x = 2")
  expect sheet.verdicts() == [(2, :right)]
}

// Each turn takes a millisecond by this clock.
type TickingClock { time: MonotonicTime = MonotonicTime.distant_past() }

TickingClock is Clock {
  forward now, monotonic_micros

  fn monotonic(edit self) -> MonotonicTime {
    @time += 1ms
    @time
  }
}

test "a wrong line that runs out of time isn't marked, and nor is the next"
    with Clock = TickingClock {} {
  var sheet = sheet_of(["x = 1", long_line(5_000, 2), "x = 3", "x = 4"])
  expect sheet.verdicts(5ms)
    == [(1, :start), (2, :timeout), (3, :unchecked(:above_unread)), (4, :wrong)]

  sheet.write(2, long_line(5_000, 2))
  expect sheet.verdicts(20ms) == [(2, :wrong), (3, :wrong)]
}

test "waiting for a turn doesn't use up a check's time" with Clock = TickingClock {} {
  var sheet = sheet_of([long_line(5_000, 2)])
  expect sheet.take_turn(20ms) is none
  Clock.time += 60s
  expect sheet.verdicts(20ms) == [(1, :start)]
}

test "a search that runs out of time gives no hint, and holds up no verdict"
    with Clock = TickingClock {} {
  var sheet = sheet_of([long_line(200, 1), "x = 201", "201 = x"])
  expect sheet.finish(5ms) == [
    :verdict(1, :start),
    :verdict(2, :wrong),
    :first_fault(:at(2)),
    :verdict(3, :right),
    :hint(2, :nothing_found),
  ]
}

// The outcomes of line 2's search under longer and longer time limits, without repeats.
fn outcomes_as_time_grows(above: Str, line: Str) -> List<Outcome> {
  var outcomes = List<Outcome>()
  for ms in 1..=100 {
    var sheet = sheet_of([above, line])
    for news in sheet.finish(Duration.from_ms(ms)) {
      if news is :hint(_, outcome) { outcomes.push(outcome) }
    }
  }

  outcomes.dedup()
  outcomes
}

test "a search that runs out of time gives the best hint that it has found"
    with Clock = TickingClock {} {
  zeros = " + 0".repeat(20)
  above = "0{zeros} + 2x{zeros} + 6 = 0"
  moved_2x = Outcome.found(Hint { slip: :kept_sign, first_column: 83, last_column: 86 })
  moved_6 = Outcome.found(Hint { slip: :kept_sign, first_column: 168, last_column: 170 })
  expect outcomes_as_time_grows(above, "2x = 6") == [:nothing_found, moved_2x, moved_6]
}

test "rewriting either line of a wrong step cancels the search for its hint" {
  var sheet = sheet_of([long_line(200, 1), "x = 2"])
  for _ in 0..4 { _ = sheet.take_turn(2s) }
  expect sheet.lines[1].owes_hint()

  (number, text) = each((1, "2x = 4"), (2, "x = 1"))
  sheet.write(number, text)
  expect sheet.finish().all(news => news is not :hint(_, _))
}

const samples: List<Text> = [
  "2x + 3 = 11",
  "2x = 8",
  "2x = 14",
  "x = 16",
  "x =",
  "y = 4",
  long_line(1_200, 4),
]

type Number = Int where 1 <= it <= 4
type Sample = Int where 0 <= it < 7
type Event = write(Number, Sample) | erase(Number) | explain(Number) | turn

// What an app would show for each line, and as the first fault. `asked` has the lines whose
// workings it's waiting for.
type Screen {
  verdicts: Map<Int, Verdict> = Map(),
  hints: Map<Int, Outcome> = Map(),
  workings: Map<Int, Working?> = Map(),
  asked: Set<Int> = Set(),
  fault: FirstFault? = none,
}

fn Screen.show(edit self, news: News) {
  match news {
    :verdict(number, told) => {
      expect not @verdicts.has(number)
      @verdicts[number] = told
    }
    :hint(number, outcome) => {
      expect not @hints.has(number)
      @hints[number] = outcome
    }
    :working(number, found) => {
      expect @asked.has(number) and @verdicts.has(number)
      expect @verdicts.all((other, told) => @hints.has(other) == (told is :wrong))
      expect found is none or @hints.get(number) == :nothing_found
      @asked.swap_remove(number)
      @workings[number] = found
    }
    :first_fault(fault) => {
      expect @fault is none
      @fault = fault
    }
  }
}

fn Screen.forget(edit self, first: Int, last: Int) {
  @verdicts.retain((number, _) => not first <= number <= last)
  @hints.retain((number, _) => not first <= number <= last)
  @workings.retain((number, _) => not first <= number <= last)
  @asked.retain(number => not first <= number <= last)
  @fault = none
}

// The mark that an app could work out for itself, from the verdicts that it has been sent.
fn Screen.mark(self, number: Int, text: Str) -> Mark {
  var mark: Mark = if text is "x = 4" | "x = 16" | "y = 4" { :solved } else { :unfinished }
  for above in 1..=number {
    told = @verdicts.get(above) else return :undecided
    match told {
      :start | :right => {}
      :timeout => if mark != :wrong { mark = :undecided }
      :unchecked(:above_unread) if @verdicts.get(above - 1) == :timeout => {}
      else => mark = :wrong
    }
  }

  mark
}

test "after any edits, an app shows what it would if the lines had been written once" (
  events: List<Event>,
) with Clock = TickingClock {} {
  var lines: List<Str> = ["x = 4", "2x = 8"], screen = Screen {}
  var sheet = sheet_of(lines)
  for event in events {
    match event {
      :write(number, sample) => {
        sheet.write(number, samples[sample]) catch :no_such_line { continue }
        if number > lines.size {
          lines.push(samples[sample])
        } else {
          lines[number - 1] = samples[sample]
        }

        screen.forget(number, number + 1)
      }
      :erase(number) => {
        sheet.erase(number) catch :no_such_line { continue }
        lines.truncate(number - 1)
        screen.forget(number, max_lines)
      }
      :explain(number) => {
        sheet.explain(number) catch :no_such_line { continue }
        screen.asked.add(number)
      }
      :turn => if sheet.take_turn(5ms) is some(news) { screen.show(news) }
    }

    for at, line in lines { expect sheet.mark(at + 1) == screen.mark(at + 1, line) }
  }

  for news in sheet.finish(5ms) { screen.show(news) }
  for at, line in lines { expect sheet.mark(at + 1) == screen.mark(at + 1, line) }

  var fresh = sheet_of(lines), expected = Screen {}
  for number, _ in screen.workings {
    fresh.explain(number)
    expected.asked.add(number)
  }

  for news in fresh.finish(5ms) { expected.show(news) }
  if lines.is_empty() { expected.fault = :no_fault }
  expect screen == expected
  expect screen.verdicts.size == lines.size
}

// Takes turns until this news is told, and returns how many it took since the news before.
fn Worksheet.turns_until(edit self, wanted: News, time_limit: Duration) -> Int {
  var turns = 0
  loop {
    expect @has_work()
    turns += 1
    news = @take_turn(time_limit) else continue
    if news == wanted { return turns }
    turns = 0
  }
}

test "a check gets just its time limit" with Clock = TickingClock {} {
  var sheet = sheet_of([long_line(20_000, 1)])
  expect sheet.turns_until(:verdict(1, :timeout), 20ms) == 20
}

test "each search gets the whole time limit, whatever its line has used before"
    with Clock = TickingClock {} {
  var sheet = sheet_of([long_line(200, 1), long_line(5_000, 2)])
  expect sheet.turns_until(:hint(2, :nothing_found), 20ms) == 20
  sheet.write(1, long_line(200, 3))
  expect sheet.turns_until(:hint(2, :nothing_found), 20ms) == 20
}

test "a line that's set aside for one above it still gets its whole time limit"
    with Clock = TickingClock {} {
  var sheet = sheet_of(["x = 1", long_line(20_000, 1)])
  for _ in 0..10 { _ = sheet.take_turn(20ms) }
  sheet.write(1, "x = 2")
  expect sheet.turns_until(:verdict(2, :timeout), 20ms) == 20
}

test "a search that's set aside, at whatever turn, finds the same hint" {
  above = "2x + 3({"1 * ".repeat(1_000)}1) = 11"
  var sheet = sheet_of(["x = 4", "x = 4", above, "2x = 14"])
  hint = Hint { slip: :kept_sign, first_column: 4, last_column: 4_009 }
  while sheet.has_work() {
    var edited = copy sheet
    edited.write(1, "2x = 8")
    expect edited.finish().last() == :hint(4, :found(hint))
    _ = sheet.take_turn(2s)
  }
}

test "the first wrong line gets its hint first" {
  var sheet = sheet_of(["x = 1", "x = 2", "x = 3"])
  expect sheet.finish().last_items(2) == [:hint(2, :nothing_found), :hint(3, :nothing_found)]
}

fn kept_the_threes_sign(number: Int) -> News {
  hint = Hint { slip: :kept_sign, first_column: 4, last_column: 6 }
  :working(number, Working { order: :slip_first, skipped: "2x=14", hint })
}

test "an edit cancels a request just if it would cancel that line's hint, at whatever turn" {
  lines: List<Str> = ["x = 4", "2x + 3 = 11", "x = 7", "7 = x"]
  (is_erasing, number) = (each(false, true), each(1..=4))
  is_canceled = if is_erasing { number <= 3 } else { 2 <= number <= 3 }
  var sheet = sheet_of(lines)
  sheet.explain(3)
  while sheet.has_work() {
    var edited = copy sheet
    if is_erasing { edited.erase(number) } else { edited.write(number, lines[number - 1]) }
    told = edited.finish().filter(news => news is :working(_, _))
    expect told == [kept_the_threes_sign(3)].first_items(if is_canceled { 0 } else { 1 })
    _ = sheet.take_turn(2s)
  }
}

test "requests share a result until it's sent, and are answered in the order they were made" {
  var sheet = sheet_of(["2x + 3 = 11", "x = 7", "7 = x"])
  _ = sheet.finish()
  for number in [3, 2, 1, 3, 2] { sheet.explain(number) }
  expect sheet.finish() == [:working(3, none), kept_the_threes_sign(2), :working(1, none)]
  sheet.explain(2)
  expect sheet.finish() == [kept_the_threes_sign(2)]
}

test "whether a line can have a working goes by its latest hint" {
  var sheet = sheet_of(["x + 2 = 5", "x = 7"])
  for _ in 0..2 {
    sheet.write(1, "x + 2 = 5")
    sheet.explain(2)
    expect sheet.finish().last() == :working(2, none)
    sheet.write(1, "2x + 3 = 11")
    sheet.explain(2)
    expect sheet.finish().last() == kept_the_threes_sign(2)
  }
}

test "a search for a working waits for later verdicts and hints, and gets just its own time limit"
    with Clock = TickingClock {} {
  var sheet = sheet_of([long_line(200, 1), "x = 1000"])
  _ = sheet.finish(20ms)
  sheet.explain(2)
  for _ in 0..5 { expect sheet.take_turn(20ms) is none }

  sheet.explain(2)
  sheet.write(3, "x = 3")
  Clock.time += 60s
  _ = sheet.turns_until(:hint(3, :nothing_found), 20ms)
  expect sheet.turns_until(:working(2, none), 20ms) == 15

  sheet.explain(2)
  expect sheet.turns_until(:working(2, none), 20ms) == 20
}

test "a search for a working that's set aside for a hint, at whatever turn, finds the same one" {
  var sheet = sheet_of(["2x + 3({"1 * ".repeat(1_000)}1) = 11", "x = 7"])
  hint = Hint { slip: :kept_sign, first_column: 4, last_column: 4_009 }
  working = Working { order: :slip_first, skipped: "2x=14", hint }
  sheet.explain(2)
  while sheet.has_work() {
    var edited = copy sheet
    edited.write(3, "x = 8")
    expect edited.finish().last() == :working(2, working)
    _ = sheet.take_turn(2s)
  }
}

test "a search that runs out of time gives the best working that it has found"
    with Clock = TickingClock {} {
  var sheet = sheet_of(["2x{" + 0".repeat(20)} + 3 = 11", "x = 7"]), told = List<Text?>()
  _ = sheet.finish()
  for ms in 1..=100 {
    sheet.explain(2)
    for news in sheet.finish(Duration.from_ms(ms)) {
      if news is :working(_, found) { told.push(found?.skipped) }
    }
  }

  told.dedup()
  expect told == [none, "x+3/2=11/2", "2x=14"]
}

// Each line's mark, as things stand.
fn Worksheet.marks(self) -> List<Mark> { List.filled_by(@lines.size, at => @mark(at + 1)) }

fn marks_of(lines: [Str], time_limit: Duration = 2s) -> List<Mark> {
  var sheet = sheet_of(lines)
  _ = sheet.finish(time_limit)
  sheet.marks()
}

test "a sound line is solved if it's an answer" {
  line = each("y = -3/2", "-1.5 = y", "y=-6/4", "y = − 3 ÷ 2", "y = -1.50")
  expect marks_of(["2y + 3 = 0", line]) == [:unfinished, :solved]
}

test "a sound line is unfinished if it isn't an answer" {
  line = each(
    "-y = 3/2",
    "1y = -3/2",
    "y = 3/-2",
    "y = -(3/2)",
    "(y) = -1.5",
    "y = -4.5/3",
    "y = -6/2/2",
    "y = 0 - 1.5",
    "y = ---1.5",
  )
  expect verdict_on("2y + 3 = 0", line) == :right
  expect marks_of(["2y + 3 = 0", line]) == [:unfinished, :unfinished]
}

expect marks_of(["y = .5"]) == [:solved]
expect marks_of(["2x = 8", "x = +4"]) == [:unfinished, :unfinished]
expect marks_of(["2x + 1 = 2x + 3", "1 = 3"]) == [:unfinished, :solved]
expect marks_of(["2x + 1 = 2x + 3", "0x = 2"]) == [:unfinished, :unfinished]
expect marks_of(["2(x + 1) = 2x + 2", "0 = 0"]) == [:unfinished, :solved]
expect marks_of(["2(x + 1) = 2x + 2", "x = x"]) == [:unfinished, :unfinished]
expect marks_of(["2x = 8", "x ="]) == [:unfinished, :wrong]
expect marks_of(["2x = 8", "x = 4", "x = 5"]) == [:unfinished, :solved, :wrong]
expect marks_of(["2x = 8", "y = 4"]) == [:unfinished, :wrong]
expect marks_of(["x = 1/0", "x = 1.2.3"]) == [:wrong, :wrong]

test "work is wrong until every step is mended" {
  var sheet = sheet_of(["2x + 3 = 11", "2x = 14", "x = 7"])
  expect sheet.verdicts() == [(1, :start), (2, :wrong), (3, :right)]
  expect sheet.marks() == [:unfinished, :wrong, :wrong]
  sheet.write(3, "x = 4")
  _ = sheet.finish()
  expect sheet.marks() == [:unfinished, :wrong, :wrong]
  sheet.write(2, "2x = 8")
  _ = sheet.finish()
  expect sheet.marks() == [:unfinished, :unfinished, :solved]
}

test "work is undecided until each of its lines has its new verdict" {
  var sheet = sheet_of(["2x + 3 = 11", "2x = 8", "x = 4"])
  _ = sheet.finish()
  sheet.write(2, "2x = 11 - 3")
  expect sheet.marks() == [:unfinished, :undecided, :undecided]
  _ = sheet.turns_until(:verdict(2, :right), 2s)
  expect sheet.marks() == [:unfinished, :unfinished, :undecided]
  _ = sheet.turns_until(:verdict(3, :right), 2s)
  expect sheet.marks() == [:unfinished, :unfinished, :solved]
}

test "a mark waits for a verdict below a wrong line, but for no hint or working" {
  var sheet = sheet_of(["2x + 3 = 11", "x = 7", "7 = x"])
  sheet.explain(2)
  _ = sheet.turns_until(:verdict(2, :wrong), 2s)
  expect sheet.marks() == [:unfinished, :wrong, :undecided]
  _ = sheet.turns_until(:verdict(3, :right), 2s)
  expect sheet.marks() == [:unfinished, :wrong, :wrong]
  expect sheet.finish() == [:hint(2, :nothing_found), kept_the_threes_sign(2)]
}

test "work is undecided after a check runs out of time, until that line is sent again"
    with Clock = TickingClock {} {
  (slow, final) = each((long_line(5_000, 4), Mark.solved), (long_line(5_000, 5), Mark.wrong))
  var sheet = sheet_of(["2x = 8", slow, "x = 4", "4 = x"])
  _ = sheet.finish(5ms)
  expect sheet.marks() == [:unfinished, :undecided, :undecided, :undecided]
  sheet.write(2, slow)
  _ = sheet.finish(20ms)
  expect sheet.mark(4) == final
}

test "a check that runs out of time hides no mistake above or below it"
    with Clock = TickingClock {} {
  slow = long_line(5_000, 4)
  mistake = each("x = 5", "x =", "y = 4")
  expect marks_of(["x = 4", mistake, slow], 5ms) == [:solved, :wrong, :wrong]
  expect marks_of([slow, "x = 4", mistake], 5ms) == [:undecided, :undecided, :wrong]
}

// Types each minus and each space in any of the ways that it can be.
fn retyped(line: Str, edit rng: Rng) -> Text {
  var text = ""
  for c in line.chars {
    text.push_char(match c {
      '-' => ['-', '−', '\u{2013}'][rng.below(3)]
      ' ' => [' ', '\u{a0}'][rng.below(2)]
      else => c
    })
  }

  text
}

fn results_and_marks(above: Str, line: Str) -> (List<News>, List<Mark>) {
  var sheet = sheet_of([above, line])
  sheet.explain(2)
  results = sheet.finish()
  (results, sheet.marks())
}

test "a step gets the same results and marks whichever minus signs and spaces it's typed with" (
  above: model.Line,
  seed: u64,
) {
  var rng = random.new(seed)
  slips = above.slips_by_term().flat_map(slips => slips)
  slipped = slips[rng.below(slips.size)].sides.text()
  for line in [above.text(), slipped, "  x  =  - {rng.below(4)} ", "- x - 1 1/2 = -"] {
    expect results_and_marks(retyped(above.text(), edit rng), retyped(line, edit rng))
      == results_and_marks(above.text(), line)
  }
}

// A classroom that passes its 512 MiB is closed, so each of its 64 students may count on 8.
const students_share = tasks.Limits { memory: 8 << 20 }

test "rewriting deep lines from the bottom up stays within a student's share of memory" {
  deep = "{"(".repeat(200)}x{"+1".repeat(1_000)}{")".repeat(200)} = 1"
  tasks.isolated(limits: students_share, () => {
    var sheet = sheet_of(List.filled(200, "x = 1"))
    _ = sheet.finish()
    for number in reverse 1..=200 {
      sheet.write(number, deep)
      _ = sheet.take_turn(2s)
    }

    expect sheet.verdicts().size == 200
  })
}

test "searches that are left waiting in brackets keep a classroom within its place's 200 MiB" {
  tasks.isolated(limits: tasks.Limits { memory: (200 << 20) / 64 }, () => {
    var sheet = sheet_of(List.filled(200, "x = 1"))
    _ = sheet.finish()
    for number in reverse 1..=200 {
      sheet.write(number, "-2(x+{number}{"+1".repeat(1_240)})/3 = 1")
      for _ in 0..12 { _ = sheet.take_turn(2s) }
    }

    expect sheet.lines.count(line => line.owes_hint()) == 199
  })
}

test "asking for every line's working keeps a classroom within its place's 200 MiB" {
  tasks.isolated(limits: tasks.Limits { memory: (200 << 20) / 64 }, () => {
    var sheet = Worksheet()
    for number in 1..=200 {
      sheet.write(number, "-2(x+{number}{"+1".repeat(1_240)})/3 = 1")
    }

    while sheet.lines.any(line => line.verdict is none) { _ = sheet.take_turn(2s) }
    _ = sheet.finish(0s)
    for number in reverse 1..=200 {
      sheet.explain(number)
      for _ in 0..12 { _ = sheet.take_turn(2s) }
    }

    expect sheet.requests.numbers.size == 200
  })
}

// A panic would end the connection, and so lose the whole classroom's work.
fn expect_to_survive(above: Str) {
  var sheet = sheet_of([above, "x = 97"])
  sheet.explain(2)
  all = sheet.finish()
  expect all.size == if all.has(:verdict(2, :wrong)) { 5 } else { 4 }
}

const keys: List<Text> = ["x", "0", "2", ".", "+", "−", "×", "/", "(", ")", "=", " ", "√"]

test "no side of four symbols makes a check or a search panic" {
  first = each(keys)
  for second in keys {
    for third in keys {
      for fourth in keys {
        side = "{first}{second}{third}{fourth}"
        expect_to_survive("{side}=−3")
        expect_to_survive("−3x={side}")
      }
    }
  }
}

type KeyIndex = Int where 0 <= it < 13

test "no typing mistake makes a check or a search panic" (
  mistakes: List<(Size, KeyIndex)>,
  junk: Text,
) {
  expect_to_survive(junk)
  for (place, key) in mistakes.first_items(8) {
    var symbols = "−8×(3(x−1)+1)÷2 − 12 = -.5x(2+1)".char_list().map(c => "{c}")
    symbols[place % symbols.size] = keys[key]
    expect_to_survive(symbols.join(""))
  }
}
