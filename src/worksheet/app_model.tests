// Follows a worksheet's news as an app would, through any edits.
import ../helpers { TickingClock, long_line }
import ../hints { Outcome }
import ../marks { Mark }
import ../news { News }
import ../verdict { FirstFault, Verdict }
import ../workings { Working }
import ../worksheet { finish, sheet_of }

const samples: List<Text> = [
  "2x + 3 = 11",
  "2x = 8",
  "2x = 14",
  "x = 16",
  "x =",
  "y = 4",
  long_line(1_200, 4),
]

type Number = Int where 1 <= it <= 4
type Sample = Int where 0 <= it < 7
type Event = write(Number, Sample) | erase(Number) | explain(Number) | turn

// What an app would show for each line, and as the first fault. `asked` has the lines whose
// workings it's waiting for.
type Screen {
  verdicts: Map<Int, Verdict> = Map(),
  hints: Map<Int, Outcome> = Map(),
  workings: Map<Int, Working?> = Map(),
  asked: Set<Int> = Set(),
  fault: FirstFault? = none,
}

fn Screen.show(edit self, news: News) {
  match news {
    :verdict(number, told) => {
      expect not @verdicts.has(number)
      @verdicts[number] = told
    }
    :hint(number, outcome) => {
      expect not @hints.has(number)
      @hints[number] = outcome
    }
    :working(number, found) => {
      expect @asked.has(number) and @verdicts.has(number)
      expect @verdicts.all((other, told) => @hints.has(other) == (told is :wrong))
      expect found is none or @hints.get(number) == :nothing_found
      @asked.swap_remove(number)
      @workings[number] = found
    }
    :first_fault(fault) => {
      expect @fault is none
      @fault = fault
    }
  }
}

fn Screen.forget(edit self, first: Int, last: Int) {
  @verdicts.retain((number, _) => not first <= number <= last)
  @hints.retain((number, _) => not first <= number <= last)
  @workings.retain((number, _) => not first <= number <= last)
  @asked.retain(number => not first <= number <= last)
  @fault = none
}

// The mark that an app could work out for itself, from the verdicts that it has been sent.
fn Screen.mark(self, number: Int, text: Str) -> Mark {
  var mark: Mark = if text is "x = 4" | "x = 16" | "y = 4" { :solved } else { :unfinished }
  for above in 1..=number {
    told = @verdicts.get(above) else return :undecided
    match told {
      :start | :right => {}
      :timeout => if mark != :wrong { mark = :undecided }
      :unchecked(:above_unread) if @verdicts.get(above - 1) == :timeout => {}
      else => mark = :wrong
    }
  }

  mark
}

test "after any edits, an app shows what it would if the lines had been written once" (
  events: List<Event>,
) with Clock = TickingClock {} {
  var lines: List<Str> = ["x = 4", "2x = 8"], screen = Screen {}
  var sheet = sheet_of(lines)
  for event in events {
    match event {
      :write(number, sample) => {
        sheet.write(number, samples[sample]) catch :no_such_line { continue }
        if number > lines.size {
          lines.push(samples[sample])
        } else {
          lines[number - 1] = samples[sample]
        }

        screen.forget(number, number + 1)
      }
      :erase(number) => {
        sheet.erase(number) catch :no_such_line { continue }
        lines.truncate(number - 1)
        screen.forget(number, Int.max_value())
      }
      :explain(number) => {
        sheet.explain(number) catch :no_such_line { continue }
        screen.asked.add(number)
      }
      :turn => if sheet.take_turn(5ms) is some(news) { screen.show(news) }
    }

    for at, line in lines { expect sheet.mark(at + 1) == screen.mark(at + 1, line) }
  }

  for news in finish(edit sheet, 5ms) { screen.show(news) }
  for at, line in lines { expect sheet.mark(at + 1) == screen.mark(at + 1, line) }

  var fresh = sheet_of(lines), expected = Screen {}
  for number, _ in screen.workings {
    fresh.explain(number)
    expected.asked.add(number)
  }

  for news in finish(edit fresh, 5ms) { expected.show(news) }
  if lines.is_empty() { expected.fault = :no_fault }
  expect screen == expected
  expect screen.verdicts.size == lines.size
}
