// How much memory a student's unfinished work can hold.
import tasks
import ../worksheet {
  Worksheet, count_hints_due, count_verdicts_due, count_workings_due, finish, sheet_of, verdicts,
}

// A classroom that passes its 512 MiB is closed, so each of its 64 students may count on 8.
const students_share = tasks.Limits { memory: 8 << 20 }

test "rewriting deep lines from the bottom up stays within a student's share of memory" {
  deep = "{"(".repeat(200)}x{"+1".repeat(1_000)}{")".repeat(200)} = 1"
  tasks.isolated(limits: students_share, () => {
    var sheet = sheet_of(List.filled(200, "x = 1"))
    _ = finish(edit sheet)
    for number in reverse 1..=200 {
      sheet.write(number, deep)
      _ = sheet.take_turn(2s)
    }

    expect verdicts(edit sheet).size == 200
  })
}

test "searches that are left waiting in brackets keep a classroom within its place's 200 MiB" {
  tasks.isolated(limits: tasks.Limits { memory: (200 << 20) / 64 }, () => {
    var sheet = sheet_of(List.filled(200, "x = 1"))
    _ = finish(edit sheet)
    for number in reverse 1..=200 {
      sheet.write(number, "-2(x+{number}{"+1".repeat(1_240)})/3 = 1")
      for _ in 0..12 { _ = sheet.take_turn(2s) }
    }

    expect count_hints_due(sheet) == 199
  })
}

test "asking for every line's working keeps a classroom within its place's 200 MiB" {
  tasks.isolated(limits: tasks.Limits { memory: (200 << 20) / 64 }, () => {
    var sheet = Worksheet()
    for number in 1..=200 {
      sheet.write(number, "-2(x+{number}{"+1".repeat(1_240)})/3 = 1")
    }

    while count_verdicts_due(sheet) > 0 { _ = sheet.take_turn(2s) }
    _ = finish(edit sheet, 0s)
    for number in reverse 1..=200 {
      sheet.explain(number)
      for _ in 0..12 { _ = sheet.take_turn(2s) }
    }

    expect count_workings_due(sheet) == 200
  })
}
