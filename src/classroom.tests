import ./helpers { long_line }
import ./hints { Hint }

test "a full classroom has room again when a student leaves" {
  var room = Classroom()
  for i in 0..64 { room.write("s{i}", 1, "x = 1") }
  expect room.write("late", 1, "x = 1") fails :classroom_full
  room.erase("s7", 1)
  room.write("late", 1, "x = 1")
}

test "a student's quotas are their own" {
  var room = Classroom()
  longest = "1".repeat(100_000)
  expect room.write("ann", 1, "{longest}1") fails :line_too_long
  for number in 1..=5 { room.write("ann", number, longest) }
  expect room.write("ann", 6, "1") fails :worksheet_full
  room.write("ann", 5, longest)

  for number in 1..=200 { room.write("bob", number, "x = 1") }
  expect room.write("bob", 201, "x = 1") fails :worksheet_full
}

test "a short line is checked within one round of 29 enormous ones" {
  var room = Classroom()
  for i in 0..29 { room.write("s{i}", 1, long_line(20_000, 1)) }
  room.write("ann", 1, "2x = 8")
  for _ in 0..29 { expect room.take_turn(2s) is none }
  expect room.take_turn(2s) == Notice { student: "ann", news: :verdict(1, :start) }
}

test "a student who keeps rewriting gets no extra turns" {
  var room = Classroom()
  room.write("bob", 1, "x = 1")
  room.write("ann", 1, "x = 1")
  expect room.take_turn(2s)?.student == "bob"
  room.write("bob", 1, "x = 2")
  expect room.take_turn(2s)?.student == "ann"
}

test "a student hears something in every round while 29 enormous lines are searched for hints" {
  var room = Classroom()
  for i in 0..29 {
    room.write("s{i}", 1, long_line(2_000, 1))
    room.write("s{i}", 2, "x = 2")
  }

  // The first fault is the last thing that's told before the search begins.
  var searching = 0
  while searching < 29 {
    if room.take_turn(2s)?.news == :first_fault(:at(2)) { searching += 1 }
  }

  room.write("ann", 1, "x + 3 = 5")
  room.write("ann", 2, "x = 8")
  expected: List<News> = [
    :verdict(1, :start),
    :verdict(2, :wrong),
    :first_fault(:at(2)),
    :hint(2, :found(Hint { slip: :kept_sign, first_column: 3, last_column: 5 })),
  ]
  for news in expected {
    for _ in 0..29 { expect room.take_turn(2s) is none }
    expect room.take_turn(2s) == Notice { student: "ann", news }
  }

  // After a round in which she asks for nothing, she's at the front.
  for _ in 0..29 { expect room.take_turn(2s) is none }
  room.write("ann", 2, "x = 2")
  expect room.take_turn(2s) == Notice { student: "ann", news: :verdict(2, :right) }
  expect room.students.all(student => student.sheet.has_work())
}

test "a student who leaves and comes back gets no extra turns" {
  var room = Classroom()
  for name in ["bob", "ann", "cy"] { room.write(name, 1, "x = 1") }
  for next in ["bob", "ann", "cy", "ann"] {
    expect room.take_turn(2s)?.student == next
    room.erase("bob", 1)
    room.write("bob", 1, "x = 1")
  }
}

test "asking for a working adds no student" {
  var room = Classroom()
  expect room.explain("ann", 1) fails :no_such_line
  expect room.students.is_empty()
}

test "asking for a mark adds no student" {
  var room = Classroom()
  for i in 0..63 { room.write("s{i}", 1, "x = 1") }
  expect room.mark("cy", 1) fails :no_such_line
  room.write("late", 1, "x = 1")
}

test "a student who asks for many workings gets no extra turns" {
  var room = Classroom()
  for number in 1..=50 { room.write("bob", number, "x = {number}") }
  while room.has_work() { _ = room.take_turn(2s) }

  for number in 1..=50 {
    for asked in 1..=50 { room.explain("bob", asked) }
    room.write("ann", 1, "x = {number}")
    for news in [News.verdict(1, :start), News.first_fault(:no_fault)] {
      expect room.take_turn(2s)?.student != "ann"
      expect room.take_turn(2s) == Notice { student: "ann", news }
    }
  }
}
