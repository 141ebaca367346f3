// These tests run the real main on a simulated network and clock, where work takes no time.
import tasks
import server/scenarios { checkpoint, send_sigterm, wait, write_bytes }
import ./helpers { long_line }
import ./protocol
import ./slips { Slip }

fn with_server(time_limit: Str = "2s", scenario: fn()) {
  scenarios.run(
    main,
    settings: ["--listen", "127.0.0.1:8090", "--time-limit", time_limit],
    scenario,
  )
}

// Sends a line on the named connection, and returns the lines that come back.
fn send(connection: Str, line: Str) -> List<Text> { send_part(connection, "{line}\n") }

fn send_part(connection: Str, text: Str) -> List<Text> {
  write_bytes(connection, text, 1s).bytes().utf8_lossy().lines().map(line => "{line}")
}

// Returns just the answer to a command.
fn answer(line: Str) -> Text { send("app", line)[0] }

// Writes ann's lines from line 1, and waits for the results of each. Returns those of the last.
fn write_anns(lines: [Str]) -> List<Text> {
  var replies = List<Text>()
  for at, line in lines { replies = send("app", "line ann {at + 1} {line}") }
  replies
}

test "lines are added in order, rewritten and erased" with scenarios {
  with_server(() => {
    expect answer("line ann 2 x = 4") == "refused ann 2 no_such_line"
    expect answer("line ann 0 x = 4") == "refused ann 0 no_such_line"
    expect answer("line ann 1 2x = 8") == "ok ann 1"
    expect answer("line ann 2 x = 5") == "ok ann 2"
    expect answer("line ann 2 x = 4") == "ok ann 2"
    expect answer("erase ann 2") == "ok ann 2"
    expect answer("erase ann 2") == "refused ann 2 no_such_line"
    expect answer("erase bob 1") == "refused bob 1 no_such_line"
  })
}

test "a line that breaks several limits is refused for the first of them" with scenarios {
  with_server(() => {
    _ = write_anns(List.filled(200, "x = 1"))
    for i in 0..63 { expect answer("line s{i} 1 x = 1") == "ok s{i} 1" }

    too_long = "x ={" ".repeat(99_997)}1"
    expect answer("line zed 2 x = 1") == "refused zed 2 classroom_full"
    expect answer("line ann 201 x = 1") == "refused ann 201 worksheet_full"
    expect answer("line ann 201 {too_long}") == "refused ann 201 line_too_long"
    expect answer("line ann 202 {too_long}") == "refused ann 202 no_such_line"
  })
}

test "a bad command or a quiet hour loses nobody's work" with scenarios {
  with_server(() => {
    expect answer("line ann 1 2x = 8") == "ok ann 1"
    expect answer("hello").starts_with("bad ")
    wait(1h)
    expect answer("line ann 2 x = 4") == "ok ann 2"
  })
}

test "another connection is another classroom" with scenarios {
  with_server(() => {
    expect answer("line ann 1 2x = 8") == "ok ann 1"
    expect send("other", "erase ann 1") == ["refused ann 1 no_such_line"]
  })
}

test "a shutdown says goodbye" with scenarios {
  with_server(() => {
    expect answer("line ann 1 2x = 8") == "ok ann 1"
    since = checkpoint()
    send_sigterm()
    expect send_part("app", "") == ["bye shutdown"]
    expect since.exit_codes() == [0]
  })
}

test "each line gets a verdict" with scenarios {
  with_server(() => {
    expect send("app", "line ann 1 2x + 3 = 11\r")[1] == "start ann 1"
    expect send("app", "line ann 2 2x = 8")[1] == "right ann 2"
    expect send("app", "line ann 3 x = 5")[1] == "wrong ann 3"
    expect send("app", "line ann 4 x = 5/0")
      == ["ok ann 4", "first_fault ann 3", "unreadable ann 4 7 this divides by zero"]
    expect send("app", "line ann 5 x = 5")
      == ["ok ann 5", "first_fault ann 3", "unchecked ann 5 the line above couldn't be read"]
  })
}

test "a line that isn't linear can be the first fault, even if it's true" with scenarios {
  with_server(() => {
    _ = send("app", "line ann 1 3x = 6")
    expect send("app", "line ann 2 3 = 6/x")
      == ["ok ann 2", "unreadable ann 2 7 this isn't linear", "first_fault ann 2"]
  })
}

test "a true line that can't be read is the first fault, and makes work wrong" with scenarios {
  (line, problem) = each(
    ("x = 1,5", "6 this symbol isn't understood"),
    ("x = 3/2 = 1.5", "9 there is more than one equals sign"),
    ("x*x - x*x + 2x = 3", "3 this isn't linear"),
  )
  with_server(() => {
    expect write_anns(["2x = 3", line])
      == ["ok ann 2", "unreadable ann 2 {problem}", "first_fault ann 2"]
    expect answer("mark ann 2") == "marked ann 2 wrong"
  })
}

test "a capital letter is a different unknown" with scenarios {
  with_server(() => {
    expect write_anns(["2x = 8", "X = 4"]) == [
      "ok ann 2",
      "unchecked ann 2 the line above has a different unknown",
      "first_fault ann unknown 2",
    ]
    expect answer("mark ann 2") == "marked ann 2 wrong"
  })
}

test "any unknown may follow a line that has none" with scenarios {
  with_server(() => {
    expect send("app", "line ann 1 x + 1 = 1 + x").has("start ann 1")
    expect send("app", "line ann 2 0 = 0").has("right ann 2")
    expect send("app", "line ann 3 y = y").has("right ann 3")
    expect answer("mark ann 2") == "marked ann 2 solved"
    expect answer("mark ann 3") == "marked ann 3 unfinished"
  })
}

test "a check that runs out of time says so" with scenarios {
  // With no time at all, a check gets just its first turn.
  with_server("0s", () => {
    _ = send("app", "line ann 1 x = 1")
    expect send("app", "line ann 2 {long_line(2_000, 2)}")
      == ["ok ann 2", "timeout ann 2", "first_fault ann unknown 2"]
  })
}

test "a short line overtakes an enormous one" with scenarios {
  with_server(() => {
    replies = send("app", "line bob 1 {long_line(5_000, 2)}\nline ann 1 x = 1")
    expect replies.filter(reply => reply.starts_with("start")) == ["start ann 1", "start bob 1"]
  })
}

test "a rewrite is read while the old check is under way" with scenarios {
  with_server(() => {
    _ = send("app", "line ann 1 x = 1")
    replies = send("app", "line ann 2 {long_line(5_000, 2)}\nline ann 2 2x = 2")
    expect replies == ["ok ann 2", "ok ann 2", "right ann 2", "first_fault ann none"]
  })
}

test "checks carry on while a line has only partly arrived" with scenarios {
  with_server(() => {
    expect send_part("app", "line bob 1 {long_line(5_000, 2)}\nline ann 1 x =").has("start bob 1")
    expect send("app", " 1").has("start ann 1")
  })
}

test "a line that's too long is refused, and none of it is taken for a command" with scenarios {
  with_server(() => {
    expect send_part("app", "line bob 1 x = 1{" ".repeat(250_000)}")
      == ["refused bob 1 line_too_long"]
    expect send("app", "line eve 1 x = 1") == []
    expect answer("line ann 1 x = 1") == "ok ann 1"
  })
}

test "a classroom that's silent for two hours is closed" with scenarios {
  with_server(() => {
    _ = send("app", "line ann 1 x = 1")
    wait(2h)
    expect send_part("app", "") == ["bye idle"]
  })
}

test "three classrooms of thirty work at once, and each student gets their own verdict"
    with scenarios {
  with_server(() => {
    replies = simulate(only: [], () => tasks.map_index(3, room => {
      commands = List.filled_by(30, i => "line s{i} 1 x = {i % 3}\nline s{i} 2 x = {room}")
      send("room-{room}", commands.join("\n"))
    }))

    for room in 0..3 {
      for i in 0..30 {
        expect replies[room].has("right s{i} 2") == (i % 3 == room)
        expect replies[room].has("wrong s{i} 2") == (i % 3 != room)
      }
    }
  })
}

test "the first fault moves as lines are mended and erased" with scenarios {
  with_server(() => {
    expect send("app", "line ann 1 x + 1 = 5").has("first_fault ann none")
    expect send("app", "line ann 2 x = 9").has("first_fault ann 2")
    expect send("app", "line ann 3 2x = 18").has("first_fault ann 2")
    expect send("app", "line ann 2 x = 4").has("first_fault ann 3")
    expect send("app", "erase ann 3") == ["ok ann 3", "first_fault ann none"]
    expect send("app", "erase ann 1") == ["ok ann 1"]
  })
}

test "a wrong line gets a hint if a slip explains it" with scenarios {
  with_server(() => {
    _ = send("app", "line ann 1 2x + 3 = 11")
    expect send("app", "line ann 2 2x = 14") == [
      "ok ann 2",
      "wrong ann 2",
      "first_fault ann 2",
      "hint ann 2 kept_sign 4-6 Did you move this term across without changing its sign?",
    ]
    expect send("app", "line ann 2 2x = 9")
      == ["ok ann 2", "wrong ann 2", "first_fault ann 2", "no_hint ann 2"]
  })
}

test "a minus is lost in dividing only if the coefficient that's cleared has it" with scenarios {
  question = Slip.lost_minus_dividing.question
  (above, line, reply) = each(
    ("-x/3 + 1 = 5", "x - 3 = 15", "hint ann 2 lost_minus_dividing 1-4 {question}"),
    ("-x/3 + 1 = 5", "-x + 3 = -15", "no_hint ann 2"),
    ("2x/-3 + 1 = 5", "2x - 3 = 15", "hint ann 2 lost_minus_dividing 1-5 {question}"),
  )
  with_server(() => { expect write_anns([above, line]).last() == reply })
}

test "a command that stalls for a minute closes the connection" with scenarios {
  with_server(() => {
    expect send_part("app", "line ann 1 x =") == []
    wait(60s)
    expect send_part("app", "") == ["bye idle"]
  })
}

test "a stall in a command that was refused as too long closes nothing" with scenarios {
  with_server(() => {
    _ = write_anns(["2x = 8"])
    expect send_part("app", "line bob 1 {"7".repeat(250_000)}") == ["refused bob 1 line_too_long"]
    wait(90s)
    expect send("app", "\nline ann 2 x = 4") == ["ok ann 2", "right ann 2", "first_fault ann none"]
  })
}

test "the longest name can write the longest line, even if it arrives in parts" with scenarios {
  with_server(() => {
    name = "n".repeat(64)
    command = "line {name} 1 x ={" ".repeat(99_996)}1"
    expect send_part("app", "{command}\r") == []
    expect send("app", "") == ["ok {name} 1", "start {name} 1", "first_fault {name} none"]
    expect send("app", "{command}1") == ["refused {name} 1 line_too_long"]
  })
}

test "bytes that aren't UTF-8 make a line unreadable, and a name bad" with scenarios {
  with_server(() => {
    commands = concat(["erase a", [0xff], " 1\nline ann 1 −x = 1", [0xe2, 0x88], "\n"])
    expect write_bytes("app", commands, 1s).bytes().utf8_lossy().lines() == [
      protocol.bad_command,
      "ok ann 1",
      "unreadable ann 1 7 this symbol isn't understood",
      "first_fault ann 1",
    ]
  })
}

const kept_the_threes_sign = "working ann 2 slip_first 2x=14 kept_sign 4-6 Did you move this term across without changing its sign?"

test "a wrong line with no hint gets its working, each time it's asked for" with scenarios {
  line = each("x = 7", "7 = x")
  with_server(() => {
    _ = send("app", "line ann 1 2x + 3 = 11")
    expect send("app", "line ann 2 {line}")
      == ["ok ann 2", "wrong ann 2", "first_fault ann 2", "no_hint ann 2"]
    for _ in 0..2 {
      expect send("app", "explain ann 2") == ["ok ann 2", kept_the_threes_sign]
    }
  })
}

test "a working comes after the line's verdict and its no_hint" with scenarios {
  with_server(() => {
    replies = send("app", "line ann 1 2x + 3 = 11\nline ann 2 x = 16\nexplain ann 2")
    expect replies.last_items(2) == [
      "no_hint ann 2",
      "working ann 2 slip_second 2x=8 wrong_inverse 1-2 {Slip.wrong_inverse.question}",
    ]
  })
}

test "a working may skip a line whose x term is -x" with scenarios {
  (line, working) = each(
    ("x = 1/4", "slip_second -x=-4 divided_backwards 1-2 {Slip.divided_backwards.question}"),
    ("x = -3", "slip_first -x=3 dropped_term 1-1 {Slip.dropped_term.question}"),
  )
  with_server(() => {
    expect write_anns(["7 - x = 3", line]).last() == "no_hint ann 2"
    expect send("app", "explain ann 2") == ["ok ann 2", "working ann 2 {working}"]
  })
}

test "any other line gets no working" with scenarios {
  with_server(() => {
    _ = send("app", "line ann 1 2x + 3 = 11")
    for line in ["2x = 9", "2x = 14", "x = 4", "x =", "y = 7"] {
      _ = send("app", "line ann 2 {line}")
      expect send("app", "explain ann 2") == ["ok ann 2", "no_working ann 2"]
    }

    expect send("app", "explain ann 1") == ["ok ann 1", "no_working ann 1"]
  })
}

test "a line that isn't there can't be explained" with scenarios {
  with_server(() => {
    _ = send("app", "line ann 1 2x + 3 = 11\nline ann 2 x = 7")
    for subject in ["ann 0", "ann 3", "bob 1"] {
      expect send("app", "explain {subject}") == ["refused {subject} no_such_line"]
    }

    expect answer("explain").contains("explain STUDENT NUMBER")
  })
}

test "a waiting request is canceled by an edit to its step, and by nothing else" with scenarios {
  (command, count) = each(
    ("line ann 1 2x + 3 = 11", 0),
    ("line ann 2 x = 7", 0),
    ("erase ann 2", 0),
    ("line ann 3 7 = x", 1),
    ("explain ann 2", 1),
    ("erase ann 3", 1),
  )
  with_server(() => {
    _ = send("app", "line ann 1 2x + 3 = 11\nline ann 2 x = 7")
    told = send("app", "explain ann 2\n{command}").filter(reply => reply.contains("working"))
    expect told.size == count and told.all(reply => reply == kept_the_threes_sign)
  })
}

test "thirty students in each of two classrooms ask at once, and get their own workings"
    with scenarios {
  with_server(() => {
    replies = simulate(only: [], () => tasks.map_index(2, room => {
      commands = List.filled_by(30, i => {
        "line s{i} 1 2x + 4 = {2 * i + 100 * room + 40}\nline s{i} 2 x = {i + 50 * room + 22}\nexplain s{i} 2"
      })

      send("room-{room}", commands.join("\n"))
    }))

    for room in 0..2 {
      for i in 0..30 {
        working = "working s{i} 2 slip_first 2x={2 * i + 100 * room + 44} kept_sign 4-6 "
        expect replies[room].count(reply => reply.starts_with(working)) == 1
      }
    }
  })
}

fn write_anns_solution() { _ = write_anns(["2x + 3 = 11", "2x = 8", "x = 4"]) }

test "a mark is the only reply, each time it's asked for" with scenarios {
  with_server(() => {
    write_anns_solution()
    for _ in 0..2 { expect send("app", "mark ann 3") == ["marked ann 3 solved"] }
    expect send("app", "mark ann 2") == ["marked ann 2 unfinished"]
    expect send("app", "mark ann 1") == ["marked ann 1 unfinished"]
  })
}

test "a line that isn't there can't be marked" with scenarios {
  with_server(() => {
    write_anns_solution()
    for subject in ["ann 0", "ann 4", "ann -9223372036854775808", "cy 1"] {
      expect send("app", "mark {subject}") == ["refused {subject} no_such_line"]
    }

    _ = send("app", "erase ann 3")
    expect send("app", "mark ann 3") == ["refused ann 3 no_such_line"]
    for command in ["mark ann", "mark ann 1 x"] {
      expect send("app", command) == [protocol.bad_command]
    }

    expect answer("mark").contains("mark STUDENT NUMBER")
  })
}

test "a mark is sent in its order among the commands, without waiting for a verdict"
    with scenarios {
  with_server(() => {
    write_anns_solution()
    expect send("app", "line ann 2 {long_line(5_000, 4)}\nmark ann 2\nmark ann 3\nmark ann 1") == [
      "ok ann 2",
      "marked ann 2 undecided",
      "marked ann 3 undecided",
      "marked ann 1 unfinished",
      "right ann 2",
      "right ann 3",
      "first_fault ann none",
    ]
    expect send("app", "mark ann 3") == ["marked ann 3 solved"]
  })
}

test "work whose check ran out of time isn't marked wrong" with scenarios {
  with_server("0s", () => {
    expect send("app", "line ann 1 {long_line(2_000, 4)}\nline ann 2 x = 4").has("timeout ann 1")
    expect send("app", "mark ann 1\nmark ann 2")
      == ["marked ann 1 undecided", "marked ann 2 undecided"]
  })
}

test "a mark between any two turns causes, cancels and reorders no other result" with scenarios {
  work = "line bob 1 {long_line(2_000, 1)}\nline ann 1 2x + 3 = 11\nline ann 2 x = 7\nexplain ann 2"
  with_server(() => {
    unmarked = send("app", work)
    marked = send("other", work + "\nmark ann 2\nmark bob 1".repeat(20))
    expect unmarked.has(kept_the_threes_sign) and marked.has("marked bob 1 undecided")
    expect marked.last() == "marked bob 1 unfinished"
    expect marked.filter(reply => not reply.starts_with("marked ")) == unmarked
  })
}

test "thirty students in each of two classrooms hand in at once, and get their own marks"
    with scenarios {
  (endings, marks) = (["x = 4", "x + 0 = 4", "x = 5"], ["solved", "unfinished", "wrong"])
  with_server(() => {
    replies = simulate(only: [], () => tasks.map_index(2, room => {
      work = List.filled_by(30, i => "line s{i} 1 2x = 8\nline s{i} 2 {endings[(i + room) % 3]}")
      _ = send("room-{room}", work.join("\n"))
      send("room-{room}", List.filled_by(30, i => "mark s{i} 2").join("\n"))
    }))

    for room in 0..2 {
      expect replies[room] == List.filled_by(30, i => "marked s{i} 2 {marks[(i + room) % 3]}")
    }
  })
}

test "an answer with a pasted dash or space is right, and is marked solved" with scenarios {
  (above, line) = each(("2x = -8", "x = \u{2013}4"), ("2x = 8", "x\u{a0}=\u{a0}4\u{a0}"))
  with_server(() => {
    expect send("app", "line ann 1 {above}\nline ann 2 {line}").has("right ann 2")
    expect answer("mark ann 2") == "marked ann 2 solved"
  })
}

test "a pasted dash uses three of a line's bytes" with scenarios {
  with_server(() => {
    longest = "x ={"\u{2013}".repeat(33_332)}4"
    expect longest.size == 100_000
    expect write_anns([longest]).has("start ann 1")
    expect write_anns(["{longest} "]) == ["refused ann 1 line_too_long"]
    expect send("app", "line ann 2 x = 4").has("right ann 2")
  })
}

test "a pasted dash or space is one column" with scenarios {
  with_server(() => {
    expect send("app", "line ann 1 5 \u{2013} 2x = 1\nline ann 2 2x = -4").last()
      == "hint ann 2 lost_minus_moving 1-1 {Slip.lost_minus_moving.question}"
    for line in ["x = 1 1/2", "x\u{a0}=\u{a0}1\u{a0}1/2"] {
      expect send("app", "line bob 1 2x = 3\nline bob 2 {line}")
        .has("unreadable bob 2 7 an operator is missing before this number")
    }
  })
}
