expect parse_command("line ann 2 x = 4")
  == Command { student: "ann", number: 2, action: :write("x = 4") }

expect parse_command("line zoë 1") == Command { student: "zoë", number: 1, action: :write("") }
expect parse_command("erase ann 3") == Command { student: "ann", number: 3, action: :erase }
expect parse_command("explain ann 2") == Command { student: "ann", number: 2, action: :explain }
expect parse_command("mark ann 2") == Command { student: "ann", number: 2, action: :mark }

test "anything else isn't a command" {
  line = each(
    "",
    "line",
    "line ann",
    "line ann two x=1",
    "line  1 x=1",
    "erase ann 1 x",
    "explain ann",
    "explain ann 1 x",
    "mark ann",
    "mark ann 1 x",
    "solve ann 1 x=1",
    "line ann 99999999999999999999 x=1",
  )
  expect parse_command(line) is none
}

test "a name can't break up a reply" {
  name = each("a\rb", "a\tb", "a\u{2028}b")
  expect parse_command("erase {name} 1") is none
}

test "a name has at most 64 bytes" {
  expect parse_command("erase {"a".repeat(64)} 1") is not none
  expect parse_command("erase {"a".repeat(65)} 1") is none
}

test "outside an equation, an en dash isn't a minus and a no-break space isn't a space" {
  expect parse_command("erase a\u{2013}b 1")?.student == "a\u{2013}b"
  line = each("erase ann \u{2013}1", "erase\u{a0}ann 1", "erase a\u{a0}b 1", "line ann 1\u{a0}x=1")
  expect parse_command(line) is none
}
