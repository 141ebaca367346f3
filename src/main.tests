// These tests run the real main on a simulated network and clock, where work takes no time.
import server/scenarios { checkpoint, send_sigterm, wait, write_bytes }

fn with_server(scenario: fn()) {
  scenarios.run(main, settings: ["--listen", "127.0.0.1:8090"], scenario)
}

// Sends a line on the named connection, and returns the lines that come back.
fn send(connection: Str, line: Str) -> List<Text> { send_part(connection, "{line}\n") }

fn send_part(connection: Str, text: Str) -> List<Text> {
  write_bytes(connection, text, 1s).bytes().utf8_lossy().lines().map(line => "{line}")
}

// Returns just the answer to a command.
fn answer(line: Str) -> Text { send("app", line)[0] }

test "lines are added in order, rewritten and erased" with scenarios {
  with_server(() => {
    expect answer("line ann 2 x = 4") == "refused ann 2 no_such_line"
    expect answer("line ann 0 x = 4") == "refused ann 0 no_such_line"
    expect answer("line ann 1 2x = 8") == "ok ann 1"
    expect answer("line ann 2 x = 5") == "ok ann 2"
    expect answer("line ann 2 x = 4") == "ok ann 2"
    expect answer("erase ann 2") == "ok ann 2"
    expect answer("erase ann 2") == "refused ann 2 no_such_line"
    expect answer("erase bob 1") == "refused bob 1 no_such_line"
  })
}

test "a bad command or a quiet hour loses nobody's work" with scenarios {
  with_server(() => {
    expect answer("line ann 1 2x = 8") == "ok ann 1"
    expect answer("hello").starts_with("bad ")
    wait(1h)
    expect answer("line ann 2 x = 4") == "ok ann 2"
  })
}

test "another connection is another classroom" with scenarios {
  with_server(() => {
    expect answer("line ann 1 2x = 8") == "ok ann 1"
    expect send("other", "erase ann 1") == ["refused ann 1 no_such_line"]
  })
}

test "a shutdown says goodbye" with scenarios {
  with_server(() => {
    expect answer("line ann 1 2x = 8") == "ok ann 1"
    since = checkpoint()
    send_sigterm()
    expect send_part("app", "") == ["bye shutdown"]
    expect since.exit_codes() == [0]
  })
}
