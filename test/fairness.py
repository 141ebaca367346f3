#!/usr/bin/env python3
"""Checks in real time that enormous work on the built server holds up nobody else."""
import threading
import time

from harness import (
    ENORMOUS, HOGS, LONGEST_NUMBERS, MANY_TERMS,
    App, replies_to_step, server, short_lines_are_prompt,
)

# Lines whose searches have brackets to measure: one long one, many in a row, many in one term, and
# many inside each other.
BRACKETS = {
    "one bracket": "-2(x" + "+1" * 49_995 + ")/3=1",
    "many brackets": "-2(x+1)/1" * 11_110 + "=1",
    "a product of brackets": "x" + "(1+0)" * 19_999 + "=1",
    "nested brackets": "-2(1+" * 200 + "x" + "+1" * 49_198 + ")/3" * 200 + "=1",
}


def enormous_lines_hold_nobody_up():
    app = App()
    for hog in HOGS:
        app.write(hog, 1, ENORMOUS)
    replies = app.read_through("ok hog28")

    replies += short_lines_are_prompt(app, "29 enormous lines", usual_wait=0.2)
    assert not any(reply.startswith("start hog") for reply in replies)

    app.write("hog0", 1, "x =")
    assert app.read_through("first_fault hog0")[-1] == "first_fault hog0 1"


def enormous_searches_hold_nobody_up(load, above, line, usual_wait):
    app = App()
    app.write_step(HOGS, above, line)
    replies = app.read_through("wrong hog", len(HOGS))

    replies += short_lines_are_prompt(app, load, usual_wait)
    app.write("bob", 1, "2x + 3 = 11")
    app.write("bob", 2, "2x = 14")
    replies += app.read_through("hint bob 2 kept_sign 4-6 ")

    # All 29 searches went on throughout.
    assert not any(reply.startswith(("hint hog", "no_hint hog")) for reply in replies)


def an_enormous_paste_holds_nobody_up():
    app = App()
    for number, line in enumerate(LONGEST_NUMBERS * 2, 1):
        app.write("hog", number, line)
    app.read_through("wrong hog 4")

    started = time.monotonic()
    app.write("hog", 5, MANY_TERMS * 300)
    app.write("ann", 1, "x = 1")
    assert "refused hog 5 line_too_long" in app.read_through("start ann 1")
    taken = time.monotonic() - started
    assert taken < 2, f"ann waited {taken:.2f} s"


# What a student's line may have to queue behind, on the classroom's one connection.
BACKLOGS = {
    "a line that's too long": f"line bob 1 {MANY_TERMS * 200}\n",
    "the longest lines": f"line bob 1 x=1{' ' * 99_997}\n" * 200,
    "rewrites": "".join(f"line bob 1 x = {n}\n" for n in range(4_000)),
    "erasures": "line bob 1 x = 1\nerase bob 1\n" * 2_000,
    "refused commands": "erase nobody 1\n" * 4_000,
    "bad commands": "hello\n" * 4_000,
}


def wait_behind(app, backlog):
    """Returns how long it took for a line that was sent just after the backlog to be accepted."""
    started = time.monotonic()
    sender = threading.Thread(target=app.send, args=[f"{backlog}line ann 1 x = 1\n"], daemon=True)
    sender.start()
    app.read_through("ok ann 1")
    sender.join()
    return time.monotonic() - started


def commands_are_read_promptly_beside(load, above, line):
    """Reading should take about twice as long as in a quiet classroom, whatever is being read."""
    app = App()
    quiet = {name: wait_behind(app, backlog) for name, backlog in BACKLOGS.items()}
    app.write_step(HOGS, above, line)
    app.read_through("wrong hog", len(HOGS))

    late = []
    for name, backlog in BACKLOGS.items():
        # The better of two counts, since a shared machine can stall.
        wait = min(wait_behind(app, backlog) for _ in range(2))
        if wait > 5 * quiet[name] + 0.5:
            late.append(f"{name}: {wait:.2f} s, against {quiet[name]:.2f} s when quiet")
    assert not late, "\n".join([f"beside {load}, behind", *late])


def a_flood_of_commands_stops_no_check():
    lines = [("ann", 1, MANY_TERMS)] + [("nobody", 2, "x = 1")] * 100_000
    assert App().exchange(lines).index("start ann 1") < 90_000


def a_new_classroom_waits_for_no_other():
    """A listener can hold a newcomer behind a busy one, once it has seen a few that were busy."""
    for _ in range(3):
        replies_to_step("x" + "+1" * 400 + "=1", "x = 17")
    busy = App()
    busy.send(f"line hog 1 x{'+1' * 3_000}=1\nline hog 2 x = 17\n")
    busy.read_through("ok hog 2")

    started = time.monotonic()
    assert "start ann 1" in App().exchange([("ann", 1, "x = 1")])
    taken = time.monotonic() - started
    assert taken < 2, f"the new classroom waited {taken:.2f} s"


def a_classroom_that_has_stopped_sending_still_gives_way(process):
    app = App()
    app.write("hog", 1, MANY_TERMS)
    app.write("hog", 2, "x = 17")
    app.send("erase hog 1")  # This is dropped, and mustn't hold back the replies.
    app.stop_sending()
    app.read_through("first_fault hog 2")

    started = time.monotonic()
    assert "start ann 1" in App().exchange([("ann", 1, "x = 1")])
    assert time.monotonic() - started < 2

    started = time.monotonic()
    process.terminate()
    assert app.read_to_end() == ["bye shutdown"]
    assert time.monotonic() - started < 2
    assert process.wait(10) == 0


with server("60s"):
    enormous_lines_hold_nobody_up()  # The server is still busy with these when it's stopped.
with server("60s"):
    enormous_searches_hold_nobody_up("29 searches of many terms", MANY_TERMS, "x = 17", 0.2)
with server("60s"):
    enormous_searches_hold_nobody_up("29 searches of the longest numbers", *LONGEST_NUMBERS, 1.5)
for name, brackets in BRACKETS.items():
    with server("60s"):
        enormous_searches_hold_nobody_up(f"29 searches of {name}", brackets, "x = 17", 0.2)
with server("60s"):
    a_flood_of_commands_stops_no_check()
    commands_are_read_promptly_beside("29 searches of many terms", MANY_TERMS, "x = 17")
with server("60s"):
    commands_are_read_promptly_beside("29 searches of the longest numbers", *LONGEST_NUMBERS)
with server("60s"):
    an_enormous_paste_holds_nobody_up()
with server("60s"):
    a_new_classroom_waits_for_no_other()
with server("60s") as running:
    a_classroom_that_has_stopped_sending_still_gives_way(running)
