#!/usr/bin/env python3
"""Tries the built server on what a simulation can't show: real time, real sockets and full size."""
import random
import threading
import time
from fractions import Fraction

from harness import (
    ENORMOUS, HOGS, LONGEST_NUMBERS, MANY_TERMS,
    App, replies_to_step, server, short_lines_are_prompt,
)

# Lines whose searches have brackets to measure: one long one, many in a row, many in one term, and
# many inside each other.
BRACKETS = {
    "one bracket": "-2(x" + "+1" * 49_995 + ")/3=1",
    "many brackets": "-2(x+1)/1" * 11_110 + "=1",
    "a product of brackets": "x" + "(1+0)" * 19_999 + "=1",
    "nested brackets": "-2(1+" * 200 + "x" + "+1" * 49_198 + ")/3" * 200 + "=1",
}


def random_side(rng, depth):
    """Returns an expression's text, and its values at x = 0 and x = 1."""
    digits = rng.choice(["1", "2", "3", "0.5", "1" + "0" * 30])
    number = Fraction(digits)
    if depth == 0:
        return rng.choice([("x", 0, 1), (digits, number, number), (f"-{digits}x", 0, -number)])
    a, a0, a1 = random_side(rng, depth - 1)
    b, b0, b1 = random_side(rng, rng.randrange(depth))
    return rng.choice([
        (f"{a} + {b}", a0 + b0, a1 + b1),
        (f"{a} - ({b})", a0 - b0, a1 - b1),
        (f"{digits}({a})", a0 * number, a1 * number),
        (f"({a})/{digits}", a0 / number, a1 / number),
    ])


def random_equation(rng):
    """Returns an equation's text and its solutions."""
    (left, l0, l1), (right, r0, r1) = (random_side(rng, rng.randrange(4)) for _ in range(2))
    gap0, gap1 = l0 - r0, l1 - r1
    if gap0 == gap1:
        return f"{left} = {right}", "all" if gap0 == 0 else "none"
    return f"{left} = {right}", Fraction(gap0) / (gap0 - gap1)


def verdicts_match_pythons_fractions():
    rng = random.Random(30)
    lines, expected = [], []
    for student in range(30):
        above = None
        for number in range(1, 201):
            text, solutions = random_equation(rng)
            verdict = "start" if number == 1 else "right" if solutions == above else "wrong"
            lines.append((student, number, text))
            expected.append(f"{verdict} {student} {number}")
            above = solutions
    verdicts = [r for r in App().exchange(lines) if r.startswith(("start", "right", "wrong"))]
    assert sorted(verdicts) == sorted(expected)
    assert sum(verdict.startswith("right") for verdict in verdicts) > 100


def a_full_classroom_is_served():
    lines = [(s, n, f"{str(n) * 49_999}x={str(n) * 49_999}") for s in range(64) for n in range(1, 6)]
    assert sum(reply.startswith("right") for reply in App().exchange(lines)) == 64 * 4


def expect_hints(above, cases):
    """Each case is a line to follow `above`, and how the last reply to it has to begin."""
    for line, expected in cases:
        replies = replies_to_step(above, line)
        assert replies[-1].startswith(expected), replies


def the_longest_lines_get_their_hints():
    n = "7" * 49_996
    above = f"{n}x + {n} = 1"
    assert len(above) == 100_000
    expect_hints(above, [
        (f"{n}x = 1 + {n}", "hint ann 2 kept_sign 49999-99996 "),
        (f"1 + {n} = {n}x", "hint ann 2 kept_sign 49999-99996 "),
        (f"x + 1 = {n}", "hint ann 2 wrong_inverse 1-49997 "),
    ])


def the_longest_brackets_get_their_hints():
    ones = "(1)" * 16_664
    above = f"-2{ones}(x+3){ones}/4 = 5"
    assert len(above) == 99_997
    expect_hints(above, [
        ("(-2x + 3)/4 = 5", "hint ann 2 partial_bracket 49997-49997 "),
        ("5 = -2x - 3/2", "hint ann 2 partial_bracket 49997-49997 "),
        ("-2x + 3/4 = 5", "no_hint ann 2"),
    ])


def the_longest_terms_get_their_hints():
    term = "\u2013(" * 199 + "\u00a0" * 20_000 + " 2x" + "*1" * 29_496 + "/3" + ")" * 199
    above = f"{term} + 1 = 5"
    assert len(above.encode()) == 100_000
    expect_hints(above, [
        ("2x/3 - 1 = 5", f"hint ann 2 lost_minus_dividing 1-{len(term)} "),
        ("x + 1 = -7.5", f"hint ann 2 scaled_one_term 1-{len(term)} "),
        ("3 - 2x = 5", f"hint ann 2 scaled_one_side 1-{len(term)} "),
    ])


def enormous_lines_hold_nobody_up():
    app = App()
    for hog in HOGS:
        app.write(hog, 1, ENORMOUS)
    replies = app.read_through("ok hog28")

    replies += short_lines_are_prompt(app, "29 enormous lines", usual_wait=0.2)
    assert not any(reply.startswith("start hog") for reply in replies)

    app.write("hog0", 1, "x =")
    assert app.read_through("first_fault hog0")[-1] == "first_fault hog0 1"


def enormous_searches_hold_nobody_up(load, above, line, usual_wait):
    app = App()
    app.write_step(HOGS, above, line)
    replies = app.read_through("wrong hog", len(HOGS))

    replies += short_lines_are_prompt(app, load, usual_wait)
    app.write("bob", 1, "2x + 3 = 11")
    app.write("bob", 2, "2x = 14")
    replies += app.read_through("hint bob 2 kept_sign 4-6 ")

    # All 29 searches went on throughout.
    assert not any(reply.startswith(("hint hog", "no_hint hog")) for reply in replies)


def an_enormous_paste_holds_nobody_up():
    app = App()
    for number, line in enumerate(LONGEST_NUMBERS * 2, 1):
        app.write("hog", number, line)
    app.read_through("wrong hog 4")

    started = time.monotonic()
    app.write("hog", 5, MANY_TERMS * 300)
    app.write("ann", 1, "x = 1")
    assert "refused hog 5 line_too_long" in app.read_through("start ann 1")
    taken = time.monotonic() - started
    assert taken < 2, f"ann waited {taken:.2f} s"


# What a student's line may have to queue behind, on the classroom's one connection.
BACKLOGS = {
    "a line that's too long": f"line bob 1 {MANY_TERMS * 200}\n",
    "the longest lines": f"line bob 1 x=1{' ' * 99_997}\n" * 200,
    "rewrites": "".join(f"line bob 1 x = {n}\n" for n in range(4_000)),
    "erasures": "line bob 1 x = 1\nerase bob 1\n" * 2_000,
    "refused commands": "erase nobody 1\n" * 4_000,
    "bad commands": "hello\n" * 4_000,
}


def wait_behind(app, backlog):
    """Returns how long it took for a line that was sent just after the backlog to be accepted."""
    started = time.monotonic()
    sender = threading.Thread(target=app.send, args=[f"{backlog}line ann 1 x = 1\n"], daemon=True)
    sender.start()
    app.read_through("ok ann 1")
    sender.join()
    return time.monotonic() - started


def commands_are_read_promptly_beside(load, above, line):
    """Reading should take about twice as long as in a quiet classroom, whatever is being read."""
    app = App()
    quiet = {name: wait_behind(app, backlog) for name, backlog in BACKLOGS.items()}
    app.write_step(HOGS, above, line)
    app.read_through("wrong hog", len(HOGS))

    late = []
    for name, backlog in BACKLOGS.items():
        # The better of two counts, since a shared machine can stall.
        wait = min(wait_behind(app, backlog) for _ in range(2))
        if wait > 5 * quiet[name] + 0.5:
            late.append(f"{name}: {wait:.2f} s, against {quiet[name]:.2f} s when quiet")
    assert not late, "\n".join([f"beside {load}, behind", *late])


def a_flood_of_commands_stops_no_check():
    lines = [("ann", 1, MANY_TERMS)] + [("nobody", 2, "x = 1")] * 100_000
    assert App().exchange(lines).index("start ann 1") < 90_000


def a_new_classroom_waits_for_no_other():
    """A listener can hold a newcomer behind a busy one, once it has seen a few that were busy."""
    for _ in range(3):
        replies_to_step("x" + "+1" * 400 + "=1", "x = 17")
    busy = App()
    busy.send(f"line hog 1 x{'+1' * 3_000}=1\nline hog 2 x = 17\n")
    busy.read_through("ok hog 2")

    started = time.monotonic()
    assert "start ann 1" in App().exchange([("ann", 1, "x = 1")])
    taken = time.monotonic() - started
    assert taken < 2, f"the new classroom waited {taken:.2f} s"


def a_classroom_that_has_stopped_sending_still_gives_way(process):
    app = App()
    app.write("hog", 1, MANY_TERMS)
    app.write("hog", 2, "x = 17")
    app.send("erase hog 1")  # This is dropped, and mustn't hold back the replies.
    app.stop_sending()
    app.read_through("first_fault hog 2")

    started = time.monotonic()
    assert "start ann 1" in App().exchange([("ann", 1, "x = 1")])
    assert time.monotonic() - started < 2

    started = time.monotonic()
    process.terminate()
    assert app.read_to_end() == ["bye shutdown"]
    assert time.monotonic() - started < 2
    assert process.wait(10) == 0


def a_search_gets_two_seconds():
    started = time.monotonic()
    replies = replies_to_step(MANY_TERMS, "x = 17")
    taken = time.monotonic() - started
    assert replies[-3:] == ["wrong ann 2", "first_fault ann 2", "no_hint ann 2"], replies
    assert 2 <= taken < 10, taken


def a_slow_wrong_line_times_out():
    replies = replies_to_step("x = 1", ENORMOUS)
    assert replies[-2:] == ["timeout ann 2", "first_fault ann unknown 2"], replies
    assert "wrong ann 2" not in replies


with server("60s"):
    verdicts_match_pythons_fractions()
    a_full_classroom_is_served()
    the_longest_lines_get_their_hints()
    the_longest_brackets_get_their_hints()
    the_longest_terms_get_their_hints()
    enormous_lines_hold_nobody_up()  # The server is still busy with these when it's stopped.
with server("60s"):
    enormous_searches_hold_nobody_up("29 searches of many terms", MANY_TERMS, "x = 17", 0.2)
with server("60s"):
    enormous_searches_hold_nobody_up("29 searches of the longest numbers", *LONGEST_NUMBERS, 1.5)
for name, brackets in BRACKETS.items():
    with server("60s"):
        enormous_searches_hold_nobody_up(f"29 searches of {name}", brackets, "x = 17", 0.2)
with server("60s"):
    a_flood_of_commands_stops_no_check()
    commands_are_read_promptly_beside("29 searches of many terms", MANY_TERMS, "x = 17")
with server("60s"):
    commands_are_read_promptly_beside("29 searches of the longest numbers", *LONGEST_NUMBERS)
with server("60s"):
    an_enormous_paste_holds_nobody_up()
with server("60s"):
    a_new_classroom_waits_for_no_other()
with server("60s") as running:
    a_classroom_that_has_stopped_sending_still_gives_way(running)
with server():
    a_search_gets_two_seconds()
with server("5ms"):
    a_slow_wrong_line_times_out()
