#!/usr/bin/env python3
"""Tries `mark` on the built server, in real time and at full size."""
import itertools
import re
import time

from harness import App, server

# README.md's words for a space, and for an answer once its spaces are gone.
SPACE = re.compile(r"[ \u00a0]")
PLAIN = r"[-−\u2013]?(\d+|\d+\.\d*|\.\d+|\d+[/÷]\d+)"
ANSWER = re.compile(f"x={PLAIN}|{PLAIN}=x|{PLAIN}={PLAIN}")


def short_lines_get_the_marks_that_a_pattern_gives():
    keys = ["x", "2", ".", "−", "\u2013", "+", "/", "(", ")", " ", "\u00a0"]
    sides = ["".join(side) for size in range(1, 5) for side in itertools.product(keys, repeat=size)]
    lines = [line for side in sides for line in (f"x={side}", f"{side}=-1÷3")]
    app, seen = App(), set()
    for first in range(0, len(lines), 64):
        batch = lines[first:first + 64]
        app.send("".join(f"line {student} 1 {line}\n" for student, line in enumerate(batch)))
        replies = app.read_through("first_fault", len(batch))
        app.send("".join(f"mark {student} 1\n" for student in range(len(batch))))
        for student, line in enumerate(batch):
            mark = "solved" if ANSWER.fullmatch(SPACE.sub("", line)) else "unfinished"
            if f"start {student} 1" not in replies:
                mark = "wrong"
            assert app.read_through("marked") == [f"marked {student} 1 {mark}"], line
            seen.add(mark)
    assert len(seen) == 3


def mark_of(*lines):
    app = App()
    for number, line in enumerate(lines, 1):
        app.write("ann", number, line)
    app.read_through((f"right ann {len(lines)}", f"unchecked ann {len(lines)}"))
    app.send(f"mark ann {len(lines)}\n")
    return app.read_through("marked")[-1].split()[-1]


def the_longest_lines_get_their_marks():
    n = "7" * 49_997
    assert mark_of("2x = -2", f"x = -{n}/{n}") == "solved"
    assert mark_of("2x = -2", f"x =-{n}/{n}.") == "unfinished"
    assert mark_of("2x = -2", f"-1.{'0' * 99_995}=x") == "solved"
    assert mark_of("2x = -2", f"x=-{' ' * 99_996}1") == "solved"
    assert mark_of("2x = -2", "x=\u2013" + "\u00a0" * 49_997 + "1") == "solved"
    assert mark_of("2x = -2", f"x={'-' * 99_997}1") == "unfinished"


def time_for_marks(line):
    """Returns how long 20,000 marks take on a full worksheet that ends in this line."""
    app = App()
    for number in range(1, 200):
        app.write("ann", number, "x = 1".ljust(2_000))
    app.write("ann", 200, line)
    app.read_through("right ann 200")

    started = time.monotonic()
    for _ in range(20):
        app.send("mark ann 200\n" * 1_000)
        for _ in range(1_000):
            assert app.read_through("marked")[-1] == "marked ann 200 solved"
    return time.monotonic() - started


def a_mark_takes_no_longer_for_an_enormous_line():
    """Everyone's commands wait behind a mark, so it mustn't read the line again."""
    n = "7" * 49_998
    short, enormous = (min(time_for_marks(line) for _ in range(2)) for line in ("x=1", f"x={n}/{n}"))
    report = f"20,000 marks: {enormous:.2f} s for an enormous line, {short:.2f} s for a short one"
    print(report)
    assert enormous < 2 * short + 0.3, report


with server("60s"):
    short_lines_get_the_marks_that_a_pattern_gives()
    the_longest_lines_get_their_marks()
with server("60s"):
    a_mark_takes_no_longer_for_an_enormous_line()
with server("1ms"):
    assert mark_of("x" + "+1" * 49_995 + "=49999", "x = 4") == "undecided"
