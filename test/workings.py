#!/usr/bin/env python3
"""Tries `explain` on the built server, in real time and at full size."""
import random
import time

from harness import HOGS, MANY_TERMS, App, replies_to_step, server, short_lines_are_prompt

rng = random.Random(17)


def digits(count):
    return "".join(rng.choices("123456789", k=count))


# Wrong steps whose searches for a working have many slips to try, or enormous fractions to reduce,
# to step from or to compare with.
LOADS = {
    "many terms": ("x" + "+1" * 200 + "=1", "x = 17", 0.2),
    "fractions that don't reduce": (f".{digits(49_990)}x=.{digits(49_990)}+x", "x = 17", 1.5),
    "the longest skipped lines": (
        f"{digits(45)}x/{digits(45)}+1=x+{digits(45)}/{digits(45)}",
        f".{digits(49_990)}(x+1)=.{digits(49_990)}x",
        1.5,
    ),
}


def the_longest_lines_get_their_workings():
    n, m = digits(49_992), digits(49_997)
    above = f"2x + 3 = 11*{n}/{n}".ljust(100_000)
    assert len(above) == 100_000
    for line, working in [
        (f"x=7*{m}/{m}", "working ann 2 slip_first 2x=14 kept_sign 4-6 "),
        (f"x*{n}/{n} = 16", "working ann 2 slip_second 2x=8 wrong_inverse 1-2 "),
        (f"16 = x*{n}/{n}", "working ann 2 slip_second -8=-2x wrong_inverse 4-6 "),
        (f"x = {n}/{m}", "no_working ann 2"),
    ]:
        replies = replies_to_step(above, line, then="explain ann 2\n")
        assert replies[-2] == "no_hint ann 2" and replies[-1].startswith(working), replies


def a_search_gets_its_own_time_and_sends_its_best():
    started = time.monotonic()
    replies = replies_to_step(MANY_TERMS, "x = 49999", then="explain ann 2\n")
    taken = time.monotonic() - started
    assert replies[-2] == "no_hint ann 2", replies
    assert replies[-1].startswith("working ann 2 slip_second x+49998=1 kept_sign 2-7 "), replies
    assert 4 <= taken < 20, taken


def searches_hold_nobody_up(load, above, line, usual_wait):
    app = App()
    app.write_step(HOGS, above, line)
    app.read_through("no_hint hog", len(HOGS))

    app.send("".join(f"explain {hog} 2\n" for hog in HOGS))
    answered = 0
    while answered < len(HOGS):
        replies = short_lines_are_prompt(app, f"29 workings of {load}", usual_wait)
        answered += sum(reply.startswith("no_working hog") for reply in replies)


def a_flood_of_requests_holds_nobody_up():
    app = App()
    for hog in HOGS:
        for number in range(1, 201):
            app.write(hog, number, f"x = {number}")
        app.read_through(f"no_hint {hog} 200")

    for hog in HOGS:
        app.send("".join(f"explain {hog} {number}\n" for number in range(1, 201)) * 2)
        app.read_through(f"ok {hog} 200")
    short_lines_are_prompt(app, "requests for 5,800 lines", usual_wait=0.2)


with server("60s"):
    the_longest_lines_get_their_workings()
    a_flood_of_requests_holds_nobody_up()
with server():
    a_search_gets_its_own_time_and_sends_its_best()
for name, load in LOADS.items():
    with server("60s"):
        searches_hold_nobody_up(name, *load)
