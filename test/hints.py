#!/usr/bin/env python3
"""Asks the built server for hints on lines of the greatest length."""
from harness import replies_to_step, server


def expect_hints(above, cases):
    """Each case is a line to follow `above`, and how the last reply to it has to begin."""
    for line, expected in cases:
        replies = replies_to_step(above, line)
        assert replies[-1].startswith(expected), replies


def the_longest_lines_get_their_hints():
    n = "7" * 49_996
    above = f"{n}x + {n} = 1"
    assert len(above) == 100_000
    expect_hints(above, [
        (f"{n}x = 1 + {n}", "hint ann 2 kept_sign 49999-99996 "),
        (f"1 + {n} = {n}x", "hint ann 2 kept_sign 49999-99996 "),
        (f"x + 1 = {n}", "hint ann 2 wrong_inverse 1-49997 "),
    ])


def the_longest_brackets_get_their_hints():
    ones = "(1)" * 16_664
    above = f"-2{ones}(x+3){ones}/4 = 5"
    assert len(above) == 99_997
    expect_hints(above, [
        ("(-2x + 3)/4 = 5", "hint ann 2 partial_bracket 49997-49997 "),
        ("5 = -2x - 3/2", "hint ann 2 partial_bracket 49997-49997 "),
        ("-2x + 3/4 = 5", "no_hint ann 2"),
    ])


def the_longest_terms_get_their_hints():
    term = "\u2013(" * 199 + "\u00a0" * 20_000 + " 2x" + "*1" * 29_496 + "/3" + ")" * 199
    above = f"{term} + 1 = 5"
    assert len(above.encode()) == 100_000
    expect_hints(above, [
        ("2x/3 - 1 = 5", f"hint ann 2 lost_minus_dividing 1-{len(term)} "),
        ("x + 1 = -7.5", f"hint ann 2 scaled_one_term 1-{len(term)} "),
        ("3 - 2x = 5", f"hint ann 2 scaled_one_side 1-{len(term)} "),
    ])


with server("60s"):
    the_longest_lines_get_their_hints()
    the_longest_brackets_get_their_hints()
    the_longest_terms_get_their_hints()
