#!/usr/bin/env python3
"""Lets a search and a reading run out of time on the built server, by the real clock."""
import time

from harness import ENORMOUS, MANY_TERMS, replies_to_step, server


def a_search_gets_two_seconds():
    started = time.monotonic()
    replies = replies_to_step(MANY_TERMS, "x = 17")
    taken = time.monotonic() - started
    assert replies[-3:] == ["wrong ann 2", "first_fault ann 2", "no_hint ann 2"], replies
    assert 2 <= taken < 10, taken


def a_slow_wrong_line_times_out():
    replies = replies_to_step("x = 1", ENORMOUS)
    assert replies[-2:] == ["timeout ann 2", "first_fault ann unknown 2"], replies
    assert "wrong ann 2" not in replies


with server():
    a_search_gets_two_seconds()
with server("5ms"):
    a_slow_wrong_line_times_out()
