#!/usr/bin/env python3
"""Checks that README.md's examples run on the built server as they're shown."""
import pathlib
import re

from harness import App, replies_to_step, server

README = (pathlib.Path(__file__).parent.parent / "README.md").read_text(encoding="utf-8")


def the_conversation_goes_as_shown():
    exchanges = re.findall(r"^    > (.*\n)((?:    [^>].*\n)+)", README, re.MULTILINE)
    assert exchanges
    app = App()
    for command, shown in exchanges:
        app.send(command)
        expected = [reply.strip() for reply in shown.splitlines()]
        replies = [app.replies.readline().strip() for _ in expected]
        assert replies == expected, replies
    app.stop_sending()
    assert app.read_to_end() == []


def each_slip_is_named_for_its_example():
    examples = re.findall(r"^\| `(\w+)` \|[^|]+\| `(.+)` \| `(.+)` \|$", README, re.MULTILINE)
    assert len(examples) == 13
    for slip, above, line in examples:
        replies = replies_to_step(above, line)
        assert replies[-1].startswith(f"hint ann 2 {slip} "), replies


with server():
    the_conversation_goes_as_shown()
    each_slip_is_named_for_its_example()
