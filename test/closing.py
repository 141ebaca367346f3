#!/usr/bin/env python3
"""Closes classrooms while the built server is working for them, which takes no time in a scene."""
import os
import time

from harness import App, server

PLACES = 5
MEMORY = "2G"

# Each student's search for a hint takes all the time that it's given.
LESSON = [
    (student, number, line)
    for student in range(6)
    for number, line in enumerate(["+".join(["2x"] * 3_000) + "=5", "x=777"], 1)
]


def searching_for_hints():
    app = App()
    for line in LESSON:
        app.write(*line)
    awaited = {f"{kind} {student} 2" for kind in ("wrong", "first_fault") for student in range(6)}
    while awaited:
        awaited -= set(app.read_through(("wrong", "first_fault")))
    return app


def processor_seconds(process):
    with open(f"/proc/{process.pid}/stat") as stat:
        user, system = stat.read().rpartition(")")[2].split()[11:13]
    return (int(user) + int(system)) / os.sysconf("SC_CLK_TCK")


def expect_every_place_to_be_freed(process):
    time.sleep(5)
    before = processor_seconds(process)
    apps = [App() for _ in range(PLACES)]
    for app in apps:
        app.write("ann", 1, "x = 1")
        reply = app.replies.readline()
        assert reply == "ok ann 1\n", reply
    time.sleep(0.5)
    used = processor_seconds(process) - before
    assert used < 0.1, f"the server worked for {used:.2f} s more"


def closed_classrooms_give_up_their_places(process):
    for app in [searching_for_hints() for _ in range(PLACES)]:
        app.close()
    expect_every_place_to_be_freed(process)


with server(memory=MEMORY) as running:
    closed_classrooms_give_up_their_places(running)
