#!/usr/bin/env python3
"""Closes classrooms while the built server is working for them, which takes no time in a scene."""
import os
import socket
import struct
import time

from harness import ENORMOUS, App, server

PLACES = 5
MEMORY = "2G"
STUDENTS = range(6)


def begin_lesson():
    """Each student's search for a hint takes all the time that it's given."""
    app = App()
    app.write_step(STUDENTS, "+".join(["2x"] * 3_000) + "=5", "x=777")
    return app


def searching_for_hints():
    app = begin_lesson()
    awaited = {f"{kind} {student} 2" for kind in ("wrong", "first_fault") for student in STUDENTS}
    while awaited:
        awaited -= set(app.read_through(("wrong", "first_fault")))
    return app


def reading_lines():
    app = App()
    for student in range(10):
        app.write(student, 1, ENORMOUS)
    app.read_through("ok 9 1")
    return app


def searching_for_workings():
    """The search for this step's working takes over ten times as long as that for its hint."""
    app = App()
    app.write_step(range(60), f".{7 ** 220}(x+1){'+2x' * 20}=.{3 ** 400}(x+1)", "x = 17")
    app.read_through("no_hint", 60)
    app.send("".join(f"explain {student} 2\n" for student in range(60)))
    app.read_through("ok 59 2")
    return app


def processor_seconds(process):
    with open(f"/proc/{process.pid}/stat") as stat:
        user, system = stat.read().rpartition(")")[2].split()[11:13]
    return (int(user) + int(system)) / os.sysconf("SC_CLK_TCK")


def expect_every_place_to_be_freed(process):
    deadline = time.monotonic() + 5
    while True:
        before = processor_seconds(process)
        time.sleep(0.5)
        if processor_seconds(process) == before:
            break
        assert time.monotonic() < deadline, "the server is still working"

    for app in [App() for _ in range(PLACES)]:
        app.write("ann", 1, "x = 1")
        reply = app.replies.readline()
        assert reply == "ok ann 1\n", reply


def closed_classrooms_give_up_their_places(process):
    for app in [searching_for_hints() for _ in range(PLACES)]:
        app.close()
    expect_every_place_to_be_freed(process)


def any_close_ends_the_work(process, apps):
    assert App().replies.readline() == "bye full\n"
    _, in_a_command, in_a_refused_command, stopped_sending, reset = apps
    in_a_command.send("line ann 1 x =")
    in_a_refused_command.send(f"line ann 1 {ENORMOUS * 2}")
    in_a_refused_command.read_through("refused ann 1")
    stopped_sending.stop_sending()
    reset.socket.setsockopt(socket.SOL_SOCKET, socket.SO_LINGER, struct.pack("ii", 1, 0))

    time.sleep(0.2)
    for app in apps:
        app.close()
    expect_every_place_to_be_freed(process)


def an_app_that_has_stopped_sending_gets_every_result():
    app = begin_lesson()
    started = time.monotonic()
    app.stop_sending()

    replies = []
    for reply in app.replies:
        replies.append(reply.strip())
        assert replies.count("busy") <= time.monotonic() - started, "more than one busy a second"
    results = [reply for reply in replies if not reply.startswith(("ok", "first_fault", "busy"))]
    kinds = "start {} 1", "wrong {} 2", "no_hint {} 2"
    assert sorted(results) == sorted(kind.format(s) for kind in kinds for s in STUDENTS), results


def an_app_that_stays_open_never_gets_busy():
    app = begin_lesson()
    assert "busy" not in app.read_through("no_hint", len(STUDENTS))


with server("600ms"):
    an_app_that_has_stopped_sending_gets_every_result()
    an_app_that_stays_open_never_gets_busy()
with server(memory=MEMORY) as running:
    closed_classrooms_give_up_their_places(running)
for busy_classroom in reading_lines, searching_for_hints, searching_for_workings:
    with server(memory=MEMORY) as running:
        any_close_ends_the_work(running, [busy_classroom() for _ in range(PLACES)])
