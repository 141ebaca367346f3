"""What the scripts share: the built server, an app that talks to it, and some enormous lines."""
import contextlib
import os
import socket
import statistics
import subprocess
import threading
import time

ADDRESS = ("127.0.0.1", int(os.environ["PORT"]))

# All of a class but one student.
HOGS = [f"hog{student}" for student in range(29)]

# A line of the greatest length, in which every term is added to an enormous fraction.
ENORMOUS = ("x+." + "7" * 49_995 + "+1" * 25_000) + "=1"
assert len(ENORMOUS) == 100_000

# A line with too many sites for any search to finish.
MANY_TERMS = "x" + "+1" * 49_998 + "=1"

# A wrong step whose search has the longest turns, since a step on these decimals can't be split.
LONGEST_NUMBERS = f".{'7' * 99_900}(x+1){'+2x' * 30}=1", f".{'3' * 99_900}(x+1)=5"


@contextlib.contextmanager
def server(time_limit=None, memory=None):
    command = [os.environ["PROGRAM"], "--listen", "%s:%d" % ADDRESS]
    if time_limit:
        command += ["--time-limit", time_limit]
    environment = {**os.environ, "STET_MEMORY": memory} if memory else None
    with subprocess.Popen(command, stdout=subprocess.PIPE, env=environment) as process:
        try:
            assert process.stdout.readline().startswith(b"listening")
            yield process
            process.terminate()
            assert process.wait(10) == 0
        finally:
            process.kill()


class App:
    def __init__(self):
        self.socket = socket.create_connection(ADDRESS, timeout=60)
        self.replies = self.socket.makefile(encoding="utf-8")

    def send(self, text):
        self.socket.sendall(text.encode())

    def write(self, student, number, equation):
        self.send(f"line {student} {number} {equation}\n")

    def write_step(self, students, above, line):
        """Gives each of the students these two lines."""
        for student in students:
            self.write(student, 1, above)
            self.write(student, 2, line)

    def stop_sending(self):
        self.socket.shutdown(socket.SHUT_WR)

    def close(self):
        """This is an ordinary close if every reply has been read, and otherwise a reset."""
        self.replies.close()
        self.socket.close()

    def read_through(self, prefix, times=1):
        """Returns the replies so far, once that many have begun with the prefix."""
        replies = []
        for reply in self.replies:
            replies.append(reply.strip())
            times -= reply.startswith(prefix)
            if times == 0:
                return replies
        raise AssertionError(f"the connection closed before {prefix}")

    def read_to_end(self):
        """For an app that has stopped sending, and so ignores `busy`."""
        return [reply for reply in self.replies.read().splitlines() if reply != "busy"]

    def exchange(self, lines, then=""):
        """Sends the lines and any further commands, stops sending and returns every reply."""
        def send():
            for line in lines:
                self.write(*line)
            self.send(then)
            self.stop_sending()

        threading.Thread(target=send, daemon=True).start()
        return self.read_to_end()


def replies_to_step(above, line, then=""):
    """Has ann write these two lines in a new classroom, and returns every reply."""
    return App().exchange([("ann", 1, above), ("ann", 2, line)], then)


def short_lines_are_prompt(app, load, usual_wait):
    """Bounds the waits for short lines in a busy classroom and in another, and returns the replies.

    `usual_wait` is in seconds, and is over ten times what an optimized build took, to allow for a
    slow machine. Any one wait may be two seconds longer, since a shared machine can stall.
    """
    replies = []
    for where, classroom in ("the same", app), ("another", App()):
        waits = []
        for number in range(1, 21):
            started = time.monotonic()
            classroom.write("ann", number, f"{number}x = {4 * number}")
            replies += classroom.read_through("first_fault ann none")
            waits.append(time.monotonic() - started)
        median, slowest = statistics.median(waits), max(waits)
        report = f"{load}, {where} classroom: median {median:.4f} s, slowest {slowest:.4f} s"
        print(report)
        assert median < usual_wait and slowest < usual_wait + 2, report
    return replies
