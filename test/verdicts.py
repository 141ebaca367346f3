#!/usr/bin/env python3
"""Compares the built server's verdicts with Python's fractions, and tries a full classroom."""
import random
from fractions import Fraction

from harness import App, server


def random_side(rng, depth):
    """Returns an expression's text, and its values at x = 0 and x = 1."""
    digits = rng.choice(["1", "2", "3", "0.5", "1" + "0" * 30])
    number = Fraction(digits)
    if depth == 0:
        return rng.choice([("x", 0, 1), (digits, number, number), (f"-{digits}x", 0, -number)])
    a, a0, a1 = random_side(rng, depth - 1)
    b, b0, b1 = random_side(rng, rng.randrange(depth))
    return rng.choice([
        (f"{a} + {b}", a0 + b0, a1 + b1),
        (f"{a} - ({b})", a0 - b0, a1 - b1),
        (f"{digits}({a})", a0 * number, a1 * number),
        (f"({a})/{digits}", a0 / number, a1 / number),
    ])


def random_equation(rng):
    """Returns an equation's text and its solutions."""
    (left, l0, l1), (right, r0, r1) = (random_side(rng, rng.randrange(4)) for _ in range(2))
    gap0, gap1 = l0 - r0, l1 - r1
    if gap0 == gap1:
        return f"{left} = {right}", "all" if gap0 == 0 else "none"
    return f"{left} = {right}", Fraction(gap0) / (gap0 - gap1)


def verdicts_match_pythons_fractions():
    rng = random.Random(30)
    lines, expected = [], []
    for student in range(30):
        above = None
        for number in range(1, 201):
            text, solutions = random_equation(rng)
            verdict = "start" if number == 1 else "right" if solutions == above else "wrong"
            lines.append((student, number, text))
            expected.append(f"{verdict} {student} {number}")
            above = solutions
    verdicts = [r for r in App().exchange(lines) if r.startswith(("start", "right", "wrong"))]
    assert sorted(verdicts) == sorted(expected)
    assert sum(verdict.startswith("right") for verdict in verdicts) > 100


def a_full_classroom_is_served():
    lines = [(s, n, f"{str(n) * 49_999}x={str(n) * 49_999}") for s in range(64) for n in range(1, 6)]
    assert sum(reply.startswith("right") for reply in App().exchange(lines)) == 64 * 4


with server("60s"):
    verdicts_match_pythons_fractions()
    a_full_classroom_is_served()
