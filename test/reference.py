#!/usr/bin/env python3
"""Compares $PROGRAM's check and trace with a 60-digit model of SPEC.md, on seeded random lines."""
import os
import random
import subprocess
from decimal import ROUND_HALF_UP, Decimal, getcontext

getcontext().prec = 60
PI = Decimal("3.14159265358979323846264338327950288419716939937510582097494")
MILLISECOND = Decimal("0.001")
rng = random.Random(1)


def cos_sin(angle):
    parts, term = [Decimal(0)] * 4, Decimal(1)
    for power in range(80):
        parts[power % 4] += term
        term *= angle / (power + 1)
    return parts[0] - parts[2], parts[1] - parts[3]


def draw(low, high):
    """Returns a decimal between two counts of thousandths."""
    return rng.randint(low, high) * MILLISECOND


class Line:
    def __init__(self):
        self.buses = rng.choice([2, 3, 4, 5, 6, 8, 13, 40])
        self.text = f"buses {self.buses}\n"
        self.feedback = []
        count, top_gain = rng.choice([1, 2, 5, 60]), rng.choice([0, 100, 1000])
        time = load = 0
        for index in range(count):
            run, fixed = draw(1, 900_000), draw(0, 60_000)
            rate, board = draw(0, 9999 // count), draw(0, 6000)
            forward, backward = draw(0, top_gain), draw(0, top_gain)
            self.text += f"stop S{index} {run} {fixed} {rate} {board} {forward} {backward}\n"
            self.feedback.append((rate * board / 60 - forward, backward))
            time += run + fixed
            load += rate * board
        self.headway = (60 * time / (60 * self.buses - load)).quantize(MILLISECOND, ROUND_HALF_UP)

    def run(self, command, *options):
        arguments = [os.environ["PROGRAM"], command, "-", *map(str, options)]
        return subprocess.check_output(arguments, input=self.text, text=True).splitlines()

    def mode(self, k):
        """Returns X, Y and Z, and R13's bound on their error."""
        cos, sin = cos_sin(2 * PI * k / self.buses)
        x, y, bound = Decimal(1), Decimal(0), Decimal("1e-9")
        for a, b in self.feedback:
            re, im = 1 + (a - b) * (1 - cos), (a + b) * sin
            x, y = x * re - y * im, x * im + y * re
            bound *= max(1, (re * re + im * im).sqrt())
        return (x, y, (x * x + y * y).sqrt()), bound


def assert_rounds_to(value, error, text):
    printed = Decimal(text)
    half_unit = Decimal("0.5").scaleb(printed.as_tuple().exponent)
    assert abs(printed - value) <= half_unit + error, (text, value)


def compare_check(line):
    headway, *modes, radius, verdict = line.run("check", "--top", 100)
    assert headway == f"headway {line.headway}"
    ranks = []
    for mode in modes:
        k, *figures = mode.split()[1::2]
        values, bound = line.mode(int(k))
        for value, figure in zip(values, figures):
            assert_rounds_to(value, bound, figure)
        ranks.append((-Decimal(figures[2]), int(k)))
    assert ranks == sorted(ranks)
    assert sorted(k for _, k in ranks) == list(range(1, line.buses // 2 + 1))
    assert radius == f"radius {modes[0].split()[-1]}"
    growth = -ranks[0][0] - 1
    side = "unstable" if growth > 0 else "stable"
    assert verdict == f"verdict {side if abs(growth) > Decimal('0.001') else 'undecided'}"


def model_trace(line, delay, laps):
    """Returns the headways of each lap line, and the closing line."""
    n = line.buses
    h = [line.headway + delay, line.headway - delay] + [line.headway] * (n - 2)
    rows = [h]
    for lap in range(1, laps + 1):
        for stop, (a, b) in enumerate(line.feedback):
            h = [h[i] + a * (h[i] - h[i - 1]) + b * (h[(i + 1) % n] - h[i]) for i in range(n)]
            for bus in range(n):
                if h[bus] < MILLISECOND / 2:
                    return rows, f"bunched lap {lap} stop S{stop} bus {bus + 1}"
        rows.append(h)
    return rows, f"spaced laps {laps}"


def compare_trace(line):
    delay, laps = draw(0, int(line.headway * 1000) - 1), rng.randint(1, 20)
    *printed, closing = line.run("trace", "--delay", delay, "--laps", laps)
    rows, expected_closing = model_trace(line, delay, laps)
    assert closing == expected_closing and len(printed) == len(rows)
    for row, text in zip(rows, printed):
        fields = text.split()[2:]
        assert len(fields) == line.buses
        for value, field in zip(row, fields):
            assert_rounds_to(value, Decimal("1e-8"), field)


for _ in range(300):
    line = Line()
    try:
        compare_check(line)
        compare_trace(line)
    except Exception:
        print(line.text)
        raise
