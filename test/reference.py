#!/usr/bin/env python3
"""Compares $PROGRAM's three commands with a 60-digit model of SPEC.md, on seeded random lines."""
import functools
import os
import random
import subprocess
from decimal import ROUND_HALF_UP, Decimal, getcontext

getcontext().prec = 60
PI = Decimal("3.14159265358979323846264338327950288419716939937510582097494")
MILLISECOND = Decimal("0.001")
rng = random.Random(1)


@functools.cache
def cos_sin(angle):
    parts, term = [Decimal(0)] * 4, Decimal(1)
    for power in range(80):
        parts[power % 4] += term
        term *= angle / (power + 1)
    return parts[0] - parts[2], parts[1] - parts[3]


def draw(low, high):
    """Returns a decimal between two counts of thousandths."""
    return rng.randint(low, high) * MILLISECOND


class Line:
    def __init__(self):
        self.buses = rng.choice([2, 3, 4, 5, 6, 8, 13, 40])
        self.text = f"buses {self.buses}\n"
        self.feedback, self.loads = [], []
        count, top_gain = rng.choice([1, 2, 5, 60]), rng.choice([0, 100, 1000])
        time = load = 0
        for index in range(count):
            run, fixed = draw(1, 900_000), draw(0, 60_000)
            rate, board = draw(0, 9999 // count), draw(0, 6000)
            forward, backward = draw(0, top_gain), draw(0, top_gain)
            self.text += f"stop S{index} {run} {fixed} {rate} {board} {forward} {backward}\n"
            self.feedback.append((rate * board / 60 - forward, backward))
            self.loads.append(rate * board / 60)
            time += run + fixed
            load += rate * board
        self.headway = (60 * time / (60 * self.buses - load)).quantize(MILLISECOND, ROUND_HALF_UP)

    def run(self, command, *options):
        arguments = [os.environ["PROGRAM"], command, "-", *map(str, options)]
        return subprocess.check_output(arguments, input=self.text, text=True).splitlines()

    def feedback_with(self, direction, gain):
        if direction == "forward":
            return [(load - gain, b) for load, (_, b) in zip(self.loads, self.feedback)]
        return [(a, gain) for a, _ in self.feedback]

    def mode(self, k, feedback):
        """Returns X, Y and Z, and R13's bound on their error."""
        cos, sin = cos_sin(2 * PI * k / self.buses)
        x, y, bound = Decimal(1), Decimal(0), Decimal("1e-9")
        for a, b in feedback:
            re, im = 1 + (a - b) * (1 - cos), (a + b) * sin
            x, y = x * re - y * im, x * im + y * re
            bound *= max(1, (re * re + im * im).sqrt())
        return (x, y, (x * x + y * y).sqrt()), bound


def assert_rounds_to(value, error, text):
    printed = Decimal(text)
    half_unit = Decimal("0.5").scaleb(printed.as_tuple().exponent)
    assert abs(printed - value) <= half_unit + error, (text, value)


def draw_tolerance():
    return Decimal(rng.randint(0, rng.choice([0, 1000, 500_000]))).scaleb(-6)


def model_verdict(radius, tolerance):
    if abs(radius - 1) <= tolerance:
        return "undecided"
    return "stable" if radius < 1 else "unstable"


def compare_check(line):
    tolerance = draw_tolerance()
    headway, *modes, radius, verdict = line.run("check", "--top", 100, "--tol", tolerance)
    assert headway == f"headway {line.headway}"
    ranks = []
    for mode in modes:
        k, *figures = mode.split()[1::2]
        values, bound = line.mode(int(k), line.feedback)
        for value, figure in zip(values, figures):
            assert_rounds_to(value, bound, figure)
        ranks.append((-Decimal(figures[2]), int(k)))
    assert ranks == sorted(ranks)
    assert sorted(k for _, k in ranks) == list(range(1, line.buses // 2 + 1))
    assert radius == f"radius {modes[0].split()[-1]}"
    assert verdict == f"verdict {model_verdict(-ranks[0][0], tolerance)}"

    top = rng.randint(1, 5)
    shorter = line.run("check", "--top", top, "--tol", tolerance)
    assert shorter == [headway, *modes[:top], radius, verdict]


def compare_sweep(line):
    direction, tolerance = rng.choice(["forward", "backward"]), draw_tolerance()
    step = draw(1, rng.choice([5, 50, 1000]))
    start = draw(0, rng.choice([0, 100, 1000]))
    end = min(start + rng.randint(0, 30) * step + draw(0, 1), Decimal(1))
    options = ["--gain", direction, "--from", start, "--to", end, "--step", step]
    *printed, first_stable, best = line.run("sweep", *options, "--tol", tolerance)

    gains = [gain for gain in (start + count * step for count in range(1001)) if gain <= end]
    assert len(printed) == len(gains)
    trials = []
    for gain, text in zip(gains, printed):
        figure = text.split()[3]
        feedback = line.feedback_with(direction, gain)
        modes = [line.mode(k, feedback) for k in range(1, line.buses // 2 + 1)]
        radius = max(modulus for (_, _, modulus), _ in modes)
        assert_rounds_to(radius, max(bound for _, bound in modes), figure)
        verdict = model_verdict(Decimal(figure), tolerance)
        assert text == f"gain {gain} radius {figure} {verdict}"
        trials.append((Decimal(figure), gain, verdict))

    stable = [gain for _, gain, verdict in trials if verdict == "stable"]
    assert first_stable == f"first-stable {min(stable, default='none')}"
    assert best == f"best {min(trials)[1]}"


def model_trace(line, delay, laps):
    """Returns the headways of each lap line, and the closing line."""
    n = line.buses
    h = [line.headway + delay, line.headway - delay] + [line.headway] * (n - 2)
    rows = [h]
    for lap in range(1, laps + 1):
        for stop, (a, b) in enumerate(line.feedback):
            h = [h[i] + a * (h[i] - h[i - 1]) + b * (h[(i + 1) % n] - h[i]) for i in range(n)]
            for bus in range(n):
                if h[bus] < MILLISECOND / 2:
                    return rows, f"bunched lap {lap} stop S{stop} bus {bus + 1}"
        rows.append(h)
    return rows, f"spaced laps {laps}"


def compare_trace(line):
    delay, laps = draw(0, int(line.headway * 1000) - 1), rng.randint(1, 20)
    *printed, closing = line.run("trace", "--delay", delay, "--laps", laps)
    rows, expected_closing = model_trace(line, delay, laps)
    assert closing == expected_closing and len(printed) == len(rows)
    for row, text in zip(rows, printed):
        fields = text.split()[2:]
        assert len(fields) == line.buses
        for value, field in zip(row, fields):
            assert_rounds_to(value, Decimal("1e-8"), field)


for _ in range(300):
    line = Line()
    try:
        compare_check(line)
        compare_sweep(line)
        compare_trace(line)
    except Exception:
        print(line.text)
        raise
