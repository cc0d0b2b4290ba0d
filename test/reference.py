#!/usr/bin/env python3
"""Compares $PROGRAM's commands with a 60-digit model of SPEC.md, on seeded random lines."""
import functools
import os
import random
import subprocess
from decimal import ROUND_HALF_UP, Decimal, getcontext

getcontext().prec = 60
PI = Decimal("3.14159265358979323846264338327950288419716939937510582097494")
MILLISECOND = Decimal("0.001")
rng = random.Random(1)


@functools.cache
def cos_sin(angle):
    parts, term = [Decimal(0)] * 4, Decimal(1)
    for power in range(80):
        parts[power % 4] += term
        term *= angle / (power + 1)
    return parts[0] - parts[2], parts[1] - parts[3]


def draw(low, high):
    """Returns a decimal between two counts of thousandths."""
    return rng.randint(low, high) * MILLISECOND


class Line:
    def __init__(self, demand=None):
        percent = 100 if demand is None else demand
        self.demand_option = [] if demand is None else ["--demand", demand]
        self.buses = rng.choice([2, 3, 4, 5, 6, 8, 13, 40])
        self.text = f"buses {self.buses}\n"
        self.feedback, self.loads = [], []
        count, top_gain = rng.choice([1, 2, 5, 60]), rng.choice([0, 100, 1000])
        top_rate = 9999 // count * 100 // max(percent, 1)  # This leaves a steady state.
        time = load = 0
        for index in range(count):
            run, fixed = draw(1, 900_000), draw(0, 60_000)
            rate, board = draw(0, top_rate), draw(0, 6000)
            forward, backward = draw(0, top_gain), draw(0, top_gain)
            self.text += f"stop S{index} {run} {fixed} {rate} {board} {forward} {backward}\n"
            rate = (rate * percent / 100).quantize(MILLISECOND, ROUND_HALF_UP)
            self.feedback.append((rate * board / 60 - forward, backward))
            self.loads.append(rate * board / 60)
            time += run + fixed
            load += rate * board
        self.headway = (60 * time / (60 * self.buses - load)).quantize(MILLISECOND, ROUND_HALF_UP)

    def run(self, command, *options):
        arguments = [os.environ["PROGRAM"], command, "-", *map(str, [*options, *self.demand_option])]
        return subprocess.check_output(arguments, input=self.text, text=True).splitlines()

    def feedback_with(self, direction, gain, stops):
        feedback = list(self.feedback)
        for stop in stops:
            a, b = feedback[stop]
            feedback[stop] = (self.loads[stop] - gain, b) if direction == "forward" else (a, gain)
        return feedback

    def draw_list(self):
        """Returns a few stops in file order, and the --at that lists them in any order."""
        stops = rng.sample(range(len(self.loads)), rng.randint(1, min(6, len(self.loads))))
        return sorted(stops), ["--at", ",".join(f"S{stop}" for stop in stops)]

    def all_stops(self):
        return range(len(self.loads)), []

    def mode(self, k, feedback):
        """Returns X, Y and Z, and R13's bound on their error."""
        cos, sin = cos_sin(2 * PI * k / self.buses)
        x, y, bound = Decimal(1), Decimal(0), Decimal("1e-9")
        for a, b in feedback:
            re, im = 1 + (a - b) * (1 - cos), (a + b) * sin
            x, y = x * re - y * im, x * im + y * re
            bound *= max(1, (re * re + im * im).sqrt())
        return (x, y, (x * x + y * y).sqrt()), bound

    def radius(self, feedback):
        """Returns R, and R13's bound on its error."""
        modes = [self.mode(k, feedback) for k in range(1, self.buses // 2 + 1)]
        return max(modulus for (_, _, modulus), _ in modes), max(bound for _, bound in modes)


def half_unit(text):
    return Decimal("0.5").scaleb(Decimal(text).as_tuple().exponent)


def assert_rounds_to(value, error, text):
    assert abs(Decimal(text) - value) <= half_unit(text) + error, (text, value)


def draw_tolerance():
    return Decimal(rng.randint(0, rng.choice([0, 1000, 500_000]))).scaleb(-6)


def model_verdict(radius, tolerance):
    if abs(radius - 1) <= tolerance:
        return "undecided"
    return "stable" if radius < 1 else "unstable"


def compare_check(line, plan, feedback):
    tolerance = draw_tolerance()
    headway, *modes, radius, verdict = line.run("check", "--top", 100, "--tol", tolerance, *plan)
    assert headway == f"headway {line.headway}"
    ranks = []
    for mode in modes:
        k, *figures = mode.split()[1::2]
        values, bound = line.mode(int(k), feedback)
        for value, figure in zip(values, figures):
            assert_rounds_to(value, bound, figure)
        ranks.append((-Decimal(figures[2]), int(k)))
    assert ranks == sorted(ranks)
    assert sorted(k for _, k in ranks) == list(range(1, line.buses // 2 + 1))
    assert radius == f"radius {modes[0].split()[-1]}"
    assert verdict == f"verdict {model_verdict(-ranks[0][0], tolerance)}"

    top = rng.randint(1, 5)
    shorter = line.run("check", "--top", top, "--tol", tolerance, *plan)
    assert shorter == [headway, *modes[:top], radius, verdict]


def compare_sweep(line, stops, at):
    direction, tolerance = rng.choice(["forward", "backward"]), draw_tolerance()
    step = draw(1, rng.choice([5, 50, 1000]))
    start = draw(0, rng.choice([0, 100, 1000]))
    end = min(start + rng.randint(0, 30) * step + draw(0, 1), Decimal(1))
    options = ["--gain", direction, "--from", start, "--to", end, "--step", step, *at]
    *printed, first_stable, best = line.run("sweep", *options, "--tol", tolerance)

    gains = [gain for gain in (start + count * step for count in range(1001)) if gain <= end]
    assert len(printed) == len(gains)
    trials = []
    for gain, text in zip(gains, printed):
        figure = text.split()[3]
        assert_rounds_to(*line.radius(line.feedback_with(direction, gain, stops)), figure)
        verdict = model_verdict(Decimal(figure), tolerance)
        assert text == f"gain {gain} radius {figure} {verdict}"
        trials.append((Decimal(figure), gain, verdict))

    stable = [gain for _, gain, verdict in trials if verdict == "stable"]
    assert first_stable == f"first-stable {min(stable, default='none')}"
    assert best == f"best {min(trials)[1]}"


def compare_place(line, candidates, at):
    direction, tolerance = rng.choice(["forward", "backward"]), draw_tolerance()
    gain, limit = draw(0, rng.choice([100, 1000])), rng.choice([1, 2, 3, 20])
    options = ["--gain", direction, "--value", gain, "--max", limit, "--tol", tolerance, *at]
    start, *additions, stops, ended = line.run("place", *options)

    def radius_with(chosen):
        return line.radius(line.feedback_with(direction, gain, chosen))

    def read_radius(text, label, chosen):
        figure = text.split()[-2]
        verdict = model_verdict(Decimal(figure), tolerance)
        assert text == f"{label} radius {figure} {verdict}"
        assert_rounds_to(*radius_with(chosen), figure)
        return figure, verdict

    def assert_none_beats(figure, chosen, earlier_than):
        """No candidate may round below the figure, and no earlier one may round to it."""
        for stop in set(candidates) - set(chosen):
            radius, error = radius_with([*chosen, stop])
            margin = half_unit(figure) if stop < earlier_than else -half_unit(figure)
            assert radius + error >= Decimal(figure) + margin, (stop, figure)

    chosen = []
    present, verdict = read_radius(start, "start", chosen)
    for text in additions:
        stop = int(text.split()[1][1:])
        assert verdict != "stable" and len(chosen) < limit
        assert stop in candidates and stop not in chosen
        figure, verdict = read_radius(text, f"add S{stop}", [*chosen, stop])
        assert Decimal(figure) < Decimal(present)
        assert_none_beats(figure, chosen, earlier_than=stop)
        chosen, present = [*chosen, stop], figure

    assert stops == f"stops {len(chosen)} {','.join(f'S{stop}' for stop in sorted(chosen))}".strip()
    ending = "stable" if verdict == "stable" else "limit" if len(chosen) == limit else "stalled"
    assert ended == f"ended {ending}"
    if ending == "stalled":
        assert_none_beats(present, chosen, earlier_than=0)


def model_trace(line, feedback, delay, laps):
    """Returns the headways of each lap line, and the closing line."""
    n = line.buses
    h = [line.headway + delay, line.headway - delay] + [line.headway] * (n - 2)
    rows = [h]
    for lap in range(1, laps + 1):
        for stop, (a, b) in enumerate(feedback):
            h = [h[i] + a * (h[i] - h[i - 1]) + b * (h[(i + 1) % n] - h[i]) for i in range(n)]
            for bus in range(n):
                if h[bus] < MILLISECOND / 2:
                    return rows, f"bunched lap {lap} stop S{stop} bus {bus + 1}"
        rows.append(h)
    return rows, f"spaced laps {laps}"


def compare_trace(line, plan, feedback):
    delay, laps = draw(0, int(line.headway * 1000) - 1), rng.randint(1, 20)
    *printed, closing = line.run("trace", "--delay", delay, "--laps", laps, *plan)
    rows, expected_closing = model_trace(line, feedback, delay, laps)
    assert closing == expected_closing and len(printed) == len(rows)
    for row, text in zip(rows, printed):
        fields = text.split()[2:]
        assert len(fields) == line.buses
        for value, field in zip(row, fields):
            assert_rounds_to(value, Decimal("1e-8"), field)


def compare_as_written(line):
    compare_check(line, [], line.feedback)
    compare_sweep(line, *line.all_stops())
    compare_trace(line, [], line.feedback)


def compare_with_plans(line):
    stops, at = rng.choice([line.all_stops(), line.draw_list()])
    direction, gain = rng.choice(["forward", "backward"]), draw(0, rng.choice([100, 1000]))
    plan = ["--gain", direction, "--value", gain, *at]
    compare_check(line, plan, line.feedback_with(direction, gain, stops))
    compare_trace(line, plan, line.feedback_with(direction, gain, stops))
    compare_sweep(line, *line.draw_list())

    # The model is too slow to try every stop of a long line.
    compare_place(line, *((stops, at) if len(stops) <= 6 else line.draw_list()))


comparisons = [compare_as_written, compare_with_plans]
demands = [0, 1, 50, 100, 150, 1000, *range(7, 1000, 15)]
cases = [(compare, None) for compare in comparisons for _ in range(300)]
cases += [(compare, demand) for compare in comparisons for demand in demands]
for compare, demand in cases:
    line = Line(demand)
    try:
        compare(line)
    except Exception:
        print(line.text, *line.demand_option)
        raise
