#!/usr/bin/env python3
"""Compares $PROGRAM's commands with a 60-digit model of SPEC.md, on seeded random lines."""
import functools
import os
import random
import subprocess
from decimal import ROUND_HALF_UP, Decimal, getcontext
from typing import NamedTuple

getcontext().prec = 60
PI = Decimal("3.14159265358979323846264338327950288419716939937510582097494")
MILLISECOND = Decimal("0.001")
rng = random.Random(1)


class Stop(NamedTuple):
    """A stop's six numbers, in the order that a file has them."""

    run: Decimal
    fixed: Decimal
    rate: Decimal
    board: Decimal
    forward: Decimal
    backward: Decimal


class Line(NamedTuple):
    buses: int
    stops: list[Stop]


# The model


def with_demand(line, percent):
    def scaled(rate):
        return (rate * percent / 100).quantize(MILLISECOND, ROUND_HALF_UP)

    return Line(line.buses, [stop._replace(rate=scaled(stop.rate)) for stop in line.stops])


def with_gain(line, direction, gain, positions):
    stops = list(line.stops)
    for position in positions:
        stops[position] = stops[position]._replace(**{direction: gain})
    return Line(line.buses, stops)


def model_headway(line):
    time = sum(stop.run + stop.fixed for stop in line.stops)
    load = sum(stop.rate * stop.board for stop in line.stops)
    return (60 * time / (60 * line.buses - load)).quantize(MILLISECOND, ROUND_HALF_UP)


def model_feedback(line):
    """Returns R4's a and b for each stop."""
    return [(stop.rate * stop.board / 60 - stop.forward, stop.backward) for stop in line.stops]


@functools.cache
def cos_sin(angle):
    parts, term = [Decimal(0)] * 4, Decimal(1)
    for power in range(80):
        parts[power % 4] += term
        term *= angle / (power + 1)
    return parts[0] - parts[2], parts[1] - parts[3]


def model_modes(line):
    """Maps each k to its X, Y and Z, and R13's bound on their error."""
    feedback, modes = model_feedback(line), {}
    for k in range(1, line.buses // 2 + 1):
        cos, sin = cos_sin(2 * PI * k / line.buses)
        x, y, bound = Decimal(1), Decimal(0), Decimal("1e-9")
        for a, b in feedback:
            re, im = 1 + (a - b) * (1 - cos), (a + b) * sin
            x, y = x * re - y * im, x * im + y * re
            bound *= max(1, (re * re + im * im).sqrt())
        modes[k] = (x, y, (x * x + y * y).sqrt()), bound
    return modes


def model_radius(line):
    """Returns R, and R13's bound on its error."""
    modes = model_modes(line).values()
    return max(modulus for (_, _, modulus), _ in modes), max(bound for _, bound in modes)


def model_verdict(radius, tolerance):
    if abs(radius - 1) <= tolerance:
        return "undecided"
    return "stable" if radius < 1 else "unstable"


def model_trace(line, delay, laps):
    """Returns the headways of each lap line, and the closing line."""
    n, feedback = line.buses, model_feedback(line)
    headway = model_headway(line)
    h = [headway + delay, headway - delay] + [headway] * (n - 2)
    rows = [h]
    for lap in range(1, laps + 1):
        for stop, (a, b) in enumerate(feedback):
            h = [h[i] + a * (h[i] - h[i - 1]) + b * (h[(i + 1) % n] - h[i]) for i in range(n)]
            for bus in range(n):
                if h[bus] < MILLISECOND / 2:
                    return rows, f"bunched lap {lap} stop S{stop} bus {bus + 1}"
        rows.append(h)
    return rows, f"spaced laps {laps}"


# Drawing inputs


def draw(low, high):
    """Returns a decimal between two counts of thousandths."""
    return rng.randint(low, high) * MILLISECOND


def draw_line(percent):
    """Returns a line that has a steady state at that demand."""
    buses = rng.choice([2, 3, 4, 5, 6, 8, 13, 40])
    count, top_gain = rng.choice([1, 2, 5, 60]), rng.choice([0, 100, 1000])
    top_rate = 9999 // count * 100 // max(percent, 1)
    return Line(buses, [draw_stop(top_rate, top_gain) for _ in range(count)])


def draw_stop(top_rate, top_gain):
    return Stop(
        run=draw(1, 900_000),
        fixed=draw(0, 60_000),
        rate=draw(0, top_rate),
        board=draw(0, 6000),
        forward=draw(0, top_gain),
        backward=draw(0, top_gain),
    )


def draw_list(line):
    """Returns a few stops' positions in file order, and the --at that lists them in any order."""
    stops = rng.sample(range(len(line.stops)), rng.randint(1, min(6, len(line.stops))))
    return sorted(stops), ["--at", ",".join(f"S{stop}" for stop in stops)]


def all_stops(line):
    """Returns the same for every stop, which takes no --at."""
    return range(len(line.stops)), []


def draw_tolerance():
    return Decimal(rng.randint(0, rng.choice([0, 1000, 500_000]))).scaleb(-6)


# Running the program


def file_text(line):
    records = (f"stop S{at} {' '.join(map(str, stop))}\n" for at, stop in enumerate(line.stops))
    return f"buses {line.buses}\n" + "".join(records)


def run(command, line, *options):
    arguments = [os.environ["PROGRAM"], command, "-", *map(str, options)]
    return subprocess.check_output(arguments, input=file_text(line), text=True).splitlines()


# Comparing the two


class Case(NamedTuple):
    """Given the written line and these options, the program should answer for the modeled line."""

    written: Line
    options: list
    modeled: Line


def half_unit(text):
    return Decimal("0.5").scaleb(Decimal(text).as_tuple().exponent)


def assert_rounds_to(value, error, text):
    assert abs(Decimal(text) - value) <= half_unit(text) + error, (text, value)


def compare_check(case):
    tolerance = draw_tolerance()
    options = ["--tol", tolerance, *case.options]
    headway, *modes, radius, verdict = run("check", case.written, "--top", 100, *options)
    assert headway == f"headway {model_headway(case.modeled)}"
    expected_modes, ranks = model_modes(case.modeled), []
    for mode in modes:
        k, *figures = mode.split()[1::2]
        values, bound = expected_modes[int(k)]
        for value, figure in zip(values, figures):
            assert_rounds_to(value, bound, figure)
        ranks.append((-Decimal(figures[2]), int(k)))
    assert ranks == sorted(ranks)
    assert sorted(k for _, k in ranks) == list(range(1, case.modeled.buses // 2 + 1))
    assert radius == f"radius {modes[0].split()[-1]}"
    assert verdict == f"verdict {model_verdict(-ranks[0][0], tolerance)}"

    top = rng.randint(1, 5)
    shorter = run("check", case.written, "--top", top, *options)
    assert shorter == [headway, *modes[:top], radius, verdict]


def compare_sweep(case, stops, at):
    direction, tolerance = rng.choice(["forward", "backward"]), draw_tolerance()
    step = draw(1, rng.choice([5, 50, 1000]))
    start = draw(0, rng.choice([0, 100, 1000]))
    end = min(start + rng.randint(0, 30) * step + draw(0, 1), Decimal(1))
    options = ["--gain", direction, "--from", start, "--to", end, "--step", step, *at]
    options += ["--tol", tolerance, *case.options]
    *printed, first_stable, best = run("sweep", case.written, *options)

    gains = [gain for gain in (start + count * step for count in range(1001)) if gain <= end]
    assert len(printed) == len(gains)
    trials = []
    for gain, text in zip(gains, printed):
        figure = text.split()[3]
        assert_rounds_to(*model_radius(with_gain(case.modeled, direction, gain, stops)), figure)
        verdict = model_verdict(Decimal(figure), tolerance)
        assert text == f"gain {gain} radius {figure} {verdict}"
        trials.append((Decimal(figure), gain, verdict))

    stable = [gain for _, gain, verdict in trials if verdict == "stable"]
    assert first_stable == f"first-stable {min(stable, default='none')}"
    assert best == f"best {min(trials)[1]}"


def compare_place(case, candidates, at):
    direction, tolerance = rng.choice(["forward", "backward"]), draw_tolerance()
    gain, limit = draw(0, rng.choice([100, 1000])), rng.choice([1, 2, 3, 20])
    options = ["--gain", direction, "--value", gain, "--max", limit, "--tol", tolerance, *at]
    start, *additions, stops, ended = run("place", case.written, *options, *case.options)

    def radius_with(chosen):
        return model_radius(with_gain(case.modeled, direction, gain, chosen))

    def read_radius(text, label, chosen):
        figure = text.split()[-2]
        verdict = model_verdict(Decimal(figure), tolerance)
        assert text == f"{label} radius {figure} {verdict}"
        assert_rounds_to(*radius_with(chosen), figure)
        return figure, verdict

    def assert_none_beats(figure, chosen, earlier_than):
        """No candidate may round below the figure, and no earlier one may round to it."""
        for stop in set(candidates) - set(chosen):
            radius, error = radius_with([*chosen, stop])
            margin = half_unit(figure) if stop < earlier_than else -half_unit(figure)
            assert radius + error >= Decimal(figure) + margin, (stop, figure)

    chosen = []
    present, verdict = read_radius(start, "start", chosen)
    for text in additions:
        stop = int(text.split()[1][1:])
        assert verdict != "stable" and len(chosen) < limit
        assert stop in candidates and stop not in chosen
        figure, verdict = read_radius(text, f"add S{stop}", [*chosen, stop])
        assert Decimal(figure) < Decimal(present)
        assert_none_beats(figure, chosen, earlier_than=stop)
        chosen, present = [*chosen, stop], figure

    assert stops == f"stops {len(chosen)} {','.join(f'S{stop}' for stop in sorted(chosen))}".strip()
    ending = "stable" if verdict == "stable" else "limit" if len(chosen) == limit else "stalled"
    assert ended == f"ended {ending}"
    if ending == "stalled":
        assert_none_beats(present, chosen, earlier_than=0)


def compare_trace(case):
    delay, laps = draw(0, int(model_headway(case.modeled) * 1000) - 1), rng.randint(1, 20)
    *printed, closing = run("trace", case.written, "--delay", delay, "--laps", laps, *case.options)
    rows, expected_closing = model_trace(case.modeled, delay, laps)
    assert closing == expected_closing and len(printed) == len(rows)
    for row, text in zip(rows, printed):
        fields = text.split()[2:]
        assert len(fields) == case.modeled.buses
        for value, field in zip(row, fields):
            assert_rounds_to(value, Decimal("1e-8"), field)


def compare_without_plans(case):
    compare_check(case)
    compare_sweep(case, *all_stops(case.modeled))
    compare_trace(case)


def compare_with_plans(case):
    line = case.modeled
    stops, at = rng.choice([all_stops(line), draw_list(line)])
    direction, gain = rng.choice(["forward", "backward"]), draw(0, rng.choice([100, 1000]))
    plan = ["--gain", direction, "--value", gain, *at]
    planned = Case(case.written, plan + case.options, with_gain(line, direction, gain, stops))
    compare_check(planned)
    compare_trace(planned)
    compare_sweep(case, *draw_list(line))

    # The model is too slow to try every stop of a long line.
    compare_place(case, *((stops, at) if len(stops) <= 6 else draw_list(line)))


def draw_case(demand):
    """Takes None to leave --demand out."""
    if demand is None:
        line = draw_line(100)
        return Case(line, [], line)
    line = draw_line(demand)
    return Case(line, ["--demand", demand], with_demand(line, demand))


comparisons = [compare_without_plans, compare_with_plans]
demands = [0, 1, 50, 100, 150, 1000, *range(7, 1000, 15)]
cases = [(compare, None) for compare in comparisons for _ in range(300)]
cases += [(compare, demand) for compare in comparisons for demand in demands]
for compare, demand in cases:
    case = draw_case(demand)
    try:
        compare(case)
    except Exception:
        print(file_text(case.written), *case.options)
        raise
