#!/usr/bin/env python3
"""Checks that a line's rates and gains don't slow $PROGRAM down.

Each run is timed against the same work on an ordinary line of the same size, so that the speed of
the machine doesn't matter.
"""
import functools
import math
import os
import random
import resource
import subprocess

MAX_SLOWDOWN = 2
ATTEMPTS = 3
PLACE = "place - --gain forward --value 0.02 --max 20 --tol {}"
SWEEP = "sweep - --gain forward --from 0 --to 1 --step 0.001 --at S499"
SHORT_SWEEP = SWEEP.replace("0.001", "0.01")
rng = random.Random(1)


def largest_line(stops):
    """Takes RATE, BOARD, FORWARD and BACKWARD for the first stops. The rest have no holding."""
    stops = stops + ["0.2 3 0 0"] * (500 - len(stops))
    return "buses 200\n" + "".join(f"stop S{at} 60 0 {stop}\n" for at, stop in enumerate(stops))


def unevenly_held(count):
    gains = (1 / (3.1 + 0.9 * math.cos(at)) for at in range(count))
    return largest_line([f"0 0 {gain:.3f} {gain:.3f}" for gain in gains])


def drawn_stretch(count):
    """Returns stops of one kind, which may shrink a delay or grow it."""
    rate, board = rng.choice([(0, 0), (0.001, 0.001), (rng.randint(0, 7999) / 1000, 3)])
    forward, backward = rng.randint(0, 1000), rng.choice([0, rng.randint(0, 1000)])
    return [f"{rate} {board} {forward / 1000} {backward / 1000}"] * count


def drawn_holding(count):
    """Returns stops with gains from some range. Each of them all but removes some modes."""
    least = rng.randint(200, 400)
    most = least + rng.randint(0, 200)
    gains = (rng.randint(least, most) / 1000 for _ in range(count))
    return [f"0 0 {gain} {gain}" for gain in gains]


def run(command, line):
    """Returns the lines of the output, and the processor time that it took."""
    before = resource.getrusage(resource.RUSAGE_CHILDREN)
    output = subprocess.check_output([os.environ["PROGRAM"], *command.split()], input=line, text=True)
    after = resource.getrusage(resource.RUSAGE_CHILDREN)
    return output.splitlines(), after.ru_utime + after.ru_stime - before.ru_utime - before.ru_stime


def run_at_usual_speed(command, line):
    """Returns the lines of the output. A busy machine can slow any one run, so it gets a few."""
    slowdowns = []
    for attempt in range(ATTEMPTS):
        output, seconds = run(command, line)
        slowdowns.append(seconds / usual_seconds(command, attempt))
        if slowdowns[-1] <= MAX_SLOWDOWN:
            return output
    raise AssertionError(f"{line}{command} took {min(slowdowns):.1f} times as long as usual")


@functools.cache
def usual_seconds(command, _attempt):
    """Returns the command's time on an ordinary line.

    The attempt is only part of the cache's key. It gives each retry a timing of its own, so that
    one unusually quick timing can't fail them all.
    """
    return run(command, unevenly_held(100))[1]


def expect_placed(line, tolerance, first_stop, millionths):
    """Expects 20 stops in a row to be chosen. The radii begin with that of the start."""
    names = [f"S{first_stop + count}" for count in range(20)]
    labels = ["start", *(f"add {name}" for name in names)]
    expected = [f"{label} radius 0.{radius} undecided" for label, radius in zip(labels, millionths)]
    expected += [f"stops 20 {','.join(names)}", "ended limit"]
    output = run_at_usual_speed(PLACE.format(tolerance), line)
    assert output == expected, output


run_at_usual_speed(SWEEP, unevenly_held(377))
expect_placed(unevenly_held(377), "0.15", 377, [
    882649, 882641, 882632, 882623, 882614, 882606, 882597, 882588, 882580, 882571, 882562,
    882553, 882545, 882536, 882527, 882519, 882510, 882501, 882493, 882484, 882475,
])
expect_placed(largest_line(["0 0 0.28 0.28"] * 330), "0.1", 330, [
    913609, 913600, 913591, 913582, 913573, 913564, 913555, 913546, 913536, 913527, 913518,
    913509, 913500, 913491, 913482, 913473, 913464, 913455, 913446, 913437, 913428,
])

# A sweep works out radii just as place does, and takes a tenth of the time.
# Few lines are slow, so a short one picks out the likeliest.
for draw in [drawn_stretch, drawn_holding]:
    lines = [largest_line(draw(rng.randint(200, 500))) for _ in range(150)]
    for line in sorted(lines, key=lambda line: run(SHORT_SWEEP, line)[1])[-5:]:
        run_at_usual_speed(SWEEP, line)
