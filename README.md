# Headway bunching stability checker

This program tells a bus planner whether a small delay on a circular line dies away, or grows until
buses bunch. It also helps to choose where to hold buses, and how firmly, so that they stay apart.

A bus's **headway** is the time since the bus ahead. A late bus has a longer headway, so it finds more
passengers waiting and falls further behind, until the next bus catches it up. Holding buses at a stop
can undo that. A **gain** says how firmly: it's the seconds by which the holding changes for each
second that a headway is too long.

## Checking a line

From the top of the checkout, build the program and write a file that describes a line:

```sh
stet build
cat > tmp/five.txt <<END
buses 6
stop Depot 300 30 0.5 3 0 0
stop Market 240 20 3 3 0 0
stop School 280 20 1 3 0 0.05
stop Station 320 40 4 3 0.1 0
stop Park 260 20 1.5 2 0 0
END
```

The file gives the number of buses, and then the stops in travel order. Each stop has a name and six
numbers:

| Number | At Station | What it means |
|-|-|-|
| RUN | 320 | The seconds that it takes to reach the next stop. The last stop leads to the first. |
| FIXED | 40 | The seconds of door time and planned holding. |
| RATE | 4 | The passengers who arrive each minute. |
| BOARD | 3 | The seconds that each passenger takes to board. |
| FORWARD | 0.1 | The gain, from 0 to 1, by which a bus is held less when the gap ahead is long. |
| BACKWARD | 0 | The gain, from 0 to 1, by which a bus is held more when the gap behind is long. |

Now check the line:

    $ tmp/main check tmp/five.txt
    headway 276.923
    mode 3 re 1.801800 im 0.000000 modulus 1.801800
    mode 2 re 1.507006 im 0.513367 modulus 1.592047
    mode 1 re 1.116555 im 0.410788 modulus 1.189723
    radius 1.801800
    verdict unstable

- The first line gives the headway, in seconds, when the buses are evenly spaced.
- A **mode** is a pattern of long and short headways, and every delay is a mix of them. Mode k makes k
  waves around the fleet, so with six buses, mode 3 is long and short by turns.
- A mode's **modulus** is what one lap multiplies its size by. `re` and `im` are the two parts of its
  eigenvalue, a complex number that also says how the pattern shifts from bus to bus.
- The **radius** is the largest modulus. Here the worst pattern grows by 80% on every lap.
- The **verdict** is `stable` if the radius is below 1, so that delays die away, and `unstable` if it's
  above 1. But it's `undecided` if the radius is within a tolerance of 1.

## Making it stable

As this line stands, a bus that's 60 seconds late causes bunching in lap 4. First let `place` choose up
to three stops to hold buses at, with a guess at the gain:

    $ tmp/main place tmp/five.txt --gain forward --value 0.2 --max 3
    start radius 1.801800 unstable
    add School radius 1.118742 unstable
    add Market radius 0.965925 stable
    stops 2 Market,School
    ended stable

Then let `sweep` try a range of gains at those stops:

    $ tmp/main sweep tmp/five.txt --gain forward --from 0.1 --to 0.7 --step 0.2 --at Market,School
    gain 0.100 radius 1.219680 unstable
    gain 0.300 radius 0.886958 stable
    gain 0.500 radius 0.794817 stable
    gain 0.700 radius 0.790187 stable
    first-stable 0.300
    best 0.700

A gain of 0.5 does nearly as well as the best, with less holding. Use `trace` to follow the late bus
under that plan. It prints every bus's headway after each lap:

    $ tmp/main trace tmp/five.txt --delay 60 --laps 3 --gain forward --value 0.5 --at Market,School
    lap 0 336.923 216.923 276.923 276.923 276.923 276.923
    lap 1 298.568 282.232 253.626 269.389 278.575 279.148
    lap 2 287.182 288.870 272.018 262.582 271.569 279.317
    lap 3 282.482 286.866 281.190 269.522 267.097 274.381
    spaced laps 3

The file holds an average hour, so check that plan in the peak too, with a fifth more passengers:

    $ tmp/main check tmp/five.txt --gain forward --value 0.5 --at Market,School --demand 120 --top 1
    headway 281.768
    mode 1 re 0.703075 im -0.431535 modulus 0.824946
    radius 0.824946
    verdict stable

It's still stable. The first guess of 0.2 at those stops would not be: its radius rises from 0.965925
to 1.014160.

## Commands

    check FILE [--tol T] [--top K] [PLAN] [--demand P]
    sweep FILE --gain forward|backward --from A --to B --step C [--at LIST] [--tol T] [--demand P]
    trace FILE --delay D --laps L [PLAN] [--demand P]
    place FILE --gain forward|backward --value G --max M [--at LIST] [--tol T] [--demand P]

- FILE may be `-` for standard input.
- T is the verdict's tolerance, which is 0.001 by default. K is how many modes to show, 3 by default.
- LIST is stop names joined by commas. Without it, a command uses all the stops.
- PLAN is `--gain forward|backward --value G [--at LIST]`. It gives the answer that you'd get by
  writing that gain into the file at those stops.
- P is a whole percentage of the file's passengers, from 0 to 1000, and applies at every stop. It's 100
  by default.

SPEC.md gives the model, the limits and the exit codes, and NOTES.md settles what it leaves open.

## Where `place` can fall short

`place` chooses one stop at a time, and that doesn't always find the best set. On the line above, with
`--gain backward --value 0.85 --max 2`, it reaches a radius of 1.104639 with Depot and Station, where
Depot and Park would give 1.079971. So ending with `limit` or `stalled` doesn't show that no set of
stops would make a line stable.

Radii are compared as printed, so at an exact rounding tie `place` may pass over a stop for an
identical later one, and the plan is just as good.

## Where `trace` can be wrong

`trace` works to about 16 digits, and gives no warning when that isn't enough. If a stretch of stops
multiplies a delay by billions, trust `check` over `trace`, whose rounding errors grow just as much.
From about 10^16 times, the closing line can be wrong either way. In these two examples every stop is
`stop NAME 60 0 0 0 FORWARD BACKWARD`, and the options are `--delay 60 --laps 20`.

- False bunching: 2 buses, one stop with the gains `0.27 0.23`, then 38 with `0.9 1`. The first stop
  removes the delay and the radius is 0.000000, but `trace` bunches in lap 2.
- Missed bunching: 3 buses, 30 stops with `0.32 0.34`, then 170 with `1 1`. The radius is 1.606938
  and the exact model bunches in lap 9, but `trace` ends with `spaced laps 20`.

**Low gains don't make a trace safe.** A long stretch of ordinary stops with no holding is enough.
Take 40 buses and the stops S0 to S499: 200 of `10 0 0 0 0.25 0.25`, then 300 of `10 0 2 3 0 0`.
`check` rightly calls this line stable, with a radius of 0.436383. But `trace --delay 60 --laps 20`
ends with `bunched lap 1 stop S453 bus 23`, where exact arithmetic gives `spaced laps 20`.

## What's proved

A proof covers every input, while a test covers only those that were tried. The proofs here are about
what the program decides from a line and its radii. **The radius itself is only tested,** so it's
proved that a verdict fits its radius, but not that a line called stable really is.

- **The headway.** A line gets a headway exactly when passengers board faster than they arrive at
  every stop, and the fleet can keep up with them all. No command answers for any other line. The right
  reason for refusing it is found, and so is the first stop that can't cope. The headway is the exact
  one, rounded to the nearest millisecond.
- **The radius and the verdict.** All the modes are ranked by modulus, and a tie goes to the lower
  mode. `check` takes the largest as the radius. The verdict is undecided exactly when that's within
  the tolerance of 1, stable when it's below that band, and unstable when it's above.
- **Plans.** A plan sets the chosen gain at just the listed stops, or at all of them if there's no
  list, and changes nothing else. A list is refused exactly when the line lacks one of its names, and
  the first such name is found. No line that's read has two stops of the same name.
- **Demand.** Every stop's rate is scaled by the percentage and rounded to the nearest thousandth, and
  nothing else changes. At 100 the line is just the file's. All four commands start from that line.
- **`sweep`.** It tries every step of the range at the listed stops, and each gets the radius and
  verdict that `check` would give. `first-stable` is the least of those gains that's stable, and is
  `none` exactly when none is. `best` has the least radius, and a tie goes to the smaller gain.
- **`place`.** Each radius is the one that `check` would give with the stops chosen so far. Each added
  stop lowers it, no other listed stop would have lowered it more, and a tie goes to the earlier stop.
  No stop is chosen twice or from outside the list, and no more than M are. It stops at the first
  stable radius, and ends with `stable` exactly then. Otherwise it ends with `limit` if it has chosen
  M stops, and with `stalled` only if no remaining listed stop lowers the radius.
- **`trace`.** A delay is refused as too large exactly when it's at least the headway. The step that
  takes the buses past one stop follows SPEC.md's formula, in the computer's arithmetic.
- **Exit code 0.** Nothing is written to standard output until the answer is finished, and it's written
  once. The program exits with 0 exactly when that write succeeds. A write that fails, as on a full
  disk, may leave the start of the answer behind.

## What's only tested

- **Each mode's numbers, and so the radius.** They're compared with what a lap does to that pattern,
  on generated lines. All four commands are also compared with a separate model that works to 60
  digits, on lines of up to 40 buses and 60 stops, where `place` chooses among up to six.
- **The rest of a trace.** That's how strongly each stop acts, the starting headways, running the laps,
  rounding and finding the bunched bus. Tests also check that no lap makes or loses time.
- **Reading.** That's the file, the options and their defaults, and handing each command its own
  options. Tests try both ends of every range, repeated stop names and thousands of damaged files.
- **What's printed.** That's the text of every answer, including which modes `check` shows, and the
  names and verdicts that `place` shows. It's also each failure's words and exit code, and which
  failure comes first. Answers with a plan or a demand are compared with those for an edited file.
- **That it doesn't crash or hang.** The proofs speak of work that finishes, and only scaling the rates
  and working out the headway are proved never to crash. Elsewhere, a whole number that overflowed or
  left its range would stop the program.
- **Speed.** Tests run the largest inputs, and check that a line's rates and gains don't slow `place`
  or `sweep` down. For speed, a mode that shrinks below 10^−250 counts as zero, and tests check that
  this changes no printed figure. Measured by hand, the largest sweep or trace takes under half a
  second, and the largest `place` about two seconds. Memory doesn't grow with the size of the file.

## Working on the code

These two commands check the proofs and run all the tests:

    stet prove --thorough
    stet test --thorough --scripts

Start reading at src/main.stet. Each proved rule is a `claim` in the code that it's about, and comments
cite SPEC.md's rules by number. A module's tests are beside it, and those in src/end_to_end/ run whole
commands on a simulated machine. Their shared helpers are in src/samples.tests, src/sample_files.tests
and src/main.tests. The scripts in test/ run the built program.

The spec functions and the tests' slow models look like copies of the code on purpose. Keep each apart
from what it checks, so that one slip can't change both.
