# Headway bunching stability checker

Tells a bus planner whether a small delay on a circular line dies away, or grows until buses bunch.
SPEC.md gives the model, the file format and the exit codes, and NOTES.md settles what it leaves open.

    check FILE [--tol T] [--top K]
    sweep FILE --gain forward|backward --from A --to B --step C [--tol T]
    trace FILE --delay D --laps L

`check` prints the dominant modes of one lap and a verdict. `sweep` looks for a holding gain that
makes the line stable. `trace` follows one late bus, lap by lap. FILE may be `-` for standard input.

## Running it

    stet build
    printf 'buses 2\nstop A 500 40 2 6 0 0\n' > tmp/line.txt
    tmp/main check tmp/line.txt
    tmp/main sweep tmp/line.txt --gain forward --from 0 --to 0.5 --step 0.1
    tmp/main trace tmp/line.txt --delay 100 --laps 10

This line is unstable, with a radius of 1.400000. The first of those gains to make it stable is
0.300. With no holding, the delay bunches bus 2 in lap 4.

## Where a trace can be wrong

`trace` works in binary64, and gives no warning when that isn't enough. If a stretch of stops
multiplies a delay by billions, trust `check` over `trace`, whose rounding errors grow just as much.
From about 10^16 times, the closing line can be wrong either way. In these examples every stop is
`stop NAME 60 0 0 0 FORWARD BACKWARD`, and the options are `--delay 60 --laps 20`.

- False bunching: 2 buses, one stop with the gains `0.27 0.23`, then 38 with `0.9 1`. The first stop
  removes the delay and the radius is 0.000000, but `trace` bunches in lap 2.
- Missed bunching: 3 buses, 30 stops with `0.32 0.34`, then 170 with `1 1`. The radius is 1.606938
  and the exact model bunches in lap 9, but `trace` ends with `spaced laps 20`.

## What's proved

Each proof covers the calls that return. Only working out the headway is proved never to panic.
Elsewhere, overflow, indexes and the ranges of the spec's limits are checked at run time, where the
compiler doesn't prove them safe. The proofs start from the line and the options as they were read.
Reading those, handing them and H to each command, writing numbers as text, and printing each
failure's message with its exit code are only tested.

- **The steady state** (P1, R1 to R3; src/steady.stet, src/main.stet). A line gets a headway exactly
  when no stop is saturated and the line isn't overloaded, and no command answers for any other.
  The right reason for a refusal is found, and so is the first saturated stop. H is the exact
  headway, rounded to the nearest millisecond, halves up.
- **The verdict** (P2; src/verdicts.stet). A radius is undecided exactly when it's within the
  tolerance of 1, stable exactly when it's below that band, and unstable exactly when it's above.
- **The worst modes** (P3, R7; src/ranking.stet, src/modes.stet, src/checking.stet). Of all the modes
  from 1 to N/2, the ranking gives the first K in R7's order, or all if there are fewer. None that's
  left out outranks one that's given. `check` ends with the largest of their modulus figures as the
  radius, and with the verdict on it. Working out each mode's eigenvalue and figure, and printing the
  `mode` lines, is only tested.
- **A sweep** (P4, P7, R9, R10; src/sweeping.stet). It tries exactly the gains of R9, each at every
  stop and with the other gain unchanged. Each gets the radius and verdict that `check` gives that
  line. Of all those gains, the first stable one is the least that's stable, and there's none exactly
  when no gain is. The best has the least radius, and is the smallest that does. Writing the gains
  and their results as text is only tested.
- **A trace** (R4, R11; src/feedback.stet, src/tracing.stet). Given a stop's a and b, passing it
  changes every headway from the old values by R4's formula, in binary64. A trace is refused exactly
  when D ≥ H. Working out a and b, the starting headways, running the laps, rounding and finding the
  bunched bus are only tested.
- **Names** (src/line_file.stet). The line that's read never has two stops of the same name. That a
  file which repeats a name is refused is only tested.
- **Exit 0 means a whole answer** (src/main.stet). Nothing is written to standard output until the
  answer is finished, and it's written once. A run exits with 0 exactly when that write succeeds.
  A write that fails, as on a full disk, may leave the start of the answer behind.

## What's only tested

- P5 (the eigenvalues are those of a lap) and P6 (headways keep their sum), on generated lines. R5's
  cutoff for a zero factor is tested from both sides, with the least factors that a line can have.
- A sweep's printed lines, on generated lines and the longest sweep: each `gain` line against `check`
  (P7), and the closing lines against the `gain` lines.
- The output of all three commands, against a 60-digit model in test/reference.py, on lines of up to
  40 buses and 60 stops.
- Reading the file, against a plain reader, on every one-byte edit of a sample and on generated edits.
- The options, with both ends of every range, and each failure's message and their order.
- The largest inputs, in test/largest.sh. Measured by hand, the largest sweep or trace takes under a
  second, and memory doesn't grow with the size of the file.
