# Headway bunching stability checker

Tells a bus planner whether a small delay on a circular line dies away, or grows until buses bunch.
SPEC.md gives the model, the file format and the exit codes, and NOTES.md settles what it leaves open.

    check FILE [--tol T] [--top K]
    sweep FILE --gain forward|backward --from A --to B --step C [--tol T]
    trace FILE --delay D --laps L

`check` prints the dominant modes of one lap and a verdict. `sweep` looks for a holding gain that
makes the line stable. `trace` follows one late bus, lap by lap. FILE may be `-` for standard input.

## Running it

    stet build
    printf 'buses 2\nstop A 500 40 2 6 0 0\n' > tmp/line.txt
    tmp/main check tmp/line.txt
    tmp/main sweep tmp/line.txt --gain forward --from 0 --to 0.5 --step 0.1
    tmp/main trace tmp/line.txt --delay 100 --laps 10

This line is unstable, with a radius of 1.400000. The first of those gains to make it stable is
0.300. With no holding, the delay bunches bus 2 in lap 4.

## What's proved

- P1 (src/steady.stet): Given the stops' loads, a line is accepted exactly when no stop is saturated
  and the line isn't overloaded. The saturated stop that's found is the first.
- P2 (src/verdicts.stet): A radius is undecided exactly when it's within the tolerance of 1, stable
  exactly when it's below that band, and unstable exactly when it's above.
- P3 (src/ranking.stet): The ranking gives K distinct modes, or all if there are fewer, in R7's order.
  None that's left out outranks one that's given.
- P4 (src/sweeping.stet): The first stable gain is the least one marked stable, and there's none
  exactly when no gain is. Also, the best gain has the least radius, and is the smallest that does.

These cover the functions that decide, whenever they return. Working out the loads and radii that
they're given, and printing their answers, is only tested. Overflow and indexes that the compiler
doesn't prove safe are checked at run time.

## What's only tested

- P5 (the eigenvalues are those of a lap), P6 (headways keep their sum) and P7 (`sweep` agrees with
  `check`), on generated lines.
- The headway, the figures and the trace, against a 60-digit model in test/reference.py.
- Reading the file and the options, each failure's message, and their order.
- The largest inputs, in test/largest.sh. The largest sweep or trace takes under a second, and memory
  doesn't grow with the size of the file.
