# Headway bunching stability checker

Tells a bus planner whether a small delay on a circular line dies away, or grows until buses bunch.
SPEC.md gives the model, the file format and the exit codes, and NOTES.md settles what it leaves open.

    check FILE [--tol T] [--top K] [PLAN] [--demand P]
    sweep FILE --gain forward|backward --from A --to B --step C [--at LIST] [--tol T] [--demand P]
    trace FILE --delay D --laps L [PLAN] [--demand P]
    place FILE --gain forward|backward --value G --max M [--at LIST] [--tol T] [--demand P]

`check` prints the dominant modes of one lap and a verdict. `sweep` looks for a holding gain that
makes the line stable. `trace` follows one late bus, lap by lap. `place` chooses up to M stops to hold
buses at. FILE may be `-` for standard input.

LIST is stop names joined by commas, and without it a command uses all stops. PLAN is
`--gain forward|backward --value G [--at LIST]`, and gives the answer for a file with that written in.
`--demand P` tries a busier or quieter hour, with P percent of the file's passengers at every stop.
P is an integer from 0 to 1000, and is 100 by default.

## Running it

    stet build
    printf 'buses 2\nstop A 500 40 2 6 0 0\n' > tmp/line.txt
    tmp/main check tmp/line.txt
    tmp/main sweep tmp/line.txt --gain forward --from 0 --to 0.5 --step 0.1
    tmp/main trace tmp/line.txt --delay 100 --laps 10

This line is unstable, with a radius of 1.400000. The first of those gains to make it stable is
0.300. With no holding, the delay bunches bus 2 in lap 4.

## Choosing and trying control stops

This line is unstable. As it stands, a bus that's 60 seconds late causes bunching in lap 4.

    $ cat tmp/five.txt
    buses 6
    stop Depot 300 30 0.5 3 0 0
    stop Market 240 20 3 3 0 0
    stop School 280 20 1 3 0 0.05
    stop Station 320 40 4 3 0.1 0
    stop Park 260 20 1.5 2 0 0

First choose the stops, with a guess at the gain:

    $ tmp/main place tmp/five.txt --gain forward --value 0.2 --max 3
    start radius 1.801800 unstable
    add School radius 1.118742 unstable
    add Market radius 0.965925 stable
    stops 2 Market,School
    ended stable

Then tune the gain at those stops:

    $ tmp/main sweep tmp/five.txt --gain forward --from 0.1 --to 0.7 --step 0.2 --at Market,School
    gain 0.100 radius 1.219680 unstable
    gain 0.300 radius 0.886958 stable
    gain 0.500 radius 0.794817 stable
    gain 0.700 radius 0.790187 stable
    first-stable 0.300
    best 0.700

A gain of 0.5 does nearly as well as the best, with less holding. Follow the late bus under that plan:

    $ tmp/main trace tmp/five.txt --delay 60 --laps 3 --gain forward --value 0.5 --at Market,School
    lap 0 336.923 216.923 276.923 276.923 276.923 276.923
    lap 1 298.568 282.232 253.626 269.389 278.575 279.148
    lap 2 287.182 288.870 272.018 262.582 271.569 279.317
    lap 3 282.482 286.866 281.190 269.522 267.097 274.381
    spaced laps 3

The file holds an average hour, so check that plan in the peak too, with a fifth more passengers:

    $ tmp/main check tmp/five.txt --gain forward --value 0.5 --at Market,School --demand 120 --top 1
    headway 281.768
    mode 1 re 0.703075 im -0.431535 modulus 0.824946
    radius 0.824946
    verdict stable

It's still stable. The first guess of 0.2 at those stops would not be: its radius rises from 0.965925
to 1.014160.

`place` chooses one stop at a time, and that doesn't always find the best set. On this line, with
`--gain backward --value 0.85 --max 2`, it reaches a radius of 1.104639 with Depot and Station, where
Depot and Park would give 1.079971. So ending with `limit` or `stalled` doesn't show that no set of
stops would make a line stable.

Radii are compared as printed, so at an exact rounding tie `place` may pass over a stop for an
identical later one, and the plan is just as good.

## Where a trace can be wrong

`trace` works in binary64, and gives no warning when that isn't enough. If a stretch of stops
multiplies a delay by billions, trust `check` over `trace`, whose rounding errors grow just as much.
From about 10^16 times, the closing line can be wrong either way. In these two examples every stop is
`stop NAME 60 0 0 0 FORWARD BACKWARD`, and the options are `--delay 60 --laps 20`.

- False bunching: 2 buses, one stop with the gains `0.27 0.23`, then 38 with `0.9 1`. The first stop
  removes the delay and the radius is 0.000000, but `trace` bunches in lap 2.
- Missed bunching: 3 buses, 30 stops with `0.32 0.34`, then 170 with `1 1`. The radius is 1.606938
  and the exact model bunches in lap 9, but `trace` ends with `spaced laps 20`.

**Low gains don't make a trace safe.** A long stretch of ordinary stops with no holding is enough.
Take 40 buses and the stops S0 to S499: 200 of `10 0 0 0 0.25 0.25`, then 300 of `10 0 2 3 0 0`.
`check` rightly calls this line stable, with a radius of 0.436383. But `trace --delay 60 --laps 20`
ends with `bunched lap 1 stop S453 bus 23`, where exact arithmetic gives `spaced laps 20`.

## What's proved

The proofs cover what's decided from a line and its radii. These gaps apply to all of them:

- **The radius itself is only tested.** That includes working out each mode's eigenvalue and rounding
  it. So it's proved that a verdict fits its radius, but not that a line called stable really is.
- **Reading is only tested.** That includes the file, the options and their defaults, and handing each
  command its own options and plan.
- **The printed text is only tested.** That includes writing each result as text, passing that text on
  unchanged to be printed, and each failure's message and exit code.
- **A crash or a hang isn't ruled out.** The proofs speak of work that finishes. Only scaling the rates
  and working out the headway are proved never to crash. Elsewhere, an overflow or a value out of range
  that the compiler can't rule out is caught at run time, and stops the program.

With those gaps, these rules are proved:

- **Demand** (P11, P12, R17; src/demand.stet, src/main.stet). Every stop's rate becomes RATE × P / 100,
  rounded to the nearest thousandth, halves up, and nothing else changes. At 100 the line is just the
  file's, and at 0 it has no passengers. The headway, any plan and all four commands start from that
  scaled line.
- **The steady state** (P1, R1 to R3; src/steady.stet, src/main.stet). A line gets a headway exactly
  when no stop is saturated and the line isn't overloaded, and no command answers for any other.
  The right reason for a refusal is found, and so is the first saturated stop. H is the exact
  headway, rounded to the nearest millisecond, halves up.
- **The verdict** (P2; src/verdicts.stet). A radius is undecided exactly when it's within the
  tolerance of 1, stable exactly when it's below that band, and unstable exactly when it's above.
- **The worst modes** (P3, R7; src/ranking.stet, src/modes.stet, src/checking.stet). All the modes from
  1 to N/2 are ranked, with the largest modulus first, and a tie goes to the smaller k. `check` takes
  the largest modulus as the radius, and gives the verdict on it. That its `mode` lines show the first
  K of that ranking is only tested.
- **Lists and plans** (P8, R14, R15; src/plans.stet). A list selects just the stops that it names,
  whatever its order, and without one all are selected. It's refused exactly when the line lacks one
  of its names, and the first such name is found. A plan sets the chosen gain at the selected stops,
  and changes nothing else.
- **A sweep** (P4, P7, R9, R10; src/sweeping.stet). It tries A, A + C and so on up to B, each at the
  selected stops and with all other gains unchanged. Each gets the radius and verdict that `check`
  gives that line. `first-stable` is the least of those gains that's stable, and is `none` exactly
  when none is. `best` is the one with the least radius, and a tie goes to the smaller gain.
- **Choosing stops** (P9, P10, R16; src/placing.stet). Each radius is the one that `check` gives the
  line with the stops so far written in. Each added stop lowers it, no remaining candidate would have
  lowered it more, and a tie goes to the earlier stop. No stop is chosen twice or from outside the
  list, and no more than M are. The search stops at the first stable radius, and ends with `stable`
  exactly then. Otherwise it ends with `limit` if M stops are chosen, and with `stalled` only if no
  remaining candidate lowers the radius. The verdict beside each radius, and the names on the `add`
  and `stops` lines, are only tested.
- **A trace** (R4, R11; src/feedback.stet, src/tracing.stet). A delay is refused exactly when it's at
  least the headway. The step for one stop follows R4's formula, in binary64. The rest of a trace is
  only tested: each stop's a and b, the starting headways, running the laps, rounding and finding the
  bunched bus.
- **Names** (src/line_file.stet). The line that's read never has two stops of the same name. That a
  file which repeats a name is refused is only tested.
- **Exit 0 means that the answer was written** (src/main.stet). Nothing is written to standard output
  until the answer is finished, and it's written once. A run exits with 0 exactly when that write
  succeeds. A write that fails, as on a full disk, may leave the start of the answer behind.

## What's only tested

- P5 (the eigenvalues are those of a lap) and P6 (headways keep their sum), on generated lines. R5's
  cutoff for a zero factor is tested from both sides, with the least factors that a line can have.
- A sweep's printed lines, on generated lines and the longest sweep: each `gain` line against `check`
  (P7), and the closing lines against the `gain` lines.
- `check` and `trace` with a plan, against the same commands on an edited file (P8). `place`, against
  choosing by hand with `check`. Both are on generated lines.
- All four commands with `--demand`, against the same commands on a file with the scaled rates written
  in, on generated lines.
- The output of all four commands, with and without lists, plans and demand, against a 60-digit model
  in test/reference.py, on lines of up to 40 buses and 60 stops. There `place` has up to six candidates.
- Reading the file, against a plain reader, on every one-byte edit of a sample and on generated edits.
- The options, with both ends of every range, and each failure's message and their order.
- That no figure changes when a mode's product is cut off below 10^−250, for speed. It's compared with
  the whole product, on generated lines and on lines that shrink it and grow it again.
- That a line's rates and gains don't slow `place` or `sweep` down. test/speed.py times them against
  the same work on an ordinary line.
- The largest inputs, in test/largest.sh. Measured by hand, the largest sweep or trace takes under half
  a second, and the largest `place` about two seconds, whatever the rates and gains. Memory doesn't
  grow with the size of the file.
