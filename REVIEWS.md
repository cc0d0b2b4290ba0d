# Reviews

## 2027-01-06, of 26a733a

I found no wrong answer that SPEC.md rules out, and one minor bug, of speed.

### Bug: `place` can take 18 seconds

    awk 'BEGIN { print "buses 200"; for (i = 0; i < 500; i++) {
      g = 1 / (3.1 + 0.9 * cos(i))
      if (i < 377) printf "stop S%d 60 0 0 0 %.3f %.3f\n", i, g, g
      else printf "stop S%d 60 0 0.2 3 0 0\n", i } }' > tmp/slow.txt
    time tmp/main place tmp/slow.txt --gain forward --value 0.02 --max 20 --tol 0.15

- Right: an answer in "a few seconds at most", which SPEC.md's Limits promise for the largest line
  with M at 20. README.md says two to three.
- Seen: 17 to 18 seconds, in three runs. With 100 in place of 377, the line is as large and 20 stops
  are chosen too, but it takes 2.3 to 2.7 seconds.
- I built this line to be slow, and a planner is unlikely to have it. A plainer one takes about 6
  seconds: 330 stops with both gains at 0.28, the rest as above, and `--tol 0.1`. Five other lines of
  this size took 2.2 to 3.2. All times are from one Intel Xeon, and other processors may differ.

### For the owner to decide

**`trace` can miss bunching, or report it falsely, with no warning.** R13 allows this and README.md
names it, so it isn't counted as a bug. I ran both of README.md's examples beside a 150-digit model.
One prints `spaced laps 20` where the model bunches in lap 9, and the other prints
`bunched lap 2 stop S38 bus 2` where the model never bunches. The headways go wrong sooner than the
closing line does: with 30 stops of `0.9 1` in place of 38, lap 1 is `929.905 930.095`, and should be
`930.000 930.000`. It takes dozens of stops in a row with gains near 1, and no drawn line showed it.
Is the warning in README.md enough, or should `trace` itself warn?

### Tried, with nothing found

- About 100,000 drawn runs of all four commands, against a model written afresh from SPEC.md. They
  had up to 200 buses and 44 stops, and mixed demand, plans, lists, ties, the ends of the ranges, names
  such as `stop` and `--at`, long runs of zeros, damaged files and bad options. All matched, except
  that 40 differed by one in a last digit, as a rounding tie may (R13).
- README.md's examples on the five-stop line, and demand on both sides of a rate's rounding tie.
- Twelve odd file names, links, a folder, a pipe that pauses inside a number or a CRLF, a file given
  twice over, the program's own output as input, closed streams and a full disk. A file that's cut
  short at the end of a record or inside its last number is read as it stands, as the format requires.
- The largest sweeps and traces, which took under half a second, or 2 seconds for a sweep of the slow
  line above.

## 2027-01-06, of 6ad61c4

A second review, of what the first left out. I found no new bug. The slow `place` above is still
open, and took 15 seconds.

### For the owner to decide

**`trace` can report false bunching with modest gains too.** The review above says that it takes
gains near 1, and both of README.md's examples have them. But a long run of ordinary stops with no
holding is enough:

    awk 'BEGIN { print "buses 40"; for (i = 0; i < 500; i++)
      print "stop S" i, (i < 200 ? "10 0 0 0 0.25 0.25" : "10 0 2 3 0 0") }' > tmp/noise.txt
    tmp/main trace tmp/noise.txt --delay 60 --laps 20

This ends with `bunched lap 1 stop S453 bus 23`. A 1,500-bit model ends with `spaced laps 20`, and
`check` rightly calls the line stable, with a radius of 0.436383. With the same stops evenly mixed,
the trace is right to the last digit. R13 allows this, so it isn't counted as a bug, and with gains
of 0.7 or less I saw it only on lines of over 190 stops. It bears on the question above, since low
gains don't show that a trace is safe. Should README.md say so, if `trace` isn't to warn?

### Seen, and allowed

`place` can pass over a stop for an identical later one, though R16 gives a tie to the earlier. Take
6 buses, eight stops S0 to S7 of `300 0 2.5 3 0 0`, and `--gain forward --value 0.025 --max 3`. It
chooses `S0,S1,S3`. Any three give exactly 5.2734375, which comes out as 5.273438 with S2 and as
5.273437 with S3. R13 lets that round either way, and the plan is just as good.

### Tried, with nothing found

- About 1,000 drawn lines against a new high-precision model, with every mode of `check`. They had
  round numbers that make ties, or 45 to 500 stops, or a load within 60 units of overloaded, and I
  traced those three kinds too. Others had a run of factors near zero and a run of factors up to 3.
  Every H, radius, verdict and closing line was right, up to a rounding tie.
- Each difference in those runs' last digits, which the first review took on trust. It was a true
  rounding tie, or an error within R13's bound, or in a trace of a nearly overloaded line. On 150 more
  such lines, whose headways are many years long, a trace was off by under one part in 10^15.
- Input from a terminal, a socket, a socket that's reset, a non-blocking pipe, a named pipe with a
  late writer, and a file that's partly read already. Output that's appended, or goes to a slow
  non-blocking pipe. Five signals during a read, an empty environment and another locale.
- A file of 5 GiB that's replaced while it's read, and a fault on line 4,294,967,301.
- File names beside a twin that differs only by escaping or Unicode form, a list of 26,001 names,
  an option with 130,000 leading zeros, and numbers just past 2^64.
