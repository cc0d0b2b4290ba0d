# Reviews

## 2027-01-06, of 26a733a

I found no wrong answer that SPEC.md rules out, and one minor bug, of speed.

### Bug: `place` can take 18 seconds

    awk 'BEGIN { print "buses 200"; for (i = 0; i < 500; i++) {
      g = 1 / (3.1 + 0.9 * cos(i))
      if (i < 377) printf "stop S%d 60 0 0 0 %.3f %.3f\n", i, g, g
      else printf "stop S%d 60 0 0.2 3 0 0\n", i } }' > tmp/slow.txt
    time tmp/main place tmp/slow.txt --gain forward --value 0.02 --max 20 --tol 0.15

- Right: an answer in "a few seconds at most", which SPEC.md's Limits promise for the largest line
  with M at 20. README.md says two to three.
- Seen: 17 to 18 seconds, in three runs. With 100 in place of 377, the line is as large and 20 stops
  are chosen too, but it takes 2.3 to 2.7 seconds.
- I built this line to be slow, and a planner is unlikely to have it. A plainer one takes about 6
  seconds: 330 stops with both gains at 0.28, the rest as above, and `--tol 0.1`. Five other lines of
  this size took 2.2 to 3.2. All times are from one Intel Xeon, and other processors may differ.

### For the owner to decide

**`trace` can miss bunching, or report it falsely, with no warning.** R13 allows this and README.md
names it, so it isn't counted as a bug. I ran both of README.md's examples beside a 150-digit model.
One prints `spaced laps 20` where the model bunches in lap 9, and the other prints
`bunched lap 2 stop S38 bus 2` where the model never bunches. The headways go wrong sooner than the
closing line does: with 30 stops of `0.9 1` in place of 38, lap 1 is `929.905 930.095`, and should be
`930.000 930.000`. It takes dozens of stops in a row with gains near 1, and no drawn line showed it.
Is the warning in README.md enough, or should `trace` itself warn?

### Tried, with nothing found

- About 100,000 drawn runs of all four commands, against a model written afresh from SPEC.md. They
  had up to 200 buses and 44 stops, and mixed demand, plans, lists, ties, the ends of the ranges, names
  such as `stop` and `--at`, long runs of zeros, damaged files and bad options. All matched, except
  that 40 differed by one in a last digit, as a rounding tie may (R13).
- README.md's examples on the five-stop line, and demand on both sides of a rate's rounding tie.
- Twelve odd file names, links, a folder, a pipe that pauses inside a number or a CRLF, a file given
  twice over, the program's own output as input, closed streams and a full disk. A file that's cut
  short at the end of a record or inside its last number is read as it stands, as the format requires.
- The largest sweeps and traces, which took under half a second, or 2 seconds for a sweep of the slow
  line above.
