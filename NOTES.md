# Notes

## Open questions
- R13 has `trace` use binary64, and doesn't bound its error. On a line whose stops shrink a delay and
  then grow it again by billions of times, rounding noise can reach the printed headways. From about
  10^16 times, the closing line can be wrong either way, though `check` is still right. Should
  `trace` warn of such a line, refuse it, or use more precision? Each would change the spec, so today
  it does none of them. In these examples every stop is `stop NAME 60 0 0 0 FORWARD BACKWARD`, and the
  options are `--delay 60 --laps 20`.
  - False bunching: 2 buses, one stop with the gains `0.27 0.23`, then 38 with `0.9 1`. The first stop
    removes the delay and the radius is 0.000000, but `trace` bunches in lap 2.
  - Missed bunching: 3 buses, 30 stops with `0.32 0.34`, then 170 with `1 1`. The radius is 1.606938
    and the exact model bunches in lap 9, but `trace` ends with `spaced laps 20`.
- Does P5 mean an exact lap? It's read that way. A wave that's carried through a long lap in binary64
  can miss R13's bound, because its rounding noise grows with the fastest mode, and not with its own.

## Rules that must always hold
1. A line with no steady state never gets an answer, and a line that has one is never called
   saturated or overloaded.
2. A line is never called stable or unstable when its radius is within my tolerance of 1, and never
   gets the opposite verdict.
3. No mode that's left out is worse than one that I'm shown, so the radius is the worst mode's.
4. `first-stable` is the least gain that was found stable, and is `none` only if no gain was.
5. The commands describe the same line: a sweep says what `check` would say of each gain, and the
   eigenvalues are those of the lap that `trace` runs.
6. A trace neither makes nor loses time: each lap's headways add up to N × H, within P6's bound.
7. A bad file or command line gets one line that names the first fault, and no partial answer.

## Other rules
- FILE is the second argument even if it looks like an option, so `check --tol` reads a file of that
  name. There's no `--help`.
- A CR ends a line only just before an LF. Any other CR outside a comment is malformed, even at the
  end of the file, and so is a byte-order mark.
- The input is read to its end before a malformed line is reported, since `cannot read` comes first.
- In a message, an argument's control characters and invalid bytes are escaped, to keep it one line.
- If the output can't be written, the program prints `cannot write: ` and a reason, and exits with 1.
- H may round to 0.000. `check` and `sweep` still answer, and `trace` says `delay too large`.
- `trace` holds each headway as H, exactly, plus a binary64 excess, so a small delay isn't lost beside
  a long headway. A headway that's exactly halfway between two milliseconds may round either way
  (R13), unlike H.
