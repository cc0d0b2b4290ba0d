# Notes

## Open questions
None.

## Rules that must always hold
1. A line with no steady state at the given demand never gets an answer, and a line that has one is
   never called saturated or overloaded.
2. A line is never called stable or unstable when its radius is within the tolerance of 1, and never
   gets the opposite verdict.
3. No mode that's left out is worse than one that's shown, so the radius is the worst mode's.
4. `first-stable` is the least gain that was found stable, and is `none` only if no gain was.
5. The commands describe the same line. A gain that's given in a plan, or tried by `sweep` or `place`,
   replaces only the chosen gain at its own stops. Every radius, verdict and trace shown for it is
   exactly what `check` or `trace` gives with it written into the file. The eigenvalues are those of
   the lap that `trace` runs.
6. A trace neither makes nor loses time: each lap's headways add up to N × H, within P6's bound.
7. A bad file or command line gets one line that names the first fault, and no partial answer.
8. Each stop that `place` adds lowers the radius, and no remaining candidate would have lowered it
   more. It never chooses a stop twice, a stop outside the list, or more than M.
9. `place` ends with `stable` exactly when its last verdict is stable, and with `stalled` only when
   no remaining candidate lowers the radius.
10. Demand changes only the passenger rates, and changes them at every stop, whatever `--at` lists.
    At 100, which is the default, every answer is that for the rates in the file.
11. On any line within the limits, whatever its rates and gains, `place` with M at 20 takes a few
    seconds at most.

## Other rules
- A CR ends a line only just before an LF. Any other CR outside a comment is malformed, even at the
  end of the file, and so is a byte-order mark.
- The input is read to its end before a malformed line is reported, since `cannot read` comes first.
- A name in LIST is ill-formed if no file could hold it, so one of 65 characters is a usage failure.
- In a message, an argument's control characters and invalid bytes are escaped, to keep it one line.
- If the output can't be written, the program prints `cannot write: ` and a reason, and exits with 1.
- H may round to 0.000. `trace` then says `delay too large`, and the other commands still answer.
- `trace` holds each headway as H, exactly, plus a binary64 excess, so a small delay isn't lost beside
  a long headway.
