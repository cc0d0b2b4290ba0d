# Notes

## Open questions
None.

## Rules that must always hold
1. A line with no steady state never gets an answer, and a line that has one is never called
   saturated or overloaded. The line is the one at the demand that I ask about.
2. A line is never called stable or unstable when its radius is within my tolerance of 1, and never
   gets the opposite verdict.
3. No mode that's left out is worse than one that I'm shown, so the radius is the worst mode's.
4. `first-stable` is the least gain that was found stable, and is `none` only if no gain was.
5. The commands describe the same line: a sweep says what `check` would say of each gain, and the
   eigenvalues are those of the lap that `trace` runs.
6. A trace neither makes nor loses time: each lap's headways add up to N × H, within P6's bound.
7. A bad file or command line gets one line that names the first fault, and no partial answer.
8. A plan changes only the chosen gain at its own stops. Every radius, verdict and trace shown for it
   is exactly what I'd get by writing it into the file.
9. Each stop that `place` adds lowers the radius, and no remaining candidate would have lowered it
   more. It never chooses a stop twice, a stop outside my list, or more than M.
10. `place` ends with `stable` exactly when its last verdict is stable, and with `stalled` only when
    no remaining candidate lowers the radius.
11. Demand changes only the passenger rates, and changes them at every stop, whatever `--at` lists.
12. Without `--demand`, or with `--demand 100`, every answer is that for the rates in the file.
13. On any line within the limits, whatever its rates and gains, `place` with M at 20 takes a few
    seconds at most.

## Other rules
- FILE is the second argument even if it looks like an option, so `check --tol` reads a file of that
  name. There's no `--help`.
- A CR ends a line only just before an LF. Any other CR outside a comment is malformed, even at the
  end of the file, and so is a byte-order mark.
- The input is read to its end before a malformed line is reported, since `cannot read` comes first.
- In a message, an argument's control characters and invalid bytes are escaped, to keep it one line.
- If the output can't be written, the program prints `cannot write: ` and a reason, and exits with 1.
- H may round to 0.000. `trace` then says `delay too large`, and the other commands still answer.
- `trace` holds each headway as H, exactly, plus a binary64 excess, so a small delay isn't lost beside
  a long headway. A headway that's exactly halfway between two milliseconds may round either way
  (R13), unlike H.
- A name in LIST is ill-formed if no file could hold it, so one of 65 characters is a usage failure.
- `place` refuses an unknown stop even if the line is stable already, so that it would choose nothing.
