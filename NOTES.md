# Notes

## Open questions
- R13 bounds the error of `check`, but not of `trace`. On a line whose stops shrink a delay by 16 or
  more orders of magnitude and then grow it again, binary64 rounding noise grows too, so `trace` can
  report bunching where `check` says stable. Should `trace` warn of that? Today it doesn't.

## Rules that must always hold
1. A line with no steady state never gets an answer, and a line that has one is never called
   saturated or overloaded.
2. A line is never called stable or unstable when its radius is within my tolerance of 1, and never
   gets the opposite verdict.
3. No mode that's left out is worse than one that I'm shown, so the radius is the worst mode's.
4. `first-stable` is the least gain that was found stable, and is `none` only if no gain was.
5. The commands describe the same line: a sweep says what `check` would say of each gain, and the
   eigenvalues are those of the lap that `trace` runs.
6. A trace neither makes nor loses time: each lap's headways add up to N × H.
7. A bad file or command line gets one line that names the first fault, and no partial answer.
