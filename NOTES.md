# Notes

## Open questions about the spec
- **What is a group's error?** It's taken as missed plus invented steps, over the group's true
  steps. Comparing totals alone would let steps invented in a car hide steps missed in a shuffle.
- **When is a counted step the marked one?** It belongs to the nearest mark, if that's within 300 ms
  (an option). This assumes that marks were made on the wrist's clock, at about the jolt of the step.
- **Does "nobody's recordings" mean people or recordings?** People: all of a person's recordings go
  to one side.

## Rules that must always hold
1. Each lane counts exactly the steps that the plain detector would, including those that were held
   back until a rhythm was confirmed.
2. No other candidate does better for its worst group than the chosen settings do for theirs.
3. Nobody's recordings are used for both tuning and the final check.
4. No group is left out of the tuning or of the final check.
5. The stretches hold every missed and every invented step, and nothing else, and they add up to the
   errors that are reported.
6. No motion, however violent or long, overflows the detector.
