# Notes

## Rules that must always hold
1. Each lane counts exactly the steps that the plain detector would, including those that were held
   back until a rhythm was confirmed.
2. On the tuning recordings, the chosen settings meet every limit, and no other candidate that meets
   them all has a lower judged error for its worst group. Tuning says that none meets them only when
   that's so.
3. A limit on an activity that a side doesn't have never passes as met.
4. Nobody's recordings are used for both tuning and the final check. All of a person's recordings go
   to one side, and no split has the same moving samples under two people's names.
5. The final check's recordings never change which settings are chosen, or whether any are.
6. No group is left out of the tuning or of the final check.
7. In a split by recording name, every recording with one of the names is in the final check, and
   none of them is used for tuning.
8. Every person, group and activity is reported as it was spelled, trimmed and in lower case, and no
   split has two people, two groups or two activities whose names are alike.
9. The stretches hold every missed and every invented step, and nothing else, and they add up to the
   errors that are reported.
10. With the default tolerance, a steady walk in the standard grid's range has no errors if each
    step is counted once, nearer to its own mark than to any other, and within 800 ms of it.
11. Repeating the label of the activity that's under way changes no score, report or choice.
12. No score or report adds up recordings of different sample rates.
13. No motion, however violent or long, overflows the detector.

## Other rules
These are the ones that neither SPEC.md nor README.md gives.

- The detector starts as if at rest, and takes any acceleration over 8.191 g as 8.191 g. A step's
  position is where its peak first crosses the threshold, even if it's counted later.
- The standard grid lists its most forgiving thresholds and rhythm rules first, so they win ties.
  All of its settings miss a steady pace that's much outside its range.
- A step midway between two marks belongs to the earlier, and a mark keeps the earlier of two steps
  that are equally near. The tolerance is rounded down to whole samples.
- A missed step counts under its mark's activity, and an invented one under its own position's. An
  activity with no true steps has a count of invented steps, and no error percentage.
- A stretch has one kind of mistake. It ends at a correct step, a new activity or a pause of over
  three seconds.
- `score` and `Report.of` give totals of zero for an empty list of recordings.
- In a met or exceeded limit's line, the count of invented steps takes commas. The time is rounded
  down to a second, and its hours go past 24.
- `tune` refuses an empty list of candidates before any limit, and then the first limit that's
  wrong.
- Names follow Unicode. An accent is reported in its composed form, and a capital Σ becomes ς at the
  end of a word and σ elsewhere. In names that are alike, the invisible characters are the default
  ignorable ones, and the other ways to write a character are those that case folding or the
  composed form would respell, such as ﬁ for fi. A name that has only spaces, invisible characters
  and control characters is blank. A refusal gives the first alike pair of people, or else of
  groups, or else of activities.
- A recording is refused if it has no samples, a blank person, group or activity, a mark outside it,
  two marks at one sample, or activities that don't start at sample 0 and go forward inside it.
- A split is refused if a person is in two groups, a person has two recordings of one name, or
  someone who's named for the final check has no recordings.
- A copy is refused whatever its group, marks, activities and recording name, and the refusal names
  one pair. One person may have the same samples under two recording names.
- A refusal of mixed sample rates names the first recording's rate, and the first that differs.
- A random split leaves at least one person with marked steps on each side of each group, whatever
  the percent, and doesn't depend on the order of the recordings.
- A split by recording name takes the names in any order, however repeated. It refuses a name that
  no recording has before anything else.
