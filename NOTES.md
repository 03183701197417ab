# Notes

## Rules that must always hold
1. Each lane counts exactly the steps that the plain detector would, including those that were held
   back until a rhythm was confirmed.
2. On the tuning recordings, the chosen settings meet every limit, and no other candidate that meets
   them all has a lower judged error for its worst group. Tuning says that none meets them only when
   that's so.
3. Nobody's recordings are used for both tuning and the final check. A split is by person, so all of
   a person's recordings go to one side.
4. No group is left out of the tuning or of the final check.
5. The stretches hold every missed and every invented step, and nothing else, and they add up to the
   errors that are reported.
6. No motion, however violent or long, overflows the detector.
7. With the default tolerance, a steady walk in the standard grid's range has no errors if each step
   is counted once, nearer to its own mark than to any other, and within 800 ms of it.
8. No split has the same moving samples under two people's names.
9. No score or report adds up recordings of different sample rates.
10. The final check's recordings never change which settings are chosen, or whether any are.
11. A limit on an activity that a side doesn't have never passes as met.
12. In a split by recording name, every recording with one of the names is in the final check, and
    none of them is used for tuning.
13. No split has two people, two groups or two activities whose names are alike.
14. Repeating the label of the activity that's under way changes no score, report or choice.
15. Every person, group and activity is reported as it was spelled, trimmed and in lower case.

## Other rules
- A group's error is its missed plus invented steps, over its true steps. Its judged error leaves
  out the steps invented under limited activities, and keeps their marks, missed or not.
- An activity's rate is the steps invented under it, over the time labeled with it, across everyone
  on that side. It meets its limit if it's no higher, compared exactly. Only printing rounds it.
- In a met or exceeded limit's line, the count of invented steps takes commas. The time is rounded
  down to a second, and its hours go past 24.
- A limit is refused if it's negative, its activity is limited twice, or the tuning recordings have
  none of that activity. The refusal is of the first such limit, and an empty list of candidates is
  refused before any.
- If no candidate meets every limit, each limit's lowest rate is over all of the candidates, so
  different ones may reach them.
- The standard grid is for about 38 to 250 steps a minute. All of its settings miss a steady pace
  that's much outside that.
- A tie on the worst group goes to the candidate with the fewest errors in all, limited
  activities included, and then the earliest.
- The standard grid lists its most forgiving thresholds and rhythm rules first, so they win ties.
- A step midway between two marks belongs to the earlier, and a mark keeps the earlier of two steps
  that are equally near. The tolerance is rounded down to whole samples.
- A step's position is where its peak first crosses the threshold, even if it's counted later.
- A new detector starts on each recording, as if at rest. Steps still held at the end aren't counted.
- The detector takes any acceleration over 8.191 g as 8.191 g.
- A missed step counts under its mark's activity, and an invented one under its own position's.
- A stretch has one kind of mistake. It ends at a correct step, a new activity or a pause of over
  three seconds. The same activity again isn't a new one.
- An activity with no true steps has a count of invented steps, and no error percentage.
- People, groups and activities are compared in lower case, without surrounding space. So are the
  activities that limits name, and the people to hold out. One of those that's only alike to a name
  in the recordings is refused as unknown.
- An accent typed as one character or two is the same, and is reported in Unicode's composed form.
  A capital Σ becomes ς at the end of a word, and σ elsewhere.
- A recording is refused if it has no samples, a blank person, group or activity, a mark outside it,
  two marks at one sample, or activities that don't start at sample 0 and go forward inside it.
- A split is refused if a person is in two groups, a person has two recordings of one name, or
  someone who's named for the final check has no recordings.
- Two different names are alike if they'd match without any of their spaces, invisible characters
  (those that Unicode calls default ignorable) and control characters, or but for the dot of an i
  (Turkish capitals). A name made only of such characters is blank.
- Names are also alike if Unicode's case folding or composed form would respell them the same, as
  with ß and ss, ς and σ, or ﬁ and fi.
- A refusal of names that are alike gives the first such pair of people, or else of groups, or else
  of activities. `score` and `Report.of` don't refuse them, and a report keeps them apart.
- A copy is refused whatever its group, marks, activities and recording name, and the refusal names
  one pair. One person may have the same samples under two recording names.
- A refusal of mixed sample rates names the first recording's rate, and the first that differs.
  `score` and `Report.of` accept an empty list of recordings, and give totals of zero.
- A split needn't put every activity on both sides.
- A random split leaves at least one person with marked steps on each side of each group, whatever
  the percent, and doesn't depend on the order of the recordings.
- A split by recording name keeps everyone who has a recording with one of the names, and tunes on
  everyone else. Names match exactly, with their case and spaces, in any order and however repeated.
- A name that no recording has is refused before anything else is. The refusal gives the first such
  name in the list.
