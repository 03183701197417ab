# steptune

A Stet package that runs thousands of integer step detectors over labeled wrist recordings, and
picks the settings whose worst group of walkers has the lowest error. It checks them on people who
had no say in the choice, and returns the errors by group and by activity, with the exact stretches
where steps were missed or invented. You can also limit the steps an hour that an activity may
invent.

To see it work on made-up shuffles, walks, runs, toothbrushing and car rides:

    stet build demo/main.stet -o tmp/demo && tmp/demo

## Using it
Add this folder to your project with `stet add DIR local/steptune`. Then:

```stet
import local/steptune { Activity, Grid, Limit, Recording, Sample, Split }

// A minute at 50 samples a second, in milli-g, with a jolt and a mark for each step.
fn walk(person: Str, group: Str, gap: Int, jolt: i16) -> Recording {
  samples = List.filled_by(3000, at => {
    Sample { x: 0, y: 0, z: if at % gap < 6 { 1000 + jolt } else { 1000 } }
  })

  marks = List.filled_by(3000 / gap, step => step * gap)
  Recording.new("day 1", person, group, 50, samples, marks, [Activity { name: "walk", start: 0 }])
}

// A minute in a car, with no steps, on a road that has a bump every second for a while.
fn ride(person: Str, group: Str, bumps: Int) -> Recording {
  samples = List.filled_by(3000, at => {
    Sample { x: 0, y: 0, z: if at < 50 * bumps and at % 50 < 6 { 1200 } else { 1000 } }
  })

  Recording.new("ride 1", person, group, 50, samples, [], [Activity { name: "car", start: 0 }])
}

fn main() {
  recordings: List<Recording> = [
    walk("ann", "slow", 50, 90),
    walk("bo", "slow", 60, 80),
    walk("cy", "runners", 20, 1500),
    walk("di", "runners", 15, 1200),
    ride("cy", "runners", 4),
    ride("di", "runners", 5),
  ]

  split = Split.at_random(recordings, seed: 1)
  candidates = Grid.standard(split.sample_rate).candidates()
  outcome = steptune.tune(split, candidates, limits: [Limit { activity: "car", per_hour: 100 }])
  Console.print("{outcome}\n{outcome.final_check}")
  for stretch in outcome.final_check.stretches { Console.print("{stretch}") }
}
```

| Call | What it does |
|-|-|
| `Recording.new(…)` | Checks one recording: its samples, the position of each true step, and where each activity starts. |
| `Split.at_random(recordings, seed, percent)` | Keeps about 30% of each group's people for the final check, or the percent that you give. |
| `Split.holding_out(recordings, people)` | Keeps the people that you name. |
| `Split.by_recording_name(recordings, names)` | Keeps every recording with one of those names, such as "home", along with its maker's other recordings. Names must match exactly, and the first that no recording has is refused as `:unknown_recording`. |
| `Grid.standard(rate)` | Returns a grid of 8,192 settings for 10 to 200 samples a second, and about 38 to 250 steps a minute. Change its lists, or build your own, and call `candidates()`. |
| `tune(split, candidates, tolerance, limits)` | Returns the best settings, and a Report and a Judgment for each side of the split. The outcome prints as a summary. The last two arguments are optional. |
| `score(candidates, recordings, tolerance)` | Returns every candidate's missed and invented steps. |
| `Report.of(settings, recordings, tolerance)` | Returns `total`, `by_group`, `by_activity`, `by_group_and_activity`, `rates` and `stretches` for one candidate. |
| `Detector.new(settings)`, `push(sample)` | The plain detector, a sample at a time, as a tracker would run it. `settings.find_steps(samples)` returns its steps' positions. |

Each group needs two people with marked steps. A split needn't put every activity on both sides, and
an activity with no row in the final check wasn't checked. If you change the grid or the seed after
reading the final check, it's no longer a fair one.

**A split by recording name still keeps each person on one side.** If Ann has a "lab" and a "home"
recording, keeping "home" puts both in the final check, and its errors cover both. **That can flatter
the result.** If her "lab" is counted perfectly and every step of an equally long "home" is missed,
the final check shows 50% where "home" alone is 100%. This gives the errors on the named recordings
alone. If you gave `tune` a tolerance, give `Report.of` the same one.

```stet
pub fn named_alone(outcome: steptune.Outcome, split: Split, names: [Text]) -> steptune.Report {
  named = split.final_check.filter(recording => names.has(recording.name))
  steptune.Report.of(outcome.settings, named)
}
```

If everyone in a group has a "home", nobody is left for tuning and the split is refused, so leave out
the "home" of those you want to tune on.

People, groups and activities are kept trimmed and in lower case, and are never respelled, so the
rows for "Straße" are under "straße". An accent typed as one character or two is the same.

**A split refuses two people, two groups or two activities whose names are alike,** as
`:names_alike`, whichever sides they'd be on. Names are alike if they differ only in spaces,
invisible or control characters, the dot of an i, or another way to write a character, such as ss for
ß or σ for ς. A limit, or a person to hold out, that's only alike to a name in the recordings is
refused as unknown. **Punctuation still tells names apart.** "P01" and "P 01" are refused, but "P01"
and "P-01" are two people, who may be on opposite sides, and a limit on "car ride" doesn't cover
"car-ride".

A split is refused if two people have recordings with exactly the same samples, unless those are all
one value, as from a watch on a table. A trimmed or altered copy, or a mistyped name on different
recordings, isn't spotted.

A split, `score` and `Report.of` all refuse recordings that don't share one sample rate. The last
two fail with `MixedSampleRates`.

Settings count time in samples, so use them only at the rate that they were made for. A new detector
starts on each recording and drops the steps that it still holds at the end, so a walk that's cut
into short clips has more errors than the whole walk would.

**The detector** (detector.stet, which explains each setting) smooths the strength of the
acceleration, takes gravity away, and finds peaks above a threshold that follows the recent ones. It
holds peaks back until enough have come at an even walking pace, and then counts them all.

**The error** is missed plus invented steps, over true steps, so one never hides the other. A
counted step belongs to the nearest mark within the tolerance, which is 800 ms unless you give
another. A mark with no step is missed. A step with no mark, or with a nearer step at its mark, is
invented. No lead or lag is estimated, so marks must be on the wrist's clock. A lag near half a
step's gap still shows as missed and invented steps.

## Limits on invented steps
A `Limit` names an activity, and the most invented steps an hour that it may have. An activity's
**rate** is the steps invented under it, over the time labeled with it, across everyone on that side
of the split. Every report has these in `rates`. A rate is compared with its limit exactly, so one
that prints as 100.0 may exceed a limit of 100.

`tune` only chooses a candidate that meets every limit on the tuning recordings. Among those, the
lowest **judged error** in the worst group wins. That's the error without the steps invented under
limited activities, so a group isn't blamed for having done the driving. A mark in a limited
activity still counts, and can be missed. A tie goes to the fewest errors in all, and then to the
earliest. The reports still hold every mistake.

**A tight limit costs missed steps.** Settings that ignore more of a car's bumps also ignore more
faint or short walks, and a limit of 0 may only be met by settings that count almost nothing. Read
the judged errors before you accept it.

**Settings near a limit may exceed it on new people.** They were chosen to meet it on the tuning
recordings alone, so leave some room under what you promise, and read the final check's verdicts.

`outcome.judged_tuning` and `outcome.judged_final_check` each have `by_group`, with each group's
judged `errors` and `true_steps`, and `limits`, with a verdict for each limit in the order given:

| Verdict | Meaning |
|-|-|
| `:met(rate)` | The rate is no higher than the limit. |
| `:exceeded(rate)` | It's higher. That only happens in the final check, and isn't a failure. |
| `:not_checked` | The final check has none of that activity. |

**A verdict on little time means little.** One sample of an activity is enough to meet a limit on it.
So in the summary, a met or exceeded limit's line ends with the invented steps and the time, in hours,
minutes and seconds, that it rests on, on that side:

    limit of 10 an hour on car: exceeded, at 960.0 (8 invented in 0:00:30)

| `tune` fails with | When |
|-|-|
| `LimitError` | A limit is `:negative`, is `:repeated`, or has an `:unknown_activity` that the tuning recordings have none of. Each names the activity. |
| `LimitsUnmet` | No candidate meets every limit. Its `lowest` gives each limit the lowest rate that any candidate reaches. If those are all within their limits, it's the combination that can't be met. |
| `NoCandidates` | The list of candidates is empty. |

## Speed
Each 16-bit SIMD lane runs one detector, 32 at a time on each core, and candidates with the same
filters share that part of the work. With no limits, `tune` stops scoring a candidate once its
errors so far show that it can't win, so its time depends on how many are close to the best. `score`
runs them all. If nearly all are close, `tune` takes up to about twice as long as calling `score` on
each group.

With limits, `tune` runs every candidate, whether or not any meets them. On the study below that
takes about 1.6 times as long as `score` on the tuning side, or 1.9 times with AVX2. In clips of 128
samples with six limits, it's nearer 3 times.

These times are for `tune`, reports included, on four cores of an AMD EPYC server. The study is 300
hours of made-up 50 Hz recordings of 120 people, with 30% of them kept for the final check.

| Candidates | With AVX-512 | With AVX2 |
|-|-|-|
| The standard grid's 8,192 | 0.08 s | 0.2 s |
| 4,000 drawn at random from its ranges | 0.11 s | 0.3 s |
| The standard grid, with two limits | 1.1 s | 5 s |

Splitting that study takes a millisecond, about 10 ms with a label for each second, or about 0.3 s if
it's cut into clips of 128 samples.
The program's peak is about 355 MB, of which the samples are 324 MB. To time your own machine:

    stet build bench/study.stet -o tmp/study && tmp/study > /dev/null

## What's proved
These hold for any recordings, candidates, tolerance and limits. Apart from the two about overflow,
they don't say that a call finishes without a panic, which is only tested.

They know a person, a group or an activity only by its name, ignoring case and surrounding space, so
**spell each one the same way everywhere.**

- **Each lane counts exactly the plain detector's steps,** held ones included. `score` gives every
  candidate the missed and invented steps that the plain detector has, and a report is made from the
  plain detector's steps. Each lane also has the plain detector's invented steps under each limited
  activity. The proofs are about the vector code itself, and not a simpler model of it.
- **With no limits, `tune` picks the candidate that running every one on every tuning recording
  would,** ties included. On those recordings no other does better for its worst group, so if any
  candidate keeps every group within some error, the chosen one does too. Another may do better on
  the final check. Stopping early never changes the winner.
- **The chosen settings meet every limit on the tuning recordings,** and no other candidate that
  meets them all has a lower judged error for its worst group. Ties go as described above.
- **`tune` says that no candidate meets the limits only when that's so,** and then gives each
  limit's true lowest rate. It succeeds just when the limits are valid and some candidate meets them
  all.
- **The outcome's judged errors, rates and verdicts are the plain detector's,** on both sides, and
  so are every report's rates. A limit on an activity that a side doesn't have is never met there.
- **Steps are matched to marks as described above,** and the missed and invented steps account for
  the whole difference between the count and the true count.
- **A recording that's counted right has no errors** at the default tolerance. That's when each step
  is counted once, nearer to its own mark than to any other and within 800 ms of it, and nothing else
  is counted.
- **The stretches hold each missed and invented step once, and nothing else,** under the right
  person, group, recording and activity. The total and the tallies by group, by activity and by both
  count those same mistakes, and the right samples and true steps.
- **No Split has a person's name on both sides,** and every group in it has true steps on both.
  Between them, the sides hold exactly the recordings that were given, and `holding_out` keeps just
  the named people's for the final check.
- **The final check's recordings can't change which settings `tune` chooses,** or whether it chooses
  any.
- **Every recording with one of the names given to `by_recording_name` is in the final check,** and
  none is used for tuning. The final check also has those people's other recordings, and nobody
  else's. Each side keeps the order given. A name is refused as unknown just when no recording has
  it, and the refusal gives the first such name.
- **No Split has two people, two groups or two activities whose names are alike,** on one side or on
  both. Which names count as alike is only tested.
- **No Split has the same moving samples under two people's names,** on one side or on both.
- **No score or report adds up recordings of different sample rates.** `score` and `Report.of` fail
  just when the rates differ, and all of a Split's recordings have its one rate.
- A Recording keeps the samples, marks and activities that it was given.
- A tracker that calls `push` on each sample counts as many steps as `find_steps` finds.
- The plain detector's `push` never overflows, panics or allocates, on any samples and settings.
- No recording makes the lanes overflow or panic as they read it, for `score`, `tune` or a report.

The plain detector is what all of this is measured against, so whether it finds real steps isn't
proved. The claims' terms are in track.stet, matching.stet, recording.stet, plain.stet, queries.stet,
limits.stet and trial.stet. The proofs rely on the compiler, on the claims of Stet's standard
library, and on names.stet to say when two names are the same or alike.

## What's checked as it runs
`tune` compares the winner's report with the errors and limited rates that its lane counted, on the
recordings that the lane ran, and panics if they differ. Both are proved to be the plain detector's,
and no proof rests on this check.

## What's only tested
- That `tune`, `score` and `Report.of` return at all: that the search ends, and that nothing panics
  outside the lanes' reading of a recording, as in sharing out the lanes or adding up the totals.
  That's tested against a slow model (model.tests) on generated studies and on 25,000 candidates, and
  on the 300-hour study.
- That `tune` keeps pace with `score`, on clips as short as 128 samples and with up to 600 groups.
- That `tune` with limits takes at most 2.5 times as long as `score` on the 300-hour study, whether
  or not they can be met. Without AVX-512, that's checked by hand with `sh slow/limits.sh`.
- That under limits its built vector instructions agree with a report on every candidate on a small
  study, with AVX-512 and without it.
- Which refusal a bad limit gets, and how a summary and a failure print.
- The number that a rate prints, or gives from `per_hour()`. The steps and the time that it's made
  from are proved, and so is the comparison with a limit.
- The plain detector's own rules, and the standard grid.
- That the built vector instructions agree with the plain detector, on the whole standard grid and
  4,000 random settings, with AVX-512 and without it.
- Where one stretch ends and the next begins, their order, which rows a report has, its percentages
  and how it prints.
- That repeating the label of the activity that's under way changes no score, report or choice.
- That valid recordings and splits are accepted and the others refused, what a refusal names (other
  than an unknown recording name), and whom a random split draws.
- That splitting 300 hours is quick, whole or in clips of 128 samples, even if those are alike, and
  takes under a second with a label for each second.
- That a name is only trimmed and put in lower case, and which names are alike or blank.

It has only been tried on made-up recordings, so real ones may call for a wider grid.
