# steptune

A fitness tracker has to count a slow shuffle, and ignore toothbrushing and bumpy car rides. This
Stet package finds settings for its step detector. You give it wrist recordings with the true steps
marked, and each walker's group named. It runs thousands of candidate settings over them, and picks
the one whose worst group has the lowest error.

It then checks that choice on people who had no say in it. You get the errors by group and by
activity, and the exact stretches where steps were missed or invented. You can also limit the steps
an hour that an activity may invent.

## Tuning a detector
Add this folder to your project with `stet add DIR local/steptune`. A tuning then takes four calls.

1. `Recording.new` checks one recording, with the position of each true step and the start of each
   activity.
2. `Split.at_random` keeps about 30% of each group's people for the final check. Each group needs
   two people with marked steps, one for each side.
3. `Grid.standard` gives 8,192 candidates for your sample rate, which may be 10 to 200 a second.
   They suit about 38 to 250 steps a minute.
4. `tune` chooses among the candidates, and reports on both sides of the split.

Put this in your project's src/main.stet, and run it with `stet run`.

```stet
import local/steptune { Activity, Grid, Limit, Recording, Sample, Split }

// A minute at 50 samples a second, in milli-g, with a jolt and a mark for each step.
fn walk(person: Str, group: Str, gap: Int, jolt: i16) -> Recording {
  samples = List.filled_by(3000, at => {
    Sample { x: 0, y: 0, z: if at % gap < 6 { 1000 + jolt } else { 1000 } }
  })

  marks = List.filled_by(3000 / gap, step => step * gap)
  Recording.new("day 1", person, group, 50, samples, marks, [Activity { name: "walk", start: 0 }])
}

// A minute in a car, with no steps, on a road that has a bump every second for a while.
fn ride(person: Str, group: Str, bumps: Int) -> Recording {
  samples = List.filled_by(3000, at => {
    Sample { x: 0, y: 0, z: if at < 50 * bumps and at % 50 < 6 { 1200 } else { 1000 } }
  })

  Recording.new("ride 1", person, group, 50, samples, [], [Activity { name: "car", start: 0 }])
}

fn main() {
  recordings: List<Recording> = [
    walk("ann", "slow", 50, 90),
    walk("bo", "slow", 60, 80),
    walk("cy", "runners", 20, 1500),
    walk("di", "runners", 15, 1200),
    ride("cy", "runners", 4),
    ride("di", "runners", 5),
  ]

  split = Split.at_random(recordings, seed: 1)
  candidates = Grid.standard(split.sample_rate).candidates()
  outcome = steptune.tune(split, candidates, limits: [Limit { activity: "car", per_hour: 100 }])
  Console.print("{outcome}\n{outcome.final_check}")
  for stretch in outcome.final_check.stretches { Console.print("{stretch}") }
}
```

It prints the chosen settings, a summary of each side, and the final check's report. These walks are
easy, so there are no stretches of mistakes to list.

```text
Settings: Settings { smoothing_weight: 128, gravity_weight: 16, envelope_decay: 10, threshold_share: 64, threshold_floor: 10, min_gap: 12, max_gap: 80, gap_tolerance: 116, steps_to_confirm: 6 }
Tuning:
  group slow: 0 judged errors in 60 true steps (0.0%)
  group runners: 0 judged errors in 150 true steps (0.0%)
  limit of 100 an hour on car: met, at 0.0 (0 invented in 0:01:00)
Final check:
  group slow: 0 judged errors in 50 true steps (0.0%)
  group runners: 0 judged errors in 200 true steps (0.0%)
  limit of 100 an hour on car: met, at 0.0 (0 invented in 0:01:00)

                true steps  missed  invented  error  invented an hour
group: slow             50       0         0   0.0%
group: runners         200       0         0   0.0%
activity: walk         250       0         0   0.0%               0.0
activity: car            0       0         0      -               0.0
total                  250       0         0   0.0%
```

Before you trust a result on your own recordings, read [what can mislead
you](#what-can-mislead-you). For a larger example, with made-up shuffles, walks, runs, toothbrushing
and car rides, run this here:

    stet build demo/main.stet -o tmp/demo && tmp/demo

## How settings are judged
**The detector** (detector.stet, which explains each setting) smooths the strength of the
acceleration, takes gravity away, and finds peaks above a threshold that follows the recent ones. It
holds peaks back until enough have come at an even walking pace, and then counts them all.

**The error** is missed plus invented steps, over true steps, so one never hides the other. A
counted step belongs to the nearest mark within the tolerance, which is 800 ms unless you give
another. A mark with no step is missed. A step with no mark, or with a nearer step at its mark, is
invented.

**A limit** names an activity, and the most invented steps an hour that it may have. An activity's
**rate** is the steps invented under it, over the time labeled with it, across everyone on that side
of the split. A rate is compared with its limit exactly, so one that prints as 100.0 may exceed a
limit of 100.

**The choice** is among the candidates that meet every limit on the tuning recordings. The lowest
**judged error** in the worst group wins. That's the error without the steps invented under limited
activities, so a group isn't blamed for having done the driving. A mark in a limited activity still
counts, and can be missed. A tie goes to the fewest errors in all, limited activities included, and
then to the earliest candidate.

## Reading the outcome
`tune(split, candidates, tolerance, limits)` returns an outcome with the chosen `settings`. Its last
two arguments are optional.

`outcome.tuning` and `outcome.final_check` are reports, which hold every mistake, limited or not.
Each has a `total`, tallies `by_group`, `by_activity` and `by_group_and_activity`, each activity's
rate in `rates`, and the `stretches`.

`outcome.judged_tuning` and `outcome.judged_final_check` each have `by_group`, with each group's
judged `errors` and `true_steps`, and `limits`, with a verdict for each limit in the order given.

| Verdict | Meaning |
|-|-|
| `:met(rate)` | The rate is no higher than the limit. |
| `:exceeded(rate)` | It's higher. That only happens in the final check, and isn't a failure. |
| `:not_checked` | The final check has none of that activity. |

In the summary, a met or exceeded limit's line ends with the invented steps and the time that it
rests on, on that side. The time is in hours, minutes and seconds.

| `tune` fails with | When |
|-|-|
| `LimitError` | A limit is `:negative`, is `:repeated`, or has an `:unknown_activity` that the tuning recordings have none of. Each names the activity. |
| `LimitsUnmet` | No candidate meets every limit. Its `lowest` gives each limit the lowest rate that any candidate reaches. If those are all within their limits, it's the combination that can't be met. |
| `NoCandidates` | The list of candidates is empty. |

## Other calls
- `Split.at_random(recordings, seed, percent)` can keep another share than 30%.
- `Split.holding_out(recordings, people)` keeps the people that you name for the final check.
- `Split.by_recording_name(recordings, names)` keeps every recording with one of those names, such
  as "home", along with its maker's other recordings.
- You can change a `Grid`'s lists, or build your own, before you call `candidates()`.
- `score(candidates, recordings, tolerance)` returns every candidate's missed and invented steps.
- `Report.of(settings, recordings, tolerance)` returns the report for one candidate.
- `Detector.new(settings)` makes the plain detector, and `push(sample)` runs it a sample at a time,
  as a tracker would. `settings.find_steps(samples)` returns its steps' positions.

## What can mislead you
**Tune limits on uncut recordings, since short clips can meet a limit that the same ride breaks.**
This is the one that matters most. A new detector starts on each recording, and drops the steps that
it still holds at the end. So settings that invent 2,400 steps an hour on a whole ride may invent
none when it's cut into five-second clips. For the same reason, a walk in short clips has more
errors than the whole walk would.

### Limits
- **A tight limit costs missed steps.** Settings that ignore more of a car's bumps also ignore more
  faint or short walks, and a limit of 0 may only be met by settings that count almost nothing. Read
  the judged errors before you accept it.
- **Settings near a limit may exceed it on new people.** They were chosen to meet it on the tuning
  recordings alone, so leave some room under what you promise, and read the final check's verdicts.
- **A verdict on little time means little.** One sample of an activity is enough to meet a limit on
  it, so read the time at the end of its line.

### Errors and the grid
- **One long recording can outvote everyone else in its group,** since a group's error pools its
  steps. The winner may miss all of some people's steps, and no tally is by person.
- **Marks must be on the wrist's clock.** No lead or lag is estimated, and a lag near half a step's
  gap still shows as missed and invented steps.
- **The standard grid loses some walks.** It loses a strong limp, which a `gap_tolerance` of 255
  counts. At 200 samples a second, it loses a shuffle of 12 milli-g on a sensor that's 2% off.
- **Nothing notices a grid that was made for another sample rate.** Settings count time in samples,
  so use them only at the rate that they were made for. A split, `score` and `Report.of` do refuse
  recordings whose rates differ from one another. The last two fail with `MixedSampleRates`.

### Splits
- **Adding a person redraws a random split,** and can move people who were tuned on into the final
  check. So once a study is under way, name the people held out, with `Split.holding_out`.
- **The final check is only fair once.** If you change the grid or the seed after reading it, it's
  no longer a fair one.
- **A split needn't put every activity on both sides.** An activity with no row in the final check
  wasn't checked.
- **Only exact copies are spotted.** A split is refused if two people have recordings with exactly
  the same samples, unless those are all one value, as from a watch on a table. A trimmed or altered
  copy, or a mistyped name on different recordings, gets through.

### Splits by recording name
Recording names must match exactly, with their case and spaces. The first that no recording has is
refused as `:unknown_recording`. If everyone in a group has a "home", nobody is left for tuning and
the split is refused, so leave out the "home" of those you want to tune on.

**A split by recording name still keeps each person on one side.** If Ann has a "lab" and a "home"
recording, keeping "home" puts both in the final check, and its errors cover both. **That can
flatter the result.** If her "lab" is counted perfectly and every step of an equally long "home" is
missed, the final check shows 50% where "home" alone is 100%. This gives the errors on the named
recordings alone. If you gave `tune` a tolerance, give `Report.of` the same one.

```stet
pub fn named_alone(outcome: steptune.Outcome, split: Split, names: [Text]) -> steptune.Report {
  named = split.final_check.filter(recording => names.has(recording.name))
  steptune.Report.of(outcome.settings, named)
}
```

### Names
People, groups and activities are kept trimmed and in lower case, and are never respelled, so the
rows for "Straße" are under "straße". An accent typed as one character or two is the same. The
activities that limits name, and the people to hold out, are read in the same way.

**A split refuses two people, two groups or two activities whose names are alike,** as
`:names_alike`, whichever sides they'd be on. Names are alike if they differ only in spaces,
invisible or control characters, the dot of an i, or another way to write a character, such as ss
for ß or σ for ς. A limit, or a person to hold out, that's only alike to a name in the recordings is
refused as unknown. **Punctuation still tells names apart.** "P01" and "P 01" are refused, but "P01"
and "P-01" are two people, who may be on opposite sides, and a limit on "car ride" doesn't cover
"car-ride". `score` and `Report.of` accept names that are alike, and a report keeps them apart.

## Speed
Each 16-bit SIMD lane runs one detector, 32 at a time on each core, and candidates with the same
filters share that part of the work. With no limits, `tune` stops scoring a candidate once its
errors so far show that it can't win, so its time depends on how many are close to the best. `score`
runs them all. If nearly all are close, `tune` can be the slower one, and it has taken 3.3 times as
long as calling `score` on each group.

With limits, `tune` runs every candidate, whether or not any meets them. On the study below that
takes about 1.6 times as long as `score` on the tuning side, or 1.9 times with AVX2. In clips of 128
samples with six limits, it's nearer 3 times.

These times are for `tune`, reports included, on four cores of an AMD EPYC server. The study is 300
hours of made-up 50 Hz recordings of 120 people, with 30% of them kept for the final check.

| Candidates | With AVX-512 | With AVX2 |
|-|-|-|
| The standard grid's 8,192 | 0.08 s | 0.2 s |
| 4,000 drawn at random from its ranges | 0.11 s | 0.3 s |
| The standard grid, with two limits | 1.1 s | 5 s |

Splitting that study takes a millisecond, about 10 ms with a label for each second, or about 0.3 s
if it's cut into clips of 128 samples. The program's peak is about 355 MB, of which the samples are
324 MB. This times your own machine:

    stet build bench/study.stet -o tmp/study && tmp/study > /dev/null

## What's proved
These hold for any recordings, candidates, tolerance and limits. Apart from the two about overflow,
they don't say that a call finishes without a panic, which is only tested.

They know a person, a group or an activity only by its name, ignoring case and surrounding space, so
**spell each one the same way everywhere.**

- **Each lane counts exactly the plain detector's steps,** held ones included. `score` gives every
  candidate the missed and invented steps that the plain detector has, and a report is made from the
  plain detector's steps. Each lane also has the plain detector's invented steps under each limited
  activity. The proofs are about the vector code itself, and not a simpler model of it.
- **With no limits, `tune` picks the candidate that running every one on every tuning recording
  would,** ties included. On those recordings no other does better for its worst group, so if any
  candidate keeps every group within some error, the chosen one does too. Another may do better on
  the final check. Stopping early never changes the winner.
- **The chosen settings meet every limit on the tuning recordings,** and no other candidate that
  meets them all has a lower judged error for its worst group. Ties go as described above.
- **`tune` says that no candidate meets the limits only when that's so,** and then gives each
  limit's true lowest rate. It succeeds just when the limits are valid and some candidate meets them
  all.
- **The outcome's judged errors, rates and verdicts are the plain detector's,** on both sides, and
  so are every report's rates. A limit on an activity that a side doesn't have is never met there.
- **Steps are matched to marks as described above,** and the missed and invented steps account for
  the whole difference between the count and the true count.
- **A recording that's counted right has no errors** at the default tolerance. That's when each step
  is counted once, nearer to its own mark than to any other and within 800 ms of it, and nothing
  else is counted.
- **The stretches hold each missed and invented step once, and nothing else,** under the right
  person, group, recording and activity. The total and the tallies by group, by activity and by both
  count those same mistakes, and the right samples and true steps.
- **No Split has a person's name on both sides,** and every group in it has true steps on both.
  Between them, the sides hold exactly the recordings that were given, and `holding_out` keeps just
  the named people's for the final check.
- **The final check's recordings can't change which settings `tune` chooses,** or whether it chooses
  any.
- **Every recording with one of the names given to `by_recording_name` is in the final check,** and
  none is used for tuning. The final check also has those people's other recordings, and nobody
  else's. Each side keeps the order given. A name is refused as unknown just when no recording has
  it, and the refusal gives the first such name.
- **No Split has two people, two groups or two activities whose names are alike,** on one side or on
  both. Which names count as alike is only tested.
- **No Split has the same moving samples under two people's names,** on one side or on both.
- **No score or report adds up recordings of different sample rates.** `score` and `Report.of` fail
  just when the rates differ, and all of a Split's recordings have its one rate.
- A Recording keeps the samples, marks and activities that it was given.
- A tracker that calls `push` on each sample counts as many steps as `find_steps` finds.
- The plain detector's `push` never overflows, panics or allocates, on any samples and settings.
- No recording makes the lanes overflow or panic as they read it, for `score`, `tune` or a report.

The plain detector is what all of this is measured against, so whether it finds real steps isn't
proved. The claims' terms are in track.stet, matching.stet, recording.stet, plain.stet,
queries.stet, limits.stet and trial.stet. The proofs rely on the compiler, on the claims of Stet's
standard library, and on names.stet to say when two names are the same or alike.

## What's checked as it runs
`tune` compares the winner's report with the errors and limited rates that its lane counted, on the
recordings that the lane ran, and panics if they differ. Both are proved to be the plain detector's,
and no proof rests on this check.

## What's only tested
- `tune`, `score` and `Report.of` return at all. The search ends, and nothing panics outside the
  lanes' reading of a recording, as in sharing out the lanes or adding up the totals. That's tested
  against a slow model (model.tests) on generated studies and on 25,000 candidates, and on the
  300-hour study.
- The built vector instructions agree with the plain detector, on the whole standard grid and 4,000
  random settings. Under limits, they agree with a report on every candidate on a small study. Both
  are tested with AVX-512 and without it.
- The plain detector follows its own rules, and the standard grid has the right settings.
- Stretches begin and end in the right places, and come in order. A report has the right rows and
  percentages.
- Repeating the label of the activity that's under way changes no score, report or choice.
- A rate prints as the right number, and gives it from `per_hour()`. The steps and the time that
  it's made from are proved, and so is the comparison with a limit.
- A report, a summary and a failure print as they should, and a bad limit gets the right refusal.
- Valid recordings and splits are accepted, and the others are refused. A refusal names the right
  thing, which is only proved for an unknown recording name. A random split draws the right people.
- A name is only trimmed and put in lower case, and the right names count as alike or blank.
- `tune` keeps pace with `score`, on clips as short as 128 samples and with up to 600 groups.
- `tune` with limits takes at most 2.5 times as long as `score` on the 300-hour study, whether or
  not they can be met. Without AVX-512, that's checked by hand with `sh slow/limits.sh`.
- Splitting 300 hours is quick, whole or in clips of 128 samples, even if those are alike. It takes
  under a second with a label for each second.

The package has only been tried on made-up recordings, so real ones may call for a wider grid.
