# steptune

A Stet package that runs thousands of integer step detectors over labeled wrist recordings, and
picks the settings whose worst group of walkers has the lowest error. It checks them on people who
had no say in the choice, and returns the errors by group and by activity, with the exact stretches
where steps were missed or invented.

To see it work on made-up shuffles, walks, runs, toothbrushing and car rides:

    stet build demo/main.stet -o tmp/demo && tmp/demo

## Using it
Add this folder to your project with `stet add DIR local/steptune`. Then:

```stet
import local/steptune { Activity, Grid, Recording, Sample, Split }

// A minute at 50 samples a second, in milli-g, with a jolt and a mark for each step.
fn walk(person: Str, group: Str, gap: Int, jolt: i16) -> Recording {
  samples = List.filled_by(3000, at => {
    Sample { x: 0, y: 0, z: if at % gap < 6 { 1000 + jolt } else { 1000 } }
  })

  marks = List.filled_by(3000 / gap, step => step * gap)
  Recording.new("day 1", person, group, 50, samples, marks, [Activity { name: "walk", start: 0 }])
}

fn main() {
  recordings: List<Recording> = [
    walk("ann", "slow", 50, 90),
    walk("bo", "slow", 60, 80),
    walk("cy", "runners", 20, 1500),
    walk("di", "runners", 15, 1200),
  ]

  split = Split.at_random(recordings, seed: 1)
  outcome = steptune.tune(split, Grid.standard(split.sample_rate).candidates())
  Console.print("{outcome.settings}\n{outcome.final_check}")
  for stretch in outcome.final_check.stretches { Console.print("{stretch}") }
}
```

| Call | What it does |
|-|-|
| `Recording.new(…)` | Checks one recording: its samples, the position of each true step, and where each activity starts. |
| `Split.at_random(recordings, seed, percent)` | Keeps about 30% of each group's people for the final check, or the percent that you give. |
| `Split.holding_out(recordings, people)` | Keeps the people that you name. |
| `Grid.standard(rate)` | Returns a grid of 8,192 settings for 10 to 200 samples a second. Change its lists, or build your own, and call `candidates()`. |
| `tune(split, candidates, tolerance)` | Returns the best settings, and a Report for each side of the split. |
| `score(candidates, recordings, tolerance)` | Returns every candidate's missed and invented steps. |
| `Report.of(settings, recordings, tolerance)` | Returns `total`, `by_group`, `by_activity`, `by_group_and_activity` and `stretches` for one candidate. |
| `Detector.new(settings)`, `push(sample)` | The plain detector, a sample at a time, as a tracker would run it. `settings.find_steps(samples)` returns its steps' positions. |

The recordings of a split need one sample rate, and each group needs two people with marked steps.
If you change the grid or the seed after reading the final check, it's no longer a fair one.

**The detector** (detector.stet, which explains each setting) smooths the strength of the
acceleration, takes gravity away, and finds peaks above a threshold that follows the recent ones. It
holds peaks back until enough have come at an even walking pace, and then counts them all.

**The error** is missed plus invented steps, over true steps, so one never hides the other. A counted
step belongs to the nearest mark within the tolerance, which is 300 ms unless you give another. A
mark with no step is missed. A step with no mark, or with a nearer step at its mark, is invented.

## Speed
Each 16-bit SIMD lane runs one detector, 32 at a time on each core, and candidates with the same
filters share that part of the work. `tune` stops scoring a candidate once its errors so far show
that it can't win, so its time depends on how many are close to the best. `score` runs them all.

These times are for `tune`, reports included, on four cores of an AMD EPYC server. The study is 300
hours of made-up 50 Hz recordings of 120 people, with 30% of them kept for the final check.

| Candidates | With AVX-512 | With AVX2 |
|-|-|-|
| The standard grid's 8,192 | 0.08 s | 0.2 s |
| 4,000 drawn at random from its ranges | 0.11 s | 0.3 s |

The program's peak is about 355 MB, of which the samples are 324 MB. To time your own machine:

    stet build bench/study.stet -o tmp/study && tmp/study > /dev/null

## What's proved
- No Split has a person on both sides, and every group in it has true steps on both.
- The recordings that are kept for the final check can't change which settings are chosen.
- The rule that picks the winner is right for the errors that it's given: no candidate's worst group
  does better than the chosen one's. Counting those errors, cutting the count short for a candidate
  that can't win, and breaking ties are only tested.
- The plain detector's `push` never overflows, panics or allocates, on any samples and settings.

## What's only tested
- Each lane counts and matches exactly the steps that the plain detector does, held steps included,
  and so does a report. That's tested on generated signals and settings, and on the whole standard
  grid with real vector instructions. Every call of `tune` also checks the errors that the winner's
  lane counted against its report, and panics if they differ. The two share their code for finding
  peaks, so that checks only the rhythm and the matching.
- `tune` picks the candidate that running every one on every recording would. That's tested on
  generated studies, and on the 300-hour one.
- The detector's rules, the matching of steps to marks, the reports and their stretches.
- That valid recordings are accepted, that the people who were named or drawn are the ones held out,
  and that names which differ only in case or surrounding space are one person.

It has only been tried on made-up recordings, so real ones may call for a wider grid.
