// Times `tune` against `score` on studies of many shapes, and fails if it's far slower. `tune`
// runs only some of what `score` does, so any more time goes on managing the race.
import random
import steptune { Activity, Grid, Recording, Sample, Settings, Split }
import ../demo/synthetic

// In a tied study, one more group is missed by every candidate, so few can be dropped early.
data Shape { clip_size: Size, group_count: Size, is_tied: Bool }

const day_size = 6000

fn main() -> u8 {
  days = synthetic.daily_study(400, 1, day_size, seed: 7)
  candidates = Grid.standard(synthetic.sample_rate).candidates()
  for clip_size in [day_size, 1000, 128] {
    for group_count in [1, 3, 30, 600] {
      for is_tied in [false, true] {
        shape = Shape { clip_size, group_count, is_tied }
        split = study_of(shape, days)

        // The machine may be busy for a while.
        if not [1, 2, 3].any(_ => keeps_pace(shape, split, candidates)) { return 1 }
      }
    }
  }

  0
}

// Cuts each day into clips, deals its person into a group, and shuffles the clips.
fn study_of(shape: Shape, days: [Recording]) -> Split {
  var clips = List<Recording>(), rng = random.new(1)
  for index, day in days {
    for start in 0..day.samples.size by shape.clip_size {
      clips.push(clip_of(day, start, shape.clip_size, "group {index % shape.group_count}"))
    }
  }

  if shape.is_tied { clips.append([unheard("ann"), unheard("bo")]) }
  rng.shuffle(edit clips)
  Split.at_random(clips, seed: 1)
}

fn unheard(person: Str) -> Recording {
  samples = List.filled(100, Sample { x: 0, y: 0, z: 1000 })
  labels = [Activity { name: "any", start: 0 }]
  Recording.new("day 1", person, "unheard", synthetic.sample_rate, samples, [50], labels)
}

fn clip_of(day: Recording, start: Size, size: Size, group: Str) -> Recording {
  samples = copy day.samples[start..].first_items(size)
  marks = day.marks.filter(mark => start <= mark < start + size).map(mark => Int(mark - start))
  labels = [Activity { name: "any", start: 0 }]
  Recording.new("from {start}", day.person, group, day.sample_rate, samples, marks, labels)
}

fn keeps_pace(shape: Shape, split: Split, candidates: [Settings]) -> Bool {
  groups = split.tuning.group_by(recording => recording.group).values()
  start = Clock.monotonic()
  expected = best_by_scores(candidates, groups)
  scored = Clock.monotonic()
  outcome = steptune.tune(split, candidates)
  (scoring, tuning) = (scored - start, Clock.monotonic() - scored)
  Log.line("{shape}: tune took {tuning}, and score took {scoring}")
  if outcome.settings != expected { panic("tune and score disagree on the winner") }
  tuning <= scoring * 4 + 500ms
}

// Chooses by running every candidate on every group. Floats are exact about ties at these sizes.
fn best_by_scores(candidates: [Settings], groups: [List<Recording>]) -> Settings {
  var ranks = List.filled(candidates.size, (0.0, 0))
  for group in groups {
    for index, tally in steptune.score(candidates, group) {
      (worst, errors) = ranks[index]
      ranks[index] =
        (max(worst, F64(tally.errors()) / F64(tally.true_steps)), errors + tally.errors())
    }
  }

  candidates[ranks.find_min_by(rank => rank) else panic("there are candidates")]
}
