// Times `tune` against `score` on studies of unusual shapes, and fails if it's far slower. `tune`
// runs only some of what `score` does, so any more time goes on managing the race.
import steptune { Activity, Grid, Recording, Settings, Split }
import ../demo/synthetic

data Shape { clip_size: Size, group_count: Size }

fn main() -> u8 {
  days = synthetic.daily_study(200, 1, 12_000, seed: 7)
  candidates = Grid.standard(synthetic.sample_rate).candidates()
  shapes = [Shape { clip_size: 128, group_count: 3 }]
  slow = shapes.count(shape => not keeps_pace(shape, study_of(shape, days), candidates))
  if slow == 0 { 0 } else { 1 }
}

// Cuts each day into clips, and deals its person into a group.
fn study_of(shape: Shape, days: [Recording]) -> Split {
  var clips = List<Recording>()
  for index, day in days {
    for start in 0..day.samples.size by shape.clip_size {
      clips.push(clip_of(day, start, shape.clip_size, "group {index % shape.group_count}"))
    }
  }

  Split.at_random(clips, seed: 1)
}

fn clip_of(day: Recording, start: Size, size: Size, group: Str) -> Recording {
  samples = copy day.samples[start..].first_items(size)
  marks = day.marks.filter(mark => start <= mark < start + size).map(mark => Int(mark - start))
  labels = [Activity { name: "any", start: 0 }]
  Recording.new("from {start}", day.person, group, day.sample_rate, samples, marks, labels)
}

fn keeps_pace(shape: Shape, split: Split, candidates: [Settings]) -> Bool {
  start = Clock.monotonic()
  scores = steptune.score(candidates, split.tuning)
  scored = Clock.monotonic()
  outcome = steptune.tune(split, candidates)
  (scoring, tuning) = (scored - start, Clock.monotonic() - scored)
  Console.print("{shape}: tune took {tuning}, and score took {scoring}")
  tuning <= scoring * 4 + 500ms and scores.has(outcome.tuning.total)
}
