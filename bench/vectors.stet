// Checks the vector code against the plain detector, on this processor's real vector instructions.
// It first times a tuning of the standard grid, and its argument is the number of three-minute
// rounds that each of 60 people records for that.
import parallel
import random
import steptune { Activity, Grid, Recording, Report, Sample, Settings, Split, Tally }
import ../demo/synthetic

fn main() -> u8 {
  rounds = rounds_asked() else {
    Log.line("usage: vectors ROUNDS, which is at least 1")
    return 2
  }

  split = Split.at_random(synthetic.study(20, rounds, seed: 7), seed: 1)
  var candidates = Grid.standard(split.sample_rate).candidates()
  time_tuning("in the grid's order", split, candidates)
  var rng = random.new(1)
  rng.shuffle(edit candidates)
  time_tuning("shuffled", split, candidates)

  recordings = synthetic.study(1, 1, seed: 8) + [violent(edit rng)]
  in_order = Grid.standard(split.sample_rate).candidates()
  if lanes_agree(in_order, recordings) and lanes_agree(any_settings(4000, edit rng), recordings) {
    0
  } else {
    1
  }
}

fn rounds_asked() -> Size? {
  [arg] = Env.args() else return none
  rounds = try Size.of(try arg.to_int())
  if rounds > 0 { rounds } else { none }
}

fn time_tuning(title: Str, split: Split, candidates: [Settings]) {
  hours = F64(sample_count(split.tuning)) / F64(split.sample_rate * 3600)
  start = Clock.monotonic()
  outcome = steptune.tune(split, candidates)
  Console.print("{candidates.size} candidates {title}, on {hours.to_fixed(1)} hours:")
  Console.print("  {Clock.monotonic() - start}, {outcome.tuning.total.errors()} errors")
}

// Both the scores and the reports come from vector code, so each is compared with the plain one.
fn lanes_agree(candidates: [Settings], recordings: [Recording]) -> Bool {
  start = Clock.monotonic()
  plain = parallel.map(candidates, settings => plain_tally(settings, recordings))
  Console.print("{candidates.size} plain detectors: {pace(start, candidates, recordings)}")
  reported = parallel.map(candidates, settings => Report.of(settings, recordings).total)
  agree = steptune.score(candidates, recordings) == plain and reported == plain
  Console.print(if agree { "  every lane agrees" } else { "  SOME LANES DISAGREE" })
  agree
}

// The default tolerance of 800 ms, in samples.
const reach = 40

fn plain_tally(settings: Settings, recordings: [Recording]) -> Tally {
  var tally = Tally {}
  for recording in recordings {
    steps = settings.find_steps(recording.samples)
    matched = Set.of(steps.filter_map(step => nearest(recording.marks, step))).size
    tally.samples += recording.samples.size
    tally.true_steps += recording.marks.size
    tally.missed += recording.marks.size - matched
    tally.invented += steps.size - matched
  }

  tally
}

fn nearest(marks: [Size], step: Size) -> Size? {
  later = marks[marks.partition_point(mark => mark < step - reach)..]
  in_reach = later[..later.partition_point(mark => mark <= step + reach)]
  in_reach.min_by(mark => (mark - step).abs())
}

// Jumps at random between free fall, the hardest jolts and everything in between.
fn violent(edit rng: random.Rng) -> Recording {
  var samples = List<Sample>()
  while samples.size < 5000 {
    limit = [1, 2000, 6000, 32_767][rng.below(4)]
    reading = i16(rng.between(-limit, limit))
    samples.grow_by(rng.between(1, 30), Sample { x: reading, y: -reading, z: reading / 2 })
  }

  marks = List.filled_by(250, step => 20 * step + rng.below(20))
  labels = [Activity { name: "crash", start: 0 }]
  Recording.new("day 1", "dummy", "dummies", synthetic.sample_rate, samples, marks, labels)
}

fn any_settings(count: Size, edit rng: random.Rng) -> List<Settings> {
  List.filled_by(count, _ => Settings {
    smoothing_weight: rng.below(256),
    gravity_weight: rng.below(256),
    envelope_decay: rng.below(256),
    threshold_share: rng.below(256),
    threshold_floor: rng.below(100),
    min_gap: rng.between(1, 20),
    max_gap: rng.between(1, 200),
    gap_tolerance: rng.below(256),
    steps_to_confirm: rng.between(1, 20),
  })
}

fn sample_count(recordings: [Recording]) -> Int {
  recordings.sum(recording => recording.samples.size)
}

fn pace(start: MonotonicTime, candidates: [Settings], recordings: [Recording]) -> Text {
  seconds = (Clock.monotonic() - start).float_seconds()
  billions = F64(candidates.size * sample_count(recordings)) / seconds / 1e9
  "{seconds.to_fixed(2)} s, {billions.to_fixed(2)} billion detector-samples a second"
}
