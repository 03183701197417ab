// Times a large study: 120 people with five half-hour recordings each, tuned once on the standard
// grid and once on 4,000 random settings. The outcomes go to standard output, so that two builds
// can be compared, and the times go to standard error.
import random
import steptune { Grid, Settings, Split }
import ../demo/synthetic

fn main() {
  start = Clock.monotonic()
  recordings = synthetic.daily_study(40, 5, 30 * 60 * synthetic.sample_rate, seed: 7)
  made = Clock.monotonic()
  split = Split.at_random(recordings, seed: 1, percent: 30)
  Log.line("making up the recordings: {made - start}, and the split: {Clock.monotonic() - made}")

  grid = Grid.standard(split.sample_rate)
  time_tuning("the standard grid", split, grid.candidates())
  var rng = random.new(1)
  time_tuning("random settings", split, List.filled_by(4000, _ => drawn_from(grid, edit rng)))
}

fn time_tuning(title: Str, split: Split, candidates: [Settings]) {
  start = Clock.monotonic()
  outcome = steptune.tune(split, candidates)
  Log.line("tuning on {title}: {Clock.monotonic() - start}")

  Console.print("{outcome.settings}")
  for report in [outcome.tuning, outcome.final_check] {
    Console.print("{report}{report.by_group_and_activity}")
    for stretch in report.stretches { Console.print("{stretch} {stretch.steps}") }
  }
}

fn drawn_from(grid: Grid, edit rng: random.Rng) -> Settings {
  Settings {
    smoothing_weight: among(grid.smoothing_weight, edit rng),
    gravity_weight: among(grid.gravity_weight, edit rng),
    envelope_decay: among(grid.envelope_decay, edit rng),
    threshold_share: among(grid.threshold_share, edit rng),
    threshold_floor: among(grid.threshold_floor, edit rng),
    min_gap: among(grid.min_gap, edit rng),
    max_gap: among(grid.max_gap, edit rng),
    gap_tolerance: among(grid.gap_tolerance, edit rng),
    steps_to_confirm: among(grid.steps_to_confirm, edit rng),
  }
}

// Returns any number from the lowest of these values to the highest.
fn among(values: [Int], edit rng: random.Rng) -> Int {
  sorted = values.sorted()
  rng.between(sorted[0], sorted[sorted.size - 1])
}
