import system { FakeStdout }

// The whole grid takes too long without vector instructions, so this tries a corner of it.
test "tuning finds settings that hear a shuffle, and not a toothbrush" {
  set_time_limit(120s)
  grid = Grid {
    ..Grid.standard(synthetic.sample_rate),
    smoothing_weight: [85],
    gravity_weight: [6],
    envelope_decay: [3],
    threshold_share: [64],
    threshold_floor: [20, 80],
    min_gap: [5, 14],
    max_gap: [50, 80],
    gap_tolerance: [80],
    steps_to_confirm: [4, 9],
  }

  split = Split.at_random(synthetic.study(2, 1, seed: 7), seed: 1)
  outcome = steptune.tune(split, grid.candidates())
  expect outcome.settings
    is steptune.Settings { threshold_floor: 20, min_gap: 14, max_gap: 80, steps_to_confirm: 9, .. }

  limited = steptune.tune(split, grid.candidates(), limits: limits)
  expect limited.judged_tuning.limits.count(check => check.verdict is :met(_)) == 2

  var stdout = FakeStdout.new()
  with Console = edit stdout { print_outcome(split, limited) }
  expect stdout.out.utf8_lossy().starts_with("{limited}")
  expect stdout.out.utf8_lossy().contains("Final check, on 3 recordings:\n{limited.final_check}")
}
