import ./helpers { jolts_at }

test "a grid has each combination once" {
  set_time_limit(120s)
  grid = Grid.standard(50)
  candidates = grid.candidates()
  expect candidates.size == 8192 and Set.of(candidates).size == 8192
  expect Set.of(candidates.map(each => each.smoothing_weight)).keys() == grid.smoothing_weight
  expect Set.of(candidates.map(each => each.gravity_weight)).keys() == grid.gravity_weight
  expect Set.of(candidates.map(each => each.envelope_decay)).keys() == grid.envelope_decay
  expect Set.of(candidates.map(each => each.threshold_share)).keys() == grid.threshold_share
  expect Set.of(candidates.map(each => each.threshold_floor)).keys() == grid.threshold_floor
  expect Set.of(candidates.map(each => each.min_gap)).keys() == grid.min_gap
  expect Set.of(candidates.map(each => each.max_gap)).keys() == grid.max_gap
  expect Set.of(candidates.map(each => each.gap_tolerance)).keys() == grid.gap_tolerance
  expect Set.of(candidates.map(each => each.steps_to_confirm)).keys() == grid.steps_to_confirm
}

test "the first candidate, which wins a tie, hears a slower and less even walk" {
  jolts: List<Size> = [10, 70, 140, 195, 265, 330]
  expect Grid.standard(50).candidates()[0].find_steps(jolts_at(jolts, 400)).size == 6
}

test "a field with no values leaves no candidates" {
  expect Grid { ..Grid.standard(50), min_gap: [] }.candidates().is_empty()
}

test "the standard grid follows the sample rate" {
  (slow, fast) = (Grid.standard(25), Grid.standard(100))
  expect slow.max_gap == [40, 25] and fast.max_gap == [160, 100]
  expect slow.smoothing_weight == [171, 128, 93, 68] and fast.smoothing_weight == [85, 51, 32, 21]
}

test "every filter of the standard grid moves, at every rate that it accepts" {
  for rate in 10..=200 {
    grid = Grid.standard(rate)
    expect not (grid.smoothing_weight + grid.gravity_weight + grid.envelope_decay).has(0)
  }

  expect Grid.standard(9) fails UnsupportedRate { sample_rate: 9 }
  expect Grid.standard(201) fails UnsupportedRate { sample_rate: 201 }
}
