import random
import ./detector { long_pause }
import ./helpers {
  any_recording, any_settings, evenly, jolts_at, marked, outing, sharp, with_any_activities,
}
import ./model

fn walk(jolts: [Size], marks: [Size], size: Size) -> Recording {
  marked(jolts_at(jolts, size), marks.map(mark => Int(mark)))
}

fn both(steps: Int) -> Score { Score { counted: steps, matched: steps } }

test "each lane waits for its own number of steps" {
  candidates = List.filled_by(40, k => Settings { ..sharp, steps_to_confirm: k + 1 })
  steps = evenly(10, 20, 35)
  expected = List.filled_by(40, k => both(if k < 35 { 35 } else { 0 }))
  expect score(candidates, [walk(steps, steps, 800)], 100ms) == expected
}

test "held steps carry over from block to block" {
  steps = evenly(10, 20, 255)
  patient = Settings { ..sharp, steps_to_confirm: 255 }
  expect score([patient], [walk(steps, steps, 5200)], 100ms) == [both(255)]
}

test "held steps don't carry over to the next recording" {
  recording = walk([10, 30, 50], [10, 30, 50], 60)
  expect score([sharp], [recording, recording], 100ms) == [both(0)]
}

test "a dropped step doesn't keep its mark from a counted one" {
  recording = walk([10, 15, 35, 55, 75], [12, 35, 55, 75], 100)
  expect score([sharp], [recording], 100ms) == [both(4)]
}

test "a mark is matched once, even by two runs" {
  recording = walk(evenly(10, 20, 4) + evenly(75, 20, 4), [72], 200)
  expect score([sharp], [recording], 100ms) == [Score { counted: 8, matched: 1 }]
}

test "a pause too long for 16 bits isn't mistaken for a short one" {
  set_time_limit(120s)
  jolts = evenly(10, 20, 3) + [50 + 65_536 + 20]
  widest = Settings { ..sharp, max_gap: long_pause - 1, steps_to_confirm: 2 }
  expect score([sharp, widest], [walk(jolts, jolts, 66_000)], 100ms) == [both(0), both(3)]
}

test "a count can pass 16 bits" {
  set_time_limit(120s)
  steps = evenly(0, 2, 33_000)
  eager = Settings { ..sharp, min_gap: 1 }
  expect score([eager], [walk(steps, steps, 66_000)], 0s) == [both(33_000)]
}

test "every lane scores as the plain detector does" (seed: u64) {
  set_time_limit(120s)
  var rng = random.new(seed), candidates = List<Settings>(), recordings = List<Recording>()
  for _ in 0..rng.between(1, 40) { candidates.push(any_settings(edit rng)) }
  for _ in 0..rng.between(1, 2) { recordings.push(any_recording(edit rng)) }
  tolerance = 20ms * rng.below(30)
  expect score(candidates, recordings, tolerance) == plain_score(candidates, recordings, tolerance)
}

test "candidates that share their smoothing or their peaks keep their own scores" (seed: u64) {
  set_time_limit(120s)
  var rng = random.new(seed), candidates = List<Settings>()
  count = rng.between(1, 120)
  finders = List.filled_by(count, _ => {
    Settings { ..any_settings(edit rng), smoothing_weight: 100 + rng.below(20) }
  })

  for _ in 0..rng.between(1, 150) {
    rules = any_settings(edit rng)
    candidates.push(Settings {
      ..finders[rng.below(finders.size)],
      max_gap: rules.max_gap,
      steps_to_confirm: rules.steps_to_confirm,
    })
  }

  recordings = [any_recording(edit rng)]
  expect score(candidates, recordings, 100ms) == plain_score(candidates, recordings, 100ms)
}

test "a peak after the last sample isn't counted" {
  slow = Settings { ..sharp, smoothing_weight: 40, steps_to_confirm: 1 }
  recordings = [walk([each(0..20)], [], 20)]
  expect score([slow], recordings, 0s) == plain_score([slow], recordings, 0s)
}

test "hundreds of finders with one smoothing keep their own scores" {
  set_time_limit(120s)
  candidates = List.filled_by(600, i => Settings { ..sharp, threshold_floor: i })
  steps = evenly(10, 20, 7)
  recordings = [marked(steps.flat_map(at => jolts_at([10], 20, 700 - 4 * at)), [10, 30, 50])]
  expect score(candidates, recordings, 0s) == plain_score(candidates, recordings, 0s)
}

// The steps that are invented in an outing's walk, and in its car ride.
fn blamed(
  settings: Settings,
  jolts: [Size],
  marks: [Size],
  car_start: Size,
  size: Size,
  tolerance: Span = 800ms,
) -> List<Int> {
  recording = outing(jolts, marks, car_start: car_start, size: size, rate: 50)
  score_some([settings], [recording], [0], tolerance, ["walk", "car"]).invented.join([])
}

const hasty = Settings { ..sharp, steps_to_confirm: 1 }

test "a held step is invented under its own activity, even in an earlier block" {
  edge = each(100, block_size)
  expect blamed(sharp, evenly(edge - 50, 20, 4), [], edge, edge + 50) == [3, 1]
  expect blamed(sharp, evenly(edge - 30, 20, 3), [], edge, edge + 50) == [0, 0]
}

test "of a mark's two steps, the further is invented, or else the later" {
  edge = each(100, block_size)
  jolts: List<Size> = [edge - 10, edge + 10]
  expect blamed(hasty, jolts, [edge + 1], edge, edge + 50) == [1, 0]
  expect blamed(hasty, jolts, [edge - each(0, 1)], edge, edge + 50) == [0, 1]
}

test "a step that's dropped doesn't take a mark, or hide the step before it" {
  pairs = Settings { ..sharp, steps_to_confirm: 2 }
  expect blamed(pairs, [60, 80, 85], [86], 83, 200) == [1, 0]
  expect blamed(pairs, [60, 80, 85, 90, 110], [89], 83, 200) == [2, 1]
}

test "the nearer step is known when both are too far from their mark for 16 bits" {
  set_time_limit(120s)
  expect blamed(hasty, [9, 70_009], [35_009], 100, 70_020, 24h) == [0, 1]
  expect blamed(hasty, [9, 70_009], [35_010], 100, 70_020, 24h) == [1, 0]
}

test "more activities can be watched than a lane has labels for" {
  set_time_limit(120s)
  watched = List.filled_by(most_labels - 1, i => "activity {i}") + ["walk", "car"]
  recording = outing([10, 30, 50], [], car_start: 40, size: 60)
  found = score_some([hasty], [recording], [0], 0s, watched).invented
  expect found.join([]) == List.filled(most_labels - 1, 0) + [2, 1]
}

test "every lane's invented steps are under the model's activities" (seed: u64) {
  set_time_limit(120s)
  var rng = random.new(seed), candidates = List<Settings>(), recordings = List<Recording>()
  for _ in 0..rng.between(1, 34) { candidates.push(any_settings(edit rng)) }
  count = [2, 3, 20][rng.below(3)]
  for _ in 0..rng.between(1, 2) {
    recordings.push(with_any_activities(any_recording(edit rng), count, edit rng))
  }

  watched = rng.sample(List.filled_by(count, i => "activity {i}"), rng.between(1, count))
  tolerance = 20ms * rng.below(60)
  found = score_some(
    candidates,
    recordings,
    List.filled_by(recordings.size, at => Size(at)),
    tolerance,
    watched,
  )
  for seat, settings in candidates {
    made = model.report_of(settings, recordings, tolerance)
    expect found.totals[seat].matched == made.total.true_steps - made.total.missed
    expect found.totals[seat].counted - found.totals[seat].matched == made.total.invented
    expect found.invented.map(counts => counts[seat])
      == watched.map(name => made.by_activity.get(name)?.invented else 0)
  }
}

test "only the picked recordings are scored" {
  recordings =
    List.filled_by(40, count => outing(evenly(10, 10, count), [], car_start: 5, size: 410))
  picks = evenly(1, 2, each(0, 1, 16, 17, 20))
  expect score_some([hasty], recordings, picks, 0s, ["car"])
    == Scores { totals: [Score { counted: picks.sum() }], invented: [[picks.sum()]] }
}
