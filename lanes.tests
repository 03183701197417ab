import random
import ./detector { Sample }
import ./helpers { evenly, jolts_at, sharp, upright }
import ./recording { Activity }

fn marked(take samples: List<Sample>, marks: [Int]) -> Recording {
  Recording.new("day 1", "ann", "slow", 50, samples, marks, [Activity { name: "walk", start: 0 }])
}

fn walk(jolts: [Size], marks: [Size], size: Size) -> Recording {
  marked(jolts_at(jolts, size), marks.map(mark => Int(mark)))
}

fn both(steps: Int) -> Score { Score { counted: steps, matched: steps } }

test "each lane waits for its own number of steps" {
  candidates = List.filled_by(40, k => Settings { ..sharp, steps_to_confirm: k + 1 })
  steps = evenly(10, 20, 35)
  expected = List.filled_by(40, k => both(if k < 35 { 35 } else { 0 }))
  expect score(candidates, [walk(steps, steps, 800)], 100ms) == expected
}

test "held steps carry over from block to block" {
  steps = evenly(10, 20, 255)
  patient = Settings { ..sharp, steps_to_confirm: 255 }
  expect score([patient], [walk(steps, steps, 5200)], 100ms) == [both(255)]
}

test "held steps don't carry over to the next recording" {
  recording = walk([10, 30, 50], [10, 30, 50], 60)
  expect score([sharp], [recording, recording], 100ms) == [both(0)]
}

test "a dropped step doesn't keep its mark from a counted one" {
  recording = walk([10, 15, 35, 55, 75], [12, 35, 55, 75], 100)
  expect score([sharp], [recording], 100ms) == [both(4)]
}

test "a mark is matched once, even by two runs" {
  recording = walk(evenly(10, 20, 4) + evenly(75, 20, 4), [72], 200)
  expect score([sharp], [recording], 100ms) == [Score { counted: 8, matched: 1 }]
}

test "a pause too long for 16 bits isn't mistaken for a short one" {
  set_time_limit(120s)
  jolts = evenly(10, 20, 3) + [50 + 65_536 + 20]
  widest = Settings { ..sharp, max_gap: long_pause - 1, steps_to_confirm: 2 }
  expect score([sharp, widest], [walk(jolts, jolts, 66_000)], 100ms) == [both(0), both(3)]
}

test "a count can pass 16 bits" {
  set_time_limit(120s)
  steps = evenly(0, 2, 33_000)
  eager = Settings { ..sharp, min_gap: 1 }
  expect score([eager], [walk(steps, steps, 66_000)], 0s) == [both(33_000)]
}

// Generated settings seldom count anything, so most of each field's values here are workable, and
// the rest are its extremes.
fn any_settings(edit rng: random.Rng) -> Settings {
  Settings {
    smoothing_weight: usually(edit rng, 60, 255, [0, 1, 255]),
    gravity_weight: usually(edit rng, 1, 60, [0, 255]),
    envelope_decay: usually(edit rng, 1, 60, [0, 255]),
    threshold_share: usually(edit rng, 0, 160, [0, 255]),
    threshold_floor: usually(edit rng, 0, 100, [0, 8191]),
    min_gap: usually(edit rng, 1, 8, [1, long_pause - 1]),
    max_gap: usually(edit rng, 8, 50, [1, long_pause - 1]),
    gap_tolerance: usually(edit rng, 0, 255, [0, 255]),
    steps_to_confirm: usually(edit rng, 1, 8, [1, 255]),
  }
}

fn usually(edit rng: random.Rng, low: Int, high: Int, extremes: [Int]) -> Int {
  if rng.below(10) == 0 { extremes[rng.below(extremes.size)] } else { rng.between(low, high) }
}

// Bouts of square waves, from faint to as hard as a sample can be, with marks near most beats.
fn any_recording(edit rng: random.Rng) -> Recording {
  size = rng.between(1, 1500)
  var samples = List<Sample>(), marks = Set<Int>()
  while samples.size < size {
    (half_gap, height) = (rng.between(1, 14), usually(edit rng, 20, 900, [0, 31_000]))
    for _ in 0..rng.between(1, 12) {
      if rng.below(5) > 0 { _ = marks.add(samples.size + rng.below(4)) }
      samples.grow_by(half_gap + rng.below(2), upright(1000 + height + rng.below(20)))
      samples.grow_by(half_gap, upright(max(1000 - height, 0)))
    }
  }

  marked(samples, marks.keys().filter(mark => mark < samples.size))
}

test "every lane scores as the plain detector does" (seed: u64) {
  set_time_limit(120s)
  var rng = random.new(seed), candidates = List<Settings>(), recordings = List<Recording>()
  for _ in 0..rng.between(1, 40) { candidates.push(any_settings(edit rng)) }
  for _ in 0..rng.between(1, 2) { recordings.push(any_recording(edit rng)) }
  tolerance = 20ms * rng.below(30)
  expect score(candidates, recordings, tolerance) == plain_score(candidates, recordings, tolerance)
}
