// Small signals whose steps can be worked out by hand, and generated ones.
import math { tau }
import random
import ./detector { Sample, Settings, long_pause }
import ./limits { Limit }
import ./recording { Activity, Recording }

// These settings barely smooth, so each jolt of `jolts_at` is a peak at its own position.
pub const sharp = Settings {
  smoothing_weight: 255,
  gravity_weight: 16,
  envelope_decay: 4,
  threshold_share: 128,
  threshold_floor: 50,
  min_gap: 10,
  max_gap: 40,
  gap_tolerance: 64,
  steps_to_confirm: 4,
}

pub fn upright(milli_g: Int) -> Sample { Sample { x: 0, y: 0, z: i16(milli_g) } }

// A wrist at rest, apart from a jolt and its rebound at each position.
pub fn jolts_at(positions: [Size], size: Size, height: Int = 400) -> List<Sample> {
  var samples = List.filled(size, upright(1000))
  for at in positions {
    samples[at] = upright(1000 + height)
    if at + 1 < size { samples[at + 1] = upright(1000 - height) }
  }

  samples
}

pub fn evenly(first: Size, gap: Size, count: Size) -> List<Size> {
  List.filled_by(count, i => Size(first + i * gap))
}

// Turns generated numbers into positions that are distinct and in order.
pub fn positions(numbers: [u8]) -> List<Size> {
  Set.of(numbers).keys().sorted().map(number => Size(number))
}

pub fn marked(take samples: List<Sample>, marks: [Int]) -> Recording {
  Recording.new("day 1", "ann", "slow", 50, samples, marks, [Activity { name: "walk", start: 0 }])
}

// A walk, and then a car ride. They're ten seconds each, unless told otherwise.
pub fn outing(
  jolts: [Size],
  marks: [Size],
  person: Str = "ann",
  group: Str = "slow",
  car_start: Size = 200,
  size: Size = 400,
  rate: Int = 20,
) -> Recording {
  labels = [Activity { name: "walk", start: 0 }, Activity { name: "car", start: car_start }]
  samples = jolts_at(jolts, size)
  Recording.new("day 1", person, group, rate, samples, marks.map(at => Int(at)), labels)
}

pub fn on(activity: Str, per_hour: Int) -> Limit { Limit { activity, per_hour } }

// Fifty smooth steps, each marked at its crest.
pub fn smooth_shuffle(
  gap: Size,
  height: Int,
  person: Str = "ann",
  name: Str = "day 1",
  rate: Int = 50,
) -> Recording {
  samples = List.filled_by(50 * gap, at => {
    dip = (F64(height) * (tau * F64(at) / F64(gap)).cos()).round()
    upright(1000 - (dip.to_int() else panic("a cosine is finite")))
  })

  marks = List.filled_by(50, step => gap / 2 + gap * step)
  Recording.new(name, person, "slow", rate, samples, marks, [Activity { name: "walk", start: 0 }])
}

// Generated settings seldom count anything, so most of each field's values here are workable, and
// the rest are its extremes.
pub fn any_settings(edit rng: random.Rng) -> Settings {
  Settings {
    smoothing_weight: usually(edit rng, 60, 255, [0, 1, 255]),
    gravity_weight: usually(edit rng, 1, 60, [0, 255]),
    envelope_decay: usually(edit rng, 1, 60, [0, 255]),
    threshold_share: usually(edit rng, 0, 160, [0, 255]),
    threshold_floor: usually(edit rng, 0, 100, [0, 8191]),
    min_gap: usually(edit rng, 1, 8, [1, long_pause - 1]),
    max_gap: usually(edit rng, 8, 50, [1, long_pause - 1]),
    gap_tolerance: usually(edit rng, 0, 255, [0, 255]),
    steps_to_confirm: usually(edit rng, 1, 8, [1, 255]),
  }
}

fn usually(edit rng: random.Rng, low: Int, high: Int, extremes: [Int]) -> Int {
  if rng.below(10) == 0 { extremes[rng.below(extremes.size)] } else { rng.between(low, high) }
}

// Bouts of square waves, from faint to as hard as a sample can be, with marks near most beats.
pub fn any_recording(edit rng: random.Rng) -> Recording {
  size = rng.between(1, 1500)
  var samples = List<Sample>(), marks = Set<Int>()
  while samples.size < size {
    (half_gap, height) = (rng.between(1, 14), usually(edit rng, 20, 900, [0, 31_000]))
    for _ in 0..rng.between(1, 12) {
      if rng.below(5) > 0 { _ = marks.add(samples.size + rng.below(4)) }
      samples.grow_by(half_gap + rng.below(2), upright(1000 + height + rng.below(20)))
      samples.grow_by(half_gap, upright(max(1000 - height, 0)))
    }
  }

  marked(samples, marks.keys().filter(mark => mark < samples.size))
}

// Cuts a recording up among this many activities, whose names come round again. Half of the cuts
// are close to a mark, so that a mark's steps may be under different activities.
pub fn with_any_activities(recording: Recording, count: Size, edit rng: random.Rng) -> Recording {
  size = recording.samples.size
  var starts = Set.of([0])
  for _ in 0..rng.below(20) {
    _ = starts.add(rng.below(size))
    near = (rng.choice(recording.marks) else 0) + rng.between(-6, 6)
    if 0 <= near < size { _ = starts.add(near) }
  }

  labels =
    starts.keys().sorted().map(start => Activity { name: "activity {rng.below(count)}", start })
  (name, person, group) = (recording.name, recording.person, recording.group)
  marks = recording.marks.map(at => Int(at))
  Recording.new(name, person, group, recording.sample_rate, recording.samples, marks, labels)
}

// The least that a split takes: two samples at rest, under an activity with the recording's name.
pub fn by(
  person: Str,
  group: Str,
  name: Str = "walk",
  marks: [Int] = [1],
  rate: Int = 50,
) -> Recording {
  Recording.new(name, person, group, rate, jolts_at([], 2), marks, [Activity { name, start: 0 }])
}

pub fn people(recordings: [Recording]) -> List<Text> {
  recordings.map(recording => recording.person)
}
