// Small signals whose steps can be worked out by hand.
import ./detector { Sample, Settings }

// These settings barely smooth, so each jolt of `jolts_at` is a peak at its own position.
pub const sharp = Settings {
  smoothing_weight: 255,
  gravity_weight: 16,
  envelope_decay: 4,
  threshold_share: 128,
  threshold_floor: 50,
  min_gap: 10,
  max_gap: 40,
  gap_tolerance: 64,
  steps_to_confirm: 4,
}

pub fn upright(milli_g: Int) -> Sample { Sample { x: 0, y: 0, z: i16(milli_g) } }

// A wrist at rest, apart from a jolt and its rebound at each position.
pub fn jolts_at(positions: [Size], size: Size, height: Int = 400) -> List<Sample> {
  var samples = List.filled(size, upright(1000))
  for at in positions {
    samples[at] = upright(1000 + height)
    if at + 1 < size { samples[at + 1] = upright(1000 - height) }
  }

  samples
}

pub fn evenly(first: Size, gap: Size, count: Size) -> List<Size> {
  List.filled_by(count, i => Size(first + i * gap))
}

// Turns generated numbers into positions that are distinct and in order.
pub fn positions(numbers: [u8]) -> List<Size> {
  Set.of(numbers).keys().sorted().map(number => Size(number))
}
