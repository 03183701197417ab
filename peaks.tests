import random
import ./detector { Sample, resting_level }
import ./helpers { any_recording, any_settings, jolts_at, sharp, upright }

// With a run of one, the plain detector counts every peak.
fn plain_peaks(settings: Settings, samples: [Sample]) -> List<Size> {
  Settings { ..settings, steps_to_confirm: 1 }.find_steps(samples)
}

// Reads the samples in two calls, and compares every lane with the plain detector.
fn agrees(rows: [List<Settings>], all_samples: [Sample]) -> Bool {
  word_count = all_samples.size / word_size
  samples = all_samples[..word_count * word_size]
  changes = List.filled_by(samples.size, at => {
    i16(samples[at].level() - if at == 0 { resting_level } else { samples[at - 1].level() })
  })

  var finders = Finders.new(rows), found = List<Words>.filled(word_count * rows.size, [0; 32])
  half = word_count / 2
  finders.find(changes[..half * word_size], edit found[..half * rows.size])
  finders.find(changes[half * word_size..], edit found[half * rows.size..])
  for row, lanes in rows {
    for k, settings in lanes {
      positions = List.filled_by(samples.size, at => Size(at))
      peaks = positions.filter(
        at => (found[at / word_size * rows.size + row][k] >> (at % word_size)) & 1 == 1
      )
      if peaks != plain_peaks(settings, samples) { return false }
    }
  }

  true
}

test "peaks are found at both ends of a word" {
  samples = jolts_at([0, 15, 32, 47, 49], 64)
  expect plain_peaks(sharp, samples) == [0, 15, 32, 47, 49]
  expect agrees([[sharp]], samples)
}

test "the widest swings don't overflow, on either side of each shortcut" {
  settings = Settings {
    ..sharp,
    gravity_weight: each(0, 8, 128, 129, 255),
    envelope_decay: each(0, 1, 255),
    threshold_share: 255,
  }

  (lowest, highest) = (List.filled(100, upright(0)), List.filled(100, upright(9000)))
  expect agrees([[settings]], lowest + highest + lowest + highest + lowest)
}

test "every lane has the plain detector's peaks" (seed: u64) {
  set_time_limit(120s)
  var rng = random.new(seed), first = List<Settings>()
  for _ in 0..rng.between(1, lane_count) { first.push(any_settings(edit rng)) }
  var rows: List<List<Settings>> = [first]
  for _ in 1..[1, 2, 3, 6, 9][rng.below(5)] {
    rows.push(first[..rng.between(1, first.size)].map(lane => {
      Settings { ..any_settings(edit rng), smoothing_weight: lane.smoothing_weight }
    }))
  }

  if rng.chance(0.5) {
    for edit row in rows {
      for edit lane in row {
        lane.envelope_decay = max(lane.envelope_decay, 1)
        lane.gravity_weight = min(lane.gravity_weight, 128)
      }
    }
  }

  expect agrees(rows, any_recording(edit rng).samples)
}
