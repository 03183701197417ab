import ./helpers { evenly, jolts_at, sharp, upright }

fn steps_of(jolts: [Size]) -> List<Size> { sharp.find_steps(jolts_at(jolts, 400)) }

test "a level is the length of the acceleration, up to 8 g" {
  expect Sample { x: 600, y: 0, z: -800 }.level() == 4000
  expect Sample { x: 1, y: 1, z: 1 }.level() == 4
  expect Sample { x: -32_768, y: -32_768, z: -32_768 }.level() == 32_764
}

test "steps are held back until the rhythm is confirmed, and then all counted" {
  var detector = Detector.new(sharp), added = List<(Int, Int)>()
  for at, sample in jolts_at(evenly(10, 20, 6), 200) {
    steps = detector.push(sample)
    if steps > 0 { added.push((at, steps)) }
  }

  expect added == [(70, 4), (90, 1), (110, 1)]
  expect steps_of(evenly(10, 20, 6)) == [10, 30, 50, 70, 90, 110]
}

test "steps that are never confirmed are dropped" {
  expect steps_of([10, 30, 50]).is_empty()
  expect steps_of([10, 30, 50, 200, 220, 240, 260, 380]) == [200, 220, 240, 260]
}

test "a gap may equal either limit, but not pass it" {
  expect steps_of(evenly(10, 9, 8)).is_empty()
  expect steps_of(evenly(10, 10, 8)).size == 8
  expect steps_of(evenly(10, 40, 8)).size == 8
  expect steps_of(evenly(10, 41, 8)).is_empty()
}

test "strokes that are too fast don't pass for steps at half their rate" {
  expect steps_of(evenly(10, 6, 60)).is_empty()
}

test "a gap may differ from the last by its tolerance, and no more" {
  expect steps_of([10, 30, 50, 75]).size == 4
  expect steps_of([10, 30, 50, 65]).size == 4
  expect steps_of([10, 30, 50, 76]).is_empty()
  expect steps_of([10, 30, 50, 64]).is_empty()
}

test "the peak that breaks one run starts the next" {
  expect steps_of([10, 30, 50, 80, 110, 140, 170]) == [80, 110, 140, 170]
}

test "a jolt has to rise above the floor" {
  expect sharp.find_steps(jolts_at(evenly(10, 20, 6), 200, height: 45)).is_empty()
  expect sharp.find_steps(jolts_at(evenly(10, 20, 6), 200, height: 60)).size == 6
}

test "the threshold rises over the echoes of hard steps" {
  var samples = jolts_at(evenly(10, 20, 6), 200, height: 900)
  for at in evenly(18, 20, 6) { samples[at] = upright(1200) }
  expect sharp.find_steps(samples) == evenly(10, 20, 6)
  expect Settings { ..sharp, threshold_share: 0 }.find_steps(samples).is_empty()
}

test "a pause too long for 16 bits isn't mistaken for a short one" {
  jolts = evenly(10, 20, 3) + [50 + 65_536 + 20]
  expect sharp.find_steps(jolts_at(jolts, 66_000)).is_empty()
}

test "the steps that are found are those that are counted" (settings: Settings, samples: [Sample]) {
  var detector = Detector.new(settings), count = 0
  for sample in samples { count += detector.push(sample) }
  steps = settings.find_steps(samples)
  expect steps.size == count
  expect steps.is_sorted() and Set.of(steps).size == count
}
