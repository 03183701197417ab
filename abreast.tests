import random
import ./helpers { any_recording, any_settings, evenly, jolts_at, marked, sharp }

test "each recording keeps its own steps, and has none after its end" {
  walks = List.filled_by(lane_count, lane => evenly(lane, 20, 4 + lane))
  recordings = walks.map(steps => marked(jolts_at(steps, steps[steps.size - 1] + 1), []))
  expect find_steps(sharp, recordings) == walks
  expect find_steps(sharp, []).is_empty()
}

test "every lane finds the plain detector's steps" (seed: u64) {
  set_time_limit(120s)
  var rng = random.new(seed), recordings = List<Recording>()
  for _ in 0..rng.between(1, 6) { recordings.push(any_recording(edit rng)) }
  settings = any_settings(edit rng)
  expect find_steps(settings, recordings)
    == recordings.map(recording => settings.find_steps(recording.samples))
}
