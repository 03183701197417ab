import random
import ./helpers { any_recording, upright, with_any_activities }
import ./matching
import ./recording { Activity }

// Reads every block, and compares its clues with a search for each sample's activity and mark.
fn agrees(recording: Recording, watched: [Text], reach: Size) -> Bool {
  var block = Block.new(), clues = Clues.new(recording, watched), at: Size = 0
  while block.advance(recording, reach) {
    clues.read(
      block,
      recording,
      proof_only(Marks { positions: recording.marks, reach }),
      proof_only(Labels { recording, watched }),
    )
    for offset in 0..block.size {
      activity = recording.activities.last_where(each => each.start <= at) else return false
      if Size.of(clues.labels[offset] - 1) != watched.find(activity.name) { return false }
      mark = matching.nearest_mark(recording.marks, at, reach).map(index => recording.marks[index])
      mirror = mark.map(middle => middle + (middle - at)) else 0
      if clues.mirrors[offset] != mirror { return false }
      if clues.narrow_mirrors[offset] != (mirror - (at - offset)).clamp(0, block_size) {
        return false
      }

      at += 1
    }
  }

  at == recording.samples.size
}

test "activities and marks keep their samples across the ends of blocks" {
  edge = block_size + each(-1..=1)
  labels = [
    Activity { name: "walk", start: 0 },
    Activity { name: "car", start: edge },
    Activity { name: "rest", start: 2 * block_size },
  ]

  samples = List.filled(2 * block_size + 1, upright(900))
  recording = Recording.new("day 1", "ann", "slow", 50, samples, [edge, 2 * block_size], labels)
  expect agrees(recording, ["car", "bus", "walk"], each(2, 1 << 56))
}

test "blocks have the plain labels and mirrors" (seed: u64) {
  set_time_limit(120s)
  var rng = random.new(seed)
  recording = with_any_activities(any_recording(edit rng), 4, edit rng)
  expect agrees(recording, ["activity 2", "activity 0"], rng.below(30))
}
