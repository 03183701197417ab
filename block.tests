import random
import ./helpers { any_recording, marked, upright }
import ./matching

// Reads every block, and compares it with the plain levels and the plain matching.
fn agrees(recording: Recording, reach: Size) -> Bool {
  var block = Block {}, at: Size = 0, level = resting_level, passed = 0
  while block.advance(recording, reach) {
    for offset in 0..block.size {
      level += block.changes[offset]
      owner = Size.of(block.owners[offset] - 1).map(number => number + passed)
      if level != recording.samples[at].level() { return false }
      if owner != matching.nearest_mark(recording.marks, at, reach) { return false }
      at += 1
    }

    passed += block.marks_passed
  }

  at == recording.samples.size
}

test "marks keep their samples across the ends of blocks" {
  marks = [0, block_size + each(-4..4), 3 * block_size - 1]
  expect agrees(marked(List.filled(3 * block_size, upright(900)), marks), each(0, 2, 1 << 56))
}

test "every sample can be a mark" {
  size = block_size + 1
  expect agrees(marked(List.filled(size, upright(900)), List.filled_by(size, at => at)), 5)
}

test "blocks have the plain levels and owners" (seed: u64) {
  var rng = random.new(seed)
  expect agrees(any_recording(edit rng), rng.below(30))
}
