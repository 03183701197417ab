// The work on a recording that's the same for every lane, done for a block of samples at a time.
import ./detector { resting_level }
import ./levels
import ./matching
import ./peaks { lane_count, word_size }
import ./recording { Recording }

// Small enough that all of the work on a block stays in the fastest cache.
pub const block_words = 64
pub const block_size = block_words * word_size

// This lets a whole row be read from the start of any word.
const padded_size = block_size + lane_count

pub type Block {
  // The number of samples. What follows them in the arrays means nothing.
  pub readonly size: Int where 0 <= it <= block_size = 0,
  // How much the level changed at each sample.
  pub readonly changes: [i16; block_size] = [0; block_size],
  // The mark that a step at each sample would belong to, or 0 for none. Each block numbers its
  // marks from 1.
  pub readonly owners: [i16; padded_size] = [0; padded_size],
  // How many marks were left behind in this block. The next one's numbers are lower by this much.
  pub readonly marks_passed: i16 = 0,
  // The level before the block, and then at each of its samples.
  levels: [i16; block_size + 1] = [resting_level; block_size + 1],
  end: Size = 0,
  first_mark: Size = 0,
}

pub fn Block.new() -> Block { Block {} }

// Moves on to the recording's next block. Returns false if there is none.
pub fn Block.advance(edit self, recording: Recording, reach: Size) -> Bool {
  start = @end
  if start == recording.samples.size { return false }

  @levels[0] = @levels[@size]
  @size = min(block_size, recording.samples.size - start)
  @end = start + @size
  levels.fill(recording.samples[start..], edit @levels[1..@size + 1])
  subtract_neighbors(@levels[..@size + 1], edit @changes[..@size])
  @find_owners(recording.marks, reach, start)
  true
}

simd fn subtract_neighbors(values: [i16], edit changes: [i16]) {
  require values.size == changes.size + 1

  // The difference of two Levels fits.
  for at in 0..changes.size { changes[at] = values[at + 1] -% values[at] }
}

fn Block.find_owners(edit self, marks: [Size], reach: Size, start: Size) {
  @owners[..@size].fill(0)
  var passed = 0
  for index in @first_mark..marks.size {
    (from, to) = matching.territory(marks, index, reach)
    if from >= @end { break }
    @owners[max(from, start) - start..min(to, @end) - start].fill(i16(passed + 1))
    if to > @end { break }
    passed += 1
  }

  @first_mark += passed
  @marks_passed = i16(passed)
}
