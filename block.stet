// The work on a recording that's the same for every lane, done for a block of samples at a time.
import ./detector { Sample, level_at, resting_level }
import ./levels
import ./matching { territory_end }
import ./owners { Marks }
import ./peaks { lane_count, word_size }
import ./positions { are_rising }
import ./recording { Recording }

// Small enough that all of the work on a block stays in the fastest cache.
pub const block_words = 64
pub const block_size = block_words * word_size

// This lets a whole row be read from the start of any word.
pub const padded_size = block_size + lane_count

pub type Block {
  // The number of samples. What follows them in the arrays means nothing.
  pub readonly size: Int where 0 <= it <= block_size = 0,
  // How much the level changed at each sample.
  pub readonly changes: [i16; block_size] = [0; block_size],
  // The mark that a step at each sample would belong to, or 0 for none. Each block numbers its
  // marks from 1.
  pub readonly owners: [i16; padded_size] = [0; padded_size],
  // How many marks were left behind in this block. The next one's numbers are lower by this much.
  pub readonly marks_passed: i16 = 0,
  // The level before the block, and then at each of its samples.
  levels: [i16; block_size + 1] = [resting_level; block_size + 1],
  // The samples and the marks that have been left behind, counting this block's.
  pub readonly end: Size = 0,
  pub readonly first_mark: Size = 0,
}

// Whether this is a block of that recording, or is ready for its first.
pub spec fn Block.is_in(self, recording: Recording, reach: Size) -> Bool {
  @end <= recording.samples.size
    and @levels[@size] == level_at(recording.samples, @end - 1)
    and are_behind(@first_mark, recording.marks, reach, @end)
}

// Whether the first `count` marks are those whose territories are over by this sample.
spec fn are_behind(count: Int, marks: [Int], reach: Int, at: Int) -> Bool {
  count <= marks.size
    and every i in 0..marks.size { (i < count) == (territory_end(marks, i, reach) <= at) }
}

pub spec fn Block.has_changes(self, samples: [Sample]) -> Bool {
  every i in 0..@size {
    at = @end - @size + i
    @changes[i] == level_at(samples, at) - level_at(samples, at - 1)
  }
}

pub spec fn Block.has_owners(self, marks: Marks) -> Bool {
  @marks_passed >= 0 and every i in 0..@size {
    is_owner(@owners[i], marks.owner(@end - @size + i), @first_mark - @marks_passed)
  }
}

// Whether a block's number stands for this owner, when that many marks were behind it.
pub spec fn is_owner(number: Int, owner: Int, behind: Int) -> Bool {
  if owner == 0 { number == 0 } else { number > 0 and number == owner - behind }
}

pub fn Block.new() -> Block {
  claim result.end == 0 and result.first_mark == 0
  claim every recording: Recording {
    every reach: Size { result.is_in(recording, reach) }
  }

  Block {}
}

// Moves on to the recording's next block. Returns false if there is none.
internal fn Block.advance(edit self, recording: Recording, reach: Size) -> Bool {
  proved require @is_in(recording, reach)
  claim @is_in(recording, reach) and result == (old @end < recording.samples.size)
  claim @end == min(old @end + block_size, recording.samples.size)
  claim if result {
    @size == @end - old @end
      and @first_mark == old @first_mark + @marks_passed
      and @has_changes(recording.samples)
      and @has_owners(Marks { positions: recording.marks, reach })
  } else {
    @first_mark == old @first_mark
  }

  start = @end
  if start == recording.samples.size { return false }

  @levels[0] = @levels[@size]
  @size = min(block_size, recording.samples.size - start)
  @end = start + @size
  levels.fill(recording.samples[start..], edit @levels[1..@size + 1])
  subtract_neighbors(@levels[..@size + 1], edit @changes[..@size])
  @find_owners(recording.marks, reach, start)
  true
}

simd fn subtract_neighbors(values: [i16], edit changes: [i16]) {
  require values.size == changes.size + 1
  claim every at in 0..changes.size { changes[at] == values[at + 1] -% values[at] }

  for at in 0..changes.size { changes[at] = values[at + 1] -% values[at] }
}

fn Block.find_owners(edit self, marks: [Size], reach: Size, start: Size) {
  spec all = Marks { positions: marks, reach }
  proved require are_rising(marks)
    and are_behind(@first_mark, marks, reach, start)
    and start == @end - @size
  claim are_behind(@first_mark, marks, reach, @end)
    and @first_mark == old @first_mark + @marks_passed
  claim @has_owners(all)
  claim never panics

  @owners[..@size].fill(0)
  var passed = 0
  for index in @first_mark..marks.size {
    invariant passed == index - @first_mark
    invariant passed == 0 or passed <= territory_end(marks, index - 1, reach) - start
    invariant every i in 0..@size {
      is_owner(
        @owners[i],
        if all.owner(start + i) <= index { all.owner(start + i) } else { 0 },
        @first_mark,
      )
    }

    (from, to) = matching.territory(marks, index, reach)
    proof matching.territory_is_right(marks, index, reach)

    prove every at in start..@end {
      (all.owner(at) == index + 1) == (from <= at < to) and (all.owner(at) <= index + 1 or at >= to)
    } by {
      owners.owner_is_by_territory(all, at)
    }

    if from >= @end { break }
    @owners[max(from, start) - start..min(to, @end) - start].fill(i16(passed + 1))
    if to > @end { break }
    passed += 1
  }

  @first_mark += passed
  @marks_passed = i16(passed)
}
