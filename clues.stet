// What lanes need to know of a block's samples, to tell which activity a step was invented under.
// Only some activities are watched, and each of those is known by a number, which is its label.
import ./block { Block, block_size, padded_size }
import ./recording { Recording }

// A lane holds a label in 16 bits.
pub const most_labels = 32_767

pub type Clues {
  // The position in the recording of the block's first sample.
  pub readonly start: Size = 0,
  pub readonly label_count: Int where 0 <= it <= most_labels,
  // Each sample's label. They count from 1, and 0 is for an activity that isn't watched.
  pub readonly labels: [i16; padded_size] = [0; padded_size],
  // Each sample's position, reflected in the mark that it belongs to, or 0 if it has none. A later
  // step is nearer to that mark just when it comes before this position.
  pub readonly mirrors: [Int; block_size] = [0; block_size],
  pub readonly narrow_mirrors: [i16; padded_size] = [0; padded_size],
  // The label of each of the recording's activities.
  activity_labels: List<i16>,
}

// Counts a position from the start of a block, in 16 bits. It's only compared with the block's own
// samples, so it doesn't matter how far outside the block it was.
pub inline fn narrowed(position: Int, start: Size) -> i16 {
  i16(min(max(position, start) - start, block_size))
}

pub fn Clues.new(recording: Recording, watched: [Text]) -> Clues {
  require watched.size <= most_labels

  activity_labels = recording.activities.map(each => i16((watched.find(each.name) else -1) + 1))
  Clues { label_count: watched.size, activity_labels }
}

// Moves on to this block of the recording.
internal fn Clues.read(edit self, block: Block, recording: Recording) {
  @start = block.end - block.size
  @find_labels(recording, block.size)
  @find_mirrors(block, recording.marks)
}

fn Clues.find_labels(edit self, recording: Recording, size: Size) {
  first = recording.activities.partition_point(activity => activity.start <= @start) - 1
  for index in first..recording.activities.size {
    from = max(recording.activities[index].start - @start, 0)
    if from >= size { break }
    @labels[from..min(recording.activity_end(index) - @start, size)].fill(@activity_labels[index])
  }
}

fn Clues.find_mirrors(edit self, block: Block, marks: [Size]) {
  behind = block.first_mark - block.marks_passed
  for at, owner in block.owners[..block.size] {
    mirror = if owner == 0 { 0 } else { 2 * marks[behind + owner - 1] - (@start + at) }
    @mirrors[at] = mirror
    @narrow_mirrors[at] = narrowed(mirror, @start)
  }
}
