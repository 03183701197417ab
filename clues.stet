// What lanes need to know of a block's samples, to tell which activity a step was invented under.
// Only some activities are watched, and each of those is known by a number, which is its label.
import ./block { Block, block_size, padded_size }
import ./owners { Marks }
import ./recording { Recording, activity_at, activity_lasts }

// A lane holds a label in 16 bits.
pub const most_labels = 32_767

// A recording, and the activities that are watched in it.
pub spec data Labels { recording: Recording, watched: List<Text> }

pub spec fn Labels.of(self, at: Int) -> Int {
  opaque

  claim 0 <= result <= @watched.size

  (@watched.find(activity_at(@recording, at)) else -1) + 1
}

pub type Clues {
  // The position in the recording of the block's first sample.
  pub readonly start: Size = 0,
  pub readonly label_count: Int where 0 <= it <= most_labels,
  // Each sample's label. They count from 1, and 0 is for an activity that isn't watched.
  pub readonly labels: [i16; padded_size] = [0; padded_size],
  // Each sample's position, reflected in the mark that it belongs to, or 0 if it has none. A later
  // step is nearer to that mark just when it comes before this position.
  pub readonly mirrors: [Int; block_size] = [0; block_size],
  pub readonly narrow_mirrors: [i16; padded_size] = [0; padded_size],
  // The label of each of the recording's activities.
  activity_labels: List<i16>,
}

pub spec fn Clues.are_for(self, labels: Labels) -> Bool {
  @label_count == labels.watched.size
    and @activity_labels.size == labels.recording.activities.size
    and every index, activity in labels.recording.activities {
      @activity_labels[index] == (labels.watched.find(activity.name) else -1) + 1
    }
}

// Whether these are the clues for the first `size` samples from their start.
pub spec fn Clues.describe(self, size: Int, marks: Marks, labels: Labels) -> Bool {
  size <= block_size and every i in 0..size {
    @labels[i] == labels.of(@start + i)
      and @mirrors[i] == marks.mirror(@start + i)
      and @narrow_mirrors[i] == (@mirrors[i] - @start).clamp(0, block_size)
  }
}

// Counts a position from the start of a block, in 16 bits. It's only compared with the block's own
// samples, so it doesn't matter how far outside the block it was.
pub inline fn narrowed(position: Int, start: Size) -> i16 {
  claim result == (position - start).clamp(0, block_size)

  i16(min(max(position, start) - start, block_size))
}

pub fn Clues.new(recording: Recording, watched: [Text]) -> Clues {
  require watched.size <= most_labels
  claim result.are_for(Labels { recording, watched })

  activity_labels = recording.activities.map(each => i16((watched.find(each.name) else -1) + 1))
  Clues { label_count: watched.size, activity_labels }
}

// Moves on to this block of the recording.
internal fn Clues.read(
  edit self,
  block: Block,
  recording: Recording,
  marks: ProofOnly<Marks>,
  labels: ProofOnly<Labels>,
) {
  proved require @are_for(labels)
    and labels.recording == recording
    and marks.positions == recording.marks
  proved require block.size <= block.end <= recording.samples.size and block.has_owners(marks)
  claim never panics
  claim @are_for(labels) and @start == block.end - block.size
  claim @describe(block.size, marks, labels)

  @start = block.end - block.size
  @find_labels(recording, block.size, labels)
  @find_mirrors(block, recording.marks, marks)
}

fn Clues.find_labels(edit self, recording: Recording, size: Size, labels: ProofOnly<Labels>) {
  proved require @are_for(labels) and labels.recording == recording
  proved require size <= block_size and @start + size <= recording.samples.size
  claim never panics
  claim every i in 0..size { @labels[i] == labels.of(@start + i) }

  first = recording.activities.partition_point(activity => activity.start <= @start) - 1
  for index in first..recording.activities.size {
    invariant every i in 0..size {
      @start + i >= (recording.activities.get(index)?.start else recording.samples.size)
        or @labels[i] == labels.of(@start + i)
    }

    proof activity_lasts(recording, index)

    from = max(recording.activities[index].start - @start, 0)
    if from >= size { break }
    @labels[from..min(recording.activity_end(index) - @start, size)].fill(@activity_labels[index])
  }
}

fn Clues.find_mirrors(edit self, block: Block, positions: [Size], marks: ProofOnly<Marks>) {
  proved require marks.positions == positions and block.has_owners(marks)
  proved require @start == block.end - block.size
  claim never panics
  claim every i in 0..block.size {
    @mirrors[i] == marks.mirror(@start + i)
      and @narrow_mirrors[i] == (@mirrors[i] - @start).clamp(0, block_size)
  }

  behind = block.first_mark - block.marks_passed
  for at, owner in block.owners[..block.size] {
    mirror = if owner == 0 { 0 } else { 2 * positions[behind + owner - 1] - (@start + at) }
    @mirrors[at] = mirror
    @narrow_mirrors[at] = narrowed(mirror, @start)
  }
}
