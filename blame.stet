// Counts each lane's invented steps under each watched activity, without keeping any steps.
//
// A step that doesn't match a new mark adds one invented step. That's the step itself, unless it's
// nearer to its mark than the step before was, which is then the invented one. The two may be under
// different activities. One pass over a block's layers finds which label each peak would put the
// blame on, and then a short pass for each of those labels counts the peaks that turn out as steps.
//
// The arithmetic uses wrapping operators, as that of the rhythms does.
import masks
import cpu/simd512
import ./block { block_size }
import ./clues { Clues, narrowed }
import ./peaks { Lane, Row, Words, lane_count }

// What a layer's peaks did to the rhythms, with a bit for each lane.
pub data Turn {
  // The peak started a new run, so any steps that were being held back are dropped.
  breaks: u32 = 0,
  // The peak is counted, along with any that were being held back.
  confirms: u32 = 0,
  // The peak didn't match a new mark.
  errs: u32 = 0,
}

inline fn is_set(mask: u32, k: Lane) -> Bool { mask & (u32(1) << k) != 0 }

// A peak, which a later one could take a mark from. Its positions count from the start of the
// block, and `at` is -1 for one from an earlier block.
type Suspect { at: i16, mirror: i16, label: i16 }

// A Suspect for each lane, with each field in a row of its own.
type Suspects { at: Row, mirror: Row, label: Row }

inline fn Suspects.lane(self, k: Lane) -> Suspect {
  Suspect { at: @at[k], mirror: @mirror[k], label: @label[k] }
}

inline fn Suspects.set_lane(edit self, k: Lane, suspect: Suspect) {
  @at[k] = suspect.at
  @mirror[k] = suspect.mirror
  @label[k] = suspect.label
}

// Suspects between blocks. A wide tolerance can put a mirror too far ahead for 16 bits.
type Carried { mirror: [Int; lane_count] = [0; lane_count], label: Row = [0; lane_count] }

inline fn Carried.in_block(self, start: Size) -> Suspects {
  var mirror = [i16(0); lane_count]
  for k in 0..lane_count { mirror[k] = narrowed(@mirror[k], start) }
  Suspects { at: [-1; lane_count], mirror, label: @label }
}

inline fn Carried.update(edit self, suspects: Suspects, clues: Clues) {
  @label = suspects.label
  for k in 0..lane_count {
    // Reading a mirror for every lane leaves no branch to mispredict.
    mirror = clues.mirrors[Int(suspects.at[k]) & (block_size - 1)]
    @mirror[k] = if suspects.at[k] >= 0 { mirror } else { @mirror[k] }
  }
}

// Each lane's invented steps under one activity, and how many more its held steps would add.
type Count { sure: [Int; lane_count] = [0; lane_count], held: Row = [0; lane_count] }

pub type Blame {
  // A peak comes after the last peak, or after the last counted step if it starts a new run.
  last_peak: Carried = Carried {},
  last_step: Carried = Carried {},
  // In the order of the labels.
  counts: List<Count>,
}

pub fn Blame.new(label_count: Size) -> Blame {
  Blame { counts: List.filled(label_count, Count {}) }
}

// Returns each lane's invented steps under the watched activity at this index.
internal fn Blame.invented(self, index: Size) -> [Int] { @counts[index].sure }

// Takes a block's layers, where their words start, and what they did. `blamed` is scratch space.
internal simd fn Blame.read(
  edit self,
  clues: Clues,
  layers: [Words],
  starts: [u16],
  turns: [Turn],
  edit blamed: [Row],
) {
  require starts.size == layers.size, turns.size == layers.size, blamed.size == layers.size

  simd512.enable()
  var last_peak = @last_peak.in_block(clues.start), last_step = @last_step.in_block(clues.start)
  var seen = [u16(0); lane_count]
  for i, layer in layers {
    row = blame_layer(edit last_peak, edit last_step, clues, layer, Int(starts[i]), turns[i])
    for k in 0..lane_count { seen[k] |= bit_for(row[k]) }
    blamed[i] = row
  }

  @last_peak.update(last_peak, clues)
  @last_step.update(last_step, clues)

  // A block has few activities, however many are watched.
  for index, edit count in @counts {
    label = i16(index + 1)
    if masks.bitmask_x32(k => (seen[k] & bit_for(label) != 0) | (count.held[k] != 0)) != 0 {
      count.read(label, turns, blamed)
    }
  }
}

// Labels may share a bit, which only costs a pass that finds nothing.
inline fn bit_for(label: i16) -> u16 { u16(1) << Int(label & 15) }

// Returns the label of the step that each lane's peak would make an invented one, or 0 for none.
inline fn blame_layer(
  edit last_peak: Suspects,
  edit last_step: Suspects,
  clues: Clues,
  layer: Words,
  start: Size,
  turn: Turn,
) -> Row {
  (mirrors, labels) = (row_at(clues.narrow_mirrors, start), row_at(clues.labels, start))
  var blamed = [i16(0); lane_count]
  for k in 0..lane_count {
    offset = layer[k].trailing_zeros()
    at = i16.wrap(start) +% i16(offset)
    peak = Suspect { at, mirror: mirrors[offset], label: labels[offset] }
    previous = if is_set(turn.breaks, k) { last_step.lane(k) } else { last_peak.lane(k) }
    loser = if peak.at < previous.mirror { previous.label } else { peak.label }
    blamed[k] = if is_set(turn.errs, k) { loser } else { 0 }
    last_peak.set_lane(k, if layer[k] != 0 { peak } else { last_peak.lane(k) })
    last_step.set_lane(k, if is_set(turn.confirms, k) { peak } else { last_step.lane(k) })
  }

  blamed
}

inline fn row_at(values: [i16], start: Size) -> Row {
  nearby = values[start..start + lane_count]
  var row = [i16(0); lane_count]
  for at in 0..lane_count { row[at] = nearby[at] }
  row
}

inline fn Count.read(edit self, label: i16, turns: [Turn], blamed: [Row]) {
  require turns.size == blamed.size

  var held = copy @held, added = [i16(0); lane_count]
  for i, row in blamed {
    turn = turns[i]
    for k in 0..lane_count {
      earlier = if is_set(turn.breaks, k) { 0 } else { held[k] }
      in_run = if row[k] == label { earlier +% 1 } else { earlier }
      added[k] = if is_set(turn.confirms, k) { added[k] +% in_run } else { added[k] }
      held[k] = if is_set(turn.confirms, k) { 0 } else { in_run }
    }
  }

  @held = held
  for k in 0..lane_count { @sure[k] = @sure[k] +% added[k] }
}
