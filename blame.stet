// Counts each lane's invented steps under each watched activity, without keeping any steps.
//
// A step that doesn't match a new mark adds one invented step. That's the step itself, unless it's
// nearer to its mark than the step before was, which is then the invented one. The two may be under
// different activities. One pass over a block's layers finds which label each peak would put the
// blame on, and then a short pass for each of those labels counts the peaks that turn out as steps.
//
// The arithmetic uses wrapping operators, as that of the rhythms does.
part proofs/blame

import masks
import cpu/simd512
import ./block { block_size }
import ./clues { Clues, Labels, most_labels, narrowed }
import ./detector { Beat }
import ./owners { Marks }
import ./peaks { Lane, Row, Words, lane_count }

// What a layer's peaks did to the rhythms, with a bit for each lane.
pub data Turn {
  // The peak started a new run, so any steps that were being held back are dropped.
  breaks: u32 = 0,
  // The peak is counted, along with any that were being held back.
  confirms: u32 = 0,
  // The peak didn't match a new mark.
  errs: u32 = 0,
}

// One lane's bits of a Turn.
pub data Effect { breaks: Bool = false, confirms: Bool = false, errs: Bool = false }

pub inline fn Turn.lane(self, k: Lane) -> Effect {
  Effect { breaks: is_set(@breaks, k), confirms: is_set(@confirms, k), errs: is_set(@errs, k) }
}

inline fn is_set(mask: u32, k: Lane) -> Bool { mask & (u32(1) << k) != 0 }

// A peak, which a later one could take a mark from. Its positions count from the start of the
// block, and `at` is -1 for one from an earlier block.
type Suspect { at: i16, mirror: i16, label: i16 }

// Returns the label of the step that this peak would make an invented one, or 0 for none.
inline fn Suspect.blame(self, effect: Effect, last_peak: Suspect, last_step: Suspect) -> i16 {
  previous = if effect.breaks { last_step } else { last_peak }
  loser = if @at < previous.mirror { previous.label } else { @label }
  if effect.errs { loser } else { 0 }
}

// A Suspect for each lane, with each field in a row of its own.
type Suspects { at: Row, mirror: Row, label: Row }

inline fn Suspects.lane(self, k: Lane) -> Suspect {
  Suspect { at: @at[k], mirror: @mirror[k], label: @label[k] }
}

inline fn Suspects.set_lane(edit self, k: Lane, suspect: Suspect) {
  claim every j in 0..lane_count {
    @lane(j) == if j == k { suspect } else { (old self).lane(j) }
  }

  @at[k] = suspect.at
  @mirror[k] = suspect.mirror
  @label[k] = suspect.label
}

// Suspects between blocks. A wide tolerance can put a mirror too far ahead for 16 bits.
type Carried { mirror: [Int; lane_count] = [0; lane_count], label: Row = [0; lane_count] }

inline fn Carried.in_block(self, start: Size) -> Suspects {
  claim every k in 0..lane_count {
    result.lane(k) == Suspect { at: -1, mirror: narrowed(@mirror[k], start), label: @label[k] }
  }

  var mirror = [i16(0); lane_count]
  for k in 0..lane_count { mirror[k] = narrowed(@mirror[k], start) }
  Suspects { at: [-1; lane_count], mirror, label: @label }
}

inline fn Carried.update(edit self, suspects: Suspects, clues: Clues) {
  claim @label == suspects.label
  claim every k in 0..lane_count {
    at = Int(suspects.at[k])
    at >= block_size or @mirror[k] == if at >= 0 { clues.mirrors[at] } else { (old @mirror)[k] }
  }

  @label = suspects.label
  for k in 0..lane_count {
    // Reading a mirror for every lane leaves no branch to mispredict.
    mirror = clues.mirrors[Int(suspects.at[k]) & (block_size - 1)]
    @mirror[k] = if suspects.at[k] >= 0 { mirror } else { @mirror[k] }
  }
}

// Each lane's invented steps under one activity, and how many more its held steps would add.
type Count { sure: [Int; lane_count] = [0; lane_count], held: Row = [0; lane_count] }

pub type Blame {
  // A peak comes after the last peak, or after the last counted step if it starts a new run.
  last_peak: Carried = Carried {},
  last_step: Carried = Carried {},
  // In the order of the labels.
  counts: List<Count>,
}

pub fn Blame.new(label_count: Size) -> Blame {
  claim result.label_count() == label_count
  claim every scene: Scene {
    every k in 0..lane_count { result.follows(k, Beat {}, scene) }
  }

  Blame { counts: List.filled(label_count, Count {}) }
}

// Returns each lane's invented steps under the watched activity at this index.
internal fn Blame.invented(self, index: Size) -> [Int] {
  require index < @counts.size
  claim result.size == lane_count
  claim every scene: Scene {
    every beat: Beat {
      every k in 0..lane_count {
        if @follows(k, beat, scene) { result[k] == scene.count(index + 1, beat.steps) }
      }
    }
  }

  @counts[index].sure
}

// Takes a block's layers, where their words start, and what they did. `blamed` is scratch space.
internal simd fn Blame.read(
  edit self,
  clues: Clues,
  layers: [Words],
  starts: [u16],
  turns: [Turn],
  edit blamed: [Row],
) {
  require starts.size == layers.size, turns.size == layers.size, blamed.size == layers.size
  proved require layers.size <= block_size and @label_count() <= most_labels
  proved require every start in starts { start < block_size }
  claim never panics
  claim @label_count() == (old self).label_count()
  claim every story: Story {
    if story.is_told_by(clues, layers, starts, turns)
        and (old self).follows(story.lane, story.beat(0), story.scene) {
      @follows(story.lane, story.beat(layers.size), story.scene)
    }
  }

  simd512.enable()
  seen = @find_blame(clues, layers, starts, turns, edit blamed)

  // A block has few activities, however many are watched.
  for index, edit count in @counts { count.read(i16(index + 1), seen, turns, blamed) }
}

// Labels may share a bit, which only costs a pass that finds nothing.
inline fn bit_for(label: i16) -> u16 { u16(1) << Int(label & 15) }

inline fn has_label(bits: u16, label: i16) -> Bool { bits & bit_for(label) != 0 }

// Writes each layer's blame, and returns the bits of the labels that are in each lane's.
inline fn Blame.find_blame(
  edit self,
  clues: Clues,
  layers: [Words],
  starts: [u16],
  turns: [Turn],
  edit blamed: [Row],
) -> Words {
  require starts.size == layers.size, turns.size == layers.size, blamed.size == layers.size
  proved require every start in starts { start < block_size }
  claim @counts == old @counts
  claim every row in blamed {
    every k in 0..lane_count { has_label(result[k], row[k]) }
  }

  claim every story: Story {
    if story.is_told_by(clues, layers, starts, turns) and story.is_carried(0, old self) {
      story.is_carried(layers.size, self) and story.is_blamed(turns, blamed)
    }
  }

  var last_peak = @last_peak.in_block(clues.start), last_step = @last_step.in_block(clues.start)
  var seen = [u16(0); lane_count]
  for i, layer in layers {
    invariant every story: Story {
      if story.is_told_by(clues, layers, starts, turns) and story.is_carried(0, self) {
        story.has_suspects(i, last_peak.lane(story.lane), last_step.lane(story.lane), self)
          and every j in 0..i { story.adds_up(j, turns[j], blamed[j][story.lane]) }
      }
    }

    (start, turn) = (Int(starts[i]), turns[i])
    (mirrors, labels) = (row_at(clues.narrow_mirrors, start), row_at(clues.labels, start))
    spec (peak_before, step_before) = (last_peak, last_step)
    row = blame_layer(edit last_peak, edit last_step, layer, i16(start), mirrors, labels, turn)
    prove every story: Story {
      if story.is_told_by(clues, layers, starts, turns) and story.is_carried(0, self) {
        story.has_suspects(i + 1, last_peak.lane(story.lane), last_step.lane(story.lane), self)
          and story.adds_up(i, turn, row[story.lane])
      }
    } by {
      k = story.lane
      layer_is_blamed(
        story,
        i,
        self,
        peak_before.lane(k),
        step_before.lane(k),
        clues,
        layer,
        start,
        turn,
        suspect_of(layer[k], i16(start), mirrors, labels),
      )
    }

    add_labels(edit seen, row)
    blamed[i] = row
  }

  @last_peak.update(last_peak, clues)
  @last_step.update(last_step, clues)
  seen
}

inline fn add_labels(edit seen: Words, row: Row) {
  claim every k in 0..lane_count {
    every label: i16 {
      if label == row[k] or has_label((old seen)[k], label) { has_label(seen[k], label) }
    }
  }

  for k in 0..lane_count { seen[k] |= bit_for(row[k]) }
}

inline fn row_at(values: [i16], start: Size) -> Row {
  require start + lane_count <= values.size
  claim every at in 0..lane_count { result[at] == values[start + at] }

  nearby = values[start..start + lane_count]
  var row = [i16(0); lane_count]
  for at in 0..lane_count { row[at] = nearby[at] }
  row
}

// Takes a lane's word of a layer, where that starts, and the clues for the samples from there on.
inline fn suspect_of(bits: u16, start: i16, mirrors: Row, labels: Row) -> Suspect {
  offset = bits.trailing_zeros()
  Suspect { at: start +% i16(offset), mirror: mirrors[offset], label: labels[offset] }
}

// Returns the label that each lane's peak puts the blame on.
inline fn blame_layer(
  edit last_peak: Suspects,
  edit last_step: Suspects,
  layer: Words,
  start: i16,
  mirrors: Row,
  labels: Row,
  turn: Turn,
) -> Row {
  claim every k in 0..lane_count {
    peak = suspect_of(layer[k], start, mirrors, labels)
    result[k] == peak.blame(turn.lane(k), (old last_peak).lane(k), (old last_step).lane(k))
      and last_peak.lane(k) == (if layer[k] != 0 { peak } else { (old last_peak).lane(k) })
      and last_step.lane(k) == (if turn.lane(k).confirms { peak } else { (old last_step).lane(k) })
  }

  var blamed = [i16(0); lane_count]
  for k in 0..lane_count {
    (peak, effect) = (suspect_of(layer[k], start, mirrors, labels), turn.lane(k))
    blamed[k] = peak.blame(effect, last_peak.lane(k), last_step.lane(k))
    last_peak.set_lane(k, if layer[k] != 0 { peak } else { last_peak.lane(k) })
    last_step.set_lane(k, if effect.confirms { peak } else { last_step.lane(k) })
  }

  blamed
}

// `seen` has the bits of the labels that are in each lane's blame.
inline fn Count.read(edit self, label: i16, seen: Words, turns: [Turn], blamed: [Row]) {
  require turns.size == blamed.size
  proved require label > 0 and blamed.size <= block_size
  proved require every row in blamed {
    every k in 0..lane_count { has_label(seen[k], row[k]) }
  }

  claim every story: Story { story.keeps(label, old self, self, turns, blamed) }

  if masks.bitmask_x32(k => has_label(seen[k], label) | (@held[k] != 0)) == 0 {
    prove every story: Story {
      if story.can_count(label, self, turns, blamed) {
        @follows(story.lane, label, story.beat(blamed.size), story.scene)
      }
    } by {
      count_waits(story, label, turns, blamed, blamed.size)
    }

    return
  }

  prove every story: Story {
    if story.can_count(label, self, turns, blamed) { 0 <= @held[story.lane] < 255 }
  } by {
    held_steps_add_little(story.scene, label, story.beat(0).steps, story.beat(0).held)
  }

  var held = copy @held, added = [i16(0); lane_count]
  for i, row in blamed {
    invariant every story: Story {
      if story.can_count(label, self, turns, blamed) {
        story.is_counted(i, label, @sure[story.lane], added[story.lane], held[story.lane])
      }
    }

    spec (added_before, held_before) = (added, held)
    count_layer(edit added, edit held, label, turns[i], row)
    prove every story: Story {
      if story.can_count(label, self, turns, blamed) {
        story.is_counted(i + 1, label, @sure[story.lane], added[story.lane], held[story.lane])
      }
    } by {
      k = story.lane
      layer_is_counted(story, i, label, @sure[k], added_before[k], held_before[k], turns[i], row[k])
    }
  }

  @held = held
  for k in 0..lane_count { @sure[k] = @sure[k] +% added[k] }
}

inline fn count_layer(edit added: Row, edit held: Row, label: i16, turn: Turn, row: Row) {
  claim every k in 0..lane_count {
    (added[k], held[k]) == counted((old added)[k], (old held)[k], turn.lane(k), row[k] == label)
  }

  for k in 0..lane_count {
    (added[k], held[k]) = counted(added[k], held[k], turn.lane(k), row[k] == label)
  }
}

// Takes a lane's sure and held counts before a layer, and returns them after it.
inline fn counted(added: i16, held: i16, effect: Effect, is_blamed: Bool) -> (i16, i16) {
  earlier = if effect.breaks { 0 } else { held }
  in_run = if is_blamed { earlier +% 1 } else { earlier }
  (if effect.confirms { added +% in_run } else { added }, if effect.confirms { 0 } else { in_run })
}
