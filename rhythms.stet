// The plain detector's Rhythm in each of 32 lanes, with the matching of its steps to marks.
//
// Each lane takes its own next peak from a word, so lanes whose peaks are a few samples apart still
// share their instructions. A run is counted whole or not at all, so it's only added up when it
// ends.
//
// The arithmetic uses wrapping operators, since a guard would stop it from being a single
// instruction. Nothing does wrap: a block's counts fit in 16 bits, and so do differences of Pauses.
part proofs/layers

import masks
import cpu/simd512
import ./block { Block, block_size, block_words }
import ./detector { Settings, long_pause }
import ./peaks { Lane, Row, Words, cell, lane_count, row_of, share_of, widened, word_size }

// How one detector did on some recordings.
pub data Score { counted: Int = 0, matched: Int = 0 }

// A block's peaks, as layers that each give a lane at most one: its lowest bit. They're listed
// first and followed afterward, so that neither loop has a branch that's hard to predict.
pub type Layers { peaks: List<Words>, starts: List<u16> }

// Two peaks are never next to each other.
const most_in_word = word_size / 2

// Makes room for the blocks of a recording with this many samples.
pub fn Layers.new(sample_count: Size) -> Layers {
  size = min(sample_count.ceil_div(word_size), block_words) * most_in_word
  Layers { peaks: List.filled(size, [0; lane_count]), starts: List.filled(size, 0) }
}

// Takes each lane's peaks from the finder that it names in this row, and returns the number of
// layers.
simd fn Layers.fill(edit self, found: [Words], row_count: Size, row: Size, finders: Words) -> Size {
  require row < row_count, found.size / row_count <= block_words
  claim result <= min(@peaks.size, @starts.size)
  claim every k in 0..lane_count {
    visit_peaks(words_of(found, row_count, row, finders[k]), @peaks[..result], @starts[..result], k)
  } by {
    layers_visit_peaks(
      words_of(found, row_count, row, finders[k]),
      @peaks[..result],
      @starts[..result],
      k,
    )
  }

  simd512.enable()
  edit peaks = @peaks[..]
  edit starts = @starts[..peaks.size]
  var count: Size = 0
  spec heard = range_list(0, lane_count).map(k => words_of(found, row_count, row, finders[k]))
  for word in 0..found.size / row_count {
    invariant count <= peaks.size and (count == 0 or starts[count - 1] < word * word_size)
    invariant every k in 0..lane_count { are_layered(word, heard[k], peaks, starts, k, count) }

    in_row = found[word * row_count + row]
    proof unfold cell(found, row_count, word, row)
    var all = [u16(0); lane_count], rest = [u16(0); lane_count]
    for k in 0..lane_count { all[k] = in_row[k] }
    for k in 0..lane_count { rest[k] = all[Int(finders[k] % lane_count)] }
    prove every k in 0..lane_count { rest[k] == heard[k][word] }

    // Most words have two layers at most. These are always stored, and overwritten if they're
    // empty.
    for _ in 0..2 {
      invariant is_partway(word, heard, peaks, starts, rest, count)

      is_kept = has_any(rest)
      add_layer(edit peaks, edit starts, edit rest, count, word, proof_only(heard))
      count += Int(is_kept)
    }

    while has_any(rest) {
      invariant is_partway(word, heard, peaks, starts, rest, count)

      add_layer(edit peaks, edit starts, edit rest, count, word, proof_only(heard))
      count += 1
    }
  }

  count
}

// Stores what's left of a word, and then takes each lane's first peak out of it.
inline fn add_layer(
  edit peaks: [Words],
  edit starts: [u16],
  edit rest: Words,
  at: Size,
  word: Size,
  heard: ProofOnly<List<List<u16>>>,
) {
  proved require word < block_words and is_partway(word, heard, peaks, starts, rest, at)
  claim is_partway(word, heard, peaks, starts, rest, at + 1)
  claim has_any(old rest) or is_partway(word, heard, peaks, starts, rest, at)

  peaks[at] = rest
  starts[at] = u16.wrap(word * word_size)
  for k in 0..lane_count { rest[k] &= rest[k] -% 1 }
  prove every k in 0..lane_count { rest[k] == without_lowest((old rest)[k]) }
  prove every k in 0..lane_count { are_layered(word, heard[k], peaks, starts, k, at) }
}

inline fn has_any(words: Words) -> Bool {
  claim result or every k in 0..lane_count { words[k] == 0 }

  masks.bitmask_x32(k => words[k] != 0) != 0
}

pub type Rhythms {
  lanes_used: Size,
  // The row of peak finders that these lanes listen to, and each one's finder in it.
  row: Size,
  finders: Words,
  min_gap: Row,
  max_gap: Row,
  gap_tolerance: Row,
  steps_to_confirm: Row,
  // From the start of the next block.
  last_peak: Row = [-long_pause; lane_count],
  last_gap: Row = [0; lane_count],
  // How far the next gap may be from that one.
  leeway: Row = [long_pause; lane_count],
  // The steps and matches of the latest run that haven't been added up.
  run: Row = [0; lane_count],
  run_matches: Row = [0; lane_count],
  // The last mark that was matched, with the latest run and without it.
  last_mark: Row = [0; lane_count],
  last_sure_mark: Row = [0; lane_count],
  counted: [Int; lane_count] = [0; lane_count],
  matched: [Int; lane_count] = [0; lane_count],
}

// Takes each lane's settings, and the lane of this row that has its finder.
pub fn Rhythms.new(row: Size, listeners: [(Settings, u16)]) -> Rhythms {
  lanes = listeners.map(listener => listener.0)
  var finders = [listeners[0].1; lane_count]
  for k, listener in listeners { finders[k] = listener.1 }
  Rhythms {
    lanes_used: lanes.size,
    row,
    finders,
    min_gap: row_of(lanes, lane => lane.min_gap),
    max_gap: row_of(lanes, lane => lane.max_gap),
    gap_tolerance: row_of(lanes, lane => widened(lane.gap_tolerance)),
    steps_to_confirm: row_of(lanes, lane => lane.steps_to_confirm),
  }
}

// Takes the block's peaks as `Finders.find` writes them. `layers` is scratch space.
pub fn Rhythms.read(edit self, block: Block, found: [Words], row_count: Size, edit layers: Layers) {
  count = layers.fill(found, row_count, @row, @finders)
  @follow(block, layers.peaks[..count], layers.starts[..count])
}

simd fn Rhythms.follow(edit self, block: Block, layers: [Words], starts: [u16]) {
  require starts.size == layers.size

  // Local rows stay in registers.
  simd512.enable()
  var min_gap = copy @min_gap
  var max_gap = copy @max_gap
  var tolerance = copy @gap_tolerance
  var needed = copy @steps_to_confirm
  var last_peak = copy @last_peak, last_gap = copy @last_gap, leeway = copy @leeway
  var run = copy @run
  var run_matches = copy @run_matches
  var last_mark = copy @last_mark
  var sure_mark = copy @last_sure_mark
  var counted = [i16(0); lane_count], matched = [i16(0); lane_count]
  for i, layer in layers {
    start = Int(starts[i])
    nearby = block.owners[start..start + lane_count]
    var owners = [i16(0); lane_count]
    for at in 0..lane_count { owners[at] = nearby[at] }
    for k in 0..lane_count {
      (is_peak, offset) = (layer[k] != 0, i16(layer[k].trailing_zeros()))
      at = i16(start) + offset
      gap = at.saturating_sub(last_peak[k])
      is_steady = i16.wrap((gap -% last_gap[k]).abs()) <= leeway[k]
      is_on_beat = (gap >= min_gap[k]) & (gap <= max_gap[k]) & is_steady
      breaks = is_peak & (not is_on_beat)
      last_peak[k] = if is_peak { at } else { last_peak[k] }
      last_gap[k] = if is_peak { gap } else { last_gap[k] }
      leeway[k] = if is_peak { share_of(gap, tolerance[k]) } else { leeway[k] }
      leeway[k] = if breaks { long_pause } else { leeway[k] }

      // A run that ends unconfirmed gives back the mark that it had matched.
      is_kept = breaks & (run[k] >= needed[k])
      counted[k] = if is_kept { counted[k] +% run[k] } else { counted[k] }
      matched[k] = if is_kept { matched[k] +% run_matches[k] } else { matched[k] }
      sure_mark[k] = if is_kept { last_mark[k] } else { sure_mark[k] }
      last_mark[k] = if breaks { sure_mark[k] } else { last_mark[k] }
      run[k] = if breaks { 0 } else { run[k] }
      run_matches[k] = if breaks { 0 } else { run_matches[k] }

      owner = owners[Int(offset)]
      is_match = is_peak & (owner > last_mark[k])
      run[k] = if is_peak { run[k] +% 1 } else { run[k] }
      run_matches[k] = if is_match { run_matches[k] +% 1 } else { run_matches[k] }
      last_mark[k] = if is_peak { max(owner, last_mark[k]) } else { last_mark[k] }
    }
  }

  // A confirmed run is added up now, apart from the steps that show that it's confirmed.
  for k in 0..lane_count {
    is_confirmed = run[k] >= needed[k]
    @run[k] = min(run[k], needed[k])
    @run_matches[k] = if is_confirmed { 0 } else { run_matches[k] }
    counted[k] = counted[k] +% run[k] -% min(run[k], needed[k])
    matched[k] = if is_confirmed { matched[k] +% run_matches[k] } else { matched[k] }
    @last_peak[k] = last_peak[k].saturating_sub(block_size)
    @last_gap[k] = last_gap[k]
    @leeway[k] = leeway[k]
    @last_mark[k] = max(last_mark[k] -% block.marks_passed, 0)
    @last_sure_mark[k] = max(sure_mark[k] -% block.marks_passed, 0)
  }

  for k in 0..lane_count {
    @counted[k] += counted[k]
    @matched[k] += matched[k]
  }
}

// Returns each lane's score on the blocks that have been read.
pub fn Rhythms.scores(self) -> List<Score> {
  List.filled_by(@lanes_used, k => {
    confirming = if @run[k] == @steps_to_confirm[k] { @run[k] } else { 0 }
    Score { counted: @counted[k] + confirming, matched: @matched[k] }
  })
}
