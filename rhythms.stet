// The plain detector's Rhythm in each of 32 lanes, with the matching of its steps to marks.
//
// Each lane takes its own next peak from a word, so lanes whose peaks are a few samples apart still
// share their instructions. A run is counted whole or not at all, so it's only added up when it
// ends.
//
// The arithmetic uses wrapping operators, since a guard would stop it from being a single
// instruction. A block's counts fit in 16 bits, and so do differences of Pauses, which the proofs
// check.
part proofs/layers, proofs/rhythms

import masks
import cpu/simd512
import ./blame { Blame, Effect, Scene, Story, Turn }
import ./block { Block, block_size, block_words, is_owner }
import ./clues { Clues, Labels }
import ./detector { Beat, Sample, Settings, Track, long_pause }
import ./owners { Marks }
import ./peaks { Lane, Row, Words, cell, lane_count, row_of, share_of, widened, word_size }

// How one detector did on some recordings: the steps that it counted, and how many had a mark.
pub data Score { counted: Int = 0, matched: Int = 0 }

pub fn Score.missed(self, true_steps: Int) -> Size { true_steps - @matched }

pub fn Score.invented(self) -> Size { @counted - @matched }

pub fn Score.errors(self, true_steps: Int) -> Size { @missed(true_steps) + @invented() }

// A block's peaks, as layers that each give a lane at most one: its lowest bit. They're listed
// first and followed afterward, so that neither loop has a branch that's hard to predict.
pub type Layers {
  peaks: List<Words>,
  starts: List<u16>,
  // These stay empty unless some activities are watched.
  turns: List<Turn> = [],
  blamed: List<Row> = [],
}

// Two peaks are never next to each other.
const most_in_word = word_size / 2

pub spec fn Layers.has_room(self, words: Int) -> Bool {
  @peaks.size == @starts.size and words * most_in_word <= @peaks.size
}

// Makes room for the blocks of a recording with this many samples.
pub fn Layers.new(sample_count: Size) -> Layers {
  claim result.has_room(min(sample_count, block_size).ceil_div(word_size))

  size = min(sample_count.ceil_div(word_size), block_words) * most_in_word
  Layers { peaks: List.filled(size, [0; lane_count]), starts: List.filled(size, 0) }
}

// Takes each lane's peaks from the finder that it names in this row, and returns the number of
// layers.
simd fn Layers.fill(edit self, found: [Words], row_count: Size, row: Size, finders: Words) -> Size {
  require row < row_count, found.size / row_count <= block_words
  proved require @has_room(found.size / row_count)
  proved require every k in 0..lane_count {
    every word in words_of(found, row_count, row, finders[k]) { is_sparse(word) }
  }

  claim never panics
  claim @peaks.size == old @peaks.size and @starts.size == old @starts.size
  claim result <= min(@peaks.size, @starts.size) and result <= block_size
  claim every start in @starts[..result] { start < block_size }
  claim every k in 0..lane_count {
    visit_peaks(words_of(found, row_count, row, finders[k]), @peaks[..result], @starts[..result], k)
  } by {
    layers_visit_peaks(
      words_of(found, row_count, row, finders[k]),
      @peaks[..result],
      @starts[..result],
      k,
    )
  }

  simd512.enable()
  edit peaks = @peaks[..]
  edit starts = @starts[..peaks.size]
  var count: Size = 0
  spec heard = range_list(0, lane_count).map(k => words_of(found, row_count, row, finders[k]))
  for word in 0..found.size / row_count {
    invariant count <= word * most_in_word and (count == 0 or starts[count - 1] < word * word_size)
    invariant every k in 0..lane_count { are_layered(word, heard[k], peaks, starts, k, count) }

    in_row = found[word * row_count + row]
    proof unfold cell(found, row_count, word, row)
    var all = [u16(0); lane_count], rest = [u16(0); lane_count]
    for k in 0..lane_count { all[k] = in_row[k] }
    for k in 0..lane_count { rest[k] = all[Int(finders[k] % lane_count)] }
    prove every k in 0..lane_count { rest[k] == heard[k][word] }

    // Most words have two layers at most. These are always stored, and overwritten if they're
    // empty.
    for layer in 0..2 {
      invariant count <= word * most_in_word + layer and have_given(rest, layer)

      is_kept = has_any(rest)
      add_layer(edit peaks, edit starts, edit rest, count, word, proof_only(heard))
      count += Int(is_kept)
    }

    spec var layers = 2
    while has_any(rest) {
      invariant is_partway(word, heard, peaks, starts, rest, count)
      invariant count <= word * most_in_word + layers and have_given(rest, layers)

      add_layer(edit peaks, edit starts, edit rest, count, word, proof_only(heard))
      count += 1
      spec layers += 1
    }
  }

  count
}

// Stores what's left of a word, and then takes each lane's first peak out of it.
inline fn add_layer(
  edit peaks: [Words],
  edit starts: [u16],
  edit rest: Words,
  at: Size,
  word: Size,
  heard: ProofOnly<List<List<u16>>>,
) {
  proved require word < block_words and is_partway(word, heard, peaks, starts, rest, at)
  proved require at < min(peaks.size, starts.size)
  claim every layers in 0..most_in_word {
    if have_given(old rest, layers) { have_given(rest, layers + 1) }
  } by {
    prove every k in 0..lane_count {
      is_sparse(rest[k]) and rest[k].trailing_zeros() >= 2 * layers + 2
    } by {
      next_peak_is_later((old rest)[k])
    }
  }

  claim is_partway(word, heard, peaks, starts, rest, at + 1)
  claim has_any(old rest) or is_partway(word, heard, peaks, starts, rest, at)

  peaks[at] = rest
  starts[at] = u16.wrap(word * word_size)
  for k in 0..lane_count { rest[k] &= rest[k] -% 1 }
}

inline fn has_any(words: Words) -> Bool {
  claim result == any k in 0..lane_count { words[k] != 0 }

  masks.bitmask_x32(k => words[k] != 0) != 0
}

// A recording, and how many of its samples and marks are behind the block that's to be read.
pub spec data Place {
  samples: List<Sample>,
  marks: Marks,
  labels: Labels,
  start: Int,
  marks_behind: Int,
}

pub spec fn Place.scene(self) -> Scene { Scene { marks: @marks, labels: @labels } }

pub spec fn Place.track(self, settings: Settings) -> Track { Track { settings, samples: @samples } }

pub spec fn Place.next(self, marks_passed: Int) -> Place {
  Place { ..self, start: @start + block_size, marks_behind: @marks_behind + marks_passed }
}

pub spec fn Place.is_start_of(self, block: Block) -> Bool {
  @start == block.end - block.size
    and @start >= 0
    and block.end == min(@start + block_size, @samples.size)
    and @marks_behind == block.first_mark - block.marks_passed
    and @marks_behind >= 0
    and block.has_owners(@marks)
}

// A block has clues just when some activities are watched.
pub spec fn Place.has_clues(self, block: Block, clues: Clues?) -> Bool {
  known = clues else return @labels.watched.is_empty()
  0 < known.label_count == @labels.watched.size
    and known.start == @start
    and @samples.size <= 1 << 56
    and known.describe(block.size, @marks, @labels)
}

// Each lane's rhythm rules.
type Rules { min_gap: Row, max_gap: Row, gap_tolerance: Row, steps_to_confirm: Row }

// One lane's rhythm, partway through a block.
type Pace {
  // From the start of the block.
  last_peak: i16,
  last_gap: i16,
  // How far the next gap may be from that one.
  leeway: i16,
  // The steps and matches of the latest run that haven't been added up.
  run: i16,
  run_matches: i16,
  // The last mark that was matched, with the latest run and without it.
  last_mark: i16,
  sure_mark: i16,
  // The steps and matches of the runs that have ended in this block.
  counted: i16,
  matched: i16,
}

// A Pace for each lane, with each field in a row of its own.
type Paces {
  last_peak: Row = [-long_pause; lane_count],
  last_gap: Row = [0; lane_count],
  leeway: Row = [long_pause; lane_count],
  run: Row = [0; lane_count],
  run_matches: Row = [0; lane_count],
  last_mark: Row = [0; lane_count],
  sure_mark: Row = [0; lane_count],
  counted: Row = [0; lane_count],
  matched: Row = [0; lane_count],
}

inline fn Paces.lane(self, k: Lane) -> Pace {
  Pace {
    last_peak: @last_peak[k],
    last_gap: @last_gap[k],
    leeway: @leeway[k],
    run: @run[k],
    run_matches: @run_matches[k],
    last_mark: @last_mark[k],
    sure_mark: @sure_mark[k],
    counted: @counted[k],
    matched: @matched[k],
  }
}

inline fn Paces.set_lane(edit self, k: Lane, pace: Pace) {
  claim every j in 0..lane_count {
    @lane(j) == if j == k { pace } else { (old self).lane(j) }
  }

  @last_peak[k] = pace.last_peak
  @last_gap[k] = pace.last_gap
  @leeway[k] = pace.leeway
  @run[k] = pace.run
  @run_matches[k] = pace.run_matches
  @last_mark[k] = pace.last_mark
  @sure_mark[k] = pace.sure_mark
  @counted[k] = pace.counted
  @matched[k] = pace.matched
}

inline fn Pace.is_on_beat(self, rules: Rules, k: Lane, gap: i16) -> Bool {
  is_steady = i16.wrap((gap -% @last_gap).abs()) <= @leeway
  (gap >= rules.min_gap[k]) & (gap <= rules.max_gap[k]) & is_steady
}

// Takes the lane's next peak, if this layer has one for it, and the mark that it belongs to.
inline fn Pace.after(self, rules: Rules, k: Lane, is_peak: Bool, at: i16, owner: i16) -> Pace {
  gap = at.saturating_sub(@last_peak)
  breaks = is_peak & (not @is_on_beat(rules, k, gap))
  leeway = if is_peak { share_of(gap, rules.gap_tolerance[k]) } else { @leeway }

  // A run that ends unconfirmed gives back the mark that it had matched.
  is_kept = breaks & (@run >= rules.steps_to_confirm[k])
  sure_mark = if is_kept { @last_mark } else { @sure_mark }
  last_mark = if breaks { sure_mark } else { @last_mark }
  run = if breaks { 0 } else { @run }
  run_matches = if breaks { 0 } else { @run_matches }
  is_match = is_peak & (owner > last_mark)
  Pace {
    last_peak: if is_peak { at } else { @last_peak },
    last_gap: if is_peak { gap } else { @last_gap },
    leeway: if breaks { long_pause } else { leeway },
    run: if is_peak { run +% 1 } else { run },
    run_matches: if is_match { run_matches +% 1 } else { run_matches },
    last_mark: if is_peak { max(owner, last_mark) } else { last_mark },
    sure_mark,
    counted: if is_kept { @counted +% @run } else { @counted },
    matched: if is_kept { @matched +% @run_matches } else { @matched },
  }
}

// Says what `after` does with the same peak.
inline fn Pace.effect_of(
  self,
  rules: Rules,
  k: Lane,
  is_peak: Bool,
  at: i16,
  owner: i16,
) -> Effect {
  next = @after(rules, k, is_peak, at, owner)
  breaks = is_peak & (not @is_on_beat(rules, k, at.saturating_sub(@last_peak)))
  last_mark = if breaks { next.sure_mark } else { @last_mark }
  Effect {
    breaks,
    confirms: is_peak & (next.run >= rules.steps_to_confirm[k]),
    errs: is_peak & (owner <= last_mark),
  }
}

// Returns the Pace for the next block, and this block's steps and matches. A confirmed run is added
// up now, apart from the steps that show that it's confirmed.
inline fn Pace.carried_over(self, needed: i16, marks_passed: i16) -> (Pace, i16, i16) {
  is_confirmed = @run >= needed
  next = Pace {
    ..self,
    last_peak: @last_peak.saturating_sub(block_size),
    run: min(@run, needed),
    run_matches: if is_confirmed { 0 } else { @run_matches },
    last_mark: max(@last_mark -% marks_passed, 0),
    sure_mark: max(@sure_mark -% marks_passed, 0),
    counted: 0,
    matched: 0,
  }

  (
    next,
    @counted +% @run -% next.run,
    if is_confirmed { @matched +% @run_matches } else { @matched },
  )
}

pub type Rhythms {
  // The settings of the lanes that are used.
  pub readonly lanes: ProofOnly<List<Settings>>,
  lanes_used: Size,
  // The row of peak finders that these lanes listen to, and each one's finder in it.
  pub readonly row: Size,
  pub readonly finders: Words,
  rules: Rules,
  paces: Paces = Paces {},
  counted: [Int; lane_count] = [0; lane_count],
  matched: [Int; lane_count] = [0; lane_count],
  // This is made as the first block is read, if some activities are watched.
  blame: Box<Blame>? = none,
}
  // The spare lanes listen to the first one's finder.
  claim @lanes.size > 0 and every k in @lanes.size..lane_count { @finders[k] == @finders[0] }

// Whether every lane has what its plain detector has, at this place in a recording.
pub spec fn Rhythms.are_at(self, place: Place) -> Bool {
  opaque

  @are_paced_at(place) and is_blamed_at(@blame, @lanes, place)
}

spec fn is_blamed_at(kept: Box<Blame>?, lanes: [Settings], place: Place) -> Bool {
  if place.labels.watched.is_empty() { return true }
  blame = kept else return place.start == 0
  blame.value.label_count() == place.labels.watched.size
    and lanes.size <= lane_count
    and every k, settings in lanes {
      blame.value.follows(k, place.track(settings).beat(place.start), place.scene())
    }
}

spec fn Rhythms.are_paced_at(self, place: Place) -> Bool {
  opaque

  (every k in 0..lane_count {
    max(@counted[k].abs(), @matched[k].abs()) <= 32 * place.start
  })
    and @lanes_used == @lanes.size
    and @lanes.size <= lane_count
    and every k, settings in @lanes {
      @rules.are_for(k, settings)
        and @paces.lane(k).is_settled(settings)
        and @paces.lane(k).follows(settings, place, 0, @counted[k], @matched[k])
    }
}

// Whether the finder that each lane listens to has found its plain detector's peaks in this block.
pub spec fn Rhythms.can_hear(self, found: [Words], row_count: Int, place: Place) -> Bool {
  row_count > 0 and @lanes.size <= lane_count and every k, settings in @lanes {
    are_peaks(words_of(found, row_count, @row, @finders[k]), settings, place)
  }
}

// Takes each lane's settings, and the lane of this row that has its finder.
pub fn Rhythms.new(row: Size, listeners: [(Settings, u16)]) -> Rhythms {
  claim result.row == row and result.lanes == listeners.map(listener => listener.0)
  claim listeners.size <= lane_count
    and every k, listener in listeners { result.finders[k] == listener.1 }
  claim every place: Place {
    if place.start == 0 and place.marks_behind == 0 { result.are_at(place) }
  }

  lanes = listeners.map(listener => listener.0)
  var finders = [listeners[0].1; lane_count]
  for k, listener in listeners { finders[k] = listener.1 }
  rules = Rules {
    min_gap: row_of(lanes, lane => lane.min_gap),
    max_gap: row_of(lanes, lane => lane.max_gap),
    gap_tolerance: row_of(lanes, lane => widened(lane.gap_tolerance)),
    steps_to_confirm: row_of(lanes, lane => lane.steps_to_confirm),
  }

  Rhythms { lanes: proof_only(lanes), lanes_used: lanes.size, row, finders, rules }
}

// Takes the block's peaks as `Finders.find` writes them, and its clues if some activities are
// watched. `layers` is scratch space.
internal fn Rhythms.read(
  edit self,
  block: Block,
  clues: Clues?,
  found: [Words],
  row_count: Size,
  edit layers: Layers,
  place: ProofOnly<Place>,
) {
  proved require @are_at(place) and place.is_start_of(block) and @can_hear(found, row_count, place)
  proved require place.has_clues(block, clues)
  proved require @row < row_count and layers.has_room(found.size / row_count)
  claim never panics
  claim every words: Size { layers.has_room(words) == (old layers).has_room(words) }
  claim @are_at(place.next(block.marks_passed))
  claim (@lanes, @row, @finders) == old (@lanes, @row, @finders)

  prove every k in 0..lane_count {
    every word in words_of(found, row_count, @row, @finders[k]) { is_sparse(word) }
  } by {
    peaks_are_sparse(
      words_of(found, row_count, @row, @finders[k]),
      @lanes[if k < @lanes.size { k } else { 0 }],
      place,
    )
  }

  count = layers.fill(found, row_count, @row, @finders)
  heard: ProofOnly<List<List<u16>>> =
    proof_only(range_list(0, lane_count).map(k => words_of(found, row_count, @row, @finders[k])))
  (peaks, starts) = (layers.peaks[..count], layers.starts[..count])
  noted = if clues is none { 0 } else { count }
  layers.turns.grow_to(noted, Turn {})
  @follow(block, peaks, starts, edit layers.turns[..noted], place, heard)

  known = clues else return
  layers.blamed.grow_to(count, [0; lane_count])
  var blame = @blame.take() else Box.of(Blame.new(known.label_count))
  blame.value.read(known, peaks, starts, layers.turns[..count], edit layers.blamed[..count])
  prove every k, settings in @lanes {
    blame.value.follows(k, place.track(settings).beat(place.start + block_size), place.scene())
  } by {
    story_is_whole(k, settings, place, block.size, heard[k], peaks, starts)
  }

  @blame = blame
}

// Also writes what each layer did, for as many as `turns` has room.
simd fn Rhythms.follow(
  edit self,
  block: Block,
  layers: [Words],
  starts: [u16],
  edit turns: [Turn],
  place: ProofOnly<Place>,
  heard: ProofOnly<List<List<u16>>>,
) {
  require starts.size == layers.size
  proved require every start in starts { start < block_size }
  proved require @are_paced_at(place)
    and place.is_start_of(block)
    and @lanes.size <= min(heard.size, lane_count)
  proved require every k, settings in @lanes {
    visit_peaks(heard[k], layers, starts, k) and are_peaks(heard[k], settings, place)
  }

  claim never panics
  claim @are_paced_at(place.next(block.marks_passed))
  claim (@lanes, @row, @finders) == old (@lanes, @row, @finders) and identical(@blame, old @blame)
  claim every k, settings in @lanes {
    story_of(k, settings, place, block.size, layers, starts)
      .has_turns(layers.size, layers, starts, turns)
  }

  // Local rows stay in registers.
  simd512.enable()
  var rules = copy @rules, paces = copy @paces

  for i, layer in layers {
    invariant every k, settings in @lanes {
      paces.lane(k)
        .follows(settings, place, reached(layers, starts, k, i), @counted[k], @matched[k])
    }

    // The turns so far say what the plain detector did.
    invariant every k, settings in @lanes {
      story_of(k, settings, place, block.size, layers, starts).has_turns(i, layers, starts, turns)
    }

    start = Int(starts[i])
    nearby = block.owners[start..start + lane_count]
    var owners = [i16(0); lane_count]
    for at in 0..lane_count { owners[at] = nearby[at] }
    before = copy paces
    paces.read(rules, layer, i16(start), owners)

    // Coming after `read`, this reuses its work.
    if i < turns.size {
      turns[i] = before.turn(rules, layer, i16(start), owners)
      prove every k, settings in @lanes {
        story_of(k, settings, place, block.size, layers, starts)
          .has_layer(i, layer, start, turns[i])
      } by {
        layer_has_its_effect(
          before.lane(k),
          rules,
          k,
          settings,
          place,
          block,
          heard[k],
          layers,
          starts,
          i,
          owners[layer[k].trailing_zeros()],
          @counted[k],
          @matched[k],
          turns[i],
        )
      }
    }

    prove every k, settings in @lanes {
      paces.lane(k)
        .follows(settings, place, reached(layers, starts, k, i + 1), @counted[k], @matched[k])
    } by {
      layer_is_followed(
        before.lane(k),
        rules,
        k,
        settings,
        place,
        block,
        heard[k],
        layers,
        starts,
        i,
        owners[layer[k].trailing_zeros()],
        @counted[k],
        @matched[k],
      )
    }
  }

  prove every k, settings in @lanes {
    paces.lane(k).follows(settings, place, block_size, @counted[k], @matched[k])
  } by {
    pace_waits(
      paces.lane(k),
      settings,
      place,
      reached(layers, starts, k, layers.size),
      block_size,
      @counted[k],
      @matched[k],
    )
  }

  var counted = [i16(0); lane_count], matched = [i16(0); lane_count]
  for k in 0..lane_count {
    invariant every j in 0..k {
      (@paces.lane(j), counted[j], matched[j])
        == paces.lane(j).carried_over(rules.steps_to_confirm[j], block.marks_passed)
    }

    (next, steps, matches) =
      paces.lane(k).carried_over(rules.steps_to_confirm[k], block.marks_passed)
    @paces.set_lane(k, next)
    (counted[k], matched[k]) = (steps, matches)
  }

  for k in 0..lane_count {
    @counted[k] += counted[k]
    @matched[k] += matched[k]
  }

  prove every k, settings in @lanes {
    @paces.lane(k).is_settled(settings)
      and @paces.lane(k)
        .follows(settings, place.next(block.marks_passed), 0, @counted[k], @matched[k])
  } by {
    pace_carries_over(
      paces.lane(k),
      rules.steps_to_confirm[k],
      block.marks_passed,
      settings,
      place,
      (old self).counted[k],
      (old self).matched[k],
    )
  }
}

// Takes a layer, where its word starts, and the owners of the samples from there on.
inline fn Paces.read(edit self, rules: Rules, layer: Words, start: i16, owners: Row) {
  require 0 <= start <= block_size
  claim every k in 0..lane_count {
    @lane(k) == (old self).lane(k).after_layer(rules, k, layer[k], start, owners)
  }

  for k in 0..lane_count {
    invariant every j in 0..lane_count {
      @lane(j)
        == if j < k {
          (old self).lane(j).after_layer(rules, j, layer[j], start, owners)
        } else {
          (old self).lane(j)
        }
    }

    @set_lane(k, @lane(k).after_layer(rules, k, layer[k], start, owners))
  }
}

inline fn Pace.after_layer(
  self,
  rules: Rules,
  k: Lane,
  bits: u16,
  start: i16,
  owners: Row,
) -> Pace {
  offset = i16(bits.trailing_zeros())
  @after(rules, k, bits != 0, start +% offset, owners[Int(offset)])
}

inline fn Paces.turn(self, rules: Rules, layer: Words, start: i16, owners: Row) -> Turn {
  claim every k in 0..lane_count { result.lane(k) == @effect_in(rules, k, layer, start, owners) }

  Turn {
    breaks: masks.bitmask_x32(k => @effect_in(rules, k, layer, start, owners).breaks),
    confirms: masks.bitmask_x32(k => @effect_in(rules, k, layer, start, owners).confirms),
    errs: masks.bitmask_x32(k => @effect_in(rules, k, layer, start, owners).errs),
  }
}

inline fn Paces.effect_in(
  self,
  rules: Rules,
  k: Lane,
  layer: Words,
  start: i16,
  owners: Row,
) -> Effect {
  offset = i16(layer[k].trailing_zeros())
  @lane(k).effect_of(rules, k, layer[k] != 0, start +% offset, owners[Int(offset)])
}

// Returns each lane's invented steps under the watched activity at this index.
internal fn Rhythms.invented(self, index: Size, place: ProofOnly<Place>) -> [Int] {
  proved require @are_at(place)
    and 0 < place.samples.size <= place.start
    and index < place.labels.watched.size
  claim never panics
  claim result.size == @lanes.size
  claim every k, settings in @lanes {
    result[k] == place.scene().count(index + 1, settings.steps_in(place.samples))
  } by {
    detector.beat_waits_for_a_peak(place.track(settings), place.samples.size, place.start)
  }

  blame = @blame else panic("a recording has at least one block")
  blame.value.invented(index)[..@lanes_used]
}

// Returns each lane's score on the blocks that have been read.
internal fn Rhythms.scores(self, place: ProofOnly<Place>) -> List<Score> {
  proved require @are_at(place) and place.samples.size <= place.start <= 1 << 56
  claim never panics
  claim result.size == @lanes.size
  claim every k, settings in @lanes {
    steps = settings.steps_in(place.samples)
    result[k].counted == steps.size and result[k].matched == place.marks.matches(steps)
  } by {
    pace_has_score(@paces.lane(k), settings, place, @counted[k], @matched[k])
  }

  List.filled_by(@lanes_used, k => {
    confirming = if @paces.run[k] == @rules.steps_to_confirm[k] { @paces.run[k] } else { 0 }
    Score { counted: @counted[k] + confirming, matched: @matched[k] }
  })
}
