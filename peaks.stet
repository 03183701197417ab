// The plain detector's PeakFinder, in each of 32 lanes of 16 bits.
//
// A filter here holds its lag, which is its output less its input, and is fed the change in its
// input. That gives exactly the plain filter's numbers, with a shorter wait from one sample to the
// next. The arithmetic uses wrapping operators, since a guard would stop it from being a single
// instruction. Each `push` is proved to keep a lane in step with the plain detector on any
// recording, so a wrap never changes a peak.
part proofs/peaks

import cpu/simd512
import ./detector { Fraction, Settings, Track, level_at, levels_per_milli_g, max_level }

pub const lane_count = 32
pub const word_size = 16

pub type Lane = Int where 0 <= it < lane_count
pub type Row = [i16; lane_count]

// A word of 16 samples in each lane, with a bit for each. The first sample is the lowest bit.
pub type Words = [u16; lane_count]

// A lane, and a plain detector that has read `at` samples. A claim about every Probe says that if a
// lane is in step with any detector on any recording, it stays in step.
pub spec data Probe { lane: Lane, track: Track, at: Int } where at >= 0

pub spec fn Probe.after(self, samples: Int) -> Probe {
  require samples >= 0

  Probe { ..self, at: @at + samples }
}

// Past the end of a recording, a lane may read anything and hold anything.
pub spec fn Probe.is_level_change(self, change: Int) -> Bool {
  @at >= @track.samples.size
    or change == level_at(@track.samples, @at) - level_at(@track.samples, @at - 1)
}

pub spec fn Probe.reads(self, changes: [i16]) -> Bool {
  every i in 0..changes.size { @after(i).is_level_change(changes[i]) }
}

spec fn Probe.is_smoothed_in(self, kept: [Row], count: Int) -> Bool {
  every i in 0..count {
    i < kept.size and @after(i).is_smoothed_change(kept[i][@lane])
  }
}

pub spec fn Probe.has_level_before(self, level: Int) -> Bool {
  @at > @track.samples.size or level == level_at(@track.samples, @at - 1)
}

pub spec fn Probe.reads_rows(self, levels: [Row]) -> Bool {
  every i in 0..levels.size { @after(i + 1).has_level_before(levels[i][@lane]) }
}

// Whether this word has the plain detector's peaks in the next 16 samples.
pub spec fn Probe.has_peaks(self, word: u16) -> Bool {
  opaque

  every bit in 0..word_size {
    @at + bit >= @track.samples.size or has_bit(word, bit) == @track.has_peak(@at + bit)
  }
}

spec fn Probe.is_smoothed_change(self, change: Int) -> Bool {
  @at >= @track.samples.size
    or change == @track.finder(@at + 1).smoothed - @track.finder(@at).smoothed
}

// The spare lanes of a short row repeat the first.
pub spec fn in_lane(lanes: [Settings], k: Int) -> Settings {
  require lanes.size > 0

  if 0 <= k < lanes.size { lanes[k] } else { lanes[0] }
}

pub inline fn row_of(lanes: [Settings], field: fn(Settings) -> Int) -> Row {
  require 1 <= lanes.size <= lane_count
  claim every k in 0..lane_count { result[k] == field(in_lane(lanes, k)) }

  var row = [i16(field(lanes[0])); lane_count]
  for k, settings in lanes { row[k] = i16(field(settings)) }
  row
}

// Turns 256ths into the 32,768ths that `share_of` takes.
pub fn widened(share: Int) -> Int { share * 128 }

// The compiler turns this exact form into one instruction, a rounding multiply.
pub inline fn share_of(amount: i16, share: i16) -> i16 {
  i16.wrap((i32(amount) * i32(share) + 16_384) >> 15)
}

// A filter that moves this far toward its input is left with this share of the distance as its lag.
fn lag_share(weight: Fraction) -> Int { widened(weight - 256) }

// The two smoothing filters.
type Smoother {
  lag_share: Row,
  first_lag: Row = [0; lane_count],
  second_lag: Row = [0; lane_count],
}

spec fn Smoother.follows(self, probe: Probe) -> Bool {
  opaque

  (k, track, plain) = (probe.lane, probe.track, probe.track.finder(probe.at))
  probe.at > track.samples.size
    or (@lag_share[k] == (track.settings.smoothing_weight - 256) * 128
      and @first_lag[k] == plain.half_smoothed - level_at(track.samples, probe.at - 1)
      and @second_lag[k] == plain.smoothed - plain.half_smoothed)
}

fn Smoother.new(lanes: [Settings]) -> Smoother {
  require lanes.size > 0
  claim every probe: Probe {
    if probe.at == 0
        and probe.track.settings.smoothing_weight == in_lane(lanes, probe.lane).smoothing_weight {
      result.follows(probe)
    }
  }

  Smoother { lag_share: row_of(lanes, lane => lag_share(lane.smoothing_weight)) }
}

// Takes the change in the level, and returns the change in the smoothed signal.
inline fn Smoother.push(edit self, change: Row) -> Row {
  claim @lag_share == old @lag_share
  claim every probe: Probe {
    if (old self).follows(probe) and probe.is_level_change(change[probe.lane]) {
      @follows(probe.after(1)) and probe.is_smoothed_change(result[probe.lane])
    }
  } by {
    smoother_keeps_up(old self, self, change[probe.lane], probe)
  }

  var smoothed_change = [i16(0); lane_count]
  for k in 0..lane_count {
    (@first_lag[k], @second_lag[k], smoothed_change[k]) = @step(k, change[k])
  }

  prove every k in 0..lane_count {
    (@first_lag[k], @second_lag[k], smoothed_change[k]) == (old self).step(k, change[k])
  }

  smoothed_change
}

// Returns a lane's next two lags, and the change in its smoothed signal.
inline fn Smoother.step(self, k: Lane, change: i16) -> (i16, i16, i16) {
  first_distance = change -% @first_lag[k]
  first_lag = share_of(first_distance, @lag_share[k])
  second_distance = first_distance +% first_lag -% @second_lag[k]
  second_lag = share_of(second_distance, @lag_share[k])
  (first_lag, second_lag, second_distance +% second_lag)
}

// A loop works on a copy, and then hands back its state with this. If it assigned the whole record,
// the compiler would do without the copy, and store the state at every sample.
inline fn Smoother.resume_from(edit self, other: Smoother) {
  claim if other.lag_share == old @lag_share { self == other }

  @first_lag = other.first_lag
  @second_lag = other.second_lag
}

// Takes gravity from a smoothed signal, and finds where the rest crosses the threshold. Gravity's
// lag is minus the swing, so the envelope and the shares that multiply it are negated too.
type Trigger {
  lag_share: Row,
  minus_decay: Row,
  minus_share: Row,
  floor: Row,
  minus_swing: Row = [0; lane_count],
  minus_envelope: Row = [0; lane_count],
  // A lane is armed while its number here is negative.
  armed: Row = [-1; lane_count],
  // Whether it was armed as each of the last 16 samples arrived. The latest is the lowest bit.
  history: Words = [0xffff; lane_count],
}

spec fn Trigger.follows(self, probe: Probe) -> Bool {
  opaque

  @has_state_of(probe) and is_history(@history[probe.lane], probe.track, probe.at)
}

spec fn is_history(bits: u16, track: Track, at: Int) -> Bool {
  every back in 0..word_size {
    at - 1 - back > track.samples.size
      or has_bit(bits, back) == track.finder(at - 1 - back).is_armed
  }
}

spec fn Trigger.has_state_of(self, probe: Probe) -> Bool {
  (k, settings, plain) = (probe.lane, probe.track.settings, probe.track.finder(probe.at))
  probe.at > probe.track.samples.size
    or (@lag_share[k] == (settings.gravity_weight - 256) * 128
      and @minus_decay[k] == -settings.envelope_decay * 128
      and @minus_share[k] == -settings.threshold_share * 128
      and @floor[k] == settings.threshold_floor * levels_per_milli_g
      and @minus_swing[k] == plain.gravity - plain.smoothed
      and @minus_envelope[k] == -plain.envelope
      and (@armed[k] < 0) == plain.is_armed)
}

spec fn Trigger.has_settings_of(self, other: Trigger) -> Bool {
  (@lag_share, @minus_decay, @minus_share, @floor)
    == (other.lag_share, other.minus_decay, other.minus_share, other.floor)
}

// Whether two candidates differ only in their rhythm rules.
pub spec fn share_peaks(a: Settings, b: Settings) -> Bool {
  a.smoothing_weight == b.smoothing_weight
    and a.gravity_weight == b.gravity_weight
    and a.envelope_decay == b.envelope_decay
    and a.threshold_share == b.threshold_share
    and a.threshold_floor == b.threshold_floor
}

fn Trigger.new(lanes: [Settings]) -> Trigger {
  require lanes.size > 0
  claim every probe: Probe {
    if probe.at == 0 and share_peaks(probe.track.settings, in_lane(lanes, probe.lane)) {
      result.follows(probe)
    }
  }

  Trigger {
    lag_share: row_of(lanes, lane => lag_share(lane.gravity_weight)),
    minus_decay: row_of(lanes, lane => -widened(lane.envelope_decay)),
    minus_share: row_of(lanes, lane => -widened(lane.threshold_share)),
    floor: row_of(lanes, lane => lane.threshold_floor * levels_per_milli_g),
  }
}

// Whether `Trigger.push` can take its two shortcuts.
fn has_shortcuts(settings: Settings) -> Bool {
  settings.envelope_decay > 0 and settings.gravity_weight <= 128
}

inline fn Trigger.push(edit self, change: Row, takes_shortcuts: Bool) {
  claim @has_settings_of(old self)
  claim every probe: Probe {
    if (old self).follows(probe)
        and probe.is_smoothed_change(change[probe.lane])
        and (has_shortcuts(probe.track.settings) or not takes_shortcuts) {
      @follows(probe.after(1))
    }
  } by {
    trigger_keeps_up(old self, self, change[probe.lane], takes_shortcuts, probe)
  }

  for k in 0..lane_count {
    @history[k] = with_sign_of(@history[k], @armed[k])
    (@minus_swing[k], @minus_envelope[k], @armed[k]) = @step(k, change[k], takes_shortcuts)
  }

  prove every k in 0..lane_count {
    (@minus_swing[k], @minus_envelope[k], @armed[k])
      == (old self).step(k, change[k], takes_shortcuts)
  }
}

// Returns a lane's next `minus_swing`, `minus_envelope` and `armed`.
inline fn Trigger.step(self, k: Lane, change: i16, takes_shortcuts: Bool) -> (i16, i16, i16) {
  distance = change -% @minus_swing[k]
  minus_swing = share_of(distance, @lag_share[k])

  // The share of the envelope that's kept fits in 16 bits, unless it's the whole.
  decayed = if takes_shortcuts {
    share_of(@minus_envelope[k], @minus_decay[k] -% i16.min_value())
  } else {
    @minus_envelope[k] +% share_of(@minus_envelope[k], @minus_decay[k])
  }

  minus_envelope = min(minus_swing, decayed)
  threshold = max(@floor[k], share_of(minus_envelope, @minus_share[k]))

  // Each of these is negative for true. Gravity that moves no more than halfway never catches up
  // with a signal that's below it. `above` can wrap, but only where `below` overrides it.
  below = if takes_shortcuts { distance } else { 0 -% minus_swing }
  above = threshold +% minus_swing
  (minus_swing, minus_envelope, (@armed[k] & ~above) | below)
}

inline fn with_sign_of(bits: u16, number: i16) -> u16 { (bits <<% 1) | (u16.wrap(number) >> 15) }

// Returns the peaks of the last 16 samples, which are those that disarmed a lane.
inline fn Trigger.peaks(self) -> Words {
  claim every probe: Probe {
    if @follows(probe.after(word_size)) { probe.has_peaks(result[probe.lane]) }
  } by {
    history_gives_peaks(self, probe)
  }

  var peaks = [u16(0); lane_count]
  for k in 0..lane_count { peaks[k] = disarmings(@history[k], @armed[k]) }
  prove every k in 0..lane_count { peaks[k] == disarmings(@history[k], @armed[k]) }
  peaks
}

inline fn disarmings(history: u16, armed: i16) -> u16 {
  (history & ~with_sign_of(history, armed)).reverse_bits()
}

inline fn Trigger.resume_from(edit self, other: Trigger) {
  claim if other.has_settings_of(old self) { self == other }

  @minus_swing = other.minus_swing
  @minus_envelope = other.minus_envelope
  @armed = other.armed
  @history = other.history
}

// The rows that run in one loop. Any more wouldn't fit in the registers.
pub const tier_size = 3

// Rows of peak finders. Those in one lane have the same smoothing, which is done once.
pub type Finders {
  takes_shortcuts: Bool,
  smoother: Smoother,
  triggers: List<Trigger>,
  // The first tier leaves the smoothed signal here, if there are others.
  kept: List<Row> = [],
}
  claim @triggers.size > 0 and (@triggers.size < tier_size or @triggers.size % tier_size == 0)

// Whether the probe's lane of this row is in step with its detector.
pub spec fn Finders.follows(self, row: Int, probe: Probe) -> Bool {
  0 <= row < @triggers.size
    and @smoother.follows(probe)
    and @triggers[row].follows(probe)
    and (has_shortcuts(probe.track.settings) or not @takes_shortcuts)
}

pub fn Finders.new(rows: [List<Settings>]) -> Finders {
  require rows.size > 0, rows.size < tier_size or rows.size % tier_size == 0
  require every row in rows { 0 < row.size <= rows[0].size }
  require every row in rows {
    every k in 0..row.size { row[k].smoothing_weight == rows[0][k].smoothing_weight }
  }

  claim result.row_count() == rows.size
  claim every row, lanes in rows {
    every probe: Probe {
      if probe.at == 0
          and (probe.lane < lanes.size or row == 0)
          and share_peaks(probe.track.settings, in_lane(lanes, probe.lane)) {
        result.follows(row, probe)
      }
    }
  }

  Finders {
    takes_shortcuts: rows.all(row => row.all(has_shortcuts)),
    smoother: Smoother.new(rows[0]),
    triggers: rows.map(row => Trigger.new(row)),
  }
}

pub fn Finders.row_count(self) -> Size { @triggers.size }

// One word's peaks in one row, as `Finders.find` lays them out.
pub spec fn cell(found: [Words], row_count: Int, word: Int, row: Int) -> Words {
  opaque

  found.get(word * row_count + row) else [0; lane_count]
}

// Whether the probe's lane of this row has its detector's peaks, in this many words.
pub spec fn Probe.is_found(self, found: [Words], row_count: Int, row: Int, words: Int) -> Bool {
  every word in 0..words {
    @after(word * word_size).has_peaks(cell(found, row_count, word, row)[@lane])
  }
}

// Whether every lane that was in step with a detector still is, and has found its peaks.
pub spec fn Finders.has_read(self, before: Finders, changes: [i16], found: [Words]) -> Bool {
  @row_count() == before.row_count() and every row in 0..@row_count() {
    every probe: Probe {
      if before.follows(row, probe) and probe.reads(changes) {
        @follows(row, probe.after(changes.size))
          and probe.is_found(found, @row_count(), row, changes.size / word_size)
      }
    }
  }
}

// Reads the change in the level at each sample of some words. Writes the first word's peaks in each
// row, then the second word's, and so on.
pub simd fn Finders.find(edit self, changes: [i16], edit found: [Words]) {
  require changes.size % word_size == 0, changes.size * @triggers.size == found.size * word_size
  claim never panics
  claim @has_read(old self, changes, found)

  simd512.enable()
  if @takes_shortcuts {
    @find_with(true, changes, edit found)
  } else {
    @find_with(false, changes, edit found)
  }
}

// The smoothed signal is kept for this many samples at a time, so that it stays in the cache.
const span = 8 * word_size

inline fn Finders.find_with(edit self, takes_shortcuts: Bool, changes: [i16], edit found: [Words]) {
  proved require takes_shortcuts == @takes_shortcuts and changes.size % word_size == 0
  proved require changes.size / word_size * @triggers.size == found.size
  claim @has_read(old self, changes, found)

  match @triggers.size {
    1 => @run_tier(0, 1, :smoother, takes_shortcuts, changes, edit found, 0)
    2 => @run_tier(0, 2, :smoother, takes_shortcuts, changes, edit found, 0)
    3 => @run_tier(0, 3, :smoother, takes_shortcuts, changes, edit found, 0)
    else => {
      @kept.grow_to(span, [0; lane_count])
      for start in 0..changes.size by span {
        invariant every row in 0..@triggers.size {
          every probe: Probe {
            if (old self).follows(row, probe) and probe.reads(changes) {
              @follows(row, probe.after(start))
                and probe.is_found(found, @triggers.size, row, start / word_size)
            }
          }
        }

        part = changes[start..].first_items(span)
        prove every probe: Probe {
          if probe.reads(changes) { probe.after(start).reads(part) }
        }

        @run_tiers(takes_shortcuts, part, edit found, start / word_size)
        prove every row in 0..@triggers.size {
          every probe: Probe {
            if (old self).follows(row, probe) and probe.reads(changes) {
              @follows(row, probe.after(start + part.size))
                and probe.after(start).is_found_from(
                  start / word_size,
                  found,
                  @triggers.size,
                  row,
                  part.size / word_size,
                )
                and probe.is_found(found, @triggers.size, row, (start + part.size) / word_size)
            }
          }
        }
      }
    }
  }
}

// Runs every tier on one span, whose peaks start at this word.
inline fn Finders.run_tiers(
  edit self,
  takes_shortcuts: Bool,
  changes: [i16],
  edit found: [Words],
  first_word: Size,
) {
  proved require takes_shortcuts == @takes_shortcuts and changes.size % word_size == 0
  proved require @triggers.size > tier_size and changes.size <= @kept.size
  proved require (first_word + changes.size / word_size) * @triggers.size <= found.size
  claim never panics
  claim @takes_shortcuts == takes_shortcuts and @triggers.size == (old self).triggers.size
  claim @kept.size == old @kept.size
  claim is_same_outside(found, old found, @triggers.size, first_word, 0, @triggers.size)
  claim every row in 0..@triggers.size {
    every probe: Probe {
      if (old self).follows(row, probe) and probe.reads(changes) {
        @follows(row, probe.after(changes.size))
          and probe.is_found_from(first_word, found, @triggers.size, row, changes.size / word_size)
      }
    }
  }

  @run_tier(0, 3, :smoother_and_keep, takes_shortcuts, changes, edit found, first_word)
  spec smoothed = self
  for first in tier_size..@triggers.size by tier_size {
    invariant first % tier_size == 0 and @triggers.size % tier_size == 0
    invariant @smoother == smoothed.smoother and @kept == smoothed.kept
    invariant every row in first..@triggers.size { @triggers[row] == (old self).triggers[row] }
    invariant every row in 0..min(first, @triggers.size) {
      every probe: Probe {
        if (old self).follows(row, probe) and probe.reads(changes) {
          @triggers[row].follows(probe.after(changes.size))
            and probe.is_found_from(
              first_word,
              found,
              @triggers.size,
              row,
              changes.size / word_size,
            )
        }
      }
    }

    @run_tier(first, 3, :kept, takes_shortcuts, changes, edit found, first_word)
  }
}

// Where a tier gets its smoothed signal.
type Source = smoother | smoother_and_keep | kept

// Each call gets its own loop, with the size, the source and the shortcuts built in.
inline fn Finders.run_tier(
  edit self,
  first: Size,
  size: Size,
  source: Source,
  takes_shortcuts: Bool,
  changes: [i16],
  edit found: [Words],
  first_word: Size,
) {
  spec was = old self
  proved require takes_shortcuts == @takes_shortcuts and changes.size % word_size == 0
  proved require 1 <= size <= tier_size and first + size <= @triggers.size
  proved require source is :smoother or changes.size <= @kept.size
  proved require (first_word + changes.size / word_size) * @triggers.size <= found.size
  claim never panics
  claim @takes_shortcuts == takes_shortcuts and @triggers.size == was.triggers.size
  claim @kept.size == was.kept.size
  claim every row in 0..@triggers.size {
    first <= row < first + size or @triggers[row] == was.triggers[row]
  }

  claim is_same_outside(found, old found, @triggers.size, first_word, first, first + size)
  claim was.is_smoothed_by(@smoother, @kept, source, changes, changes.size)
  claim every row in first..first + size {
    was.is_followed_by(@triggers[row], row, source, changes, changes.size)
      and was.has_written(found, first_word, row, source, changes, changes.size / word_size)
  }

  // Without AVX-512, an array of triggers would be copied at every sample.
  rows = @triggers[first..first + size]
  var smoother = copy @smoother
  var top = copy rows[0], middle = copy rows[size / 2], bottom = copy rows[size - 1]
  for word in 0..changes.size / word_size {
    spec done = word * word_size

    // The smoother and all three rows keep in step from word to word.
    invariant was.is_smoothed_by(smoother, @kept, source, changes, done)
    invariant was.is_followed_by(top, first, source, changes, done)
    invariant size < 2 or was.is_followed_by(middle, first + 1, source, changes, done)
    invariant size < 3 or was.is_followed_by(bottom, first + 2, source, changes, done)
    invariant every row in first..first + size {
      was.has_written(found, first_word, row, source, changes, word)
    }

    (start, end) = (word * word_size, word * word_size + word_size)
    edit kept = if source is :smoother { @kept[..0] } else { @kept[start..end] }
    for at, change in changes[start..end] {
      invariant was.is_smoothed_by(smoother, @kept, source, changes, start + at)
      invariant was.is_followed_by(top, first, source, changes, start + at)
      invariant size < 2 or was.is_followed_by(middle, first + 1, source, changes, start + at)
      invariant size < 3 or was.is_followed_by(bottom, first + 2, source, changes, start + at)

      smoothed = if source is :kept { kept[at] } else { smoother.push([change; lane_count]) }
      if source is :smoother_and_keep { kept[at] = smoothed }
      top.push(smoothed, takes_shortcuts)
      if size > 1 { middle.push(smoothed, takes_shortcuts) }
      if size > 2 { bottom.push(smoothed, takes_shortcuts) }
    }

    store(edit found, @triggers.size, first_word + word, first, top.peaks())
    if size > 1 {
      store(edit found, @triggers.size, first_word + word, first + 1, middle.peaks())
    }

    if size > 2 {
      store(edit found, @triggers.size, first_word + word, first + 2, bottom.peaks())
    }
  }

  if source is not :kept { @smoother.resume_from(smoother) }
  @triggers[first].resume_from(top)
  if size > 1 { @triggers[first + 1].resume_from(middle) }
  if size > 2 { @triggers[first + 2].resume_from(bottom) }
}

inline fn store(edit found: [Words], row_count: Size, word: Size, row: Size, peaks: Words) {
  proved require row < row_count and (word + 1) * row_count <= found.size
  claim every other_word: Size {
    every other_row in 0..row_count {
      cell(found, row_count, other_word, other_row)
        == if other_word == word and other_row == row {
          peaks
        } else {
          cell(old found, row_count, other_word, other_row)
        }
    }
  }

  found[word * row_count + row] = peaks
}

// Gives each lane of the first row its own levels. `last` holds the levels before them.
pub simd fn Finders.find_apart(edit self, levels: [Row], edit last: Row, edit found: [Words]) {
  require levels.size == found.size * word_size
  claim every probe: Probe {
    if (old self).follows(0, probe)
        and probe.has_level_before((old last)[probe.lane])
        and probe.reads_rows(levels) {
      @follows(0, probe.after(levels.size))
        and probe.after(levels.size).has_level_before(last[probe.lane])
        and every word, peaks in found {
          probe.after(word * word_size).has_peaks(peaks[probe.lane])
        }
    }
  }

  simd512.enable()
  var smoother = copy @smoother, trigger = copy @triggers[0], before = copy last
  for word in 0..found.size {
    spec start = word * word_size

    invariant every probe: Probe {
      if @follows(0, probe)
          and probe.has_level_before(last[probe.lane])
          and probe.reads_rows(levels) {
        is_in_step(smoother, trigger, before, probe.after(start)) and every done in 0..word {
          probe.after(done * word_size).has_peaks(found[done][probe.lane])
        }
      }
    }

    for at, level in levels[word * word_size..word * word_size + word_size] {
      invariant every probe: Probe {
        if @follows(0, probe)
            and probe.has_level_before(last[probe.lane])
            and probe.reads_rows(levels) {
          is_in_step(smoother, trigger, before, probe.after(start + at))
        }
      }

      push_levels(edit smoother, edit trigger, edit before, level)
    }

    found[word] = trigger.peaks()
  }

  for k in 0..lane_count { last[k] = before[k] }
  @smoother.resume_from(smoother)
  @triggers[0].resume_from(trigger)
}

spec fn is_in_step(smoother: Smoother, trigger: Trigger, before: Row, probe: Probe) -> Bool {
  smoother.follows(probe) and trigger.follows(probe) and probe.has_level_before(before[probe.lane])
}

inline fn push_levels(
  edit smoother: Smoother,
  edit trigger: Trigger,
  edit before: Row,
  level: Row,
) {
  claim smoother.lag_share == (old smoother).lag_share and trigger.has_settings_of(old trigger)
  claim every probe: Probe {
    if is_in_step(old smoother, old trigger, old before, probe)
        and probe.after(1).has_level_before(level[probe.lane]) {
      is_in_step(smoother, trigger, before, probe.after(1))
    }
  }

  var change = [i16(0); lane_count]
  for k in 0..lane_count { (change[k], before[k]) = (level[k] -% before[k], level[k]) }
  prove every k in 0..lane_count {
    change[k] == level[k] -% (old before)[k] and before[k] == level[k]
  }

  trigger.push(smoother.push(change), false)
}
