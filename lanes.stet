// Runs 32 detectors side by side, one in each 16-bit lane, and scores them as they go.
//
// A recording is read a block at a time, in two passes with no branches. The first filters every
// sample and notes where any lane has a peak. The second follows each lane's rhythm, and visits
// only those samples. Lanes with the same filters have the same peaks, so it's quickest when
// settings that differ only in their rhythm rules are next to each other.
//
// The arithmetic uses wrapping operators, since a guard would stop it from being a single
// instruction. Nothing does wrap: the plain detector's ranges fit in 16 bits, and so do one block's
// counts.
import masks
import parallel
import ./detector { Fraction, Settings, levels_per_milli_g, long_pause, resting_level }
import ./levels
import ./matching
import ./recording { Recording, Span, samples_in }

const lane_count = 32
const block_size = 1024

type Row = [i16; lane_count]

// Bit k of a mask is lane k's.
type Mask = u32

// How one detector did on some recordings.
pub data Score { counted: Int = 0, matched: Int = 0 }

// Returns each candidate's total score on the recordings. A new detector starts on each recording.
pub fn score(candidates: [Settings], recordings: [Recording], tolerance: Span) -> List<Score> {
  tested claim same as plain_score

  tracks = parallel.map(recordings, recording => Track.new(recording, tolerance))
  batches = candidates.chunks(lane_count).list()
  parallel.map(batches, batch => score_batch(batch, tracks)).flatten()
}

fn plain_score(candidates: [Settings], recordings: [Recording], tolerance: Span) -> List<Score> {
  candidates.map(settings => {
    var total = Score {}
    for recording in recordings {
      steps = settings.find_steps(recording.samples)
      reach = samples_in(tolerance, recording.sample_rate)
      mistakes = matching.find_mistakes(recording.marks, steps, reach)
      total.counted += steps.size
      total.matched += recording.marks.size - mistakes.missed.size
    }

    total
  })
}

// The work on a recording that's the same for every lane, done once. For each sample, it has the
// level, and the index of the mark that a step there would belong to.
type Track { levels: List<i16>, owners: List<i32> }

const no_mark: i32 = -1

fn Track.new(recording: Recording, tolerance: Span) -> Track {
  reach = samples_in(tolerance, recording.sample_rate)
  var all_levels = List.filled(recording.samples.size, i16(0))
  levels.fill(recording.samples, edit all_levels)
  Track {
    levels: all_levels,
    owners: List.filled_by(recording.samples.size, at => {
      if matching.nearest_mark(recording.marks, at, reach) is some(index) {
        i32(index)
      } else {
        no_mark
      }
    }),
  }
}

fn score_batch(batch: [Settings], tracks: [Track]) -> List<Score> {
  settings = LaneSettings.new(batch)
  var scores = List.filled(batch.size, Score {}), peaks = Peaks {}
  for track in tracks {
    var finders = PeakFinders {}, rhythms = Rhythms {}
    for start in 0..track.levels.size by block_size {
      end = min(start + block_size, track.levels.size)
      finders.find(settings, track.levels[start..end], edit peaks)
      (counted, matched) = rhythms.follow(settings, peaks, start, track.owners[start..end])
      for k in 0..scores.size {
        scores[k].counted += counted[k]
        scores[k].matched += matched[k]
      }
    }
  }

  scores
}

// Settings, with a row for each field. A Fraction is held in 32,768ths, for `share_of`.
type LaneSettings {
  smoothing_weight: Row,
  gravity_weight: Row,
  envelope_decay: Row,
  threshold_share: Row,
  threshold_floor: Row,
  min_gap: Row,
  max_gap: Row,
  gap_tolerance: Row,
  steps_to_confirm: Row,
}

fn LaneSettings.new(batch: [Settings]) -> LaneSettings {
  LaneSettings {
    smoothing_weight: row_of(batch, lane => widened(lane.smoothing_weight)),
    gravity_weight: row_of(batch, lane => widened(lane.gravity_weight)),
    envelope_decay: row_of(batch, lane => widened(lane.envelope_decay)),
    threshold_share: row_of(batch, lane => widened(lane.threshold_share)),
    threshold_floor: row_of(batch, lane => lane.threshold_floor * levels_per_milli_g),
    min_gap: row_of(batch, lane => lane.min_gap),
    max_gap: row_of(batch, lane => lane.max_gap),
    gap_tolerance: row_of(batch, lane => widened(lane.gap_tolerance)),
    steps_to_confirm: row_of(batch, lane => lane.steps_to_confirm),
  }
}

// The spare lanes of a short batch get zeros. Their filters never move, so they have no peaks.
fn row_of(batch: [Settings], field: fn(Settings) -> Int) -> Row {
  var row = [i16(0); lane_count]
  for k, settings in batch { row[k] = i16(field(settings)) }
  row
}

fn widened(share: Fraction) -> Int { share << 7 }

// The compiler turns this exact form into one instruction, a rounding multiply.
inline fn share_of(amount: i16, share: i16) -> i16 {
  i16.wrap((i32(amount) * i32(share) + 16_384) >> 15)
}

inline fn moved_toward(from: i16, to: i16, weight: i16) -> i16 {
  from +% share_of(to -% from, weight)
}

inline fn has_lane(mask: Mask, k: masks.Lane32) -> Bool { (mask >> k) & 1 != 0 }

// The samples of one block at which some lane has a peak.
type Peaks {
  count: Size = 0,
  offsets: [u16; block_size] = [0; block_size],
  lanes: [Mask; block_size] = [0; block_size],
}

// The plain detector's PeakFinder, in each lane.
type PeakFinders {
  half_smoothed: Row = [resting_level; lane_count],
  smoothed: Row = [resting_level; lane_count],
  gravity: Row = [resting_level; lane_count],
  envelope: Row = [0; lane_count],
  armed: Mask = Mask.max_value(),
}

simd fn PeakFinders.find(edit self, settings: LaneSettings, block: [i16], edit peaks: Peaks) {
  require block.size <= block_size

  // Local rows stay in registers.
  var half_smoothed = @half_smoothed, smoothed = @smoothed, gravity = @gravity
  var envelope = @envelope, armed = @armed, count: Size = 0
  for offset, level in block {
    var swing = [i16(0); lane_count], threshold = [i16(0); lane_count]
    for k in 0..lane_count {
      half_smoothed[k] = moved_toward(half_smoothed[k], level, settings.smoothing_weight[k])
      smoothed[k] = moved_toward(smoothed[k], half_smoothed[k], settings.smoothing_weight[k])
      gravity[k] = moved_toward(gravity[k], smoothed[k], settings.gravity_weight[k])
      swing[k] = smoothed[k] -% gravity[k]
      envelope[k] = max(swing[k], envelope[k] -% share_of(envelope[k], settings.envelope_decay[k]))
      adaptive = share_of(envelope[k], settings.threshold_share[k])
      threshold[k] = max(settings.threshold_floor[k], adaptive)
    }

    above = masks.bitmask_x32(k => swing[k] > threshold[k])
    peaking = above & armed
    armed = (armed & ~above) | masks.bitmask_x32(k => swing[k] < 0)

    // Every sample is stored, and the next overwrites it if it had no peak.
    peaks.offsets[count] = u16(offset)
    peaks.lanes[count] = peaking
    count += Int(peaking != 0)
  }

  peaks.count = count
  self = PeakFinders { half_smoothed, smoothed, gravity, envelope, armed }
}

// The plain detector's Rhythm in each lane, and what's needed to match its steps to marks.
type Rhythms {
  since_peak: Row = [long_pause; lane_count],
  last_gap: Row = [0; lane_count],
  run: Row = [0; lane_count],
  // The steps that are being held back, and the marks that they'll match if they're confirmed.
  held: Row = [0; lane_count],
  held_matches: Row = [0; lane_count],
  // The last sample that was visited, and the mark that it belongs to.
  position: Size = 0,
  owner: i32 = no_mark,
  // The lanes in which no counted step has matched that mark,
  unmatched: Mask = 0,
  // and those in which no held step has either.
  unclaimed: Mask = 0,
}

// Returns the steps that each lane counts in the block at `start`, and how many match a mark.
simd fn Rhythms.follow(
  edit self,
  settings: LaneSettings,
  peaks: Peaks,
  start: Size,
  owners: [i32],
) -> (Row, Row) {
  var since_peak = @since_peak, last_gap = @last_gap, run = @run
  var held = @held, held_matches = @held_matches
  var position = @position, owner = @owner, unmatched = @unmatched, unclaimed = @unclaimed
  var counted = [i16(0); lane_count], matched = [i16(0); lane_count]
  for i, offset in peaks.offsets[..peaks.count] {
    peaking = peaks.lanes[i]
    elapsed = i16(min(start + offset - position, long_pause))
    position = start + offset

    // A mark's samples are all together, so one that's left behind can be forgotten.
    next_owner = owners[offset]
    is_same_mark = all_lanes_if(next_owner == owner)
    is_new_mark = all_lanes_if(next_owner != no_mark) & ~is_same_mark
    unmatched = (unmatched & is_same_mark) | is_new_mark
    unclaimed = (unclaimed & is_same_mark) | is_new_mark
    owner = next_owner

    // This is a saturating add, in a form that stays in 16 bits.
    headroom = long_pause -% elapsed
    for k in 0..lane_count { since_peak[k] = min(since_peak[k], headroom) +% elapsed }
    off_beat = masks.bitmask_x32(k => {
      gap = since_peak[k]
      change = max(gap, last_gap[k]) -% min(gap, last_gap[k])
      is_uneven = (last_gap[k] != 0) & (change > share_of(last_gap[k], settings.gap_tolerance[k]))
      (gap < settings.min_gap[k]) | (gap > settings.max_gap[k]) | is_uneven
    })

    // A broken run drops its held steps, which frees the mark if one of them had claimed it.
    breaking = peaking & off_beat
    unclaimed |= unmatched & breaking
    claiming = peaking & unclaimed
    unclaimed &= ~peaking
    for k in 0..lane_count {
      last_gap[k] = if has_lane(peaking, k) { since_peak[k] } else { last_gap[k] }
      since_peak[k] = if has_lane(peaking, k) { 0 } else { since_peak[k] }
      last_gap[k] = if has_lane(breaking, k) { 0 } else { last_gap[k] }
      run[k] = if has_lane(breaking, k) { 0 } else { run[k] }
      held[k] = if has_lane(breaking, k) { 0 } else { held[k] }
      held_matches[k] = if has_lane(breaking, k) { 0 } else { held_matches[k] }
      longer_run = min(run[k] +% 1, settings.steps_to_confirm[k])
      run[k] = if has_lane(peaking, k) { longer_run } else { run[k] }
      held[k] = if has_lane(peaking, k) { held[k] +% 1 } else { held[k] }
      held_matches[k] = if has_lane(claiming, k) { held_matches[k] +% 1 } else { held_matches[k] }
    }

    confirmed = masks.bitmask_x32(k => run[k] == settings.steps_to_confirm[k])
    unmatched &= ~(peaking & confirmed)
    for k in 0..lane_count {
      counted[k] = if has_lane(confirmed, k) { counted[k] +% held[k] } else { counted[k] }
      matched[k] = if has_lane(confirmed, k) { matched[k] +% held_matches[k] } else { matched[k] }
      held[k] = if has_lane(confirmed, k) { 0 } else { held[k] }
      held_matches[k] = if has_lane(confirmed, k) { 0 } else { held_matches[k] }
    }
  }

  self = Rhythms {
    since_peak,
    last_gap,
    run,
    held,
    held_matches,
    position,
    owner,
    unmatched,
    unclaimed,
  }

  (counted, matched)
}

inline fn all_lanes_if(condition: Bool) -> Mask { 0 -% Mask(Int(condition)) }
