// The plain step detector, which defines what a step is. It reads one sample at a time, and all of
// its state fits in 16-bit integers.
part track

import ./positions { are_inside }

// One reading of the accelerometer, in thousandths of gravity (milli-g).
pub data Sample { x: i16, y: i16, z: i16 }

// The filters work in quarters of a milli-g, so that rounding doesn't swallow a faint shuffle. That
// leaves 16 bits room for 8 g, and the detector takes any harder jolt as one of 8 g.
pub const levels_per_milli_g = 4
pub const max_milli_g = 8191
pub const max_level = max_milli_g * levels_per_milli_g
pub const resting_level = 1000 * levels_per_milli_g

// The time since the last peak stops growing here, which is longer than any Gap.
pub const long_pause = 32_767

pub type Level = Int where 0 <= it <= max_level
pub type MilliG = Int where 0 <= it <= max_milli_g

// A number of 256ths.
pub type Fraction = Int where 0 <= it <= 255

// The time from one peak to the next, in samples.
pub type Gap = Int where 1 <= it < long_pause

pub type RunLength = Int where 1 <= it <= 255

pub data Settings {
  // How far the smoothed signal moves toward each sample. Less is smoother.
  smoothing_weight: Fraction,
  // How far the estimate of gravity moves toward the smoothed signal at each sample.
  gravity_weight: Fraction,
  // How much of the height of recent peaks is forgotten at each sample.
  envelope_decay: Fraction,
  // A peak has to rise above this share of the height of recent peaks,
  threshold_share: Fraction,
  // and above this height.
  threshold_floor: MilliG,
  // A peak that comes sooner than this after the last one breaks the rhythm.
  min_gap: Gap,
  // So does one that comes later than this,
  max_gap: Gap,
  // or one whose gap differs from the gap before it by more than this share of that gap.
  gap_tolerance: Fraction,
  // Peaks are held back until this many have come in rhythm, and are then all counted.
  steps_to_confirm: RunLength,
}

// The strength of the acceleration, which doesn't depend on how the wrist is turned.
internal fn Sample.level(self) -> Level {
  (x, y, z) = (Int(@x), Int(@y), Int(@z))
  min((x * x + y * y + z * z).isqrt(), max_milli_g) * levels_per_milli_g
}

// Rounds to the nearest whole number, and halves upward.
fn share_of(amount: Int, share: Fraction) -> Int { (amount * share + 128) >> 8 }

fn moved_toward(from: Level, to: Level, weight: Fraction) -> Level {
  from + share_of(to - from, weight)
}

// Finds the jolts that might be steps. It starts as if the wrist had been at rest.
internal data PeakFinder {
  half_smoothed: Level = resting_level,
  smoothed: Level = resting_level,
  gravity: Level = resting_level,
  envelope: Level = 0,
  is_armed: Bool = true,
}

// Returns true where the signal first rises above the threshold. It then has to fall below gravity
// before it can make another peak.
fn PeakFinder.push(edit self, settings: Settings, level: Level) -> Bool {
  @half_smoothed = moved_toward(@half_smoothed, level, settings.smoothing_weight)
  @smoothed = moved_toward(@smoothed, @half_smoothed, settings.smoothing_weight)
  @gravity = moved_toward(@gravity, @smoothed, settings.gravity_weight)
  swing = @smoothed - @gravity
  @envelope = max(swing, @envelope - share_of(@envelope, settings.envelope_decay))

  floor = settings.threshold_floor * levels_per_milli_g
  is_peak = @is_armed and swing > max(floor, share_of(@envelope, settings.threshold_share))
  if is_peak { @is_armed = false }
  if swing < 0 { @is_armed = true }
  is_peak
}

type Pause = Int where 0 <= it <= long_pause

// The latest run of evenly spaced peaks.
type Rhythm {
  since_peak: Pause = long_pause,
  // This is 0 until the run has two peaks.
  last_gap: Pause = 0,
  // This stops growing once the run is confirmed.
  run: Int where 0 <= it <= 255 = 0,
}

// A peak that's too soon breaks the rhythm. If it were ignored instead, every second stroke of a
// toothbrush would pass for a step.
fn Rhythm.is_on_beat(self, settings: Settings) -> Bool {
  is_steady =
    @last_gap == 0 or (@since_peak - @last_gap).abs() <= share_of(@last_gap, settings.gap_tolerance)
  settings.min_gap <= @since_peak <= settings.max_gap and is_steady
}

// Returns the number of steps that a peak adds to the count.
fn Rhythm.add_peak(edit self, settings: Settings) -> Size {
  if @is_on_beat(settings) {
    @last_gap = @since_peak
  } else {
    @last_gap = 0
    @run = 0
  }

  @since_peak = 0
  if @run >= settings.steps_to_confirm { return 1 }
  @run += 1
  if @run == settings.steps_to_confirm { @run } else { 0 }
}

pub type Detector { settings: Settings, peaks: PeakFinder, rhythm: Rhythm }

// Whether it's this track's detector, and has read this many samples.
internal spec fn Detector.follows(self, track: Track, at: Int) -> Bool {
  beat = track.beat(at)
  @settings == track.settings
    and @peaks == track.finder(at)
    and min(@rhythm.since_peak + 1, long_pause) == min(at - beat.last_peak, long_pause)
    and (@rhythm.last_gap, @rhythm.run) == (beat.last_gap, beat.run)
}

pub fn Detector.new(settings: Settings) -> Detector {
  Detector { settings, peaks: PeakFinder {}, rhythm: Rhythm {} }
}

// Reads the next sample, and returns the number of steps to add to the count. The sample that
// confirms a rhythm adds all of the steps that were held back.
pub fn Detector.push(edit self, sample: Sample) -> Size {
  claim never panics
  claim never allocates
  claim result == 0 or result == 1 or result == @settings.steps_to_confirm
  claim every track: Track {
    every at, next in track.samples {
      if (old self).follows(track, at) and sample == next {
        @follows(track, at + 1)
          and result == track.beat(at + 1).steps.size - track.beat(at).steps.size
      }
    }
  } by {
    unfold track.finder(at + 1)
    unfold track.beat(at + 1)
  }

  @rhythm.since_peak = min(@rhythm.since_peak + 1, long_pause)
  if @peaks.push(@settings, sample.level()) { @rhythm.add_peak(@settings) } else { 0 }
}

// Returns the position of each step that a new Detector counts. A step that was held back is placed
// where it happened, and not where it was confirmed.
pub fn Settings.find_steps(self, samples: [Sample]) -> List<Size> {
  claim result == @steps_in(samples)

  spec track = Track { settings: self, samples }
  var detector = Detector.new(self), peaks = List<Size>(), steps = List<Size>()
  for at, sample in samples {
    spec beat = track.beat(at)

    invariant detector.follows(track, at)
    invariant steps == beat.steps
    invariant beat.held.size <= peaks.size and peaks[peaks.size - beat.held.size..] == beat.held

    added = detector.push(sample)
    if detector.rhythm.since_peak == 0 { peaks.push(at) }
    steps.extend(peaks[peaks.size - added..])
  }

  steps
}

// Follows the rhythm of peaks that were found some other way, and keeps the positions of the steps.
internal type StepList {
  rhythm: Rhythm = Rhythm {},
  last_peak: Int = -long_pause,
  // The steps that have been counted, and then those that are being held back.
  positions: List<Size> = [],
  counted: Size = 0,
}

// Whether it has what the plain detector has, once that has read this many samples.
internal spec fn StepList.follows(self, track: Track, at: Int) -> Bool {
  beat = track.beat(at)
  (@last_peak, @rhythm.last_gap, @rhythm.run) == (beat.last_peak, beat.last_gap, beat.run)
    and @positions == beat.steps + beat.held
    and @counted == beat.steps.size
}

// Makes room for a few more steps than are expected.
internal fn StepList.new(expected: Size) -> StepList {
  claim every track: Track { result.follows(track, 0) }

  var list = StepList {}
  list.positions.reserve_exact(expected + expected / 8)
  list
}

internal fn StepList.add_peak(edit self, settings: Settings, at: Size) {
  proved require -long_pause <= @last_peak <= at and @counted <= @positions.size
  claim never panics
  claim every track: Track {
    if track.settings == settings and (old self).follows(track, at) and track.has_peak(at) {
      @follows(track, at + 1)
    }
  }

  @rhythm.since_peak = min(at - @last_peak, long_pause)
  @last_peak = at
  @counted += @rhythm.add_peak(settings)
  if @rhythm.run == 1 and settings.steps_to_confirm > 1 { @positions.truncate(@counted) }
  @positions.push(at)
}

internal fn StepList.into_steps(take self) -> List<Size> {
  @positions.truncate(@counted)
  take @positions
}
