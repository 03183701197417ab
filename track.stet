// What the plain detector has worked out before each sample, for claims to name. None of this is
// compiled. `Settings.find_steps` is proved to follow it, and so is the vector code.
part of detector

// One detector on one recording.
internal spec data Track { settings: Settings, samples: List<Sample> }

internal spec fn level_at(samples: [Sample], at: Int) -> Level {
  if 0 <= at < samples.size { samples[at].level() } else { resting_level }
}

// The peak finder once it has read this many samples.
internal spec fn Track.finder(self, at: Int) -> PeakFinder {
  opaque

  decreases at

  if at <= 0 { return PeakFinder {} }
  @finder(at - 1).after(@settings, level_at(@samples, at - 1))
}

internal spec fn PeakFinder.after(self, settings: Settings, level: Level) -> PeakFinder {
  var next = self
  _ = next.push(settings, level)
  next
}

// A peak is what disarms a finder.
internal spec fn Track.has_peak(self, at: Int) -> Bool {
  0 <= at < @samples.size and @finder(at).is_armed and not @finder(at + 1).is_armed
}

// The rhythm, in a form that only changes at a peak.
internal spec data Beat {
  last_peak: Int = -long_pause,
  last_gap: Int = 0,
  run: Int = 0,
  // The positions of the steps that have been counted, and of those that are being held back.
  steps: List<Int> = [],
  held: List<Int> = [],
}

internal spec fn Beat.is_kept_by(self, settings: Settings, at: Int) -> Bool {
  gap = min(at - @last_peak, long_pause)
  leeway = (@last_gap * settings.gap_tolerance + 128) >> 8
  settings.min_gap <= gap <= settings.max_gap
    and (@last_gap == 0 or (gap - @last_gap).abs() <= leeway)
}

internal spec fn Beat.after_peak(self, settings: Settings, at: Int) -> Beat {
  kept = if @is_kept_by(settings, at) {
    Beat { ..self, last_gap: at - @last_peak }
  } else {
    Beat { steps: @steps }
  }

  if kept.run + 1 < settings.steps_to_confirm {
    Beat { ..kept, last_peak: at, run: kept.run + 1, held: kept.held + [at] }
  } else {
    steps = @steps + kept.held + [at]
    Beat { ..kept, last_peak: at, run: settings.steps_to_confirm, steps, held: [] }
  }
}

// The rhythm once this many samples have been read.
internal spec fn Track.beat(self, at: Int) -> Beat {
  opaque

  decreases at
  claim -long_pause <= result.last_peak < max(at, 0), 0 <= result.last_gap < long_pause
  claim 0 <= result.run <= @settings.steps_to_confirm
  claim result.held.size == if result.run < @settings.steps_to_confirm { result.run } else { 0 }
  claim result.steps.size + result.held.size <= max(at, 0)
  claim are_inside(result.steps + result.held, min(at, @samples.size))

  if at <= 0 { return Beat {} }
  before = @beat(at - 1)
  if @has_peak(at - 1) { before.after_peak(@settings, at - 1) } else { before }
}

// The positions of the steps that the plain detector counts.
internal spec fn Settings.steps_in(self, samples: [Sample]) -> [Int] {
  claim are_inside(result, samples.size) and result.size <= samples.size

  Track { settings: self, samples }.beat(samples.size).steps
}

internal proof fn beat_waits_for_a_peak(track: Track, from: Int, to: Int) {
  require 0 <= from <= to, every at in from..to { not track.has_peak(at) }
  decreases to - from
  claim track.beat(to) == track.beat(from)

  if from < to { beat_waits_for_a_peak(track, from, to - 1) }
}
