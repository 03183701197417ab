// Why a lane's 16-bit rhythm counts and matches the plain detector's steps.
part of rhythms

spec fn Rules.are_for(self, k: Lane, settings: Settings) -> Bool {
  @min_gap[k] == settings.min_gap
    and @max_gap[k] == settings.max_gap
    and @gap_tolerance[k] == settings.gap_tolerance * 128
    and @steps_to_confirm[k] == settings.steps_to_confirm
}

// Whether a lane agrees with the plain detector `at` samples into a block, if it had added up this
// many steps and matches before the block.
spec fn Pace.follows(
  self,
  settings: Settings,
  place: Place,
  at: Int,
  counted: Int,
  matched: Int,
) -> Bool {
  opaque

  beat = place.track(settings).beat(place.start + at)
  (all, marks) = (beat.steps + beat.held, place.marks)
  leeway = if beat.last_gap == 0 {
    long_pause
  } else {
    (beat.last_gap * settings.gap_tolerance + 128) >> 8
  }

  is_timed = @last_peak == max(beat.last_peak - place.start, -32_768)
    and @last_gap >= 0
    and (beat.last_gap == 0 or @last_gap == beat.last_gap)
    and @leeway == leeway
  is_counted = min(@run, settings.steps_to_confirm) == beat.run
    and counted + @counted + @run == all.size
    and matched + @matched + @run_matches == marks.matches(all)
    and @last_mark == max(marks.last_owner(all) - place.marks_behind, 0)
  can_drop_run = matched + @matched == marks.matches(beat.steps)
    and @sure_mark == max(marks.last_owner(beat.steps) - place.marks_behind, 0)
  is_small = 0 <= @run_matches <= @run and 0 <= @matched <= @counted and @counted + @run <= 255 + at
  is_timed and is_counted and is_small and (beat.run == settings.steps_to_confirm or can_drop_run)
}

// Between blocks, a confirmed run has been added up, apart from the steps that confirmed it.
spec fn Pace.is_settled(self, settings: Settings) -> Bool {
  @counted == 0
    and @matched == 0
    and @run <= settings.steps_to_confirm
    and (@run < settings.steps_to_confirm or @run_matches == 0)
}

proof fn one_more_step(marks: Marks, steps: [Int], at: Int) {
  claim marks.last_owner(steps + [at]) == max(marks.last_owner(steps), marks.owner(at))
  claim marks.matches(steps + [at])
    == marks.matches(steps) + if marks.owner(at) > marks.last_owner(steps) { 1 } else { 0 }
}

proof fn pace_waits(
  pace: Pace,
  settings: Settings,
  place: Place,
  from: Int,
  to: Int,
  counted: Int,
  matched: Int,
) {
  require pace.follows(settings, place, from, counted, matched), 0 <= from <= to, place.start >= 0
  require every at in place.start + from..place.start + to {
    not place.track(settings).has_peak(at)
  }

  claim pace.follows(settings, place, to, counted, matched)
}

proof fn pace_takes_peak(
  pace: Pace,
  rules: Rules,
  k: Lane,
  settings: Settings,
  place: Place,
  at: i16,
  owner: i16,
  counted: Int,
  matched: Int,
) {
  require pace.follows(settings, place, at, counted, matched), rules.are_for(k, settings)
  require 0 <= at < block_size,
    place.start >= 0,
    place.marks_behind >= 0,
    place.track(settings).has_peak(place.start + at)
  require is_owner(owner, place.marks.owner(place.start + at), place.marks_behind)

  spec next = pace.after(rules, k, true, at, owner)
  claim next.follows(settings, place, at + 1, counted, matched)
  claim pace.effect_of(rules, k, true, at, owner).leads(
    place.track(settings).beat(place.start + at),
    place.track(settings).beat(place.start + at + 1),
    place.start + at,
    place.marks,
  )

  (track, peak) = (place.track(settings), place.start + at)
  unfold pace.follows(settings, place, at, counted, matched)
  unfold track.beat(peak + 1)
  (before, after) = (track.beat(peak), track.beat(peak + 1))
  gap = min(peak - before.last_peak, long_pause)
  prove at.saturating_sub(pace.last_peak) == gap
  prove share_of(i16(gap), rules.gap_tolerance[k]) == (gap * settings.gap_tolerance + 128) >> 8
  prove pace.is_on_beat(rules, k, i16(gap)) == before.is_kept_by(settings, peak)
  one_more_step(place.marks, before.steps, peak)
  one_more_step(place.marks, before.steps + before.held, peak)
  if before.is_kept_by(settings, peak) {
    prove after.steps + after.held == before.steps + before.held + [peak]
  } else {
    prove after.steps + after.held == before.steps + [peak]
  }
}

proof fn pace_carries_over(
  pace: Pace,
  needed: i16,
  marks_passed: i16,
  settings: Settings,
  place: Place,
  counted: Int,
  matched: Int,
) {
  require pace.follows(settings, place, block_size, counted, matched)
  require needed == settings.steps_to_confirm, marks_passed >= 0

  spec carried = pace.carried_over(needed, marks_passed)
  claim carried.0.follows(
    settings,
    place.next(marks_passed),
    0,
    counted + carried.1,
    matched + carried.2,
  )
  claim carried.0.is_settled(settings)
}

proof fn pace_has_score(pace: Pace, settings: Settings, place: Place, counted: Int, matched: Int) {
  require pace.follows(settings, place, 0, counted, matched), pace.is_settled(settings)
  require place.start >= place.samples.size

  spec steps = settings.steps_in(place.samples)
  claim steps.size == counted + if pace.run == settings.steps_to_confirm { pace.run } else { 0 }
  claim place.marks.matches(steps) == matched

  detector.beat_waits_for_a_peak(place.track(settings), place.samples.size, place.start)
}

// Whether these words have the plain detector's peaks in the block, and nothing else.
pub spec fn are_peaks(words: [u16], settings: Settings, place: Place) -> Bool {
  words.size <= block_words and every at in place.start..place.start + block_size {
    place.track(settings).has_peak(at) == has_peak_at(words, at - place.start)
  }
}

// One layer moves a lane from where the earlier layers left it to where this one does.
proof fn layer_is_followed(
  pace: Pace,
  rules: Rules,
  k: Lane,
  settings: Settings,
  place: Place,
  block: Block,
  words: [u16],
  layers: [Words],
  starts: [u16],
  i: Int,
  owner: i16,
  counted: Int,
  matched: Int,
) {
  require visit_peaks(words, layers, starts, k),
    0 <= i < layers.size,
    are_peaks(words, settings, place)
  require rules.are_for(k, settings), place.is_start_of(block)

  spec (from, at) = (reached(layers, starts, k, i), Int(starts[i]) + layers[i][k].trailing_zeros())

  require at < block.owners.size, owner == block.owners[at]
  require pace.follows(settings, place, from, counted, matched)

  claim pace.after(rules, k, layers[i][k] != 0, i16(at), owner)
    .follows(settings, place, reached(layers, starts, k, i + 1), counted, matched)

  if layers[i][k] == 0 { return }

  pace_waits(pace, settings, place, from, at, counted, matched)
  pace_takes_peak(pace, rules, k, settings, place, i16(at), owner, counted, matched)
}

// The plain detector's rhythm, as each of a block's layers leaves a lane.
spec fn story_of(
  k: Lane,
  settings: Settings,
  place: Place,
  size: Size,
  layers: [Words],
  starts: [u16],
) -> Story {
  opaque

  require starts.size == layers.size
  claim (result.lane, result.scene, result.start, result.size)
    == (k, place.scene(), place.start, size)

  beats = range_list(0, layers.size + 1)
    .map(i => place.track(settings).beat(place.start + reached(layers, starts, k, i)))
  Story { lane: k, scene: place.scene(), start: place.start, size, beats }
}

proof fn story_is_whole(
  k: Lane,
  settings: Settings,
  place: Place,
  size: Size,
  words: [u16],
  layers: [Words],
  starts: [u16],
) {
  require visit_peaks(words, layers, starts, k), are_peaks(words, settings, place)
  require place.start >= 0, place.samples.size <= 1 << 56

  spec (story, track) = (story_of(k, settings, place, size, layers, starts), place.track(settings))
  claim story.is_small()
  claim story.beat(0) == track.beat(place.start)
  claim story.beat(layers.size) == track.beat(place.start + block_size)

  unfold story_of(k, settings, place, size, layers, starts)
  detector.beat_waits_for_a_peak(
    track,
    place.start + reached(layers, starts, k, layers.size),
    place.start + block_size,
  )
  prove every at: Int { track.beat(at).steps.size <= place.samples.size } by {
    if at > place.samples.size {
      detector.beat_waits_for_a_peak(track, place.samples.size, at)
    }
  }
}

// The bits that a layer leaves for a lane say what its peak did to the plain detector.
proof fn layer_has_its_effect(
  pace: Pace,
  rules: Rules,
  k: Lane,
  settings: Settings,
  place: Place,
  block: Block,
  words: [u16],
  layers: [Words],
  starts: [u16],
  i: Int,
  owner: i16,
  counted: Int,
  matched: Int,
  turn: Turn,
) {
  require visit_peaks(words, layers, starts, k),
    0 <= i < layers.size,
    are_peaks(words, settings, place)
  require rules.are_for(k, settings), place.is_start_of(block)

  spec (from, at) = (reached(layers, starts, k, i), Int(starts[i]) + layers[i][k].trailing_zeros())

  require at < block.owners.size, owner == block.owners[at]
  require pace.follows(settings, place, from, counted, matched)
  require turn.lane(k) == pace.effect_of(rules, k, layers[i][k] != 0, i16(at), owner)

  spec story = story_of(k, settings, place, block.size, layers, starts)
  claim story.has_layer(i, layers[i], starts[i], turn)

  track = place.track(settings)
  prove story.beat(i) == track.beat(place.start + from)
  prove story.beat(i + 1) == track.beat(place.start + reached(layers, starts, k, i + 1))
  if layers[i][k] == 0 { return }

  detector.beat_waits_for_a_peak(track, place.start + from, place.start + at)
  pace_waits(pace, settings, place, from, at, counted, matched)
  pace_takes_peak(pace, rules, k, settings, place, i16(at), owner, counted, matched)
}

// A peak disarms its finder, so the next sample can't be one.
proof fn peaks_are_sparse(words: [u16], settings: Settings, place: Place) {
  require are_peaks(words, settings, place)
  claim every word in words { is_sparse(word) }

  prove every index, word in words { is_sparse(word) } by {
    prove every bit in 0..word_size {
      has_bit(word, bit) == place.track(settings).has_peak(place.start + index * word_size + bit)
    }
  }
}
