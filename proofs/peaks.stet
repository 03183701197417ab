// Why a lane's 16-bit arithmetic gives the plain detector's numbers.
part of peaks

// The rounding multiply gives the plain detector's share, or that share less the whole.
proof fn shares_agree(amount: Int, share: Fraction) {
  require -max_level <= amount <= max_level

  spec plain = (amount * share + 128) >> 8
  claim min(amount, 0) <= plain <= max(amount, 0)
  claim share_of(i16(amount), i16(share * 128)) == plain
  claim share_of(i16(amount), i16((share - 256) * 128)) == plain - amount
  claim share_of(i16(-amount), i16(-share * 128)) == plain
  claim if share > 0 {
    share_of(i16(-amount), i16((256 - share) * 128)) == plain - amount
  }

  // A filter that moves no more than halfway never catches up with a signal that's below it.
  claim if share <= 128 and amount < 0 { plain > amount }
}

proof fn smoother_keeps_up(before: Smoother, after: Smoother, change: i16, probe: Probe) {
  spec (k, track, at) = (probe.lane, probe.track, probe.at)
  spec stepped = before.step(k, change)

  require before.follows(probe), probe.is_level_change(change), after.lag_share == before.lag_share
  require after.first_lag[k] == stepped.0, after.second_lag[k] == stepped.1

  claim after.follows(probe.after(1)) and probe.is_smoothed_change(stepped.2)

  if at >= track.samples.size { return }
  unfold track.finder(at + 1)
  (plain, next) = (track.finder(at), track.finder(at + 1))
  shares_agree(level_at(track.samples, at) - plain.half_smoothed, track.settings.smoothing_weight)
  prove stepped.0 == next.half_smoothed - level_at(track.samples, at)
  prove stepped.1 == next.smoothed - next.half_smoothed
}

proof fn trigger_keeps_up(
  before: Trigger,
  after: Trigger,
  change: i16,
  takes_shortcuts: Bool,
  probe: Probe,
) {
  spec (k, track, at) = (probe.lane, probe.track, probe.at)

  require before.follows(probe), probe.is_smoothed_change(change)
  require has_shortcuts(track.settings) or not takes_shortcuts
  require after.has_settings_of(before)
  require after.history[k] == with_sign_of(before.history[k], before.armed[k])
  require (after.minus_swing[k], after.minus_envelope[k], after.armed[k])
    == before.step(k, change, takes_shortcuts)

  claim after.follows(probe.after(1))

  unfold before.follows(probe)
  unfold after.follows(probe.after(1))
  history_moves_on(before.history[k], before.armed[k], track, at)
  if at >= track.samples.size { return }
  unfold track.finder(at + 1)
  (settings, plain, next) = (track.settings, track.finder(at), track.finder(at + 1))
  shares_agree(next.smoothed - plain.gravity, settings.gravity_weight)
  prove after.minus_swing[k] == next.gravity - next.smoothed

  // The first shortcut multiplies by the share that's kept, which is one of these forms.
  shares_agree(plain.envelope, settings.envelope_decay)
  prove after.minus_envelope[k] == -next.envelope
  shares_agree(next.envelope, settings.threshold_share)
  distance = i16(next.smoothed - plain.gravity)
  threshold = max(before.floor[k], share_of(after.minus_envelope[k], before.minus_share[k]))
  below = if takes_shortcuts { distance } else { 0 -% after.minus_swing[k] }
  signs_combine(before.armed[k], threshold +% after.minus_swing[k], below)

  // The second shortcut: the distance has the swing's sign.
  prove (below < 0) == (next.smoothed < next.gravity)

  // The proof is slow without these: `above` only wraps where the signal is below gravity.
  swing = next.smoothed - next.gravity
  plain_share = (next.envelope * settings.threshold_share + 128) >> 8
  prove threshold == max(settings.threshold_floor * levels_per_milli_g, plain_share)
  prove next.is_armed == (swing < 0 or plain.is_armed and swing <= threshold)
  prove swing < 0 or threshold +% after.minus_swing[k] == threshold - swing
  prove (after.armed[k] < 0) == next.is_armed
}

proof fn signs_combine(armed: i16, above: i16, below: i16) {
  claim ((armed & ~above) | below < 0) == (armed < 0 and above >= 0 or below < 0)
}

proof fn history_moves_on(bits: u16, armed: i16, track: Track, at: Int) {
  require is_history(bits, track, at)
  require at > track.samples.size or (armed < 0) == track.finder(at).is_armed
  claim is_history(with_sign_of(bits, armed), track, at + 1)
}

proof fn history_gives_peaks(trigger: Trigger, probe: Probe) {
  spec (history, armed) = (trigger.history[probe.lane], trigger.armed[probe.lane])

  require trigger.follows(probe.after(word_size))

  claim probe.has_peaks(disarmings(history, armed))

  history_moves_on(history, armed, probe.track, probe.at + word_size)
}

// The rest of this file says how far a tier has got. In each, self is the Finders before it ran.

spec fn Probe.is_found_from(
  self,
  first_word: Int,
  found: [Words],
  row_count: Int,
  row: Int,
  words: Int,
) -> Bool {
  every word in first_word..first_word + words {
    @after((word - first_word) * word_size).has_peaks(cell(found, row_count, word, row)[@lane])
  }
}

// Whether only these rows have changed, and only from this word on.
spec fn is_same_outside(
  found: [Words],
  before: [Words],
  row_count: Int,
  first_word: Int,
  from: Int,
  to: Int,
) -> Bool {
  every word: Size {
    every row in 0..row_count {
      word >= first_word and from <= row < to
        or cell(found, row_count, word, row) == cell(before, row_count, word, row)
    }
  }
}

// Whether the source has the probe's smoothed signal.
spec fn Finders.feeds(self, probe: Probe, source: Source, changes: [i16]) -> Bool {
  if source is :kept {
    probe.is_smoothed_in(@kept, changes.size)
  } else {
    @smoother.follows(probe) and probe.reads(changes)
  }
}

spec fn Finders.can_run(self, probe: Probe, row: Int, source: Source, changes: [i16]) -> Bool {
  0 <= row < @triggers.size
    and @triggers[row].follows(probe)
    and (has_shortcuts(probe.track.settings) or not @takes_shortcuts)
    and @feeds(probe, source, changes)
}

spec fn Finders.is_smoothed_by(
  self,
  smoother: Smoother,
  kept: [Row],
  source: Source,
  changes: [i16],
  count: Int,
) -> Bool {
  if source is :kept { return smoother == @smoother and kept == @kept }
  count >= 0 and smoother.lag_share == @smoother.lag_share and every probe: Probe {
    if @feeds(probe, source, changes) {
      smoother.follows(probe.after(count))
        and (source is :smoother or probe.is_smoothed_in(kept, count))
    }
  }
}

spec fn Finders.is_followed_by(
  self,
  trigger: Trigger,
  row: Int,
  source: Source,
  changes: [i16],
  count: Int,
) -> Bool {
  count >= 0
    and 0 <= row < @triggers.size
    and trigger.has_settings_of(@triggers[row])
    and every probe: Probe {
      if @can_run(probe, row, source, changes) { trigger.follows(probe.after(count)) }
    }
}

spec fn Finders.has_written(
  self,
  found: [Words],
  first_word: Int,
  row: Int,
  source: Source,
  changes: [i16],
  words: Int,
) -> Bool {
  every probe: Probe {
    if @can_run(probe, row, source, changes) {
      probe.is_found_from(first_word, found, @triggers.size, row, words)
    }
  }
}
