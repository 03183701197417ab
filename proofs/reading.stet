// Why each lane hears its own peaks, and blames its invented steps on the right activity.
part of reading

// Whether `kept` is `found` with nothing after the first `size` samples.
spec fn is_cut_short(kept: [Words], found: [Words], row_count: Int, size: Int) -> Bool {
  kept.size == found.size and every row in 0..row_count {
    every at in 0..size.ceil_div(word_size) * word_size {
      every k in 0..lane_count {
        has_bit(cell(kept, row_count, at / word_size, row)[k], at % word_size)
          == (at < size and has_bit(cell(found, row_count, at / word_size, row)[k], at % word_size))
      }
    }
  }
}

proof fn lane_hears_peaks(
  row: Rhythms,
  k: Int,
  place: Place,
  size: Int,
  kept: [Words],
  found: [Words],
  row_count: Int,
) {
  require 0 <= k < row.lanes.size <= lane_count, row.row < row_count
  require place.start >= 0, 0 < size, size == min(block_size, place.samples.size - place.start)

  spec words = size.ceil_div(word_size)

  require found.size == words * row_count, is_cut_short(kept, found, row_count, size)
  require probe_of(row, k, place).is_found(found, row_count, row.row, words)

  spec heard = words_of(kept, row_count, row.row, row.finders[k])
  claim are_peaks(heard, row.lanes[k], place)

  probe = probe_of(row, k, place)
  prove every at in 0..block_size {
    probe.track.has_peak(place.start + at) == has_peak_at(heard, at)
  } by {
    unfold probe.after(at / word_size * word_size)
      .has_peaks(cell(found, row_count, at / word_size, row.row)[probe.lane])
  }
}

spec fn are_counts_of(counts: [Int], lanes: [Settings], label: Int, place: Place) -> Bool {
  counts.size == lanes.size and every seat, settings in lanes {
    counts[seat] == place.scene().count(label, settings.steps_in(place.samples))
  }
}

proof fn label_has_its_activity(scene: Scene, index: Int, settings: Settings, tolerance: Span) {
  spec (recording, watched) = (scene.labels.recording, scene.labels.watched)

  require can_watch(watched), 0 <= index < watched.size
  require scene.marks.positions == recording.marks,
    scene.marks.reach == whole_samples(tolerance, recording.sample_rate)

  spec steps = settings.steps_in(recording.samples)
  claim scene.count(index + 1, steps)
    == plain.invented_under(watched[index], settings, recording, tolerance)

  losers_are_invented(scene.marks, steps)
  prove every at in scene.marks.losers(steps) {
    (scene.labels.of(at) == index + 1) == (activity_at(recording, at) == watched[index])
  } by {
    unfold scene.labels.of(at)
  }
}
