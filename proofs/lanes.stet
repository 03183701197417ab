// What's true of a Crew as it reads a recording.
part of lanes

// The settings of a crew's rhythms, lane by lane.
spec fn Crew.lanes(self) -> [Settings] { @rhythms.flat_map(row => row.lanes) }

spec fn lanes_of(team: [Crew]) -> [Settings] { team.flat_map(crew => crew.lanes()) }

spec fn probe_of(row: Rhythms, k: Int, place: Place) -> Probe {
  require 0 <= k < min(row.lanes.size, lane_count)

  Probe {
    lane: Int(row.finders[k] % lane_count),
    track: place.track(row.lanes[k]),
    at: max(place.start, 0),
  }
}

// Whether the finder that each of these rhythms listens to is in step with its detector.
spec fn are_served(row: Rhythms, finders: Finders, place: Place) -> Bool {
  row.row < finders.row_count() and row.lanes.size <= lane_count and every k in 0..row.lanes.size {
    place.start >= place.samples.size or finders.follows(row.row, probe_of(row, k, place))
  }
}

spec fn Crew.is_at(self, place: Place) -> Bool {
  opaque

  every row in @rhythms { row.are_at(place) and are_served(row, @finders, place) }
}

spec fn Crew.is_ready(self) -> Bool {
  @members.size == @lanes().size and every place: Place {
    if place.start == 0 and place.marks_behind == 0 { @is_at(place) }
  }
}

// Whether `kept` is `found` with nothing after the first `size` samples.
spec fn is_cut_short(kept: [Words], found: [Words], row_count: Int, size: Int) -> Bool {
  kept.size == found.size and every row in 0..row_count {
    every at in 0..size.ceil_div(word_size) * word_size {
      every k in 0..lane_count {
        has_bit(cell(kept, row_count, at / word_size, row)[k], at % word_size)
          == (at < size and has_bit(cell(found, row_count, at / word_size, row)[k], at % word_size))
      }
    }
  }
}

proof fn lane_hears_peaks(
  row: Rhythms,
  k: Int,
  place: Place,
  size: Int,
  kept: [Words],
  found: [Words],
  row_count: Int,
) {
  require 0 <= k < row.lanes.size <= lane_count, row.row < row_count
  require place.start >= 0, 0 < size, size == min(block_size, place.samples.size - place.start)

  spec words = size.ceil_div(word_size)

  require found.size == words * row_count, is_cut_short(kept, found, row_count, size)
  require probe_of(row, k, place).is_found(found, row_count, row.row, words)

  spec heard = words_of(kept, row_count, row.row, row.finders[k])
  claim are_peaks(heard, row.lanes[k], place)

  probe = probe_of(row, k, place)
  prove heard.size == words
  prove every at in 0..block_size {
    probe.track.has_peak(place.start + at) == has_peak_at(heard, at)
  } by {
    unfold probe.after(at / word_size * word_size)
      .has_peaks(cell(found, row_count, at / word_size, row.row)[probe.lane])
  }

  prove every at in place.start..place.start + block_size {
    probe.track.has_peak(at) == has_peak_at(heard, at - place.start)
  } by {
    prove probe.track.has_peak(place.start + (at - place.start))
      == has_peak_at(heard, at - place.start)
  }
}
