// What's true of a Crew as it's made, and as it reads a recording.
part of lanes

// The settings of a crew's rhythms, lane by lane.
spec fn Crew.lanes(self) -> [Settings] { @rhythms.flat_map(row => row.lanes) }

spec fn lanes_of(team: [Crew]) -> [Settings] { team.flat_map(crew => crew.lanes()) }

spec fn seated_in(team: [Crew]) -> [Size] { team.flat_map(crew => crew.members) }

// Whether each lane has its member's settings.
spec fn are_seated(members: [Size], lanes: [Settings], candidates: [Settings]) -> Bool {
  members.size == lanes.size and every seat, member in members {
    member < candidates.size and lanes[seat] == candidates[member]
  }
}

// Whether the crews are ready to start, and every candidate has a lane in one.
spec fn are_crews_for(crews: [Crew], candidates: [Settings]) -> Bool {
  (every crew in crews {
    crew.is_ready() and are_seated(crew.members, crew.lanes(), candidates)
  })
    and every member in 0..candidates.size {
      any crew in crews { crew.members.has(member) }
    }
}

// Whether every lane has its member's settings, and every candidate is a member of some team.
spec fn are_teams_for(teams: [[Crew]], candidates: [Settings]) -> Bool {
  (every team in teams {
    every crew in team { are_seated(crew.members, crew.lanes(), candidates) }
  })
    and every member in 0..candidates.size {
      any team in teams { seated_in(team).has(member) }
    }
}

spec fn Seat.is_for(self, settings: Settings, teams: [[Crew]]) -> Bool {
  @team < teams.size and lanes_of(teams[@team]).get(@lane) == settings
}

spec fn share_a_finder(listeners: [Size], candidates: [Settings]) -> Bool {
  every member in listeners {
    member < candidates.size
      and listeners[0] < candidates.size
      and share_peaks(candidates[member], candidates[listeners[0]])
  }
}

spec fn is_in(member: Int, stack: [Listeners]) -> Bool {
  any listeners in stack { listeners.has(member) }
}

spec fn is_stacked(listeners: [Size], stacks: [Stack]) -> Bool {
  any stack in stacks { stack.has(listeners) }
}

spec fn are_shared_out(all: [Stack], these: [Stack], those: [Stack]) -> Bool {
  every listeners: List<Size> {
    is_stacked(listeners, all) == (is_stacked(listeners, these) or is_stacked(listeners, those))
  }
}

spec fn are_deepest_first(stacks: [Stack]) -> Bool {
  every later in 0..stacks.size {
    every earlier in 0..later { stacks[earlier].size >= stacks[later].size }
  }
}

spec fn listens_to(settings: Settings, finder: u16, lanes: [Settings]) -> Bool {
  finder < min(lanes.size, lane_count) and share_peaks(settings, lanes[finder])
}

// Whether these rhythms are new, and each listens to a finder in this row that has its peaks.
spec fn is_wired(row: Rhythms, lanes: [Settings]) -> Bool {
  row.lanes.size <= lane_count
    and (every k, settings in row.lanes { listens_to(settings, row.finders[k], lanes) })
    and every place: Place {
      if place.start == 0 and place.marks_behind == 0 { row.are_at(place) }
    }
}

spec fn probe_of(row: Rhythms, k: Int, place: Place) -> Probe {
  require 0 <= k < min(row.lanes.size, lane_count)

  Probe {
    lane: Int(row.finders[k] % lane_count),
    track: place.track(row.lanes[k]),
    at: max(place.start, 0),
  }
}

// Whether the finder that each of these rhythms listens to is in step with its detector.
spec fn are_served(row: Rhythms, finders: Finders, place: Place) -> Bool {
  row.row < finders.row_count() and row.lanes.size <= lane_count and every k in 0..row.lanes.size {
    place.start >= place.samples.size or finders.follows(row.row, probe_of(row, k, place))
  }
}

spec fn Crew.is_at(self, place: Place) -> Bool {
  opaque

  every row in @rhythms { row.are_at(place) and are_served(row, @finders, place) }
}

spec fn Crew.is_ready(self) -> Bool {
  @members.size == @lanes().size and every place: Place {
    if place.start == 0 and place.marks_behind == 0 { @is_at(place) }
  }
}

// Whether `kept` is `found` with nothing after the first `size` samples.
spec fn is_cut_short(kept: [Words], found: [Words], row_count: Int, size: Int) -> Bool {
  kept.size == found.size and every row in 0..row_count {
    every at in 0..size.ceil_div(word_size) * word_size {
      every k in 0..lane_count {
        has_bit(cell(kept, row_count, at / word_size, row)[k], at % word_size)
          == (at < size and has_bit(cell(found, row_count, at / word_size, row)[k], at % word_size))
      }
    }
  }
}

proof fn lane_hears_peaks(
  row: Rhythms,
  k: Int,
  place: Place,
  size: Int,
  kept: [Words],
  found: [Words],
  row_count: Int,
) {
  require 0 <= k < row.lanes.size <= lane_count, row.row < row_count
  require place.start >= 0, 0 < size, size == min(block_size, place.samples.size - place.start)

  spec words = size.ceil_div(word_size)

  require found.size == words * row_count, is_cut_short(kept, found, row_count, size)
  require probe_of(row, k, place).is_found(found, row_count, row.row, words)

  spec heard = words_of(kept, row_count, row.row, row.finders[k])
  claim are_peaks(heard, row.lanes[k], place)

  probe = probe_of(row, k, place)
  prove every at in 0..block_size {
    probe.track.has_peak(place.start + at) == has_peak_at(heard, at)
  } by {
    unfold probe.after(at / word_size * word_size)
      .has_peaks(cell(found, row_count, at / word_size, row.row)[probe.lane])
  }
}

spec fn can_watch(watched: [Text]) -> Bool {
  watched.size <= most_labels and watched.all_distinct(activity => activity)
}

spec fn are_counts_of(counts: [Int], lanes: [Settings], label: Int, place: Place) -> Bool {
  counts.size == lanes.size and every seat, settings in lanes {
    counts[seat] == place.scene().count(label, settings.steps_in(place.samples))
  }
}

proof fn label_has_its_activity(scene: Scene, index: Int, settings: Settings, tolerance: Span) {
  spec (recording, watched) = (scene.labels.recording, scene.labels.watched)

  require can_watch(watched), 0 <= index < watched.size
  require scene.marks.positions == recording.marks,
    scene.marks.reach == whole_samples(tolerance, recording.sample_rate)

  spec steps = settings.steps_in(recording.samples)
  claim scene.count(index + 1, steps)
    == plain.invented_under(watched[index], settings, recording, tolerance)

  losers_are_invented(scene.marks, steps)
  prove every at in scene.marks.losers(steps) {
    (scene.labels.of(at) == index + 1) == (activity_at(recording, at) == watched[index])
  } by {
    unfold scene.labels.of(at)
  }
}

spec fn are_sums(sums: [Int], these: [Int], those: [Int]) -> Bool {
  those.size <= these.size
    and sums.size == these.size
    and every i, more in those { sums[i] == these[i] + more }
}

spec fn Scores.is_sum_of(self, these: Scores, those: Scores) -> Bool {
  @totals.size == these.totals.size
    and (every seat, more in those.totals {
      seat < @totals.size
        and @totals[seat].counted == these.totals[seat].counted + more.counted
        and @totals[seat].matched == these.totals[seat].matched + more.matched
    })
    and @invented.size == these.invented.size
    and every index, counts in those.invented {
      index < @invented.size and are_sums(@invented[index], these.invented[index], counts)
    }
}

proof fn sum_is_right(
  these: Scores,
  those: Scores,
  sum: Scores,
  lanes: [Settings],
  earlier: [Recording],
  later: [Recording],
  tolerance: Span,
  watched: [Text],
) {
  require these.are_right(lanes, earlier, tolerance, watched),
    those.are_right(lanes, later, tolerance, watched)
  require sum.is_sum_of(these, those)
  claim sum.are_right(lanes, earlier + later, tolerance, watched)
}
