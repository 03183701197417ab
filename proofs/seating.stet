// What's true of a Crew as it's made, and wherever it is in a recording.
part of seating

// The settings of a crew's rhythms, lane by lane.
pub spec fn Crew.lanes(self) -> [Settings] { @rhythms.flat_map(row => row.lanes) }

pub spec fn lanes_of(team: [Crew]) -> [Settings] { team.flat_map(crew => crew.lanes()) }

spec fn seated_in(team: [Crew]) -> [Size] { team.flat_map(crew => crew.members) }

// Whether each lane has its member's settings.
spec fn are_seated(members: [Size], lanes: [Settings], candidates: [Settings]) -> Bool {
  members.size == lanes.size and every seat, member in members {
    member < candidates.size and lanes[seat] == candidates[member]
  }
}

// Whether the crews are ready to start, and every candidate has a lane in one.
pub spec fn are_crews_for(crews: [Crew], candidates: [Settings]) -> Bool {
  (every crew in crews {
    crew.is_ready() and are_seated(crew.members, crew.lanes(), candidates)
  })
    and every member in 0..candidates.size {
      any crew in crews { crew.members.has(member) }
    }
}

// Whether every lane has its member's settings, and every candidate is a member of some team.
spec fn are_teams_for(teams: [[Crew]], candidates: [Settings]) -> Bool {
  (every team in teams {
    every crew in team { are_seated(crew.members, crew.lanes(), candidates) }
  })
    and every member in 0..candidates.size {
      any team in teams { seated_in(team).has(member) }
    }
}

spec fn Seat.is_for(self, settings: Settings, teams: [[Crew]]) -> Bool {
  @team < teams.size and lanes_of(teams[@team]).get(@lane) == settings
}

spec fn share_a_finder(listeners: [Size], candidates: [Settings]) -> Bool {
  every member in listeners {
    member < candidates.size
      and listeners[0] < candidates.size
      and share_peaks(candidates[member], candidates[listeners[0]])
  }
}

spec fn is_in(member: Int, stack: [Listeners]) -> Bool {
  any listeners in stack { listeners.has(member) }
}

spec fn is_stacked(listeners: [Size], stacks: [Stack]) -> Bool {
  any stack in stacks { stack.has(listeners) }
}

spec fn are_shared_out(all: [Stack], these: [Stack], those: [Stack]) -> Bool {
  every listeners: List<Size> {
    is_stacked(listeners, all) == (is_stacked(listeners, these) or is_stacked(listeners, those))
  }
}

spec fn are_deepest_first(stacks: [Stack]) -> Bool {
  every later in 0..stacks.size {
    every earlier in 0..later { stacks[earlier].size >= stacks[later].size }
  }
}

spec fn listens_to(settings: Settings, finder: u16, lanes: [Settings]) -> Bool {
  finder < min(lanes.size, lane_count) and share_peaks(settings, lanes[finder])
}

// Whether these rhythms are new, and each listens to a finder in this row that has its peaks.
spec fn is_wired(row: Rhythms, lanes: [Settings]) -> Bool {
  row.lanes.size <= lane_count
    and (every k, settings in row.lanes { listens_to(settings, row.finders[k], lanes) })
    and every place: Place {
      if place.start == 0 and place.marks_behind == 0 { row.are_at(place) }
    }
}

pub spec fn probe_of(row: Rhythms, k: Int, place: Place) -> Probe {
  require 0 <= k < min(row.lanes.size, lane_count)

  Probe {
    lane: Int(row.finders[k] % lane_count),
    track: place.track(row.lanes[k]),
    at: max(place.start, 0),
  }
}

// Whether the finder that each of these rhythms listens to is in step with its detector.
pub spec fn are_served(row: Rhythms, finders: Finders, place: Place) -> Bool {
  row.row < finders.row_count() and row.lanes.size <= lane_count and every k in 0..row.lanes.size {
    place.start >= place.samples.size or finders.follows(row.row, probe_of(row, k, place))
  }
}

pub spec fn Crew.is_at(self, place: Place) -> Bool {
  opaque

  every row in @rhythms { row.are_at(place) and are_served(row, @finders, place) }
}

pub spec fn Crew.is_ready(self) -> Bool {
  @members.size == @lanes().size and every place: Place {
    if place.start == 0 and place.marks_behind == 0 { @is_at(place) }
  }
}
