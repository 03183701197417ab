// Seats candidates in crews of lanes.
//
// Rows of peak finders filter every sample, and rows of rhythms then visit only the peaks.
// Candidates that differ only in their rhythm rules have the same peaks, so they share a finder.
part proofs/seating

import ./detector { Settings }
import ./peaks { Finders, Probe, lane_count, share_peaks, tier_size }
import ./rhythms { Place, Rhythms }

// The candidates that share a peak finder, by their indexes.
type Listeners = [Size]

// The finders that share a lane of a Crew, and so their smoothing.
type Stack = [Listeners]

// Some rows of finders, and the rhythms that listen to them. The members are the candidates in the
// rhythms' lanes, in order.
pub data Crew { finders: Finders, rhythms: List<Rhythms>, members: List<Size> }

// A crew with more candidates than this would leave other cores with nothing to do.
const crew_size = 2048

pub fn crews_for(candidates: [Settings]) -> List<Crew> {
  claim are_crews_for(result, candidates)

  var order = List.filled_by(candidates.size, index => Size(index))
  prove every member in 0..candidates.size { order[member] == member }
  order.sort_by_int(index => finder_key(candidates[index]))
  prove every member in 0..candidates.size { order.has(member) }
  finders = order.chunks_by(index => finder_key(candidates[index])).list()
  prove every listeners in finders { share_a_finder(listeners, candidates) }
  prove every member in 0..candidates.size { is_in(member, finders) }

  stacks =
    stacks_of(finders.chunks_by(listeners => candidates[listeners[0]].smoothing_weight).list())
  prove every listeners: List<Size> { is_stacked(listeners, stacks) == finders.has(listeners) }
  var crews = List<Crew>(), start: Size = 0, size = 0
  for index, stack in stacks {
    invariant start <= index and (index < stacks.size or start == index)
    invariant every crew in crews {
      crew.is_ready() and are_seated(crew.members, crew.lanes(), candidates)
    }

    invariant every member in 0..candidates.size {
      if any earlier in stacks[..start] { is_in(member, earlier) } {
        any crew in crews { crew.members.has(member) }
      }
    }

    size += stack.sum(listeners => listeners.size)
    if index + 1 - start == lane_count or size >= crew_size or index + 1 == stacks.size {
      crews.push(Crew.new(candidates, stacks[start..index + 1]))
      (start, size) = (index + 1, 0)
    }
  }

  crews
}

// Cuts up the finders of each smoothing, and returns the stacks with the deepest first.
fn stacks_of(take by_smoothing: List<Stack>) -> List<Stack> {
  claim every listeners: List<Size> {
    is_stacked(listeners, result) == is_stacked(listeners, by_smoothing)
  }

  claim are_deepest_first(result)

  // Deep stacks share the most, but only pay where there are enough to fill the rows.
  spec given = by_smoothing
  var stacks = List<Stack>()
  for depth in [4 * tier_size, 3 * tier_size, 2 * tier_size] {
    invariant are_shared_out(given, stacks, by_smoothing)

    var wanted = by_smoothing.sum(rest => rest.size / depth).round_down(lane_count)
    for edit rest in by_smoothing {
      invariant are_shared_out(given, stacks, by_smoothing)

      while wanted > 0 and rest.size >= depth {
        invariant are_shared_out(given, stacks, by_smoothing)

        prove every listeners: List<Size> {
          rest.has(listeners) == (rest[..depth].has(listeners) or rest[depth..].has(listeners))
        }

        stacks.push(rest[..depth])
        rest = rest[depth..]
        wanted -= 1
      }
    }
  }

  depth = by_smoothing.sum(rest => rest.size).ceil_div(lane_count).clamp(1, tier_size)
  for index, rest in by_smoothing {
    invariant are_shared_out(given, stacks, by_smoothing[index..])

    more = rest.chunks(depth).list()
    prove every listeners: List<Size> { is_stacked(listeners, more) == rest.has(listeners) }
    stacks.append(more)
  }

  stacks.sorted_by(stack => -stack.size)
}

// Two candidates have the same key if they have the same peaks. Keys are in order of smoothing.
fn finder_key(settings: Settings) -> Int {
  filters =
    (settings.smoothing_weight * 256 + settings.gravity_weight) * 256 + settings.envelope_decay
  (filters * 256 + settings.threshold_share) * 8192 + settings.threshold_floor
}

// The stacks come deepest first.
fn Crew.new(candidates: [Settings], stacks: [Stack]) -> Crew {
  proved require are_deepest_first(stacks)
  proved require every stack in stacks {
    every listeners in stack { share_a_finder(listeners, candidates) }
  }

  claim result.is_ready() and are_seated(result.members, result.lanes(), candidates)
  claim every stack in stacks {
    every listeners in stack {
      every member in listeners { result.members.has(member) }
    }
  }

  var rows = List<List<Settings>>(), all = List<Rhythms>(), members = List<Size>()
  for row in 0..stacks[0].size {
    invariant rows.size == row and are_seated(members, all.flat_map(each => each.lanes), candidates)
    invariant every each in all { each.row < row and is_wired(each, rows[each.row]) }
    invariant every stack in stacks {
      every depth in 0..min(row, stack.size) {
        every member in stack[depth] { members.has(member) }
      }
    }

    (lanes, seated, listening) = row_across(candidates, stacks, row)
    all.append(rhythms_for(row, listening, proof_only(lanes)))
    members.append(seated)
    rows.push(lanes)
  }

  crew = Crew { finders: Finders.new(rows), rhythms: all, members }
  prove every place: Place {
    if place.start == 0 and place.marks_behind == 0 { crew.is_at(place) }
  } by {
    unfold crew.is_at(place)
  }

  crew
}

// Returns the finders at this depth of the stacks, the candidates that listen to them, and each of
// those candidates' settings and lane.
fn row_across(
  candidates: [Settings],
  stacks: [Stack],
  row: Size,
) -> (List<Settings>, List<Size>, List<(Settings, u16)>) {
  require stacks.size <= lane_count
  proved require are_deepest_first(stacks)
  proved require every stack in stacks {
    every listeners in stack { share_a_finder(listeners, candidates) }
  }

  claim are_seated(result.1, result.2.map(listener => listener.0), candidates)
  claim every listener in result.2 { listens_to(listener.0, listener.1, result.0) }
  claim every stack in stacks {
    row >= stack.size or every member in stack[row] { result.1.has(member) }
  }

  var lanes = List<Settings>(), members = List<Size>(), listening = List<(Settings, u16)>()
  for lane, stack in stacks {
    listeners = stack.get(row) else break
    lanes.push(candidates[listeners[0]])
    members.extend(listeners)
    listening.append(listeners.map(member => (candidates[member], u16(lane))))
  }

  (lanes, members, listening)
}

fn rhythms_for(
  row: Size,
  listening: [(Settings, u16)],
  lanes: ProofOnly<List<Settings>>,
) -> List<Rhythms> {
  proved require every listener in listening { listens_to(listener.0, listener.1, lanes) }
  claim result.flat_map(each => each.lanes) == listening.map(listener => listener.0)
  claim every each in result { each.row == row and is_wired(each, lanes) }

  var all = List<Rhythms>()
  for start in 0..listening.size by lane_count {
    all.push(Rhythms.new(row, listening[start..].first_items(lane_count)))
  }

  all
}

// Where a candidate runs: its team, and its place among all of that team's lanes.
pub data Seat { team: Size, lane: Size }

// Returns each candidate's seat, by which the teams' scores are put back in the candidates' order.
internal fn seats_in(
  teams: [[Crew]],
  count: Size,
  candidates: ProofOnly<List<Settings>>,
) -> List<Seat> {
  proved require count == candidates.size and are_teams_for(teams, candidates)
  claim result.size == count
    and every member, seat in result { seat.is_for(candidates[member], teams) }

  var seats = List.filled(count, Seat { team: 0, lane: 0 })
  for index, team in teams {
    invariant seats.size == count and every member in 0..count {
      if any earlier in teams[..index] { seated_in(earlier).has(member) } {
        seats[member].is_for(candidates[member], teams)
      }
    }

    members = team.flat_map(crew => crew.members)
    prove every n in 0..team.size + 1 {
      are_seated(seated_in(team[..n]), lanes_of(team[..n]), candidates)
    }

    prove are_seated(members, lanes_of(team), candidates)
    for lane, member in members {
      invariant seats.size == count and every other in 0..count {
        if members[..lane].has(other)
            or any earlier in teams[..index] { seated_in(earlier).has(other) } {
          seats[other].is_for(candidates[other], teams)
        }
      }

      seats[member] = Seat { team: index, lane }
    }
  }

  seats
}
