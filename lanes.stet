// Scores many candidates side by side, each in a 16-bit lane.
//
// A recording is read a block at a time. Rows of peak finders filter every sample, and rows of
// rhythms then visit only the peaks. Candidates that differ only in their rhythm rules have the
// same peaks, so they share a finder.
import parallel
import ./block { Block, block_words }
import ./detector { Settings }
import ./matching
import ./owners { Marks }
import ./peaks { Finders, Words, lane_count, tier_size, word_size }
import ./recording { Recording, Span, samples_in }
import ./rhythms { Layers, Place, Rhythms, Score }

// Returns each candidate's total score on the recordings. A new detector starts on each recording.
pub fn score(candidates: [Settings], recordings: [Recording], tolerance: Span) -> List<Score> {
  tested claim same as plain_score

  // The crews of a team share each block, and the teams leave enough jobs for every core.
  crews = crews_for(candidates)
  teams = crews.chunks((crews.size * recordings.size / 16).clamp(1, 8)).list()
  by_team = parallel.map(teams, team => score_team(team, recordings, tolerance))
  var scores = List.filled(candidates.size, Score {})
  for index, team in teams {
    for seat, member in team.flat_map(crew => crew.members) {
      scores[member] = by_team[index][seat]
    }
  }

  scores
}

fn plain_score(candidates: [Settings], recordings: [Recording], tolerance: Span) -> List<Score> {
  candidates.map(settings => {
    var total = Score {}
    for recording in recordings {
      steps = settings.find_steps(recording.samples)
      reach = samples_in(tolerance, recording.sample_rate)
      mistakes = matching.plain_mistakes(recording.marks, steps, reach)
      total.counted += steps.size
      total.matched += recording.marks.size - mistakes.missed.size
    }

    total
  })
}

// The candidates that share a peak finder, by their indexes.
type Listeners = [Size]

// The finders that share a lane of a Crew, and so their smoothing.
type Stack = [Listeners]

// Some rows of finders, and the rhythms that listen to them. The members are the candidates in the
// rhythms' lanes, in order.
type Crew { finders: Finders, rhythms: List<Rhythms>, members: List<Size> }

// A crew with more candidates than this would leave other cores with nothing to do.
const crew_size = 2048

fn crews_for(candidates: [Settings]) -> List<Crew> {
  var order = List.filled_by(candidates.size, index => Size(index))
  order.sort_by_int(index => finder_key(candidates[index]))
  finders = order.chunks_by(index => finder_key(candidates[index])).list()

  stacks =
    stacks_of(finders.chunks_by(listeners => candidates[listeners[0]].smoothing_weight).list())
  var crews = List<Crew>(), start: Size = 0, size = 0
  for index, stack in stacks {
    size += stack.sum(listeners => listeners.size)
    if index + 1 - start == lane_count or size >= crew_size or index + 1 == stacks.size {
      crews.push(Crew.new(candidates, stacks[start..index + 1]))
      (start, size) = (index + 1, 0)
    }
  }

  crews
}

// Cuts up the finders of each smoothing, and returns the stacks with the deepest first.
fn stacks_of(take by_smoothing: List<Stack>) -> List<Stack> {
  // Deep stacks share the most, but only pay where there are enough to fill the rows.
  var stacks = List<Stack>()
  for depth in [4 * tier_size, 3 * tier_size, 2 * tier_size] {
    var wanted = by_smoothing.sum(rest => rest.size / depth).round_down(lane_count)
    for edit rest in by_smoothing {
      while wanted > 0 and rest.size >= depth {
        stacks.push(rest[..depth])
        rest = rest[depth..]
        wanted -= 1
      }
    }
  }

  depth = by_smoothing.sum(rest => rest.size).ceil_div(lane_count).clamp(1, tier_size)
  for rest in by_smoothing {
    for stack in rest.chunks(depth) { stacks.push(stack) }
  }

  stacks.sorted_by(stack => -stack.size)
}

// Two candidates have the same key if they have the same peaks. Keys are in order of smoothing.
fn finder_key(settings: Settings) -> Int {
  filters =
    (settings.smoothing_weight * 256 + settings.gravity_weight) * 256 + settings.envelope_decay
  (filters * 256 + settings.threshold_share) * 8192 + settings.threshold_floor
}

// The stacks come deepest first.
fn Crew.new(candidates: [Settings], stacks: [Stack]) -> Crew {
  var rows = List<List<Settings>>(), all = List<Rhythms>(), members = List<Size>()
  for row in 0..stacks[0].size {
    var lanes = List<Settings>(), listening = List<(Settings, u16)>()
    for lane, stack in stacks {
      listeners = stack.get(row) else break
      lanes.push(candidates[listeners[0]])
      members.extend(listeners)
      for member in listeners { listening.push((candidates[member], u16(lane))) }
    }

    rows.push(lanes)
    for part in listening.chunks(lane_count) { all.push(Rhythms.new(row, part)) }
  }

  Crew { finders: Finders.new(rows), rhythms: all, members }
}

// Returns the total scores of the crews' members, in their order.
fn score_team(team: [Crew], recordings: [Recording], tolerance: Span) -> List<Score> {
  parallel.fold(
    recordings.size,
    recordings.size.clamp(1, 16),
    List.filled(team.sum(crew => crew.members.size), Score {}),
    (edit totals, index) => {
      add_to(edit totals, play(team, recordings[index], tolerance))
    },
    (edit totals, take part) => { add_to(edit totals, part) },
  )
}

fn add_to(edit totals: [Score], scores: [Score]) {
  for seat, more in scores {
    totals[seat].counted += more.counted
    totals[seat].matched += more.matched
  }
}

fn play(team: [Crew], recording: Recording, tolerance: Span) -> List<Score> {
  reach = samples_in(tolerance, recording.sample_rate)
  var crews = copy team, block = Block.new(), layers = Layers.new(recording.samples.size)
  most_rows = team.map(crew => crew.finders.row_count()).max() else 0
  var scratch = List<Words>.filled(most_rows * block_words, [0; lane_count])
  var place: ProofOnly<Place> = proof_only(
    Place {
      samples: recording.samples,
      marks: Marks { positions: recording.marks, reach },
      start: 0,
      marks_behind: 0,
    }
  )
  while block.advance(recording, reach) {
    words = block.size.ceil_div(word_size)
    for edit crew in crews {
      rows = crew.finders.row_count()
      edit found = scratch[..words * rows]
      crew.finders.find(block.changes[..words * word_size], edit found)
      if block.size % word_size > 0 {
        keep_first(edit found[found.size - rows..], block.size % word_size)
      }

      for edit row in crew.rhythms { row.read(block, found, rows, edit layers, place) }
    }

    place = proof_only(place.next(block.marks_passed))
  }

  crews.flat_map(crew => crew.rhythms.flat_map(row => row.scores(place)))
}

// A recording may end partway through a word.
fn keep_first(edit found: [Words], samples: Int) {
  mask = u16((1 << samples) - 1)
  for edit row in found {
    for edit word in row { word &= mask }
  }
}
