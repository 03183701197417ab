// Scores many candidates side by side, each in a 16-bit lane.
//
// A recording is read a block at a time. Rows of peak finders filter every sample, and rows of
// rhythms then visit only the peaks. Candidates that differ only in their rhythm rules have the
// same peaks, so they share a finder.
part proofs/lanes

import parallel
import ./block { Block, block_size, block_words }
import ./detector { Settings }
import ./matching
import ./owners { Marks, matches_are_right }
import ./peaks { Finders, Probe, Words, cell, lane_count, tier_size, word_size }
import ./plain
import ./recording { Recording, Span, samples_in }
import ./rhythms { Layers, Place, Rhythms, Score, are_peaks, has_peak_at, words_of }

// Returns each candidate's total score on the recordings. A new detector starts on each recording.
pub fn score(candidates: [Settings], recordings: [Recording], tolerance: Span) -> List<Score> {
  tested claim same as plain_score

  // The crews of a team share each block, and the teams leave enough jobs for every core.
  crews = crews_for(candidates)
  teams = crews.chunks((crews.size * recordings.size / 16).clamp(1, 8)).list()
  by_team = parallel.map(teams, team => score_team(team, recordings, tolerance))
  var scores = List.filled(candidates.size, Score {})
  for index, team in teams {
    for seat, member in team.flat_map(crew => crew.members) {
      scores[member] = by_team[index][seat]
    }
  }

  scores
}

// Whether each score is what the plain detector gets with those settings.
pub spec fn are_plain(
  scores: [Score],
  candidates: [Settings],
  recordings: [Recording],
  tolerance: Span,
) -> Bool {
  scores.size == candidates.size and every i, settings in candidates {
    scores[i].counted == plain.counted(settings, recordings)
      and scores[i].matched == plain.matched(settings, recordings, tolerance)
  }
}

fn plain_score(candidates: [Settings], recordings: [Recording], tolerance: Span) -> List<Score> {
  candidates.map(settings => {
    var total = Score {}
    for recording in recordings {
      steps = settings.find_steps(recording.samples)
      reach = samples_in(tolerance, recording.sample_rate)
      mistakes = matching.plain_mistakes(recording.marks, steps, reach)
      total.counted += steps.size
      total.matched += recording.marks.size - mistakes.missed.size
    }

    total
  })
}

// The candidates that share a peak finder, by their indexes.
type Listeners = [Size]

// The finders that share a lane of a Crew, and so their smoothing.
type Stack = [Listeners]

// Some rows of finders, and the rhythms that listen to them. The members are the candidates in the
// rhythms' lanes, in order.
type Crew { finders: Finders, rhythms: List<Rhythms>, members: List<Size> }

// A crew with more candidates than this would leave other cores with nothing to do.
const crew_size = 2048

fn crews_for(candidates: [Settings]) -> List<Crew> {
  var order = List.filled_by(candidates.size, index => Size(index))
  order.sort_by_int(index => finder_key(candidates[index]))
  finders = order.chunks_by(index => finder_key(candidates[index])).list()

  stacks =
    stacks_of(finders.chunks_by(listeners => candidates[listeners[0]].smoothing_weight).list())
  var crews = List<Crew>(), start: Size = 0, size = 0
  for index, stack in stacks {
    size += stack.sum(listeners => listeners.size)
    if index + 1 - start == lane_count or size >= crew_size or index + 1 == stacks.size {
      crews.push(Crew.new(candidates, stacks[start..index + 1]))
      (start, size) = (index + 1, 0)
    }
  }

  crews
}

// Cuts up the finders of each smoothing, and returns the stacks with the deepest first.
fn stacks_of(take by_smoothing: List<Stack>) -> List<Stack> {
  // Deep stacks share the most, but only pay where there are enough to fill the rows.
  var stacks = List<Stack>()
  for depth in [4 * tier_size, 3 * tier_size, 2 * tier_size] {
    var wanted = by_smoothing.sum(rest => rest.size / depth).round_down(lane_count)
    for edit rest in by_smoothing {
      while wanted > 0 and rest.size >= depth {
        stacks.push(rest[..depth])
        rest = rest[depth..]
        wanted -= 1
      }
    }
  }

  depth = by_smoothing.sum(rest => rest.size).ceil_div(lane_count).clamp(1, tier_size)
  for rest in by_smoothing {
    for stack in rest.chunks(depth) { stacks.push(stack) }
  }

  stacks.sorted_by(stack => -stack.size)
}

// Two candidates have the same key if they have the same peaks. Keys are in order of smoothing.
fn finder_key(settings: Settings) -> Int {
  filters =
    (settings.smoothing_weight * 256 + settings.gravity_weight) * 256 + settings.envelope_decay
  (filters * 256 + settings.threshold_share) * 8192 + settings.threshold_floor
}

// The stacks come deepest first.
fn Crew.new(candidates: [Settings], stacks: [Stack]) -> Crew {
  var rows = List<List<Settings>>(), all = List<Rhythms>(), members = List<Size>()
  for row in 0..stacks[0].size {
    var lanes = List<Settings>(), listening = List<(Settings, u16)>()
    for lane, stack in stacks {
      listeners = stack.get(row) else break
      lanes.push(candidates[listeners[0]])
      members.extend(listeners)
      for member in listeners { listening.push((candidates[member], u16(lane))) }
    }

    rows.push(lanes)
    for part in listening.chunks(lane_count) { all.push(Rhythms.new(row, part)) }
  }

  Crew { finders: Finders.new(rows), rhythms: all, members }
}

// Returns the total scores of the crews' members, in their order.
fn score_team(team: [Crew], recordings: [Recording], tolerance: Span) -> List<Score> {
  proved require every crew in team { crew.is_ready() }
  claim are_plain(result, lanes_of(team), recordings, tolerance)

  size = max(recordings.size.ceil_div(16), 1)
  parts = parallel.filled_by(recordings.size.ceil_div(size), part => {
    play_all(team, recordings[part * size..min((part + 1) * size, recordings.size)], tolerance)
  })

  var totals = no_scores(team)
  for index, part in parts {
    invariant are_plain(
      totals,
      lanes_of(team),
      recordings[..min(index * size, recordings.size)],
      tolerance,
    )

    add_to(edit totals, part)
  }

  totals
}

fn play_all(team: [Crew], recordings: [Recording], tolerance: Span) -> List<Score> {
  proved require every crew in team { crew.is_ready() }
  claim are_plain(result, lanes_of(team), recordings, tolerance)

  var totals = no_scores(team)
  for index, recording in recordings {
    invariant are_plain(totals, lanes_of(team), recordings[..index], tolerance)

    add_to(edit totals, play(team, recording, tolerance))
  }

  totals
}

fn no_scores(team: [Crew]) -> List<Score> {
  proved require every crew in team { crew.is_ready() }
  claim result.size == lanes_of(team).size and every score in result { score == Score {} }

  prove every n in 0..team.size + 1 {
    lanes_of(team[..n]).size == team[..n].sum(crew => crew.members.size)
  }

  List.filled(team.sum(crew => crew.members.size), Score {})
}

fn add_to(edit totals: [Score], scores: [Score]) {
  claim every seat, more in scores {
    seat < totals.size
      and totals[seat].counted == (old totals)[seat].counted + more.counted
      and totals[seat].matched == (old totals)[seat].matched + more.matched
  }

  for seat, more in scores {
    totals[seat].counted += more.counted
    totals[seat].matched += more.matched
  }
}

fn play(team: [Crew], recording: Recording, tolerance: Span) -> List<Score> {
  proved require every crew in team { crew.is_ready() }
  claim are_plain(result, lanes_of(team), [recording], tolerance)

  reach = samples_in(tolerance, recording.sample_rate)
  var crews = copy team, block = Block.new(), layers = Layers.new(recording.samples.size)
  most_rows = team.map(crew => crew.finders.row_count()).max() else 0
  var scratch = List<Words>.filled(most_rows * block_words, [0; lane_count])
  spec marks = Marks { positions: recording.marks, reach }
  var place: ProofOnly<Place> =
    proof_only(Place { samples: recording.samples, marks, start: 0, marks_behind: 0 })
  while block.advance(recording, reach) {
    invariant place.samples == recording.samples and place.marks == marks and place.start >= 0
    invariant block.is_in(recording, reach)
      and block.end == min(place.start, recording.samples.size)
    invariant block.first_mark == place.marks_behind and crews.size == team.size
    invariant every i, crew in crews { crew.is_at(place) and crew.lanes() == team[i].lanes() }

    for index, edit crew in crews {
      invariant crews.size == team.size and every i, each in crews {
        each.is_at(if i < index { place.next(block.marks_passed) } else { place })
          and each.lanes() == team[i].lanes()
      }

      crew.read(block, edit scratch, edit layers, place)
    }

    place = proof_only(place.next(block.marks_passed))
  }

  var scores = List<Score>()
  for index, crew in crews {
    invariant are_plain(scores, lanes_of(team[..index]), [recording], tolerance)

    proof unfold crew.is_at(place)
    for done, row in crew.rhythms {
      invariant are_plain(
        scores,
        lanes_of(team[..index]) + crew.rhythms[..done].flat_map(each => each.lanes),
        [recording],
        tolerance,
      )

      more = row.scores(place)
      prove every k, settings in row.lanes {
        more[k].matched == plain.matched(settings, [recording], tolerance)
      } by {
        matches_are_right(marks, settings.steps_in(recording.samples))
      }

      prove are_plain(more, row.lanes, [recording], tolerance)
      scores.append(more)
    }
  }

  scores
}

fn Crew.read(
  edit self,
  block: Block,
  edit scratch: [Words],
  edit layers: Layers,
  place: ProofOnly<Place>,
) {
  proved require @is_at(place)
    and place.is_start_of(block)
    and block.size > 0
    and block.has_changes(place.samples)
  spec next = place.next(block.marks_passed)
  claim @is_at(next) by { unfold @is_at(next) }
  claim @lanes() == (old self).lanes()

  proof unfold @is_at(place)
  (words, rows) = (block.size.ceil_div(word_size), @finders.row_count())
  edit found = scratch[..words * rows]
  prove every probe: Probe {
    if probe.track.samples == place.samples and probe.at == place.start {
      probe.reads(block.changes[..words * word_size])
    }
  }

  @finders.find(block.changes[..words * word_size], edit found)
  prove every row in @rhythms {
    every k in 0..row.lanes.size {
      probe_of(row, k, place).is_found(found, rows, row.row, words)
        and @finders.follows(row.row, probe_of(row, k, place).after(words * word_size))
    }
  }

  spec uncut = found
  keep_first(edit found, rows, block.size)
  prove every row in @rhythms {
    row.can_hear(found, rows, place) and are_served(row, @finders, next)
  } by {
    prove every k, settings in row.lanes {
      are_peaks(words_of(found, rows, row.row, row.finders[k]), settings, place)
    } by {
      lane_hears_peaks(row, k, place, block.size, found, uncut, rows)
    }
  }

  for index, edit row in @rhythms {
    invariant @rhythms.size == (old self).rhythms.size and every i, each in @rhythms {
      was = (old self).rhythms[i]
      (each.lanes, each.row, each.finders) == (was.lanes, was.row, was.finders)
        and each.are_at(if i < index { next } else { place })
    }

    row.read(block, found, rows, edit layers, place)
  }

  prove every n in 0..@rhythms.size + 1 {
    @rhythms[..n].flat_map(row => row.lanes) == (old self).rhythms[..n].flat_map(row => row.lanes)
  }
}

// A recording may end partway through a word.
fn keep_first(edit found: [Words], row_count: Size, samples: Size) {
  proved require samples > 0 and found.size == samples.ceil_div(word_size) * row_count
  claim is_cut_short(found, old found, row_count, samples)

  if samples % word_size == 0 { return }
  mask = u16((1 << (samples % word_size)) - 1)
  last_word = found.size - row_count
  for at in last_word..found.size {
    invariant found.size == (old found).size and every i in 0..found.size {
      every k in 0..lane_count {
        found[i][k]
          == if last_word <= i < at { (old found)[i][k] & mask } else { (old found)[i][k] }
      }
    }

    for k in 0..lane_count { found[at][k] &= mask }
  }

  prove every bits: u16 {
    every bit in 0..word_size {
      has_bit(bits & mask, bit) == (bit < samples % word_size and has_bit(bits, bit))
    }
  }

  prove every row in 0..row_count {
    every word in 0..samples / word_size + 1 {
      every k in 0..lane_count {
        was = cell(old found, row_count, word, row)[k]
        cell(found, row_count, word, row)[k]
          == if word == samples / word_size { was & mask } else { was }
      }
    }
  } by {
    unfold cell(found, row_count, word, row)
    unfold cell(old found, row_count, word, row)
  }
}
