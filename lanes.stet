// Scores many candidates side by side, each in a 16-bit lane.
part proofs/lanes

import parallel
import ./blame { Scene }
import ./block { Block, block_size, block_words }
import ./clues { Clues, Labels, most_labels }
import ./detector { Settings }
import ./matching
import ./owners { Marks, losers_are_invented, matches_are_right }
import ./peaks { Finders, Probe, Words, cell, lane_count, share_peaks, tier_size, word_size }
import ./plain
import ./recording { Recording, Span, activity_at, samples_in, whole_samples }
import ./seating { Crew, are_crews_for, are_served, crews_for, lanes_of, probe_of, seats_in }
import ./rhythms { Layers, Place, Rhythms, Score, are_peaks, has_peak_at, words_of }

// Returns each candidate's total score on the recordings. A new detector starts on each recording.
pub fn score(candidates: [Settings], recordings: [Recording], tolerance: Span) -> List<Score> {
  // `score_crews` proves the answer, and this also tests that there is one. Any other claim here
  // would be run beside it, and use up the tests' budget.
  tested claim same as plain_score

  all = List.filled_by(recordings.size, at => Size(at))
  prove picked(recordings, all) == recordings
  score_some(candidates, recordings, all, tolerance, []).totals
}

// Each candidate's score, and for each watched activity, each candidate's invented steps under it.
pub data Scores { totals: List<Score>, invented: List<List<Int>> }

pub spec fn Scores.are_right(
  self,
  candidates: [Settings],
  recordings: [Recording],
  tolerance: Span,
  watched: [Text],
) -> Bool {
  are_plain(@totals, candidates, recordings, tolerance)
    and @invented.size == watched.size
    and every index, activity in watched {
      @invented[index] == invented_by_each(activity, candidates, recordings, tolerance)
    }
}

pub spec fn invented_by_each(
  activity: Text,
  candidates: [Settings],
  recordings: [Recording],
  tolerance: Span,
) -> [Int] {
  candidates.map(
    settings => recordings.sum(
      recording => plain.invented_under(activity, settings, recording, tolerance)
    )
  )
}

pub spec fn can_pick(recordings: [Recording], picks: [Size]) -> Bool {
  every at in picks { at < recordings.size }
}

pub spec fn picked(recordings: [Recording], picks: [Size]) -> [Recording] {
  require can_pick(recordings, picks)

  picks.map(at => recordings[at])
}

// Scores the recordings at the picked indexes, which saves copying them. Also counts the steps that
// are invented under each of the watched activities.
internal fn score_some(
  candidates: [Settings],
  recordings: [Recording],
  picks: [Size],
  tolerance: Span,
  watched: [Text],
) -> Scores {
  proved require can_pick(recordings, picks) and watched.all_distinct(activity => activity)
  claim result.are_right(candidates, picked(recordings, picks), tolerance, watched)

  (crews, count) = (crews_for(candidates), candidates.size)
  var scores = score_crews(
    crews,
    count,
    recordings,
    picks,
    tolerance,
    watched.first_items(most_labels),
    proof_only(candidates),
  )

  // Any activities that a lane has no labels for take another pass.
  while scores.invented.size < watched.size {
    next = watched[scores.invented.size..].first_items(most_labels)
    scores.invented.append(
      score_crews(crews, count, recordings, picks, tolerance, next, proof_only(candidates)).invented
    )
  }

  scores
}

// Work is cut into about this many jobs, where it can be. That's a few for each of a typical
// machine's cores, so that none waits long for the last. It isn't more, since every job makes its
// own Scores, which then have to be added up. No answer depends on it.
const enough_jobs = 16

fn score_crews(
  crews: [Crew],
  count: Size,
  recordings: [Recording],
  picks: [Size],
  tolerance: Span,
  watched: [Text],
  candidates: ProofOnly<List<Settings>>,
) -> Scores {
  proved require count == candidates.size and are_crews_for(crews, candidates)
  proved require can_pick(recordings, picks) and can_watch(watched)
  spec chosen = picked(recordings, picks)
  claim result.are_right(candidates, chosen, tolerance, watched)

  // The crews of a team share each block, and the teams leave enough jobs for every core.
  most = largest_team(picks.sum(at => recordings[at].samples.size), picks.size, watched.size)
  teams = crews.chunks((crews.size * picks.size / enough_jobs).clamp(1, most)).list()
  prove every team in teams {
    every crew in team { crews.has(crew) }
  }

  prove every crew in crews {
    any team in teams { team.has(crew) }
  }

  by_team = parallel.map(teams, team => score_team(team, recordings, picks, tolerance, watched))
  prove every at, team in teams {
    by_team[at].are_right(lanes_of(team), chosen, tolerance, watched)
  }

  seats = seats_in(teams, count, candidates)
  Scores {
    totals: seats.map(seat => by_team[seat.team].totals[seat.lane]),
    invented: List.filled_by(watched.size, activity => {
      seats.map(seat => by_team[seat.team].invented[activity][seat.lane])
    }),
  }
}

// Each recording starts the lanes' counts afresh. On short clips that's most of the work, and only
// one crew's counts fit in the cache.
fn largest_team(samples: Size, recordings: Size, watched: Size) -> Size {
  if watched > 0 and samples / (4 * block_size) < recordings { 1 } else { 8 }
}

// Whether each score is what the plain detector gets with those settings.
pub spec fn are_plain(
  scores: [Score],
  candidates: [Settings],
  recordings: [Recording],
  tolerance: Span,
) -> Bool {
  scores.size == candidates.size
    and every i, settings in candidates { is_plain(scores[i], settings, recordings, tolerance) }
}

pub spec fn is_plain(
  score: Score,
  settings: Settings,
  recordings: [Recording],
  tolerance: Span,
) -> Bool {
  score.counted == plain.counted(settings, recordings)
    and score.matched == plain.matched(settings, recordings, tolerance)
}

fn plain_score(candidates: [Settings], recordings: [Recording], tolerance: Span) -> List<Score> {
  candidates.map(settings => {
    var total = Score {}
    for recording in recordings {
      steps = settings.find_steps(recording.samples)
      reach = samples_in(tolerance, recording.sample_rate)
      mistakes = matching.plain_mistakes(recording.marks, steps, reach)
      total.counted += steps.size
      total.matched += recording.marks.size - mistakes.missed.size
    }

    total
  })
}

// Returns the total scores of the crews' members, in their order.
fn score_team(
  team: [Crew],
  recordings: [Recording],
  picks: [Size],
  tolerance: Span,
  watched: [Text],
) -> Scores {
  proved require every crew in team { crew.is_ready() }
  proved require can_pick(recordings, picks) and can_watch(watched)
  spec chosen = picked(recordings, picks)
  claim result.are_right(lanes_of(team), chosen, tolerance, watched)

  size = max(picks.size.ceil_div(enough_jobs), 1)
  parts = parallel.filled_by(picks.size.ceil_div(size), part => {
    play_all(
      team,
      recordings,
      picks[part * size..min((part + 1) * size, picks.size)],
      tolerance,
      watched,
    )
  })

  var sum = no_scores(team, watched.size)
  for index, part in parts {
    spec done = min(index * size, picks.size)

    invariant sum.are_right(lanes_of(team), chosen[..done], tolerance, watched)

    spec end = min((index + 1) * size, picks.size)
    prove picked(recordings, picks[done..end]) == chosen[done..end]
    spec before = sum
    sum.add(part)
    proof sum_is_right(
      before,
      part,
      sum,
      lanes_of(team),
      chosen[..done],
      chosen[done..end],
      tolerance,
      watched,
    )
  }

  sum
}

fn play_all(
  team: [Crew],
  recordings: [Recording],
  picks: [Size],
  tolerance: Span,
  watched: [Text],
) -> Scores {
  proved require every crew in team { crew.is_ready() }
  proved require can_pick(recordings, picks) and can_watch(watched)
  spec chosen = picked(recordings, picks)
  claim result.are_right(lanes_of(team), chosen, tolerance, watched)

  var sum = no_scores(team, watched.size)
  for index, at in picks {
    invariant sum.are_right(lanes_of(team), chosen[..index], tolerance, watched)

    more = play(team, recordings[at], tolerance, watched)
    spec before = sum
    sum.add(more)
    proof sum_is_right(
      before,
      more,
      sum,
      lanes_of(team),
      chosen[..index],
      [recordings[at]],
      tolerance,
      watched,
    )
  }

  sum
}

fn no_scores(team: [Crew], watched: Size) -> Scores {
  proved require every crew in team { crew.is_ready() }
  claim result.totals.size == lanes_of(team).size
    and every score in result.totals { score == Score {} }
  claim result.invented.size == watched and every counts in result.invented {
    counts.size == lanes_of(team).size and every count in counts { count == 0 }
  }

  prove every n in 0..team.size + 1 {
    lanes_of(team[..n]).size == team[..n].sum(crew => crew.members.size)
  }

  size = team.sum(crew => crew.members.size)
  Scores {
    totals: List.filled(size, Score {}),
    invented: List.filled_by(watched, _ => List.filled(size, 0)),
  }
}

fn Scores.add(edit self, more: Scores) {
  claim @is_sum_of(old self, more)

  add_to(edit @totals, more.totals)
  for index, counts in more.invented { add_counts(edit @invented[index], counts) }
}

fn add_counts(edit totals: [Int], counts: [Int]) {
  claim are_sums(totals, old totals, counts)

  for seat, count in counts { totals[seat] += count }
}

fn add_to(edit totals: [Score], scores: [Score]) {
  claim every seat, more in scores {
    seat < totals.size
      and totals[seat].counted == (old totals)[seat].counted + more.counted
      and totals[seat].matched == (old totals)[seat].matched + more.matched
  }

  for seat, more in scores {
    totals[seat].counted += more.counted
    totals[seat].matched += more.matched
  }
}

fn play(team: [Crew], recording: Recording, tolerance: Span, watched: [Text]) -> Scores {
  proved require every crew in team { crew.is_ready() }
  proved require can_watch(watched)
  claim never panics
  claim result.are_right(lanes_of(team), [recording], tolerance, watched)

  reach = samples_in(tolerance, recording.sample_rate)
  var crews = copy team, block = Block.new(), layers = Layers.new(recording.samples.size)
  most_rows = team.map(crew => crew.finders.row_count()).max() else 0
  var scratch = List<Words>.filled(most_rows * block_words, [0; lane_count])
  var clues: Clues? = if watched.is_empty() { none } else { Clues.new(recording, watched) }
  spec marks = Marks { positions: recording.marks, reach }
  spec labels = Labels { recording, watched }
  var place: ProofOnly<Place> =
    proof_only(Place { samples: recording.samples, marks, labels, start: 0, marks_behind: 0 })
  while block.advance(recording, reach) {
    invariant place.samples == recording.samples and place.marks == marks and place.start >= 0
    invariant place.labels == labels
    invariant if clues is some(known) {
      known.are_for(labels) and watched.size > 0
    } else {
      watched.is_empty()
    }

    invariant block.is_in(recording, reach)
      and block.end == min(place.start, recording.samples.size)
    invariant block.first_mark == place.marks_behind and crews.size == team.size
    invariant every i, crew in crews { crew.is_at(place) and crew.lanes() == team[i].lanes() }

    if edit clues is some(known) {
      known.read(block, recording, proof_only(marks), proof_only(labels))
    }

    for index, edit crew in crews {
      invariant crews.size == team.size and every i, each in crews {
        each.is_at(if i < index { place.next(block.marks_passed) } else { place })
          and each.lanes() == team[i].lanes()
      }

      read_block(edit crew, block, clues, edit scratch, edit layers, place)
    }

    place = proof_only(place.next(block.marks_passed))
  }

  var scores = List<Score>()
  for index, crew in crews {
    invariant are_plain(scores, lanes_of(team[..index]), [recording], tolerance)

    for done, row in crew.rhythms {
      invariant are_plain(
        scores,
        lanes_of(team[..index]) + crew.rhythms[..done].flat_map(each => each.lanes),
        [recording],
        tolerance,
      )

      more = row.scores(place)
      prove every k, settings in row.lanes {
        more[k].matched == plain.matched(settings, [recording], tolerance)
      } by {
        matches_are_right(marks, settings.steps_in(recording.samples))
      }

      scores.append(more)
    }
  }

  var invented = List<List<Int>>()
  for index, activity in watched {
    invariant invented.size == index and every done in 0..index {
      invented[done] == invented_by_each(watched[done], lanes_of(team), [recording], tolerance)
    }

    counts = invented_by(crews, index, place)
    prove every seat, settings in lanes_of(team) {
      counts[seat] == plain.invented_under(activity, settings, recording, tolerance)
    } by {
      label_has_its_activity(place.scene(), index, settings, tolerance)
    }

    invented.push(counts)
  }

  Scores { totals: scores, invented }
}

// Returns each lane's invented steps under the watched activity at this index.
fn invented_by(crews: [Crew], index: Size, place: ProofOnly<Place>) -> List<Int> {
  proved require every crew in crews { crew.is_at(place) }
  proved require 0 < place.samples.size <= place.start and index < place.labels.watched.size
  claim are_counts_of(result, lanes_of(crews), index + 1, place)

  var counts = List<Int>()
  for done, crew in crews {
    for rows, row in crew.rhythms {
      invariant are_counts_of(
        counts,
        lanes_of(crews[..done]) + crew.rhythms[..rows].flat_map(each => each.lanes),
        index + 1,
        place,
      )

      counts.extend(row.invented(index, place))
    }
  }

  counts
}

fn read_block(
  edit crew: Crew,
  block: Block,
  clues: Clues?,
  edit scratch: [Words],
  edit layers: Layers,
  place: ProofOnly<Place>,
) {
  proved require crew.is_at(place)
    and place.is_start_of(block)
    and block.size > 0
    and block.has_changes(place.samples)
  proved require place.has_clues(block, clues)
  proved require crew.finders.row_count() * block_words <= scratch.size
  proved require layers.has_room(block.size.ceil_div(word_size))
  spec next = place.next(block.marks_passed)
  claim never panics
  claim crew.finders.row_count() == (old crew).finders.row_count()
  claim every words: Size { layers.has_room(words) == (old layers).has_room(words) }
  claim crew.is_at(next)
  claim crew.lanes() == (old crew).lanes()

  (words, rows) = (block.size.ceil_div(word_size), crew.finders.row_count())
  edit found = scratch[..words * rows]

  crew.finders.find(block.changes[..words * word_size], edit found)
  prove every row in crew.rhythms {
    every k in 0..row.lanes.size {
      probe_of(row, k, place).is_found(found, rows, row.row, words)
        and crew.finders.follows(row.row, probe_of(row, k, place).after(words * word_size))
    }
  }

  spec uncut = found
  keep_first(edit found, rows, block.size)
  prove every row in crew.rhythms {
    row.can_hear(found, rows, place) and are_served(row, crew.finders, next)
  } by {
    prove every k, settings in row.lanes {
      are_peaks(words_of(found, rows, row.row, row.finders[k]), settings, place)
    } by {
      lane_hears_peaks(row, k, place, block.size, found, uncut, rows)
    }
  }

  for edit row in crew.rhythms { row.read(block, clues, found, rows, edit layers, place) }
}

// A recording may end partway through a word.
fn keep_first(edit found: [Words], row_count: Size, samples: Size) {
  proved require samples > 0 and found.size == samples.ceil_div(word_size) * row_count
  claim is_cut_short(found, old found, row_count, samples)

  if samples % word_size == 0 { return }
  mask = u16((1 << (samples % word_size)) - 1)
  last_word = found.size - row_count
  for at in last_word..found.size {
    invariant found.size == (old found).size and every i in 0..found.size {
      every k in 0..lane_count {
        found[i][k]
          == if last_word <= i < at { (old found)[i][k] & mask } else { (old found)[i][k] }
      }
    }

    for k in 0..lane_count { found[at][k] &= mask }
  }

  prove every row in 0..row_count {
    every word in 0..samples / word_size + 1 {
      every k in 0..lane_count {
        was = cell(old found, row_count, word, row)[k]
        cell(found, row_count, word, row)[k]
          == if word == samples / word_size { was & mask } else { was }
      }
    }
  }
}
