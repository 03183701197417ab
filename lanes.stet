// Scores many candidates side by side, each in a 16-bit lane, and shares that work among the cores.
//
// seating.stet puts the candidates in crews. Here the crews are put in teams and the recordings are
// cut into parts, and a job is one team on one part. reading.stet runs a team through a recording.
import parallel
import ./block { block_size }
import ./clues { most_labels }
import ./detector { Settings }
import ./matching
import ./reading { can_watch, play }
import ./recording { Recording, Span, samples_in }
import ./rhythms { Score }
import ./scores { Scores, sum_is_right }
import ./seating { Crew, are_crews_for, crews_for, lanes_of, seats_in }

// Returns each candidate's total score on the recordings. A new detector starts on each recording.
pub fn score(candidates: [Settings], recordings: [Recording], tolerance: Span) -> List<Score> {
  // `score_crews` proves the answer, and this also tests that there is one. Any other claim here
  // would be run beside it, and use up the tests' budget.
  tested claim same as plain_score

  all = List.filled_by(recordings.size, at => Size(at))
  prove picked(recordings, all) == recordings
  score_some(candidates, recordings, all, tolerance, []).totals
}

pub spec fn can_pick(recordings: [Recording], picks: [Size]) -> Bool {
  every at in picks { at < recordings.size }
}

pub spec fn picked(recordings: [Recording], picks: [Size]) -> [Recording] {
  require can_pick(recordings, picks)

  picks.map(at => recordings[at])
}

// Scores the recordings at the picked indexes, which saves copying them. Also counts the steps that
// are invented under each of the watched activities.
internal fn score_some(
  candidates: [Settings],
  recordings: [Recording],
  picks: [Size],
  tolerance: Span,
  watched: [Text],
) -> Scores {
  proved require can_pick(recordings, picks) and watched.all_distinct(activity => activity)
  claim result.are_right(candidates, picked(recordings, picks), tolerance, watched)

  (crews, count) = (crews_for(candidates), candidates.size)
  var scores = score_crews(
    crews,
    count,
    recordings,
    picks,
    tolerance,
    watched.first_items(most_labels),
    proof_only(candidates),
  )

  // Any activities that a lane has no labels for take another pass.
  while scores.invented.size < watched.size {
    next = watched[scores.invented.size..].first_items(most_labels)
    scores.invented.append(
      score_crews(crews, count, recordings, picks, tolerance, next, proof_only(candidates)).invented
    )
  }

  scores
}

// Work is cut into about this many jobs, where it can be. That's a few for each of a typical
// machine's cores, so that none waits long for the last. It isn't more, since every job makes its
// own Scores, which then have to be added up. No answer depends on it.
const enough_jobs = 16

fn score_crews(
  crews: [Crew],
  count: Size,
  recordings: [Recording],
  picks: [Size],
  tolerance: Span,
  watched: [Text],
  candidates: ProofOnly<List<Settings>>,
) -> Scores {
  proved require count == candidates.size and are_crews_for(crews, candidates)
  proved require can_pick(recordings, picks) and can_watch(watched)
  spec chosen = picked(recordings, picks)
  claim result.are_right(candidates, chosen, tolerance, watched)

  // The crews of a team share each block, and the teams leave enough jobs for every core.
  most = largest_team(picks.sum(at => recordings[at].samples.size), picks.size, watched.size)
  teams = crews.chunks((crews.size * picks.size / enough_jobs).clamp(1, most)).list()
  prove every team in teams {
    every crew in team { crews.has(crew) }
  }

  prove every crew in crews {
    any team in teams { team.has(crew) }
  }

  by_team = parallel.map(teams, team => score_team(team, recordings, picks, tolerance, watched))
  prove every at, team in teams {
    by_team[at].are_right(lanes_of(team), chosen, tolerance, watched)
  }

  seats = seats_in(teams, count, candidates)
  Scores {
    totals: seats.map(seat => by_team[seat.team].totals[seat.lane]),
    invented: List.filled_by(watched.size, activity => {
      seats.map(seat => by_team[seat.team].invented[activity][seat.lane])
    }),
  }
}

// Each recording starts the lanes' counts afresh. On short clips that's most of the work, and only
// one crew's counts fit in the cache.
fn largest_team(samples: Size, recordings: Size, watched: Size) -> Size {
  if watched > 0 and samples / (4 * block_size) < recordings { 1 } else { 8 }
}

fn plain_score(candidates: [Settings], recordings: [Recording], tolerance: Span) -> List<Score> {
  candidates.map(settings => {
    var total = Score {}
    for recording in recordings {
      steps = settings.find_steps(recording.samples)
      reach = samples_in(tolerance, recording.sample_rate)
      mistakes = matching.plain_mistakes(recording.marks, steps, reach)
      total.counted += steps.size
      total.matched += recording.marks.size - mistakes.missed.size
    }

    total
  })
}

// Returns the total scores of the crews' members, in their order.
fn score_team(
  team: [Crew],
  recordings: [Recording],
  picks: [Size],
  tolerance: Span,
  watched: [Text],
) -> Scores {
  proved require every crew in team { crew.is_ready() }
  proved require can_pick(recordings, picks) and can_watch(watched)
  spec chosen = picked(recordings, picks)
  claim result.are_right(lanes_of(team), chosen, tolerance, watched)

  size = max(picks.size.ceil_div(enough_jobs), 1)
  parts = parallel.filled_by(picks.size.ceil_div(size), part => {
    play_all(
      team,
      recordings,
      picks[part * size..min((part + 1) * size, picks.size)],
      tolerance,
      watched,
    )
  })

  var sum = no_scores(team, watched.size)
  for index, part in parts {
    spec done = min(index * size, picks.size)

    invariant sum.are_right(lanes_of(team), chosen[..done], tolerance, watched)

    spec end = min((index + 1) * size, picks.size)
    prove picked(recordings, picks[done..end]) == chosen[done..end]
    spec before = sum
    sum.add(part)
    proof sum_is_right(
      before,
      part,
      sum,
      lanes_of(team),
      chosen[..done],
      chosen[done..end],
      tolerance,
      watched,
    )
  }

  sum
}

fn play_all(
  team: [Crew],
  recordings: [Recording],
  picks: [Size],
  tolerance: Span,
  watched: [Text],
) -> Scores {
  proved require every crew in team { crew.is_ready() }
  proved require can_pick(recordings, picks) and can_watch(watched)
  spec chosen = picked(recordings, picks)
  claim result.are_right(lanes_of(team), chosen, tolerance, watched)

  var sum = no_scores(team, watched.size)
  for index, at in picks {
    invariant sum.are_right(lanes_of(team), chosen[..index], tolerance, watched)

    more = play(team, recordings[at], tolerance, watched)
    spec before = sum
    sum.add(more)
    proof sum_is_right(
      before,
      more,
      sum,
      lanes_of(team),
      chosen[..index],
      [recordings[at]],
      tolerance,
      watched,
    )
  }

  sum
}

fn no_scores(team: [Crew], watched: Size) -> Scores {
  proved require every crew in team { crew.is_ready() }
  claim result.totals.size == lanes_of(team).size
    and every score in result.totals { score == Score {} }
  claim result.invented.size == watched and every counts in result.invented {
    counts.size == lanes_of(team).size and every count in counts { count == 0 }
  }

  prove every n in 0..team.size + 1 {
    lanes_of(team[..n]).size == team[..n].sum(crew => crew.members.size)
  }

  size = team.sum(crew => crew.members.size)
  Scores {
    totals: List.filled(size, Score {}),
    invented: List.filled_by(watched, _ => List.filled(size, 0)),
  }
}
