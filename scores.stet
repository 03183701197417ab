// What the lanes count for some candidates, when that's right, and how it's added up.
import ./detector { Settings }
import ./plain
import ./recording { Recording, Span }
import ./rhythms { Score }

// Each candidate's score, and for each watched activity, each candidate's invented steps under it.
pub data Scores { totals: List<Score>, invented: List<List<Int>> }

pub spec fn Scores.are_right(
  self,
  candidates: [Settings],
  recordings: [Recording],
  tolerance: Span,
  watched: [Text],
) -> Bool {
  are_plain(@totals, candidates, recordings, tolerance)
    and @invented.size == watched.size
    and every index, activity in watched {
      @invented[index] == invented_by_each(activity, candidates, recordings, tolerance)
    }
}

pub spec fn invented_by_each(
  activity: Text,
  candidates: [Settings],
  recordings: [Recording],
  tolerance: Span,
) -> [Int] {
  candidates.map(
    settings => recordings.sum(
      recording => plain.invented_under(activity, settings, recording, tolerance)
    )
  )
}

// Whether each score is what the plain detector gets with those settings.
pub spec fn are_plain(
  scores: [Score],
  candidates: [Settings],
  recordings: [Recording],
  tolerance: Span,
) -> Bool {
  scores.size == candidates.size
    and every i, settings in candidates { is_plain(scores[i], settings, recordings, tolerance) }
}

pub spec fn is_plain(
  score: Score,
  settings: Settings,
  recordings: [Recording],
  tolerance: Span,
) -> Bool {
  score.counted == plain.counted(settings, recordings)
    and score.matched == plain.matched(settings, recordings, tolerance)
}

pub fn Scores.add(edit self, more: Scores) {
  claim @is_sum_of(old self, more)

  add_to(edit @totals, more.totals)
  for index, counts in more.invented { add_counts(edit @invented[index], counts) }
}

fn add_counts(edit totals: [Int], counts: [Int]) {
  claim are_sums(totals, old totals, counts)

  for seat, count in counts { totals[seat] += count }
}

fn add_to(edit totals: [Score], scores: [Score]) {
  claim every seat, more in scores {
    seat < totals.size
      and totals[seat].counted == (old totals)[seat].counted + more.counted
      and totals[seat].matched == (old totals)[seat].matched + more.matched
  }

  for seat, more in scores {
    totals[seat].counted += more.counted
    totals[seat].matched += more.matched
  }
}

spec fn are_sums(sums: [Int], these: [Int], those: [Int]) -> Bool {
  those.size <= these.size
    and sums.size == these.size
    and every i, more in those { sums[i] == these[i] + more }
}

spec fn Scores.is_sum_of(self, these: Scores, those: Scores) -> Bool {
  @totals.size == these.totals.size
    and (every seat, more in those.totals {
      seat < @totals.size
        and @totals[seat].counted == these.totals[seat].counted + more.counted
        and @totals[seat].matched == these.totals[seat].matched + more.matched
    })
    and @invented.size == these.invented.size
    and every index, counts in those.invented {
      index < @invented.size and are_sums(@invented[index], these.invented[index], counts)
    }
}

pub proof fn sum_is_right(
  these: Scores,
  those: Scores,
  sum: Scores,
  lanes: [Settings],
  earlier: [Recording],
  later: [Recording],
  tolerance: Span,
  watched: [Text],
) {
  require these.are_right(lanes, earlier, tolerance, watched),
    those.are_right(lanes, later, tolerance, watched)
  require sum.is_sum_of(these, those)
  claim sum.are_right(lanes, earlier + later, tolerance, watched)
}
