// Finds the best candidate that meets some limits, by scoring every one on every recording.
//
// A race would save little where no candidate meets them, since each limit's lowest rate is then
// wanted too.
import parallel
import ./choice { Contestant, ErrorRate }
import ./detector { Settings }
import ./lanes
import ./limits { Limit }
import ./race { Winner }
import ./rate { Rate }
import ./recording { Recording, Span }
import ./report { Report }

// The lowest rate that any candidate reaches for a limit's activity, whatever else it does.
pub data LowestRate { limit: Limit, rate: Rate }

// The limits are in the order that they were given.
pub data LimitsUnmet { lowest: List<LowestRate> }

LimitsUnmet is Shown {
  fn text(self) -> Text {
    rates = @lowest.map(each => {
      (rate, given) = (each.rate, each.limit.per_hour)
      advice = if rate.is_at_most(given) {
        "within its limit of {given}"
      } else {
        "which needs a limit of {rate.rounded_up()}, not {given}"
      }

      "{rate} for {each.limit.activity} ({advice})"
    })

    "no candidate meets every limit, and the fewest invented steps an hour are {rates.join(", ")}"
  }
}

// Takes a Split's tuning side, and limits that have been checked against it.
internal fn winner(
  candidates: [Settings],
  recordings: [Recording],
  tolerance: Span,
  limits: [Limit],
) -> Winner fails LimitsUnmet {
  require candidates.size > 0

  watched = limits.map(limit => limit.activity)
  all = List.filled_by(recordings.size, at => Size(at))
  groups = parallel.map(all.group_by(at => recordings[at].group).values(), picks => {
    GroupScores.of(candidates, recordings, picks, tolerance, watched)
  })

  rates = List.filled_by(limits.size, index => {
    rates_under(
      watched[index],
      groups.map(group => group.invented[index][..]),
      candidates.size,
      recordings,
    )
  })

  contestants = List.filled_by(candidates.size, runner => Contestant {
    judged: groups.map(group => ErrorRate {
      errors: group.judged[runner],
      true_steps: group.true_steps,
    }),
    all_errors: groups.sum(group => group.errors[runner]),
    is_allowed: meets_all(runner, rates, limits),
  })

  index = choice.best_allowed(contestants) else fail unmet(rates, limits)
  report = Report.with_errors(candidates[index], recordings, tolerance).0

  // Both count the plain detector's errors, so only a fault in the build or the processor could
  // make them differ.
  if report.total.errors() != contestants[index].all_errors
      or watched.map(activity => report.rates.get(activity)) != rates.map(each => each.get(index)) {
    panic("a lane disagrees with its report")
  }

  Winner { index, report }
}

// Each candidate's errors in one group, and its invented steps there under each limited activity.
type GroupScores {
  true_steps: Size,
  errors: List<Size>,
  judged: List<Size>,
  invented: List<List<Int>>,
}

fn GroupScores.of(
  candidates: [Settings],
  recordings: [Recording],
  picks: [Size],
  tolerance: Span,
  watched: [Text],
) -> GroupScores {
  scores = lanes.score_some(candidates, recordings, picks, tolerance, watched)
  true_steps = picks.sum(at => recordings[at].marks.size)
  errors =
    scores.totals.map(score => Size((true_steps - score.matched) + (score.counted - score.matched)))
  judged = List.filled_by(candidates.size, runner => {
    Size(errors[runner] - scores.invented.sum(counts => counts[runner]))
  })

  GroupScores { true_steps, errors, judged, invented: take scores.invented }
}

// Takes each group's invented steps under an activity, and returns each candidate's rate.
fn rates_under(
  activity: Str,
  by_group: [[Int]],
  count: Size,
  recordings: [Recording],
) -> List<Rate> {
  samples = recordings.sum(recording => recording.samples_under(activity))
  sample_rate = recordings[0].sample_rate
  List.filled_by(count, runner => {
    Rate { invented: by_group.sum(counts => counts[runner]), samples, sample_rate }
  })
}

// `rates` has each candidate's rate for each limit.
fn meets_all(runner: Size, rates: [List<Rate>], limits: [Limit]) -> Bool {
  for index, limit in limits {
    if not rates[index][runner].is_at_most(limit.per_hour) { return false }
  }

  true
}

fn unmet(rates: [List<Rate>], limits: [Limit]) -> LimitsUnmet {
  lowest = List.filled_by(limits.size, index => {
    rate = rates[index].min_by(each => each.invented) else panic("there are candidates")
    LowestRate { limit: limits[index], rate }
  })

  LimitsUnmet { lowest }
}
