// Tunes with limits on this processor's real vector instructions. It fails if the answer on a small
// study isn't what a report on every candidate leads to, or if the 300-hour study takes much over
// twice as long as scoring every candidate. With --small, it leaves out the 300-hour study.
import parallel
import steptune { Grid, Limit, LimitsUnmet, Rate, Report, Settings, Split }
import ../demo/synthetic

const activities: List<Text> = ["car ride", "toothbrushing", "rest", "shuffle", "walk", "run"]

type Answer = chosen(Settings) | lowest(List<Rate>)

fn main() -> u8 {
  // Every one of the hasty candidates invents steps in a car.
  grid = Grid.standard(synthetic.sample_rate)
  hasty_grid = Grid { ..grid, threshold_floor: [10, 15, 20, 30], steps_to_confirm: [1, 2, 3, 4] }
  (standard, hasty) = (grid.candidates(), hasty_grid.candidates())
  small = Split.at_random(synthetic.study(3, 3, seed: 7), seed: 1)
  check_answers(small, standard)
  check_answers(small, hasty)
  if Env.args().any(arg => arg == "--small") { return 0 }

  days = synthetic.daily_study(40, 5, 30 * 60 * synthetic.sample_rate, seed: 7)
  large = Split.at_random(days, seed: 1)

  // The machine may be busy for a while.
  is_quick = [1, 2, 3, 4].any(_ => keeps_pace(large, standard, limits_of(2, 100), true))
    and [1, 2, 3, 4].any(_ => keeps_pace(large, hasty, limits_of(activities.size, 0), false))
  if is_quick { 0 } else { 1 }
}

fn check_answers(split: Split, candidates: [Settings]) {
  reports = parallel.map(candidates, settings => Report.of(settings, split.tuning))
  for count in 1..=activities.size {
    for per_hour in [0, 30, 300, 3000] {
      limits = limits_of(count, per_hour)
      if answer(split, candidates, limits) != by_reports(candidates, reports, limits) {
        panic("tune and the reports disagree")
      }
    }
  }
}

fn limits_of(count: Size, per_hour: Int) -> List<Limit> {
  activities[..count].map(activity => Limit { activity, per_hour })
}

fn answer(split: Split, candidates: [Settings], limits: [Limit]) -> Answer {
  outcome = steptune.tune(split, candidates, limits: limits) catch LimitsUnmet(unmet) {
    return :lowest(unmet.lowest.map(each => each.rate))
  }

  :chosen(outcome.settings)
}

// Floats are exact about ties at these sizes.
fn by_reports(candidates: [Settings], reports: [Report], limits: [Limit]) -> Answer {
  var ranks = List<(F64, Int, Int)>()
  for index, report in reports {
    if limits.any(limit => report.rates[limit.activity].per_hour() > F64(limit.per_hour)) {
      continue
    }

    var worst = 0.0
    for group, tally in report.by_group {
      excused = limits.sum(
        limit => report.by_group_and_activity.get((group, limit.activity))?.invented else 0
      )
      worst = max(worst, F64(tally.errors() - excused) / F64(tally.true_steps))
    }

    ranks.push((worst, report.total.errors(), index))
  }

  if ranks.min_by(rank => rank) is some(best) { return :chosen(candidates[best.2]) }
  :lowest(limits.map(limit => {
    rates = reports.map(report => report.rates[limit.activity])
    rates.min_by(rate => rate.per_hour()) else panic("there are candidates")
  }))
}

fn keeps_pace(split: Split, candidates: [Settings], limits: [Limit], can_be_met: Bool) -> Bool {
  start = Clock.monotonic()
  scores = steptune.score(candidates, split.tuning)
  scored = Clock.monotonic()
  is_met = answer(split, candidates, limits) is :chosen(_)
  (scoring, tuning) = (scored - start, Clock.monotonic() - scored)
  Log.line("{limits.size} limits, met: {is_met}: tune took {tuning}, and score took {scoring}")
  scores.size == candidates.size and is_met == can_be_met and tuning * 2 <= scoring * 5
}
