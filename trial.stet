// Finds the best candidate that meets some limits, by scoring every one on every recording.
//
// A race would save little where no candidate meets them, since each limit's lowest rate is then
// wanted too.
part proofs/trial

import parallel
import ./choice { Contestant, ErrorRate, Winner }
import ./detector { Settings }
import ./lanes { can_pick, picked }
import ./limits { Limit }
import ./plain { Study, Trial, members_of }
import ./rate { Rate }
import ./recording { Recording, Span }
import ./report { Report }
import ./scores { invented_by_each }

// The lowest rate that any candidate reaches for a limit's activity, whatever else it does.
pub data LowestRate { limit: Limit, rate: Rate }

// The limits are in the order that they were given.
pub data LimitsUnmet { lowest: List<LowestRate> }

LimitsUnmet is Shown {
  fn text(self) -> Text {
    rates = @lowest.map(each => {
      (rate, given) = (each.rate, each.limit.per_hour)
      advice = if rate.is_at_most(given) {
        "within its limit of {given}"
      } else {
        "which needs a limit of {rate.rounded_up()}, not {given}"
      }

      "{rate} for {each.limit.activity} ({advice})"
    })

    "no candidate meets every limit, and the fewest invented steps an hour are {rates.join(", ")}"
  }
}

// Whether it gives each limit the rate of some candidate, and no other candidate's is lower.
internal spec fn LimitsUnmet.is_right_for(self, trial: Trial) -> Bool {
  (candidates, recordings, tolerance) =
    (trial.study.candidates, trial.study.recordings, trial.study.tolerance)
  @lowest.size == trial.limits.size and every index, limit in trial.limits {
    rate = @lowest[index].rate
    @lowest[index].limit == limit
      and (any settings in candidates {
        plain.is_rate_of(rate, limit.activity, settings, recordings, tolerance)
      })
      and every settings in candidates {
        rate.invented <= plain.all_invented_under(limit.activity, settings, recordings, tolerance)
      }
  }
}

// Takes a Split's tuning side, and limits that have been checked against it.
internal fn winner(
  candidates: [Settings],
  recordings: [Recording],
  tolerance: Span,
  limits: [Limit],
) -> Winner fails LimitsUnmet {
  require candidates.size > 0
  require every i, limit in limits {
    limits[..i].all(earlier => earlier.activity != limit.activity)
  }

  spec trial = Trial { study: Study { candidates, recordings, tolerance }, limits }
  claim succeeds == trial.can_be_won()
  claim if succeeds {
    trial.is_won_by(result.index)
      and result.report.is_right_for(candidates[result.index], recordings, tolerance)
  }

  claim if fails LimitsUnmet(unmet) { unmet.is_right_for(trial) }

  sheet = Sheet.of(candidates, recordings, tolerance, limits)
  index = choice.best(sheet.contestants) else fail sheet.unmet(limits, proof_only(trial))
  prove every rival in 0..candidates.size {
    if trial.allows(rival) { trial.is_chosen_over(index, rival) }
  } by {
    rival_has_lost(sheet, trial, index, rival)
  }

  report = Report.with_errors(candidates[index], recordings, tolerance).0

  // Both are proved to count the plain detector's errors, so only a fault in the build or the
  // processor could make them differ.
  reported = limits.map(limit => report.rates.get(limit.activity))
  if report.total.errors() != sheet.contestants[index].all_errors
      or reported != sheet.rates.map(rates => rates.get(index)) {
    panic("a lane disagrees with its report")
  }

  Winner { index, report }
}

type Sheet {
  // The groups, in the order of each contestant's judged errors.
  names: ProofOnly<List<Text>>,
  contestants: List<Contestant>,
  // For each limit, each candidate's rate.
  rates: List<List<Rate>>,
}

fn Sheet.of(
  candidates: [Settings],
  recordings: [Recording],
  tolerance: Span,
  limits: [Limit],
) -> Sheet {
  proved require plain.are_distinct(limits)
  spec trial = Trial { study: Study { candidates, recordings, tolerance }, limits }
  claim result.is_right_for(trial)

  (groups, names) = groups_of(recordings)
  by_group =
    parallel.map(groups, picks => GroupScores.of(candidates, recordings, picks, tolerance, limits))

  var rates = List<List<Rate>>()
  for index, limit in limits {
    invariant rates.size == index
      and every done in 0..index { are_rates_of(rates[done], limits[done], trial.study) }

    rates.push(
      rates_under(
        index,
        by_group,
        candidates.size,
        recordings,
        limit.activity,
        names,
        proof_only(trial),
      )
    )
  }

  var contestants = List<Contestant>()
  for runner in 0..candidates.size {
    invariant contestants.size == runner
      and every done, each in contestants { is_entry_of(each, done, names, trial) }

    contestants.push(contestant(runner, by_group, rates, limits, names, proof_only(trial)))
  }

  Sheet { names, contestants, rates }
}

// Returns the indexes of each group's recordings, and the groups' names.
fn groups_of(recordings: [Recording]) -> (List<List<Size>>, ProofOnly<List<Text>>) {
  claim are_groups_of(result.1, recordings) and result.0.size == result.1.size
  claim every index, picks in result.0 {
    can_pick(recordings, picks)
      and picked(recordings, picks) == members_of(result.1[index], recordings)
  }

  all = List.filled_by(recordings.size, at => Size(at))
  groups = all.group_by(at => recordings[at].group)
  prove every name, picks in groups {
    can_pick(recordings, picks) and picked(recordings, picks) == members_of(name, recordings)
  } by {
    prove every n in 0..all.size + 1 {
      picked(recordings, all[..n].filter(at => recordings[at].group == name))
        == members_of(name, recordings[..n])
    }
  }

  prove every at, recording in recordings { all[at] == at and groups.has(recording.group) }
  (groups.values(), proof_only(groups.keys()))
}

// Each candidate's errors in one group, and its invented steps there under each limited activity.
type GroupScores {
  true_steps: Size,
  errors: List<Size>,
  judged: List<Size>,
  invented: List<List<Int>>,
}

fn GroupScores.of(
  candidates: [Settings],
  recordings: [Recording],
  picks: [Size],
  tolerance: Span,
  limits: [Limit],
) -> GroupScores {
  proved require can_pick(recordings, picks) and plain.are_distinct(limits)
  spec members = picked(recordings, picks)
  claim result.are_for(members, candidates, tolerance, limits)

  scores =
    lanes.score_some(candidates, recordings, picks, tolerance, limits.map(limit => limit.activity))
  true_steps = picks.sum(at => recordings[at].marks.size)
  var errors = List<Size>(), judged = List<Size>()
  for runner, score in scores.totals {
    invariant errors.size == runner and judged.size == runner and every done in 0..runner {
      errors[done] == members.sum(each => plain.errors(candidates[done], each, tolerance))
        and judged[done]
          == members.sum(each => plain.judged(candidates[done], each, tolerance, limits))
    }

    proof {
      plain.scores_give_errors(candidates[runner], members, tolerance)
      plain.limits_take_their_own(candidates[runner], members, tolerance, limits)
    }

    prove every n in 0..limits.size + 1 {
      scores.invented[..n].sum(counts => counts[runner]) == limits[..n].sum(
        limit => plain.all_invented_under(limit.activity, candidates[runner], members, tolerance)
      )
    }

    all = score.errors(true_steps)
    excused = scores.invented.sum(counts => counts[runner])
    prove excused == limits.sum(
      limit => plain.all_invented_under(limit.activity, candidates[runner], members, tolerance)
    )
    prove all == members.sum(each => plain.errors(candidates[runner], each, tolerance))
    prove all - excused
      == members.sum(each => plain.judged(candidates[runner], each, tolerance, limits))
    errors.push(all)
    judged.push(all - excused)
  }

  GroupScores { true_steps, errors, judged, invented: take scores.invented }
}

// Returns each candidate's rate for the limit at this index, which is on this activity.
fn rates_under(
  index: Size,
  by_group: [GroupScores],
  count: Size,
  recordings: [Recording],
  activity: Str,
  names: ProofOnly<List<Text>>,
  trial: ProofOnly<Trial>,
) -> List<Rate> {
  proved require are_scores_of(by_group, names, trial)
    and trial.limits.get(index)?.activity == activity
  proved require count == trial.study.candidates.size and recordings == trial.study.recordings
  claim are_rates_of(result, trial.limits[index], trial.study)

  spec (candidates, tolerance) = (trial.study.candidates, trial.study.tolerance)
  prove every runner, settings in candidates {
    by_group.sum(group => group.invented[index][runner])
      == plain.all_invented_under(activity, settings, recordings, tolerance)
  } by {
    groups_add_up(
      names,
      recordings,
      each => plain.invented_under(activity, settings, each, tolerance),
    )
    prove every n in 0..names.size + 1 {
      by_group[..n].sum(group => group.invented[index][runner]) == names[..n].sum(
        name => plain.all_invented_under(
          activity,
          settings,
          members_of(name, recordings),
          tolerance,
        )
      )
    }
  }

  var samples: Size = 0
  for at, recording in recordings {
    invariant samples == plain.samples_under(activity, recordings[..at])

    samples += recording.samples_under(activity)
  }

  sample_rate = recordings[0].sample_rate
  List.filled_by(count, runner => {
    Rate { invented: by_group.sum(group => group.invented[index][runner]), samples, sample_rate }
  })
}

fn contestant(
  runner: Size,
  by_group: [GroupScores],
  rates: [List<Rate>],
  limits: [Limit],
  names: ProofOnly<List<Text>>,
  trial: ProofOnly<Trial>,
) -> Contestant {
  proved require are_scores_of(by_group, names, trial) and runner < trial.study.candidates.size
  proved require limits == trial.limits and rates.size == limits.size
  proved require every index, limit in limits { are_rates_of(rates[index], limit, trial.study) }
  claim is_entry_of(result, runner, names, trial) by {
    groups_give_entry(by_group, runner, names, trial)
  }

  var is_allowed = true
  for index, limit in limits {
    is_allowed &= rates[index][runner].is_at_most(limit.per_hour)
  }

  prove is_allowed == trial.allows(runner)
  judged =
    by_group.map(group => ErrorRate { errors: group.judged[runner], true_steps: group.true_steps })
  Contestant { judged, all_errors: by_group.sum(group => group.errors[runner]), is_allowed }
}

fn Sheet.unmet(self, limits: [Limit], trial: ProofOnly<Trial>) -> LimitsUnmet {
  proved require @is_right_for(trial) and limits == trial.limits
  claim result.is_right_for(trial)

  lowest = List.filled_by(limits.size, index => {
    rate = @rates[index].min_by(each => each.invented) else panic("there are candidates")
    LowestRate { limit: limits[index], rate }
  })

  LimitsUnmet { lowest }
}
