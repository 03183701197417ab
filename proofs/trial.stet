// Why the groups' scores add up to the plain detector's errors and rates.
part of trial

// Whether these are the recordings' groups, each named once.
spec fn are_groups_of(names: [Text], recordings: [Recording]) -> Bool {
  names.all_distinct(name => name)
    and (every recording in recordings { names.has(recording.group) })
    and every name in names {
      any recording in recordings { recording.group == name }
    }
}

spec fn GroupScores.are_for(
  self,
  members: [Recording],
  candidates: [Settings],
  tolerance: Span,
  limits: [Limit],
) -> Bool {
  @true_steps == members.sum(each => each.marks.size)
    and @errors.size == candidates.size
    and @judged.size == candidates.size
    and (every runner, settings in candidates {
      @errors[runner] == members.sum(each => plain.errors(settings, each, tolerance))
        and @judged[runner] == members.sum(each => plain.judged(settings, each, tolerance, limits))
    })
    and @invented.size == limits.size
    and every index, limit in limits {
      @invented[index] == invented_by_each(limit.activity, candidates, members, tolerance)
    }
}

spec fn are_scores_of(by_group: [GroupScores], names: [Text], trial: Trial) -> Bool {
  study = trial.study
  are_groups_of(names, study.recordings)
    and by_group.size == names.size
    and every index, name in names {
      by_group[index].are_for(
        members_of(name, study.recordings),
        study.candidates,
        study.tolerance,
        trial.limits,
      )
    }
}

spec fn are_rates_of(rates: [Rate], limit: Limit, study: Study) -> Bool {
  rates.size == study.candidates.size and every runner, settings in study.candidates {
    plain.is_rate_of(rates[runner], limit.activity, settings, study.recordings, study.tolerance)
  }
}

spec fn is_entry_of(contestant: Contestant, runner: Int, names: [Text], trial: Trial) -> Bool {
  contestant.is_allowed == trial.allows(runner)
    and contestant.all_errors == trial.study.all_errors(runner)
    and contestant.judged.size == names.size
    and every index, name in names {
      contestant.judged[index].errors == trial.judged_in(runner, name)
        and contestant.judged[index].true_steps == trial.study.true_steps(name)
    }
}

spec fn Sheet.is_right_for(self, trial: Trial) -> Bool {
  are_groups_of(@names, trial.study.recordings)
    and @contestants.size == trial.study.candidates.size
    and (every runner, each in @contestants { is_entry_of(each, runner, @names, trial) })
    and @rates.size == trial.limits.size
    and every index, limit in trial.limits { are_rates_of(@rates[index], limit, trial.study) }
}

proof fn groups_add_up(names: [Text], recordings: [Recording], figure: fn(Recording) -> Int) {
  require names.all_distinct(name => name),
    every recording in recordings { names.has(recording.group) }
  decreases recordings.size
  claim names.sum(name => members_of(name, recordings).sum(figure)) == recordings.sum(figure)

  last = recordings.last() else return
  earlier = recordings[..recordings.size - 1]
  groups_add_up(names, earlier, figure)
  prove every name in names {
    members_of(name, recordings).sum(figure)
      == members_of(name, earlier).sum(figure) + if name == last.group { figure(last) } else { 0 }
  }

  prove every n in 0..names.size + 1 {
    names[..n].sum(name => members_of(name, recordings).sum(figure))
      == names[..n].sum(name => members_of(name, earlier).sum(figure))
        + if names[..n].has(last.group) { figure(last) } else { 0 }
  }
}

proof fn groups_give_entry(by_group: [GroupScores], runner: Int, names: [Text], trial: Trial) {
  require are_scores_of(by_group, names, trial), 0 <= runner < trial.study.candidates.size
  claim by_group.sum(group => group.errors[runner]) == trial.study.all_errors(runner)
  claim every index, name in names {
    by_group[index].judged[runner] == trial.judged_in(runner, name)
      and by_group[index].true_steps == trial.study.true_steps(name)
  }

  (settings, recordings, tolerance) =
    (trial.study.candidates[runner], trial.study.recordings, trial.study.tolerance)
  groups_add_up(names, recordings, each => plain.errors(settings, each, tolerance))

  prove every n in 0..recordings.size + 1 {
    range_list(0, n).sum(at => trial.study.errors_at(runner, at))
      == recordings[..n].sum(each => plain.errors(settings, each, tolerance))
  }
}

proof fn orders_agree(sheet: Sheet, trial: Trial, a: Int, b: Int) {
  require sheet.is_right_for(trial),
    0 <= a < sheet.contestants.size,
    0 <= b < sheet.contestants.size

  spec (ours, theirs) = (sheet.contestants[a].judged, sheet.contestants[b].judged)
  claim choice.is_no_worse(ours, theirs) == trial.is_no_worse(a, b)

  (names, recordings) = (sheet.names, trial.study.recordings)
  prove every i, served in names {
    every j, harmed in names {
      choice.is_at_most(ours[i], theirs[j]) == trial.is_at_most(a, served, b, harmed)
    }
  }

  prove every j, harmed in names {
    (every rate in ours { choice.is_at_most(rate, theirs[j]) })
      == every served in recordings { trial.is_at_most(a, served.group, b, harmed) }
  }
}

proof fn rival_has_lost(sheet: Sheet, trial: Trial, winner: Int, rival: Int) {
  require sheet.is_right_for(trial),
    0 <= winner < sheet.contestants.size,
    0 <= rival < sheet.contestants.size
  require sheet.contestants[winner].is_chosen_over(sheet.contestants[rival], winner <= rival)
  claim trial.is_chosen_over(winner, rival)

  // The sheet compares the two as the trial does, both ways round.
  orders_agree(sheet, trial, winner, rival)
  orders_agree(sheet, trial, rival, winner)
}
