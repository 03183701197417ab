// Why the judgment of a right report is right.
part of limits

spec fn excused_in(report: Report, group: Text, limits: [Limit]) -> Int {
  limits.sum(limit => report.by_group_and_activity.get((group, limit.activity))?.invented else 0)
}

spec fn is_judged_from(judged: ErrorRate?, report: Report, group: Text, limits: [Limit]) -> Bool {
  tally = report.by_group.get(group) else return judged is none
  judged is some(rate)
    and rate.true_steps == tally.true_steps
    and rate.errors == tally.missed + tally.invented - excused_in(report, group, limits)
}

spec fn is_verdict_from(verdict: Verdict, report: Report, limit: Limit) -> Bool {
  rate = report.rates.get(limit.activity) else return verdict == :not_checked
  is_met = rate.invented * rate.sample_rate * 60 * 60 <= limit.per_hour * rate.samples
  verdict == if is_met { :met(rate) } else { :exceeded(rate) }
}

internal spec fn Judgment.is_made_from(self, report: Report, limits: [Limit]) -> Bool {
  opaque

  (every group: Text { is_judged_from(@by_group.get(group), report, group, limits) })
    and @limits.size == limits.size
    and every index, limit in limits {
      @limits[index].limit == limit and is_verdict_from(@limits[index].verdict, report, limit)
    }
}

pub proof fn judgment_is_right(
  judgment: Judgment,
  made: Report,
  settings: Settings,
  recordings: [Recording],
  tolerance: Span,
  limits: [Limit],
) {
  require judgment.is_made_from(made, limits),
    made.is_right_for(settings, recordings, tolerance),
    plain.are_distinct(limits)
  claim judgment.is_right_for(settings, recordings, tolerance, limits)

  prove every group: Text {
    (judgment.by_group.get(group)?.true_steps else 0) == plain.true_steps_in(recordings, group)
      and (judgment.by_group.get(group)?.errors else 0)
        == plain.judged_in(group, settings, recordings, tolerance, limits)
  } by {
    group_is_judged(made, group, settings, recordings, tolerance, limits)
  }
}

proof fn group_is_judged(
  made: Report,
  group: Text,
  settings: Settings,
  recordings: [Recording],
  tolerance: Span,
  limits: [Limit],
) {
  require made.is_right_for(settings, recordings, tolerance), plain.are_distinct(limits)

  spec tally = made.by_group.get(group) else Tally {}
  claim tally.true_steps == plain.true_steps_in(recordings, group)
  claim excused_in(made, group, limits) >= 0
  claim 0
    <= plain.judged_in(group, settings, recordings, tolerance, limits)
    == tally.missed + tally.invented - excused_in(made, group, limits)

  (study, members) =
    (Study { candidates: [settings], recordings, tolerance }, plain.members_of(group, recordings))
  report.group_has_its_errors(made, study, 0, group)
  plain.members_have_the_errors(study, 0, group)
  plain.limits_take_their_own(settings, members, tolerance, limits)
  prove every limit in limits {
    (made.by_group_and_activity.get((group, limit.activity))?.invented else 0)
      == plain.all_invented_under(limit.activity, settings, members, tolerance)
  } by {
    report.pair_has_its_steps(made, group, limit.activity, settings, recordings, tolerance)
  }
}
