// Limits on invented steps, and how a report measures up to them.
part proofs/limits

import ./choice { ErrorRate }
import ./detector { Settings }
import ./names
import ./plain { Study }
import ./rate { Rate }
import ./recording { Recording, Span }
import ./report { Report, Tally }

// The most invented steps an hour that an activity may have.
pub data Limit { activity: Text, per_hour: Int }

// Each case holds the limit's activity.
pub type LimitError = negative(Text) | repeated(Text) | unknown_activity(Text)

LimitError is Shown {
  fn text(self) -> Text {
    match self {
      :negative(activity) => "the limit on \"{activity}\" is negative"
      :repeated(activity) => "\"{activity}\" has more than one limit"
      :unknown_activity(activity) =>
        "\"{activity}\" has a limit, but isn't in the tuning recordings"
    }
  }
}

pub spec fn with_tidied_names(limits: [Limit]) -> [Limit] {
  limits.map(limit => Limit { ..limit, activity: names.tidied(limit.activity) })
}

pub spec fn are_valid(limits: [Limit], tuning: [Recording]) -> Bool {
  plain.are_distinct(limits) and every limit in limits {
    limit.per_hour >= 0 and any recording in tuning {
      any each in recording.activities { each.name == limit.activity }
    }
  }
}

// Returns the limits with their names as recordings keep them. One on an activity that the tuning
// doesn't have is refused, since every candidate would seem to meet it.
pub fn checked(limits: [Limit], tuning: [Recording]) -> List<Limit> fails LimitError {
  claim succeeds == are_valid(with_tidied_names(limits), tuning)
  claim if succeeds { result == with_tidied_names(limits) }

  named = limits.map(limit => Limit { ..limit, activity: names.tidied(limit.activity) })
  for index, limit in named {
    activity = limit.activity
    if limit.per_hour < 0 { fail :negative(activity) }
    if named[..index].any(earlier => earlier.activity == activity) { fail :repeated(activity) }
    if not tuning.any(recording => recording.activities.any(each => each.name == activity)) {
      fail :unknown_activity(activity)
    }
  }

  named
}

// A limit isn't checked on recordings that have none of its activity.
pub type Verdict = met(Rate) | exceeded(Rate) | not_checked

pub data LimitCheck { limit: Limit, verdict: Verdict }

LimitCheck is Shown {
  fn text(self) -> Text {
    verdict = match @verdict {
      :met(rate) => "met, at {rate} ({rate.evidence()})"
      :exceeded(rate) => "exceeded, at {rate} ({rate.evidence()})"
      :not_checked => "not checked, as these recordings have none"
    }

    "limit of {@limit.per_hour.with_commas()} an hour on {@limit.activity}: {verdict}"
  }
}

// How some settings did on one side of a split.
pub data Judgment {
  // Each group's errors, without the steps that were invented under limited activities.
  by_group: Map<Text, ErrorRate>,
  // In the order that they were given.
  limits: List<LimitCheck>,
}

// Whether it has the plain detector's judged errors in each group, and the right verdicts.
internal spec fn Judgment.is_right_for(
  self,
  settings: Settings,
  recordings: [Recording],
  tolerance: Span,
  limits: [Limit],
) -> Bool {
  opaque

  (every group: Text {
    (@by_group.get(group)?.true_steps else 0) == plain.true_steps_in(recordings, group)
      and (@by_group.get(group)?.errors else 0)
        == plain.judged_in(group, settings, recordings, tolerance, limits)
  })
    and @limits.size == limits.size
    and every index, limit in limits {
      @limits[index].limit == limit
        and is_verdict_on(limit, @limits[index].verdict, settings, recordings, tolerance)
    }
}

spec fn is_verdict_on(
  limit: Limit,
  verdict: Verdict,
  settings: Settings,
  recordings: [Recording],
  tolerance: Span,
) -> Bool {
  match verdict {
    :met(rate) | :exceeded(rate) => plain.is_rate_of(
      rate, limit.activity, settings, recordings, tolerance,
    ) and (verdict is :met(_)) == plain.meets(limit, settings, recordings, tolerance)
    :not_checked => plain.samples_under(limit.activity, recordings) == 0
  }
}

// An indented line for each group, and for each limit.
Judgment is Shown {
  fn text(self) -> Text {
    var lines = ""
    for group, rate in @by_group {
      errors = rate.errors.with_noun("judged error", "judged errors")
      steps = rate.true_steps.with_noun("true step", "true steps")
      percent = 100.0 * F64(rate.errors) / F64(rate.true_steps)
      lines.add("  group {group}: {errors} in {steps} ({percent.to_fixed(1)}%)\n")
    }

    for check in @limits { lines.add("  {check}\n") }
    lines
  }
}

// Takes the report on a side of a Split, where every group has true steps.
internal fn Judgment.of(report: Report, limits: [Limit]) -> Judgment {
  claim result.is_made_from(report, limits)

  var by_group = Map<Text, ErrorRate>()
  for group, tally in report.by_group {
    invariant every name: Text {
      if _rest.has(name) {
        not by_group.has(name)
      } else {
        is_judged_from(by_group.get(name), report, name, limits)
      }
    }

    excused = limits.sum(limit => {
      report.by_group_and_activity.get((group, limit.activity))?.invented else 0
    })

    by_group[group] = ErrorRate { errors: tally.errors() - excused, true_steps: tally.true_steps }
  }

  checks = limits.map(limit => LimitCheck { limit, verdict: verdict_on(report, limit) })
  Judgment { by_group, limits: checks }
}

fn verdict_on(report: Report, limit: Limit) -> Verdict {
  rate = report.rates.get(limit.activity) else return :not_checked
  if rate.is_at_most(limit.per_hour) { :met(rate) } else { :exceeded(rate) }
}
