// Limits on invented steps, and how a report measures up to them.
import unicode
import ./choice { ErrorRate }
import ./rate { Rate }
import ./recording { Recording }
import ./report { Report }

// The most invented steps an hour that an activity may have.
pub data Limit { activity: Text, per_hour: Int }

// Each case holds the limit's activity.
pub type LimitError = negative(Text) | repeated(Text) | unknown_activity(Text)

LimitError is Shown {
  fn text(self) -> Text {
    match self {
      :negative(activity) => "the limit on \"{activity}\" is negative"
      :repeated(activity) => "\"{activity}\" has more than one limit"
      :unknown_activity(activity) =>
        "\"{activity}\" has a limit, but isn't in the tuning recordings"
    }
  }
}

// Returns the limits with their names as recordings keep them. One on an activity that the tuning
// doesn't have is refused, since every candidate would seem to meet it.
pub fn checked(limits: [Limit], tuning: [Recording]) -> List<Limit> fails LimitError {
  keyed = limits.map(limit => Limit { ..limit, activity: unicode.name_key(limit.activity) })
  for index, limit in keyed {
    activity = limit.activity
    if limit.per_hour < 0 { fail :negative(activity) }
    if keyed[..index].any(earlier => earlier.activity == activity) { fail :repeated(activity) }
    if not tuning.any(recording => recording.activities.any(each => each.name == activity)) {
      fail :unknown_activity(activity)
    }
  }

  keyed
}

// A limit isn't checked on recordings that have none of its activity.
pub type Verdict = met(Rate) | exceeded(Rate) | not_checked

pub data LimitCheck { limit: Limit, verdict: Verdict }

LimitCheck is Shown {
  fn text(self) -> Text {
    verdict = match @verdict {
      :met(rate) => "met, at {rate}"
      :exceeded(rate) => "exceeded, at {rate}"
      :not_checked => "not checked, as these recordings have none"
    }

    "limit of {@limit.per_hour.with_commas()} an hour on {@limit.activity}: {verdict}"
  }
}

// How some settings did on one side of a split.
pub data Judgment {
  // Each group's errors, without the steps that were invented under limited activities.
  by_group: Map<Text, ErrorRate>,
  // In the order that they were given.
  limits: List<LimitCheck>,
}

// An indented line for each group, and for each limit.
Judgment is Shown {
  fn text(self) -> Text {
    var lines = ""
    for group, rate in @by_group {
      errors = rate.errors.with_noun("judged error", "judged errors")
      steps = rate.true_steps.with_noun("true step", "true steps")
      percent = 100.0 * F64(rate.errors) / F64(rate.true_steps)
      lines.add("  group {group}: {errors} in {steps} ({percent.to_fixed(1)}%)\n")
    }

    for check in @limits { lines.add("  {check}\n") }
    lines
  }
}

// Takes the report on a side of a Split, where every group has true steps.
internal fn Judgment.of(report: Report, limits: [Limit]) -> Judgment {
  var by_group = Map<Text, ErrorRate>()
  for group, tally in report.by_group {
    excused = limits.sum(limit => {
      report.by_group_and_activity.get((group, limit.activity))?.invented else 0
    })

    by_group[group] = ErrorRate { errors: tally.errors() - excused, true_steps: tally.true_steps }
  }

  checks = limits.map(limit => LimitCheck { limit, verdict: verdict_on(report, limit) })
  Judgment { by_group, limits: checks }
}

fn verdict_on(report: Report, limit: Limit) -> Verdict {
  rate = report.rates.get(limit.activity) else return :not_checked
  if rate.is_at_most(limit.per_hour) { :met(rate) } else { :exceeded(rate) }
}
