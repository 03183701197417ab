// The rules of SPEC.md and NOTES.md, written slowly and plainly. This calls the plain detector and
// none of the package's other logic, so that one slip can't be in both the code and its check.
import ./choice { ErrorRate }
import ./detector { Settings }
import ./limits { Judgment, Limit, LimitCheck }
import ./matching { Mistakes }
import ./rate { Rate }
import ./recording { Activity, Recording, Span }
import ./report { MistakeKind, Report, Stretch, Tally }

fn closest(positions: [Size], to: Size) -> Size? {
  positions.min_by(position => ((position - to).abs(), position))
}

// Tries every pair of a mark and a step.
pub fn mistakes(marks: [Size], steps: [Size], reach: Size) -> Mistakes {
  owned = steps.map(step => (step, closest(marks, step)))
  var missed = List<Size>(), right = List<Size>()
  for mark in marks {
    own = owned.filter(((step, owner)) => owner == mark and (step - mark).abs() <= reach)
    if closest(own.map(pair => pair.0), mark) is some(step) {
      right.push(step)
    } else {
      missed.push(mark)
    }
  }

  Mistakes { missed, invented: steps.filter(step => not right.has(step)) }
}

fn reach_in(recording: Recording, tolerance: Span) -> Size {
  tolerance.micros() * recording.sample_rate / 1_000_000
}

pub fn report_of(settings: Settings, recordings: [Recording], tolerance: Span) -> Report {
  var made = Report {}
  for recording in recordings {
    steps = settings.find_steps(recording.samples)
    wrong = mistakes(recording.marks, steps, reach_in(recording, tolerance))
    changes = new_activities(recording)
    for index, activity in changes {
      (start, end) = (activity.start, changes.get(index + 1)?.start else recording.samples.size)
      missed = wrong.missed.filter(at => start <= at < end)
      invented = wrong.invented.filter(at => start <= at < end)
      tally = Tally {
        samples: end - start,
        true_steps: recording.marks.count(at => start <= at < end),
        missed: missed.size,
        invented: invented.size,
      }

      (group, name) = (recording.group, activity.name)
      made.total = plus(made.total, tally)
      made.by_group[group] = plus(made.by_group.get(group), tally)
      made.by_activity[name] = plus(made.by_activity.get(name), tally)
      made.by_group_and_activity[(group, name)] =
        plus(made.by_group_and_activity.get((group, name)), tally)
      both = stretches(:missed, missed, recording.marks, recording, name)
        + stretches(:invented, invented, steps, recording, name)
      made.stretches.append(both.sorted_by(stretch => stretch.steps[0]))
    }
  }

  for name, tally in made.by_activity {
    sample_rate = recordings[0].sample_rate
    made.rates[name] = Rate { invented: tally.invented, samples: tally.samples, sample_rate }
  }

  made
}

// The same activity again isn't a new activity.
fn new_activities(recording: Recording) -> List<Activity> {
  var changes = List<Activity>()
  for label in recording.activities {
    if changes.last()?.name != label.name { changes.push(label) }
  }

  changes
}

fn plus(earlier: Tally?, more: Tally) -> Tally {
  so_far = earlier else Tally {}
  Tally {
    samples: so_far.samples + more.samples,
    true_steps: so_far.true_steps + more.true_steps,
    missed: so_far.missed + more.missed,
    invented: so_far.invented + more.invented,
  }
}

fn stretches(
  kind: MistakeKind,
  wrong: [Size],
  all: [Size],
  recording: Recording,
  activity: Str,
) -> List<Stretch> {
  var runs = List<List<Size>>()
  for i, at in wrong {
    goes_on = i > 0
      and at - wrong[i - 1] <= 3 * recording.sample_rate
      and not all.any(other => wrong[i - 1] < other < at)
    if goes_on { runs[runs.size - 1].push(at) } else { runs.push([at]) }
  }

  (person, group) = (recording.person, recording.group)
  runs.map(steps => Stretch { kind, person, group, recording: recording.name, activity, steps })
}

// Runs every candidate on every recording. The counts are small enough for floats to be exact
// about ties.
pub fn best_index(candidates: [Settings], recordings: [Recording], tolerance: Span) -> Size {
  index = candidates.find_min_by(settings => {
    made = report_of(settings, recordings, tolerance)
    errors = made.by_group.map((_, all) => F64(all.missed + all.invented) / F64(all.true_steps))
    (errors.max() else panic("there are groups"), made.total.missed + made.total.invented)
  })

  index else panic("there are candidates")
}

// Counts the judged errors in the stretches. The limits' names are in lower case.
pub fn judgment(
  settings: Settings,
  recordings: [Recording],
  tolerance: Span,
  limits: [Limit],
) -> Judgment {
  made = report_of(settings, recordings, tolerance)
  judged = made.stretches.filter(stretch => {
    stretch.kind == :missed or not limits.any(limit => limit.activity == stretch.activity)
  })

  var by_group = Map<Text, ErrorRate>()
  for group, members in recordings.group_by(recording => recording.group) {
    by_group[group] = ErrorRate {
      errors: judged.sum(stretch => if stretch.group == group { stretch.steps.size } else { 0 }),
      true_steps: members.sum(recording => recording.marks.size),
    }
  }

  checks = limits.map(limit => LimitCheck {
    limit,
    verdict: match made.rates.get(limit.activity) {
      none => :not_checked
      some(rate)
        if (rate.invented * 60 * 60 * rate.sample_rate).ceil_div(rate.samples) > limit.per_hour =>
          :exceeded(rate)
      some(rate) => :met(rate)
    },
  })

  Judgment { by_group, limits: checks }
}

// Returns none if no candidate meets every limit.
pub fn best_under(
  limits: [Limit],
  candidates: [Settings],
  recordings: [Recording],
  tolerance: Span,
) -> Settings? {
  var ranks = List<(F64, Int, Int)>()
  for index, settings in candidates {
    judged = judgment(settings, recordings, tolerance, limits)
    if not judged.limits.all(check => check.verdict is :met(_)) { continue }
    errors = judged.by_group.map((_, rate) => F64(rate.errors) / F64(rate.true_steps))
    total = report_of(settings, recordings, tolerance).total
    ranks.push((errors.max() else panic("there are groups"), total.missed + total.invented, index))
  }

  ranks.min_by(rank => rank).map(rank => candidates[rank.2])
}
