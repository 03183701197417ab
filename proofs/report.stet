// Why cutting a recording's positions at each activity counts every one once, under its activity.
part of report

// Whether the first `count` positions are the ones that come before `at`.
spec fn is_cut(positions: [Int], count: Int, at: Int) -> Bool {
  0 <= count <= positions.size
    and every i in 0..positions.size { (i < count) == (positions[i] < at) }
}

spec fn start_of(recording: Recording, index: Int) -> Int {
  if 0 <= index < recording.activities.size {
    recording.activities[index].start
  } else {
    recording.samples.size
  }
}

// Whether the samples from `start` up to the label at this index already have its activity.
spec fn is_under_way(recording: Recording, index: Int, start: Int) -> Bool {
  0 <= start <= start_of(recording, index) and every at in start..start_of(recording, index) {
    recording.activities.get(index)?.name == activity_at(recording, at)
  }
}

proof fn activity_adds_its_own(
  query: Query,
  recording: Recording,
  index: Int,
  start: Int,
  positions: [Int],
  from: Int,
  to: Int,
) {
  require 0 <= index < recording.activities.size, is_under_way(recording, index, start)

  spec end = start_of(recording, index + 1)

  require is_cut(positions, from, start), is_cut(positions, to, end), from <= to

  spec name = recording.activities[index].name
  claim query.before(end, positions, recording) - query.before(start, positions, recording)
    == if query.accepts(recording.group, name, recording.person, recording.name) {
      query.among(positions[from..to])
    } else {
      0
    }

  prove every at in start..end { activity_at(recording, at) == name }

  prove every n in 0..positions.size + 1 {
    query.before(end, positions[..n], recording) - query.before(start, positions[..n], recording)
      == if query.accepts(recording.group, name, recording.person, recording.name) {
        query.among(positions[min(n, from)..min(n, to)])
      } else {
        0
      }
  }
}

proof fn nothing_comes_first(query: Query, positions: [Int], recording: Recording) {
  require every at in positions { at >= 0 }
  claim query.before(0, positions, recording) == 0
}

// How much a query's answer grew from one report to another.
spec fn has_gained(before: Report, after: Report, query: Query, gain: Int) -> Bool {
  (query.figure is not :mistakes(_)
      or query.of_stretches(after.stretches) == query.of_stretches(before.stretches) + gain)
    and (not query.is_tallied() or query.of_tallies(after) == query.of_tallies(before) + gain)
}

// The answer that one recording's tallies give, to a query that's tallied.
spec fn Query.of_activities(self, group: Text, tallies: [MapEntry<Str, Tally>]) -> Int {
  tallies.sum(entry => if fits(@group, group) and fits(@activity, entry.key) {
    @of_tally(entry.value)
  } else {
    0
  })
}

spec fn of_group(figure: Figure, group: Text) -> Query {
  Query { figure, group, activity: none, person: none, recording: none, position: none }
}

proof fn group_has_all_or_none(
  figure: Figure,
  group: Text,
  settings: Settings,
  recording: Recording,
  tolerance: Span,
) {
  spec query = of_group(figure, group)
  spec positions = query.positions(settings, recording, tolerance)
  claim query.of_recording(settings, recording, tolerance)
    == if recording.group == group { positions.size } else { 0 }

  unfold query.of_recording(settings, recording, tolerance)
  unfold query.before(recording.samples.size, positions, recording)
}

// A report's row for a group has the numbers that the choice is made by.
pub proof fn group_has_its_errors(report: Report, study: plain.Study, candidate: Int, group: Text) {
  require 0 <= candidate < study.candidates.size

  spec (settings, recordings, tolerance) =
    (study.candidates[candidate], study.recordings, study.tolerance)

  require report.is_right_for(settings, recordings, tolerance)

  spec tally = report.by_group.get(group) else Tally {}
  claim tally.true_steps == study.true_steps(group)
  claim tally.missed + tally.invented == study.errors_in(candidate, group)

  (marked, missed, invented) = (
    of_group(:true_steps, group),
    of_group(:mistakes(:missed), group),
    of_group(:mistakes(:invented), group),
  )
  prove every at, recording in recordings {
    is_member = recording.group == group
    marked.of_recording(settings, recording, tolerance)
        == (if is_member { recording.marks.size } else { 0 })
      and missed.of_recording(settings, recording, tolerance)
          + invented.of_recording(settings, recording, tolerance)
        == if is_member { study.errors_at(candidate, at) } else { 0 }
  } by {
    group_has_all_or_none(:true_steps, group, settings, recording, tolerance)
  }

  prove marked.of_tallies(report) == marked.of_plain_run(settings, recordings, tolerance)
  prove every n in 0..recordings.size + 1 {
    missed.of_plain_run(settings, recordings[..n], tolerance)
        + invented.of_plain_run(settings, recordings[..n], tolerance)
      == range_list(0, n)
        .sum(at => if recordings[at].group == group { study.errors_at(candidate, at) } else { 0 })
  }
}

spec fn of_activity(figure: Figure, group: Text?, activity: Text) -> Query {
  Query { figure, group, activity, person: none, recording: none, position: none }
}

proof fn activity_has_its_own(
  figure: Figure,
  group: Text?,
  activity: Text,
  settings: Settings,
  recording: Recording,
  tolerance: Span,
) {
  spec query = of_activity(figure, group, activity)
  spec positions = query.positions(settings, recording, tolerance)
  claim query.of_recording(settings, recording, tolerance)
    == if fits(group, recording.group) { count_under(positions, recording, activity) } else { 0 }

  unfold query.of_recording(settings, recording, tolerance)
}

// A report's row for an activity has the numbers that its rate is made from.
proof fn activity_has_its_tally(
  report: Report,
  activity: Text,
  settings: Settings,
  recordings: [Recording],
  tolerance: Span,
) {
  require report.has_counts_for(settings, recordings, tolerance)

  spec tally = report.by_activity.get(activity) else Tally {}
  claim tally.samples == plain.samples_under(activity, recordings)
  claim tally.invented == plain.all_invented_under(activity, settings, recordings, tolerance)

  (labeled, invented) =
    (of_activity(:samples, none, activity), of_activity(:mistakes(:invented), none, activity))
  prove every each in recordings {
    labeled.of_recording(settings, each, tolerance)
        == count_under(range_list(0, each.samples.size), each, activity)
      and invented.of_recording(settings, each, tolerance)
        == plain.invented_under(activity, settings, each, tolerance)
  } by {
    activity_has_its_own(:samples, none, activity, settings, each, tolerance)
    activity_has_its_own(:mistakes(:invented), none, activity, settings, each, tolerance)
  }

  prove invented.of_tallies(report) == invented.of_plain_run(settings, recordings, tolerance)
}

// A report's row for a group and an activity has the steps that a limit would answer for.
pub proof fn pair_has_its_steps(
  report: Report,
  group: Text,
  activity: Text,
  settings: Settings,
  recordings: [Recording],
  tolerance: Span,
) {
  require report.is_right_for(settings, recordings, tolerance)
  claim (report.by_group_and_activity.get((group, activity))?.invented else 0)
    == plain.all_invented_under(activity, settings, plain.members_of(group, recordings), tolerance)

  invented = of_activity(:mistakes(:invented), group, activity)
  prove every each in recordings {
    invented.of_recording(settings, each, tolerance)
      == if each.group == group {
        plain.invented_under(activity, settings, each, tolerance)
      } else {
        0
      }
  } by {
    activity_has_its_own(:mistakes(:invented), group, activity, settings, each, tolerance)
  }

  unfold report.is_right_for(settings, recordings, tolerance)
}
