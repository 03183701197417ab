// Why cutting a recording's positions at each activity counts every one once, under its activity.
part of report

spec fn Passage.is_in_order(self) -> Bool {
  @start <= @end
    and are_between(@marks, @start, @end)
    and are_between(@missed, @start, @end)
    and are_between(@invented, @start, @end)
}

spec fn Passage.is_cut_into(self, first: Passage, rest: Passage) -> Bool {
  first.is_in_order()
    and rest.is_in_order()
    and (first.start, first.end, rest.end) == (@start, rest.start, @end)
    and first.marks + rest.marks == @marks
    and first.missed + rest.missed == @missed
    and first.invented + rest.invented == @invented
}

spec fn Query.positions_in(self, passage: Passage) -> [Int] {
  match @figure {
    :samples => range_list(passage.start, passage.end)
    :true_steps => passage.marks
    :mistakes(:missed) => passage.missed
    :mistakes(:invented) => passage.invented
  }
}

// The right answer for a passage.
spec fn Query.of_passage(self, passage: Passage, recording: Recording) -> Int {
  @before(recording.samples.size, @positions_in(passage), recording)
}

// The answer that a passage gives, if all of it is taken to be under this activity.
spec fn Query.of_bout(self, passage: Passage, recording: Recording, activity: Text) -> Int {
  is_wanted = @accepts(recording.group, activity, recording.person, recording.name)
  if is_wanted { @among(@positions_in(passage)) } else { 0 }
}

proof fn bout_adds_its_own(
  both: Passage,
  first: Passage,
  rest: Passage,
  recording: Recording,
  activity: Text,
) {
  require both.is_cut_into(first, rest), both.end == recording.samples.size
  require every at in first.start..first.end { activity_at(recording, at) == activity }
  claim every query: Query {
    query.of_passage(both, recording)
      == query.of_bout(first, recording, activity) + query.of_passage(rest, recording)
  } by {
    prove query.positions_in(both) == query.positions_in(first) + query.positions_in(rest)
  }
}

proof fn nothing_is_left(query: Query, rest: Passage, recording: Recording) {
  require rest.is_in_order(), rest.start == rest.end
  claim query.of_passage(rest, recording) == 0
}

// How much a query's answer grew from one report to another.
spec fn has_gained(before: Report, after: Report, query: Query, gain: Int) -> Bool {
  (query.figure is not :mistakes(_)
      or query.of_stretches(after.stretches) == query.of_stretches(before.stretches) + gain)
    and (not query.is_tallied() or query.of_tallies(after) == query.of_tallies(before) + gain)
}

// The answer that one recording's tallies give, to a query that's tallied.
spec fn Query.of_activities(self, group: Text, tallies: [MapEntry<Str, Tally>]) -> Int {
  tallies.sum(entry => if fits(@group, group) and fits(@activity, entry.key) {
    @of_tally(entry.value)
  } else {
    0
  })
}

spec fn of_group(figure: Figure, group: Text) -> Query {
  Query { figure, group, activity: none, person: none, recording: none, position: none }
}

proof fn group_has_all_or_none(
  figure: Figure,
  group: Text,
  settings: Settings,
  recording: Recording,
  tolerance: Span,
) {
  spec query = of_group(figure, group)
  spec positions = query.positions(settings, recording, tolerance)
  claim query.of_recording(settings, recording, tolerance)
    == if recording.group == group { positions.size } else { 0 }

  unfold query.of_recording(settings, recording, tolerance)
  unfold query.before(recording.samples.size, positions, recording)
}

// A report's row for a group has the numbers that the choice is made by.
pub proof fn group_has_its_errors(report: Report, study: plain.Study, candidate: Int, group: Text) {
  require 0 <= candidate < study.candidates.size

  spec (settings, recordings, tolerance) =
    (study.candidates[candidate], study.recordings, study.tolerance)

  require report.is_right_for(settings, recordings, tolerance)

  spec tally = report.by_group.get(group) else Tally {}
  claim tally.true_steps == study.true_steps(group)
  claim tally.missed + tally.invented == study.errors_in(candidate, group)

  (marked, missed, invented) = (
    of_group(:true_steps, group),
    of_group(:mistakes(:missed), group),
    of_group(:mistakes(:invented), group),
  )
  prove every at, recording in recordings {
    is_member = recording.group == group
    marked.of_recording(settings, recording, tolerance)
        == (if is_member { recording.marks.size } else { 0 })
      and missed.of_recording(settings, recording, tolerance)
          + invented.of_recording(settings, recording, tolerance)
        == if is_member { study.errors_at(candidate, at) } else { 0 }
  } by {
    group_has_all_or_none(:true_steps, group, settings, recording, tolerance)
  }

  prove marked.of_tallies(report) == marked.of_plain_run(settings, recordings, tolerance)
  prove every n in 0..recordings.size + 1 {
    missed.of_plain_run(settings, recordings[..n], tolerance)
        + invented.of_plain_run(settings, recordings[..n], tolerance)
      == range_list(0, n)
        .sum(at => if recordings[at].group == group { study.errors_at(candidate, at) } else { 0 })
  }
}

spec fn of_activity(figure: Figure, group: Text?, activity: Text) -> Query {
  Query { figure, group, activity, person: none, recording: none, position: none }
}

proof fn activity_has_its_own(
  figure: Figure,
  group: Text?,
  activity: Text,
  settings: Settings,
  recording: Recording,
  tolerance: Span,
) {
  spec query = of_activity(figure, group, activity)
  spec positions = query.positions(settings, recording, tolerance)
  claim query.of_recording(settings, recording, tolerance)
    == if fits(group, recording.group) { count_under(positions, recording, activity) } else { 0 }

  unfold query.of_recording(settings, recording, tolerance)
}

// A report's row for an activity has the numbers that its rate is made from.
proof fn activity_has_its_tally(
  report: Report,
  activity: Text,
  settings: Settings,
  recordings: [Recording],
  tolerance: Span,
) {
  require report.has_counts_for(settings, recordings, tolerance)

  spec tally = report.by_activity.get(activity) else Tally {}
  claim tally.samples == plain.samples_under(activity, recordings)
  claim tally.invented == plain.all_invented_under(activity, settings, recordings, tolerance)

  (labeled, invented) =
    (of_activity(:samples, none, activity), of_activity(:mistakes(:invented), none, activity))
  prove every each in recordings {
    labeled.of_recording(settings, each, tolerance)
        == count_under(range_list(0, each.samples.size), each, activity)
      and invented.of_recording(settings, each, tolerance)
        == plain.invented_under(activity, settings, each, tolerance)
  } by {
    activity_has_its_own(:samples, none, activity, settings, each, tolerance)
    activity_has_its_own(:mistakes(:invented), none, activity, settings, each, tolerance)
  }

  prove invented.of_tallies(report) == invented.of_plain_run(settings, recordings, tolerance)
}

// A report's row for a group and an activity has the steps that a limit would answer for.
pub proof fn pair_has_its_steps(
  report: Report,
  group: Text,
  activity: Text,
  settings: Settings,
  recordings: [Recording],
  tolerance: Span,
) {
  require report.is_right_for(settings, recordings, tolerance)
  claim (report.by_group_and_activity.get((group, activity))?.invented else 0)
    == plain.all_invented_under(activity, settings, plain.members_of(group, recordings), tolerance)

  invented = of_activity(:mistakes(:invented), group, activity)
  prove every each in recordings {
    invented.of_recording(settings, each, tolerance)
      == if each.group == group {
        plain.invented_under(activity, settings, each, tolerance)
      } else {
        0
      }
  } by {
    activity_has_its_own(:mistakes(:invented), group, activity, settings, each, tolerance)
  }

  unfold report.is_right_for(settings, recordings, tolerance)
}
