// The terms of a Report's claims. None of this is compiled.
//
// A Query counts something, such as a group's missed steps, or the times that one step of one
// recording was invented. A report is right if it answers every query as the plain detector does.
part of report

spec type Figure = samples | true_steps | mistakes(MistakeKind)

// A field that's none accepts anything.
spec data Query {
  figure: Figure,
  group: Text?,
  activity: Text?,
  person: Text?,
  recording: Text?,
  position: Int?,
}

spec fn Query.accepts(self, group: Text, activity: Text, person: Text, recording: Text) -> Bool {
  fits(@group, group)
    and fits(@activity, activity)
    and fits(@person, person)
    and fits(@recording, recording)
}

spec fn fits(wanted: Text?, name: Text) -> Bool { wanted is none or wanted == name }

spec fn Query.accepts_position(self, at: Int) -> Bool {
  @position is not some(wanted) or wanted == at
}

spec fn Query.among(self, positions: [Int]) -> Int { positions.count(at => @accepts_position(at)) }

// The right answer.
spec fn Query.of_plain_run(
  self,
  settings: Settings,
  recordings: [Recording],
  tolerance: Span,
) -> Int {
  recordings.sum(recording => @of_recording(settings, recording, tolerance))
}

spec fn Query.of_recording(self, settings: Settings, recording: Recording, tolerance: Span) -> Int {
  opaque

  @before(recording.samples.size, @positions(settings, recording, tolerance), recording)
}

spec fn Query.positions(self, settings: Settings, recording: Recording, tolerance: Span) -> [Int] {
  match @figure {
    :samples => range_list(0, recording.samples.size)
    :true_steps => recording.marks
    :mistakes(:missed) => plain.missed(settings, recording, tolerance)
    :mistakes(:invented) => plain.invented(settings, recording, tolerance)
  }
}

spec fn Query.before(self, end: Int, positions: [Int], recording: Recording) -> Int {
  opaque

  positions.count(at => {
    at < end
      and @accepts_position(at)
      and @accepts(recording.group, activity_at(recording, at), recording.person, recording.name)
  })
}

// The answer that stretches give, to a query about mistakes.
spec fn Query.of_stretches(self, stretches: [Stretch]) -> Int {
  stretches.sum(stretch => @of_stretch(stretch))
}

spec fn Query.of_stretch(self, stretch: Stretch) -> Int {
  is_wanted = @figure == :mistakes(stretch.kind)
    and @accepts(stretch.group, stretch.activity, stretch.person, stretch.recording)
  if is_wanted { @among(stretch.steps) } else { 0 }
}

spec fn Query.is_tallied(self) -> Bool {
  @person is none and @recording is none and @position is none
}

// The answer that a report's tallies give, to a query that's tallied.
spec fn Query.of_tallies(self, report: Report) -> Int {
  match (@group, @activity) {
    (none, none) => @of_tally(report.total)
    (some(group), none) => @of_tally(report.by_group.get(group))
    (none, some(activity)) => @of_tally(report.by_activity.get(activity))
    (some(group), some(activity)) => @of_tally(report.by_group_and_activity.get((group, activity)))
  }
}

spec fn Query.of_tally(self, tally: Tally?) -> Int {
  counts = tally else return 0
  match @figure {
    :samples => counts.samples
    :true_steps => counts.true_steps
    :mistakes(:missed) => counts.missed
    :mistakes(:invented) => counts.invented
  }
}

// Whether it has the right counts, and the rate of each activity that the recordings have.
pub spec fn Report.is_right_for(
  self,
  settings: Settings,
  recordings: [Recording],
  tolerance: Span,
) -> Bool {
  opaque

  @has_counts_for(settings, recordings, tolerance) and every activity: Text {
    match @rates.get(activity) {
      some(rate) => plain.is_rate_of(rate, activity, settings, recordings, tolerance)
      none => plain.samples_under(activity, recordings) == 0
    }
  }
}

// Whether the stretches hold each of the plain detector's mistakes once, under the right names, and
// nothing else, and whether the tallies count those same mistakes.
spec fn Report.has_counts_for(
  self,
  settings: Settings,
  recordings: [Recording],
  tolerance: Span,
) -> Bool {
  opaque

  every query: Query {
    answer = query.of_plain_run(settings, recordings, tolerance)
    (query.figure is not :mistakes(_) or query.of_stretches(@stretches) == answer)
      and (not query.is_tallied() or query.of_tallies(self) == answer)
  }
}
