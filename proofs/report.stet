// Why cutting a recording's positions at each activity counts every one once, under its activity.
part of report

// Whether the first `count` positions are the ones that come before `at`.
spec fn is_cut(positions: [Int], count: Int, at: Int) -> Bool {
  0 <= count <= positions.size
    and every i in 0..positions.size { (i < count) == (positions[i] < at) }
}

spec fn start_of(recording: Recording, index: Int) -> Int {
  if 0 <= index < recording.activities.size {
    recording.activities[index].start
  } else {
    recording.samples.size
  }
}

proof fn activity_adds_its_own(
  query: Query,
  recording: Recording,
  index: Int,
  positions: [Int],
  from: Int,
  to: Int,
) {
  require 0 <= index < recording.activities.size

  spec (start, end) = (start_of(recording, index), start_of(recording, index + 1))

  require is_cut(positions, from, start), is_cut(positions, to, end), from <= to

  spec name = recording.activities[index].name
  claim query.before(end, positions, recording) - query.before(start, positions, recording)
    == if query.accepts(recording.group, name, recording.person, recording.name) {
      query.among(positions[from..to])
    } else {
      0
    }

  prove every at in start..end { activity_at(recording, at) == name } by {
    unfold activity_at(recording, at)
  }

  prove every n in 0..positions.size + 1 {
    query.before(end, positions[..n], recording) - query.before(start, positions[..n], recording)
      == if query.accepts(recording.group, name, recording.person, recording.name) {
        query.among(positions[min(n, from)..min(n, to)])
      } else {
        0
      }
  } by {
    unfold query.before(end, positions[..n], recording)
    unfold query.before(start, positions[..n], recording)
  }
}

proof fn nothing_comes_first(query: Query, positions: [Int], recording: Recording) {
  require every at in positions { at >= 0 }
  claim query.before(0, positions, recording) == 0

  unfold query.before(0, positions, recording)
}

// How much a query's answer grew from one report to another.
spec fn has_gained(before: Report, after: Report, query: Query, gain: Int) -> Bool {
  (query.figure is not :mistakes(_)
      or query.of_stretches(after.stretches) == query.of_stretches(before.stretches) + gain)
    and (not query.is_tallied() or query.of_tallies(after) == query.of_tallies(before) + gain)
}

// The answer that one recording's tallies give, to a query that's tallied.
spec fn Query.of_activities(self, group: Text, tallies: [MapEntry<Str, Tally>]) -> Int {
  tallies.sum(entry => if fits(@group, group) and fits(@activity, entry.key) {
    @of_tally(entry.value)
  } else {
    0
  })
}
