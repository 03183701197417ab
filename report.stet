// Runs one candidate over recordings, and says where it went wrong.
part passage, queries, proofs/report

import parallel
import unicode
import ./abreast
import ./detector { Settings }
import ./matching { Mistakes }
import ./peaks { lane_count }
import ./plain
import ./positions { are_between }
import ./rate { Rate }
import ./recording {
  MixedSampleRates, Recording, SampleRate, Span, activity_at, check_one_rate, count_under,
  have_one_rate, samples_in,
}

// How far a counted step may be from its mark. This is half of the slowest gap that the standard
// grid takes, so a step anywhere in a steady walk has a mark.
pub const default_tolerance = 800ms

pub data Tally { samples: Size = 0, true_steps: Size = 0, missed: Size = 0, invented: Size = 0 }

pub fn Tally.errors(self) -> Size { @missed + @invented }

// Returns none where there were no true steps, as in a car ride.
pub fn Tally.error_percent(self) -> F64? {
  if @true_steps == 0 { none } else { 100.0 * F64(@errors()) / F64(@true_steps) }
}

fn Tally.add(edit self, other: Tally) {
  @samples += other.samples
  @true_steps += other.true_steps
  @missed += other.missed
  @invented += other.invented
}

pub type MistakeKind = missed | invented

// Mistakes of one kind in a row, within one activity, with no correct step between them.
pub data Stretch {
  kind: MistakeKind,
  person: Text,
  group: Text,
  recording: Text,
  activity: Text,
  // The position in the recording of each mark that was missed, or each step that was invented.
  steps: List<Size>,
} where steps.size > 0

pub fn Stretch.first(self) -> Size { @steps[0] }

pub fn Stretch.last(self) -> Size { @steps[@steps.size - 1] }

Stretch is Shown {
  fn text(self) -> Text {
    mistakes = "{@kind.name} {@steps.size.with_noun("step", "steps")}"
    "{@person}, {@recording}, samples {@first()} to {@last()} ({@activity}): {mistakes}"
  }
}

pub data Report {
  total: Tally = Tally {},
  by_group: Map<Text, Tally> = Map(),
  by_activity: Map<Text, Tally> = Map(),
  by_group_and_activity: Map<(Text, Text), Tally> = Map(),
  // How often steps were invented under each activity.
  rates: Map<Text, Rate> = Map(),
  // In the order of the recordings, and then of time.
  stretches: List<Stretch> = [],
}

// Returns the errors that these settings make. A new detector starts on each recording.
pub fn Report.of(
  settings: Settings,
  recordings: [Recording],
  tolerance: Span = default_tolerance,
) -> Report fails MixedSampleRates {
  claim succeeds == have_one_rate(recordings)
  claim if succeeds { result.is_right_for(settings, recordings, tolerance) }

  check_one_rate(recordings)
  Report.with_errors(settings, recordings, tolerance).0
}

// Also returns the number of errors in each recording. It doesn't compare the recordings' rates, so
// it's for those that are known to have one, as a Split's do.
internal fn Report.with_errors(
  settings: Settings,
  recordings: [Recording],
  tolerance: Span,
) -> (Report, List<Size>) {
  claim result.0.is_right_for(settings, recordings, tolerance)
  claim result.1.size == recordings.size
  claim every i, recording in recordings {
    result.1[i] == plain.errors(settings, recording, tolerance)
  }

  count = batch_count(recordings.size)
  parts = parallel.filled_by(count, index => {
    batch = recordings[
      batch_start(recordings.size, count, index)..batch_start(recordings.size, count, index + 1)
    ]
    Report.of_batch(settings, batch, tolerance)
  })

  var report = Report {}, errors = List<Size>()
  report.stretches.reserve_exact(parts.sum(part => part.0.stretches.size))
  for index, (part, more) in take parts {
    spec done = batch_start(recordings.size, count, index)

    invariant report.has_counts_for(settings, recordings[..done], tolerance)
    invariant errors.size == done and every i in 0..done {
      errors[i] == plain.errors(settings, recordings[i], tolerance)
    }

    spec end = batch_start(recordings.size, count, index + 1)
    prove done <= end and part.has_counts_for(settings, recordings[done..end], tolerance)

    report.merge(part)
    errors.extend(more)
  }

  if recordings.first() is some(first) {
    report.rates = rates_of(report.by_activity, first.sample_rate)
  }

  prove report.has_counts_for(settings, recordings, tolerance)

  prove every activity: Text {
    tally = report.by_activity.get(activity) else Tally {}
    tally.samples == plain.samples_under(activity, recordings)
      and tally.invented == plain.all_invented_under(activity, settings, recordings, tolerance)
  } by {
    activity_has_its_tally(report, activity, settings, recordings, tolerance)
  }

  (report, errors)
}

fn rates_of(by_activity: Map<Text, Tally>, sample_rate: SampleRate) -> Map<Text, Rate> {
  claim every activity: Text {
    match (result.get(activity), by_activity.get(activity)) {
      (some(rate), some(tally)) => (rate.invented, rate.samples, rate.sample_rate)
        == (tally.invented, tally.samples, sample_rate)
      (none, none) => true
      else => false
    }
  }

  var rates = Map<Text, Rate>()
  for activity, tally in by_activity {
    rates[activity] = Rate { invented: tally.invented, samples: tally.samples, sample_rate }
  }

  rates
}

// A batch needn't fill the lanes, since most of its time goes on each recording's own work. So
// there's a multiple of four of them, to keep the cores evenly busy.
fn batch_count(recordings: Size) -> Size {
  claim (result == 0) == (recordings == 0)

  min(recordings.ceil_div(lane_count).round_up(4), recordings)
}

fn batch_start(recordings: Size, count: Size, index: Size) -> Size {
  if index >= count { recordings } else { Size(i128(recordings) * index / count) }
}

fn Report.of_batch(
  settings: Settings,
  batch: [Recording],
  tolerance: Span,
) -> (Report, List<Size>) {
  claim result.0.has_counts_for(settings, batch, tolerance) by {
    unfold result.0.has_counts_for(settings, batch, tolerance)
  }

  claim result.1.size == batch.size
  claim every i, recording in batch { result.1[i] == plain.errors(settings, recording, tolerance) }

  var report = Report {}, errors = List<Size>()
  for index, steps in abreast.find_steps(settings, batch) {
    invariant every query: Query {
      has_gained(Report {}, report, query, query.of_plain_run(settings, batch[..index], tolerance))
    }

    invariant errors.size == index
      and every i in 0..index { errors[i] == plain.errors(settings, batch[i], tolerance) }

    errors.push(report.add(batch[index], steps, tolerance, proof_only(settings)))
  }

  (report, errors)
}

// Adds the steps that were counted in a recording, and returns the number of errors.
fn Report.add(
  edit self,
  recording: Recording,
  steps: [Size],
  tolerance: Span,
  settings: ProofOnly<Settings>,
) -> Size {
  proved require steps == settings.steps_in(recording.samples)
  claim result == plain.errors(settings, recording, tolerance) by {
    unfold plain.errors(settings, recording, tolerance)
  }

  claim every query: Query {
    has_gained(old self, self, query, query.of_recording(settings, recording, tolerance))
  } by {
    unfold query.of_recording(settings, recording, tolerance)
  }

  reach = samples_in(tolerance, recording.sample_rate)
  mistakes = matching.find_mistakes(recording.marks, steps, reach)
  var rest = Passage.whole(recording, steps, mistakes), by_activity = Map<Str, Tally>()
  spec whole = rest
  bouts = recording.bouts()
  for index, bout in bouts {
    invariant rest.is_in_order() and rest.end == recording.samples.size
    invariant rest.start == (bouts.get(index - 1)?.end else 0)
    invariant every query: Query {
      done = query.of_passage(whole, recording) - query.of_passage(rest, recording)
      (query.figure is not :mistakes(_)
          or query.of_stretches(@stretches) == query.of_stretches(old @stretches) + done)
        and (not query.is_tallied()
          or query.of_activities(recording.group, by_activity.entry_list()) == done)
    }

    spec before = rest
    passage = rest.cut_before(bout.end)
    proof bout_adds_its_own(before, passage, rest, recording, bout.activity)
    add_to_activity(edit by_activity, bout.activity, passage.tally())
    @stretches.append(passage.stretches(recording, bout.activity))
  }

  prove every query: Query { query.of_passage(rest, recording) == 0 } by {
    nothing_is_left(query, rest, recording)
  }

  @add_tallies(recording.group, by_activity)
  mistakes.missed.size + mistakes.invented.size
}

fn add_to_activity(edit tallies: Map<Str, Tally>, activity: Str, tally: Tally) {
  from activity

  claim every query: Query {
    every group: Text {
      query.of_activities(group, tallies.entry_list())
        == query.of_activities(group, (old tallies).entry_list())
          + if fits(query.group, group) and fits(query.activity, activity) {
            query.of_tally(tally)
          } else {
            0
          }
    }
  }

  tallies.get_or_insert(activity, Tally {}).add(tally)
}

// Adds one recording's tallies.
fn Report.add_tallies(edit self, group: Str, by_activity: Map<Str, Tally>) {
  claim @stretches == old @stretches
  claim every query: Query {
    query.of_tallies(self)
      == query.of_tallies(old self) + query.of_activities(group, by_activity.entry_list())
  }

  entries = by_activity.entry_list()
  for index, entry in entries {
    invariant every query: Query {
      query.of_tallies(self)
        == query.of_tallies(old self) + query.of_activities(group, entries[..index])
    }

    (activity, tally) = (entry.key, entry.value)
    @total.add(tally)
    @by_group.get_or_insert(group, Tally {}).add(tally)
    @by_activity.get_or_insert(activity, Tally {}).add(tally)
    @by_group_and_activity.get_or_insert((group, activity), Tally {}).add(tally)
  }
}

// Adds a report on later recordings.
fn Report.merge(edit self, take later: Report) {
  claim @stretches == old @stretches + later.stretches
  claim every query: Query {
    query.of_tallies(self) == query.of_tallies(old self) + query.of_tallies(later)
  }

  @total.add(later.total)
  merge_tallies(edit @by_group, later.by_group)
  merge_tallies(edit @by_activity, later.by_activity)
  merge_tallies(edit @by_group_and_activity, later.by_group_and_activity)
  @stretches.append(take later.stretches)
}

fn merge_tallies<K: Key + Copy + Owned>(edit tallies: Map<K, Tally>, later: Map<K, Tally>) {
  from later

  claim every query: Query {
    every key: K {
      query.of_tally(tallies.get(key))
        == query.of_tally((old tallies).get(key)) + query.of_tally(later.get(key))
    }
  }

  for name, tally in later {
    invariant every query: Query {
      every key: K {
        query.of_tally(tallies.get(key))
          == query.of_tally((old tallies).get(key))
            + if _rest.has(key) { 0 } else { query.of_tally(later.get(key)) }
      }
    }

    tallies.get_or_insert(name, Tally {}).add(tally)
  }
}

// A table of the errors by group and by activity, with each activity's rate.
Report is Shown {
  fn text(self) -> Text {
    var rows: List<List<Text>> = [
      ["", "true steps", "missed", "invented", "error", "invented an hour"],
    ]
    for group, tally in @by_group { rows.push(row("group: {group}", tally)) }
    for activity, tally in @by_activity {
      var cells = row("activity: {activity}", tally)
      if @rates.get(activity) is some(rate) { cells.push("{rate}") }
      rows.push(cells)
    }

    rows.push(row("total", @total))
    unicode.format_table(rows, [:left, :right, :right, :right, :right, :right])
  }
}

fn row(title: Str, tally: Tally) -> List<Text> {
  error: Text = if tally.error_percent() is some(percent) { "{percent.to_fixed(1)}%" } else { "-" }
  [
    title,
    tally.true_steps.with_commas(),
    tally.missed.with_commas(),
    tally.invented.with_commas(),
    error,
  ]
}
