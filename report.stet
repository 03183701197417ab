// Runs one candidate over recordings, and says where it went wrong.
import parallel
import unicode
import ./abreast
import ./detector { Settings }
import ./matching
import ./peaks { lane_count }
import ./positions { are_inside }
import ./recording { Recording, Span, samples_in }

// How far a counted step may be from its mark.
pub const default_tolerance = 300ms

// Mistakes that are further apart than this are in separate stretches.
const longest_pause_in_stretch = 3s

pub data Tally { samples: Size = 0, true_steps: Size = 0, missed: Size = 0, invented: Size = 0 }

pub fn Tally.errors(self) -> Size { @missed + @invented }

// Returns none where there were no true steps, as in a car ride.
pub fn Tally.error_percent(self) -> F64? {
  if @true_steps == 0 { none } else { 100.0 * F64(@errors()) / F64(@true_steps) }
}

fn Tally.add(edit self, other: Tally) {
  @samples += other.samples
  @true_steps += other.true_steps
  @missed += other.missed
  @invented += other.invented
}

pub type MistakeKind = missed | invented

// Mistakes of one kind in a row, within one activity, with no correct step between them.
pub data Stretch {
  kind: MistakeKind,
  person: Text,
  group: Text,
  recording: Text,
  activity: Text,
  // The position in the recording of each mark that was missed, or each step that was invented.
  steps: List<Size>,
} where steps.size > 0

pub fn Stretch.first(self) -> Size { @steps[0] }

pub fn Stretch.last(self) -> Size { @steps[@steps.size - 1] }

Stretch is Shown {
  fn text(self) -> Text {
    mistakes = "{@kind.name} {@steps.size.with_noun("step", "steps")}"
    "{@person}, {@recording}, samples {@first()} to {@last()} ({@activity}): {mistakes}"
  }
}

pub data Report {
  total: Tally = Tally {},
  by_group: Map<Text, Tally> = Map(),
  by_activity: Map<Text, Tally> = Map(),
  by_group_and_activity: Map<(Text, Text), Tally> = Map(),
  // In the order of the recordings, and then of time.
  stretches: List<Stretch> = [],
}

// Returns the errors that these settings make. A new detector starts on each recording.
pub fn Report.of(
  settings: Settings,
  recordings: [Recording],
  tolerance: Span = default_tolerance,
) -> Report {
  Report.with_errors(settings, recordings, tolerance).0
}

// Also returns the number of errors in each recording.
internal fn Report.with_errors(
  settings: Settings,
  recordings: [Recording],
  tolerance: Span,
) -> (Report, List<Size>) {
  parts = parallel.map(batches_of(recordings), batch => {
    var part = Report {}, errors = List<Size>()
    for index, steps in abreast.find_steps(settings, batch) {
      errors.push(part.add(batch[index], steps, tolerance))
    }

    (part, errors)
  })

  var report = Report {}, errors = List<Size>()
  report.stretches.reserve_exact(parts.sum(part => part.0.stretches.size))
  for (part, more) in take parts {
    report.merge(part)
    errors.extend(more)
  }

  (report, errors)
}

// A batch needn't fill the lanes, since most of its time goes on each recording's own work. So
// there's a multiple of four of them, to keep the cores evenly busy.
fn batches_of(recordings: [Recording]) -> List<[Recording]> {
  count = min(recordings.size.ceil_div(lane_count).round_up(4), recordings.size)
  List.filled_by(
    count,
    i => recordings[recordings.size * i / count..recordings.size * (i + 1) / count],
  )
}

// Adds the steps that were counted in a recording, and returns the number of errors.
fn Report.add(edit self, recording: Recording, steps: [Size], tolerance: Span) -> Size {
  proved require are_inside(steps, recording.samples.size)

  reach = samples_in(tolerance, recording.sample_rate)
  mistakes = matching.find_mistakes(recording.marks, steps, reach)
  var next_mark: Size = 0, next_step: Size = 0, next_missed: Size = 0, next_invented: Size = 0
  var by_activity = Map<Str, Tally>()
  for index, activity in recording.activities {
    end = recording.activity_end(index)
    marks = cut_before(recording.marks, edit next_mark, end)
    counted = cut_before(steps, edit next_step, end)
    missed = cut_before(mistakes.missed, edit next_missed, end)
    invented = cut_before(mistakes.invented, edit next_invented, end)
    by_activity.get_or_insert(activity.name, Tally {}).add(Tally {
      samples: end - activity.start,
      true_steps: marks.size,
      missed: missed.size,
      invented: invented.size,
    })

    first = @stretches.size
    @stretches.append(stretches_of(:missed, missed, marks, recording, activity.name))
    @stretches.append(stretches_of(:invented, invented, counted, recording, activity.name))
    if missed.size > 0 and invented.size > 0 {
      @stretches[first..].sort_by(stretch => stretch.first())
    }
  }

  for activity, tally in by_activity {
    @total.add(tally)
    @by_group.get_or_insert(recording.group, Tally {}).add(tally)
    @by_activity.get_or_insert(activity, Tally {}).add(tally)
    @by_group_and_activity.get_or_insert((recording.group, activity), Tally {}).add(tally)
  }

  mistakes.missed.size + mistakes.invented.size
}

// Adds a report on later recordings.
fn Report.merge(edit self, take later: Report) {
  @total.add(later.total)
  for key, tally in later.by_group { @by_group.get_or_insert(key, Tally {}).add(tally) }
  for key, tally in later.by_activity { @by_activity.get_or_insert(key, Tally {}).add(tally) }
  for key, tally in later.by_group_and_activity {
    @by_group_and_activity.get_or_insert(key, Tally {}).add(tally)
  }

  @stretches.append(take later.stretches)
}

// Returns the positions from index `next` on that are before `end`, and moves `next` past them.
fn cut_before(positions: [Size], edit next: Size, end: Size) -> [Size] {
  start = next
  while next < positions.size and positions[next] < end { next += 1 }
  positions[start..next]
}

// `wrong` is some of `all`, and the rest of `all` are correct steps, which end a stretch.
fn stretches_of(
  kind: MistakeKind,
  wrong: [Size],
  all: [Size],
  recording: Recording,
  activity: Str,
) -> List<Stretch> {
  longest_pause = samples_in(longest_pause_in_stretch, recording.sample_rate)
  var stretches = List<Stretch>(), next: Size = 0
  for at in wrong {
    correct_between = cut_before(all, edit next, at + 1).size - 1
    if edit stretches.last() is some(stretch)
        and at - stretch.last() <= longest_pause
        and correct_between == 0 {
      stretch.steps.push(at)
      continue
    }

    stretches.push(Stretch {
      kind,
      person: recording.person,
      group: recording.group,
      recording: recording.name,
      activity,
      steps: [at],
    })
  }

  stretches
}

// A table of the errors by group and by activity.
Report is Shown {
  fn text(self) -> Text {
    var rows: List<List<Text>> = [["", "true steps", "missed", "invented", "error"]]
    for group, tally in @by_group { rows.push(row("group: {group}", tally)) }
    for activity, tally in @by_activity { rows.push(row("activity: {activity}", tally)) }
    rows.push(row("total", @total))
    unicode.format_table(rows, [:left, :right, :right, :right, :right])
  }
}

fn row(title: Str, tally: Tally) -> List<Text> {
  error: Text = if tally.error_percent() is some(percent) { "{percent.to_fixed(1)}%" } else { "-" }
  [
    title,
    tally.true_steps.with_commas(),
    tally.missed.with_commas(),
    tally.invented.with_commas(),
    error,
  ]
}
