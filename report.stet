// Runs one candidate over recordings, and says where it went wrong.
import parallel
import unicode
import ./abreast
import ./detector { Settings }
import ./matching
import ./peaks { lane_count }
import ./recording { Recording, Span, samples_in }

// How far a counted step may be from its mark.
pub const default_tolerance = 300ms

// Mistakes that are further apart than this are in separate stretches.
const longest_pause_in_stretch = 3s

pub data Tally { samples: Size = 0, true_steps: Size = 0, missed: Size = 0, invented: Size = 0 }

pub fn Tally.errors(self) -> Size { @missed + @invented }

// Returns none where there were no true steps, as in a car ride.
pub fn Tally.error_percent(self) -> F64? {
  if @true_steps == 0 { none } else { 100.0 * F64(@errors()) / F64(@true_steps) }
}

fn Tally.add(edit self, other: Tally) {
  @samples += other.samples
  @true_steps += other.true_steps
  @missed += other.missed
  @invented += other.invented
}

pub type MistakeKind = missed | invented

// Mistakes of one kind in a row, within one activity, with no correct step between them.
pub data Stretch {
  kind: MistakeKind,
  person: Text,
  group: Text,
  recording: Text,
  activity: Text,
  // The position in the recording of each mark that was missed, or each step that was invented.
  steps: List<Size>,
} where steps.size > 0

pub fn Stretch.first(self) -> Size { @steps[0] }

pub fn Stretch.last(self) -> Size { @steps[@steps.size - 1] }

Stretch is Shown {
  fn text(self) -> Text {
    mistakes = "{@kind.name} {@steps.size.with_noun("step", "steps")}"
    "{@person}, {@recording}, samples {@first()} to {@last()} ({@activity}): {mistakes}"
  }
}

pub data Report {
  total: Tally = Tally {},
  by_group: Map<Text, Tally> = Map(),
  by_activity: Map<Text, Tally> = Map(),
  by_group_and_activity: Map<(Text, Text), Tally> = Map(),
  // In the order of the recordings, and then of time.
  stretches: List<Stretch> = [],
}

// Returns the errors that these settings make. A new detector starts on each recording.
pub fn Report.of(
  settings: Settings,
  recordings: [Recording],
  tolerance: Span = default_tolerance,
) -> Report {
  Report.with_errors(settings, recordings, tolerance).0
}

// Also returns the number of errors in each recording.
internal fn Report.with_errors(
  settings: Settings,
  recordings: [Recording],
  tolerance: Span,
) -> (Report, List<Size>) {
  var report = Report {}
  outcomes = parallel
    .map(batches_of(recordings), batch => {
      found = abreast.find_steps(settings, batch)
      List.filled_by(batch.size, i => run(found[i], batch[i], tolerance))
    })
    .flatten()

  for index, outcome in outcomes { report.add(recordings[index], outcome) }
  (report, outcomes.map(outcome => outcome.mistakes.missed.size + outcome.mistakes.invented.size))
}

type Run { steps: List<Size>, mistakes: matching.Mistakes }

// A batch needn't fill the lanes, since most of its time goes on each recording's own work. So
// there's a multiple of four of them, to keep the cores evenly busy.
fn batches_of(recordings: [Recording]) -> List<[Recording]> {
  count = min(recordings.size.ceil_div(lane_count).round_up(4), recordings.size)
  List.filled_by(
    count,
    i => recordings[recordings.size * i / count..recordings.size * (i + 1) / count],
  )
}

fn run(steps: [Size], recording: Recording, tolerance: Span) -> Run {
  reach = samples_in(tolerance, recording.sample_rate)
  Run { mistakes: matching.find_mistakes(recording.marks, steps, reach), steps }
}

fn Report.add(edit self, recording: Recording, outcome: Run) {
  for index, activity in recording.activities {
    (start, end) = (activity.start, recording.activity_end(index))
    marks = within(recording.marks, start, end)
    missed = within(outcome.mistakes.missed, start, end)
    invented = within(outcome.mistakes.invented, start, end)
    tally = Tally {
      samples: end - start,
      true_steps: marks.size,
      missed: missed.size,
      invented: invented.size,
    }

    @total.add(tally)
    @by_group.get_or_insert(recording.group, Tally {}).add(tally)
    @by_activity.get_or_insert(activity.name, Tally {}).add(tally)
    @by_group_and_activity.get_or_insert((recording.group, activity.name), Tally {}).add(tally)

    steps = within(outcome.steps, start, end)
    stretches = stretches_of(:missed, missed, marks, recording, activity.name)
      + stretches_of(:invented, invented, steps, recording, activity.name)
    @stretches.append(stretches.sorted_by(stretch => stretch.first()))
  }
}

fn within(positions: [Size], start: Size, end: Size) -> [Size] {
  positions[positions.partition_point(at => at < start)..positions.partition_point(at => at < end)]
}

// `wrong` is some of `all`, and the rest of `all` are correct steps, which end a stretch.
fn stretches_of(
  kind: MistakeKind,
  wrong: [Size],
  all: [Size],
  recording: Recording,
  activity: Str,
) -> List<Stretch> {
  longest_pause = samples_in(longest_pause_in_stretch, recording.sample_rate)
  var stretches = List<Stretch>()
  for at in wrong {
    if edit stretches.last() is some(stretch)
        and at - stretch.last() <= longest_pause
        and within(all, stretch.last() + 1, at).is_empty() {
      stretch.steps.push(at)
      continue
    }

    stretches.push(Stretch {
      kind,
      person: recording.person,
      group: recording.group,
      recording: recording.name,
      activity,
      steps: [at],
    })
  }

  stretches
}

// A table of the errors by group and by activity.
Report is Shown {
  fn text(self) -> Text {
    var rows: List<List<Text>> = [["", "true steps", "missed", "invented", "error"]]
    for group, tally in @by_group { rows.push(row("group: {group}", tally)) }
    for activity, tally in @by_activity { rows.push(row("activity: {activity}", tally)) }
    rows.push(row("total", @total))
    unicode.format_table(rows, [:left, :right, :right, :right, :right])
  }
}

fn row(title: Str, tally: Tally) -> List<Text> {
  error: Text = if tally.error_percent() is some(percent) { "{percent.to_fixed(1)}%" } else { "-" }
  [
    title,
    tally.true_steps.with_commas(),
    tally.missed.with_commas(),
    tally.invented.with_commas(),
    error,
  ]
}
