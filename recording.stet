// A wrist recording and its labels, which are checked once, as it's made.
import ./detector { Sample }
import ./names
import ./positions { are_inside }

// In samples a second.
pub type SampleRate = Int where it > 0

pub type Span = Duration where it >= 0s

// What the wearer was doing from the sample at `start` until the next activity starts.
pub data Activity { name: Text, start: Size }

// People, groups and activities are kept in lower case and without surrounding space. Otherwise
// "Ann" could be used for tuning and "ann " for the final check.
pub type Recording {
  // What reports call this recording, such as its file's name.
  pub readonly name: Text,
  pub readonly person: Text,
  pub readonly group: Text,
  pub readonly sample_rate: SampleRate,
  pub readonly samples: List<Sample>,
  // The position of each true step, in order.
  pub readonly marks: List<Size>,
  pub readonly activities: List<Activity>,
}
  where samples.size > 0
    and are_in_order(marks, samples.size, mark => mark)
    and are_in_order(activities, samples.size, activity => activity.start)
    and activities.first()?.start == 0
  claim are_inside(@marks, @samples.size)
  claim every i, activity in @activities {
    activity.start < @samples.size and every j in 0..i { @activities[j].start < activity.start }
  }

// Whether the items' positions rise, and are all before the end.
fn are_in_order<T>(items: [T], end: Size, position: fn(T) -> Size) -> Bool {
  claim if result {
    every i in 0..items.size {
      position(items[i]) < end and every j in 0..i { position(items[j]) < position(items[i]) }
    }
  }

  var next: Size = 0
  for item in items {
    at = position(item)
    if not (next <= at < end) { return false }
    next = at + 1
  }

  true
}

pub type RecordingError =
  | blank_name
  | bad_sample_rate(Int)
  | no_samples
  | mark_outside(Int)
  | mark_repeated(Int)
  | start_unlabeled
  | activity_misplaced(Activity)

RecordingError is Shown {
  fn text(self) -> Text {
    match self {
      :blank_name => "a person, a group or an activity has no name"
      :bad_sample_rate(rate) => "a sample rate has to be positive, and {rate} isn't"
      :no_samples => "the recording has no samples"
      :mark_outside(at) => "the step marked at sample {at} is outside the recording"
      :mark_repeated(at) => "two steps are marked at sample {at}"
      :start_unlabeled => "the first activity has to start at sample 0"
      :activity_misplaced(activity) =>
        "{activity.name} has to start inside the recording, and after the activity before it"
    }
  }
}

// The marks are positions in `samples`, and may come in any order.
pub fn Recording.new(
  name: Str,
  person: Str,
  group: Str,
  sample_rate: Int,
  take samples: List<Sample>,
  marks: [Int],
  activities: [Activity],
) -> Recording fails RecordingError {
  // It keeps what it was given.
  claim if succeeds {
    result.name == name
      and result.sample_rate == sample_rate
      and result.samples == samples
      and result.marks == marks.sorted()
  }

  claim if succeeds {
    result.person == names.tidied(person) and result.group == names.tidied(group)
  }

  claim if succeeds {
    result.activities.size == activities.size and every i, activity in activities {
      result.activities[i].start == activity.start
        and result.activities[i].name == names.tidied(activity.name)
    }
  }

  if sample_rate < 1 { fail :bad_sample_rate(sample_rate) }
  if samples.is_empty() { fail :no_samples }
  Recording {
    name,
    person: checked_name(person),
    group: checked_name(group),
    sample_rate,
    marks: checked_marks(marks, samples.size),
    activities: checked_activities(activities, samples.size),
    samples,
  }
}

fn checked_name(name: Str) -> Text fails RecordingError {
  claim if succeeds { result == names.tidied(name) }

  if names.likeness(name).is_empty() { fail :blank_name }
  names.tidied(name)
}

fn checked_marks(marks: [Int], sample_count: Size) -> List<Size> fails RecordingError {
  var checked = List<Size>()
  checked.reserve_exact(marks.size)
  for mark in marks.sorted() {
    if not (0 <= mark < sample_count) { fail :mark_outside(mark) }
    if checked.last() == mark { fail :mark_repeated(mark) }
    checked.push(mark)
  }

  checked
}

fn checked_activities(activities: [Activity], sample_count: Size) -> List<Activity>
    fails RecordingError {
  if activities.first()?.start != 0 { fail :start_unlabeled }
  for i, activity in activities {
    if activity.start >= sample_count or (i > 0 and activity.start <= activities[i - 1].start) {
      fail :activity_misplaced(activity)
    }
  }

  activities.map(activity => Activity { ..activity, name: checked_name(activity.name) })
}

// Returns the position just after the last sample of the activity at this index.
internal fn Recording.activity_end(self, index: Size) -> Size {
  @activities.get(index + 1)?.start else @samples.size
}

pub spec fn activity_at(recording: Recording, at: Int) -> Text {
  opaque

  index = recording.activities.find_last_where(activity => activity.start <= at) else return ""
  recording.activities[index].name
}

pub proof fn activity_lasts(recording: Recording, index: Int) {
  require 0 <= index < recording.activities.size

  spec activity = recording.activities[index]
  claim every at in activity.start..recording.activity_end(index) {
    activity_at(recording, at) == activity.name
  }
}

// The samples from `start` up to `end`, during which one activity goes on.
pub data Bout { activity: Str, start: Size, end: Size }

// Cuts the recording wherever the activity changes. The same activity again isn't a new one.
internal fn Recording.bouts(self) -> List<Bout> {
  claim are_bouts_until(@samples.size, result, self)

  var bouts = List<Bout>()
  bouts.reserve_exact(@activities.size)
  for index, label in @activities {
    invariant are_bouts_until(@activities.get(index)?.start else @samples.size, bouts, self)

    end = @activity_end(index)
    if edit bouts.last() is some(last) and last.activity == label.name {
      last.end = end
    } else {
      bouts.push(Bout { activity: label.name, start: label.start, end })
    }
  }

  bouts
}

// Whether they follow one another from the first sample to `end`, each under its own activity.
spec fn are_bouts_until(end: Int, bouts: [Bout], recording: Recording) -> Bool {
  (bouts.last()?.end else 0) == end and every i, bout in bouts {
    bout.start == (bouts.get(i - 1)?.end else 0)
      and bout.start < bout.end <= end
      and every at in bout.start..bout.end { activity_at(recording, at) == bout.activity }
  }
}

pub spec fn count_under(positions: [Int], recording: Recording, activity: Text) -> Int {
  positions.count(at => activity_at(recording, at) == activity)
}

internal fn Recording.samples_under(self, activity: Str) -> Size {
  claim result == count_under(range_list(0, @samples.size), self, activity)

  var samples: Size = 0
  for index, each in @activities {
    invariant samples == count_under(
      range_list(0, @activities.get(index)?.start else @samples.size),
      self,
      activity,
    )

    proof activity_lasts(self, index)
    prove every end in each.start..@activity_end(index) + 1 {
      count_under(range_list(0, end), self, activity)
        == samples + if each.name == activity { end - each.start } else { 0 }
    }

    if each.name == activity { samples += @activity_end(index) - each.start }
  }

  samples
}

// Settings count time in samples, so their errors at different rates can't be added up.
pub spec fn have_one_rate(recordings: [Recording]) -> Bool {
  every recording in recordings { recording.sample_rate == recordings[0].sample_rate }
}

// The first recording's rate, and the first rate that differs from it.
pub data MixedSampleRates { first: Int, other: Int }

MixedSampleRates is Shown {
  fn text(self) -> Text {
    "the recordings need one sample rate, but have {@first} and {@other}"
  }
}

pub fn check_one_rate(recordings: [Recording]) fails MixedSampleRates {
  claim succeeds == have_one_rate(recordings)

  for recording in recordings {
    (first, other) = (recordings[0].sample_rate, recording.sample_rate)
    if other != first { fail MixedSampleRates { first, other } }
  }
}

// Returns the number of whole samples in a span of time. A span too long to count is cut to the
// largest Size, which is still longer than any recording.
pub fn samples_in(span: Span, sample_rate: SampleRate) -> Size {
  claim result == whole_samples(span, sample_rate)

  Size(min(i128(span.micros()) * sample_rate / 1_000_000, 1 << 56))
}

pub spec fn whole_samples(span: Span, sample_rate: SampleRate) -> Size {
  claim result * 1_000_000 <= span.micros() * sample_rate
  claim result == 1 << 56 or span.micros() * sample_rate < (result + 1) * 1_000_000

  min(span.micros() * sample_rate / 1_000_000, 1 << 56)
}
