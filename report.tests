import random
import ./days { Day, eight_bumps, first_of_grid, recorded, twenty_steps }
import ./helpers { evenly, jolts_at, outing, positions, sharp }
import ./model
import ./recording { Activity }

// This counts every jolt, so each test can say which steps are counted.
const eager = Settings { ..sharp, steps_to_confirm: 1 }

fn stretches_in(jolts: [Size], marks: [Size]) -> List<(MistakeKind, List<Size>)> {
  report = Report.of(eager, [outing(jolts, marks)])
  report.stretches.map(stretch => (stretch.kind, stretch.steps))
}

fn two_outings() -> Report {
  ann = outing([10, 70, 250], evenly(10, 20, 4))
  bo = outing(evenly(10, 10, 6), evenly(10, 10, 5), "bo", "runners")
  Report.of(eager, [ann, bo])
}

test "errors are added up by group, by activity and by both" {
  report = two_outings()
  expect report.total == Tally { samples: 800, true_steps: 9, missed: 2, invented: 2 }
  expect report.by_group.get("slow")
    == Tally { samples: 400, true_steps: 4, missed: 2, invented: 1 }
  expect report.by_activity.get("car") == Tally { samples: 400, invented: 1 }
  expect report.by_group_and_activity.get(("runners", "walk"))
    == Tally { samples: 200, true_steps: 5, invented: 1 }
}

test "an activity's rate is over everyone's time in it, and not the mean of their rates" {
  labels = [Activity { name: "Car", start: 0 }]
  long_ride = Recording.new("day 1", "bo", "runners", 20, jolts_at([], 1600), [], labels)
  report = Report.of(eager, [outing([250, 270, 290], []), long_ride])
  expect report.rates.get("car") == Rate { invented: 3, samples: 1800, sample_rate: 20 }
  expect report.rates.map((_, each) => each.per_hour()) == [0.0, 120.0]
}

test "a report prints as a table, and a stretch as a line" {
  report = two_outings()
  expect "{report}".lines() == [
    "                true steps  missed  invented  error  invented an hour",
    "group: slow              4       2         1  75.0%",
    "group: runners           5       0         1  20.0%",
    "activity: walk           9       2         1  33.3%             180.0",
    "activity: car            0       0         1      -             180.0",
    "total                    9       2         2  44.4%",
  ]

  expect report.stretches.map(stretch => "{stretch}") == [
    "ann, day 1, samples 30 to 50 (walk): missed 2 steps",
    "ann, day 1, samples 250 to 250 (car): invented 1 step",
    "bo, day 1, samples 60 to 60 (walk): invented 1 step",
  ]
}

test "a correct step ends a stretch" {
  expect stretches_in([50], evenly(10, 20, 5)) == [(:missed, [10, 30]), (:missed, [70, 90])]
  expect stretches_in(evenly(10, 20, 5), [50]) == [(:invented, [10, 30]), (:invented, [70, 90])]
}

test "a pause of over three seconds ends a stretch" {
  expect stretches_in([10, 70, 131], []) == [(:invented, [10, 70]), (:invented, [131])]
}

test "a new activity ends a stretch" {
  expect stretches_in([], [180, 199, 200]) == [(:missed, [180, 199]), (:missed, [200])]
}

const flat = Day { person: "Ann", steps: [], bare_marks: twenty_steps }
const bumpy = Day { person: "Ann", bumps: eight_bumps }

fn stretches_of_day(day: Day, labels: [(Text, Size)]) -> List<Text> {
  activities = labels.map(((name, start)) => Activity { name, start })
  recordings = recorded([Day { ..day, labels: activities }])
  expect recordings[0].activities.size == labels.size
  Report.of(first_of_grid, recordings).stretches.map(stretch => "{stretch}")
}

test "the same activity again doesn't end a stretch" {
  whole_walk: List<Text> = ["ann, day 1, samples 100 to 1050 (walk): missed 20 steps"]
  expect stretches_of_day(flat, evenly(0, 50, 60).map(start => ("walk", start))) == whole_walk
  expect stretches_of_day(flat, [("walk", 0), ("Walk ", 600)]) == whole_walk
  expect stretches_of_day(bumpy, [("walk", 0), ("car", 1500), ("car", 1700), ("car", 1900)])
    == ["ann, day 1, samples 1600 to 1950 (car): invented 8 steps"]
}

test "another activity ends a stretch, even if it has no steps in it" {
  expect stretches_of_day(flat, [("walk", 0), ("rest", 560), ("walk", 570)]) == [
    "ann, day 1, samples 100 to 550 (walk): missed 10 steps",
    "ann, day 1, samples 600 to 1050 (walk): missed 10 steps",
  ]
}

test "stretches of both kinds come in order of time" {
  expect stretches_in([10, 170], [90]) == [(:invented, [10]), (:missed, [90]), (:invented, [170])]
}

test "a step may be counted up to the tolerance from its mark, even in the next activity" {
  recordings = [outing([202], [196])]
  expect Report.of(eager, recordings, 300ms).total.errors() == 0
  expect Report.of(eager, recordings, 299ms).total.errors() == 2
}

test "the stretches hold exactly the mistakes, and add up to the tallies" (
  jolts: [u8],
  marks: [u8],
) {
  recording = outing(positions(jolts), positions(marks))
  mistakes = matching.find_mistakes(recording.marks, eager.find_steps(recording.samples), 6)
  report = Report.of(eager, [recording], 300ms)
  missed = report.stretches.filter(stretch => stretch.kind == :missed)
  invented = report.stretches.filter(stretch => stretch.kind == :invented)
  expect missed.flat_map(stretch => stretch.steps) == mistakes.missed
  expect invented.flat_map(stretch => stretch.steps) == mistakes.invented
  for activity, tally in report.by_activity {
    expect tally.missed == steps_during(missed, activity)
    expect tally.invented == steps_during(invented, activity)
  }
}

fn steps_during(stretches: [Stretch], activity: Str) -> Int {
  stretches.sum(stretch => if stretch.activity == activity { stretch.steps.size } else { 0 })
}

// Jolts and marks that only sometimes meet, under activities whose names come round again.
fn any_outing(edit rng: random.Rng, number: Int, rate: Int) -> Recording {
  size = rng.between(1, 120)
  everywhere = List.filled_by(size, at => at)
  jolts = rng.sample(everywhere, size / 10).map(at => Size(at))
  marks = rng.sample(everywhere, rng.below(size / 6 + 2))
  starts = Set.of([0] + rng.sample(everywhere, min(rng.below(4), size))).keys().sorted()
  activities = starts.map(start => Activity { name: "activity {rng.below(3)}", start })
  (person, group) = ("person {rng.below(5)}", "group {rng.below(4)}")
  Recording.new("day {number}", person, group, rate, jolts_at(jolts, size), marks, activities)
}

fn agrees_with_model(count: Size, edit rng: random.Rng) -> Bool {
  rate = rng.between(1, 20)
  recordings = List.filled_by(count, number => any_outing(edit rng, number, rate))
  settings = Settings {
    ..sharp,
    min_gap: 2,
    gap_tolerance: 255,
    steps_to_confirm: rng.between(1, 3),
  }

  tolerance = 100ms * rng.below(8)

  made = Report.of(settings, recordings, tolerance)
  expected = model.report_of(settings, recordings, tolerance)

  // `==` ignores the order of a Map, which the printed table shows.
  made == expected and "{made}" == "{expected}"
}

test "a report on several recordings is the model's" (seed: u64) {
  set_time_limit(120s)
  var rng = random.new(seed)
  expect agrees_with_model(rng.below(14), edit rng)
}

test "no recording is lost or repeated where the number of batches changes" {
  set_time_limit(120s)
  var rng = random.new(1)
  expect agrees_with_model(each(0, 1, 4, 5, 127, 128, 129, 257), edit rng)
}
