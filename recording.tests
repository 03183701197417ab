import ./helpers { jolts_at }

fn labeled(marks: [Int], activities: [Activity]) -> Recording {
  Recording.new("day 1", "ann", "slow", 50, jolts_at([], 100), marks, activities)
}

fn walk_from(start: Size) -> Activity { Activity { name: "walk", start } }

test "marks are put in order" {
  expect labeled([99, 0, 40], [walk_from(0)]).marks == [0, 40, 99]
}

test "a mark has to be at a sample of its own" {
  expect labeled([5, 100], [walk_from(0)]) fails :mark_outside(100)
  expect labeled([5, -1], [walk_from(0)]) fails :mark_outside(-1)
  expect labeled([5, 9, 5], [walk_from(0)]) fails :mark_repeated(5)
}

test "the activities have to cover the recording, in order" {
  expect labeled([], []) fails :start_unlabeled
  expect labeled([], [walk_from(1)]) fails :start_unlabeled
  expect labeled([], [walk_from(0), walk_from(0)]) fails :activity_misplaced(walk_from(0))
  expect labeled([], [walk_from(0), walk_from(100)]) fails :activity_misplaced(walk_from(100))

  recording = labeled([], [walk_from(0), walk_from(99)])
  expect recording.activity_end(0) == 99 and recording.activity_end(1) == 100
}

test "a bout lasts until another activity starts" {
  labels = [walk_from(0), walk_from(10), Activity { name: "car", start: 20 }, walk_from(99)]
  expect labeled([], labels).bouts().map(bout => "{bout.activity} {bout.start} to {bout.end}")
    == ["walk 0 to 20", "car 20 to 99", "walk 99 to 100"]
}

test "a recording needs names, a rate and samples" {
  samples = jolts_at([], 9)
  expect Recording.new("day 1", " ", "slow", 50, samples, [], [walk_from(0)]) fails :blank_name
  expect Recording.new("day 1", "ann", "", 50, samples, [], [walk_from(0)]) fails :blank_name
  expect labeled([], [Activity { name: "", start: 0 }]) fails :blank_name
  expect Recording.new(
    "day 1",
    "ann",
    "slow",
    0,
    samples,
    [],
    [walk_from(0)],
  ) fails :bad_sample_rate(0)
  expect Recording.new("day 1", "ann", "slow", 50, [], [], [walk_from(0)]) fails :no_samples
}

test samples_in {
  300ms, 50 => 15
  300ms, 25 => 7
  0s, 50    => 0
}

expect samples_in(1_000_000h, Int.max_value()) == 1 << 56
