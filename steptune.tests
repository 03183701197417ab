import random
import ./days { Day, first_of_grid, recorded, twenty_steps }
import ./helpers { evenly, jolts_at, marked, sharp, smooth_shuffle, upright, with_any_activities }
import ./model

fn recording_of(
  person: Str,
  group: Str,
  activity: Str,
  jolts: [Size],
  marks: [Size],
  height: Int,
) -> Recording {
  var samples = jolts_at(jolts, jolts[jolts.size - 1] + 10, height)

  // Two people can't have the same samples, so each ends with their own faint tilt.
  samples[samples.size - 1].x = i16(person[person.size - 1])
  labels = [Activity { name: activity, start: 0 }]
  Recording.new(activity, person, group, 20, samples, marks.map(at => Int(at)), labels)
}

fn shuffle(person: Str, height: Int = 80) -> Recording {
  recording_of(person, "slow", "shuffle", evenly(10, 30, 10), evenly(10, 30, 10), height)
}

fn run(person: Str) -> Recording {
  recording_of(person, "runners", "run", evenly(10, 12, 100), evenly(10, 12, 100), 900)
}

fn car_ride(person: Str, group: Str, bumps: Size) -> Recording {
  recording_of(person, group, "car", evenly(10, 20, bumps), [], 80)
}

// The deaf one hears neither a shuffle nor a car's bumps, and the keen one hears both.
const deaf = Settings { ..sharp, threshold_floor: 200 }
const keen = sharp

fn split_with(checked_shuffle: Recording) -> Split {
  tuned = [shuffle("ann"), run("bo"), car_ride("bo", "runners", 20)]
  Split.holding_out(tuned + [checked_shuffle, run("di")], ["cy", "di"])
}

test "slow walkers aren't given up for a better total" {
  split = split_with(shuffle("cy"))
  outcome = tune(split, [deaf, keen])
  expect outcome.settings == keen
  expect Report.of(deaf, split.tuning).total.errors() == 10
  expect outcome.tuning.total.errors() == 20
  expect outcome.final_check.total.true_steps == 110 and outcome.final_check.total.errors() == 0
}

test "the final check has no say, even when another candidate would do better there" {
  keener = Settings { ..sharp, threshold_floor: 20 }
  split = split_with(shuffle("cy", height: 30))
  outcome = tune(split, [keen, keener])
  expect outcome.settings == keen
  expect Report.of(keener, split.final_check).total.errors() == 0
  expect outcome.final_check.stretches.map(stretch => "{stretch}")
    == ["cy, shuffle, samples 10 to 280 (shuffle): missed 10 steps"]
}

test "a group's steps are pooled, so one person's bumps can outvote all of another's steps" {
  days = recorded([
    Day { person: "Ann", bumps: evenly(1600, 50, 25), bump_z: 1060 },
    Day { person: "Bo", step_z: 1060 },
    Day { person: "Cy" },
  ])

  (split, duller) =
    (Split.holding_out(days, ["Cy"]), Settings { ..first_of_grid, threshold_floor: 80 })
  outcome = tune(split, [first_of_grid, duller])
  expect outcome.settings == duller
  expect outcome.judged_tuning.by_group["slow"] == ErrorRate { errors: 20, true_steps: 40 }
  expect Report.of(first_of_grid, split.tuning).total.errors() == 25
  expect outcome.tuning.stretches.map(stretch => (stretch.person, stretch.kind, stretch.steps))
    == [("bo", :missed, twenty_steps)]
}

test "a right total made of wrong steps doesn't win" {
  recordings = [shuffle("ann"), car_ride("ann", "slow", 10), shuffle("cy")]
  only_bumps = Settings { ..sharp, max_gap: 25 }
  expect tune(Split.holding_out(recordings, ["cy"]), [only_bumps, keen]).settings == keen
}

test "every candidate can be scored" {
  expect score([deaf, keen], [shuffle("ann"), car_ride("ann", "slow", 20)]) == [
    Tally { samples: 690, true_steps: 10, missed: 10 },
    Tally { samples: 690, true_steps: 10, invented: 20 },
  ]

  expect score([keen], []) == [Tally {}]
  expect score([], [shuffle("ann")]).is_empty()
}

test "there has to be a candidate" {
  expect tune(split_with(shuffle("cy")), []) fails NoCandidates {}
}

fn ragged_walk(edit rng: random.Rng, person: Str, group: Str) -> Recording {
  var jolts: List<Size> = [5]
  for i in 0..rng.between(3, 20) { jolts.push(jolts[i] + rng.between(8, 16)) }
  marks = jolts.first_items(rng.between(1, jolts.size)).map(at => Size(at + rng.below(4)))
  recording_of(person, group, "walk", jolts, marks, rng.between(40, 200))
}

// Settings that count some of a ragged walk.
fn any_fair_settings(edit rng: random.Rng) -> Settings {
  Settings {
    ..sharp,
    threshold_floor: rng.between(20, 120),
    min_gap: rng.between(6, 10),
    gap_tolerance: rng.below(256),
    steps_to_confirm: rng.between(1, 5),
  }
}

test "the choice is the one that plain reports on every candidate lead to" (seed: u64) {
  set_time_limit(120s)
  var rng = random.new(seed), recordings = List<Recording>(), candidates = List<Settings>()
  for i in 0..9 {
    recordings.push(ragged_walk(edit rng, "person {i}", "group {i % 3}"))
  }

  for _ in 0..rng.between(1, 36) { candidates.push(any_fair_settings(edit rng)) }

  (split, tolerance) = (Split.at_random(recordings, 1), 50ms * rng.below(6))
  expected = candidates[model.best_index(candidates, split.tuning, tolerance)]
  expect tune(split, candidates, tolerance) == Outcome {
    settings: expected,
    tuning: model.report_of(expected, split.tuning, tolerance),
    final_check: model.report_of(expected, split.final_check, tolerance),
    judged_tuning: model.judgment(expected, split.tuning, tolerance, []),
    judged_final_check: model.judgment(expected, split.final_check, tolerance, []),
  }
}

test "the choice under limits is the model's, and so are the lowest rates where there's none" (
  seed: u64,
) {
  set_time_limit(120s)
  var rng = random.new(seed), recordings = List<Recording>()
  for i in 0..6 {
    walk = ragged_walk(edit rng, "person {i}", "group {i % 2}")
    recordings.push(with_any_activities(walk, 4, edit rng))
  }

  candidates = List.filled_by(rng.between(1, 10), _ => any_fair_settings(edit rng))

  // Each limit is near some candidate's rate, so that it's often just met or just exceeded.
  (split, tolerance) = (Split.at_random(recordings, 1), 50ms * rng.below(20))
  rates = candidates.map(settings => model.report_of(settings, split.tuning, tolerance).rates)
  limits = rng.sample(rates[0].keys(), rng.between(1, rates[0].size)).map(activity => {
    near = rates[rng.below(rates.size)][activity].per_hour().to_int_clamped(0, 1 << 50)
    Limit { activity, per_hour: near + rng.below(3).sign() }
  })

  outcome = tune(split, candidates, tolerance, limits) catch LimitsUnmet(unmet) {
    expect model.best_under(limits, candidates, split.tuning, tolerance) is none
    expect unmet.lowest.map(each => each.limit) == limits
    for lowest in unmet.lowest {
      reached = rates.map(each => each[lowest.limit.activity])
      expect lowest.rate == reached.min_by(rate => rate.per_hour())
    }

    return
  }

  settings = outcome.settings
  expect settings == model.best_under(limits, candidates, split.tuning, tolerance)
  expect outcome == Outcome {
    settings,
    tuning: model.report_of(settings, split.tuning, tolerance),
    final_check: model.report_of(settings, split.final_check, tolerance),
    judged_tuning: model.judgment(settings, split.tuning, tolerance, limits),
    judged_final_check: model.judgment(settings, split.final_check, tolerance, limits),
  }
}

// Says again, at some of the samples, which activity is under way.
fn with_repeated_labels(given: Recording, edit rng: random.Rng) -> Recording {
  share = rng.float()
  var labels = List<Activity>()
  for start in 0..given.samples.size {
    under_way =
      given.activities.last_where(each => each.start <= start) else panic("one starts at 0")
    if under_way.start == start or rng.chance(share) {
      labels.push(Activity { name: under_way.name, start })
    }
  }

  (name, person, group, marks) =
    (given.name, given.person, given.group, given.marks.map(at => Int(at)))
  Recording.new(name, person, group, given.sample_rate, given.samples, marks, labels)
}

test "repeating the label that's under way changes no score, report or choice" (seed: u64) {
  set_time_limit(120s)
  var rng = random.new(seed)
  once = List.filled_by(3, i => {
    with_any_activities(ragged_walk(edit rng, "person {i}", "slow"), 2, edit rng)
  })

  repeated = once.map(recording => with_repeated_labels(recording, edit rng))
  candidates = List.filled_by(4, _ => any_fair_settings(edit rng))
  tolerance = 50ms * rng.below(6)
  expect score(candidates, repeated, tolerance) == score(candidates, once, tolerance)
  expect Report.of(candidates[0], repeated, tolerance) == Report.of(candidates[0], once, tolerance)

  (a, b) = (Split.at_random(repeated, 1), Split.at_random(once, 1))
  limit = Limit { activity: b.tuning[0].activities[0].name, per_hour: rng.below(5000) }
  limits = if rng.chance(0.5) { [limit][..] } else { [] }
  expected = tune(b, candidates, tolerance, limits) catch LimitsUnmet(unmet) {
    expect tune(a, candidates, tolerance, limits) fails LimitsUnmet(same) and same == unmet
    return
  }

  expect tune(a, candidates, tolerance, limits) == expected
}

test "a slow shuffle that's counted a third of a second before its marks has no errors" {
  recordings = [smooth_shuffle(60, 200)]
  perfect = Tally { samples: 3000, true_steps: 50 }
  report = Report.of(first_of_grid, recordings)
  expect report.total == perfect and report.stretches.is_empty()
  expect score([first_of_grid], recordings) == [perfect]
}

test "a caller's narrower tolerance still counts those steps as missed and invented" {
  recordings = [smooth_shuffle(60, 200)]
  all_wrong = Tally { samples: 3000, true_steps: 50, missed: 50, invented: 50 }
  expect Report.of(first_of_grid, recordings, 300ms).total == all_wrong
  expect score([first_of_grid], recordings, 300ms) == [all_wrong]
}

test "slow shuffles mislead neither the choice nor the final check" {
  set_time_limit(240s)
  recordings = [
    smooth_shuffle(60, 200, "ann"),
    smooth_shuffle(62, 150, "bo"),
    smooth_shuffle(75, 200, "cy"),
    smooth_shuffle(78, 120, "di"),
  ]

  outcome = tune(Split.holding_out(recordings, ["cy", "di"]), Grid.standard(50).candidates())
  expect outcome.settings == first_of_grid
  expect outcome.tuning.total == Tally { samples: 6100, true_steps: 100 }
  expect outcome.final_check.total == Tally { samples: 7650, true_steps: 100 }
}

// The stretches of a detector that counts a step where each jolt starts.
fn stretches_with(jolts: [Size], marks: [Int]) -> List<(MistakeKind, List<Size>)> {
  eager = Settings { ..first_of_grid, steps_to_confirm: 1 }
  samples = List.filled_by(1000, at => {
    upright(if jolts.any(start => start <= at < start + 6) { 1500 } else { 1000 })
  })

  recordings = [marked(samples, marks)]
  report = Report.of(eager, recordings)
  expect score([eager], recordings) == [report.total]
  report.stretches.map(stretch => (stretch.kind, stretch.steps))
}

test "by default a step may be 800 ms from its mark, and no more" {
  expect stretches_with([100], [each(60, 140)]).is_empty()
  expect stretches_with([100], [59]) == [(:missed, [59]), (:invented, [100])]
  expect stretches_with([100], [141]) == [(:invented, [100]), (:missed, [141])]
}

test "a walk that's counted early still shows just where a step was missed or invented" {
  expect stretches_with([100, 160, 280, 340, 390], [118, 178, 238, 298, 358])
    == [(:missed, [238]), (:invented, [390])]
}

test "a steady walk at any pace has no errors, wherever between its marks it's counted" (
  seed: u64,
) {
  set_time_limit(120s)
  var rng = random.new(seed)
  rate = rng.between(10, 200)
  grid = Grid.standard(rate)
  gap = rng.between(grid.min_gap[0], grid.max_gap[0])
  marks = evenly(gap, gap, 5)
  furthest = (gap - 1) / 2
  lag = [-furthest, furthest, rng.between(-furthest, furthest)][rng.below(3)]
  steps = marks.map(mark => Size(mark + lag))
  labels = [Activity { name: "walk", start: 0 }]
  samples = jolts_at(steps, 6 * gap)
  walk = Recording.new("day 1", "ann", "slow", rate, samples, marks.map(at => Int(at)), labels)
  settings = Settings { ..sharp, min_gap: grid.min_gap[0], max_gap: grid.max_gap[0] }
  expect settings.find_steps(walk.samples) == steps
  expect Report.of(settings, [walk]).total.errors() == 0
  expect score([settings], [walk])[0].errors() == 0
}

test "the settings aren't blamed for a recording that's at another rate" {
  recordings = [smooth_shuffle(60, 200), smooth_shuffle(240, 200, rate: 200)]
  expect score([first_of_grid], recordings) fails MixedSampleRates { first: 50, other: 200 }
  expect Report.of(first_of_grid, recordings) fails MixedSampleRates { first: 50, other: 200 }
}

test "a refusal names the first recording's rate, and the first that differs" {
  recordings = [25, 25, 100, 10, 25].map(rate => smooth_shuffle(2, 200, rate: rate))
  refusal = MixedSampleRates { first: 25, other: 100 }
  expect score([], recordings) fails MixedSampleRates { first: 25, other: 100 }
  expect Report.of(first_of_grid, recordings) fails MixedSampleRates { first: 25, other: 100 }
  expect "{refusal}" == "the recordings need one sample rate, but have 25 and 100"
  expect "{SplitError.mixed_sample_rates(25, 100)}" == "{refusal}"
}

test "no recordings have totals of zero" {
  expect score([first_of_grid], []) == [Tally {}]
  expect Report.of(first_of_grid, []) == Report {}
}
