import random
import ./detector
import ./helpers { evenly, jolts_at, sharp }
import ./model
import ./recording { Activity }

// A walk of marked jolts of one height.
fn walk(person: Int, group: Str, steps: Size, height: Int) -> Recording {
  jolts = evenly(4, 10, steps)
  samples = jolts_at(jolts, 10 * steps, height)
  labels = [Activity { name: "walk", start: 0 }]
  Recording.new("day", "person {person}", group, 20, samples, jolts.map(at => Int(at)), labels)
}

// It hears the jolts that are somewhat higher than this.
fn hearing(floor: Int) -> Settings { Settings { ..sharp, threshold_floor: floor } }

// These recordings are so short that the real pacing would make one bundle of each group.
const unbundled = Pacing { bundle_size: 0 }

// The winner has to be the same with a bundle for every recording, for a few, or for a whole group.
fn winner_of(candidates: [Settings], recordings: [Recording]) -> Winner {
  found = winner(candidates, recordings, 0s)
  for pacing in [unbundled, Pacing { bundle_size: 120 }] {
    var race = Race.new(candidates, recordings, 0s, pacing)
    expect race.run(candidates, recordings, 0s) == found
  }

  found
}

test "a candidate that's perfect until one recording doesn't win, wherever that one is" {
  faint_at = each(0..12)
  recordings = List.filled_by(12, i => walk(i, "g{i % 2}", 5, if i == faint_at { 60 } else { 400 }))
  expect winner_of([hearing(200), hearing(100), hearing(20)], recordings).index == 2
}

test "a candidate that starts worst can still win" {
  only_long_walks = Settings { ..hearing(20), steps_to_confirm: 5 }
  recordings = List.filled_by(10, i => {
    if i == 0 {
      walk(i, "slow", 4, 400)
    } else {
      walk(i, "slow", 5, if i == 9 { 60 } else { 400 })
    }
  })

  expect winner_of([hearing(100), only_long_walks], recordings).index == 1
}

test "the earliest of many perfect candidates wins" {
  first_perfect = each(0, 1, 40, 99)
  candidates = List.filled_by(100, i => hearing(if i < first_perfect { 100 } else { 20 }))
  recordings = [walk(1, "slow", 4, 400), walk(2, "slow", 4, 400), walk(3, "slow", 4, 60)]
  expect winner_of(candidates, recordings).index == first_perfect
}

test "a tie on the worst group is broken by groups that weren't needed until then" {
  recordings = List.filled_by(12, i => {
    if i < 4 {
      walk(i, "slow", 4, 0)
    } else {
      walk(i, "runners", 6, if i == 11 { 60 } else { 400 })
    }
  })

  expect winner_of([hearing(100), hearing(20), hearing(20)], recordings).index == 1
}

test "the winner is the plain one, however unlike the recordings are" (seed: u64) {
  set_time_limit(120s)
  var rng = random.new(seed), recordings = List<Recording>(), candidates = List<Settings>()
  group_count = rng.between(1, 3)
  for _ in 0..rng.between(1, 30) {
    group = "group {rng.below(group_count)}"
    recordings.push(walk(rng.below(8), group, rng.between(1, 8), rng.between(0, 300)))
  }

  for _ in 0..rng.between(1, 12) {
    candidates.push(Settings { ..hearing(rng.below(150)), steps_to_confirm: rng.between(1, 6) })
  }

  expect winner_of(candidates, recordings) == plain_winner(candidates, recordings, 0s)
}

// Ten jolts that grow by `rise`, which are steps if `is_marked`, and otherwise bumps.
fn ramp(person: Int, group: Str, first: Int, rise: Int, is_marked: Bool) -> Recording {
  var samples = List<detector.Sample>()
  for i in 0..10 { samples.append(jolts_at([4], 10, first + i * rise)) }
  marks = if is_marked { List.filled_by(10, i => 4 + 10 * i) } else { [] }
  labels = [Activity { name: "ramp", start: 0 }]
  Recording.new("day", "person {person}", group, 20, samples, marks, labels)
}

// Returns the winner, how many times the recordings were read, and how many the candidates ran.
fn work_of(candidates: [Settings], recordings: [Recording]) -> (Size, Int, Int) {
  var race = Race.new(candidates, recordings, 0s, unbundled)
  index = race.run(candidates, recordings, 0s).index
  samples = recordings.sum(recording => recording.samples.size)
  (index, race.samples_read.ceil_div(samples), race.seen.sum().ceil_div(samples))
}

test "poor candidates are dropped after a few recordings" {
  set_time_limit(120s)
  recordings = List.filled_by(60, i => walk(i, "g{i % 3}", 10, if i == 3 { 0 } else { 100 }))
  candidates = List.filled_by(200, i => hearing(if i == 150 { 20 } else { 200 + i }))
  (index, _, runs) = work_of(candidates, recordings)
  expect index == 150 and runs <= 20
}

test "candidates that shine in the first group and fail in the next aren't tried one at a time" {
  set_time_limit(120s)
  var recordings = List<Recording>()
  for i in 0..6 {
    recordings.push(ramp(i, "first", 20 + 7 * i, 42, true))
    recordings.push(ramp(10 + i, "next", 2000, 0, true))
  }

  for i in 0..12 { recordings.push(ramp(20 + i, "next", 250 + i, 12, false)) }
  recordings.push(ramp(40, "next", 2000, 0, true))
  candidates = List.filled_by(60, i => Settings { ..hearing(25 + 6 * i), steps_to_confirm: 1 })
  (index, readings, _) = work_of(candidates, recordings)
  expect index == plain_winner(candidates, recordings, 0s).index and readings <= 5
}

test "a race of many groups doesn't take a heat for each" {
  set_time_limit(120s)
  recordings = List.filled_by(80, i => walk(i, "g{i}", 4, if i == 0 { 0 } else { 400 }))
  candidates = List.filled_by(10, i => hearing(20 + i))
  var race = Race.new(candidates, recordings, 0s)
  expect race.run(candidates, recordings, 0s).index == 0 and race.heat_count <= 8
}

// Each group has its own strength of step, and some recordings are bumps, so that the candidates'
// worst groups differ.
fn any_study(edit rng: random.Rng, group_count: Size, size: Size) -> List<Recording> {
  strengths = List.filled_by(group_count, _ => rng.between(40, 250))
  List.filled_by(size, i => {
    group = if i < group_count { i } else { rng.below(group_count) }
    is_marked = i < group_count or rng.chance(0.7)
    first = if is_marked { strengths[group] + rng.below(60) } else { rng.below(120) }
    ramp(rng.below(12), "group {group}", first, rng.below(8), is_marked)
  })
}

fn any_candidates(edit rng: random.Rng, count: Size) -> List<Settings> {
  List.filled_by(count, _ => {
    Settings { ..hearing(rng.below(200)), steps_to_confirm: rng.between(1, 10) }
  })
}

test "the winner is the model's, wherever the heats change course" (seed: u64) {
  set_time_limit(120s)
  var rng = random.new(seed)
  group_count = rng.between(1, 7)
  recordings = any_study(edit rng, group_count, group_count + rng.below(25))
  candidates = any_candidates(edit rng, rng.between(1, 30))
  pacing = Pacing {
    bundle_size: each(0, 350),
    crowd: rng.between(1, 8),
    heat_size: rng.between(1, 40),
    patience: [0, 1, 4, 1000][rng.below(4)],
  }

  var race = Race.new(candidates, recordings, 0s, pacing)
  index = model.best_index(candidates, recordings, 0s)
  expect race.run(candidates, recordings, 0s)
    == Winner { index, report: model.report_of(candidates[index], recordings, 0s) }
}

test "the winner is the model's in a race that passes the real pacing's sizes" {
  set_time_limit(240s)
  var rng = random.new(5)
  recordings = any_study(edit rng, 4, 100)
  kinds = any_candidates(edit rng, 60)

  // The first of equals wins, so the model needs only one candidate of each kind.
  candidates = List.filled_by(Pacing {}.heat_size / 2, i => kinds[i % kinds.size])
  var race = Race.new(candidates, recordings, 0s, unbundled)
  expect race.run(candidates, recordings, 0s).index == model.best_index(kinds, recordings, 0s)
}
