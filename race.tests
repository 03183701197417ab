import random
import ./helpers { evenly, jolts_at, sharp }
import ./recording { Activity }

// A walk of marked jolts of one height.
fn walk(person: Int, group: Str, steps: Size, height: Int) -> Recording {
  jolts = evenly(4, 10, steps)
  samples = jolts_at(jolts, 10 * steps, height)
  labels = [Activity { name: "walk", start: 0 }]
  Recording.new("day", "person {person}", group, 20, samples, jolts.map(at => Int(at)), labels)
}

// It hears the jolts that are somewhat higher than this.
fn hearing(floor: Int) -> Settings { Settings { ..sharp, threshold_floor: floor } }

test "a candidate that's perfect until one recording doesn't win, wherever that one is" {
  faint_at = each(0..12)
  recordings = List.filled_by(12, i => walk(i, "g{i % 2}", 5, if i == faint_at { 60 } else { 400 }))
  expect winner([hearing(200), hearing(100), hearing(20)], recordings, 0s).index == 2
}

test "a candidate that starts worst can still win" {
  only_long_walks = Settings { ..hearing(20), steps_to_confirm: 5 }
  recordings = List.filled_by(10, i => {
    if i == 0 {
      walk(i, "slow", 4, 400)
    } else {
      walk(i, "slow", 5, if i == 9 { 60 } else { 400 })
    }
  })

  expect winner([hearing(100), only_long_walks], recordings, 0s).index == 1
}

test "the earliest of many perfect candidates wins" {
  first_perfect = each(0, 1, 40, 99)
  candidates = List.filled_by(100, i => hearing(if i < first_perfect { 100 } else { 20 }))
  recordings = [walk(1, "slow", 4, 400), walk(2, "slow", 4, 400), walk(3, "slow", 4, 60)]
  expect winner(candidates, recordings, 0s).index == first_perfect
}

test "a tie on the worst group is broken by groups that weren't needed until then" {
  recordings = List.filled_by(12, i => {
    if i < 4 {
      walk(i, "slow", 4, 0)
    } else {
      walk(i, "runners", 6, if i == 11 { 60 } else { 400 })
    }
  })

  expect winner([hearing(100), hearing(20), hearing(20)], recordings, 0s).index == 1
}

test "the winner is the plain one, however unlike the recordings are" (seed: u64) {
  set_time_limit(120s)
  var rng = random.new(seed), recordings = List<Recording>(), candidates = List<Settings>()
  group_count = rng.between(1, 3)
  for _ in 0..rng.between(1, 30) {
    group = "group {rng.below(group_count)}"
    recordings.push(walk(rng.below(8), group, rng.between(1, 8), rng.between(0, 300)))
  }

  for _ in 0..rng.between(1, 12) {
    candidates.push(Settings { ..hearing(rng.below(150)), steps_to_confirm: rng.between(1, 6) })
  }

  expect winner(candidates, recordings, 0s) == plain_winner(candidates, recordings, 0s)
}
