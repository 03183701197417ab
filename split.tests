import random
import ./days { Day, ann, bo, cy, di, eager, errors_of, first_of_grid, recorded, verdicts_of, wary }
import ./detector { Sample }
import ./helpers { by, on, people, smooth_shuffle, upright }
import ./recording { Activity }
import ./steptune { tune }

fn crowd(group: Str, size: Size) -> List<Recording> {
  List.filled_by(size, i => by("{group} {i}", group))
}

test "a misspelled person isn't quietly used for tuning" {
  expect Split.holding_out(crowd("slow", 3), ["slow 0", "slwo 1"]) fails :unknown_person("slwo 1")
}

test "every group needs marked steps on both sides" {
  recordings = crowd("slow", 2) + [by("cy", "runners"), by("di", "runners", "car", [])]
  expect Split.holding_out(recordings, ["slow 0"]) fails :no_steps_for_final_check("runners")
  expect Split.holding_out(recordings, ["slow 0", "di"]) fails :no_steps_for_final_check("runners")
  expect Split.holding_out(recordings, ["slow 0", "cy"]) fails :no_steps_for_tuning("runners")
  expect Split.at_random(recordings, 1) fails :no_steps_for_final_check("runners")
}

test "recordings that contradict each other are refused" {
  walk = by("ann", "slow")
  expect Split.at_random([], 1) fails :no_recordings
  expect Split.at_random([walk, by("bo", "slow", rate: 25)], 1) fails :mixed_sample_rates(50, 25)
  expect Split.at_random([walk, walk], 1) fails :recording_repeated("ann", "walk")
  expect Split.at_random([walk, by("ann", "fast", "run")], 1) fails :person_in_two_groups("ann")
  expect Split.at_random([walk, by("ann\u{200b}", "slow")], 1) fails :names_alike(
    "ann",
    "ann\u{200b}",
  )
}

test "of a repeated recording and another sample rate, the earlier in the list is refused" {
  (anns, bos) =
    (Day { person: "Ann", name: "day" }, Day { person: "Bo", name: "day", sample_rate: 25 })
  days = recorded([anns, bos])
  expect Split.holding_out([days[0], days[0], days[1]], ["Bo"]) fails SplitError(refusal)
    and "{refusal}" == "ann has two recordings named day"
  expect Split.holding_out([days[0], days[1], days[0]], ["Bo"]) fails SplitError(refusal)
    and "{refusal}" == "the recordings need one sample rate, but have 50 and 25"
}

test "a seed draws the people that it always has" {
  days = recorded(List.filled_by(10, i => Day { person: "p{i}" }))
  expect people(Split.at_random(days, 1, 30).final_check) == ["p5", "p6", "p7"]
  expect people(Split.at_random(days, 2, 30).final_check) == ["p1", "p3", "p7"]
}

test "a random split takes its share of each group" (seed: Int) {
  split = Split.at_random(crowd("slow", 10) + crowd("runners", 20), seed)
  expect split.final_check.count(recording => recording.group == "slow") == 3
  expect split.final_check.count(recording => recording.group == "runners") == 6
}

test "two walkers are enough for a group" (seed: Int, percent: Percent) {
  sitters = List.filled_by(5, i => by("sitter {i}", "slow", "car", []))
  split = Split.at_random(crowd("slow", 2) + sitters, seed, percent)
  expect split.final_check.count(recording => not recording.marks.is_empty()) == 1
  expect split.tuning.count(recording => not recording.marks.is_empty()) == 1
}

test "the draw depends on the seed, and not on the order of the recordings" {
  recordings = crowd("slow", 10) + crowd("runners", 10)
  drawn = people(Split.at_random(recordings, 1).final_check).sorted()
  expect people(Split.at_random(recordings.reversed(), 1).final_check).sorted() == drawn
  expect people(Split.at_random(recordings, 2).final_check).sorted() != drawn
}

test "a seed draws a name with a ß where it would draw one with ss" (seed: Int) {
  drawn = ["ß", "ss"].map(s => {
    names: List<Text> = ["wei{s}", "weist", "weit"]
    recordings = names.flat_map(group => names.map(person => by("{person} of {group}", group)))
    people(Split.at_random(recordings, seed).final_check).map(name => name.replace("ß", "ss"))
  })

  expect drawn[0] == drawn[1]
}

test "one file under two people's names is refused, whichever sides they'd be on" (seed: Int) {
  twins = [smooth_shuffle(60, 200, "Ann", "day 1"), smooth_shuffle(60, 200, "Anne", "copy")]
  with_bo = twins[..] + [smooth_shuffle(62, 150, "Bo")]
  expect Split.holding_out(twins, ["Anne"]) fails :samples_copied("ann", "day 1", "anne", "copy")
  expect Split.holding_out(with_bo, ["Bo"]) fails :samples_copied("ann", "day 1", "anne", "copy")
  expect Split.at_random(with_bo, seed) fails :samples_copied("ann", "day 1", "anne", "copy")
}

test "the refusal of a copy names both people and both recordings" {
  expect "{SplitError.samples_copied("ann", "day 1", "anne", "copy")}"
    == `ann's "day 1" and anne's "copy" have exactly the same samples`
}

fn on_a_table(person: Str) -> Recording {
  labels = [Activity { name: "rest", start: 0 }]
  Recording.new("table", person, "slow", 50, List.filled(500, upright(1000)), [], labels)
}

test "one person's repeats aren't copies, and nor are watches that lie still" {
  recordings = [
    smooth_shuffle(60, 200, "Ann", "day 1"),
    smooth_shuffle(60, 200, "Ann", "day 2"),
    smooth_shuffle(62, 150, "Bo"),
    on_a_table("Ann"),
    on_a_table("Bo"),
  ]

  expect people(Split.holding_out(recordings, ["Bo"]).tuning) == ["ann", "ann", "ann"]
}

test "recordings that differ in one reading aren't copies" {
  original = smooth_shuffle(60, 200, "Ann")
  var samples = original.samples
  samples[samples.size - 1].x += 1
  marks = original.marks.map(at => Int(at))
  anne = Recording.new("copy", "Anne", original.group, 50, samples, marks, original.activities)
  expect people(Split.holding_out([original, anne], ["Anne"]).final_check) == ["anne"]
}

// A watch at rest, with up to two readings that are off by one. There are so few such motions that
// people often share one, or have two that differ only in their size or in one reading.
fn faint_motion(size: Size, edit rng: random.Rng) -> List<Sample> {
  var samples = List.filled(size + rng.below(2), upright(1000))
  for _ in 0..rng.below(3) {
    edit sample = samples[[0, size / 3, samples.size - 1][rng.below(3)]]
    match rng.below(3) {
      0 => sample.x += 1
      1 => sample.y += 1
      else => sample.z += 1
    }
  }

  samples
}

test "a split is refused just when two people have the same moving samples" (seed: u64) {
  var rng = random.new(seed), recordings = List<Recording>()
  size = [1, 2, 128, 300][rng.below(4)]
  motions = List.filled_by(rng.between(1, 12), _ => faint_motion(size, edit rng))
  for person in 0..4 {
    for day in 0..rng.between(1, 2) {
      samples = motions[rng.below(motions.size)]
      marks = if day == 0 or rng.chance(0.5) { [rng.below(samples.size)][..] } else { [] }
      labels = [Activity { name: "activity {rng.below(2)}", start: 0 }]
      group = "group {person % 2}"
      recordings.push(Recording.new("day {day}", "p{person}", group, 50, samples, marks, labels))
    }
  }

  rng.shuffle(edit recordings)
  moving = recordings.filter(recording => Set.of(recording.samples).size > 1)
  pairs = moving.flat_map(a => {
    twins = moving.filter(b => a.person != b.person and a.samples == b.samples)
    twins.map(b => SplitError.samples_copied(a.person, a.name, b.person, b.name))
  })

  is_random = each(false, true)
  _ = {
    if is_random {
      Split.at_random(recordings, 1)
    } else {
      Split.holding_out(recordings, ["p0", "p1"])
    }
  } catch refusal {
    expect pairs.has(refusal)
    return
  }

  expect pairs.is_empty()
}

// The small study's days, named for the visits that they came from.
fn visits(name_of_dis: Str = "home", more: [Day] = []) -> List<Recording> {
  days: List<Day> = [
    Day { ..ann, name: "lab" },
    Day { ..bo, name: "home" },
    Day { ..cy, name: "lab" },
    Day { ..di, name: name_of_dis },
  ]

  recorded(days + more)
}

fn titles_of(recordings: [Recording]) -> List<Text> {
  recordings.map(recording => "{recording.person} {recording.name}")
}

test "the home recordings can be kept for the final check" {
  split = Split.by_recording_name(visits(), ["home"])
  expect titles_of(split.tuning) == ["ann lab", "cy lab"]
  expect titles_of(split.final_check) == ["bo home", "di home"]
  outcome = tune(split, [eager, first_of_grid, wary])
  expect outcome.settings == first_of_grid
  expect errors_of(outcome.judged_final_check) == [(3, 18), (7, 20)]
  expect "{outcome.final_check.rates["car"]}" == "420.0"
}

test "a split by name is tuned under limits" {
  split = Split.by_recording_name(visits(), ["lab"])
  expect titles_of(split.tuning) == ["bo home", "di home"]
  expect titles_of(split.final_check) == ["ann lab", "cy lab"]
  outcome = tune(split, [eager, first_of_grid, wary], limits: [on("car", 420)])
  expect outcome.settings == eager
  expect errors_of(outcome.judged_tuning) == [(0, 18), (0, 20)]
  expect errors_of(outcome.judged_final_check) == [(0, 18), (0, 20)]
  expect verdicts_of(outcome.judged_tuning) == ["car met at 420.0"]
  expect verdicts_of(outcome.judged_final_check) == ["car exceeded at 480.0"]
}

test "the names' order and repeats don't matter, and the recordings keep their order" {
  recordings = visits(more: [Day { ..bo, name: "clinic" }])
  split = Split.by_recording_name(recordings, ["clinic", "home", "clinic"])
  expect split == Split.by_recording_name(recordings, ["home", "clinic"])
  expect titles_of(split.final_check) == ["bo home", "di home", "bo clinic"]
  outcome = tune(split, [eager, first_of_grid, wary])
  expect outcome.settings == first_of_grid
  expect errors_of(outcome.judged_final_check)[0] == (6, 36)
  expect "{outcome.final_check.rates["car"]}" == "280.0"
}

test "a recording's name has to match in case" {
  recordings = visits("Home")
  expect Split.by_recording_name(recordings, ["home"]) fails :no_steps_for_final_check("runners")
  split = Split.by_recording_name(recordings, ["home", "Home"])
  expect titles_of(split.tuning) == ["ann lab", "cy lab"]
  expect titles_of(split.final_check) == ["bo home", "di Home"]
}

test "the first name that no recording has is refused" {
  expect Split.by_recording_name(visits(), ["home", "hoem", "gym"]) fails :unknown_recording("hoem")
  expect Split.by_recording_name(visits(), ["home "]) fails :unknown_recording("home ")
  expect Split.by_recording_name(visits(), ["bo"]) fails :unknown_recording("bo")
}

test "keeping no names, or all of them, leaves a group with no steps on one side" {
  expect Split.by_recording_name(visits(), []) fails :no_steps_for_final_check("slow")
  expect Split.by_recording_name(visits(), ["home", "lab"]) fails :no_steps_for_tuning("slow")
}

test "someone's other recordings follow a named one into the final check" {
  recordings = [
    by("Ann", "slow", "lab"),
    by("Bo", "slow", "lab"),
    by("ann ", "slow", "home"),
    by("Bo", "slow", "clinic"),
    by("Cy", "slow", "home"),
  ]

  split = Split.by_recording_name(recordings, ["home"])
  expect titles_of(split.tuning) == ["bo lab", "bo clinic"]
  expect titles_of(split.final_check) == ["ann lab", "ann home", "cy home"]
}

test "if everyone has a named recording, nobody is left for tuning" {
  recordings = ["ann", "bo"].flat_map(who => [by(who, "slow", "lab"), by(who, "slow", "home")])
  expect Split.by_recording_name(recordings, ["home"]) fails :no_steps_for_tuning("slow")
}

test "a split by name refuses what the others do, after any unknown name" {
  home = by("ann", "slow", "home")
  expect Split.by_recording_name([], []) fails :no_recordings
  expect Split.by_recording_name([], ["home"]) fails :unknown_recording("home")
  expect Split.by_recording_name([home, home], ["gym"]) fails :unknown_recording("gym")
  expect Split.by_recording_name([home, home], ["home"]) fails :recording_repeated("ann", "home")
  twins = [smooth_shuffle(60, 200, "Ann", "lab"), smooth_shuffle(60, 200, "Anne", "home")]
  expect Split.by_recording_name(twins, ["home"]) fails :samples_copied(
    "ann",
    "lab",
    "anne",
    "home",
  )
}

test "the refusal of a name shows its spaces" {
  expect "{SplitError.unknown_recording("home ")}" == `there are no recordings named "home "`
}

const places: List<Text> = ["lab", "home", "Home", "home ", "clinic", "gym"]

test "a split by name is the one that holds out the named recordings' makers" (seed: u64) {
  var rng = random.new(seed), recordings = List<Recording>()
  for person in 0..rng.between(2, 12) {
    for place in rng.sample(places, rng.between(1, 2)) {
      marks = if rng.chance(0.9) { [1][..] } else { [] }
      recordings.push(by("p{person}", "group {person / 8}", place, marks))
    }
  }

  rng.shuffle(edit recordings)
  kept = List.filled_by(rng.below(4), _ => places[rng.below(places.size)])
  if kept.first_where(name => recordings.all(each => each.name != name)) is some(unknown) {
    expect Split.by_recording_name(recordings, kept) fails :unknown_recording(unknown)
    return
  }

  makers = people(recordings.filter(each => kept.has(each.name)))
  expected = Split.holding_out(recordings, makers) catch refusal {
    expect Split.by_recording_name(recordings, kept) fails refusal
    return
  }

  expect Split.by_recording_name(recordings, kept) == expected
}
