import ./helpers { jolts_at }
import ./recording { Activity }

fn by(
  person: Str,
  group: Str,
  name: Str = "walk",
  marks: [Int] = [1],
  rate: Int = 50,
) -> Recording {
  Recording.new(name, person, group, rate, jolts_at([], 2), marks, [Activity { name, start: 0 }])
}

fn people(recordings: [Recording]) -> List<Text> { recordings.map(recording => recording.person) }

fn crowd(group: Str, size: Size) -> List<Recording> {
  List.filled_by(size, i => by("{group} {i}", group))
}

test "all of a person's recordings go to one side, however the name is typed" {
  recordings = [by("Ann", "slow"), by("bo", "slow"), by("ann ", "Slow", "car", [])]
  split = Split.holding_out(recordings, ["ANN"])
  expect people(split.tuning) == ["bo"] and people(split.final_check) == ["ann", "ann"]
}

// Whether the recordings under these two names would be tuned on and checked on.
fn is_on_both_sides(name: Str, retyped: Str) -> Bool {
  recordings = [by(name, "slow"), by(retyped, "slow", "car"), by("someone else", "slow")]
  split = Split.holding_out(recordings, [name]) catch _ { return false }
  split.tuning.size > 1
}

test "a stray character or a Turkish capital doesn't put someone on both sides" {
  (name, retyped) = each(
    ("ann", "\u{feff}ann"),
    ("ann lee", "ann\u{a0}lee"),
    ("ann lee", "ann  lee"),
    ("Işık", "IŞIK"),
    ("ipek", "İPEK"),
  )

  expect not is_on_both_sides(name, retyped)
}

test "a misspelled person isn't quietly used for tuning" {
  expect Split.holding_out(crowd("slow", 3), ["slow 0", "slwo 1"]) fails :unknown_person("slwo 1")
}

test "every group needs marked steps on both sides" {
  recordings = crowd("slow", 2) + [by("cy", "runners"), by("di", "runners", "car", [])]
  expect Split.holding_out(recordings, ["slow 0"]) fails :no_steps_for_final_check("runners")
  expect Split.holding_out(recordings, ["slow 0", "di"]) fails :no_steps_for_final_check("runners")
  expect Split.holding_out(recordings, ["slow 0", "cy"]) fails :no_steps_for_tuning("runners")
  expect Split.at_random(recordings, 1) fails :no_steps_for_final_check("runners")
}

test "recordings that contradict each other are refused" {
  ann = by("ann", "slow")
  expect Split.at_random([], 1) fails :no_recordings
  expect Split.at_random([ann, by("bo", "slow", rate: 25)], 1) fails :mixed_sample_rates(50, 25)
  expect Split.at_random([ann, ann], 1) fails :recording_repeated("ann", "walk")
  expect Split.at_random([ann, by("ann", "fast", "run")], 1) fails :person_in_two_groups("ann")
}

test "a random split takes its share of each group" (seed: Int) {
  split = Split.at_random(crowd("slow", 10) + crowd("runners", 20), seed)
  expect split.final_check.count(recording => recording.group == "slow") == 3
  expect split.final_check.count(recording => recording.group == "runners") == 6
}

test "two walkers are enough for a group" (seed: Int, percent: Percent) {
  sitters = List.filled_by(5, i => by("sitter {i}", "slow", "car", []))
  split = Split.at_random(crowd("slow", 2) + sitters, seed, percent)
  expect split.final_check.count(recording => not recording.marks.is_empty()) == 1
  expect split.tuning.count(recording => not recording.marks.is_empty()) == 1
}

test "the draw depends on the seed, and not on the order of the recordings" {
  recordings = crowd("slow", 10) + crowd("runners", 10)
  drawn = people(Split.at_random(recordings, 1).final_check).sorted()
  expect people(Split.at_random(recordings.reversed(), 1).final_check).sorted() == drawn
  expect people(Split.at_random(recordings, 2).final_check).sorted() != drawn
}
