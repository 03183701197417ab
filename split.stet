// Divides recordings between tuning and the final check, a whole person at a time.
import random
import unicode
import ./copies { has_no_copies }
import ./names { are_alike }
import ./recording { MixedSampleRates, Recording, SampleRate }

pub type Split {
  // Settings count time in samples, so all of the recordings have this one rate.
  pub readonly sample_rate: SampleRate,
  pub readonly tuning: List<Recording>,
  pub readonly final_check: List<Recording>,
}
  // So a Split with no groups at all can't meet the claims below.
  claim @tuning.size > 0

  claim every recording in @tuning + @final_check { recording.sample_rate == @sample_rate }

  // Nobody is on both sides.
  claim every tuned in @tuning {
    every checked in @final_check { tuned.person != checked.person }
  }

  // No person, group or activity has two names that are alike, even on one side.
  claim every a in @tuning + @final_check {
    every b in @tuning + @final_check { have_no_names_alike(a, b) }
  }

  // No motion is under two people's names, even on one side.
  claim has_no_copies(@tuning + @final_check)

  // Every group has true steps on both sides, so its error can be measured on both.
  claim every recording in @tuning {
    has_steps(@tuning, recording.group) and has_steps(@final_check, recording.group)
  }

  claim every recording in @final_check {
    has_steps(@tuning, recording.group) and has_steps(@final_check, recording.group)
  }

spec fn have_no_names_alike(a: Recording, b: Recording) -> Bool {
  not are_alike(a.person, b.person)
    and not are_alike(a.group, b.group)
    and every one in a.activities {
      every other in b.activities { not are_alike(one.name, other.name) }
    }
}

spec fn has_steps(recordings: [Recording], group: Text) -> Bool {
  any recording in recordings { recording.group == group and recording.marks.size > 0 }
}

spec fn is_among(person: Text, people: [Text]) -> Bool {
  any name in people { names.tidied(name) == person }
}

spec fn made_one_of(person: Text, recording_names: [Text], recordings: [Recording]) -> Bool {
  any recording in recordings {
    recording.person == person and recording_names.has(recording.name)
  }
}

spec fn has_name(recordings: [Recording], name: Text) -> Bool {
  any recording in recordings { recording.name == name }
}

pub type Percent = Int where 0 <= it <= 100

pub type SplitError =
  | no_recordings
  | mixed_sample_rates(Int, Int)
  | recording_repeated(Text, Text)
  | person_in_two_groups(Text)
  | names_alike(Text, Text)
  // A person and their recording's name, and then another person and theirs.
  | samples_copied(Text, Text, Text, Text)
  | unknown_person(Text)
  | unknown_recording(Text)
  | no_steps_for_tuning(Text)
  | no_steps_for_final_check(Text)

SplitError is Shown {
  fn text(self) -> Text {
    match self {
      :no_recordings => "there are no recordings"
      :mixed_sample_rates(first, other) => "{MixedSampleRates { first, other }}"
      :recording_repeated(person, name) => "{person} has two recordings named {name}"
      :person_in_two_groups(person) => "{person} is in more than one group"
      :names_alike(a, b) => "\"{a}\" and \"{b}\" differ only in spaces, invisible or control "
        + "characters, the dot of an i, or another way to write a character, such as ss for ß"
      :samples_copied(person, name, other_person, other_name) =>
        "{person}'s \"{name}\" and {other_person}'s \"{other_name}\" have exactly the same samples"
      :unknown_person(person) => "there are no recordings of {person}"
      :unknown_recording(name) => "there are no recordings named \"{name}\""
      :no_steps_for_tuning(group) => "nobody in {group} has marked steps for tuning"
      :no_steps_for_final_check(group) => "nobody in {group} has marked steps for the final check"
    }
  }
}

// Keeps these people for the final check, and everyone else for tuning.
pub fn Split.holding_out(take recordings: List<Recording>, people: [Text]) -> Split
    fails SplitError {
  // The final check has exactly those people's recordings, and the tuning has all of the others.
  claim if succeeds {
    identical(result.final_check, (old recordings).filter(each => is_among(each.person, people)))
  }

  claim if succeeds {
    identical(result.tuning, (old recordings).filter(each => not is_among(each.person, people)))
  }

  // No recording is lost, repeated or changed.
  claim if succeeds {
    is_permutation(result.tuning + result.final_check, old recordings)
  }

  held_out = Set.of(people.map(person => names.tidied(person)))
  prove every each in recordings { held_out.has(each.person) == is_among(each.person, people) }

  // The proof is slow without this.
  prove identical(
    recordings.filter(each => held_out.has(each.person)),
    recordings.filter(each => is_among(each.person, people)),
  )

  divide(recordings, held_out)
}

// Keeps every recording with one of these names, matched exactly, for the final check. Nobody may
// be on both sides, so the other recordings of whoever made one go with it.
pub fn Split.by_recording_name(take recordings: List<Recording>, recording_names: [Text]) -> Split
    fails SplitError {
  spec all = old recordings

  // Every recording with one of the names is in the final check, and none is used for tuning.
  claim every each in all {
    if succeeds and recording_names.has(each.name) { result.final_check.has(each) }
  }

  claim if succeeds {
    every each in result.tuning { not recording_names.has(each.name) }
  }

  // The final check has exactly their makers' recordings, and the tuning has all of the others.
  claim if succeeds {
    identical(
      result.final_check,
      all.filter(each => made_one_of(each.person, recording_names, all)),
    )
  }

  claim if succeeds {
    identical(result.tuning, all.filter(each => not made_one_of(each.person, recording_names, all)))
  }

  claim if succeeds { is_permutation(result.tuning + result.final_check, all) }

  // A mistyped name is never passed over, and the refusal gives the first.
  claim match recording_names.find_where(name => not has_name(all, name)) {
    some(at) => fails :unknown_recording(name) and name == recording_names[at]
    none => never fails :unknown_recording(_)
  }

  known = Set.of(recordings.map(recording => recording.name))
  for name in recording_names {
    if not known.has(name) { fail :unknown_recording(name) }
  }

  held_out = makers_of(recording_names, recordings)
  divide(recordings, held_out)
}

fn makers_of(recording_names: [Text], recordings: [Recording]) -> Set<Text> {
  claim every person: Text {
    result.has(person) == made_one_of(person, recording_names, recordings)
  }

  wanted = Set.of(recording_names)
  var makers = Set<Text>()
  for at, recording in recordings {
    invariant every person: Text {
      makers.has(person) == made_one_of(person, recording_names, recordings[..at])
    }

    if wanted.has(recording.name) { _ = makers.add(recording.person) }
  }

  makers
}

// Every split is made here. The people are named as their recordings name them.
fn divide(take recordings: List<Recording>, held_out: Set<Text>) -> Split fails SplitError {
  claim if succeeds {
    identical(result.final_check, (old recordings).filter(each => held_out.has(each.person)))
  }

  claim if succeeds {
    identical(result.tuning, (old recordings).filter(each => not held_out.has(each.person)))
  }

  claim if succeeds {
    is_permutation(result.tuning + result.final_check, old recordings)
  }

  claim never fails :unknown_recording(_)

  first = recordings.first() else fail :no_recordings
  sample_rate = first.sample_rate
  check_consistent(recordings, sample_rate)
  check_names(recordings)
  if copies.find(recordings) is some((a, b)) {
    (one, other) = (recordings[a], recordings[b])
    fail :samples_copied(one.person, one.name, other.person, other.name)
  }

  everyone = Set.of(recordings.map(recording => recording.person))
  for person in held_out {
    if not everyone.has(person) { fail :unknown_person(person) }
  }

  var tuning = List<Recording>(), final_check = List<Recording>()
  spec all = recordings
  for at, recording in take recordings {
    invariant identical(final_check, all[..at].filter(each => held_out.has(each.person)))
    invariant identical(tuning, all[..at].filter(each => not held_out.has(each.person)))

    if held_out.has(recording.person) {
      final_check.push(recording)
    } else {
      tuning.push(recording)
    }
  }

  (tuned, checked) = (groups_with_steps(tuning), groups_with_steps(final_check))
  check_covered(tuning, tuned, checked)
  check_covered(final_check, tuned, checked)

  // Any recording's group has steps for tuning, so that side isn't empty.
  prove has_steps(tuning, (if tuning.is_empty() { final_check[0] } else { tuning[0] }).group)
  Split { sample_rate, tuning, final_check }
}

// Keeps about this share of each group's people for the final check. The same seed draws the same
// people, whatever order the recordings are in.
pub fn Split.at_random(take recordings: List<Recording>, seed: Int, percent: Percent = 30) -> Split
    fails SplitError {
  claim if succeeds {
    is_permutation(result.tuning + result.final_check, old recordings)
  }

  var rng = random.new(seed), held_out = List<Text>()
  for group in in_drawing_order(Set.of(recordings.map(recording => recording.group))) {
    var walkers = Set<Text>(), members = Set<Text>()
    for recording in recordings {
      if recording.group != group { continue }
      _ = members.add(recording.person)
      if not recording.marks.is_empty() { _ = walkers.add(recording.person) }
    }

    // People with marked steps are drawn by themselves, since each side needs one of them.
    walker_count = min(max(share_of(walkers.size, percent), 1), max(walkers.size - 1, 0))
    held_out.append(rng.sample(in_drawing_order(walkers), walker_count))
    others = members.difference(walkers)
    held_out.append(rng.sample(in_drawing_order(others), share_of(others.size, percent)))
  }

  divide(recordings, Set.of(held_out))
}

// A seed's draw depends on this order. Names were once kept as their keys, with ss for ß, so
// they're still ordered that way, and a seed still draws the same people. Two names that tie in
// this order are alike, so their split is refused.
fn in_drawing_order(spellings: Set<Text>) -> List<Text> {
  spellings.map(name => (unicode.name_key(name), name)).sorted().map(pair => pair.1)
}

fn share_of(count: Size, percent: Percent) -> Size { (count * percent + 50) / 100 }

fn check_consistent(recordings: [Recording], sample_rate: Int) fails SplitError {
  claim if succeeds {
    every recording in recordings { recording.sample_rate == sample_rate }
  }

  var groups = Map<Text, Text>(), seen = Set<(Text, Text)>()
  for recording in recordings {
    if recording.sample_rate != sample_rate {
      fail :mixed_sample_rates(sample_rate, recording.sample_rate)
    }

    if not seen.add((recording.person, recording.name)) {
      fail :recording_repeated(recording.person, recording.name)
    }

    if groups.get_or_insert(recording.person, recording.group) != recording.group {
      fail :person_in_two_groups(recording.person)
    }
  }
}

// One person under two names could be on both sides, one group would be judged as two, and a limit
// would miss some of its activity.
fn check_names(recordings: [Recording]) fails SplitError {
  claim if succeeds {
    every a in recordings {
      every b in recordings { have_no_names_alike(a, b) }
    }
  }

  claim if fails { fails :names_alike(a, b) and are_alike(a, b) }

  var people = Set<Str>(), groups = Set<Str>(), activities = Set<Str>()
  for at, recording in recordings {
    invariant every earlier in recordings[..at] {
      people.has(earlier.person)
        and groups.has(earlier.group)
        and every activity in earlier.activities { activities.has(activity.name) }
    }

    _ = people.add(recording.person)
    _ = groups.add(recording.group)
    for activity in recording.activities { _ = activities.add(activity.name) }
  }

  check_unalike(people)
  check_unalike(groups)
  check_unalike(activities)
}

fn check_unalike(spellings: Set<Str>) fails SplitError {
  claim if succeeds {
    every a in spellings {
      every b in spellings { not are_alike(a, b) }
    }
  }

  claim if fails { fails :names_alike(a, b) and are_alike(a, b) }

  var by_likeness = Map<Text, Str>()
  for name in spellings {
    invariant every likeness, first in by_likeness { names.likeness(first) == likeness }
    invariant every done in spellings {
      _rest.has(done) or by_likeness.get(names.likeness(done)) == done
    }

    first = by_likeness.get_or_insert(names.likeness(name), name)
    if first != name { fail :names_alike(first, name) }
  }
}

fn groups_with_steps(recordings: [Recording]) -> Set<Text> {
  claim every group in result { has_steps(recordings, group) }

  var groups = Set<Text>()
  for recording in recordings {
    if not recording.marks.is_empty() { _ = groups.add(recording.group) }
  }

  groups
}

fn check_covered(recordings: [Recording], tuned: Set<Text>, checked: Set<Text>) fails SplitError {
  claim succeeds
    == every recording in recordings { tuned.has(recording.group) and checked.has(recording.group) }
  claim never fails :unknown_recording(_)

  for recording in recordings {
    if not tuned.has(recording.group) { fail :no_steps_for_tuning(recording.group) }
    if not checked.has(recording.group) { fail :no_steps_for_final_check(recording.group) }
  }
}
