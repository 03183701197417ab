// Names that are typed in more than one way, tried through the package's own calls.
import random
import unicode
import ./days { Day, eight_bumps, first_of_grid, recorded, walk_then }
import ./helpers { by, jolts_at, on, people }
import ./steptune {
  Activity, LimitError, LimitsUnmet, Recording, Report, Split, SplitError, Tally, score, tune,
}

test "names that differ only in case or surrounding space are the same" {
  activities = [Activity { name: "Car Ride", start: 0 }]
  recording = Recording.new("day 1", " ÅSA", "Slow\n", 50, jolts_at([], 9), [], activities)
  expect recording.person == "åsa" and recording.group == "slow"
  expect recording.activities[0].name == "car ride"
}

test "all of a person's recordings go to one side, however the name is typed" {
  recordings = [by("Ann", "slow"), by("bo", "slow"), by("ann ", "Slow", "car", [])]
  split = Split.holding_out(recordings, ["ANN"])
  expect people(split.tuning) == ["bo"] and people(split.final_check) == ["ann", "ann"]
}

// Whether the recordings under these two names would be tuned on and checked on.
fn is_on_both_sides(name: Str, retyped: Str) -> Bool {
  recordings = [by(name, "slow"), by(retyped, "slow", "car"), by("someone else", "slow")]
  split = Split.holding_out(recordings, [name]) catch _ { return false }
  split.tuning.size > 1
}

test "a stray character or a Turkish capital doesn't put someone on both sides" {
  (name, retyped) = each(
    ("ann", "\u{feff}ann"),
    ("ann lee", "ann\u{a0}lee"),
    ("ann lee", "ann  lee"),
    ("Işık", "IŞIK"),
    ("ipek", "İPEK"),
  )

  expect not is_on_both_sides(name, retyped)
}

fn lab_and_home(one: Str, other: Str) -> List<Recording> {
  recorded([Day { person: one, name: "lab" }, Day { person: other, name: "home" }])
}

test "no way to split takes a name with a space or a NUL in it for another person's" {
  (one, other) = each(("P01", "P 01"), ("P01", "P01\u{0}"), ("山田 太郎", "山田太郎"))
  recordings = lab_and_home(one, other)
  (a, b) = (one.lower_ascii(), other.lower_ascii())
  expect Split.holding_out(recordings, [other]) fails :names_alike(a, b)
  expect Split.at_random(recordings, 1) fails :names_alike(a, b)
  expect Split.by_recording_name(recordings, ["home"]) fails :names_alike(a, b)
}

test "punctuation tells two people apart" {
  split = Split.holding_out(lab_and_home("P01", "P-01"), ["P-01"])
  expect split.tuning[0].person == "p01" and split.final_check[0].person == "p-01"
}

test "a group's name with its space left out isn't another group's" {
  recordings = recorded([
    Day { person: "Ann", group: "slow walkers" },
    Day { person: "Bo", group: "slow walkers" },
    Day { person: "Cy", group: "SlowWalkers" },
    Day { person: "Di", group: "SlowWalkers" },
  ])

  expect Split.holding_out(recordings, ["Ann", "Cy"]) fails :names_alike(
    "slow walkers",
    "slowwalkers",
  )
}

test "a name that's just a NUL is blank" {
  expect recorded([Day { person: "\u{0}" }]) fails :blank_name
  expect recorded([Day { person: "Ann", group: "\u{0}" }]) fails :blank_name
  expect recorded([Day { person: "Ann", labels: walk_then("\u{0}") }]) fails :blank_name
}

// Only Bo's ride has bumps, and he has this label for it.
fn rides(label: Str) -> List<Recording> {
  recorded([
    Day { person: "Ann", labels: walk_then("car ride") },
    Day { person: "Bo", bumps: eight_bumps, labels: walk_then(label) },
    Day { person: "Cy", name: "home", labels: walk_then("car ride") },
  ])
}

test "no way to split lets a label that's alike slip past a limit" {
  label = each(
    "car\u{a0}ride",
    "\u{feff}car ride",
    "car ride\u{200b}",
    "car ride\u{0}",
    "car  ride",
    "carride",
  )

  recordings = rides(label)
  expect Split.holding_out(recordings, [each("Cy", "Bo")]) fails :names_alike("car ride", label)
  expect Split.at_random(recordings, 1) fails :names_alike("car ride", label)
  expect Split.by_recording_name(recordings, ["home"]) fails :names_alike("car ride", label)
}

test "a label that differs only in case and surrounding space is under the limit" {
  split = Split.holding_out(rides(" Car Ride"), ["Cy"])
  limits = [on("car ride", 100)]
  expect tune(split, [first_of_grid], limits: limits) fails LimitsUnmet(unmet)
    and unmet.lowest[0].rate.per_hour() == 480.0
}

fn bumpy_days(anns: Str, bos: Str) -> Split {
  recordings = recorded([
    Day { person: "Ann", bumps: eight_bumps, labels: walk_then(anns) },
    Day { person: "Bo", bumps: eight_bumps, labels: walk_then(bos) },
  ])

  Split.holding_out(recordings, ["Bo"])
}

test "an activity with a ß is reported under its own name" {
  report = tune(bumpy_days("Straße", "Straße"), [first_of_grid]).final_check
  expect report.rates.keys() == ["walk", "straße"] and report.rates["straße"].per_hour() == 960.0
  expect report.by_activity.keys() == ["walk", "straße"]
  expect report.by_group_and_activity.keys() == [("slow", "walk"), ("slow", "straße")]
  expect report.stretches.map(stretch => stretch.activity) == ["straße"]
}

test "a score and a report accept names that are alike, and a report keeps them apart" {
  recordings = recorded([
    Day { person: "Ann", bumps: eight_bumps, labels: walk_then("Straße") },
    Day { person: "Bo", labels: walk_then("Strasse") },
  ])

  rates = Report.of(first_of_grid, recordings).rates
  expect rates["straße"].per_hour() == 960.0 and rates["strasse"].per_hour() == 0.0
  expect score([first_of_grid], recordings)
    == [Tally { samples: 6000, true_steps: 40, invented: 8 }]
}

test "a limit has to spell its activity as the recordings do" {
  split = bumpy_days("Straße", "Straße")
  outcome = tune(split, [first_of_grid], limits: [on("straße", 960)])
  expect outcome.judged_final_check.limits[0].verdict is :met(_)

  limits = [on("STRASSE", 960)]
  expect tune(split, [first_of_grid], limits: limits) fails LimitError.unknown_activity("strasse")
}

test "a final sigma is kept, and is what a capital at the end of a word becomes" {
  outcome = tune(bumpy_days("δρόμος", "ΔΡΌΜΟΣ"), [first_of_grid])
  expect outcome.tuning.rates.keys() == ["walk", "δρόμος"]
  expect outcome.final_check.rates.keys() == ["walk", "δρόμος"]
}

test "Weiß and Weiss aren't taken for one person" {
  (sharp, doubled, cy) = (Day { person: "Weiß" }, Day { person: "Weiss" }, Day { person: "Cy" })
  expect Split.holding_out(recorded([sharp, doubled, cy]), ["Cy"]) fails :names_alike(
    "weiß",
    "weiss",
  )
  expect Split.holding_out(recorded([sharp, cy]), ["Weiß"]).final_check[0].person == "weiß"
  expect Split.holding_out(recorded([sharp, cy]), ["Weiss"]) fails :unknown_person("weiss")
}

test "a refusal gives alike people before groups, and groups before activities" {
  (person, group, one, other) = each(
    ("A nn", "s low", "ann", "a nn"),
    ("Bo", "s low", "slow", "s low"),
    ("Bo", "slow", "car", "c ar"),
  )

  recordings = recorded([Day { person: "Ann" }, Day { person, group, labels: walk_then("c ar") }])
  expect Split.at_random(recordings, 1) fails :names_alike(one, other)
}

test "the refusal of names that are alike gives both, and every way that they may differ" {
  expect "{SplitError.names_alike("weiß", "weiss")}"
    == `"weiß" and "weiss" differ only in spaces, invisible or control characters, `
      + "the dot of an i, or another way to write a character, such as ss for ß"
}

// The ways to type one letter.
type Letter = List<Text>

// Each letter as it's reported, and then other ways to type it. Comparing names without case, or
// putting them in a normal form, would respell most of these.
const same_letters: List<Letter> = [
  ["a", "A"],
  ["é", "É", "e\u{301}", "E\u{301}"],
  ["ǰ", "j\u{30c}", "J\u{30c}"],
  ["ß", "ẞ"],
  ["s", "S"],
  ["ſ"],
  ["ﬁ"],
  ["ı"],
  ["ŉ"],
  ["σ"],
  ["ς"],
  ["µ"],
  ["ᾳ", "ᾼ", "α\u{345}"],
  ["և"],
  ["ꭰ", "Ꭰ"],
  ["ａ", "Ａ"],
  ["\u{795e}"],
  ["\u{fa19}"],
  ["-\u{a0}-"],
  ["-\u{2000}-"],
]

const spaces: List<Text> = [" ", "  ", "\t", "\t\n", "\u{a0}", "\u{202f}", "\u{3000}"]

fn any_name(letters: [Letter], most: Size, edit rng: random.Rng) -> List<Letter> {
  List.filled_by(rng.between(1, most), _ => letters[rng.below(letters.size)])
}

// Types each letter in one of its ways, with or without some space around the name.
fn typed(name: [Letter], edit rng: random.Rng) -> Text {
  text = name.map(ways => ways[rng.below(ways.size)]).join("")
  sometimes(spaces, 0.5, edit rng) + text + sometimes(spaces, 0.5, edit rng)
}

fn sometimes(choices: [Text], chance: F64, edit rng: random.Rng) -> Text {
  if rng.chance(chance) { choices[rng.below(choices.size)] } else { "" }
}

test "every name is reported as it was spelled, trimmed and in lower case" (seed: u64) {
  var rng = random.new(seed)
  name = any_name(same_letters, 5, edit rng)
  spelled = name.map(ways => ways[0]).join("")
  recordings = [typed(name, edit rng), "someone else"].map(person => {
    labels = [Activity { name: typed(name, edit rng), start: 0 }]
    Recording.new("day 1", person, typed(name, edit rng), 50, jolts_at([], 2), [1], labels)
  })

  limits = [on(typed(name, edit rng), 0)]
  split = Split.holding_out(recordings, [typed(name, edit rng)])
  outcome = tune(split, [first_of_grid], limits: limits)
  stretch = outcome.final_check.stretches[0]
  expect stretch.person == spelled and stretch.group == spelled and stretch.activity == spelled
  expect outcome.tuning.by_group_and_activity.keys() == [(spelled, spelled)]
  expect outcome.judged_tuning.limits[0].limit.activity == spelled
}

fn person_named(name: Str) -> Text {
  labels = [Activity { name: "walk", start: 0 }]
  Recording.new("day 1", name, "slow", 50, jolts_at([], 1), [], labels).person
}

test "no character is respelled, and any that a key would respell is alike to that spelling" {
  set_time_limit(120s)
  for code in 0..0x30000 {
    char = Char.of(u32(code)) else continue
    (name, key) = ("{char}", unicode.name_key("{char}"))
    if key == name or char.is_space() { continue }

    // Only an accent may be written another way.
    (kept, lower) = (person_named(name), unicode.lower(name))
    has_accent = unicode.nfd(lower).char_count() > 1 or unicode.category(char) == :nonspacing_mark
    expect kept == if has_accent { unicode.nfc(lower) } else { lower }
    expect person_named(kept) == kept and likeness(kept) == likeness(key)
  }
}

const controls: List<Text> = List.filled_by(0x20, code => "{Char(u8(code))}")
  + List.filled_by(0x21, code => "{Char(u8(0x7f + code))}")

const invisibles: List<Text> = [
  "\u{feff}",
  "\u{200b}",
  "\u{200d}",
  "\u{200e}",
  "\u{2060}",
  "\u{ad}",
  "\u{fe0f}",
]

// Each letter or sign as it's written in either case, in English or Turkish, and with its accent
// apart.
const alike_letters: List<Letter> = [
  ["a", "A"],
  ["i", "I", "İ", "I\u{307}", "ı"],
  ["é", "É", "e\u{301}", "E\u{200b}\u{301}", "e\u{0}\u{301}"],
  ["ß", "SS"],
  ["σ", "ς", "Σ"],
  ["林"],
  ["-"],
  ["."],
]

// Half of the typings have no strays between their letters, so that two are often taken as one.
fn mistyped(name: [Letter], edit rng: random.Rng) -> Text {
  if rng.chance(0.5) { return typed(name, edit rng) }
  var with_strays = List<Letter>()
  for letter in name { with_strays.append([[strays(edit rng)], letter]) }
  with_strays.push([strays(edit rng) + strays(edit rng)])
  typed(with_strays, edit rng)
}

fn strays(edit rng: random.Rng) -> Text {
  [invisibles, spaces, controls].map(kind => sometimes(kind, 0.2, edit rng)).join("")
}

test "nobody is on both sides, whatever the case and the stray characters" (seed: u64) {
  var rng = random.new(seed)
  name = any_name(alike_letters, 9, edit rng)
  expect not is_on_both_sides(mistyped(name, edit rng), mistyped(name, edit rng))
}

test "no group is judged as two, whatever the case and the stray characters" (seed: u64) {
  var rng = random.new(seed)
  name = any_name(alike_letters, 9, edit rng)
  (one, other) = (mistyped(name, edit rng), mistyped(name, edit rng))
  recordings = [by("ann", one), by("bo", one), by("cy", other), by("di", other)]
  split = Split.holding_out(recordings, ["ann", "cy"]) catch _ { return }
  expect split.tuning[0].group == split.tuning[1].group
}

test "no activity is counted as two, wherever its labels are and however they're typed" (
  seed: u64,
) {
  var rng = random.new(seed)
  name = any_name(alike_letters, 9, edit rng)
  var labels = List.filled_by(9, at => Activity { name: "other {rng.below(2)}", start: at % 3 })
  retyped = rng.sample(List.filled_by(9, at => at), 2)
  for at in retyped { labels[at].name = mistyped(name, edit rng) }
  recordings = List.filled_by(3, i => {
    Recording.new("day 1", "p{i}", "slow", 50, jolts_at([], 3), [1], labels[3 * i..3 * i + 3])
  })

  split = Split.at_random(recordings, rng.below(100)) catch :names_alike(_, _) { return }
  kept = (split.tuning + split.final_check).flat_map(recording => recording.activities)
  expect Set.of(kept.map(each => each.name)).count(each => not each.starts_with("other")) == 1
}

test "a name with nothing to see in it is blank" (seed: u64) {
  var rng = random.new(seed)
  blank = mistyped([], edit rng)
  expect by(blank, "slow") fails :blank_name
  expect by("ann", blank) fails :blank_name
  expect by("ann", "slow", blank) fails :blank_name
}

test "different names are accepted, however each is typed" (seed: u64) {
  var rng = random.new(seed)
  names = Set.of(List.filled_by(6, _ => any_name(alike_letters, 9, edit rng)))
    .keys()
    .map(name => mistyped(name, edit rng))
  recordings = names.flat_map(group => names.map(name => by("{group}/{name}", group, name)))
  expect Split.at_random(recordings, 1).tuning.size > 0
}
