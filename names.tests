// Names that are typed in more than one way, tried through the package's own calls.
import random
import unicode
import ./days { Day, eight_bumps, first_of_grid, recorded, walk_then }
import ./helpers { jolts_at, on }
import ./steptune { Activity, LimitError, LimitsUnmet, Recording, Split, tune }

fn lab_and_home(one: Str, other: Str) -> List<Recording> {
  recorded([Day { person: one, name: "lab" }, Day { person: other, name: "home" }])
}

test "no way to split takes a name with a space or a NUL in it for another person's" {
  (one, other) = each(("P01", "P 01"), ("P01", "P01\u{0}"), ("山田 太郎", "山田太郎"))
  recordings = lab_and_home(one, other)
  (a, b) = (one.lower_ascii(), other.lower_ascii())
  expect Split.holding_out(recordings, [other]) fails :names_alike(a, b)
  expect Split.at_random(recordings, 1) fails :names_alike(a, b)
  expect Split.by_recording_name(recordings, ["home"]) fails :names_alike(a, b)
}

test "punctuation tells two people apart" {
  split = Split.holding_out(lab_and_home("P01", "P-01"), ["P-01"])
  expect split.tuning[0].person == "p01" and split.final_check[0].person == "p-01"
}

test "a group's name with its space left out isn't another group's" {
  recordings = recorded([
    Day { person: "Ann", group: "slow walkers" },
    Day { person: "Bo", group: "slow walkers" },
    Day { person: "Cy", group: "SlowWalkers" },
    Day { person: "Di", group: "SlowWalkers" },
  ])

  expect Split.holding_out(recordings, ["Ann", "Cy"]) fails :names_alike(
    "slow walkers",
    "slowwalkers",
  )
}

test "a name that's just a NUL is blank" {
  expect recorded([Day { person: "\u{0}" }]) fails :blank_name
  expect recorded([Day { person: "Ann", group: "\u{0}" }]) fails :blank_name
  expect recorded([Day { person: "Ann", labels: walk_then("\u{0}") }]) fails :blank_name
}

// Only Bo's ride has bumps, and he has this label for it.
fn rides(label: Str) -> List<Recording> {
  recorded([
    Day { person: "Ann", labels: walk_then("car ride") },
    Day { person: "Bo", bumps: eight_bumps, labels: walk_then(label) },
    Day { person: "Cy", name: "home", labels: walk_then("car ride") },
  ])
}

test "no way to split lets a label that's alike slip past a limit" {
  label = each(
    "car\u{a0}ride",
    "\u{feff}car ride",
    "car ride\u{200b}",
    "car ride\u{0}",
    "car  ride",
    "carride",
  )

  recordings = rides(label)
  expect Split.holding_out(recordings, [each("Cy", "Bo")]) fails :names_alike("car ride", label)
  expect Split.at_random(recordings, 1) fails :names_alike("car ride", label)
  expect Split.by_recording_name(recordings, ["home"]) fails :names_alike("car ride", label)
}

test "a label that differs only in case and surrounding space is under the limit" {
  split = Split.holding_out(rides(" Car Ride"), ["Cy"])
  limits = [on("car ride", 100)]
  expect tune(split, [first_of_grid], limits: limits) fails LimitsUnmet(unmet)
    and unmet.lowest[0].rate.per_hour() == 480.0
}

fn bumpy_days(anns: Str, bos: Str) -> Split {
  recordings = recorded([
    Day { person: "Ann", bumps: eight_bumps, labels: walk_then(anns) },
    Day { person: "Bo", bumps: eight_bumps, labels: walk_then(bos) },
  ])

  Split.holding_out(recordings, ["Bo"])
}

test "an activity with a ß is reported under its own name" {
  report = tune(bumpy_days("Straße", "Straße"), [first_of_grid]).final_check
  expect report.rates.keys() == ["walk", "straße"] and report.rates["straße"].per_hour() == 960.0
  expect report.by_activity.keys() == ["walk", "straße"]
  expect report.by_group_and_activity.keys() == [("slow", "walk"), ("slow", "straße")]
  expect report.stretches.map(stretch => stretch.activity) == ["straße"]
}

test "a limit has to spell its activity as the recordings do" {
  split = bumpy_days("Straße", "Straße")
  outcome = tune(split, [first_of_grid], limits: [on("straße", 960)])
  expect outcome.judged_final_check.limits[0].verdict is :met(_)

  limits = [on("STRASSE", 960)]
  expect tune(split, [first_of_grid], limits: limits) fails LimitError.unknown_activity("strasse")
}

test "a final sigma is kept, and is what a capital at the end of a word becomes" {
  outcome = tune(bumpy_days("δρόμος", "ΔΡΌΜΟΣ"), [first_of_grid])
  expect outcome.tuning.rates.keys() == ["walk", "δρόμος"]
  expect outcome.final_check.rates.keys() == ["walk", "δρόμος"]
}

test "Weiß and Weiss aren't taken for one person" {
  (sharp, doubled, cy) = (Day { person: "Weiß" }, Day { person: "Weiss" }, Day { person: "Cy" })
  expect Split.holding_out(recorded([sharp, doubled, cy]), ["Cy"]) fails :names_alike(
    "weiß",
    "weiss",
  )
  expect Split.holding_out(recorded([sharp, cy]), ["Weiß"]).final_check[0].person == "weiß"
  expect Split.holding_out(recorded([sharp, cy]), ["Weiss"]) fails :unknown_person("weiss")
}

// Each letter as it's reported, and then other ways to type it. Comparing names without case, or
// putting them in a normal form, would respell most of these.
const letters: List<List<Text>> = [
  ["a", "A"],
  ["é", "É", "e\u{301}", "E\u{301}"],
  ["ǰ", "j\u{30c}", "J\u{30c}"],
  ["ß", "ẞ"],
  ["s", "S"],
  ["ſ"],
  ["ﬁ"],
  ["ı"],
  ["ŉ"],
  ["σ"],
  ["ς"],
  ["µ"],
  ["ᾳ", "ᾼ", "α\u{345}"],
  ["և"],
  ["ꭰ", "Ꭰ"],
  ["ａ", "Ａ"],
  ["\u{795e}"],
  ["\u{fa19}"],
  ["-\u{a0}-"],
  ["-\u{2000}-"],
]

const margins: List<Text> = ["", " ", "\t\n", "\u{a0}", "\u{3000}"]

fn typed(name: [List<Text>], edit rng: random.Rng) -> Text {
  choices = [margins][..] + name + [margins]
  choices.map(ways => ways[rng.below(ways.size)]).join("")
}

test "every name is reported as it was spelled, trimmed and in lower case" (seed: u64) {
  var rng = random.new(seed)
  name = List.filled_by(rng.between(1, 5), _ => letters[rng.below(letters.size)])
  spelled = name.map(ways => ways[0]).join("")
  recordings = [typed(name, edit rng), "someone else"].map(person => {
    labels = [Activity { name: typed(name, edit rng), start: 0 }]
    Recording.new("day 1", person, typed(name, edit rng), 50, jolts_at([], 2), [1], labels)
  })

  limits = [on(typed(name, edit rng), 0)]
  split = Split.holding_out(recordings, [typed(name, edit rng)])
  outcome = tune(split, [first_of_grid], limits: limits)
  stretch = outcome.final_check.stretches[0]
  expect stretch.person == spelled and stretch.group == spelled and stretch.activity == spelled
  expect outcome.tuning.by_group_and_activity.keys() == [(spelled, spelled)]
  expect outcome.judged_tuning.limits[0].limit.activity == spelled
}

fn person_named(name: Str) -> Text {
  labels = [Activity { name: "walk", start: 0 }]
  Recording.new("day 1", name, "slow", 50, jolts_at([], 1), [], labels).person
}

test "no character is respelled, and any that a key would respell is alike to that spelling" {
  set_time_limit(120s)
  for code in 0..0x30000 {
    char = Char.of(u32(code)) else continue
    (name, key) = ("{char}", unicode.name_key("{char}"))
    if key == name or char.is_space() { continue }

    // Only an accent may be written another way.
    (kept, lower) = (person_named(name), unicode.lower(name))
    has_accent = unicode.nfd(lower).char_count() > 1 or unicode.category(char) == :nonspacing_mark
    expect kept == if has_accent { unicode.nfc(lower) } else { lower }
    expect person_named(kept) == kept and likeness(kept) == likeness(key)
  }
}
