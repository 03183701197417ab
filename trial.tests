// A small study of four people's days, which is tuned through the package's own calls.
import ./days { Day, first_of_grid, recorded, walk_then }
import ./helpers { evenly, on }
import ./limits { Judgment, LimitError, Verdict }
import ./steptune { NoCandidates, Outcome, Split, tune }

const slow_steps = evenly(100, 50, 10) + evenly(800, 50, 3) + evenly(1100, 50, 5)
const ann = Day { person: "Ann", steps: slow_steps }
const bo = Day { person: "Bo", steps: slow_steps }

const cy = Day {
  person: "Cy",
  group: "runners",
  steps: evenly(100, 20, 20),
  bumps: evenly(1600, 50, 5) + evenly(2000, 50, 3),
}

const di = Day { ..cy, person: "Di", bumps: evenly(1600, 50, 7) }

type Days { ann: Day = ann, cy: Day = cy, di: Day = di }

const eager = Settings { ..first_of_grid, steps_to_confirm: 1 }
const wary = Settings { ..first_of_grid, steps_to_confirm: 6 }

fn tuned(
  limits: [Limit],
  candidates: [Settings] = [eager, first_of_grid, wary],
  days: Days = Days {},
) -> Outcome {
  recordings = recorded([days.ann, bo, days.cy, days.di])
  tune(Split.holding_out(recordings, ["Bo", "Di"]), candidates, limits: limits)
}

// The judged errors and true steps of the slow walkers, and then of the runners.
fn errors_of(judged: Judgment) -> List<(Size, Size)> {
  ["slow", "runners"].map(
    group => (judged.by_group[group].errors, Size(judged.by_group[group].true_steps))
  )
}

fn verdicts_of(judged: Judgment) -> List<Text> {
  judged.limits.map(check => match check.verdict {
    :met(rate) => "{check.limit.activity} met at {rate}"
    :exceeded(rate) => "{check.limit.activity} exceeded at {rate}"
    :not_checked => "{check.limit.activity} not checked"
  })
}

// The lowest rates that a failed tuning gives.
fn lowest_of(limits: [Limit], candidates: [Settings], days: Days = Days {}) -> List<(Limit, F64)> {
  _ = tuned(limits, candidates, days) catch LimitsUnmet(unmet) {
    return unmet.lowest.map(each => (each.limit, each.rate.per_hour()))
  }

  []
}

test "with no limits, every error is judged, and the reports have the rates" {
  outcome = tuned([])
  expect outcome.settings == first_of_grid
  expect errors_of(outcome.judged_tuning) == [(3, 18), (5, 20)]
  expect outcome.judged_tuning.limits.is_empty() and outcome.judged_final_check.limits.is_empty()
  expect "{outcome.tuning.rates["car"]}" == "300.0" and "{outcome.tuning.rates["walk"]}" == "0.0"
  expect "{outcome.final_check.rates["car"]}" == "420.0"
}

test "a limit answers for its activity's invented steps, which the report still holds" {
  outcome = tuned([on(each("car", " Car "), 480)])
  expect outcome.settings == eager
  expect verdicts_of(outcome.judged_tuning) == ["car met at 480.0"]
  expect verdicts_of(outcome.judged_final_check) == ["car met at 420.0"]
  expect errors_of(outcome.judged_tuning) == [(0, 18), (0, 20)]
  expect errors_of(outcome.judged_final_check) == [(0, 18), (0, 20)]
  expect outcome.tuning.by_group["runners"].invented == 8
  expect outcome.tuning.stretches.map(stretch => "{stretch}") == [
    "cy, day 1, samples 1600 to 1800 (car): invented 5 steps",
    "cy, day 1, samples 2000 to 2100 (car): invented 3 steps",
  ]
}

test "a tighter limit costs missed steps, and the final check may exceed it" {
  (per_hour, verdict) = each((479, "met"), (300, "exceeded"))
  outcome = tuned([on("car", per_hour)])
  expect outcome.settings == first_of_grid
  expect verdicts_of(outcome.judged_tuning) == ["car met at 300.0"]
  expect errors_of(outcome.judged_tuning) == [(3, 18), (0, 20)]
  expect verdicts_of(outcome.judged_final_check) == ["car {verdict} at 420.0"]
}

test "the tightest limits cost more" {
  outcome = tuned([on("car", each(299, 0))])
  expect outcome.settings == wary
  expect verdicts_of(outcome.judged_tuning) == ["car met at 0.0"]
  expect errors_of(outcome.judged_tuning) == [(8, 18), (0, 20)]
  expect verdicts_of(outcome.judged_final_check) == ["car exceeded at 420.0"]
}

test "a tie goes to the fewest errors in all, limited ones included" {
  days = Days { ann: Day { ..ann, steps: evenly(100, 50, 10) } }
  expect tuned([on("car", 480)], days: days).settings == wary
  alone = tuned([on("car", 480)], [each(eager, first_of_grid, wary)], days)
  expect errors_of(alone.judged_tuning) == [(0, 10), (0, 20)]
}

test "if no candidate meets a limit, the failure gives the lowest rate" {
  expect lowest_of([on("car", 299)], [eager, first_of_grid]) == [(on("car", 299), 300.0)]
}

const brushing = Days { ann: Day { ..ann, bumps: evenly(1600, 14, 6), labels: walk_then("brush") } }
const brisk = Settings { ..first_of_grid, max_gap: 40 }
const calm = Settings { ..first_of_grid, min_gap: 16 }

test "one candidate has to meet all of the limits" {
  limits = [on("car", 0), on("brush", 0)]
  expect lowest_of(limits, [brisk, calm], brushing) == [(limits[0], 0.0), (limits[1], 0.0)]

  both = Settings { ..brisk, min_gap: 16 }
  outcome = tuned(limits, [brisk, calm, both], brushing)
  expect outcome.settings == both
  expect errors_of(outcome.judged_tuning) == [(18, 18), (0, 20)]
  expect verdicts_of(outcome.judged_final_check) == ["car met at 0.0", "brush not checked"]
}

test "the failure says which limits could be met by themselves" {
  _ = tuned([on("car", 599), on("brush", 0)], [calm], brushing) catch LimitsUnmet(unmet) {
    expect "{unmet}"
      == "no candidate meets every limit, and the fewest invented steps an hour are "
        + "600.0 for car (which needs a limit of 600, not 599), 0.0 for brush (within its limit of 0)"
    return
  }

  expect false
}

test "a held step counts under its own activity, and a mark under a limit can be missed" {
  days = Days { cy: Day { ..cy, bumps: evenly(1400, 50, 4), bare_marks: [2500] } }
  expect errors_of(tuned([on("car", 120)], [first_of_grid], days).judged_tuning)[1] == (3, 21)
  expect lowest_of([on("car", 119)], [first_of_grid], days) == [(on("car", 119), 120.0)]
}

test "the step that keeps a mark isn't invented, though the mark is in another activity" {
  days = Days { cy: Day { ..cy, bumps: [1470, 1510], bare_marks: [1495] } }
  outcome = tuned([on("car", 0)], [eager], days)
  expect verdicts_of(outcome.judged_tuning) == ["car met at 0.0"]
  expect errors_of(outcome.judged_tuning)[1] == (1, 21)
}

test "a limit is refused if it's negative, repeated or on an activity that the tuning lacks" {
  expect tuned([on("car", -1)]) fails LimitError.negative("car")
  expect tuned([on("car", 480), on("CAR ", 480)]) fails LimitError.repeated("car")
  expect tuned([on("cra", 480)]) fails LimitError.unknown_activity("cra")
  days = Days { di: Day { ..di, labels: walk_then("bus") } }
  expect tuned([on("bus", 480)], days: days) fails LimitError.unknown_activity("bus")
  expect tuned([on("car", each(480, -1))], []) fails NoCandidates {}
}

test "an outcome prints as one summary" {
  outcome = tuned([on("car", 600), on("brush", 0), on("walk", 0)], [calm], brushing)
  expect "{outcome}".lines() == [
    "Settings: {calm}",
    "Tuning:",
    "  group slow: 3 judged errors in 18 true steps (16.7%)",
    "  group runners: 0 judged errors in 20 true steps (0.0%)",
    "  limit of 600 an hour on car: met, at 600.0 (5 invented in 0:00:30)",
    "  limit of 0 an hour on brush: met, at 0.0 (0 invented in 0:00:30)",
    "  limit of 0 an hour on walk: met, at 0.0 (0 invented in 0:01:00)",
    "Final check:",
    "  group slow: 3 judged errors in 18 true steps (16.7%)",
    "  group runners: 0 judged errors in 20 true steps (0.0%)",
    "  limit of 600 an hour on car: met, at 420.0 (7 invented in 0:01:00)",
    "  limit of 0 an hour on brush: not checked, as these recordings have none",
    "  limit of 0 an hour on walk: met, at 0.0 (0 invented in 0:01:00)",
  ]

  expect "{tuned([on("car", 300)])}".lines().last()
    == "  limit of 300 an hour on car: exceeded, at 420.0 (7 invented in 0:01:00)"
}

// The same days, named for the visits that they came from.
fn visits(name_of_dis: Str = "home", more: [Day] = []) -> List<Recording> {
  days: List<Day> = [
    Day { ..ann, name: "lab" },
    Day { ..bo, name: "home" },
    Day { ..cy, name: "lab" },
    Day { ..di, name: name_of_dis },
  ]

  recorded(days + more)
}

fn titles_of(recordings: [Recording]) -> List<Text> {
  recordings.map(recording => "{recording.person} {recording.name}")
}

test "the home recordings can be kept for the final check" {
  split = Split.by_recording_name(visits(), ["home"])
  expect titles_of(split.tuning) == ["ann lab", "cy lab"]
  expect titles_of(split.final_check) == ["bo home", "di home"]
  outcome = tune(split, [eager, first_of_grid, wary])
  expect outcome.settings == first_of_grid
  expect errors_of(outcome.judged_final_check) == [(3, 18), (7, 20)]
  expect "{outcome.final_check.rates["car"]}" == "420.0"
}

test "a split by name is tuned under limits" {
  split = Split.by_recording_name(visits(), ["lab"])
  expect titles_of(split.tuning) == ["bo home", "di home"]
  expect titles_of(split.final_check) == ["ann lab", "cy lab"]
  outcome = tune(split, [eager, first_of_grid, wary], limits: [on("car", 420)])
  expect outcome.settings == eager
  expect errors_of(outcome.judged_tuning) == [(0, 18), (0, 20)]
  expect errors_of(outcome.judged_final_check) == [(0, 18), (0, 20)]
  expect verdicts_of(outcome.judged_tuning) == ["car met at 420.0"]
  expect verdicts_of(outcome.judged_final_check) == ["car exceeded at 480.0"]
}

test "the names' order and repeats don't matter, and the recordings keep their order" {
  recordings = visits(more: [Day { ..bo, name: "clinic" }])
  split = Split.by_recording_name(recordings, ["clinic", "home", "clinic"])
  expect split == Split.by_recording_name(recordings, ["home", "clinic"])
  expect titles_of(split.final_check) == ["bo home", "di home", "bo clinic"]
  outcome = tune(split, [eager, first_of_grid, wary])
  expect outcome.settings == first_of_grid
  expect errors_of(outcome.judged_final_check)[0] == (6, 36)
  expect "{outcome.final_check.rates["car"]}" == "280.0"
}

test "a recording's name has to match in case" {
  recordings = visits("Home")
  expect Split.by_recording_name(recordings, ["home"]) fails :no_steps_for_final_check("runners")
  split = Split.by_recording_name(recordings, ["home", "Home"])
  expect titles_of(split.tuning) == ["ann lab", "cy lab"]
  expect titles_of(split.final_check) == ["bo home", "di Home"]
}

test "the first name that no recording has is refused" {
  expect Split.by_recording_name(visits(), ["home", "hoem", "gym"]) fails :unknown_recording("hoem")
  expect Split.by_recording_name(visits(), ["home "]) fails :unknown_recording("home ")
  expect Split.by_recording_name(visits(), ["bo"]) fails :unknown_recording("bo")
}

test "keeping no names, or all of them, leaves a group with no steps on one side" {
  expect Split.by_recording_name(visits(), []) fails :no_steps_for_final_check("slow")
  expect Split.by_recording_name(visits(), ["home", "lab"]) fails :no_steps_for_tuning("slow")
}
