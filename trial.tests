// A small study of four people's days, which is tuned through the package's own calls.
import ./days {
  Day, ann, bo, cy, di, eager, errors_of, first_of_grid, recorded, verdicts_of, walk_then, wary,
}
import ./helpers { evenly, on }
import ./limits { LimitError }
import ./recording { Activity }
import ./steptune { NoCandidates, Outcome, Split, tune }

type Days { ann: Day = ann, cy: Day = cy, di: Day = di }

fn tuned(
  limits: [Limit],
  candidates: [Settings] = [eager, first_of_grid, wary],
  days: Days = Days {},
) -> Outcome {
  recordings = recorded([days.ann, bo, days.cy, days.di])
  tune(Split.holding_out(recordings, ["Bo", "Di"]), candidates, limits: limits)
}

// The lowest rates that a failed tuning gives.
fn lowest_of(limits: [Limit], candidates: [Settings], days: Days = Days {}) -> List<(Limit, F64)> {
  _ = tuned(limits, candidates, days) catch LimitsUnmet(unmet) {
    return unmet.lowest.map(each => (each.limit, each.rate.per_hour()))
  }

  []
}

test "with no limits, every error is judged, and the reports have the rates" {
  outcome = tuned([])
  expect outcome.settings == first_of_grid
  expect errors_of(outcome.judged_tuning) == [(3, 18), (5, 20)]
  expect outcome.judged_tuning.limits.is_empty() and outcome.judged_final_check.limits.is_empty()
  expect "{outcome.tuning.rates["car"]}" == "300.0" and "{outcome.tuning.rates["walk"]}" == "0.0"
  expect "{outcome.final_check.rates["car"]}" == "420.0"
}

test "a limit answers for its activity's invented steps, which the report still holds" {
  outcome = tuned([on(each("car", " Car "), 480)])
  expect outcome.settings == eager
  expect verdicts_of(outcome.judged_tuning) == ["car met at 480.0"]
  expect verdicts_of(outcome.judged_final_check) == ["car met at 420.0"]
  expect errors_of(outcome.judged_tuning) == [(0, 18), (0, 20)]
  expect errors_of(outcome.judged_final_check) == [(0, 18), (0, 20)]
  expect outcome.tuning.by_group["runners"].invented == 8
  expect outcome.tuning.stretches.map(stretch => "{stretch}") == [
    "cy, day 1, samples 1600 to 1800 (car): invented 5 steps",
    "cy, day 1, samples 2000 to 2100 (car): invented 3 steps",
  ]
}

test "a tighter limit costs missed steps, and the final check may exceed it" {
  (per_hour, verdict) = each((479, "met"), (300, "exceeded"))
  outcome = tuned([on("car", per_hour)])
  expect outcome.settings == first_of_grid
  expect verdicts_of(outcome.judged_tuning) == ["car met at 300.0"]
  expect errors_of(outcome.judged_tuning) == [(3, 18), (0, 20)]
  expect verdicts_of(outcome.judged_final_check) == ["car {verdict} at 420.0"]
}

test "the tightest limits cost more" {
  outcome = tuned([on("car", each(299, 0))])
  expect outcome.settings == wary
  expect verdicts_of(outcome.judged_tuning) == ["car met at 0.0"]
  expect errors_of(outcome.judged_tuning) == [(8, 18), (0, 20)]
  expect verdicts_of(outcome.judged_final_check) == ["car exceeded at 420.0"]
}

test "a tie goes to the fewest errors in all, limited ones included" {
  days = Days { ann: Day { ..ann, steps: evenly(100, 50, 10) } }
  expect tuned([on("car", 480)], days: days).settings == wary
  alone = tuned([on("car", 480)], [each(eager, first_of_grid, wary)], days)
  expect errors_of(alone.judged_tuning) == [(0, 10), (0, 20)]
}

test "if no candidate meets a limit, the failure gives the lowest rate" {
  expect lowest_of([on("car", 299)], [eager, first_of_grid]) == [(on("car", 299), 300.0)]
}

const brushing = Days { ann: Day { ..ann, bumps: evenly(1600, 14, 6), labels: walk_then("brush") } }
const brisk = Settings { ..first_of_grid, max_gap: 40 }
const calm = Settings { ..first_of_grid, min_gap: 16 }

test "one candidate has to meet all of the limits" {
  limits = [on("car", 0), on("brush", 0)]
  expect lowest_of(limits, [brisk, calm], brushing) == [(limits[0], 0.0), (limits[1], 0.0)]

  both = Settings { ..brisk, min_gap: 16 }
  outcome = tuned(limits, [brisk, calm, both], brushing)
  expect outcome.settings == both
  expect errors_of(outcome.judged_tuning) == [(18, 18), (0, 20)]
  expect verdicts_of(outcome.judged_final_check) == ["car met at 0.0", "brush not checked"]
}

test "the failure says which limits could be met by themselves" {
  _ = tuned([on("car", 599), on("brush", 0)], [calm], brushing) catch LimitsUnmet(unmet) {
    expect "{unmet}"
      == "no candidate meets every limit, and the fewest invented steps an hour are "
        + "600.0 for car (which needs a limit of 600, not 599), 0.0 for brush (within its limit of 0)"
    return
  }

  expect false
}

test "a held step counts under its own activity, and a mark under a limit can be missed" {
  days = Days { cy: Day { ..cy, bumps: evenly(1400, 50, 4), bare_marks: [2500] } }
  expect errors_of(tuned([on("car", 120)], [first_of_grid], days).judged_tuning)[1] == (3, 21)
  expect lowest_of([on("car", 119)], [first_of_grid], days) == [(on("car", 119), 120.0)]
}

test "the step that keeps a mark isn't invented, though the mark is in another activity" {
  days = Days { cy: Day { ..cy, bumps: [1470, 1510], bare_marks: [1495] } }
  outcome = tuned([on("car", 0)], [eager], days)
  expect verdicts_of(outcome.judged_tuning) == ["car met at 0.0"]
  expect errors_of(outcome.judged_tuning)[1] == (1, 21)
}

test "a limit is refused if it's negative, repeated or on an activity that the tuning lacks" {
  expect tuned([on("car", -1)]) fails LimitError.negative("car")
  expect tuned([on("car", 480), on("CAR ", 480)]) fails LimitError.repeated("car")
  expect tuned([on("cra", 480)]) fails LimitError.unknown_activity("cra")
  days = Days { di: Day { ..di, labels: walk_then("bus") } }
  expect tuned([on("bus", 480)], days: days) fails LimitError.unknown_activity("bus")
  expect tuned([on("car", each(480, -1))], []) fails NoCandidates {}
}

test "an outcome prints as one summary" {
  outcome = tuned([on("car", 600), on("brush", 0), on("walk", 0)], [calm], brushing)
  expect "{outcome}".lines() == [
    "Settings: {calm}",
    "Tuning:",
    "  group slow: 3 judged errors in 18 true steps (16.7%)",
    "  group runners: 0 judged errors in 20 true steps (0.0%)",
    "  limit of 600 an hour on car: met, at 600.0 (5 invented in 0:00:30)",
    "  limit of 0 an hour on brush: met, at 0.0 (0 invented in 0:00:30)",
    "  limit of 0 an hour on walk: met, at 0.0 (0 invented in 0:01:00)",
    "Final check:",
    "  group slow: 3 judged errors in 18 true steps (16.7%)",
    "  group runners: 0 judged errors in 20 true steps (0.0%)",
    "  limit of 600 an hour on car: met, at 420.0 (7 invented in 0:01:00)",
    "  limit of 0 an hour on brush: not checked, as these recordings have none",
    "  limit of 0 an hour on walk: met, at 0.0 (0 invented in 0:01:00)",
  ]

  expect "{tuned([on("car", 300)])}".lines().last()
    == "  limit of 300 an hour on car: exceeded, at 420.0 (7 invented in 0:01:00)"
}

// Cuts a day into clips of five seconds, which each end with the day's tilt.
fn clips_of(day: Recording) -> List<Recording> {
  evenly(0, 250, 12).map(start => {
    var samples = copy day.samples[start..start + 250]
    samples[249].x = day.samples[2999].x
    marks = day.marks.filter(at => start <= at < start + 250).map(at => Int(at - start))
    labels = [Activity { name: if start < 1500 { "walk" } else { "car" }, start: 0 }]
    Recording.new("from {start}", day.person, day.group, 50, samples, marks, labels)
  })
}

test "short clips can meet a limit that the same ride breaks" {
  uncut = recorded(["Ann", "Bo"].map(person => Day { person, bumps: evenly(1510, 50, 20) }))
  limits = [on("car", 1000)]
  expect tune(Split.holding_out(uncut, ["Bo"]), [wary], limits: limits) fails LimitsUnmet(unmet)
    and "{unmet}"
      == "no candidate meets every limit, and the fewest invented steps an hour are "
        + "2400.0 for car (which needs a limit of 2400, not 1000)"

  outcome = tune(Split.holding_out(uncut.flat_map(clips_of), ["Bo"]), [wary], limits: limits)
  expect "{each(outcome.judged_tuning, outcome.judged_final_check)}".lines() == [
    "  group slow: 20 judged errors in 20 true steps (100.0%)",
    "  limit of 1,000 an hour on car: met, at 0.0 (0 invented in 0:00:30)",
  ]
}
