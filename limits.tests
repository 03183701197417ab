import ./days { Day, eight_bumps, first_of_grid, recorded, walk_then }
import ./detector { Settings }
import ./helpers { on, outing, sharp }
import ./steptune { Split, tune }

fn check(limits: [Limit]) -> List<Limit> { checked(limits, [outing([], [])]) }

test "limits are named as activities are, and keep their order" {
  expect check([on(" Car ", 0), on("WALK", 7)]) == [on("car", 0), on("walk", 7)]
  expect check([]).is_empty()
}

test "the first limit that's wrong is refused, by its activity" {
  expect check([on("walk", 0), on("Car", -1), on("cra", 0)]) fails :negative("car")
  expect check([on("car", 5), on("walk", 5), on("CAR ", 5)]) fails :repeated("car")
  expect check([on("cra", 5), on("car", -1)]) fails :unknown_activity("cra")
  expect check([on(" ", 5)]) fails :unknown_activity("")
  expect "{LimitError.negative("car")}" == "the limit on \"car\" is negative"
  expect "{LimitError.repeated("car")}" == "\"car\" has more than one limit"
  expect "{LimitError.unknown_activity("cra")}"
    == "\"cra\" has a limit, but isn't in the tuning recordings"
}

fn judged(limits: [Limit]) -> Judgment {
  slow = outing([10, 100, 250, 270], [10, 350])
  runners = outing([10, 250], [10], "bo", "runners")
  Judgment.of(Report.of(Settings { ..sharp, steps_to_confirm: 1 }, [slow, runners]), limits)
}

test "a judged error leaves out what's invented under a limit, but not what's missed there" {
  expect judged([]).by_group.get("slow") == ErrorRate { errors: 4, true_steps: 2 }
  expect judged([on("car", 0)]).by_group.values()
    == [ErrorRate { errors: 2, true_steps: 2 }, ErrorRate { errors: 0, true_steps: 1 }]
  expect judged([on("car", 0), on("walk", 0)]).by_group.get("slow")?.errors == 1
}

test "each limit has a verdict, in the order given" {
  (car, walk) = (
    Rate { invented: 3, samples: 400, sample_rate: 20 },
    Rate { invented: 1, samples: 400, sample_rate: 20 },
  )
  expect judged([on("car", 540), on("bus", 9), on("walk", 179)]).limits == [
    LimitCheck { limit: on("car", 540), verdict: :met(car) },
    LimitCheck { limit: on("bus", 9), verdict: :not_checked },
    LimitCheck { limit: on("walk", 179), verdict: :exceeded(walk) },
  ]
}

test "a limit's line ends with the steps and the time that its verdict rests on, on that side" {
  (bo, verdict) = each(
    (Day { person: "Bo" }, "met, at 0.0 (0 invented in 0:00:30)"),
    (Day { person: "Bo", labels: walk_then("car", 2999) }, "met, at 0.0 (0 invented in 0:00:00)"),
    (Day { person: "Bo", bumps: eight_bumps }, "exceeded, at 960.0 (8 invented in 0:00:30)"),
    (
      Day { person: "Bo", bumps: eight_bumps, size: 184_599 },
      "met, at 7.9 (8 invented in 1:01:01)",
    ),
  )

  split = Split.holding_out(recorded([Day { person: "Ann" }, bo]), ["Bo"])
  outcome = tune(split, [first_of_grid], limits: [on("car", 10)])
  expect "{outcome}".lines().filter(line => line.contains("limit of")) == [
    "  limit of 10 an hour on car: met, at 0.0 (0 invented in 0:00:30)",
    "  limit of 10 an hour on car: {verdict}",
  ]
}

test "the steps and the whole seconds can be read back from any verdict's line" (rate: Rate) {
  check = LimitCheck { limit: on("car", 10), verdict: each(Verdict.met(rate), :exceeded(rate)) }
  line = "{check}"
  opening = ", at {rate} ({rate.invented.with_commas()} invented in "
  expect line.contains(opening) and line.ends_with(")")

  time = line.split_text(opening)[1].trim_suffix(")")
  [hours, minutes, seconds] = time.split(':').list() else panic("a time has three parts")
  expect minutes.size == 2 and minutes < "60" and seconds.size == 2 and seconds < "60"
  shown = i128(number(hours)) * 3600 + number(minutes) * 60 + number(seconds)
  expect shown * rate.sample_rate <= rate.samples < (shown + 1) * rate.sample_rate
}

fn number(digits: Str) -> Int {
  digits.to_int() else panic("each part of a time is a number")
}
