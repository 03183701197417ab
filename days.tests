// Whole days of a plain shape, for trying the package through its own calls.
import ./helpers { evenly, upright }
import ./steptune { Activity, Grid, Judgment, Recording, Settings }

pub const first_of_grid = Grid.standard(50).candidates()[0]
pub const eager = Settings { ..first_of_grid, steps_to_confirm: 1 }
pub const wary = Settings { ..first_of_grid, steps_to_confirm: 6 }

pub fn walk_then(second: Str, start: Size = 1500) -> List<Activity> {
  [Activity { name: "walk", start: 0 }, Activity { name: second, start }]
}

pub const twenty_steps = evenly(100, 50, 20)
pub const eight_bumps = evenly(1600, 50, 8)

// A minute of "walk" and then something else.
pub data Day {
  person: Text,
  name: Text = "day 1",
  group: Text = "slow",
  // A step is a jolt with a mark, a bump has no mark, and a bare mark has no jolt.
  steps: List<Size> = twenty_steps,
  bumps: List<Size> = [],
  bare_marks: List<Size> = [],
  // The z of each kind of jolt, in milli-g.
  step_z: Int = 1500,
  bump_z: Int = 1500,
  labels: List<Activity> = walk_then("car"),
  size: Size = 3000,
  sample_rate: Int = 50,
}

// Two people can't have the same samples, so each day ends with its own faint tilt.
pub fn recorded(days: [Day]) -> List<Recording> {
  List.filled_by(days.size, index => {
    day = days[index]
    var samples = List.filled(day.size, upright(1000))
    for at in day.steps { samples[at..at + 6].fill(upright(day.step_z)) }
    for at in day.bumps { samples[at..at + 6].fill(upright(day.bump_z)) }
    samples[day.size - 1].x = i16(index + 1)
    marks = (day.steps + day.bare_marks).map(at => Int(at))
    Recording.new(day.name, day.person, day.group, day.sample_rate, samples, marks, day.labels)
  })
}

// A small study of two slow walkers, and two runners whose car rides have bumps.
const slow_steps = evenly(100, 50, 10) + evenly(800, 50, 3) + evenly(1100, 50, 5)
pub const ann = Day { person: "Ann", steps: slow_steps }
pub const bo = Day { person: "Bo", steps: slow_steps }

pub const cy = Day {
  person: "Cy",
  group: "runners",
  steps: evenly(100, 20, 20),
  bumps: evenly(1600, 50, 5) + evenly(2000, 50, 3),
}

pub const di = Day { ..cy, person: "Di", bumps: evenly(1600, 50, 7) }

// The judged errors and true steps of the slow walkers, and then of the runners.
pub fn errors_of(judged: Judgment) -> List<(Size, Size)> {
  ["slow", "runners"].map(
    group => (judged.by_group[group].errors, Size(judged.by_group[group].true_steps))
  )
}

pub fn verdicts_of(judged: Judgment) -> List<Text> {
  judged.limits.map(check => match check.verdict {
    :met(rate) => "{check.limit.activity} met at {rate}"
    :exceeded(rate) => "{check.limit.activity} exceeded at {rate}"
    :not_checked => "{check.limit.activity} not checked"
  })
}
