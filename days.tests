// Whole days of a plain shape, for trying the package through its own calls.
import ./helpers { evenly, upright }
import ./steptune { Activity, Grid, Recording }

pub const first_of_grid = Grid.standard(50).candidates()[0]

pub fn walk_then(second: Str, start: Size = 1500) -> List<Activity> {
  [Activity { name: "walk", start: 0 }, Activity { name: second, start }]
}

pub const twenty_steps = evenly(100, 50, 20)
pub const eight_bumps = evenly(1600, 50, 8)

// A minute of "walk" and then something else, at 50 samples a second.
pub data Day {
  person: Text,
  name: Text = "day 1",
  group: Text = "slow",
  // A step is a jolt with a mark, a bump has no mark, and a bare mark has no jolt.
  steps: List<Size> = twenty_steps,
  bumps: List<Size> = [],
  bare_marks: List<Size> = [],
  labels: List<Activity> = walk_then("car"),
  size: Size = 3000,
}

// Two people can't have the same samples, so each day ends with its own faint tilt.
pub fn recorded(days: [Day]) -> List<Recording> {
  List.filled_by(days.size, index => {
    day = days[index]
    var samples = List.filled(day.size, upright(1000))
    for at in day.steps + day.bumps { samples[at..at + 6].fill(upright(1500)) }
    samples[day.size - 1].x = i16(index + 1)
    marks = (day.steps + day.bare_marks).map(at => Int(at))
    Recording.new(day.name, day.person, day.group, 50, samples, marks, day.labels)
  })
}
