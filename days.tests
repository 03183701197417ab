// Whole days of a plain shape, for trying the package through its own calls.
import ./helpers { evenly, upright }
import ./steptune { Activity, Grid, Recording }

pub const first_of_grid = Grid.standard(50).candidates()[0]

pub fn walk_then(second: Str, start: Size = 1500) -> List<Activity> {
  [Activity { name: "walk", start: 0 }, Activity { name: second, start }]
}

// Every day has 20 marks, each with a jolt unless it's flat. A bumpy one has 8 unmarked jolts too.
pub type Shape = smooth | bumpy | flat

pub data Day {
  person: Text,
  name: Text = "day 1",
  group: Text = "slow",
  shape: Shape = :smooth,
  labels: List<Activity> = walk_then("car"),
  size: Size = 3000,
}

// Two people can't have the same samples, so each day ends with its own faint tilt.
pub fn recorded(days: [Day]) -> List<Recording> {
  List.filled_by(days.size, index => {
    day = days[index]
    steps = evenly(100, 50, 20)
    jolts = match day.shape {
      :smooth => steps
      :bumpy => steps + evenly(1600, 50, 8)
      :flat => []
    }

    var samples = List.filled(day.size, upright(1000))
    for at in jolts { samples[at..at + 6].fill(upright(1500)) }
    samples[day.size - 1].x = i16(index + 1)
    Recording.new(
      day.name,
      day.person,
      day.group,
      50,
      samples,
      steps.map(at => Int(at)),
      day.labels,
    )
  })
}
