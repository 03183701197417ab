// Tunes a step counter on made-up recordings of 30 people, under limits on invented steps, and
// prints its final check.
import steptune { Grid, Limit, Split }
import ./synthetic

const limits: List<Limit> = [
  Limit { activity: "car ride", per_hour: 100 },
  Limit { activity: "toothbrushing", per_hour: 10 },
]

fn main() {
  split = Split.at_random(synthetic.study(10, 3, seed: 7), seed: 1)
  candidates = Grid.standard(split.sample_rate).candidates()
  print_outcome(split, steptune.tune(split, candidates, limits: limits))
}

fn print_outcome(split: Split, outcome: steptune.Outcome) {
  Console.print("{outcome}")
  Console.print("Tuning, on {split.tuning.size} recordings:\n{outcome.tuning}")
  Console.print("Final check, on {split.final_check.size} recordings:\n{outcome.final_check}")

  Console.print("The longest stretches of mistakes in the final check:")
  longest = outcome.final_check.stretches.sorted_by(stretch => -stretch.steps.size)
  for stretch in longest.first_items(5) { Console.print("  {stretch}") }
}
