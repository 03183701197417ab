// Each candidate's errors in a small group of 100 steps and a large one of 10,000.
fn best_of(errors: [(Size, Size)]) -> Size? {
  best(errors.map(((small, large)) => Contestant.without_limits(rates(small, large))))
}

fn rates(small: Size, large: Size) -> GroupErrors {
  [ErrorRate { errors: small, true_steps: 100 }, ErrorRate { errors: large, true_steps: 10_000 }]
}

test "a small group isn't given up for a better total" {
  expect best_of([(50, 0), (8, 900), (0, 1000)]) == 1
}

test "a tie goes to the fewest errors in all, and then to the earliest" {
  expect best_of([(10, 900), (10, 200), (10, 200), (11, 0)]) == 1
  expect best_of([(10, 1000), (0, 1000)]) == 1
}

test "an error can be over 100%" { expect best_of([(300, 0), (100, 10_000)]) == 1 }

test "rates too close for a float are told apart" {
  higher: GroupErrors = [ErrorRate { errors: 1 << 55, true_steps: (1 << 56) - 1 }]
  lower: GroupErrors = [ErrorRate { errors: 1 << 55, true_steps: 1 << 56 }]
  expect best([Contestant.without_limits(higher), Contestant.without_limits(lower)]) == 1
}

fn contestant(small: Size, all_errors: Size, is_allowed: Bool = true) -> Contestant {
  Contestant { judged: rates(small, 0), all_errors, is_allowed }
}

test "only an allowed contestant is chosen, and its other errors only break a tie" {
  expect best([contestant(0, 0, false), contestant(9, 9), contestant(8, 500)]) == 2
  expect best([contestant(8, 500), contestant(8, 20), contestant(8, 20)]) == 1
  expect best([contestant(0, 0, false)]) is none
}
