test "a rate is in steps an hour, and prints to one decimal place" {
  expect Rate { invented: 5, samples: 3000, sample_rate: 50 }.per_hour() == 300.0
  expect "{Rate { invented: 5, samples: 3000, sample_rate: 50 }}" == "300.0"
  expect "{Rate { invented: 1, samples: 7000, sample_rate: 25 }}" == "12.9"
  expect "{Rate { invented: 0, samples: 1, sample_rate: 200 }}" == "0.0"
}

test "a rate is compared with no rounding" {
  expect Rate { invented: 5, samples: 3000, sample_rate: 50 }.is_at_most(300)
  expect not Rate { invented: 5, samples: 3000, sample_rate: 50 }.is_at_most(299)
  expect not Rate { invented: 1, samples: 1 << 56, sample_rate: 1 }.is_at_most(0)

  // A float can't tell this one from 3,600.
  just_over = Rate { invented: 1 << 56, samples: (1 << 56) - 1, sample_rate: 1 }
  expect just_over.per_hour() == 3600.0 and not just_over.is_at_most(3600)
  expect just_over.is_at_most(each(3601, Int.max_value()))
}

test "a rate that prints as its limit may need a higher one" {
  rare = Rate { invented: 1, samples: 100 * 3600 * 50, sample_rate: 50 }
  expect "{rare}" == "0.0" and rare.rounded_up() == 1
  expect Rate { invented: 5, samples: 3000, sample_rate: 50 }.rounded_up() == 300
}

test "a rate's count takes commas, and its hours go past 24" {
  long = Rate { invented: 12_345, samples: 1001 * 3600 * 50 - 1, sample_rate: 50 }
  expect long.evidence() == "12,345 invented in 1000:59:59"
}
