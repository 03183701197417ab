test "a rate is in steps an hour, and prints to one decimal place" {
  expect Rate { invented: 5, samples: 3000, sample_rate: 50 }.per_hour() == 300.0
  expect "{Rate { invented: 5, samples: 3000, sample_rate: 50 }}" == "300.0"
  expect "{Rate { invented: 1, samples: 7000, sample_rate: 25 }}" == "12.9"
  expect "{Rate { invented: 0, samples: 1, sample_rate: 200 }}" == "0.0"
}
