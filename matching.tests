import ./helpers { positions }
import ./model

test nearest_mark {
  [], 5, 9        => none
  [10, 20], 6, 3  => none
  [10, 20], 7, 3  => 0
  [10, 20], 15, 9 => 0
  [10, 20], 16, 9 => 1
  [10, 20], 20, 0 => 1
  [10, 20], 23, 3 => 1
  [10, 20], 24, 3 => none
}

test "a missed step is placed where it was missed, even if the next is within reach" {
  mistakes = find_mistakes([10, 20, 30, 40, 50], [12, 22, 42, 52], 15)
  expect mistakes == Mistakes { missed: [30], invented: [] }
}

test "an invented step doesn't make up for a missed one" {
  mistakes = find_mistakes([10, 20, 30], [10, 30, 90], 15)
  expect mistakes == Mistakes { missed: [20], invented: [90] }
}

test "a mark keeps its nearest step, or the earlier of two" {
  expect find_mistakes([50], [44, 47, 49, 53], 15).invented == [44, 47, 53]
  expect find_mistakes([50], [48, 52], 15).invented == [52]
}

test "the mistakes are those of a slow model" (marked: [u8], counted: [u8], reach: u8) {
  (marks, steps) = (positions(marked), positions(counted))
  expected = model.mistakes(marks, steps, reach)
  expect find_mistakes(marks, steps, reach) == expected
  expect plain_mistakes(marks, steps, reach) == expected
}

test "the mistakes account for the whole error in the count" (marked: [u8], counted: [u8]) {
  (marks, steps) = (positions(marked), positions(counted))
  mistakes = find_mistakes(marks, steps, 6)
  expect steps.size == marks.size - mistakes.missed.size + mistakes.invented.size
}
