// What claims say of lists of positions in a recording.

pub spec fn are_rising(positions: [Int]) -> Bool {
  every later in 0..positions.size {
    every earlier in 0..later { positions[earlier] < positions[later] }
  }
}

pub spec fn are_inside(positions: [Int], end: Int) -> Bool {
  are_rising(positions) and every at in positions { 0 <= at < end }
}

pub spec fn are_between(positions: [Int], start: Int, end: Int) -> Bool {
  are_rising(positions) and every at in positions { start <= at < end }
}
