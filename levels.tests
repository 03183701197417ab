fn levels_of(samples: [Sample]) -> List<Int> {
  var levels = List.filled(samples.size, i16(0))
  fill(samples, edit levels)
  levels.map(level => Int(level))
}

test "the root is exact at every square, and just below the next" {
  for root in 0..=max_milli_g {
    expect level_of(u32(root * root)) == root * levels_per_milli_g
    expect level_of(u32(root * root + 2 * root)) == root * levels_per_milli_g
  }
}

test "the hardest jolts don't overflow" {
  reading = each(i16.min_value(), i16.max_value())
  samples = List.filled(40, Sample { x: reading, y: reading, z: reading })
  expect levels_of(samples) == List.filled(40, max_milli_g * levels_per_milli_g)
}

test "each sample gets its own level" (drawn: [Sample], gentleness: u8) {
  shift = Int(gentleness % 8)
  gentler = drawn.map(s => Sample { x: s.x >> shift, y: s.y >> shift, z: s.z >> shift })
  samples = gentler.flat_map(sample => gentler + [sample])
  expect levels_of(samples) == samples.map(sample => Int(sample.level()))
}
