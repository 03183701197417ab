// Works out the level of many samples at once. It gives exactly what `Sample.level` does.
import cpu/simd512
import ./detector { Sample, levels_per_milli_g, max_milli_g }

const width = 32
const batch_size = 16 * width

// Fills `levels` from the first samples, and starts to fetch as many again for the next call.
pub simd fn fill(samples: [Sample], edit levels: [i16]) {
  require levels.size <= samples.size
  claim every at in 0..levels.size { levels[at] == samples[at].level() }

  // Two short loops take half as long as one that does both steps, which waits on itself.
  simd512.enable()
  var sums = [u32(0); batch_size]
  for start in 0..levels.size by batch_size {
    rows = min(batch_size, levels.size - start) / width
    for row in 0..rows {
      invariant every i in 0..row * width { sums[i] == strength(samples[start + i]) }

      at = start + row * width
      part = samples[at..at + width]
      var x = [i16(0); width], y = [i16(0); width], z = [i16(0); width]
      for k in 0..width { (x[k], y[k], z[k]) = (part[k].x, part[k].y, part[k].z) }
      for k in 0..width {
        sums[row * width + k] = square(x[k]) + square(y[k]) + square(z[k])
      }

      // A row of samples takes up three cache lines. Spreading out the fetches lets more overlap.
      samples.prefetch(levels.size + at)
      samples.prefetch(levels.size + at + 11)
    }

    for row in 0..rows {
      at = start + row * width
      edit part = levels[at..at + width]
      for k in 0..width { part[k] = level_of(sums[row * width + k]) }
      samples.prefetch(levels.size + at + 22)
    }
  }

  for at in levels.size.round_down(width)..levels.size { levels[at] = i16(samples[at].level()) }
}

spec fn strength(sample: Sample) -> Int {
  Int(sample.x) * sample.x + Int(sample.y) * sample.y + Int(sample.z) * sample.z
}

inline fn square(reading: i16) -> u32 { u32(i32(reading) * i32(reading)) }

// An F32's square root is within a thousandth of the true one at these sizes. With a quarter added,
// it rounds down to the whole root or to the one above.
inline fn level_of(sum_of_squares: u32) -> i16 {
  claim result == min(Int(sum_of_squares).isqrt(), max_milli_g) * levels_per_milli_g

  limited = i32(min(sum_of_squares, max_milli_g * max_milli_g))
  estimate = F32(limited).sqrt() + 0.25
  root = i32(estimate.to_int_clamped(0, max_milli_g))
  spec exact = Int(limited).isqrt()
  prove 0 <= exact <= max_milli_g
  prove 0.0 <= estimate <= 8191.5
  prove F64(root) <= F64(estimate)
  prove F64(estimate) < F64(root) + 1.0
  prove F64(exact) * F64(exact) <= F64(limited) + 0.001
  prove F64(limited) <= (F64(exact) + 1.0) * (F64(exact) + 1.0) + 0.001
  prove F64(exact) <= F64(estimate)
  prove F64(estimate) <= F64(exact) + 1.5
  prove exact <= root <= exact + 1
  i16(if root * root > limited { root - 1 } else { root }) * levels_per_milli_g
}
