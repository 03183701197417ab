// Why following a block's layers visits each lane's peaks once, in order.
part of rhythms

// The words of peaks that one lane listens to.
pub spec fn words_of(found: [Words], row_count: Int, row: Int, finder: u16) -> [u16] {
  require row_count > 0

  range_list(0, found.size / row_count)
    .map(word => cell(found, row_count, word, row)[Int(finder % lane_count)])
}

spec fn without_lowest(bits: u16) -> u16 { bits & (bits -% 1) }

// What's left of a lane's word once the first `count` layers have each taken a peak.
spec fn left_of(
  word: Int,
  words: [u16],
  layers: [Words],
  starts: [u16],
  k: Lane,
  count: Int,
) -> u16 {
  require 0 <= word < words.size, 0 <= count <= min(layers.size, starts.size)

  if count == 0 or word * word_size > starts[count - 1] { return words[word] }
  if word * word_size == starts[count - 1] { without_lowest(layers[count - 1][k]) } else { 0 }
}

// Whether each layer is what's left of the first word that has anything left.
spec fn are_layers_of(words: [u16], layers: [Words], starts: [u16], k: Lane, count: Int) -> Bool {
  0 <= count <= min(layers.size, starts.size) and every i in 0..count {
    word = Int(starts[i]) / word_size
    starts[i] % word_size == 0
      and word < words.size
      and (i == 0 or starts[i - 1] <= starts[i])
      and layers[i][k] == left_of(word, words, layers, starts, k, i)
      and are_used_up(word, words, layers, starts, k, i)
  }
}

spec fn are_used_up(
  end: Int,
  words: [u16],
  layers: [Words],
  starts: [u16],
  k: Lane,
  count: Int,
) -> Bool {
  require end <= words.size, 0 <= count <= min(layers.size, starts.size)

  every word in 0..end { left_of(word, words, layers, starts, k, count) == 0 }
}

// Whether the layers have all of the peaks of the words before `end`, and none of any after it.
spec fn are_layered(
  end: Int,
  words: [u16],
  layers: [Words],
  starts: [u16],
  k: Lane,
  count: Int,
) -> Bool {
  0 <= end <= words.size
    and are_layers_of(words, layers, starts, k, count)
    and are_used_up(end, words, layers, starts, k, count)
    and (count == 0 or starts[count - 1] <= end * word_size)
}

// Whether every lane is layered up to this word, and `rest` is what's left of it.
spec fn is_partway(
  word: Int,
  heard: [List<u16>],
  layers: [Words],
  starts: [u16],
  rest: Words,
  count: Int,
) -> Bool {
  heard.size == lane_count
    and count <= layers.size
    and (count == 0 or 0 < count <= starts.size and starts[count - 1] <= word * word_size)
    and every k in 0..lane_count {
      word < heard[k].size
        and are_layered(word, heard[k], layers, starts, k, count)
        and rest[k] == left_of(word, heard[k], layers, starts, k, count)
    }
}

pub spec fn has_peak_at(words: [u16], at: Int) -> Bool {
  0 <= at < words.size * word_size and has_bit(words[at / word_size], at % word_size)
}

// The sample after the lane's last peak in the first `count` layers.
spec fn reached(layers: [Words], starts: [u16], k: Lane, count: Int) -> Int {
  opaque

  require 0 <= count <= min(layers.size, starts.size)
  decreases count
  claim result >= 0

  if count == 0 { return 0 }
  bits = layers[count - 1][k]
  if bits == 0 {
    reached(layers, starts, k, count - 1)
  } else {
    Int(starts[count - 1]) + bits.trailing_zeros() + 1
  }
}

proof fn lowest_bit_is_taken(bits: u16) {
  claim if bits == 0 { without_lowest(bits) == 0 } else { bits.trailing_zeros() < 16 }
  claim every bit in 0..16 {
    has_bit(bits, bit) == (bit == bits.trailing_zeros() or has_bit(without_lowest(bits), bit))
  }

  claim every bit in 0..16 {
    bit > bits.trailing_zeros() or not has_bit(without_lowest(bits), bit)
  }
}

// The peaks that are left are those that haven't been reached.
proof fn later_peaks_are_left(words: [u16], layers: [Words], starts: [u16], k: Lane, count: Int) {
  require are_layers_of(words, layers, starts, k, layers.size), 0 <= count <= layers.size
  decreases count
  claim reached(layers, starts, k, count) <= words.size * word_size
  claim every at in 0..words.size * word_size {
    has_bit(left_of(at / word_size, words, layers, starts, k, count), at % word_size)
      == (at >= reached(layers, starts, k, count) and has_peak_at(words, at))
  }

  if count == 0 { return }
  later_peaks_are_left(words, layers, starts, k, count - 1)
  (bits, start) = (layers[count - 1][k], Int(starts[count - 1]))
  lowest_bit_is_taken(bits)
  if bits != 0 {
    lowest = start + bits.trailing_zeros()
    prove has_bit(
      left_of(lowest / word_size, words, layers, starts, k, count - 1),
      lowest % word_size,
    )
  }
}

// Whether each layer that has a peak for this lane has its next one, and none is left out.
spec fn visit_peaks(words: [u16], layers: [Words], starts: [u16], k: Lane) -> Bool {
  layers.size == starts.size
    and reached(layers, starts, k, layers.size) <= words.size * word_size
    and (every at in reached(layers, starts, k, layers.size)..words.size * word_size {
      not has_peak_at(words, at)
    })
    and every i in 0..layers.size {
      layers[i][k] == 0
        or is_next_peak(
          words,
          reached(layers, starts, k, i),
          Int(starts[i]) + layers[i][k].trailing_zeros(),
        )
    }
}

spec fn is_next_peak(words: [u16], from: Int, peak: Int) -> Bool {
  from <= peak
    and has_peak_at(words, peak)
    and every at in from..peak { not has_peak_at(words, at) }
}

proof fn layer_has_next_peak(words: [u16], layers: [Words], starts: [u16], k: Lane, i: Int) {
  require are_layers_of(words, layers, starts, k, layers.size),
    0 <= i < layers.size,
    layers[i][k] != 0

  spec peak = Int(starts[i]) + layers[i][k].trailing_zeros()
  claim is_next_peak(words, reached(layers, starts, k, i), peak)

  later_peaks_are_left(words, layers, starts, k, i)
  lowest_bit_is_taken(layers[i][k])
  prove has_bit(left_of(peak / word_size, words, layers, starts, k, i), peak % word_size)
}

proof fn layers_visit_peaks(words: [u16], layers: [Words], starts: [u16], k: Lane) {
  require layers.size == starts.size, are_layered(words.size, words, layers, starts, k, layers.size)
  claim visit_peaks(words, layers, starts, k)

  later_peaks_are_left(words, layers, starts, k, layers.size)
  prove every i in 0..layers.size {
    if layers[i][k] != 0 {
      is_next_peak(
        words,
        reached(layers, starts, k, i),
        Int(starts[i]) + layers[i][k].trailing_zeros(),
      )
    }
  } by {
    layer_has_next_peak(words, layers, starts, k, i)
  }
}

// Whether no two of these peaks are next to each other.
spec fn is_sparse(bits: u16) -> Bool { bits & (bits >> 1) == 0 }

// Whether this many layers have been taken from sparse words, which empties two samples each.
spec fn have_given(rest: Words, layers: Int) -> Bool {
  layers <= most_in_word and every k in 0..lane_count {
    is_sparse(rest[k]) and rest[k].trailing_zeros() >= 2 * layers
  }
}

proof fn next_peak_is_later(bits: u16) {
  require is_sparse(bits)
  claim is_sparse(without_lowest(bits))
  claim without_lowest(bits).trailing_zeros() >= min(bits.trailing_zeros() + 2, word_size)
}
