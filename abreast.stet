// Finds one candidate's steps in many recordings at once, with a recording in each lane.
import masks
import cpu/simd512
import ./detector { Settings, StepList, Track, resting_level }
import ./levels
import ./peaks { Finders, Probe, Row, Words, lane_count, word_size }
import ./recording { Recording }

// The samples whose peaks make a square, with as many words as lanes.
const stride = lane_count * word_size

type Square = [Row; lane_count]

// Returns the positions of the steps in each recording.
pub fn find_steps(settings: Settings, recordings: [Recording]) -> List<List<Size>> {
  require recordings.size <= lane_count
  claim never panics
  claim result.size == recordings.size
  claim every lane, recording in recordings { result[lane] == settings.steps_in(recording.samples) }

  var finders = Finders.new([[settings]])
  var lists = recordings.map(recording => StepList.new(recording.marks.size))
  var by_lane = List.filled(lane_count * stride, i16(0)), last = [i16(resting_level); lane_count]
  var found: [Words; lane_count] = [[0; lane_count]; lane_count]
  longest = recordings.map(recording => recording.samples.size).max() else 0
  for start in 0..longest by stride {
    invariant lists.size == recordings.size and by_lane.size == lane_count * stride
    invariant every lane in 0..recordings.size {
      finders.follows(0, probe_of(settings, recordings, lane, start))
        and probe_of(settings, recordings, lane, start).has_level_before(last[lane])
    }

    invariant every lane, recording in recordings {
      lists[lane].follows(
        Track { settings, samples: recording.samples },
        min(start, recording.samples.size),
      )
    }

    for lane, recording in recordings {
      invariant by_lane.size == lane_count * stride
      invariant every done in 0..lane {
        has_levels(by_lane, probe_of(settings, recordings, done, start))
      }

      rest = recording.samples[min(start, recording.samples.size)..]
      levels.fill(rest, edit by_lane[lane * stride..lane * stride + min(stride, rest.size)])
    }

    find_peaks(edit finders, by_lane, edit last, edit found)
    for lane, recording in recordings {
      invariant lists.size == recordings.size
      invariant every other, each in recordings {
        lists[other].follows(
          Track { settings, samples: each.samples },
          min(if other < lane { start + stride } else { start }, each.samples.size),
        )
      }

      probe: ProofOnly<Probe> = proof_only(probe_of(settings, recordings, lane, start))
      add_peaks(edit lists[lane], settings, found[lane], start, recording.samples.size, probe)
    }
  }

  var all = List<List<Size>>()
  for lane, list in take lists {
    invariant all.size == lane
      and every done in 0..lane { all[done] == settings.steps_in(recordings[done].samples) }

    all.push(list.into_steps())
  }

  all
}

spec fn probe_of(settings: Settings, recordings: [Recording], lane: Int, at: Int) -> Probe {
  require 0 <= lane < min(recordings.size, lane_count), at >= 0

  Probe { lane, track: Track { settings, samples: recordings[lane].samples }, at }
}

spec fn has_levels(by_lane: [i16], probe: Probe) -> Bool {
  by_lane.size == lane_count * stride and every i in 0..stride {
    probe.after(i + 1).has_level_before(by_lane[probe.lane * stride + i])
  }
}

spec fn has_peaks(words: Words, probe: Probe) -> Bool {
  every word in 0..lane_count { probe.after(word * word_size).has_peaks(words[word]) }
}

// Takes a stride of levels for each lane, and the levels before them. Writes each lane's peaks as a
// row of words.
simd fn find_peaks(
  edit finders: Finders,
  by_lane: [i16],
  edit last: Row,
  edit found: [Words; lane_count],
) {
  require by_lane.size == lane_count * stride
  claim every probe: Probe {
    if (old finders).follows(0, probe)
        and probe.has_level_before((old last)[probe.lane])
        and has_levels(by_lane, probe) {
      finders.follows(0, probe.after(stride))
        and probe.after(stride).has_level_before(last[probe.lane])
        and has_peaks(found[probe.lane], probe)
    }
  }

  simd512.enable()
  var square: Square = [[0; lane_count]; lane_count]
  for part in 0..by_lane.size / (lane_count * lane_count) {
    invariant every probe: Probe {
      if (old finders).follows(0, probe)
          and probe.has_level_before((old last)[probe.lane])
          and has_levels(by_lane, probe) {
        finders.follows(0, probe.after(part * lane_count))
          and probe.after(part * lane_count).has_level_before(last[probe.lane])
          and every word in 0..2 * part {
            probe.after(word * word_size).has_peaks(found[word][probe.lane])
          }
      }
    }

    for lane in 0..lane_count {
      invariant every done in 0..lane {
        every k in 0..lane_count {
          square[done][k] == by_lane[done * stride + part * lane_count + k]
        }
      }

      for k in 0..lane_count {
        square[lane][k] = by_lane[lane * stride + part * lane_count + k]
      }
    }

    transpose(edit square)
    prove every probe: Probe {
      if has_levels(by_lane, probe) { probe.after(part * lane_count).reads_rows(square) }
    }

    finders.find_apart(square, edit last, edit found[2 * part..2 * part + 2])
  }

  transpose(edit found)
}

// Five perfect shuffles of a square's items swap the five bits of each one's row and column.
inline fn transpose<T: Plain>(edit square: [[T; lane_count]; lane_count]) {
  claim every row in 0..lane_count {
    every k in 0..lane_count { identical(square[row][k], (old square)[k][row]) }
  } by {
    five_shuffles_swap(row, k)
  }

  for pass in 0..5 {
    invariant every row in 0..lane_count {
      every k in 0..lane_count {
        identical(square[row][k], (old square)[origin(pass, row, k).0][origin(pass, row, k).1])
      }
    }

    shuffle(edit square)
  }
}

// Where the item that's here was, this many shuffles ago.
spec fn origin(shuffles: Int, row: Int, k: Int) -> (Int, Int) {
  require 0 <= row < lane_count, 0 <= k < lane_count
  decreases shuffles
  claim 0 <= result.0 < lane_count, 0 <= result.1 < lane_count

  if shuffles <= 0 { return (row, k) }
  origin(shuffles - 1, row / 2 + k % 2 * 16, k / 2 + row % 2 * 16)
}

proof fn five_shuffles_swap(row: Int, k: Int) {
  require 0 <= row < lane_count, 0 <= k < lane_count
  claim origin(5, row, k) == (k, row)

  unfold origin(5, row, k) 6
}

inline fn shuffle<T: Plain>(edit square: [[T; lane_count]; lane_count]) {
  claim every row in 0..lane_count {
    every k in 0..lane_count {
      identical(square[row][k], (old square)[row / 2 + k % 2 * 16][k / 2 + row % 2 * 16])
    }
  }

  half = lane_count / 2
  var shuffled = copy square
  for row in 0..half {
    for k in 0..half {
      invariant every done in 0..2 * row + 1 {
        every j in 0..if done < 2 * row { lane_count } else { 2 * k } {
          identical(shuffled[done][j], square[done / 2 + j % 2 * 16][j / 2 + done % 2 * 16])
        }
      }

      shuffled[2 * row][2 * k] = square[row][k]
      shuffled[2 * row][2 * k + 1] = square[row + half][k]
    }

    for k in 0..half {
      invariant every done in 0..2 * row + 2 {
        every j in 0..if done <= 2 * row { lane_count } else { 2 * k } {
          identical(shuffled[done][j], square[done / 2 + j % 2 * 16][j / 2 + done % 2 * 16])
        }
      }

      shuffled[2 * row + 1][2 * k] = square[row][k + half]
      shuffled[2 * row + 1][2 * k + 1] = square[row + half][k + half]
    }
  }

  square = shuffled
}

// A lane goes on with stale levels after its recording's end, so any peaks there are left out.
fn add_peaks(
  edit list: StepList,
  settings: Settings,
  words: Words,
  start: Size,
  end: Size,
  probe: ProofOnly<Probe>,
) {
  spec track = probe.track
  proved require track.settings == settings and probe.at == start and track.samples.size == end
  proved require has_peaks(words, probe) and list.follows(track, min(start, end))
  claim list.follows(track, min(start + stride, end))

  for first in 0..lane_count by 4 {
    spec base = start + first * word_size

    invariant list.follows(track, min(base, end))

    var bits = joined(words, first)
    spec var next = 0
    while bits != 0 {
      invariant 0 <= next <= 64 and list.follows(track, min(base + next, end))
      invariant every bit in next..64 {
        base + bit >= end or has_bit(bits, bit) == track.has_peak(base + bit)
      }

      at = start + first * word_size + masks.first_set_bit(bits)
      proof detector.beat_waits_for_a_peak(track, min(base + next, end), min(at, end))
      if at >= end { return }
      list.add_peak(settings, at)
      bits = masks.clear_first_set_bit(bits)
      spec next = at + 1 - base
    }

    proof detector.beat_waits_for_a_peak(track, min(base + next, end), min(base + 64, end))
  }
}

// Four words as one, with the first in the lowest bits.
inline fn joined(words: Words, first: Size) -> u64 {
  require first + 4 <= lane_count
  claim every bit in 0..64 {
    has_bit(result, bit) == has_bit(words[first + bit / word_size], bit % word_size)
  }

  var bits: u64 = 0
  for i in 0..4 { bits |= u64(words[first + i]) << (i * word_size) }
  bits
}
