// Finds one candidate's steps in many recordings at once, with a recording in each lane.
import masks
import cpu/simd512
import ./detector { Settings, StepList, resting_level }
import ./levels
import ./peaks { Finders, Row, Words, lane_count, word_size }
import ./recording { Recording }

// The samples whose peaks make a square, with as many words as lanes.
const stride = lane_count * word_size

type Square = [Row; lane_count]

// Returns the positions of the steps in each recording.
pub fn find_steps(settings: Settings, recordings: [Recording]) -> List<List<Size>> {
  require recordings.size <= lane_count
  tested claim same as plain_find_steps

  var finders = Finders.new([[settings]])
  var lists = recordings.map(recording => StepList.new(recording.marks.size))
  var by_lane = List.filled(lane_count * stride, i16(0)), last = [i16(resting_level); lane_count]
  var found: [Words; lane_count] = [[0; lane_count]; lane_count]
  longest = recordings.map(recording => recording.samples.size).max() else 0
  for start in 0..longest by stride {
    for lane, recording in recordings {
      rest = recording.samples[min(start, recording.samples.size)..]
      levels.fill(rest, edit by_lane[lane * stride..lane * stride + min(stride, rest.size)])
    }

    find_peaks(edit finders, by_lane, edit last, edit found)
    for lane, recording in recordings {
      add_peaks(edit lists[lane], settings, found[lane], start, recording.samples.size)
    }
  }

  var all = List<List<Size>>()
  for list in take lists { all.push(list.into_steps()) }
  all
}

fn plain_find_steps(settings: Settings, recordings: [Recording]) -> List<List<Size>> {
  require recordings.size <= lane_count

  recordings.map(recording => settings.find_steps(recording.samples))
}

// Takes a stride of levels for each lane, and the levels before them. Writes each lane's peaks as a
// row of words.
simd fn find_peaks(
  edit finders: Finders,
  by_lane: [i16],
  edit last: Row,
  edit found: [Words; lane_count],
) {
  require by_lane.size == lane_count * stride

  simd512.enable()
  var square: Square = [[0; lane_count]; lane_count]
  for part in 0..by_lane.size / (lane_count * lane_count) {
    for lane in 0..lane_count {
      for k in 0..lane_count {
        square[lane][k] = by_lane[lane * stride + part * lane_count + k]
      }
    }

    transpose(edit square)
    finders.find_apart(square, edit last, edit found[2 * part..2 * part + 2])
  }

  transpose(edit found)
}

// Five perfect shuffles of a square's items swap the five bits of each one's row and column.
inline fn transpose<T: Plain>(edit square: [[T; lane_count]; lane_count]) {
  half = lane_count / 2
  for _ in 0..5 {
    var shuffled = copy square
    for row in 0..half {
      for k in 0..half {
        shuffled[2 * row][2 * k] = square[row][k]
        shuffled[2 * row][2 * k + 1] = square[row + half][k]
      }

      for k in 0..half {
        shuffled[2 * row + 1][2 * k] = square[row][k + half]
        shuffled[2 * row + 1][2 * k + 1] = square[row + half][k + half]
      }
    }

    square = shuffled
  }
}

// A lane goes on with stale levels after its recording's end, so any peaks there are left out.
fn add_peaks(edit list: StepList, settings: Settings, words: Words, start: Size, end: Size) {
  for first in 0..lane_count by 4 {
    var bits: u64 = 0
    for i in 0..4 { bits |= u64(words[first + i]) << (i * word_size) }
    while bits != 0 {
      at = start + first * word_size + masks.first_set_bit(bits)
      if at >= end { return }
      list.add_peak(settings, at)
      bits = masks.clear_first_set_bit(bits)
    }
  }
}
