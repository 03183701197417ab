// Makes candidates by combining a few values of each setting.
import ./detector { Fraction, Gap, MilliG, RunLength, Settings }

// The values to try for each field of Settings.
pub data Grid {
  smoothing_weight: List<Fraction>,
  gravity_weight: List<Fraction>,
  envelope_decay: List<Fraction>,
  threshold_share: List<Fraction>,
  threshold_floor: List<MilliG>,
  min_gap: List<Gap>,
  max_gap: List<Gap>,
  gap_tolerance: List<Fraction>,
  steps_to_confirm: List<RunLength>,
}

// Below this range a run is too few samples to tell from a toothbrush, and above it the slowest
// filter's weight is too small for a Fraction.
const lowest_rate = 10
const highest_rate = 200

pub data UnsupportedRate { sample_rate: Int }

UnsupportedRate is Shown {
  fn text(self) -> Text {
    "the standard grid is for {lowest_rate} to {highest_rate} samples a second, not {@sample_rate}"
  }
}

// Returns a grid of 8,192 candidates, for about 38 to 250 steps a minute. A tie goes to the
// earliest candidate, so each threshold and rhythm rule lists its most forgiving value first. Then
// a walker who's slower than any in the tuning isn't shut out for no gain.
pub fn Grid.standard(sample_rate: Int) -> Grid fails UnsupportedRate {
  if not (lowest_rate <= sample_rate <= highest_rate) { fail UnsupportedRate { sample_rate } }
  Grid {
    smoothing_weight: weights([20ms, 40ms, 70ms, 110ms], sample_rate),
    gravity_weight: weights([300ms, 800ms], sample_rate),
    envelope_decay: weights([500ms, 1500ms], sample_rate),
    threshold_share: [64, 128],
    threshold_floor: [10, 20, 40, 80],
    min_gap: gaps([240ms, 280ms], sample_rate),
    max_gap: gaps([1600ms, 1000ms], sample_rate),
    gap_tolerance: [116, 80, 52, 32],
    steps_to_confirm: [4, 6, 9, 14],
  }
}

// A filter with a time constant of t, whose samples are dt apart, has a weight of dt / (t + dt).
fn weights(time_constants: [Duration], sample_rate: Int) -> List<Fraction> {
  time_constants.map(time => Fraction(rounded(256 * 1000, time.ms() * sample_rate + 1000)))
}

fn gaps(times: [Duration], sample_rate: Int) -> List<Gap> {
  times.map(time => Gap(rounded(time.ms() * sample_rate, 1000)))
}

fn rounded(dividend: Int, divisor: Int) -> Int { (dividend + divisor / 2) / divisor }

// Returns every combination. The rhythm rules vary fastest.
pub fn Grid.candidates(self) -> List<Settings> {
  List.filled_by(@size(), index => {
    var rest = index
    steps_to_confirm = pick(@steps_to_confirm, edit rest)
    gap_tolerance = pick(@gap_tolerance, edit rest)
    max_gap = pick(@max_gap, edit rest)
    min_gap = pick(@min_gap, edit rest)
    threshold_floor = pick(@threshold_floor, edit rest)
    threshold_share = pick(@threshold_share, edit rest)
    envelope_decay = pick(@envelope_decay, edit rest)
    gravity_weight = pick(@gravity_weight, edit rest)
    smoothing_weight = pick(@smoothing_weight, edit rest)
    Settings {
      smoothing_weight,
      gravity_weight,
      envelope_decay,
      threshold_share,
      threshold_floor,
      min_gap,
      max_gap,
      gap_tolerance,
      steps_to_confirm,
    }
  })
}

pub fn Grid.size(self) -> Size {
  filters = @smoothing_weight.size * @gravity_weight.size * @envelope_decay.size
  thresholds = @threshold_share.size * @threshold_floor.size
  rhythms = @min_gap.size * @max_gap.size * @gap_tolerance.size * @steps_to_confirm.size
  filters * thresholds * rhythms
}

// Takes the last digit off a number that has a digit for each field, and returns that digit's
// value.
fn pick<T: Plain>(values: [T], edit rest: Int) -> T {
  value = values[rest % values.size]
  rest /= values.size
  value
}
