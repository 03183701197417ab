// How often steps are invented under an activity.
import ./choice { Positive }
import ./recording { SampleRate }

const seconds_in_hour = 3600

// The steps that were invented under an activity, and the samples that were labeled with it.
pub data Rate { invented: Size, samples: Positive, sample_rate: SampleRate }

pub fn Rate.per_hour(self) -> F64 {
  F64(@invented) * F64(@sample_rate) * F64(seconds_in_hour) / F64(@samples)
}

// Compares exactly, so a rate that prints as the limit may still be over it.
pub fn Rate.is_at_most(self, per_hour: Int) -> Bool {
  claim result == (@invented * @sample_rate * 60 * 60 <= per_hour * @samples)

  i128(@invented) * @sample_rate * seconds_in_hour <= i128(per_hour) * @samples
}

// Returns the lowest limit that this rate meets.
internal fn Rate.rounded_up(self) -> i128 {
  (i128(@invented) * @sample_rate * seconds_in_hour + @samples - 1) / @samples
}

// Says what it rests on, as in "8 invented in 0:00:30". The time is rounded down.
internal fn Rate.evidence(self) -> Text {
  seconds = @samples / @sample_rate
  (hours, minutes) = (seconds / seconds_in_hour, seconds / 60 % 60)
  time = "{hours}:{minutes.zero_pad(2)}:{(seconds % 60).zero_pad(2)}"
  "{@invented.with_commas()} invented in {time}"
}

// The steps an hour, to one decimal place.
Rate is Shown {
  fn text(self) -> Text { @per_hour().to_fixed(1) }
}
