// Makes up labeled wrist recordings, for trying the package without real ones. They're sketches of
// each activity, so settings that are tuned on them aren't fit to ship.
import math { tau }
import parallel
import random { Rng }
import steptune { Activity, Recording, Sample }

pub const sample_rate = 50

// Each person's pace and jolt are drawn around their group's. The unevenness is how much one step's
// time varies, as a share of it.
table Group | title: Str | activity: Str | steps_a_second: F64 | jolt_milli_g: F64
    | unevenness: F64 {
  slow    | "slow walkers" | "shuffle" | 1.05 | 70.0   | 0.07
  typical | "walkers"      | "walk"    | 1.8  | 280.0  | 0.04
  runners | "runners"      | "run"     | 2.8  | 1200.0 | 0.02
}

// Returns one recording for each person. A round is three minutes or so of walking, toothbrushing,
// a car ride and rest.
pub fn study(people_in_each_group: Size, rounds: Size, seed: Int) -> List<Recording> {
  var rng = random.new(seed), recordings = List<Recording>()
  for group in Group.all {
    for number in 1..=people_in_each_group {
      recordings.push(recording_of("{group.name}-{number}", group, rounds, edit rng))
    }
  }

  recordings
}

fn recording_of(person: Str, group: Group, rounds: Size, edit rng: Rng) -> Recording {
  walker = Walker.new(person, group, edit rng)
  var wrist = Wrist { rng: random.new(rng.next()), tilt: rng.float() }
  for _ in 0..rounds { wrist.do_round(walker, edit rng) }
  wrist.into_recording("day 1", walker)
}

// Returns a recording of the same size for each person on each day.
pub fn daily_study(
  people_in_each_group: Size,
  days: Size,
  size: Size,
  seed: Int,
) -> List<Recording> {
  var rng = random.new(seed), plans = List<(Walker, Int, Int)>()
  for group in Group.all {
    for number in 1..=people_in_each_group {
      walker = Walker.new("{group.name}-{number}", group, edit rng)
      for day in 1..=days { plans.push((walker, day, rng.below(1 << 50))) }
    }
  }

  parallel.map(plans, ((walker, day, day_seed)) => day_of(walker, day, size, day_seed))
}

fn day_of(walker: Walker, day: Int, size: Size, seed: Int) -> Recording {
  var rng = random.new(seed)
  var wrist = Wrist { rng: random.new(rng.next()), tilt: rng.float() }
  while wrist.samples.size < size { wrist.do_round(walker, edit rng) }
  wrist.samples = copy wrist.samples[..size]
  wrist.marks.retain(mark => mark < size)
  wrist.activities.retain(activity => activity.start < size)
  wrist.into_recording("day {day}", walker)
}

type Walker { name: Text, group: Group, pace: F64, jolt: F64 }

fn Walker.new(name: Str, group: Group, edit rng: Rng) -> Walker {
  pace = group.steps_a_second * around_one(0.12, edit rng)
  Walker { name, group, pace, jolt: group.jolt_milli_g * around_one(0.3, edit rng) }
}

fn around_one(spread: F64, edit rng: Rng) -> F64 { 1.0 + spread * (2.0 * rng.float() - 1.0) }

type Wrist {
  rng: Rng,
  // In radians.
  tilt: F64,
  samples: List<Sample> = [],
  marks: List<Int> = [],
  activities: List<Activity> = [],
}

fn Wrist.do_round(edit self, walker: Walker, edit rng: Rng) {
  @walk(walker, rng.between(40, 120))
  @rest(10)
  @brush_teeth(30)
  @walk(walker, rng.between(8, 20))
  @ride_in_car(60)
  @rest(10)
}

fn Wrist.into_recording(take self, name: Str, walker: Walker) -> Recording {
  group = walker.group.title
  Recording.new(name, walker.name, group, sample_rate, take @samples, @marks, @activities)
}

fn Wrist.begin(edit self, name: Str) { @activities.push(Activity { name, start: @samples.size }) }

// Adds a sample of this much acceleration on top of gravity, with the sensor's noise.
fn Wrist.feel(edit self, milli_g: F64) {
  upward = 1000.0 + milli_g
  x = reading(upward * @tilt.sin() + 8.0 * @rng.normal())
  y = reading(8.0 * @rng.normal())
  z = reading(upward * @tilt.cos() + 8.0 * @rng.normal())
  @samples.push(Sample { x, y, z })
}

// The sensor's range is 16 g.
fn reading(milli_g: F64) -> i16 { i16(milli_g.to_int_clamped(-16_000, 16_000)) }

// Each step is one wave, marked at its crest. The arm's swing makes every second one weaker.
fn Wrist.walk(edit self, walker: Walker, steps: Int) {
  (group, pace, jolt) = (walker.group, walker.pace, walker.jolt)
  @begin(group.activity)
  for step in 0..steps {
    seconds = (1.0 + group.unevenness * @rng.normal()) / pace
    size = (seconds * F64(sample_rate)).round().to_int() else panic("a step's time is finite")
    height = jolt * around_one(0.2, edit @rng) * if step % 2 == 0 { 1.0 } else { 0.7 }
    @marks.push(@samples.size + size / 4)
    for i in 0..size {
      angle = tau * F64(i) / F64(size)
      @feel(height * (angle.sin() - 0.3 * (2.0 * angle).cos()))
    }
  }
}

fn Wrist.rest(edit self, seconds: Int) {
  @begin("rest")
  for _ in 0..seconds * sample_rate { @feel(0.0) }
}

// Brushing is steadier than any walk, and only a little faster than a run.
fn Wrist.brush_teeth(edit self, seconds: Int) {
  @begin("toothbrushing")
  var angle = 0.0
  for _ in 0..seconds {
    strokes_a_second = 4.4 * around_one(0.12, edit @rng)
    height = 400.0 * around_one(0.4, edit @rng)
    for _ in 0..sample_rate {
      angle += tau * strokes_a_second / F64(sample_rate)
      @feel(height * angle.sin())
    }
  }
}

// The road kicks a suspension that bounces at about a walking pace, and harder than a shuffle.
fn Wrist.ride_in_car(edit self, seconds: Int) {
  @begin("car ride")
  stiffness = (tau * 1.4 / F64(sample_rate)).powi(2)
  var bounce = 0.0, speed = 0.0
  for _ in 0..seconds * sample_rate {
    kick = @rng.normal() * if @rng.chance(0.01) { 40.0 } else { 3.0 }
    speed += kick - stiffness * bounce - 0.15 * speed
    bounce += speed
    @feel(bounce + 25.0 * @rng.normal())
  }
}
