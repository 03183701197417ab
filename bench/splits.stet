// Times the split of 300 hours, whole, in clips and with a label for each second. It fails if
// looking for copies, or for names that are alike, makes it slow.
import steptune { Activity, Recording, Sample, Split }
import ../demo/synthetic

const day_size = 30 * 60 * synthetic.sample_rate

// Alike clips are at rest apart from one reading, so little of them tells one from another. With
// repeats, all of a person's clips are the same.
type Motion = lifelike | alike | repeats | still

// This is many times what it takes, and comparing every pair of clips would take many minutes.
const time_limit = 10s

fn main() -> u8 {
  days = synthetic.daily_study(40, 5, day_size, seed: 7)
  for clip_size in [day_size, 128] {
    for motion in Motion.all {
      if not is_quick(clips_of(days, clip_size, motion), motion.name, time_limit) { return 1 }
    }
  }

  if is_quick(days.map(labeled_each_second), "labeled each second", 1s) { 0 } else { 1 }
}

fn is_quick(take recordings: List<Recording>, title: Str, limit: Duration) -> Bool {
  start = Clock.monotonic()
  split = Split.at_random(recordings, seed: 1)
  taken = Clock.monotonic() - start
  Log.line("{split.tuning.size + split.final_check.size} recordings, {title}: {taken}")
  taken <= limit and is_quick_by_name(split, limit)
}

// Asks for the same sides again, by the name of every recording in the final check.
fn is_quick_by_name(drawn: Split, limit: Duration) -> Bool {
  recordings = drawn.tuning + drawn.final_check
  kept = drawn.final_check.map(recording => recording.name)
  start = Clock.monotonic()
  split = Split.by_recording_name(recordings, kept)
  taken = Clock.monotonic() - start
  Log.line("  by {kept.size} names: {taken}")
  taken <= limit and split == drawn
}

fn clips_of(days: [Recording], size: Size, motion: Motion) -> List<Recording> {
  var clips = List<Recording>()
  labels = [Activity { name: "any", start: 0 }]
  for index, day in days {
    for start in 0..day_size by size {
      var samples = copy day.samples[start..].first_items(size)
      if motion != :lifelike {
        samples = List.filled(samples.size, Sample { x: 0, y: 0, z: 1000 })
      }

      match motion {
        :alike => samples[7] = Sample { x: i16(index), y: i16(start / size), z: 0 }
        :repeats => samples[7] = Sample { x: i16(index / 5), y: 0, z: 0 }
        :lifelike | :still => {}
      }

      name = "{day.person}, {day.name}, from {start}"
      clips.push(Recording.new(name, day.person, day.group, day.sample_rate, samples, [0], labels))
    }
  }

  clips
}

fn labeled_each_second(day: Recording) -> Recording {
  labels = List.filled_by(day_size / day.sample_rate, second => {
    start = second * day.sample_rate
    under_way = day.activities.partition_point(activity => activity.start <= start) - 1
    Activity { name: day.activities[under_way].name, start }
  })

  name = "{day.person}, {day.name}"
  marks = day.marks.map(at => Int(at))
  Recording.new(name, day.person, day.group, day.sample_rate, day.samples, marks, labels)
}
