// Laws about the package's own calls. This file is only here for its proofs.
import ./detector { Track }
import ./matching { belongs_to }
import ./plain { Study }
import ./recording { whole_samples }
import ./report { default_tolerance }
import ./steptune { Detector, Limit, Recording, Report, Sample, Settings, Span, Split, tune }

// Whatever is kept for the final check, it changes neither which settings are chosen nor whether
// any are. The limits may be empty.
pub fn final_check_has_no_say_under_limits(
  a: Split,
  b: Split,
  candidates: [Settings],
  tolerance: Span,
  limits: [Limit],
) -> Bool {
  proved require identical(a.tuning, b.tuning)
  claim result

  one: Settings? = (tune(a, candidates, tolerance, limits).settings) catch _ { none }
  other: Settings? = (tune(b, candidates, tolerance, limits).settings) catch _ { none }
  one == other
}

// A tracker that pushes one sample at a time counts the steps that the tuning was scored on.
pub fn tracker_counts_the_same(settings: Settings, samples: [Sample]) -> Bool {
  claim result

  spec track = Track { settings, samples }
  var tracker = Detector.new(settings), count = 0
  for at, sample in samples {
    invariant tracker.follows(track, at) and count == track.beat(at).steps.size

    count += tracker.push(sample)
  }

  count == settings.find_steps(samples).size
}

// A walk that's counted right has no errors, unless the caller narrows the tolerance. Its steps may
// lead or lag by 800 ms, which is half of the slowest gap that the standard grid takes.
pub proof fn right_count_has_no_errors(settings: Settings, recording: Recording) {
  spec (marks, steps) = (recording.marks, settings.steps_in(recording.samples))

  require steps.size == marks.size
  require every i, step in steps {
    (step - marks[i]).abs() * 1000 <= 800 * recording.sample_rate and every other in marks {
      other == marks[i] or (step - marks[i]).abs() < (step - other).abs()
    }
  }

  claim plain.missed(settings, recording, default_tolerance).is_empty()
  claim plain.invented(settings, recording, default_tolerance).is_empty()

  reach = whole_samples(default_tolerance, recording.sample_rate)
  prove every i, step in steps { belongs_to(step, marks[i], marks, reach) }

  plain.score_gives_errors(settings, recording, default_tolerance)
}

// Whether every group has at most this many errors in this many steps.
spec fn is_within(made: Report, errors: Int, steps: Int) -> Bool {
  every _, tally in made.by_group {
    (tally.missed + tally.invented) * steps <= errors * tally.true_steps
  }
}

// No group is given up for the others. If any candidate's report keeps every group within some
// limit, so does the winner's. What this requires of them is what `tune` and `Report.of` claim.
pub proof fn no_group_is_given_up(
  split: Split,
  study: Study,
  winner: Int,
  rival: Int,
  ours: Report,
  theirs: Report,
  errors: Size,
  steps: Size,
) {
  require study.recordings == split.tuning,
    study.is_won_by(winner),
    0 <= rival < study.candidates.size
  require ours.is_right_for(study.candidates[winner], study.recordings, study.tolerance)
  require theirs.is_right_for(study.candidates[rival], study.recordings, study.tolerance)
  require is_within(theirs, errors, steps)
  claim is_within(ours, errors, steps)

  prove every harmed in study.recordings {
    if every served in study.recordings {
      study.is_at_most(winner, served.group, rival, harmed.group)
    } {
      is_within(ours, errors, steps)
    }
  } by {
    report.group_has_its_errors(theirs, study, rival, harmed.group)
    prove study.true_steps(harmed.group) > 0
    prove every group, tally in ours.by_group {
      (tally.missed + tally.invented) * steps <= errors * tally.true_steps
    } by {
      report.group_has_its_errors(ours, study, winner, group)
      if any served in study.recordings { served.group == group } {
        fractions_chain(
          study.errors_in(winner, group),
          study.true_steps(group),
          study.errors_in(rival, harmed.group),
          study.true_steps(harmed.group),
          errors,
          steps,
        )
      } else {
        prove study.errors_in(winner, group) == 0
      }
    }
  }
}

// If a / b is at most c / d, and that's at most e / f, then so is a / b.
proof fn fractions_chain(a: Int, b: Int, c: Int, d: Int, e: Int, f: Int) {
  require b >= 0, d > 0, f >= 0, a * d <= c * b, c * f <= e * d
  claim a * f <= e * b
}
