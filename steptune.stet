// Tunes an integer step detector on labeled wrist recordings.

pub module

import ./choice
import ./detector
import ./grid
import ./lanes
import ./limits as limit
import ./plain
import ./race
import ./rate
import ./recording { check_one_rate, have_one_rate }
import ./report
import ./split
import ./trial

pub type Sample = detector.Sample
pub type Detector = detector.Detector
pub type Settings = detector.Settings
pub type Fraction = detector.Fraction
pub type MilliG = detector.MilliG
pub type Gap = detector.Gap
pub type RunLength = detector.RunLength

pub type Grid = grid.Grid
pub type UnsupportedRate = grid.UnsupportedRate

pub type Recording = recording.Recording
pub type Activity = recording.Activity
pub type SampleRate = recording.SampleRate
pub type Span = recording.Span
pub type RecordingError = recording.RecordingError
pub type MixedSampleRates = recording.MixedSampleRates

pub type Split = split.Split
pub type Percent = split.Percent
pub type SplitError = split.SplitError

pub type Report = report.Report
pub type Tally = report.Tally
pub type Rate = rate.Rate
pub type Stretch = report.Stretch
pub type MistakeKind = report.MistakeKind

pub type Limit = limit.Limit
pub type LimitError = limit.LimitError
pub type LimitsUnmet = trial.LimitsUnmet
pub type LowestRate = trial.LowestRate
pub type Judgment = limit.Judgment
pub type ErrorRate = choice.ErrorRate
pub type Positive = choice.Positive
pub type LimitCheck = limit.LimitCheck
pub type Verdict = limit.Verdict

pub data Outcome {
  settings: Settings,
  // The settings were chosen to look good here, so this report flatters them.
  tuning: Report,
  // These people had no say in the choice.
  final_check: Report,
  judged_tuning: Judgment,
  // A limit may be exceeded here, which isn't a failure.
  judged_final_check: Judgment,
}

// A summary, which leaves out the reports.
Outcome is Shown {
  fn text(self) -> Text {
    "Settings: {@settings}\nTuning:\n{@judged_tuning}Final check:\n{@judged_final_check}"
  }
}

pub data NoCandidates {}

NoCandidates is Shown {
  fn text(self) -> Text { "there are no candidate settings to choose from" }
}

// Returns the candidate whose worst group has the lowest error on the tuning recordings, and its
// errors on both sides of the split. A counted step may be up to `tolerance` from its mark.
//
// Only a candidate that meets all of the limits on the tuning recordings may be chosen. The limits
// then answer for the steps that are invented under their activities, and the groups don't.
pub fn tune(
  split: Split,
  candidates: [Settings],
  tolerance: Span = report.default_tolerance,
  limits: [Limit] = [],
) -> Outcome fails NoCandidates | LimitError | LimitsUnmet {
  spec study = plain.Study { candidates, recordings: split.tuning, tolerance }
  spec tidied = limit.with_tidied_names(limits)
  spec contest = plain.Trial { study, limits: tidied }

  // It only fails for a reason, and only says that no candidate meets the limits when that's so.
  claim succeeds == (limit.are_valid(tidied, split.tuning) and contest.can_be_won())
  claim (fails NoCandidates) == candidates.is_empty()
  claim if fails LimitError(_) { not limit.are_valid(tidied, split.tuning) }
  claim if fails LimitsUnmet(unmet) { not contest.can_be_won() and unmet.is_right_for(contest) }
  claim if succeeds { candidates.has(result.settings) }

  // These settings are the ones that would win if the plain detector ran every candidate on every
  // tuning recording. They meet every limit, and no other candidate that does so has a lower judged
  // error for its worst group.
  claim if succeeds {
    any index in 0..candidates.size {
      candidates[index] == result.settings and contest.is_won_by(index)
    }
  }

  // With no limits, every candidate may be chosen, and every error is judged.
  claim if limits.is_empty() { fails == candidates.is_empty() }
  claim if succeeds and limits.is_empty() {
    any index in 0..candidates.size {
      candidates[index] == result.settings and study.is_won_by(index)
    }
  }

  claim if succeeds {
    result.tuning.is_right_for(result.settings, split.tuning, tolerance)
      and result.final_check.is_right_for(result.settings, split.final_check, tolerance)
  }

  claim if succeeds {
    result.judged_tuning.is_right_for(result.settings, split.tuning, tolerance, tidied)
      and result.judged_final_check.is_right_for(
        result.settings, split.final_check, tolerance, tidied,
      )
  }

  // No limit is dropped, left unchecked or exceeded in the tuning.
  claim if succeeds {
    result.judged_tuning.limits.size == limits.size
      and every check in result.judged_tuning.limits { check.verdict is :met(_) }
  }

  if candidates.is_empty() { fail NoCandidates {} }
  checked = limit.checked(limits, split.tuning)
  winner = if checked.is_empty() {
    race.winner(candidates, split.tuning, tolerance)
  } else {
    trial.winner(candidates, split.tuning, tolerance, checked)
  }

  prove contest.is_won_by(winner.index) by {
    if checked.is_empty() { plain.no_limits_change_nothing(study, winner.index) }
  }

  settings = candidates[winner.index]
  final_check = Report.with_errors(settings, split.final_check, tolerance).0
  judged_tuning = Judgment.of(winner.report, checked)
  judged_final_check = Judgment.of(final_check, checked)
  proof {
    limit.judgment_is_right(
      judged_tuning, winner.report, settings, split.tuning, tolerance, checked,
    )
    limit.judgment_is_right(
      judged_final_check, final_check, settings, split.final_check, tolerance, checked,
    )
  }

  Outcome { settings, tuning: take winner.report, final_check, judged_tuning, judged_final_check }
}

// Returns each candidate's total on these recordings, which is what `Report.of` would give. It runs
// them all in lanes, so it's the quick way to see how a setting trades one mistake for another.
pub fn score(
  candidates: [Settings],
  recordings: [Recording],
  tolerance: Span = report.default_tolerance,
) -> List<Tally> fails MixedSampleRates {
  claim succeeds == have_one_rate(recordings)
  claim if succeeds { result.size == candidates.size }
  claim every i, settings in candidates {
    if succeeds {
      result[i].true_steps == recordings.sum(recording => recording.marks.size)
        and result[i].missed
          == recordings.sum(recording => plain.missed(settings, recording, tolerance).size)
        and result[i].invented
          == recordings.sum(recording => plain.invented(settings, recording, tolerance).size)
    }
  } by {
    plain.scores_give_errors(settings, recordings, tolerance)
  }

  check_one_rate(recordings)
  samples = recordings.sum(recording => recording.samples.size)
  true_steps = recordings.sum(recording => recording.marks.size)
  lanes.score(candidates, recordings, tolerance).map(lane => {
    Tally { samples, true_steps, missed: lane.missed(true_steps), invented: lane.invented() }
  })
}
