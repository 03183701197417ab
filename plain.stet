// The mistakes that the plain detector makes, which the package's answers are claimed to be. None
// of this is compiled.
import ./detector { Settings }
import ./matching { invented_steps, missed_marks }
import ./recording { Recording, Span, samples_in }

pub spec fn missed(settings: Settings, recording: Recording, tolerance: Span) -> [Int] {
  reach = samples_in(tolerance, recording.sample_rate)
  missed_marks(recording.marks, settings.steps_in(recording.samples), reach)
}

pub spec fn invented(settings: Settings, recording: Recording, tolerance: Span) -> [Int] {
  reach = samples_in(tolerance, recording.sample_rate)
  invented_steps(recording.marks, settings.steps_in(recording.samples), reach)
}

pub spec fn errors(settings: Settings, recording: Recording, tolerance: Span) -> Int {
  opaque

  claim result >= 0

  missed(settings, recording, tolerance).size + invented(settings, recording, tolerance).size
}

// The steps that are counted in some recordings, and how many of them are the true ones.
pub spec fn counted(settings: Settings, recordings: [Recording]) -> Int {
  recordings.sum(recording => settings.steps_in(recording.samples).size)
}

pub spec fn matched(settings: Settings, recordings: [Recording], tolerance: Span) -> Int {
  recordings.sum(recording => recording.marks.size - missed(settings, recording, tolerance).size)
}

// Every counted step that isn't a true one is invented, so a Score says how many errors there were.
pub proof fn score_gives_errors(settings: Settings, recording: Recording, tolerance: Span) {
  spec right = recording.marks.size - missed(settings, recording, tolerance).size
  claim invented(settings, recording, tolerance).size
    == settings.steps_in(recording.samples).size - right

  reach = samples_in(tolerance, recording.sample_rate)
  mistakes = matching.find_mistakes(recording.marks, settings.steps_in(recording.samples), reach)
  prove mistakes.invented == invented(settings, recording, tolerance)
}

pub proof fn scores_give_errors(settings: Settings, recordings: [Recording], tolerance: Span) {
  spec right = matched(settings, recordings, tolerance)

  decreases recordings.size

  claim recordings.sum(each => missed(settings, each, tolerance).size)
    == recordings.sum(each => each.marks.size) - right
  claim recordings.sum(each => invented(settings, each, tolerance).size)
    == counted(settings, recordings) - right

  if recordings.size > 0 {
    scores_give_errors(settings, recordings[..recordings.size - 1], tolerance)
    score_gives_errors(settings, recordings[recordings.size - 1], tolerance)
  }
}
