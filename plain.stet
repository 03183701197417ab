// The mistakes that the plain detector makes, which the package's answers are claimed to be. None
// of this is compiled.
import ./detector { Settings }
import ./matching { invented_steps, missed_marks }
import ./recording { Recording, Span, whole_samples }

pub spec fn missed(settings: Settings, recording: Recording, tolerance: Span) -> [Int] {
  reach = whole_samples(tolerance, recording.sample_rate)
  missed_marks(recording.marks, settings.steps_in(recording.samples), reach)
}

pub spec fn invented(settings: Settings, recording: Recording, tolerance: Span) -> [Int] {
  reach = whole_samples(tolerance, recording.sample_rate)
  invented_steps(recording.marks, settings.steps_in(recording.samples), reach)
}

pub spec fn errors(settings: Settings, recording: Recording, tolerance: Span) -> Int {
  opaque

  claim result >= 0

  missed(settings, recording, tolerance).size + invented(settings, recording, tolerance).size
}

// The steps that are counted in some recordings, and how many of them are the true ones.
pub spec fn counted(settings: Settings, recordings: [Recording]) -> Int {
  recordings.sum(recording => settings.steps_in(recording.samples).size)
}

pub spec fn matched(settings: Settings, recordings: [Recording], tolerance: Span) -> Int {
  recordings.sum(recording => recording.marks.size - missed(settings, recording, tolerance).size)
}

// Every counted step that isn't a true one is invented, so a Score says how many errors there were.
pub proof fn score_gives_errors(settings: Settings, recording: Recording, tolerance: Span) {
  spec right = recording.marks.size - missed(settings, recording, tolerance).size
  claim invented(settings, recording, tolerance).size
    == settings.steps_in(recording.samples).size - right

  reach = whole_samples(tolerance, recording.sample_rate)
  mistakes = matching.find_mistakes(recording.marks, settings.steps_in(recording.samples), reach)
  prove mistakes.invented == invented(settings, recording, tolerance)
}

pub proof fn scores_give_errors(settings: Settings, recordings: [Recording], tolerance: Span) {
  spec right = matched(settings, recordings, tolerance)

  decreases recordings.size

  claim recordings.sum(each => missed(settings, each, tolerance).size)
    == recordings.sum(each => each.marks.size) - right
  claim recordings.sum(each => invented(settings, each, tolerance).size)
    == counted(settings, recordings) - right
  claim recordings.sum(each => errors(settings, each, tolerance))
    == recordings.sum(each => each.marks.size) + counted(settings, recordings) - 2 * right

  if recordings.size > 0 {
    scores_give_errors(settings, recordings[..recordings.size - 1], tolerance)
    score_gives_errors(settings, recordings[recordings.size - 1], tolerance)
  }
}

// What a choice is made from. Its methods take candidates and recordings by their indexes.
pub spec data Study { candidates: List<Settings>, recordings: List<Recording>, tolerance: Span }

pub spec fn Study.errors_at(self, candidate: Int, at: Int) -> Int {
  if not (0 <= candidate < @candidates.size and 0 <= at < @recordings.size) { return 0 }
  errors(@candidates[candidate], @recordings[at], @tolerance)
}

pub spec fn Study.errors_on(self, candidate: Int, indexes: [Int]) -> Int {
  indexes.sum(at => @errors_at(candidate, at))
}

pub spec fn Study.all_errors(self, candidate: Int) -> Int {
  range_list(0, @recordings.size).sum(at => @errors_at(candidate, at))
}

pub spec fn Study.errors_in(self, candidate: Int, group: Text) -> Int {
  opaque

  range_list(0, @recordings.size)
    .sum(at => if @recordings[at].group == group { @errors_at(candidate, at) } else { 0 })
}

pub spec fn true_steps_in(recordings: [Recording], group: Text) -> Int {
  recordings.sum(recording => if recording.group == group { recording.marks.size } else { 0 })
}

pub spec fn Study.true_steps(self, group: Text) -> Int { true_steps_in(@recordings, group) }

// Whether one candidate's error in one group is at most another's in another, as exact fractions.
pub spec fn Study.is_at_most(self, a: Int, a_group: Text, b: Int, b_group: Text) -> Bool {
  @errors_in(a, a_group) * @true_steps(b_group) <= @errors_in(b, b_group) * @true_steps(a_group)
}

// Whether `b` leaves some group at least as badly off as any group is under `a`.
pub spec fn Study.is_no_worse(self, a: Int, b: Int) -> Bool {
  any harmed in @recordings {
    every served in @recordings { @is_at_most(a, served.group, b, harmed.group) }
  }
}

// A tie on the worst group goes to the fewest errors in all, and then to the earliest.
pub spec fn Study.is_chosen_over(self, a: Int, b: Int) -> Bool {
  wins_tie = @all_errors(a) < @all_errors(b) or @all_errors(a) == @all_errors(b) and a <= b
  @is_no_worse(a, b) and (wins_tie or not @is_no_worse(b, a))
}

pub spec fn Study.is_won_by(self, candidate: Int) -> Bool {
  0 <= candidate < @candidates.size
    and every rival in 0..@candidates.size { @is_chosen_over(candidate, rival) }
}
