// The mistakes that the plain detector makes, which the package's answers are claimed to be. None
// of this is compiled.
import ./detector { Settings }
import ./limits { Limit }
import ./matching { invented_steps, missed_marks }
import ./rate { Rate }
import ./recording { Recording, Span, activity_at, count_under, whole_samples }

pub spec fn missed(settings: Settings, recording: Recording, tolerance: Span) -> [Int] {
  reach = whole_samples(tolerance, recording.sample_rate)
  missed_marks(recording.marks, settings.steps_in(recording.samples), reach)
}

pub spec fn invented(settings: Settings, recording: Recording, tolerance: Span) -> [Int] {
  reach = whole_samples(tolerance, recording.sample_rate)
  invented_steps(recording.marks, settings.steps_in(recording.samples), reach)
}

pub spec fn errors(settings: Settings, recording: Recording, tolerance: Span) -> Int {
  opaque

  claim result >= 0

  missed(settings, recording, tolerance).size + invented(settings, recording, tolerance).size
}

pub spec fn invented_under(
  activity: Text,
  settings: Settings,
  recording: Recording,
  tolerance: Span,
) -> Int {
  opaque

  count_under(invented(settings, recording, tolerance), recording, activity)
}

// The steps that are counted in some recordings, and how many of them are the true ones.
pub spec fn counted(settings: Settings, recordings: [Recording]) -> Int {
  recordings.sum(recording => settings.steps_in(recording.samples).size)
}

pub spec fn matched(settings: Settings, recordings: [Recording], tolerance: Span) -> Int {
  recordings.sum(recording => recording.marks.size - missed(settings, recording, tolerance).size)
}

// Every counted step that isn't a true one is invented, so a Score says how many errors there were.
pub proof fn score_gives_errors(settings: Settings, recording: Recording, tolerance: Span) {
  spec right = recording.marks.size - missed(settings, recording, tolerance).size
  claim invented(settings, recording, tolerance).size
    == settings.steps_in(recording.samples).size - right

  reach = whole_samples(tolerance, recording.sample_rate)
  mistakes = matching.find_mistakes(recording.marks, settings.steps_in(recording.samples), reach)
  prove mistakes.invented == invented(settings, recording, tolerance)
}

pub proof fn scores_give_errors(settings: Settings, recordings: [Recording], tolerance: Span) {
  spec right = matched(settings, recordings, tolerance)

  decreases recordings.size

  claim recordings.sum(each => missed(settings, each, tolerance).size)
    == recordings.sum(each => each.marks.size) - right
  claim recordings.sum(each => invented(settings, each, tolerance).size)
    == counted(settings, recordings) - right
  claim recordings.sum(each => errors(settings, each, tolerance))
    == recordings.sum(each => each.marks.size) + counted(settings, recordings) - 2 * right

  if recordings.size > 0 {
    scores_give_errors(settings, recordings[..recordings.size - 1], tolerance)
    score_gives_errors(settings, recordings[recordings.size - 1], tolerance)
  }
}

// What a choice is made from. Its methods take candidates and recordings by their indexes.
pub spec data Study { candidates: List<Settings>, recordings: List<Recording>, tolerance: Span }

pub spec fn Study.errors_at(self, candidate: Int, at: Int) -> Int {
  if not (0 <= candidate < @candidates.size and 0 <= at < @recordings.size) { return 0 }
  errors(@candidates[candidate], @recordings[at], @tolerance)
}

pub spec fn Study.errors_on(self, candidate: Int, indexes: [Int]) -> Int {
  indexes.sum(at => @errors_at(candidate, at))
}

pub spec fn Study.all_errors(self, candidate: Int) -> Int {
  range_list(0, @recordings.size).sum(at => @errors_at(candidate, at))
}

pub spec fn Study.errors_in(self, candidate: Int, group: Text) -> Int {
  opaque

  range_list(0, @recordings.size)
    .sum(at => if @recordings[at].group == group { @errors_at(candidate, at) } else { 0 })
}

pub spec fn true_steps_in(recordings: [Recording], group: Text) -> Int {
  recordings.sum(recording => if recording.group == group { recording.marks.size } else { 0 })
}

pub spec fn Study.true_steps(self, group: Text) -> Int { true_steps_in(@recordings, group) }

// Whether one candidate's error in one group is at most another's in another, as exact fractions.
pub spec fn Study.is_at_most(self, a: Int, a_group: Text, b: Int, b_group: Text) -> Bool {
  @errors_in(a, a_group) * @true_steps(b_group) <= @errors_in(b, b_group) * @true_steps(a_group)
}

// Whether `b` leaves some group at least as badly off as any group is under `a`.
pub spec fn Study.is_no_worse(self, a: Int, b: Int) -> Bool {
  any harmed in @recordings {
    every served in @recordings { @is_at_most(a, served.group, b, harmed.group) }
  }
}

// A tie on the worst group goes to the fewest errors in all, and then to the earliest.
pub spec fn Study.is_chosen_over(self, a: Int, b: Int) -> Bool {
  wins_tie = @all_errors(a) < @all_errors(b) or @all_errors(a) == @all_errors(b) and a <= b
  @is_no_worse(a, b) and (wins_tie or not @is_no_worse(b, a))
}

pub spec fn Study.is_won_by(self, candidate: Int) -> Bool {
  0 <= candidate < @candidates.size
    and every rival in 0..@candidates.size { @is_chosen_over(candidate, rival) }
}

// The terms for limits. Their names are as recordings keep them.

pub spec fn samples_under(activity: Text, recordings: [Recording]) -> Int {
  recordings.sum(each => count_under(range_list(0, each.samples.size), each, activity))
}

pub spec fn all_invented_under(
  activity: Text,
  settings: Settings,
  recordings: [Recording],
  tolerance: Span,
) -> Int {
  recordings.sum(recording => invented_under(activity, settings, recording, tolerance))
}

pub spec fn is_rate_of(
  rate: Rate,
  activity: Text,
  settings: Settings,
  recordings: [Recording],
  tolerance: Span,
) -> Bool {
  rate.invented == all_invented_under(activity, settings, recordings, tolerance)
    and rate.samples == samples_under(activity, recordings)
    and rate.sample_rate == recordings.first()?.sample_rate
}

// Recordings that have none of an activity never meet a limit on it.
pub spec fn meets(
  limit: Limit,
  settings: Settings,
  recordings: [Recording],
  tolerance: Span,
) -> Bool {
  first = recordings.first() else return false
  samples = samples_under(limit.activity, recordings)
  steps = all_invented_under(limit.activity, settings, recordings, tolerance)
  samples > 0 and steps * first.sample_rate * 60 * 60 <= limit.per_hour * samples
}

pub spec fn are_distinct(limits: [Limit]) -> Bool { limits.all_distinct(limit => limit.activity) }

// Every missed step, and the invented ones that aren't under a limited activity.
pub spec fn judged(
  settings: Settings,
  recording: Recording,
  tolerance: Span,
  limits: [Limit],
) -> Int {
  opaque

  claim result >= 0

  missed(settings, recording, tolerance).size
    + invented(settings, recording, tolerance).count(at => {
      not limits.any(limit => limit.activity == activity_at(recording, at))
    })
}

pub spec fn judged_in(
  group: Text,
  settings: Settings,
  recordings: [Recording],
  tolerance: Span,
  limits: [Limit],
) -> Int {
  opaque

  members_of(group, recordings).sum(recording => judged(settings, recording, tolerance, limits))
}

pub spec fn members_of(group: Text, recordings: [Recording]) -> [Recording] {
  recordings.filter(recording => recording.group == group)
}

// The judged errors are what's left once each limit has answered for its own.
pub proof fn limits_take_their_own(
  settings: Settings,
  recordings: [Recording],
  tolerance: Span,
  limits: [Limit],
) {
  require are_distinct(limits)
  decreases recordings.size
  claim recordings.sum(each => judged(settings, each, tolerance, limits))
    == recordings.sum(each => errors(settings, each, tolerance))
      - limits.sum(limit => all_invented_under(limit.activity, settings, recordings, tolerance))

  last = recordings.last() else return
  earlier = recordings[..recordings.size - 1]
  limits_take_their_own(settings, earlier, tolerance, limits)
  each_limit_takes_its_own(settings, last, tolerance, limits)
}

proof fn each_limit_takes_its_own(
  settings: Settings,
  recording: Recording,
  tolerance: Span,
  limits: [Limit],
) {
  require are_distinct(limits)
  decreases limits.size
  claim judged(settings, recording, tolerance, limits)
    == errors(settings, recording, tolerance)
      - limits.sum(limit => invented_under(limit.activity, settings, recording, tolerance))

  last = limits.last() else return
  (earlier, steps) = (limits[..limits.size - 1], invented(settings, recording, tolerance))
  each_limit_takes_its_own(settings, recording, tolerance, earlier)
  unfold invented_under(last.activity, settings, recording, tolerance)
}

// What a choice under limits is made from. Its methods take candidates by their indexes.
pub spec data Trial { study: Study, limits: List<Limit> }

pub spec fn Trial.allows(self, candidate: Int) -> Bool {
  settings = @study.candidates.get(candidate) else return false
  every limit in @limits { meets(limit, settings, @study.recordings, @study.tolerance) }
}

pub spec fn Trial.can_be_won(self) -> Bool {
  any candidate in 0..@study.candidates.size { @allows(candidate) }
}

pub spec fn Trial.judged_in(self, candidate: Int, group: Text) -> Int {
  settings = @study.candidates.get(candidate) else return 0
  judged_in(group, settings, @study.recordings, @study.tolerance, @limits)
}

pub spec fn Trial.is_at_most(self, a: Int, a_group: Text, b: Int, b_group: Text) -> Bool {
  @judged_in(a, a_group) * @study.true_steps(b_group)
    <= @judged_in(b, b_group) * @study.true_steps(a_group)
}

// Whether `b` leaves some group with a judged error at least as high as any that `a` leaves.
pub spec fn Trial.is_no_worse(self, a: Int, b: Int) -> Bool {
  any harmed in @study.recordings {
    every served in @study.recordings { @is_at_most(a, served.group, b, harmed.group) }
  }
}

// A tie goes to the fewest errors in all, limited activities included, and then to the earliest.
pub spec fn Trial.is_chosen_over(self, a: Int, b: Int) -> Bool {
  (ours, theirs) = (@study.all_errors(a), @study.all_errors(b))
  @is_no_worse(a, b) and (ours < theirs or ours == theirs and a <= b or not @is_no_worse(b, a))
}

pub spec fn Trial.is_won_by(self, candidate: Int) -> Bool {
  @allows(candidate) and every rival in 0..@study.candidates.size {
    if @allows(rival) { @is_chosen_over(candidate, rival) }
  }
}

// With no limits, the choice is the plain one.
pub proof fn no_limits_change_nothing(study: Study, winner: Int) {
  require study.is_won_by(winner)

  spec trial = Trial { study, limits: [] }
  claim trial.is_won_by(winner)

  prove every candidate, settings in study.candidates {
    every group: Text {
      trial.judged_in(candidate, group) == study.errors_in(candidate, group)
    }
  } by {
    limits_take_their_own(settings, members_of(group, study.recordings), study.tolerance, [])
    members_have_the_errors(study, candidate, group)
  }
}

pub proof fn members_have_the_errors(study: Study, candidate: Int, group: Text) {
  require 0 <= candidate < study.candidates.size

  spec (settings, recordings) = (study.candidates[candidate], study.recordings)
  claim study.errors_in(candidate, group)
    == members_of(group, recordings).sum(each => errors(settings, each, study.tolerance))
}
