// Finds the best candidate without scoring every one on every recording.
//
// Errors only add up, so a candidate's errors on some recordings are the least that it can have on
// all of them. Once a candidate that has run them all leads even those part scores, it has won.
// This file keeps the scores. heats.stet guesses which runs will get there soonest, and a bad guess
// can only cost time. Most candidates are out after a few recordings of their worst group.
part heats

import parallel
import ./choice { ErrorRate, GroupRates, Positive }
import ./detector { Settings }
import ./lanes
import ./matching
import ./recording { Recording, Span, samples_in }
import ./report { Report }

// The best candidate, and its errors on the recordings that it was chosen on.
pub data Winner { index: Size, report: Report }

pub fn winner(candidates: [Settings], recordings: [Recording], tolerance: Span) -> Winner {
  require candidates.size > 0, can_be_judged(recordings)
  claim result.index < candidates.size
  tested claim same as plain_winner

  var race = Race.new(candidates.size, recordings)
  race.run(candidates, recordings, tolerance)
}

// Runs the plain detector for every candidate on every recording.
fn plain_winner(candidates: [Settings], recordings: [Recording], tolerance: Span) -> Winner {
  require candidates.size > 0, can_be_judged(recordings)

  groups = recordings.group_by(recording => recording.group)
  index = choice.best(candidates.map(settings => groups.map((_, members) => ErrorRate {
    errors: members.sum(recording => {
      reach = samples_in(tolerance, recording.sample_rate)
      mistakes =
        matching.plain_mistakes(recording.marks, settings.find_steps(recording.samples), reach)
      mistakes.missed.size + mistakes.invented.size
    }),
    true_steps: members.sum(recording => recording.marks.size),
  })))

  Winner { index, report: Report.of(candidates[index], recordings, tolerance) }
}

// A group's error is over its true steps, so it needs some. Every Split's tuning side has them.
fn can_be_judged(recordings: [Recording]) -> Bool {
  var has_steps = Map<Str, Bool>()
  for recording in recordings {
    has_steps.get_or_insert(recording.group, false) |= recording.marks.size > 0
  }

  has_steps.size > 0 and has_steps.all((_, has) => has)
}

type Group { true_steps: Positive, samples: Size, courses: List<Course> }

// A recording, and a bit for each candidate that has run it.
type Course { recording: Size, samples: Size, run_count: Size = 0, has_run: List<u64> = [] }

fn Course.was_run_by(self, runner: Size) -> Bool {
  word = @has_run.get(runner / 64) else return false
  (word >> (runner % 64)) & 1 == 1
}

// Returns false if the candidate has run it already.
fn Course.enter(edit self, runner: Size) -> Bool {
  if @was_run_by(runner) { return false }
  @has_run.grow_to(runner / 64 + 1, 0)
  @has_run[runner / 64] |= u64(1) << (runner % 64)
  @run_count += 1
  true
}

// Returns the groups with the fewest steps first, since an error counts for the most there.
fn groups_of(recordings: [Recording]) -> List<Group> {
  // Taking one recording from each person in turn makes the early ones a fairer sample.
  var turns = Map<Str, Int>(), order = List<(Int, Size)>()
  for index, recording in recordings {
    turns.increment(recording.person)
    order.push((turns.get(recording.person) else panic("it was just counted"), index))
  }

  by_group = order.sorted().map(turn => turn.1).group_by(index => recordings[index].group)
  groups = by_group.map((_, members) => Group {
    true_steps: members.sum(index => recordings[index].marks.size),
    samples: members.sum(index => recordings[index].samples.size),
    courses: members.map(index => Course {
      recording: index,
      samples: recordings[index].samples.size,
    }),
  })

  groups.sorted_by(group => group.true_steps)
}

// A candidate's error in its worst group: so far, and in the end if it keeps up its pace.
type Standing {
  so_far: F64 = 0.0,
  forecast: F64 = 0.0,
  has_tried_all: Bool = false,
  is_finished: Bool = false,
}

type Race {
  groups: List<Group>,
  // Each candidate's errors so far in each group, over all of the group's steps.
  rates: List<GroupRates>,
  // The samples that each candidate has run in each group, a candidate at a time.
  seen: List<Size>,
  standings: List<Standing>,
  // The best of the candidates that have finished.
  champion: Size? = none,
  // A candidate waits while its error so far is above the bar.
  bar: F64 = 0.0,
  // A recording counts once for each heat that it's in.
  samples_read: Size = 0,
  limits: Limits = Limits {},
}

fn Race.new(candidate_count: Size, recordings: [Recording]) -> Race {
  groups = groups_of(recordings)
  no_errors: GroupRates = groups.map(group => ErrorRate { errors: 0, true_steps: group.true_steps })
  Race {
    rates: List.filled(candidate_count, no_errors),
    seen: List.filled(candidate_count * groups.size, 0),
    standings: List.filled(candidate_count, Standing {}),
    groups,
  }
}

fn Race.seen_by(self, runner: Size) -> [Size] {
  @seen[runner * @groups.size..(runner + 1) * @groups.size]
}

fn Race.forecast(self, runner: Size, group: Size) -> F64 {
  seen = @seen_by(runner)[group]
  if seen == 0 { return 0.0 }
  as_fraction(@rates[runner][group]) * (F64(@groups[group].samples) / F64(seen))
}

fn as_fraction(rate: ErrorRate) -> F64 { F64(rate.errors) / F64(rate.true_steps) }

// A report that's made on a guess is wasted if the guess is wrong.
const most_early_reports = 3

fn Race.run(edit self, candidates: [Settings], recordings: [Recording], tolerance: Span) -> Winner {
  claim result.index < candidates.size

  var runners = List.filled_by(candidates.size, index => Size(index)), reported = List<Winner>()
  loop {
    if reported.size < most_early_reports and @favorite(runners) is some(favorite) {
      reported.push(@finish(favorite, candidates[favorite], recordings, tolerance))
    } else {
      @run_heat(runners, candidates, recordings, tolerance)
    }

    @set_bar()
    runners = @contenders()
    if not runners.is_empty() { continue }

    leader = choice.best(@rates)
    if reported.find_where(made => made.index == leader) is some(at) { return reported.remove(at) }
    if @standings[leader].is_finished {
      return @finish(leader, candidates[leader], recordings, tolerance)
    }

    runners.push(leader)
  }
}

fn Race.run_heat(
  edit self,
  runners: [Size],
  candidates: [Settings],
  recordings: [Recording],
  tolerance: Span,
) {
  starts = @starts(runners)
  errors = parallel.map(starts, start => {
    at = @groups[start.group].courses[start.course].recording
    settings = start.runners.map(runner => candidates[runner])
    lanes.score(settings, recordings[at..at + 1], tolerance).map(score => {
      Size((recordings[at].marks.size - score.matched) + (score.counted - score.matched))
    })
  })

  for index, start in starts {
    samples = @groups[start.group].courses[start.course].samples
    @samples_read += samples
    for seat, runner in start.runners {
      @rates[runner][start.group].errors += errors[index][seat]
      @seen[runner * @groups.size + start.group] += samples
    }
  }

  for runner in runners { @update_standing(runner) }
}

// Finishes a candidate by making its report, which is quicker than running it alone in a lane.
fn Race.finish(
  edit self,
  runner: Size,
  settings: Settings,
  recordings: [Recording],
  tolerance: Span,
) -> Winner {
  (report, errors) = Report.with_errors(settings, recordings, tolerance)
  for index, edit group in @groups {
    var already_run: Size = 0, the_rest: Size = 0
    for edit course in group.courses {
      if course.enter(runner) {
        the_rest += errors[course.recording]
      } else {
        already_run += errors[course.recording]
      }
    }

    // A report follows the rhythm and matches steps in its own way, so it's a second opinion.
    if already_run != @rates[runner][index].errors { panic("a lane disagrees with its report") }
    @rates[runner][index].errors += the_rest
    @seen[runner * @groups.size + index] = group.samples
  }

  @update_standing(runner)
  Winner { index: runner, report }
}

fn Race.update_standing(edit self, runner: Size) {
  var standing = Standing { has_tried_all: true, is_finished: true }
  for index, group in @groups {
    standing.so_far = max(standing.so_far, as_fraction(@rates[runner][index]))
    standing.forecast = max(standing.forecast, @forecast(runner, index))
    if @seen_by(runner)[index] == 0 { standing.has_tried_all = false }
    if @seen_by(runner)[index] < group.samples { standing.is_finished = false }
  }

  @standings[runner] = standing
  if standing.is_finished and not @is_out(runner) { @champion = runner }
}

// Whether it has lost to the champion, whatever it does on the recordings that are left.
fn Race.is_out(self, runner: Size) -> Bool {
  champion = @champion else return false
  if runner < champion {
    choice.beats(@rates[champion], @rates[runner])
  } else {
    not choice.beats(@rates[runner], @rates[champion])
  }
}
