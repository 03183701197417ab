// Finds the best candidate without scoring every one on every recording.
//
// Errors only add up, so a candidate's errors on some recordings are the least that it can have on
// all of them. Once a candidate that has run them all leads even those part scores, it has won.
// The Scoreboard decides that. heats.stet guesses which runs will get there soonest, and a bad
// guess can only cost time. Most candidates are out after a few recordings of their worst group.
part heats

import parallel
import ./bundles { Bundle }
import ./choice { Contestant, ErrorRate, Positive, Winner }
import ./detector { Settings }
import ./lanes
import ./matching
import ./plain { Study }
import ./recording { Recording, Span, samples_in }
import ./report { Report }
import ./scoreboard { Scoreboard }

pub fn winner(candidates: [Settings], recordings: [Recording], tolerance: Span) -> Winner {
  require candidates.size > 0, can_be_judged(recordings)

  // `Race.run` proves the answer, and this also tests that there is one.
  tested claim same as plain_winner

  var race = Race.new(candidates, recordings, tolerance)
  race.run(candidates, recordings, tolerance)
}

// Runs the plain detector for every candidate on every recording.
fn plain_winner(candidates: [Settings], recordings: [Recording], tolerance: Span) -> Winner {
  require candidates.size > 0, can_be_judged(recordings)

  groups = recordings.group_by(recording => recording.group)
  contestants = candidates.map(
    settings => Contestant.without_limits(groups.map((_, members) => ErrorRate {
      errors: members.sum(recording => {
        reach = samples_in(tolerance, recording.sample_rate)
        mistakes =
          matching.plain_mistakes(recording.marks, settings.find_steps(recording.samples), reach)
        mistakes.missed.size + mistakes.invented.size
      }),
      true_steps: members.sum(recording => recording.marks.size),
    }))
  )

  index = choice.best(contestants) else panic("there are candidates")
  Winner { index, report: Report.with_errors(candidates[index], recordings, tolerance).0 }
}

// A group's error is over its true steps, so it needs some. Every Split's tuning side has them.
fn can_be_judged(recordings: [Recording]) -> Bool {
  var has_steps = Map<Str, Bool>()
  for recording in recordings {
    has_steps.get_or_insert(recording.group, false) |= recording.marks.size > 0
  }

  has_steps.size > 0 and has_steps.all((_, has) => has)
}

type Group { samples: Size = 0, courses: List<Course> = [] }

// A bundle of recordings, and how many candidates have run it.
type Course { bundle: Size, samples: Size, run_count: Size = 0 }

fn groups_of(recordings: [Recording], board: Scoreboard) -> List<Group> {
  // Taking one bundle from each person in turn makes the early ones a fairer sample.
  var turns = Map<Str, Int>(), order = List<(Int, Size)>()
  for index, bundle in board.bundles {
    person = recordings[bundle.recordings[0]].person
    turns.increment(person)
    order.push((turns.get(person) else panic("it was just counted"), index))
  }

  var groups = List.filled(board.contestants[0].judged.size, Group {})
  for (_, index) in order.sorted() {
    bundle = board.bundles[index]
    edit group = groups[bundle.group]
    group.samples += bundle.samples
    group.courses.push(Course { bundle: index, samples: bundle.samples })
  }

  groups
}

// A candidate's error in its worst group: so far, and in the end if it keeps up its pace.
type Standing {
  so_far: F64 = 0.0,
  forecast: F64 = 0.0,
  has_tried_all: Bool = false,
  is_finished: Bool = false,
}

type Race {
  board: Scoreboard,
  // In the scoreboard's order.
  groups: List<Group>,
  // The samples that each candidate has run in each group, a candidate at a time.
  seen: List<Size>,
  standings: List<Standing>,
  // The best of the candidates that have finished.
  champion: Size? = none,
  // A candidate waits while its error so far is above the bar.
  bar: F64 = 0.0,
  // A recording counts once for each heat that it's in.
  samples_read: Size = 0,
  heat_count: Size = 0,
  pacing: Pacing,
}

fn Race.new(
  candidates: [Settings],
  recordings: [Recording],
  tolerance: Span,
  pacing: Pacing = Pacing {},
) -> Race {
  claim result.board.study == Study { candidates, recordings, tolerance }

  board = Scoreboard.new(
    candidates.size,
    recordings,
    pacing.bundle_size,
    proof_only(Study { candidates, recordings, tolerance }),
  )
  groups = groups_of(recordings, board)
  Race {
    seen: List.filled(candidates.size * groups.size, 0),
    standings: List.filled(candidates.size, Standing {}),
    board,
    groups,
    pacing,
  }
}

fn Race.seen_by(self, runner: Size) -> [Size] {
  @seen[runner * @groups.size..(runner + 1) * @groups.size]
}

fn Race.forecast(self, runner: Size, group: Size) -> F64 {
  seen = @seen_by(runner)[group]
  if seen == 0 { return 0.0 }
  as_fraction(@board.contestants[runner].judged[group]) * (F64(@groups[group].samples) / F64(seen))
}

fn as_fraction(rate: ErrorRate) -> F64 { F64(rate.errors) / F64(rate.true_steps) }

// A report that's made on a guess is wasted if the guess is wrong.
const most_early_reports = 3

fn Race.run(edit self, candidates: [Settings], recordings: [Recording], tolerance: Span) -> Winner {
  spec study = Study { candidates, recordings, tolerance }
  proved require @board.study == study
  claim study.is_won_by(result.index)
  claim result.report.is_right_for(candidates[result.index], recordings, tolerance)

  var runners = List.filled_by(candidates.size, index => Size(index)), reported = List<Winner>()
  loop {
    invariant @board.study == study and every made in reported {
      made.index < candidates.size
        and made.report.is_right_for(candidates[made.index], recordings, tolerance)
    }

    if reported.size < most_early_reports and @favorite(runners) is some(favorite) {
      reported.push(@finish(favorite, candidates, recordings, tolerance))
    } else {
      @run_heat(runners, candidates, recordings, tolerance)
    }

    @set_bar()
    runners = @contenders()
    if not runners.is_empty() { continue }

    leader = @board.leader()
    if @board.has_run_all(leader) {
      at = reported.find_where(made => made.index == leader)
        else return @finish(leader, candidates, recordings, tolerance)
      return reported.remove(at)
    }

    runners.push(leader)
  }
}

fn Race.run_heat(
  edit self,
  runners: [Size],
  candidates: [Settings],
  recordings: [Recording],
  tolerance: Span,
) {
  proved require @board.study == Study { candidates, recordings, tolerance }
  claim @board.study == old @board.study

  starts = @starts(runners)
  @heat_count += 1
  errors = parallel.map(starts, start => {
    errors_in(start.runners, @board.bundles[start.bundle], candidates, recordings, tolerance)
  })

  for index, start in starts {
    samples = @board.bundles[start.bundle].samples
    @samples_read += samples
    for seat, runner in start.runners {
      @board.enter(runner, start.bundle, errors[index][seat])
      @seen[runner * @groups.size + start.group] += samples
    }
  }

  for runner in runners { @update_standing(runner) }
}

// Runs some candidates on one bundle, and returns each one's errors.
fn errors_in(
  runners: [Size],
  bundle: Bundle,
  candidates: [Settings],
  recordings: [Recording],
  tolerance: Span,
) -> List<Size> {
  spec study = Study { candidates, recordings, tolerance }
  claim result.size == runners.size
  claim every seat, runner in runners {
    runner < candidates.size and result[seat] == study.errors_on(runner, bundle.recordings)
  }

  settings = runners.map(runner => candidates[runner])

  // Only short recordings share a bundle, so only those are copied.
  if bundle.recordings is [at] {
    return errors_of(settings, recordings[at..at + 1], tolerance)
  }

  errors_of(settings, bundle.recordings.map(at => recordings[at]), tolerance)
}

fn errors_of(candidates: [Settings], recordings: [Recording], tolerance: Span) -> List<Size> {
  claim result.size == candidates.size
  claim every i, settings in candidates {
    result[i] == recordings.sum(recording => plain.errors(settings, recording, tolerance))
  } by {
    plain.scores_give_errors(settings, recordings, tolerance)
  }

  true_steps = recordings.sum(recording => recording.marks.size)
  lanes.score(candidates, recordings, tolerance).map(score => score.errors(true_steps))
}

// Finishes a candidate by making its report, which is quicker than running it alone in a lane.
fn Race.finish(
  edit self,
  runner: Size,
  candidates: [Settings],
  recordings: [Recording],
  tolerance: Span,
) -> Winner {
  proved require @board.study == Study { candidates, recordings, tolerance }
  claim @board.study == old @board.study
  claim result.index == runner and runner < candidates.size
  claim result.report.is_right_for(candidates[runner], recordings, tolerance)

  (report, by_recording) = Report.with_errors(candidates[runner], recordings, tolerance)
  errors = @board.bundles.map(bundle => Size(bundle.recordings.sum(at => by_recording[at])))
  for edit group in @groups {
    for edit course in group.courses {
      course.run_count += Int(not @board.has_run(runner, course.bundle))
    }
  }

  for bundle, count in errors { @board.enter(runner, bundle, count) }

  // Both are proved to count the plain detector's errors, so only a fault in the build or the
  // processor could make them differ.
  for index, group in @groups {
    reported = group.courses.sum(course => errors[course.bundle])
    if reported != @board.contestants[runner].judged[index].errors {
      panic("a lane disagrees with its report")
    }

    @seen[runner * @groups.size + index] = group.samples
  }

  @update_standing(runner)
  Winner { index: runner, report }
}

fn Race.update_standing(edit self, runner: Size) {
  var standing = Standing { has_tried_all: true, is_finished: true }
  for index, group in @groups {
    standing.so_far = max(standing.so_far, as_fraction(@board.contestants[runner].judged[index]))
    standing.forecast = max(standing.forecast, @forecast(runner, index))
    if @seen_by(runner)[index] == 0 { standing.has_tried_all = false }
    if @seen_by(runner)[index] < group.samples { standing.is_finished = false }
  }

  @standings[runner] = standing
  if standing.is_finished and not @is_out(runner) { @champion = runner }
}

// Whether it has lost to the champion, whatever it does on the recordings that are left.
fn Race.is_out(self, runner: Size) -> Bool {
  champion = @champion else return false
  (ours, theirs) = (@board.contestants[runner], @board.contestants[champion])
  if runner < champion { theirs.beats(ours) } else { not ours.beats(theirs) }
}
