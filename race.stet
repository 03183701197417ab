// Finds the best candidate without scoring every one on every recording.
//
// Errors only add up, so a candidate's errors on some recordings are the least that it can have on
// all of them. Once a candidate that has run them all leads even those part scores, it has won.
// The rest of this module only guesses which work will get there soonest, which can't change the
// winner. Most candidates are out after a few recordings of the group that they're worst for.
import parallel
import ./choice { ErrorRate, GroupRates, Positive }
import ./detector { Settings }
import ./lanes
import ./matching
import ./recording { Recording, Span, samples_in }
import ./report { Report }

// The best candidate, and its errors on the recordings that it was chosen on.
pub data Winner { index: Size, report: Report }

pub fn winner(candidates: [Settings], recordings: [Recording], tolerance: Span) -> Winner {
  require candidates.size > 0, can_be_judged(recordings)
  claim result.index < candidates.size
  tested claim same as plain_winner

  var race = Race.new(candidates.size, recordings)
  var runners = List.filled_by(candidates.size, index => Size(index))
  loop {
    race.run_heat(runners, candidates, recordings, tolerance)
    runners = race.contenders()
    if runners.is_empty() {
      leader = choice.best(race.rates)
      if race.standings[leader].is_finished {
        (report, errors) = Report.with_errors(candidates[leader], recordings, tolerance)
        race.check(leader, errors)
        return Winner { index: leader, report }
      }

      runners.push(leader)
    }
  }
}

// Runs the plain detector for every candidate on every recording.
fn plain_winner(candidates: [Settings], recordings: [Recording], tolerance: Span) -> Winner {
  require candidates.size > 0, can_be_judged(recordings)

  groups = recordings.group_by(recording => recording.group)
  index = choice.best(candidates.map(settings => groups.map((_, members) => ErrorRate {
    errors: members.sum(recording => {
      reach = samples_in(tolerance, recording.sample_rate)
      mistakes =
        matching.plain_mistakes(recording.marks, settings.find_steps(recording.samples), reach)
      mistakes.missed.size + mistakes.invented.size
    }),
    true_steps: members.sum(recording => recording.marks.size),
  })))

  Winner { index, report: Report.of(candidates[index], recordings, tolerance) }
}

// A group's error is over its true steps, so it needs some. Every Split's tuning side has them.
fn can_be_judged(recordings: [Recording]) -> Bool {
  var has_steps = Map<Str, Bool>()
  for recording in recordings {
    has_steps.get_or_insert(recording.group, false) |= recording.marks.size > 0
  }

  has_steps.size > 0 and has_steps.all((_, has) => has)
}

type Group { true_steps: Positive, samples: Size, courses: List<Course> }

// A recording, and a bit for each candidate that has run it.
type Course { recording: Size, samples: Size, run_count: Size = 0, has_run: List<u64> = [] }

// Returns the groups with the fewest steps first, since an error counts for the most there.
fn groups_of(recordings: [Recording]) -> List<Group> {
  // Taking one recording from each person in turn makes the early ones a fairer sample.
  var turns = Map<Str, Int>(), order = List<(Int, Size)>()
  for index, recording in recordings {
    turns.increment(recording.person)
    order.push((turns.get(recording.person) else panic("it was just counted"), index))
  }

  by_group = order.sorted().map(turn => turn.1).group_by(index => recordings[index].group)
  groups = by_group.map((_, members) => Group {
    true_steps: members.sum(index => recordings[index].marks.size),
    samples: members.sum(index => recordings[index].samples.size),
    courses: members.map(index => Course {
      recording: index,
      samples: recordings[index].samples.size,
    }),
  })

  groups.sorted_by(group => group.true_steps)
}

// A candidate's error in its worst group: so far, and in the end if it keeps up its pace.
type Standing { so_far: F64 = 0.0, forecast: F64 = 0.0, is_finished: Bool = false }

type Race {
  groups: List<Group>,
  // Each candidate's errors so far in each group, over all of the group's steps.
  rates: List<GroupRates>,
  // The samples that each candidate has run in each group, a candidate at a time.
  seen: List<Size>,
  standings: List<Standing>,
  // The best of the candidates that have finished.
  champion: Size? = none,
  // The bar is this many times the best forecast.
  caution: F64 = 1.0,
  bar: F64 = 0.0,
}

fn Race.new(candidate_count: Size, recordings: [Recording]) -> Race {
  groups = groups_of(recordings)
  no_errors: GroupRates = groups.map(group => ErrorRate { errors: 0, true_steps: group.true_steps })
  Race {
    rates: List.filled(candidate_count, no_errors),
    seen: List.filled(candidate_count * groups.size, 0),
    standings: List.filled(candidate_count, Standing {}),
    groups,
  }
}

fn Race.seen_by(self, runner: Size) -> [Size] {
  @seen[runner * @groups.size..(runner + 1) * @groups.size]
}

fn Race.forecast(self, runner: Size, group: Size) -> F64 {
  seen = @seen_by(runner)[group]
  if seen == 0 { return 0.0 }
  as_fraction(@rates[runner][group]) * (F64(@groups[group].samples) / F64(seen))
}

fn as_fraction(rate: ErrorRate) -> F64 { F64(rate.errors) / F64(rate.true_steps) }

// Sets the bar at what the winner's error looks like being, and returns the candidates that haven't
// yet passed it. One that's left out comes back if the bar rises.
fn Race.contenders(edit self) -> List<Size> {
  var best_forecast = F64.infinity()
  for standing in @standings { best_forecast = min(best_forecast, standing.forecast) }
  @bar = best_forecast * @caution
  if @champion is some(champion) { @bar = min(@bar, @standings[champion].so_far) }

  var found = List<Size>()
  for runner, standing in @standings {
    if standing.so_far > @bar or standing.is_finished or @is_out(runner) { continue }

    // Of the candidates with no errors, the earliest wins, so the later ones can wait.
    if @bar == 0.0 and found.first() is some(first) and runner > 2 * first + 32 { break }
    found.push(runner)
  }

  found
}

fn Race.is_out(self, runner: Size) -> Bool {
  champion = @champion else return false
  if runner < champion {
    choice.beats(@rates[champion], @rates[runner])
  } else {
    not choice.beats(@rates[runner], @rates[champion])
  }
}

// A candidate that's to run at least this many more samples of a group.
type Entry { runner: Size, samples: F64 }

// Returns the entries for each group. A candidate runs the group that should put it past the bar
// soonest, but no more than doubles what it has run. If that looks like a long way, it tries a
// little of the other groups too.
fn Race.entries(self, runners: [Size]) -> List<List<Entry>> {
  var entries = List.filled(@groups.size, List<Entry>())
  for runner in runners {
    seen = @seen_by(runner)
    var worst: Size = 0, worst_forecast = -1.0
    for index, group in @groups {
      forecast = @forecast(runner, index)
      if seen[index] < group.samples and forecast > worst_forecast {
        (worst, worst_forecast) = (index, forecast)
      }
    }

    share = if worst_forecast > @bar { @bar / worst_forecast } else { 1.0 }
    (whole_way, so_far) = (share * F64(@groups[worst].samples), F64(seen.sum()))
    entries[worst].push(Entry {
      runner,
      samples: min(stride * (whole_way - F64(seen[worst])), so_far * growth),
    })

    for index, group in @groups {
      more = min(min(whole_way / scouting, so_far), F64(group.samples)) - F64(seen[index])
      if index != worst and more >= F64(group.samples) / F64(group.courses.size) {
        entries[index].push(Entry { runner, samples: more })
      }
    }
  }

  entries
}

const stride = 0.8
const growth = 1.0
const scouting = 8.0

// The candidates that run one course in this heat.
type Start { group: Size, course: Size, runners: List<Size> }

// A heat ends after about this many runs, to keep its lists small. What's left goes in the next.
const heat_size = 100_000

// Gives each entry courses that its candidate hasn't run. The least run come first, since the most
// candidates can share those, and so fill the lanes.
fn Race.starts(edit self, runners: [Size]) -> List<Start> {
  var starts = List<Start>(), run_count = 0, all_entries = @entries(runners)
  for group, edit entries in all_entries {
    edit courses = @groups[group].courses
    courses.sort_by_int(course => course.run_count)
    for index, edit course in courses {
      if entries.is_empty() or run_count >= heat_size { break }
      course.has_run.grow_to(@standings.size.ceil_div(64), 0)
      var starters = List<Size>(), kept: Size = 0
      for at in 0..entries.size {
        var entry = entries[at]
        if not course.was_run_by(entry.runner) {
          course.enter(entry.runner)
          starters.push(entry.runner)
          entry.samples -= F64(course.samples)
          if entry.samples <= 0.0 { continue }
        }

        entries[kept] = entry
        kept += 1
      }

      entries.truncate(kept)
      run_count += starters.size
      if not starters.is_empty() {
        starts.push(Start { group, course: index, runners: starters })
      }
    }
  }

  starts
}

fn Course.was_run_by(self, runner: Size) -> Bool {
  @run_count > 0 and (@has_run[runner / 64] >> (runner % 64)) & 1 == 1
}

fn Course.enter(edit self, runner: Size) {
  @has_run[runner / 64] |= u64(1) << (runner % 64)
  @run_count += 1
}

fn Race.run_heat(
  edit self,
  runners: [Size],
  candidates: [Settings],
  recordings: [Recording],
  tolerance: Span,
) {
  starts = @starts(runners)
  results = parallel.map(starts, start => {
    at = @groups[start.group].courses[start.course].recording
    scores = lanes.score(
      start.runners.map(runner => candidates[runner]),
      recordings[at..at + 1],
      tolerance,
    )
    scores.map(score => Size(recordings[at].marks.size + score.counted - 2 * score.matched))
  })

  for index, start in starts {
    samples = @groups[start.group].courses[start.course].samples
    for seat, runner in start.runners {
      @rates[runner][start.group].errors += results[index][seat]
      @seen[runner * @groups.size + start.group] += samples
    }
  }

  for runner in runners { @update_standing(runner) }

  // If the forecasts keep misleading, a higher bar stops candidates from finishing one at a time.
  if runners.any(runner => @standings[runner].is_finished) { @caution *= 1.25 }
}

fn Race.update_standing(edit self, runner: Size) {
  var standing = Standing { is_finished: true }
  for index, group in @groups {
    standing.so_far = max(standing.so_far, as_fraction(@rates[runner][index]))
    standing.forecast = max(standing.forecast, @forecast(runner, index))
    if @seen_by(runner)[index] < group.samples { standing.is_finished = false }
  }

  @standings[runner] = standing
  if standing.is_finished and not @is_out(runner) { @champion = runner }
}

// A report follows the rhythm and matches steps in the plain way, so its errors on each recording
// are a second opinion on what the candidate's lane counted.
fn Race.check(self, runner: Size, errors: [Size]) {
  for index, group in @groups {
    reported = group.courses.sum(course => if course.was_run_by(runner) {
      errors[course.recording]
    } else {
      0
    })

    if reported != @rates[runner][index].errors { panic("a lane disagrees with its report") }
  }
}
