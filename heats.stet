// Guesses which candidates should run which recordings next. Nothing here can change the winner.
//
// Reading a recording costs as much as 50 more lanes would, so a heat tries to bring the candidates
// together on few recordings. The time depends little on the exact constants.
part of race

// The sizes at which a heat changes course. Tests lower them, so that small races get there too.
type Pacing {
  // Short recordings are run in bundles of up to this many samples.
  bundle_size: Size = 40_000,
  // A group waits until it has this many entries, or is the one that the most candidates wish for.
  crowd: Positive = 128,
  // A heat ends after about this many runs, to keep its lists small. What's left goes in the next.
  heat_size: Positive = 50_000,
  // The heats that a race may plan with care, for each bundle that an average group has.
  patience: Size = 4,
}

// Planning a heat looks at every candidate in every group, and may lead to runs in only one. Once
// the planning has cost about as much as all of the runs could, the contenders just run the rest.
fn Race.is_in_a_hurry(self) -> Bool {
  @heat_count * @groups.size >= @pacing.patience * @board.bundles.size
}

// Sets the bar at what the winner's error looks like being. A forecast that leaves out a group is
// only used while there's no other.
fn Race.set_bar(edit self) {
  var best_whole = F64.infinity(), best_of_all = F64.infinity()
  for standing in @standings {
    best_of_all = min(best_of_all, standing.forecast)
    if standing.has_tried_all { best_whole = min(best_whole, standing.forecast) }
  }

  // If forecasts keep misleading, a creeping bar would bring candidates back one at a time. So it
  // rises faster with every further time that the recordings are all read.
  readings = F64(@samples_read) / F64(@groups.sum(group => group.samples))
  caution = F64(1.5).pow(max(readings - 1.0, 0.0))
  forecast = if best_whole.is_finite() { best_whole } else { best_of_all }
  @bar = if forecast == 0.0 { 0.0 } else { min(forecast * caution, @error_to_beat()) }
}

fn Race.error_to_beat(self) -> F64 {
  if @champion is some(champion) { @standings[champion].so_far } else { F64.infinity() }
}

// Returns the candidates that haven't passed the bar. One that's left out comes back if it rises.
fn Race.contenders(self) -> List<Size> {
  var found = List<Size>()
  for runner, standing in @standings {
    if standing.so_far > @bar or standing.is_finished or @is_out(runner) { continue }

    // Of the candidates with no errors the earliest wins, so the much later ones can wait.
    if @bar == 0.0 and found.first() is some(first) and runner > 2 * first + 30 { break }
    found.push(runner)
  }

  found
}

// Returns a candidate that will probably win: it has run all of its worst group, or has outlasted
// nearly everyone.
fn Race.favorite(self, runners: [Size]) -> Size? {
  runner = try runners.min_by(runner => @standings[runner].forecast)
  (so_far, forecast) = (@standings[runner].so_far, @standings[runner].forecast)
  is_past_worst = so_far == forecast and 0.0 < forecast < @error_to_beat()
  is_alone = runners.size <= 2 and so_far > forecast / 4.0 and forecast <= @error_to_beat()
  if is_past_worst or is_alone { runner } else { none }
}

// The group that a candidate would like to run, and how many more of its samples that should take.
type Wish { group: Size, samples: F64 }

// That's the group that should put it past the bar soonest. If none should, it's one that the
// candidate hasn't tried, or else its worst.
fn Race.wish_of(self, runner: Size) -> Wish {
  var best = Wish { group: 0, samples: 0.0 }, best_rank = (true, true, F64.infinity())
  for index, group in @groups {
    (seen, forecast) = (@seen_by(runner)[index], @forecast(runner, index))
    if seen == group.samples { continue }
    stays_under = forecast <= @bar
    samples = F64(group.samples) * (if stays_under { 1.0 } else { @bar / forecast }) - F64(seen)
    rank = (stays_under, stays_under and seen > 0, if stays_under { -forecast } else { samples })
    if rank < best_rank { (best, best_rank) = (Wish { group: index, samples }, rank) }
  }

  best
}

// A candidate that's to run at least this many more samples of a group.
type Entry { runner: Size, samples: F64 }

// A heat takes no candidate through more than this share of a group, or further than it has come.
const longest_stride = 1.0 / 12.0

// A candidate with a long way to go tries the other groups, in case one is quicker. It spends at
// most these shares of its whole way, and of its way so far, on each.
const scouting_of_whole = 1.0 / 20.0
const scouting_of_so_far = 1.0 / 8.0

// A candidate whose forecast is within this many times the bar may need every recording, so it
// doesn't skip any that the others are running.
const close_to_bar = 1.2

// Returns the entries for each group.
fn Race.entries(self, runners: [Size]) -> List<List<Entry>> {
  wishes = runners.map(runner => @wish_of(runner))
  var demand = List.filled(@groups.size, 0), entries = List.filled(@groups.size, List<Entry>())
  for wish in wishes { demand[wish.group] += 1 }
  busiest = demand.find_max_by(count => count) else panic("a race has groups")
  for seat, runner in runners {
    (seen, wish) = (@seen_by(runner), wishes[seat])
    (so_far, whole_way) = (F64(seen.sum()), F64(seen[wish.group]) + wish.samples)
    scouting = min(whole_way * scouting_of_whole, so_far * scouting_of_so_far)
    is_close = @standings[runner].forecast <= @bar * close_to_bar
    for index, group in @groups {
      if seen[index] == group.samples { continue }
      one_course = F64(group.samples) / F64(group.courses.size)
      samples = if is_close and index == busiest {
        F64.infinity()
      } else if index == wish.group {
        wish.samples
      } else if scouting - F64(seen[index]) >= one_course {
        scouting - F64(seen[index])
      } else {
        continue
      }

      // A few candidates need several recordings to keep the cores busy.
      shortest = if runners.size < @pacing.crowd { 4.0 * one_course } else { 0.0 }
      stride = max(min(so_far, F64(group.samples) * longest_stride), shortest)
      entries[index].push(Entry { runner, samples: min(samples, stride) })
    }
  }

  for index, edit waiting in entries {
    if index != busiest and waiting.size < @pacing.crowd { waiting.clear() }
  }

  entries
}

// Enters each candidate for all that it has left of each group.
fn Race.entries_to_finish(self, runners: [Size]) -> List<List<Entry>> {
  var entries = List.filled(@groups.size, List<Entry>())
  for runner in runners {
    for index, seen in @seen_by(runner) {
      left = @groups[index].samples - seen
      if left > 0 { entries[index].push(Entry { runner, samples: F64(left) }) }
    }
  }

  entries
}

// The candidates that run one course in a heat.
type Start { group: Size, bundle: Size, runners: List<Size> }

// Gives each entry at least one course that its candidate hasn't run. The least run come first,
// since the most candidates can share those.
fn Race.starts(edit self, runners: [Size]) -> List<Start> {
  is_hurried = @is_in_a_hurry()
  heat_size = if is_hurried { max(@pacing.heat_size, @seen.size) } else { @pacing.heat_size }
  var all_entries = if is_hurried { @entries_to_finish(runners) } else { @entries(runners) }
  var starts = List<Start>(), run_count = 0
  for group, edit entries in all_entries {
    if entries.is_empty() { continue }
    edit courses = @groups[group].courses
    courses.sort_by_int(course => course.run_count)
    for edit course in courses {
      if entries.is_empty() or run_count >= heat_size { break }
      starters = course.admit(edit entries, @board)
      run_count += starters.size
      if not starters.is_empty() {
        starts.push(Start { group, bundle: course.bundle, runners: starters })
      }
    }
  }

  starts
}

// Returns the candidates that are new to this course, and drops the entries that it satisfies.
fn Course.admit(edit self, edit entries: List<Entry>, board: Scoreboard) -> List<Size> {
  var starters = List<Size>(), kept: Size = 0
  for at in 0..entries.size {
    var entry = entries[at]
    if not board.has_run(entry.runner, @bundle) {
      starters.push(entry.runner)
      entry.samples -= F64(@samples)
      if entry.samples <= 0.0 { continue }
    }

    entries[kept] = entry
    kept += 1
  }

  entries.truncate(kept)
  @run_count += starters.size
  starters
}
