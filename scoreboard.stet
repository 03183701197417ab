// Each candidate's errors on the bundles of recordings that it has run.
//
// This is all that decides a race. Whatever runs are entered, and in whatever order, a leader that
// has run every recording is the candidate that would win if they all had.
part proofs/scoreboard

import ./bundles { Bundle, are_bundled }
import ./choice { Contestant, ErrorRate }
import ./plain { Study }
import ./recording { Recording }

pub type Scoreboard {
  pub readonly study: ProofOnly<Study>,
  names: ProofOnly<List<Text>>,
  // The index of each recording's group.
  pub readonly group_of: List<Size>,
  pub readonly bundles: List<Bundle>,
  bundle_of: ProofOnly<List<Size>>,
  // Each candidate's errors so far in each group, over all of the group's steps.
  pub readonly contestants: List<Contestant>,
  // For each bundle, a bit for each candidate that has run it.
  runs: List<List<u64>>,
}
  claim are_groups_of(@names, @group_of, @study.recordings)
  claim are_bundled(@bundles, @bundle_of, @group_of)
  claim @runs.size == @bundles.size and @contestants.size == @study.candidates.size
  claim every runner, each in @contestants {
    each.judged.size == @names.size and every group, name in @names {
      each.judged[group].true_steps == @study.true_steps(name)
        and each.judged[group].errors == errors_so_far(@study, @bundle_of, @runs, runner, name)
    }
  }

  // A race has no limits.
  claim every each in @contestants {
    each.is_allowed and each.all_errors == each.judged.sum(group => group.errors)
  }

// Whether these are the recordings' groups, each named once.
spec fn are_groups_of(names: [Text], group_of: [Size], recordings: [Recording]) -> Bool {
  group_of.size == recordings.size
    and (every at, group in group_of {
      group < names.size and names[group] == recordings[at].group
    })
    and (every group, name in names { names[..group].all(earlier => earlier != name) })
    and every name in names {
      any recording in recordings { recording.group == name }
    }
}

spec fn is_entered(runs: [List<u64>], runner: Int, bundle: Int) -> Bool {
  opaque

  0 <= bundle < runs.size
    and 0 <= runner < 64 * runs[bundle].size
    and has_bit(runs[bundle][runner / 64], runner % 64)
}

spec fn errors_so_far(
  study: Study,
  bundle_of: [Size],
  runs: [List<u64>],
  runner: Int,
  name: Text,
) -> Int {
  opaque

  errors_before(study.recordings.size, study, bundle_of, runs, runner, name)
}

spec fn errors_before(
  end: Int,
  study: Study,
  bundle_of: [Size],
  runs: [List<u64>],
  runner: Int,
  name: Text,
) -> Int {
  range_list(0, min(end, study.recordings.size)).sum(at => {
    if is_entered(runs, runner, bundle_of.get(at) else 0) and study.recordings[at].group == name {
      study.errors_at(runner, at)
    } else {
      0
    }
  })
}

// Puts the groups with the fewest steps first, since an error counts for the most there.
internal fn Scoreboard.new(
  candidate_count: Size,
  recordings: [Recording],
  bundle_size: Size,
  study: ProofOnly<Study>,
) -> Scoreboard {
  proved require study.candidates.size == candidate_count and study.recordings == recordings
  claim result.study == study

  var steps = Map<Text, Size>()
  for at, recording in recordings {
    invariant every name: Text {
      steps.has(name) == any earlier in recordings[..at] { earlier.group == name }
    }

    invariant every name: Text {
      (steps.get(name) else 0) == plain.true_steps_in(recordings[..at], name)
    }

    steps.get_or_insert(recording.group, 0) += recording.marks.size
  }

  groups = steps.entry_list().sorted_by(group => group.value)
  spec names = groups.map(group => group.key)
  prove every group in groups { steps.get(group.key) == group.value }
  prove every name, _ in steps { names.has(name) }
  var indexes = Map<Text, Size>()
  for index, group in groups {
    invariant every name, at in indexes { at < names.size and names[at] == name }

    indexes[group.key] = index
  }

  no_errors =
    Contestant.without_limits(groups.map(group => ErrorRate { errors: 0, true_steps: group.value }))
  group_of: List<Size> =
    recordings.map(recording => indexes.get(recording.group) else panic("it was just counted"))
  (bundled, bundle_of) = bundles.of(recordings, group_of, bundle_size)
  runs = List.filled(bundled.size, List<u64>())
  prove every runner in 0..candidate_count {
    every name in names { errors_so_far(study, bundle_of, runs, runner, name) == 0 }
  } by {
    unfold errors_so_far(study, bundle_of, runs, runner, name)
    prove every at in 0..runs.size { not is_entered(runs, runner, at) } by {
      unfold is_entered(runs, runner, at)
    }
  }

  Scoreboard {
    study,
    names: proof_only(names),
    group_of,
    bundles: bundled,
    bundle_of: proof_only(bundle_of),
    contestants: List.filled(candidate_count, no_errors),
    runs,
  }
}

pub fn Scoreboard.has_run(self, runner: Size, bundle: Size) -> Bool {
  claim result == is_entered(@runs, runner, bundle)

  word = @runs[bundle].get(runner / 64) else return false
  (word >> (runner % 64)) & 1 == 1
}

// Adds a candidate's errors on the bundle at this index, unless they've been added already.
internal fn Scoreboard.enter(edit self, runner: Size, bundle: Size, errors: Size) {
  proved require runner < @contestants.size
    and bundle < @bundles.size
    and errors == @study.errors_on(runner, @bundles[bundle].recordings)
  claim @study == old @study and @bundles == old @bundles

  if @has_run(runner, bundle) { return }
  set_bit(edit @runs, runner, bundle)
  group = @bundles[bundle].group
  @contestants[runner].judged[group].errors += errors
  @contestants[runner].all_errors += errors
  prove every other in 0..@contestants.size {
    every name in @names {
      errors_so_far(@study, @bundle_of, @runs, other, name)
        == errors_so_far(@study, @bundle_of, old @runs, other, name)
          + if other == runner and name == @names[group] { errors } else { 0 }
    }
  } by {
    one_run_is_added(old self, @runs, runner, bundle, other, name)
  }
}

inline fn set_bit(edit runs: [List<u64>], runner: Size, bundle: Size) {
  claim has_one_more(runs, old runs, runner, bundle)

  runs[bundle].grow_to(runner / 64 + 1, 0)
  runs[bundle][runner / 64] |= u64(1) << (runner % 64)
}

// Returns the candidate that's best on its errors so far.
pub fn Scoreboard.leader(self) -> Size {
  claim result < @contestants.size
  claim if @has_run_all(result) { @study.is_won_by(result) } by { leader_has_won(self, result) }

  choice.best(@contestants) else panic("a race has candidates")
}

pub fn Scoreboard.has_run_all(self, runner: Size) -> Bool {
  claim result == every at in 0..@runs.size { is_entered(@runs, runner, at) }

  for at in 0..@runs.size {
    if not @has_run(runner, at) { return false }
  }

  true
}
