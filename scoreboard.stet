// Each candidate's errors on the recordings that it has run.
//
// This is all that decides a race. Whatever runs are entered, and in whatever order, a leader that
// has run every recording is the candidate that would win if they all had.
part proofs/scoreboard

import ./choice { ErrorRate, GroupRates }
import ./plain { Study }
import ./recording { Recording }

pub type Scoreboard {
  pub readonly study: ProofOnly<Study>,
  names: ProofOnly<List<Text>>,
  // The index of each recording's group.
  pub readonly group_of: List<Size>,
  // Each candidate's errors so far in each group, over all of the group's steps.
  pub readonly rates: List<GroupRates>,
  // For each recording, a bit for each candidate that has run it.
  runs: List<List<u64>>,
}
  claim are_groups_of(@names, @group_of, @study.recordings)
  claim @runs.size == @group_of.size and @rates.size == @study.candidates.size
  claim every runner, rates in @rates {
    rates.size == @names.size and every group, name in @names {
      rates[group].true_steps == @study.true_steps(name)
        and rates[group].errors == errors_so_far(@study, @runs, runner, name)
    }
  }

// Whether these are the recordings' groups, each named once.
spec fn are_groups_of(names: [Text], group_of: [Size], recordings: [Recording]) -> Bool {
  group_of.size == recordings.size
    and (every at, group in group_of {
      group < names.size and names[group] == recordings[at].group
    })
    and (every group, name in names { names[..group].all(earlier => earlier != name) })
    and every name in names {
      any recording in recordings { recording.group == name }
    }
}

spec fn is_entered(runs: [List<u64>], runner: Int, at: Int) -> Bool {
  opaque

  0 <= at < runs.size
    and 0 <= runner < 64 * runs[at].size
    and has_bit(runs[at][runner / 64], runner % 64)
}

spec fn errors_so_far(study: Study, runs: [List<u64>], runner: Int, name: Text) -> Int {
  opaque

  range_list(0, study.recordings.size).sum(at => {
    if is_entered(runs, runner, at) and study.recordings[at].group == name {
      study.errors_at(runner, at)
    } else {
      0
    }
  })
}

// Puts the groups with the fewest steps first, since an error counts for the most there.
internal fn Scoreboard.new(
  candidate_count: Size,
  recordings: [Recording],
  study: ProofOnly<Study>,
) -> Scoreboard {
  proved require study.candidates.size == candidate_count and study.recordings == recordings
  claim result.study == study

  var steps = Map<Text, Size>()
  for at, recording in recordings {
    invariant every name: Text {
      steps.has(name) == any earlier in recordings[..at] { earlier.group == name }
    }

    invariant every name: Text {
      (steps.get(name) else 0) == plain.true_steps_in(recordings[..at], name)
    }

    steps.get_or_insert(recording.group, 0) += recording.marks.size
  }

  groups = steps.entry_list().sorted_by(group => group.value)
  spec names = groups.map(group => group.key)
  prove every group in groups { steps.get(group.key) == group.value }
  prove every name, _ in steps { names.has(name) }
  var indexes = Map<Text, Size>()
  for index, group in groups {
    invariant every name, at in indexes { at < names.size and names[at] == name }

    indexes[group.key] = index
  }

  no_errors: GroupRates = groups.map(group => ErrorRate { errors: 0, true_steps: group.value })
  runs = List.filled(recordings.size, List<u64>())
  prove every runner in 0..candidate_count {
    every name in names { errors_so_far(study, runs, runner, name) == 0 }
  } by {
    unfold errors_so_far(study, runs, runner, name)
    prove every at in 0..runs.size { not is_entered(runs, runner, at) } by {
      unfold is_entered(runs, runner, at)
    }
  }

  Scoreboard {
    study,
    names: proof_only(names),
    group_of: recordings.map(
      recording => indexes.get(recording.group) else panic("it was just counted")
    ),
    rates: List.filled(candidate_count, no_errors),
    runs,
  }
}

pub fn Scoreboard.has_run(self, runner: Size, at: Size) -> Bool {
  claim result == is_entered(@runs, runner, at)

  word = @runs[at].get(runner / 64) else return false
  (word >> (runner % 64)) & 1 == 1
}

// Adds a candidate's errors on the recording at this index, unless they've been added already.
internal fn Scoreboard.enter(edit self, runner: Size, at: Size, errors: Size) {
  proved require runner < @rates.size
    and at < @group_of.size
    and errors == @study.errors_at(runner, at)
  claim @study == old @study

  if @has_run(runner, at) { return }
  set_bit(edit @runs, runner, at)
  @rates[runner][@group_of[at]].errors += errors
  prove every other in 0..@rates.size {
    every name in @names {
      errors_so_far(@study, @runs, other, name)
        == errors_so_far(@study, old @runs, other, name)
          + if other == runner and name == @study.recordings[at].group { errors } else { 0 }
    }
  } by {
    one_run_is_added(@study, old @runs, @runs, runner, at, other, name)
  }
}

inline fn set_bit(edit runs: [List<u64>], runner: Size, at: Size) {
  claim has_one_more(runs, old runs, runner, at)

  runs[at].grow_to(runner / 64 + 1, 0)
  runs[at][runner / 64] |= u64(1) << (runner % 64)
}

// Returns the candidate that's best on its errors so far.
pub fn Scoreboard.leader(self) -> Size {
  claim result < @rates.size
  claim if @has_run_all(result) { @study.is_won_by(result) } by { leader_has_won(self, result) }

  choice.best(@rates)
}

pub fn Scoreboard.has_run_all(self, runner: Size) -> Bool {
  claim result == every at in 0..@runs.size { is_entered(@runs, runner, at) }

  for at in 0..@runs.size {
    if not @has_run(runner, at) { return false }
  }

  true
}
