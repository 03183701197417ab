// Why a leader that has run every recording has won.
part of scoreboard

spec fn has_one_more(runs: [List<u64>], before: [List<u64>], runner: Int, at: Int) -> Bool {
  runs.size == before.size and every other: Size {
    every i in 0..runs.size {
      is_entered(runs, other, i) == (is_entered(before, other, i) or other == runner and i == at)
    }
  }
}

proof fn one_run_is_added(
  board: Scoreboard,
  runs: [List<u64>],
  runner: Size,
  bundle: Size,
  other: Size,
  name: Text,
) {
  require bundle < board.bundles.size, board.bundles[bundle].group < board.names.size
  require has_one_more(runs, board.runs, runner, bundle), not is_entered(board.runs, runner, bundle)

  spec (study, bundle_of) = (board.study, board.bundle_of)
  spec is_added = other == runner and name == board.names[board.bundles[bundle].group]
  spec added = if is_added { study.errors_on(runner, board.bundles[bundle].recordings) } else { 0 }

  claim errors_so_far(study, bundle_of, runs, other, name)
    == errors_so_far(study, bundle_of, board.runs, other, name) + added

  unfold errors_so_far(study, bundle_of, runs, other, name)
  unfold errors_so_far(study, bundle_of, board.runs, other, name)
  prove every at, index in bundle_of {
    index != bundle or study.recordings[at].group == board.names[board.bundles[bundle].group]
  }

  prove every n in 0..bundle_of.size + 1 {
    errors_before(n, study, bundle_of, runs, other, name)
      == errors_before(n, study, bundle_of, board.runs, other, name)
        + if is_added {
          study.errors_on(runner, bundles.members(bundle_of[..n], bundle))
        } else {
          0
        }
  }
}

// Errors only add up, so those so far are the least that a candidate can end with.
proof fn errors_only_add_up(board: Scoreboard, runner: Int, name: Text) {
  require 0 <= runner < board.contestants.size

  spec (so_far, all) = (
    errors_so_far(board.study, board.bundle_of, board.runs, runner, name),
    board.study.errors_in(runner, name),
  )
  claim so_far <= all
  claim if every at in 0..board.runs.size { is_entered(board.runs, runner, at) } { so_far == all }
}

proof fn groups_add_up(board: Scoreboard, runner: Int, count: Int) {
  require 0 <= runner < board.contestants.size, 0 <= count <= board.group_of.size

  spec (study, names) = (board.study, board.names)

  decreases count

  claim names.sum(name => range_list(0, count)
      .sum(at => if study.recordings[at].group == name { study.errors_at(runner, at) } else { 0 }))
    == range_list(0, count).sum(at => study.errors_at(runner, at))

  if count == 0 { return }
  groups_add_up(board, runner, count - 1)
  prove every n in 0..names.size + 1 {
    names[..n].sum(name => range_list(0, count).sum(at => if study.recordings[at].group == name {
      study.errors_at(runner, at)
    } else {
      0
    }))
      == names[..n].sum(
        name => range_list(0, count - 1).sum(at => if study.recordings[at].group == name {
          study.errors_at(runner, at)
        } else {
          0
        })
      ) + if board.group_of[count - 1] < n { study.errors_at(runner, count - 1) } else { 0 }
  }
}

proof fn totals_only_add_up(board: Scoreboard, runner: Int) {
  require 0 <= runner < board.contestants.size

  spec (so_far, all) = (board.contestants[runner].all_errors, board.study.all_errors(runner))
  claim so_far <= all
  claim if every at in 0..board.runs.size { is_entered(board.runs, runner, at) } { so_far == all }

  (study, names, rates) = (board.study, board.names, board.contestants[runner].judged)
  is_finished = every at in 0..board.runs.size { is_entered(board.runs, runner, at) }
  groups_add_up(board, runner, board.group_of.size)
  prove every name in names {
    study.errors_in(runner, name)
      == range_list(0, board.group_of.size)
        .sum(at => if study.recordings[at].group == name { study.errors_at(runner, at) } else { 0 })
  } by {
    unfold study.errors_in(runner, name)
  }

  prove names.sum(name => study.errors_in(runner, name)) == all
  prove every group, name in names {
    rates[group].errors <= study.errors_in(runner, name)
      and (not is_finished or rates[group].errors == study.errors_in(runner, name))
  } by {
    errors_only_add_up(board, runner, name)
  }

  prove every n in 0..names.size + 1 {
    rates[..n].sum(rate => rate.errors) <= names[..n].sum(name => study.errors_in(runner, name))
  }

  if is_finished {
    prove every n in 0..names.size + 1 {
      rates[..n].sum(rate => rate.errors) == names[..n].sum(name => study.errors_in(runner, name))
    }
  }
}

proof fn rival_has_lost(board: Scoreboard, leader: Int, rival: Int) {
  require 0 <= leader < board.contestants.size, 0 <= rival < board.contestants.size
  require every at in 0..board.runs.size { is_entered(board.runs, leader, at) }
  require board.contestants[leader].is_chosen_over(board.contestants[rival], leader <= rival)
  claim board.study.is_chosen_over(leader, rival)

  (study, names, ours, theirs) =
    (board.study, board.names, board.contestants[leader].judged, board.contestants[rival].judged)
  totals_only_add_up(board, leader)
  totals_only_add_up(board, rival)
  prove every group, name in names {
    ours[group].errors == study.errors_in(leader, name)
      and theirs[group].errors <= study.errors_in(rival, name)
  } by {
    errors_only_add_up(board, leader, name)
    errors_only_add_up(board, rival, name)
  }

  recordings = study.recordings
  prove every b, harmed in theirs {
    if every rate in ours { choice.is_at_most(rate, harmed) } { study.is_no_worse(leader, rival) }
  } by {
    if recordings.first_where(each => each.group == names[b]) is some(member) {
      prove every at, served in recordings {
        choice.is_at_most(ours[board.group_of[at]], theirs[b])
          and study.is_at_most(leader, served.group, rival, member.group)
      }
    }
  }

  prove every at, harmed in recordings {
    if every served in recordings { study.is_at_most(rival, served.group, leader, harmed.group) } {
      choice.is_no_worse(theirs, ours)
    }
  } by {
    prove every a, rate in theirs {
      study.is_at_most(rival, names[a], leader, names[board.group_of[at]])
        and choice.is_at_most(rate, ours[board.group_of[at]])
    }
  }
}

proof fn leader_has_won(board: Scoreboard, leader: Int) {
  require 0 <= leader < board.contestants.size
  require every at in 0..board.runs.size { is_entered(board.runs, leader, at) }
  require choice.is_best(board.contestants, leader)
  claim board.study.is_won_by(leader)

  prove every rival in 0..board.contestants.size { board.study.is_chosen_over(leader, rival) } by {
    rival_has_lost(board, leader, rival)
  }
}
