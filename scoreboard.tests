import ./helpers { jolts_at }
import ./recording { Activity }

fn walk(group: Str, marks: [Int]) -> Recording {
  Recording.new("day", "ann", group, 50, jolts_at([], 9), marks, [
    Activity { name: "walk", start: 0 },
  ])
}

// Tests skip what's only for proofs, so these make up their own errors.
fn board_for(candidate_count: Size) -> Scoreboard {
  recordings = [walk("runners", [1, 2, 3]), walk("slow", [1]), walk("runners", [1])]
  Scoreboard.new(
    candidate_count,
    recordings,
    0,
    proof_only(Study { candidates: [], recordings, tolerance: 0s }),
  )
}

test "the group with the fewest steps comes first" {
  board = board_for(1)
  expect board.group_of == [1, 0, 1]
  expect board.contestants[0].judged.map(rate => rate.true_steps) == [1, 4]
}

test "a run that's entered twice counts once" {
  var board = board_for(130)
  runner = each(0, 63, 64, 129)
  for at in [0, 2, 0] { board.enter(runner, at, 5) }
  expect board.contestants[runner].judged.map(rate => rate.errors) == [0, 10]
  expect board.contestants.count(each => each.judged[1].errors > 0) == 1
  expect board.contestants[runner].all_errors == 10
  expect not board.has_run_all(runner)
  board.enter(runner, 1, 0)
  expect board.has_run_all(runner) and not board.has_run_all(1)
}
