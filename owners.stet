// How lanes count matches and find the invented steps, without keeping any steps. None of this is
// compiled.
//
// Steps come in order, and so do the marks that they belong to. So a step matches a new mark just
// when its mark is later than that of every step before it.
import ./matching {
  belongs_to, invented_steps, is_invented, is_missed, missed_marks, territory_end,
  territory_is_right, territory_start,
}
import ./positions { are_rising }

pub spec data Marks { positions: List<Size>, reach: Size }

// The mark that a step here would belong to, counting from 1, or 0 for none.
pub spec fn Marks.owner(self, at: Int) -> Int {
  opaque

  claim 0 <= result <= @positions.size

  index = @positions.find_where(mark => belongs_to(at, mark, @positions, @reach)) else return 0
  index + 1
}

pub spec fn Marks.last_owner(self, steps: [Int]) -> Int {
  opaque

  claim result >= 0 and every step in steps { @owner(step) <= result }
  claim result == 0 or any step in steps { @owner(step) == result }

  last = steps.last() else return 0
  max(@last_owner(steps[..steps.size - 1]), @owner(last))
}

pub spec fn Marks.matches(self, steps: [Int]) -> Int {
  opaque

  last = steps.last() else return 0
  earlier = steps[..steps.size - 1]
  @matches(earlier) + if @owner(last) > @last_owner(earlier) { 1 } else { 0 }
}

pub proof fn owner_is_by_territory(marks: Marks, at: Size) {
  spec (positions, reach) = (marks.positions, marks.reach)

  require are_rising(positions)

  claim every i in 0..positions.size {
    (marks.owner(at) == i + 1)
      == (territory_start(positions, i, reach) <= at < territory_end(positions, i, reach))
  }

  claim every i in 0..positions.size {
    (marks.owner(at) == i + 1) == belongs_to(at, positions[i], positions, reach)
  }
}

// Counting matches that way gives the marks that weren't missed.
pub proof fn matches_are_right(marks: Marks, steps: [Size]) {
  spec (positions, reach) = (marks.positions, marks.reach)

  require are_rising(positions), are_rising(steps)
  decreases steps.size

  claim marks.matches(steps) == positions.size - missed_marks(positions, steps, reach).size

  unfold marks.matches(steps)
  if steps.size == 0 { return }
  (earlier, last) = (steps[..steps.size - 1], steps[steps.size - 1])
  matches_are_right(marks, earlier)
  owner = marks.owner(last)
  owner_is_by_territory(marks, last)
  if owner > 0 {
    prove every step in earlier {
      marks.owner(step) <= owner
        and (marks.owner(step) == owner) == belongs_to(step, positions[owner - 1], positions, reach)
    } by {
      owner_is_by_territory(marks, step)
    }

    // No earlier step has a later mark, so this mark is new just when it's later than all of
    // theirs.
    prove is_missed(positions[owner - 1], positions, earlier, reach)
      == (owner > marks.last_owner(earlier))
  }
}

// A position, reflected in the mark that it belongs to, or 0 if it has none.
pub spec fn Marks.mirror(self, at: Int) -> Int {
  opaque

  if @owner(at) == 0 { 0 } else { 2 * @positions[@owner(at) - 1] - at }
}

// Which step is invented, if one at this position doesn't match a new mark.
pub spec fn Marks.loser(self, earlier: [Int], at: Int) -> Int {
  if earlier.last() is some(previous) and at < @mirror(previous) { previous } else { at }
}

pub spec fn Marks.losers(self, steps: [Int]) -> [Int] {
  opaque

  claim result.size <= steps.size

  last = steps.last() else return []
  earlier = steps[..steps.size - 1]
  if @owner(last) > @last_owner(earlier) { return @losers(earlier) }
  @losers(earlier) + [@loser(earlier, last)]
}

// Whether the step at this index takes a mark from the step before it.
spec fn Marks.takes_over(self, steps: [Int], index: Int) -> Bool {
  0 < index < steps.size and steps[index] < @mirror(steps[index - 1])
}

spec fn Marks.is_spare(self, steps: [Int], index: Int) -> Bool {
  0 <= index < steps.size and @owner(steps[index]) <= @last_owner(steps[..index])
}

// The steps at a mark get nearer to it and then further, so only its neighbors can beat one.
proof fn neighbors_decide(marks: Marks, steps: [Size], index: Int) {
  spec (positions, reach) = (marks.positions, marks.reach)

  require are_rising(positions), are_rising(steps), 0 <= index < steps.size

  spec loses_at_once = marks.is_spare(steps, index) and not marks.takes_over(steps, index)
  spec loses_later = marks.is_spare(steps, index + 1) and marks.takes_over(steps, index + 1)
  claim is_invented(steps[index], positions, steps, reach) == (loses_at_once or loses_later)
  claim not (loses_at_once and loses_later)

  (step, owner) = (steps[index], marks.owner(steps[index]))
  if owner == 0 { return }

  mark = positions[owner - 1]
  (start, end) =
    (territory_start(positions, owner - 1, reach), territory_end(positions, owner - 1, reach))
  prove every other in steps {
    (marks.owner(other) == owner) == (start <= other < end)
      and (other > step or marks.owner(other) <= owner)
  } by {
    owner_is_by_territory(marks, other)
    if other < step { owners_rise(marks, other, step) }
  }

  // It loses at once to an earlier step at its mark that's no further away.
  prove loses_at_once
    == (index > 0 and start <= steps[index - 1] and steps[index - 1] + step >= 2 * mark)

  // It loses later to the next step, if that one is at its mark and nearer.
  if index + 1 < steps.size {
    owners_rise(marks, step, steps[index + 1])
    prove steps[..index + 1].has(step)
    prove marks.last_owner(steps[..index + 1]) == owner
  }

  prove loses_later
    == (index + 1 < steps.size and steps[index + 1] < end and step + steps[index + 1] < 2 * mark)
  matching.only_the_best_is_kept(positions, steps, reach, owner - 1, step)
}

// A later step has no earlier mark, and has some mark if it's nearer to the earlier step's.
proof fn owners_rise(marks: Marks, earlier: Size, later: Size) {
  require are_rising(marks.positions), earlier < later
  claim marks.owner(later) == 0 or marks.owner(earlier) <= marks.owner(later)
  claim marks.owner(later) > 0 or later >= marks.mirror(earlier)

  owner_is_by_territory(marks, later)
  owner = marks.owner(earlier)
  if owner == 0 { return }
  if later < marks.mirror(earlier) { some_mark_owns(marks, owner - 1, later) }
}

// A mark's territory only stops short of its reach where the next one's starts.
proof fn some_mark_owns(marks: Marks, index: Int, at: Size) {
  spec (positions, reach) = (marks.positions, marks.reach)

  require are_rising(positions), 0 <= index < positions.size
  require territory_start(positions, index, reach) <= at <= positions[index] + reach
  decreases positions.size - index

  claim marks.owner(at) > 0

  if at >= territory_end(positions, index, reach) { some_mark_owns(marks, index + 1, at) }
}

// Finding the losers that way gives the invented steps.
pub proof fn losers_are_invented(marks: Marks, steps: [Size]) {
  require are_rising(marks.positions), are_rising(steps)
  claim marks.losers(steps) == invented_steps(marks.positions, steps, marks.reach)

  losers_so_far(marks, steps, steps.size)
}

// The last of the first `count` steps may not have lost yet.
proof fn losers_so_far(marks: Marks, steps: [Size], count: Int) {
  require are_rising(marks.positions), are_rising(steps), 0 <= count <= steps.size
  decreases count

  spec will_lose = marks.is_spare(steps, count) and marks.takes_over(steps, count)
  claim steps[..count].filter(step => is_invented(step, marks.positions, steps, marks.reach))
    == if will_lose {
      marks.losers(steps[..count]) + [steps[count - 1]]
    } else {
      marks.losers(steps[..count])
    }

  if count == 0 { return }
  losers_so_far(marks, steps, count - 1)
  neighbors_decide(marks, steps, count - 1)
}
