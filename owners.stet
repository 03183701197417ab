// How lanes count matches, without keeping any steps. None of this is compiled.
//
// Steps come in order, and so do the marks that they belong to. So a step matches a new mark just
// when its mark is later than that of every step before it.
import ./matching {
  belongs_to, is_missed, missed_marks, territory_end, territory_is_right, territory_start,
}
import ./positions { are_rising }

pub spec data Marks { positions: List<Size>, reach: Size }

// The mark that a step here would belong to, counting from 1, or 0 for none.
pub spec fn Marks.owner(self, at: Int) -> Int {
  opaque

  claim 0 <= result <= @positions.size

  index = @positions.find_where(mark => belongs_to(at, mark, @positions, @reach)) else return 0
  index + 1
}

pub spec fn Marks.last_owner(self, steps: [Int]) -> Int {
  opaque

  claim result >= 0 and every step in steps { @owner(step) <= result }
  claim result == 0 or any step in steps { @owner(step) == result }

  last = steps.last() else return 0
  max(@last_owner(steps[..steps.size - 1]), @owner(last))
}

pub spec fn Marks.matches(self, steps: [Int]) -> Int {
  opaque

  last = steps.last() else return 0
  earlier = steps[..steps.size - 1]
  @matches(earlier) + if @owner(last) > @last_owner(earlier) { 1 } else { 0 }
}

pub proof fn owner_is_by_territory(marks: Marks, at: Size) {
  spec (positions, reach) = (marks.positions, marks.reach)

  require are_rising(positions)

  claim every i in 0..positions.size {
    (marks.owner(at) == i + 1)
      == (territory_start(positions, i, reach) <= at < territory_end(positions, i, reach))
  }

  claim every i in 0..positions.size {
    (marks.owner(at) == i + 1) == belongs_to(at, positions[i], positions, reach)
  }
}

// Counting matches that way gives the marks that weren't missed.
pub proof fn matches_are_right(marks: Marks, steps: [Size]) {
  spec (positions, reach) = (marks.positions, marks.reach)

  require are_rising(positions), are_rising(steps)
  decreases steps.size

  claim marks.matches(steps) == positions.size - missed_marks(positions, steps, reach).size

  unfold marks.matches(steps)
  if steps.size == 0 { return }
  (earlier, last) = (steps[..steps.size - 1], steps[steps.size - 1])
  matches_are_right(marks, earlier)
  owner = marks.owner(last)
  owner_is_by_territory(marks, last)
  if owner > 0 {
    prove every step in earlier {
      marks.owner(step) <= owner
        and (marks.owner(step) == owner) == belongs_to(step, positions[owner - 1], positions, reach)
    } by {
      owner_is_by_territory(marks, step)
    }

    // No earlier step has a later mark, so this mark is new just when it's later than all of
    // theirs.
    prove is_missed(positions[owner - 1], positions, earlier, reach)
      == (owner > marks.last_owner(earlier))
  }
}
