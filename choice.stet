// Chooses among candidates by their worst group's error.
import ./report { Report }

pub type Positive = Size where it > 0

// A group's missed and invented steps, as a fraction of its true steps.
pub data ErrorRate { errors: Size, true_steps: Positive }

// One candidate's error in each group.
pub type GroupErrors = List<ErrorRate> where it.size > 0

// A candidate's record. Under limits, its groups are judged on only some of its errors, and it's
// only allowed if it meets them all.
pub data Contestant { judged: GroupErrors, all_errors: Size, is_allowed: Bool }

pub fn Contestant.without_limits(take errors: GroupErrors) -> Contestant {
  Contestant { all_errors: errors.sum(group => group.errors), judged: errors, is_allowed: true }
}

// The best candidate, and its errors on the recordings that it was chosen on.
pub data Winner { index: Size, report: Report }

// Returns the index of the allowed contestant whose worst group has the lowest error. Among equals,
// it's the one with the fewest errors in all, and then the earliest.
pub fn best(contestants: [Contestant]) -> Size? {
  claim (result is none) == every contestant in contestants { not contestant.is_allowed }
  claim if result is some(at) { is_best(contestants, at) }

  // Every allowed rival leaves some group at least as badly off as any group is under the choice.
  claim every rival in contestants {
    if rival.is_allowed and result is some(at) {
      any harmed in rival.judged {
        every rate in contestants[at].judged { is_at_most(rate, harmed) }
      }
    }
  }

  var chosen: Size? = none
  for index, contestant in contestants {
    invariant chosen is not none or every each in contestants[..index] { not each.is_allowed }
    invariant if chosen is some(at) {
      at < index and contestants[at].is_allowed and every rival, each in contestants[..index] {
        (ours, theirs) = (worst(contestants[at].judged), worst(each.judged))
        if each.is_allowed {
          is_at_most(ours, theirs)
            and (is_lower(ours, theirs) or contestants[at].wins_tie(each, at <= rival))
        }
      }
    }

    if not contestant.is_allowed { continue }
    if chosen is not some(at) or contestant.beats(contestants[at]) { chosen = index }
  }

  chosen
}

pub fn Contestant.beats(self, other: Contestant) -> Bool {
  if is_lower(worst(@judged), worst(other.judged)) { return true }
  if is_lower(worst(other.judged), worst(@judged)) { return false }
  @all_errors < other.all_errors
}

fn worst(rates: GroupErrors) -> ErrorRate {
  claim rates.has(result)
  claim every rate in rates { is_at_most(rate, result) }

  var highest = rates[0]
  for rate in rates {
    if is_lower(highest, rate) { highest = rate }
  }

  highest
}

// The fractions are compared exactly, so rounding can't make a tie.
fn is_lower(a: ErrorRate, b: ErrorRate) -> Bool {
  i128(a.errors) * b.true_steps < i128(b.errors) * a.true_steps
}

pub spec fn is_at_most(a: ErrorRate, b: ErrorRate) -> Bool {
  a.errors * b.true_steps <= b.errors * a.true_steps
}

pub spec fn is_no_worse(a: [ErrorRate], b: [ErrorRate]) -> Bool {
  any harmed in b {
    every rate in a { is_at_most(rate, harmed) }
  }
}

spec fn Contestant.wins_tie(self, other: Contestant, is_earlier: Bool) -> Bool {
  @all_errors < other.all_errors or @all_errors == other.all_errors and is_earlier
}

pub spec fn Contestant.is_chosen_over(self, other: Contestant, is_earlier: Bool) -> Bool {
  is_no_worse(@judged, other.judged)
    and (@wins_tie(other, is_earlier) or not is_no_worse(other.judged, @judged))
}

pub spec fn is_best(contestants: [Contestant], at: Int) -> Bool {
  0 <= at < contestants.size and contestants[at].is_allowed and every rival, each in contestants {
    if each.is_allowed { contestants[at].is_chosen_over(each, at <= rival) }
  }
}
