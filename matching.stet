// Decides which counted steps were true ones. All positions are in samples, and in rising order.
import ./positions { are_rising }

pub data Mistakes { missed: List<Size>, invented: List<Size> }

// Whether `a` is nearer than `b`, or is as near and no later.
spec fn is_preferred(a: Int, b: Int, to: Int) -> Bool {
  (a - to).abs() < (b - to).abs() or (a - to).abs() == (b - to).abs() and a <= b
}

// A step belongs to the nearest mark, if that's within reach.
pub spec fn belongs_to(step: Int, mark: Int, marks: [Int], reach: Int) -> Bool {
  opaque

  (mark - step).abs() <= reach and every other in marks { is_preferred(mark, other, step) }
}

pub spec fn is_missed(mark: Int, marks: [Int], steps: [Int], reach: Int) -> Bool {
  every step in steps { not belongs_to(step, mark, marks, reach) }
}

// A step is invented if it has no mark, or its mark has a better step.
pub spec fn is_invented(step: Int, marks: [Int], steps: [Int], reach: Int) -> Bool {
  opaque

  every mark in marks {
    if belongs_to(step, mark, marks, reach) {
      any rival in steps {
        belongs_to(rival, mark, marks, reach) and not is_preferred(step, rival, mark)
      }
    }
  }
}

pub spec fn missed_marks(marks: [Int], steps: [Int], reach: Int) -> [Int] {
  marks.filter(mark => is_missed(mark, marks, steps, reach))
}

pub spec fn invented_steps(marks: [Int], steps: [Int], reach: Int) -> [Int] {
  steps.filter(step => is_invented(step, marks, steps, reach))
}

// Returns the index of the mark that a step at this position belongs to. That's the nearest one, or
// the earlier of two that are equally near, as long as it's within reach.
pub fn nearest_mark(marks: [Size], at: Size, reach: Size) -> Size? {
  next = marks.partition_point(mark => mark < at)
  is_behind = next == marks.size or (next > 0 and at - marks[next - 1] <= marks[next] - at)
  index = try Size.of(if is_behind { next - 1 } else { next })
  if distance(marks[index], at) <= reach { index } else { none }
}

// Returns the first position whose step would belong to this mark, and the one after the last.
pub fn territory(marks: [Size], index: Size, reach: Size) -> (Int, Int) {
  require index < marks.size
  claim result == (territory_start(marks, index, reach), territory_end(marks, index, reach))

  mark = marks[index]
  var first = mark - reach, last = mark + reach
  if index > 0 { first = max(first, (marks[index - 1] + mark) / 2 + 1) }
  if index + 1 < marks.size { last = min(last, (mark + marks[index + 1]) / 2) }
  (first, last + 1)
}

pub spec fn territory_start(marks: [Int], index: Int, reach: Int) -> Int {
  if index <= 0 or index >= marks.size { return (marks.get(index) else 0) - reach }
  max(marks[index] - reach, (marks[index - 1] + marks[index]) / 2 + 1)
}

pub spec fn territory_end(marks: [Int], index: Int, reach: Int) -> Int {
  if index < 0 or index + 1 >= marks.size { return (marks.get(index) else 0) + reach + 1 }
  min(marks[index] + reach, (marks[index] + marks[index + 1]) / 2) + 1
}

// Territories are what the rule gives each mark, and they follow one another without overlapping.
pub proof fn territory_is_right(marks: [Size], index: Int, reach: Size) {
  require are_rising(marks), 0 <= index < marks.size

  spec (start, end) = (territory_start(marks, index, reach), territory_end(marks, index, reach))
  claim start <= marks[index] < end
  claim every at: Size {
    belongs_to(at, marks[index], marks, reach) == (start <= at < end)
  }

  claim every other in 0..index { territory_end(marks, other, reach) <= start }
  claim every other in index + 1..marks.size { end <= territory_start(marks, other, reach) }
}

fn distance(a: Size, b: Size) -> Int { (a - b).abs() }

// Each mark keeps the nearest of the steps that belong to it, and is missed if none does. Every
// other step is invented. A step never moves on to another mark, so a mistake in one part of a walk
// can't make up for a mistake in another.
internal fn find_mistakes(marks: [Size], steps: [Size], reach: Size) -> Mistakes {
  proved require are_rising(marks) and are_rising(steps)
  claim never panics
  claim terminates
  claim result.missed == missed_marks(marks, steps, reach)
  claim result.invented == invented_steps(marks, steps, reach)

  // Marks and steps are paired one to one, so the mistakes explain the whole error in the count.
  claim steps.size == marks.size - result.missed.size + result.invented.size

  var missed = List<Size>(), invented = List<Size>(), next: Size = 0
  for index, mark in marks {
    invariant next <= steps.size and next == index - missed.size + invented.size
    invariant missed == marks[..index].filter(each => is_missed(each, marks, steps, reach))
    invariant invented == steps[..next].filter(each => is_invented(each, marks, steps, reach))
    invariant every i in 0..steps.size {
      (i < next) == (index > 0 and steps[i] < territory_end(marks, index - 1, reach))
    }

    (start, end) = territory(marks, index, reach)
    proof territory_is_right(marks, index, reach)
    spec first_left = next
    while next < steps.size and steps[next] < start {
      invariant first_left <= next <= steps.size and next == index - missed.size + invented.size
      invariant invented == steps[..next].filter(each => is_invented(each, marks, steps, reach))
      invariant every i in 0..next { steps[i] < start }

      proof stray_is_invented(marks, steps, reach, index, steps[next])
      invented.push(steps[next])
      next += 1
    }

    if next == steps.size or steps[next] >= end {
      prove is_missed(mark, marks, steps, reach)
      missed.push(mark)
      continue
    }

    var kept = steps[next]
    prove not is_missed(mark, marks, steps, reach)
    next += 1
    while next < steps.size and steps[next] < end {
      invariant 0 < next <= steps.size and next == index + 1 - missed.size + invented.size
      invariant start <= kept <= steps[next - 1] < end and steps.has(kept)
      invariant every i in 0..next { steps[i] < start or is_preferred(kept, steps[i], mark) }
      invariant kept == steps[next - 1] or not is_invented(kept, marks, steps, reach)
      invariant steps[..next].filter(each => is_invented(each, marks, steps, reach))
        == if is_invented(kept, marks, steps, reach) { invented + [kept] } else { invented }

      step = steps[next]
      proof {
        only_the_best_is_kept(marks, steps, reach, index, kept)
        only_the_best_is_kept(marks, steps, reach, index, step)
      }

      is_nearer = distance(mark, step) < distance(mark, kept)
      prove is_invented(kept, marks, steps, reach) == is_nearer
      prove is_nearer or is_invented(step, marks, steps, reach)
      invented.push(if is_nearer { replace(edit kept, step) } else { step })
      next += 1
    }

    proof only_the_best_is_kept(marks, steps, reach, index, kept)
    prove not is_invented(kept, marks, steps, reach)
  }

  prove every i in next..steps.size { is_invented(steps[i], marks, steps, reach) } by {
    stray_is_invented(marks, steps, reach, marks.size, steps[i])
  }

  prove every i in next..steps.size + 1 {
    steps[..i].filter(each => is_invented(each, marks, steps, reach)) == invented + steps[next..i]
  }

  invented.extend(steps[next..])
  Mistakes { missed, invented }
}

// A step that's between the territory of the mark at this index and the one before.
proof fn stray_is_invented(marks: [Size], steps: [Size], reach: Size, index: Int, step: Size) {
  require are_rising(marks), 0 <= index <= marks.size
  require index == 0 or territory_end(marks, index - 1, reach) <= step
  require index == marks.size or step < territory_start(marks, index, reach)
  claim is_invented(step, marks, steps, reach)
}

pub proof fn only_the_best_is_kept(
  marks: [Size],
  steps: [Size],
  reach: Size,
  index: Int,
  step: Size,
) {
  require are_rising(marks), 0 <= index < marks.size

  spec (start, end) = (territory_start(marks, index, reach), territory_end(marks, index, reach))

  require start <= step < end

  claim is_invented(step, marks, steps, reach) == any rival in steps {
    start <= rival < end and not is_preferred(step, rival, marks[index])
  }
}

// The same, by looking up each step's mark. The plain versions in other modules use this one.
pub fn plain_mistakes(marks: [Size], steps: [Size], reach: Size) -> Mistakes {
  var kept = List<Size?>.filled(marks.size, none), invented = List<Size>()
  for step in steps {
    index = nearest_mark(marks, step, reach) else {
      invented.push(step)
      continue
    }

    rival = kept[index] else {
      kept[index] = step
      continue
    }

    if distance(marks[index], step) < distance(marks[index], rival) {
      kept[index] = step
      invented.push(rival)
    } else {
      invented.push(step)
    }
  }

  var missed = List<Size>()
  for index, mark in marks {
    if kept[index] is none { missed.push(mark) }
  }

  Mistakes { missed, invented }
}
