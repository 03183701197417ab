// Decides which counted steps were true ones. All positions are in samples, and in rising order.

pub data Mistakes { missed: List<Size>, invented: List<Size> }

// Returns the index of the mark that a step at this position belongs to. That's the nearest one, or
// the earlier of two that are equally near, as long as it's within reach.
pub fn nearest_mark(marks: [Size], at: Size, reach: Size) -> Size? {
  next = marks.partition_point(mark => mark < at)
  is_behind = next == marks.size or (next > 0 and at - marks[next - 1] <= marks[next] - at)
  index = try Size.of(if is_behind { next - 1 } else { next })
  if distance(marks[index], at) <= reach { index } else { none }
}

// Returns the first position whose step would belong to this mark, and the one after the last.
pub fn territory(marks: [Size], index: Size, reach: Size) -> (Int, Int) {
  mark = marks[index]
  var first = mark - reach, last = mark + reach
  if index > 0 { first = max(first, (marks[index - 1] + mark) / 2 + 1) }
  if index + 1 < marks.size { last = min(last, (mark + marks[index + 1]) / 2) }
  (first, last + 1)
}

fn distance(a: Size, b: Size) -> Int { (a - b).abs() }

// Each mark keeps the nearest of the steps that belong to it, and is missed if none does. Every
// other step is invented. A step never moves on to another mark, so a mistake in one part of a walk
// can't make up for a mistake in another.
pub fn find_mistakes(marks: [Size], steps: [Size], reach: Size) -> Mistakes {
  var missed = List<Size>(), invented = List<Size>(), next: Size = 0
  for index, mark in marks {
    (start, end) = territory(marks, index, reach)
    while next < steps.size and steps[next] < start {
      invented.push(steps[next])
      next += 1
    }

    if next == steps.size or steps[next] >= end {
      missed.push(mark)
      continue
    }

    var kept = steps[next]
    next += 1
    while next < steps.size and steps[next] < end {
      step = steps[next]
      is_nearer = distance(mark, step) < distance(mark, kept)
      invented.push(if is_nearer { replace(edit kept, step) } else { step })
      next += 1
    }
  }

  invented.extend(steps[next..])
  Mistakes { missed, invented }
}

// The same, by looking up each step's mark. The plain versions in other modules use this one.
pub fn plain_mistakes(marks: [Size], steps: [Size], reach: Size) -> Mistakes {
  var kept = List<Size?>.filled(marks.size, none), invented = List<Size>()
  for step in steps {
    index = nearest_mark(marks, step, reach) else {
      invented.push(step)
      continue
    }

    rival = kept[index] else {
      kept[index] = step
      continue
    }

    if distance(marks[index], step) < distance(marks[index], rival) {
      kept[index] = step
      invented.push(rival)
    } else {
      invented.push(step)
    }
  }

  var missed = List<Size>()
  for index, mark in marks {
    if kept[index] is none { missed.push(mark) }
  }

  Mistakes { missed, invented }
}
