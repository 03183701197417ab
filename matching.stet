// Decides which counted steps were true ones. All positions are in samples, and in rising order.

pub data Mistakes { missed: List<Size>, invented: List<Size> }

// Returns the index of the mark that a step at this position belongs to. That's the nearest one, or
// the earlier of two that are equally near, as long as it's within reach.
pub fn nearest_mark(marks: [Size], at: Size, reach: Size) -> Size? {
  next = marks.partition_point(mark => mark < at)
  is_behind = next == marks.size or (next > 0 and at - marks[next - 1] <= marks[next] - at)
  index = try Size.of(if is_behind { next - 1 } else { next })
  if distance(marks[index], at) <= reach { index } else { none }
}

fn distance(a: Size, b: Size) -> Int { (a - b).abs() }

// Each mark keeps the nearest of the steps that belong to it, and is missed if none does. Every
// other step is invented. A step never moves on to another mark, so a mistake in one part of a walk
// can't make up for a mistake in another.
pub fn find_mistakes(marks: [Size], steps: [Size], reach: Size) -> Mistakes {
  var kept = List<Size?>.filled(marks.size, none), invented = List<Size>()
  for step in steps {
    index = nearest_mark(marks, step, reach) else {
      invented.push(step)
      continue
    }

    rival = kept[index] else {
      kept[index] = step
      continue
    }

    if distance(marks[index], step) < distance(marks[index], rival) {
      kept[index] = step
      invented.push(rival)
    } else {
      invented.push(step)
    }
  }

  var missed = List<Size>()
  for index, mark in marks {
    if kept[index] is none { missed.push(mark) }
  }

  Mistakes { missed, invented }
}
