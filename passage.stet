// Cuts up what happened in a recording, and turns each piece into a tally and stretches.
part of report

// Mistakes that are further apart than this are in separate stretches.
const longest_pause_in_stretch = 3s

// The samples of a recording from `start` up to `end`, and the positions of what happened in them.
type Passage {
  start: Size,
  end: Size,
  marks: [Size],
  counted: [Size],
  missed: [Size],
  invented: [Size],
}

fn Passage.whole(recording: Recording, counted: [Size], mistakes: Mistakes) -> Passage {
  Passage {
    start: 0,
    end: recording.samples.size,
    marks: recording.marks,
    counted,
    missed: mistakes.missed,
    invented: mistakes.invented,
  }
}

// Removes and returns the part that's before `end`.
fn Passage.cut_before(edit self, end: Size) -> Passage {
  proved require @is_in_order() and @start <= end <= @end
  claim (old self).is_cut_into(result, self) and result.end == end

  (marks, counted) = (cut_at(@marks, end), cut_at(@counted, end))
  (missed, invented) = (cut_at(@missed, end), cut_at(@invented, end))
  first = Passage {
    start: @start,
    end,
    marks: marks.0,
    counted: counted.0,
    missed: missed.0,
    invented: invented.0,
  }

  self = Passage {
    start: end,
    end: @end,
    marks: marks.1,
    counted: counted.1,
    missed: missed.1,
    invented: invented.1,
  }

  first
}

// Returns the positions that are before `end`, and the others.
fn cut_at(positions: [Size], end: Size) -> ([Size], [Size]) {
  claim result.0 + result.1 == positions
  claim every start: Int {
    every last: Int {
      if are_between(positions, start, last) {
        are_between(result.0, start, end) and are_between(result.1, end, last)
      }
    }
  }

  count = positions.find_where(at => at >= end) else positions.size
  (positions[..count], positions[count..])
}

fn Passage.tally(self) -> Tally {
  Tally {
    samples: @end - @start,
    true_steps: @marks.size,
    missed: @missed.size,
    invented: @invented.size,
  }
}

// Returns the stretches of a passage that has one activity, in order of time.
fn Passage.stretches(self, recording: Recording, activity: Str) -> List<Stretch> {
  claim every query: Query {
    query.figure is not :mistakes(_)
      or query.of_stretches(result) == query.of_bout(self, recording, activity)
  }

  if @missed.is_empty() and @invented.is_empty() { return [] }
  var stretches = stretches_of(:missed, @missed, @marks, recording, activity)
  stretches.append(stretches_of(:invented, @invented, @counted, recording, activity))
  if @missed.size > 0 and @invented.size > 0 { stretches.sort_by(stretch => stretch.first()) }
  stretches
}

// `wrong` is some of `all`, and the rest of `all` are correct steps, which end a stretch.
fn stretches_of(
  kind: MistakeKind,
  wrong: [Size],
  all: [Size],
  recording: Recording,
  activity: Str,
) -> List<Stretch> {
  claim every query: Query {
    is_wanted = query.figure == :mistakes(kind)
      and query.accepts(recording.group, activity, recording.person, recording.name)
    query.of_stretches(result) == if is_wanted { query.among(wrong) } else { 0 }
  }

  longest_pause = samples_in(longest_pause_in_stretch, recording.sample_rate)
  var stretches = List<Stretch>(), later = all
  for done, at in wrong {
    invariant every stretch in stretches {
      stretch.kind == kind
        and stretch.person == recording.person
        and stretch.group == recording.group
        and stretch.recording == recording.name
        and stretch.activity == activity
    }

    invariant every query: Query {
      is_wanted = query.figure == :mistakes(kind)
        and query.accepts(recording.group, activity, recording.person, recording.name)
      query.of_stretches(stretches) == if is_wanted { query.among(wrong[..done]) } else { 0 }
    }

    (passed, after) = cut_at(later, at + 1)
    later = after
    correct_between = passed.size - 1
    if edit stretches.last() is some(stretch)
        and at - stretch.last() <= longest_pause
        and correct_between == 0 {
      stretch.steps.push(at)
      continue
    }

    stretches.push(Stretch {
      kind,
      person: recording.person,
      group: recording.group,
      recording: recording.name,
      activity,
      steps: [at],
    })
  }

  stretches
}
