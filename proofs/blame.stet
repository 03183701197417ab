// Why the two passes over a block's layers count each lane's invented steps under each label.
part of blame

// What a recording's steps are matched to and labeled with.
pub spec data Scene { marks: Marks, labels: Labels }

// How many of these steps are invented ones with this label.
pub spec fn Scene.count(self, label: Int, steps: [Int]) -> Int {
  opaque

  claim 0 <= result <= steps.size

  @marks.losers(steps).count(at => @labels.of(at) == label)
}

spec fn Scene.last_mirror(self, steps: [Int]) -> Int {
  if steps.last() is some(at) { @marks.mirror(at) } else { 0 }
}

spec fn Scene.last_label(self, steps: [Int]) -> Int {
  if steps.last() is some(at) { @labels.of(at) } else { 0 }
}

// The label of the step that's invented if one more comes at this position, or 0 for none.
spec fn Scene.blame(self, steps: [Int], at: Int) -> Int {
  if @marks.owner(at) > @marks.last_owner(steps) { 0 } else { @labels.of(@marks.loser(steps, at)) }
}

proof fn one_more_step(scene: Scene, label: Int, steps: [Int], at: Int) {
  require label > 0
  claim scene.count(label, steps + [at])
    == scene.count(label, steps) + Int(scene.blame(steps, at) == label)
}

proof fn held_steps_add_little(scene: Scene, label: Int, steps: [Int], held: [Int]) {
  require label > 0
  decreases held.size
  claim 0 <= scene.count(label, steps + held) - scene.count(label, steps) <= held.size

  last = held.last() else return
  earlier = held[..held.size - 1]
  held_steps_add_little(scene, label, steps, earlier)
  one_more_step(scene, label, steps + earlier, last)
  prove steps + earlier + [last] == steps + held
}

// Whether a lane's bits say how a peak at this position took its rhythm from one Beat to the next.
internal spec fn Effect.leads(self, before: Beat, after: Beat, at: Int, marks: Marks) -> Bool {
  kept = if @breaks { before.steps } else { before.steps + before.held }
  after.steps + after.held == kept + [at]
    and (if @confirms { after.held.is_empty() } else { after.steps == before.steps })
    and @errs == (marks.owner(at) <= marks.last_owner(kept))
}

// A lane's rhythm before each of a block's layers, and after the last. A claim about every Story
// says that if a lane's counts are right for any rhythm, they stay right.
internal spec data Story { lane: Lane, scene: Scene, start: Int, size: Size, beats: List<Beat> }

internal spec fn Story.beat(self, i: Int) -> Beat { @beats.get(i) else Beat {} }

spec fn Story.all(self, i: Int) -> [Int] { @beat(i).steps + @beat(i).held }

// Whether this layer is the one at index `i`.
internal spec fn Story.has_layer(self, i: Int, layer: Words, start: Int, turn: Turn) -> Bool {
  opaque

  (effect, at) = (turn.lane(@lane), start + layer[@lane].trailing_zeros())
  if layer[@lane] == 0 { return effect == Effect {} and @beat(i + 1) == @beat(i) }
  at < @size and effect.leads(@beat(i), @beat(i + 1), @start + at, @scene.marks)
}

// Whether it has the first `end` layers, as far as there are turns for them.
internal spec fn Story.has_turns(
  self,
  end: Int,
  layers: [Words],
  starts: [u16],
  turns: [Turn],
) -> Bool {
  end <= min(layers.size, starts.size)
    and every i in 0..min(end, turns.size) { @has_layer(i, layers[i], starts[i], turns[i]) }
}

internal spec fn Story.is_small(self) -> Bool {
  every beat in @beats { beat.held.size < 255 and beat.steps.size <= 1 << 56 }
}

spec fn Story.has_clues(self, clues: Clues) -> Bool {
  @start == clues.start and clues.describe(@size, @scene.marks, @scene.labels)
}

internal spec fn Story.is_told_by(
  self,
  clues: Clues,
  layers: [Words],
  starts: [u16],
  turns: [Turn],
) -> Bool {
  @is_small()
    and @has_clues(clues)
    and turns.size == layers.size
    and @has_turns(layers.size, layers, starts, turns)
}

// Whether this is the last of some steps, given the mirror that was carried into the block.
spec fn Suspect.is_last_of(self, steps: [Int], story: Story, carried: Int) -> Bool {
  mirror = story.scene.last_mirror(steps)
  @label == story.scene.last_label(steps)
    and @mirror == (mirror - story.start).clamp(0, block_size)
    and @at < story.size
    and mirror == if @at < 0 { carried } else { story.scene.marks.mirror(story.start + @at) }
}

spec fn Story.has_suspects(
  self,
  i: Int,
  last_peak: Suspect,
  last_step: Suspect,
  blame: Blame,
) -> Bool {
  opaque

  last_peak.is_last_of(@all(i), self, blame.last_peak.mirror[@lane])
    and last_step.is_last_of(@beat(i).steps, self, blame.last_step.mirror[@lane])
}

spec fn Carried.is_last_of(self, k: Lane, steps: [Int], scene: Scene) -> Bool {
  @mirror[k] == scene.last_mirror(steps) and @label[k] == scene.last_label(steps)
}

// Whether the layer at index `i` changes every label's counts as its bits and its blame say.
spec fn Story.adds_up(self, i: Int, turn: Turn, blamed: Int) -> Bool {
  opaque

  effect = turn.lane(@lane)
  every label in 1..most_labels + 1 {
    (sure, all) = (@scene.count(label, @beat(i).steps), @scene.count(label, @all(i)))
    next = (if effect.breaks { sure } else { all }) + Int(blamed == label)
    @scene.count(label, @all(i + 1)) == next
      and @scene.count(label, @beat(i + 1).steps) == if effect.confirms { next } else { sure }
  }
}

spec fn Count.follows(self, k: Lane, label: Int, beat: Beat, scene: Scene) -> Bool {
  @sure[k] == scene.count(label, beat.steps)
    and @sure[k] + @held[k] == scene.count(label, beat.steps + beat.held)
}

spec fn Story.is_carried(self, i: Int, blame: Blame) -> Bool {
  blame.last_peak.is_last_of(@lane, @all(i), @scene)
    and blame.last_step.is_last_of(@lane, @beat(i).steps, @scene)
}

spec fn Story.is_blamed(self, turns: [Turn], blamed: [Row]) -> Bool {
  turns.size == blamed.size and every i, row in blamed { @adds_up(i, turns[i], row[@lane]) }
}

spec fn Story.can_count(self, label: Int, count: Count, turns: [Turn], blamed: [Row]) -> Bool {
  @is_small() and @is_blamed(turns, blamed) and count.follows(@lane, label, @beat(0), @scene)
}

// Whether a count that was right before the block is right after it.
spec fn Story.keeps(
  self,
  label: Int,
  before: Count,
  after: Count,
  turns: [Turn],
  blamed: [Row],
) -> Bool {
  opaque

  not @can_count(label, before, turns, blamed)
    or after.follows(@lane, label, @beat(blamed.size), @scene)
}

// Whether a lane's counts are right before the layer at index `i`, and still far from wrapping.
spec fn Story.is_counted(self, i: Int, label: Int, sure: Int, added: Int, held: Int) -> Bool {
  sure + added == @scene.count(label, @beat(i).steps)
    and sure + added + held == @scene.count(label, @all(i))
    and added >= 0
    and held >= 0
    and added + held <= 255 + i
}

proof fn layer_is_counted(
  story: Story,
  i: Int,
  label: Int,
  sure: Int,
  added: i16,
  held: i16,
  turn: Turn,
  blamed: Int,
) {
  require 0 < label <= most_labels, 0 <= i < block_size
  require story.is_counted(i, label, sure, added, held), story.adds_up(i, turn, blamed)

  spec next = counted(added, held, turn.lane(story.lane), blamed == label)
  claim story.is_counted(i + 1, label, sure, next.0, next.1)
}

// Whether a lane has the counts of a plain detector that has this Beat.
internal spec fn Blame.follows(self, k: Lane, beat: Beat, scene: Scene) -> Bool {
  opaque

  @last_peak.is_last_of(k, beat.steps + beat.held, scene)
    and @last_step.is_last_of(k, beat.steps, scene)
    and every index, count in @counts { count.follows(k, index + 1, beat, scene) }
}

internal spec fn Blame.label_count(self) -> Int { @counts.size }

proof fn layer_is_blamed(
  story: Story,
  i: Int,
  blame: Blame,
  last_peak: Suspect,
  last_step: Suspect,
  clues: Clues,
  layer: Words,
  start: Size,
  turn: Turn,
  peak: Suspect,
) {
  spec (k, at) = (story.lane, start + layer[story.lane].trailing_zeros())

  require story.has_clues(clues), story.has_layer(i, layer, start, turn)
  require story.has_suspects(i, last_peak, last_step, blame)
  require start < block_size,
    peak.at == at,
    peak.mirror == clues.narrow_mirrors[at],
    peak.label == clues.labels[at]

  spec effect = turn.lane(k)
  claim story.adds_up(i, turn, peak.blame(effect, last_peak, last_step))
  claim story.has_suspects(
    i + 1,
    if layer[k] != 0 { peak } else { last_peak },
    if effect.confirms { peak } else { last_step },
    blame,
  )

  blamed = peak.blame(effect, last_peak, last_step)
  unfold story.has_layer(i, layer, start, turn)
  if layer[k] == 0 { return }

  kept = if effect.breaks { story.beat(i).steps } else { story.all(i) }

  // The peak comes after the steps that are kept, and blames what the rule for losers does.
  prove story.all(i + 1) == kept + [story.start + at]
  prove blamed == story.scene.blame(kept, story.start + at)
  prove every label in 1..most_labels + 1 {
    story.scene.count(label, story.all(i + 1))
      == story.scene.count(label, kept) + Int(blamed == label)
  } by {
    one_more_step(story.scene, label, kept, story.start + at)
  }
}

// A count with no held steps stays as it is through layers that put no blame on its label.
proof fn count_waits(story: Story, label: Int, turns: [Turn], blamed: [Row], end: Int) {
  require 0 < label <= most_labels, 0 <= end <= blamed.size, turns.size == blamed.size
  require every i, row in blamed {
    story.adds_up(i, turns[i], row[story.lane]) and row[story.lane] != label
  }

  spec first = story.scene.count(label, story.beat(0).steps)

  require story.scene.count(label, story.all(0)) == first
  decreases end

  claim story.scene.count(label, story.beat(end).steps) == first
  claim story.scene.count(label, story.all(end)) == first

  if end == 0 { return }
  count_waits(story, label, turns, blamed, end - 1)
  unfold story.adds_up(end - 1, turns[end - 1], blamed[end - 1][story.lane])
}
