// A copy program is a list of steps. Addresses below the region's size are in the region, and
// scratch follows it.

pub type Kind =
  | move    // From a block's old place straight to its target.
  | park    // Out of the way, into a free gap or scratch.
  | unpark  // From where the bytes were parked to their target.

// A forward copy goes from its lowest byte to its highest.
pub type Direction = forward | backward

pub data Step {
  kind: Kind,
  direction: Direction,
  from: Int,
  to: Int,
  size: Int,
  block: Size,  // The index of the move that the bytes belong to, or that a park makes room for.
}

// Returns how many bytes the steps of one kind copy.
pub fn bytes_copied(steps: [Step], kind: Kind) -> Int {
  steps.sum(step => if step.kind == kind { step.size } else { 0 })
}

// What a program means: each step copies one byte at a time, in its direction.

pub spec fn Step.reads(self, at: Int) -> Bool { @from <= at < @from + @size }

pub spec fn Step.writes(self, at: Int) -> Bool { @to <= at < @to + @size }

// Once the step has copied `count` bytes, `at` holds the byte that was here before the step.
pub spec fn Step.source_of(self, count: Int, at: Int) -> Int {
  if count <= 0 { return at }
  offset = if @direction == :forward { count - 1 } else { @size - count }
  @source_of(count - 1, if at == @to + offset { @from + offset } else { at })
}

// In a safe direction, copying a byte at a time is the same as copying them all at once.
pub proof fn copies_as_one(step: Step, count: Int, at: Int) {
  spec ahead = if step.direction == :forward { step.to - step.from } else { step.from - step.to }

  require not (0 < ahead < step.size), count <= step.size

  spec first = if step.direction == :forward { step.to } else { step.to + step.size - count }
  claim step.source_of(count, at)
    == if first <= at < first + count { at - step.to + step.from } else { at }

  if count > 0 {
    offset = if step.direction == :forward { count - 1 } else { step.size - count }
    copies_as_one(step, count - 1, if at == step.to + offset { step.from + offset } else { at })
  }
}

// After the steps, `at` holds the byte that started here.
pub spec fn origin(steps: [Step], at: Int) -> Int {
  last = steps.last() else return at
  origin(steps[..steps.size - 1], last.source_of(last.size, at))
}

// Once the earlier steps have run, and `step` has copied `count` bytes, the byte that started at
// `start` is somewhere in `0..end`.
pub spec fn is_held(start: Int, end: Int, earlier: [Step], step: Step, count: Int) -> Bool {
  any at in 0..end { origin(earlier, step.source_of(count, at)) == start }
}

// A copy can't bring a byte back. So one that's there at the end was there at every moment before.
pub proof fn was_always_held(steps: [Step], end: Int, at: Int, index: Int, count: Int) {
  require every step in steps { 0 <= step.from and step.from + step.size <= end }
  require 0 <= at < end, 0 <= index < steps.size, 0 <= count <= steps[index].size
  claim is_held(origin(steps, at), end, steps[..index], steps[index], count)

  earlier = steps[..steps.size - 1]
  last = steps[steps.size - 1]
  if index == earlier.size {
    was_held_during(last, end, at, earlier, count, last.size)
  } else {
    source_is_inside(last, end, at, last.size)
    was_always_held(earlier, end, last.source_of(last.size, at), index, count)
  }
}

proof fn was_held_during(step: Step, end: Int, at: Int, earlier: [Step], count: Int, later: Int) {
  require 0 <= step.from, step.from + step.size <= end
  require 0 <= at < end, 0 <= count <= later <= step.size
  claim is_held(origin(earlier, step.source_of(later, at)), end, earlier, step, count)

  if count < later {
    offset = if step.direction == :forward { later - 1 } else { step.size - later }
    source = if at == step.to + offset { step.from + offset } else { at }
    was_held_during(step, end, source, earlier, count, later - 1)
  }
}

proof fn source_is_inside(step: Step, end: Int, at: Int, count: Int) {
  require 0 <= step.from, step.from + step.size <= end, 0 <= at < end, count <= step.size
  claim 0 <= step.source_of(count, at) < end
}
