// A copy program is a list of steps. Addresses below the region's size are in the region, and
// scratch follows it.

pub type Kind =
  | move    // From a block's old place straight to its target.
  | park    // Out of the way, into a free gap or scratch.
  | unpark  // From where the bytes were parked to their target.

// A forward copy goes from its lowest byte to its highest.
pub type Direction = forward | backward

pub data Step {
  kind: Kind,
  direction: Direction,
  from: Int,
  to: Int,
  size: Int,
  block: Size,  // The index of the move that the bytes belong to, or that a park makes room for.
}

// Returns how many bytes the steps of one kind copy.
pub fn bytes_copied(steps: [Step], kind: Kind) -> Int {
  steps.sum(step => if step.kind == kind { step.size } else { 0 })
}

// What a program means: each step copies one byte at a time, in its direction.

// Once the step has copied `count` bytes, `at` holds the byte that was here before the step.
pub spec fn Step.source_of(self, count: Int, at: Int) -> Int {
  if count <= 0 { return at }
  offset = if @direction == :forward { count - 1 } else { @size - count }
  @source_of(count - 1, if at == @to + offset { @from + offset } else { at })
}

// After the steps, `at` holds the byte that started here.
pub spec fn origin(steps: [Step], at: Int) -> Int {
  last = steps.last() else return at
  origin(steps[..steps.size - 1], last.source_of(last.size, at))
}

// A byte that's in memory after the last step was in memory after each earlier one. So a program
// that leaves every block intact has never overwritten the only copy of one of their bytes.
pub proof fn was_never_lost(steps: [Step], done: Int, at: Int) {
  require 0 <= done <= steps.size

  spec earlier = origin(steps[done..], at)
  claim origin(steps[..done], earlier) == origin(steps, at)

  if done < steps.size {
    last = steps[steps.size - 1]
    was_never_lost(steps[..steps.size - 1], done, last.source_of(last.size, at))
  }
}
