// A copy program is a list of steps. Addresses below the region's size are in the region, and
// scratch follows it.

pub type Kind =
  | move    // From a block's old place straight to its target.
  | park    // Out of the way, into a free gap or scratch.
  | unpark  // From where the bytes were parked to their target.

// A forward copy goes from its lowest byte to its highest.
pub type Direction = forward | backward

pub data Step {
  kind: Kind,
  direction: Direction,
  from: Int,
  to: Int,
  size: Int,
  block: Size,  // The index of the move that the bytes belong to, or that a park makes room for.
}

// Returns how many bytes the steps of one kind copy.
pub fn bytes_copied(steps: [Step], kind: Kind) -> Int {
  steps.sum(step => if step.kind == kind { step.size } else { 0 })
}
