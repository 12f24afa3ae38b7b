// The spec's rules, said of the bytes that a program leaves in memory. Nothing here runs, or knows
// of the verifier's labels.
import ./migration { Migration, Move, is_source, is_target }
import ./program { Step, is_held, origin }

// Before and after each single byte is copied, all of the block's bytes are in the region or
// scratch.
pub spec fn is_never_lost(move: Move, migration: Migration, steps: [Step]) -> Bool {
  end = migration.region_size + migration.scratch_size
  every index, step in steps {
    every count in 0..=step.size {
      every start in move.from..move.from + move.size {
        is_held(start, end, steps[..index], step, count)
      }
    }
  }
}

pub spec fn ends_intact(move: Move, steps: [Step]) -> Bool {
  every at in move.to..move.to + move.size { origin(steps, at) == at - move.to + move.from }
}

pub spec fn spares_blocks_in_place(step: Step, moves: [Move]) -> Bool {
  every move in moves {
    if move.from == move.to {
      every at in move.to..move.to + move.size { not (step.to <= at < step.to + step.size) }
    }
  }
}

pub spec fn stays_inside(step: Step, migration: Migration) -> Bool {
  scratch = migration.region_size
  every start in [step.from, step.to] {
    (0 <= start and start + step.size <= scratch)
      or (scratch <= start and start + step.size <= scratch + migration.scratch_size)
  }
}

pub spec fn keeps_copy_limit(step: Step, migration: Migration) -> Bool {
  if migration.copy_limit is some(limit) { step.size <= limit }
}

// The step goes forward, and its destination doesn't overlap its source.
pub spec fn can_be_repeated(step: Step) -> Bool {
  step.direction == :forward and every at in step.to..step.to + step.size { not step.reads(at) }
}

// A step takes all of its bytes to their targets, unless it's a park and no block could move.
pub spec fn parks_as_last_resort(migration: Migration, steps: [Step]) -> Bool {
  every index, step in steps {
    if step.kind == :park {
      has_no_direct_move(migration, steps[..index])
    } else {
      delivers(migration.moves, steps[..index], step)
    }
  }
}

// Each byte that the step writes is then at its target, in the block that the step names.
pub spec fn delivers(moves: [Move], earlier: [Step], step: Step) -> Bool {
  step.block < moves.size and every at in step.to..step.to + step.size {
    has_arrived(moves[step.block], earlier + [step], at)
  }
}

// A direct move is a whole block's. Every block that hasn't wholly arrived is obstructed.
pub spec fn has_no_direct_move(migration: Migration, steps: [Step]) -> Bool {
  every move in migration.moves {
    ends_intact(move, steps) or is_obstructed(move, migration, steps)
  }
}

// The block's target holds the only copy of a byte of another block. In a resumable program, one
// of its own that hasn't arrived is in its way too.
pub spec fn is_obstructed(move: Move, migration: Migration, steps: [Step]) -> Bool {
  any at in move.to..move.to + move.size {
    is_only_copy(migration, steps, at)
      and (not (move.from <= origin(steps, at) < move.from + move.size)
        or (migration.is_resumable and not has_arrived(move, steps, at)))
  }
}

pub spec fn has_arrived(move: Move, steps: [Step], at: Int) -> Bool {
  move.to <= at < move.to + move.size and origin(steps, at) == at - move.to + move.from
}

// After the steps, `at` holds a byte of some block, and no other address does.
pub spec fn is_only_copy(migration: Migration, steps: [Step], at: Int) -> Bool {
  is_source(migration.moves, origin(steps, at))
    and every other in 0..migration.region_size + migration.scratch_size {
      other == at or origin(steps, other) != origin(steps, at)
    }
}

// A park takes only bytes that are where they started, and that no earlier step has copied.
pub spec fn parks_no_byte_twice(steps: [Step]) -> Bool {
  every index, step in steps {
    if step.kind == :park {
      every at in step.from..step.from + step.size { is_untouched(steps[..index], at) }
    }
  }
}

pub spec fn is_untouched(steps: [Step], at: Int) -> Bool {
  origin(steps, at) == at and every step in steps { not step.reads(at) }
}

// There's no spare byte, in the new layout or in scratch, and yet a block has to move.
pub spec fn is_stuck(migration: Migration) -> Bool {
  migration.scratch_size == 0
    and (every at in 0..migration.region_size { is_target(migration.moves, at) })
    and any move in migration.moves { move.from != move.to }
}

// Then no program of copies can do the job, whatever other rules it ignores.
pub proof fn nothing_works_when_stuck(migration: Migration, steps: [Step]) {
  require is_stuck(migration), every step in steps { stays_inside(step, migration) }
  claim any move in migration.moves { not ends_intact(move, steps) }

  if every move in migration.moves { ends_intact(move, steps) } {
    // The targets fill the region, so every address has to end up with a different byte.
    prove are_all_different(steps, migration.region_size)
    changed_nothing(steps, migration.region_size)
  }
}

spec fn are_all_different(steps: [Step], end: Int) -> Bool {
  every high in 0..end {
    every low in 0..high { origin(steps, low) != origin(steps, high) }
  }
}

// Copying a byte to another address leaves two that are the same, and no later copy undoes that.
proof fn changed_nothing(steps: [Step], end: Int) {
  require are_all_different(steps, end)
  require every step in steps {
    0 <= min(step.from, step.to) and max(step.from, step.to) + step.size <= end
  }

  claim every at in 0..end { origin(steps, at) == at }

  if steps.last() is some(last) {
    earlier = steps[..steps.size - 1]
    step_changed_nothing(earlier, last, end, last.size)
    changed_nothing(earlier, end)
  }
}

proof fn step_changed_nothing(earlier: [Step], step: Step, end: Int, count: Int) {
  require 0 <= min(step.from, step.to),
    max(step.from, step.to) + step.size <= end,
    count <= step.size
  require every high in 0..end {
    every low in 0..high {
      origin(earlier, step.source_of(count, low)) != origin(earlier, step.source_of(count, high))
    }
  }

  claim every at in 0..end { step.source_of(count, at) == at }

  if count > 0 {
    offset = if step.direction == :forward { count - 1 } else { step.size - count }
    prove step.source_of(count, step.to + offset) == step.source_of(count, step.from + offset)
  }
}
