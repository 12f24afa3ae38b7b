// The spec's rules, said of the bytes that a program leaves in memory. Nothing here runs, or knows
// of the verifier's labels.
import ./migration { Migration, Move, is_source }
import ./program { Step, is_held, origin }

// Before and after each single byte is copied, all of the block's bytes are in the region or
// scratch.
pub spec fn is_never_lost(move: Move, migration: Migration, steps: [Step]) -> Bool {
  end = migration.region_size + migration.scratch_size
  every index, step in steps {
    every count in 0..=step.size {
      every start in move.from..move.from + move.size {
        is_held(start, end, steps[..index], step, count)
      }
    }
  }
}

pub spec fn ends_intact(move: Move, steps: [Step]) -> Bool {
  every at in move.to..move.to + move.size { origin(steps, at) == at - move.to + move.from }
}

pub spec fn spares_blocks_in_place(step: Step, moves: [Move]) -> Bool {
  every move in moves {
    if move.from == move.to {
      every at in move.to..move.to + move.size { not (step.to <= at < step.to + step.size) }
    }
  }
}

pub spec fn stays_inside(step: Step, migration: Migration) -> Bool {
  scratch = migration.region_size
  every start in [step.from, step.to] {
    (0 <= start and start + step.size <= scratch)
      or (scratch <= start and start + step.size <= scratch + migration.scratch_size)
  }
}

// A step takes all of its bytes to their targets, unless it's a park and no byte could go there.
pub spec fn parks_as_last_resort(moves: [Move], steps: [Step]) -> Bool {
  every index, step in steps {
    if step.kind == :park {
      has_no_direct_move(moves, steps[..index])
    } else {
      delivers(moves, steps[..index], step)
    }
  }
}

// Each byte that the step writes is then at its target, in the block that the step names.
pub spec fn delivers(moves: [Move], earlier: [Step], step: Step) -> Bool {
  step.block < moves.size and every at in step.to..step.to + step.size {
    has_arrived(moves[step.block], earlier + [step], at)
  }
}

// Every target byte is either right already, or can't be overwritten without losing a needed byte.
pub spec fn has_no_direct_move(moves: [Move], steps: [Step]) -> Bool {
  every move in moves {
    every at in move.to..move.to + move.size {
      has_arrived(move, steps, at)
        or (is_source(moves, origin(steps, at)) and is_only_copy(steps, at))
    }
  }
}

pub spec fn has_arrived(move: Move, steps: [Step], at: Int) -> Bool {
  move.to <= at < move.to + move.size and origin(steps, at) == at - move.to + move.from
}

pub spec fn is_only_copy(steps: [Step], at: Int) -> Bool {
  every other: Int { other == at or origin(steps, other) != origin(steps, at) }
}
