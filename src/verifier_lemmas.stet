// The terms and lemmas that lead from the verifier's checks to the rules.
part of verifier

// A byte whose label says that it's where it started has never been copied.
spec fn unshifted_are_untouched(migration: Migration, memory: Memory, steps: [Step]) -> Bool {
  every at: Int {
    if memory.has(at, 0) {
      rules.is_untouched(steps, at) and rules.is_only_copy(migration, steps, at)
    }
  }
}

// The step reads only used bytes, and frees them. It writes only to those or to free ones.
spec fn moves_used_bytes(step: Step, before: Memory, after: Memory) -> Bool {
  every at: Int {
    if step.reads(at) {
      before.is_used(at) and after.is_used(at) == step.writes(at)
    } else if step.writes(at) {
      not before.is_used(at) and after.is_used(at)
    } else {
      after.is_used(at) == before.is_used(at)
    }
  }
}

// Every label is true of the byte that the steps really leave there.
spec fn is_labeled_truly(memory: Memory, steps: [Step]) -> Bool {
  every at: Int, shift: Int {
    if memory.has(at, shift) { origin(steps, at) == at - shift }
  }
}

// The runs have the labels of all the bytes that the step reads.
spec fn are_read_by(step: Step, memory: Memory, runs: [Run]) -> Bool {
  every at in step.from..step.from + step.size {
    any run in runs { run.covers(at) and memory.has(at, run.shift) }
  }
}

spec fn copies_at_once(step: Step) -> Bool {
  every at: Int {
    step.source_of(step.size, at) == if step.writes(at) { at - step.to + step.from } else { at }
  }
}

// What the proof needs of `is_as_described`.
spec fn is_described(moves: [Move], step: Step, run: Run) -> Bool {
  if step.kind == :park {
    return run.shift == 0 and (step.to - step.from).abs() >= step.size
  }

  move = moves.get(step.block) else return false
  distance = step.to - step.from
  run.shift + distance == move.to - move.from
    and move.to <= run.start + distance
    and run.end + distance <= move.to + move.size
}

proof fn step_is_as_described(
  moves: [Move],
  earlier: [Step],
  step: Step,
  memory: Memory,
  runs: [Run],
) {
  require step.size > 0, copies_at_once(step), is_labeled_truly(memory, earlier)
  require are_read_by(step, memory, runs), every run in runs { is_described(moves, step, run) }
  claim if step.kind == :park {
    (step.to - step.from).abs() >= step.size
  } else {
    rules.delivers(moves, earlier, step)
  }

  claim if step.kind == :park {
    every at in step.from..step.from + step.size { memory.has(at, 0) }
  }

  prove any run in runs { run.covers(step.from) }
}

// No step puts a byte back where it started, so those that are there now weren't part of it.
proof fn step_keeps_untouched(
  migration: Migration,
  earlier: [Step],
  step: Step,
  before: Memory,
  after: Memory,
  runs: [Run],
) {
  require copies_at_once(step), moves_used_bytes(step, before, after)
  require rules.spares_blocks_in_place(step, migration.moves), rules.stays_inside(step, migration)
  require are_read_by(step, before, runs),
    every run in runs { is_described(migration.moves, step, run) }
  require is_labeled_truly(before, earlier), unshifted_are_untouched(migration, before, earlier)
  require every at: Int {
    if after.has(at, 0) {
      before.has(step.source_of(step.size, at), step.source_of(step.size, at) - at)
    }
  }

  claim unshifted_are_untouched(migration, after, earlier + [step])

  prove every at: Int {
    if after.has(at, 0) { not step.writes(at) }
  }

  prove every at: Int {
    if after.has(at, 0) { rules.is_only_copy(migration, earlier + [step], at) }
  } by {
    if after.has(at, 0) { stays_only_copy(migration, earlier, step, at) }
  }
}

proof fn stays_only_copy(migration: Migration, earlier: [Step], step: Step, at: Int) {
  require rules.stays_inside(step, migration), copies_at_once(step)
  require rules.is_only_copy(migration, earlier, at), not step.reads(at), not step.writes(at)
  claim rules.is_only_copy(migration, earlier + [step], at)
}

proof fn park_is_last_resort(migration: Migration, earlier: [Step], step: Step, memory: Memory) {
  require is_labeled_truly(memory, earlier), unshifted_are_untouched(migration, memory, earlier)
  require if step.kind == :park {
    every move in migration.moves { cannot_move(move, migration, memory) }
  }

  claim if step.kind == :park { rules.has_no_direct_move(migration, earlier) }
}

proof fn intact_was_never_lost(move: Move, migration: Migration, steps: [Step]) {
  require migration.moves.has(move), rules.ends_intact(move, steps)
  require every step in steps { rules.stays_inside(step, migration) }
  claim rules.is_never_lost(move, migration, steps)

  end = migration.region_size + migration.scratch_size
  prove every index, step in steps {
    every count in 0..=step.size {
      every start in move.from..move.from + move.size {
        is_held(start, end, steps[..index], step, count)
      }
    }
  } by {
    was_always_held(steps, end, start - move.from + move.to, index, count)
  }
}
