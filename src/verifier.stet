// Runs a copy program on labeled memory, and accepts it only if it keeps every rule. This shares
// nothing with the planner, so a mistake there can't hide itself here.
part verifier_lemmas

import ./memory { Memory, Run }
import ./migration { Migration, Move, is_source }
import ./obstacles { Obstacles, cannot_move, keeps_other_labels }
import ./power_cuts { intact_survives_cuts, survives_cuts }
import ./program { Step, copies_as_one, is_held, origin, was_always_held }
import ./rules

pub table Flaw           | message: Str {
  out_of_bounds          | "a step is empty, or leaves the region or the scratch allowance"
  too_long               | "a step copies more bytes than the limit"
  wrong_direction        | "a step overwrites its own source before it has read it"
  cannot_be_repeated     | "a step of a resumable program goes backward, or overlaps its source"
  writes_block_in_place  | "a step writes to a block that's already in place"
  reads_free_byte        | "a step copies a byte that isn't needed"
  overwrites_needed_byte | "a step overwrites the only copy of a byte that's needed"
  parks_too_soon         | "a step parks bytes while a block has nothing in its way"
  misdescribed           | "a step doesn't do what its kind and its block say"
  not_intact             | "a block doesn't end intact at its target"
}

// Only `verify` makes one of these.
pub type Verified { pub readonly migration: Migration, pub readonly steps: List<Step> }
  claim every move in @migration.moves { rules.is_never_lost(move, @migration, @steps) }
  claim every move in @migration.moves { rules.ends_intact(move, @steps) }
  claim every step in @steps { rules.spares_blocks_in_place(step, @migration.moves) }
  claim every step in @steps { rules.stays_inside(step, @migration) }
  claim every step in @steps { rules.keeps_copy_limit(step, @migration) }
  claim rules.parks_as_last_resort(@migration, @steps)
  claim rules.parks_no_byte_twice(@steps)
  claim if @migration.is_resumable {
    every step in @steps { rules.can_be_repeated(step) }
  }
  claim if @migration.is_resumable {
    every move in @migration.moves { survives_cuts(move, @steps) }
  }

pub fn is_in_bounds(migration: Migration, start: Int, size: Int) -> Bool {
  region_end = migration.region_size
  end = if start < region_end { region_end } else { region_end + migration.scratch_size }
  start >= 0 and 0 < size <= end - start
}

fn has_safe_direction(step: Step) -> Bool {
  match step.direction {
    :forward => step.to <= step.from or step.to >= step.from + step.size
    :backward => step.to >= step.from or step.to + step.size <= step.from
  }
}

fn is_repeatable(step: Step) -> Bool {
  step.direction == :forward and (step.to - step.from).abs() >= step.size
}

// Says whether a step that copies this run does what its kind and its block say.
fn is_as_described(moves: [Move], step: Step, run: Run) -> Bool {
  claim if result { is_described(moves, step, run) }

  move = moves.get(step.block) else return false
  copied = run.moved_by(step.to - step.from)
  arrives = copied.shift == move.to - move.from
    and move.to <= copied.start
    and copied.end <= move.to + move.size
  match step.kind {
    :move => run.shift == 0 and arrives
    :park => run.shift == 0 and (step.to - step.from).abs() >= step.size
    :unpark => run.shift != 0 and arrives
  }
}

fn starting_memory(moves: [Move]) -> Memory {
  claim every at: Int, shift: Int {
    if result.has(at, shift) { shift == 0 }
  }

  claim every move in moves {
    every at in move.from..move.from + move.size { result.has(at, 0) }
  }

  claim every at: Int { result.is_used(at) == is_source(moves, at) }

  var memory = Memory()
  for move in moves {
    run = Run { start: move.from, end: move.from + move.size, shift: 0 }
    if not memory.place(run) { panic("a layout's blocks don't overlap") }
  }

  memory
}

// Frees `start..end`, all of which has to be labeled, and puts its labels in `runs`.
fn lift_all(edit memory: Memory, start: Int, end: Int, edit runs: List<Run>) {
  claim every at: Int, shift: Int {
    if memory.has(at, shift) { (old memory).has(at, shift) }
  }

  claim every at: Int, shift: Int {
    if (old memory).has(at, shift) and not (start <= at < end) { memory.has(at, shift) }
  }

  claim every run in runs { start <= run.start and run.end <= end }
  claim every run in runs {
    every at in run.start..run.end { (old memory).has(at, run.shift) }
  }

  claim if succeeds {
    every at in start..end {
      any run in runs { run.covers(at) }
    }
  }

  claim if succeeds {
    every at in start..end { (old memory).is_used(at) }
  }

  claim if succeeds {
    every at: Int {
      memory.is_used(at) == ((old memory).is_used(at) and not (start <= at < end))
    }
  }

  runs.clear()
  var next = start
  while next < end {
    run = memory.lift(next, end) else fail Flaw.reads_free_byte
    runs.push(run)
    next = run.end
  }
}

// A byte's label goes with it, and its old copy counts as free. So each label is on one byte only.
fn apply(edit memory: Memory, step: Step, edit runs: List<Run>) {
  require step.size > 0
  claim if succeeds {
    every at: Int, shift: Int {
      if memory.has(at, shift) {
        (old memory).has(step.source_of(step.size, at), shift - at + step.source_of(step.size, at))
      }
    }
  }

  claim if succeeds { moves_used_bytes(step, old memory, memory) }
  claim if succeeds { keeps_other_labels(step, old memory, memory) }

  claim if succeeds { are_read_by(step, old memory, runs) and copies_at_once(step) }

  if not has_safe_direction(step) { fail Flaw.wrong_direction }
  lift_all(edit memory, step.from, step.from + step.size, edit runs)
  distance = step.to - step.from
  for placed, run in runs {
    invariant every at: Int, shift: Int {
      if memory.has(at, shift) {
        if runs[..placed].any(done => done.covers(at - distance)) {
          (old memory).has(at - distance, shift - distance)
        } else {
          (old memory).has(at, shift)
        }
      }
    }

    invariant every at: Int {
      memory.is_used(at)
        == (((old memory).is_used(at) and not step.reads(at))
          or runs[..placed].any(done => done.covers(at - distance)))
    }

    invariant every at: Int {
      if runs[..placed].any(done => done.covers(at - distance)) {
        step.reads(at) or not (old memory).is_used(at)
      }
    }

    if not memory.place(run.moved_by(distance)) { fail Flaw.overwrites_needed_byte }
  }

  prove every at: Int {
    step.source_of(step.size, at)
      == if step.to <= at < step.to + step.size { at - distance } else { at }
  } by {
    copies_as_one(step, step.size, at)
  }
}

fn check_targets(edit memory: Memory, moves: [Move]) {
  claim if succeeds {
    every move in moves {
      every at in move.to..move.to + move.size { (old memory).has(at, move.to - move.from) }
    }
  }

  var runs = List<Run>()
  for move in moves {
    lift_all(edit memory, move.to, move.to + move.size, edit runs) catch _ { fail Flaw.not_intact }
    if runs.any(run => run.shift != move.to - move.from) { fail Flaw.not_intact }
  }
}

pub fn verify(take migration: Migration, take steps: List<Step>) -> Verified {
  claim if succeeds {
    identical(result.migration, old migration) and result.steps == old steps
  }

  moves = migration.moves
  in_place = starting_memory(moves.filter(move => move.is_in_place()))
  var memory = starting_memory(moves)
  var obstacles = Obstacles(moves)
  var runs = List<Run>()
  for done, step in steps {
    invariant is_labeled_truly(memory, steps[..done])

    // A block that isn't due another look still can't move.
    invariant obstacles.are_those_of(migration, memory)

    // A byte that's in a block's way is the only copy, and hasn't been parked before.
    invariant unshifted_are_untouched(migration, memory, steps[..done])
    invariant rules.parks_as_last_resort(migration, steps[..done])
    invariant rules.parks_no_byte_twice(steps[..done])

    spec before = memory
    if not is_in_bounds(migration, step.from, step.size) { fail Flaw.out_of_bounds }
    if not is_in_bounds(migration, step.to, step.size) { fail Flaw.out_of_bounds }
    if migration.copy_limit is some(limit) and step.size > limit { fail Flaw.too_long }
    if migration.is_resumable and not is_repeatable(step) { fail Flaw.cannot_be_repeated }
    if not in_place.is_free(step.to, step.to + step.size) { fail Flaw.writes_block_in_place }
    if step.kind == :park and not obstacles.allow_parking(migration, memory) {
      fail Flaw.parks_too_soon
    }

    apply(edit memory, step, edit runs)
    if not runs.all(run => is_as_described(moves, step, run)) { fail Flaw.misdescribed }
    obstacles.record(migration, step, proof_only(before), proof_only(memory))
    proof step_is_as_described(moves, steps[..done], step, before, runs)
    proof step_keeps_untouched(migration, steps[..done], step, before, memory, runs)
    proof park_is_last_resort(migration, steps[..done], step, before)
    prove steps[..done + 1] == steps[..done] + [step]
  }

  check_targets(edit memory, moves)
  prove every move in moves { rules.is_never_lost(move, migration, steps) } by {
    intact_was_never_lost(move, migration, steps)
  }

  prove every move in moves {
    if migration.is_resumable { survives_cuts(move, steps) }
  } by {
    if migration.is_resumable { intact_survives_cuts(move, steps) }
  }

  Verified { migration, steps }
}

// Returns the labeled memory that the first `count` steps leave.
pub fn Verified.memory_after(self, count: Size) -> Memory {
  require count <= @steps.size
  claim every at: Int, shift: Int {
    if result.has(at, shift) { origin(@steps[..count], at) == at - shift }
  }

  var memory = starting_memory(@migration.moves)
  var runs = List<Run>()
  for done in 0..count {
    apply(edit memory, @steps[done], edit runs) catch _ { panic("these steps have run before") }
  }

  memory
}
