// Tells the verifier whether every block has either arrived or has a byte in its way.
//
// That can only stop being true of a block when a step takes bytes from its target. So only those
// blocks are looked at again, and a park doesn't cost more when there are more blocks.
import ./memory { Memory, Run }
import ./migration { Migration, Move, targets_lie_in_order }
import ./program { Step }

pub type Obstacles {
  unchecked: Set<Int>,  // The indexes of the moves that have to be looked at again.
  // For each move, where its last search for an obstacle stopped. Obstacles only ever leave, so the
  // next search goes on down from there.
  search_ends: List<Int>,
}

// Without a copy that overlaps itself, a block has to wait for its own bytes to leave its target.
fn can_obstruct_itself(move: Move, migration: Migration) -> Bool {
  migration.is_resumable and not move.is_in_place()
}

// The block has wholly arrived, or a byte that's in its way hasn't left its target yet.
pub spec fn cannot_move(move: Move, migration: Migration, memory: Memory) -> Bool {
  (every at in move.to..move.to + move.size { memory.has(at, move.to - move.from) })
    or any at in move.to..move.to + move.size {
      memory.has(at, 0)
        and (can_obstruct_itself(move, migration) or not (move.from <= at < move.from + move.size))
    }
}

pub spec fn Obstacles.are_those_of(self, migration: Migration, memory: Memory) -> Bool {
  every index, move in migration.moves {
    @unchecked.has(index) or cannot_move(move, migration, memory)
  }
}

pub fn Obstacles.new(moves: [Move]) -> Obstacles {
  claim every index in 0..moves.size { result.unchecked.has(index) }

  var unchecked = Set<Int>()
  for index in 0..moves.size { unchecked.add(index) }
  Obstacles { unchecked, search_ends: moves.map(move => move.to + move.size) }
}

// The step leaves every label where it was, apart from those that it reads.
pub spec fn keeps_other_labels(step: Step, before: Memory, after: Memory) -> Bool {
  every at: Int, shift: Int {
    if before.has(at, shift) and not step.reads(at) { after.has(at, shift) }
  }
}

// Returns the range of the moves whose targets the step reads from.
fn targets_read_by(step: Step, moves: [Move]) -> (Int, Int) {
  proved require targets_lie_in_order(moves)
  claim every index, move in moves {
    result.0 <= index < result.1
      or move.to + move.size <= step.from
      or step.from + step.size <= move.to
  }

  first = moves.partition_point(move => move.to + move.size <= step.from)
  read_end = step.from + step.size
  end = moves.partition_point(move => move.to < read_end)
  (first, end)
}

// Notes the targets that a step has taken bytes from.
pub fn Obstacles.record(
  edit self,
  migration: Migration,
  step: Step,
  before: ProofOnly<Memory>,
  after: ProofOnly<Memory>,
) {
  proved require keeps_other_labels(step, before, after)
  proved require @are_those_of(migration, before)
  claim @are_those_of(migration, after)

  (first, end) = targets_read_by(step, migration.moves)
  for index in first..end {
    invariant every i: Int {
      if (old @unchecked).has(i) or first <= i < index { @unchecked.has(i) }
    }

    @unchecked.add(index)
  }
}

// Returns the end of the last stretch of `start..end` whose bytes have never been copied.
fn last_untouched(memory: Memory, start: Int, end: Int) -> Int? {
  claim if result is some(found) { start < found <= end and memory.has(found - 1, 0) }

  var below = end
  while start < below and memory.last_run_before(below) is some(run) and start < run.end {
    if run.shift == 0 { return min(below, run.end) }
    below = run.start
  }

  none
}

// Says whether a byte that's in the block's way is still on its target.
fn Obstacles.has_one_for(
  edit self,
  index: Int,
  move: Move,
  migration: Migration,
  memory: Memory,
) -> Bool {
  claim if result { cannot_move(move, migration, memory) }
  claim identical(@unchecked, old @unchecked)

  // If a block isn't in its own way, this leaves out the part of its target that it started on.
  (start, end) = if can_obstruct_itself(move, migration) {
    (move.to, move.to + move.size)
  } else if move.from < move.to {
    (max(move.to, move.from + move.size), move.to + move.size)
  } else {
    (move.to, min(move.to + move.size, move.from))
  }

  found = last_untouched(memory, start, min(end, @search_ends[index])) else return false
  @search_ends[index] = found
  true
}

fn has_arrived(move: Move, memory: Memory) -> Bool {
  claim if result {
    every at in move.to..move.to + move.size { memory.has(at, move.to - move.from) }
  }

  memory.holds(Run { start: move.to, end: move.to + move.size, shift: move.to - move.from })
}

// Says whether no block could move whole.
pub fn Obstacles.allow_parking(edit self, migration: Migration, memory: Memory) -> Bool {
  proved require @are_those_of(migration, memory)
  claim if result {
    every move in migration.moves { cannot_move(move, migration, memory) }
  }

  claim @are_those_of(migration, memory)

  while not @unchecked.is_empty() {
    index = @unchecked.key_at(@unchecked.size - 1)
    move = migration.moves[index]
    if not @has_one_for(index, move, migration, memory) and not has_arrived(move, memory) {
      return false
    }

    @unchecked.swap_remove(index)
  }

  true
}
