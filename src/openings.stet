// Counts the target bytes that are free. Each is waiting for a byte that could move there directly.
import ./memory { Memory }
import ./migration { Migration, Move, is_source, is_target }
import ./program { Step }

// Targets that lie end to end, and how many target bytes come before them. A nearly full region has
// few of these, so they're quicker to search than the moves are.
data Stretch { start: Int, end: Int, bytes_before: Int }

pub type Openings {
  stretches: List<Stretch>,
  count: Int,
  pub readonly migration: ProofOnly<Migration>,
}
  claim are_the_targets(@stretches, @migration.moves)

spec fn count_targets(moves: [Move], end: Int) -> Int {
  range_list(0, end).count(at => is_target(moves, at))
}

spec fn count_free_targets(moves: [Move], memory: Memory, end: Int) -> Int {
  range_list(0, end).count(at => is_target(moves, at) and not memory.is_used(at))
}

pub spec fn Openings.are_those_of(self, migration: Migration, memory: Memory) -> Bool {
  identical(@migration, migration)
    and @count == count_free_targets(migration.moves, memory, migration.region_size)
}

spec fn are_in_order(stretches: [Stretch]) -> Bool {
  (every stretch in stretches { 0 <= stretch.start < stretch.end })
    and every j in 0..stretches.size {
      every i in 0..j { stretches[i].end <= stretches[j].start }
    }
}

spec fn is_covered(stretches: [Stretch], at: Int) -> Bool {
  any stretch in stretches { stretch.start <= at < stretch.end }
}

spec fn are_the_targets(stretches: [Stretch], moves: [Move]) -> Bool {
  are_in_order(stretches)
    and (every at: Int { is_covered(stretches, at) == is_target(moves, at) })
    and every stretch in stretches { stretch.bytes_before == count_targets(moves, stretch.start) }
}

// The step reads only used bytes, and frees them. It writes only to those or to free ones.
pub spec fn moves_used_bytes(step: Step, before: Memory, after: Memory) -> Bool {
  every at: Int {
    if step.reads(at) {
      before.is_used(at) and after.is_used(at) == step.writes(at)
    } else if step.writes(at) {
      not before.is_used(at) and after.is_used(at)
    } else {
      after.is_used(at) == before.is_used(at)
    }
  }
}

fn stretches_of(migration: Migration) -> List<Stretch> {
  claim are_the_targets(result, migration.moves)

  moves = migration.moves
  var stretches = List<Stretch>(), total = 0
  for done, move in moves {
    spec reached = if done == 0 { 0 } else { moves[done - 1].to + moves[done - 1].size }

    invariant are_in_order(stretches)
    invariant every stretch in stretches {
      stretch.end <= reached and stretch.bytes_before == count_targets(moves, stretch.start)
    }

    invariant every at: Int { is_covered(stretches, at) == is_target(moves[..done], at) }
    invariant total == count_targets(moves, reached)

    end = move.to + move.size
    proof no_targets(moves, reached, move.to)
    if edit stretches.last() is some(last) and last.end == move.to {
      last.end = end
    } else {
      stretches.push(Stretch { start: move.to, end, bytes_before: total })
    }

    total += move.size
  }

  stretches
}

pub fn Openings.new(migration: Migration, memory: ProofOnly<Memory>) -> Openings {
  proved require every at: Int { memory.is_used(at) == is_source(migration.moves, at) }
  claim result.are_those_of(migration, memory)

  moves = migration.moves
  var openings = Openings {
    stretches: stretches_of(migration),
    count: 0,
    migration: proof_only(migration),
  }

  openings.count = openings.targets_in(0, migration.region_size)
  for done, move in moves {
    invariant openings.count == count_targets_outside(moves, moves[..done], migration.region_size)

    proof count_after_source(moves, moves[..done], move, migration.region_size)
    openings.count -= openings.targets_in(move.from, move.size)
  }

  openings
}

fn Openings.targets_below(self, end: Int) -> Int {
  proved require end >= 0
  claim result == count_targets(@migration.moves, end)

  below = @stretches.partition_point(stretch => stretch.start < end)
  last = @stretches[..below].last() else return 0

  proof all_targets(@migration.moves, last.start, min(end, last.end))
  proof no_targets(@migration.moves, min(end, last.end), end)
  last.bytes_before + min(end, last.end) - last.start
}

fn Openings.targets_in(self, start: Int, size: Int) -> Int {
  proved require start >= 0, size >= 0
  spec moves = @migration.moves
  spec end = @migration.region_size
  claim result
    == count_targets(moves, min(start + size, end)) - count_targets(moves, min(start, end))

  proof no_targets(moves, min(start + size, end), start + size)
  @targets_below(start + size) - @targets_below(start)
}

pub fn Openings.record(edit self, step: Step, before: ProofOnly<Memory>, after: ProofOnly<Memory>) {
  proved require step.from >= 0, step.to >= 0, step.size >= 0, moves_used_bytes(step, before, after)
  proved require @are_those_of(@migration, before)
  claim @are_those_of(old @migration, after)

  proof count_after_step(@migration.moves, step, before, after, @migration.region_size)
  @count += @targets_in(step.from, step.size) - @targets_in(step.to, step.size)
}

pub fn Openings.is_empty(self, memory: ProofOnly<Memory>) -> Bool {
  proved require @are_those_of(@migration, memory)
  claim result == every at in 0..@migration.region_size {
    if is_target(@migration.moves, at) { memory.is_used(at) }
  }

  @count == 0
}

// Lemmas on counting.

proof fn all_targets(moves: [Move], start: Int, end: Int) {
  require 0 <= start <= end, every at in start..end { is_target(moves, at) }
  claim count_targets(moves, end) == count_targets(moves, start) + end - start
}

proof fn no_targets(moves: [Move], start: Int, end: Int) {
  require 0 <= start <= end, every at in start..end { not is_target(moves, at) }
  claim count_targets(moves, end) == count_targets(moves, start)
}

spec fn count_targets_outside(moves: [Move], sources: [Move], end: Int) -> Int {
  range_list(0, end).count(at => is_target(moves, at) and not is_source(sources, at))
}

proof fn count_after_source(moves: [Move], sources: [Move], move: Move, end: Int) {
  require end >= 0, every at in move.from..move.from + move.size { not is_source(sources, at) }
  claim count_targets_outside(moves, sources + [move], end)
    == count_targets_outside(moves, sources, end)
      - count_targets(moves, min(end, move.from + move.size))
      + count_targets(moves, min(end, move.from))

  if end > 0 { count_after_source(moves, sources, move, end - 1) }
}

proof fn count_after_step(moves: [Move], step: Step, before: Memory, after: Memory, end: Int) {
  require 0 <= end <= 1 << 56,
    step.from >= 0,
    step.to >= 0,
    step.size >= 0,
    moves_used_bytes(step, before, after)
  claim count_free_targets(moves, after, end)
    == count_free_targets(moves, before, end)
      + count_targets(moves, min(end, step.from + step.size))
      - count_targets(moves, min(end, step.from))
      - count_targets(moves, min(end, step.to + step.size))
      + count_targets(moves, min(end, step.to))

  if end > 0 { count_after_step(moves, step, before, after, end - 1) }
}
