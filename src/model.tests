// The spec's rules, checked in the slow and obvious way: every byte has a label, and each step is
// copied a byte at a time. This calls nothing of the planner's or the verifier's.
import random
import ./migration { Migration }
import ./program { Step }

// Each byte's label is the address where it started.
fn is_lost(migration: Migration, memory: [Int]) -> Bool {
  migration.moves.any(move => {
    for label in move.from..move.from + move.size {
      if not memory.has(label) { return true }
    }

    false
  })
}

// A block can move directly if it hasn't wholly arrived, and its target doesn't hold the only copy
// of a byte of another block. In a resumable program, any byte that hasn't arrived is in its way.
fn has_direct_move(migration: Migration, memory: [Int]) -> Bool {
  migration.moves.any(move => {
    target = memory[move.to..move.to + move.size]
    has_arrived = target == List.filled_by(move.size, i => move.from + i)
    is_obstructed = target.any(label => {
      owner = migration.moves.first_where(other => other.from <= label < other.from + other.size)
        else return false
      is_in_the_way = if migration.is_resumable {
        memory[label - owner.from + owner.to] != label
      } else {
        owner != move
      }

      is_in_the_way and memory.count(held => held == label) == 1
    })

    not has_arrived and not is_obstructed
  })
}

// Returns the first rule that the program breaks.
pub fn broken_rule(migration: Migration, steps: [Step]) -> Str? {
  var memory = List.filled_by(migration.region_size + migration.scratch_size, at => Int(at))
  for step in steps {
    if migration.copy_limit is some(limit) and step.size > limit { return "too long" }
    overlaps = step.from < step.to + step.size and step.to < step.from + step.size
    if migration.is_resumable and (overlaps or step.direction != :forward) {
      return "can't be repeated"
    }

    if step.kind == :park and has_direct_move(migration, memory) { return "parked too soon" }
    for count in 0..step.size {
      i = if step.direction == :forward { count } else { step.size - 1 - count }
      (from, to) = (step.from + i, step.to + i)
      if not (0 <= from < memory.size and 0 <= to < memory.size) { return "out of bounds" }
      if migration.moves.any(move => move.from == move.to and move.to <= to < move.to + move.size) {
        return "wrote a block in place"
      }

      memory[to] = memory[from]
    }

    if is_lost(migration, memory) { return "lost a byte" }
  }

  for move in migration.moves {
    for i in 0..move.size {
      if memory[move.to + i] != move.from + i { return "not intact" }
    }
  }

  none
}

// Returns the labels in the memory of a recorder that has counted `count` steps, and has lost power
// at random along the way. Each cut leaves some garbage in its step's destination.
pub fn memory_after_cuts(migration: Migration, steps: [Step], count: Int, seed: Int) -> List<Int> {
  var memory = List.filled_by(migration.region_size + migration.scratch_size, at => Int(at))
  var rng = random.new(seed), counted = 0
  while counted < count {
    step = steps[counted]
    for i in 0..step.size { memory[step.to + i] = memory[step.from + i] }
    if rng.chance(0.5) {
      counted += 1
    } else {
      for i in 0..step.size {
        if rng.chance(0.5) { memory[step.to + i] = -1 }
      }
    }
  }

  if steps.get(count) is some(step) { memory[step.to..step.to + step.size].fill(-1) }
  memory
}

// Returns, for each address where a byte started, where the steps last copied that byte to.
pub fn last_addresses(migration: Migration, steps: [Step]) -> List<Int> {
  var memory = List.filled_by(migration.region_size + migration.scratch_size, at => Int(at))
  var addresses = copy memory
  for step in steps {
    for i in 0..step.size {
      memory[step.to + i] = memory[step.from + i]
      addresses[memory[step.to + i]] = step.to + i
    }
  }

  addresses
}

// Deals each copy's bytes into steps, in the order that it copies them, and starts a new step
// whenever one is full.
pub fn cut_into_parts(copies: [Step], limit: Int) -> List<Step> {
  copies.flat_map(whole => {
    var offsets = List.filled_by(whole.size, i => Int(i))
    if whole.direction == :backward { offsets.reverse() }
    offsets.chunks(limit).map(part => {
      lowest = min(part[0], part[part.size - 1])
      Step { ..whole, from: whole.from + lowest, to: whole.to + lowest, size: part.size }
    })
  })
}

// With no spare byte, the first copy that changes anything destroys the only copy of a byte.
pub fn is_impossible(migration: Migration) -> Bool {
  migration.moves.sum(move => move.size) == migration.region_size + migration.scratch_size
    and migration.moves.any(move => move.from != move.to)
}

// Returns, for each address, how many bytes in a row from there are in no block's target.
pub fn gap_sizes(migration: Migration) -> List<Int> {
  var sizes = List.filled(migration.region_size + 1, 0)
  for at in reverse 0..migration.region_size {
    is_target = migration.moves.any(move => move.to <= at < move.to + move.size)
    if not is_target { sizes[at] = sizes[at + 1] + 1 }
  }

  sizes
}

// Returns, for each address, whether no block has a byte there in either layout.
pub fn free_in_both(migration: Migration) -> List<Bool> {
  List.filled_by(migration.region_size, at => {
    migration.moves.all(
      move => [move.from, move.to].all(start => not (start <= at < start + move.size))
    )
  })
}

// Says whether the blocks could be moved whole, each after all that obstruct it.
pub fn has_an_order(migration: Migration) -> Bool {
  var left = migration.moves
  while left.find_where(move => {
    left.all(other => {
      other == move or other.from >= move.to + move.size or move.to >= other.from + other.size
    })
  }) is some(next) {
    _ = left.remove(next)
  }

  left.is_empty()
}

// Returns the allowance or the widest stretch that's free in both layouts, whichever is larger. If
// no blocks obstruct each other in a cycle, it's at least a quarter of the region's free bytes.
pub fn room(migration: Migration) -> Int {
  taken = migration.moves.flat_map(move => [(move.from, move.size), (move.to, move.size)])
  var widest: Int = migration.scratch_size
  for start in taken.map(block => block.0 + block.1) + [0] {
    later = taken.filter(block => block.0 + block.1 > start)
    widest = max(widest, (later.map(block => block.0).min() else migration.region_size) - start)
  }

  free = migration.region_size - migration.moves.sum(move => move.size)
  if has_an_order(migration) { max(widest, free.ceil_div(4)) } else { widest }
}

// Returns, for each address, whether it holds no needed byte after the steps.
pub fn free_bytes(migration: Migration, steps: [Step]) -> List<Bool> {
  var is_free = List.filled(migration.region_size + migration.scratch_size, true)
  for move in migration.moves { is_free[move.from..move.from + move.size].fill(false) }
  for step in steps {
    is_free[step.from..step.from + step.size].fill(true)
    is_free[step.to..step.to + step.size].fill(false)
  }

  is_free
}

pub fn longest_run(is_free: [Bool]) -> Int {
  var longest = 0, run = 0
  for free in is_free {
    run = if free { run + 1 } else { 0 }
    longest = max(longest, run)
  }

  longest
}
