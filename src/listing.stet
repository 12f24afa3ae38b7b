// Writes a verified program as text: a line for each step, and the rest as comments. It also writes
// the places of a program's blocks partway through it.
import ./locator { Located }
import ./migration { Migration }
import ./program { Step, bytes_copied }
import ./verifier { Verified }

fn count_of_bytes(count: Int) -> Text { "{count} {if count == 1 { "byte" } else { "bytes" }}" }

// A listing and its places begin with the same line, so that a reader can tell that they match.
fn add_first_line(edit out: Text, migration: Migration) {
  region = count_of_bytes(migration.region_size)
  out.add("# region {region}, scratch allowance {count_of_bytes(migration.scratch_size)}")
  if migration.copy_limit is some(limit) { out.add(", copy limit {count_of_bytes(limit)}") }
  out.push('\n')
}

fn add_header(edit out: Text, migration: Migration) {
  add_first_line(edit out, migration)
  for index, move in migration.moves {
    if move.is_in_place() {
      out.add("# {move.name} stays at {move.to}\n")
      continue
    }

    out.add("# {move.name} goes from {move.from} to {move.to}")
    for i, other in migration.obstructions(index) {
      out.add(if i == 0 { ", obstructed by " } else { ", " })
      out.add(migration.moves[other].name)
    }

    out.push('\n')
  }
}

fn add_address(edit out: Text, address: Int, region_size: Int) {
  if address < region_size {
    out.add("region+{address}")
  } else {
    out.add("scratch+{address - region_size}")
  }
}

fn pad_to(edit out: Text, size: Int) {
  while out.size < size { out.push(' ') }
}

// The columns are wide enough for numbers of this many digits.
fn add_step(edit out: Text, migration: Migration, step: Step, digits: Int) {
  from_column = out.size + "unpark ".size
  to_column = from_column + "scratch+ ".size + digits
  size_column = to_column + "scratch+ ".size + digits
  direction_column = size_column + digits + 1

  out.add(step.kind.name)
  pad_to(edit out, from_column)
  add_address(edit out, step.from, migration.region_size)
  pad_to(edit out, to_column)
  add_address(edit out, step.to, migration.region_size)
  pad_to(edit out, size_column)
  out.add_int(step.size)
  pad_to(edit out, direction_column)
  out.add(step.direction.name)
  pad_to(edit out, direction_column + "backward ".size)
  out.add(if step.kind == :park { "# makes room for " } else { "# " })
  out.add(migration.moves[step.block].name)
  out.push('\n')
}

// Returns how much of scratch the steps need, counting from its start.
fn scratch_used(steps: [Step], region_size: Int) -> Int {
  // No step writes beyond that much, and no less would do.
  claim every step in steps { step.to + step.size <= region_size + result }
  claim result >= 0
  claim result == 0 or any step in steps { step.to + step.size == region_size + result }

  var end = region_size
  for step in steps { end = max(end, step.to + step.size) }
  end - region_size
}

fn add_summary(edit out: Text, migration: Migration, steps: [Step]) {
  cost = count_of_bytes(steps.sum(step => step.size))
  noun = if steps.size == 1 { "step" } else { "steps" }
  out.add("# cost: {cost} in {steps.size} {noun}\n")
  out.add("# parked: {count_of_bytes(bytes_copied(steps, :park))}\n")
  out.add("# scratch used: {count_of_bytes(scratch_used(steps, migration.region_size))}\n")
  if migration.is_resumable { out.add("# resumable after a power cut\n") }
  out.add("# verified on labeled memory\n")
}

fn emit_if_long<E>(edit out: Text, emit: fn([u8]) fails E) {
  if out.size >= 1 << 16 {
    emit(out)
    out.clear()
  }
}

// Passes the listing to `emit` a part at a time, since it can be far larger than the program.
pub fn write<E>(verified: Verified, emit: fn([u8]) fails E) {
  migration = verified.migration
  digits = "{migration.region_size}".size
  var out = ""
  add_header(edit out, migration)
  for step in verified.steps {
    add_step(edit out, migration, step, digits)
    emit_if_long(edit out, emit)
  }

  add_summary(edit out, migration, verified.steps)
  emit(out)
}

pub fn write_places<E>(located: Located, emit: fn([u8]) fails E) {
  migration = located.verified.migration
  var out = ""
  add_first_line(edit out, migration)
  out.add("# steps finished: {located.count} of {located.verified.steps.size}\n")
  for index, move in migration.moves {
    for place in located.places[index] {
      out.add("{move.name} {place.offset} {place.size} ")
      add_address(edit out, place.address, migration.region_size)
      out.push('\n')
      emit_if_long(edit out, emit)
    }
  }

  out.add("# verified on labeled memory\n")
  emit(out)
}
