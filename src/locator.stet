// Finds every block's bytes partway through a resumable program. A label goes with its byte, so the
// labels say where each was last copied to. The places are checked before they're handed out.
import ./memory { Memory, Run }
import ./migration { Migration, Move }
import ./power_cuts { cuts_leave_no_trace, surely_holds }
import ./program { Step, origin }
import ./verifier { Verified, is_in_bounds }

// The block's bytes from `offset` on are at `address`.
pub data Place { offset: Int, size: Int, address: Int }

// Only `locate` makes one of these.
pub type Located {
  pub readonly verified: Verified,
  pub readonly count: Size,
  pub readonly places: List<List<Place>>,  // A list for each move.
}
  claim @places.size == @verified.migration.moves.size
  claim every index, move in @verified.migration.moves {
    give_each_byte_once(@places[index], move) and every place in @places[index] {
      is_in_one_space(place, @verified.migration) and is_safe(place, move, @verified.steps, @count)
    }
  }

// Each place starts in the block where the one before it ends.
spec fn give_each_byte_once(places: [Place], move: Move) -> Bool {
  places.size > 0 and places[0].offset == 0 and every i, place in places {
    place.size > 0
      and place.offset + place.size
        == if i + 1 < places.size { places[i + 1].offset } else { move.size }
  }
}

spec fn is_in_one_space(place: Place, migration: Migration) -> Bool {
  scratch = migration.region_size
  end = place.address + place.size
  (0 <= place.address and end <= scratch)
    or (scratch <= place.address and end <= scratch + migration.scratch_size)
}

// The place holds its bytes of the block, whatever cuts came before or during the unfinished step.
spec fn is_safe(place: Place, move: Move, steps: [Step], count: Int) -> Bool {
  every at in place.address..place.address + place.size {
    surely_holds(steps, count, at, at - place.address + place.offset + move.from)
  }
}

// The runs are in the order that their bytes started in.
fn places_of(move: Move, runs: [Run], region_size: Int) -> List<Place> {
  var places = List<Place>()
  for run in runs[runs.partition_point(run => run.start - run.shift < move.from)..] {
    offset = run.start - run.shift - move.from
    if offset >= move.size { break }
    size = run.end - run.start
    if edit places.last() is some(last)
        and last.address + last.size == run.start
        and run.start != region_size {
      last.size += size
    } else {
      places.push(Place { offset, size, address: run.start })
    }
  }

  places
}

// The place's bytes have the labels of that part of the block.
spec fn is_labeled(place: Place, move: Move, memory: Memory) -> Bool {
  every at in place.address..place.address + place.size {
    memory.has(at, place.address - place.offset - move.from)
  }
}

fn hold_the_block(places: [Place], move: Move, migration: Migration, memory: Memory) -> Bool {
  claim if result {
    give_each_byte_once(places, move) and every place in places {
      is_in_one_space(place, migration) and is_labeled(place, move, memory)
    }
  }

  if places.is_empty() or places[0].offset != 0 { return false }
  for i, place in places {
    next_offset = if i + 1 < places.size { places[i + 1].offset } else { move.size }
    shift = place.address - place.offset - move.from
    is_right = place.offset + place.size == next_offset
      and is_in_bounds(migration, place.address, place.size)
      and memory.holds(Run { start: place.address, end: place.address + place.size, shift })
    if not is_right { return false }
  }

  true
}

pub fn locate(take verified: Verified, count: Size) -> Located {
  proved require verified.migration.is_resumable, count <= verified.steps.size
  claim identical(result.verified, old verified) and result.count == count

  migration = verified.migration
  memory = verified.memory_after(count)
  if verified.steps.get(count) is some(next) and not memory.is_free(next.to, next.to + next.size) {
    panic("a resumable step writes only to free bytes")
  }

  var runs = memory.all_runs()
  runs.sort_by_int(run => run.start - run.shift)
  places = migration.moves.map(move => places_of(move, runs, migration.region_size))
  for index, move in migration.moves {
    if not hold_the_block(places[index], move, migration, memory) {
      panic("the places that were found don't hold a block")
    }
  }

  prove every at: Int, shift: Int {
    if memory.has(at, shift) { surely_holds(verified.steps, count, at, at - shift) }
  } by {
    if memory.has(at, shift) { cuts_leave_no_trace(verified.steps, count, at) }
  }

  Located { verified, count, places }
}
