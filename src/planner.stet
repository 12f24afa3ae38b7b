// Chooses among drafts of a migration's plan, and keeps the one that's chosen to any copy limit.
//
// The first draft's holes are as wide as they can be. But a hole splits wherever its bytes come
// from different blocks. If it took all of the room, there's none left to widen its parts, and each
// may have a long way to go. So if that draft passes the figure for steps, others are made with
// narrower holes, which leave some room, and the shortest is kept.
import ./drafts { Draft, Tactic, draft }
import ./limits
import ./migration { Migration }
import ./parking { Parking }
import ./program { Step }
import ./rules

// The README's figures for steps apply with up to this many blocks, and at least this much room.
const most_blocks_for_a_figure = 20
const least_room_for_a_figure = 256

// They allow this many steps for each block that moves, and for each roomful of bytes.
const plain_factor = 10
const resumable_factor = 20

// Blocks have to move, but the region is full and there's no scratch, so any copy would lose a
// byte.
pub type Impossible {}

// Returns the README's figure for the most steps with no copy limit, if there is one. Blocks with
// no cycle can have more room than this, but no hole of theirs is widened, so they need no figure.
fn most_steps(migration: Migration, capacity: Int) -> Int? {
  if migration.moves.size > most_blocks_for_a_figure or capacity < least_room_for_a_figure {
    return none
  }

  moving = migration.moves.filter(move => not move.is_in_place())
  factor = if migration.is_resumable { resumable_factor } else { plain_factor }
  factor * moving.size + factor * moving.sum(move => move.size) / capacity
}

// Returns the largest number that every offset and size is a multiple of.
fn alignment(migration: Migration) -> Int {
  var unit = migration.region_size.gcd(migration.scratch_size)
  for move in migration.moves { unit = unit.gcd(move.from).gcd(move.to).gcd(move.size) }
  unit
}

// Returns tactics whose holes take from a half to a sixth of the room that cycles can use. Each has
// layouts that are bad for it, but they're different layouts.
fn sparing_tactics(migration: Migration, parking: Parking) -> List<Tactic> {
  var tactics = List<Tactic>()
  for share in 2..=6 {
    widest_hole = (parking.capacity_for_cycles() / share).round_up(alignment(migration))
    for takes_oldest in [true, false] { tactics.push(Tactic { widest_hole, takes_oldest }) }
  }

  tactics
}

fn first_draft(migration: Migration, parking: Parking) -> Draft {
  draft(migration, parking, Tactic { widest_hole: migration.region_size })
}

fn chosen_draft(migration: Migration, parking: Parking) -> Draft {
  var chosen = first_draft(migration, parking)
  if most_steps(migration, parking.capacity) is some(most) and chosen.copies.size > most {
    for tactic in sparing_tactics(migration, parking) {
      other = draft(migration, parking, tactic)
      if other.copies.size < chosen.copies.size { chosen = other }
    }
  }

  chosen
}

// It uses no clock, no random numbers and no other port, so its answer is always the same.
pub fn plan(migration: Migration) -> List<Step> uses nothing {
  claim fails == rules.is_stuck(migration)

  parking = Parking(migration)
  if not parking.exists() and migration.moves.any(move => not move.is_in_place()) {
    fail Impossible {}
  }

  // The choice is made without the limit, so that a limit changes only the copies that pass it.
  chosen = chosen_draft(migration, parking)
  limit = migration.copy_limit else return chosen.copies
  limits.steps_within(limit, chosen, migration, parking)
}
