// Orders the copies of a migration.
//
// Filling a hole frees the place that its bytes came from, which may open more holes. So the
// planner only ever follows holes, and never searches for a move.
//
// Whenever a piece can go whole, it does. So when none can, every block that's left has another in
// its way, and bytes may be parked. A narrow hole would take a step for every few bytes, so it's
// widened by parking the bytes beside it, and only filled as it is if there's little room for them.
//
// When the holes run out, every byte that's left lies on another one's target, so they form cycles
// and take up just their own targets. All of the parking space is then free, and parking a stretch
// opens a new hole.
//
// In a resumable program, a piece that overlaps its target is in its own way. It waits for any
// piece that can go whole, and then slides all the way, a part at a time.
//
// A hole splits wherever its bytes come from different blocks. If it took all of the room, there's
// none left to widen its parts, and each may have a long way to go. So a plan that passes the
// figure for steps is made again with narrower holes, which leave some room, and the shortest is
// kept.
//
// If there's a copy limit, the copies are cut into parts at the end. Only a slide looks at the
// limit before that, since not all of its parks can be cut.
import ./backlog { Backlog, Piece }
import ./migration { CopyLimit, Migration, Move }
import ./parking { Choices, Parking }
import ./program { Step }
import ./rules
import ./spans { Span }

// The ways in which one plan for a migration can differ from another.
data Tactic {
  widest_hole: Int,           // No hole is widened past this size.
  takes_oldest: Bool = true,  // Whether the oldest hole has turns, in which it may use up room.
}

type Planner {
  parking: Parking,
  backlog: Backlog,
  widest_hole: Int,
  copy_limit: CopyLimit?,
  steps: List<Step> = [],
}

// Blocks have to move, but the region is full and there's no scratch, so any copy would lose a
// byte.
pub type Impossible {}

// Notes that these addresses have become free.
fn Planner.vacate(edit self, freed: Span) {
  @parking.vacate(freed)
  @backlog.add_holes(freed)
}

// Takes `part` of a piece to its target, which fills the hole.
fn Planner.fill(edit self, piece: Piece, hole: Span, part: Span) {
  @parking.occupy(hole)
  from = part.start - piece.distance
  @steps.push(piece.step(if piece.is_parked { :unpark } else { :move }, from, part))
  @backlog.note_arrival(piece, hole, part)
  @vacate(Piece { ..piece, target: part }.tail())
}

// Parks the bytes at `from`, which are in this piece's way, in `spot`.
fn Planner.park(edit self, migration: Migration, piece: Piece, from: Int, spot: Span) {
  size = spot.size()
  @parking.occupy(spot)
  @steps.push(piece.step(:park, from, spot))
  for block in migration.sources_in(from, from + size) {
    move = migration.moves[block]
    distance = move.to - move.from
    part = Span {
      start: max(from, move.from) + distance,
      end: min(from + size, move.from + move.size) + distance,
    }

    @backlog.note_park(Piece {
      target: part,
      distance: distance + from - spot.start,
      block,
      is_parked: true,
    })
  }

  @vacate(Span { start: from, end: from + size })
}

// Parks bytes beside a hole, if that clears the whole obstacle or at least doubles the hole.
// Returns whether it did. The hole may be empty.
fn Planner.widen(edit self, migration: Migration, piece: Piece, hole: Span) -> Bool {
  obstacle = @backlog.obstacle_beside(piece, hole)
  spot = @parking.choices_for_cycle().best_spot(min(obstacle.size(), @widest_hole - hole.size()))
  if spot.size() == 0 or spot.size() < min(obstacle.size(), hole.size()) { return false }
  from = if obstacle.start == hole.end { hole.end } else { hole.start - spot.size() }
  @park(migration, piece, from, spot)
  true
}

// Says whether these bytes are all that's in some block's way.
fn Planner.would_free_a_block(self, moves: [Move], leaving: Span) -> Bool {
  for move in moves[moves.partition_point(move => move.to + move.size <= leaving.start)..] {
    if move.to >= leaving.end { break }
    if @backlog.is_clear(move.to, leaving.start)
        and @backlog.is_clear(leaving.end, move.to + move.size) {
      return true
    }
  }

  false
}

// Says whether a slide can park the `size` bytes at `from` in several parts. That still has to save
// steps. And every block has to stay obstructed until the last part, which a slide's end doesn't
// always allow.
fn Planner.can_park_in_parts(
  self,
  moves: [Move],
  piece: Piece,
  from: Int,
  size: Int,
  limit: CopyLimit,
) -> Bool {
  part_count = size.ceil_div(limit)
  if 2 * part_count >= size.ceil_div(piece.clearance()) { return false }

  // In a slide downward, these parts follow on from the bytes that have already gone.
  start = if piece.distance > 0 { from } else { piece.front().end }
  not @would_free_a_block(moves, Span { start, end: from + (part_count - 1) * limit })
}

// Returns where to park the leading bytes of what's left of a sliding piece, if that saves steps.
// A direct step carries as many bytes as the piece's distance. Parking takes two steps, so it has
// to carry more than twice that. It carries a multiple of that, or all that's left, so every park
// saves a step. A park that can't go in parts is shortened to fit the copy limit.
fn Planner.spot_for_lead(
  self,
  moves: [Move],
  choices: Choices,
  piece: Piece,
  rest: Piece,
) -> Span? {
  stride = piece.clearance()
  var spot = choices.best_spot(rest.target.size())
  if spot.size() < rest.target.size() { spot.end -= spot.size() % stride }
  from = rest.lead(spot.size()).start - piece.distance
  if @copy_limit is some(limit)
      and spot.size() > limit
      and not @can_park_in_parts(moves, piece, from, spot.size(), limit) {
    spot.end = spot.start + limit - limit % stride
  }

  if spot.size() > 2 * stride { spot } else { none }
}

// Moves a piece that's in its own way, and whose front is free, a part at a time. Nothing else
// moves meanwhile, so the steps that it takes make no difference to the rest of the plan.
fn Planner.slide(edit self, moves: [Move], piece: Piece) {
  @parking.occupy(piece.front())  // The bytes are going there, so they can't be parked there.
  choices = @parking.choices_for_slide()
  var rest = piece
  while rest.target.size() > 0 {
    spot = @spot_for_lead(moves, choices, piece, rest)
    part = rest.lead(spot?.size() else rest.clearance())
    from = part.start - piece.distance
    if spot is some(via) {
      @steps.push(piece.step(:park, from, via))
      @steps.push(piece.step(:unpark, via.start, part))
    } else {
      @steps.push(piece.step(:move, from, part))
    }

    if piece.distance > 0 { rest.target.end = part.start } else { rest.target.start = part.end }
  }

  @backlog.note_arrival(piece, piece.front(), piece.target)
  @vacate(piece.tail())
}

// Fills every hole that there is, and those that this opens.
fn Planner.fill_holes(edit self, migration: Migration) {
  while @backlog.next_hole() is some(hole) {
    piece = @backlog.piece_from(hole.start) else panic("every hole is in a piece")
    if hole.size() < piece.clearance() {
      if not @widen(migration, piece, hole) { @fill(piece, hole, hole) }
    } else if migration.is_resumable and hole.size() < piece.target.size() {
      @slide(migration.moves, piece)
    } else {
      @fill(piece, hole, piece.target)
    }
  }
}

// A copy's parts go in its own direction, so its bytes are copied in the same order as before.
fn in_parts(copies: [Step], limit: CopyLimit) -> List<Step> {
  var parts = List<Step>()
  for whole in copies {
    var done = 0
    while done < whole.size {
      size = min(limit, whole.size - done)
      offset = if whole.direction == :forward { done } else { whole.size - done - size }
      parts.push(Step { ..whole, from: whole.from + offset, to: whole.to + offset, size })
      done += size
    }
  }

  parts
}

// Returns the copies of one plan, before they're cut into parts.
fn copies_for(
  migration: Migration,
  parking: Parking,
  tactic: Tactic,
  copy_limit: CopyLimit? = none,
) -> List<Step> {
  backlog = Backlog(migration, tactic.takes_oldest)
  var planner = Planner { parking, backlog, widest_hole: tactic.widest_hole, copy_limit }
  var widest_first = planner.backlog.all_pieces()
  planner.fill_holes(migration)

  // A wide hole carries more bytes in each step, so the blocks that need the most room go first.
  widest_first.sort_by_int(piece => -piece.clearance())
  for block in widest_first {
    target = block.target
    while planner.backlog.piece_from(target.start) is some(piece)
        and piece.target.start < target.end {
      edge = if piece.distance > 0 { piece.target.end } else { piece.target.start }
      if not planner.widen(migration, piece, Span { start: edge, end: edge }) {
        panic("a piece needs some room, and there is some")
      }

      planner.fill_holes(migration)
    }
  }

  planner.steps
}

// Returns the README's figure for the most steps with no copy limit, if there is one. Blocks with
// no cycle can have more room than this, but no hole of theirs is widened, so they need no figure.
fn most_steps(migration: Migration, capacity: Int) -> Int? {
  if migration.moves.size > 20 or capacity < 256 { return none }
  moving = migration.moves.filter(move => not move.is_in_place())
  factor = if migration.is_resumable { 20 } else { 10 }
  factor * moving.size + factor * moving.sum(move => move.size) / capacity
}

// Returns the largest number that every offset and size is a multiple of.
fn alignment(migration: Migration) -> Int {
  var unit = migration.region_size.gcd(migration.scratch_size)
  for move in migration.moves { unit = unit.gcd(move.from).gcd(move.to).gcd(move.size) }
  unit
}

// Returns tactics whose holes take from a half to a sixth of the room that cycles can use. Each has
// layouts that are bad for it, but they're different layouts.
fn sparing_tactics(migration: Migration, parking: Parking) -> List<Tactic> {
  var tactics = List<Tactic>()
  for share in 2..=6 {
    widest_hole = (parking.capacity_for_cycles() / share).round_up(alignment(migration))
    for takes_oldest in [true, false] { tactics.push(Tactic { widest_hole, takes_oldest }) }
  }

  tactics
}

// It uses no clock, no random numbers and no other port, so its answer is always the same.
pub fn plan(migration: Migration) -> List<Step> uses nothing {
  claim fails == rules.is_stuck(migration)

  parking = Parking(migration)
  if not parking.exists() and migration.moves.any(move => not move.is_in_place()) {
    fail Impossible {}
  }

  var tactic = Tactic { widest_hole: migration.region_size }
  var copies = copies_for(migration, parking, tactic)
  if most_steps(migration, parking.capacity) is some(most) and copies.size > most {
    for other in sparing_tactics(migration, parking) {
      other_copies = copies_for(migration, parking, other)
      if other_copies.size < copies.size { (tactic, copies) = (other, other_copies) }
    }
  }

  // That choice is made without the limit, so that a limit changes only the copies that pass it.
  limit = migration.copy_limit else return copies
  if migration.is_resumable and copies.any(step => step.kind == :park and step.size > limit) {
    copies = copies_for(migration, parking, tactic, limit)
  }

  in_parts(copies, limit)
}
