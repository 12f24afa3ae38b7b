// Makes one plan, or *draft*, by following holes. Its copies may be of any length.
//
// Filling a hole frees the place that its bytes came from, which may open more holes. So a draft
// only ever follows holes, and never searches for a move.
//
// Whenever a piece can go whole, it does. So when none can, every block that's left has another in
// its way, and bytes may be parked. A narrow hole would take a step for every few bytes, so it's
// widened by parking the bytes beside it, and only filled as it is if there's little room for them.
//
// When the holes run out, every byte that's left lies on another one's target, so they form cycles
// and take up just their own targets. All of the parking space is then free, and parking a stretch
// opens a new hole.
//
// A piece that has to slide waits for any piece that can go whole, and then goes all the way.
import ./backlog { Backlog, Piece }
import ./migration { Migration }
import ./parking { Parking }
import ./program { Step }
import ./slides { Lead }
import ./spans { Span }

// The ways in which one draft for a migration can differ from another.
pub data Tactic {
  widest_hole: Int,           // No hole is widened past this size.
  takes_oldest: Bool = true,  // Whether the oldest hole has turns, in which it may use up room.
}

pub data Draft { tactic: Tactic, copies: List<Step> }

type Drafter { parking: Parking, backlog: Backlog, widest_hole: Int, copies: List<Step> = [] }

// Notes that these addresses have become free.
fn Drafter.vacate(edit self, freed: Span) {
  @parking.vacate(freed)
  @backlog.add_holes(freed)
}

// Takes `part` of a piece to its target, which fills the hole.
fn Drafter.fill(edit self, piece: Piece, hole: Span, part: Span) {
  @parking.occupy(hole)
  from = part.start - piece.distance
  @copies.push(piece.step(if piece.is_parked { :unpark } else { :move }, from, part))
  @backlog.note_arrival(piece, hole, part)
  @vacate(Piece { ..piece, target: part }.tail())
}

// Parks the bytes at `from`, which are in this piece's way, in `spot`.
fn Drafter.park(edit self, migration: Migration, piece: Piece, from: Int, spot: Span) {
  size = spot.size()
  @parking.occupy(spot)
  @copies.push(piece.step(:park, from, spot))
  for block in migration.sources_in(from, from + size) {
    move = migration.moves[block]
    distance = move.to - move.from
    part = Span {
      start: max(from, move.from) + distance,
      end: min(from + size, move.from + move.size) + distance,
    }

    @backlog.note_park(Piece {
      target: part,
      distance: distance + from - spot.start,
      block,
      is_parked: true,
    })
  }

  @vacate(Span { start: from, end: from + size })
}

// Parks bytes beside a hole, if that clears the whole obstacle or at least doubles the hole.
// Returns whether it did. The hole may be empty.
fn Drafter.widen(edit self, migration: Migration, piece: Piece, hole: Span) -> Bool {
  obstacle = @backlog.obstacle_beside(piece, hole)
  spot = @parking.choices_for_cycle().best_spot(min(obstacle.size(), @widest_hole - hole.size()))
  if spot.size() == 0 or spot.size() < min(obstacle.size(), hole.size()) { return false }
  from = if obstacle.start == hole.end { hole.end } else { hole.start - spot.size() }
  @park(migration, piece, from, spot)
  true
}

// Takes a piece that's in its own way, and whose front is free, to its target.
fn Drafter.slide(edit self, piece: Piece, size_to_park: fn(Backlog, Lead) -> Int) {
  @parking.occupy(piece.front())  // The bytes are going there, so they can't be parked there.
  choices = @parking.choices_for_slide()
  slides.add_copies(edit @copies, piece, choices, lead => size_to_park(@backlog, lead))
  @backlog.note_arrival(piece, piece.front(), piece.target)
  @vacate(piece.tail())
}

// Fills every hole that there is, and those that this opens.
fn Drafter.fill_holes(edit self, migration: Migration, size_to_park: fn(Backlog, Lead) -> Int) {
  while @backlog.next_hole() is some(hole) {
    piece = @backlog.piece_from(hole.start) else panic("every hole is in a piece")
    if hole.size() < piece.clearance() {
      if not @widen(migration, piece, hole) { @fill(piece, hole, hole) }
    } else if migration.is_resumable and hole.size() < piece.target.size() {
      @slide(piece, size_to_park)
    } else {
      @fill(piece, hole, piece.target)
    }
  }
}

// Opens a hole at the leading edge of a piece, when there's none left to follow.
fn Drafter.break_cycle(edit self, migration: Migration, piece: Piece) {
  edge = if piece.distance > 0 { piece.target.end } else { piece.target.start }
  if not @widen(migration, piece, Span { start: edge, end: edge }) {
    panic("a piece needs some room, and there is some")
  }
}

// Returns the draft in which each slide parks as much of each lead as `size_to_park` says.
pub fn draft_with(
  migration: Migration,
  parking: Parking,
  tactic: Tactic,
  size_to_park: fn(Backlog, Lead) -> Int,
) -> Draft {
  backlog = Backlog(migration, tactic.takes_oldest)
  var drafter = Drafter { parking, backlog, widest_hole: tactic.widest_hole }
  var uncut_pieces = drafter.backlog.all_pieces()
  drafter.fill_holes(migration, size_to_park)

  // A wide hole carries more bytes in each step, so the blocks that need the most room go first.
  uncut_pieces.sort_by_int(piece => -piece.clearance())
  for uncut in uncut_pieces {
    while drafter.backlog.piece_from(uncut.target.start) is some(piece)
        and piece.target.start < uncut.target.end {
      drafter.break_cycle(migration, piece)
      drafter.fill_holes(migration, size_to_park)
    }
  }

  Draft { tactic, copies: drafter.copies }
}

// Returns the draft in which slides park all that they can.
pub fn draft(migration: Migration, parking: Parking, tactic: Tactic) -> Draft {
  draft_with(migration, parking, tactic, (_, lead) => lead.size)
}
