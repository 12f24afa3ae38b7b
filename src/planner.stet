// Orders the copies of a migration.
//
// A *piece* is a stretch of one block that hasn't reached its target, and a *hole* is a stretch of
// a piece's target that's free. Filling a hole frees the place that its bytes came from, which may
// open more holes. So the planner only ever follows holes, and never searches for a move. Pieces
// and holes are both named by target addresses.
//
// When the holes run out, every byte that's left lies on another one's target, so they form cycles
// and take up just their own targets. The new layout's gaps are then free, and so is scratch.
// Parking one stretch there opens a hole, and that hole goes round its cycles until it reaches the
// targets of the parked bytes. So the parking space is always empty again when it's next needed.
import sorted
import ./migration { Migration }
import ./parking { Parking }
import ./program { Direction, Kind, Step }
import ./rules
import ./spans { Span, SpanSet, gaps, source_of, target_of }

// The byte that belongs at `at` is now at `at - distance`.
data Piece { target: Span, distance: Int, block: Size, is_parked: Bool = false }

// Returns how much of the target has to be free for the piece to go in one copy. If the piece
// overlaps its target, only the part that it doesn't lie on can be free, and it slides over the
// rest.
fn Piece.clearance(self) -> Int { min(@target.size(), @distance.abs()) }

type Planner {
  parking: Parking,
  pieces: sorted.SortedMap<Int, Piece> = sorted.SortedMap.new(),  // By the target's end.
  holes: SpanSet = SpanSet(),                                     // Each is in one piece.
  // The starts of holes that let a whole piece go, and of the others. The first kind go first, so
  // that a piece is only cut when it has to be. The others take turns, which lets the parts of a
  // hole that was split meet again. An entry whose hole has since been merged or filled is skipped.
  whole: Deque<Int> = Deque(),
  partial: Deque<Int> = Deque(),
  steps: List<Step> = [],
}

// Blocks have to move, but the region is full and there's no scratch, so any copy would lose a
// byte.
pub type Impossible {}

fn safe_direction(from: Int, to: Int, size: Int) -> Direction {
  if from < to < from + size { :backward } else { :forward }
}

fn Planner.new(migration: Migration, take parking: Parking) -> Planner {
  var planner = Planner { parking }
  for block, move in migration.moves {
    if move.is_in_place() { continue }
    planner.add_piece(Piece { target: target_of(move), distance: move.to - move.from, block })
  }

  sources = migration.by_source.map(index => source_of(migration.moves[index]))
  for gap in gaps(sources, migration.region_size) { planner.vacate(gap) }
  planner
}

fn Planner.add_piece(edit self, piece: Piece) { _ = @pieces.put(piece.target.end, piece) }

// Returns the first piece whose target has a byte at or above `at`.
fn Planner.piece_from(self, at: Int) -> Piece? {
  var later = @pieces.iter().greater_than(at)
  (try later.next()).value
}

// Takes `part` out of a piece, and keeps what's on either side of it.
fn Planner.cut(edit self, piece: Piece, part: Span) {
  if part.end < piece.target.end {
    @add_piece(Piece { ..piece, target: Span { start: part.end, end: piece.target.end } })
  } else {
    _ = @pieces.remove(piece.target.end)
  }

  if piece.target.start < part.start {
    @add_piece(Piece { ..piece, target: Span { start: piece.target.start, end: part.start } })
  }
}

// Notes that these addresses have become free.
fn Planner.vacate(edit self, freed: Span) {
  @parking.vacate(freed)
  var at = freed.start
  while at < freed.end and @piece_from(at) is some(piece) and piece.target.start < freed.end {
    start = max(at, piece.target.start)
    at = min(freed.end, piece.target.end)
    @add_hole(piece, Span { start, end: at })
  }
}

fn Planner.add_hole(edit self, piece: Piece, freed: Span) {
  hole = @holes.add(freed, piece.target)
  edit queue = if hole.size() == piece.clearance() { @whole } else { @partial }
  queue.push_back(hole.start)
}

fn Planner.next_hole(edit self) -> Span? {
  loop {
    start = try (@whole.pop_front() else @partial.pop_front())
    if @holes.remove(start) is some(hole) { return hole }
  }
}

fn Planner.fill(edit self, hole: Span) {
  piece = @piece_from(hole.start) else panic("every hole is in a piece")
  part = if hole.size() == piece.clearance() { piece.target } else { hole }
  from = part.start - piece.distance
  size = part.size()
  direction = safe_direction(from, part.start, size)
  kind: Kind = if piece.is_parked { :unpark } else { :move }
  @steps.push(Step { kind, direction, from, to: part.start, size, block: piece.block })
  @cut(piece, part)

  // If the piece slid over itself, that part of its source isn't free. But no piece wants it now,
  // and since it's a target, nothing is parked there.
  @vacate(Span { start: from, end: from + size })
}

// Makes every direct move that there is, and those that they make possible.
fn Planner.fill_holes(edit self) {
  while @next_hole() is some(hole) { @fill(hole) }
}

// Parks the bytes that are in a piece's way, or as many of them as there's room for.
fn Planner.make_room(edit self, migration: Migration, piece: Piece) {
  room = @parking.room_for(piece.clearance())
  size = room.size()
  if size == 0 { panic("a piece needs some room, and there is some") }
  @parking.occupy(room)
  from = if piece.distance > 0 { piece.target.end - size } else { piece.target.start }
  @steps.push(Step {
    kind: :park,
    direction: :forward,
    from,
    to: room.start,
    size,
    block: piece.block,
  })

  for block in migration.sources_in(from, from + size) {
    move = migration.moves[block]
    distance = move.to - move.from
    part = Span {
      start: max(from, move.from) + distance,
      end: min(from + size, move.from + move.size) + distance,
    }

    @cut(@piece_from(part.start) else panic("only a piece can be in a piece's way"), part)
    @add_piece(Piece {
      target: part,
      distance: distance + from - room.start,
      block,
      is_parked: true,
    })
  }

  @vacate(Span { start: from, end: from + size })
}

// It uses no clock, no random numbers and no other port, so its answer is always the same.
pub fn plan(migration: Migration) -> List<Step> uses nothing {
  claim fails == rules.is_stuck(migration)

  parking = Parking(migration)
  if not parking.exists() and migration.moves.any(move => not move.is_in_place()) {
    fail Impossible {}
  }

  var planner = Planner(migration, parking)
  var widest_first = planner.pieces.values()
  planner.fill_holes()

  // A wide hole carries more bytes in each step, so the blocks that need the most room go first.
  widest_first.sort_by_int(piece => -piece.clearance())
  for block in widest_first {
    target = block.target
    while planner.piece_from(target.start) is some(piece) and piece.target.start < target.end {
      planner.make_room(migration, piece)
      planner.fill_holes()
    }
  }

  planner.steps
}
