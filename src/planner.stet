// Orders the copies of a migration.
//
// A *piece* is a stretch of one block that hasn't reached its target, and a *hole* is a stretch of
// a piece's target that's free. Filling a hole frees the place that its bytes came from, which may
// open more holes. So the planner only ever follows holes, and never searches for a move.
import sorted
import ./migration { Migration }
import ./program { Direction, Step }

// Pieces and holes are both named by target addresses.
data Span { start: Int, end: Int }

fn Span.size(self) -> Int { @end - @start }

// The byte that belongs at `at` is now at `at - distance`.
data Piece { target: Span, distance: Int, block: Size }

// Returns how much of the target has to be free for the piece to go in one copy. If the piece
// overlaps its target, only the part that it doesn't lie on can be free, and it slides over the
// rest.
fn Piece.clearance(self) -> Int { min(@target.size(), @distance.abs()) }

type Planner {
  pieces: sorted.SortedMap<Int, Piece> = sorted.SortedMap.new(),  // By the target's end.
  holes: sorted.SortedMap<Int, Span> = sorted.SortedMap.new(),    // By start. Each is in one piece.
  // The starts of holes that let a whole piece go, and of the others. The first kind go first, so
  // that a piece is only cut when it has to be. The others take turns, which lets the parts of a
  // hole that was split meet again. An entry whose hole has since been merged or filled is skipped.
  whole: Deque<Int> = Deque(),
  partial: Deque<Int> = Deque(),
  steps: List<Step> = [],
}

pub type Impossible {}

// Returns the stretches of the region that none of these spans cover. They have to be in order.
fn gaps(spans: [Span], region_size: Int) -> List<Span> {
  var found = List<Span>(), start = 0
  for span in spans {
    if start < span.start { found.push(Span { start, end: span.start }) }
    start = span.end
  }

  if start < region_size { found.push(Span { start, end: region_size }) }
  found
}

fn old_gaps(migration: Migration) -> List<Span> {
  moves = migration.moves
  sources =
    migration.by_source.map(i => Span { start: moves[i].from, end: moves[i].from + moves[i].size })
  gaps(sources, migration.region_size)
}

fn safe_direction(from: Int, to: Int, size: Int) -> Direction {
  if from < to < from + size { :backward } else { :forward }
}

fn Planner.new(migration: Migration) -> Planner {
  var planner = Planner {}
  for block, move in migration.moves {
    if move.is_in_place() { continue }
    target = Span { start: move.to, end: move.to + move.size }
    planner.add_piece(Piece { target, distance: move.to - move.from, block })
  }

  for gap in old_gaps(migration) { planner.vacate(gap) }
  planner
}

fn Planner.add_piece(edit self, piece: Piece) { _ = @pieces.put(piece.target.end, piece) }

// Returns the first piece whose target has a byte at or above `at`.
fn Planner.piece_from(self, at: Int) -> Piece? {
  var later = @pieces.iter().greater_than(at)
  (try later.next()).value
}

// Takes `part` out of a piece, and keeps what's on either side of it.
fn Planner.cut(edit self, piece: Piece, part: Span) {
  if part.end < piece.target.end {
    @add_piece(Piece { ..piece, target: Span { start: part.end, end: piece.target.end } })
  } else {
    _ = @pieces.remove(piece.target.end)
  }

  if piece.target.start < part.start {
    @add_piece(Piece { ..piece, target: Span { start: piece.target.start, end: part.start } })
  }
}

// Notes that these addresses have become free.
fn Planner.vacate(edit self, freed: Span) {
  var at = freed.start
  while at < freed.end and @piece_from(at) is some(piece) and piece.target.start < freed.end {
    start = max(at, piece.target.start)
    at = min(freed.end, piece.target.end)
    @add_hole(piece, Span { start, end: at })
  }
}

fn Planner.hole_ending_at(self, end: Int) -> Span? {
  var earlier = @holes.iter().less_than(end).descending()
  hole = (try earlier.next()).value
  if hole.end == end { hole } else { none }
}

fn Planner.add_hole(edit self, piece: Piece, freed: Span) {
  var hole = freed
  if piece.target.start < hole.start and @hole_ending_at(hole.start) is some(below) {
    hole.start = below.start
  }

  if hole.end < piece.target.end and @holes.remove(hole.end) is some(above) { hole.end = above.end }
  _ = @holes.put(hole.start, hole)
  edit queue = if hole.size() == piece.clearance() { @whole } else { @partial }
  queue.push_back(hole.start)
}

fn Planner.next_hole(edit self) -> Span? {
  loop {
    start = try (@whole.pop_front() else @partial.pop_front())
    if @holes.remove(start) is some(hole) { return hole }
  }
}

fn Planner.fill(edit self, hole: Span) {
  piece = @piece_from(hole.start) else panic("every hole is in a piece")
  part = if hole.size() == piece.clearance() { piece.target } else { hole }
  from = part.start - piece.distance
  size = part.size()
  direction = safe_direction(from, part.start, size)
  @steps.push(Step { kind: :move, direction, from, to: part.start, size, block: piece.block })
  @cut(piece, part)

  // If the piece slid over itself, that part of its source isn't free, but no piece wants it now.
  @vacate(Span { start: from, end: from + size })
}

// Makes every direct move that there is, and those that they make possible.
fn Planner.fill_holes(edit self) {
  while @next_hole() is some(hole) { @fill(hole) }
}

pub fn plan(migration: Migration) -> List<Step> {
  var planner = Planner(migration)
  planner.fill_holes()
  if not planner.pieces.is_empty() { fail Impossible {} }
  planner.steps
}
