// What's left to do, partway through a plan.
//
// A *piece* is a stretch of one block that hasn't reached its target, and a *hole* is a stretch of
// a piece's target that's free. Pieces and holes are both named by target addresses.
import sorted
import ./holes { Holes }
import ./migration { Migration }
import ./program { Direction, Kind, Step }
import ./spans { Span, gaps_in_old_layout, target_of }

// The byte that belongs at `at` is now at `at - distance`.
pub data Piece { target: Span, distance: Int, block: Size, is_parked: Bool = false }

// Returns how much of the target has to be free for the piece to go in one copy. If the piece
// overlaps its target, only the part that it doesn't lie on can be free, and it slides over the
// rest.
pub fn Piece.clearance(self) -> Int { min(@target.size(), @distance.abs()) }

// Returns `size` bytes of the target, at the end that the piece moves toward.
pub fn Piece.lead(self, size: Int) -> Span {
  start = if @distance > 0 { @target.end - size } else { @target.start }
  Span { start, end: start + size }
}

// Returns the part of the target that has to be free. The piece's holes are all in it.
pub fn Piece.front(self) -> Span { @lead(@clearance()) }

// Returns what's free once the piece has gone, which is the part of its source outside its target.
pub fn Piece.tail(self) -> Span {
  edge = if @distance > 0 { @target.start } else { @target.end - @clearance() }
  Span { start: edge - @distance, end: edge - @distance + @clearance() }
}

// Returns a copy that names this piece's block, and goes in a direction that's safe.
pub fn Piece.step(self, kind: Kind, from: Int, to: Span) -> Step {
  direction: Direction = if from < to.start < from + to.size() { :backward } else { :forward }
  Step { kind, direction, from, to: to.start, size: to.size(), block: @block }
}

pub type Backlog {
  pieces: sorted.SortedMap<Int, Piece> = sorted.SortedMap.new(),  // By the target's end.
  holes: Holes,
}

// Returns the backlog before any step, which has a piece for each block that has to move.
pub fn Backlog.new(migration: Migration, takes_oldest: Bool) -> Backlog {
  var backlog = Backlog { holes: Holes(migration.is_resumable, takes_oldest) }
  for block, move in migration.moves {
    if move.is_in_place() { continue }
    backlog.add_piece(Piece { target: target_of(move), distance: move.to - move.from, block })
  }

  for gap in gaps_in_old_layout(migration) { backlog.add_holes(gap) }
  backlog
}

pub fn Backlog.all_pieces(self) -> List<Piece> { @pieces.values() }

// Returns the hole whose turn it is. The caller has to fill it or widen it.
pub fn Backlog.next_hole(edit self) -> Span? { @holes.next() }

fn Backlog.add_piece(edit self, piece: Piece) { _ = @pieces.put(piece.target.end, piece) }

// Returns the first piece whose target has a byte at or above `at`.
pub fn Backlog.piece_from(self, at: Int) -> Piece? {
  var later = @pieces.iter().greater_than(at)
  (try later.next()).value
}

// Takes `part` out of a piece, and keeps what's on either side of it.
fn Backlog.cut(edit self, piece: Piece, part: Span) {
  if part.end < piece.target.end {
    @add_piece(Piece { ..piece, target: Span { start: part.end, end: piece.target.end } })
  } else {
    _ = @pieces.remove(piece.target.end)
  }

  if piece.target.start < part.start {
    @add_piece(Piece { ..piece, target: Span { start: piece.target.start, end: part.start } })
  }
}

// Notes that these addresses have become free.
pub fn Backlog.add_holes(edit self, freed: Span) {
  var at = freed.start
  while at < freed.end and @piece_from(at) is some(piece) and piece.target.start < freed.end {
    start = max(at, piece.target.start)
    at = min(freed.end, piece.target.end)
    @holes.add(Span { start, end: at }, piece.target, piece.clearance())
  }
}

// Cutting `part` out of a piece can split a hole, or leave it as all that a piece needs. So this
// adds the holes that touch it afresh.
fn Backlog.refresh_holes(edit self, part: Span) {
  var below = part.end + 1
  while @holes.open.last_before(below) is some(hole) and part.start <= hole.end {
    @holes.remove(hole)
    @add_holes(hole)
    below = hole.start
  }
}

// Notes that `part` of a piece has arrived, and filled the hole.
pub fn Backlog.note_arrival(edit self, piece: Piece, hole: Span, part: Span) {
  @holes.remove(hole)
  @cut(piece, part)
}

// Notes that a part of some piece has been parked, and is now this piece of its own.
pub fn Backlog.note_park(edit self, parked: Piece) {
  piece = @piece_from(parked.target.start) else panic("only a piece can be in a piece's way")
  @cut(piece, parked.target)
  @add_piece(parked)
  @refresh_holes(parked.target)
}

// Returns the bytes on one side of a hole that are in the piece's way, as far as the next hole. It
// takes the side that has fewer, if both have some.
pub fn Backlog.obstacle_beside(self, piece: Piece, hole: Span) -> Span {
  front = piece.front()
  var below = Span { start: front.start, end: hole.start }
  var above = Span { start: hole.end, end: front.end }
  if @holes.open.last_before(hole.start) is some(other) {
    below.start = max(below.start, other.end)
  }

  if @holes.open.first_from(hole.end) is some(other) { above.end = min(above.end, other.start) }
  if below.size() == 0 or 0 < above.size() <= below.size() { above } else { below }
}

// Says whether no piece has a byte in its way in `start..end`.
pub fn Backlog.is_clear(self, start: Int, end: Int) -> Bool {
  var at = start
  while at < end and @piece_from(at) is some(piece) and piece.target.start < end {
    hole = Span { start: max(at, piece.target.start), end: min(end, piece.target.end) }
    if not @holes.open.has(hole) { return false }
    at = hole.end
  }

  true
}
