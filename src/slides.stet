// In a resumable program, a piece that overlaps its target is in its own way. It *slides* there a
// part at a time, from its leading end. Nothing else moves meanwhile, so the copies that it takes
// make no difference to the rest of the plan.
//
// A direct copy carries one *stride*, which is as many bytes as the piece's distance. Parking takes
// two copies, so it has to carry more than two strides. It carries whole strides, or all that's
// left, so every park saves a copy.
import ./backlog { Piece }
import ./parking { Choices }
import ./program { Step }
import ./spans { Span }

// The most of a sliding piece that could be parked next, which is the `size` bytes at `from`.
pub data Lead { piece: Piece, from: Int, size: Int }

pub fn in_whole_strides(size: Int, piece: Piece) -> Int { size - size % piece.clearance() }

// Adds the copies of a piece whose front is free. `size_to_park` says how much of each lead to
// park.
pub fn add_copies(
  edit copies: List<Step>,
  piece: Piece,
  choices: Choices,
  size_to_park: fn(Lead) -> Int,
) {
  var rest = piece
  while rest.target.size() > 0 {
    spot = choices.best_spot(rest.target.size())
    holds_the_rest = spot.size() == rest.target.size()
    most = if holds_the_rest { spot.size() } else { in_whole_strides(spot.size(), piece) }
    size = size_to_park(Lead { piece, from: rest.lead(most).start - piece.distance, size: most })
    is_parked = size > 2 * piece.clearance()
    part = rest.lead(if is_parked { size } else { rest.clearance() })
    from = part.start - piece.distance
    if is_parked {
      copies.push(piece.step(:park, from, Span { start: spot.start, end: spot.start + size }))
      copies.push(piece.step(:unpark, spot.start, part))
    } else {
      copies.push(piece.step(:move, from, part))
    }

    if piece.distance > 0 { rest.target.end = part.start } else { rest.target.start = part.end }
  }
}
