// Keeps a draft to the copy limit, by cutting its copies into parts. No other part of the planner
// knows of the limit.
//
// Every copy can be cut, apart from some of a slide's parks. Each part of a park has to keep the
// rule on parking, and the parts together have to save steps. If they wouldn't, the slide parks
// only what one step can carry. That depends on what's in each block's way at the time, so the
// draft is made again. Only its slides come out differently.
import ./backlog { Backlog }
import ./drafts { Draft, draft_with }
import ./migration { CopyLimit, Migration, Move }
import ./parking { Parking }
import ./program { Step }
import ./slides { Lead, in_whole_strides }
import ./spans { Span }

// Says whether these bytes are all that's in some block's way.
fn would_free_a_block(backlog: Backlog, moves: [Move], leaving: Span) -> Bool {
  for move in moves[moves.partition_point(move => move.to + move.size <= leaving.start)..] {
    if move.to >= leaving.end { break }
    if backlog.is_clear(move.to, leaving.start)
        and backlog.is_clear(leaving.end, move.to + move.size) {
      return true
    }
  }

  false
}

// Says whether parking a lead in several parts saves steps, and leaves every block obstructed until
// the last part, which a slide's end doesn't always allow.
fn can_park_in_parts(backlog: Backlog, moves: [Move], lead: Lead, limit: CopyLimit) -> Bool {
  part_count = lead.size.ceil_div(limit)
  if 2 * part_count >= lead.size.ceil_div(lead.piece.clearance()) { return false }

  // In a slide downward, these parts follow on from the bytes that have already gone.
  start = if lead.piece.distance > 0 { lead.from } else { lead.piece.front().end }
  not would_free_a_block(backlog, moves, Span { start, end: lead.from + (part_count - 1) * limit })
}

fn size_to_park(backlog: Backlog, moves: [Move], lead: Lead, limit: CopyLimit) -> Int {
  if lead.size <= limit or can_park_in_parts(backlog, moves, lead, limit) { return lead.size }
  in_whole_strides(limit, lead.piece)
}

// A copy's parts go in its own direction, so its bytes are copied in the same order as before.
fn in_parts(copies: [Step], limit: CopyLimit) -> List<Step> {
  var parts = List<Step>()
  for whole in copies {
    var done = 0
    while done < whole.size {
      size = min(limit, whole.size - done)
      offset = if whole.direction == :forward { done } else { whole.size - done - size }
      parts.push(Step { ..whole, from: whole.from + offset, to: whole.to + offset, size })
      done += size
    }
  }

  parts
}

// Returns the draft's steps, none of which copies more than the limit.
pub fn steps_within(
  limit: CopyLimit,
  take draft: Draft,
  migration: Migration,
  parking: Parking,
) -> List<Step> {
  if migration.is_resumable and draft.copies.any(step => step.kind == :park and step.size > limit) {
    draft = draft_with(migration, parking, draft.tactic, (backlog, lead) => {
      size_to_park(backlog, migration.moves, lead, limit)
    })
  }

  in_parts(draft.copies, limit)
}
