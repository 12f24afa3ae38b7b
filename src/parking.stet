import ./migration { Migration, is_target }
import ./spans { Span, gaps, is_in_any, target_of }

// Where bytes can be parked. Only one stretch is parked at a time, so one gap is enough.
pub data Parking { widest_gap: Span, scratch: Span }

// The span is in the region, and no block of the new layout has a byte in it.
spec fn is_gap(migration: Migration, span: Span) -> Bool {
  0 <= span.start <= span.end <= migration.region_size
    and every at in span.start..span.end { not is_target(migration.moves, at) }
}

pub fn Parking.new(migration: Migration) -> Parking {
  spec gap = result.widest_gap
  claim result.scratch.start == migration.region_size
  claim result.scratch.end == migration.region_size + migration.scratch_size
  claim is_gap(migration, gap)
  claim every other: Span {
    if is_gap(migration, other) { other.end - other.start <= gap.end - gap.start }
  }

  claim (gap.start == gap.end)
    == every at in 0..migration.region_size { is_target(migration.moves, at) }

  region_size = migration.region_size
  targets = migration.moves.map(move => target_of(move))
  all_gaps = gaps(targets, region_size)
  prove every at: Int { is_in_any(targets, at) == is_target(migration.moves, at) }

  Parking {
    widest_gap: all_gaps.max_by(gap => gap.size()) else Span { start: 0, end: 0 },
    scratch: Span { start: region_size, end: region_size + migration.scratch_size },
  }
}

// Returns room for `size` bytes, or for as many as there can be. It spares scratch if it can.
pub fn Parking.room_for(self, size: Int) -> Span {
  space = if @widest_gap.size() >= min(size, @scratch.size()) { @widest_gap } else { @scratch }
  Span { start: space.start, end: space.start + min(size, space.size()) }
}
