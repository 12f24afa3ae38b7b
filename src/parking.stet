// Where bytes can be parked: in scratch, and in the new layout's widest gap as its old bytes leave.
// A resumable program can also use the widest stretch that's free in both layouts. No block has its
// target in any of them, so parked bytes are never in the way and never move twice.
//
// A slide's bytes are unparked at once, so they can also go anywhere else that's free at the time.
import ./migration { Migration, Move, is_target }
import ./spans { Span, SpanSet, gaps, is_in_any, source_of, target_of }

const nowhere = Span { start: 0, end: 0 }

type Space {
  bounds: Span,
  free: SpanSet = SpanSet(),
  widest_first: Heap<Span> = Heap(),  // An entry that's since been joined or taken is skipped.
}

fn is_wider(a: Span, b: Span) -> Bool { (-a.size(), a.start) < (-b.size(), b.start) }

fn Space.vacate(edit self, freed: Span) {
  inside = Span { start: max(freed.start, @bounds.start), end: min(freed.end, @bounds.end) }
  if inside.size() > 0 { @widest_first.push(@free.add(inside, @bounds), is_wider) }
}

// Takes some room that's free, if it's in this space.
fn Space.occupy(edit self, room: Span) {
  if not @bounds.has(room.start) { return }
  free = @free.last_before(room.start + 1) else panic("room is part of a free stretch")
  _ = @free.remove(free.start)
  @vacate(Span { start: free.start, end: room.start })
  @vacate(Span { start: room.end, end: free.end })
}

// Returns the widest stretch that's free, which may be empty.
fn Space.widest(edit self) -> Span {
  while @widest_first.peek() is some(entry) {
    if @free.has(entry) { return entry }
    @widest_first.pop(is_wider)
  }

  nowhere
}

pub type Parking {
  // The allowance, or in a resumable program the stretch that's free in both layouts if it's wider.
  pub readonly room_size: Int,
  gap: Space,
  stretch: Space = Space { bounds: nowhere },  // It's nowhere if the gap includes it.
  scratch: Space,
  anywhere: Space = Space { bounds: nowhere },  // The whole region, in a resumable program.
  // A cycle's bytes can stay parked for a long time. If they took all of the room, a piece that had
  // to slide meanwhile would go a few bytes at a time. So this part is kept from them.
  reserve: Span = nowhere,
  is_reserve_held: Bool = false,  // If so, it counts as occupied.
}

// Returns up to half of the room, or none of it if no block would slide faster through that much.
// Its size is a multiple of a block's distance, so what's left is as aligned as the blocks are.
fn reserve_in(room: Span, moves: [Move]) -> Span {
  distances = moves.filter_map(move => {
    distance = (move.to - move.from).abs()
    if 0 < 2 * distance < move.size { distance } else { none }
  })

  shortest = distances.min() else return nowhere
  size = room.size() / 2 / shortest * shortest
  if size > 2 * shortest { Span { start: room.end - size, end: room.end } } else { nowhere }
}

fn widest_free_in_both(migration: Migration) -> Span {
  var taken = migration.moves.map(source_of) + migration.moves.map(target_of)
  taken.push(Span { start: migration.region_size, end: migration.region_size })
  taken.sort_by_int(span => span.start)
  var widest = nowhere, start = 0
  for span in taken {
    if span.start - start > widest.size() { widest = Span { start, end: span.start } }
    start = max(start, span.end)
  }

  widest
}

// The span is in the region, and no block of the new layout has a byte in it.
spec fn is_gap(migration: Migration, span: Span) -> Bool {
  0 <= span.start <= span.end <= migration.region_size
    and every at in span.start..span.end { not is_target(migration.moves, at) }
}

pub fn Parking.new(migration: Migration) -> Parking {
  spec gap = result.gap.bounds
  claim result.scratch.bounds.start == migration.region_size
  claim result.scratch.bounds.end == migration.region_size + migration.scratch_size
  claim is_gap(migration, gap)
  claim every other: Span {
    if is_gap(migration, other) { other.end - other.start <= gap.end - gap.start }
  }

  claim (gap.start == gap.end)
    == every at in 0..migration.region_size { is_target(migration.moves, at) }

  region_size = migration.region_size
  targets = migration.moves.map(move => target_of(move))
  all_gaps = gaps(targets, region_size)
  prove every at: Int { is_in_any(targets, at) == is_target(migration.moves, at) }

  widest_gap = all_gaps.max_by(gap => gap.size()) else nowhere
  scratch = Span { start: region_size, end: region_size + migration.scratch_size }
  var parking = Parking {
    room_size: scratch.size(),
    gap: Space { bounds: widest_gap },
    scratch: Space { bounds: scratch },
  }

  if migration.is_resumable {
    stretch = widest_free_in_both(migration)
    if not widest_gap.has(stretch.start) { parking.stretch.bounds = stretch }
    room = if stretch.size() >= scratch.size() { stretch } else { scratch }
    parking.room_size = room.size()
    parking.reserve = reserve_in(room, migration.moves)
    parking.anywhere.bounds = Span { start: 0, end: region_size }
  }

  parking.scratch.vacate(scratch)
  parking
}

// Says whether there's a byte to park in, now or once the old bytes have left it.
pub fn Parking.exists(self) -> Bool { @gap.bounds.size() > 0 or @scratch.bounds.size() > 0 }

pub fn Parking.room_size_for_cycles(self) -> Int { @room_size - @reserve.size() }

// Notes that these addresses have become free.
pub fn Parking.vacate(edit self, freed: Span) {
  @gap.vacate(freed)
  @stretch.vacate(freed)
  @scratch.vacate(freed)
  @anywhere.vacate(freed)
}

// Notes that these addresses, which were free, have been taken.
pub fn Parking.occupy(edit self, taken: Span) {
  @gap.occupy(taken)
  @stretch.occupy(taken)
  @scratch.occupy(taken)
  @anywhere.occupy(taken)
}

// Returns the first `size` bytes of `other`, or all of it, if that's more than `room` holds.
fn roomier(room: Span, other: Span, size: Int) -> Span {
  held = min(size, other.size())
  if held > room.size() { Span { start: other.start, end: other.start + held } } else { room }
}

// Returns room for `size` bytes, or for as many as there can be. It spares scratch if it can.
fn Parking.best_room(edit self, size: Int) -> Span {
  var room = nowhere
  for other in [@gap.widest(), @stretch.widest(), @scratch.widest()] {
    room = roomier(room, other, size)
  }

  room
}

// Returns the best room outside the reserve.
pub fn Parking.room_for(edit self, size: Int) -> Span {
  if not @is_reserve_held and @reserve.size() > 0 {
    @occupy(@reserve)
    @is_reserve_held = true
  }

  @best_room(size)
}

// Returns the best room of all, for bytes that are unparked before anything else moves.
pub fn Parking.room_to_slide(edit self, size: Int) -> Span {
  if @is_reserve_held {
    @vacate(@reserve)
    @is_reserve_held = false
  }

  roomier(@best_room(size), @anywhere.widest(), size)
}
