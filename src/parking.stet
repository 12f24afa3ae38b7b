// Where bytes can be parked: in scratch, and in the new layout's widest gap as its old bytes leave.
// A resumable program can also use the widest stretch that's free in both layouts. No block has its
// target in any of them, so parked bytes are never in the way and never move twice.
//
// A slide's bytes are unparked at once, so they can also go anywhere else that's free at the time.
//
// A *space* is one of those areas, and a *spot* is the span in it that one park would take.
//
// Only `vacate` and `occupy` change what's free, or any answer. The questions take `edit self` just
// to drop a heap's stale entries, since dropping those at every step slows long programs by 8%.
import ./migration { Migration, Move, is_target }
import ./spans { Span, SpanSet, gaps, gaps_in_old_layout, is_in_any, source_of, target_of }

const empty = Span { start: 0, end: 0 }

type Space {
  bounds: Span,
  free: SpanSet = SpanSet(),
  widest_first: Heap<Span> = Heap(),  // An entry that's since been joined or taken is skipped.
}

fn is_wider(a: Span, b: Span) -> Bool { (-a.size(), a.start) < (-b.size(), b.start) }

// Returns the space in which just these spans are free, apart from the reserve.
fn Space.new(bounds: Span, free: [Span], reserve: Span? = none) -> Space {
  claim result.bounds == bounds

  var space = Space { bounds }
  for span in free { space.vacate(span) }
  if reserve is some(kept) { space.occupy(kept) }
  space
}

fn Space.vacate(edit self, freed: Span) {
  inside = freed.overlap(@bounds) else return
  @widest_first.push(@free.add(inside, @bounds), is_wider)
}

fn Space.occupy(edit self, taken: Span) {
  inside = taken.overlap(@bounds) else return
  free = @free.last_before(inside.start + 1) else panic("only free bytes are taken")
  @free.remove(free)
  @vacate(Span { start: free.start, end: inside.start })
  @vacate(Span { start: inside.end, end: free.end })
}

// Returns the widest stretch that's free, which may be empty.
fn Space.widest(edit self) -> Span {
  while @widest_first.peek() is some(entry) {
    if @free.has(entry) { return entry }
    @widest_first.pop(is_wider)
  }

  empty
}

// Returns the stretch that would be the widest if the reserve were free.
fn Space.widest_with(edit self, reserve: Span?) -> Span {
  var joined = reserve?.overlap(@bounds) else return @widest()
  if @free.last_before(joined.start) is some(below) and below.end == joined.start {
    joined.start = below.start
  }

  if @free.first_from(joined.end) is some(above) and above.start == joined.end {
    joined.end = above.end
  }

  other = @widest()
  if is_wider(joined, other) { joined } else { other }
}

pub type Parking {
  // The allowance, or in a resumable program the stretch that's free in both layouts if it's wider.
  // The README's *room* is this too, except that it can be more if the blocks form no cycle.
  pub readonly capacity: Int,
  gap: Space,
  stretch: Space?,  // In a resumable program, unless the gap includes it.
  scratch: Space,
  // A cycle's bytes can stay parked for a long time. If they took all of the capacity, a piece that
  // had to slide meanwhile would go a few bytes at a time. So this part is kept from them. It
  // always counts as taken in the three spaces above, and as free in the one below.
  reserve: Span?,
  anywhere: Space?,  // In a resumable program, the whole region.
}

// Returns up to half of the span, or none if no block would slide faster through that much.
// Its size is a multiple of a block's distance, so what's left is as aligned as the blocks are.
fn reserve_in(span: Span, moves: [Move]) -> Span? {
  distances = moves.filter_map(move => {
    distance = (move.to - move.from).abs()
    if 0 < 2 * distance < move.size { distance } else { none }
  })

  shortest = try distances.min()
  size = span.size() / 2 / shortest * shortest
  if size > 2 * shortest { Span { start: span.end - size, end: span.end } } else { none }
}

fn widest_free_in_both(migration: Migration) -> Span {
  var taken = migration.moves.map(source_of) + migration.moves.map(target_of)
  taken.push(Span { start: migration.region_size, end: migration.region_size })
  taken.sort_by_int(span => span.start)
  var widest = empty, start = 0
  for span in taken {
    if span.start - start > widest.size() { widest = Span { start, end: span.start } }
    start = max(start, span.end)
  }

  widest
}

// The span is in the region, and no block of the new layout has a byte in it.
spec fn is_gap(migration: Migration, span: Span) -> Bool {
  0 <= span.start <= span.end <= migration.region_size
    and every at in span.start..span.end { not is_target(migration.moves, at) }
}

// Returns the parking as it is before any step.
pub fn Parking.new(migration: Migration) -> Parking {
  spec gap = result.gap.bounds
  claim result.scratch.bounds.start == migration.region_size
  claim result.scratch.bounds.end == migration.region_size + migration.scratch_size
  claim is_gap(migration, gap)
  claim every other: Span {
    if is_gap(migration, other) { other.end - other.start <= gap.end - gap.start }
  }

  claim (gap.start == gap.end)
    == every at in 0..migration.region_size { is_target(migration.moves, at) }

  region = Span { start: 0, end: migration.region_size }
  targets = migration.moves.map(move => target_of(move))
  all_gaps = gaps(targets, region.end)
  prove every at: Int { is_in_any(targets, at) == is_target(migration.moves, at) }

  widest_gap = all_gaps.max_by(gap => gap.size()) else empty
  scratch = Span { start: region.end, end: region.end + migration.scratch_size }
  free = gaps_in_old_layout(migration)
  if not migration.is_resumable {
    return Parking {
      capacity: scratch.size(),
      gap: Space(widest_gap, free),
      stretch: none,
      scratch: Space(scratch, [scratch]),
      reserve: none,
      anywhere: none,
    }
  }

  stretch = widest_free_in_both(migration)
  wider = if stretch.size() >= scratch.size() { stretch } else { scratch }
  reserve = reserve_in(wider, migration.moves)
  is_outside_gap = stretch.size() > 0 and not widest_gap.has(stretch.start)
  Parking {
    capacity: wider.size(),
    gap: Space(widest_gap, free, reserve),
    stretch: if is_outside_gap { Space(stretch, [stretch], reserve) } else { none },
    scratch: Space(scratch, [scratch], reserve),
    reserve,
    anywhere: Space(region, free),
  }
}

// Says whether there's a byte to park in, now or once the old bytes have left it.
pub fn Parking.exists(self) -> Bool { @gap.bounds.size() > 0 or @scratch.bounds.size() > 0 }

pub fn Parking.capacity_for_cycles(self) -> Int { @capacity - (@reserve?.size() else 0) }

// Notes that these addresses have become free.
pub fn Parking.vacate(edit self, freed: Span) {
  @gap.vacate(freed)
  if edit @stretch is some(stretch) { stretch.vacate(freed) }
  @scratch.vacate(freed)
  if edit @anywhere is some(anywhere) { anywhere.vacate(freed) }
}

// Notes that these addresses, which were free, have been taken.
pub fn Parking.occupy(edit self, taken: Span) {
  @gap.occupy(taken)
  if edit @stretch is some(stretch) { stretch.occupy(taken) }
  @scratch.occupy(taken)
  if edit @anywhere is some(anywhere) { anywhere.occupy(taken) }
}

// The widest stretch that's free in each space, from the first choice to the last. It's empty if
// the space is full or can't be used.
pub type Choices { stretches: [Span; 4] }

// Returns a spot for as many of `size` bytes as there can be, in the first choice that holds them.
pub fn Choices.best_spot(self, size: Int) -> Span {
  var spot = empty
  for stretch in @stretches {
    held = min(size, stretch.size())
    if held > spot.size() {
      spot = Span { start: stretch.start, end: stretch.start + held }
    }
  }

  spot
}

// A cycle's bytes stay out of the reserve, and off every target.
pub fn Parking.choices_for_cycle(edit self) -> Choices {
  in_stretch = if edit @stretch is some(stretch) { stretch.widest() } else { empty }
  Choices { stretches: [@gap.widest(), in_stretch, @scratch.widest(), empty] }
}

// A slide's bytes are unparked before anything else moves, so they can go anywhere that's free.
pub fn Parking.choices_for_slide(edit self) -> Choices {
  in_gap = @gap.widest_with(@reserve)
  in_stretch = if edit @stretch is some(stretch) { stretch.widest_with(@reserve) } else { empty }
  in_scratch = @scratch.widest_with(@reserve)
  in_region = if edit @anywhere is some(anywhere) { anywhere.widest() } else { empty }
  Choices { stretches: [in_gap, in_stretch, in_scratch, in_region] }
}
