// The holes that are open, and the order in which they're taken.
//
// Those that let a whole piece go come first, so that a piece is only cut when it has to be. Every
// cut costs a step, so next is the hole that carries the most bytes for each cut. Narrow ones
// mostly wait, and are joined by the wider ones that come past.
//
// In a resumable program, a piece can't slide over itself in one copy. Its hole waits for those
// that do let a piece go in one, and then comes before the rest.
import ./spans { Span, SpanSet }

// One turn in this many goes to the oldest hole. Without that, a wide hole could be threaded all
// through a large block, while a narrow one that would have let the block slide never moves.
const turns_per_round = 8

data Ranked { hole: Span, worth: Int, number: Int }

fn goes_before(a: Ranked, b: Ranked) -> Bool { (-a.worth, a.number) < (-b.worth, b.number) }

pub type Holes {
  pub readonly open: SpanSet = SpanSet(),  // Each is in one piece.
  is_resumable: Bool,
  takes_oldest: Bool,  // If not, every turn goes to the best hole.
  // In these four, an entry whose hole has since changed or been filled is skipped.
  whole: Deque<Span> = Deque(),
  sliding: List<Span> = [],
  best_first: Heap<Ranked> = Heap(),
  oldest_first: Deque<Span> = Deque(),
  ranked_count: Int = 0,
  turn: Int = 0,
}

pub fn Holes.new(is_resumable: Bool = false, takes_oldest: Bool = true) -> Holes {
  Holes { is_resumable, takes_oldest }
}

// Adds bytes that have become free in a piece's target. It goes whole once `clearance` bytes are.
pub fn Holes.add(edit self, freed: Span, target: Span, clearance: Int) {
  hole = @open.add(freed, target)
  if hole.size() == clearance {
    if @is_resumable and clearance < target.size() {
      @sliding.push(hole)
    } else {
      @whole.push_back(hole)
    }

    return
  }

  // Filling a hole at one end of a piece takes one cut, and anywhere else it takes two.
  is_at_end = hole.start == target.start or hole.end == target.end
  worth = if is_at_end { 2 * hole.size() } else { hole.size() }
  @best_first.push(Ranked { hole, worth, number: @ranked_count }, goes_before)
  @oldest_first.push_back(hole)
  @ranked_count += 1
}

pub fn Holes.remove(edit self, hole: Span) { @open.remove(hole) }

// Returns the hole whose turn it is. The caller has to fill it or widen it.
pub fn Holes.next(edit self) -> Span? {
  while @whole.pop_front() is some(hole) {
    if @open.has(hole) { return hole }
  }

  while @sliding.pop() is some(hole) {
    if @open.has(hole) { return hole }
  }

  @turn = (@turn + 1) % turns_per_round
  is_for_oldest = @takes_oldest and @turn == 0
  loop {
    hole = try (if is_for_oldest {
      @oldest_first.pop_front()
    } else {
      @best_first.pop(goes_before)?.hole
    })

    if @open.has(hole) { return hole }
  }
}
