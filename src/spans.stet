// A span is a stretch of addresses, from `start` up to `end`.
import sorted
import ./migration { Migration, Move }

pub data Span { start: Int, end: Int }

pub fn Span.size(self) -> Int { @end - @start }

pub fn Span.has(self, at: Int) -> Bool { @start <= at < @end }

// Returns the addresses that are in both spans, if there are any.
pub fn Span.overlap(self, other: Span) -> Span? {
  common = Span { start: max(@start, other.start), end: min(@end, other.end) }
  if common.start < common.end { common } else { none }
}

pub spec fn is_in_any(spans: [Span], at: Int) -> Bool {
  any span in spans { span.start <= at < span.end }
}

pub spec fn lie_in_order(spans: [Span], region_size: Int) -> Bool {
  (every span in spans { 0 <= span.start < span.end <= region_size }) and every j in 0..spans.size {
    every i in 0..j { spans[i].end <= spans[j].start }
  }
}

pub fn source_of(move: Move) -> Span { Span { start: move.from, end: move.from + move.size } }

pub fn target_of(move: Move) -> Span { Span { start: move.to, end: move.to + move.size } }

// Returns the stretches of the region that none of these spans cover. They have to be in order.
pub fn gaps(spans: [Span], region_size: Int) -> List<Span> {
  proved require lie_in_order(spans, region_size)
  claim every gap in result { 0 <= gap.start < gap.end <= region_size }
  claim every gap in result {
    every at in gap.start..gap.end { not is_in_any(spans, at) }
  }

  claim every at in 0..region_size { is_in_any(spans, at) or is_in_any(result, at) }
  claim every gap in result { gap.end == region_size or is_in_any(spans, gap.end) }

  var found = List<Span>(), start = 0
  for span in spans {
    if start < span.start { found.push(Span { start, end: span.start }) }
    start = span.end
  }

  if start < region_size { found.push(Span { start, end: region_size }) }
  found
}

pub fn gaps_in_old_layout(migration: Migration) -> List<Span> {
  gaps(migration.by_source.map(index => source_of(migration.moves[index])), migration.region_size)
}

// Spans that don't overlap.
pub type SpanSet { by_start: sorted.SortedMap<Int, Span> }

pub fn SpanSet.new() -> SpanSet { SpanSet { by_start: sorted.SortedMap.new() } }

pub fn SpanSet.has(self, span: Span) -> Bool { @by_start.get(span.start) == span }

// Returns the last span that starts below `at`.
pub fn SpanSet.last_before(self, at: Int) -> Span? {
  var earlier = @by_start.iter().less_than(at).descending()
  (try earlier.next()).value
}

// Returns the first span that starts at or above `at`.
pub fn SpanSet.first_from(self, at: Int) -> Span? {
  var later = @by_start.iter().at_least(at)
  (try later.next()).value
}

// Adds a span, joins it to those that it touches inside `bounds`, and returns what that makes.
pub fn SpanSet.add(edit self, span: Span, bounds: Span) -> Span {
  var joined = span
  if bounds.start < span.start
      and @last_before(span.start) is some(below)
      and below.end == span.start {
    joined.start = below.start
  }

  if span.end < bounds.end and @by_start.remove(span.end) is some(above) { joined.end = above.end }
  _ = @by_start.put(joined.start, joined)
  joined
}

pub fn SpanSet.remove(edit self, span: Span) { _ = @by_start.remove(span.start) }
