// Labeled memory. Each byte that's needed is labeled with the address where it started, and every
// other byte is free. Labels are kept in runs, so the region's size costs nothing.
import sorted

// The byte at each address `at` in `start..end` started at `at - shift`.
pub data Run { start: Int, end: Int, shift: Int }

pub fn Run.moved_by(self, distance: Int) -> Run {
  Run { start: @start + distance, end: @end + distance, shift: @shift + distance }
}

pub type Memory { runs: sorted.SortedMap<Int, Run> }  // By start. They don't overlap.

pub fn Memory.new() -> Memory { Memory { runs: sorted.SortedMap.new() } }

fn Memory.last_run_before(self, end: Int) -> Run? {
  var earlier = @runs.iter().less_than(end).descending()
  (try earlier.next()).value
}

pub fn Memory.is_free(self, start: Int, end: Int) -> Bool {
  require start < end

  run = @last_run_before(end) else return true
  run.end <= start
}

// Labels the run's bytes. Returns false, and changes nothing, unless they were all free.
pub fn Memory.place(edit self, run: Run) -> Bool {
  require run.start < run.end

  if not @is_free(run.start, run.end) { return false }
  _ = @runs.put(run.start, run)
  true
}

// Frees the bytes from `start` up to `end` or the end of their run, and returns their labels.
// Returns none if the byte at `start` is free already.
pub fn Memory.lift(edit self, start: Int, end: Int) -> Run? {
  require start < end

  run = try @last_run_before(start + 1)
  if run.end <= start { return none }
  if run.start < start {
    _ = @runs.put(run.start, Run { ..run, end: start })
  } else {
    _ = @runs.remove(start)
  }

  if end < run.end { _ = @runs.put(end, Run { ..run, start: end }) }
  Run { start, end: min(end, run.end), shift: run.shift }
}
