// Labeled memory. Each byte that's needed is labeled with the address where it started, and every
// other byte is free. Labels are kept in runs, so the region's size costs nothing.
import sorted

// The byte at each address `at` in `start..end` started at `at - shift`.
pub data Run { start: Int, end: Int, shift: Int }

pub spec fn Run.covers(self, at: Int) -> Bool { @start <= at < @end }

pub fn Run.moved_by(self, distance: Int) -> Run {
  Run { start: @start + distance, end: @end + distance, shift: @shift + distance }
}

pub type Memory { runs: sorted.SortedMap<Int, Run> }
  claim @runs.is_valid()
  claim every entry in @runs.entries() { entry.key == entry.value.start < entry.value.end }
  claim every low in @runs.entries() {
    every high in @runs.entries() {
      if low.key < high.key { low.value.end <= high.key }
    }
  }

// The byte at `at` is needed, and it started at `at - shift`.
pub spec fn Memory.has(self, at: Int, shift: Int) -> Bool {
  any entry in @runs.entries() { entry.value.covers(at) and entry.value.shift == shift }
}

pub spec fn Memory.is_used(self, at: Int) -> Bool {
  any entry in @runs.entries() { entry.value.covers(at) }
}

pub fn Memory.new() -> Memory {
  claim every at: Int, shift: Int { not result.has(at, shift) }
  claim every at: Int { not result.is_used(at) }

  Memory { runs: sorted.SortedMap.new() }
}

pub fn Memory.last_run_before(self, end: Int) -> Run? {
  claim if result is some(run) {
    run.start < end and @runs.entries().has(sorted.Entry { key: run.start, value: run })
  }

  claim every entry in @runs.entries() {
    if entry.key < end { result is some(run) and entry.key <= run.start }
  }

  var earlier = @runs.iter().less_than(end).descending()
  (try earlier.next()).value
}

pub fn Memory.is_free(self, start: Int, end: Int) -> Bool {
  require start < end
  claim result == every at in start..end { not @is_used(at) }

  run = @last_run_before(end) else return true
  prove if run.end > start { @is_used(max(start, run.start)) }
  run.end <= start
}

// Says whether all of these bytes have this run's labels.
pub fn Memory.holds(self, wanted: Run) -> Bool {
  claim if result {
    every at in wanted.start..wanted.end { @has(at, wanted.shift) }
  }

  var below = wanted.end
  while wanted.start < below {
    run = @last_run_before(below) else return false
    if run.end < below or run.shift != wanted.shift { return false }
    below = run.start
  }

  true
}

pub fn Memory.all_runs(self) -> List<Run> { @runs.values() }

// Labels the run's bytes. Returns false, and changes nothing, unless they were all free.
pub fn Memory.place(edit self, run: Run) -> Bool {
  require run.start < run.end
  claim if result {
    every at: Int, shift: Int {
      @has(at, shift) == if run.covers(at) { shift == run.shift } else { (old self).has(at, shift) }
    }
  }

  claim result == every at in run.start..run.end { not (old self).is_used(at) }
  claim every at: Int {
    @is_used(at) == ((old self).is_used(at) or (result and run.covers(at)))
  }

  if not @is_free(run.start, run.end) { return false }
  _ = @runs.put(run.start, run)
  true
}

// Frees the bytes from `start` up to `end` or the end of their run, and returns their labels.
// Returns none if the byte at `start` is free already.
pub fn Memory.lift(edit self, start: Int, end: Int) -> Run? {
  require start < end
  claim if result is some(run) { run.start == start < run.end <= end }
  claim if result is some(run) {
    every at in start..run.end { (old self).has(at, run.shift) }
  }

  claim every at: Int, shift: Int {
    @has(at, shift) == ((old self).has(at, shift) and not (result is some(run) and run.covers(at)))
  }

  claim (result is not none) == (old self).is_used(start)
  claim every at: Int {
    @is_used(at) == ((old self).is_used(at) and not (result is some(run) and run.covers(at)))
  }

  run = try @last_run_before(start + 1)
  if run.end <= start { return none }
  if run.start < start {
    _ = @runs.put(run.start, Run { ..run, end: start })
  } else {
    _ = @runs.remove(start)
  }

  if end < run.end { _ = @runs.put(end, Run { ..run, start: end }) }
  Run { start, end: min(end, run.end), shift: run.shift }
}
