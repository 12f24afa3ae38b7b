// What a program means on a recorder that can lose power. Nothing here runs.
//
// The recorder always runs the first step that it hasn't counted, from its beginning. A *history*
// says how each of those tries ended. A cut spoils all of the step's destination, which is the
// worst that it can do, whether it comes during the copy or just before the count is raised.
import ./migration { Move }
import ./program { Step, copies_as_one, origin }
import ./rules { can_be_repeated, ends_intact }

pub type Outcome = counted | cut

pub spec fn count_after(history: [Outcome]) -> Int { history.count(outcome => outcome == :counted) }

// After the history, `at` holds the byte that started here, or garbage if this is none.
pub spec fn origin_after(steps: [Step], history: [Outcome], at: Int) -> Int? {
  outcome = history.last() else return at
  earlier = history[..history.size - 1]
  step = steps.get(count_after(earlier)) else return origin_after(steps, earlier, at)
  match outcome {
    :counted => origin_after(steps, earlier, step.source_of(step.size, at))
    :cut => if step.writes(at) { none } else { origin_after(steps, earlier, at) }
  }
}

// However the recorder came to have this count, `at` holds the byte that started at `start`.
pub spec fn surely_holds(steps: [Step], count: Int, at: Int, start: Int) -> Bool {
  every history: List<Outcome> {
    if count_after(history) == count { origin_after(steps, history, at) == start }
  }
}

// Once every step is counted, the block is intact at its target.
pub spec fn survives_cuts(move: Move, steps: [Step]) -> Bool {
  every at in move.to..move.to + move.size {
    surely_holds(steps, steps.size, at, at - move.to + move.from)
  }
}

pub proof fn intact_survives_cuts(move: Move, steps: [Step]) {
  require ends_intact(move, steps), every step in steps { can_be_repeated(step) }
  claim survives_cuts(move, steps)

  prove every at in move.to..move.to + move.size {
    surely_holds(steps, steps.size, at, at - move.to + move.from)
  } by {
    cuts_leave_no_trace(steps, steps.size, at)
  }
}

// Outside the unfinished step's destination, memory is as if the power had never been cut.
pub proof fn cuts_leave_no_trace(steps: [Step], count: Int, at: Int) {
  require every step in steps { can_be_repeated(step) }
  require 0 <= count <= steps.size, count == steps.size or not steps[count].writes(at)
  claim surely_holds(steps, count, at, origin(steps[..count], at))

  prove every history: List<Outcome> {
    if count_after(history) == count {
      origin_after(steps, history, at) == origin(steps[..count], at)
    }
  } by {
    if count_after(history) == count { history_leaves_no_trace(steps, history, at) }
  }
}

proof fn history_leaves_no_trace(steps: [Step], history: [Outcome], at: Int) {
  spec count = count_after(history)

  require every step in steps { can_be_repeated(step) }
  require count <= steps.size, count == steps.size or not steps[count].writes(at)

  claim origin_after(steps, history, at) == origin(steps[..count], at)

  if history.last() is some(outcome) {
    earlier = history[..history.size - 1]
    if outcome == :cut {
      history_leaves_no_trace(steps, earlier, at)
    } else {
      step = steps[count - 1]

      // So what a cut left in the step's destination is all gone once the step has run again.
      copies_as_one(step, step.size, at)
      history_leaves_no_trace(steps, earlier, step.source_of(step.size, at))
    }
  }
}
