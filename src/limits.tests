// What a copy limit changes, and what it doesn't.
import ./model
import ./planner { Impossible, plan }
import ./plans { is_own_park, outline, verified_steps }
import ./samples { arrangements, gathering_migration, pictured, random_migration, with_limit }

// Copies are cut into parts.

test "a long copy goes in parts, in its own direction, and the short part is the last" {
  expect outline(pictured(".aaaaa", "aaaaa.", limit: 2))
    == ["move 1 0 2 forward", "move 3 2 2 forward", "move 5 4 1 forward"]
  expect outline(pictured("aaaaa.", ".aaaaa", limit: 2))
    == ["move 3 4 2 backward", "move 1 2 2 backward", "move 0 1 1 backward"]
}

test "a part keeps its copy's direction, even if it doesn't overlap itself" {
  expect outline(pictured("aaa..", "..aaa", limit: 2))
    == ["move 1 3 2 backward", "move 0 2 1 backward"]
}

test "parks and unparks go in parts too" {
  expect outline(pictured("aaabbb", "bbbaaa", scratch: 3, limit: 2)) == [
    "park 0 6 2 forward",
    "park 2 8 1 forward",
    "move 3 0 2 forward",
    "move 5 2 1 forward",
    "unpark 6 3 2 forward",
    "unpark 8 5 1 forward",
  ]
}

// A slide's park is cut only if that keeps the rule on parking, and saves steps.

test "a slide's park goes in parts, if every block stays obstructed until the last" {
  expect outline(pictured("aaaaaa.", ".aaaaaa", scratch: 6, resumable: true, limit: 3)) == [
    "park 0 7 3 forward",
    "park 3 10 3 forward",
    "unpark 7 1 3 forward",
    "unpark 10 4 3 forward",
  ]
}

test "a slide parks one part at a time, if an early part would clear another block's way" {
  expect outline(pictured("baaaaaa.", ".baaaaaa", scratch: 6, resumable: true, limit: 3)) == [
    "park 4 8 3 forward",
    "unpark 8 5 3 forward",
    "park 1 8 3 forward",
    "unpark 8 2 3 forward",
    "move 0 1 1 forward",
  ]
}

test "a slide parks one part at a time, if the last part would be in no block's way" {
  expect outline(pictured(".aaaaaaa", "aaaaaaa.", scratch: 7, resumable: true, limit: 3)) == [
    "park 1 8 3 forward",
    "unpark 8 0 3 forward",
    "park 4 8 3 forward",
    "unpark 8 3 3 forward",
    "move 7 6 1 forward",
  ]
}

test "a block isn't parked if the limit leaves no steps to save" {
  expect outline(pictured("aaaaaa..", "..aaaaaa", scratch: 6, resumable: true, limit: each(2..=5)))
    == ["move 4 6 2 forward", "move 2 4 2 forward", "move 0 2 2 forward"]
}

test "a slide parks one part, if that saves steps and two wouldn't" {
  expect outline(pictured("aaaa.", ".aaaa", scratch: 4, resumable: true, limit: 3))
    == ["park 1 5 3 forward", "unpark 5 2 3 forward", "move 0 1 1 forward"]
}

// Returns the steps that these bytes of a block take, if they slide with no parking.
fn direct_steps(move: Move, size: Int, limit: Int) -> Int {
  distance = (move.to - move.from).abs()
  size / distance * distance.ceil_div(limit) + (size % distance).ceil_div(limit)
}

test "with a limit and no cycle, a block is still parked only if that saves steps" (seed: Int) {
  for round in 0..10 {
    unlimited = random_migration(seed *% 10 +% round, resumable: true)
    if not model.has_an_order(unlimited) { continue }
    for limit in 1..20 {
      steps = plan(with_limit(unlimited, limit))
      for index, move in unlimited.moves {
        if move.from == move.to { continue }
        own = steps.filter(step => step.block == index)
        direct = direct_steps(move, move.size, limit)
        expect if own.any(step => step.kind == :park) {
          own.size < direct
        } else {
          own.size == direct
        }
      }
    }
  }
}

// A limit changes nothing else, and breaks no rule.

// Says whether this copy parks bytes of a sliding block, and would save no steps if it were cut.
fn is_wasteful_in_parts(whole: Step, migration: Migration, limit: Int) -> Bool {
  move = migration.moves[whole.block]
  migration.is_resumable
    and is_own_park(whole, migration)
    and whole.size > limit
    and 2 * whole.size.ceil_div(limit) >= direct_steps(move, whole.size, limit)
}

fn expect_good_plans_with_any_limit(unlimited: Migration) {
  if model.is_impossible(unlimited) {
    expect plan(with_limit(unlimited, 1)) fails Impossible {}
    return
  }

  copies = plan(unlimited)
  longest = copies.map(step => step.size).max() else 1
  for limit in 1..=longest {
    migration = with_limit(unlimited, limit)
    steps = verified_steps(migration)
    expect model.broken_rule(migration, steps) is none

    // The copies are only cut, unless that would break a rule.
    parts = model.cut_into_parts(copies, limit)
    expect steps == parts
      or model.broken_rule(migration, parts) == "parked too soon"
      or copies.any(whole => is_wasteful_in_parts(whole, migration, limit))
  }
}

test "with any limit, a few small blocks keep every rule" {
  pictures = arrangements(each("a bbb cccccccc .", "aaaaaaa bbbbbbbbb . .......").words().list())
  scratch = each(0, 2, 7, 8)
  resumable = each(false, true)
  for before in pictures {
    for after in pictures {
      expect_good_plans_with_any_limit(pictured(before, after, scratch, resumable))
    }
  }
}

test "with any limit, random migrations keep every rule" (seed: Int) {
  expect_good_plans_with_any_limit(random_migration(seed, each(false, true)))
}

fn bytes_parked_for_others(migration: Migration, steps: [Step]) -> Int {
  steps
    .filter(step => step.kind == :park and not is_own_park(step, migration))
    .sum(park => park.size)
}

test "a limit makes no difference to which plan is kept" (seed: Int) {
  unlimited = gathering_migration(seed, each(false, true))
  copies = plan(unlimited)
  longest = copies.map(step => step.size).max() else 1
  expect plan(with_limit(unlimited, longest)) == copies

  // A limit can change how a block is parked for its own slide, but not what's parked for others.
  limit = unlimited.scratch_size / 7
  expect bytes_parked_for_others(unlimited, plan(with_limit(unlimited, limit)))
    == bytes_parked_for_others(unlimited, copies)
}
