// Ways to plan a migration and to judge its steps, for the tests of the planner's modules.
import ./migration { Migration }
import ./model
import ./planner { plan }
import ./program { Step }
import ./verifier

// Plans a migration, and returns its steps once they're verified.
pub fn verified_steps(migration: Migration) -> List<Step> {
  verifier.verify(migration, plan(migration)).steps
}

// Returns a short line for each verified step.
pub fn outline(migration: Migration) -> List<Text> {
  verified_steps(migration)
    .map(step => "{step.kind.name} {step.from} {step.to} {step.size} {step.direction.name}")
}

// Says whether the step parks only bytes of the block that it makes room for, as a slide does.
pub fn is_own_park(step: Step, migration: Migration) -> Bool {
  move = migration.moves[step.block]
  step.kind == :park and move.from <= step.from and step.from + step.size <= move.from + move.size
}

pub fn bytes_that_move(migration: Migration) -> Int {
  migration.moves.sum(move => if move.from == move.to { 0 } else { move.size })
}

// Returns the README's figure for the most steps. The planner has its own, which this checks.
pub fn figure_for(migration: Migration) -> Int {
  blocks = migration.moves.count(move => move.from != move.to)
  bytes = bytes_that_move(migration)
  with_no_limit = if migration.is_resumable {
    20 * blocks + 20 * bytes / model.room(migration)
  } else {
    10 * blocks + 10 * bytes / migration.scratch_size
  }

  with_no_limit + (migration.copy_limit.map(limit => 3 * bytes / limit) else 0)
}

pub fn expect_a_short_plan(migration: Migration) {
  expect verified_steps(migration).size <= figure_for(migration)
}

// With no cycle, a block is only parked to make room for itself, so all of its steps name it.
pub fn expect_little_wear(migration: Migration) {
  steps = verified_steps(migration)
  for index, move in migration.moves {
    if move.from == move.to { continue }
    own = steps.filter(step => step.block == index)
    parks = own.filter(step => step.kind == :park)
    expect parks.all(park => is_own_park(park, migration))
    expect own.size + parks.size <= move.size.ceil_div((move.to - move.from).abs())
  }
}
