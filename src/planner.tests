import ./samples { drawn }
import ./verifier

// Plans a migration, verifies the program, and returns a short line for each step.
fn outline(migration: Migration) -> List<Text> {
  verifier.verify(migration, plan(migration)).steps
    .map(step => "{step.kind.name} {step.from} {step.to} {step.size} {step.direction.name}")
}

expect outline(drawn("aa.b", "aa.b")).is_empty()
expect outline(drawn("", "")).is_empty()

test "a block slides over itself in one copy, in the safe direction" {
  expect outline(drawn("aaaa.", ".aaaa")) == ["move 0 1 4 backward"]
  expect outline(drawn(".aaaa", "aaaa.")) == ["move 1 0 4 forward"]
}

test "a move comes after those that obstruct it" {
  expect outline(drawn("aabbcc.", ".aabbcc"))
    == ["move 4 5 2 backward", "move 2 3 2 backward", "move 0 1 2 backward"]
}

test "a block isn't cut if waiting will clear its whole target" {
  expect outline(drawn("aaa.bc.d..", "...aaabcd."))
    == ["move 4 6 1 forward", "move 7 8 1 forward", "move 5 7 1 forward", "move 0 3 3 forward"]
}

test "blocks that obstruct each other go in pieces, if that needs no parking" {
  expect outline(drawn("aabb.", ".bbaa"))
    == ["move 1 4 1 forward", "move 2 1 2 forward", "move 0 3 1 forward"]
}
