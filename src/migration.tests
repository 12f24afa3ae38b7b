import ./samples { pictured, random_migration }

test "pairs blocks by name" {
  expect pictured("aab.c", "b.aac").moves == [
    Move { name: "b", from: 2, to: 0, size: 1 },
    Move { name: "a", from: 0, to: 2, size: 2 },
    Move { name: "c", from: 4, to: 4, size: 1 },
  ]
}

fn mismatch(before: Str, after: Str) -> Mismatch? {
  _ = pictured(before, after) catch Mismatch(reason) { return reason }
  none
}

test "refuses layouts that don't describe the same blocks" {
  expect mismatch("a.", "a..") == :regions(2, 3)
  expect mismatch("ab", "a.") == :only_in_old("b")
  expect mismatch("a.", "ab") == :only_in_new("b")
  expect mismatch("a.", "aa") == :sizes("a", 1, 2)
}

test "a refusal says which layout has which size" {
  expect mismatch("a.", "a..")?.message()
    == "the region's size is 2 in the old layout, but 3 in the new one"
  expect mismatch("a.", "aa")?.message() == "a's size is 1 in the old layout, but 2 in the new one"
}

test "a move is obstructed by just the other blocks that lie on its target" (seed: Int) {
  migration = random_migration(seed)
  for index, move in migration.moves {
    var expected = List<Size>()
    for at in move.to..move.to + move.size {
      owner = migration.moves.find_where(other => other.from <= at < other.from + other.size)
      if owner is some(other) and other != index { expected.push_unique(other) }
    }

    expect migration.obstructions(index) == expected
  }
}
