// How a resumable program moves a block that overlaps its target.
import ./layout
import ./migration { Migration }
import ./model
import ./plans { expect_little_wear, outline }
import ./samples { arrangements, pictured, random_migration }

// A slide goes from its leading end, and all the way.

test "in a resumable program, a block slides its distance at a time, from its leading end" {
  expect outline(pictured("aaaaa..", "..aaaaa", resumable: true))
    == ["move 3 5 2 forward", "move 1 3 2 forward", "move 0 2 1 forward"]
  expect outline(pictured("..aaaaa", "aaaaa..", resumable: true))
    == ["move 2 0 2 forward", "move 4 2 2 forward", "move 6 4 1 forward"]
}

test "a slide is finished before the block that it makes way for goes" {
  expect outline(pictured("baaaaaa..c..", ".baaaaaa.c..", scratch: 3, resumable: true)) == [
    "park 4 12 3 forward",
    "unpark 12 5 3 forward",
    "park 1 12 3 forward",
    "unpark 12 2 3 forward",
    "move 0 1 1 forward",
  ]
}

// It's parked only if that saves steps.

test "a sliding block is parked just when that saves steps" {
  expect outline(pictured("aaaa..", "..aaaa", scratch: 9, resumable: true))
    == ["move 2 4 2 forward", "move 0 2 2 forward"]
  expect outline(pictured("aaaaa..", "..aaaaa", scratch: 9, resumable: true))
    == ["park 0 7 5 forward", "unpark 7 2 5 forward"]
  expect outline(pictured("..aaaaaaa", "aaaaaaa..", scratch: 6, resumable: true))
    == ["park 2 9 6 forward", "unpark 9 0 6 forward", "move 8 6 1 forward"]
  expect outline(pictured("..aaaaaaaa", "aaaaaaaa..", scratch: 5, resumable: true))
    .all(line => line.starts_with("move"))
}

test "with no cycle, a block takes its size ÷ its distance in steps, less one for each park" {
  pictures = arrangements(["a", "bbb", "cccccccc", ".", ".", "."])
  scratch = each(0, 3, 7, 8)
  for before in pictures {
    for after in pictures {
      migration = pictured(before, after, scratch, resumable: true)
      if model.has_an_order(migration) { expect_little_wear(migration) }
    }
  }
}

test "random blocks with no cycle are parked only if that saves steps" (seed: Int) {
  for round in 0..10 {
    migration = random_migration(seed *% 10 +% round, resumable: true)
    if model.has_an_order(migration) { expect_little_wear(migration) }
  }
}

// It can park in any bytes that are free at the time.

test "1 MB slides by 4 bytes through 4 KB of scratch in 512 steps" {
  low = layout.parse("region 1048580\nlog 0 1048576")
  high = layout.parse("region 1048580\nlog 4 1048576")
  expect outline(Migration(low, high, 4096, is_resumable: true)).size == 512
  expect outline(Migration(high, low, 4096, is_resumable: true)).size == 512
}

test "1 MB slides by 4 bytes through 4 KB that's free in both layouts in 512 steps" {
  low = layout.parse("region 1052676\nlog 0 1048576")
  high = layout.parse("region 1052676\nlog 4 1048576")
  expect outline(Migration(low, high, 0, is_resumable: true)).size == 512
  expect outline(Migration(high, low, 0, is_resumable: true)).size == 512
}

test "the stretch that's free in both layouts is used while the widest gap is still full" {
  // The gap is where b starts, and b has to wait for a.
  expect outline(pictured("bbbbc...aaa.d...", "....cbbbbaaad...", resumable: true))
    == ["park 8 13 3 forward", "unpark 13 9 3 forward", "move 0 5 4 forward"]
}

test "a slide parks on another block's target, and leaves it before that block goes" {
  expect outline(pictured("bbbb...aaa.", "...bbbb.aaa", resumable: true))
    == ["park 7 4 3 forward", "unpark 4 8 3 forward", "move 1 4 3 forward", "move 0 3 1 forward"]
}

test "a block slides through 64 KB that's free, though not in both layouts" {
  before = layout.parse("region 2162692\nb 0 1048576\na 1114112 1048576")
  after = layout.parse("region 2162692\nb 65536 1048576\na 1114116 1048576")
  expect outline(Migration(before, after, 0, is_resumable: true)).size <= 100
}

test "a slide doesn't park where its own bytes are going" {
  expect outline(pictured("aaaaaaaa......", "..aaaaaaaa....", resumable: true))
    .all(line => line.starts_with("move"))
}
