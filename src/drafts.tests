// The order of the copies, what's parked, and where.
import ./layout
import ./model
import ./planner { plan }
import ./plans { outline }
import ./samples { arrangements, pictured }

// Blocks go whole if they can.

expect outline(pictured("aa.b", "aa.b")).is_empty()
expect outline(pictured("", "")).is_empty()

test "a block slides over itself in one copy, in the safe direction" {
  expect outline(pictured("aaaa.", ".aaaa")) == ["move 0 1 4 backward"]
  expect outline(pictured(".aaaa", "aaaa.")) == ["move 1 0 4 forward"]
}

test "a move comes after those that obstruct it" {
  expect outline(pictured("aabbcc.", ".aabbcc"))
    == ["move 4 5 2 backward", "move 2 3 2 backward", "move 0 1 2 backward"]
}

test "a block isn't cut if waiting will clear its whole target" {
  expect outline(pictured("aaa.bc.d..", "...aaabcd."))
    == ["move 4 6 1 forward", "move 7 8 1 forward", "move 5 7 1 forward", "move 0 3 3 forward"]
}

test "if no blocks obstruct each other in a cycle, each takes one copy" {
  pictures = arrangements(["a", "bb", "cccc", ".", ".", "."])
  for before in pictures {
    for after in pictures {
      migration = pictured(before, after)
      if model.has_an_order(migration) {
        expect plan(migration).size == migration.moves.count(move => move.from != move.to)
      }
    }
  }
}

// Holes are followed, and narrow ones are widened.

test "blocks that obstruct each other go in pieces, if that needs no parking" {
  expect outline(pictured("aabb.", ".bbaa"))
    == ["move 1 4 1 forward", "move 2 1 2 forward", "move 0 3 1 forward"]
}

test "a narrow hole is widened, if parking clears what's beside it or doubles it" {
  expect outline(pictured("aaaabbbb.", ".bbbbaaaa", scratch: 3))[0] == "park 5 9 3 forward"
  expect outline(pictured("aaaabbbb.", ".bbbbaaaa", scratch: 1))[0] == "park 7 9 1 forward"
  expect outline(pictured("aaaabbbb...", "...bbbbaaaa", scratch: 1))[0] == "park 7 11 1 forward"
}

test "a hole is filled as it is, if parking would add little to it" {
  expect outline(pictured("aaaaabbbbb...", "...bbbbbaaaaa", scratch: 1))[0] == "move 2 10 3 forward"
}

test "a narrow hole isn't threaded through a large block that's about to slide" {
  before = layout.parse("region 20024\na 8 10000\nb 10011 10000\nc 20011 13")
  after = layout.parse("region 20024\nc 0 13\na 13 10000\nb 10013 10000")
  expect outline(Migration(before, after, 0)).size == 4
}

test "a wide hole isn't threaded through a large block while a narrow one waits" {
  before = layout.parse("region 10031\na 1 9\nb 11 2\nc 15 13\nd 31 10000")
  after = layout.parse("region 10031\nc 1 13\na 14 9\nd 27 10000\nb 10028 2")
  expect outline(Migration(before, after, 0)).size <= 40
}

test "one spare byte doesn't make a large swap go a byte at a time" {
  before = layout.parse("region 16777217\na 0 8388608\nb 8388608 8388608")
  after = layout.parse("region 16777217\nb 1 8388608\na 8388609 8388608")
  expect outline(Migration(before, after, 65536)).size <= 1000
}

test "a large block that has to slide a few bytes isn't moved a few bytes at a time" {
  before = layout.parse("region 16785428\na 0 4096\nb 4096 16\nc 4112 16777216\nd 16781328 4100")
  after = layout.parse("region 16785428\nd 0 4100\nc 4100 16777216\nb 16781316 16\na 16781332 4096")
  expect outline(Migration(before, after, 8192)).size <= 20
}

// Only what's in the way is parked.

test "only what's in the way is parked, however much room there is" {
  expect outline(pictured("abbbbbb", "bbbbbba", scratch: 99))
    == ["park 0 7 1 forward", "move 1 0 6 forward", "unpark 7 6 1 forward"]
  expect outline(pictured("bbbbbbac", "cabbbbbb", scratch: 99))
    == ["park 6 8 2 forward", "move 0 2 6 backward", "unpark 9 0 1 forward", "unpark 8 1 1 forward"]
}

test "one park can carry several blocks" {
  expect outline(pictured("abccc", "cccba", scratch: 2))
    == ["park 0 5 2 forward", "move 2 0 3 forward", "unpark 6 3 1 forward", "unpark 5 4 1 forward"]
}

test "blocks that are larger than the room go through it a part at a time" {
  expect outline(pictured("aaabbb", "bbbaaa", scratch: 2)) == [
    "park 0 6 2 forward",
    "move 3 0 2 forward",
    "unpark 6 3 2 forward",
    "park 2 6 1 forward",
    "move 5 2 1 forward",
    "unpark 6 5 1 forward",
  ]
}

// A cycle's bytes go in the widest gap, unless scratch would hold more.

test "a cycle is broken in a gap if that's wide enough, and otherwise in the wider space" {
  expect outline(pictured("aabb..", "bbaa..", scratch: 9))
    == ["park 0 4 2 forward", "move 2 0 2 forward", "unpark 4 2 2 forward"]
  expect outline(pictured("aabb.", "bbaa.", scratch: 2))
    == ["park 0 5 2 forward", "move 2 0 2 forward", "unpark 5 2 2 forward"]
}

test "bytes are parked in the widest gap, wherever it is" {
  expect outline(pictured("...aabb.c..", "...bbaa.c.."))[0] == "park 3 0 2 forward"
  expect outline(pictured("..c...aabb.", "..c...bbaa."))[0] == "park 6 3 2 forward"
  expect outline(pictured(".aabb..c...", ".bbaa..c..."))[0] == "park 1 8 2 forward"
}

test "scratch is spared if it would hold no more than the gap" {
  expect outline(pictured("aabb.", "bbaa.", scratch: 1))[0] == "park 0 4 1 forward"
}
