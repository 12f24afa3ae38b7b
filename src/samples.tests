// Migrations for the other tests to use.
import random
import ./layout
import ./migration { Migration }

// Turns a picture with a letter for each byte, such as "aab..c", into the text of a layout.
pub fn layout_text(picture: Str) -> Text {
  var text = "region {picture.size}\n", offset = 0
  for run in picture.bytes.chunks_by(byte => byte) {
    if run[0] != '.' { text.add("{Char(run[0])} {offset} {run.size}\n") }
    offset += run.size
  }

  text
}

pub fn drawn(before: Str, after: Str, scratch: Size = 0) -> Migration {
  Migration(layout.parse(layout_text(before)), layout.parse(layout_text(after)), scratch)
}

// Returns up to 8 blocks in a nearly full region. The new layout either shuffles them or swaps a
// few, which tends to leave some in place.
pub fn random_migration(seed: Int) -> Migration {
  var rng = random.new(seed), parts = List<Text>()
  longest = [2, 5, 20][rng.below(3)]
  for name in "abcdefgh".first_bytes(1 + rng.below(8)).chars {
    parts.push("{name}".repeat(1 + rng.below(longest)))
  }

  for _ in 0..rng.below(4) { parts.push(".".repeat(1 + rng.below(3))) }
  rng.shuffle(edit parts)
  before = parts.join("")
  if rng.chance(0.5) {
    rng.shuffle(edit parts)
  } else {
    for _ in 0..rng.below(3) { parts.swap(rng.below(parts.size), rng.below(parts.size)) }
  }

  drawn(before, parts.join(""), [0, 1, 3, 8, 100][rng.below(5)])
}
