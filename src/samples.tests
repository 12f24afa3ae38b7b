// Migrations for the other tests to use.
import random
import ./layout { Block, Layout }
import ./migration { CopyLimit, Migration, Move }

// Only the parser can make a Layout, so this writes the blocks as text, in this order, and reads
// it.
pub fn layout_of(region_size: Int, blocks: [Block]) -> Layout {
  var text = "region {region_size}\n"
  for block in blocks { text.add("{block.name} {block.offset} {block.size}\n") }
  layout.parse(text)
}

// Returns the layout that a picture shows. It has a letter for each byte, as in "aab..c".
fn layout_in(picture: Str) -> Layout {
  var blocks = List<Block>(), offset = 0
  for run in picture.bytes.chunks_by(byte => byte) {
    if run[0] != '.' {
      blocks.push(Block { name: "{Char(run[0])}", offset, size: run.size })
    }

    offset += run.size
  }

  layout_of(picture.size, blocks)
}

// Returns the migration from one picture's layout to another's.
pub fn pictured(
  before: Str,
  after: Str,
  scratch: Size = 0,
  resumable: Bool = false,
  limit: CopyLimit? = none,
) -> Migration {
  Migration(layout_in(before), layout_in(after), scratch, resumable, limit)
}

// Returns every different order of the parts, joined.
pub fn arrangements(parts: [Str]) -> List<Text> {
  if parts.is_empty() { return [""] }
  var found = List<Text>()
  for i, part in parts {
    for rest in arrangements(parts[..i] + parts[i + 1..]) { found.push_unique("{part}{rest}") }
  }

  found
}

// Returns up to 8 blocks in a nearly full region. The new layout either shuffles them or swaps a
// few, which tends to leave some in place.
pub fn random_migration(seed: Int, resumable: Bool = false) -> Migration {
  var rng = random.new(seed), parts = List<Text>()
  longest = [2, 5, 20][rng.below(3)]
  for name in "abcdefgh".first_bytes(1 + rng.below(8)).chars {
    parts.push("{name}".repeat(1 + rng.below(longest)))
  }

  for _ in 0..rng.below(4) { parts.push(".".repeat(1 + rng.below(3))) }
  rng.shuffle(edit parts)
  before = parts.join("")
  if rng.chance(0.5) {
    rng.shuffle(edit parts)
  } else {
    for _ in 0..rng.below(3) { parts.swap(rng.below(parts.size), rng.below(parts.size)) }
  }

  pictured(before, parts.join(""), [0, 1, 3, 8, 100][rng.below(5)], resumable)
}

// Returns a number from 1 to about `most`, and is as likely to give a short one as a long one.
fn of_any_length(edit rng: random.Rng, most: Int) -> Int {
  F64(most + 1).pow(rng.float()).to_int_clamped(1, most)
}

// Splits `total` at random into this many parts, which may be empty.
fn split(edit rng: random.Rng, total: Int, count: Int) -> List<Int> {
  var cuts: List<Int> = [0, total]
  for _ in 1..count { cuts.push(rng.between(0, total)) }
  cuts.sort()
  List.filled_by(count, i => cuts[i + 1] - cuts[i])
}

// Lays the blocks out in this order. The free bytes are scattered, or all in one place.
fn with_random_gaps(edit rng: random.Rng, sizes: [Int], order: [Int], free: Int) -> Layout {
  var gaps = List.filled(order.size + 1, 0)
  match rng.below(3) {
    0 => gaps = split(edit rng, free, gaps.size)
    1 => gaps[rng.below(gaps.size)] = free
    else => gaps[rng.below(2) * order.size] = free
  }

  var blocks = List<Block>(), offset = 0
  for i, index in order {
    blocks.push(Block { name: "b{index}", offset: offset + gaps[i], size: sizes[index] })
    offset += gaps[i] + sizes[index]
  }

  layout_of(sizes.sum() + free, blocks)
}

// Lays blocks with these names and sizes end to end from offset 0. Any free bytes come after them.
pub fn packed(named_sizes: [(Text, Int)], free: Int = 0) -> Layout {
  var blocks = List<Block>(), offset = 0
  for (name, size) in named_sizes {
    blocks.push(Block { name, offset, size })
    offset += size
  }

  layout_of(offset + free, blocks)
}

// Returns the blocks of two layouts. In the first, each record is followed by its checksum. The
// second gathers them in front of the log, which shifts by a little more than their size.
pub fn gathering(
  count: Int,
  record_size: Int,
  checksum_size: Int,
  log_size: Int,
) -> (List<(Text, Int)>, List<(Text, Int)>) {
  records = List<(Text, Int)>.filled_by(count, i => ("r{i + 1}", record_size))
  checksums = List<(Text, Int)>.filled_by(count, i => ("c{i + 1}", checksum_size))
  size = count * record_size
  var before: List<(Text, Int)> = [("trips", 2 * size), ("log", log_size)]
  for i in 0..count { before.extend([records[i], checksums[i]]) }
  before.extend([("cfg", size), ("gps", size)])
  var after: List<(Text, Int)> = [("cfg", size)]
  after.extend(records + checksums)
  after.extend([("gps", size), ("log", log_size), ("trips", 2 * size)])
  (before, after)
}

// Returns 20 shuffled blocks in 1 MB, with 256 bytes free and 4 KB of scratch.
pub fn ordinary_migration(seed: Int) -> Migration {
  var rng = random.new(seed), order = List.filled_by(20, i => Int(i))
  sizes = split(edit rng, (1 << 20) - 256 - 20, 20).map(size => size + 1)
  before = with_random_gaps(edit rng, sizes, order, 256)
  rng.shuffle(edit order)
  Migration(before, with_random_gaps(edit rng, sizes, order, 256), 4096)
}

// Returns up to 20 blocks, with at least 256 bytes of scratch. It favors what makes holes narrow:
// small gaps, tiny blocks among large ones, and sizes that are nearly equal or nearly multiples.
pub fn awkward_migration(seed: Int) -> Migration {
  var rng = random.new(seed)
  count = if rng.chance(0.5) { 20 } else { rng.between(2, 20) }
  scratch = 255 + of_any_length(edit rng, 1 << 24)
  usual = scratch * rng.between(1, 300) / count
  jitter = of_any_length(edit rng, 2 * scratch)
  style = rng.below(5)
  sizes = List.filled_by(count, _ => match style {
    0 => rng.between(1, 2 * usual)
    1 => of_any_length(edit rng, 6 * usual)
    2 => usual + rng.below(jitter)
    3 => usual / 3 * rng.between(1, 5) + rng.below(jitter)
    else => if rng.chance(0.3) {
      of_any_length(edit rng, scratch)
    } else {
      rng.between(1, 2 * usual)
    }
  })

  free = if rng.chance(0.25) { 0 } else { of_any_length(edit rng, 4 * scratch) }
  var order = List.filled_by(count, i => Int(i))
  before = with_random_gaps(edit rng, sizes, order, free)
  match rng.below(4) {
    0 => order.reverse()
    1 => for _ in 0..=rng.below(8) { order.swap(rng.below(count), rng.below(count)) }
    else => rng.shuffle(edit order)
  }

  Migration(before, with_random_gaps(edit rng, sizes, order, free), scratch)
}

// Returns up to 20 blocks, where large ones shift a little because the small ones between them
// are shuffled. So the large ones have to slide while a cycle is open.
pub fn sliding_migration(seed: Int) -> Migration {
  var rng = random.new(seed)
  count = rng.between(3, 20)
  scratch = 255 + of_any_length(edit rng, 1 << 16)
  small = of_any_length(edit rng, 8 * scratch)
  jitter = of_any_length(edit rng, scratch)
  is_large = List.filled_by(count, _ => rng.chance(0.3))
  sizes = is_large.map(large => if large {
    rng.between(1, 100 * scratch)
  } else {
    small + rng.below(jitter)
  })

  free = rng.below(2) * of_any_length(edit rng, 4 * scratch)
  var order = List.filled_by(count, i => Int(i))
  before = with_random_gaps(edit rng, sizes, order, free)
  for _ in 0..2 * count {
    (i, j) = (rng.below(count), rng.below(count))
    if not is_large[i] and not is_large[j] { order.swap(i, j) }
  }

  Migration(before, with_random_gaps(edit rng, sizes, order, free), scratch)
}

// Returns up to 20 blocks that are gathered in front of a log, or spread out again, in either
// direction. The records often take about all of the allowance, or the half that a small slide
// leaves, so one park's hole is split at each of them. Every size is a multiple of `unit`.
pub fn gathering_migration(seed: Int, resumable: Bool = false, unit: Int = 1) -> Migration {
  var rng = random.new(seed)
  has_slide = resumable and rng.chance(0.8)
  count = (if has_slide { 7 } else { 8 }) - rng.below(2) * rng.below(3)
  record_size = 63 + of_any_length(edit rng, 4096)
  fit = count * record_size * (if has_slide { 2 } else { 1 })
  scratch = match rng.below(4) {
    0 => rng.between(256, 4 * fit)
    1 => fit
    else => fit - rng.below(record_size)
  }

  log_size = rng.between(20 * scratch, 300 * scratch)
  var (was, now) = gathering(count, record_size, of_any_length(edit rng, 32), log_size)
  if has_slide {
    was.extend([("id", 64), ("tag", 4)])
    now.extend([("tag", 4), ("id", 64)])
  }

  if rng.chance(0.2) { now.swap(rng.below(now.size), rng.below(now.size)) }
  if rng.chance(0.2) { swap(edit was, edit now) }
  if rng.chance(0.2) { (was, now) = (was.reversed(), now.reversed()) }
  before = packed(was.map(((name, size)) => (name, size * unit)))
  after = packed(now.map(((name, size)) => (name, size * unit)))
  Migration(before, after, scratch * unit, resumable)
}

// Returns up to 20 blocks with no cycle, for a resumable program with 1 KB or more free and little
// or no scratch. Each run of blocks trades places with a gap beside it, so few bytes are free in
// both layouts. Some gaps are a few bytes wide, and the others share what's left.
pub fn acyclic_migration(seed: Int) -> Migration {
  var rng = random.new(seed)
  count = if rng.chance(0.5) { 20 } else { rng.between(2, 20) }
  free = 1023 + of_any_length(edit rng, 1 << 14)
  run_count = rng.between(2, count)
  wide_count = rng.between(1, run_count - 1)
  var gaps = split(edit rng, free, wide_count)
  if rng.chance(0.5) { gaps.fill(free.ceil_div(wide_count)) }
  while gaps.size < run_count { gaps.push(of_any_length(edit rng, 32)) }

  var moves = List<Move>(), start = 0
  for extra in split(edit rng, count - run_count, run_count) {
    gap = gaps.remove(rng.below(gaps.size))
    (was_below, now_below) = if rng.chance(0.5) { (gap, 0) } else { (0, gap) }
    for _ in 0..=extra {
      size = if rng.chance(0.3) { rng.between(1, 100 * free) } else { 1 + rng.below(3) * gap }
      moves.push(Move {
        name: "b{moves.size}",
        from: start + was_below,
        to: start + now_below,
        size,
      })

      start += size
    }

    start += gap
  }

  (before, after) = layouts_of(moves, start)
  Migration(before, after, rng.below(2) * of_any_length(edit rng, 256), is_resumable: true)
}

// Returns the old layout and the new one, with every block `shift` bytes higher.
fn layouts_of(moves: [Move], region_size: Int, shift: Int = 0) -> (Layout, Layout) {
  before = moves.map(move => Block { name: move.name, offset: move.from + shift, size: move.size })
  after = moves.map(move => Block { name: move.name, offset: move.to + shift, size: move.size })
  (layout_of(region_size, before), layout_of(region_size, after))
}

// Returns the same moves for a resumable program. Half of the time the allowance becomes a stretch
// that's free in both layouts, at one end of the region, and little or no scratch is left.
pub fn with_room_of_either_kind(migration: Migration, seed: Int) -> Migration {
  var rng = random.new(~seed), scratch = migration.scratch_size, stretch = 0
  if rng.chance(0.5) {
    stretch = scratch
    scratch = rng.below(2) * of_any_length(edit rng, stretch)
  }

  shift = rng.below(2) * stretch
  (before, after) = layouts_of(migration.moves, migration.region_size + stretch, shift)
  Migration(before, after, scratch, is_resumable: true)
}

// Returns the same moves and options, with this copy limit.
pub fn with_limit(migration: Migration, limit: CopyLimit) -> Migration {
  (before, after) = layouts_of(migration.moves, migration.region_size)
  Migration(before, after, migration.scratch_size, migration.is_resumable, limit)
}
