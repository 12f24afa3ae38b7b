import random
import ./layout { Block }
import ./migration { Move }
import ./model
import ./program
import ./samples {
  acyclic_migration, awkward_migration, pictured, packed, gathering, gathering_migration, layout_of,
  ordinary_migration, random_migration, sliding_migration, with_limit, with_room_of_either_kind,
}
import ./spans { Span }
import ./verifier

// Plans a migration, and returns its steps once they're verified.
fn verified_steps(migration: Migration) -> List<Step> {
  verifier.verify(migration, plan(migration)).steps
}

// Says whether the step parks only bytes of the block that it makes room for, as a slide does.
fn is_own_park(step: Step, migration: Migration) -> Bool {
  move = migration.moves[step.block]
  step.kind == :park and move.from <= step.from and step.from + step.size <= move.from + move.size
}

// Returns a short line for each verified step.
fn outline(migration: Migration) -> List<Text> {
  verified_steps(migration)
    .map(step => "{step.kind.name} {step.from} {step.to} {step.size} {step.direction.name}")
}

expect outline(pictured("aa.b", "aa.b")).is_empty()
expect outline(pictured("", "")).is_empty()

test "a block slides over itself in one copy, in the safe direction" {
  expect outline(pictured("aaaa.", ".aaaa")) == ["move 0 1 4 backward"]
  expect outline(pictured(".aaaa", "aaaa.")) == ["move 1 0 4 forward"]
}

test "in a resumable program, a block slides its distance at a time, from its leading end" {
  expect outline(pictured("aaaaa..", "..aaaaa", resumable: true))
    == ["move 3 5 2 forward", "move 1 3 2 forward", "move 0 2 1 forward"]
  expect outline(pictured("..aaaaa", "aaaaa..", resumable: true))
    == ["move 2 0 2 forward", "move 4 2 2 forward", "move 6 4 1 forward"]
}

test "a sliding block is parked just when that saves steps" {
  expect outline(pictured("aaaa..", "..aaaa", scratch: 9, resumable: true))
    == ["move 2 4 2 forward", "move 0 2 2 forward"]
  expect outline(pictured("aaaaa..", "..aaaaa", scratch: 9, resumable: true))
    == ["park 0 7 5 forward", "unpark 7 2 5 forward"]
  expect outline(pictured("..aaaaaaa", "aaaaaaa..", scratch: 6, resumable: true))
    == ["park 2 9 6 forward", "unpark 9 0 6 forward", "move 8 6 1 forward"]
  expect outline(pictured("..aaaaaaaa", "aaaaaaaa..", scratch: 5, resumable: true))
    .all(line => line.starts_with("move"))
}

test "a slide is finished before the block that it makes way for goes" {
  expect outline(pictured("baaaaaa..c..", ".baaaaaa.c..", scratch: 3, resumable: true)) == [
    "park 4 12 3 forward",
    "unpark 12 5 3 forward",
    "park 1 12 3 forward",
    "unpark 12 2 3 forward",
    "move 0 1 1 forward",
  ]
}

test "a move comes after those that obstruct it" {
  expect outline(pictured("aabbcc.", ".aabbcc"))
    == ["move 4 5 2 backward", "move 2 3 2 backward", "move 0 1 2 backward"]
}

test "a block isn't cut if waiting will clear its whole target" {
  expect outline(pictured("aaa.bc.d..", "...aaabcd."))
    == ["move 4 6 1 forward", "move 7 8 1 forward", "move 5 7 1 forward", "move 0 3 3 forward"]
}

test "a narrow hole isn't threaded through a large block that's about to slide" {
  before = layout.parse("region 20024\na 8 10000\nb 10011 10000\nc 20011 13")
  after = layout.parse("region 20024\nc 0 13\na 13 10000\nb 10013 10000")
  expect outline(Migration(before, after, 0)).size == 4
}

test "a wide hole isn't threaded through a large block while a narrow one waits" {
  before = layout.parse("region 10031\na 1 9\nb 11 2\nc 15 13\nd 31 10000")
  after = layout.parse("region 10031\nc 1 13\na 14 9\nd 27 10000\nb 10028 2")
  expect outline(Migration(before, after, 0)).size <= 40
}

test "blocks that obstruct each other go in pieces, if that needs no parking" {
  expect outline(pictured("aabb.", ".bbaa"))
    == ["move 1 4 1 forward", "move 2 1 2 forward", "move 0 3 1 forward"]
}

test "a narrow hole is widened, if parking clears what's beside it or doubles it" {
  expect outline(pictured("aaaabbbb.", ".bbbbaaaa", scratch: 3))[0] == "park 5 9 3 forward"
  expect outline(pictured("aaaabbbb.", ".bbbbaaaa", scratch: 1))[0] == "park 7 9 1 forward"
  expect outline(pictured("aaaabbbb...", "...bbbbaaaa", scratch: 1))[0] == "park 7 11 1 forward"
}

test "a hole is filled as it is, if parking would add little to it" {
  expect outline(pictured("aaaaabbbbb...", "...bbbbbaaaaa", scratch: 1))[0] == "move 2 10 3 forward"
}

test "a cycle is broken in a gap if that's wide enough, and otherwise in the wider space" {
  expect outline(pictured("aabb..", "bbaa..", scratch: 9))
    == ["park 0 4 2 forward", "move 2 0 2 forward", "unpark 4 2 2 forward"]
  expect outline(pictured("aabb.", "bbaa.", scratch: 2))
    == ["park 0 5 2 forward", "move 2 0 2 forward", "unpark 5 2 2 forward"]
}

test "bytes are parked in the widest gap, wherever it is" {
  expect outline(pictured("...aabb.c..", "...bbaa.c.."))[0] == "park 3 0 2 forward"
  expect outline(pictured("..c...aabb.", "..c...bbaa."))[0] == "park 6 3 2 forward"
  expect outline(pictured(".aabb..c...", ".bbaa..c..."))[0] == "park 1 8 2 forward"
}

test "scratch is spared if it would hold no more than the gap" {
  expect outline(pictured("aabb.", "bbaa.", scratch: 1))[0] == "park 0 4 1 forward"
}

test "only what's in the way is parked, however much room there is" {
  expect outline(pictured("abbbbbb", "bbbbbba", scratch: 99))
    == ["park 0 7 1 forward", "move 1 0 6 forward", "unpark 7 6 1 forward"]
  expect outline(pictured("bbbbbbac", "cabbbbbb", scratch: 99))
    == ["park 6 8 2 forward", "move 0 2 6 backward", "unpark 9 0 1 forward", "unpark 8 1 1 forward"]
}

test "one park can carry several blocks" {
  expect outline(pictured("abccc", "cccba", scratch: 2))
    == ["park 0 5 2 forward", "move 2 0 3 forward", "unpark 6 3 1 forward", "unpark 5 4 1 forward"]
}

test "blocks that are larger than the room go through it a part at a time" {
  expect outline(pictured("aaabbb", "bbbaaa", scratch: 2)) == [
    "park 0 6 2 forward",
    "move 3 0 2 forward",
    "unpark 6 3 2 forward",
    "park 2 6 1 forward",
    "move 5 2 1 forward",
    "unpark 6 5 1 forward",
  ]
}

test "one spare byte doesn't make a large swap go a byte at a time" {
  before = layout.parse("region 16777217\na 0 8388608\nb 8388608 8388608")
  after = layout.parse("region 16777217\nb 1 8388608\na 8388609 8388608")
  expect outline(Migration(before, after, 65536)).size <= 1000
}

test "a large block that has to slide a few bytes isn't moved a few bytes at a time" {
  before = layout.parse("region 16785428\na 0 4096\nb 4096 16\nc 4112 16777216\nd 16781328 4100")
  after = layout.parse("region 16785428\nd 0 4100\nc 4100 16777216\nb 16781316 16\na 16781332 4096")
  expect outline(Migration(before, after, 8192)).size <= 20
}

expect plan(pictured("ab", "ba")) fails Impossible {}

// The kinds of place that a park can go to.
type Site = widest_gap | free_in_both | elsewhere_in_region | scratch

// Returns the new layout's widest gap, or each of them if there's a tie.
fn widest_gaps(migration: Migration) -> List<Span> {
  sizes = model.gap_sizes(migration)
  widest = sizes.max() else 0
  List
    .filled_by(sizes.size, start => Span { start, end: start + sizes[start] })
    .filter(gap => gap.size() == widest)
}

fn site_of(park: Step, migration: Migration) -> Site {
  end = park.to + park.size
  if park.to >= migration.region_size { return :scratch }
  if widest_gaps(migration).any(gap => gap.start <= park.to and end <= gap.end) {
    return :widest_gap
  }

  if model.free_in_both(migration)[park.to..end].all(free => free) { return :free_in_both }
  :elsewhere_in_region
}

// Returns the most that the widest gap could hold. The planner may choose any of those that tie.
fn space_in_gap(migration: Migration, is_free: [Bool]) -> Int {
  widest_gaps(migration).map(gap => model.longest_run(is_free[gap.start..gap.end])).min() else 0
}

// Returns the most of the region that a resumable program may keep for slides. That's the top half
// of the first of the widest stretches that are free in both layouts, unless scratch is wider.
fn kept_for_slides(migration: Migration) -> Span {
  in_both = model.free_in_both(migration)
  size = model.longest_run(in_both)
  var end = 0
  while model.longest_run(in_both[..end]) < size { end += 1 }
  Span { start: if size >= migration.scratch_size { end - size / 2 } else { end }, end }
}

fn expect_to_park_in_the_best_place(migration: Migration, earlier: [Step], park: Step) {
  is_slide = migration.is_resumable and is_own_park(park, migration)
  var is_free = model.free_bytes(migration, earlier)
  match site_of(park, migration) {
    :widest_gap => {}
    :free_in_both => expect migration.is_resumable

    // Only a slide goes there, and only if it's wider than what's free of the gap and of scratch.
    :elsewhere_in_region => {
      onward = is_free[park.to..migration.region_size]
      width = onward.find(false) else onward.size
      expect is_slide
      expect width > space_in_gap(migration, is_free)
      expect width > model.longest_run(is_free[migration.region_size..])
    }

    // Scratch is spared if the part of the gap that this park may use would hold it.
    :scratch => {
      if migration.is_resumable and not is_slide {
        kept = kept_for_slides(migration)
        is_free[kept.start..kept.end].fill(false)
      }

      expect park.size > space_in_gap(migration, is_free)
    }
  }
}

fn expect_a_good_plan(migration: Migration) {
  if model.is_impossible(migration) {
    expect plan(migration) fails Impossible {}
    return
  }

  steps = verified_steps(migration)
  expect model.broken_rule(migration, steps) is none
  for index, step in steps {
    if step.kind != :park { continue }
    expect_to_park_in_the_best_place(migration, steps[..index], step)

    // A park clears some of the target of the block that it names. It takes nothing else, unless
    // it's the end of a slide, and takes all that's left of that block.
    move = migration.moves[step.block]
    end = step.from + step.size
    expect move.to < end and step.from < move.to + move.size
    expect (move.to <= step.from and end <= move.to + move.size)
      or (migration.is_resumable and is_own_park(step, migration))
  }

  // Each byte that has to move is copied once, or twice if it's parked.
  moved = bytes_that_move(migration)
  parked = program.bytes_copied(steps, :park)
  expect program.bytes_copied(steps, :unpark) == parked
  expect program.bytes_copied(steps, :move) == moved - parked
}

// Returns every different order of the parts, joined.
fn arrangements(parts: [Str]) -> List<Text> {
  if parts.is_empty() { return [""] }
  var found = List<Text>()
  for i, part in parts {
    for rest in arrangements(parts[..i] + parts[i + 1..]) { found.push_unique("{part}{rest}") }
  }

  found
}

test "every rearrangement of a few small blocks keeps every rule" {
  parts =
    each("a bb ccc dddd", "a bb ccc . .", "aa bb ccccc .", "aaaaaaa bbbbb . ....").words().list()
  scratch = each(0, 1, 2, 4)
  resumable = each(false, true)
  pictures = arrangements(parts)
  for before in pictures {
    for after in pictures {
      expect_a_good_plan(pictured(before, after, scratch, resumable))
    }
  }
}

test "random migrations keep every rule" (seed: Int) {
  for round in 0..10 {
    for resumable in [false, true] {
      expect_a_good_plan(random_migration(seed *% 10 +% round, resumable))
    }
  }
}

test "however the power is cut, a resumable program ends with every block intact" (seed: Int) {
  migration = random_migration(seed, resumable: true)
  steps = plan(migration) catch _ { return }
  memory = model.memory_after_cuts(migration, steps, steps.size, seed)
  for move in migration.moves {
    expect memory[move.to..move.to + move.size] == List.filled_by(move.size, i => move.from + i)
  }
}

test "a cycle uses scratch while half of a free stretch is kept for slides" {
  (before, after) = each(
    ("ffffddddd.......gggeeeebbaaaacc", "ffffeeee.......gggdddddbbaaaacc"),
    (
      "......caaaaaaaaaaddddhhhhhhhhhhggggbbbbfffffffffffffffffeeeeeeeeeeeee",
      "......aaaaaaaaaacddddbbbbgggghhhhhhhhhhfffffffffffffffffeeeeeeeeeeeee",
    ),
  )

  migration = pictured(before, after, scratch: 1, resumable: true)
  expect_a_good_plan(migration)

  // The gap would have held this park, if none of it were kept.
  steps = plan(migration)
  index =
    steps.find_where(step => step.to >= migration.region_size) else panic("scratch isn't used")
  expect steps[index].size <= space_in_gap(migration, model.free_bytes(migration, steps[..index]))
}

fn bytes_that_move(migration: Migration) -> Int {
  migration.moves.sum(move => if move.from == move.to { 0 } else { move.size })
}

// Returns the README's figure for the most steps. The planner has its own, which this checks.
fn figure_for(migration: Migration) -> Int {
  blocks = migration.moves.count(move => move.from != move.to)
  bytes = bytes_that_move(migration)
  with_no_limit = if migration.is_resumable {
    20 * blocks + 20 * bytes / model.room(migration)
  } else {
    10 * blocks + 10 * bytes / migration.scratch_size
  }

  with_no_limit + (migration.copy_limit.map(limit => 3 * bytes / limit) else 0)
}

fn expect_a_short_plan(migration: Migration) {
  expect verified_steps(migration).size <= figure_for(migration)
}

test "a program is short, however narrow the gaps and however odd the offsets" (seed: Int) {
  expect_a_short_plan(awkward_migration(seed))
}

test "ordinary layouts take few steps, and cost within 10% of the bytes that move" {
  for seed in 0..40 {
    migration = ordinary_migration(seed)
    expect_a_short_plan(migration)
    cost = plan(migration).sum(step => step.size)
    expect cost * 10 <= bytes_that_move(migration) * 11
  }
}

test "records and checksums that are gathered in front of a log keep to the figure" {
  (was, now) = gathering(8, 512, 4, 1 << 20)
  (before, after) = (packed(was), packed(now))
  expect outline(Migration(before, after, 4096)).size <= 2810
  expect outline(Migration(before, after, 4096, copy_limit: 4096)).size <= 3593
}

test "they keep to the resumable figure, though room is held back for a small slide" {
  var (was, now) = gathering(7, 512, 4, 1 << 20)
  was.extend([("id", 64), ("tag", 4)])
  now.extend([("tag", 4), ("id", 64)])
  (before, after) = (packed(was), packed(now))
  expect outline(Migration(before, after, 7168, is_resumable: true)).size <= 3375
  expect outline(Migration(before, after, 7168, is_resumable: true, copy_limit: 65536)).size <= 3424
}

test "a resumable program is short, with room of either kind" (seed: Int) {
  expect_a_short_plan(with_room_of_either_kind(awkward_migration(seed), seed))
  expect_a_short_plan(with_room_of_either_kind(sliding_migration(seed), seed))
}

test "a program is short, though a run of small blocks splits its holes" (seed: Int) {
  set_time_limit(120s)
  for round in 0..2 {
    expect_a_short_plan(gathering_migration(seed *% 2 +% round))
    resumable = gathering_migration(seed *% 2 +% round, resumable: true)
    expect_a_short_plan(with_room_of_either_kind(resumable, seed *% 2 +% round))
  }
}

test "a program is short, though half of the room is held back when it's planned again" {
  // The room is twice the records' size, and is either scratch or free in both layouts.
  (record_size, checksum_size, log_size, first_record, scratch, free) = each(
    (1544, 2, 6128188, 5, 0, 21616),
    (4080, 1, 5292938, 4, 57120, 0),
    (3584, 29, 3684491, 5, 50176, 0),
  )

  var (was, now) = gathering(7, record_size, checksum_size, log_size)
  was.extend([("id", 64), ("tag", 4)])
  now.extend([("tag", 4), ("id", 64)])
  now.swap(0, first_record)
  migration = Migration(packed(was, free), packed(now, free), scratch, is_resumable: true)
  expect_a_short_plan(migration)

  parking = Parking(migration)
  expect parking.capacity_for_cycles() < parking.capacity
  expect first_draft(migration, parking).copies.size > figure_for(migration)
}

// A search found this one.
test "a program is short, though it isn't with holes that take all of the room or half of it" {
  sizes = [
    16256, 5601573, 1, 1016, 1, 1016, 1, 1016, 1, 1016, 1, 1016, 1, 1016, 1, 982, 39, 7784, 1360,
    8128,
  ]
  order = [11, 5, 15, 13, 3, 9, 17, 7, 18, 16, 6, 2, 4, 14, 19, 12, 10, 8, 1, 0]
  blocks = List<(Text, Int)>.filled_by(sizes.size, i => ("b{i}", sizes[i]))
  expect_a_short_plan(Migration(packed(blocks), packed(order.map(i => blocks[i])), 8127))
}

test "a program that's planned again is as aligned as its blocks" (seed: Int) {
  steps = plan(gathering_migration(seed, each(false, true), unit))
  expect are_aligned(steps)
}

test "a limit makes no difference to which plan is kept" (seed: Int) {
  unlimited = gathering_migration(seed, each(false, true))
  copies = plan(unlimited)
  longest = copies.map(step => step.size).max() else 1
  expect plan(with_limit(unlimited, longest)) == copies

  // A limit can change how a block is parked for its own slide, but not what's parked for others.
  limit = unlimited.scratch_size / 7
  expect bytes_parked_for_others(unlimited, plan(with_limit(unlimited, limit)))
    == bytes_parked_for_others(unlimited, copies)
}

fn bytes_parked_for_others(migration: Migration, steps: [Step]) -> Int {
  steps
    .filter(step => step.kind == :park and not is_own_park(step, migration))
    .sum(park => park.size)
}

test "with no cycle, a resumable program is short wherever the free bytes lie" (seed: Int) {
  migration = acyclic_migration(seed)
  expect model.has_an_order(migration)
  expect_a_short_plan(migration)
  expect_little_wear(migration)
  expect_a_short_plan(with_random_limit(migration, seed))
}

test "a resumable program keeps blocks aligned, whatever room it holds back" {
  (before, after) = (magnified("aaaaabbbbbbbbbcccccc"), magnified("ccccccbbbbbbbbbaaaaa"))
  steps = plan(pictured(before, after, unit * each(1..12), resumable: true))
  expect are_aligned(steps)
}

test "ordinary layouts have short resumable programs" {
  for seed in 0..40 {
    expect_a_short_plan(with_room_of_either_kind(ordinary_migration(seed), seed))
  }
}

test "a large block can slide while a cycle's bytes are parked" {
  before = layout.parse("region 1056772\na 0 4096\nb 4096 1048576\nc 1052672 4100")
  after = layout.parse("region 1056772\nc 0 4100\nb 4100 1048576\na 1052676 4096")
  expect_a_short_plan(Migration(before, after, each(256, 4096, 4100, 4104), is_resumable: true))
}

test "if no blocks obstruct each other in a cycle, each takes one copy" {
  pictures = arrangements(["a", "bb", "cccc", ".", ".", "."])
  for before in pictures {
    for after in pictures {
      migration = pictured(before, after)
      if model.has_an_order(migration) {
        expect plan(migration).size == migration.moves.count(move => move.from != move.to)
      }
    }
  }
}

// With no cycle, a block is only parked to make room for itself, so all of its steps name it.
fn expect_little_wear(migration: Migration) {
  steps = verified_steps(migration)
  for index, move in migration.moves {
    if move.from == move.to { continue }
    own = steps.filter(step => step.block == index)
    parks = own.filter(step => step.kind == :park)
    expect parks.all(park => is_own_park(park, migration))
    expect own.size + parks.size <= move.size.ceil_div((move.to - move.from).abs())
  }
}

test "with no cycle, a block takes its size ÷ its distance in steps, less one for each park" {
  pictures = arrangements(["a", "bbb", "cccccccc", ".", ".", "."])
  scratch = each(0, 3, 7, 8)
  for before in pictures {
    for after in pictures {
      migration = pictured(before, after, scratch, resumable: true)
      if model.has_an_order(migration) { expect_little_wear(migration) }
    }
  }
}

test "random blocks with no cycle are parked only if that saves steps" (seed: Int) {
  for round in 0..10 {
    migration = random_migration(seed *% 10 +% round, resumable: true)
    if model.has_an_order(migration) { expect_little_wear(migration) }
  }
}

test "1 MB slides by 4 bytes through 4 KB that's free in both layouts in 512 steps" {
  low = layout.parse("region 1052676\nlog 0 1048576")
  high = layout.parse("region 1052676\nlog 4 1048576")
  expect outline(Migration(low, high, 0, is_resumable: true)).size == 512
  expect outline(Migration(high, low, 0, is_resumable: true)).size == 512
}

test "the stretch that's free in both layouts is used while the widest gap is still full" {
  // The gap is where b starts, and b has to wait for a.
  expect outline(pictured("bbbbc...aaa.d...", "....cbbbbaaad...", resumable: true))
    == ["park 8 13 3 forward", "unpark 13 9 3 forward", "move 0 5 4 forward"]
}

test "1 MB slides by 4 bytes through 4 KB of scratch in 512 steps" {
  low = layout.parse("region 1048580\nlog 0 1048576")
  high = layout.parse("region 1048580\nlog 4 1048576")
  expect outline(Migration(low, high, 4096, is_resumable: true)).size == 512
  expect outline(Migration(high, low, 4096, is_resumable: true)).size == 512
}

test "a slide parks on another block's target, and leaves it before that block goes" {
  expect outline(pictured("bbbb...aaa.", "...bbbb.aaa", resumable: true))
    == ["park 7 4 3 forward", "unpark 4 8 3 forward", "move 1 4 3 forward", "move 0 3 1 forward"]
}

test "a slide doesn't park where its own bytes are going" {
  expect outline(pictured("aaaaaaaa......", "..aaaaaaaa....", resumable: true))
    .all(line => line.starts_with("move"))
}

test "a block slides through 64 KB that's free, though not in both layouts" {
  before = layout.parse("region 2162692\nb 0 1048576\na 1114112 1048576")
  after = layout.parse("region 2162692\nb 65536 1048576\na 1114116 1048576")
  expect outline(Migration(before, after, 0, is_resumable: true)).size <= 100
}

test "the order of a layout's lines doesn't change the program" (seed: Int) {
  resumable = each(false, true)
  migration = random_migration(seed, resumable)
  steps = plan(migration) catch _ { return }
  var before =
    migration.moves.map(move => Block { name: move.name, offset: move.from, size: move.size })
  var after =
    migration.moves.map(move => Block { name: move.name, offset: move.to, size: move.size })
  var rng = random.new(seed)
  rng.shuffle(edit before)
  rng.shuffle(edit after)
  (was, now) = (layout_of(migration.region_size, before), layout_of(migration.region_size, after))
  expect plan(Migration(was, now, migration.scratch_size, resumable)) == steps
}

const unit = 8  // The blocks in the tests of alignment are aligned to this many bytes.

fn magnified(picture: Str) -> Text { picture.char_list().map(c => "{c}".repeat(unit)).join("") }

fn are_aligned(steps: [Step]) -> Bool {
  steps.all(step => step.from % unit == 0 and step.to % unit == 0 and step.size % unit == 0)
}

test "blocks that are aligned move in aligned steps" {
  pictures = arrangements(each("a bb ccccc .", "aaaaaaa bbbbb . ....").words().list())
  scratch = unit * each(0, 2, 3, 7)
  resumable = each(false, true)
  for before in pictures {
    for after in pictures {
      steps = plan(pictured(magnified(before), magnified(after), scratch, resumable))
      expect are_aligned(steps)
    }
  }
}

test "a long copy goes in parts, in its own direction, and the short part is the last" {
  expect outline(pictured(".aaaaa", "aaaaa.", limit: 2))
    == ["move 1 0 2 forward", "move 3 2 2 forward", "move 5 4 1 forward"]
  expect outline(pictured("aaaaa.", ".aaaaa", limit: 2))
    == ["move 3 4 2 backward", "move 1 2 2 backward", "move 0 1 1 backward"]
}

test "a part keeps its copy's direction, even if it doesn't overlap itself" {
  expect outline(pictured("aaa..", "..aaa", limit: 2))
    == ["move 1 3 2 backward", "move 0 2 1 backward"]
}

test "parks and unparks go in parts too" {
  expect outline(pictured("aaabbb", "bbbaaa", scratch: 3, limit: 2)) == [
    "park 0 6 2 forward",
    "park 2 8 1 forward",
    "move 3 0 2 forward",
    "move 5 2 1 forward",
    "unpark 6 3 2 forward",
    "unpark 8 5 1 forward",
  ]
}

test "a slide's park goes in parts, if every block stays obstructed until the last" {
  expect outline(pictured("aaaaaa.", ".aaaaaa", scratch: 6, resumable: true, limit: 3)) == [
    "park 0 7 3 forward",
    "park 3 10 3 forward",
    "unpark 7 1 3 forward",
    "unpark 10 4 3 forward",
  ]
}

test "a slide parks one part at a time, if an early part would clear another block's way" {
  expect outline(pictured("baaaaaa.", ".baaaaaa", scratch: 6, resumable: true, limit: 3)) == [
    "park 4 8 3 forward",
    "unpark 8 5 3 forward",
    "park 1 8 3 forward",
    "unpark 8 2 3 forward",
    "move 0 1 1 forward",
  ]
}

test "a slide parks one part at a time, if the last part would be in no block's way" {
  expect outline(pictured(".aaaaaaa", "aaaaaaa.", scratch: 7, resumable: true, limit: 3)) == [
    "park 1 8 3 forward",
    "unpark 8 0 3 forward",
    "park 4 8 3 forward",
    "unpark 8 3 3 forward",
    "move 7 6 1 forward",
  ]
}

test "a block isn't parked if the limit leaves no steps to save" {
  expect outline(pictured("aaaaaa..", "..aaaaaa", scratch: 6, resumable: true, limit: each(2..=5)))
    == ["move 4 6 2 forward", "move 2 4 2 forward", "move 0 2 2 forward"]
}

test "a slide parks one part, if that saves steps and two wouldn't" {
  expect outline(pictured("aaaa.", ".aaaa", scratch: 4, resumable: true, limit: 3))
    == ["park 1 5 3 forward", "unpark 5 2 3 forward", "move 0 1 1 forward"]
}

// Returns the steps that these bytes of a block take, if they slide with no parking.
fn direct_steps(move: Move, size: Int, limit: Int) -> Int {
  distance = (move.to - move.from).abs()
  size / distance * distance.ceil_div(limit) + (size % distance).ceil_div(limit)
}

test "with a limit and no cycle, a block is still parked only if that saves steps" (seed: Int) {
  for round in 0..10 {
    unlimited = random_migration(seed *% 10 +% round, resumable: true)
    if not model.has_an_order(unlimited) { continue }
    for limit in 1..20 {
      steps = plan(with_limit(unlimited, limit))
      for index, move in unlimited.moves {
        if move.from == move.to { continue }
        own = steps.filter(step => step.block == index)
        direct = direct_steps(move, move.size, limit)
        expect if own.any(step => step.kind == :park) {
          own.size < direct
        } else {
          own.size == direct
        }
      }
    }
  }
}

// Says whether this copy parks bytes of a sliding block, and would save no steps if it were cut.
fn is_wasteful_in_parts(whole: Step, migration: Migration, limit: Int) -> Bool {
  move = migration.moves[whole.block]
  migration.is_resumable
    and is_own_park(whole, migration)
    and whole.size > limit
    and 2 * whole.size.ceil_div(limit) >= direct_steps(move, whole.size, limit)
}

fn expect_good_plans_with_any_limit(unlimited: Migration) {
  if model.is_impossible(unlimited) {
    expect plan(with_limit(unlimited, 1)) fails Impossible {}
    return
  }

  copies = plan(unlimited)
  longest = copies.map(step => step.size).max() else 1
  for limit in 1..=longest {
    migration = with_limit(unlimited, limit)
    steps = verified_steps(migration)
    expect model.broken_rule(migration, steps) is none

    // The copies are only cut, unless that would break a rule.
    parts = model.cut_into_parts(copies, limit)
    expect steps == parts
      or model.broken_rule(migration, parts) == "parked too soon"
      or copies.any(whole => is_wasteful_in_parts(whole, migration, limit))
  }
}

test "with any limit, a few small blocks keep every rule" {
  pictures = arrangements(each("a bbb cccccccc .", "aaaaaaa bbbbbbbbb . .......").words().list())
  scratch = each(0, 2, 7, 8)
  resumable = each(false, true)
  for before in pictures {
    for after in pictures {
      expect_good_plans_with_any_limit(pictured(before, after, scratch, resumable))
    }
  }
}

test "with any limit, random migrations keep every rule" (seed: Int) {
  expect_good_plans_with_any_limit(random_migration(seed, each(false, true)))
}

test "blocks that are aligned move in aligned steps, if the limit is aligned too" {
  pictures = arrangements(["a", "bb", "ccccccc", "."])
  scratch = unit * each(0, 3, 7)
  resumable = each(false, true)
  limit = unit * each(1, 3, 5)
  for before in pictures {
    for after in pictures {
      steps = plan(pictured(magnified(before), magnified(after), scratch, resumable, limit))
      expect are_aligned(steps)
    }
  }
}

// Returns the same migration with a limit of at least a 2,000th of the bytes that move.
fn with_random_limit(migration: Migration, seed: Int) -> Migration {
  var rng = random.new(seed)
  with_limit(migration, 1 + bytes_that_move(migration) / rng.between(1, 2000))
}

test "a limit adds steps in proportion to the bytes that move" (seed: Int) {
  unlimited = [
    awkward_migration(seed),
    with_room_of_either_kind(awkward_migration(seed), seed),
    with_room_of_either_kind(sliding_migration(seed), seed),
    gathering_migration(seed),
    gathering_migration(seed, resumable: true),
  ]
  for migration in unlimited { expect_a_short_plan(with_random_limit(migration, seed)) }
}
