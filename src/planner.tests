// What holds of a whole plan. The tests of drafts, slides and limits say how its steps are chosen.
import random
import ./layout { Block }
import ./model
import ./plans {
  bytes_that_move, expect_a_short_plan, expect_little_wear, figure_for, is_own_park, outline,
  verified_steps,
}
import ./program
import ./samples {
  acyclic_migration, arrangements, awkward_migration, gathering, gathering_migration, layout_of,
  ordinary_migration, packed, pictured, random_migration, sliding_migration, with_limit,
  with_room_of_either_kind,
}
import ./spans { Span }

// A park goes in the best place.

// The kinds of place that a park can go to.
type Site = widest_gap | free_in_both | elsewhere_in_region | scratch

// Returns the new layout's widest gap, or each of them if there's a tie.
fn widest_gaps(migration: Migration) -> List<Span> {
  sizes = model.gap_sizes(migration)
  widest = sizes.max() else 0
  List
    .filled_by(sizes.size, start => Span { start, end: start + sizes[start] })
    .filter(gap => gap.size() == widest)
}

fn site_of(park: Step, migration: Migration) -> Site {
  end = park.to + park.size
  if park.to >= migration.region_size { return :scratch }
  if widest_gaps(migration).any(gap => gap.start <= park.to and end <= gap.end) {
    return :widest_gap
  }

  if model.free_in_both(migration)[park.to..end].all(free => free) { return :free_in_both }
  :elsewhere_in_region
}

// Returns the most that the widest gap could hold. The planner may choose any of those that tie.
fn space_in_gap(migration: Migration, is_free: [Bool]) -> Int {
  widest_gaps(migration).map(gap => model.longest_run(is_free[gap.start..gap.end])).min() else 0
}

// Returns the most of the region that a resumable program may keep for slides. That's the top half
// of the first of the widest stretches that are free in both layouts, unless scratch is wider.
fn kept_for_slides(migration: Migration) -> Span {
  in_both = model.free_in_both(migration)
  size = model.longest_run(in_both)
  var end = 0
  while model.longest_run(in_both[..end]) < size { end += 1 }
  Span { start: if size >= migration.scratch_size { end - size / 2 } else { end }, end }
}

fn expect_to_park_in_the_best_place(migration: Migration, earlier: [Step], park: Step) {
  is_slide = migration.is_resumable and is_own_park(park, migration)
  var is_free = model.free_bytes(migration, earlier)
  match site_of(park, migration) {
    :widest_gap => {}
    :free_in_both => expect migration.is_resumable

    // Only a slide goes there, and only if it's wider than what's free of the gap and of scratch.
    :elsewhere_in_region => {
      onward = is_free[park.to..migration.region_size]
      width = onward.find(false) else onward.size
      expect is_slide
      expect width > space_in_gap(migration, is_free)
      expect width > model.longest_run(is_free[migration.region_size..])
    }

    // Scratch is spared if the part of the gap that this park may use would hold it.
    :scratch => {
      if migration.is_resumable and not is_slide {
        kept = kept_for_slides(migration)
        is_free[kept.start..kept.end].fill(false)
      }

      expect park.size > space_in_gap(migration, is_free)
    }
  }
}

test "a cycle uses scratch while half of a free stretch is kept for slides" {
  (before, after) = each(
    ("ffffddddd.......gggeeeebbaaaacc", "ffffeeee.......gggdddddbbaaaacc"),
    (
      "......caaaaaaaaaaddddhhhhhhhhhhggggbbbbfffffffffffffffffeeeeeeeeeeeee",
      "......aaaaaaaaaacddddbbbbgggghhhhhhhhhhfffffffffffffffffeeeeeeeeeeeee",
    ),
  )

  migration = pictured(before, after, scratch: 1, resumable: true)
  expect_a_good_plan(migration)

  // The gap would have held this park, if none of it were kept.
  steps = plan(migration)
  index =
    steps.find_where(step => step.to >= migration.region_size) else panic("scratch isn't used")
  expect steps[index].size <= space_in_gap(migration, model.free_bytes(migration, steps[..index]))
}

// Every rule is kept.

expect plan(pictured("ab", "ba")) fails Impossible {}

fn expect_a_good_plan(migration: Migration) {
  if model.is_impossible(migration) {
    expect plan(migration) fails Impossible {}
    return
  }

  steps = verified_steps(migration)
  expect model.broken_rule(migration, steps) is none
  for index, step in steps {
    if step.kind != :park { continue }
    expect_to_park_in_the_best_place(migration, steps[..index], step)

    // A park clears some of the target of the block that it names. It takes nothing else, unless
    // it's the end of a slide, and takes all that's left of that block.
    move = migration.moves[step.block]
    end = step.from + step.size
    expect move.to < end and step.from < move.to + move.size
    expect (move.to <= step.from and end <= move.to + move.size)
      or (migration.is_resumable and is_own_park(step, migration))
  }

  // Each byte that has to move is copied once, or twice if it's parked.
  moved = bytes_that_move(migration)
  parked = program.bytes_copied(steps, :park)
  expect program.bytes_copied(steps, :unpark) == parked
  expect program.bytes_copied(steps, :move) == moved - parked
}

test "every rearrangement of a few small blocks keeps every rule" {
  parts =
    each("a bb ccc dddd", "a bb ccc . .", "aa bb ccccc .", "aaaaaaa bbbbb . ....").words().list()
  scratch = each(0, 1, 2, 4)
  resumable = each(false, true)
  pictures = arrangements(parts)
  for before in pictures {
    for after in pictures {
      expect_a_good_plan(pictured(before, after, scratch, resumable))
    }
  }
}

test "random migrations keep every rule" (seed: Int) {
  for round in 0..10 {
    for resumable in [false, true] {
      expect_a_good_plan(random_migration(seed *% 10 +% round, resumable))
    }
  }
}

test "however the power is cut, a resumable program ends with every block intact" (seed: Int) {
  migration = random_migration(seed, resumable: true)
  steps = plan(migration) catch _ { return }
  memory = model.memory_after_cuts(migration, steps, steps.size, seed)
  for move in migration.moves {
    expect memory[move.to..move.to + move.size] == List.filled_by(move.size, i => move.from + i)
  }
}

test "the order of a layout's lines doesn't change the program" (seed: Int) {
  resumable = each(false, true)
  migration = random_migration(seed, resumable)
  steps = plan(migration) catch _ { return }
  var before =
    migration.moves.map(move => Block { name: move.name, offset: move.from, size: move.size })
  var after =
    migration.moves.map(move => Block { name: move.name, offset: move.to, size: move.size })
  var rng = random.new(seed)
  rng.shuffle(edit before)
  rng.shuffle(edit after)
  (was, now) = (layout_of(migration.region_size, before), layout_of(migration.region_size, after))
  expect plan(Migration(was, now, migration.scratch_size, resumable)) == steps
}

// A program keeps to its figure for steps.

test "a program is short, however narrow the gaps and however odd the offsets" (seed: Int) {
  expect_a_short_plan(awkward_migration(seed))
}

test "ordinary layouts take few steps, and cost within 10% of the bytes that move" {
  for seed in 0..40 {
    migration = ordinary_migration(seed)
    expect_a_short_plan(migration)
    cost = plan(migration).sum(step => step.size)
    expect cost * 10 <= bytes_that_move(migration) * 11
  }
}

test "a resumable program is short, with room of either kind" (seed: Int) {
  expect_a_short_plan(with_room_of_either_kind(awkward_migration(seed), seed))
  expect_a_short_plan(with_room_of_either_kind(sliding_migration(seed), seed))
}

test "ordinary layouts have short resumable programs" {
  for seed in 0..40 {
    expect_a_short_plan(with_room_of_either_kind(ordinary_migration(seed), seed))
  }
}

test "with no cycle, a resumable program is short wherever the free bytes lie" (seed: Int) {
  migration = acyclic_migration(seed)
  expect model.has_an_order(migration)
  expect_a_short_plan(migration)
  expect_little_wear(migration)
  expect_a_short_plan(with_random_limit(migration, seed))
}

test "a large block can slide while a cycle's bytes are parked" {
  before = layout.parse("region 1056772\na 0 4096\nb 4096 1048576\nc 1052672 4100")
  after = layout.parse("region 1056772\nc 0 4100\nb 4100 1048576\na 1052676 4096")
  expect_a_short_plan(Migration(before, after, each(256, 4096, 4100, 4104), is_resumable: true))
}

// Returns the same migration with a limit of at least a 2,000th of the bytes that move.
fn with_random_limit(migration: Migration, seed: Int) -> Migration {
  var rng = random.new(seed)
  with_limit(migration, 1 + bytes_that_move(migration) / rng.between(1, 2000))
}

test "a limit adds steps in proportion to the bytes that move" (seed: Int) {
  unlimited = [
    awkward_migration(seed),
    with_room_of_either_kind(awkward_migration(seed), seed),
    with_room_of_either_kind(sliding_migration(seed), seed),
    gathering_migration(seed),
    gathering_migration(seed, resumable: true),
  ]
  for migration in unlimited { expect_a_short_plan(with_random_limit(migration, seed)) }
}

// So does one that has to be planned again.

test "records and checksums that are gathered in front of a log keep to the figure" {
  (was, now) = gathering(8, 512, 4, 1 << 20)
  (before, after) = (packed(was), packed(now))
  expect outline(Migration(before, after, 4096)).size <= 2810
  expect outline(Migration(before, after, 4096, copy_limit: 4096)).size <= 3593
}

test "they keep to the resumable figure, though room is held back for a small slide" {
  var (was, now) = gathering(7, 512, 4, 1 << 20)
  was.extend([("id", 64), ("tag", 4)])
  now.extend([("tag", 4), ("id", 64)])
  (before, after) = (packed(was), packed(now))
  expect outline(Migration(before, after, 7168, is_resumable: true)).size <= 3375
  expect outline(Migration(before, after, 7168, is_resumable: true, copy_limit: 65536)).size <= 3424
}

test "a program is short, though a run of small blocks splits its holes" (seed: Int) {
  set_time_limit(120s)
  for round in 0..2 {
    expect_a_short_plan(gathering_migration(seed *% 2 +% round))
    resumable = gathering_migration(seed *% 2 +% round, resumable: true)
    expect_a_short_plan(with_room_of_either_kind(resumable, seed *% 2 +% round))
  }
}

test "a program is short, though half of the room is held back when it's planned again" {
  // The room is twice the records' size, and is either scratch or free in both layouts.
  (record_size, checksum_size, log_size, first_record, scratch, free) = each(
    (1544, 2, 6128188, 5, 0, 21616),
    (4080, 1, 5292938, 4, 57120, 0),
    (3584, 29, 3684491, 5, 50176, 0),
  )

  var (was, now) = gathering(7, record_size, checksum_size, log_size)
  was.extend([("id", 64), ("tag", 4)])
  now.extend([("tag", 4), ("id", 64)])
  now.swap(0, first_record)
  migration = Migration(packed(was, free), packed(now, free), scratch, is_resumable: true)
  expect_a_short_plan(migration)

  parking = Parking(migration)
  expect parking.capacity_for_cycles() < parking.capacity
  expect first_draft(migration, parking).copies.size > figure_for(migration)
}

// A search found this one.
test "a program is short, though it isn't with holes that take all of the room or half of it" {
  sizes = [
    16256, 5601573, 1, 1016, 1, 1016, 1, 1016, 1, 1016, 1, 1016, 1, 1016, 1, 982, 39, 7784, 1360,
    8128,
  ]
  order = [11, 5, 15, 13, 3, 9, 17, 7, 18, 16, 6, 2, 4, 14, 19, 12, 10, 8, 1, 0]
  blocks = List<(Text, Int)>.filled_by(sizes.size, i => ("b{i}", sizes[i]))
  expect_a_short_plan(Migration(packed(blocks), packed(order.map(i => blocks[i])), 8127))
}

// Blocks that are aligned move in aligned steps.

const unit = 8  // The blocks in the tests of alignment are aligned to this many bytes.

fn magnified(picture: Str) -> Text { picture.char_list().map(c => "{c}".repeat(unit)).join("") }

fn are_aligned(steps: [Step]) -> Bool {
  steps.all(step => step.from % unit == 0 and step.to % unit == 0 and step.size % unit == 0)
}

test "blocks that are aligned move in aligned steps" {
  pictures = arrangements(each("a bb ccccc .", "aaaaaaa bbbbb . ....").words().list())
  scratch = unit * each(0, 2, 3, 7)
  resumable = each(false, true)
  for before in pictures {
    for after in pictures {
      steps = plan(pictured(magnified(before), magnified(after), scratch, resumable))
      expect are_aligned(steps)
    }
  }
}

test "a resumable program keeps blocks aligned, whatever room it holds back" {
  (before, after) = (magnified("aaaaabbbbbbbbbcccccc"), magnified("ccccccbbbbbbbbbaaaaa"))
  steps = plan(pictured(before, after, unit * each(1..12), resumable: true))
  expect are_aligned(steps)
}

test "a program that's planned again is as aligned as its blocks" (seed: Int) {
  steps = plan(gathering_migration(seed, each(false, true), unit))
  expect are_aligned(steps)
}

test "blocks that are aligned move in aligned steps, if the limit is aligned too" {
  pictures = arrangements(["a", "bb", "ccccccc", "."])
  scratch = unit * each(0, 3, 7)
  resumable = each(false, true)
  limit = unit * each(1, 3, 5)
  for before in pictures {
    for after in pictures {
      steps = plan(pictured(magnified(before), magnified(after), scratch, resumable, limit))
      expect are_aligned(steps)
    }
  }
}
