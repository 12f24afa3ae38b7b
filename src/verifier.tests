import ./model
import ./planner
import ./program { Direction, Kind }
import ./samples { pictured, random_migration }

fn step(
  kind: Kind,
  from: Int,
  to: Int,
  size: Int,
  block: Size = 0,
  direction: Direction = :forward,
) -> Step {
  Step { kind, direction, from, to, size, block }
}

fn flaw(migration: Migration, steps: List<Step>) -> Flaw? {
  _ = verify(migration, steps) catch reason { return reason }
  none
}

const swap_steps: List<Step> = [
  step(:park, 0, 4, 2),
  step(:move, 2, 0, 2),
  step(:unpark, 4, 2, 2, 1),
]

test "accepts a swap through scratch or through a gap" {
  expect flaw(pictured("aabb", "bbaa", scratch: 2), swap_steps) is none
  expect flaw(pictured("aabb..", "bbaa.."), swap_steps) is none
}

test "a step can't pass the allowance, or lie across the region's end" {
  expect flaw(pictured("aabb", "bbaa", scratch: 1), swap_steps) == :out_of_bounds
  expect flaw(pictured("aabb.", "bbaa.", scratch: 9), swap_steps) == :out_of_bounds
  outside = each(step(:move, 1, -1, 1), step(:move, 2, 0, 1), step(:move, 1, 0, 0))
  expect flaw(pictured(".a", "a."), [outside]) == :out_of_bounds
}

test "a step can copy as much as the limit, and no more" {
  expect flaw(pictured("aabb", "bbaa", scratch: 2, limit: 2), swap_steps) is none
  migration = pictured("aabb", "bbaa", scratch: 2, limit: 1)
  in_parts = swap_steps.flat_map(
    whole => [0, 1].map(i => step(whole.kind, whole.from + i, whole.to + i, 1, whole.block))
  )
  expect flaw(migration, in_parts) is none

  uncut = each(0..3)
  steps = in_parts[..2 * uncut] + [swap_steps[uncut]] + in_parts[2 * uncut + 2..]
  expect flaw(migration, steps) == :too_long
  expect model.broken_rule(migration, steps) == "too long"
}

test "a copy that overlaps itself has to go the right way" {
  up = pictured("aaa.", ".aaa")
  expect flaw(up, [step(:move, 0, 1, 3, direction: :backward)]) is none
  expect flaw(up, [step(:move, 0, 1, 3, direction: :forward)]) == :wrong_direction
  down = pictured(".aaa", "aaa.")
  expect flaw(down, [step(:move, 1, 0, 3, direction: :forward)]) is none
  expect flaw(down, [step(:move, 1, 0, 3, direction: :backward)]) == :wrong_direction
}

test "a move has to wait for the one that obstructs it" {
  migration = pictured("aabb.", ".aabb")
  first = step(:move, 2, 3, 2, 1, :backward)
  second = step(:move, 0, 1, 2, 0, :backward)
  expect flaw(migration, [first, second]) is none
  expect flaw(migration, [second, first]) == :overwrites_needed_byte
  expect flaw(migration, [first]) == :not_intact
  expect flaw(migration, [first, first]) == :reads_free_byte
}

expect flaw(pictured("ab", "ba"), []) == :not_intact
expect flaw(pictured("ab", "ab"), []) is none
expect flaw(pictured("ab", "ab"), [step(:move, 0, 0, 1)]) == :writes_block_in_place

test "parking has to wait until every block that has to move is obstructed" {
  migration = pictured("aabbc.", "bbaa.c", scratch: 2)
  direct: List<Step> = [step(:move, 4, 5, 1, 2)]
  swap: List<Step> = [step(:park, 0, 6, 2), step(:move, 2, 0, 2), step(:unpark, 6, 2, 2, 1)]
  expect flaw(migration, direct + swap) is none
  expect flaw(migration, swap + direct) == :parks_too_soon

  // One byte of a is still in b's way after the first park, but none is after the second.
  one_at_a_time: List<Step> = [step(:park, 0, 6, 1), step(:park, 1, 7, 1)]
  expect flaw(migration, direct + one_at_a_time + swap[1..]) is none
  expect flaw(migration, direct + one_at_a_time + [step(:park, 2, 4, 1)]) == :parks_too_soon
}

test "bytes may be parked while only a part of a block could move" {
  steps: List<Step> = [
    step(:park, 3, 5, 1, 1),
    step(:move, 0, 3, 2, 1),
    step(:move, 2, 1, 1),
    step(:unpark, 5, 2, 1),
  ]
  expect flaw(pictured("aabb.", ".bbaa", scratch: 1), steps) is none
}

test "a block isn't obstructed by its own bytes" {
  sliding = each(("aabbccc.", "bbaa.ccc"), ("aabb.ccc", "bbaaccc."))
  expect flaw(pictured(sliding.0, sliding.1, scratch: 2), [step(:park, 0, 8, 2)]) == :parks_too_soon
}

test "a resumable step goes forward, and doesn't overlap its source" {
  up = pictured("aa.", ".aa", resumable: true)
  expect flaw(up, [step(:move, 1, 2, 1), step(:move, 0, 1, 1)]) is none
  expect flaw(up, [step(:move, 0, 1, 2, direction: :backward)]) == :cannot_be_repeated
  expect flaw(up, [step(:move, 1, 2, 1, direction: :backward)]) == :cannot_be_repeated
  expect flaw(pictured(".aa", "aa.", resumable: true), [step(:move, 1, 0, 2)])
    == :cannot_be_repeated
}

test "in a resumable program, a block is obstructed by its own bytes until they've left" {
  migration = pictured("aaa.", ".aaa", scratch: 3, resumable: true)
  whole: List<Step> = [step(:park, 0, 4, 3), step(:unpark, 4, 1, 3)]
  expect flaw(migration, whole) is none
  expect model.broken_rule(migration, whole) is none

  // Only bytes that have arrived are left on the target, so the last one has to go directly.
  late: List<Step> = [step(:park, 1, 4, 2), step(:unpark, 4, 2, 2), step(:park, 0, 4, 1)]
  expect flaw(migration, late) == :parks_too_soon
  expect model.broken_rule(migration, late) == "parked too soon"
}

test "a block that's in its own way isn't parked while another could move" {
  migration = pictured("aaa.b.", ".aaa.b", scratch: 3, resumable: true)
  direct: List<Step> = [step(:move, 4, 5, 1, 1)]
  slide: List<Step> = [step(:park, 0, 6, 3), step(:unpark, 6, 1, 3)]
  expect flaw(migration, direct + slide) is none
  expect flaw(migration, slide + direct) == :parks_too_soon
}

test "a block that has partly arrived still has to move" {
  migration = pictured("aabbcc..", "bbaa..cc", scratch: 2)
  part = each(step(:move, 4, 6, 1, 2), step(:move, 5, 7, 1, 2))
  expect flaw(migration, [part, step(:park, 0, 8, 2)]) == :parks_too_soon
}

test "a byte can't be parked twice" {
  steps: List<Step> = [step(:park, 0, 4, 1), step(:park, 4, 5, 1)]
  expect flaw(pictured("aabb", "bbaa", scratch: 2), steps) == :misdescribed
}

test "a step can't pass for another kind, or for another block's" {
  var steps = swap_steps
  (index, kind, block) =
    each((0, Kind.move, 0), (1, Kind.unpark, 0), (2, Kind.move, 1), (1, Kind.move, 1))
  steps[index] = Step { ..steps[index], kind, block }
  expect flaw(pictured("aabb", "bbaa", scratch: 2), steps) == :misdescribed
}

test "a park can't leave bytes on the place that it's meant to clear" {
  migration = pictured("aabb.", "bbaa.")
  expect flaw(migration, [step(:park, 2, 3, 2, direction: :backward)]) == :misdescribed
  expect flaw(migration, [step(:park, 0, 0, 1)]) == :misdescribed
}

expect flaw(pictured("a.", ".a"), [step(:move, 0, 1, 1, block: 1)]) == :misdescribed

type Damage = drop | repeat | hasten | reverse | shift_from(Nudge) | shift_to(Nudge) | resize(Nudge)
type Nudge = Int where -3 <= it <= 3

test "a damaged program is refused, unless it still keeps every rule" (seed: Int, damage: Damage) {
  migration = random_migration(seed, each(false, true))
  planned = planner.plan(migration) catch _ { return }
  for at in 0..planned.size {
    var steps = copy planned
    match damage {
      :drop => _ = steps.remove(at)
      :repeat => steps.insert(at, planned[at])
      :hasten => steps.swap(at, max(at - 1, 0))
      :reverse => steps[at].direction = if planned[at].direction == :forward {
        :backward
      } else {
        :forward
      }
      :shift_from(by) => steps[at].from += by
      :shift_to(by) => steps[at].to += by
      :resize(by) => steps[at].size += by
    }

    if flaw(migration, steps) is none { expect model.broken_rule(migration, steps) is none }
  }
}

test "a park is refused just when the model finds a block that could move" (seed: Int) {
  migration = random_migration(seed, each(false, true))
  if migration.scratch_size == 0 { return }
  planned = planner.plan(migration)
  park = step(:park, 0, migration.region_size, 1)
  for done in 0..=planned.size {
    steps = planned[..done] + [park]
    expect (flaw(migration, steps) == :parks_too_soon)
      == (model.broken_rule(migration, steps) == "parked too soon")
  }
}
