import ./model
import ./planner
import ./samples { pictured, random_migration, with_limit }
import ./verifier

fn planned(migration: Migration) -> Verified { verifier.verify(migration, planner.plan(migration)) }

// Returns each block's places as (offset, size, address).
fn places_after(verified: Verified, count: Size) -> List<List<(Int, Int, Int)>> {
  locate(verified, count).places
    .map(places => places.map(place => (place.offset, place.size, place.address)))
}

test "a block is in one piece before and after it slides, and in two between" {
  verified = planned(pictured("aaa.", ".aaa", resumable: true))
  expect places_after(verified, 0) == [[(0, 3, 0)]]
  expect places_after(verified, 2) == [[(0, 1, 0), (1, 2, 2)]]
  expect places_after(verified, 3) == [[(0, 3, 1)]]
}

test "a piece at the region's end isn't joined to one at the start of scratch" {
  runs = [Run { start: 3, end: 4, shift: 3 }, Run { start: 4, end: 5, shift: 3 }]
  move = Move { name: "a", from: 0, to: 2, size: 2 }
  expect places_of(move, runs, 4).size == 2
  expect places_of(move, runs, 5) == [Place { offset: 0, size: 2, address: 3 }]
}

fn expect_the_places_to_be_right(verified: Verified, count: Size, seed: Int) {
  migration = verified.migration
  located = locate(verified, count)
  dump = model.memory_after_cuts(migration, verified.steps, count, seed)
  addresses = model.last_addresses(migration, verified.steps[..count])
  for index, move in migration.moves {
    places = located.places[index]
    expect places.flat_map(
      place => dump[place.address..place.address + place.size].map(label => label)
    ) == List.filled_by(move.size, i => move.from + i)

    var expected = List<Place>()
    for offset in 0..move.size {
      address = addresses[move.from + offset]
      if offset > 0
          and address == addresses[move.from + offset - 1] + 1
          and address != migration.region_size {
        expected[expected.size - 1].size += 1
      } else {
        expected.push(Place { offset, size: 1, address })
      }
    }

    expect places == expected
  }
}

test "at every count, each byte is where it was last copied to, and no cut has harmed it" (
  seed: Int,
) {
  verified = planned(random_migration(seed, resumable: true)) catch planner.Impossible(_) { return }
  for count in 0..=verified.steps.size { expect_the_places_to_be_right(verified, count, seed) }
}

test "with a copy limit, the places are right after every part" (seed: Int) {
  migration = with_limit(random_migration(seed, resumable: true), each(1, 3, 7))
  verified = planned(migration) catch planner.Impossible(_) { return }
  for count in 0..=verified.steps.size { expect_the_places_to_be_right(verified, count, seed) }
}

test "the check refuses places that miss a byte, repeat one or give the wrong one" {
  verified = planned(pictured("aaa.", ".aaa", resumable: true))
  (move, memory) = (verified.migration.moves[0], verified.memory_after(2))
  (low, high) = (Place { offset: 0, size: 1, address: 0 }, Place { offset: 1, size: 2, address: 2 })
  expect hold_the_block([low, high], move, verified.migration, memory)
  wrong: List<List<Place>> = [
    [],
    [low],
    [high],
    [low, low, high],
    [low, Place { ..high, address: 1 }],
  ]
  expect not wrong.any(places => hold_the_block(places, move, verified.migration, memory))
}
