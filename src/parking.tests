import ./model { longest_run }
import ./samples { pictured }

type Small = Int where 1 <= it <= 9
type Address = Int where 0 <= it < 20
type Action = park(Small) | vacate(Address)

test "gives as much free room as it can, and spares scratch" (actions: List<Action>) {
  // The gap is 1..7, and all of it is taken to begin with. Scratch is 8..20.
  var parking = Parking(pictured("ab......", "a......b", scratch: 12))
  parking.occupy(Span { start: 2, end: 7 })
  var is_free = List.filled_by(20, at => at >= 8)
  for action in actions {
    match action {
      :vacate(at) => if not is_free[at] {
        parking.vacate(Span { start: at, end: at + 1 })
        is_free[at] = true
      }
      :park(size) => {
        (in_gap, in_scratch) = (longest_run(is_free[1..7]), longest_run(is_free[8..]))
        spot = parking.choices_for_cycle().best_spot(size)
        expect spot.size() == min(size, max(in_gap, in_scratch))
        if spot.size() == 0 { continue }
        expect if in_gap >= spot.size() {
          1 <= spot.start and spot.end <= 7
        } else {
          spot.start >= 8
        }

        expect is_free[spot.start..spot.end].all(free => free)
        parking.occupy(spot)
        is_free[spot.start..spot.end].fill(false)
      }
    }
  }
}

test "half of the room is kept for a block that slides, which can have all that's free" {
  var parking = Parking(pictured("aaaaa.", ".aaaaa", scratch: 11, resumable: true))
  expect parking.choices_for_cycle().best_spot(99) == Span { start: 6, end: 12 }
  expect parking.choices_for_slide().best_spot(99) == Span { start: 6, end: 17 }
  parking.occupy(parking.choices_for_cycle().best_spot(99))
  expect parking.choices_for_cycle().best_spot(99).size() == 0
  expect parking.choices_for_slide().best_spot(99) == Span { start: 12, end: 17 }
}

test "nothing is kept if no block would slide faster through it" {
  (before, after) = each(("aabb", "bbaa"), ("aa.", ".aa"), ("aaaaa..", "..aaaaa"))
  var parking = Parking(pictured(before, after, scratch: 11, resumable: true))
  expect parking.choices_for_cycle().best_spot(99).size() == 11
}
