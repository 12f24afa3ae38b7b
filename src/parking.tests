import ./model { longest_run }
import ./samples { drawn }

type Small = Int where 1 <= it <= 9
type Address = Int where 0 <= it < 20
type Action = park(Small) | vacate(Address)

test "gives as much free room as it can, and spares scratch" (actions: List<Action>) {
  // The gap is 1..7, and none of it has been vacated yet. Scratch is 8..20.
  var parking = Parking(drawn("ab......", "a......b", scratch: 12))
  var is_free = List.filled_by(20, at => at >= 8)
  for action in actions {
    match action {
      :vacate(at) => if not is_free[at] {
        parking.vacate(Span { start: at, end: at + 1 })
        is_free[at] = true
      }
      :park(size) => {
        (in_gap, in_scratch) = (longest_run(is_free[1..7]), longest_run(is_free[8..]))
        room = parking.room_for(size)
        expect room.size() == min(size, max(in_gap, in_scratch))
        if room.size() == 0 { continue }
        expect if in_gap >= room.size() {
          1 <= room.start and room.end <= 7
        } else {
          room.start >= 8
        }

        expect is_free[room.start..room.end].all(free => free)
        parking.occupy(room)
        is_free[room.start..room.end].fill(false)
      }
    }
  }
}

test "half of the room is kept for a block that slides, which can have all that's free" {
  var parking = Parking(drawn("aaaaa.", ".aaaaa", scratch: 11, resumable: true))
  expect parking.room_for(99) == Span { start: 6, end: 12 }
  expect parking.room_to_slide(99) == Span { start: 6, end: 17 }
  parking.occupy(parking.room_for(99))
  expect parking.room_for(99).size() == 0
  expect parking.room_to_slide(99) == Span { start: 12, end: 17 }
}

test "nothing is kept if no block would slide faster through it" {
  (before, after) = each(("aabb", "bbaa"), ("aa.", ".aa"), ("aaaaa..", "..aaaaa"))
  var parking = Parking(drawn(before, after, scratch: 11, resumable: true))
  expect parking.room_for(99).size() == 11
}
