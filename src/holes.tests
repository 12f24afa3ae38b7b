const target = Span { start: 0, end: 1000 }

// Takes every hole in turn, and returns their starts.
fn order_of(freed: [(Int, Int)], clearance: Int = 1000, takes_oldest: Bool = true) -> List<Int> {
  var holes = Holes(takes_oldest: takes_oldest), starts = List<Int>()
  for (start, size) in freed {
    holes.add(Span { start, end: start + size }, target, clearance)
  }

  while holes.next() is some(hole) {
    holes.remove(hole)
    starts.push(hole.start)
  }

  starts
}

test "a hole that lets a piece go whole is first" {
  expect order_of([(100, 4), (995, 5)], clearance: 5) == [995, 100]
}

test "wider holes go first, and one at a piece's end counts double" {
  expect order_of([(100, 5), (200, 9), (0, 4), (997, 3), (300, 5)]) == [200, 0, 997, 100, 300]
}

test "holes that touch are joined, and come up once" {
  expect order_of([(100, 2), (200, 5), (104, 2), (102, 2)]) == [100, 200]
}

test "every eighth turn is the oldest hole's, unless it's to have none" {
  freed = List<(Int, Int)>.filled_by(10, i => (10 + 20 * i, 1 + i))
  expect order_of(freed).find(10) == 7
  expect order_of(freed, takes_oldest: false).find(10) == 9
}
