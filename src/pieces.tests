import ./helpers { normalized, points_of }

// The pieces of a shape that are to the left of this x.
fn left_of(x: Int, pairs: [(Int, Int)]) -> List<List<(Int, Int)>> {
  corners = points_of(pairs)
  var stretches = List<Stretch>()
  for index, from in corners {
    to = corners[(index + 1) % corners.size]
    (left, right) = (min(from.x, to.x), min(max(from.x, to.x), x))
    if left < right {
      stretches.push(Stretch { edge: Edge { from, to }, left, right })
    }
  }

  normalized(pieces_between(stretches))
}

test "a piece is closed along the side where its stretches stop" {
  expect left_of(5, [(0, 0), (10, 0), (0, 9)]) == [[(0, 0), (0, 9), (5, 5), (5, 0)]]
}

test "ink that's pinched to a point is two pieces" {
  arrow = [(0, 0), (9, 0), (9, 8), (0, 8), (5, 4)]
  expect left_of(5, arrow) == [[(0, 0), (5, 0), (5, 4)], [(0, 8), (5, 4), (5, 8)]]
  expect left_of(6, arrow) == [[(0, 0), (5, 4), (0, 8), (6, 8), (6, 0)]]
}

test "a piece that rounding leaves with no area is dropped" {
  expect left_of(4, [(0, 0), (10, 0), (10, 1)]) == []
  expect left_of(4, [(0, 0), (2, 0), (10, 0), (10, 1)]) == []
  expect left_of(5, [(0, 0), (10, 0), (10, 1)]) == [[(0, 0), (5, 0), (5, 1)]]
}

test "a piece has area even if it crosses itself into two equal halves" {
  expect has_area(points_of([(0, 0), (9, 1), (9, 0), (0, 1)]))
}
