import ./helpers { rectangle }
import ./loops { Outline }

fn tangles_in(outlines: [Outline]) -> List<List<Int>> {
  tangles_of(outlines.filter_map(outline => Shape(outline)))
}

fn square_at(x: Int) -> Outline { rectangle(x, 10, x + 10, 20) }

test "shapes that are apart make no tangle, even if it's only by a step" {
  expect tangles_in([square_at(0), square_at(11), square_at(50)]) == []
}

test "shapes that touch, or lie inside each other, are listed in the order that they're met" {
  expect tangles_in([square_at(0), square_at(20), square_at(10), square_at(50)]) == [[0, 2, 1]]
  expect tangles_in([square_at(0), square_at(50), rectangle(4, 14, 6, 16)]) == [[2, 0]]
}

test "a shape that's within a step of a tangle joins it" {
  expect tangles_in([square_at(21), square_at(0), square_at(10)]) == [[1, 2, 0]]
  expect tangles_in([square_at(22), square_at(0), square_at(10)]) == [[1, 2]]
}
