import random
import ./helpers { points_of }

fn shape(pairs: [(Int, Int)]) -> Shape { Shape(points_of(pairs)) else panic("too few corners") }

fn rectangle(left: Int, bottom: Int, right: Int, top: Int) -> Shape {
  shape([(left, bottom), (right, bottom), (right, top), (left, top)])
}

test "repeated points are left out" {
  triangle = shape([(0, 0), (0, 0), (9, 0), (9, 0), (0, 9), (0, 0), (0, 0)])
  expect triangle.corners == points_of([(0, 0), (9, 0), (0, 9)])
}

test "an outline needs three corners" {
  expect Shape([]) is none
  expect Shape(points_of([(1, 1), (1, 1), (1, 1)])) is none
  expect Shape(points_of([(1, 1), (5, 5), (1, 1)])) is none
}

test "holes come first at any depth, and letters go along the roll" (seed: u32) {
  wanted = [
    rectangle(40, 40, 60, 60),  // An island in a hole in a letter.
    rectangle(20, 20, 80, 80),
    rectangle(10, 10, 90, 90),
    rectangle(120, 20, 160, 40),  // The two holes of a B.
    rectangle(120, 60, 160, 80),
    rectangle(110, 10, 190, 90),
    rectangle(0, 0, 200, 100),  // A border around both.
  ]

  var shapes = wanted[..].reversed(), rng = random.new(seed)
  rng.shuffle(edit shapes)
  sort_for_cutting(edit shapes)
  expect shapes == wanted
}

test "a hole that touches every side comes first, whichever way the outlines run" {
  diamond = [(5, 0), (10, 5), (5, 10), (0, 5)]
  square = [(0, 0), (10, 0), (10, 10), (0, 10)]
  hole = shape(if each(true, false) { diamond.reversed() } else { copy diamond[..] })
  around = shape(if each(true, false) { square.reversed() } else { copy square[..] })
  var shapes: List<Shape> = [around, hole]
  sort_for_cutting(edit shapes)
  expect shapes == [hole, around]
}

fn turn(a: Point, b: Point, c: Point) -> Int {
  (b.x - a.x) * (c.y - a.y) - (b.y - a.y) * (c.x - a.x)
}

// Whether one triangle covers another, going by which side of each edge its corners are on.
fn covers(outer: Shape, inner: Shape) -> Bool {
  [a, b, c] = outer.corners[..] else panic("not a triangle")
  inner.corners.all(point => {
    [(a, b), (b, c), (c, a)].all(((from, to)) => turn(from, to, point) * turn(a, b, c) >= 0)
  })
}

test "no triangle on a small grid comes before one that's inside it" {
  var shapes = List<Shape>()
  grid = List.filled_by(16, n => Point { x: n / 4, y: n % 4 })
  for i in 0..16 {
    for j in 0..i {
      for k in 0..j {
        if turn(grid[i], grid[j], grid[k]) == 0 { continue }
        shapes.push(Shape([grid[i], grid[j], grid[k]]) else panic("too few corners"))
      }
    }
  }

  sort_for_cutting(edit shapes)
  expect shapes.size == 516
  for i, later in shapes {
    expect not shapes[..i].any(earlier => covers(earlier, later))
  }
}
