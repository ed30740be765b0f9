// Loops of points, and the order to cut them in.
//
// A loop is either as a caller has it, or cleaned of repeats, and its name says which. An `outline`
// is the first kind. A `shape` is the second, and so are its `corners`.

import ./geometry { Bounds, Point }

// Points as a caller gives them, or sees them in a preview. They may repeat, or be too few to cut.
pub type Outline = List<Point>

// Three or more points. None is the same as the one after it, nor the last the same as the first.
pub type Corners = List<Point>

// An outline that has been cleaned and measured.
pub type Shape { pub readonly corners: Corners, pub readonly bounds: Bounds, double_area: i128 }
  claim @corners.size >= 3 and are_bounds_of(@bounds, @corners)

// Whether this is the smallest rectangle that has all of the points.
spec fn are_bounds_of(bounds: Bounds, points: [Point]) -> Bool {
  (every point in points { bounds.has(point) })
    and (any point in points { point.x == bounds.low.x })
    and (any point in points { point.y == bounds.low.y })
    and (any point in points { point.x == bounds.high.x })
    and (any point in points { point.y == bounds.high.y })
}

// True of any shape that's inside another, unless it touches all four sides of the other's
// bounds.
spec fn could_be_hole(inner_shape: Shape, outer_shape: Shape) -> Bool {
  outer_shape.bounds.has(inner_shape.bounds.low)
    and outer_shape.bounds.has(inner_shape.bounds.high)
    and inner_shape.bounds != outer_shape.bounds
}

pub spec fn has_holes_first(shapes: [Shape]) -> Bool {
  every later in 0..shapes.size {
    every earlier in 0..later { not could_be_hole(shapes[later], shapes[earlier]) }
  }
}

// Whether these points, and no others, are its corners.
pub spec fn Shape.joins(self, points: [Point]) -> Bool {
  (every point in points { @corners.has(point) })
    and every corner in @corners { points.has(corner) }
}

pub spec fn has_three_different(points: [Point]) -> Bool {
  any a in points {
    any b in points {
      any c in points { a != b and b != c and a != c }
    }
  }
}

// Joins the points in a loop, leaving out repeats. Returns none unless that makes three corners.
pub fn Shape.new(points: [Point]) -> Shape? {
  claim if has_three_different(points) { result is not none }
  claim if result is some(shape) { shape.joins(points) and are_bounds_of(shape.bounds, points) }

  var corners = copy points
  corners.dedup()
  if corners.size > 1 and corners.last() == corners.first() { _ = corners.pop() }
  if corners.size < 3 { return none }
  Shape { bounds: bounds_of(corners), double_area: double_area_of(corners).abs(), corners }
}

// Whether these are the same points in the same order, but this much further along the roll.
pub spec fn are_moved_from(points: [Point], before: [Point], along: Int) -> Bool {
  points.size == before.size
    and every at, point in points { point.x == before[at].x + along and point.y == before[at].y }
}

pub spec fn Shape.is_moved_from(self, before: Shape, along: Int) -> Bool {
  are_moved_from(@corners, before.corners, along)
}

pub fn Shape.moved(self, along: Int) -> Shape {
  claim result.is_moved_from(self, along)

  corners = @corners.map(corner => corner.moved(along))
  Shape { corners, bounds: @bounds.moved(along), double_area: @double_area }
}

fn bounds_of(points: [Point]) -> Bounds {
  require points.size > 0
  claim are_bounds_of(result, points)

  var low = points[0], high = points[0]
  for point in points {
    low = Point { x: min(low.x, point.x), y: min(low.y, point.y) }
    high = Point { x: max(high.x, point.x), y: max(high.y, point.y) }
  }

  Bounds { low, high }
}

// It's negative if the corners go clockwise.
pub fn double_area_of(corners: [Point]) -> i128 {
  require corners.size > 0

  var sum: i128 = 0, before = corners[corners.size - 1]
  for corner in corners {
    sum += i128(before.x) * corner.y - i128(corner.x) * before.y
    before = corner
  }

  sum
}

// Puts each hole before the shapes around it, and otherwise works along the roll.
//
// This needs no test of what's inside what. A hole's bounds are within those of a shape around
// it, so it comes first at whichever side they first differ. If they're the same, it has less area,
// unless one of the two crosses or retraces itself.
pub fn sort_for_cutting(edit shapes: List<Shape>) {
  claim is_permutation(shapes, old shapes)
  claim has_holes_first(shapes)

  shapes.sort_by(each => {
    Bounds { low, high } = each.bounds
    (high.x, -low.x, high.y, -low.y, each.double_area)
  })
}
