// Straight edges, and exact answers about where they meet. Points on the material are within
// `max_length` of home, so a product of two lengths fits in an Int, and one of three in an i128.

import ./geometry { Bounds, Point }

pub data Edge { from: Point, to: Point }

pub fn Edge.bounds(self) -> Bounds { Bounds.between(@from, @to) }

pub fn Edge.moved(self, along: Int) -> Edge {
  Edge { from: @from.moved(along), to: @to.moved(along) }
}

// 1 if the point is to the left of the edge's line, -1 if it's to the right, and 0 if it's on it.
pub fn Edge.side_of(self, point: Point) -> Int { @turn_to(point).sign() }

// How far the point is to the left of the edge's line, times the edge's length.
fn Edge.turn_to(self, point: Point) -> Int {
  (@to.x - @from.x) * (point.y - @from.y) - (@to.y - @from.y) * (point.x - @from.x)
}

pub fn Edge.has(self, point: Point) -> Bool { @side_of(point) == 0 and @bounds().has(point) }

// 1 if the edge goes toward a greater x, -1 if it goes toward a lesser, and 0 if it stays at one.
pub fn Edge.way_along(self) -> Int { (@to.x - @from.x).sign() }

// Whether the edge's line is above a point. What's below a line is on its right as it goes toward a
// greater x, and on its left as it comes back.
pub fn Edge.passes_above(self, point: Point) -> Bool { @side_of(point) * @way_along() < 0 }

// Whether they share any point.
pub fn Edge.meets(self, other: Edge) -> Bool {
  @bounds().meets(other.bounds())
    and @side_of(other.from) * @side_of(other.to) <= 0
    and other.side_of(@from) * other.side_of(@to) <= 0
}

// Whether each goes from one side of the other to its far side.
pub fn Edge.crosses(self, other: Edge) -> Bool {
  @side_of(other.from) * @side_of(other.to) < 0 and other.side_of(@from) * other.side_of(@to) < 0
}

// The x at which two edges cross, rounded down.
pub fn Edge.x_of_crossing(self, other: Edge) -> Int {
  require @crosses(other)

  (before, after) = (i128(other.turn_to(@from)), i128(other.turn_to(@to)))
  Int((before * @to.x - after * @from.x) / (before - after))
}

// Whether the edge that starts where this one ends goes back over it.
pub fn Edge.is_retraced_by(self, next: Edge) -> Bool {
  @side_of(next.to) == 0 and (@bounds().has(next.to) or next.bounds().has(@from))
}

// Whether some of the edge is strictly between these values of x.
pub fn Edge.enters(self, left: Int, right: Int) -> Bool {
  min(@from.x, @to.x) < right and left < max(@from.x, @to.x)
}

pub type Side = left | right

// The y at which an edge passes some x, which is exactly `y / run`. A step away, on the side that
// it's seen from, the edge's line is `lean / run` higher.
pub type Height { y: Int, lean: Int, run: Int } where run > 0

pub fn Height.new(y: Int) -> Height { Height { y, lean: 0, run: 1 } }

// An edge that stays at this x is taken at its middle.
pub fn Edge.height_at(self, x: Int, seen_from: Side) -> Height {
  if @from.x == @to.x { return Height { y: @from.y + @to.y, lean: 0, run: 2 } }

  (left, right) = if @from.x < @to.x { (@from, @to) } else { (@to, @from) }
  (run, rise) = (right.x - left.x, right.y - left.y)
  lean = if seen_from is :right { rise } else { -rise }
  Height { y: left.y * run + rise * (x - left.x), lean, run }
}

// Two edges that meet at a corner are put in the order that they have just beside it.
pub fn Height.is_below(self, other: Height) -> Bool {
  (i128(@y) * other.run, @lean * other.run) < (i128(other.y) * @run, other.lean * @run)
}

// Whether it's above the other, and doesn't meet it.
pub fn Height.clears(self, other: Height) -> Bool { i128(@y) * other.run > i128(other.y) * @run }

// Halves are rounded up.
pub fn Height.nearest_step(self) -> Int { (2 * @y + @run).floor_div(2 * @run) }

// A new corner is less than half a step below its edge, or at most half a step above it. So at
// either end of the edge, the corner stays where it was.
pub proof fn rounds_to_nearest_step(edge: Edge, x: Int, side: Side) {
  require edge.from.x != edge.to.x

  spec run = edge.to.x - edge.from.x
  spec rise = edge.to.y - edge.from.y
  spec y = edge.height_at(x, side).nearest_step()
  spec twice_error = 2 * ((y - edge.from.y) * run - rise * (x - edge.from.x))

  claim if run > 0 { -run < twice_error <= run } else { run <= twice_error < -run }
  claim if x == edge.from.x { y == edge.from.y }
  claim if x == edge.to.x { y == edge.to.y }
}
