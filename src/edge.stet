// Straight edges, and exact answers about where they meet. Points on the material are within 2^30
// of home, so a product of two lengths fits in an Int, and one of three in an i128.

import ./geometry { Bounds, Point }

pub data Edge { from: Point, to: Point }

pub fn Edge.bounds(self) -> Bounds { Bounds.between(@from, @to) }

// 1 if the point is to the left of the edge's line, -1 if it's to the right, and 0 if it's on it.
pub fn Edge.side_of(self, point: Point) -> Int {
  ((@to.x - @from.x) * (point.y - @from.y) - (@to.y - @from.y) * (point.x - @from.x)).sign()
}

// Whether they share any point.
pub fn Edge.meets(self, other: Edge) -> Bool {
  @bounds().meets(other.bounds())
    and @side_of(other.from) * @side_of(other.to) <= 0
    and other.side_of(@from) * other.side_of(@to) <= 0
}

// Whether the edge that starts where this one ends goes back over it.
pub fn Edge.is_retraced_by(self, next: Edge) -> Bool {
  @side_of(next.to) == 0 and (@bounds().has(next.to) or next.bounds().has(@from))
}

// Whether some of the edge is strictly between these values of x.
pub fn Edge.enters(self, left: Int, right: Int) -> Bool {
  min(@from.x, @to.x) < right and left < max(@from.x, @to.x)
}
