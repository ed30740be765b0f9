// Points on the grid of motor steps.

import vectors { Vec2, vec2 }

pub data Point { x: Int, y: Int }

pub const home = Point { x: 0, y: 0 }

// The point that's this much further along the roll.
pub fn Point.moved(self, along: Int) -> Point { Point { x: @x + along, y: @y } }

// The number of steps in a straight move, which is that of the motor with further to go.
pub fn Point.steps_to(self, other: Point) -> Int {
  claim result == steps_between(self, other)

  max((other.x - @x).abs(), (other.y - @y).abs())
}

pub spec fn steps_between(a: Point, b: Point) -> Int {
  max(max(a.x - b.x, b.x - a.x), max(a.y - b.y, b.y - a.y))
}

pub fn Point.offset_to(self, other: Point) -> Vec2<F64> {
  vec2(F64(other.x - @x), F64(other.y - @y))
}

// The unit vector toward another point.
pub fn Point.direction_to(self, other: Point) -> Vec2<F64> {
  require self != other

  offset = @offset_to(other)
  offset / offset.length()
}

// A rectangle, which includes its edges.
pub data Bounds { low: Point, high: Point }

pub fn Bounds.has(self, point: Point) -> Bool {
  @low.x <= point.x <= @high.x and @low.y <= point.y <= @high.y
}

pub fn Bounds.meets(self, other: Bounds) -> Bool {
  @low.x <= other.high.x
    and other.low.x <= @high.x
    and @low.y <= other.high.y
    and other.low.y <= @high.y
}

pub fn Bounds.moved(self, along: Int) -> Bounds {
  Bounds { low: @low.moved(along), high: @high.moved(along) }
}

// The smallest rectangle that has both.
pub fn Bounds.joined_with(self, other: Bounds) -> Bounds {
  Bounds {
    low: Point { x: min(@low.x, other.low.x), y: min(@low.y, other.low.y) },
    high: Point { x: max(@high.x, other.high.x), y: max(@high.y, other.high.y) },
  }
}

// The rectangle with these opposite corners.
pub fn Bounds.between(a: Point, b: Point) -> Bounds {
  Bounds { low: a, high: a }.joined_with(Bounds { low: b, high: b })
}
