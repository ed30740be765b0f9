// Helpers that make outlines, and measure what has been cut.

import vectors { Vec2, vec2 }
import ./geometry { Point }

pub fn exact(point: Point) -> Vec2<F64> { vec2(F64(point.x), F64(point.y)) }

// How far a point is from the nearest part of a path.
pub fn distance_to_path(point: Vec2<F64>, path: [Vec2<F64>]) -> F64 {
  var nearest = (point - path[0]).length()
  for i in 1..path.size {
    edge = path[i] - path[i - 1]
    offset = point - path[i - 1]
    if edge.length_squared() == 0.0 { continue }
    share = (offset.dot(edge) / edge.length_squared()).clamp(0.0, 1.0)
    nearest = min(nearest, (offset - edge * share).length())
  }

  nearest
}

// The furthest that any of these points is from a path.
pub fn straying(points: [Vec2<F64>], path: [Vec2<F64>]) -> F64 {
  points.map(point => distance_to_path(point, path)).max() else 0.0
}

// How far a cut is from an outline: the furthest that it strays, or that it misses a corner by.
pub fn error_of(cut: [Vec2<F64>], corners: [Point]) -> F64 {
  path = corners.map(corner => exact(corner)) + [exact(corners[0])]
  max(straying(cut, path), straying(path, cut))
}

pub fn points_of(pairs: [(Int, Int)]) -> List<Point> { pairs.map(((x, y)) => Point { x, y }) }

pub fn rectangle(left: Int, bottom: Int, right: Int, top: Int) -> List<Point> {
  points_of([(left, bottom), (right, bottom), (right, top), (left, top)])
}

// A square O, and then its hole.
pub fn letter_o(along: Int = 0) -> List<List<Point>> {
  [
    rectangle(1000 + along, 1000, 3000 + along, 4000),
    rectangle(1500 + along, 1500, 2500 + along, 3500),
  ]
}

// Puts outlines in a standard order and direction, each from its least corner, to compare them.
pub fn normalized(outlines: [List<Point>]) -> List<List<(Int, Int)>> {
  turned = outlines.map(points => {
    pairs = points.map(point => (point.x, point.y))
    rotations = List.filled_by(pairs.size, first => pairs[first..] + pairs[..first])
    (rotations + rotations.map(rotation => rotation.reversed())).min() else panic("no corners")
  })

  turned.sorted()
}

// Reads a long outline, written as "0,0 9,0 0,9".
pub fn polygon(text: Str) -> List<Point> {
  text.words().map(word => {
    [x, y] = word.split(',').filter_map(number => number.to_int()) else panic("not a point")
    Point { x, y }
  })
}
