// Helpers that measure what a simulated cutter has cut.

import vectors { Vec2, vec2 }
import ./geometry { Point }

pub fn exact(point: Point) -> Vec2<F64> { vec2(F64(point.x), F64(point.y)) }

// How far a point is from the nearest part of a path.
pub fn distance_to_path(point: Vec2<F64>, path: [Vec2<F64>]) -> F64 {
  var nearest = (point - path[0]).length()
  for i in 1..path.size {
    edge = path[i] - path[i - 1]
    offset = point - path[i - 1]
    if edge.length_squared() == 0.0 { continue }
    share = (offset.dot(edge) / edge.length_squared()).clamp(0.0, 1.0)
    nearest = min(nearest, (offset - edge * share).length())
  }

  nearest
}

// The furthest that any of these points is from a path.
pub fn straying(points: [Vec2<F64>], path: [Vec2<F64>]) -> F64 {
  points.map(point => distance_to_path(point, path)).max() else 0.0
}
