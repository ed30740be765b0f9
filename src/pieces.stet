// Joins what's left of a letter's edges into the corners of its pieces.

import ./edge { Edge, Height }
import ./geometry { Point }
import ./loops { Corners, Shape }

// The part of an edge between two values of x.
pub data Stretch { edge: Edge, left: Int, right: Int } where left < right

data End { x: Int, height: Height }

fn Stretch.ends(self) -> List<End> {
  [
    End { x: @left, height: @edge.height_at(@left, :right) },
    End { x: @right, height: @edge.height_at(@right, :left) },
  ]
}

fn End.is_before(self, other: End) -> Bool {
  if @x == other.x { @height.is_below(other.height) } else { @x < other.x }
}

fn End.corner(self) -> Point { Point { x: @x, y: @height.nearest_step() } }

// Takes every stretch that has ink just above or below it, and returns the corners of each piece of
// that ink, unless rounding leaves it with no area.
pub fn pieces_between(stretches: [Stretch]) -> List<Corners> {
  ends = stretches.flat_map(stretch => stretch.ends())
  partners = partners_of(ends)
  var corner_lists = List<Corners>(), is_used = List.filled(stretches.size, false)
  for first in 0..stretches.size {
    var points = List<Point>(), at = 2 * first
    while not is_used[at / 2] {
      decreases is_used.count(used => not used)

      is_used[at / 2] = true
      far_end = at ^ 1
      points.extend([ends[at].corner(), ends[far_end].corner()])
      at = partners[far_end]
    }

    if Shape(points) is some(shape) and has_area(shape.corners) { corner_lists.push(shape.corners) }
  }

  corner_lists
}

// For each end, the one that its loop goes on to. Going up a line of one x, each end starts or
// stops the ink on one side. So after an odd number of them there's ink on just one side, and the
// line is part of a loop as far as the next.
fn partners_of(ends: [End]) -> List<Int> {
  var order = List.filled_by(ends.size, at => at), partners = List.filled(ends.size, 0)
  order.sort_with((a, b) => ends[a].is_before(ends[b]))
  for rank, at in order { partners[at] = order[rank ^ 1] }

  partners
}

// A shape with no area comes back over its own path, so it shrinks to nothing when each corner
// that's in line with its neighbors is left out. A signed area of zero wouldn't show that, since
// rounding can make a thin piece cross itself.
fn has_area(corners: [Point]) -> Bool {
  var path = List<Point>()
  for corner in corners + [corners[0]] {
    while path.last_items(2) is [from, to] and (Edge { from, to }).side_of(corner) == 0 {
      _ = path.pop()
    }

    path.push(corner)
  }

  path.size > 2
}
