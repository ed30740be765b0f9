// Groups the pieces that could cut some of the sheet loose between them, so that each group can be
// surveyed by itself. Most pieces are in none.

import graph { UnionFind }
import ./edge { Edge }
import ./geometry { Point }
import ./layout { Layout }
import ./loops { Shape }

// Returns the positions of the shapes in each tangle. A tangle has shapes that touch or lie inside
// each other, or just one that touches itself. It also has any that may lie in one of its crumbs,
// since the crumb would seem thicker without them.
//
// A tangle lists its shapes in the order that they were met. Where two have an edge in common, that
// order decides which of them a refusal names.
pub fn tangles_of(shapes: [Shape]) -> List<List<Int>> {
  layout = Layout(shapes.map(shape => shape.corners))
  var groups = UnionFind(), in_contact = Set<Int>()
  for at, shape in shapes {
    for other in contacts_of(layout, at) {
      _ = groups.union(at, other)
      in_contact.extend([at, other])
    }

    for other in within_a_step(layout, shape) { _ = groups.union(at, other) }
  }

  // Shapes that are only near each other can't enclose anything, so they start no tangle.
  var tangles = in_contact.keys().group_by(at => groups.find(at))
  for at in 0..shapes.size {
    if not in_contact.has(at) and edit tangles.get(groups.find(at)) is some(tangle) {
      tangle.push(at)
    }
  }

  tangles.values()
}

// The shapes that this one touches or lies inside. They may repeat, and include itself.
fn contacts_of(layout: Layout, shape: Int) -> List<Int> {
  layout.links_of(shape).flat_map(at => layout.touched_by(at)) + layout.shapes_around(shape)
}

// The shapes that are a step back from this one's least x, or from its least y. If there's a crumb
// all round it, one of those two steps reaches the crumb's far side.
fn within_a_step(layout: Layout, shape: Shape) -> List<Int> {
  left = shape.corners.min_by(corner => corner.x) else panic("a shape has corners")
  low = shape.corners.min_by(corner => corner.y) else panic("a shape has corners")
  back = Edge { from: left, to: left.moved(-1) }
  down = Edge { from: low, to: Point { ..low, y: low.y - 1 } }
  (layout.links_meeting(back) + layout.links_meeting(down)).map(link => link.shape)
}
