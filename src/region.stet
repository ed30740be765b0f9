// What a shape goes round, and exact answers about how another lies against that. Unlike a
// Layout's, these hold for shapes that touch or cross.

import ./edge { Edge }
import ./geometry { Bounds, Point }
import ./layout { Layout }
import ./loops { Shape }

// Its layout is in half steps, so that the middle of any two corners is on the grid.
pub type Region { pub readonly bounds: Bounds, layout: Layout }

pub fn Region.new(shape: Shape) -> Region {
  doubled = shape.corners.map(corner => Point { x: 2 * corner.x, y: 2 * corner.y })
  Region { bounds: shape.bounds, layout: Layout([doubled]) }
}

// Whether their edges share a point. Here and below, the other is first moved along the roll.
pub fn Region.touches(self, other: Region, along: Int) -> Bool {
  other.layout.links.any(link => not @layout.links_meeting(link.edge.moved(2 * along)).is_empty())
}

// Whether the other is inside this one, which it may touch.
pub fn Region.contains(self, other: Region, along: Int) -> Bool {
  Bounds { low, high } = other.bounds.moved(along)
  @bounds.has(low) and @bounds.has(high) and not @has_some_of(other, along, :outside)
}

// Whether they share some area.
pub fn Region.overlaps(self, other: Region, along: Int) -> Bool {
  @has_some_of(other, along, :inside) or other.contains(self, -along)
}

type Place = inside | outside

// Whether any of the other's edges is partly in this place.
fn Region.has_some_of(self, other: Region, along: Int, place: Place) -> Bool {
  other.layout.links.any(link => @has_some_of_edge(link.edge.moved(2 * along), place))
}

fn Region.has_some_of_edge(self, edge: Edge, place: Place) -> Bool {
  met = @layout.links_meeting(edge)
  if met.any(link => link.edge.crosses(edge)) { return true }

  // Otherwise the edge can only go from one place to another at a corner.
  var stops = met.map(link => link.edge.from).filter(corner => edge.has(corner))
  stops.extend([edge.from, edge.to])
  stops.sort_by(stop => (stop.x, stop.y))
  for at in 1..stops.size {
    (a, b) = (stops[at - 1], stops[at])
    if @place_of(Point { x: (a.x + b.x) / 2, y: (a.y + b.y) / 2 }) == place { return true }
  }

  false
}

// It's none for a point on an edge. One that the shape goes round twice is still inside.
fn Region.place_of(self, point: Point) -> Place? {
  if not @layout.links_meeting(Edge { from: point, to: point }).is_empty() { return none }

  // Each time that the shape goes round the point, it passes above it once more one way than the
  // other.
  turns = @layout.links_above(point).sum(link => link.edge.way_along())
  if turns == 0 { :outside } else { :inside }
}
