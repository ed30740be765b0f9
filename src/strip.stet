// Slices a layout into strips between lines of one x. No corner is inside a strip, so each edge in
// one goes right through it, from its left side to its right.

import ./edge { Edge, Height, Side }
import ./layout { Layout, Link }
import ./machine { max_length }

// The values of x at which a strip begins and ends.
pub data Extent { left: Int, right: Int }

// The strips that cover a layout, from left to right. Edges only cross within one that's a step
// wide, so a part of the sheet that reaches neither of its sides is a crumb.
pub fn extents_of(layout: Layout) -> List<Extent> {
  var xs = Set.of(layout.links.map(link => link.edge.from.x))
  for link in layout.links {
    for other in layout.links_meeting(link.edge) {
      if not other.edge.crosses(link.edge) { continue }
      x = other.edge.x_of_crossing(link.edge)
      xs.extend([x, x + 1])
    }
  }

  sides = xs.keys().sorted()
  var extents = List<Extent>()
  for at in 1..sides.size {
    extents.push(Extent { left: sides[at - 1], right: sides[at] })
  }

  extents
}

// Where an edge is at one side, as it's seen from within the strip.
pub fn Extent.height_of(self, edge: Edge, side: Side) -> Height {
  match side {
    :left => edge.height_at(@left, seen_from: :right)
    :right => edge.height_at(@right, seen_from: :left)
  }
}

pub type Strip {
  pub readonly extent: Extent,

  // The links that go through it, from the lowest to the highest at each side.
  at_left: List<Link>,
  at_right: List<Link>,

  // Where each of those at the right is among those at the left.
  left_ranks: List<Int>,
}

pub fn Strip.new(layout: Layout, extent: Extent) -> Strip {
  links = layout.links_across(extent.left).map(at => layout.links[at])
  at_left = upward(links, extent, :left).map(at => links[at])
  left_ranks = upward(at_left, extent, :right)
  Strip { extent, at_right: left_ranks.map(rank => at_left[rank]), at_left, left_ranks }
}

// The positions of these links, from the lowest to the highest.
fn upward(links: [Link], extent: Extent, side: Side) -> List<Int> {
  heights = links.map(link => extent.height_of(link.edge, side))
  var order = List.filled_by(links.size, at => at)
  order.sort_with((a, b) => heights[a].is_below(heights[b]))
  order
}

// The links from the lowest to the highest.
pub fn Strip.links_at(self, side: Side) -> [Link] {
  if side is :left { @at_left } else { @at_right }
}

// For each number of edges from none to all, whether a gap with that many below it goes right
// through the strip. It does unless an edge crosses it, and so it does if the same edges are below
// it at both sides.
pub fn Strip.ways_through(self) -> List<Bool> {
  var is_open: List<Bool> = [true], highest_rank = 0
  for right_rank, left_rank in @left_ranks {
    highest_rank = max(highest_rank, left_rank)
    is_open.push(highest_rank == right_rank)
  }

  is_open
}

// The room between two neighboring edges, at one side of a strip.
pub data Gap { low: Height, high: Height, edges_below: Int }

// Where the lowest gap starts and the highest one ends, which is beyond any material.
pub const below_all = Height.new(-1)
pub const above_all = Height.new(max_length + 1)

// Goes up one side, and visits each gap with the positions of the shapes that it's within.
pub fn Strip.visit_gaps(self, side: Side, visit: fn(Gap, Set<Int>)) {
  links = @links_at(side)
  var low = below_all, within = Set<Int>()
  for edges_below, link in links {
    high = @extent.height_of(link.edge, side)
    if high.clears(low) { visit(Gap { low, high, edges_below }, within) }
    if not within.swap_remove(link.shape) { within.add(link.shape) }
    low = high
  }

  visit(Gap { low, high: above_all, edges_below: links.size }, within)
}
