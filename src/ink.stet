// Takes the bridges out of one letter's ink. Here, bands always run across the roll.

import ./edge { Edge, Height, Side }
import ./geometry { Bounds, Point }
import ./layout { Layout }
import ./loops { Corners, double_area_of }
import ./machine { max_length }
import ./pieces { Stretch, pieces_between }

// What's strictly between two values of x.
pub data Band { left: Int, right: Int }

pub data Hole { corners: Corners, band: Band }

// Returns the corners of each piece of ink that isn't a bridge.
pub fn pieces_of(outer_corners: [Point], holes: [Hole]) -> List<Corners> {
  letter = layout_of(outer_corners, holes)
  var bridged_in = List.filled(letter.links.size, List<Band>())
  for index, hole in holes {
    for at in links_of_bridges(letter, index + 1, hole.band) { bridged_in[at].push(hole.band) }
  }

  var stretches = List<Stretch>()
  for at, link in letter.links {
    stretches.append(stretches_outside(link.edge, bridged_in[at]))
  }

  pieces_between(stretches)
}

// Returns the corners of each bridge. Those of different holes may overlap. They aren't merged, as
// together they could go right round a hole, which one band is too narrow to do.
pub fn bridges_in(outer_corners: [Point], holes: [Hole]) -> List<Corners> {
  letter = layout_of(outer_corners, holes)
  var corner_lists = List<Corners>()
  for index, hole in holes {
    links = links_of_bridges(letter, index + 1, hole.band)
    corner_lists.append(
      pieces_between(links.filter_map(at => hole.band.stretch_of(letter.links[at].edge)))
    )
  }

  corner_lists
}

// The part of an edge that's in the band. One that stays at one x has none.
fn Band.stretch_of(self, edge: Edge) -> Stretch? {
  Bounds { low, high } = edge.bounds()
  (left, right) = (max(low.x, @left), min(high.x, @right))
  if left < right { Stretch { edge, left, right } } else { none }
}

// This puts the ink on the left of every edge.
fn layout_of(outer_corners: [Point], holes: [Hole]) -> Layout {
  var corner_lists: List<Corners> = [counterclockwise(outer_corners)]
  for hole in holes { corner_lists.push(counterclockwise(hole.corners).reversed()) }

  Layout(corner_lists)
}

fn counterclockwise(corners: [Point]) -> Corners {
  if double_area_of(corners) > 0 { copy corners } else { corners.reversed() }
}

// The links that border a hole's bridges. It walks round each bridge, starting from the hole, so
// it never reaches other ink in the band.
fn links_of_bridges(letter: Layout, hole: Int, band: Band) -> Set<Int> {
  var found = Set<Int>()
  for first in letter.links_of(hole) {
    if not band.has_ink_beside(letter.links[first].edge) { continue }
    var at = first

    // allow(may-not-terminate): Each pass finds another of the letter's links.
    while found.add(at) { at = next_within(letter, band, at) }
  }

  found
}

fn Band.has_ink_beside(self, edge: Edge) -> Bool {
  inward_side = if edge.to.y < edge.from.y { @left } else { @right }
  edge.enters(@left, @right) or edge.from.x == edge.to.x == inward_side
}

// The link that comes next, counterclockwise round a part of the ink in a band. Where an edge
// reaches a side, the way on is up the right one or down the left one, to the nearest other edge.
fn next_within(letter: Layout, band: Band, at: Int) -> Int {
  edge = letter.links[at].edge
  if band.left < edge.to.x < band.right { return letter.links[at].next }

  goes_up = edge.to.x >= band.right
  (x, inside) = if goes_up { (band.right, Side.left) } else { (band.left, Side.right) }
  start = edge.height_at(x, inside)
  y = start.nearest_step()

  // It looks nearby first, as a band along a bordered roll crosses thousands of edges. The last
  // reach is longer than any material.
  for power in 1..=max_length.bit_width() by 3 {
    reach = 1 << power
    var nearest: (Int, Height)? = none
    for other in letter.links_across(if goes_up { x - 1 } else { x }, y - reach, y + reach) {
      height = letter.links[other].edge.height_at(x, inside)
      if not comes_before(start, height, goes_up) { continue }
      if nearest is some((_, best)) and comes_before(best, height, goes_up) { continue }
      nearest = (other, height)
    }

    if nearest is some((next, height)) and (height.nearest_step() - y).abs() < reach { return next }
  }

  panic("ink lies between two edges")
}

fn comes_before(first: Height, second: Height, goes_up: Bool) -> Bool {
  if goes_up { first.is_below(second) } else { second.is_below(first) }
}

// The parts of an edge that are in none of these bands. One that stays at one x has none.
fn stretches_outside(edge: Edge, bands: [Band]) -> List<Stretch> {
  // Nothing in a band is cut.
  claim every stretch in result {
    stretch.edge == edge
      and min(edge.from.x, edge.to.x) <= stretch.left
      and stretch.right <= max(edge.from.x, edge.to.x)
      and every band in bands { stretch.right <= band.left or band.right <= stretch.left }
  }

  // All the rest is.
  claim every x in min(edge.from.x, edge.to.x)..max(edge.from.x, edge.to.x) {
    (any band in bands { band.left <= x < band.right })
      or any stretch in result { stretch.left <= x < stretch.right }
  }

  Bounds { low, high } = edge.bounds()
  var stretches = List<Stretch>(), left = low.x
  in_order = bands.sorted_by(band => band.left)
  for done, band in in_order {
    invariant left >= low.x and every passed in in_order[..done] { passed.right <= left }

    right = min(band.left, high.x)
    if left < right { stretches.push(Stretch { edge, left, right }) }
    left = max(left, band.right)
  }

  if left < high.x { stretches.push(Stretch { edge, left, right: high.x }) }
  stretches
}
