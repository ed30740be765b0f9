// Checks that the sheet stays in one part when pieces are cut from it. This goes by their outlines
// alone, which may touch or cross once they're rounded.

import graph { UnionFind }
import ./edge { Level, Side }
import ./geometry { Point }
import ./layout { Layout, Link }
import ./outline { Outline }

// The groups of pieces that touch, or lie inside each other. A piece that only touches itself is a
// group too. The rest can't enclose anything.
pub fn tangles_of(pieces: [Outline]) -> List<List<Int>> {
  layout = Layout(pieces.map(piece => piece.corners))
  var groups = UnionFind(), tangled = Set<Int>()
  for piece in 0..pieces.size {
    touched = layout.links_of(piece).flat_map(at => layout.touched_by(at))
    for other in touched + layout.outlines_around(piece) {
      _ = groups.union(piece, other)
      tangled.extend([piece, other])
    }
  }

  tangled.keys().group_by(piece => groups.find(piece)).values()
}

// What's between two neighboring edges, on a line of one x.
data Gap { low: Level, high: Level, edges_below: Int, patch: Int }

// What a gap is made of. It's part of the sheet if it's within no piece.
data Patch { within: List<Int>, piece_below: Int?, is_sliver: Bool }

// The patches found so far from left to right, and which are joined. The first is outside it all.
// Those within a piece are left out unless it `keeps_ink`.
type Survey { keeps_ink: Bool, patches: List<Patch> = [], parts: UnionFind = UnionFind() }

// The positions of the pieces that cut off some of the sheet, or have another piece inside them.
pub fn enclosing_pieces(pieces: [List<Point>]) -> List<Int> {
  layout = Layout(pieces)
  survey = Survey(layout, xs_of_corners(layout), keeps_ink: true)
  var found = survey.pieces_around_loose_parts(), uncovered = Set<Int>()
  for patch in survey.patches {
    if patch.within is [piece] { uncovered.add(piece) }
  }

  for patch in survey.patches {
    if not patch.within.all(piece => uncovered.has(piece)) { found.add(patch.within[0]) }
  }

  found.keys()
}

// The positions of just those that cut off some of the sheet. These pieces may lie right across
// each other, so such a part can be far from any corner, and there's too much ink to keep.
pub fn enclosing_copies(pieces: [List<Point>]) -> List<Int> {
  layout = Layout(pieces)
  var xs = xs_of_corners(layout)
  for link in layout.links {
    for other in layout.edges_meeting(link.edge) {
      if not other.crosses(link.edge) { continue }
      x = other.x_of_crossing(link.edge)
      xs.extend([x, x + 1])
    }
  }

  Survey(layout, xs, keeps_ink: false).pieces_around_loose_parts().keys()
}

fn xs_of_corners(layout: Layout) -> Set<Int> { Set.of(layout.links.map(link => link.edge.from.x)) }

// A sliver that's nowhere more than a step high doesn't count, as rounding can take that anyway.
fn Survey.pieces_around_loose_parts(self) -> Set<Int> {
  labels = @parts.labels(@patches.size)
  var found = Set<Int>(), solid_parts = Set<Int>()
  for at, patch in @patches {
    if patch.within.is_empty() and not patch.is_sliver { solid_parts.add(labels[at]) }
  }

  for at, patch in @patches {
    // A part's leftmost patch lies on a piece that's around it, and not on one that's inside it.
    is_leftmost = solid_parts.swap_remove(labels[at])
    if is_leftmost and patch.piece_below is some(piece) { found.add(piece) }
  }

  found
}

// Goes through the strips between these values of x, which include that of every corner.
fn Survey.new(layout: Layout, sides: Set<Int>, keeps_ink: Bool) -> Survey {
  xs = sides.keys().sorted()
  var survey = Survey { keeps_ink }
  outside = survey.add_gaps([], 0, :left)
  var before = outside
  for index in 1..xs.size {
    (left, right) = (xs[index - 1], xs[index])
    links = layout.links_across(left).map(at => layout.links[at])
    (starts, ends) = survey.add_strip(links, left, right)
    survey.join_overlapping(before, starts)
    before = ends
  }

  survey.join_overlapping(before, outside)
  survey
}

// Returns the sheet's gaps at each side of a strip. One carries on to the other side unless edges
// cross in it, in which case it has different edges below it there.
fn Survey.add_strip(edit self, links: [Link], left: Int, right: Int) -> (List<Gap>, List<Gap>) {
  at_left = upward(links, left, :right).map(at => links[at])
  ranks = upward(at_left, right, :left)
  starts = @add_gaps(at_left, left, :right)
  ends = @add_gaps(ranks.map(rank => at_left[rank]), right, :left)

  var needed: List<Int> = [0]
  for count, rank in ranks { needed.push(max(needed[count], rank + 1)) }

  start_above = Map.of(starts, gap => (gap.edges_below, gap.patch))
  for gap in ends {
    if needed[gap.edges_below] > gap.edges_below { continue }
    if start_above.get(gap.edges_below) is some(start) { _ = @parts.union(start, gap.patch) }
  }

  (starts, ends)
}

// The positions of these links, from the lowest to the highest.
fn upward(links: [Link], x: Int, side: Side) -> List<Int> {
  levels = links.map(link => link.edge.level_at(x, side))
  var order = List.filled_by(links.size, at => at)
  order.sort_with((a, b) => levels[a].is_below(levels[b]))
  order
}

// Adds a patch for each gap among these links, which go upward, and returns the sheet's gaps.
fn Survey.add_gaps(edit self, links: [Link], x: Int, side: Side) -> List<Gap> {
  // The first and last are beyond any material.
  levels = [Level(-1)] + links.map(link => link.edge.level_at(x, side)) + [Level(1 << 31)]
  var gaps = List<Gap>(), within = Set<Int>()
  for edges_below in 0..=links.size {
    piece_below = links.get(edges_below - 1)?.outline
    if piece_below is some(piece) and not within.swap_remove(piece) { within.add(piece) }
    if not (@keeps_ink or within.is_empty()) { continue }

    (low, high) = (levels[edges_below], levels[edges_below + 1])
    if not high.clears(low) { continue }
    if within.is_empty() {
      gaps.push(Gap { low, high, edges_below, patch: @patches.size })
    }

    @patches.push(Patch { within: within.keys(), piece_below, is_sliver: not high.clears(low, 1) })
  }

  gaps
}

// Joins the gaps on one side of a line to those on the other that they overlap.
fn Survey.join_overlapping(edit self, lefts: [Gap], rights: [Gap]) {
  for left in lefts {
    first = rights.partition_point(right => not right.high.clears(left.low))
    end = rights.partition_point(right => left.high.clears(right.low))
    for right in rights[first..end] { _ = @parts.union(left.patch, right.patch) }
  }
}
