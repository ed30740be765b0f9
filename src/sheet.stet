// Checks that the sheet stays in one part when pieces are cut from it. This goes by their outlines
// alone, which may touch or cross once they're rounded.

import graph { UnionFind }
import ./crumb { Cell, is_crumb }
import ./edge { Edge, Height }
import ./geometry { Point }
import ./layout { Layout, Link }
import ./machine { max_length }

// The strip between two values of x, as it's seen from one of them.
data View { near: Int, far: Int }

fn View.reversed(self) -> View { View { near: @far, far: @near } }

fn View.height_of(self, edge: Edge) -> Height {
  edge.height_at(@near, if @near < @far { :right } else { :left })
}

// What's between two neighboring edges, on a line of one x.
data Gap { low: Height, high: Height, edges_below: Int, patch: Int }

// Where a gap is, and what it's made of. It's part of the sheet if it's within no piece.
data Patch { view: View, edges_below: Int, within: List<Int>, piece_below: Int? }

// The patches found so far from left to right, and which are joined. The first is outside it all.
// Those within a piece are left out unless it `keeps_ink`.
type Survey { keeps_ink: Bool, patches: List<Patch> = [], parts: UnionFind = UnionFind() }

// The positions of the pieces that cut off some of the sheet, or have another piece inside them.
pub fn enclosing_pieces(pieces: [List<Point>]) -> List<Int> {
  layout = Layout(pieces)
  survey = Survey(layout, keeps_ink: true)
  var found = survey.pieces_around_loose_parts(layout), uncovered = Set<Int>()
  for patch in survey.patches {
    if patch.within is [piece] { uncovered.add(piece) }
  }

  for patch in survey.patches {
    if not patch.within.all(piece => uncovered.has(piece)) { found.add(patch.within[0]) }
  }

  found.keys()
}

// The positions of just those that cut off some of the sheet. These pieces may lie right across
// each other, so there's too much ink to keep.
pub fn enclosing_copies(pieces: [List<Point>]) -> List<Int> {
  layout = Layout(pieces)
  Survey(layout, keeps_ink: false).pieces_around_loose_parts(layout).keys()
}

// A crumb doesn't count, as rounding can take that anyway.
fn Survey.pieces_around_loose_parts(self, layout: Layout) -> Set<Int> {
  labels = @parts.labels(@patches.size)
  var loose = List<(Int, Patch)>(), found = Set<Int>()
  for at, patch in @patches {
    if patch.within.is_empty() and labels[at] != labels[0] { loose.push((labels[at], patch)) }
  }

  var cells = Map<Int, List<Cell>>()
  for row in loose.chunks_by(((_, patch)) => patch.view) {
    counts = row.map(((_, patch)) => patch.edges_below)
    for at, cell in take cells_of(layout, row[0].1.view, counts) {
      cells.get_or_insert(row[at].0, []).push(cell)
    }
  }

  for (label, patch) in loose {
    // A part's leftmost patch lies on a piece that's around it, and not on one that's inside it.
    whole = cells.swap_remove(label) else continue
    piece = patch.piece_below else panic("a loose part has a piece below it")
    if not found.has(piece) and not is_crumb(whole) { found.add(piece) }
  }

  found
}

// Follows gaps through their strip. Each is given by the number of edges below it, going upward.
fn cells_of(layout: Layout, view: View, counts: [Int]) -> List<Cell> {
  (left, right) = (min(view.near, view.far), max(view.near, view.far))
  links = layout.links_across(left).map(at => layout.links[at])
  rising = upward(links, view).map(at => links[at].edge)
  far = view.reversed()
  floors = facing_gaps(rising, counts, (a, b) => far.height_of(a).clears(far.height_of(b)))
  ceilings = facing_gaps(
    rising.reversed(),
    counts.reversed().map(count => rising.size - count),
    (a, b) => far.height_of(b).clears(far.height_of(a)),
  ).reversed()

  List.filled_by(counts.size, at => Cell(left, right, floors[at], ceilings[at]))
}

// For the gap that comes after each of these numbers of edges, returns those of them that can bound
// it. An edge can only do that if it overtakes all the later ones by the strip's far side.
fn facing_gaps(
  edges: [Edge],
  counts: [Int],
  overtakes: fn(Edge, Edge) -> Bool,
) -> List<List<Edge>> {
  var found = List<List<Edge>>(), facing = List<Edge>(), passed = 0
  for count in counts {
    for edge in edges[passed..count] {
      while facing.last() is some(before) and not overtakes(before, edge) { _ = facing.pop() }
      facing.push(edge)
    }

    found.push(facing)
    passed = count
  }

  found
}

// Where the strips begin and end. Edges only cross within one that's a step wide, so a part that
// reaches neither of its sides is a crumb.
fn sides_of_strips(layout: Layout) -> List<Int> {
  var xs = Set.of(layout.links.map(link => link.edge.from.x))
  for link in layout.links {
    for other in layout.links_meeting(link.edge) {
      if not other.edge.crosses(link.edge) { continue }
      x = other.edge.x_of_crossing(link.edge)
      xs.extend([x, x + 1])
    }
  }

  xs.keys().sorted()
}

fn Survey.new(layout: Layout, keeps_ink: Bool) -> Survey {
  xs = sides_of_strips(layout)
  var survey = Survey { keeps_ink }
  outside = survey.add_gaps([], View { near: 0, far: -1 })
  var before = outside
  for index in 1..xs.size {
    (left, right) = (xs[index - 1], xs[index])
    links = layout.links_across(left).map(at => layout.links[at])
    (starts, ends) = survey.add_strip(links, View { near: left, far: right })
    survey.join_overlapping(before, starts)
    before = ends
  }

  survey.join_overlapping(before, outside)
  survey
}

// Returns the sheet's gaps at each side of a strip. One carries on to the other side unless edges
// cross in it, in which case it has different edges below it there.
fn Survey.add_strip(edit self, links: [Link], from_left: View) -> (List<Gap>, List<Gap>) {
  at_left = upward(links, from_left).map(at => links[at])
  ranks = upward(at_left, from_left.reversed())
  starts = @add_gaps(at_left, from_left)
  ends = @add_gaps(ranks.map(rank => at_left[rank]), from_left.reversed())

  var needed: List<Int> = [0]
  for count, rank in ranks { needed.push(max(needed[count], rank + 1)) }

  start_above = Map.of(starts, gap => (gap.edges_below, gap.patch))
  for gap in ends {
    if needed[gap.edges_below] > gap.edges_below { continue }
    if start_above.get(gap.edges_below) is some(start) { _ = @parts.union(start, gap.patch) }
  }

  (starts, ends)
}

// The positions of these links, from the lowest to the highest.
fn upward(links: [Link], view: View) -> List<Int> {
  heights = links.map(link => view.height_of(link.edge))
  var order = List.filled_by(links.size, at => at)
  order.sort_with((a, b) => heights[a].is_below(heights[b]))
  order
}

// Adds a patch for each gap among these links, which go upward, and returns the sheet's gaps.
fn Survey.add_gaps(edit self, links: [Link], view: View) -> List<Gap> {
  // The first and last are beyond any material.
  heights = [Height(-1)] + links.map(link => view.height_of(link.edge)) + [Height(max_length + 1)]
  var gaps = List<Gap>(), within = Set<Int>()
  for edges_below in 0..=links.size {
    piece_below = links.get(edges_below - 1)?.shape
    if piece_below is some(piece) and not within.swap_remove(piece) { within.add(piece) }
    if not (@keeps_ink or within.is_empty()) { continue }

    (low, high) = (heights[edges_below], heights[edges_below + 1])
    if not high.clears(low) { continue }
    if within.is_empty() {
      gaps.push(Gap { low, high, edges_below, patch: @patches.size })
    }

    @patches.push(Patch { view, edges_below, within: within.keys(), piece_below })
  }

  gaps
}

// Joins the gaps on one side of a line to those on the other that they overlap.
fn Survey.join_overlapping(edit self, lefts: [Gap], rights: [Gap]) {
  for left in lefts {
    first = rights.partition_point(right => not right.high.clears(left.low))
    end = rights.partition_point(right => left.high.clears(right.low))
    for right in rights[first..end] { _ = @parts.union(left.patch, right.patch) }
  }
}
