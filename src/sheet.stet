// Checks that the sheet stays in one part when pieces are cut from it. This goes by their corners
// alone, so they may touch or cross, as they do once they're rounded or copied.
//
// A survey goes through the strips from left to right, and joins up the gaps that are within no
// piece. Any part that isn't joined to the outside in the end is loose.

import graph { UnionFind }
import ./cover { Cover }
import ./crumb { Cell, cells_of, is_crumb }
import ./edge { Height, Side }
import ./layout { Layout }
import ./loops { Corners }
import ./strip { Extent, Strip, above_all, below_all, extents_of }

// The positions of the pieces that cut some of the sheet loose. A crumb doesn't count, as rounding
// can take that anyway.
pub fn around_loose_sheet(corner_lists: [Corners]) -> List<Int> {
  layout = Layout(corner_lists)
  var survey = Survey {}
  for extent in extents_of(layout) { survey.add(Strip(layout, extent)) }

  survey.finish(layout)
}

// The same, and also those that have another piece inside them. This isn't for copies, which may
// lie right across each other, and so have too many piles of ink to keep.
pub fn around_loose_sheet_or_piece(corner_lists: [Corners]) -> List<Int> {
  layout = Layout(corner_lists)
  var survey = Survey {}, ink = Cover()
  for extent in extents_of(layout) {
    strip = Strip(layout, extent)
    survey.add(strip)
    ink.add(strip)
  }

  Set.of(survey.finish(layout) + ink.over_buried()).keys()
}

// Where a gap of sheet was found.
data Patch { extent: Extent, side: Side, edges_below: Int }

// How a patch lies along its side, and its position among the survey's patches.
data Opening { low: Height, high: Height, edges_below: Int, patch: Int }

// The first patch is below every edge, so it's outside all of the pieces.
const outside = 0

// Before the first strip and after the last, there's nothing but the outside.
const open_sheet = Opening { low: below_all, high: above_all, edges_below: 0, patch: outside }

type Survey {
  patches: List<Patch> = [],
  parts: UnionFind = UnionFind(),

  // The sheet at the right side of the latest strip.
  front: List<Opening> = [open_sheet],
}

// Takes in the next strip to the right.
fn Survey.add(edit self, strip: Strip) {
  starts = @add_patches(strip, :left)
  ends = @add_patches(strip, :right)
  @join_to_front(starts)

  is_open = strip.ways_through()
  start_above = Map.of(starts, start => (start.edges_below, start.patch))
  for end in ends {
    if is_open[end.edges_below] and start_above.get(end.edges_below) is some(start) {
      _ = @parts.union(start, end.patch)
    }
  }

  @front = ends
}

// Records the sheet at one side of a strip, and returns it from the lowest to the highest.
fn Survey.add_patches(edit self, strip: Strip, side: Side) -> List<Opening> {
  var openings = List<Opening>()
  strip.visit_gaps(side, (gap, within) => {
    if not within.is_empty() { return }
    edges_below = gap.edges_below
    openings.push(Opening { low: gap.low, high: gap.high, edges_below, patch: @patches.size })
    @patches.push(Patch { extent: strip.extent, side, edges_below })
  })

  openings
}

// Joins the sheet just beyond the front to whatever it overlaps there.
fn Survey.join_to_front(edit self, beyond: [Opening]) {
  for opening in @front {
    first = beyond.partition_point(next => not next.high.clears(opening.low))
    end = beyond.partition_point(next => opening.high.clears(next.low))
    for next in beyond[first..end] { _ = @parts.union(opening.patch, next.patch) }
  }
}

// Returns the position of a shape that's around each loose part, unless that's a crumb.
fn Survey.finish(edit self, layout: Layout) -> List<Int> {
  @join_to_front([open_sheet])
  var found = Set<Int>()
  for _, loose in @loose_parts(layout) {
    if not found.has(loose.beside) and not is_crumb(loose.cells) { found.add(loose.beside) }
  }

  found.keys()
}

// What a loose part is made of, and the position of the shape that its first patch lies on. That
// patch is its leftmost, so the shape is one that's around it, and not one that's inside it.
data LoosePart { beside: Int, cells: List<Cell> = [] }

// The strips would take too much memory to keep, so this makes again the few that it needs.
fn Survey.loose_parts(self, layout: Layout) -> Map<Int, LoosePart> {
  labels = @parts.labels(@patches.size)
  var loose = List<Int>(), found = Map<Int, LoosePart>()
  for at, label in labels {
    if label != labels[outside] { loose.push(at) }
  }

  for in_strip in loose.chunks_by(at => @patches[at].extent) {
    strip = Strip(layout, @patches[in_strip[0]].extent)
    for on_side in in_strip.chunks_by(at => @patches[at].side) {
      side = @patches[on_side[0]].side
      counts = on_side.map(at => @patches[at].edges_below)
      for nth, cell in take cells_of(strip, side, counts) {
        beside = strip.links_at(side)[counts[nth] - 1].shape
        found.get_or_insert(labels[on_side[nth]], LoosePart { beside }).cells.push(cell)
      }
    }
  }

  found
}
