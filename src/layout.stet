// How shapes lie among each other.

import ./box_tree { BoxTree }
import ./edge { Edge }
import ./geometry { Bounds, Point }
import ./loops { Corners }

// An edge, with the positions of its shape and of the link that follows it there.
pub data Link { edge: Edge, shape: Int, next: Int }

pub type Layout { pub readonly links: List<Link>, tree: BoxTree, first_links: List<Int> }

// Takes the corners of each shape. From then on, a shape is known by its position among them.
pub fn Layout.new(corner_lists: [Corners]) -> Layout {
  var links = List<Link>(), first_links = List<Int>()
  for shape, corners in corner_lists {
    first = links.size
    first_links.push(first)
    for index, from in corners {
      next = (index + 1) % corners.size
      links.push(Link { edge: Edge { from, to: corners[next] }, shape, next: first + next })
    }
  }

  Layout { tree: BoxTree(links.map(link => link.edge.bounds())), links, first_links }
}

// The positions of a shape's links.
pub fn Layout.links_of(self, shape: Int) -> List<Int> {
  first = @first_links[shape]
  end = @first_links.get(shape + 1) else @links.size
  List.filled_by(end - first, index => first + index)
}

// Whether a shape touches, crosses or retraces itself or another.
pub fn Layout.is_touching(self, shape: Int) -> Bool {
  @links_of(shape).any(at => not @touched_by(at).is_empty())
}

// The shapes that a link touches, which may include its own.
pub fn Layout.touched_by(self, at: Int) -> List<Int> {
  near = @tree.meeting(@links[at].edge.bounds())
  near.filter(other => other != at and @clash(at, other)).map(other => @links[other].shape)
}

// Whether two links meet anywhere but at a corner between them.
fn Layout.clash(self, first: Int, second: Int) -> Bool {
  (a, b) = (@links[first], @links[second])
  if a.next == second { return a.edge.is_retraced_by(b.edge) }
  if b.next == first { return b.edge.is_retraced_by(a.edge) }
  a.edge.meets(b.edge)
}

// The links that share a point with an edge, which needn't be in the layout.
pub fn Layout.links_meeting(self, edge: Edge) -> List<Link> {
  @tree.meeting(edge.bounds()).filter(at => @links[at].edge.meets(edge)).map(at => @links[at])
}

// The positions of the links that go all the way from this x to the next. It may leave out those
// that don't pass x between the two values of y.
pub fn Layout.links_across(
  self,
  x: Int,
  lowest: Int = Int.min_value(),
  highest: Int = Int.max_value(),
) -> List<Int> {
  line = Bounds { low: Point { x, y: lowest }, high: Point { x, y: highest } }
  @tree.meeting(line).filter(at => @links[at].edge.enters(x, x + 1))
}

// The links that a line straight up from a point would cross. It runs a hair further along than the
// point, so that it never goes through a corner.
pub fn Layout.links_above(self, point: Point) -> List<Link> {
  near = @links_across(point.x, lowest: point.y)
  near.filter(at => @links[at].edge.passes_above(point)).map(at => @links[at])
}

// The shapes that this one is inside. Each has an odd number of edges above its first corner.
pub fn Layout.shapes_around(self, shape: Int) -> List<Int> {
  var around = Set<Int>()
  for link in @links_above(@links[@first_links[shape]].edge.from) {
    if link.shape != shape and not around.swap_remove(link.shape) { around.add(link.shape) }
  }

  around.keys()
}

// The positions of a letter's outer shape and of its holes.
pub data Letter { outer: Int, holes: List<Int> = [] }

// Sorts shapes that don't touch into letters. One that's inside an odd number of others is a hole
// in the innermost of them.
pub fn Layout.letters(self) -> List<Letter> {
  depths = List.filled_by(@first_links.size, shape => @shapes_around(shape).size)
  var letters = List.filled_by(depths.size, shape => Letter { outer: shape })
  for hole, depth in depths {
    if depth % 2 == 0 { continue }
    around = @shapes_around(hole)
    innermost = around.max_by(shape => depths[shape]) else panic("a hole is inside a letter")
    letters[innermost].holes.push(hole)
  }

  letters.filter(letter => depths[letter.outer] % 2 == 0)
}
