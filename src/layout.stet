// How outlines lie among each other.

import ./box_tree { BoxTree }
import ./edge { Edge }
import ./geometry { Point }

// An edge, with the positions of its outline and of the link that follows it there.
pub data Link { edge: Edge, outline: Int, next: Int }

pub type Layout { pub readonly links: List<Link>, tree: BoxTree, first_links: List<Int> }

// Takes the corners of each outline, which has at least three, and no repeats.
pub fn Layout.new(outlines: [List<Point>]) -> Layout {
  var links = List<Link>(), first_links = List<Int>()
  for outline, corners in outlines {
    first = links.size
    first_links.push(first)
    for index, from in corners {
      next = (index + 1) % corners.size
      links.push(Link { edge: Edge { from, to: corners[next] }, outline, next: first + next })
    }
  }

  Layout { tree: BoxTree(links.map(link => link.edge.bounds())), links, first_links }
}

// The positions of an outline's links.
pub fn Layout.links_of(self, outline: Int) -> List<Int> {
  first = @first_links[outline]
  end = @first_links.get(outline + 1) else @links.size
  List.filled_by(end - first, index => first + index)
}

// Whether an outline touches, crosses or retraces itself or another.
pub fn Layout.is_touching(self, outline: Int) -> Bool {
  @links_of(outline).any(at => {
    @tree.meeting(@links[at].edge.bounds()).any(other => other != at and @clash(at, other))
  })
}

// Whether two links meet anywhere but at a corner between them.
fn Layout.clash(self, first: Int, second: Int) -> Bool {
  (a, b) = (@links[first], @links[second])
  if a.next == second { return a.edge.is_retraced_by(b.edge) }
  if b.next == first { return b.edge.is_retraced_by(a.edge) }
  a.edge.meets(b.edge)
}
