// Finds which of many rectangles meet another, without trying them all.

import sorted { select_nth }
import ./geometry { Bounds }

const leaf_size = 8

data Entry { box: Bounds, position: Int }

// The rectangle around a run of entries. The nodes for its two halves come straight after it, and
// `skip_to` is the first node after all of those.
data Node { box: Bounds, start: Int, end: Int, skip_to: Int }

pub type BoxTree { entries: List<Entry>, nodes: List<Node> = [] }

pub fn BoxTree.new(boxes: [Bounds]) -> BoxTree {
  entries = List.filled_by(boxes.size, position => Entry { box: boxes[position], position })
  var tree = BoxTree { entries }
  if boxes.size > 0 { tree.add_node(0, boxes.size) }
  tree
}

fn BoxTree.add_node(edit self, start: Int, end: Int) {
  require 0 <= start < end <= @entries.size
  decreases end - start

  var box = @entries[start].box
  for entry in @entries[start..end] { box = box.joined_with(entry.box) }

  at = @nodes.size
  @nodes.push(Node { box, start, end, skip_to: at + 1 })
  if end - start <= leaf_size { return }

  half = (end - start) / 2
  is_wide = box.high.x - box.low.x > box.high.y - box.low.y
  select_nth(edit @entries[start..end], half, (a, b) => key(a.box, is_wide) < key(b.box, is_wide))
  @add_node(start, start + half)
  @add_node(start + half, end)
  @nodes[at].skip_to = @nodes.size
}

// Orders boxes by their middles, along a node's longer side first.
fn key(box: Bounds, is_wide: Bool) -> (Int, Int) {
  (x, y) = (box.low.x + box.high.x, box.low.y + box.high.y)
  if is_wide { (x, y) } else { (y, x) }
}

// The positions of the boxes that share a point with this one, in no particular order.
pub fn BoxTree.meeting(self, box: Bounds) -> List<Int> {
  var found = List<Int>(), at = 0
  while @nodes.get(at) is some(node) {
    if not node.box.meets(box) {
      at = node.skip_to
      continue
    }

    at += 1
    if node.end - node.start > leaf_size { continue }
    for entry in @entries[node.start..node.end] {
      if entry.box.meets(box) { found.push(entry.position) }
    }
  }

  found
}
