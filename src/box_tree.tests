import random
import ./geometry { Point }

fn random_box(edit rng: random.Rng) -> Bounds {
  corner = Point { x: rng.below(40), y: rng.below(40) }
  Bounds.between(corner, Point { x: corner.x + rng.below(9) - 4, y: corner.y + rng.below(9) - 4 })
}

fn share_a_point(a: Bounds, b: Bounds) -> Bool {
  corner = Point { x: max(a.low.x, b.low.x), y: max(a.low.y, b.low.y) }
  a.has(corner) and b.has(corner)
}

test "a tree finds the same boxes as trying them all" (seed: u32, count: u8) {
  var rng = random.new(seed)
  boxes = List.filled_by(count, _ => random_box(edit rng))
  wanted = random_box(edit rng)
  expect BoxTree(boxes).meeting(wanted).sorted()
    == List.filled_by(count, at => at).filter(at => share_a_point(boxes[at], wanted))
}
