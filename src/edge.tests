import ./machine { max_length }

// On a grid of 4 by 4, two edges that meet do so at a share of one's length whose denominator is at
// most 18. This tries each of those points.
fn meets_by_search(a: Edge, b: Edge) -> Bool {
  for parts in 1..=18 {
    for part in 0..=parts {
      x = a.from.x * (parts - part) + a.to.x * part
      y = a.from.y * (parts - part) + a.to.y * part
      (back_x, back_y) = (b.from.x * parts - x, b.from.y * parts - y)
      (on_x, on_y) = (b.to.x * parts - x, b.to.y * parts - y)
      if back_x * on_y == back_y * on_x and back_x * on_x + back_y * on_y <= 0 { return true }
    }
  }

  false
}

fn small_edges() -> List<Edge> {
  grid = List.filled_by(16, n => Point { x: n / 4, y: n % 4 })
  grid.flat_map(from => grid.filter(to => to != from).map(to => Edge { from, to }))
}

test "edges on a small grid meet just when they share a point" {
  for a in small_edges() {
    for b in small_edges() { expect a.meets(b) == meets_by_search(a, b) }
  }
}

fn nearest_at(x: Int, from: (Int, Int), to: (Int, Int)) -> Int {
  edge = Edge { from: Point { x: from.0, y: from.1 }, to: Point { x: to.0, y: to.1 } }
  edge.height_at(x, :left).nearest_step()
}

test nearest_at {
  4, (0, 0), (10, 1) => 0
  5, (0, 0), (10, 1) => 1
  5, (10, 1), (0, 0) => 1
  5, (0, 1), (10, 0) => 1
  6, (0, 1), (10, 0) => 0
}

expect nearest_at(1, (0, max_length), (max_length, 0)) == max_length - 1

test "an edge passes above a point just if it's higher there, whichever way it runs" {
  for edge in small_edges() {
    for n in 0..16 {
      point = Point { x: n / 4, y: n % 4 }
      is_higher = edge.height_at(point.x, :left).clears(Height(point.y))
      expect edge.passes_above(point) == (edge.from.x != edge.to.x and is_higher)
    }
  }
}
