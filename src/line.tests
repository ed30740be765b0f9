type Offset = Int where -300 <= it <= 300

test "each step is within half a step of the true line" (dx: Offset, dy: Offset) {
  from = Point { x: 7, y: 1000 }
  to = Point { x: from.x + dx, y: from.y + dy }
  steps = max(dx.abs(), dy.abs())
  var line = Line(from, to), x = 0, y = 0
  for done in 1..=steps {
    turns = line.advance()
    x += turns.0
    y += turns.1
    expect 2 * (x * steps - dx * done).abs() <= steps
    expect 2 * (y * steps - dy * done).abs() <= steps
  }

  expect (x, y) == (dx, dy)
  expect line.at == to and line.steps_left == 0
}
