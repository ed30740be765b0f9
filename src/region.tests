import random
import ./helpers { polygon, rectangle }
import ./machine { max_length }

fn region(points: [Point]) -> Region { Region(Shape(points) else panic("too few corners")) }

// Whether the first touches, overlaps and contains the second.
fn relation(first: [Point], second: [Point], along: Int = 0) -> (Bool, Bool, Bool) {
  (a, b) = (region(first), region(second))
  (a.touches(b, along), a.overlaps(b, along), a.contains(b, along))
}

fn against_a_cup(other: Str) -> (Bool, Bool, Bool) {
  // A point that's off the largest material is refused before any Region is made.
  require polygon(other).all(point => 0 <= point.x <= max_length and 0 <= point.y <= max_length)

  relation(polygon("10,10 30,10 30,30 25,30 25,15 15,15 15,30 10,30"), polygon(other))
}

test against_a_cup {
  "16,16 24,16 20,29"                               => (false, false, false)
  "11,11 29,11 20,14"                               => (false, true, true)
  "10,10 30,10 20,15"                               => (true, true, true)
  "15,15 25,15 25,30 15,30"                         => (true, false, false)
  "11,11 29,11 29,19 11,19"                         => (true, true, false)
  "10,10 30,10 30,30 10,30"                         => (true, true, false)
  "9,9 31,9 31,31 9,31"                             => (false, true, false)
  "10,10 30,10 30,30 25,30 25,15 15,15 15,30 10,30" => (true, true, true)
}

test "an outline that's traced twice still has an inside" {
  square = rectangle(0, 0, 9, 9)
  expect relation(square + square, rectangle(1, 1, 8, 8)) == (false, true, true)
}

test "a hair's breadth outside is told from inside on the largest material" {
  far = max_length
  wedge = polygon("0,0 {far},0 {far},{far - 1}")
  expect relation(wedge, polygon("0,0 {far},0 {far - 1},{far - 2}")) == (true, true, true)
  expect relation(wedge, polygon("0,0 {far},0 1,1")) == (true, true, false)
}

// A row of up to six columns of random heights, and the squares that they cover.
fn skyline(edit rng: random.Rng) -> (List<Point>, List<Point>) {
  (bottom, width, height) = (rng.below(3), 1 + rng.below(6), 1 + rng.below(6))
  var corners: List<Point> = [Point { x: width, y: bottom }, Point { x: 0, y: bottom }]
  var squares = List<Point>()
  for x in 0..width {
    top = bottom + height + rng.below(3)
    corners.extend([Point { x, y: top }, Point { x: x + 1, y: top }])
    for y in bottom..top { squares.push(Point { x, y }) }
  }

  (corners, squares)
}

fn skewed(points: [Point]) -> List<Point> {
  points.map(at => Point { x: at.x + 3 * at.y, y: at.y })
}

test "outlines are judged as they are on squared paper, upright or slanted" (seed: u32) {
  var rng = random.new(seed)
  (first, covered) = skyline(edit rng)
  (second, squares) = skyline(edit rng)
  for along in -7..=7 {
    shared = squares.count(square => covered.has(square.moved(along)))
    (touches, overlaps, contains) = relation(first, second, along)
    expect overlaps == (shared > 0) and contains == (shared == squares.size)
    expect relation(skewed(first).reversed(), skewed(second), along)
      == (touches, overlaps, contains)
  }
}
