import random
import ./edge { Edge }
import ./geometry { Point }
import ./helpers { polygon, rectangle }
import ./loops { Shape }
import ./machine { max_length }
import ./squares { are_one_part, take_part }
import ./tangle { tangles_of }

fn enclosing(outlines: [Str]) -> List<Int> {
  around_loose_sheet_or_piece(outlines.map(text => polygon(text)))
}

test "pieces that touch once leave the sheet whole, and those that touch twice don't" {
  cup = "0,0 20,0 20,20 15,20 15,5 5,5 5,20 0,20"
  expect enclosing(["5,20 14,20 10,30", cup]) == []
  expect enclosing(["5,20 15,20 10,30", cup]) == [1]
}

test "edges that cross between two corners can cut off some of the sheet" {
  expect enclosing(["0,5 20,30 0,30", "0,20 20,0 0,0"]) == []
  expect enclosing(["0,0 40,0 40,21 5,10 5,30 40,20 40,40 0,40"]) == [0]
}

test "a piece inside another is found" { expect enclosing(["4,4 6,4 5,6", "0,0 10,0 5,10"]) == [1] }

test "a sliver that's one step high isn't counted, but two steps are" {
  expect enclosing(["0,0 20,0 20,10 10,10 10,11 20,10 20,20 0,20"]) == []
  expect enclosing(["0,0 20,0 20,10 10,10 10,12 20,10 20,20 0,20"]) == [0]
}

const side = 12

// Whether all of a grid's uncovered squares hang together.
fn is_in_one_part(covers: [List<Int>]) -> Bool {
  squares = List.filled_by(covers.size, at => (at / side, at % side))
  are_one_part(Set.of(squares.filter(((x, y)) => covers[x * side + y].is_empty())))
}

test "bars that touch and overlap are judged as they are on squared paper" (seed: u32) {
  var rng = random.new(seed), bars = List<Shape>(), covers = List.filled(side * side, List<Int>())
  for bar in 0..7 {
    (long, short) = (2 + rng.below(7), 1 + rng.below(2))
    (wide, high) = if bar % 2 == 0 { (long, short) } else { (short, long) }
    (x, y) = (1 + rng.below(side - 1 - wide), 1 + rng.below(side - 1 - high))
    corners = rectangle(2 * x, 2 * y, 2 * (x + wide), 2 * (y + high))
    bars.push(Shape(corners) else panic("a bar has four corners"))
    for n in 0..wide * high { covers[(x + n / high) * side + y + n % high].push(bar) }

    is_sound = is_in_one_part(covers) and every each in 0..=bar { covers.has([each]) }
    tangles = tangles_of(bars).map(tangle => tangle.map(at => bars[at].corners))
    expect tangles.all(tangle => around_loose_sheet_or_piece(tangle).is_empty()) == is_sound
    expect tangles.all(tangle => around_loose_sheet(tangle).is_empty()) == is_in_one_part(covers)
    askew = bars.map(shape => shape.corners.map(at => Point {
      x: 3 * at.x + at.y,
      y: 30 + 2 * at.y - at.x,
    }))

    expect around_loose_sheet(askew).is_empty() == is_in_one_part(covers)
  }
}

test "bars that cross far from their corners cut off what's between them" {
  rising = [0, 20].map(y => polygon("0,{y} 200,{y + 200} 200,{y + 205} 0,{y + 5}"))
  falling = [0, 20].map(y => polygon("200,{y} 0,{y + 200} 0,{y + 205} 200,{y + 5}"))
  expect around_loose_sheet(rising + falling) == [2]
  expect around_loose_sheet(rising + falling[..1]) == []
}

fn cuts_loose(pieces: [List<Point>]) -> Bool { not around_loose_sheet(pieces).is_empty() }

test "on squares of one step, loose sheet is a crumb if it's one row or one column" (seed: u32) {
  var rng = random.new(seed)
  for _ in 0..20 {
    var pieces = List<List<Point>>(), left = Set.of(List.filled_by(49, n => (n / 7, n % 7)))
    for x in 1..6 {
      for y in 1..6 {
        if rng.below(3) == 0 { continue }
        pieces.push(rectangle(x, y, x + 1, y + 1))
        _ = left.swap_remove((x, y))
      }
    }

    _ = take_part(edit left, (0, 0))
    is_thick = left.keys().any(square => {
      loose = take_part(edit left, square)
      loose.any(((x, y)) => loose.has((x + 1, y))) and loose.any(((x, y)) => loose.has((x, y + 1)))
    })

    expect cuts_loose(pieces) == is_thick
      and around_loose_sheet_or_piece(pieces) == around_loose_sheet(pieces)
  }
}

fn random_point(edit rng: random.Rng, size: Point) -> Point {
  Point { x: 40 + rng.below(size.x), y: 40 + rng.below(size.y) }
}

// Three edges that all cross each other, and so go round a triangle.
fn random_crossing(edit rng: random.Rng) -> List<Edge> {
  size = Point { x: 4 + rng.below(30), y: 4 + rng.below(30) }
  loop {
    edges = List.filled_by(3, _ => Edge {
      from: random_point(edit rng, size),
      to: random_point(edit rng, size),
    })

    if [0, 1, 2].all(at => edges[at].crosses(edges[(at + 1) % 3])) { return edges }
  }
}

fn cross(a: Edge, b: Edge) -> i128 {
  i128(a.to.x - a.from.x) * (b.to.y - b.from.y) - i128(a.to.y - a.from.y) * (b.to.x - b.from.x)
}

// Where two edges cross, times a scale that makes it whole.
fn crossing(a: Edge, b: Edge, scale: i128) -> (i128, i128) {
  share = cross(Edge { from: a.from, to: b.from }, b) * (scale / cross(a, b))
  (scale * a.from.x + share * (a.to.x - a.from.x), scale * a.from.y + share * (a.to.y - a.from.y))
}

fn spread(a: i128, b: i128, c: i128) -> i128 { max(a, max(b, c)) - min(a, min(b, c)) }

test "a loose triangle is a crumb just if it's thin one way or the other" (seed: u32) {
  var rng = random.new(seed)
  for _ in 0..20 {
    edges = random_crossing(edit rng)
    pairs = [0, 1, 2].map(at => (edges[(at + 1) % 3], edges[(at + 2) % 3]))
    scale =
      (cross(edges[0], edges[1]) * cross(edges[1], edges[2]) * cross(edges[2], edges[0])).abs()
    corners = pairs.map(((a, b)) => crossing(a, b, scale))

    // Each edge has a piece on the side that's away from the opposite corner.
    pieces = [0, 1, 2].map(at => {
      Edge { from, to } = edges[at]
      (x, y) = (corners[at].0 - scale * from.x, corners[at].1 - scale * from.y)
      way = if y * (to.x - from.x) > x * (to.y - from.y) { 1 } else { -1 }
      apex = Point { x: from.x + way * (to.y - from.y), y: from.y - way * (to.x - from.x) }
      List<Point>() + [from, to, apex]
    })

    // A triangle's greatest thickness one way is twice its area, over its extent the other way.
    [(ax, ay), (bx, by), (cx, cy)] = corners else panic("three corners")
    double_area = ((bx - ax) * (cy - ay) - (by - ay) * (cx - ax)).abs()
    is_thick = double_area > scale * max(spread(ax, bx, cx), spread(ay, by, cy))
    expect cuts_loose(pieces) == is_thick

    // The check on one stencil finds the same sheet, as well as any piece that others cover.
    layout = Layout(pieces)
    var ink = Cover()
    for extent in extents_of(layout) { ink.add(Strip(layout, extent)) }

    expect Set.of(around_loose_sheet_or_piece(pieces))
      == Set.of(around_loose_sheet(pieces) + ink.over_buried())
  }
}

test "measuring each tangle by itself finds the same loose sheet as measuring them all" (
  seed: u32,
) {
  // Two jaws close round a diamond, and an inlay comes near its sides.
  var rng = random.new(seed)
  (half, gap, short) = (2 + rng.below(20), 1 + rng.below(2), 1 + rng.below(4))
  jaws = [-1, 1].map(way => polygon("50,0 {50 + way * half},50 50,100 {50 + way * 40},50"))
  inlay = polygon("50,{short} {50 + half - gap},50 50,{100 - short} {51 - half},50")
  is_turned = rng.below(2) == 0
  pieces = (jaws + [inlay]).map(piece => piece.map(at => if is_turned {
    Point { x: at.y, y: at.x }
  } else {
    at
  }))

  tangles = tangles_of(pieces.filter_map(piece => Shape(piece)))
  expect tangles.any(tangle => cuts_loose(tangle.map(at => pieces[at]))) == cuts_loose(pieces)
}

test "loose sheet of any shape is judged alike when it's turned, flipped or far away" (seed: u32) {
  var rng = random.new(seed)
  size = Point { x: 4 + rng.below(16), y: 4 + rng.below(16) }
  var pieces = List<List<Point>>()
  for _ in 0..12 {
    [a, b, near] = List.filled_by(3, _ => random_point(edit rng, size)) else panic("three points")
    c = Point { x: b.x + near.x % 3 - 1, y: b.y + near.y % 3 - 1 }
    if (Edge { from: a, to: b }).side_of(c) == 0 { continue }
    pieces.push([a, b, c])
    far = max_length
    turned = pieces.map(piece => piece.map(at => Point { x: at.y, y: at.x }))
    flipped = pieces.map(piece => piece.map(at => Point { x: far - at.x, y: far - at.y }))
    expect cuts_loose(turned) == cuts_loose(pieces) and cuts_loose(flipped) == cuts_loose(pieces)
  }
}

test "a crumb can run right across the largest material" {
  far = max_length
  lower = polygon("0,0 {far},0 {far},{far - 2}")
  for (rise, is_loose) in [(1, false), (2, true)] {
    upper = polygon("0,0 {far / 2},{far / 2 - 1 + rise} {far},{far - 2} 0,{far}")
    turned = [lower, upper].map(piece => piece.map(at => Point { x: at.y, y: at.x }))
    expect cuts_loose([lower, upper]) == is_loose and cuts_loose(turned) == is_loose
  }
}
