// A slow model of bridges, from the rules' own words. It slices the material into columns one step
// wide, and those into cells at each edge.

import random
import ./geometry { Point }
import ./helpers { rectangle }
import ./layout { Layout }

const length = 16

// Stretching y by this puts every edge on a whole step at every x, so nothing needs rounding.
pub const stretch = 720_720

pub fn stretched(points: [Point]) -> List<Point> {
  points.map(point => Point { x: point.x, y: point.y * stretch })
}

// An edge's y at the left and right of a column.
pub type Rail = (Int, Int)

const below_all: Rail = (-1, -1)
const above_all: Rail = (Int.max_value(), Int.max_value())

// A column's x, and the edges below and above a cell.
pub type Place = (Int, Rail, Rail)

// `within` has the outlines around the cell, from the outermost.
data Cell { x: Int, low: Rail, high: Rail, within: List<Int> }

fn Cell.place(self) -> Place { (@x, @low, @high) }

fn Cell.is_ink(self) -> Bool { @within.size % 2 == 1 }

fn Cell.borders(self, other: Cell) -> Bool {
  match other.x - @x {
    0 => @high == other.low or @low == other.high
    1 => max(@low.1, other.low.0) < min(@high.1, other.high.0)
    -1 => max(@low.0, other.low.1) < min(@high.0, other.high.1)
    else => false
  }
}

fn rails_in(x: Int, outlines: [List<Point>]) -> List<(Rail, Int)> {
  var rails = List<(Rail, Int)>()
  for outline, points in outlines {
    for index, a in points {
      b = points[(index + 1) % points.size]
      if not (min(a.x, b.x) <= x < max(a.x, b.x)) { continue }
      slope = (b.y - a.y) / (b.x - a.x)
      y = a.y + slope * (x - a.x)
      rails.push(((y, y + slope), outline))
    }
  }

  rails.sorted()
}

fn cells_of(outlines: [List<Point>]) -> List<Cell> {
  var cells = List<Cell>()
  for x in -1..=length {
    var low = below_all, within = List<Int>()
    for (high, outline) in rails_in(x, outlines) {
      if low != high { cells.push(Cell { x, low, high, within }) }
      if within.last() == outline { _ = within.pop() } else { within.push(outline) }
      low = high
    }

    cells.push(Cell { x, low, high: above_all, within })
  }

  cells
}

fn connected_parts(take cells: List<Cell>) -> List<List<Cell>> {
  var parts = List<List<Cell>>()
  while cells.pop() is some(first) {
    var found: List<Cell> = [first], done = 0
    while done < found.size {
      cell = found[done]
      found.append(cells.filter(other => cell.borders(other)))
      cells.retain(other => not cell.borders(other))
      done += 1
    }

    parts.push(found)
  }

  parts
}

// The cells inside a stretched outline.
pub fn places_in(piece: [Point]) -> List<Place> { places_of_ink([piece]) }

pub fn places_of_ink(outlines: [List<Point>]) -> List<Place> {
  cells_of(outlines).filter(cell => cell.is_ink()).map(cell => cell.place())
}

// The earliest hole that's no wider than a bridge.
pub fn first_narrow_hole(outlines: [List<Point>], width: Int) -> Int? {
  middles = cells_of(outlines).filter(cell => not cell.is_ink())
  holes = middles.filter_map(cell => cell.within.last())
  holes.filter(hole => outlines[hole].all(a => outlines[hole].all(b => a.x - b.x <= width))).min()
}

fn bridges_of(hole: Int, corners: [Point], width: Int, cells: [Cell]) -> List<Cell> {
  middle = cells.filter(cell => cell.within.last() == hole)
  if middle[0].is_ink() { return [] }

  xs = corners.map(corner => corner.x).sorted()
  a = (xs[0] + xs[xs.size - 1] - width).floor_div(2)
  ink = cells.filter(cell => a <= cell.x < a + width and cell.within + [hole] == middle[0].within)
  connected_parts(ink)
    .filter(found => found.any(cell => middle.any(other => cell.borders(other))))
    .join([])
}

// The cells of each piece that falls out of stretched outlines. It's none if any of the sheet
// would.
pub fn fallen_pieces(outlines: [List<Point>], width: Int) -> List<List<Place>>? {
  cells = cells_of(outlines)
  var sheet = Set.of(cells.filter(cell => not cell.is_ink()))
  for index, corners in outlines { sheet.extend(bridges_of(index, corners, width, cells)) }

  if connected_parts(sheet.keys()).size > 1 { return none }
  pieces = connected_parts(cells.filter(cell => not sheet.has(cell)))
  pieces.map(piece => piece.map(cell => cell.place()).sorted()).sorted()
}

// Starts from a letter with three holes, one of which has an O in it, and pulls it out of shape.
// The grid is small, so corners and edges often fall right on a band's side.
pub fn random_lettering(seed: u32) -> List<List<Point>> {
  var rng = random.new(seed)
  var outlines: List<List<Point>> = [
    rectangle(0, 0, 16, 40),
    rectangle(1, 3, 11, 7),
    rectangle(6, 10, 15, 14),
    rectangle(2, 18, 14, 37),
    rectangle(3, 21, 12, 34),
    rectangle(4, 25, 10, 30),
  ]

  outlines.retain(_ => rng.below(8) > 0)
  for _ in 0..rng.below(30) {
    for index in 0..outlines.size {
      before = outlines[index]
      outlines[index] = nudged(before, edit rng)
      if Layout(outlines).is_touching(index) { outlines[index] = before }
    }
  }

  rng.shuffle(edit outlines)
  outlines
}

// Moves or adds a corner, and reverses the outline.
fn nudged(take points: List<Point>, edit rng: random.Rng) -> List<Point> {
  at = rng.below(points.size)
  moved = Point {
    x: (points[at].x + rng.below(13) - 6).clamp(0, length),
    y: max(points[at].y + rng.below(13) - 6, 0),
  }

  if points.has(moved) { return points }
  if rng.below(2) == 0 { points[at] = moved } else { points.insert(at, moved) }
  points.reversed()
}
