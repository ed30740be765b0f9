// Ties the middles of letters to the sheet, by leaving bridges of their ink uncut.

import ./geometry { Bounds, Point }
import ./ink { Band, Hole, bridges_in, pieces_of }
import ./layout { Layout, Letter }
import ./loops { Corners, Outline, Shape }
import ./refusal { Refusal, shapes_in }
import ./sheet { around_loose_sheet_or_piece }
import ./tangle { tangles_of }

pub type BridgeWidth = Int where it >= 1

// Which way bands run on the roll. `along` suits lettering that's turned sideways.
pub type Direction = across | along

pub data Bridges { width: BridgeWidth, direction: Direction = :across }

// Turns points so that the bands run across them, or turns them back.
fn Bridges.turned(self, points: [Point]) -> List<Point> {
  match @direction {
    :across => copy points
    :along => points.map(point => Point { x: point.y, y: point.x })
  }
}

// The band through the middle of a hole, or none if the hole is too narrow for one.
fn Bridges.band_for(self, hole: Bounds) -> Band? {
  spec low = if @direction is :across { hole.low.x } else { hole.low.y }
  spec high = if @direction is :across { hole.high.x } else { hole.high.y }

  claim (result is none) == (high - low <= @width)

  // It's as wide as was asked, within the hole, and no more than half a step short of its middle.
  claim if result is some(band) {
    band.right - band.left == @width
      and low <= band.left
      and band.right < high
      and 0 <= (high - band.right) - (band.left - low) <= 1
  }

  (least, greatest) = match @direction {
    :across => (hole.low.x, hole.high.x)
    :along => (hole.low.y, hole.high.y)
  }

  if greatest - least <= @width { return none }
  left = (least + greatest - @width).floor_div(2)
  Band { left, right: left + @width }
}

// Something that falls out, as a preview shows it. `source` is the position of its letter in the
// caller's list.
pub data Piece { outline: Outline, source: Int }

// One copy of some lettering, and what falls out of it. `shapes` are the caller's, in their order.
pub data Stencil {
  bridges: Bridges,
  shapes: List<Shape>,
  letters: List<Letter>,
  pieces: List<Piece>,
}

pub fn Stencil.new(outlines: [Outline], area: Bounds, bridges: Bridges) -> Stencil fails Refusal {
  claim if shapes_in(area, outlines) fails refusal { fails refusal }
  claim if succeeds {
    shapes_in(area, outlines) returns its_shapes and identical(its_shapes, result.shapes)
  }

  claim if succeeds {
    shapes_in(area, result.piece_outlines()) returns piece_shapes
      and first_to_leave_middle_loose(piece_shapes, bridges) is none
  }

  shapes = shapes_in(area, outlines)
  letters = letters_of(shapes, bridges)
  var pieces = List<Piece>()
  for letter in letters {
    source = letter.outer
    if letter.holes.is_empty() {
      pieces.push(Piece { outline: outlines[source], source })
    } else {
      for outline in take split(letter, shapes, bridges) { pieces.push(Piece { outline, source }) }
    }
  }

  stencil = Stencil { bridges, shapes, letters, pieces }
  if first_to_leave_middle_loose(stencil.piece_shapes(area), bridges) is some(at) {
    fail :middle_left_loose(stencil.pieces[at].source)
  }

  stencil
}

pub fn Stencil.piece_outlines(self) -> List<Outline> { @pieces.map(piece => piece.outline) }

// The pieces as the planner will see them.
pub fn Stencil.piece_shapes(self, area: Bounds) -> List<Shape> {
  shapes_in(area, @piece_outlines()) catch _ { panic("a piece is within its letter's bounds") }
}

// What's left uncut of the ink.
pub fn Stencil.bridge_shapes(self) -> List<Shape> {
  @letters.flat_map(letter => bridge_shapes_of(letter, @shapes, @bridges))
}

// Sorts shapes into letters, unless they can't have these bridges.
fn letters_of(shapes: [Shape], bridges: Bridges) -> List<Letter> fails Refusal {
  layout = Layout(shapes.map(shape => shape.corners))
  for index in 0..shapes.size {
    if layout.is_touching(index) { fail :touching(index) }
  }

  letters = layout.letters()
  holes = letters.flat_map(letter => letter.holes)
  narrow = holes.filter(hole => bridges.band_for(shapes[hole].bounds) is none)
  if narrow.min() is some(hole) { fail :hole_too_narrow(hole) }
  letters
}

fn split(letter: Letter, shapes: [Shape], bridges: Bridges) -> List<Outline> {
  outer_corners = bridges.turned(shapes[letter.outer].corners)
  pieces_of(outer_corners, holes_of(letter, shapes, bridges))
    .map(corners => bridges.turned(corners))
}

fn bridge_shapes_of(letter: Letter, shapes: [Shape], bridges: Bridges) -> List<Shape> {
  outer_corners = bridges.turned(shapes[letter.outer].corners)
  corner_lists = bridges_in(outer_corners, holes_of(letter, shapes, bridges))
  corner_lists.filter_map(corners => Shape(bridges.turned(corners)))
}

fn holes_of(letter: Letter, shapes: [Shape], bridges: Bridges) -> List<Hole> {
  letter.holes.map(hole => Hole {
    corners: bridges.turned(shapes[hole].corners),
    band: bridges.band_for(shapes[hole].bounds) else panic("a narrow hole was refused"),
  })
}

// The rules for bridges don't quite ensure that only ink comes loose. Holes that wrap round each
// other can be tied to nothing else, and rounding can close a neck of the sheet.
pub fn first_to_leave_middle_loose(shapes: [Shape], bridges: Bridges) -> Int? {
  find_in_tangles(shapes, bridges, around_loose_sheet_or_piece).min()
}

// Searches each tangle of these shapes, and returns the positions of those that it finds.
//
// Turning them changes neither what's loose nor what's a crumb. But several pieces may be round a
// loose part, and a search blames the one under its left end. So turning decides which outline a
// refusal names: sideways lettering gets the answer that it would if it stood upright.
pub fn find_in_tangles(
  shapes: [Shape],
  bridges: Bridges,
  search: fn([Corners]) -> List<Int>,
) -> List<Int> {
  tangles_of(shapes).flat_map(tangle => {
    search(tangle.map(at => bridges.turned(shapes[at].corners))).map(nth => tangle[nth])
  })
}
