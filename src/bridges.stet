// Ties the middles of letters to the sheet, by leaving bridges of their ink uncut.

import ./copies { Copies, one_copy, repeat_shapes }
import ./geometry { Bounds, Point }
import ./ink { Band, Hole, bridges_in, pieces_of }
import ./layout { Layout, Letter }
import ./loops { Outline, Shape }
import ./overlap { are_touching, first_nested_piece, first_to_cut_bridge, tucks_in }
import ./plan { check_copies, check_room }
import ./refusal { Refusal, shapes_in }
import ./sheet { around_loose_sheet, around_loose_sheet_or_piece }
import ./tangle { tangles_of }

pub type BridgeWidth = Int where it >= 1

// Which way bands run on the roll. `along` suits lettering that's turned sideways.
pub type Direction = across | along

pub data Bridges { width: BridgeWidth, direction: Direction = :across }

// Turns points so that the bands run across them, or turns them back.
fn Bridges.turned(self, points: [Point]) -> List<Point> {
  match @direction {
    :across => copy points
    :along => points.map(point => Point { x: point.y, y: point.x })
  }
}

// The band through the middle of a hole, or none if the hole is too narrow for one.
fn Bridges.band_for(self, hole: Bounds) -> Band? {
  spec low = if @direction is :across { hole.low.x } else { hole.low.y }
  spec high = if @direction is :across { hole.high.x } else { hole.high.y }

  claim (result is none) == (high - low <= @width)

  // It's as wide as was asked, within the hole, and no more than half a step short of its middle.
  claim if result is some(band) {
    band.right - band.left == @width
      and low <= band.left
      and band.right < high
      and 0 <= (high - band.right) - (band.left - low) <= 1
  }

  (least, greatest) = match @direction {
    :across => (hole.low.x, hole.high.x)
    :along => (hole.low.y, hole.high.y)
  }

  if greatest - least <= @width { return none }
  left = (least + greatest - @width).floor_div(2)
  Band { left, right: left + @width }
}

// Returns the outlines of what falls out of this lettering, once its bridges are left in. Those are
// the pieces of one copy, but it fails unless all of the copies can be cut.
pub fn add_bridges(
  outlines: [Outline],
  area: Bounds,
  bridges: Bridges,
  copies: Copies = one_copy,
) -> List<Outline> fails Refusal {
  // What's refused without bridges is refused alike, and no piece would be.
  claim if shapes_in(area, outlines) fails refusal { fails refusal }
  claim if succeeds {
    shapes_in(area, result) returns checked
      and first_to_cut_sheet_loose(checked, bridges) is none
      and check_copies(area, checked, copies) returns _
  }

  // The stencil's own refusals come first, and one copy has no others. Copies don't alter its
  // pieces.
  claim if Stencil(outlines, area, bridges) fails refusal { fails refusal }
  claim if Stencil(outlines, area, bridges) returns alone {
    if succeeds { result == alone.pieces } else { copies.count > 1 }
  }

  stencil = Stencil(outlines, area, bridges)
  stencil.check_repeats(area, bridges, copies)
  stencil.pieces
}

// One copy of some lettering, and what falls out of it. For each piece, `cuts` has its outline, and
// `sources` has the position of its letter among the `shapes`.
data Stencil {
  shapes: List<Shape>,
  letters: List<Letter>,
  pieces: List<Outline>,
  cuts: List<Shape>,
  sources: List<Int>,
}

fn Stencil.new(outlines: [Outline], area: Bounds, bridges: Bridges) -> Stencil fails Refusal {
  claim if shapes_in(area, outlines) fails refusal { fails refusal }
  claim if succeeds {
    shapes_in(area, outlines) returns given and identical(given, result.shapes)
  }

  claim if succeeds {
    shapes_in(area, result.pieces) returns checked
      and identical(checked, result.cuts)
      and first_to_cut_sheet_loose(checked, bridges) is none
  }

  shapes = shapes_in(area, outlines)
  letters = letters_of(shapes, bridges)
  var pieces = List<Outline>(), sources = List<Int>()
  for letter in letters {
    if letter.holes.is_empty() {
      pieces.push(outlines[letter.outer])
    } else {
      pieces.append(split(letter, shapes, bridges))
    }

    sources.grow_to(pieces.size, letter.outer)
  }

  cuts = shapes_in(area, pieces) catch _ { panic("a piece is within its letter's bounds") }
  if first_to_cut_sheet_loose(cuts, bridges) is some(piece) {
    fail :middle_left_loose(sources[piece])
  }

  Stencil { shapes, letters, pieces, cuts, sources }
}

fn Stencil.check_repeats(self, area: Bounds, bridges: Bridges, copies: Copies) fails Refusal {
  claim if check_room(area, @shapes, copies) fails refusal { fails refusal }
  claim if copies.count == 1 and check_room(area, @shapes, copies) returns _ { succeeds }
  claim if succeeds { check_copies(area, @cuts, copies) returns _ }

  check_room(area, @shapes, copies)
  if tucks_in(@shapes, copies) {
    uncut = @letters.flat_map(letter => bridge_shapes_of(letter, @shapes, bridges))
    if first_nested_piece(@cuts, copies) is some(at) { fail :inside_another_copy(@sources[at]) }
    if first_to_cut_bridge(@cuts, uncut, copies) is some(at) { fail :cuts_bridge(@sources[at]) }
    if first_to_close_a_ring(@cuts, bridges, copies) is some(at) {
      fail :cuts_sheet_loose(@sources[at])
    }
  }

  check_copies(area, @cuts, copies) catch _ { panic("the pieces fit, and none is inside another") }
}

// Sorts outlines into letters, unless they can't have these bridges.
fn letters_of(shapes: [Shape], bridges: Bridges) -> List<Letter> fails Refusal {
  layout = Layout(shapes.map(shape => shape.corners))
  for index in 0..shapes.size {
    if layout.is_touching(index) { fail :touching(index) }
  }

  letters = layout.letters()
  holes = letters.flat_map(letter => letter.holes)
  narrow = holes.filter(hole => bridges.band_for(shapes[hole].bounds) is none)
  if narrow.min() is some(hole) { fail :hole_too_narrow(hole) }
  letters
}

fn split(letter: Letter, shapes: [Shape], bridges: Bridges) -> List<Outline> {
  around = bridges.turned(shapes[letter.outer].corners)
  pieces_of(around, holes_of(letter, shapes, bridges)).map(piece => bridges.turned(piece))
}

fn bridge_shapes_of(letter: Letter, shapes: [Shape], bridges: Bridges) -> List<Shape> {
  around = bridges.turned(shapes[letter.outer].corners)
  uncut = bridges_in(around, holes_of(letter, shapes, bridges))
  uncut.filter_map(bridge => Shape(bridges.turned(bridge)))
}

fn holes_of(letter: Letter, shapes: [Shape], bridges: Bridges) -> List<Hole> {
  letter.holes.map(hole => Hole {
    corners: bridges.turned(shapes[hole].corners),
    band: bridges.band_for(shapes[hole].bounds) else panic("a narrow hole was refused"),
  })
}

// The rules for bridges don't quite ensure that only ink comes loose. Holes that wrap round each
// other can be tied to nothing else, and rounding can close a neck of the sheet.
fn first_to_cut_sheet_loose(pieces: [Shape], bridges: Bridges) -> Int? {
  find_in_tangles(pieces, bridges, around_loose_sheet_or_piece).min()
}

// Copies that touch can go right round some of the sheet. That may take any number of them, so this
// lays them all out.
fn first_to_close_a_ring(pieces: [Shape], bridges: Bridges, copies: Copies) -> Int? {
  if not are_touching(pieces, copies) { return none }
  at_fault = find_in_tangles(repeat_shapes(pieces, copies), bridges, around_loose_sheet)
  at_fault.map(at => at % pieces.size).min()
}

// Searches each group of pieces that touch, and returns the positions of those that it finds.
fn find_in_tangles(
  pieces: [Shape],
  bridges: Bridges,
  search: fn([Outline]) -> List<Int>,
) -> List<Int> {
  tangles_of(pieces).flat_map(tangle => {
    turned = tangle.map(piece => bridges.turned(pieces[piece].corners))
    search(turned).map(index => tangle[index])
  })
}
