// Ties the middles of letters to the sheet, by leaving bridges of their ink uncut.

import ./geometry { Bounds, Point }
import ./ink { Band, Hole, pieces_of }
import ./layout { Layout, Letter }
import ./outline { Outline }
import ./plan { Refusal, outlines_in }

pub type BridgeWidth = Int where it >= 1

// Which way bands run on the roll. `along` suits lettering that's turned sideways.
pub type Direction = across | along

pub data Bridges { width: BridgeWidth, direction: Direction = :across }

// Turns points so that the bands run across them, or turns them back.
fn Bridges.turned(self, points: [Point]) -> List<Point> {
  match @direction {
    :across => copy points
    :along => points.map(point => Point { x: point.y, y: point.x })
  }
}

// The band through the middle of a hole, or none if the hole is too narrow for one.
fn Bridges.band_for(self, hole: Bounds) -> Band? {
  (least, greatest) = match @direction {
    :across => (hole.low.x, hole.high.x)
    :along => (hole.low.y, hole.high.y)
  }

  if greatest - least <= @width { return none }
  left = (least + greatest - @width).floor_div(2)
  Band { left, right: left + @width }
}

// Returns the outlines of what falls out of this lettering, once its bridges are left in.
pub fn add_bridges(outlines: [List<Point>], area: Bounds, bridges: Bridges) -> List<List<Point>>
    fails Refusal {
  shapes = outlines_in(area, outlines)
  letters = letters_of(shapes, bridges)
  letters.flat_map(letter => {
    if letter.holes.is_empty() {
      [outlines[letter.outline]]
    } else {
      split(letter, shapes, bridges)
    }
  })
}

// Sorts outlines into letters, unless they can't have these bridges.
fn letters_of(shapes: [Outline], bridges: Bridges) -> List<Letter> fails Refusal {
  layout = Layout(shapes.map(shape => shape.corners))
  for index in 0..shapes.size {
    if layout.is_touching(index) { fail :touching(index) }
  }

  letters = layout.letters()
  holes = letters.flat_map(letter => letter.holes)
  narrow = holes.filter(hole => bridges.band_for(shapes[hole].bounds) is none)
  if narrow.min() is some(hole) { fail :hole_too_narrow(hole) }
  letters
}

fn split(letter: Letter, shapes: [Outline], bridges: Bridges) -> List<List<Point>> {
  holes = letter.holes.map(hole => Hole {
    corners: bridges.turned(shapes[hole].corners),
    band: bridges.band_for(shapes[hole].bounds) else panic("a narrow hole was refused"),
  })

  around = bridges.turned(shapes[letter.outline].corners)
  pieces_of(around, holes).map(piece => bridges.turned(piece))
}
