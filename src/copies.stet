// Repeats a stencil along the roll.

import ./geometry { Bounds, Point }
import ./loops { Outline, Shape, are_moved_from }

pub type CopyCount = Int where 1 <= it <= 10_000
pub type Pitch = Int where it >= 1

// The first copy lies where it was drawn, and each other is one pitch further along than the last.
pub data Copies { count: CopyCount, pitch: Pitch }

pub const one_copy = Copies { count: 1, pitch: 1 }

// Whether the shapes would go no further than `end`, if they were moved this far along.
pub spec fn end_by(shapes: [Shape], along: Int, end: Int) -> Bool {
  every shape in shapes { shape.bounds.high.x + along <= end }
}

// How many of the copies stay in an area, given that the first does.
pub fn count_within(area: Bounds, shapes: [Shape], copies: Copies) -> Int {
  // That many do, and one more wouldn't.
  claim result <= copies.count
  claim if end_by(shapes, 0, area.high.x) {
    result >= 1
      and end_by(shapes, (result - 1) * copies.pitch, area.high.x)
      and (result == copies.count or not end_by(shapes, result * copies.pitch, area.high.x))
  }

  end = shapes.map(shape => shape.bounds.high.x).max() else return copies.count

  // This divides, since a pitch may be too long to multiply.
  min(copies.count, 1 + (area.high.x - end) / copies.pitch)
}

// Whether `all` starts with the shapes, and goes on with each other copy of them in turn.
pub spec fn are_copies_of(all: [Shape], shapes: [Shape], copies: Copies) -> Bool {
  all.size == copies.count * shapes.size
    and shapes.is_prefix_of(all)
    and every at in shapes.size..all.size {
      all[at].is_moved_from(all[at - shapes.size], copies.pitch)
    }
}

// Whether a rectangle is the same as another, but this much further along.
spec fn is_ahead_by(bounds: Bounds, before: Bounds, along: Int) -> Bool {
  are_moved_from([bounds.low, bounds.high], [before.low, before.high], along)
}

// Lists the shapes copy by copy.
pub fn repeat_shapes(take shapes: List<Shape>, copies: Copies) -> List<Shape> {
  claim are_copies_of(result, old shapes, copies)
  claim every at, shape in result {
    is_ahead_by(
      shape.bounds,
      (old shapes)[at % (old shapes).size].bounds,
      at / (old shapes).size * copies.pitch,
    )
  }

  repeat(shapes, copies, Shape.moved)
}

// These two do the same for outlines, whose repeated points a preview keeps.
pub spec fn repeats(all: [Outline], outlines: [Outline], copies: Copies) -> Bool {
  all.size == copies.count * outlines.size
    and outlines.is_prefix_of(all)
    and every at in outlines.size..all.size {
      are_moved_from(all[at], all[at - outlines.size], copies.pitch)
    }
}

pub fn repeat_outlines(take outlines: List<Outline>, copies: Copies) -> List<Outline> {
  claim repeats(result, old outlines, copies)

  repeat(outlines, copies, (outline, along) => outline.map(point => point.moved(along)))
}

// Follows one copy's loops with each other copy's, given how to move one of them along.
fn repeat<Loop: Owned>(
  take loops: List<Loop>,
  copies: Copies,
  moved: fn(Loop, Int) -> Loop,
) -> List<Loop> {
  added = (copies.count - 1) * loops.size
  for at in 0..added { loops.push(moved(loops[at], copies.pitch)) }
  loops
}
