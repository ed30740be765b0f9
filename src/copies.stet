// Repeats a stencil along the roll.

import ./geometry { Bounds, Point }
import ./outline { Outline }

pub type CopyCount = Int where 1 <= it <= 10_000
pub type Pitch = Int where it >= 1

// The first copy lies where it was drawn, and each other is one pitch further along than the last.
pub data Copies { count: CopyCount, pitch: Pitch }

pub const one_copy = Copies { count: 1, pitch: 1 }

// How many of the copies stay in an area, given that the first does.
pub fn count_within(area: Bounds, shapes: [Outline], copies: Copies) -> Int {
  end = shapes.map(shape => shape.bounds.high.x).max() else return copies.count

  // This divides, since a pitch may be too long to multiply.
  min(copies.count, 1 + (area.high.x - end) / copies.pitch)
}

// Whether `all` starts with the shapes, and goes on with each other copy of them in turn.
pub spec fn are_copies_of(all: [Outline], shapes: [Outline], copies: Copies) -> Bool {
  all.size == copies.count * shapes.size
    and shapes.is_prefix_of(all)
    and every at in shapes.size..all.size {
      all[at].is_moved_from(all[at - shapes.size], copies.pitch)
    }
}

// Lists the shapes copy by copy.
pub fn repeat_shapes(take shapes: List<Outline>, copies: Copies) -> List<Outline> {
  claim are_copies_of(result, old shapes, copies)

  added = (copies.count - 1) * shapes.size
  for at in 0..added { shapes.push(shapes[at].moved(copies.pitch)) }
  shapes
}

// The same, for outlines that are kept as they were given.
pub fn repeat_outlines(take outlines: List<List<Point>>, copies: Copies) -> List<List<Point>> {
  added = (copies.count - 1) * outlines.size
  for at in 0..added {
    outlines.push(outlines[at].map(point => point.moved(copies.pitch)))
  }

  outlines
}
