// The refusals, and the check that every stencil goes through first.

import ./geometry { Bounds }
import ./loops { Outline, Shape, has_three_different }

// Why a stencil can't be cut. Each case has the position of the outline in the caller's list,
// except for `too_many_copies`, which has how many would fit.
pub type Refusal =
  | too_few_corners(Int)
  | outside_cuttable_area(Int)
  | too_many_copies(Int)
  | inside_another_copy(Int)
  // The rest only apply with bridges.
  | touching(Int)
  | hole_too_narrow(Int)
  | middle_left_loose(Int)
  | cuts_bridge(Int)
  | cuts_sheet_loose(Int)

pub Refusal is Shown {
  fn text(self) -> Text {
    match self {
      :too_few_corners(index) => "outline {index} has fewer than three corners"
      :outside_cuttable_area(index) => "outline {index} goes outside the cuttable area"
      :too_many_copies(fit) =>
        "only {fit.with_noun("copy", "copies")} would fit in the cuttable area"
      :inside_another_copy(index) => "outline {index} would be cut inside another copy"
      :touching(index) => "outline {index} touches, crosses or retraces itself or another"
      :hole_too_narrow(index) => "outline {index} is a hole that's no wider than a bridge"
      :middle_left_loose(index) => "outline {index} has a middle that its bridges wouldn't hold"
      :cuts_bridge(index) => "outline {index} would cut into a bridge of another copy"
      :cuts_sheet_loose(index) =>
        "outline {index} and another copy would cut some of the sheet loose"
    }
  }
}

pub spec fn are_shapes_of(shapes: [Shape], outlines: [Outline]) -> Bool {
  shapes.size == outlines.size and every index, shape in shapes { shape.joins(outlines[index]) }
}

pub spec fn are_cuttable(outlines: [Outline], area: Bounds) -> Bool {
  every outline in outlines {
    has_three_different(outline) and every point in outline { area.has(point) }
  }
}

pub spec fn are_inside(shapes: [Shape], area: Bounds) -> Bool {
  every shape in shapes { area.has(shape.bounds.low) and area.has(shape.bounds.high) }
}

// Cleans each outline, unless one of them can't be cut.
pub fn shapes_in(area: Bounds, outlines: [Outline]) -> List<Shape> fails Refusal {
  claim if are_cuttable(outlines, area) { succeeds }
  claim if fails refusal { refusal is :outside_cuttable_area(_) | :too_few_corners(_) }
  claim if succeeds { are_shapes_of(result, outlines) and are_inside(result, area) }

  var shapes = List<Shape>()
  for index, outline in outlines {
    if not outline.all(point => area.has(point)) { fail :outside_cuttable_area(index) }
    shapes.push(Shape(outline) else fail :too_few_corners(index))
  }

  shapes
}
