// Every reason for which copies are refused, in the order that they're tried.
//
// Copies are all alike, so any two lie just as the first does with the one that's as far from it.
// Each `first_…` function returns the position of the earliest shape at fault in one copy.

import ./box_tree { BoxTree }
import ./bridges { Bridges, Stencil, find_in_tangles }
import ./copies { Copies, count_within, repeat_shapes }
import ./geometry { Bounds }
import ./loops { Shape }
import ./refusal { Refusal, shapes_in }
import ./region { Region }
import ./sheet { around_loose_sheet }

pub fn check_plain_copies(area: Bounds, shapes: [Shape], copies: Copies) fails Refusal {
  check_room(area, shapes, copies)
  if first_inside_earlier_copy(shapes, copies) is some(at) { fail :inside_another_copy(at) }
}

pub fn check_bridged_copies(area: Bounds, stencil: Stencil, copies: Copies) fails Refusal {
  claim if check_room(area, stencil.shapes, copies) fails refusal { fails refusal }
  claim if copies.count == 1 and check_room(area, stencil.shapes, copies) returns _ { succeeds }
  claim if succeeds {
    shapes_in(area, stencil.piece_outlines()) returns its_shapes
      and check_plain_copies(area, its_shapes, copies) returns _
  }

  check_room(area, stencil.shapes, copies)
  piece_shapes = stencil.piece_shapes(area)
  if tucks_in(stencil.shapes, copies) {
    if first_inside_any_copy(piece_shapes, copies) is some(at) {
      fail :inside_another_copy(stencil.pieces[at].source)
    }

    if first_to_cut_bridge(piece_shapes, stencil.bridge_shapes(), copies) is some(at) {
      fail :cuts_bridge(stencil.pieces[at].source)
    }

    if first_to_cut_sheet_loose(piece_shapes, stencil.bridges, copies) is some(at) {
      fail :cuts_sheet_loose(stencil.pieces[at].source)
    }
  }

  // A job goes on to plan the pieces as a plain stencil, which a preview doesn't. The checks above
  // are stricter than a plain stencil's, but that isn't proved. So this runs those too, which is
  // what proves that a job is never refused once its preview has been accepted.
  check_plain_copies(area, piece_shapes, copies) catch _ {
    panic("the pieces fit, and none is inside another")
  }
}

fn check_room(area: Bounds, shapes: [Shape], copies: Copies) fails Refusal {
  fit = count_within(area, shapes, copies)
  if fit < copies.count { fail :too_many_copies(fit) }
}

// Such a shape would be a hole that's cut after the shape around it. One on its twin is no hole.
fn first_inside_earlier_copy(shapes: [Shape], copies: Copies) -> Int? {
  claim if copies.count == 1 { result is none }

  first_to_meet(shapes, shapes, shifts_of(shapes, copies), (around, hole, along) => {
    around.bounds != hole.bounds.moved(along) and around.contains(hole, along)
  })
}

fn first_inside_any_copy(shapes: [Shape], copies: Copies) -> Int? {
  first_to_meet(shapes, shapes, both_ways(shifts_of(shapes, copies)), Region.contains)
}

fn first_to_cut_bridge(piece_shapes: [Shape], bridge_shapes: [Shape], copies: Copies) -> Int? {
  shifts = both_ways(shifts_of(piece_shapes + bridge_shapes, copies))
  first_to_meet(piece_shapes, bridge_shapes, shifts, Region.overlaps)
}

// Copies that touch can go right round some of the sheet. That may take any number of them, so this
// lays them all out.
fn first_to_cut_sheet_loose(shapes: [Shape], bridges: Bridges, copies: Copies) -> Int? {
  if first_to_meet(shapes, shapes, shifts_of(shapes, copies), Region.touches) is none {
    return none
  }

  at_fault = find_in_tangles(repeat_shapes(shapes, copies), bridges, around_loose_sheet)
  at_fault.map(at => at % shapes.size).min()
}

// Whether each copy starts before the last has ended.
fn tucks_in(shapes: [Shape], copies: Copies) -> Bool {
  claim if copies.count == 1 { not result }

  not shifts_of(shapes, copies).is_empty()
}

fn both_ways(shifts: [Int]) -> List<Int> { shifts + shifts.map(along => -along) }

// How far along each later copy is, if it starts before the first has ended.
fn shifts_of(shapes: [Shape], copies: Copies) -> List<Int> {
  start = shapes.map(shape => shape.bounds.low.x).min() else return []
  end = shapes.map(shape => shape.bounds.high.x).max() else return []
  List.filled_by(min(copies.count - 1, (end - start) / copies.pitch), n => (n + 1) * copies.pitch)
}

// The position of the earliest shape that passes a test against one of the others, once it's moved
// along by one of the shifts. Only pairs whose bounds meet are tried.
fn first_to_meet(
  shapes: [Shape],
  other_shapes: [Shape],
  shifts: [Int],
  meets: fn(Region, Region, Int) -> Bool,
) -> Int? {
  if shifts.is_empty() { return none }

  regions = other_shapes.map(shape => Region(shape))
  tree = BoxTree(other_shapes.map(shape => shape.bounds))
  shapes.find_where(shape => {
    region = Region(shape)
    shifts.any(along => {
      tree.meeting(shape.bounds.moved(along)).any(other => meets(regions[other], region, along))
    })
  })
}
