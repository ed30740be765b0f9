// Finds where copies that tuck in would spoil each other. They're all alike, so any two lie just as
// the first does with the one that's as far from it.

import ./box_tree { BoxTree }
import ./copies { Copies }
import ./loops { Shape }
import ./region { Region }

// The position of the earliest shape that would be a hole in an earlier copy, and so be cut after
// the outline around it.
pub fn first_late_hole(shapes: [Shape], copies: Copies) -> Int? {
  claim if copies.count == 1 { result is none }

  first_to_meet(shapes, shapes, shifts_of(shapes, copies), (around, hole, along) => {
    around.bounds != hole.bounds.moved(along) and around.contains(hole, along)
  })
}

// The position of the earliest piece that would be inside one of any other copy.
pub fn first_nested_piece(pieces: [Shape], copies: Copies) -> Int? {
  first_to_meet(pieces, pieces, both_ways(shifts_of(pieces, copies)), Region.contains)
}

// The position of the earliest piece that would take some of another copy's bridge.
pub fn first_to_cut_bridge(pieces: [Shape], bridges: [Shape], copies: Copies) -> Int? {
  first_to_meet(pieces, bridges, both_ways(shifts_of(pieces + bridges, copies)), Region.overlaps)
}

// Whether any two copies touch or cross.
pub fn are_touching(shapes: [Shape], copies: Copies) -> Bool {
  first_to_meet(shapes, shapes, shifts_of(shapes, copies), Region.touches) is not none
}

// Whether each copy starts before the last has ended.
pub fn tucks_in(shapes: [Shape], copies: Copies) -> Bool {
  claim if copies.count == 1 { not result }

  not shifts_of(shapes, copies).is_empty()
}

fn both_ways(shifts: [Int]) -> List<Int> { shifts + shifts.map(along => -along) }

// How far along each later copy is, if it starts before the first has ended.
fn shifts_of(shapes: [Shape], copies: Copies) -> List<Int> {
  start = shapes.map(shape => shape.bounds.low.x).min() else return []
  end = shapes.map(shape => shape.bounds.high.x).max() else return []
  List.filled_by(min(copies.count - 1, (end - start) / copies.pitch), n => (n + 1) * copies.pitch)
}

// The position of the earliest shape that passes a test against one of the others, once it's moved
// along by one of the shifts. Only pairs whose bounds meet are tried.
fn first_to_meet(
  shapes: [Shape],
  others: [Shape],
  shifts: [Int],
  meets: fn(Region, Region, Int) -> Bool,
) -> Int? {
  if shifts.is_empty() { return none }

  regions = others.map(other => Region(other))
  tree = BoxTree(others.map(other => other.bounds))
  shapes.find_where(shape => {
    region = Region(shape)
    shifts.any(along => {
      tree.meeting(shape.bounds.moved(along)).any(other => meets(regions[other], region, along))
    })
  })
}
