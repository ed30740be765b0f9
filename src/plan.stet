// Plans a whole stencil: the commands that cut its outlines, starting and ending at home.

import ./blade { Blade }
import ./caster { settling_offsets }
import ./driver { Command }
import ./geometry { Bounds, Point, home }
import ./machine { Material, Profile }
import ./outline { Outline, sort_for_cutting }

// Why a stencil can't be cut. Each case has the position of the outline in the caller's list.
pub type Refusal = too_few_corners(Int) | outside_cuttable_area(Int)

pub Refusal is Shown {
  fn text(self) -> Text {
    match self {
      :too_few_corners(index) => "outline {index} has fewer than three corners"
      :outside_cuttable_area(index) => "outline {index} goes outside the cuttable area"
    }
  }
}

// Where outlines may lie. The holder needs room to swing on every side, and the start of the
// material is kept for lining up the blade. A drive that starts out loose runs ahead by its slack.
pub fn cuttable_area(material: Material, profile: Profile) -> Bounds {
  offset = profile.blade_offset
  Bounds {
    low: Point { x: offset + settling_offsets * offset, y: offset },
    high: Point {
      x: material.length - offset - profile.roller_slack,
      y: material.width - offset - profile.carriage_slack,
    },
  }
}

// Returns the commands that cut these outlines. Each is a loop of points, in either direction.
pub fn plan(outlines: [List<Point>], material: Material, profile: Profile) -> List<Command>
    fails Refusal {
  claim if succeeds { result.is_empty() == outlines.is_empty() }
  claim if succeeds and result.size > 0 { result[result.size - 1].to == home }
  claim if succeeds {
    every command in result { material.has(command.to) }
  }

  area = cuttable_area(material, profile)
  var shapes = List<Outline>()
  for index, points in outlines {
    invariant every shape in shapes { area.has(shape.bounds.low) and area.has(shape.bounds.high) }

    if not points.all(point => area.has(point)) { fail :outside_cuttable_area(index) }
    shapes.push(Outline(points) else fail :too_few_corners(index))
  }

  if shapes.is_empty() { return [] }
  sort_for_cutting(edit shapes)

  // The outlines are in order of how far they reach, so the last one needs the most material.
  end = reach(shapes[shapes.size - 1], profile)
  var commands = List<Command>(), knife = Blade(profile)
  var unrolled: Int = if material.is_roll { 0 } else { end }
  for index, shape in shapes {
    invariant knife.offset == profile.blade_offset and 0 <= unrolled <= end
    invariant every command in commands { material.has(command.to) }

    if reach(shape, profile) > unrolled {
      y = shape.corners[0].y
      commands.push(Command { pace: :travel, to: Point { x: unrolled, y } })
      unrolled = min(reach(shape, profile) + profile.unroll_ahead, end)
      commands.push(Command { pace: :unroll, to: Point { x: unrolled, y } })
    }

    if index == 0 { line_up_blade(area, profile, edit commands) }
    knife.trace(shape, edit commands)
  }

  commands.push(Command { pace: :travel, to: home })
  commands
}

// How far along the material the holder may go while it cuts an outline.
fn reach(shape: Outline, profile: Profile) -> Int { shape.bounds.high.x + profile.blade_offset }

// Nobody knows which way the blade points at first, so this drags it through a hook in the waste,
// and leaves it heading along x. One stroke wouldn't do, as a blade that's facing exactly backward
// is only pushed along.
fn line_up_blade(area: Bounds, profile: Profile, edit commands: List<Command>) {
  offset = profile.blade_offset
  if offset == 0 { return }

  y = min(offset + settling_offsets * offset, area.high.y)
  commands.push(Command { pace: :travel, to: Point { x: offset, y: offset } })
  commands.push(Command { pace: :cut, to: Point { x: offset, y } })
  commands.push(Command { pace: :cut, to: Point { x: area.low.x, y } })
}
