// Plans a whole stencil: the commands that cut its outlines, starting and ending at home.

import ./blade { Blade, is_trace_of }
import ./bridges { Bridges, Stencil, first_to_leave_middle_loose }
import ./caster { settling_offsets }
import ./copies { Copies, are_copies_of, end_by, one_copy, repeat_shapes }
import ./copy_checks { check_bridged_copies, check_plain_copies }
import ./driver { Command }
import ./geometry { Bounds, Point, home }
import ./loops { Outline, Shape, has_holes_first, sort_for_cutting }
import ./machine { Material, Profile }
import ./refusal { Refusal, are_cuttable, are_inside, are_shapes_of, shapes_in }

// Where outlines may lie. The holder needs room to swing on every side, and the start of the
// material is kept for lining up the blade. A drive that starts out loose runs ahead by its slack.
pub fn cuttable_area(material: Material, profile: Profile) -> Bounds {
  offset = profile.blade_offset
  Bounds {
    low: Point { x: offset + settling_offsets * offset, y: offset },
    high: Point {
      x: material.length - offset - profile.roller_slack,
      y: material.width - offset - profile.carriage_slack,
    },
  }
}

// Whether the commands cut one copy after another. In each, they cut each of these outlines once,
// and none after an outline around it.
pub spec fn cuts_holes_first(
  commands: [Command],
  outlines: [Outline],
  copies: Copies,
  offset: Int,
) -> Bool {
  any shapes: [Shape] {
    are_shapes_of(shapes, outlines) and any sorted: [Shape] {
      is_permutation(sorted, shapes) and has_holes_first(sorted) and any all: [Shape] {
        are_copies_of(all, sorted, copies) and cuts_in_turn(commands, all, offset)
      }
    }
  }
}

// Whether the commands finish each shape before they start the next, and cut nothing else but
// the waste at the start of the material.
spec fn cuts_in_turn(commands: [Command], shapes: [Shape], offset: Int) -> Bool {
  any spans: [Span] { are_spans_of(spans, commands, shapes, offset) }
}

// The part of a list of commands that cuts one shape.
spec data Span { start: Int, end: Int }

spec fn are_spans_of(spans: [Span], commands: [Command], shapes: [Shape], offset: Int) -> Bool {
  first = spans.first()?.start else commands.size
  spans.size == shapes.size
    and 0 <= first <= commands.size
    and cuts_only_waste(commands[..first], offset)
    and every index, span in spans {
      next = if index + 1 < spans.size { spans[index + 1].start } else { commands.size }
      0 <= span.start <= span.end <= next <= commands.size
        and is_trace_of(commands[span.start..span.end], shapes[index].corners, offset)
        and every between in span.end..next { commands[between].pace is not :cut }
    }
}

// Where the waste at the start of the material ends.
spec fn end_of_waste(offset: Int) -> Int { 11 * offset }

spec fn cuts_only_waste(commands: [Command], offset: Int) -> Bool {
  every index, command in commands {
    if command.pace is :cut {
      index > 0 and max(commands[index - 1].to.x, command.to.x) <= end_of_waste(offset)
    }
  }
}

// Whether the outlines are in an area, and still would be if they were moved this far along.
spec fn would_fit(outlines: [Outline], along: Int, area: Bounds) -> Bool {
  every outline in outlines {
    every point in outline { area.has(point) and point.x + along <= area.high.x }
  }
}

proof fn fit_by_bounds(outlines: [Outline], shapes: [Shape], along: Int, area: Bounds) {
  require are_shapes_of(shapes, outlines) and are_inside(shapes, area)
  claim if would_fit(outlines, along, area) { end_by(shapes, along, area.high.x) }
  claim if end_by(shapes, along, area.high.x) { would_fit(outlines, along, area) }
}

// Whether only an `unroll` command ever goes further along the material than those before it.
spec fn unrolls_ahead(commands: [Command]) -> Bool {
  every index, command in commands {
    command.pace is :unroll or has_unrolled(commands[..index], command.to.x)
  }
}

spec fn has_unrolled(commands: [Command], x: Int) -> Bool {
  x <= 0 or any command in commands { command.pace is :unroll and command.to.x >= x }
}

// Returns the commands that cut these outlines. Each is a loop of points, in either direction.
pub fn plan(
  outlines: [Outline],
  material: Material,
  profile: Profile,
  copies: Copies = one_copy,
) -> List<Command> fails Refusal {
  spec cuttable = cuttable_area(material, profile)

  claim if are_cuttable(outlines, cuttable) and copies.count == 1 { succeeds }
  claim if shapes_in(cuttable, outlines) fails refusal { fails refusal }
  claim succeeds
    == (shapes_in(cuttable, outlines) returns its_shapes
      and check_plain_copies(cuttable, its_shapes, copies) returns _)
  claim if succeeds { result.is_empty() == outlines.is_empty() }
  claim if succeeds and result.size > 0 { result[result.size - 1].to == home }
  claim if succeeds {
    cuts_holes_first(result, outlines, copies, profile.blade_offset)
  }

  claim if succeeds and material.is_roll { unrolls_ahead(result) }
  claim if succeeds {
    every command in result { material.has(command.to) }
  }

  // As many copies would fit as a refusal says, and no more.
  claim if fails :too_many_copies(fit) {
    1 <= fit < copies.count
      and would_fit(outlines, (fit - 1) * copies.pitch, cuttable)
      and not would_fit(outlines, fit * copies.pitch, cuttable)
  }

  claim if succeeds {
    would_fit(outlines, (copies.count - 1) * copies.pitch, cuttable)
  }

  // No outline lies where the hook is cut.
  claim if succeeds {
    every outline in outlines {
      every point in outline { point.x >= end_of_waste(profile.blade_offset) }
    }
  }

  area = cuttable_area(material, profile)
  var shapes = shapes_in(area, outlines)
  prove every along: Int {
    would_fit(outlines, along, area) == end_by(shapes, along, area.high.x)
  } by {
    fit_by_bounds(outlines, shapes, along, area)
  }

  check_plain_copies(area, shapes, copies)
  sort_for_cutting(edit shapes)

  // Each copy is traced afresh, since the blade comes to it with the heading that the last one
  // left.
  cut_in_turn(repeat_shapes(shapes, copies), material, profile)
}

// Returns the outlines of what falls out of this lettering, once its bridges are left in, for
// `plan` to cut. Those are the pieces of one copy, but it fails unless all of the copies can be
// cut.
pub fn add_bridges(
  outlines: [Outline],
  area: Bounds,
  bridges: Bridges,
  copies: Copies = one_copy,
) -> List<Outline> fails Refusal {
  // What's refused without bridges is refused alike, and no piece would be.
  claim if shapes_in(area, outlines) fails refusal { fails refusal }
  claim if succeeds {
    shapes_in(area, result) returns piece_shapes
      and first_to_leave_middle_loose(piece_shapes, bridges) is none
      and check_plain_copies(area, piece_shapes, copies) returns _
  }

  // The stencil's own refusals come first, and one copy has no others. Copies don't alter its
  // pieces.
  claim if Stencil(outlines, area, bridges) fails refusal { fails refusal }
  claim if Stencil(outlines, area, bridges) returns alone {
    if succeeds { result == alone.piece_outlines() } else { copies.count > 1 }
  }

  stencil = Stencil(outlines, area, bridges)
  check_bridged_copies(area, stencil, copies)
  stencil.piece_outlines()
}

fn cut_in_turn(shapes: [Shape], material: Material, profile: Profile) -> List<Command> {
  proved require are_inside(shapes, cuttable_area(material, profile))

  // The last shape needs the most material.
  proved require every shape in shapes {
    shape.bounds.high.x <= shapes[shapes.size - 1].bounds.high.x
  }

  claim result.is_empty() == shapes.is_empty()
  claim if result.size > 0 { result[result.size - 1].to == home }
  claim cuts_in_turn(result, shapes, profile.blade_offset)
  claim if material.is_roll { unrolls_ahead(result) }
  claim every command in result { material.has(command.to) }

  var commands = List<Command>(), knife = Blade(profile)
  spec var spans: [Span] = []
  prove if shapes.is_empty() { are_spans_of(spans, commands, shapes, profile.blade_offset) }
  last_shape = shapes.last() else return commands
  end = reach(last_shape, profile)
  var unrolled: Int = if material.is_roll { 0 } else { end }
  for index, shape in shapes {
    invariant knife.offset == profile.blade_offset and 0 <= unrolled <= end
    invariant if material.is_roll { unrolls_ahead(commands) and has_unrolled(commands, unrolled) }
    invariant are_spans_of(spans, commands, shapes[..index], profile.blade_offset)

    if reach(shape, profile) > unrolled {
      y = shape.corners[0].y
      commands.push(Command { pace: :travel, to: Point { x: unrolled, y } })
      unrolled = min(reach(shape, profile) + profile.unroll_ahead, end)
      commands.push(Command { pace: :unroll, to: Point { x: unrolled, y } })
    }

    if index == 0 {
      line_up_blade(cuttable_area(material, profile), profile, edit commands)
    }

    spec start = commands.size
    knife.trace(shape, edit commands)
    spec spans += [Span { start, end: commands.size }]
  }

  commands.push(Command { pace: :travel, to: home })
  prove are_spans_of(spans, commands, shapes, profile.blade_offset)
  commands
}

// How far along the material the holder may go while it cuts a shape.
fn reach(shape: Shape, profile: Profile) -> Int { shape.bounds.high.x + profile.blade_offset }

// Nobody knows which way the blade points at first, so this drags it through a hook in the waste,
// and leaves it heading along x. One stroke wouldn't do, as a blade that's facing exactly backward
// is only pushed along.
fn line_up_blade(area: Bounds, profile: Profile, edit commands: List<Command>) {
  offset = profile.blade_offset
  if offset == 0 { return }

  y = min(offset + settling_offsets * offset, area.high.y)
  commands.push(Command { pace: :travel, to: Point { x: offset, y: offset } })
  commands.push(Command { pace: :cut, to: Point { x: offset, y } })
  commands.push(Command { pace: :cut, to: Point { x: area.low.x, y } })
}
