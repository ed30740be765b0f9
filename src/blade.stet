// Steers a trailing blade. The holder runs ahead of the tip by the blade's offset, and at a corner
// it swings round the tip in an arc, which turns the blade without moving the tip.

import vectors { Vec2, vec2 }
import ./caster { Caster }
import ./driver { Command }
import ./geometry { Point, home, steps_between }
import ./loops { Shape }
import ./machine { Length, Profile }

// In steps, how far the chords of an arc may fall inside it.
const chord_sag = 0.25

// In radians. The tip is only corrected once for each chord, which on a small blade would otherwise
// be too seldom to keep it from turning round.
const widest_chord = 0.45

pub type Blade {
  pub readonly offset: Length,
  model: Caster,

  // How far a corner may swing the holder without an arc. It's never more than one chord, since a
  // wider swing onto a short edge can leave the tip further off than an arc can bring back.
  tolerance: F64,

  // The cosine and sine of the angle that one chord of an arc turns through.
  chord: Vec2<F64>,

  // How much more the tip's error across the blade counts than its error along it, which is gone at
  // the holder's next point. A chord can only undo it by about half its angle for each step of the
  // other, so any weight below 2 / angle would let it grow.
  sideways_weight: F64,

  holder: Point = home,

  // Unit vectors from the tip to the holder: the one that's wanted, and the one that the blade
  // really has, since its holder can only stop at whole steps.
  aim: Vec2<F64> = vec2(1.0, 0.0),
  heading: Vec2<F64> = vec2(1.0, 0.0),
}

// Returns a blade that's heading along x.
pub fn Blade.new(profile: Profile) -> Blade {
  offset = profile.blade_offset
  angle = min(2.0 * (1.0 - chord_sag / F64(max(offset, 1))).acos(), widest_chord)
  Blade {
    offset,
    model: Caster(offset),
    tolerance: min(F64(profile.tolerance), angle * F64(offset)),
    chord: vec2(angle.cos(), angle.sin()),
    sideways_weight: 3.0 / angle,
  }
}

// Whether a command cuts to somewhere that the holder could be, with the blade's tip at this point.
spec fn cuts_near(command: Command, tip: Point, offset: Int) -> Bool {
  command.pace is :cut and steps_between(command.to, tip) <= offset
}

// Whether the commands travel to a shape's first corner, and then cut to each corner and nowhere
// else, ending back at the first.
pub spec fn is_trace_of(commands: [Command], corners: [Point], offset: Int) -> Bool {
  commands.size > corners.size > 0
    and commands[0].pace is :travel
    and steps_between(commands[0].to, corners[0]) <= offset
    and (every i in 1..commands.size {
      any corner in corners { cuts_near(commands[i], corner, offset) }
    })
    and (every corner in corners {
      any i in 1..commands.size { cuts_near(commands[i], corner, offset) }
    })
    and cuts_near(commands[commands.size - 1], corners[0], offset)
}

// Adds the commands that cut a shape. The blade keeps its heading while it's up, so it comes
// down with its tip on the first corner, and swivels there as it would at any other.
pub fn Blade.trace(edit self, shape: Shape, edit commands: List<Command>) {
  spec start = old commands.size

  claim @offset == old @offset and (old commands).is_prefix_of(commands)
  claim is_trace_of(commands[start..], shape.corners, @offset)

  corners = shape.corners
  @aim = @heading
  @holder = @holder_for(corners[0])
  commands.push(Command { pace: :travel, to: @holder })
  for index, corner in corners {
    invariant (old commands).is_prefix_of(commands) and commands.size > start + index
    invariant steps_between(@holder, corners[if index < corners.size { index } else { 0 }])
      <= @offset
    invariant if index > 0 {
      commands[commands.size - 1] == Command { pace: :cut, to: @holder }
    }

    invariant every i in start + 1..commands.size {
      any tip in corners { cuts_near(commands[i], tip, @offset) }
    }

    invariant every done in 1..index + 1 {
      any i in start + 1..commands.size {
        cuts_near(commands[i], corners[if done < corners.size { done } else { 0 }], @offset)
      }
    }

    next = corners[if index + 1 < corners.size { index + 1 } else { 0 }]
    @swivel(corner, corner.direction_to(next), edit commands)
    @cut_to(@holder_for(next), edit commands)
  }
}

// Turns the blade about its tip to a new aim, the shorter way round.
fn Blade.swivel(edit self, tip: Point, aim: Vec2<F64>, edit commands: List<Command>) {
  proved require steps_between(@holder, tip) <= @offset
  claim @offset == old @offset and (old commands).is_prefix_of(commands)
  claim every i in old commands.size..commands.size { cuts_near(commands[i], tip, @offset) }

  // An arc at each slight corner of a curve would all but stop the motors there.
  if (aim - @aim).length() * F64(@offset) <= @tolerance {
    @aim = aim
    return
  }

  cosine = @chord.x
  sine = if @aim.cross(aim) < 0.0 { -@chord.y } else { @chord.y }
  while @aim.dot(aim) < cosine {
    invariant steps_between(@holder, tip) <= @offset and (old commands).is_prefix_of(commands)

    @aim = @aim * cosine + vec2(-@aim.y, @aim.x) * sine
    @cut_to(@steadiest_holder_for(tip), edit commands)
  }

  @aim = aim
  @cut_to(@steadiest_holder_for(tip), edit commands)
}

fn Blade.cut_to(edit self, to: Point, edit commands: List<Command>) {
  @heading = @model.heading_after(@heading, @holder, to)
  @holder = to
  commands.push(Command { pace: :cut, to })
}

// Where the holder should be when the tip is at this point, to the nearest step.
fn Blade.holder_for(self, tip: Point) -> Point {
  lead = @aim * F64(@offset)
  @ahead_of(tip, lead.x.round(), lead.y.round())
}

// The same, but rounded whichever way leaves the tip nearest to where it should be. Nothing else
// corrects the blade during an arc, so on fine detail, plain rounding adds up until it flips round.
fn Blade.steadiest_holder_for(self, tip: Point) -> Point {
  claim result == @holder or steps_between(result, tip) <= @offset

  // A float that's a hair over 1 mustn't be rounded up to a step beyond the offset.
  lead = @aim.map(part => part.clamp(-1.0, 1.0)) * F64(@offset)
  var best = @holder, least = F64.infinity()
  for x in [lead.x.floor(), lead.x.ceil()] {
    for y in [lead.y.floor(), lead.y.ceil()] {
      holder = @ahead_of(tip, x, y)
      heading = @model.heading_after(@heading, @holder, holder)
      miss = vec2(x, y) - heading * F64(@offset)
      cost = miss.dot(@aim).abs() + @sideways_weight * miss.cross(@aim).abs()
      if cost < least { (best, least) = (holder, cost) }
    }
  }

  best
}

fn Blade.ahead_of(self, tip: Point, x: F64, y: F64) -> Point {
  claim steps_between(result, tip) <= @offset

  steps_x = x.to_int(-@offset, @offset) else panic("the aim is a unit vector")
  steps_y = y.to_int(-@offset, @offset) else panic("the aim is a unit vector")
  Point { x: tip.x + steps_x, y: tip.y + steps_y }
}
