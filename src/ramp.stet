// The speeds that the motors may run at, and how fast they may take a corner.
//
// Speed goes by levels. Level 0 is the start speed, and each level adds the same amount to the
// square of the speed. So one level for each step is a steady acceleration, and a motor at level n
// can stop in exactly n steps. A level's speed is that of the motor with further to go.
//
// A strong motor's levels are far apart, so a move's top level may be above its speed limit. The
// move then runs at the limit itself there.
//
// Ramps use half of a motor's acceleration. The other half is kept for changes of direction, since
// both can happen at once on a curve.

import ./geometry { Point }
import ./machine { Profile, Speed }

pub type Level = Size

pub type Ramp { start_speed: F64, acceleration: F64 }
  claim 1.0 <= @start_speed <= 1e6 and 1.0 <= @acceleration <= 1e19

pub fn Ramp.new(profile: Profile) -> Ramp {
  Ramp { start_speed: F64(profile.start_speed), acceleration: F64(profile.acceleration) }
}

// In steps a second.
pub fn Ramp.speed(self, level: Level) -> F64 {
  claim 0.5 <= result <= 1e18

  (@start_speed * @start_speed + @acceleration * F64(level)).sqrt()
}

// The same, for a move that has this limit.
pub fn Ramp.speed_within(self, level: Level, limit: Speed) -> F64 {
  claim 0.5 <= result <= F64(limit)

  min(@speed(level), F64(limit))
}

// The level that a move with this limit cruises at. One more level takes one more step to stop
// from, so it's only used if the move would otherwise fall well short.
pub fn Ramp.top_level(self, limit: Speed) -> Level {
  below = @level(limit)
  if @speed(below) >= 0.95 * F64(limit) { below } else { below + 1 }
}

// The highest level that's no faster than `speed`, or else level 0.
pub fn Ramp.level(self, speed: Speed) -> Level {
  @level_of_square(F64(speed * speed), speed * speed)
}

fn Ramp.level_of_square(self, square: F64, top: Level) -> Level {
  ((square - @start_speed * @start_speed) / @acceleration).floor().to_int_clamped(0, top)
}

// How long a step takes, if its speed changes steadily. It's rounded up, to stay within the limits.
pub fn step_nanoseconds(speed_before: F64, speed_after: F64) -> Int {
  proved require 0.5 <= speed_before <= 1e18 and 0.5 <= speed_after <= 1e18
  claim never panics

  (2e9 / (speed_before + speed_after)).ceil().to_int() else panic("no speed is below 1")
}

// A straight move, as each motor's share of the speed, from -1 to 1.
pub type Bearing { x: F64, y: F64, steps: F64 }

pub fn Bearing.new(from: Point, to: Point) -> Bearing {
  require from != to

  steps = F64(from.steps_to(to))
  Bearing { x: F64(to.x - from.x) / steps, y: F64(to.y - from.y) / steps, steps }
}

// The highest level, up to `top`, at which one move may run into the next.
pub fn Ramp.corner_level(self, before: Bearing, after: Bearing, top: Level) -> Level {
  claim result <= top

  // At the corner, a motor's speed jumps by up to this share of the level's speed.
  change = max((after.x - before.x).abs(), (after.y - before.y).abs())
  if change == 0.0 { return top }

  alone = 2.0 * @start_speed / change

  // Small corners in quick succession would add up to a jump of any size. So the move before each
  // one must also last long enough to earn its jump at half the acceleration, even if it brakes all
  // the way: speed * (1 + change) <= sqrt(speed^2 + acceleration * steps).
  earned_square = @acceleration * before.steps / (change * (2.0 + change))
  @level_of_square(min(alone * alone, earned_square), top)
}
