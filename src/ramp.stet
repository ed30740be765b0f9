// The speeds that the motors may run at, and how fast they may take a corner.
//
// Speed goes by levels. Level 0 is the start speed, and each level adds the same amount to the
// square of the speed. So one level for each step is a steady acceleration, and a motor at level n
// can stop in exactly n steps. A level's speed is that of the motor with further to go.
//
// A strong motor's levels are far apart, so a move's top level may be above its speed limit. The
// move then runs at the limit itself there.
//
// Ramps use half of a motor's acceleration. The other half is kept for changes of direction, since
// both can happen at once on a curve.

import ./geometry { Point }
import ./machine { Profile, Speed }

pub type Level = Size

pub type Ramp { start_speed: F64, acceleration: F64 }
  claim 1.0 <= @start_speed <= 1e6 and 1.0 <= @acceleration <= 1e19

pub fn Ramp.new(profile: Profile) -> Ramp {
  Ramp { start_speed: F64(profile.start_speed), acceleration: F64(profile.acceleration) }
}

// README.md promises that a long move reaches this share of its speed limit.
const promised_share = 0.9

// A move cruises at this share or more. It's halfway from the promise to the limit itself, so that
// rounding a step's time up to a whole nanosecond can't break the promise.
const cruising_share = (promised_share + 1.0) / 2.0

// A move's speed limit, and where that falls among a ramp's levels.
pub type Limit {
  speed: Speed,

  // The highest level that's no faster, or else level 0.
  below: Level,

  // The level that the move cruises at, which is that one or the next.
  pub readonly top: Level,
}
  claim @below <= @top

pub fn Ramp.limit(self, speed: Speed) -> Limit {
  below = @level_of_square(F64(speed * speed), speed * speed)

  // One more level takes one more step to stop from, so it's only used if it's needed.
  is_near = @speed(below) >= cruising_share * F64(speed)
  Limit { speed, below, top: if is_near { below } else { below + 1 } }
}

// The highest level at which a move can take over from one that had another limit, or the same.
// Its speed mustn't jump there, so it has to be a level that both would run at alike.
pub fn Limit.level_shared_with(self, other: Limit) -> Level {
  claim result <= @top

  if @speed == other.speed { @top } else { min(@below, other.below) }
}

// How many steps a second the motors take at a level, within any limit that they have.
pub fn Ramp.speed(self, level: Level, limit: Limit? = none) -> F64 {
  claim 0.5 <= result <= 1e18
  claim if limit is some(within) { result <= F64(within.speed) }

  speed = (@start_speed * @start_speed + @acceleration * F64(level)).sqrt()
  if limit is some(within) { min(speed, F64(within.speed)) } else { speed }
}

fn Ramp.level_of_square(self, square: F64, top: Level) -> Level {
  ((square - @start_speed * @start_speed) / @acceleration).floor().to_int_clamped(0, top)
}

// How long a step takes, if its speed changes steadily. It's rounded up, to stay within the limits.
pub fn step_nanoseconds(speed_before: F64, speed_after: F64) -> Int {
  proved require 0.5 <= speed_before <= 1e18 and 0.5 <= speed_after <= 1e18
  claim never panics

  (2e9 / (speed_before + speed_after)).ceil().to_int() else panic("no speed is below 1")
}

// A straight move, as each motor's share of the speed, from -1 to 1.
pub type Bearing { x: F64, y: F64, steps: F64 }

pub fn Bearing.new(from: Point, to: Point) -> Bearing {
  require from != to

  steps = F64(from.steps_to(to))
  Bearing { x: F64(to.x - from.x) / steps, y: F64(to.y - from.y) / steps, steps }
}

// The highest level, up to `top`, at which one move may run into the next.
pub fn Ramp.corner_level(self, before: Bearing, after: Bearing, top: Level) -> Level {
  claim result <= top

  // At the corner, a motor's speed jumps by up to this share of the level's speed.
  change = max((after.x - before.x).abs(), (after.y - before.y).abs())
  if change == 0.0 { return top }

  alone = 2.0 * @start_speed / change

  // Small corners in quick succession would add up to a jump of any size. So the move before each
  // one must also last long enough to earn its jump at half the acceleration, even if it brakes all
  // the way: speed * (1 + change) <= sqrt(speed^2 + acceleration * steps).
  earned_square = @acceleration * before.steps / (change * (2.0 + change))
  @level_of_square(min(alone * alone, earned_square), top)
}
