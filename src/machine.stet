// What a cutter is like, and the signals that drive it.
//
// Lengths are in motor steps. The roller feeds the material along x, and the carriage crosses it
// along y. Home is (0, 0), a corner at the start of the material.

import ./geometry { Point }

// At 40 steps to the millimetre, this is 26 km. It keeps a product of two lengths inside an Int.
pub const max_length = 1 << 30

pub type Length = Int where 0 <= it <= max_length

// In steps a second. Steps are timed in whole nanoseconds, which gets coarse above a megahertz.
pub type Speed = Int where 1 <= it <= 1_000_000

// In steps a second, each second.
pub type Acceleration = Int where it >= 1

// The defaults describe a small vinyl cutter with 40 steps to the millimetre. Each speed, and the
// acceleration, is a limit on each motor by itself.
pub data Profile {
  // How far the blade's tip trails behind the holder's axis.
  blade_offset: Length = 10,

  // How long the blade takes to go up or down.
  blade_time: Duration = 20ms,

  // A corner that would swing the holder no further than this is taken without a swivel arc, unless
  // it's too sharp for the blade to follow that way.
  tolerance: Length = 2,

  // How far each motor turns, after it reverses, before its load follows.
  roller_slack: Length = 4,
  carriage_slack: Length = 3,

  // The speed at which a motor can start, stop or reverse at once. So its speed may jump by twice
  // this, and any further change takes `acceleration`.
  start_speed: Speed = 400,
  acceleration: Acceleration = 240_000,

  cut_speed: Speed = 12_000,
  travel_speed: Speed = 20_000,

  // The fastest that material can be pulled off the roll without the roller slipping.
  unroll_speed: Speed = 3_000,

  // How much to unroll beyond what the next outline needs, so as not to stop for every letter.
  unroll_ahead: Length = 12_000,
}
  where start_speed <= cut_speed
    and start_speed <= travel_speed
    and start_speed <= unroll_speed
    and blade_time >= 0s

// The material that's loaded. It covers x from 0 to `length`, and y from 0 to `width`. A loose
// sheet isn't a roll, and needs no unrolling.
pub data Material { length: Length, width: Length, is_roll: Bool = true }

pub spec fn Material.has(self, point: Point) -> Bool {
  0 <= point.x <= @length and 0 <= point.y <= @width
}

pub type Turn = Int where -1 <= it <= 1

// Wait for `nanoseconds`, and then turn the roller by `x` steps and the carriage's motor by `y`.
pub data Step { x: Turn, y: Turn, nanoseconds: Int }

// What a cutter is to do next. `lower` and `lift` switch the blade, and then wait for that long.
// `idle` means that there are no commands left, and `paused` that the operator is needed. The
// motors are at rest after either.
pub type Signal = step(Step) | lower(Duration) | lift(Duration) | idle | paused
