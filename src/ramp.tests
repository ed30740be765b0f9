import ./geometry { home }
import ./machine { Acceleration }

const ramp = Ramp.new(Profile { start_speed: 400, acceleration: 240_000 })

fn toward(x: Int, y: Int) -> Bearing { Bearing(home, Point { x, y }) }

test "a speed's level is the highest that's no faster" (speed: Speed) {
  level = ramp.limit(speed).below
  expect ramp.speed(level) <= F64(max(speed, 400))
  expect ramp.speed(level + 1) > F64(speed)
}

test "a move cruises within a twentieth of its limit, and never above it" (
  speed: Speed,
  start_speed: Speed,
  acceleration: Acceleration,
) {
  slope = Ramp { start_speed: F64(min(start_speed, speed)), acceleration: F64(acceleration) }
  limit = slope.limit(speed)
  expect 0.95 * F64(speed) <= slope.speed(limit.top, limit) <= F64(speed)
}

test "two moves run alike at the level that they share" (
  first: Speed,
  second: Speed,
  acceleration: Acceleration,
) {
  slope = Ramp(Profile { start_speed: 1, acceleration })
  before = slope.limit(first)
  for after in [before, slope.limit(second)] {
    level = after.level_shared_with(before)
    expect slope.speed(level, before) == slope.speed(level, after)
  }
}

test "a level for each step is half the acceleration" {
  level = each(0, 1, 50, 1000)
  (slower, faster) = (ramp.speed(level), ramp.speed(level + 1))
  seconds = F64(step_nanoseconds(slower, faster)) / 1e9
  expect 119_990.0 < (faster - slower) / seconds <= 120_000.0
}

test "going straight on needs no braking, and reversing needs a stop" {
  expect ramp.corner_level(toward(30, 10), toward(300, 100), 900) == 900
  expect ramp.corner_level(toward(300, 100), toward(-300, -100), 900) == 0
}

test "a corner after a long move is limited by the jump in a motor's speed" {
  // The carriage leaps to a tenth of the speed, which may be 800.
  expect ramp.corner_level(toward(1000, 0), toward(1000, 100), 900) == ramp.limit(8000).below
}

test "the same corner is slower after a short move" {
  expect ramp.corner_level(toward(10, 0), toward(1000, 100), 900) == ramp.limit(3380).below
}
