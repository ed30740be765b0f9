import ./geometry { home }

const ramp = Ramp.new(Profile { start_speed: 400, acceleration: 240_000 })

fn toward(x: Int, y: Int) -> Bearing { Bearing(home, Point { x, y }) }

test "a speed's level is the highest that's no faster" (speed: Speed) {
  level = ramp.level(speed)
  expect ramp.speed(level) <= F64(max(speed, 400))
  expect ramp.speed(level + 1) > F64(speed)
}

test "a level for each step is half the acceleration" {
  level = each(0, 1, 50, 1000)
  (slower, faster) = (ramp.speed(level), ramp.speed(level + 1))
  seconds = F64(step_nanoseconds(slower, faster)) / 1e9
  expect 119_990.0 < (faster - slower) / seconds <= 120_000.0
}

test "going straight on needs no braking, and reversing needs a stop" {
  expect ramp.corner_level(toward(30, 10), toward(300, 100), 900) == 900
  expect ramp.corner_level(toward(300, 100), toward(-300, -100), 900) == 0
}

test "a corner after a long move is limited by the jump in a motor's speed" {
  // The carriage leaps to a tenth of the speed, which may be 800.
  expect ramp.corner_level(toward(1000, 0), toward(1000, 100), 900) == ramp.level(8000)
}

test "the same corner is slower after a short move" {
  expect ramp.corner_level(toward(10, 0), toward(1000, 100), 900) == ramp.level(3380)
}
