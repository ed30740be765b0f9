import math { pi }
import ./swivel { Turn }

const sheet = Material { length: 1000, width: 500, is_roll: false }
const tight = Profile { roller_slack: 0, carriage_slack: 0 }

// Steps at a steady speed, which by default is one that needs no ramp.
fn Simulator.jog(edit self, x: Turn, y: Turn, count: Int, speed: Int = 400) {
  for _ in 0..count {
    @perform(:step(Step { x, y, nanoseconds: 1_000_000_000 / speed }))
  }
}

test "the tip trails behind the holder, whichever way it started" {
  var cutter = Simulator(sheet, tight, each(0.0, 1.0, pi / 2.0, -3.0))
  cutter.perform(:lower(20ms))
  cutter.jog(1, 0, 200)
  expect (cutter.tip() - vec2(190.0, 0.0)).length() < 0.001
}

test "an uncorrected corner comes out round" {
  var cutter = Simulator(sheet, tight)
  cutter.perform(:lower(20ms))
  cutter.jog(1, 0, 100)
  cutter.jog(0, 1, 100)

  // A tractrix misses its corner by 0.66 of the blade's offset.
  nearest = cutter.cuts[0].map(tip => (tip - vec2(100.0, 0.0)).length()).min() else panic("no cut")
  expect 6.5 < nearest < 6.7
  expect cutter.fault is none
}

test "a lifted blade keeps its heading" {
  var cutter = Simulator(sheet, tight)
  cutter.jog(0, 1, 100)
  expect cutter.tip() == vec2(-10.0, 100.0) and cutter.cuts.is_empty()
}

test "a motor that reverses loses its slack before the load follows" {
  var cutter = Simulator(sheet, Profile { roller_slack: 4, carriage_slack: 3 })
  cutter.jog(1, 1, 10)
  expect (cutter.roller.position, cutter.carriage.position) == (6, 7)
  cutter.jog(-1, -1, 4)
  expect (cutter.roller.position, cutter.carriage.position) == (6, 6)
  expect (cutter.roller.steps, cutter.carriage.steps) == (6, 6)
}

test "leaving the material is a fault only with the blade down" {
  var cutter = Simulator(sheet, tight)
  cutter.jog(0, 1, 501)
  cutter.jog(0, -1, 1)
  cutter.perform(:lower(20ms))
  expect cutter.fault is none
  cutter.jog(0, 1, 1)
  expect cutter.fault == :left_material
}

test "a blade that's still rising mustn't leave the material, or pull on the roll" {
  is_roll = each(false, true)
  var cutter = Simulator(Material { length: 0, width: 500, is_roll }, tight)
  cutter.perform(:lower(20ms))
  cutter.jog(0, 1, 5)
  cutter.perform(:lift(0s))
  cutter.jog(1, 0, 1)
  expect cutter.fault == if is_roll { Fault.roll_dragged } else { Fault.left_material }
}

test "moving before the blade is down is a fault" {
  var cutter = Simulator(sheet, tight)
  cutter.perform(:lower(5ms))
  cutter.jog(1, 0, 1)
  expect cutter.fault == :moved_while_lowering
}

test "setting off before the blade is clear is a fault, and scratches the material" {
  var cutter = Simulator(sheet, tight)
  cutter.perform(:lower(20ms))
  cutter.jog(1, 0, 50)

  // The next step comes 2.5 ms after this wait.
  (wait, is_clear) = each((17_499us, false), (17_500us, true))
  cutter.perform(:lift(wait))
  cutter.jog(1, 0, 50)
  if is_clear {
    expect cutter.fault is none and cutter.scratches.is_empty()
  } else {
    expect cutter.fault == :set_off_while_lifting
    expect cutter.scratches == [[vec2(40.0, 0.0), vec2(41.0, 0.0)]]
  }
}

test "a rising blade drags for its whole time, in which the motors mustn't gain speed" {
  var cutter = Simulator(sheet, Profile { ..tight, blade_time: 51ms })
  cutter.perform(:lower(51ms))
  cutter.jog(1, 0, 50)
  cutter.perform(:lift(0s))
  cutter.jog(0, 1, 19)
  is_hasty = each(false, true)
  cutter.jog(0, 1, 30, speed: if is_hasty { 401 } else { 400 })
  expect cutter.fault == if is_hasty { some(Fault.set_off_while_lifting) } else { none }
  expect cutter.cuts[0].size == 51 and cutter.scratches.map(path => path.size) == [21]
  expect cutter.tip().x > 47.0  // It has swung most of the way round from 40.
}

// Speeds a motor up from its start speed to `top`.
fn Simulator.ramp_up(edit self, top: Int, acceleration: Int, x: Turn = 0, y: Turn = 1) {
  for square in 400 * 400..top * top by 2 * acceleration { @jog(x, y, 1, square.isqrt()) }
}

test "a motor can reverse at its start speed, but can't leap to a high one" {
  var cutter = Simulator(sheet, tight)
  for _ in 0..5 {
    cutter.jog(1, 1, 20)
    cutter.jog(-1, -1, 20)
  }

  expect cutter.fault is none
  (x, y) = each((Turn(1), Turn(0)), (Turn(0), Turn(1)))
  cutter.jog(x, y, 200, speed: 5000)
  expect cutter.fault == :too_abrupt
}

test "a ramp may be as steep as the motor's acceleration, and not much steeper" {
  profile = Profile { ..tight, acceleration: 100_000 }
  var gentle = Simulator(sheet, profile), steep = Simulator(sheet, profile)
  gentle.ramp_up(19_000, 100_000)
  steep.ramp_up(19_000, 115_000)
  expect gentle.fault is none and steep.fault == :too_abrupt
}

test "stopping dead is a fault" {
  var cutter = Simulator(sheet, tight)
  cutter.ramp_up(5000, 200_000)
  expect cutter.fault is none
  for _ in 0..20 { cutter.perform(:idle) }
  expect cutter.fault == :too_abrupt
}

test "a motor may travel faster than it may cut" {
  var cutter = Simulator(Material { length: 1000, width: 5000, is_roll: false }, tight)
  is_cutting = each(false, true)
  if is_cutting { cutter.perform(:lower(20ms)) }
  (x, y) = each((Turn(1), Turn(0)), (Turn(0), Turn(1)))
  cutter.ramp_up(13_000, 200_000, x, y)
  expect cutter.fault == if is_cutting { some(Fault.too_fast) } else { none }
}

test "travel has its own limit, even where cutting and unrolling may be faster" {
  var cutter = Simulator(sheet, Profile { ..tight, travel_speed: 500 })
  (x, y) = each((Turn(1), Turn(0)), (Turn(0), Turn(1)))
  cutter.perform(:lower(20ms))
  cutter.jog(x, y, 50, speed: 700)

  // The motors may still be slowing down from a cut when the blade is clear.
  cutter.perform(:lift(0s))
  cutter.jog(x, y, 50, speed: 600)
  cutter.jog(x, y, 50, speed: 400)
  cutter.jog(x, y, 50, speed: 500)
  expect cutter.fault is none
  cutter.jog(x, y, 1, speed: 501)
  expect cutter.fault == :too_fast
}

test "the roller may only go at the unrolling speed while it unrolls" {
  var cutter =
    Simulator(Material { ..sheet, is_roll: true }, Profile { ..tight, travel_speed: 400 })
  cutter.jog(1, 0, 50, speed: 700)
  cutter.perform(:lower(20ms))
  cutter.perform(:lift(20ms))
  cutter.jog(-1, 0, 20)
  expect cutter.fault is none
  cutter.jog(each(Turn(1), Turn(-1)), 0, 1, speed: 401)
  expect cutter.fault == :too_fast
}

test "a job after the first may unroll from home again, but only once" {
  var cutter =
    Simulator(Material { ..sheet, is_roll: true }, Profile { ..tight, travel_speed: 400 })
  for length in [80, 50] {
    cutter.jog(-1, 0, cutter.roller.steps)
    cutter.jog(1, 0, length, speed: 700)
    cutter.perform(:lower(20ms))
    cutter.perform(:lift(20ms))
  }

  cutter.jog(-1, 0, 20)
  expect cutter.fault is none
  cutter.jog(1, 0, 1, speed: 401)
  expect cutter.fault == :too_fast
}

test "the roll drags unless it's pulled slowly with the blade up" {
  var cutter =
    Simulator(Material { ..sheet, is_roll: true }, Profile { ..tight, unroll_speed: 500 })
  cutter.jog(1, 0, 100, speed: 500)
  cutter.perform(:lower(20ms))
  cutter.jog(-1, 0, 100)
  cutter.jog(1, 0, 100, speed: 600)
  expect cutter.fault is none and cutter.unrolled == 100

  is_cutting = each(true, false)
  if not is_cutting {
    cutter.perform(:lift(20ms))
    cutter.jog(-1, 0, 1)
    cutter.jog(1, 0, 1)
  }

  cutter.jog(1, 0, 1, speed: if is_cutting { 400 } else { 600 })
  expect cutter.fault == :roll_dragged
}

test "cutting while the roller slips is a fault" {
  var cutter = Simulator(sheet, tight)
  cutter.has_grip = false
  cutter.jog(1, 1, 5)
  cutter.perform(:lower(20ms))
  expect cutter.fault is none
  cutter.jog(0, 1, 1)
  expect cutter.fault == :cut_without_grip
}
