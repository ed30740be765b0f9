import ../simulator { Simulator }
import ./geometry { home }
import ./machine { Material }

const sheet = Material { length: 100_000, width: 100_000, is_roll: false }

// Runs until the buffer is empty, and returns how long each step took.
fn drain(edit motors: Stepper, edit cutter: Simulator) -> List<Int> {
  var times = List<Int>()
  loop {
    signal = motors.next()
    cutter.perform(signal)
    if signal is :idle { return times }
    if signal is :step(step) { times.push(step.nanoseconds) }
  }
}

test "a long move speeds up, cruises, and slows down in the same way" {
  var motors = Stepper(home, Profile {}), cutter = Simulator(sheet, Profile {})
  motors.push_move(Point { x: 5000, y: 1234 }, 12_000)
  times = drain(edit motors, edit cutter)
  expect (cutter.roller.steps, cutter.carriage.steps) == (5000, 1234)
  expect times == times.reversed()
  expect times[0] == 1_937_130 and times[2500] == 83_357  // 516 and 11,997 steps a second
  expect cutter.fault is none
}

test "a straight run takes the same time in pieces as it does whole" {
  var whole = Stepper(home, Profile {}), pieces = Stepper(home, Profile {})
  whole.push_move(Point { x: 1600, y: 800 }, 12_000)
  for n in 1..=16 { pieces.push_move(Point { x: 100 * n, y: 50 * n }, 12_000) }
  var first = Simulator(sheet, Profile {}), second = Simulator(sheet, Profile {})
  expect drain(edit whole, edit first) == drain(edit pieces, edit second)
}

test "the motors stop for the blade" {
  var motors = Stepper(home, Profile {}), cutter = Simulator(sheet, Profile {})
  motors.push_move(Point { x: 2000, y: 0 }, 12_000)
  motors.push_blade(true)
  motors.push_move(Point { x: 4000, y: 0 }, 12_000)
  times = drain(edit motors, edit cutter)
  expect times[..2000] == times[2000..]
  expect cutter.is_blade_down and cutter.fault is none
}

test "a tight curve of slight corners is taken slowly enough" {
  // Each corner alone would allow a speed that the whole turn doesn't.
  profile = Profile { start_speed: 1500, acceleration: 20_000 }
  var motors = Stepper(home, profile), cutter = Simulator(sheet, profile), to = home
  for (x, y) in [(3000, 0), (8, 1), (8, 2), (8, 3), (8, 4), (8, 5), (8, 6), (8, 7), (3000, 3000)] {
    to = Point { x: to.x + x, y: to.y + y }
    motors.push_move(to, 20_000)
  }

  _ = drain(edit motors, edit cutter)
  expect cutter.fault is none
}

type Offset = Int where -400 <= it <= 400
type StartSpeed = Int where 50 <= it <= 3000
type Push = Int where 1 <= it <= 2_000_000

// A move, and the number of signals that the device gets through before the next one arrives.
data Delivery { x: Offset, y: Offset, delay: u8 }

test "however late commands come, the motors stay within their limits" (
  deliveries: List<Delivery>,
  start_speed: StartSpeed,
  acceleration: Push,
) {
  profile = Profile { start_speed, acceleration }
  var motors = Stepper(home, profile), cutter = Simulator(sheet, profile), to = home
  for delivery in deliveries {
    while motors.room() == 0 { cutter.perform(motors.next()) }
    to = Point { x: to.x + delivery.x, y: to.y + delivery.y }
    motors.push_move(to, profile.travel_speed)
    for _ in 0..2 * Int(delivery.delay) { cutter.perform(motors.next()) }
  }

  _ = drain(edit motors, edit cutter)
  for _ in 0..100 { cutter.perform(motors.next()) }
  expect Point { x: cutter.roller.steps, y: cutter.carriage.steps } == to
  expect cutter.fault is none
}
