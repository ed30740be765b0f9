import ./helpers { exact, straying }
import ./rig { Rig, expect_safely_home }

const sheet = Material { length: 400, width: 300, is_roll: false }

type X = Int where 0 <= it <= 400
type Y = Int where 0 <= it <= 300
type Slack = Int where 0 <= it <= 30
data Order { pace: Pace, x: X, y: Y }

fn Order.command(self) -> Command { Command { pace: @pace, to: Point { x: @x, y: @y } } }

const go_home = Command { pace: :travel, to: home }

test "the holder goes where it's told despite the slack, and nets no steps by home" (
  orders: List<Order>,
  roller_slack: Slack,
  carriage_slack: Slack,
) {
  // With no offset, the simulator's cuts are the holder's own path.
  profile = Profile { roller_slack, carriage_slack, blade_offset: 0 }
  var rig = Rig(sheet, profile), from = home
  for order in orders {
    command = order.command()
    cuts = rig.cutter.cuts
    already_cut = if rig.cutter.is_blade_down { cuts[cuts.size - 1].size } else { 0 }
    rig.stream([command])
    expect Point { x: rig.cutter.roller.position, y: rig.cutter.carriage.position } == command.to
    expect rig.cutter.is_blade_down == (order.pace is :cut)
    if rig.cutter.is_blade_down {
      cut = rig.cutter.cuts[rig.cutter.cuts.size - 1][already_cut..]
      expect straying(cut, [exact(from), exact(command.to)]) <= 0.5
    }

    from = command.to
  }

  rig.stream([go_home])
  expect_safely_home(rig.cutter)
}

test "many more commands than the buffer holds stream through it" (orders: List<Order>) {
  var rig = Rig(sheet, Profile {})
  commands = orders.map(order => order.command())
  rig.stream(commands + commands + commands + [go_home])
  expect_safely_home(rig.cutter)
}

test "each pace runs at its own speed, whichever is the fastest" {
  (cut_speed, travel_speed, unroll_speed) = (each(2000, 5000), each(1000, 6000), each(3000, 4000))
  profile = Profile { cut_speed, travel_speed, unroll_speed }
  (pace, speed) =
    each((Pace.cut, cut_speed), (Pace.travel, travel_speed), (Pace.unroll, unroll_speed))
  var device = Driver(sheet, profile), shortest = Int.max_value()
  device.push(Command { pace, to: Point { x: 400, y: 0 } })
  for _ in 0..500 {
    if device.next(true) is :step(step) { shortest = min(shortest, step.nanoseconds) }
  }

  // It's at the limit, or less than a level below. A level adds the acceleration to the speed's
  // square.
  expect speed * shortest >= 1_000_000_000
  expect (speed * speed - profile.acceleration).isqrt() * shortest < 1_000_000_000
}

test "a command that leaves the material is refused" {
  var device = Driver(sheet, Profile {})
  (x, y) = each((-1, 0), (0, -1), (401, 0), (0, 301), (Int.max_value(), Int.min_value()))
  to = Point { x, y }
  expect device.push(Command { pace: each(Pace.all), to }) fails OffMaterial { to }
  expect device.next(true) is :idle
}
