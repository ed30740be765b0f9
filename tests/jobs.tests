// A job without bridges or copies, as a caller sees it.

import swivel { Acceleration, Job, Material, Point, Profile, plan }
import ../simulator { Simulator }
import ../src/helpers { error_of, letter_o, rectangle }
import ../src/rig { finish, slip }
import ./shop

// The generated jobs are many, so they have a small roll.
const roll = Material { length: 2000, width: 600 }

fn letter() -> List<List<Point>> {
  [rectangle(200, 100, 500, 500), rectangle(300, 200, 400, 400)]
}

test "a job cuts a letter and comes home" {
  var job = Job(letter(), roll, Profile {}), cutter = Simulator(roll, Profile {})
  finish(edit job, edit cutter)
  expect error_of(cutter.cuts[1], letter()[1]) < 1.0 and error_of(cutter.cuts[2], letter()[0]) < 1.0
}

test "a job that loses grip can be resumed or canceled" {
  var job = Job(letter(), roll, Profile {}), cutter = Simulator(roll, Profile {})
  while cutter.cuts.size < 2 or cutter.cuts[1].size < 50 { cutter.perform(job.next(true)) }
  slip(edit job, edit cutter)

  is_resumed = each(true, false)
  if is_resumed { job.resume() } else { job.cancel() }
  finish(edit job, edit cutter)
  expect cutter.cuts.size == if is_resumed { 4 } else { 2 }
}

test "a cutter that unrolls faster than it travels can take a second job" {
  profile = Profile { travel_speed: 1000 }
  var cutter = Simulator(roll, profile)
  for _ in 0..2 {
    var job = Job(letter(), roll, profile)
    finish(edit job, edit cutter)
  }
}

fn refusal_of(outlines: [List<Point>]) -> Text {
  _ = Job(outlines, roll, Profile {}) catch refusal { return "{refusal}" }
  "accepted"
}

test refusal_of {
  letter()                                   => "accepted"
  letter() + [rectangle(200, 100, 500, 600)] => "outline 2 goes outside the cuttable area"
  [rectangle(200, 100, 200, 100)]            => "outline 0 has fewer than three corners"
}

type Small = Int where 0 <= it <= 15
type Slow = Int where 100 <= it <= 2000
type Extra = Int where 0 <= it <= 30_000
type Pairs = List<(u8, u8)> where it.size <= 6
type Sketch = List<Pairs> where it.size <= 3

data Machine {
  blade_offset: Small,
  blade_ms: u8,
  slack: (Small, Small),
  start_speed: Slow,
  extra_speeds: (Extra, Extra, Extra),
  acceleration: Acceleration,
  unroll_ahead: u8,
}

fn Machine.profile(self) -> Profile {
  Profile {
    blade_offset: @blade_offset,
    blade_time: Duration.from_ms(Int(@blade_ms)),
    roller_slack: @slack.0,
    carriage_slack: @slack.1,
    start_speed: @start_speed,
    cut_speed: @start_speed + @extra_speeds.0,
    travel_speed: @start_speed + @extra_speeds.1,
    unroll_speed: @start_speed + @extra_speeds.2,
    acceleration: @acceleration,
    unroll_ahead: Int(@unroll_ahead),
  }
}

fn outlines_of(sketch: Sketch) -> List<List<Point>> {
  sketch
    .map(pairs => pairs.map(((x, y)) => Point { x: 200 + 2 * Int(x), y: 20 + 2 * Int(y) }))
    .filter(points => Set.of(points).keys().size >= 3)
}

test "any cutter gets through any stencil and a slip without a fault" (
  model: Machine,
  sketch: Sketch,
  slip_at: u16,
) {
  profile = model.profile()
  var job = Job(outlines_of(sketch), roll, profile), cutter = Simulator(roll, profile)
  for _ in 0..slip_at % 4000 { cutter.perform(job.next(true)) }
  slip(edit job, edit cutter)
  job.resume()
  finish(edit job, edit cutter)
}

type Delay = Int where 0 <= it <= 1500
type Event = slip | resume | cancel

// Outlines to cut along with a letter, and what happens meanwhile. Each event comes that many
// signals after the last.
data Order { sketch: Sketch, events: List<(Delay, Event)> } where events.size <= 4

test "any cutter gets through job after job without a fault, whatever the operator does" (
  model: Machine,
  orders: [Order; 3],
  starts_loose: Bool,
) {
  profile = model.profile()
  var cutter = Simulator(roll, profile)
  if starts_loose { cutter.loosen() }
  for order in orders {
    var job = Job(letter() + outlines_of(order.sketch), roll, profile)
    for (delay, event) in order.events {
      for _ in 0..delay { cutter.perform(job.next(cutter.has_grip)) }
      match event {
        :slip => cutter.has_grip = false
        :resume => {
          cutter.has_grip = true
          job.resume()
        }
        :cancel => job.cancel()
      }
    }

    cutter.has_grip = true
    job.resume()
    finish(edit job, edit cutter)
  }
}

test "a blade with no offset cuts no hook" {
  commands = plan([rectangle(1000, 1000, 3000, 4000)], shop.roll, Profile { blade_offset: 0 })
  expect commands.map(command => (command.pace, command.to.x, command.to.y)) == [
    (:travel, 0, 1000),
    (:unroll, 3000, 1000),
    (:travel, 1000, 1000),
    (:cut, 3000, 1000),
    (:cut, 3000, 4000),
    (:cut, 1000, 4000),
    (:cut, 1000, 1000),
    (:travel, 0, 0),
  ]
}

test "a job that's canceled without grip stays paused, and goes home once it's resumed" {
  var job = Job(letter_o(), shop.roll, Profile {}), cutter = Simulator(shop.roll, Profile {})
  while cutter.cuts.size < 2 or cutter.tip().x < 2000.0 { cutter.perform(job.next(true)) }
  slip(edit job, edit cutter)

  job.cancel()
  for has_grip in [false, true] {
    for _ in 0..100 { expect job.next(has_grip) is :paused }
  }

  job.resume()
  finish(edit job, edit cutter)
  expect cutter.cuts.size == 2
}

test "a job that's canceled before its first signal only waits for the blade" {
  var job = Job(letter_o(), shop.roll, Profile {})
  job.cancel()
  expect job.next(true) == :lift(20ms)
  expect job.next(true) is :idle
}
