// How fast the motors go, as a caller sees it.

import swivel { Command, Cutter, Driver, Job, Material, Pace, Point, Profile }
import ../simulator { Simulator }
import ../src/helpers { rectangle }

const roll = Material { length: 40_000, width: 24_000 }

fn job_for_o(profile: Profile) -> Job {
  Job([rectangle(1000, 1000, 3000, 4000), rectangle(1500, 1500, 2500, 3500)], roll, profile)
}

fn finish(edit job: Job, edit cutter: Simulator) {
  expect (with Cutter = edit cutter { job.run() }) is :finished
  expect (cutter.roller.steps, cutter.carriage.steps) == (0, 0) and cutter.fault is none
}

const strong_motors = [8_840_001, 100_000_000, 1_000_000_000, Int.max_value()]

test "a stronger motor cuts the O sooner" {
  profile = Profile { acceleration: each(strong_motors) }
  var job = job_for_o(profile), cutter = Simulator(roll, profile)
  finish(edit job, edit cutter)
  expect cutter.nanoseconds < 4_500_000_000
}

test "a strong motor gets through a slip" {
  profile = Profile { acceleration: each(strong_motors) }
  var job = job_for_o(profile), cutter = Simulator(roll, profile)
  while cutter.cuts.size < 2 or cutter.tip().x < 2000.0 { cutter.perform(job.next(true)) }
  cutter.has_grip = false
  expect (with Cutter = edit cutter { job.run() }) is :lost_grip
  cutter.has_grip = true
  job.resume()
  finish(edit job, edit cutter)
}

// How long each step takes, until the driver has nothing left to do.
fn step_times(edit device: Driver) -> List<Int> {
  var times = List<Int>()
  loop {
    signal = device.next(true)
    if signal is :idle { return times }
    if signal is :step(step) { times.push(step.nanoseconds) }
  }
}

// Whether the quickest of these steps is at nine tenths of a speed or more, and no faster than it.
fn peaks_near(times: [Int], limit: Int) -> Bool {
  times.min() is some(least) and 9 * limit * least <= 10_000_000_000 <= 10 * limit * least
}

test "a long move gets up to speed" {
  strong = Profile { acceleration: 1_000_000_000 }
  (profile, pace, limit) = each(
    (strong, Pace.cut, 12_000),
    (strong, Pace.travel, 20_000),
    (strong, Pace.unroll, 3000),
    (Profile { unroll_speed: 630 }, Pace.unroll, 630),
  )

  var device = Driver(roll, profile)
  device.push(Command { pace, to: Point { x: 4000, y: 0 } })
  expect peaks_near(step_times(edit device), limit)
}
