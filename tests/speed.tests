// How fast the motors go, as a caller sees it.

import random
import swivel { Command, Driver, Job, Pace, Point, Profile }
import ../simulator { Simulator }
import ../src/helpers { letter_o }
import ../src/rig { finish, slip }
import ./shop { roll }

const strong_motors = [8_840_001, 100_000_000, 1_000_000_000, Int.max_value()]

test "a stronger motor cuts the O sooner" {
  profile = Profile { acceleration: each(strong_motors) }
  var job = Job(letter_o(), roll, profile), cutter = Simulator(roll, profile)
  finish(edit job, edit cutter)
  expect cutter.nanoseconds < 4_500_000_000
}

test "a strong motor gets through a slip" {
  profile = Profile { acceleration: each(strong_motors) }
  var job = Job(letter_o(), roll, profile), cutter = Simulator(roll, profile)
  while cutter.cuts.size < 2 or cutter.tip().x < 2000.0 { cutter.perform(job.next(true)) }
  slip(edit job, edit cutter)
  job.resume()
  finish(edit job, edit cutter)
}

// How long each step takes, until the driver has nothing left to do.
fn step_times(edit device: Driver) -> List<Int> {
  var times = List<Int>()
  loop {
    signal = device.next(true)
    if signal is :idle { return times }
    if signal is :step(step) { times.push(step.nanoseconds) }
  }
}

// Whether the quickest of these steps is at nine tenths of a speed or more, and no faster than it.
fn peaks_near(times: [Int], limit: Int) -> Bool {
  times.min() is some(least) and 9 * limit * least <= 10_000_000_000 <= 10 * limit * least
}

test "a long move gets up to speed" {
  strong = Profile { acceleration: 1_000_000_000 }
  (profile, pace, limit) = each(
    (strong, Pace.cut, 12_000),
    (strong, Pace.travel, 20_000),
    (strong, Pace.unroll, 3000),
    (Profile { unroll_speed: 630 }, Pace.unroll, 630),
  )

  var device = Driver(roll, profile)
  device.push(Command { pace, to: Point { x: 4000, y: 0 } })
  expect peaks_near(step_times(edit device), limit)
}

// From 1 to `most`, with each power of two as likely as the next.
fn any_size(edit rng: random.Rng, most: Int) -> Int {
  1 + rng.below(max(most >> rng.below(most.bit_width()), 1))
}

// Whether the speed changes from one step to the next by no more than a ramp's half of the
// acceleration. Each time may have been rounded up by a nanosecond.
fn is_gentle(first: Int, second: Int, acceleration: Int) -> Bool {
  change = 1e9 / F64(min(first, second)) - 1e9 / F64(max(first, second) - 1)
  change <= F64(acceleration) / 2.0 * F64(first + second) / 2e9
}

test "on any cutter, each long move comes near its own limit, and passes none" (seed: u32) {
  var rng = random.new(seed)
  speeds = Pace.all.map(_ => any_size(edit rng, 1_000_000))
  [slowest, _, fastest] = speeds.sorted() else panic("there are three paces")

  // The weakest of these motors takes 400 steps to get up to speed, and as many to stop.
  length = 810
  weakest = (fastest * fastest).ceil_div(400)
  times_stronger = 1 << 30
  profile = Profile {
    cut_speed: speeds[Int(Pace.cut)],
    travel_speed: speeds[Int(Pace.travel)],
    unroll_speed: speeds[Int(Pace.unroll)],
    start_speed: any_size(edit rng, slowest),
    acceleration: weakest * any_size(edit rng, times_stronger),
    roller_slack: 0,
  }

  // Each move runs straight on into the next, whose limit may be higher or lower.
  paces = List.filled_by(6, _ => Pace.all[rng.below(3)])
  var device = Driver(roll, profile)
  for at, pace in paces {
    device.push(Command { pace, to: Point { x: (at + 1) * length, y: 0 } })
  }

  times = step_times(edit device)
  for at, pace in paces {
    expect peaks_near(times[at * length..(at + 1) * length], speeds[Int(pace)])
  }

  for at in 1..times.size {
    expect is_gentle(times[at - 1], times[at], profile.acceleration)
  }
}
