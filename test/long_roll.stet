// Cuts a whole 50 m roll of lettering on the simulator, and times the planner and the driver.

import swivel { Job, Profile }
import ../simulator { Simulator }
import ./rolls { roll, rows }

fn time_driver(take job: Job) {
  start = Clock.monotonic()
  var signals = 0, nanoseconds = 0
  loop {
    signal = job.next(true)
    if signal is :idle { break }
    if signal is :step(step) { nanoseconds += step.nanoseconds }
    signals += 1
  }

  took = Clock.monotonic() - start
  Console.print(
    "{signals} signals, for {nanoseconds / 60_000_000_000} minutes of motion, in {took}"
  )
}

// The roller slips about once a minute.
fn cut_with_slips(take job: Job) -> Simulator {
  var cutter = Simulator(roll, Profile {}, blade_angle: 1.0), signals = 0
  cutter.keeps_paths = false
  loop {
    signals += 1
    if signals % 400_009 == 0 { cutter.has_grip = false }
    signal = job.next(cutter.has_grip)
    cutter.perform(signal)
    if signal is :idle { return cutter }
    if signal is :paused {
      cutter.has_grip = true
      job.resume()
    }
  }
}

fn main() -> u8 {
  outlines = rows(words: 70)
  start = Clock.monotonic()
  job = Job(outlines, roll, Profile {})
  Console.print("planned {outlines.size} outlines in {Clock.monotonic() - start}")
  time_driver(job)

  cutter = cut_with_slips(job)
  if cutter.fault is some(fault) {
    Log.line("the cutter reported {fault}")
    return 1
  }

  if (cutter.roller.steps, cutter.carriage.steps) != (0, 0) or cutter.cuts.size < outlines.size {
    Log.line("the cutter didn't finish and come home")
    return 1
  }

  0
}
