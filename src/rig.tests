// Helpers that run a simulated cutter.

import ../simulator { Simulator }
import ../swivel { Cutter, Job, Outcome }

// Whether the blade is up, and each motor's steps add up to zero.
pub fn is_home(cutter: Simulator) -> Bool {
  (cutter.roller.steps, cutter.carriage.steps) == (0, 0) and not cutter.is_blade_down
}

pub fn expect_safely_home(cutter: Simulator) {
  expect cutter.fault is none
  expect is_home(cutter)
}

fn run(edit job: Job, edit cutter: Simulator) -> Outcome {
  with Cutter = edit cutter { job.run() }
}

// Runs a job to its end.
pub fn finish(edit job: Job, edit cutter: Simulator) {
  expect run(edit job, edit cutter) is :finished
  expect_safely_home(cutter)
}

// Has the roller slip until the job pauses, and then lines the material up again.
pub fn slip(edit job: Job, edit cutter: Simulator) {
  cutter.has_grip = false
  expect run(edit job, edit cutter) is :lost_grip
  cutter.has_grip = true
}
