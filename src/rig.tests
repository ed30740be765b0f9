// Helpers that run a simulated cutter.

import ../simulator { Simulator }
import ../swivel { Command, Cutter, Driver, Job, Material, Outcome, Profile, Signal }

// Whether the blade is up, and each motor's steps add up to zero.
pub fn is_home(cutter: Simulator) -> Bool {
  (cutter.roller.steps, cutter.carriage.steps) == (0, 0) and not cutter.is_blade_down
}

pub fn expect_safely_home(cutter: Simulator) {
  expect cutter.fault is none
  expect is_home(cutter)
}

fn run(edit job: Job, edit cutter: Simulator) -> Outcome {
  with Cutter = edit cutter { job.run() }
}

// Runs a job to its end.
pub fn finish(edit job: Job, edit cutter: Simulator) {
  expect run(edit job, edit cutter) is :finished
  expect_safely_home(cutter)
}

// Has the roller slip until the job pauses, and then lines the material up again.
pub fn slip(edit job: Job, edit cutter: Simulator) {
  cutter.has_grip = false
  expect run(edit job, edit cutter) is :lost_grip
  cutter.has_grip = true
}

// A driver between a cable of commands and a simulated cutter.
pub data Rig {
  cable: Deque<Command> = Deque(),
  device: Driver,
  cutter: Simulator,

  // Other cutters that get the same signals.
  twins: List<Simulator> = [],
}

pub fn Rig.new(material: Material, profile: Profile, blade_angle: F64 = 0.0) -> Rig {
  Rig { device: Driver(material, profile), cutter: Simulator(material, profile, blade_angle) }
}

// Puts commands on the cable.
pub fn Rig.send(edit self, commands: [Command]) {
  for command in commands { @cable.push_back(command) }
}

// Gives the driver all that it has room for, and carries out one signal.
pub fn Rig.tick(edit self) -> Signal {
  while @device.has_room() and @cable.pop_front() is some(command) { @device.push(command) }

  signal = @device.next(@cutter.has_grip)
  @cutter.perform(signal)
  for edit twin in @twins { twin.perform(signal) }
  signal
}

pub fn Rig.run(edit self, signals: Int) {
  for _ in 0..signals { _ = @tick() }
}

pub fn Rig.run_to_rest(edit self) -> Signal {
  loop {
    signal = @tick()
    if signal is :idle | :paused { return signal }
  }
}

// Sends commands, and carries them all out.
pub fn Rig.stream(edit self, commands: [Command]) {
  @send(commands)
  expect @run_to_rest() is :idle
}
