// A Driver at the far end of a cable, where commands can still arrive after a cancel.

import swivel { Command, Copies, Driver, Material, Profile, Signal, plan }
import ../simulator { Simulator }
import ../src/helpers { rectangle }

const roll = Material { length: 40_000, width: 24_000 }
const profile = Profile {}

// The commands that are still on the cable, and what's at the end of it.
type Rig { cable: List<Command>, device: Driver, cutter: Simulator }

fn Rig.tick(edit self) -> Signal {
  while not @cable.is_empty() and @device.has_room() { @device.push(@cable.remove(0)) }
  signal = @device.next(@cutter.has_grip)
  @cutter.perform(signal)
  signal
}

fn Rig.run_to_rest(edit self) -> Signal {
  loop {
    signal = @tick()
    if signal is :idle | :paused { return signal }
  }
}

fn Rig.is_safely_home(self) -> Bool {
  (@cutter.roller.steps, @cutter.carriage.steps) == (0, 0)
    and not @cutter.is_blade_down
    and @cutter.fault is none
}

// Streams three Os, and cancels halfway along the first side of the third one's outer box.
fn canceled_in_third_o() -> Rig {
  letter = [rectangle(1000, 1000, 3000, 4000), rectangle(1500, 1500, 2500, 3500)]
  var rig = Rig {
    cable: plan(letter, roll, profile, copies: Copies { count: 3, pitch: 2500 }),
    device: Driver(roll, profile),
    cutter: Simulator(roll, profile),
  }

  while rig.cutter.cuts.size < 7 or rig.cutter.tip().x < 7000.0 { _ = rig.tick() }
  rig.device.cancel()
  rig
}

test "commands that arrive after a cancel cut nothing" {
  var rig = canceled_in_third_o()
  expect rig.cable.size > 1
  rig.device.push(rig.cable[0]) catch _ {}
  rig.cable.clear()
  expect rig.run_to_rest() is :idle
  expect rig.cutter.cuts.size == 7 and rig.is_safely_home()
}
