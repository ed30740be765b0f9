// A driver for a stencil cutter whose blade swivels behind its holder.
//
// A Job plans a stencil and streams it to the cutter. To run the two halves apart, as on each end
// of a cable, call `plan` on the host and push its commands to a Driver on the device.

pub module

import ./src/bridges as bridging
import ./src/copies as copying { one_copy }
import ./src/driver
import ./src/geometry { home }
import ./src/machine
import ./src/plan as planning
import ./src/refusal as refusing

pub type Length = machine.Length
pub type Speed = machine.Speed
pub type Acceleration = machine.Acceleration
pub type Profile = machine.Profile
pub type Material = machine.Material
pub type Turn = machine.Turn
pub type Step = machine.Step
pub type Signal = machine.Signal

pub type Point = geometry.Point
pub type Bounds = geometry.Bounds
pub type Refusal = refusing.Refusal

pub type Bridges = bridging.Bridges
pub type BridgeWidth = bridging.BridgeWidth
pub type Direction = bridging.Direction

pub type Copies = copying.Copies
pub type CopyCount = copying.CopyCount
pub type Pitch = copying.Pitch

pub type Pace = driver.Pace
pub type Command = driver.Command
pub type Canceled = driver.Canceled
pub type OffMaterial = driver.OffMaterial
pub type Driver = driver.Driver

// The hardware, or a simulation of it.
pub port Cutter {
  // Whether the rollers are gripping the material.
  is_gripping() -> Bool

  // Carries out a signal, including any wait that it asks for.
  perform(signal: Signal)
}

// Where outlines may lie. It leaves out a margin for the holder, and some waste at the start.
pub fn cuttable_area(material: Material, profile: Profile) -> Bounds {
  planning.cuttable_area(material, profile)
}

// Returns the outlines that a job with these bridges would cut, copy by copy, as a preview.
pub fn bridged_outlines(
  outlines: [List<Point>],
  material: Material,
  profile: Profile,
  bridges: Bridges,
  copies: Copies = one_copy,
) -> List<List<Point>> fails Refusal {
  claim if succeeds {
    planning.add_bridges(outlines, cuttable_area(material, profile), bridges, copies) returns one
      and copying.repeats(result, one, copies)
  }

  first = planning.add_bridges(outlines, cuttable_area(material, profile), bridges, copies)
  copying.repeat_outlines(first, copies)
}

// Returns the commands that cut these outlines, starting and ending at home. Each outline is a loop
// of points in either direction, and a hole is just another outline.
pub fn plan(
  outlines: [List<Point>],
  material: Material,
  profile: Profile,
  bridges: Bridges? = none,
  copies: Copies = one_copy,
) -> List<Command> fails Refusal {
  // Without bridges, the outlines are planned or refused as they are.
  claim if bridges is none and succeeds {
    planning.plan(outlines, material, profile, copies) returns commands and result == commands
  }

  claim if bridges is none and fails refusal {
    planning.plan(outlines, material, profile, copies) fails refusal
  }

  // With them, the preview's first copy is planned in the same way, and the two refuse alike.
  claim if bridges is some(wanted) and succeeds {
    planning.add_bridges(outlines, cuttable_area(material, profile), wanted, copies) returns one
      and planning.plan(one, material, profile, copies) returns commands
      and result == commands
  }

  claim if bridges is some(wanted)
      and bridged_outlines(outlines, material, profile, wanted, copies) fails refusal {
    fails refusal
  }

  claim if bridges is some(wanted) and fails refusal {
    bridged_outlines(outlines, material, profile, wanted, copies) fails refusal
  }

  wanted = bridges else return planning.plan(outlines, material, profile, copies)
  first = planning.add_bridges(outlines, cuttable_area(material, profile), wanted, copies)
  planning.plan(first, material, profile, copies)
}

// A stencil that's being cut.
pub type Job { commands: List<Command>, sent: Size = 0, device: Driver }
  claim @sent <= @commands.size
  claim every command in @commands { @device.material.has(command.to) }
  claim if @sent == @commands.size {
    @device.destination() == home
  } else {
    @commands[@commands.size - 1].to == home and not @device.is_canceled
  }

spec fn Job.is_done_cutting(self) -> Bool { @sent == @commands.size and @device.is_done_cutting() }

pub type Outcome = finished | lost_grip

// Plans a stencil for a cutter that's at home with its blade up. Nothing moves yet.
pub fn Job.new(
  outlines: [List<Point>],
  material: Material,
  profile: Profile,
  bridges: Bridges? = none,
  copies: Copies = one_copy,
) -> Job fails Refusal {
  claim succeeds == (plan(outlines, material, profile, bridges, copies) returns _)
  claim if succeeds {
    result.commands == plan(outlines, material, profile, bridges, copies) and result.sent == 0
  }

  claim if succeeds {
    result.device.material == material and result.device.profile == profile
  }

  claim if succeeds {
    result.device.net_steps() == home and result.device.is_stopped() and not result.device.is_held
  }

  Job {
    commands: plan(outlines, material, profile, bridges, copies),
    device: Driver(material, profile),
  }
}

// Drives the cutter until it's home again, or has paused. After a pause, call `resume` or `cancel`,
// and then run it again.
pub fn Job.run(edit self) -> Outcome uses Cutter {
  claim if result is :finished { @device.net_steps() == home } else { @device.is_stopped() }
  claim if result is :finished { @sent == @commands.size and @commands == old @commands }
  claim (result is :lost_grip) == @device.is_held
  claim @device.is_held == (old @device.is_held or Cutter.is_gripping returned false)

  // The sensor is read afresh for each signal, and the cutter gets just what `next` makes of that.
  claim before Job.next(_, has_grip) {
    last Cutter.is_gripping returned sensed and sensed == has_grip
  }

  claim before Cutter.perform(signal) {
    (last Job.next returned given and given == signal)
      and Job.next.calls.size == Cutter.perform.calls.size + 1
      and Cutter.is_gripping.calls.size == Job.next.calls.size
  }

  claim Cutter.perform.calls.size == Job.next.calls.size

  // The blade never comes down on material that has slipped.
  claim before Cutter.perform(signal) {
    if signal is :lower(_) {
      not old @device.is_held and Cutter.is_gripping never returned false
    }
  }

  loop {
    invariant @device.is_held == (old @device.is_held or Cutter.is_gripping returned false)

    signal = @next(Cutter.is_gripping())
    Cutter.perform(signal)
    if signal is :idle { return :finished }
    if signal is :paused { return :lost_grip }
  }
}

// Returns one signal, for a caller with a loop or a timer of its own. `idle` means that it's done.
pub fn Job.next(edit self, has_grip: Bool) -> Signal {
  claim never allocates
  claim if result is :idle { @device.net_steps() == home and @sent == @commands.size }
  claim @device.follows(old @device, result) and @device.heeds_grip(old @device, has_grip, result)

  // The driver gets the commands in order, and accepts every one.
  claim before Driver.push(_, command) {
    command == (old @commands).get(old @sent + Driver.push.calls.size)
  }

  claim @commands == old @commands and @sent == old @sent + Driver.push.calls.size
  claim Driver.push never failed

  // After a cancel, the blade lifts with the first signal, and never comes down again.
  claim if (old self).is_done_cutting() { @is_done_cutting() and not @device.is_blade_down() }

  // A panic here would come with the motors running. These keep their guards against overflow.
  claim never panics except [
    slack.Axis.motor_for,
    slack.Axis.follow,
    slack.Pose.motors_engaged,
    stepper.Stepper.advance,
    buffer.Buffer.look_ahead,
    line.Share.advance,
    geometry.Point.steps_to,
    prelude.Int.abs,
  ]

  while @sent < @commands.size and @device.has_room() {
    @device.push(@commands[@sent]) catch _ {
      panic("a plan stays on its material, and a cancel ends it")
    }

    @sent += 1
  }

  @device.next(has_grip)
}

// Carries on after a pause. The material has to be lined up again first, as if it hadn't slipped.
pub fn Job.resume(edit self) {
  claim not @device.is_held and @device.is_unmoved_since(old @device)
  claim @commands == old @commands and @sent == old @sent
  claim @device.destination() == (old @device).destination()
  claim @is_done_cutting() == (old self).is_done_cutting()

  @device.resume()
}

// Gives up the rest of the stencil. The next signals lift the blade, brake, and go home.
pub fn Job.cancel(edit self) {
  claim not @device.is_held and @device.is_unmoved_since(old @device)
  claim @is_done_cutting() and @device.destination() == home

  @sent = @commands.size
  @device.cancel()
}
