import vectors { Vec2 }
import ../simulator { Simulator }
import ./driver { Command, Driver }
import ./helpers { points_of }
import ./machine { Material }
import ./plan { plan }

const roll = Material { length: 1000, width: 600 }

// A driver that's streaming a stencil to a simulated cutter.
type Rig { commands: List<Command>, sent: Size = 0, device: Driver, cutter: Simulator }

fn Rig.new() -> Rig {
  letter = [
    points_of([(150, 50), (750, 60), (400, 550)]),
    points_of([(350, 150), (450, 150), (400, 250)]),
  ]

  Rig {
    commands: plan(letter, roll, Profile {}),
    device: Driver(roll, Profile {}),
    cutter: Simulator(roll, Profile {}),
  }
}

fn Rig.tick(edit self) -> Signal {
  while @sent < @commands.size and @device.has_room() {
    @device.push(@commands[@sent])
    @sent += 1
  }

  signal = @device.next(@cutter.has_grip)
  @cutter.perform(signal)
  signal
}

fn Rig.run(edit self, signals: Int) {
  for _ in 0..signals { _ = @tick() }
}

fn Rig.cancel(edit self) {
  @sent = @commands.size
  @device.cancel()
}

fn Rig.run_to_rest(edit self) -> Signal {
  loop {
    signal = @tick()
    if signal is :idle | :paused { return signal }
  }
}

// Every move that the tip has made through the material.
fn Rig.strokes(self) -> List<(Vec2<F64>, Vec2<F64>)> {
  @cutter.cuts.flat_map(cut => List.filled_by(cut.size - 1, i => (cut[i], cut[i + 1])))
}

test "a slip at speed lifts the blade at once, and pauses until the operator resumes" {
  var rig = Rig()
  while not (rig.cutter.is_blade_down and rig.cutter.roller.position == 500) { rig.run(1) }
  rig.cutter.has_grip = false
  expect rig.tick() == :lift(0s)
  expect rig.run_to_rest() is :paused
  expect rig.cutter.roller.position > 700  // It took that long to stop.

  // Grip alone doesn't start it, since the operator's hands may be under the carriage.
  rig.cutter.has_grip = true
  for _ in 0..100 { expect rig.tick() is :paused }
  rig.device.resume()
  expect rig.run_to_rest() is :idle
  expect rig.cutter.fault is none
}

test "resuming without grip stays paused" {
  var rig = Rig()
  rig.cutter.has_grip = false
  expect rig.tick() is :paused
  rig.device.resume()
  expect rig.tick() is :paused
}

type Gap = Int where 0 <= it <= 1500

// The roller slips after `after` signals, and is resumed `lasts` signals later, even if the motors
// haven't stopped by then.
data Slip { after: Gap, lasts: Gap }
type Slips = List<Slip> where it.size <= 8

test "slips leave exactly the same cuts as a run without any" (slips: Slips, first: Gap) {
  var clean = Rig(), rig = Rig()
  _ = clean.run_to_rest()
  rig.run(2 * first)
  for slip in slips {
    rig.run(slip.after)
    rig.cutter.has_grip = false
    rig.run(slip.lasts)
    rig.cutter.has_grip = true
    rig.device.resume()
  }

  expect rig.run_to_rest() is :idle
  expect rig.strokes() == clean.strokes()
  expect (rig.cutter.roller.steps, rig.cutter.carriage.steps) == (0, 0)
  expect rig.cutter.fault is none
}

test "a slip at any point of a corner, even while slack is taken up, spoils nothing" {
  var clean = Rig(), before = Rig()
  _ = clean.run_to_rest()
  while not (before.cutter.is_blade_down and before.cutter.roller.position == 755) { before.run(1) }
  for _ in 0..50 {
    before.run(1)
    var rig = copy before
    rig.cutter.has_grip = false
    expect rig.run_to_rest() is :paused
    rig.cutter.has_grip = true
    rig.device.resume()
    expect rig.run_to_rest() is :idle
    expect rig.strokes() == clean.strokes() and rig.cutter.fault is none
  }
}

test "canceling at any time cuts nothing more, and nets no steps" (
  first: Gap,
  slip: Slip?,
  is_resumed: Bool,
) {
  var rig = Rig()
  rig.run(3 * first)
  if slip is some(Slip { after, lasts }) {
    rig.cutter.has_grip = false
    rig.run(lasts)
    rig.cutter.has_grip = true
    if is_resumed { rig.device.resume() }
    rig.run(after)
  }

  already_cut = rig.strokes()
  rig.cancel()
  expect rig.run_to_rest() is :idle
  expect rig.strokes() == already_cut and not rig.cutter.is_blade_down
  expect (rig.cutter.roller.steps, rig.cutter.carriage.steps) == (0, 0)
  expect rig.cutter.fault is none
}

test "a new stencil can follow a cancel at once" {
  var rig = Rig()
  rig.run(each(300, 3000))
  rig.cancel()
  rig.sent = 0
  expect rig.run_to_rest() is :idle
  expect (rig.cutter.roller.steps, rig.cutter.carriage.steps) == (0, 0)
  expect rig.cutter.fault is none
}
