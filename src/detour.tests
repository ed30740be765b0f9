import vectors { Vec2 }
import ../simulator { Simulator }
import ./driver { Command, Driver }
import ./geometry { Point }
import ./helpers { exact, points_of, straying }
import ./machine { Material }
import ./plan { plan }
import ./rig { Rig, expect_safely_home }

const roll = Material { length: 1000, width: 600 }

const triangle = points_of([(150, 50), (750, 60), (400, 550)])
const hole = points_of([(350, 150), (450, 150), (400, 250)])

// A rig that's about to cut the triangle. Its cutter's blade drags for as long as it's rising.
fn triangle_rig(profile: Profile = Profile {}) -> Rig {
  var rig = Rig(roll, profile)
  rig.twins.push(Simulator(roll, Profile { ..profile, blade_time: 0s }))
  rig.twins.push(Simulator(roll, Profile { ..profile, blade_offset: 0 }))
  rig.send(plan([triangle, hole], roll, profile))
  rig
}

// The twin whose blade leaves the material as soon as it starts to rise.
fn Rig.quick(self) -> read Simulator { @twins[0] }

// The twin whose blade has no offset, so that its cuts and scratches are the holder's own path.
fn Rig.centered(self) -> read Simulator { @twins[1] }

fn Rig.cancel(edit self) {
  @cable.clear()
  @device.cancel()
}

type Stroke = (Vec2<F64>, Vec2<F64>)

fn strokes_of(paths: [List<Vec2<F64>>]) -> List<Stroke> {
  paths.flat_map(path => List.filled_by(path.size - 1, i => (path[i], path[i + 1])))
}

// Every move that the quick blade's tip has made through the material, and then the holder's.
fn Rig.strokes(self) -> List<Stroke> { strokes_of(@quick().cuts) + strokes_of(@centered().cuts) }

// Whether a rising blade has only dragged where another run's holder went with its blade down.
fn Rig.scratches_follow(self, clean: Rig) -> Bool {
  wanted = strokes_of(clean.centered().cuts)
  strokes_of(@centered().scratches).all(stroke => wanted.has(stroke))
}

test "a slip at speed lifts the blade at once, and pauses until the operator resumes" {
  var rig = triangle_rig()
  while not (rig.cutter.is_blade_down and rig.cutter.roller.position == 500) { rig.run(1) }
  rig.cutter.has_grip = false
  expect rig.tick() == :lift(0s)
  expect rig.run_to_rest() is :paused
  expect rig.cutter.roller.position > 700  // It took that long to stop.

  // Grip alone doesn't start it, since the operator's hands may be under the carriage.
  rig.cutter.has_grip = true
  for _ in 0..100 { expect rig.tick() is :paused }
  rig.device.resume()
  expect rig.run_to_rest() is :idle
  expect rig.cutter.fault is none
}

test "after a slip at full speed, the rising blade drags 215 steps further along the cut" {
  sheet = Material { length: 3000, width: 10, is_roll: false }
  var device = Driver(sheet, Profile {}), cutter = Simulator(sheet, Profile {})
  device.push(Command { pace: :cut, to: Point { x: 3000, y: 0 } })
  while cutter.roller.position < 1010 { cutter.perform(device.next(true)) }
  cutter.has_grip = false
  for _ in 0..1000 { cutter.perform(device.next(false)) }
  expect cutter.scratches == [List.filled_by(216, i => exact(Point { x: 1000 + i, y: 0 }))]
  expect cutter.fault is none
}

test "the holder waits for the blade, however slow it is and however soon the operator acts" {
  profile = Profile { blade_time: each(0s, 5ms, 20ms, 300ms) }
  var clean = triangle_rig(profile), rig = triangle_rig(profile)
  _ = clean.run_to_rest()
  expect clean.cutter.scratches.is_empty() and clean.cutter.fault is none

  x = each(500, 758)  // At speed, or almost at rest.
  while not (rig.cutter.is_blade_down and rig.cutter.roller.position == x) { rig.run(1) }
  if each(true, false) {
    rig.cancel()
  } else {
    rig.cutter.has_grip = false
    rig.run(1)
    rig.cutter.has_grip = true
    rig.device.resume()
  }

  expect rig.run_to_rest() is :idle
  expect rig.scratches_follow(clean) and rig.cutter.fault is none
}

test "the way back after a slip, or home after a cancel, keeps to a slow travel speed" {
  var rig = triangle_rig(Profile { travel_speed: 400, roller_slack: 12, carriage_slack: 12 })
  while rig.cutter.cuts.size < 3 or rig.cutter.roller.position < 740 { rig.run(1) }
  rig.run(4 * each(0..16))  // These cover a corner, at which both drives take up their slack.
  rig.cutter.has_grip = false
  expect rig.run_to_rest() is :paused
  rig.cutter.has_grip = true
  if each(true, false) { rig.device.resume() } else { rig.cancel() }
  expect rig.run_to_rest() is :idle
  expect rig.cutter.fault is none
}

test "unrolling that's resumed goes over the stretch that it braked in, and then carries on" {
  var rig = triangle_rig(Profile { travel_speed: 400 })
  while rig.cutter.unrolled < 300 { rig.run(1) }
  rig.cutter.has_grip = false
  expect rig.run_to_rest() is :paused and rig.cutter.unrolled > 330
  rig.cutter.has_grip = true
  rig.device.resume()
  expect rig.run_to_rest() is :idle
  expect rig.cutter.unrolled == 760 and rig.cutter.fault is none
}

test "a cut that's resumed starts from rest" {
  var rig = triangle_rig()
  while not (rig.cutter.is_blade_down and rig.cutter.roller.position == 500) { rig.run(1) }
  rig.cutter.has_grip = false
  expect rig.run_to_rest() is :paused
  rig.cutter.has_grip = true
  rig.device.resume()
  while not rig.cutter.is_blade_down { rig.run(1) }
  expect rig.tick() is :step(step) and step.nanoseconds == 1_937_130  // 516 steps a second
}

test "resuming without grip stays paused" {
  var rig = triangle_rig()
  rig.cutter.has_grip = false
  expect rig.tick() is :paused
  rig.device.resume()
  expect rig.tick() is :paused
}

type Gap = Int where 0 <= it <= 1500

// The roller slips after `after` signals, and is resumed `lasts` signals later, even if the motors
// haven't stopped by then.
data Slip { after: Gap, lasts: Gap }
type Slips = List<Slip> where it.size <= 8

test "slips change neither the holder's path through the material, nor a quick blade's cuts" (
  slips: Slips,
  first: Gap,
) {
  var clean = triangle_rig(), rig = triangle_rig()
  _ = clean.run_to_rest()
  rig.run(2 * first)
  for slip in slips {
    rig.run(slip.after)
    rig.cutter.has_grip = false
    rig.run(slip.lasts)
    rig.cutter.has_grip = true
    rig.device.resume()
  }

  expect rig.run_to_rest() is :idle
  expect rig.strokes() == clean.strokes() and rig.scratches_follow(clean)
  expect_safely_home(rig.cutter)
}

test "a slip at any point of a corner, even while slack is taken up, leaves no gap" {
  var clean = triangle_rig(), before = triangle_rig()
  _ = clean.run_to_rest()
  while not (before.cutter.is_blade_down and before.cutter.roller.position == 755) { before.run(1) }
  for _ in 0..50 {
    before.run(1)
    var rig = copy before
    rig.cutter.has_grip = false
    expect rig.run_to_rest() is :paused
    rig.cutter.has_grip = true
    rig.device.resume()
    expect rig.run_to_rest() is :idle
    expect rig.strokes() == clean.strokes() and rig.cutter.fault is none
    expect rig.scratches_follow(clean)

    // A blade that swivels as it rises comes down again a little to one side.
    expect straying(rig.cutter.cuts[3], (triangle + [triangle[0]]).map(point => exact(point))) < 5.0
  }
}

test "canceling at any time cuts nothing more, and nets no steps" (
  first: Gap,
  slip: Slip?,
  is_resumed: Bool,
) {
  var clean = triangle_rig(), rig = triangle_rig()
  _ = clean.run_to_rest()
  rig.run(3 * first)
  if slip is some(Slip { after, lasts }) {
    rig.cutter.has_grip = false
    rig.run(lasts)
    rig.cutter.has_grip = true
    if is_resumed { rig.device.resume() }
    rig.run(after)
  }

  already_cut = rig.strokes()
  rig.cancel()
  expect rig.run_to_rest() is :idle
  expect rig.strokes() == already_cut and rig.scratches_follow(clean)
  expect_safely_home(rig.cutter)
}

test "a new stencil can follow a cancel at once" {
  var rig = triangle_rig()
  rig.run(each(300, 3000))
  rig.cancel()
  rig.device.begin_job()
  rig.send(plan([triangle, hole], roll, Profile {}))
  expect rig.run_to_rest() is :idle
  expect_safely_home(rig.cutter)
}
