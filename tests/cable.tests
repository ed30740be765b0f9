// A Driver at the far end of a cable, where commands can still arrive after a cancel.

import swivel { Canceled, Command, Copies, Driver, OffMaterial, Point, plan }
import ../src/helpers { error_of, letter_o, rectangle }
import ../src/rig { Rig, expect_safely_home, is_home }
import ./shop { profile, roll }

// Streams three Os, and cancels halfway along the first side of the third one's outer box.
fn canceled_in_third_o() -> Rig {
  var rig = Rig(roll, profile)
  rig.send(plan(letter_o(), roll, profile, copies: Copies { count: 3, pitch: 2500 }))
  while rig.cutter.cuts.size < 7 or rig.cutter.tip().x < 7000.0 { _ = rig.tick() }
  rig.device.cancel()
  rig
}

// Pushes what's left on the cable, all of which should be refused.
fn Rig.drain(edit self) {
  expect not @cable.is_empty()
  while @cable.pop_front() is some(command) {
    expect @device.has_room()
    expect @device.push(command) fails Canceled {}
  }
}

test "commands that arrive after a cancel cut nothing" {
  var rig = canceled_in_third_o()
  rig.drain()
  expect rig.run_to_rest() is :idle
  expect rig.cutter.cuts.size == 7
  expect_safely_home(rig.cutter)
}

expect "{Canceled {}}" == "the job was canceled"

test "only a new job ends the refusing, which comes before that for leaving the material" {
  var rig = canceled_in_third_o()
  rig.drain()
  expect rig.run_to_rest() is :idle
  rig.device.resume()

  (inside, outside) = (Point { x: 2000, y: 2000 }, Point { x: -1, y: 0 })
  (cut, stray) = (Command { pace: :cut, to: inside }, Command { pace: :travel, to: outside })
  rig.send([cut, Command { pace: :travel, to: inside }, stray])
  rig.drain()
  expect rig.tick() is :idle

  rig.device.begin_job()
  expect rig.device.push(stray) fails OffMaterial { to: outside }
  rig.device.cancel()
  expect rig.device.push(cut) fails Canceled {}
}

const box = rectangle(10_000, 1000, 12_000, 4000)

// Begins the box while the motors are still braking out of the third O.
fn begun_while_braking() -> Rig {
  var rig = canceled_in_third_o()
  rig.drain()
  expect rig.tick() is :lift(_)
  expect rig.tick() is :step(_)
  rig.device.begin_job()
  rig.send(plan([box], roll, profile))
  rig
}

fn Rig.expect_home_and_then_box(edit self) {
  while not is_home(@cutter) { expect @tick() is :step(_) | :lift(_) }
  expect @run_to_rest() is :idle
  expect @cutter.cuts.size == 9 and @cutter.cuts[7].all(tip => tip.x <= 110.0)  // The hook.
  expect error_of(@cutter.cuts[8], box) <= 4.0
  expect_safely_home(@cutter)
}

test "a new job can begin at once, and follows the return home" {
  var rig = begun_while_braking()
  rig.expect_home_and_then_box()
}

test "beginning a job doesn't end a pause on the way home" {
  var rig = begun_while_braking()
  while rig.cutter.roller.position > 4000 { _ = rig.tick() }
  rig.cutter.has_grip = false
  expect rig.run_to_rest() is :paused

  rig.cutter.has_grip = true
  rig.device.begin_job()
  for _ in 0..100 { expect rig.tick() is :paused }
  rig.device.resume()
  rig.expect_home_and_then_box()
}

test "beginning a job does nothing to a driver that isn't canceled" {
  var rig = begun_while_braking(), twin = begun_while_braking()
  loop {
    rig.device.begin_job()
    signal = rig.tick()
    expect signal == twin.tick()
    if signal is :idle { break }
  }
}

test "a fresh driver has room for 14 travels, and for another after one signal" {
  var device = Driver(roll, profile), taken = 0
  stray = Command { pace: :cut, to: Point { x: 40_001, y: 5 } }
  expect device.push(stray) fails OffMaterial { to: stray.to }
  expect "{OffMaterial { to: stray.to }}" == "(40001, 5) is off the material"

  while device.has_room() {
    taken += 1
    device.push(Command { pace: :travel, to: Point { x: 0, y: 100 * taken } })
  }

  expect taken == 14
  _ = device.next(true)
  expect device.has_room()
}
