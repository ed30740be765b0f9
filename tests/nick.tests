// The nick that a slip leaves, which is held to the sizes that README.md gives.

import math { tau }
import random
import swivel { Job, Material, Point, Profile }
import vectors { Vec2, vec2 }
import ../demo/lettering { akwaaba }
import ../simulator { Simulator }
import ../src/helpers { distance_to_path, exact, rectangle }
import ../src/rig { slip }

fn largest_nick(blade_offset: Int) -> F64 {
  if blade_offset == 10 { 7.0 } else { F64(blade_offset) / 2.0 + 4.0 }
}

// Slips, resumes, and returns how far the tip then strays from the path before it has settled.
fn nick_after_slip(take job: Job, take cutter: Simulator, path: [Vec2<F64>], offset: Int) -> F64 {
  slip(edit job, edit cutter)
  job.resume()
  while not cutter.is_blade_down { cutter.perform(job.next(true)) }

  var nick = 0.0
  for _ in 0..5 * offset + 20 {
    if not cutter.is_blade_down { break }
    nick = max(nick, distance_to_path(cutter.tip(), path))
    cutter.perform(job.next(true))
  }

  expect cutter.fault is none
  nick
}

// The worst nick from a single slip, which is tried at every `stride` steps of the outline's cut.
fn worst_nick(outline: List<Point>, sheet: Material, blade_offset: Int, stride: Int = 1) -> F64 {
  profile = Profile { blade_offset }
  path = (outline + [outline[0]]).map(point => exact(point))
  hooks = min(blade_offset, 1)
  var job = Job([outline], sheet, profile), cutter = Simulator(sheet, profile)
  var nicks = List<F64>(), steps = 0
  cutter.keeps_paths = false
  loop {
    signal = job.next(true)
    if signal is :idle { return nicks.max() else panic("the outline was cut") }
    cutter.perform(signal)
    if not cutter.is_blade_down or cutter.cuts.size == hooks { continue }
    if steps % stride == 0 { nicks.push(nick_after_slip(job, cutter, path, blade_offset)) }
    steps += 1
  }
}

test "wherever the roller slips on a box, the nick is within its size for that blade" {
  set_time_limit(120s)
  sheet = Material { length: 4000, width: 4000, is_roll: false }
  (blade_offset, measured) = each((10, 3.0), (20, 9.0), (40, 16.0), (80, 37.0))
  nick = worst_nick(rectangle(1000, 1000, 1400, 1400), sheet, blade_offset)
  expect nick <= largest_nick(blade_offset) and (nick - measured).abs() < 1.0
}

// A letter or a regular polygon, about this many steps across, and turned to any angle.
fn plain_shape(edit rng: random.Rng, size: Int) -> List<Point> {
  letters = akwaaba(Point { x: 0, y: 0 }, height: size, times: 1)
  letter = letters[rng.below(letters.size)]
  sides = [3, 4, 5, 6, 8, 48][rng.below(6)]
  corners = if rng.below(2) == 0 {
    letter.map(point => letter[0].offset_to(point))
  } else {
    List.filled_by(sides, at => toward(tau * F64(at) / F64(sides)) * (F64(size) / 2.0))
  }

  turn = toward(tau * rng.float())
  points = corners.map(at => Point {
    x: 4 * size + nearest(at.x * turn.x - at.y * turn.y),
    y: 2 * size + nearest(at.x * turn.y + at.y * turn.x),
  })

  if rng.below(2) == 0 { points } else { points.reversed() }
}

fn toward(angle: F64) -> Vec2<F64> { vec2(angle.cos(), angle.sin()) }

fn nearest(x: F64) -> Int { x.round().to_int() else panic("finite") }

test "on lettering and other plain shapes, any blade's nick is within its size" (seed: u32) {
  set_time_limit(120s)
  var rng = random.new(seed)
  blade_offset = [10, rng.below(10), rng.below(60), rng.below(300)][rng.below(4)]
  size = (10 + rng.below(5)) * max(blade_offset, 6)
  sheet = Material { length: 6 * size, width: 4 * size, is_roll: false }
  nick = worst_nick(plain_shape(edit rng, size), sheet, blade_offset, stride: 1 + size / 20)
  expect nick <= largest_nick(blade_offset)
}
