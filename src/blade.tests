import math { tau }
import random
import ./helpers { error_of, points_of, rectangle }
import ./machine { Material }
import ./rig { Rig }

const sheet = Material { length: 1000, width: 1000, is_roll: false }

fn commands_for(outlines: [List<Point>], profile: Profile) -> List<Command> {
  var knife = Blade(profile), commands = List<Command>()
  for points in outlines {
    knife.trace(Shape(points) else panic("no outline"), edit commands)
  }

  commands
}

// Cuts the outlines, and returns how far the worst cut is from its outline.
fn worst_error(outlines: [List<Point>], profile: Profile) -> F64 {
  var rig = Rig(sheet, profile)
  rig.stream(commands_for(outlines, profile))
  expect rig.cutter.fault is none and rig.cutter.cuts.size == outlines.size
  List.filled_by(outlines.size, i => error_of(rig.cutter.cuts[i], outlines[i])).max() else 0.0
}

fn circle(radius: F64, corners: Size) -> List<Point> {
  List.filled_by(corners, i => {
    angle = tau * F64(i) / F64(corners)
    x = (500.0 + radius * angle.cos()).round().to_int() else panic("finite")
    y = (500.0 + radius * angle.sin()).round().to_int() else panic("finite")
    Point { x, y }
  })
}

test "the holder overshoots each corner, and swings round it" {
  commands = commands_for([rectangle(100, 100, 200, 200)], Profile {})
  expect commands[0] == Command { pace: :travel, to: Point { x: 110, y: 100 } }
  expect commands[1..7].map(command => command.to)
    == points_of([(210, 100), (209, 105), (206, 108), (202, 110), (200, 110), (200, 210)])
}

test "a square's corners come out sharp" {
  square = rectangle(100, 100, 300, 300)
  profile = Profile { blade_offset: each(0, 1, 10, 40, 100), tolerance: 0 }
  expect worst_error([square, square.reversed()], profile) < 1.0
}

test "spikes, slits and staircases come out sharp" {
  star = points_of([(300, 100), (420, 460), (110, 240), (490, 240), (180, 460)])
  slit = points_of([(100, 100), (300, 100), (400, 100), (300, 100), (300, 200)])
  stairs = List.filled_by(60, i => Point { x: 100 + (i + 1) / 2, y: 100 + i / 2 })
  expect worst_error([star, slit, stairs], Profile {}) < 1.5
}

test "a smooth curve needs no arcs after its start" {
  round = circle(300.0, 48)
  expect commands_for([round], Profile {}).size == 1 + 4 + 48
  expect worst_error([round], Profile {}) < 2.0
}

test "curves that are tight, or finer than the grid, are followed closely" {
  expect worst_error([circle(each(4.0, 12.0, 60.0), each(8, 40, 400))], Profile {}) < 2.5
}

test "a scribble much smaller than the blade doesn't flip it round" {
  var rng = random.new(each(0..4))
  scribble = List.filled_by(150, _ => Point { x: 200 + rng.below(4), y: 200 + rng.below(4) })
  expect worst_error([scribble], Profile { blade_offset: each(3, 10, 40) }) < 2.0
}

test "a small blade doesn't turn round on a short stroke that's gone over many times" {
  stroke = List.filled_by(20, i => Point { x: 100 + i % 2, y: 100 + 2 * (i % 2) })
  outline = stroke + [Point { x: 103, y: 102 }]
  expect worst_error([outline], Profile { blade_offset: 6 }) <= 4.0
}

test "a wide tolerance doesn't let a blade turn round on a small hook" {
  hook = points_of([(500, 500), (497, 498), (497, 497), (498, 496), (500, 493), (501, 493)])
  tail = points_of([(502, 494), (502, 495), (501, 496), (502, 495), (500, 497), (501, 496)])
  expect worst_error([hook + tail], Profile { blade_offset: 31, tolerance: 31 }) <= 33.0
}

// The grid is too coarse to steer a blade of one step, which may end up facing backward.
fn allowed_error(profile: Profile) -> F64 {
  if profile.blade_offset == 1 { 3.0 } else { F64(profile.tolerance + 2) }
}

type Offset = Int where 0 <= it <= 40
type Tolerance = Int where 0 <= it <= 4
type Pairs = List<(u8, u8)> where it.size <= 12
type Sketch = List<Pairs> where it.size <= 3

test "the tip stays near any outline" (sketch: Sketch, blade_offset: Offset, tolerance: Tolerance) {
  outlines = sketch
    .map(pairs => pairs.map(((x, y)) => Point { x: 100 + Int(x), y: 100 + Int(y) }))
    .filter(points => Shape(points) is not none)

  profile = Profile { blade_offset, tolerance }
  expect worst_error(outlines, profile) <= allowed_error(profile)
}

// The start of an outline, and the blade that has cut it so far.
type Trail { corners: List<Point>, knife: Blade }

fn Trail.end(self) -> Point { @corners[@corners.size - 1] }

fn Trail.cut_edge(edit self, x: Int, y: Int) {
  var commands = List<Command>()
  next = Point { x: @end().x + x, y: @end().y + y }
  @knife.swivel(@end(), @end().direction_to(next), edit commands)
  @knife.cut_to(@knife.holder_for(next), edit commands)
  @corners.push(next)
}

// Where the tip is, from the corner that it should be at.
fn Trail.miss(self) -> Vec2<F64> {
  @end().offset_to(@knife.holder) - @knife.heading * F64(@knife.offset)
}

// Two trails go on alike if they have the same aim, and the same miss to a tenth of a step.
fn Trail.state(self) -> (Int, Int, Int) {
  angle = @knife.aim.y.atan2(@knife.aim.x)
  (rounded(100.0 * angle), rounded(10.0 * @miss().x), rounded(10.0 * @miss().y))
}

// Tries every short edge from every state that short edges lead to, and returns the trail whose
// tip is furthest off. It stops early at one that's off by more than `limit`.
//
// An error only builds up if the edges keep nudging it the same way, which random ones don't.
fn worst_trail(profile: Profile, limit: F64) -> Trail {
  var worst = Trail { corners: [Point { x: 500, y: 500 }], knife: Blade(profile) }
  worst.knife.holder = worst.knife.holder_for(worst.end())
  var waiting = Deque<Trail>(), seen = Set<(Int, Int, Int)>()
  waiting.push_back(worst)
  while waiting.pop_front() is some(before) {
    for x in -3..=3 {
      for y in -3..=3 {
        if x == 0 and y == 0 { continue }
        var trail = copy before
        trail.cut_edge(x, y)
        if trail.miss().length() > limit { return trail }
        if trail.miss().length() > worst.miss().length() { worst = trail }
        if seen.add(trail.state()) { waiting.push_back(trail) }
      }
    }
  }

  worst
}

fn rounded(x: F64) -> Int { x.round().to_int() else panic("finite") }

test "no run of short edges takes the tip away from the outline" {
  set_time_limit(120s)
  blade_offset = each(1, 2, 3, 4, 5, 6, 7, 8, 9, 10, 11, 12, 14, 16, 20, 31, 40)
  profile = Profile { blade_offset, tolerance: each(0, 2, blade_offset) }
  trail = worst_trail(profile, allowed_error(profile))
  expect trail.miss().length() <= allowed_error(profile)

  // The search goes by the planner's own model of the blade, so the simulator judges its find too.
  outline = trail.corners + [Point { x: 400, y: 400 }]
  expect worst_error([outline], profile) <= allowed_error(profile)
}
