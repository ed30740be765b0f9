import math { tau }
import random
import ../simulator { Simulator }
import ./driver { Driver }
import ./helpers { error_of, points_of, rectangle, stream }
import ./machine { Material }

const sheet = Material { length: 1000, width: 1000, is_roll: false }

fn commands_for(outlines: [List<Point>], profile: Profile) -> List<Command> {
  var knife = Blade(profile), commands = List<Command>()
  for points in outlines {
    knife.trace(Outline(points) else panic("no outline"), edit commands)
  }

  commands
}

// Cuts the outlines, and returns how far the worst cut is from its outline.
fn worst_error(outlines: [List<Point>], profile: Profile) -> F64 {
  var device = Driver(sheet, profile), cutter = Simulator(sheet, profile)
  stream(commands_for(outlines, profile), edit device, edit cutter)
  expect cutter.fault is none and cutter.cuts.size == outlines.size
  List.filled_by(outlines.size, i => error_of(cutter.cuts[i], outlines[i])).max() else 0.0
}

fn circle(radius: F64, corners: Size) -> List<Point> {
  List.filled_by(corners, i => {
    angle = tau * F64(i) / F64(corners)
    x = (500.0 + radius * angle.cos()).round().to_int() else panic("finite")
    y = (500.0 + radius * angle.sin()).round().to_int() else panic("finite")
    Point { x, y }
  })
}

test "the holder overshoots each corner, and swings round it" {
  commands = commands_for([rectangle(100, 100, 200, 200)], Profile {})
  expect commands[0] == Command { pace: :travel, to: Point { x: 110, y: 100 } }
  expect commands[1..7].map(command => command.to)
    == points_of([(210, 100), (209, 105), (206, 108), (202, 110), (200, 110), (200, 210)])
}

test "a square's corners come out sharp" {
  square = rectangle(100, 100, 300, 300)
  profile = Profile { blade_offset: each(0, 1, 10, 40, 100), tolerance: 0 }
  expect worst_error([square, square.reversed()], profile) < 1.0
}

test "spikes, slits and staircases come out sharp" {
  star = points_of([(300, 100), (420, 460), (110, 240), (490, 240), (180, 460)])
  slit = points_of([(100, 100), (300, 100), (400, 100), (300, 100), (300, 200)])
  stairs = List.filled_by(60, i => Point { x: 100 + (i + 1) / 2, y: 100 + i / 2 })
  expect worst_error([star, slit, stairs], Profile {}) < 1.5
}

test "a smooth curve needs no arcs after its start" {
  round = circle(300.0, 48)
  expect commands_for([round], Profile {}).size == 1 + 4 + 48
  expect worst_error([round], Profile {}) < 2.0
}

test "curves that are tight, or finer than the grid, are followed closely" {
  expect worst_error([circle(each(4.0, 12.0, 60.0), each(8, 40, 400))], Profile {}) < 2.5
}

test "a scribble much smaller than the blade doesn't flip it round" {
  var rng = random.new(each(0..4))
  scribble = List.filled_by(150, _ => Point { x: 200 + rng.below(4), y: 200 + rng.below(4) })
  expect worst_error([scribble], Profile { blade_offset: each(3, 10, 40) }) < 2.0
}

test "a small blade doesn't turn round on a short stroke that's gone over many times" {
  stroke = List.filled_by(20, i => Point { x: 100 + i % 2, y: 100 + 2 * (i % 2) })
  outline = stroke + [Point { x: 103, y: 102 }]
  expect worst_error([outline], Profile { blade_offset: 6 }) <= 4.0
}

test "a wide tolerance doesn't let a blade turn round on a small hook" {
  hook = points_of([(500, 500), (497, 498), (497, 497), (498, 496), (500, 493), (501, 493)])
  tail = points_of([(502, 494), (502, 495), (501, 496), (502, 495), (500, 497), (501, 496)])
  expect worst_error([hook + tail], Profile { blade_offset: 31, tolerance: 31 }) <= 33.0
}

type Offset = Int where 0 <= it <= 40
type Tolerance = Int where 0 <= it <= 4
type Corners = List<(u8, u8)> where it.size <= 12
type Shapes = List<Corners> where it.size <= 3

test "the tip stays near any outline" (shapes: Shapes, blade_offset: Offset, tolerance: Tolerance) {
  outlines = shapes
    .map(corners => corners.map(((x, y)) => Point { x: 100 + Int(x), y: 100 + Int(y) }))
    .filter(points => Outline(points) is not none)

  // The grid is too coarse to steer a blade of one or two steps, which may end up facing backward.
  limit = 2 + if blade_offset is 1 | 2 { 2 * blade_offset } else { tolerance }
  expect worst_error(outlines, Profile { blade_offset, tolerance }) <= F64(limit)
}
