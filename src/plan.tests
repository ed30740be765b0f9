import math { pi }
import random
import ./helpers { error_of, points_of, rectangle }
import ./machine { max_length }
import ./rig { Rig, expect_safely_home }

const roll = Material { length: 600, width: 400 }

test "a letter is cut hole first and sharp, whichever way the blade started" {
  around = points_of([(150, 50), (450, 50), (300, 350)])
  hole = points_of([(250, 100), (350, 100), (300, 200)])
  var rig = Rig(roll, Profile {}, F64(each(0..16)) * pi / 8.0)
  rig.stream(plan([around, hole], roll, Profile {}))

  [hook, first, second] = rig.cutter.cuts[..] else panic("three cuts")
  expect hook.all(tip => tip.x < F64(cuttable_area(roll, Profile {}).low.x))
  expect error_of(first, hole) < 1.5 and error_of(second, around) < 1.5
  expect_safely_home(rig.cutter)
}

test "nested outlines are cut from the inside out, in whatever order they're given" (seed: u32) {
  wanted = [
    rectangle(290, 190, 310, 210),
    rectangle(260, 160, 340, 240),
    // It touches each side of the next.
    points_of([(300, 100), (400, 200), (300, 300), (200, 200)]),
    rectangle(200, 100, 400, 300),
    rectangle(150, 100, 400, 300),
  ]

  var given = copy wanted[..], rng = random.new(seed), rig = Rig(roll, Profile {})
  rng.shuffle(edit given)
  rig.stream(plan(given, roll, Profile {}))
  expect rig.cutter.cuts.size == 1 + wanted.size and rig.cutter.fault is none
  for index, points in wanted { expect error_of(rig.cutter.cuts[1 + index], points) < 1.5 }
}

test "an empty stencil needs no commands" { expect plan([], roll, Profile {}) == [] }

test "an outline with too few corners is refused by its position" {
  line = points_of([(200, 200), (300, 300)])
  expect plan([rectangle(200, 20, 300, 90), line], roll, Profile {}) fails :too_few_corners(1)
  expect plan([[]], roll, Profile {}) fails :too_few_corners(0)
}

test "an outline one step outside the cuttable area is refused" {
  expect plan([rectangle(110, 10, 586, 387)], roll, Profile {}) succeeds
  outside = each(
    rectangle(109, 10, 586, 387),
    rectangle(110, 9, 586, 387),
    rectangle(110, 10, 587, 387),
    rectangle(110, 10, 586, 388),
    rectangle(Int.min_value(), 10, Int.max_value(), 387),
  )

  expect plan([outside], roll, Profile {}) fails :outside_cuttable_area(0)
}

type Small = Int where 0 <= it <= 20
type Side = Int where 1 <= it <= 300

test "an outline that fills the cuttable area keeps the blade on the material" (
  blade_offset: Small,
  roller_slack: Small,
  carriage_slack: Small,
  spare_length: Side,
  spare_width: Side,
  starts_loose: Bool,
) {
  profile = Profile { blade_offset, roller_slack, carriage_slack }
  material = Material {
    length: 12 * blade_offset + roller_slack + spare_length,
    width: 2 * blade_offset + carriage_slack + spare_width,
  }

  Bounds { low, high } = cuttable_area(material, profile)
  border = rectangle(low.x, low.y, high.x, high.y)
  var rig = Rig(material, profile)
  if starts_loose { rig.cutter.loosen() }
  rig.stream(plan([border, border.reversed()], material, profile))
  expect_safely_home(rig.cutter)
}

// A row of ten squares, each 400 steps further along the roll.
fn long_stencil() -> List<List<Point>> {
  List.filled_by(10, n => rectangle(200 + 400 * n, 100, 500 + 400 * n, 300))
}

test "a long stencil is unrolled in stretches, and no further than its end" {
  material = Material { length: 100_000, width: 400 }
  commands = plan(long_stencil(), material, Profile { unroll_ahead: 1000 })
  expect commands.filter(command => command.pace is :unroll).map(command => command.to.x)
    == [1510, 2710, 3910, 4110]
}

test "the roll never drags, however much is unrolled at a time" {
  material = Material { length: 5000, width: 400 }
  profile = Profile { unroll_ahead: each(0, 1000, max_length) }
  var rig = Rig(material, profile)
  rig.stream(plan(long_stencil().reversed() + [rectangle(150, 50, 4500, 350)], material, profile))
  expect rig.cutter.fault is none and rig.cutter.unrolled == 4510
}

test "a loose sheet isn't unrolled" {
  commands = plan(long_stencil(), Material { length: 5000, width: 400, is_roll: false }, Profile {})
  expect not commands.any(command => command.pace is :unroll)
}
