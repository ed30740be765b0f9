// The roll, the cutter and the bridges that a caller's tests use, unless they say otherwise.

import swivel { Bridges, Copies, Job, Material, Point, Profile, bridged_outlines, plan }
import ../simulator { Simulator }
import ../src/helpers { error_of }
import ../src/rig { finish }

pub const roll = Material { length: 40_000, width: 24_000 }
pub const profile = Profile {}
pub const narrow = Bridges { width: 200 }

// Runs a job, which should cut the hook and then just these outlines, in order.
pub fn expect_cuts(take job: Job, wanted: [List<Point>]) -> Simulator {
  var cutter = Simulator(roll, profile)
  finish(edit job, edit cutter)
  expect cutter.cuts.size == 1 + wanted.size
  for index, points in wanted { expect error_of(cutter.cuts[1 + index], points) <= 4.0 }
  cutter
}

// What a plan, a job and any preview all say to these outlines.
pub fn answer_to(
  outlines: [List<Point>],
  bridges: Bridges?,
  count: Int = 1,
  pitch: Int = 1,
) -> Text {
  copies = Copies { count, pitch }
  _ = plan(outlines, roll, profile, bridges, copies) catch refusal {
    expect Job(outlines, roll, profile, bridges, copies) fails refusal
    if bridges is some(wanted) {
      expect bridged_outlines(outlines, roll, profile, wanted, copies) fails refusal
    }

    return "{refusal}"
  }

  expect Job(outlines, roll, profile, bridges, copies) succeeds
  if bridges is some(wanted) {
    expect bridged_outlines(outlines, roll, profile, wanted, copies) succeeds
  }

  "accepted"
}
