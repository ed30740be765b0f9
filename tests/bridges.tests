// Bridges, as a caller sees them.

import swivel { Bridges, Direction, Job, Point, bridged_outlines }
import ../simulator { Simulator }
import ../src/helpers { error_of, letter_o, polygon, rectangle }
import ../src/rig { finish, slip }
import ./shop { answer_to, expect_cuts, narrow, profile, roll }

test "a bridged job cuts the hook and the pieces of its preview" {
  pieces = bridged_outlines(letter_o(), roll, profile, narrow)
  expect pieces.size == 2
  _ = expect_cuts(Job(letter_o(), roll, profile, narrow), pieces)
}

fn is_on_bridge_side(cutter: Simulator) -> Bool {
  cutter.is_blade_down
    and (cutter.tip().x - 1900.0).abs() < 2.0
    and 1240.0 < cutter.tip().y < 1260.0
}

test "a job that slips on a bridge's side can be resumed or canceled" {
  pieces = bridged_outlines(letter_o(), roll, profile, narrow)
  var job = Job(letter_o(), roll, profile, narrow), cutter = Simulator(roll, profile)
  while not is_on_bridge_side(cutter) { cutter.perform(job.next(true)) }
  slip(edit job, edit cutter)

  is_resumed = each(true, false)
  if is_resumed { job.resume() } else { job.cancel() }
  finish(edit job, edit cutter)
  expect cutter.cuts.size == if is_resumed { 4 } else { 2 }
  if is_resumed {
    expect error_of(cutter.cuts[1] + cutter.cuts[2], pieces[0]) <= 4.0
    expect error_of(cutter.cuts[3], pieces[1]) <= 4.0
  }
}

test "outlines that touch are only refused with bridges, and after any other fault" {
  outlines = letter_o() + [rectangle(3000, 4000, 3500, 4500)]
  bridges = Bridges { width: each(200, 1000) }
  expect answer_to(outlines, bridges) == "outline 0 touches, crosses or retraces itself or another"
  expect answer_to(outlines + [rectangle(0, 0, 50, 50)], bridges)
    == "outline 3 goes outside the cuttable area"

  var job = Job(outlines, roll, profile), cutter = Simulator(roll, profile)
  finish(edit job, edit cutter)
  expect cutter.cuts.size == 4
}

expect answer_to(letter_o(), Bridges { width: 1000 })
  == "outline 1 is a hole that's no wider than a bridge"

test "pieces that touch are still cut" {
  // The notch's tip is on the bridge's side.
  notched = polygon("1000,1000 3000,1000 3000,4000 1000,4000 1000,1300 1900,1200 1000,1100")
  expect answer_to([notched, letter_o()[1]], narrow) == "accepted"
}

test "a bridged job with no outlines does nothing" {
  var job = Job([], roll, profile, narrow)
  expect job.next(true) is :idle
}

test "a piece keeps a point partway along an edge, unless that edge runs the way the bands do" {
  around = polygon("1000,1000 1400,1000 3000,1000 3000,4000 1000,4000 1000,2000")
  (on_bottom, on_side) = (Point { x: 1400, y: 1000 }, Point { x: 1000, y: 2000 })
  (direction, kept, dropped) =
    each((Direction.across, on_bottom, on_side), (Direction.along, on_side, on_bottom))
  bridges = Bridges { ..narrow, direction }
  pieces = bridged_outlines([around, letter_o()[1]], roll, profile, bridges)
  expect pieces.map(piece => piece.size) == [9, 8]
  expect pieces[0].has(Point { x: 1000, y: 1000 }) and pieces[0].has(kept)
  expect not pieces.any(piece => piece.has(dropped))
}
