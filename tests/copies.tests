// Copies of a stencil, as a caller sees them.

import swivel { Bridges, Copies, Direction, Job, Point, bridged_outlines, plan }
import ../simulator { Simulator }
import ../src/helpers { error_of, letter_o, normalized, polygon, rectangle }
import ../src/rig { finish, slip }
import ./shop { answer_to, expect_cuts, narrow, profile, roll }

const with_and_without: List<Bridges?> = [narrow, none]

fn three_os_holes_first() -> List<List<Point>> {
  [0, 2500, 5000].flat_map(along => letter_o(along).reversed())
}

test "three Os are cut one after another, in one job" {
  job = Job(letter_o(), roll, profile, copies: Copies { count: 3, pitch: 2500 })
  expect expect_cuts(job, three_os_holes_first()).unrolled == 8010
}

test "each bridged copy has the pieces that the stencil has alone" {
  copies = Copies { count: 2, pitch: 2500 }
  pieces = bridged_outlines(letter_o(), roll, profile, narrow, copies)
  expect pieces
    == [0, 2500].flat_map(along => bridged_outlines(letter_o(along), roll, profile, narrow))
  expect normalized(pieces[2..3]) == normalized([
    polygon("3500,1000 4400,1000 4400,1500 4000,1500 4000,3500 4400,3500 4400,4000 3500,4000"),
  ])

  xs = pieces.map(piece => piece.map(point => point.x).sorted())
  expect xs.map(span => (span[0], span[7]))
    == [(1000, 1900), (2100, 3000), (3500, 4400), (4600, 5500)]
  _ = expect_cuts(Job(letter_o(), roll, profile, narrow, copies), pieces)
}

test "a staggered copy is finished before the next one tucks in" {
  stencil = [rectangle(3000, 3000, 4000, 4000), rectangle(1000, 1000, 2000, 2000)]
  job = Job(stencil, roll, profile, each(with_and_without), Copies { count: 2, pitch: 1500 })
  _ = expect_cuts(job, [
    rectangle(1000, 1000, 2000, 2000),
    rectangle(3000, 3000, 4000, 4000),
    rectangle(2500, 1000, 3500, 2000),
    rectangle(4500, 3000, 5500, 4000),
  ])
}

fn answer_to_os(count: Int, pitch: Int) -> Text {
  answer = answer_to(letter_o(), none, count, pitch)
  expect answer_to(letter_o(), narrow, count, pitch) == answer
  answer
}

test answer_to_os {
  3, 18_493               => "accepted"
  3, 18_494               => "only 2 copies would fit in the cuttable area"
  15, 2500                => "accepted"
  16, 2500                => "only 15 copies would fit in the cuttable area"
  10_000, 2500            => "only 15 copies would fit in the cuttable area"
  2, 1_000_000_000        => "only 1 copy would fit in the cuttable area"
  10_000, Int.max_value() => "only 1 copy would fit in the cuttable area"
}

test "the stencil's own refusals come before that of its copies" {
  wide = Bridges { width: 1000 }
  expect answer_to(letter_o(), wide, 16, 2500)
    == "outline 1 is a hole that's no wider than a bridge"
  expect answer_to(
    letter_o() + [rectangle(0, 0, 50, 50)],
    each(with_and_without + [wide]),
    16,
    2500,
  ) == "outline 2 goes outside the cuttable area"
}

test "a loose middle comes before too many copies" {
  hole = polygon("1010,1050 1080,1100 1100,1101 1190,1050 1190,1150 1090,1101 1010,1150")
  stencil = [rectangle(1000, 1000, 1200, 1200), hole]
  expect answer_to(stencil, Bridges { width: 20 }, 10_000, 2500)
    == "outline 0 has a middle that its bridges wouldn't hold"
  expect answer_to(stencil, Bridges { width: 30 }, 10_000, 2500)
    == "only 16 copies would fit in the cuttable area"
}

test "copies that would fit can still be refused" {
  expect answer_to(letter_o(), none, each(10_000, 75), 500)
    == "only 74 copies would fit in the cuttable area"
  expect answer_to(letter_o(), none, 74, 500) == "outline 1 would be cut inside another copy"
}

test "one copy is the plain plan, at any pitch" {
  bridges = each(with_and_without)
  copies = Copies { count: 1, pitch: each(1, 1_000_000_000, Int.max_value()) }
  expect plan(letter_o(), roll, profile, bridges, copies)
    == plan(letter_o(), roll, profile, bridges)
}

test "copies of an empty stencil do nothing" {
  copies = Copies { count: 10_000, pitch: each(2500, Int.max_value()) }
  var job = Job([], roll, profile, each(with_and_without), copies)
  expect job.next(true) is :idle
  expect bridged_outlines([], roll, profile, narrow, copies) == []
}

test "after a slip in the second copy, resuming finishes all three and canceling leaves one" {
  wanted = three_os_holes_first()
  var job = Job(letter_o(), roll, profile, copies: Copies { count: 3, pitch: 2500 })
  var cutter = Simulator(roll, profile)
  while cutter.cuts.size < 4 or cutter.tip().x < 4500.0 { cutter.perform(job.next(true)) }
  slip(edit job, edit cutter)

  is_resumed = each(true, false)
  if is_resumed { job.resume() } else { job.cancel() }
  finish(edit job, edit cutter)

  cuts = cutter.cuts[1..]
  expect cuts.size == if is_resumed { 7 } else { 3 }
  for index in 0..2 { expect error_of(cuts[index], wanted[index]) <= 4.0 }
  if is_resumed {
    expect error_of(cuts[2] + cuts[3], wanted[2]) <= 4.0
    for index in 3..6 { expect error_of(cuts[index + 1], wanted[index]) <= 4.0 }
  } else {
    expect (cutter.cuts + cutter.scratches).all(path => path.all(tip => tip.x < 5000.0))
  }
}

test "an outline is refused if it would be cut after one of another copy that's around it" {
  (dot, block) = (rectangle(1000, 2000, 1200, 2200), rectangle(3000, 1000, 4000, 4000))
  refused = "outline 1 would be cut inside another copy"
  expect answer_to([block, dot], each(with_and_without), 2, each(2000, 2500, 2800)) == refused
  expect answer_to([block, dot], each(with_and_without), 2, each(1100, 1999, 2801)) == "accepted"
}

test "it needn't be the next copy that has an outline inside the first" {
  stencil = [rectangle(1000, 2000, 1200, 2200), rectangle(3000, 1000, 4000, 4000)]
  expect answer_to(stencil, each(with_and_without), 3, 1100)
    == "outline 0 would be cut inside another copy"
}

test "an outline inside a later copy is cut first, so it's only refused with bridges" {
  stencil = [rectangle(1000, 1000, 2000, 4000), rectangle(4000, 2000, 4200, 2200)]
  expect answer_to(stencil, none, 2, 2500) == "accepted"
  expect answer_to(stencil, narrow, 2, 2500) == "outline 1 would be cut inside another copy"
}

test "an outline that lands right on its twin is no hole" {
  stencil = [rectangle(1000, 1000, 2000, 2000), rectangle(3000, 1000, 4000, 2000)]
  expect answer_to(stencil, none, 2, 2000) == "accepted"
}

test "an outline that lands on its twin is cut twice without bridges, and refused with them" {
  boxes = [1000, 3000, 3000, 5000].map(x => rectangle(x, 1000, x + 1000, 2000))
  _ = expect_cuts(Job(boxes[..2], roll, profile, copies: Copies { count: 2, pitch: 2000 }), boxes)
  expect answer_to(boxes[..2], Bridges { ..narrow, direction: each(:across, :along) }, 2, 2000)
    == "outline 0 would be cut inside another copy"
}

test "without bridges, Os may cross until one's hole is inside the last" {
  expect answer_to(letter_o(), none, 2, 501) == "accepted"
  expect answer_to(letter_o(), none, 2, 500) == "outline 1 would be cut inside another copy"
}

test "a dot can tuck into the crook of an L" {
  ell = polygon("2000,1000 3000,1000 3000,1300 2300,1300 2300,4000 2000,4000")
  stencil = [ell, rectangle(1000, 2000, 1200, 2200)]
  expect answer_to(stencil, each(with_and_without), 5, 1500) == "accepted"
}

test "a copy may come right up to another's bridge, but not take any of it" {
  // The bar goes through the lower stroke of the earlier or the later O, `left` along that O.
  is_later = each(true, false)
  for (left, is_clear) in [(800, true), (801, false), (950, false), (1099, false), (1100, true)] {
    x = 6000 + left + if is_later { 5000 } else { -5000 }
    expect answer_to(letter_o(5000) + [rectangle(x, 900, x + 100, 1600)], narrow, 2, 5000)
      == if is_clear { "accepted" } else { "outline 2 would cut into a bridge of another copy" }
  }
}

test "a bridge that runs along the roll is kept too" {
  stencil = letter_o(5000) + [rectangle(900, 2450, 1600, 2550)]
  expect answer_to(stencil, narrow, 2, 5000) == "accepted"
  expect answer_to(stencil, Bridges { ..narrow, direction: :along }, 2, 5000)
    == "outline 2 would cut into a bridge of another copy"
}

test "Os whose sides overlap keep their bridges" {
  bridges = Bridges { ..narrow, direction: each(:across, :along) }
  expect answer_to(letter_o(), bridges, 3, 1900) == "accepted"
}

test "with bridges, a dot can tuck into the middle of an O" {
  expect answer_to(letter_o(2000) + [rectangle(1000, 2000, 1200, 2200)], narrow, 3, 3000)
    == "accepted"
}

test "with bridges, a copy mustn't close the mouth of the last one's C" {
  c = polygon("1000,1000 3000,1000 3000,1500 1500,1500 1500,3500 3000,3500 3000,4000 1000,4000")
  stencil = [rectangle(1000, 200, 1200, 400), c]
  pitch = each(1900, 2000)
  expect answer_to(stencil, narrow, 2, pitch)
    == "outline 1 and another copy would cut some of the sheet loose"
  expect answer_to(stencil, none, 2, pitch) == "accepted"
  expect answer_to(stencil, narrow, 2, 2001) == "accepted"
}

test "of two outlines round some loose sheet, the bridges' direction decides which is named" {
  c = polygon("1200,1000 2200,1000 2200,4000 1200,4000 1200,3500 1700,3500 1700,1500 1200,1500")
  stencil = [rectangle(5000, 1000, 5200, 4000), c]
  (direction, named) = each((Direction.across, 1), (Direction.along, 0))
  bridges = Bridges { ..narrow, direction }
  expect answer_to(stencil, bridges, 2, 4000)
    == "outline {named} and another copy would cut some of the sheet loose"
  expect answer_to(stencil, bridges, 2, 4001) == "accepted"
}

test "with bridges, an underline can run on from one copy to the next" {
  stencil = letter_o() + [rectangle(1000, 200, 3500, 400)]
  expect answer_to(stencil, narrow, 15, each(2400, 2500)) == "accepted"
}

// Stripes that run on into their next copies. The third point of each is on a straight side, but
// rounded to a step, which leaves a crumb a third of a step thick.
fn steep_stripe(x: Int = 3213) -> List<Point> {
  polygon("1000,1000 3000,1000 {x},2000 3640,4000 1640,4000")
}

fn shallow_stripe(y: Int = 6427) -> List<Point> {
  polygon("1000,6000 3000,6000 5000,{y} 6000,6640 4000,6640")
}

test "a steep crumb and a shallow one are cut, whichever way the bridges run" {
  bridges = Bridges { width: 160, direction: each(:across, :along) }
  stencil: List<List<Point>> =
    each([steep_stripe()], [shallow_stripe()], [steep_stripe(), shallow_stripe()])
  expect answer_to(stencil, bridges, 2, 2000) == "accepted"
  expect bridged_outlines(stencil, roll, profile, bridges, Copies { count: 2, pitch: 2000 })
    == stencil + stencil.map(points => points.map(point => point.moved(2000)))
}

test "sheet that's thicker than a crumb is refused, whichever way the bridges run" {
  bridges = Bridges { width: 160, direction: each(:across, :along) }
  expect answer_to([steep_stripe(3212), shallow_stripe()], bridges, 2, 2000)
    == "outline 0 and another copy would cut some of the sheet loose"
  expect answer_to([steep_stripe(), shallow_stripe(6428)], bridges, 2, 2000)
    == "outline 1 and another copy would cut some of the sheet loose"
}

test "a crumb can go right round a piece that doesn't touch it" {
  // Two copies close round a diamond, which the inlay fills to within a step or two.
  notched = polygon("1000,1000 3000,1000 2900,2000 3000,3000 1000,3000 1100,2000")
  (gap, answer) =
    each((1, "accepted"), (2, "outline 0 and another copy would cut some of the sheet loose"))
  inlay = polygon("3000,1002 {3100 - gap},2000 3000,2998 {2900 + gap},2000")
  bridges = Bridges { width: 160, direction: each(:across, :along) }
  expect answer_to([notched, inlay], bridges, 2, 2000) == answer
}

test "it can take many more copies to cut the sheet loose than ever lie side by side" {
  // Each bar ends where the next copy's next one starts, so they climb from one rail to the other.
  bars = List.filled_by(6, n => {
    y = 1000 + 500 * n
    polygon("1000,{y} 2000,{y + 500} 2000,{y + 600} 1000,{y + 100}")
  })

  lower = polygon("1000,200 2000,200 2000,1100 1000,300")
  upper = polygon("1000,4000 2000,4800 2000,4900 1000,4900")
  expect answer_to(bars + [lower, upper], narrow, 8, 1000) == "accepted"
  expect answer_to(bars + [lower, upper], narrow, 9, 1000)
    == "outline 6 and another copy would cut some of the sheet loose"
}

test "a point that's far off the material is refused before copies are compared" {
  stencil = letter_o() + [polygon("1001,1001 191919191919191919,1009 1001,1009")]
  expect answer_to(stencil, each(with_and_without), 2, 1)
    == "outline 2 goes outside the cuttable area"
}
