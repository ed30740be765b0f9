import ./bridge_model {
  fallen_pieces, first_narrow_hole, places_in, places_of_ink, random_lettering, stretch, stretched,
}
import ./copies { Copies }
import ./helpers { letter_o, normalized, points_of, polygon, rectangle }
import ./machine { max_length }
import ./plan { add_bridges }

const area = Bounds { low: Point { x: 0, y: 0 }, high: Point { x: max_length, y: max_length } }

fn bridged(outlines: [List<Point>], width: BridgeWidth) -> List<List<Point>> {
  add_bridges(outlines, area, Bridges { width })
}

test "an O gives two pieces, in any order and direction" {
  outlines = letter_o().map(points => if each(true, false) { points.reversed() } else { points })
  given = if each(true, false) { outlines.reversed() } else { outlines }
  expect normalized(bridged(given, 200)) == normalized([
    polygon("1000,1000 1900,1000 1900,1500 1500,1500 1500,3500 1900,3500 1900,4000 1000,4000"),
    polygon("2100,1000 3000,1000 3000,4000 2100,4000 2100,3500 2500,3500 2500,1500 2100,1500"),
  ])
}

test "bands can run along the roll" {
  pieces = add_bridges(letter_o(), area, Bridges { width: 200, direction: :along })
  expect normalized(pieces) == normalized([
    polygon("1000,1000 1000,2400 1500,2400 1500,1500 2500,1500 2500,2400 3000,2400 3000,1000"),
    polygon("1000,2600 1000,4000 3000,4000 3000,2600 2500,2600 2500,3500 1500,3500 1500,2600"),
  ])
}

test "new corners on an A's slanting edges go to the nearest step" {
  around = polygon("400,400 3600,400 2000,4400")
  hole = polygon("1500,1200 2500,1200 2000,2500")
  expect normalized(bridged([around, hole], 101)) == normalized([
    polygon("400,400 1949,400 1949,1200 1500,1200 1949,2367 1949,4273"),
    polygon("2050,400 3600,400 2050,4275 2050,2370 2500,1200 2050,1200"),
  ])
}

test "the bridges between a B's holes merge" {
  b = [
    rectangle(1000, 1000, 3000, 5000),
    rectangle(1500, 1500, 2500, 2500),
    rectangle(1600, 3500, 2600, 4500),
  ]
  expect normalized(bridged(b, 200)) == normalized([
    polygon(
      "1000,1000 1900,1000 1900,1500 1500,1500 1500,2500 1900,2500 "
        + "1900,3500 1600,3500 1600,4500 2000,4500 2000,5000 1000,5000"
    ),
    polygon(
      "2100,1000 3000,1000 3000,5000 2200,5000 2200,4500 2600,4500 "
        + "2600,3500 2200,3500 2200,2500 2500,2500 2500,1500 2100,1500"
    ),
  ])

  // These only share a side.
  expect bridged(b, 100).size == 2 and bridged(b, 98).size == 3
}

test "an e's tail gets no bridge, and a dot in its mouth is a letter" {
  e = polygon("1000,1000 3000,1000 3000,1500 1500,1500 1500,2500 3000,2500 3000,4500 1000,4500")
  dot = rectangle(1950, 1900, 2050, 2000)
  pieces = bridged([e, rectangle(1500, 3000, 2500, 4000), dot], 200)
  expect pieces.size == 3 and pieces[2] == dot
  expect normalized(pieces[..2]) == normalized([
    polygon(
      "1000,1000 3000,1000 3000,1500 1500,1500 1500,2500 1900,2500 "
        + "1900,3000 1500,3000 1500,4000 1900,4000 1900,4500 1000,4500"
    ),
    polygon("2100,2500 3000,2500 3000,4500 2100,4500 2100,4000 2500,4000 2500,3000 2100,3000"),
  ])
}

test "a letter in a ring gets bridges of its own" {
  outlines = [
    rectangle(1000, 1000, 5000, 5000),
    rectangle(1500, 1500, 4500, 4500),
    rectangle(2000, 2000, 4000, 4000),
    rectangle(2200, 2500, 2800, 3500),
  ]
  expect normalized(bridged(outlines, 200)) == normalized([
    polygon("1000,1000 2900,1000 2900,1500 1500,1500 1500,4500 2900,4500 2900,5000 1000,5000"),
    polygon("3100,1000 5000,1000 5000,5000 3100,5000 3100,4500 4500,4500 4500,1500 3100,1500"),
    polygon("2000,2000 2400,2000 2400,2500 2200,2500 2200,3500 2400,3500 2400,4000 2000,4000"),
    polygon("2600,2000 4000,2000 4000,4000 2600,4000 2600,3500 2800,3500 2800,2500 2600,2500"),
  ])
}

test "a hole has to be wider than its bridges" {
  expect bridged(letter_o(), each(1000, Int.max_value())) fails :hole_too_narrow(1)
  expect normalized(bridged(letter_o(), 999)) == normalized([
    polygon("1000,1000 1500,1000 1500,4000 1000,4000"),
    polygon("2499,1000 3000,1000 3000,4000 2499,4000 2499,3500 2500,3500 2500,1500 2499,1500"),
  ])
}

test "with bands along the roll, it's a hole's height that counts" {
  expect add_bridges(letter_o(), area, Bridges { width: 1999, direction: :along }) succeeds
  too_wide = Bridges { width: 2000, direction: :along }
  expect add_bridges(letter_o(), area, too_wide) fails :hole_too_narrow(1)
}

test "repeated points are no touch, and a letter without holes keeps them" {
  outlines =
    (letter_o() + [rectangle(10, 10, 20, 20)]).map(points => points + [points[3], points[0]])
  expect bridged(outlines, 200) == bridged(letter_o(), 200) + [outlines[2]]
}

test "a refusal names the earliest outline with the first kind of fault" {
  // The first letter has the later hole.
  var outlines: List<List<Point>> = [
    rectangle(0, 0, 30, 30),
    rectangle(50, 10, 60, 20),
    rectangle(10, 10, 20, 20),
    rectangle(40, 0, 70, 30),
  ]
  expect bridged(outlines, 10) fails :hole_too_narrow(1)
  outlines.push(rectangle(70, 30, 80, 40))
  expect bridged(outlines, 10) fails :touching(3)
  outlines.push([])
  expect bridged(outlines, 10) fails :too_few_corners(5)
}

test "a letter can fill the largest material" {
  (far, half) = (max_length, max_length / 2)
  around = points_of([(0, 0), (far, 0), (far, far)])
  hole = points_of([(3, 1), (far - 3, 1), (far - 3, far - 5)])
  (a, b) = (half - 1, half + 1)
  expect normalized(bridged([around, hole], 2)) == normalized([
    polygon("0,0 {a},0 {a},1 3,1 {a},{a - 2} {a},{a}"),
    polygon("{b},0 {far},0 {far},{far} {b},{b} {b},{b - 2} {far - 3},{far - 5} {far - 3},1 {b},1"),
  ])
}

// A hole with a hook above it, which shelters two more. Each one's upper bridge ends on the next.
fn hooked_holes(has_lower_hook: Bool) -> List<List<Point>> {
  upper = polygon("100,510 1060,510 1060,700 800,700 800,720 1100,720")
  lower = polygon("1100,280 800,280 800,300 1060,300 1060,490 100,490")
  [
    upper + if has_lower_hook { lower } else { polygon("1100,490 100,490") },
    rectangle(550, 560, 950, 580),
    rectangle(700, 620, 1000, 640),
    rectangle(550, 420, 950, 440),
    rectangle(700, 360, 1000, 380),
  ]
}

test "a letter is refused if its holes would only be tied to each other" {
  others = [rectangle(200, 495, 210, 505), rectangle(0, 0, 1200, 1000)]
  bridges = Bridges { width: 10, direction: each(Direction.all) }
  tied = (others + hooked_holes(has_lower_hook: false)).map(points => bridges.turned(points))
  adrift = (others + hooked_holes(has_lower_hook: true)).map(points => bridges.turned(points))
  expect add_bridges(tied, area, bridges) succeeds
  expect add_bridges(adrift, area, bridges) fails :middle_left_loose(1)
}

test "a letter is refused if rounding would close the neck of its middle" {
  // At the band's left side, the neck is from 100.5 to 101.
  hole = polygon("10,50 80,100 100,101 190,50 190,150 90,101 10,150")
  expect bridged([hole, rectangle(0, 0, 200, 200)], 20) fails :middle_left_loose(1)
  expect bridged([hole, rectangle(0, 0, 200, 200)], 30).size == 2
}

test "a hole's sharp tip that rounding closes is still cut" {
  pieces = bridged([rectangle(0, 0, 200, 200), polygon("88,100 112,99 112,103")], 20)
  expect normalized(pieces) == normalized([
    polygon("0,0 90,0 90,100 88,100 90,100 90,200 0,200"),
    polygon("110,0 200,0 200,200 110,200 110,103 112,103 112,99 110,99"),
  ])
}

test "a crumb that rounding cuts off is let through, even if it's long the way that bands run" {
  // The neck closes at the band's left side, and beyond it the hole is one step by ten.
  hole = polygon("89,100 91,101 111,90 111,120 90,101 89,110")
  bridges = Bridges { width: 20, direction: each(Direction.all) }
  outlines = [bridges.turned(hole), rectangle(0, 0, 200, 200)]
  expect add_bridges(outlines, area, bridges).size == 2
}

test "ink that only borders a hole along the band's side is a bridge" {
  // The hole's upper arm ends on its band's left side, above a second hole.
  hole = polygon("10,10 90,10 90,20 20,20 20,50 45,50 45,60 10,60")
  pieces = bridged([rectangle(0, 0, 100, 70), hole, rectangle(40, 30, 96, 40)], 10)
  expect normalized(pieces).has([(55, 40), (55, 70), (63, 70), (63, 40)])
}

test "what falls out is the lettering less its bridges, and the sheet stays whole" (seed: u32) {
  outlines = random_lettering(seed).map(points => stretched(points))
  for width in 1..=5 {
    if first_narrow_hole(outlines, width) is some(hole) {
      expect bridged(outlines, width) fails :hole_too_narrow(hole)
      continue
    }

    pieces: List<List<Point>>? = bridged(outlines, width) catch :middle_left_loose(_) { none }
    places = pieces?.map(piece => places_in(piece)).sorted()
    expect places == fallen_pieces(outlines, width)
  }
}

// The pieces, without the check that the sheet stays whole.
fn unchecked_pieces(outlines: [List<Point>], bridges: Bridges) -> List<List<Point>> {
  shapes = shapes_in(area, outlines)
  letters_of(shapes, bridges).flat_map(letter => split(letter, shapes, bridges))
}

fn rounded(piece: [Point]) -> List<Point>? {
  shape = try Shape(piece.map(at => Point { x: at.x, y: (at.y + stretch / 2) / stretch }))
  if places_in(stretched(shape.corners)).is_empty() { none } else { shape.corners }
}

test "pieces are the exact ones rounded, whichever way the bands and outlines run" (seed: u32) {
  outlines = random_lettering(seed)
  tall = outlines.map(points => stretched(points))
  for width in 1..=5 {
    if first_narrow_hole(tall, width) is not none { break }
    wanted = unchecked_pieces(tall, Bridges { width }).filter_map(piece => rounded(piece))
    expect normalized(unchecked_pieces(outlines, Bridges { width })) == normalized(wanted)

    along = Bridges { width, direction: :along }
    sideways = outlines.reversed().map(points => along.turned(points[1..] + points[..1]))
    pieces = unchecked_pieces(sideways, along).map(piece => along.turned(piece))
    expect normalized(pieces) == normalized(wanted)
  }
}

fn expect_ink_is_shared_out(seed: u32) {
  outlines = random_lettering(seed).map(points => stretched(points))
  shapes = shapes_in(area, outlines)
  for width in 1..=5 {
    if first_narrow_hole(outlines, width) is not none { break }
    bridges = Bridges { width }
    uncut =
      letters_of(shapes, bridges).flat_map(letter => bridge_shapes_of(letter, shapes, bridges))
    kept = Set.of(uncut.flat_map(bridge => places_in(bridge.corners)))
    fallen = unchecked_pieces(outlines, bridges).flat_map(piece => places_in(piece))
    expect (fallen + kept.keys()).sorted() == places_of_ink(outlines)
  }
}

test "the bridges and the pieces share out the ink between them" (seed: u32) {
  expect_ink_is_shared_out(seed)
}

test "a hole that has bridges all round it isn't part of them" {
  expect_ink_is_shared_out(3_558_645_754)
}

test "copies of any lettering have its pieces, or are refused for how they overlap" (seed: u32) {
  outlines = random_lettering(seed)
  for direction in Direction.all {
    bridges = Bridges { width: 1, direction }
    alone = add_bridges(outlines, area, bridges) catch _ { continue }
    for pitch in 1..=17 {
      pieces = add_bridges(outlines, area, bridges, Copies { count: 3, pitch }) catch refusal {
        expect refusal is :inside_another_copy(_) | :cuts_bridge(_) | :cuts_sheet_loose(_)
        expect pitch < 17  // The lettering is at most 16 steps long.
        continue
      }

      expect pieces == alone
    }
  }
}
