import random
import ./helpers { polygon, rectangle }

fn enclosing(outlines: [Str]) -> List<Int> { enclosing_pieces(outlines.map(text => polygon(text))) }

test "pieces that touch once leave the sheet whole, and those that touch twice don't" {
  cup = "0,0 20,0 20,20 15,20 15,5 5,5 5,20 0,20"
  expect enclosing(["5,20 14,20 10,30", cup]) == []
  expect enclosing(["5,20 15,20 10,30", cup]) == [1]
}

test "edges that cross between two corners can cut off some of the sheet" {
  expect enclosing(["0,5 20,30 0,30", "0,20 20,0 0,0"]) == []
  expect enclosing(["0,0 40,0 40,21 5,10 5,30 40,20 40,40 0,40"]) == [0]
}

test "a piece inside another is found" { expect enclosing(["4,4 6,4 5,6", "0,0 10,0 5,10"]) == [1] }

test "a sliver that's one step high isn't counted, but two steps are" {
  expect enclosing(["0,0 20,0 20,10 10,10 10,11 20,10 20,20 0,20"]) == []
  expect enclosing(["0,0 20,0 20,10 10,10 10,12 20,10 20,20 0,20"]) == [0]
}

const side = 12

// Whether all of a grid's uncovered squares can be reached from its corner.
fn is_in_one_part(covers: [List<Int>]) -> Bool {
  var reached = Set<Int>(), waiting: List<Int> = [0]
  while waiting.pop() is some(at) {
    if covers.get(at) is some(pieces) and pieces.is_empty() and reached.add(at) {
      waiting.extend([at - 1, at + 1, at - side, at + side])
    }
  }

  reached.size == covers.count(pieces => pieces.is_empty())
}

test "bars that touch and overlap are judged as they are on squared paper" (seed: u32) {
  var rng = random.new(seed), bars = List<Outline>(), covers = List.filled(side * side, List<Int>())
  for bar in 0..7 {
    (long, short) = (2 + rng.below(7), 1 + rng.below(2))
    (wide, high) = if bar % 2 == 0 { (long, short) } else { (short, long) }
    (x, y) = (1 + rng.below(side - 1 - wide), 1 + rng.below(side - 1 - high))
    corners = rectangle(2 * x, 2 * y, 2 * (x + wide), 2 * (y + high))
    bars.push(Outline(corners) else panic("a bar has four corners"))
    for n in 0..wide * high { covers[(x + n / high) * side + y + n % high].push(bar) }

    is_sound = is_in_one_part(covers) and every each in 0..=bar { covers.has([each]) }
    tangles = tangles_of(bars).map(tangle => tangle.map(at => bars[at].corners))
    expect tangles.all(tangle => enclosing_pieces(tangle).is_empty()) == is_sound
    expect tangles.all(tangle => enclosing_copies(tangle).is_empty()) == is_in_one_part(covers)
    askew = bars.map(shape => shape.corners.map(at => Point {
      x: 3 * at.x + at.y,
      y: 30 + 2 * at.y - at.x,
    }))

    expect enclosing_copies(askew).is_empty() == is_in_one_part(covers)
  }
}

test "bars that cross far from their corners cut off what's between them" {
  rising = [0, 20].map(y => polygon("0,{y} 200,{y + 200} 200,{y + 205} 0,{y + 5}"))
  falling = [0, 20].map(y => polygon("200,{y} 0,{y + 200} 0,{y + 205} 200,{y + 5}"))
  expect enclosing_copies(rising + falling) == [2]
  expect enclosing_copies(rising + falling[..1]) == []
}
