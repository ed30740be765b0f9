import ./helpers { points_of, rectangle }
import ./machine { max_length }

fn touches_itself(pairs: [(Int, Int)]) -> Bool { Layout([points_of(pairs)]).is_touching(0) }

test touches_itself {
  [(0, 0), (9, 0), (0, 9)]                         => false
  [(0, 0), (4, 0), (9, 0), (0, 9)]                 => false
  [(0, 0), (4, 4), (9, 9)]                         => true
  [(0, 0), (9, 9), (9, 0), (0, 9)]                 => true
  [(0, 0), (9, 0), (5, 0), (0, 9)]                 => true
  [(0, 0), (8, 0), (8, 8), (4, 0), (0, 8)]         => true
  [(0, 0), (8, 0), (8, 8), (4, 1), (0, 8)]         => false
  [(0, 0), (9, 0), (0, 9), (0, 0), (9, 0), (0, 9)] => true
}

fn touches_a_square(other: List<Point>) -> (Bool, Bool) {
  layout = Layout([rectangle(10, 10, 20, 20), other])
  (layout.is_touching(0), layout.is_touching(1))
}

test touches_a_square {
  rectangle(11, 11, 19, 19)                           => (false, false)
  rectangle(21, 10, 30, 20)                           => (false, false)
  rectangle(20, 20, 30, 30)                           => (true, true)
  rectangle(20, 12, 30, 18)                           => (true, true)
  rectangle(12, 0, 18, 30)                            => (true, true)
  rectangle(10, 10, 20, 20)                           => (true, true)
  points_of([(12, 12), (20, 15), (12, 18)])           => (true, true)
  points_of([(12, 12), (18, 18), (18, 12), (12, 18)]) => (false, true)
}

test "a hair's breadth is told from a touch on the largest material" {
  far = max_length
  wedge = points_of([(0, 0), (far, 0), (far, far - 1)])
  expect not Layout([wedge, points_of([(1, 1), (1, 9), (0, 9)])]).is_touching(0)
  expect Layout([wedge, points_of([(far - 1, far - 2), (1, far), (0, far)])]).is_touching(0)
}

test "letters and holes alternate to any depth, in any order and direction" {
  rings = [3, 0, 4, 1, 2].map(inset => rectangle(inset, inset, 20 - inset, 20 - inset))
  layout = Layout(rings.map(ring => if each(true, false) { ring.reversed() } else { ring }))
  expect layout.letters()
    == [Letter { outer: 1, holes: [3] }, Letter { outer: 2 }, Letter { outer: 4, holes: [0] }]
}

test "a dot in the mouth of a C is a letter, and one in its stroke is a hole" {
  c = points_of([(0, 0), (30, 0), (30, 10), (10, 10), (10, 20), (30, 20), (30, 30), (0, 30)])
  expect Layout([c, rectangle(15, 14, 17, 16), rectangle(10, 4, 12, 6)]).letters()
    == [Letter { outer: 0, holes: [2] }, Letter { outer: 1 }]
}

test "an outline that starts in line with another's corner is placed rightly" {
  diamond = points_of([(20, 10), (30, 20), (20, 30), (10, 20)])
  x = each(10, 20, 30)
  expect Layout([diamond, rectangle(x, 0, x + 2, 2), rectangle(20, 20, 22, 22)]).letters()
    == [Letter { outer: 0, holes: [2] }, Letter { outer: 1 }]
}
