import ./helpers { polygon, rectangle }

test "strips end at each corner, and at the steps on each side of a crossing" {
  layout = Layout([polygon("0,0 9,9 9,0 0,9"), rectangle(7, 20, 12, 30)])
  expect extents_of(layout).map(extent => (extent.left, extent.right))
    == [(0, 4), (4, 5), (5, 7), (7, 9), (9, 12)]
}

test "a gap goes through a strip unless edges cross in it" {
  layout = Layout([polygon("0,0 9,9 9,0 0,9"), rectangle(0, 20, 9, 30)])
  expect Strip(layout, Extent { left: 0, right: 4 }).ways_through()
    == [true, true, true, true, true]
  expect Strip(layout, Extent { left: 4, right: 5 }).ways_through()
    == [true, false, true, true, true]
}

test "edges that meet at a side have no gap between them there" {
  layout = Layout([rectangle(0, 0, 9, 30), polygon("0,15 9,10 9,20")])
  strip = Strip(layout, Extent { left: 0, right: 9 })
  var lefts = List<List<Int>>(), rights = List<List<Int>>()
  strip.visit_gaps(:left, (_, within) => lefts.push(within.keys()))
  strip.visit_gaps(:right, (_, within) => rights.push(within.keys()))
  expect lefts == [[], [0], [0], []] and rights == [[], [0], [0, 1], [0], []]
}
