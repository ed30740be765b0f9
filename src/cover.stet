// Finds pieces that have another inside them. That one is buried: all of its ink is some other's
// too.

import ./edge { Side }
import ./strip { Strip }

// The ink in the strips so far: which shapes have had a gap to themselves, and which have shared
// each of the other gaps.
pub type Cover { uncovered: Set<Int> = Set(), piles: List<List<Int>> = [] }

pub fn Cover.new() -> Cover { Cover {} }

pub fn Cover.add(edit self, strip: Strip) {
  for side in Side.all {
    strip.visit_gaps(side, (_, within) => {
      if within.size == 1 { @uncovered.add_all(within) }
      if within.size > 1 { @piles.push(within.keys()) }
    })
  }
}

// The position of one shape from each pile that has a buried one.
pub fn Cover.over_buried(self) -> List<Int> {
  @piles.filter(pile => not pile.all(shape => @uncovered.has(shape))).map(pile => pile[0])
}
