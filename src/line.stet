// Shares out a straight move between the two motors, by Bresenham's method.

import ./geometry { Point }
import ./machine { Turn }

// One motor's part in a line. It earns `distance` at each of the line's steps, and turns whenever
// its `credit` comes to the line's whole number of steps.
type Share { direction: Turn, distance: Int, credit: Int }

fn Share.new(offset: Int, steps: Int) -> Share {
  // Starting at a half rounds each position to the nearest step.
  Share { direction: offset.sign(), distance: offset.abs(), credit: steps / 2 }
}

fn Share.advance(edit self, steps: Int) -> Turn {
  @credit += @distance
  if @credit < steps { return 0 }
  @credit -= steps
  @direction
}

pub type Line {
  pub readonly at: Point,
  pub readonly to: Point,
  pub readonly steps_left: Int,
  steps: Int,
  x: Share,
  y: Share,
}

pub fn Line.new(from: Point, to: Point) -> Line {
  steps = from.steps_to(to)
  Line {
    at: from,
    to,
    steps_left: steps,
    steps,
    x: Share(to.x - from.x, steps),
    y: Share(to.y - from.y, steps),
  }
}

// Takes one step, and returns how each motor turns.
pub fn Line.advance(edit self) -> (Turn, Turn) {
  require @steps_left > 0

  x = @x.advance(@steps)
  y = @y.advance(@steps)
  @at = Point { x: @at.x + x, y: @at.y + y }
  @steps_left -= 1
  (x, y)
}
