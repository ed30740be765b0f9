// Shares out a straight move between the two motors, by Bresenham's method.

import ./geometry { Point, steps_between }
import ./machine { Turn }

// One motor's part in a line. It earns `distance` at each of the line's steps, and turns whenever
// its `credit` comes to the line's whole number of steps.
type Share { direction: Turn, distance: Int, credit: Int }

fn Share.new(offset: Int, steps: Int) -> Share {
  // Starting at a half rounds each position to the nearest step.
  Share { direction: offset.sign(), distance: offset.abs(), credit: steps / 2 }
}

// Whether the steps that are left will earn the motor exactly `offset` more turns.
spec fn Share.will_turn(self, offset: Int, steps_left: Int, steps: Int) -> Bool {
  turns = max(offset, -offset)
  (offset == 0 or @direction == if offset > 0 { 1 } else { -1 })
    and 0 <= @distance <= steps
    and 0 <= @credit < max(steps, 1)
    and (steps > 0 or offset == 0)
    and @credit + steps_left * @distance == steps / 2 + turns * steps
}

fn Share.advance(edit self, steps: Int) -> Turn {
  @credit += @distance
  if @credit < steps { return 0 }
  @credit -= steps
  @direction
}

pub type Line {
  pub readonly at: Point,
  pub readonly to: Point,
  pub readonly steps_left: Int,
  steps: Int,
  x: Share,
  y: Share,
}
  claim 0 <= @steps_left <= @steps
  claim @x.will_turn(@to.x - @at.x, @steps_left, @steps)
  claim @y.will_turn(@to.y - @at.y, @steps_left, @steps)
  claim if @steps_left == 0 { @at == @to }

pub fn Line.new(from: Point, to: Point) -> Line {
  claim result.at == from and result.to == to and result.steps_left == steps_between(from, to)

  steps = from.steps_to(to)
  Line {
    at: from,
    to,
    steps_left: steps,
    steps,
    x: Share(to.x - from.x, steps),
    y: Share(to.y - from.y, steps),
  }
}

// Takes one step, and returns how each motor turns.
pub fn Line.advance(edit self) -> (Turn, Turn) {
  require @steps_left > 0
  claim @at.x == old @at.x + result.0 and @at.y == old @at.y + result.1
  claim @to == old @to and @steps_left == old @steps_left - 1

  // Neither motor overshoots, or turns the wrong way.
  claim min(old @at.x, @to.x) <= @at.x <= max(old @at.x, @to.x)
  claim min(old @at.y, @to.y) <= @at.y <= max(old @at.y, @to.y)

  x = @x.advance(@steps)
  y = @y.advance(@steps)
  @at = Point { x: @at.x + x, y: @at.y + y }
  @steps_left -= 1
  (x, y)
}
