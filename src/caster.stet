// Predicts which way the blade really points, as its holder moves over the grid of steps.

import vectors { Vec2, vec2 }
import ./geometry { Point }
import ./line { Line }
import ./machine { Length }

// After it's dragged this many times its offset, a blade is in line to within a thousandth.
pub const settling_offsets = 10

// How one step of some length turns the blade. For a step of s offsets, `pull` is tanh(s), and
// `keep` is 1 / cosh(s).
type Drag { per_length: F64, pull: F64, keep: F64 }

fn Drag.new(length: F64, offset: Length) -> Drag {
  offsets = length / F64(offset)
  Drag { per_length: 1.0 / length, pull: offsets.tanh(), keep: 1.0 / offsets.cosh() }
}

pub type Caster { offset: Length, straight: Drag, diagonal: Drag }

pub fn Caster.new(offset: Length) -> Caster {
  Caster { offset, straight: Drag(1.0, offset), diagonal: Drag(2.0.sqrt(), offset) }
}

// Returns the blade's heading, a unit vector from its tip to its holder, after a move with the
// blade down.
pub fn Caster.heading_after(self, heading: Vec2<F64>, from: Point, to: Point) -> Vec2<F64> {
  if from.steps_to(to) > settling_offsets * @offset { return from.direction_to(to) }

  var path = Line(from, to), turned = heading
  while path.steps_left > 0 {
    (x, y) = path.advance()
    drag = if x != 0 and y != 0 { @diagonal } else { @straight }
    along = vec2(F64(x), F64(y)) * drag.per_length
    cosine = turned.dot(along)
    turned = (turned * drag.keep + along * (drag.pull + cosine * (1.0 - drag.keep)))
      / (1.0 + cosine * drag.pull)
  }

  turned / turned.length()
}
