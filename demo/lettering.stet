// Just enough of a block font to write AKWAABA, which is "welcome" in Twi.

import math { pi }
import swivel { Point }

// Letters are drawn on a grid that's 100 units high.
type Loop = List<(F64, F64)>
data Letter { width: F64, loops: List<Loop> }

const spacing = 10.0

fn letter_a() -> Letter {
  around: Loop = [(0, 0), (20, 0), (27, 22), (57, 22), (64, 0), (84, 0), (52, 100), (32, 100)]
  Letter { width: 84, loops: [around, [(32, 40), (52, 40), (42, 72)]] }
}

fn letter_k() -> Letter {
  stem: Loop = [(20, 62), (20, 100), (0, 100), (0, 0), (20, 0), (20, 34)]
  arms: Loop = [(29, 44), (54, 0), (77, 0), (43, 60), (76, 100), (51, 100)]
  Letter { width: 77, loops: [stem + arms] }
}

fn letter_w() -> Letter {
  below: Loop = [(0, 100), (24, 0), (44, 0), (59, 64), (74, 0), (94, 0), (118, 100)]
  above: Loop = [(98, 100), (83, 34), (68, 100), (50, 100), (35, 34), (20, 100)]
  Letter { width: 118, loops: [below + above] }
}

fn letter_b() -> Letter {
  around: Loop = [(0, 100), (0, 0)]
  lower: Loop = [(20, 42), (20, 18)]
  upper: Loop = [(20, 82), (20, 60)]
  loops: List<Loop> = [
    around + bowl(42, 29, 29, -90, 58) + bowl(40, 74, 26, -48, 90),
    lower + bowl(39, 30, 12, -90, 90),
    upper + bowl(35, 71, 11, -90, 90),
  ]

  Letter { width: 71, loops }
}

// Part of a circle, counterclockwise between two angles in degrees.
fn bowl(x: F64, y: F64, radius: F64, from: F64, to: F64) -> Loop {
  List.filled_by(33, i => {
    angle = (from + (to - from) * F64(i) / 32.0) * pi / 180.0
    (x + radius * angle.cos(), y + radius * angle.sin())
  })
}

// Returns the outlines of the word, `times` over, in letters that are `height` steps high.
pub fn akwaaba(origin: Point, height: Int, times: Size) -> List<List<Point>> {
  word = [letter_a(), letter_k(), letter_w(), letter_a(), letter_a(), letter_b(), letter_a()]
  var outlines = List<List<Point>>(), left = 0.0
  for _ in 0..times {
    for letter in word {
      for points in letter.loops {
        outlines.push(points.map(((x, y)) => Point {
          x: origin.x + steps(left + x, height),
          y: origin.y + steps(y, height),
        }))
      }

      left += letter.width + spacing
    }

    left += 4.0 * spacing
  }

  outlines
}

fn steps(units: F64, height: Int) -> Int {
  (units * F64(height) / 100.0).round().to_int() else panic("the letters are too large")
}
