// Plans whole 50 m rolls of lettering with bridges, and times that.

import swivel { Bridges, Point, Profile, bridged_outlines }
import ../demo/lettering { akwaaba }
import ./rolls { plans_in_time, roll, rows }

// As many words as the rows have, turned sideways, and not lined up with each other.
fn columns() -> List<List<Point>> {
  origins = List.filled_by(350, column => Point { x: 200 + 7 * column, y: 400 + 5600 * column })
  upright = origins.flat_map(origin => akwaaba(origin, height: 3000, times: 1))
  upright.map(points => points.map(point => Point { x: point.y, y: point.x }))
}

// This makes the whole roll one letter, with the lettering as its holes.
fn border() -> List<Point> {
  corners = [(120, 20), (1_999_000, 20), (1_999_000, 23_900), (120, 23_900)]
  corners.map(((x, y)) => Point { x, y })
}

fn main() -> u8 {
  lettering = rows(words: 70)
  across = Bridges { width: 160 }
  if lettering.size != 4550 or bridged_outlines(lettering, roll, Profile {}, across).size != 4200 {
    Log.line("4550 outlines should become 4200 pieces")
    return 1
  }

  along = Bridges { width: 120, direction: :along }
  stencils = [(lettering, across), (columns(), along), (columns() + [border()], along)]
  if stencils.all(((outlines, bridges)) => plans_in_time(outlines, bridges)) { 0 } else { 1 }
}
