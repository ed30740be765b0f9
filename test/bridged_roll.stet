// Plans whole 50 m rolls of lettering with bridges, and times that.

import swivel { Bridges, Job, Material, Point, Profile, bridged_outlines }
import ../demo/lettering { akwaaba }

const roll = Material { length: 2_000_000, width: 24_000 }

// Five rows of letters that are 100 mm high.
fn rows() -> List<List<Point>> {
  origins = List.filled_by(5, row => Point { x: 200, y: 400 + 4600 * row })
  origins.flat_map(origin => akwaaba(origin, height: 4000, times: 70))
}

// As many words, turned sideways, and not lined up with each other.
fn columns() -> List<List<Point>> {
  origins = List.filled_by(350, column => Point { x: 200 + 7 * column, y: 400 + 5600 * column })
  upright = origins.flat_map(origin => akwaaba(origin, height: 3000, times: 1))
  upright.map(points => points.map(point => Point { x: point.y, y: point.x }))
}

// This makes the whole roll one letter, with the lettering as its holes.
fn border() -> List<Point> {
  corners = [(120, 20), (1_999_000, 20), (1_999_000, 23_900), (120, 23_900)]
  corners.map(((x, y)) => Point { x, y })
}

fn plans_in_time(outlines: [List<Point>], bridges: Bridges) -> Bool {
  start = Clock.monotonic()
  _ = Job(outlines, roll, Profile {}, bridges)
  took = Clock.monotonic() - start
  Console.print("planned {outlines.size} outlines with bridges in {took}")
  took < 2s
}

fn main() -> u8 {
  across = Bridges { width: 160 }
  if rows().size != 4550 or bridged_outlines(rows(), roll, Profile {}, across).size != 4200 {
    Log.line("4550 outlines should become 4200 pieces")
    return 1
  }

  along = Bridges { width: 120, direction: :along }
  stencils = [(rows(), across), (columns(), along), (columns() + [border()], along)]
  if not stencils.all(((outlines, bridges)) => plans_in_time(outlines, bridges)) {
    Log.line("a roll should be planned within two seconds")
    return 1
  }

  0
}
