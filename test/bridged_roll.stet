// Plans whole 50 m rolls of lettering with bridges, and times that.

import swivel { Bridges, Job, Material, Point, Profile, bridged_outlines }
import ../demo/lettering { akwaaba }

const roll = Material { length: 2_000_000, width: 24_000 }

// Five rows of letters that are 100 mm high.
fn rows() -> List<List<Point>> {
  origins = List.filled_by(5, row => Point { x: 200, y: 400 + 4600 * row })
  origins.flat_map(origin => akwaaba(origin, height: 4000, times: 70))
}

// As many words, turned sideways, and not lined up with each other.
fn columns() -> List<List<Point>> {
  origins = List.filled_by(350, column => Point { x: 200 + 7 * column, y: 400 + 5600 * column })
  upright = origins.flat_map(origin => akwaaba(origin, height: 3000, times: 1))
  upright.map(points => points.map(point => Point { x: point.y, y: point.x }))
}

fn plans_in_time(outlines: [List<Point>], bridges: Bridges) -> Bool {
  start = Clock.monotonic()
  _ = Job(outlines, roll, Profile {}, bridges)
  took = Clock.monotonic() - start

  pieces = bridged_outlines(outlines, roll, Profile {}, bridges)
  Console.print("planned {outlines.size} outlines as {pieces.size} pieces in {took}")
  outlines.size == 4550 and pieces.size == 4200 and took < 2s
}

fn main() -> u8 {
  upright = plans_in_time(rows(), Bridges { width: 160 })
  sideways = plans_in_time(columns(), Bridges { width: 120, direction: :along })
  if upright and sideways { return 0 }

  Log.line("4550 outlines should become 4200 pieces, within two seconds")
  1
}
