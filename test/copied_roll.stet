// Plans whole 50 m rolls of bridged copies, and times that.

import swivel { Bridges, Copies, Direction, Job, Material, Point, Profile, bridged_outlines }
import ../demo/lettering { akwaaba }

const roll = Material { length: 2_000_000, width: 24_000 }
const bridges = Bridges { width: 160 }

// One word in each of five rows, in letters that are 100 mm high.
fn rows() -> List<List<Point>> {
  origins = List.filled_by(5, row => Point { x: 200, y: 400 + 4600 * row })
  origins.flat_map(origin => akwaaba(origin, height: 4000, times: 1))
}

// A stripe that runs on into its next copy.
fn underline(length: Int) -> List<Point> {
  corners = [(200, 100), (200 + length, 100), (200 + length, 300), (200, 300)]
  corners.map(((x, y)) => Point { x, y })
}

// A slanted stripe that leaves a crumb between itself and a copy that's 190 steps on.
fn stripe() -> List<Point> {
  corners = [(200, 100), (390, 100), (411, 200), (454, 400), (264, 400)]
  corners.map(((x, y)) => Point { x, y })
}

fn plans_in_time(outlines: [List<Point>], copies: Copies, direction: Direction) -> Bool {
  start = Clock.monotonic()
  _ = Job(outlines, roll, Profile {}, Bridges { ..bridges, direction }, copies)
  took = Clock.monotonic() - start
  Console.print("planned {copies.count} copies of {outlines.size} outlines in {took}")
  took < 2s
}

fn how_many_fit(copies: Copies) -> Int {
  _ = Job(rows(), roll, Profile {}, bridges, copies) catch :too_many_copies(fit) { return fit }
  copies.count
}

fn main() -> u8 {
  copies = Copies { count: 70, pitch: 28_480 }
  if bridged_outlines(rows(), roll, Profile {}, bridges, copies).size != 4200 {
    Log.line("70 copies should have 4200 pieces")
    return 1
  }

  if how_many_fit(Copies { ..copies, count: 71 }) != 70 {
    Log.line("71 copies should be refused, as 70 would fit")
    return 1
  }

  orders: List<(List<List<Point>>, Copies, Direction)> = [
    (rows(), copies, :across),
    (rows() + [underline(28_480)], copies, :across),
    ([underline(190)], Copies { count: 10_000, pitch: 190 }, :across),
    ([stripe()], Copies { count: 10_000, pitch: 190 }, :across),
    ([stripe()], Copies { count: 10_000, pitch: 190 }, :along),
  ]

  if not orders.all(((outlines, wanted, way)) => plans_in_time(outlines, wanted, way)) {
    Log.line("a roll should be planned within two seconds")
    return 1
  }

  0
}
