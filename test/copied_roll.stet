// Plans whole 50 m rolls of bridged copies, and times that.

import swivel { Bridges, Copies, Direction, Job, Point, Profile, bridged_outlines }
import ./rolls { plans_in_time, roll, rows }

const bridges = Bridges { width: 160 }

// A stripe that runs on into its next copy.
fn underline(length: Int) -> List<Point> {
  corners = [(200, 100), (200 + length, 100), (200 + length, 300), (200, 300)]
  corners.map(((x, y)) => Point { x, y })
}

// A slanted stripe that leaves a crumb between itself and a copy that's 190 steps on.
fn stripe() -> List<Point> {
  corners = [(200, 100), (390, 100), (411, 200), (454, 400), (264, 400)]
  corners.map(((x, y)) => Point { x, y })
}

fn how_many_fit(copies: Copies) -> Int {
  _ = Job(rows(words: 1), roll, Profile {}, bridges, copies) catch :too_many_copies(fit) {
    return fit
  }

  copies.count
}

fn main() -> u8 {
  copies = Copies { count: 70, pitch: 28_480 }
  if bridged_outlines(rows(words: 1), roll, Profile {}, bridges, copies).size != 4200 {
    Log.line("70 copies should have 4200 pieces")
    return 1
  }

  if how_many_fit(Copies { ..copies, count: 71 }) != 70 {
    Log.line("71 copies should be refused, as 70 would fit")
    return 1
  }

  orders: List<(List<List<Point>>, Copies, Direction)> = [
    (rows(words: 1), copies, :across),
    (rows(words: 1) + [underline(28_480)], copies, :across),
    ([underline(190)], Copies { count: 10_000, pitch: 190 }, :across),
    ([stripe()], Copies { count: 10_000, pitch: 190 }, :across),
    ([stripe()], Copies { count: 10_000, pitch: 190 }, :along),
  ]

  for (outlines, wanted, direction) in orders {
    if not plans_in_time(outlines, Bridges { ..bridges, direction }, wanted) { return 1 }
  }

  0
}
