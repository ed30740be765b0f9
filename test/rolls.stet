// The roll and the lettering that this folder's scripts share.

import swivel { Bridges, Copies, Job, Material, Point, Profile }
import ../demo/lettering { akwaaba }

// It's 50 m by 600 mm, at 40 steps to the millimetre.
pub const roll = Material { length: 2_000_000, width: 24_000 }

// Five rows of letters that are 100 mm high. The roll holds 70 words in each.
pub fn rows(words: Size) -> List<List<Point>> {
  origins = List.filled_by(5, row => Point { x: 200, y: 400 + 4600 * row })
  origins.flat_map(origin => akwaaba(origin, height: 4000, times: words))
}

// Plans a job, prints how long that took, and returns whether it was soon enough.
pub fn plans_in_time(
  outlines: [List<Point>],
  bridges: Bridges,
  copies: Copies = Copies { count: 1, pitch: 1 },
) -> Bool {
  start = Clock.monotonic()
  _ = Job(outlines, roll, Profile {}, bridges, copies)
  took = Clock.monotonic() - start
  Console.print(
    "planned {copies.count.with_noun("copy", "copies")} of {outlines.size} outlines in {took}"
  )

  if took >= 2s { Log.line("a roll should be planned within two seconds") }
  took < 2s
}
