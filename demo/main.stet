// Cuts a word on the simulated cutter, and prints an SVG of where the blade's tip went. The top row
// has swivel arcs and survives a slip. The middle row has none, so its corners are round. The
// bottom row has arcs and bridges.

import markup
import swivel { Bridges, Cutter, Job, Material, Point, Profile }
import ../simulator { Simulator }
import ./lettering { akwaaba }

// A thick blade on small letters makes the difference easy to see.
const profile = Profile { blade_offset: 30 }
const roll = Material { length: 5600, width: 1000 }

fn cut_word(told: Profile, slips: Bool, bridges: Bridges? = none) -> Simulator {
  var job = Job(akwaaba(Point { x: 450, y: 150 }, height: 700, times: 1), roll, told, bridges)
  var cutter = Simulator(roll, profile, blade_angle: 2.0)
  if slips {
    while cutter.nanoseconds < 5_000_000_000 { cutter.perform(job.next(cutter.has_grip)) }
    cutter.has_grip = false
  }

  while (with Cutter = edit cutter { job.run() }) is :lost_grip {
    Log.line("the roller slipped, so the operator lines up the material and resumes")
    cutter.has_grip = true
    job.resume()
  }

  cutter
}

fn drawing(cutter: Simulator, bottom: Int) -> List<Html> {
  cutter.cuts.map(cut => {
    points = cut.map(tip => "{tip.x.to_fixed(1)},{(F64(bottom) - tip.y).to_fixed(1)}").join(" ")
    line: Html = "<polyline points='{points}'/>"
    line
  })
}

fn main() {
  corrected = cut_word(profile, slips: true)
  uncorrected = cut_word(Profile { ..profile, blade_offset: 0 }, slips: false)
  bridged = cut_word(profile, slips: false, bridges: Bridges { width: 50 })
  Log.line("cut in {corrected.nanoseconds / 1_000_000_000} s of the cutter's time")
  Log.line(
    "net steps: {corrected.roller.steps} on the roller, {corrected.carriage.steps} on the carriage"
  )

  lines = drawing(corrected, roll.width)
    + drawing(uncorrected, 2 * roll.width)
    + drawing(bridged, 3 * roll.width)
  picture: Html = """
    <svg xmlns="http://www.w3.org/2000/svg" viewBox="0 0 {roll.length} {3 * roll.width}">
    <rect width="100%" height="100%" fill="white"/>
    <g fill="none" stroke="black" stroke-width="5">{lines}</g>
    </svg>
    """

  Console.print(picture.text())
}
