// The device's side of the cutter. It takes commands a few at a time, and gives out signals.

import ./geometry { Point, home }
import ./machine { Material, Profile, Signal, Speed }
import ./slack { Pose }
import ./stepper { Stepper }

// The blade is down for `cut`, and up for the others. `unroll` goes slowly enough to pull material
// off the roll.
pub type Pace = cut | travel | unroll

// Moves the holder in a straight line, after lowering or lifting the blade to suit the pace.
pub data Command { pace: Pace, to: Point }

// A command would have taken the holder to this point, which isn't on the material.
pub data OffMaterial { to: Point }

pub OffMaterial is Shown {
  fn text(self) -> Text { "({@to.x}, {@to.y}) is off the material" }
}

// A command may switch the blade, take up slack, and then move.
const slots_per_command = 3

pub type Driver {
  profile: Profile,
  material: Material,
  course: Stepper,

  // How things will stand when every command so far is done.
  planned: Pose,
  is_blade_planned_down: Bool = false,
}

// Returns a driver for a cutter that's at home with its blade up.
pub fn Driver.new(material: Material, profile: Profile) -> Driver {
  Driver { profile, material, course: Stepper(home, profile), planned: Pose.home(profile) }
}

// Whether the buffer can take another command.
pub fn Driver.has_room(self) -> Bool { @course.room() >= slots_per_command }

// Adds a command to the buffer, which must have room. One that's refused changes nothing.
pub fn Driver.push(edit self, command: Command) fails OffMaterial {
  require @has_room()

  to = command.to
  if not (0 <= to.x <= @material.length and 0 <= to.y <= @material.width) {
    fail OffMaterial { to }
  }

  is_cut = command.pace is :cut
  if is_cut != @is_blade_planned_down { @course.push_blade(is_cut) }
  @is_blade_planned_down = is_cut

  // Slack that's taken up on the way bends the line, which only matters when the blade is down.
  speed = speed_of(command.pace, @profile)
  if is_cut { @course.push_move(@planned.motors_engaged(to), speed) }
  motors = @planned.motors_for(to)
  @course.push_move(motors, speed)
  @planned.follow(motors)
}

fn speed_of(pace: Pace, profile: Profile) -> Speed {
  match pace {
    :cut => profile.cut_speed
    :travel => profile.travel_speed
    :unroll => profile.unroll_speed
  }
}

// Returns the next signal for the cutter. Call it again as soon as that has been carried out.
pub fn Driver.next(edit self) -> Signal { @course.next() }
