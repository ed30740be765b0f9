// The device's side of the cutter. It takes commands a few at a time, and gives out signals.

import ./detour { Detour, Stance }
import ./geometry { Point, home }
import ./machine { Material, Profile, Signal, Speed }
import ./slack { Pose }
import ./stepper { Stepper }

// The blade is down for `cut`, and up for the others. `unroll` goes slowly enough to pull material
// off the roll.
pub type Pace = cut | travel | unroll

// Moves the holder in a straight line, after lowering or lifting the blade to suit the pace.
pub data Command { pace: Pace, to: Point }

// A command would have taken the holder to this point, which isn't on the material.
pub data OffMaterial { to: Point }

pub OffMaterial is Shown {
  fn text(self) -> Text { "({@to.x}, {@to.y}) is off the material" }
}

// A command may switch the blade, take up slack, and then move.
const slots_per_command = 3

pub type Driver {
  profile: Profile,
  material: Material,
  course: Stepper,

  // How things stand now, and how they will when every command so far is done.
  now: Stance,
  planned: Stance,

  // While there's a detour, it has the motors, and the course waits.
  detour: Detour? = none,

  // Whether a roller has lost grip since the operator last resumed.
  is_held: Bool = false,
}

// Returns a driver for a cutter that's at home with its blade up.
pub fn Driver.new(material: Material, profile: Profile) -> Driver {
  at_home = Stance { pose: Pose.home(profile) }
  Driver { profile, material, course: Stepper(home, profile), now: at_home, planned: at_home }
}

// Whether the buffer can take another command.
pub fn Driver.has_room(self) -> Bool { @course.room() >= slots_per_command }

// Adds a command to the buffer, which must have room. One that's refused changes nothing.
pub fn Driver.push(edit self, command: Command) fails OffMaterial {
  require @has_room()

  to = command.to
  if not (0 <= to.x <= @material.length and 0 <= to.y <= @material.width) {
    fail OffMaterial { to }
  }

  is_cut = command.pace is :cut
  if is_cut != @planned.is_blade_down { @course.push_blade(is_cut) }
  @planned.is_blade_down = is_cut

  // Slack that's taken up on the way bends the line, which only matters when the blade is down.
  speed = speed_of(command.pace, @profile)
  if is_cut { @course.push_move(@planned.pose.motors_engaged(to), speed) }
  motors = @planned.pose.motors_for(to)
  @course.push_move(motors, speed)
  @planned.pose.follow(motors)
}

fn speed_of(pace: Pace, profile: Profile) -> Speed {
  match pace {
    :cut => profile.cut_speed
    :travel => profile.travel_speed
    :unroll => profile.unroll_speed
  }
}

// Returns the next signal for the cutter, given what its grip sensor says. Call it again as soon as
// that signal has been carried out.
//
// When grip is lost, the blade lifts and the motors brake, and then the signal is `paused` until
// `resume` is called.
pub fn Driver.next(edit self, has_grip: Bool) -> Signal {
  if not has_grip {
    @is_held = true
    @leave_course()
  }

  signal = @next_on_detour() else @course.next()
  match signal {
    :step(step) => {
      motors = @now.pose.motors()
      @now.pose.follow(Point { x: motors.x + step.x, y: motors.y + step.y })
    }
    :lower(_) => @now.is_blade_down = true
    :lift(_) => @now.is_blade_down = false
    :idle | :paused => {}
  }

  signal
}

// Carries on after a pause. The material has to be lined up again first, as if it hadn't slipped.
pub fn Driver.resume(edit self) { @is_held = false }

// Drops every command so far, and ends any pause. The next signals lift the blade, brake, and go
// home.
pub fn Driver.cancel(edit self) {
  @leave_course()
  @planned = Stance { pose: Pose.home(@profile) }
  @course = Stepper(home, @profile)
  if edit @detour is some(trip) { trip.redirect(@planned) }
  @is_held = false
}

fn Driver.leave_course(edit self) {
  if edit @detour is some(trip) {
    trip.interrupt()
  } else {
    @detour = Detour(@course, @now)
    @course.restart()
  }
}

// Returns none if there's no detour, or it has just ended.
fn Driver.next_on_detour(edit self) -> Signal? {
  edit trip = try @detour
  signal = trip.next(@now, @is_held, @profile)
  if signal is not :idle { return signal }
  @detour = none
  none
}
