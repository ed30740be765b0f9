// The device's side of the cutter. It takes commands a few at a time, and gives out signals.

import ./detour { Detour, Stance, is_stopping }
import ./geometry { Point, home }
import ./machine { Material, Profile, Signal, Speed }
import ./slack { Pose, motor_area }
import ./stepper { Stepper, is_ramped, is_step_between }

// The blade is down for `cut`, and up for the others. `unroll` goes slowly enough to pull material
// off the roll.
pub type Pace = cut | travel | unroll

// Moves the holder in a straight line, after lowering or lifting the blade to suit the pace.
pub data Command { pace: Pace, to: Point }

// A command would have taken the holder to this point, which isn't on the material.
pub data OffMaterial { to: Point }

pub OffMaterial is Shown {
  fn text(self) -> Text { "({@to.x}, {@to.y}) is off the material" }
}

// A command came after a cancel, and before a new job began.
pub data Canceled {}

pub Canceled is Shown {
  fn text(self) -> Text { "the job was canceled" }
}

// A command may switch the blade, take up slack, and then move.
const slots_per_command = 3

pub type Driver {
  pub readonly profile: Profile,
  pub readonly material: Material,
  course: Stepper,

  // How things stand now, and how they will when every command so far is done.
  now: Stance,
  planned: Stance,

  // While there's a detour, it has the motors, and the course waits.
  detour: Detour? = none,

  // Whether a roller has lost grip since the operator last resumed.
  pub readonly is_held: Bool = false,

  // Whether the job has been canceled, and no new one has begun.
  pub readonly is_canceled: Bool = false,

  // Whether the blade has been told to lift, and no signal has yet waited for it to come clear.
  is_blade_rising: ProofOnly<Bool> = proof_only(false),
}
  claim every method { @profile == old @profile and @material == old @material }

  // After a cancel, the cutter goes home and cuts nothing until a new job begins.
  claim if @is_canceled {
    @is_done_cutting() and @destination() == home and @has_room()
  }
  claim every method except [cancel, begin_job] { @is_canceled == old @is_canceled }

  // The holder never leaves the material.
  claim @now.pose.is_on(@material, @profile) and @planned.pose.is_on(@material, @profile)
  claim @course.stays_in(motor_area(@material, @profile))
  claim @course.end() == @planned.pose.motors() and @planned.pose.is_settled()
  claim @course.blade_time == @profile.blade_time
  claim match @detour {
    none => @course.at() == @now.pose.motors() and not @is_held and not @is_blade_rising
    some(trip) => trip.motors.at() == @now.pose.motors()
      and trip.destination.pose.motors() == @course.at()
      and trip.stays_on(@material, @profile)
      and @course.level == 0
      and trip.motors.blade_time == @profile.blade_time
      and not ((@is_held or @is_blade_rising) and trip.is_returning)
  }

// The net number of steps that each motor has been told to take.
pub spec fn Driver.net_steps(self) -> Point { @now.pose.motors() }

// Where the latest command sends the holder.
pub spec fn Driver.destination(self) -> Point { @planned.pose.holder() }

pub spec fn Driver.is_blade_down(self) -> Bool { @now.is_blade_down }

spec fn Driver.level(self) -> Int {
  if @detour is some(trip) { trip.motors.level } else { @course.level }
}

pub spec fn Driver.is_unmoved_since(self, before: Driver) -> Bool {
  @now == before.now and @level() == before.level() and @is_blade_rising == before.is_blade_rising
}

// Whether the blade may still be on its way up, once this signal has been carried out.
spec fn Driver.leaves_blade_rising(self, signal: Signal) -> Bool {
  match signal {
    :lift(wait) => (@now.is_blade_down or @is_blade_rising) and wait < @profile.blade_time
    :lower(_) => false
    :step(_) | :idle | :paused => @is_blade_rising
  }
}

// Whether this is what a driver may become by giving out one signal.
pub spec fn Driver.follows(self, before: Driver, signal: Signal) -> Bool {
  is_tracked = is_step_between(signal, before.net_steps(), @net_steps())
    and @now.is_blade_down
      == (signal is :lower(_) or (before.now.is_blade_down and signal is not :lift(_)))
    and @is_blade_rising == before.leaves_blade_rising(signal)

  // The motors wait for the blade to come down, and do nothing but brake until it's clear again.
  waits_for_blade = match signal {
    :lower(wait) => wait == @profile.blade_time
    :step(_) => not @is_blade_rising or @level() == before.level() - 1
    :idle => not @is_blade_rising
    :lift(_) | :paused => true
  }

  // The speed never leaps, even if commands run short.
  is_tracked and waits_for_blade and is_ramped(signal, before.level(), @level())
}

// Whether the cut stops when grip is lost, and stays stopped even if grip comes back.
pub spec fn Driver.heeds_grip(self, before: Driver, has_grip: Bool, signal: Signal) -> Bool {
  if has_grip and not before.is_held { return not @is_held and signal is not :paused }
  @is_held and is_stopping(signal, before.now.is_blade_down, before.level(), @level())
}

// Whether the motors are at rest, and the blade has been told to lift.
pub spec fn Driver.is_stopped(self) -> Bool { @level() == 0 and not @now.is_blade_down }

// Whether the blade has been told to lift, or will be next, and nothing is waiting to lower it.
pub spec fn Driver.is_done_cutting(self) -> Bool {
  trip = @detour else return @course.never_lowers() and not @now.is_blade_down
  @course.never_lowers() and trip.never_lowers() and not (trip.is_returning and @now.is_blade_down)
}

// Returns a driver for a cutter that's at home with its blade up.
pub fn Driver.new(material: Material, profile: Profile) -> Driver {
  claim result.net_steps() == home and result.destination() == home
  claim result.material == material and result.profile == profile
  claim result.is_stopped() and not result.is_held and not result.is_canceled

  at_home = Stance { pose: Pose.home(profile) }
  Driver { profile, material, course: Stepper(home, profile), now: at_home, planned: at_home }
}

// Whether the buffer can take another command.
pub fn Driver.has_room(self) -> Bool { @course.room() >= slots_per_command }

// Adds a command to the buffer, which must have room. One that's refused changes nothing.
pub fn Driver.push(edit self, command: Command) fails Canceled | OffMaterial {
  require @has_room()
  claim never allocates
  claim succeeds == (not old @is_canceled and @material.has(command.to))
  claim (fails Canceled {}) == old @is_canceled
  claim if succeeds { @destination() == command.to } else { identical(self, old self) }
  claim @is_unmoved_since(old self) and @is_held == old @is_held

  if @is_canceled { fail Canceled {} }

  to = command.to
  if not (0 <= to.x <= @material.length and 0 <= to.y <= @material.width) {
    fail OffMaterial { to }
  }

  is_cut = command.pace is :cut
  if is_cut != @planned.is_blade_down { @course.push_blade(is_cut) }
  @planned.is_blade_down = is_cut

  // Slack that's taken up on the way bends the line, which only matters when the blade is down.
  speed = speed_of(command.pace, @profile)
  if is_cut { @course.push_move(@planned.pose.motors_engaged(to), speed) }
  motors = @planned.pose.motors_for(to)
  @course.push_move(motors, speed)
  @planned.pose.follow(motors)
}

fn speed_of(pace: Pace, profile: Profile) -> Speed {
  match pace {
    :cut => profile.cut_speed
    :travel => profile.travel_speed
    :unroll => profile.unroll_speed
  }
}

// Returns the next signal for the cutter, given what its grip sensor says. Call it again as soon as
// that signal has been carried out.
//
// When grip is lost, the blade lifts and the motors brake, and then the signal is `paused` until
// `resume` is called.
pub fn Driver.next(edit self, has_grip: Bool) -> Signal {
  claim never allocates
  claim terminates
  claim @follows(old self, result) and @heeds_grip(old self, has_grip, result)
  claim @destination() == (old self).destination()
  claim if (old self).is_done_cutting() { @is_done_cutting() and not @is_blade_down() }

  // Returning home nets exactly zero steps.
  claim if result is :idle and @destination() == home { @net_steps() == home }
  claim if result is :idle { (old self).has_room() }

  spec before = self
  if not has_grip {
    @leave_course()
    @is_held = true
  }

  var signal: Signal = :idle
  if edit @detour is some(trip) { signal = trip.next(@now, @is_held, @profile) }
  if signal is :idle {
    @detour = none
    signal = @course.next()
  }

  @is_blade_rising = proof_only(before.leaves_blade_rising(signal))
  match signal {
    :step(step) => {
      motors = @now.pose.motors()
      @now.pose.follow(Point { x: motors.x + step.x, y: motors.y + step.y })
    }
    :lower(_) => @now.is_blade_down = true
    :lift(_) => @now.is_blade_down = false
    :idle | :paused => {}
  }

  signal
}

// Carries on after a pause. The material has to be lined up again first, as if it hadn't slipped.
pub fn Driver.resume(edit self) {
  claim @is_unmoved_since(old self) and @destination() == (old self).destination()
  claim not @is_held

  @is_held = false
}

// Drops every command so far, and ends any pause. The next signals lift the blade, brake, and go
// home. Commands may still be on their way, so any that come are refused until `begin_job`.
pub fn Driver.cancel(edit self) {
  claim @is_unmoved_since(old self) and @destination() == home and not @is_held
  claim @is_canceled

  @leave_course()
  @planned = Stance { pose: Pose.home(@profile) }
  @course = Stepper(home, @profile)
  if edit @detour is some(trip) { trip.redirect(@planned) }
  @is_held = false
  @is_canceled = true
}

// Takes commands again after a cancel. They follow the return home, and any pause carries on.
pub fn Driver.begin_job(edit self) {
  claim identical(self, Driver { ..old self, is_canceled: false })

  @is_canceled = false
}

fn Driver.leave_course(edit self) {
  if edit @detour is some(trip) {
    trip.interrupt()
  } else {
    @detour = Detour(@course, @now)
    @course.restart()
  }
}
