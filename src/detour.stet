// Takes the motors off their course when they have to stop early, and brings them back to it.
//
// They can't stop at once, so they brake along the course while the blade rises. Afterward they go
// back to where it started to rise, with the same slack, so that the cut has no gap.

import ./machine { Material, Profile, Signal }
import ./slack { Pose, motor_area }
import ./stepper { Stepper, is_ramped, is_step_between }

// Where the motors and their loads are, and whether the blade is down.
pub data Stance { pose: Pose, is_blade_down: Bool = false }

pub type Detour {
  pub readonly motors: Stepper,
  pub readonly destination: Stance,
  pub readonly is_returning: Bool = false,
}
  claim if @is_returning { @motors.end() == @destination.pose.motors() }

pub spec fn Detour.stays_on(self, material: Material, profile: Profile) -> Bool {
  @destination.pose.is_on(material, profile) and @motors.stays_in(motor_area(material, profile))
}

pub spec fn Detour.never_lowers(self) -> Bool {
  not @destination.is_blade_down and if @is_returning { @motors.never_lowers() }
}

// Whether a signal is the right one for stopping: lift the blade, then brake, and then pause.
pub spec fn is_stopping(signal: Signal, is_blade_down: Bool, level: Int, next_level: Int) -> Bool {
  if is_blade_down {
    signal is :lift(_)
  } else if level > 0 {
    signal is :step(_) and next_level == level - 1
  } else {
    signal is :paused
  }
}

// Takes over from a copy of the course, as it's running.
pub fn Detour.new(take motors: Stepper, destination: Stance) -> Detour {
  Detour { motors, destination }
}

// Has the motors stop again, if they had started back.
pub fn Detour.interrupt(edit self) { @is_returning = false }

// Has the motors stop, and then go somewhere else.
pub fn Detour.redirect(edit self, destination: Stance) {
  @interrupt()
  @destination = destination
}

// Returns the next signal, which is `idle` once the motors are at the destination.
pub fn Detour.next(edit self, now: Stance, is_held: Bool, profile: Profile) -> Signal {
  proved require @motors.at() == now.pose.motors() and @motors.blade_time == profile.blade_time
  claim is_step_between(result, (old @motors).at(), @motors.at())
  claim is_ramped(result, old @motors.level, @motors.level)
  claim @destination == old @destination and @motors.blade_time == profile.blade_time
  claim if result is :lower(wait) { wait == profile.blade_time }
  claim if @is_returning and not old @is_returning { result == :lift(profile.blade_time) }
  claim if (old self).never_lowers() { @never_lowers() and result is not :lower(_) }
  claim if result is :paused { is_held }
  claim if result is :idle { @motors.at() == @destination.pose.motors() }
  claim if is_held and not old @is_returning {
    not @is_returning and is_stopping(result, now.is_blade_down, old @motors.level, @motors.level)
  }

  claim every material: Material {
    if (old self).stays_on(material, profile) and now.pose.is_on(material, profile) {
      @stays_on(material, profile)
    }
  }

  if not @is_returning {
    // To wait for the blade here would stop the motors dead.
    if now.is_blade_down { return :lift(0s) }
    if @motors.is_moving() { return @motors.brake() }
    if is_held { return :paused }
    @start_back(now.pose, profile)
  }

  @motors.next()
}

fn Detour.start_back(edit self, from: Pose, profile: Profile) {
  to = @destination.pose
  @motors = Stepper(from.motors(), profile)
  @motors.push_blade(false)  // This is the wait for the blade to come clear.
  @motors.push_move(from.motors_for(to.holder()), profile.travel_speed)
  @motors.push_move(to.motors(), profile.travel_speed)  // This only turns them within their slack.
  if @destination.is_blade_down { @motors.push_blade(true) }
  @is_returning = true
}
