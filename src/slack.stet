// Tracks the slack between each motor and its load, which is the material or the carriage.
//
// A motor that's pushing its load forward is ahead of it by the whole slack, and one that's pulling
// it back is level with it. A cutter comes home backward, so there both are at 0.

import ./geometry { Point }
import ./machine { Length, Profile }

type Axis { slack: Length, load: Int = 0, motor: Int = 0 }

// Where the motor has to go, for the load to end up at `load`.
fn Axis.motor_for(self, load: Int) -> Int {
  if load > @load { load + @slack } else if load < @load { load } else { @motor }
}

fn Axis.follow(edit self, motor: Int) {
  @motor = motor
  @load = @load.clamp(motor - @slack, motor)  // The load only moves once the slack runs out.
}

// Where both motors and both loads are.
pub type Pose { x: Axis, y: Axis }

pub fn Pose.home(profile: Profile) -> Pose {
  Pose { x: Axis { slack: profile.roller_slack }, y: Axis { slack: profile.carriage_slack } }
}

// Where the holder is on the material.
pub fn Pose.holder(self) -> Point { Point { x: @x.load, y: @y.load } }

pub fn Pose.motors(self) -> Point { Point { x: @x.motor, y: @y.motor } }

// Where the motors have to go, for the holder to end up at `to`.
pub fn Pose.motors_for(self, to: Point) -> Point {
  Point { x: @x.motor_for(to.x), y: @y.motor_for(to.y) }
}

// Where the motors have to go to take up their slack, so that the holder stays where it is but will
// start toward `to` on the next step.
pub fn Pose.motors_engaged(self, to: Point) -> Point {
  end = @motors_for(to)
  Point { x: end.x - (to.x - @x.load), y: end.y - (to.y - @y.load) }
}

// Records that the motors have gone straight to `motors`.
pub fn Pose.follow(edit self, motors: Point) {
  @x.follow(motors.x)
  @y.follow(motors.y)
}
