// Tracks the slack between each motor and its load, which is the material or the carriage.
//
// A motor that's pushing its load forward is ahead of it by the whole slack, and one that's pulling
// it back is level with it. A cutter comes home backward, so there both are at 0.

import ./geometry { Bounds, Point }
import ./machine { Length, Material, Profile }

type Axis { slack: Length, load: Int = 0, motor: Int = 0 }
  claim @load <= @motor <= @load + @slack

// Where the motor has to go, for the load to end up at `load`.
fn Axis.motor_for(self, load: Int) -> Int {
  if load > @load { load + @slack } else if load < @load { load } else { @motor }
}

fn Axis.follow(edit self, motor: Int) {
  @motor = motor
  @load = @load.clamp(motor - @slack, motor)  // The load only moves once the slack runs out.
}

// Where both motors and both loads are.
pub type Pose { x: Axis, y: Axis }

// Whether the drives have this cutter's slack, and the holder is on the material.
pub spec fn Pose.is_on(self, material: Material, profile: Profile) -> Bool {
  @x.slack == profile.roller_slack
    and @y.slack == profile.carriage_slack
    and 0 <= @x.load <= material.length
    and 0 <= @y.load <= material.width
}

// Whether each load that's at 0 was pulled back there, so that its motor is at 0 too.
pub spec fn Pose.is_settled(self) -> Bool {
  (@x.load != 0 or @x.motor == 0) and (@y.load != 0 or @y.motor == 0)
}

// Where the motors can go without taking the holder off the material.
pub spec fn motor_area(material: Material, profile: Profile) -> Bounds {
  Bounds {
    low: Point { x: 0, y: 0 },
    high: Point {
      x: material.length + profile.roller_slack,
      y: material.width + profile.carriage_slack,
    },
  }
}

pub fn Pose.home(profile: Profile) -> Pose {
  Pose { x: Axis { slack: profile.roller_slack }, y: Axis { slack: profile.carriage_slack } }
}

// Where the holder is on the material.
pub fn Pose.holder(self) -> Point { Point { x: @x.load, y: @y.load } }

pub fn Pose.motors(self) -> Point { Point { x: @x.motor, y: @y.motor } }

// Where the motors have to go, for the holder to end up at `to`.
pub fn Pose.motors_for(self, to: Point) -> Point {
  Point { x: @x.motor_for(to.x), y: @y.motor_for(to.y) }
}

// Where the motors have to go to take up their slack, so that the holder stays where it is but will
// start toward `to` on the next step.
pub fn Pose.motors_engaged(self, to: Point) -> Point {
  end = @motors_for(to)
  Point { x: end.x - (to.x - @x.load), y: end.y - (to.y - @y.load) }
}

// Records that the motors have gone straight to `motors`.
pub fn Pose.follow(edit self, motors: Point) {
  @x.follow(motors.x)
  @y.follow(motors.y)
}
