// Turns buffered moves into ramped steps.

import ./buffer { Buffer }
import ./geometry { Point }
import ./line { Line }
import ./machine { Profile, Signal, Speed, Step }
import ./ramp { Level, Ramp, step_nanoseconds }

pub type Stepper {
  ramp: Ramp,
  blade_time: Duration,
  buffer: Buffer,

  // The move that's under way, and its top level.
  line: Line,
  top: Level = 0,

  // How fast the motors are going. `speed` saves working out the level's speed at each step.
  level: Level = 0,
  speed: F64,
}

// Returns a stepper whose motors are at rest at `start`.
pub fn Stepper.new(start: Point, profile: Profile) -> Stepper {
  slope = Ramp(profile)
  Stepper {
    ramp: slope,
    blade_time: profile.blade_time,
    buffer: Buffer(start),
    line: Line(start, start),
    speed: slope.speed(0),
  }
}

// Where the motors are.
pub fn Stepper.at(self) -> Point { @line.at }

// How many more moves or blade switches there's room for.
pub fn Stepper.room(self) -> Int { buffer.capacity - @buffer.size }

pub fn Stepper.push_move(edit self, to: Point, speed: Speed) {
  require @room() > 0

  @buffer.push_move(to, @ramp.level(speed), @ramp)
}

pub fn Stepper.push_blade(edit self, is_down: Bool) {
  require @room() > 0

  @buffer.push_blade(is_down)
}

// Returns the next signal, going as fast as still lets the motors stop when the buffer runs out.
pub fn Stepper.next(edit self) -> Signal { @advance(@level + 1) }

// Whether the motors are going too fast to stop at once.
pub fn Stepper.is_moving(self) -> Bool { @level > 0 }

// Returns the next step along the same path, slowing down as hard as the motors may.
pub fn Stepper.brake(edit self) -> Signal {
  require @is_moving()

  @advance(@level - 1)
}

// Has the next step start from rest, for when something else has stopped the motors here.
pub fn Stepper.restart(edit self) {
  @level = 0
  @speed = @ramp.speed(0)
}

fn Stepper.advance(edit self, wanted: Int) -> Signal {
  if @line.steps_left == 0 {
    slot = @buffer.pop() else return :idle
    match slot.action {
      :lower => return :lower(@blade_time)
      :lift => return :lift(@blade_time)
      :move => {
        @line = Line(@line.at, slot.to)
        @top = slot.top
      }
    }
  }

  (x, y) = @line.advance()
  level = min(min(wanted, @top), @line.steps_left + @buffer.entry())
  speed = if level == @level { @speed } else { @ramp.speed(level) }
  nanoseconds = step_nanoseconds(@speed, speed)
  @level = level
  @speed = speed
  :step(Step { x, y, nanoseconds })
}
