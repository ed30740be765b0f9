// Turns buffered moves into ramped steps.

import ./buffer { Buffer }
import ./geometry { Bounds, Point }
import ./line { Line }
import ./machine { Profile, Signal, Speed, Step }
import ./ramp { Level, Limit, Ramp, step_nanoseconds }

pub type Stepper {
  ramp: Ramp,
  pub readonly blade_time: Duration,
  buffer: Buffer,

  // The move that's under way. It has no steps and no limit until the first one begins.
  line: Line,
  limit: Limit? = none,

  // How fast the motors are going. `speed` saves working out the level's speed at each step.
  pub readonly level: Level = 0,
  speed: F64,
}
  claim @line.to == @buffer.start_of(0)
  claim if @limit is some(limit) {
    @level <= limit.top
  } else {
    @level == 0 and @line.steps_left == 0
  }
  claim identical(@speed, @ramp.speed(@level, @limit))

  // There are always enough steps left to slow down in.
  claim @level <= @line.steps_left + @buffer.entry_of(0)

// Where the motors will be when there's nothing left to do.
pub spec fn Stepper.end(self) -> Point { @buffer.end }

// Whether the motors are in an area, and nothing that's waiting takes them out of it.
pub spec fn Stepper.stays_in(self, area: Bounds) -> Bool {
  area.has(@line.at) and @buffer.stays_in(area)
}

pub spec fn Stepper.never_lowers(self) -> Bool { @buffer.never_lowers() }

// Whether this is what a stepper may become by giving out one signal.
pub spec fn Stepper.follows(self, before: Stepper, signal: Signal) -> Bool {
  @end() == before.end()
    and is_step_between(signal, before.at(), @at())
    and is_ramped(signal, before.level, @level)
    and @blade_time == before.blade_time
    and (if signal is :lower(wait) | :lift(wait) { wait == @blade_time })
    and (signal is not :idle or (@at() == @end() and before.room() == buffer.capacity))
    and signal is not :paused
    and (if before.never_lowers() { @never_lowers() and signal is not :lower(_) })
    and every area: Bounds {
      if before.stays_in(area) { @stays_in(area) }
    }
}

// Whether a signal takes the motors from one point to the other.
pub spec fn is_step_between(signal: Signal, from: Point, to: Point) -> Bool {
  if signal is :step(step) {
    to.x == from.x + step.x and to.y == from.y + step.y
  } else {
    to == from
  }
}

// A step changes the speed by at most one level, and the motors are at rest for any wait.
pub spec fn is_ramped(signal: Signal, before: Int, after: Int) -> Bool {
  if signal is :step(_) { return before - 1 <= after <= before + 1 }
  after == before and (before == 0 or signal == :lift(0s))
}

// Returns a stepper whose motors are at rest at `start`.
pub fn Stepper.new(start: Point, profile: Profile) -> Stepper {
  claim result.at() == start and result.end() == start and result.level == 0
  claim result.blade_time == profile.blade_time
  claim every area: Bounds {
    if area.has(start) { result.stays_in(area) }
  }

  slope = Ramp(profile)
  Stepper {
    ramp: slope,
    blade_time: profile.blade_time,
    buffer: Buffer(start),
    line: Line(start, start),
    speed: slope.speed(0),
  }
}

// Where the motors are.
pub fn Stepper.at(self) -> Point { @line.at }

// How many more moves or blade switches there's room for.
pub fn Stepper.room(self) -> Int { buffer.capacity - @buffer.size }

pub fn Stepper.push_move(edit self, to: Point, speed: Speed) {
  require @room() > 0
  claim @at() == (old self).at() and @level == old @level and @end() == to
  claim every area: Bounds {
    if (old self).stays_in(area) and area.has(to) { @stays_in(area) }
  }

  @buffer.push_move(to, speed, @ramp)
}

pub fn Stepper.push_blade(edit self, is_down: Bool) {
  require @room() > 0
  claim @at() == (old self).at() and @level == old @level and @end() == (old self).end()
  claim every area: Bounds {
    if (old self).stays_in(area) { @stays_in(area) }
  }

  @buffer.push_blade(is_down)
}

// Returns the next signal, going as fast as still lets the motors stop when the buffer runs out.
pub fn Stepper.next(edit self) -> Signal {
  claim @follows(old self, result)

  @advance(@level + 1)
}

// Whether the motors are going too fast to stop at once.
pub fn Stepper.is_moving(self) -> Bool { @level > 0 }

// Returns the next step along the same path, slowing down as hard as the motors may.
pub fn Stepper.brake(edit self) -> Signal {
  require @is_moving()
  claim @follows(old self, result) and result is :step(_) and @level == old @level - 1

  @advance(@level - 1)
}

// Has the next step start from rest, for when something else has stopped the motors here.
pub fn Stepper.restart(edit self) {
  @level = 0
  @speed = @ramp.speed(0, @limit)
}

fn Stepper.advance(edit self, wanted: Int) -> Signal {
  proved require wanted >= 0 and @level - 1 <= wanted <= @level + 1
  claim @follows(old self, result) and @level <= wanted

  if @line.steps_left == 0 {
    slot = @buffer.pop() else return :idle
    match slot.action {
      :lower => return :lower(@blade_time)
      :lift => return :lift(@blade_time)
      :move(limit) => {
        @line = Line(@line.at, slot.to)
        @limit = limit
        @speed = @ramp.speed(@level, limit)
      }
    }
  }

  limit = @limit else panic("a move is under way")
  (x, y) = @line.advance()
  var level = min(wanted, limit.top)

  // The moves that are waiting only matter once this one is too short to stop in.
  if level > @line.steps_left { level = min(level, @line.steps_left + @buffer.entry()) }
  speed = if level == @level { @speed } else { @ramp.speed(level, limit) }
  nanoseconds = step_nanoseconds(@speed, speed)
  @level = level
  @speed = speed
  :step(Step { x, y, nanoseconds })
}
