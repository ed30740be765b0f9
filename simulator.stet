// A simulated cutter, with a blade that swivels like a caster and drives that have slack.
//
// It sees only the signals that a real cutter would, and shares no logic with the driver, so that
// it can judge what the driver does.

pub module

import vectors { Vec2, vec2 }
import ./src/tachometer { Tachometer }
import ./swivel { Cutter, Material, Profile, Signal, Step }

// Something that would have spoiled the job on a real cutter.
pub type Fault =
  | left_material
  | moved_while_lowering
  | set_off_while_lifting
  | too_fast
  | too_abrupt
  | roll_dragged
  | cut_without_grip

// One motor, and the load that it drives.
pub type Drive {
  // The net number of steps that the motor has turned.
  pub readonly steps: Int = 0,

  // Where the load is.
  pub readonly position: Int = 0,

  slack: Int,

  // How far the motor could turn back before the load would follow.
  play: Int = 0,

  tachometer: Tachometer,
  turned_at: Int? = none,
}

// Whether a step at this time would come too soon after the last one for this speed.
fn Drive.would_exceed(self, speed: Int, now: Int) -> Bool {
  @turned_at is some(before) and now - before < 1_000_000_000 / speed
}

// Returns how far the load moved.
fn Drive.turn(edit self, direction: Int, now: Int) -> Int {
  if direction != 0 { @turned_at = now }
  @steps += direction
  if 0 <= @play + direction <= @slack {
    @play += direction
    return 0
  }

  @position += direction
  direction
}

pub type Simulator {
  profile: Profile,
  material: Material,
  pub readonly roller: Drive,
  pub readonly carriage: Drive,
  pub readonly is_blade_down: Bool = false,

  // Clear this to make the roller slip. Setting it again stands for the operator, who also lines
  // the material up with the roller.
  pub has_grip: Bool = true,

  pub readonly nanoseconds: Int = 0,

  // How much material has come off the roll.
  pub readonly unrolled: Int,

  // The furthest that the roller has gone since it left home, and what that was when the blade was
  // last lowered. Beyond the second, it may go at the unrolling speed, even over material that has
  // already come off: it backs up after a slip, and a job can't know what an earlier one unrolled.
  furthest: Int = 0,
  unrolling_from: Int = 0,

  // The path of the blade's tip, for each time that it was lowered. It takes 16 bytes a step, so
  // for a long stencil, clear `keeps_paths` to record only where each cut starts.
  pub readonly cuts: List<List<Vec2<F64>>> = [],
  pub keeps_paths: Bool = true,

  // The same, for each time that the holder moved while the blade was rising. This takes the worst
  // case, in which the blade drags for all of `blade_time`, but no longer cuts right through.
  pub readonly scratches: List<List<Vec2<F64>>> = [],
  is_scratching: Bool = false,

  // The first thing that went wrong.
  pub readonly fault: Fault? = none,

  // The unit vector from the blade's tip to the holder. It doesn't change once the blade is clear.
  heading: Vec2<F64>,
  blade_ready_at: Int = 0,
  blade_clear_at: Int = 0,

  // How long the latest step took, unless the motors have waited since.
  latest_step: Int? = none,

  // Whether the motors are cutting, or have neither waited nor gained speed since they were.
  is_in_cut: Bool = false,
}

// Returns a cutter at home with its blade up, and pointing `blade_angle` radians from the x axis.
pub fn Simulator.new(material: Material, profile: Profile, blade_angle: F64 = 0.0) -> Simulator {
  Simulator {
    profile,
    material,
    roller: Drive { slack: profile.roller_slack, tachometer: Tachometer(profile) },
    carriage: Drive { slack: profile.carriage_slack, tachometer: Tachometer(profile) },
    unrolled: if material.is_roll { 0 } else { Int.max_value() },
    heading: vec2(blade_angle.cos(), blade_angle.sin()),
  }
}

// Leaves both drives at the far end of their slack, as loading material by hand may.
pub fn Simulator.loosen(edit self) {
  @roller.play = @roller.slack
  @carriage.play = @carriage.slack
}

pub Simulator is Cutter {
  fn is_gripping(self) -> Bool { @has_grip }

  pub fn perform(edit self, signal: Signal) {
    match signal {
      :step(step) => @step(step)
      :lower(wait) => {
        @is_blade_down = true
        @is_scratching = false
        @unrolling_from = @furthest
        @blade_ready_at = @nanoseconds + @profile.blade_time.micros() * 1000
        @cuts.push([@tip()])
        @check_blade()
        @rest(wait)
      }
      :lift(wait) => {
        if @is_blade_down {
          @blade_clear_at = @nanoseconds + @profile.blade_time.micros() * 1000
        }

        @is_blade_down = false
        @rest(wait)
      }
      :idle | :paused => @rest(1ms)
    }
  }
}

// Where the blade's tip is.
pub fn Simulator.tip(self) -> Vec2<F64> {
  vec2(F64(@roller.position), F64(@carriage.position)) - @heading * F64(@profile.blade_offset)
}

fn Simulator.is_blade_rising(self) -> Bool { not @is_blade_down and @nanoseconds < @blade_clear_at }

fn Simulator.is_blade_clear(self) -> Bool { not @is_blade_down and not @is_blade_rising() }

fn Simulator.rest(edit self, wait: Duration) {
  if wait > 0s { @latest_step = none }
  @pass_time(wait.micros() * 1000)
}

fn Simulator.step(edit self, step: Step) {
  @pass_time(step.nanoseconds)
  is_no_faster = @latest_step is some(before) and step.nanoseconds >= before
  @is_in_cut = @is_blade_down or (@is_in_cut and is_no_faster)
  @latest_step = step.nanoseconds

  // Motors that are running can't wait for the blade, but they mustn't start or gain speed.
  if @is_blade_rising() and not @is_in_cut { @report(:set_off_while_lifting) }

  @check_speed(step)
  is_brisk = @roller.would_exceed(@profile.unroll_speed, @nanoseconds)
  x = @roller.turn(step.x, @nanoseconds)
  y = @carriage.turn(step.y, @nanoseconds)
  if @roller.position > @unrolled {
    // The roller can only turn the heavy roll slowly, and without the blade's drag.
    if is_brisk or not @is_blade_clear() { @report(:roll_dragged) }
    @unrolled = @roller.position
  }

  @furthest = max(@furthest, @roller.position)
  if @roller.steps == 0 and @carriage.steps == 0 {
    @furthest = @roller.position
    @unrolling_from = @furthest
  }

  if not @is_blade_clear() and (x != 0 or y != 0) { @drag_blade(vec2(F64(x), F64(y))) }
}

// Has the tip follow a move that the holder has just made.
fn Simulator.drag_blade(edit self, motion: Vec2<F64>) {
  if @is_blade_down {
    if not @has_grip { @report(:cut_without_grip) }
    if @nanoseconds < @blade_ready_at { @report(:moved_while_lowering) }
  } else if not @is_scratching {
    @is_scratching = true
    @scratches.push([@tip() - motion])
  }

  @heading = dragged(@heading, motion, F64(@profile.blade_offset))
  @check_blade()
  tip = @tip()
  edit paths = if @is_blade_down { @cuts } else { @scratches }
  if @keeps_paths { paths[paths.size - 1].push(tip) }
}

// Returns a caster's heading after its holder moves in a straight line. The tip can only move along
// the blade, so it follows a tractrix, which this solves exactly.
fn dragged(heading: Vec2<F64>, motion: Vec2<F64>, offset: F64) -> Vec2<F64> {
  distance = motion.length()
  along = motion / distance
  if offset == 0.0 { return along }

  across = vec2(-along.y, along.x)
  pull = (distance / offset).tanh()
  cosine = heading.dot(along)
  turned = along * (cosine + pull) + across * (heading.dot(across) * (1.0 - pull * pull).sqrt())
  turned / turned.length()
}

fn Simulator.check_speed(edit self, step: Step) {
  limit = if @is_in_cut { @profile.cut_speed } else { @profile.travel_speed }
  is_unrolling =
    @material.is_roll and step.x > 0 and @roller.position >= @unrolling_from and not @is_in_cut
  roller_limit = if is_unrolling { max(limit, @profile.unroll_speed) } else { limit }
  if step.x != 0 and @roller.would_exceed(roller_limit, @nanoseconds) { @report(:too_fast) }
  if step.y != 0 and @carriage.would_exceed(limit, @nanoseconds) { @report(:too_fast) }
}

fn Simulator.check_blade(edit self) {
  is_over_material =
    0 <= @roller.position <= @material.length and 0 <= @carriage.position <= @material.width

  if not is_over_material { @report(:left_material) }
}

fn Simulator.pass_time(edit self, nanoseconds: Int) {
  @nanoseconds += nanoseconds
  if not @roller.tachometer.observe(@roller.steps, @nanoseconds) { @report(:too_abrupt) }
  if not @carriage.tachometer.observe(@carriage.steps, @nanoseconds) { @report(:too_abrupt) }
}

fn Simulator.report(edit self, fault: Fault) {
  if @fault is none { @fault = fault }
}
