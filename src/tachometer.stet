// Judges from a motor's steps alone whether its speed changes faster than it can follow.
//
// A motor's speed may change by `jump + acceleration * t` in any time t. So the distances that it
// covers in two windows of length t, one after the other, differ by at most t times that.

import ./machine { Profile }

const sample_nanoseconds = 4_000_000

// In samples. The short window shows a sudden jump, and the long one a ramp that's too steep.
const windows = [1, 4, 16]
const history_size = 64

// A motor is up to 1.5 steps from the smooth motion that it stands for, and a comparison of two
// windows counts that four times.
const rounding_steps = 6.0

pub type Tachometer {
  jump: F64,
  acceleration: F64,

  // A ring of the motor's latest positions, which starts out at rest.
  history: [Int; history_size] = [0; history_size],
  samples: Int = 0,
}

pub fn Tachometer.new(profile: Profile) -> Tachometer {
  Tachometer { jump: F64(2 * profile.start_speed), acceleration: F64(profile.acceleration) }
}

// Records that the motor has stayed at `position` until this time. Returns false if it couldn't
// have moved as it did.
pub fn Tachometer.observe(edit self, position: Int, nanoseconds: Int) -> Bool {
  var is_smooth = true
  while @samples * sample_nanoseconds < nanoseconds {
    @samples += 1
    @history[@samples % history_size] = position
    if not windows.all(window => @is_smooth_over(window)) { is_smooth = false }
  }

  is_smooth
}

fn Tachometer.is_smooth_over(self, window: Int) -> Bool {
  recent = @position_ago(0) - @position_ago(window)
  earlier = @position_ago(window) - @position_ago(2 * window)
  seconds = F64(window * sample_nanoseconds) / 1e9
  F64((recent - earlier).abs()) <= seconds * (@jump + @acceleration * seconds) + rounding_steps
}

fn Tachometer.position_ago(self, samples: Int) -> Int {
  @history[(@samples - samples).floor_mod(history_size)]
}
