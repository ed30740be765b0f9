// The device's tiny buffer of moves. It looks ahead, so that the motors run from one move into the
// next as fast as they may, and can always stop by the end of the last.

import ./geometry { Point, home }
import ./ramp { Bearing, Level, Ramp }

pub const capacity = 16

pub type Action = move | lower | lift

pub data Slot {
  action: Action,

  // Where the motors are afterward, and how many steps that takes.
  to: Point,
  steps: Int = 0,

  // The highest level for the move itself, and for the corner at its start.
  top: Level = 0,
  corner: Level = 0,

  // The highest level at its start from which everything after it can be obeyed.
  entry: Level = 0,
}

pub type Buffer {
  ring: [Slot; capacity] = [Slot { action: :lift, to: home }; capacity],
  first: Int = 0,
  pub readonly size: Int = 0,

  // Where the motors will be once the buffer is empty.
  pub readonly end: Point,

  // The latest move and its top level, unless the blade was switched after it.
  latest: (Bearing, Level)? = none,
} where 0 <= first < capacity and 0 <= size <= capacity

pub fn Buffer.new(start: Point) -> Buffer { Buffer { end: start } }

// The highest level that the motors may have when they come to the first slot.
pub fn Buffer.entry(self) -> Level {
  if @size == 0 { 0 } else { @ring[@first].entry }
}

// Adds a straight move, unless the motors would already be there.
pub fn Buffer.push_move(edit self, to: Point, top: Level, ramp: Ramp) {
  require @size < capacity

  if to == @end { return }
  bearing = Bearing(@end, to)
  corner: Level = match @latest {
    some((before, top_before)) => ramp.corner_level(before, bearing, min(top_before, top))
    none => 0
  }

  @ring[@place(@size)] = Slot { action: :move, to, steps: @end.steps_to(to), top, corner }
  @size += 1
  @end = to
  @latest = (bearing, top)
  @look_ahead()
}

// Adds a stop, at which the blade is lowered or lifted.
pub fn Buffer.push_blade(edit self, is_down: Bool) {
  require @size < capacity

  @ring[@place(@size)] = Slot { action: if is_down { :lower } else { :lift }, to: @end }
  @size += 1
  @latest = none
}

pub fn Buffer.pop(edit self) -> Slot? {
  if @size == 0 { return none }
  slot = @ring[@first]
  @first = @place(1)
  @size -= 1
  slot
}

// A new move leaves more room to stop in, so this raises the entry levels, from the back.
fn Buffer.look_ahead(edit self) {
  var exit: Level = 0
  for index in reverse 0..@size {
    edit slot = @ring[@place(index)]
    entry = min(slot.corner, exit + slot.steps)
    if entry == slot.entry { return }  // So the slots before this one can't change either.
    slot.entry = entry
    exit = entry
  }
}

fn Buffer.place(self, index: Size) -> Size { (@first + index) % capacity }
