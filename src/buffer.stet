// The device's tiny buffer of moves. It looks ahead, so that the motors run from one move into the
// next as fast as they may, and can always stop by the end of the last.

import ./geometry { Bounds, Point, home, steps_between }
import ./machine { Speed }
import ./ramp { Bearing, Level, Limit, Ramp }

pub const capacity = 16

pub type Action = move(Limit) | lower | lift

pub data Slot {
  action: Action,

  // Where the motors are before and after, and how many steps that takes.
  from: Point,
  to: Point,
  steps: Int = 0,

  // The highest level for the corner at its start.
  corner: Level = 0,

  // The highest level at its start from which everything after it can be obeyed.
  entry: Level = 0,
}

pub type Buffer {
  ring: [Slot; capacity] = [Slot { action: :lift, from: home, to: home }; capacity],
  first: Int = 0,
  pub readonly size: Int = 0,

  // Where the motors will be once the buffer is empty.
  pub readonly end: Point,

  // The latest move and its speed limit, unless the blade was switched after it.
  latest: (Bearing, Limit)? = none,
} where 0 <= first < capacity and 0 <= size <= capacity
  claim every index in 0..@size {
    @slot(index).leads_to(@start_of(index + 1), @entry_of(index + 1))
  }

spec fn Buffer.slot(self, index: Int) -> Slot { @ring[(@first + index).floor_mod(capacity)] }

pub spec fn Buffer.start_of(self, index: Int) -> Point {
  if index < @size { @slot(index).from } else { @end }
}

// The motors have to be at rest after the last slot.
pub spec fn Buffer.entry_of(self, index: Int) -> Int {
  if index < @size { @slot(index).entry } else { 0 }
}

pub spec fn Buffer.starts_with_lift(self) -> Bool { @size > 0 and @slot(0).action is :lift }

pub spec fn Buffer.never_lowers(self) -> Bool {
  every index in 0..@size { @slot(index).action is not :lower }
}

// Whether a slot ends at `next`, and is long enough to slow down in from its entry level to `exit`.
pub spec fn Slot.leads_to(self, next: Point, exit: Int) -> Bool {
  @to == next
    and @steps == steps_between(@from, @to)
    and @entry <= @corner
    and @entry <= @steps + exit
    and if @action is :move(limit) {
      @steps > 0 and @corner <= limit.top
    } else {
      @steps == 0 and @corner == 0
    }
}

pub spec fn Buffer.stays_in(self, area: Bounds) -> Bool {
  area.has(@end) and every index in 0..@size { area.has(@slot(index).from) }
}

// Whether the same slots are waiting, apart from their entry levels.
spec fn Buffer.has_path_of(self, other: Buffer) -> Bool {
  @size == other.size and @end == other.end and every index in 0..@size {
    @slot(index).from == other.slot(index).from and @slot(index).action == other.slot(index).action
  }
}

pub fn Buffer.new(start: Point) -> Buffer { Buffer { end: start } }

// The highest level that the motors may have when they come to the first slot.
pub fn Buffer.entry(self) -> Level {
  if @size == 0 { 0 } else { @ring[@first].entry }
}

// Adds a straight move at up to this speed, unless the motors would already be there.
pub fn Buffer.push_move(edit self, to: Point, speed: Speed, ramp: Ramp) {
  require @size < capacity
  claim @end == to and @start_of(0) == (old self).start_of(0) and @size <= old @size + 1
  claim @entry_of(0) >= (old self).entry_of(0)
  claim if (old self).starts_with_lift() { @starts_with_lift() }
  claim if (old self).never_lowers() { @never_lowers() }
  claim every area: Bounds {
    if (old self).stays_in(area) and area.has(to) { @stays_in(area) }
  }

  if to == @end { return }
  bearing = Bearing(@end, to)
  limit = ramp.limit(speed)
  corner: Level = match @latest {
    some((before, limit_before)) =>
      ramp.corner_level(before, bearing, limit.level_shared_with(limit_before))
    none => 0
  }

  steps = @end.steps_to(to)
  @ring[@place(@size)] = Slot { action: :move(limit), from: @end, to, steps, corner }
  @size += 1
  @end = to
  @latest = (bearing, limit)
  @look_ahead()
}

// Adds a stop, at which the blade is lowered or lifted.
pub fn Buffer.push_blade(edit self, is_down: Bool) {
  require @size < capacity
  claim @end == old @end and @start_of(0) == (old self).start_of(0) and @size == old @size + 1
  claim @entry_of(0) == (old self).entry_of(0)
  claim if (old self).never_lowers() and not is_down { @never_lowers() }
  claim every area: Bounds {
    if (old self).stays_in(area) { @stays_in(area) }
  }

  @ring[@place(@size)] = Slot { action: if is_down { :lower } else { :lift }, from: @end, to: @end }
  @size += 1
  @latest = none
}

pub fn Buffer.pop(edit self) -> Slot? {
  claim @end == old @end and (result is none) == (old @size == 0)
  claim if (old self).never_lowers() { @never_lowers() and result?.action != :lower }
  claim if result is some(slot) {
    slot.from == (old self).start_of(0)
      and slot.entry == (old self).entry_of(0)
      and slot.leads_to(@start_of(0), @entry_of(0))
  } else {
    @size == 0
  }

  claim every area: Bounds {
    if (old self).stays_in(area) { @stays_in(area) }
  }

  if @size == 0 { return none }
  slot = @ring[@first]
  @first = @place(1)
  @size -= 1
  slot
}

// A new move leaves more room to stop in, so this raises the entry levels, from the back.
fn Buffer.look_ahead(edit self) {
  claim @has_path_of(old self) and @entry_of(0) >= (old self).entry_of(0)

  var exit: Level = 0
  for index in reverse 0..@size {
    invariant exit == @entry_of(index)

    // A raised entry still leaves room to slow down, and only gives the slot before it more.
    invariant every i in 0..@size { @slot(i).leads_to(@start_of(i + 1), @entry_of(i + 1)) }

    edit slot = @ring[@place(index)]
    entry = min(slot.corner, exit + slot.steps)
    if entry == slot.entry { return }  // So the slots before this one can't change either.
    slot.entry = entry
    exit = entry
  }
}

fn Buffer.place(self, index: Size) -> Size { (@first + index) % capacity }
