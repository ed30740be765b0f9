import ./machine { Profile }

const usual = Ramp.new(Profile {})

test "each move in a straight run leaves more room to stop in, up to the top level" {
  limit = 7757  // This is level 250.
  var buffer = Buffer(home)
  buffer.push_move(Point { x: 100, y: 0 }, limit, usual)
  _ = buffer.pop()
  var entries = [buffer.entry()] + List<Level>()
  for x in [200, 300, 400] {
    buffer.push_move(Point { x, y: 0 }, limit, usual)
    entries.push(buffer.entry())
  }

  expect entries == [0, 100, 200, 250]
}

type Near = Int where 0 <= it <= 40
type Change = move(Near, Near, u8) | run_on(Near) | blade(Bool) | pop

// Works out the entry level from nothing but a plain list of what's waiting.
fn plain_entry(slots: [Slot]) -> Int {
  limits = List.filled_by(slots.size, i => slots[i].corner + slots[..i].sum(slot => slot.steps))
  (limits + [slots.sum(slot => slot.steps)]).min() else panic("the list has an item")
}

test "the ring agrees with a plain list" (changes: List<Change>) {
  var buffer = Buffer(home), waiting = List<Slot>()
  for change in changes + changes + changes {
    if change is :pop or buffer.size == capacity {
      expect buffer.pop()?.to == waiting.first()?.to
      if not waiting.is_empty() { waiting.remove(0) }
    }

    match change {
      :move(x, y, pace) => buffer.push_move(Point { x, y }, 400 + 30 * Int(pace), usual)
      :run_on(x) => buffer.push_move(Point { ..buffer.end, x: buffer.end.x + x }, 7000, usual)
      :blade(is_down) => buffer.push_blade(is_down)
      :pop => {}
    }

    if buffer.size > waiting.size { waiting.push(buffer.ring[buffer.place(waiting.size)]) }
    expect buffer.entry() == plain_entry(waiting)
  }
}
