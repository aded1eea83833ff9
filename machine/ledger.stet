// Lists the cycles of a window's sends and starts, so that the pending messages can be counted at
// the end of each of its cycles, in whatever order the cores ran.

import ./calendar { Cycle }

// One that isn't open notes nothing.
pub data Ledger { is_open: Bool = false, sends: List<Cycle> = [], starts: List<Cycle> = [] }

// Empties it for the next window.
pub fn Ledger.reset(edit self, is_open: Bool) {
  @is_open = is_open
  @sends.clear()
  @starts.clear()
}

pub inline fn Ledger.note_sends(edit self, cycle: Cycle, count: Size) {
  if @is_open { @sends.grow_by(count, cycle) }
}

pub inline fn Ledger.note_start(edit self, cycle: Cycle) {
  if @is_open { @starts.push(cycle) }
}

pub fn Ledger.add(edit self, other: Ledger) {
  @sends.extend(other.sends)
  @starts.extend(other.starts)
}

// The first cycle with a send by whose end the sends outnumber the starts by more than `room`.
pub fn Ledger.first_excess(take self, room: Int) -> Cycle? {
  if @sends.size <= room { return none }

  @sends.sort()
  @starts.sort()

  // Once the room is used up, each send needs one more start, in its own cycle or before.
  for index in max(room, 0)..@sends.size {
    needed = index - room
    if needed >= @starts.size or @starts[needed] > @sends[index] { return @sends[index] }
  }

  none
}
