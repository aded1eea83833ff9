// Lists the cycles of a window's sends and starts, so that the pending messages can be counted at
// the end of each of its cycles, in whatever order the cores ran.

import ./calendar { Cycle }

// One that isn't open notes nothing.
pub data Ledger { is_open: Bool = false, sends: List<Cycle> = [], starts: List<Cycle> = [] }

// How many entries have to be gone through when it's read.
pub fn Ledger.size(self) -> Int { @sends.size + @starts.size }

// Empties it for the next window.
pub fn Ledger.reset(edit self, is_open: Bool) {
  @is_open = is_open
  @sends.clear()
  @starts.clear()
}

pub inline fn Ledger.note_sends(edit self, cycle: Cycle, count: Size) {
  if @is_open { @sends.grow_by(count, cycle) }
}

pub inline fn Ledger.note_start(edit self, cycle: Cycle) {
  if @is_open { @starts.push(cycle) }
}

pub fn Ledger.add(edit self, other: Ledger) {
  @sends.extend(other.sends)
  @starts.extend(other.starts)
}

// How many more messages are pending at the end of this cycle than before the window.
pub spec fn Ledger.growth_by(self, cycle: Int) -> Int {
  count_by(@sends, cycle) - count_by(@starts, cycle)
}

spec fn count_by(cycles: [Cycle], last: Int) -> Int { cycles.count(cycle => cycle <= last) }

// The first cycle with a send by whose end the sends outnumber the starts by more than `room`.
pub fn Ledger.first_excess(take self, room: Int) -> Cycle? {
  claim if result is some(cycle) {
    (old @sends).has(cycle) and (old self).growth_by(cycle) > room
  }

  // No earlier cycle has too many, even for a moment. Before the first send the count only falls.
  claim every cycle: Cycle {
    (result is some(first) and first <= cycle)
      or (old self).growth_by(cycle) <= room
      or count_by(old @sends, cycle) == 0
  }

  if @sends.size <= room { return none }

  @sends.sort()
  @starts.sort()
  proof counts_in_order(old @sends, @sends)
  proof counts_in_order(old @starts, @starts)

  // Once the room is used up, each send needs one more start, in its own cycle or before.
  for index in max(room, 0)..@sends.size {
    invariant every done in max(room, 0)..index {
      done - room < @starts.size and @starts[done - room] <= @sends[done]
    }

    needed = index - room
    if needed >= @starts.size or @starts[needed] > @sends[index] { return @sends[index] }
  }

  none
}

// Once they're sorted, the cycles that are counted come first.
proof fn counts_in_order(cycles: [Cycle], sorted: [Cycle]) {
  require is_permutation(sorted, cycles) and sorted.is_sorted()
  claim every last: Cycle { ends_at(sorted, last, count_by(cycles, last)) } by {
    // Sorting doesn't change the count.
    prove count_by(cycles, last) == count_by(sorted, last)
    counts_a_prefix(sorted, last)
  }
}

spec fn ends_at(sorted: [Cycle], last: Int, count: Int) -> Bool {
  0 <= count <= sorted.size and every index, cycle in sorted { (cycle <= last) == (index < count) }
}

proof fn counts_a_prefix(sorted: [Cycle], last: Int) {
  require sorted.is_sorted()
  claim ends_at(sorted, last, count_by(sorted, last))

  if sorted.size > 0 { counts_a_prefix(sorted[..sorted.size - 1], last) }
}
