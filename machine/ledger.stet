// Notes the cycles of a window's sends and starts, so that the pending messages can be counted at
// the end of each of its cycles, in whatever order the cores ran.
//
// A busy window has millions of them, so they're totalled by cycle. Only a group with all the cores
// goes on for longer than the totals do. It may be idle for any time, so the rest are listed.
//
// Each send and each start is noted once, and by just one of these:
//
//   A message from                     Its send                    Its start
//   a core that's running by itself    Common.send                 Common.start_first
//   a cohort in lockstep               send, in lockstep_steps     Common.start_first
//   the host                           Crew.advance_with_ledger    Common.start_first
//   a lone handler, as a hop           Common.start_hop            Common.start_hop

import ./calendar { Cycle }
import ./layout { longest_window }

// The totals cover any window of several groups, which can't stop early for a ledger to be read.
const most_totals = longest_window

// A ledger is due to be read after this many listed starts and skipped hops. That keeps its lists
// short, and finds an excess in a run that would otherwise go on for ever.
const reading_interval = 2048

// The totals are made this many at a time, so that a short window has few to go through.
const totals_step = 64

// One that isn't open notes nothing.
pub type Ledger {
  pub readonly is_open: Bool,
  pub readonly from: Cycle,
  // The sends less the starts, in each cycle from the window's first.
  totals: List<Int> = [],
  later: Listing = Listing {},
  skipped_hops: Size = 0,
}
  claim @totals.size <= most_totals
  claim every cycle in @later.sends { cycle >= @from + most_totals }
  claim every cycle in @later.starts { cycle >= @from + most_totals }

data Listing { sends: List<Cycle> = [], starts: List<Cycle> = [] }

// For a window that begins at `from`.
pub fn Ledger.new(is_open: Bool = false, from: Cycle = 0) -> Ledger { Ledger { is_open, from } }

// How many entries have to be gone through when it's read.
pub fn Ledger.size(self) -> Int { @totals.size + @later.sends.size + @later.starts.size }

// Whether its group should stop, so that it can be read.
pub inline fn Ledger.is_due(self) -> Bool {
  @is_open and @later.starts.size + @skipped_hops > reading_interval
}

// Empties it for the next window.
pub fn Ledger.reset(edit self, is_open: Bool, from: Cycle) {
  claim every cycle: Cycle { @growth_by(cycle) == 0 }

  @totals.clear()
  @later.sends.clear()
  @later.starts.clear()
  (@is_open, @from, @skipped_hops) = (is_open, from, 0)
}

pub inline fn Ledger.note_sends(edit self, cycle: Cycle, count: Size) {
  claim if @is_open { @has_noted(cycle, count, old self) }

  if @is_open and not @try_add_to_total(cycle, count) { @later.sends.grow_by(count, cycle) }
}

pub inline fn Ledger.note_start(edit self, cycle: Cycle) {
  claim if @is_open { @has_noted(cycle, -1, old self) }

  if @is_open and not @try_add_to_total(cycle, -1) { @later.starts.push(cycle) }
}

// Counts a hop that can't be the first to leave too many messages, and so needn't be noted.
pub inline fn Ledger.skip_hop(edit self) {
  claim @has_noted(@from, 0, old self)

  if @is_open { @skipped_hops += 1 }
}

// Adds to a cycle's total, or returns false if it's too late to have one.
inline fn Ledger.try_add_to_total(edit self, cycle: Cycle, amount: Int) -> Bool {
  claim result == (cycle < @from + most_totals)
  claim @has_noted(cycle, if result { amount } else { 0 }, old self)

  offset = cycle - @from
  if offset >= most_totals { return false }
  if offset >= @totals.size { @totals.grow_to((offset + 1).round_up(totals_step), 0) }
  @totals[offset] += amount
  true
}

pub fn Ledger.add(edit self, other: Ledger) {
  require other.from == @from
  claim every cycle: Cycle {
    @growth_by(cycle) == (old self).growth_by(cycle) + other.growth_by(cycle)
  }

  @totals.grow_to(other.totals.size, 0)
  for offset, amount in other.totals {
    invariant every count in 0..=@totals.size {
      @totals[..count].sum()
        == (old @totals)[..min(count, old @totals.size)].sum()
          + other.totals[..min(count, offset)].sum()
    }

    @totals[offset] += amount
  }

  @later.sends.extend(other.later.sends)
  @later.starts.extend(other.later.starts)
}

// How many more messages are pending at the end of this cycle than before the window.
pub spec fn Ledger.growth_by(self, cycle: Int) -> Int {
  @totals[..(cycle + 1 - @from).clamp(0, @totals.size)].sum() + @later.growth_by(cycle)
}

// Whether there are `amount` more from this cycle on than there were, and as many before it.
spec fn Ledger.has_noted(self, cycle: Int, amount: Int, before: Ledger) -> Bool {
  every last: Cycle {
    @growth_by(last) == before.growth_by(last) + if cycle <= last { amount } else { 0 }
  }
}

spec fn Listing.growth_by(self, cycle: Int) -> Int {
  count_by(@sends, cycle) - count_by(@starts, cycle)
}

spec fn count_by(cycles: [Cycle], last: Int) -> Int { cycles.count(cycle => cycle <= last) }

// The window's first cycle by whose end the sends outnumber the starts by more than `headroom`.
pub fn Ledger.first_excess(take self, headroom: Int) -> Cycle? {
  claim if result is some(cycle) {
    cycle >= old @from and (old self).growth_by(cycle) > headroom
  }

  // No earlier cycle has too many, even for a moment. Before the first send the count only falls.
  claim every cycle: Cycle {
    cycle < old @from
      or (result is some(first) and first <= cycle)
      or (old self).growth_by(cycle) <= headroom
      or (old @totals.size == 0 and count_by(old @later.sends, cycle) == 0)
  }

  var growth = 0
  for offset, amount in @totals {
    invariant growth == @totals[..offset].sum() and (offset == 0 or growth <= headroom)

    growth += amount
    if growth > headroom { return @from + offset }
  }

  (take @later).first_excess(headroom - growth)
}

// The first cycle with a send by whose end the sends outnumber the starts by more than `headroom`.
fn Listing.first_excess(take self, headroom: Int) -> Cycle? {
  claim if result is some(cycle) {
    (old @sends).has(cycle) and (old self).growth_by(cycle) > headroom
  }

  // No earlier cycle has too many, even for a moment. Before the first send the count only falls.
  claim every cycle: Cycle {
    (result is some(first) and first <= cycle)
      or (old self).growth_by(cycle) <= headroom
      or count_by(old @sends, cycle) == 0
  }

  if @sends.size <= headroom { return none }

  @sends.sort()
  @starts.sort()
  proof counts_in_order(old @sends, @sends)
  proof counts_in_order(old @starts, @starts)

  // Once the headroom is used up, each send needs one more start, in its own cycle or before.
  for index in max(headroom, 0)..@sends.size {
    invariant every done in max(headroom, 0)..index {
      done - headroom < @starts.size and @starts[done - headroom] <= @sends[done]
    }

    needed = index - headroom
    if needed >= @starts.size or @starts[needed] > @sends[index] { return @sends[index] }
  }

  none
}

// Once they're sorted, the cycles that are counted come first.
proof fn counts_in_order(cycles: [Cycle], sorted: [Cycle]) {
  require is_permutation(sorted, cycles) and sorted.is_sorted()
  claim every last: Cycle { ends_at(sorted, last, count_by(cycles, last)) } by {
    // Sorting doesn't change the count.
    prove count_by(cycles, last) == count_by(sorted, last)
    counts_a_prefix(sorted, last)
  }
}

spec fn ends_at(sorted: [Cycle], last: Int, count: Int) -> Bool {
  0 <= count <= sorted.size and every index, cycle in sorted { (cycle <= last) == (index < count) }
}

proof fn counts_a_prefix(sorted: [Cycle], last: Int) {
  require sorted.is_sorted()
  claim ends_at(sorted, last, count_by(sorted, last))

  if sorted.size > 0 { counts_a_prefix(sorted[..sorted.size - 1], last) }
}
