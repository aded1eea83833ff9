// The recorded starts of some cores, and how the latest of them are chosen.
//
// A start's age goes by its cycle. Within a cycle, the one on the lower-numbered core is older.
//
// Cores don't run in the order of their cycles, so the oldest start isn't known as each new one is
// added. But one that isn't among the latest `max_starts` of some cores so far can't be among the
// whole machine's in the end. So starts are dropped in batches, and once more for the report.

import ./report { HandlerStart }

pub type StartCount = Int where 0 <= it <= 4_000_000_000

// One core's starts, in order.
pub type Starts = List<HandlerStart>

// Dropping starts visits every core, so it waits for at least this many more for each.
const least_batch = 64

// The starts of consecutive cores.
pub type Recording { lists: List<Starts>, pub readonly size: Int }

pub fn Recording.new(take lists: List<Starts>) -> Recording {
  size = lists.sum(list => list.size)
  Recording { lists, size }
}

pub fn Recording.add(edit self, core: u16, start: HandlerStart, max_starts: StartCount?) {
  @lists[core].push(start)
  @size += 1
  if max_starts is some(limit) and @size > most_held(limit, @lists.size) {
    keep_latest(edit @lists, limit)
    @size = limit
  }
}

pub fn Recording.into_lists(take self) -> List<Starts> { take @lists }

// How many starts this many cores may hold before the oldest are dropped. The ones that are kept
// are copied each time, so a batch is at least as large as they are.
pub fn most_held(limit: StartCount, core_count: Int) -> Int { 2 * limit + least_batch * core_count }

spec fn total(lists: [Starts]) -> Int { lists.sum(list => list.size) }

spec fn is_in_order(list: [HandlerStart]) -> Bool {
  every later in 0..list.size {
    every index in 0..later { list[index].cycle <= list[later].cycle }
  }
}

spec fn are_in_order(lists: [Starts]) -> Bool {
  every list in lists { is_in_order(list) }
}

// Whether `list` is the end of `was`.
spec fn is_end_of(list: [HandlerStart], was: [HandlerStart]) -> Bool {
  list.size <= was.size and list == was[was.size - list.size..]
}

// Drops the oldest of these cores' starts, until no more than `limit` are left.
pub fn keep_latest(edit lists: [Starts], limit: StartCount) {
  // Rule 8: each core is left with the end of its list, and just enough are dropped.
  claim every core, list in lists { is_end_of(list, (old lists)[core]) }
  claim if are_in_order(old lists) { total(lists) == min(limit, total(old lists)) }

  // No start that's dropped is from a later cycle than one that's kept, on any core.
  claim if are_in_order(old lists) {
    every core, was in old lists {
      every index, dropped in was {
        index >= was.size - lists[core].size or every list in lists {
          every kept in list { dropped.cycle <= kept.cycle }
        }
      }
    }
  }

  excess = lists.sum(list => list.size) - limit
  if excess <= 0 { return }

  // Every start before this cycle is dropped, and `ties` of those in it.
  cycle = last_cycle_to_drop(lists, excess)
  var ties = excess - total_before(lists, cycle)
  spec before = lists[..]
  for core, edit list in lists {
    invariant lists[core..] == before[core..]
    invariant if are_in_order(before) {
      every done in 0..core {
        is_cut_at(cycle, before[done], before[done].size - lists[done].size)
      }
    }

    invariant if are_in_order(before) {
      0 <= ties <= sum_before(before[core..], cycle + 1) - sum_before(before[core..], cycle)
        and total(lists) - sum_before(before[core..], cycle) - ties == limit
    }

    older = count_before(list, cycle)
    tied = min(ties, count_before(list, cycle + 1) - older)
    ties -= tied

    // A new list gives up the old one's storage, which this core may never need again.
    if older + tied > 0 { list = copy list[older + tied..] }
  }
}

// Whether the first `count` are from this cycle or before, and the rest from it or after.
spec fn is_cut_at(cycle: Int, list: [HandlerStart], count: Int) -> Bool {
  every index, start in list {
    if index < count { start.cycle <= cycle } else { start.cycle >= cycle }
  }
}

spec fn sum_before(lists: [Starts], cycle: Int) -> Int {
  lists.sum(list => list.count(start => start.cycle < cycle))
}

// The cycle that the last of the oldest `count` starts is in.
fn last_cycle_to_drop(lists: [Starts], count: Int) -> Int {
  proved require 0 < count <= total(lists)
  claim if are_in_order(lists) {
    sum_before(lists, result) < count <= sum_before(lists, result + 1)
  }

  var low = Int.max_value(), high = Int.min_value()
  for core, list in lists {
    invariant if are_in_order(lists) {
      every done in lists[..core] {
        every start in done { low <= start.cycle < high }
      }
    }

    if list.is_empty() { continue }
    (low, high) = (min(low, list[0].cycle), max(high, list[list.size - 1].cycle + 1))
  }

  while high - low > 1 {
    invariant if are_in_order(lists) {
      low < high and sum_before(lists, low) < count <= sum_before(lists, high)
    }

    middle = low + (high - low) / 2
    if total_before(lists, middle) < count { low = middle } else { high = middle }
  }

  low
}

fn total_before(lists: [Starts], cycle: Int) -> Int {
  claim if are_in_order(lists) { result == sum_before(lists, cycle) }

  lists.sum(list => count_before(list, cycle))
}

fn count_before(list: [HandlerStart], cycle: Int) -> Int {
  claim 0 <= result <= list.size
  claim if is_in_order(list) {
    every index, start in list { (start.cycle < cycle) == (index < result) }
  }

  claim if is_in_order(list) { result == list.count(start => start.cycle < cycle) }

  list.partition_point(start => start.cycle < cycle)
}
