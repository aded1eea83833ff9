// The recorded starts of some cores, and how the latest of them are chosen.
//
// A start's age goes by its cycle. Within a cycle, the one on the lower-numbered core is older.

import ./report { HandlerStart }

pub type StartCount = Int where 0 <= it <= 4_000_000_000

// One core's starts, in order.
pub type Starts = List<HandlerStart>

// Drops the oldest of these cores' starts, until no more than `limit` are left.
pub fn keep_latest(edit lists: [Starts], limit: StartCount) {
  excess = lists.sum(list => list.size) - limit
  if excess <= 0 { return }

  // Every start before this cycle is dropped, and `ties` of those in it.
  cycle = last_cycle_to_drop(lists, excess)
  var ties = excess - total_before(lists, cycle)
  for edit list in lists {
    older = count_before(list, cycle)
    tied = min(ties, count_before(list, cycle + 1) - older)
    ties -= tied

    // A new list gives up the old one's room, which this core may never need again.
    if older + tied > 0 { list = copy list[older + tied..] }
  }
}

// The cycle that the last of the oldest `count` starts is in.
fn last_cycle_to_drop(lists: [Starts], count: Int) -> Int {
  var low = Int.max_value(), high = Int.min_value()
  for list in lists {
    if list.is_empty() { continue }
    (low, high) = (min(low, list[0].cycle), max(high, list[list.size - 1].cycle + 1))
  }

  while high - low > 1 {
    middle = low + (high - low) / 2
    if total_before(lists, middle) < count { low = middle } else { high = middle }
  }

  low
}

fn total_before(lists: [Starts], cycle: Int) -> Int { lists.sum(list => count_before(list, cycle)) }

fn count_before(list: [HandlerStart], cycle: Int) -> Int {
  list.partition_point(start => start.cycle < cycle)
}
