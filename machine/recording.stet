// The recorded starts of some cores, and how the latest of them are chosen.
//
// A start's age goes by its cycle. Within a cycle, the one on the lower-numbered core is older.
//
// Cores don't run in the order of their cycles, so the oldest start isn't known as each new one is
// added. But one that isn't among the latest `max_starts` of some cores so far can't be among the
// whole machine's in the end. So starts are dropped in batches, and once more for the report.

import ./report { HandlerStart }

pub type StartCount = Int where 0 <= it <= 4_000_000_000

// One core's starts, in order.
pub type Starts = List<HandlerStart>

// Dropping starts visits every core, so it waits for at least this many more for each.
const least_batch = 64

// The starts of consecutive cores.
pub type Recording { lists: List<Starts>, pub readonly size: Int }

pub fn Recording.new(take lists: List<Starts>) -> Recording {
  size = lists.sum(list => list.size)
  Recording { lists, size }
}

pub fn Recording.add(edit self, core: u16, start: HandlerStart, max_starts: StartCount?) {
  @lists[core].push(start)
  @size += 1
  if max_starts is some(limit) and @size > most_held(limit, @lists.size) {
    keep_latest(edit @lists, limit)
    @size = limit
  }
}

pub fn Recording.into_lists(take self) -> List<Starts> { take @lists }

// How many starts this many cores may hold before the oldest are dropped. The ones that are kept
// are copied each time, so a batch is at least as large as they are.
pub fn most_held(limit: StartCount, core_count: Int) -> Int { 2 * limit + least_batch * core_count }

// Drops the oldest of these cores' starts, until no more than `limit` are left.
pub fn keep_latest(edit lists: [Starts], limit: StartCount) {
  excess = lists.sum(list => list.size) - limit
  if excess <= 0 { return }

  // Every start before this cycle is dropped, and `ties` of those in it.
  cycle = last_cycle_to_drop(lists, excess)
  var ties = excess - total_before(lists, cycle)
  for edit list in lists {
    older = count_before(list, cycle)
    tied = min(ties, count_before(list, cycle + 1) - older)
    ties -= tied

    // A new list gives up the old one's room, which this core may never need again.
    if older + tied > 0 { list = copy list[older + tied..] }
  }
}

// The cycle that the last of the oldest `count` starts is in.
fn last_cycle_to_drop(lists: [Starts], count: Int) -> Int {
  var low = Int.max_value(), high = Int.min_value()
  for list in lists {
    if list.is_empty() { continue }
    (low, high) = (min(low, list[0].cycle), max(high, list[list.size - 1].cycle + 1))
  }

  while high - low > 1 {
    middle = low + (high - low) / 2
    if total_before(lists, middle) < count { low = middle } else { high = middle }
  }

  low
}

fn total_before(lists: [Starts], cycle: Int) -> Int { lists.sum(list => count_before(list, cycle)) }

fn count_before(list: [HandlerStart], cycle: Int) -> Int {
  list.partition_point(start => start.cycle < cycle)
}
