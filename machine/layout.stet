// How the cores are divided into groups: runs of consecutive numbers, whose sizes differ by at most
// one.

import ./links { Delay, Links, max_delay, shortest_outside }

// The runtime starts no more threads than this, and each pair of groups costs time in every window.
pub const most_groups = 256

// Groups only learn of each other's faults between windows, and hold their mail until then. So a
// window is no longer than this, even if every delay is.
pub const longest_window = 4096

// Nor are the pending messages counted within a window, and each core may send one in each of its
// cycles. So on a machine of more than 2,048 cores it's shorter still.
const most_sends = 2048 * longest_window

pub type Layout {
  pub readonly group_count: Size,
  pub readonly group_of: List<u8>,
  // The shortest delay between two cores in different groups, up to those limits.
  pub readonly window: Delay,
}
  claim @window <= longest_window and @window * @group_of.size <= most_sends
  claim @group_count >= 1 and every group in @group_of { group < @group_count }
  claim every later in 0..@group_of.size {
    every id in 0..later { @group_of[id] <= @group_of[later] }
  }

// Whether its window is no longer than any of this machine's delays between two of its groups.
pub spec fn Layout.suits(self, network: Links) -> Bool {
  @group_of.size == network.rows.size and every sender in 0..network.rows.size {
    is_safe(@window, network.rows[sender], @group_of[sender], @group_of)
  }
}

spec fn is_safe(window: Int, row: [Delay], group: u8, group_of: [u8]) -> Bool {
  every receiver in 0..min(row.size, group_of.size) {
    group_of[receiver] == group or window <= row[receiver]
  }
}

pub fn Layout.new(network: Links, group_count: Size) -> Layout {
  require 1 <= group_count <= min(network.core_count(), most_groups)
  claim result.suits(network)

  core_count = network.core_count()
  group_of = List.filled_by(core_count, id => u8(id * group_count / core_count))
  longest = Delay(min(longest_window, most_sends / core_count))
  window = min(shortest_between_groups(network.rows, group_of), longest)

  Layout { group_count, window, group_of }
}

pub fn Layout.first_core(self, group: Int) -> Int {
  claim 0 <= result <= @group_of.size
    and every id, each in @group_of { (each < group) == (id < result) }

  @group_of.partition_point(each => each < group)
}

fn shortest_between_groups(rows: [List<Delay>], group_of: [u8]) -> Delay {
  require group_of.size == rows.size
  claim every sender in 0..rows.size { is_safe(result, rows[sender], group_of[sender], group_of) }

  // The sender's group is `first..end`.
  var shortest: Delay = max_delay, first = 0, end = 0
  for sender, row in rows {
    invariant 0 <= first <= sender <= end <= group_of.size
    invariant every other in first..end { group_of[other] == group_of[first] }

    if sender == end { first = sender }
    while end < group_of.size and group_of[end] == group_of[sender] { end += 1 }
    shortest = min(shortest, shortest_outside(row, first, end))
  }

  shortest
}
