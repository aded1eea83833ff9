// How long a message takes from each core to each other one.

// A message names a core in 16 bits. The delays of that many cores already fill 16 GiB.
pub const max_cores = 1 << 16
pub const max_delay = 0xffff_ffff

// With no delay, a core could act on a message in the cycle that it's sent, and no two cores could
// be advanced apart.
pub type Delay = u32 where it >= 1

// The machine's cores, and the delay in cycles for each ordered pair of them.
pub type Links {
  // The delay from one core to another is `rows[sender][receiver]`.
  pub readonly rows: List<List<Delay>>,
  // The shortest delay between two different cores, or `max_delay` if there's only one core.
  pub readonly shortest_delay: Delay,
}
  claim 1 <= @rows.size <= max_cores and is_square(@rows)
  claim is_lower_bound(@shortest_delay, @rows)

pub spec fn Links.has_delay(self, sender: Int, receiver: Int, delay: Int) -> Bool {
  0 <= sender < @rows.size
    and 0 <= receiver < @rows[sender].size
    and @rows[sender][receiver] == delay
}

pub spec fn is_square(rows: [List<Delay>]) -> Bool {
  every row in rows { row.size == rows.size }
}

pub spec fn is_lower_bound(bound: Int, rows: [List<Delay>]) -> Bool {
  every sender in 0..rows.size {
    every receiver in 0..rows[sender].size { sender == receiver or bound <= rows[sender][receiver] }
  }
}

// Why delays were refused.
pub type BadLinks =
  | bad_core_count
  | not_square(Int)      // Holds the row that has the wrong size.
  | bad_delay(Int, Int)  // Holds the sender and the receiver.

BadLinks is Shown {
  fn text(self) -> Text {
    match self {
      :bad_core_count => "a machine needs from 1 to {max_cores} cores"
      :not_square(row) => "row {row} doesn't have one delay for each core"
      :bad_delay(sender, receiver) => {
        "the delay from core {sender} to core {receiver} isn't from 1 to {max_delay} cycles"
      }
    }
  }
}

// Asks `delay(sender, receiver)` once for each pair of cores, including a core and itself.
pub fn Links.from_function(core_count: Int, delay: fn(Int, Int) -> Int) -> Links fails BadLinks {
  claim if succeeds { result.rows.size == core_count }
  claim if succeeds {
    every sender in 0..core_count {
      every receiver in 0..core_count { result.rows[sender][receiver] == delay(sender, receiver) }
    }
  }

  if not (1 <= core_count <= max_cores) { fail :bad_core_count }
  var rows = List<List<Delay>>()
  for sender in 0..core_count {
    var row = List<Delay>.filled(core_count, 1)
    for receiver, edit cycles in row {
      cycles = to_delay(delay(sender, receiver)) else fail :bad_delay(sender, receiver)
    }

    rows.push(row)
  }

  Links { shortest_delay: shortest_between_cores(rows), rows }
}

// Takes the delay from one core to another from `rows[sender][receiver]`.
pub fn Links.from_table(rows: [List<Int>]) -> Links fails BadLinks {
  claim if succeeds {
    every sender, row in rows {
      every receiver, delay in row { result.has_delay(sender, receiver, delay) }
    }
  }

  if rows.find_where(row => row.size != rows.size) is some(row) { fail :not_square(row) }
  Links.from_function(rows.size, (sender, receiver) => rows[sender][receiver])
}

// Every message takes the same time.
pub fn Links.uniform(core_count: Int, delay: Int) -> Links fails BadLinks {
  claim if succeeds {
    result.rows.size == core_count and every row in result.rows { row.all(each => each == delay) }
  }

  Links.from_function(core_count, (_, _) => delay)
}

// A grid whose cores are numbered row by row. A message takes `base` cycles, and `per_hop` more for
// each step along a row or a column.
pub fn Links.mesh(width: u16, height: u16, base: u32, per_hop: u32) -> Links fails BadLinks {
  core_count: Int = width * height
  if not (1 <= core_count <= max_cores) { fail :bad_core_count }
  places = List.filled_by(core_count, id => (u16(id % width), u16(id / width)))
  Links.from_function(core_count, (sender, receiver) => {
    across = (Int(places[sender].0) - places[receiver].0).abs()
    down = (Int(places[sender].1) - places[receiver].1).abs()
    (across + down) * per_hop + base
  })
}

pub fn Links.core_count(self) -> Size { @rows.size }

fn to_delay(cycles: Int) -> Delay? { Delay.of(try u32.of(cycles)) }

// A core's delay to itself doesn't count, since those messages go straight into its own inbox.
fn shortest_between_cores(rows: [List<Delay>]) -> Delay {
  claim is_lower_bound(result, rows)

  var shortest: Delay = max_delay
  for sender, row in rows {
    shortest = min(shortest, shortest_outside(row, sender, sender + 1))
  }

  shortest
}

// The shortest delay in a sender's row, leaving out the receivers in `first..end`.
pub fn shortest_outside(row: [Delay], first: Size, end: Size) -> Delay {
  claim every receiver in 0..row.size { first <= receiver < end or result <= row[receiver] }

  min(shortest_of(row[..first]), shortest_of(row[end..]))
}

simd fn shortest_of(delays: [Delay]) -> Delay {
  claim every delay in delays { result <= delay }

  var shortest: Delay = max_delay
  for delay in delays { shortest = min(shortest, delay) }
  shortest
}
