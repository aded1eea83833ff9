// Looks up the delay of a send.
//
// A thousand cores have 4 MB of delays, so a lookup in the table usually misses the host's caches.
// But most machines are regular, and a few kilobytes then say the same.

import ./links { Delay, Links, is_square }

pub type Delays { pub readonly links: read Links, pattern: Pattern? }
  claim if @pattern is some(pattern) { pattern.matches(@links.rows) }

type Pattern { sender_keys: List<u32>, receiver_keys: List<u32>, delays: List<Delay> }

spec fn Pattern.gives(self, sender: Int, receiver: Int, delay: Delay) -> Bool {
  0 <= sender < @sender_keys.size
    and 0 <= receiver < @receiver_keys.size
    and @sender_keys[sender] + @receiver_keys[receiver] < @delays.size
    and @delays[@sender_keys[sender] + @receiver_keys[receiver]] == delay
}

spec fn Pattern.matches(self, rows: [List<Delay>]) -> Bool {
  @sender_keys.size == rows.size
    and @receiver_keys.size == rows.size
    and every sender in 0..rows.size {
      every receiver in 0..rows[sender].size { @gives(sender, receiver, rows[sender][receiver]) }
    }
}

pub fn Delays.of(links: read Links) -> Delays {
  claim result.links == links

  Delays { links, pattern: find_clusters(links.rows) else find_grid(links.rows) }
}

pub inline fn Delays.between(self, sender: u16, receiver: u16) -> Delay {
  claim @links.has_delay(sender, receiver, result)

  pattern = @pattern else return @links.rows[sender][receiver]
  pattern.delays[Int(pattern.sender_keys[sender]) + pattern.receiver_keys[receiver]]
}

// More rows than this wouldn't fit in a cache either.
const most_clusters = 128

// Finds runs of senders whose rows are the same, as the cores of a chip have.
fn find_clusters(rows: [List<Delay>]) -> Pattern? {
  proved require is_square(rows)
  claim if result is some(pattern) { pattern.matches(rows) }

  firsts = List.filled_by(rows.size, sender => sender == 0 or rows[sender] != rows[sender - 1])
  if firsts.count(is_first => is_first) > min(rows.size / 8, most_clusters) { return none }

  var sender_keys = List<u32>(), delays = List<Delay>()
  for sender, row in rows {
    invariant sender == 0 or sender_keys[sender - 1] + rows.size == delays.size
    invariant every done in 0..sender {
      sender_keys[done] + rows.size <= delays.size and every receiver in 0..rows.size {
        delays[sender_keys[done] + receiver] == rows[done][receiver]
      }
    }

    if firsts[sender] { delays.extend(row) }
    sender_keys.push(u32(delays.size - row.size))
  }

  Pattern { sender_keys, receiver_keys: List.filled_by(rows.size, id => u32(id)), delays }
}

// Finds a grid in which a delay depends only on how far across and down the receiver is.
fn find_grid(rows: [List<Delay>]) -> Pattern? {
  proved require is_square(rows)
  claim if result is some(pattern) { pattern.matches(rows) }

  for width in reverse 2..=rows.size {
    if rows.size % width == 0 and as_grid(rows, width) is some(pattern) { return pattern }
  }

  none
}

fn as_grid(rows: [List<Delay>], width: Size) -> Pattern? {
  proved require is_square(rows) and width >= 1 and rows.size % width == 0
  claim if result is some(pattern) { pattern.matches(rows) }

  // The pattern is a grid of twice the width and height, with the sender at its center.
  receiver_keys = List.filled_by(rows.size, id => u32(id / width * 2 * width + id % width))
  center = receiver_keys[rows.size - 1]
  sender_keys = receiver_keys.map(key => center - key)

  // Between them, the four corners send in every direction and to every distance.
  var delays = List<Delay>.filled(2 * center + 1, 1)
  for corner in [0, width - 1, rows.size - width, rows.size - 1] {
    for receiver, key in receiver_keys {
      delays[sender_keys[corner] + key] = rows[corner][receiver]
    }
  }

  pattern = Pattern { sender_keys, receiver_keys, delays }
  for sender, row in rows {
    if not pattern.has_row(sender, row, width) { return none }
  }

  pattern
}

// Compares a row of the table with the pattern, `width` receivers at a time.
fn Pattern.has_row(self, sender: Size, row: [Delay], width: Size) -> Bool {
  proved require width >= 1 and row.size == @receiver_keys.size
  proved require every id, key in @receiver_keys { key == id / width * 2 * width + id % width }
  claim if result {
    every receiver in 0..row.size { @gives(sender, receiver, row[receiver]) }
  }

  for line in 0..row.size.ceil_div(width) {
    first = line * width
    at = @sender_keys[sender] + @receiver_keys[first]
    if row[first..][..width] != @delays[at..][..width] { return false }
  }

  true
}
