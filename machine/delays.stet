// Looks up the delay of a send.
//
// A thousand cores have 4 MB of delays, so a lookup in the table usually misses the host's caches.
// But most machines are regular, and a few kilobytes then say the same.

import ./links { Delay, Links }

pub type Delays { pub readonly links: read Links, pattern: Pattern? }

type Pattern { sender_keys: List<u32>, receiver_keys: List<u32>, delays: List<Delay> }

pub fn Delays.of(links: read Links) -> Delays {
  Delays { links, pattern: find_clusters(links.rows) else find_grid(links.rows) }
}

pub inline fn Delays.between(self, sender: u16, receiver: u16) -> Delay {
  pattern = @pattern else return @links.rows[sender][receiver]
  pattern.delays[Int(pattern.sender_keys[sender]) + pattern.receiver_keys[receiver]]
}

// More rows than this wouldn't fit in a cache either.
const most_clusters = 128

// Finds runs of senders whose rows are the same, as the cores of a chip have.
fn find_clusters(rows: [List<Delay>]) -> Pattern? {
  firsts = List.filled_by(rows.size, sender => sender == 0 or rows[sender] != rows[sender - 1])
  if firsts.count(is_first => is_first) > min(rows.size / 8, most_clusters) { return none }

  var sender_keys = List<u32>(), delays = List<Delay>()
  for sender, row in rows {
    if firsts[sender] { delays.extend(row) }
    sender_keys.push(u32(delays.size - row.size))
  }

  Pattern { sender_keys, receiver_keys: List.filled_by(rows.size, id => u32(id)), delays }
}

// Finds a grid in which a delay depends only on how far across and down the receiver is.
fn find_grid(rows: [List<Delay>]) -> Pattern? {
  for width in reverse 2..=rows.size {
    if rows.size % width == 0 and as_grid(rows, width) is some(pattern) { return pattern }
  }

  none
}

fn as_grid(rows: [List<Delay>], width: Size) -> Pattern? {
  // The pattern is a grid of twice the width and height, with the sender at its center.
  receiver_keys = List.filled_by(rows.size, id => u32(id / width * 2 * width + id % width))
  center = receiver_keys[rows.size - 1]
  sender_keys = receiver_keys.map(key => center - key)

  // Between them, the four corners send in every direction and to every distance.
  var delays = List<Delay>.filled(2 * center + 1, 1)
  for corner in [0, width - 1, rows.size - width, rows.size - 1] {
    for receiver, key in receiver_keys {
      delays[sender_keys[corner] + key] = rows[corner][receiver]
    }
  }

  for sender, row in rows {
    for first in 0..rows.size by width {
      at = sender_keys[sender] + receiver_keys[first]
      if row[first..][..width] != delays[at..][..width] { return none }
    }
  }

  Pattern { sender_keys, receiver_keys, delays }
}
