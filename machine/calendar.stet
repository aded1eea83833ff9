// Files numbered messages by the cycle in which they arrive, and gives them back a cycle at a time.
//
// The messages of one cycle form a chain. The calendar keeps only the newest of each chain, and its
// caller keeps the link from each message to the one before it.

// Later than any message can arrive.
pub const end_of_time = Int.max_value()

// The end of a chain. No message has this number.
pub const no_message: u32 = 0

// The next cycles each have a slot, which is used again this many cycles later.
const slot_count = 1024

pub type Cycle = Int where it >= 0

type Distant { arrival: Cycle, message: u32 }

pub type Calendar {
  // Every cycle before this one has been given out.
  pub readonly today: Cycle,
  newest: [u32; slot_count] = [no_message; slot_count],
  // A bit for each slot that has a chain.
  occupied: [u64; slot_count / 64] = [0; slot_count / 64],
  // Messages that were too far off for a slot when they were filed. Each is a chain by itself.
  distant: Heap<Distant>,
}

pub fn Calendar.new(today: Cycle) -> Calendar { Calendar { today, distant: Heap() } }

// Files a message, and returns the one that follows it in its chain.
pub inline fn Calendar.add(edit self, message: u32, arrival: Cycle) -> u32 {
  // Otherwise a core may have run past the cycle in which it should have started the message.
  require arrival >= @today

  if arrival - @today >= slot_count {
    @add_distant(message, arrival)
    return no_message
  }

  slot = slot_of(arrival)
  @occupied[slot / 64] |= u64(1) << (slot % 64)
  replace(edit @newest[slot], message)
}

fn Calendar.add_distant(edit self, message: u32, arrival: Cycle) {
  @distant.push(Distant { arrival, message }, is_sooner)
}

// Returns `end_of_time` if nothing is filed.
pub inline fn Calendar.next_arrival(self) -> Cycle {
  min(@next_in_slots(@today, @today + slot_count), @next_distant())
}

// Calls `deliver(arrival, chain)` for the chains that arrive before `until`, earliest first.
pub inline fn Calendar.give_out(edit self, until: Cycle, deliver: fn(Cycle, u32)) {
  slots_end = min(until, @today + slot_count)
  var from = @today
  loop {
    near = @next_in_slots(from, slots_end)
    arrival = min(near, @next_distant())
    if arrival >= until { break }

    deliver(arrival, if arrival == near { @take_slot(near) } else { @take_distant() })
    from = arrival
  }

  @today = max(@today, until)
}

// Returns the first arrival in the slots, which have none before `from`. If that's at or after
// `until`, it may return `end_of_time`.
inline fn Calendar.next_in_slots(self, from: Cycle, until: Cycle) -> Cycle {
  var cycle: Cycle = from
  while cycle < until {
    later = @occupied[slot_of(cycle) / 64] >> (slot_of(cycle) % 64)
    if later != 0 { return cycle + later.trailing_zeros() }
    cycle += 64 - slot_of(cycle) % 64
  }

  end_of_time
}

inline fn Calendar.take_slot(edit self, arrival: Cycle) -> u32 {
  slot = slot_of(arrival)
  @occupied[slot / 64] &= ~(u64(1) << (slot % 64))
  replace(edit @newest[slot], no_message)
}

fn Calendar.next_distant(self) -> Cycle { @distant.peek()?.arrival else end_of_time }

fn Calendar.take_distant(edit self) -> u32 { @distant.pop(is_sooner)?.message else no_message }

inline fn slot_of(cycle: Cycle) -> Int { cycle & (slot_count - 1) }

fn is_sooner(a: Distant, b: Distant) -> Bool { a.arrival < b.arrival }
