// Files numbered messages by the cycle in which they arrive, and gives them back a cycle at a time.
//
// The messages of one cycle form a chain. The calendar keeps only the newest of each chain, and its
// caller keeps the link from each message to the one before it.

// Later than any message can arrive.
pub const end_of_time = Int.max_value()

// The end of a chain. No message has this number.
pub const no_message: u32 = 0

// The next cycles each have a slot, which is used again this many cycles later.
const slot_count = 1024

pub type Cycle = Int where it >= 0

type Distant { arrival: Cycle, message: u32 }

pub type Calendar {
  // Every cycle before this one has been given out.
  pub readonly today: Cycle,
  newest: [u32; slot_count] = [no_message; slot_count],
  // A bit for each slot that has a chain.
  occupied: [u64; slot_count / 64] = [0; slot_count / 64],
  // Messages that were too far off for a slot when they were filed. Each is a chain by itself.
  distant: Heap<Distant>,
}

pub fn Calendar.new(today: Cycle) -> Calendar { Calendar { today, distant: Heap() } }

// Files a message, and returns the one that follows it in its chain.
pub inline fn Calendar.add(edit self, message: u32, arrival: Cycle) -> u32 {
  // Otherwise a core may have run past the cycle in which it should have started the message.
  require arrival >= @today

  if arrival - @today >= slot_count {
    @add_distant(message, arrival)
    return no_message
  }

  slot = slot_of(arrival)
  @occupied[slot / 64] |= u64(1) << (slot % 64)
  replace(edit @newest[slot], message)
}

fn Calendar.add_distant(edit self, message: u32, arrival: Cycle) {
  @distant.push(Distant { arrival, message }, is_sooner)
}

// Returns `end_of_time` if nothing is filed.
pub inline fn Calendar.next_arrival(self) -> Cycle {
  var cycle: Cycle = @today
  while cycle - @today < slot_count {
    slot = slot_of(cycle)
    later = @occupied[slot / 64] >> (slot % 64)
    if later != 0 { return min(cycle + later.trailing_zeros(), @next_distant()) }
    cycle += 64 - slot % 64
  }

  @next_distant()
}

// A quick `give_out` of one cycle, if it's today and nothing arrives in it.
pub inline fn Calendar.pass_if_empty(edit self, cycle: Cycle) -> Bool {
  if cycle != @today or @newest[slot_of(cycle)] != no_message or @next_distant() == cycle {
    return false
  }

  @today += 1
  true
}

// Calls `deliver` with each chain that arrives before `until`, earliest first.
pub inline fn Calendar.give_out(edit self, until: Cycle, deliver: fn(u32)) {
  require until >= @today

  loop {
    @give_out_slots(min(until, @next_distant()), deliver)
    if @today == until { return }
    deliver(@take_distant())
  }
}

inline fn Calendar.give_out_slots(edit self, until: Cycle, deliver: fn(u32)) {
  var slot = slot_of(@today), left = min(until - @today, slot_count)
  @today = until
  while left > 0 {
    (word, count) = (slot / 64, min(left, 64 - slot % 64))
    var due = @occupied[word] & ((u64.max_value() >> (64 - count)) <<% (slot % 64))
    @occupied[word] ^= due
    while due != 0 {
      deliver(replace(edit @newest[word * 64 + due.trailing_zeros()], no_message))
      due &= due - 1
    }

    (slot, left) = (slot_of(slot + count), left - count)
  }
}

fn Calendar.next_distant(self) -> Cycle { @distant.peek()?.arrival else end_of_time }

fn Calendar.take_distant(edit self) -> u32 { @distant.pop(is_sooner)?.message else no_message }

inline fn slot_of(cycle: Cycle) -> Int { cycle & (slot_count - 1) }

fn is_sooner(a: Distant, b: Distant) -> Bool { a.arrival < b.arrival }
