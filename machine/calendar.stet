// Files numbered messages by the cycle in which they arrive, and gives them back a cycle at a time.
//
// The messages of one cycle form a chain. The calendar keeps only the newest of each chain, and its
// caller keeps the link from each message to the one before it.

import ./links { Delay }

// Later than any message can arrive.
pub const end_of_time = Int.max_value()

// No run is longer, so an Int can hold the arrival of a message that's sent in the last cycle.
pub const most_cycles = 1 << 62

// The end of a chain. No message has this number.
pub const no_message: u32 = 0

// The next cycles each have a slot, which is used again this many cycles later.
const slot_count = 1024

pub type Cycle = Int where it >= 0

// The cycle after the last of `length` that begin at `start`, or `limit` if that's sooner.
pub fn span_end(start: Cycle, length: Delay, limit: Cycle) -> Cycle {
  require start < limit
  claim start < result <= limit and result - start <= length

  min(start + length, limit)
}

type Bit = Int where 0 <= it < 64

type Distant { arrival: Cycle, message: u32 }

pub type Calendar {
  // Every cycle before this one has been given out.
  pub readonly today: Cycle,
  newest: [u32; slot_count] = [no_message; slot_count],
  // A bit for each slot that has a chain.
  occupied: [u64; slot_count / 64] = [0; slot_count / 64],
  // Messages that were too far off for a slot when they were filed. Each is a chain by itself.
  distant: Heap<Distant>,
}
  claim every slot in 0..slot_count {
    has_bit(@occupied[slot / 64], slot % 64) == (@newest[slot] != no_message)
  }
  claim is_heap(@distant.items(), is_sooner)
  claim every each in @distant.items() { each.arrival >= @today and each.message != no_message }

// The chain that's in this cycle's slot, or `no_message`.
pub spec fn Calendar.chain_at(self, cycle: Int) -> u32 {
  if @today <= cycle < @today + slot_count { @newest[cycle % slot_count] } else { no_message }
}

// How many times this message is filed as a distant one.
pub spec fn Calendar.times_distant(self, message: u32, arrival: Cycle) -> Int {
  @distant.items().count_of(Distant { arrival, message })
}

spec fn has_bit(word: u64, bit: Int) -> Bool {
  require 0 <= bit < 64

  (word >> bit) & 1 == 1
}

pub spec fn Calendar.has_slots_of(self, before: Calendar) -> Bool {
  every cycle: Cycle { @chain_at(cycle) == before.chain_at(cycle) }
}

// The same, but for the slot of `changed`, which now has `chain`.
pub spec fn Calendar.has_slots_but(self, before: Calendar, changed: Int, chain: u32) -> Bool {
  every cycle: Cycle {
    @chain_at(cycle) == if cycle == changed { chain } else { before.chain_at(cycle) }
  }
}

pub spec fn Calendar.has_distant_of(self, before: Calendar) -> Bool {
  @distant.items() == before.distant.items()
}

// The same, but for `more` of this message.
pub spec fn Calendar.has_distant_but(
  self,
  before: Calendar,
  more: Int,
  message: u32,
  arrival: Cycle,
) -> Bool {
  every other: u32 {
    every cycle: Cycle {
      @times_distant(other, cycle)
        == before.times_distant(other, cycle)
          + if other == message and cycle == arrival { more } else { 0 }
    }
  }
}

pub spec fn Calendar.is_near(self, arrival: Int) -> Bool { arrival - @today < slot_count }

pub fn Calendar.new(today: Cycle) -> Calendar {
  claim result.today == today
  claim every cycle: Cycle { result.chain_at(cycle) == no_message }
  claim every message: u32 {
    every cycle: Cycle { result.times_distant(message, cycle) == 0 }
  }

  Calendar { today, distant: Heap() }
}

// Files a message, and returns the one that follows it in its chain.
pub inline fn Calendar.add(edit self, message: u32, arrival: Cycle) -> u32 {
  // Otherwise a core may have run past the cycle in which it should have started the message.
  require arrival >= @today
  proved require message != no_message
  claim @today == old @today
  claim result == (old self).chain_at(arrival)
  claim if @is_near(arrival) {
    @has_slots_but(old self, arrival, message) and @has_distant_of(old self)
  } else {
    @has_slots_of(old self) and @has_distant_but(old self, 1, message, arrival)
  }

  if arrival - @today >= slot_count {
    @add_distant(message, arrival)
    return no_message
  }

  slot = slot_of(arrival)
  @occupied[slot / 64] = with_bit(@occupied[slot / 64], slot % 64)
  replace(edit @newest[slot], message)
}

fn Calendar.add_distant(edit self, message: u32, arrival: Cycle) {
  proved require arrival >= @today and message != no_message
  claim @has_distant_but(old self, 1, message, arrival)

  @distant.push(Distant { arrival, message }, is_sooner)
}

// Returns `end_of_time` if nothing is filed.
pub inline fn Calendar.next_arrival(self) -> Cycle {
  claim result >= @today
  claim every cycle: Cycle { cycle >= result or @chain_at(cycle) == no_message }
  claim every message: u32 {
    every cycle: Cycle { cycle >= result or @times_distant(message, cycle) == 0 }
  }

  @next_in_slots(@next_distant())
}

// A quick way through one cycle, if it's today and nothing arrives in it.
pub inline fn Calendar.pass_if_empty(edit self, cycle: Cycle) -> Bool {
  claim if result { old @today == cycle and @today == cycle + 1 } else { @today == old @today }
  claim @has_slots_of(old self) and @has_distant_of(old self)

  if cycle != @today or @newest[slot_of(cycle)] != no_message or @next_distant() == cycle {
    return false
  }

  @today += 1
  true
}

// Gives out the earliest chain that arrives before `until`, and moves `today` up to its cycle. If
// there's none, it moves `today` up to `until`, and returns `no_message`.
pub inline fn Calendar.take_next(edit self, until: Cycle) -> u32 {
  require until >= @today
  claim old @today <= @today <= until and (result == no_message) == (@today == until)

  // That chain is all that leaves, so no cycle that has a message is passed over.
  claim if result == no_message {
    @has_slots_of(old self) and @has_distant_of(old self)
  } else if (old self).times_distant(result, @today) > @times_distant(result, @today) {
    @has_slots_of(old self) and @has_distant_but(old self, -1, result, @today)
  } else {
    result == (old self).chain_at(@today)
      and @has_slots_but(old self, @today, no_message)
      and @has_distant_of(old self)
  }

  limit = min(until, @next_distant())
  cycle = @next_in_slots(limit)
  @move_to(cycle)
  if cycle == until { return no_message }
  if cycle == limit { return @take_distant() }

  slot = slot_of(cycle)
  @occupied[slot / 64] = without_bit(@occupied[slot / 64], slot % 64)
  replace(edit @newest[slot], no_message)
}

inline fn Calendar.move_to(edit self, cycle: Cycle) {
  proved require cycle >= @today and every each in @distant.items() { cycle <= each.arrival }
  proved require every passed: Cycle { passed >= cycle or @chain_at(passed) == no_message }
  claim @today == cycle and @has_slots_of(old self)

  // A slot that comes round again was emptied on the last lap.
  prove every later in @today + slot_count..cycle + slot_count {
    @newest[later % slot_count] == no_message
  } by {
    prove @chain_at(@today + (later - @today) % slot_count) == no_message
  }

  @today = cycle
}

// The first cycle before `limit` whose slot has a chain, or else `limit`.
inline fn Calendar.next_in_slots(self, limit: Cycle) -> Cycle {
  proved require limit >= @today
  claim @today <= result <= limit and (result == limit or @chain_at(result) != no_message)
  claim every cycle: Cycle { cycle >= result or @chain_at(cycle) == no_message }

  var cycle: Cycle = @today
  while cycle < limit and cycle - @today < slot_count {
    invariant every passed in @today..cycle { @newest[passed % slot_count] == no_message }

    slot = slot_of(cycle)
    gap = zeros_from(@occupied[slot / 64], slot % 64)
    prove every passed in cycle..cycle + gap {
      passed % slot_count / 64 == slot / 64
        and passed % slot_count % 64 == slot % 64 + passed - cycle
    }

    cycle += gap
    prove cycle - @today < slot_count or @newest[(cycle - slot_count) % slot_count] == no_message
    if gap < 64 - slot % 64 { return min(cycle, limit) }
  }

  limit
}

fn Calendar.next_distant(self) -> Cycle {
  claim result >= @today and every each in @distant.items() { result <= each.arrival }
  claim result == if @distant.size == 0 { end_of_time } else { @distant.items()[0].arrival }

  @distant.peek()?.arrival else end_of_time
}

fn Calendar.take_distant(edit self) -> u32 {
  proved require @distant.size > 0 and @distant.items()[0].arrival == @today
  claim result != no_message and @has_distant_but(old self, -1, result, @today)

  @distant.pop(is_sooner)?.message else no_message
}

inline fn slot_of(cycle: Cycle) -> Int {
  claim result == cycle % slot_count

  cycle & (slot_count - 1)
}

inline fn with_bit(word: u64, bit: Bit) -> u64 {
  claim every each in 0..64 {
    has_bit(result, each) == (each == bit or has_bit(word, each))
  }

  word | (u64(1) << bit)
}

inline fn without_bit(word: u64, bit: Bit) -> u64 {
  claim every each in 0..64 {
    has_bit(result, each) == (each != bit and has_bit(word, each))
  }

  word & ~(u64(1) << bit)
}

// How many bits are clear, from this one up to the next that's set or the end of the word.
inline fn zeros_from(word: u64, bit: Bit) -> Int {
  claim 0 <= result <= 64 - bit and (result == 64 - bit or has_bit(word, bit + result))
  claim every each in 0..64 { not (bit <= each < bit + result and has_bit(word, each)) }

  later = word >> bit
  if later == 0 { 64 - bit } else { later.trailing_zeros() }
}

fn is_sooner(a: Distant, b: Distant) -> Bool { a.arrival < b.arrival }
