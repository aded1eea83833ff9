// The host's messages, in order of arrival. They're handed to their cores' groups a little ahead of
// their cycles, and from then on are treated like any other message.

import ./calendar { Cycle, end_of_time }
import ./inbox { Message }
import ./input { HostMessage }

pub type Trace {
  pub readonly messages: List<Message>,
  // How many of them have been handed out.
  pub readonly handed: Size = 0,
}
  claim @handed <= @messages.size
  claim every later in 0..@messages.size {
    every index in 0..later { @messages[index].arrival <= @messages[later].arrival }
  }

// Whether this is the listed message whose position it has for its sending order.
spec fn is_listed(message: Message, listed: [HostMessage]) -> Bool {
  if message.sent >= listed.size { return false }
  HostMessage { cycle, core, handler, priority, words } = listed[message.sent]
  (message.arrival, message.receiver, message.handler) == (cycle, core, handler)
    and (message.priority, message.words) == (priority, words)
}

// The messages have to have been checked.
pub fn Trace.new(listed: [HostMessage], core_count: u32) -> Trace {
  claim result.handed == 0
  claim every message in result.messages {
    is_listed(message, listed) and message.sender == core_count
  }

  // Each is there just once.
  claim result.messages.size == listed.size
  claim every position in 0..listed.size {
    any message in result.messages { message.sent == position }
  }

  var messages = List.filled_by(listed.size, position => {
    HostMessage { cycle, core, handler, priority, words } = listed[position]
    Message {
      arrival: cycle,
      sent: position,
      words,
      sender: core_count,
      receiver: u16(core),
      handler: u16(handler),
      priority,
    }
  })

  messages.sort_by_int(message => message.arrival)
  Trace { messages }
}

// The cycle of the first message that hasn't been handed out, or `end_of_time`.
pub fn Trace.next_arrival(self) -> Cycle {
  claim every message in @messages[@handed..] { result <= message.arrival }

  if @handed < @messages.size { @messages[@handed].arrival } else { end_of_time }
}

// How many of the rest arrive within this many cycles of `now`. There are usually few, so a binary
// search would be slower.
pub fn Trace.due_within(self, cycles: Int, now: Cycle) -> Size {
  rest = @messages[@handed..]
  rest.find_where(message => message.arrival - now >= cycles) else rest.size
}

// Counts the rest of the messages that arrive before `until` as handed out.
pub fn Trace.hand_out(edit self, until: Cycle) {
  claim @messages == old @messages and @handed >= old @handed and @next_arrival() >= until

  while @next_arrival() < until { @handed += 1 }
}

// How many of them arrive before this cycle.
fn Trace.count_before(self, cycle: Cycle) -> Size {
  claim result <= @messages.size
  claim every index, message in @messages { (message.arrival < cycle) == (index < result) }

  @messages.partition_point(message => message.arrival < cycle)
}

// The messages that arrive in the cycles `from..until`.
pub fn Trace.between(self, from: Cycle, until: Cycle) -> [Message] {
  @messages[@count_before(from)..@count_before(until)]
}

// How many arrive in the cycle `now` or later.
pub fn Trace.left(self, now: Cycle) -> Int {
  claim result == @messages.count(message => message.arrival >= now)

  @messages.size - @count_before(now)
}

// How many of those have been handed out. Their groups hold them, but they aren't pending yet.
pub fn Trace.early(self, now: Cycle) -> Int { @handed - @count_before(now) }
