// The host's messages, in order of arrival. They're handed to their cores' groups a little ahead of
// their cycles, and from then on are treated like any other message.

import ./calendar { Cycle, end_of_time }
import ./inbox { Message }
import ./input { HostMessage }

pub type Trace {
  pub readonly messages: List<Message>,
  // How many of them have been handed out.
  pub readonly handed: Size = 0,
}

// The messages have to have been checked.
pub fn Trace.new(listed: [HostMessage], core_count: u32) -> Trace {
  var messages = List.filled_by(listed.size, position => {
    HostMessage { cycle, core, handler, priority, words } = listed[position]
    Message {
      arrival: cycle,
      sent: position,
      words,
      sender: core_count,
      receiver: u16(core),
      handler: u16(handler),
      priority,
    }
  })

  messages.sort_by_int(message => message.arrival)
  Trace { messages }
}

// The cycle of the first message that hasn't been handed out, or `end_of_time`.
pub fn Trace.next_arrival(self) -> Cycle {
  if @handed < @messages.size { @messages[@handed].arrival } else { end_of_time }
}

// Counts the rest of the messages that arrive before `until` as handed out.
pub fn Trace.hand_out(edit self, until: Cycle) {
  while @next_arrival() < until { @handed += 1 }
}

// How many of them arrive before this cycle.
fn Trace.count_before(self, cycle: Cycle) -> Size {
  @messages.partition_point(message => message.arrival < cycle)
}

// The messages that arrive in the cycles `from..until`.
pub fn Trace.between(self, from: Cycle, until: Cycle) -> [Message] {
  @messages[@count_before(from)..@count_before(until)]
}

// How many arrive in the cycle `now` or later.
pub fn Trace.left(self, now: Cycle) -> Int { @messages.size - @count_before(now) }

// How many of those have been handed out. Their groups hold them, but they aren't pending yet.
pub fn Trace.early(self, now: Cycle) -> Int { @handed - @count_before(now) }
