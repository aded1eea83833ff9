// A core's messages, and the rule for which one it handles next.

pub type Priority = normal | urgent

// Later than any message can arrive.
pub const end_of_time = Int.max_value()

pub data Message {
  arrival: Int,
  // The cycle of the send. A core sends at most once in a cycle, so this is also its sending order.
  sent: Int,
  words: [u32; 4],
  sender: u16,
  receiver: u16,
  handler: u16,
  priority: Priority,
}

// The order of the messages of one priority. It uses only what's in them, so it doesn't matter in
// which order the host delivers them.
fn comes_before(a: Message, b: Message) -> Bool {
  if a.arrival != b.arrival { return a.arrival < b.arrival }
  if a.sender != b.sender { return a.sender < b.sender }
  a.sent < b.sent
}

// The messages that a core hasn't handled yet, including those that are still on their way.
pub type Inbox { urgent: Heap<Message>, normal: Heap<Message> }
  claim is_heap(@urgent.items(), comes_before) and is_heap(@normal.items(), comes_before)
  claim every message in @urgent.items() { message.priority == :urgent }
  claim every message in @normal.items() { message.priority == :normal }

spec fn Inbox.messages(self) -> [Message] { @urgent.items() + @normal.items() }

// Whether a core that's running a handler of this priority, or none, may start the message's.
spec fn may_start(message: Message, running: Priority?) -> Bool {
  running is none or (running == :normal and message.priority == :urgent)
}

// A message's place in line, in the spec's words.
spec fn rank(message: Message) -> (Int, Int, u16, Int) {
  (if message.priority == :urgent { 0 } else { 1 }, message.arrival, message.sender, message.sent)
}

pub fn Inbox.new() -> Inbox { Inbox { urgent: Heap(), normal: Heap() } }

pub fn Inbox.size(self) -> Int { @urgent.size + @normal.size }

pub fn Inbox.add(edit self, message: Message) {
  claim is_permutation(@messages(), (old self).messages() + [message])

  match message.priority {
    :urgent => @urgent.push(message, comes_before)
    :normal => @normal.push(message, comes_before)
  }
}

// Returns the first cycle in which one of these messages could start on a core that's running a
// handler of this priority, or `end_of_time` if none could.
pub fn Inbox.next_start(self, running: Priority?) -> Int {
  claim every message in @messages() {
    if may_start(message, running) { result <= message.arrival }
  }

  claim result == end_of_time
    or any message in @messages() { may_start(message, running) and message.arrival == result }

  match running {
    none => min(first_arrival(@urgent), first_arrival(@normal))
    some(:normal) => first_arrival(@urgent)
    some(:urgent) => end_of_time
  }
}

// Removes the message whose handler starts in this cycle, if there is one.
pub fn Inbox.dispatch(edit self, now: Int, running: Priority?) -> Message? {
  require now < end_of_time

  spec before = (old self).messages()

  // No message is handled early, and none that could start is kept waiting.
  claim if result is some(chosen) { chosen.arrival <= now and may_start(chosen, running) }
  claim if result is none {
    every message in before { message.arrival > now or not may_start(message, running) }
  }

  // None that has arrived is passed over for one that's behind it.
  claim if result is some(chosen) {
    every message in before { message.arrival > now or rank(chosen) <= rank(message) }
  }

  // None is lost, or left to be handled again.
  claim if result is some(chosen) {
    is_permutation(@messages() + [chosen], before)
  } else {
    @messages() == before
  }

  if running != :urgent and first_arrival(@urgent) <= now { return @urgent.pop(comes_before) }
  if running is none and first_arrival(@normal) <= now { return @normal.pop(comes_before) }
  none
}

fn first_arrival(queue: Heap<Message>) -> Int { queue.peek()?.arrival else end_of_time }
