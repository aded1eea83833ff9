// The messages that a group's cores haven't handled yet, and the order in which they will be.
//
// A message waits in a calendar until it's delivered, and then in one of its core's two queues. The
// calendar gives messages out in order of arrival, so nearly all go at the back of their queue.

import ./calendar { Calendar, Cycle, end_of_time, no_message }
import ./links { max_cores }

pub type Priority = normal | urgent

pub data Message {
  arrival: Cycle,
  // The cycle of the send. A core sends at most once in a cycle, so this is also its sending order.
  sent: Cycle,
  words: [u32; 4],
  sender: u16,
  receiver: u16,
  handler: u16,
  priority: Priority,
}

// A core has a context for each priority, which has its own queue and runs one handler at a time.
// Contexts, and the cores that they're made from, are numbered from 0 in each group.
pub type Context = u32 where it < 2 * max_cores

pub inline fn context_of(core: u16, priority: Priority) -> Context {
  2 * u32(core) + u32(Int(priority))
}

pub inline fn core_of(context: Context) -> u16 { u16(context / 2) }

// Its priority, as an index.
pub inline fn level_of(context: Context) -> u32 { context % 2 }

pub inline fn priority_of(context: Context) -> Priority {
  if level_of(context) == 0 { :normal } else { :urgent }
}

// Delivered messages of one context, in order. They're stored in its group's Inboxes.
pub type Queue { first: u32 = no_message, last: u32 = no_message }

pub fn Queue.new() -> Queue { Queue {} }

pub inline fn Queue.is_empty(self) -> Bool { @last == no_message }

pub inline fn Queue.has_just_one(self) -> Bool { @first == @last and not @is_empty() }

// A message's place in a chain of the calendar, or in a queue. In the calendar, `previous` holds
// the context that it's going to, and at the front of a queue it means nothing.
type Link { arrival: Cycle, next: u32, previous: u32 }

// The rest of a message, which delivery seldom has to look at.
type Contents { words: [u32; 4], sent: Cycle, sender: u16, handler: u16 }

const no_link = Link { arrival: end_of_time, next: no_message, previous: no_message }
const no_contents = Contents { words: [0; 4], sent: 0, sender: 0, handler: 0 }

// A delivered message is moved past at most this many that it ties with. More are sorted instead.
const most_moves = 32

pub type Inboxes {
  pub readonly calendar: Calendar,
  // Both are indexed by a message's number. `no_message` arrives at `end_of_time`.
  links: List<Link> = [no_link],
  contents: List<Contents> = [no_contents],
  // A chain of the numbers that aren't in use.
  unused: u32 = no_message,
  // During a delivery, the first message of each tie that has yet to be sorted.
  unsorted: Map<(Context, Cycle), u32>,
}

pub fn Inboxes.new(today: Cycle) -> Inboxes {
  Inboxes { calendar: Calendar(today), unsorted: Map() }
}

// The most messages that have been here at once.
pub fn Inboxes.peak_size(self) -> Size { @links.size - 1 }

// How many messages are filed or queued.
pub fn Inboxes.size(self) -> Int {
  var count = @peak_size(), id = @unused
  while id != no_message { (count, id) = (count - 1, @links[id].next) }
  count
}

// Keeps a message until the cycle of its arrival, which mustn't have been given out.
pub inline fn Inboxes.file(edit self, context: Context, message: Message) {
  id = @keep(message)
  @links[id] = Link {
    arrival: message.arrival,
    next: @calendar.add(id, message.arrival),
    previous: context,
  }
}

// Queues a message that's due already, for a core that hasn't missed its chance to start it.
pub fn Inboxes.insert(edit self, edit queue: Queue, message: Message) {
  id = @keep(message)
  @links[id].arrival = message.arrival
  @append(edit queue, id)
  _ = @move_forward(queue, Int.max_value())
}

// A quick delivery of one cycle, if it's today and nothing arrives in it.
pub inline fn Inboxes.pass_if_empty(edit self, cycle: Cycle) -> Bool {
  @calendar.pass_if_empty(cycle)
}

// Returns the first message of the next chain that arrives before `until`, or else `no_message`.
pub inline fn Inboxes.next_chain(edit self, until: Cycle) -> u32 { @calendar.take_next(until) }

// Returns the context that a filed message is for, and the next message in its chain.
pub inline fn Inboxes.label(self, id: u32) -> (Context, u32) {
  (@links[id].previous, @links[id].next)
}

// Queues a message that the calendar has given out. A delivery has to end with `settle_ties`.
pub inline fn Inboxes.deliver(edit self, edit queue: Queue, context: Context, id: u32) {
  is_tie = @links[queue.last].arrival == @links[id].arrival
  @append(edit queue, id)
  if is_tie { @break_tie(queue, context) }
}

pub inline fn Inboxes.settle_ties(edit self) {
  if @unsorted.size > 0 { @sort_ties() }
}

// When the first message in this queue arrives, or `end_of_time` if it's empty.
pub inline fn Inboxes.first_arrival(self, queue: Queue) -> Cycle { @links[queue.first].arrival }

pub inline fn Inboxes.first_handler(self, queue: Queue) -> u16 { @contents[queue.first].handler }

// `receiver` and `priority` are the queue's.
pub inline fn Inboxes.take_first(
  edit self,
  edit queue: Queue,
  receiver: u16,
  priority: Priority,
) -> Message {
  id = queue.first
  if id == no_message {
    panic("a handler is only started from a queue that has a message")
  }

  edit link = @links[id]
  queue.first = replace(edit link.next, replace(edit @unused, id))
  queue.last *= u32(Int(queue.last != id))
  Contents { sent, words, sender, handler } = @contents[id]
  Message { arrival: link.arrival, sent, words, sender, receiver, handler, priority }
}

// Stores a message's contents, and returns its number.
inline fn Inboxes.keep(edit self, message: Message) -> u32 {
  if @unused == no_message { @grow() }
  id = @unused
  @unused = @links[id].next
  Message { sent, words, sender, handler, .. } = message
  @contents[id] = Contents { words, sent, sender, handler }
  id
}

fn Inboxes.grow(edit self) {
  @unused = u32(@links.size)
  @links.push(no_link)
  @contents.push(no_contents)
}

// Whether a queue is empty is hard to predict, so this and `take_first` don't branch on it.
inline fn Inboxes.append(edit self, edit queue: Queue, id: u32) {
  last = replace(edit queue.last, id)
  (@links[id].previous, @links[id].next) = (last, no_message)
  @links[last].next = id
  queue.first |= id * u32(Int(last == no_message))
}

fn Inboxes.break_tie(edit self, queue: Queue, context: Context) {
  tie = (context, @links[queue.last].arrival)
  if not @move_forward(queue, most_moves) and not @unsorted.has(tie) {
    @unsorted[tie] = @first_of_tie(queue)
  }
}

// The first message in this queue that arrives together with its last.
fn Inboxes.first_of_tie(self, queue: Queue) -> u32 {
  var id = queue.last
  while id != queue.first and @links[@links[id].previous].arrival == @links[id].arrival {
    id = @links[id].previous
  }

  id
}

// Moves a queue's last message toward its place, and returns whether it got there.
inline fn Inboxes.move_forward(edit self, queue: Queue, limit: Int) -> Bool {
  edit links = @links[..]
  edit contents = @contents[..]
  var id = queue.last, moves = 0
  (arrival, moving) = (links[id].arrival, contents[id])
  while id != queue.first and moves < limit {
    previous = links[id].previous
    if not comes_before(arrival, moving, links[previous].arrival, contents[previous]) { break }

    (links[id].arrival, contents[id]) = (links[previous].arrival, contents[previous])
    (id, moves) = (previous, moves + 1)
  }

  (links[id].arrival, contents[id]) = (arrival, moving)
  moves < limit
}

fn Inboxes.sort_ties(edit self) {
  while @unsorted.size > 0 {
    tie = @unsorted.key_at(@unsorted.size - 1)
    @sort_tie(tie.0, tie.1, @members_from(@unsorted[tie]))
    @unsorted.swap_remove(tie)
  }
}

// The messages of the tie that begins with this one.
fn Inboxes.members_from(self, first: u32) -> List<u32> {
  var id = first, members = List<u32>()
  while @links[id].arrival == @links[first].arrival {
    members.push(id)
    id = @links[id].next
  }

  members
}

fn Inboxes.sort_tie(edit self, _context: Context, arrival: Cycle, members: [u32]) {
  var order = members.map(each => @contents[each])
  order.sort_with((a, b) => comes_before(arrival, a, arrival, b))
  for index, sorted in order { @contents[members[index]] = sorted }
}

// The order of a queue. It uses only what's in the messages, so it doesn't matter in which order
// the host adds them.
inline fn comes_before(a_arrival: Cycle, a: Contents, b_arrival: Cycle, b: Contents) -> Bool {
  claim result == ((a_arrival, a.sender, a.sent) < (b_arrival, b.sender, b.sent))

  if a_arrival != b_arrival { return a_arrival < b_arrival }
  if a.sender != b.sender { return a.sender < b.sender }
  a.sent < b.sent
}
