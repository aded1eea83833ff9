// The messages that a group's cores haven't handled yet, and the order in which they will be.
//
// A message waits in the calendar until it's delivered, and then in one of its core's two queues.
// The calendar gives messages out in order of arrival, so nearly all go at the back of their queue.

import ./calendar { Calendar, Cycle, end_of_time, no_message }
import ./links { max_cores }

pub type Priority = normal | urgent

pub data Message {
  arrival: Cycle,
  // The cycle of the send. A core sends at most once in a cycle, so this is also its sending order.
  sent: Cycle,
  words: [u32; 4],
  sender: u16,
  receiver: u16,
  handler: u16,
  priority: Priority,
}

// A core has a context for each priority, which has its own queue and runs one handler at a time.
// Contexts, and the cores that they're made from, are numbered from 0 in each group.
pub type Context = u32 where it < 2 * max_cores

pub inline fn context_of(core: u32, priority: Priority) -> Context { 2 * core + u32(Int(priority)) }
pub inline fn core_of(context: Context) -> u32 { context / 2 }

pub inline fn priority_of(context: Context) -> Priority {
  if context % 2 == 0 { :normal } else { :urgent }
}

// A message's place in a chain of the calendar, or in a queue. In the calendar, `previous` holds
// the context that it's going to.
type Link { arrival: Cycle, next: u32, previous: u32 }

// The rest of a message, which delivery seldom has to look at.
type Contents { sent: Cycle, words: [u32; 4], sender: u16, handler: u16 }

// A message that has yet to be queued, and the one in its queue that arrives in the same cycle.
type Tie { id: u32, queued: u32 }

pub type Inboxes {
  first_core: u16,
  calendar: Calendar,
  // Each queue is a ring, which begins and ends at the link that has its context's number. That
  // link has no message, and arrives at `end_of_time`.
  links: List<Link>,
  contents: List<Contents>,
  // A chain of the links that aren't in use.
  unused: u32 = no_message,
  // This is empty between deliveries.
  ties: List<Tie> = [],
}

const no_contents = Contents { sent: 0, words: [0; 4], sender: 0, handler: 0 }

pub fn Inboxes.new(first_core: u16, core_count: Size, today: Cycle) -> Inboxes {
  links = List.filled_by(2 * core_count, context => {
    Link { arrival: end_of_time, next: u32(context), previous: u32(context) }
  })

  contents = List.filled(links.size, no_contents)
  Inboxes { first_core, calendar: Calendar(today), links, contents }
}

// The queues have every message that arrives before this cycle, so cores may run up to it.
pub fn Inboxes.delivered_until(self) -> Cycle { @calendar.today }

// When the first message that hasn't been delivered arrives, or `end_of_time` if there's none.
pub inline fn Inboxes.next_delivery(self) -> Cycle { @calendar.next_arrival() }

// The most messages that have been here at once.
pub fn Inboxes.peak_size(self) -> Size { @links.size }

pub inline fn Inboxes.context_for(self, message: Message) -> Context {
  context_of(message.receiver - @first_core, message.priority)
}

// Adds a message, which mustn't arrive before `delivered_until`.
pub inline fn Inboxes.add(edit self, message: Message) {
  id = @keep(message)
  next = @calendar.add(id, message.arrival)
  @links[id] = Link { arrival: message.arrival, next, previous: @context_for(message) }
}

// Adds a message that may be due already, to a core that hasn't missed its chance to start it.
pub fn Inboxes.add_directly(edit self, message: Message) {
  if message.arrival >= @calendar.today { return @add(message) }
  id = @keep(message)
  @links[id].arrival = message.arrival
  context = @context_for(message)
  var before = @links[context].previous
  while before != context and comes_before(@links, @contents, id, before) {
    before = @links[before].previous
  }

  link_between(edit @links, before, id, @links[before].next)
}

// Queues the messages that arrive before `until`. Calls `notify(context, was_empty)` at least once
// for each queue that gets any.
pub inline fn Inboxes.deliver(edit self, until: Cycle, notify: fn(Context, Bool)) {
  edit links = @links[..]
  edit ties = @ties
  @calendar.give_out(until, (arrival, chain) => {
    var id = chain
    while id != no_message {
      (following, context) = (links[id].next, links[id].previous)
      last = links[context].previous
      if links[last].arrival == arrival {
        ties.push(Tie { id, queued: last })
      } else {
        link_between(edit links, last, id, context)
        notify(context, last == context)
      }

      id = following
    }
  })

  if not @ties.is_empty() { @settle_ties() }
}

// When the first message in this queue arrives, or `end_of_time` if it's empty.
pub inline fn Inboxes.first_arrival(self, context: Context) -> Cycle {
  @links[@links[context].next].arrival
}

pub inline fn Inboxes.has_queued(self, context: Context) -> Bool { @links[context].next != context }

pub inline fn Inboxes.take_first(edit self, context: Context) -> Message {
  edit links = @links[..]
  id = links[context].next
  if id == context {
    panic("a handler is only started from a queue that has a message")
  }

  Link { arrival, next, .. } = links[id]
  links[context].next = next
  links[next].previous = context
  links[id].next = replace(edit @unused, id)

  Contents { sent, words, sender, handler } = @contents[id]
  receiver = u16(core_of(context) + @first_core)
  Message { arrival, sent, words, sender, receiver, handler, priority: priority_of(context) }
}

// Stores a message's contents, and returns the number of a link for it.
inline fn Inboxes.keep(edit self, message: Message) -> u32 {
  if @unused == no_message { @grow() }
  id = @unused
  @unused = @links[id].next
  Message { sent, words, sender, handler, .. } = message
  @contents[id] = Contents { sent, words, sender, handler }
  id
}

fn Inboxes.grow(edit self) {
  @unused = u32(@links.size)
  @links.push(Link { arrival: 0, next: no_message, previous: 0 })
  @contents.push(no_contents)
}

// Puts each tie on its side of the message that it arrived with, working from the outside in.
fn Inboxes.settle_ties(edit self) {
  edit links = @links[..]
  contents = @contents[..]
  if @ties.size > 1 {
    @ties.sort_with((a, b) => comes_before(links, contents, a.id, b.id))
  }

  for tie in @ties {
    if comes_before(links, contents, tie.id, tie.queued) {
      link_between(edit links, links[tie.queued].previous, tie.id, tie.queued)
    }
  }

  for tie in reverse @ties {
    if not comes_before(links, contents, tie.id, tie.queued) {
      link_between(edit links, tie.queued, tie.id, links[tie.queued].next)
    }
  }

  @ties.clear()
}

inline fn link_between(edit links: [Link], previous: u32, id: u32, next: u32) {
  (links[id].previous, links[id].next) = (previous, next)
  links[previous].next = id
  links[next].previous = id
}

// The order of the messages in a queue. It uses only what's in them, so it doesn't matter in which
// order the host adds them.
inline fn comes_before(links: [Link], contents: [Contents], a: u32, b: u32) -> Bool {
  claim result
    == ((links[a].arrival, contents[a].sender, contents[a].sent)
      < (links[b].arrival, contents[b].sender, contents[b].sent))

  if links[a].arrival != links[b].arrival { return links[a].arrival < links[b].arrival }
  if contents[a].sender != contents[b].sender { return contents[a].sender < contents[b].sender }
  contents[a].sent < contents[b].sent
}
