// The messages that a group's cores haven't handled yet, and the order in which they will be.
//
// A message waits in a calendar until it's delivered, and then in one of its core's two queues. The
// calendar gives messages out in order of arrival, so nearly all go at the back of their queue.

part inbox_lists

import ./calendar { Calendar, Cycle, end_of_time, no_message }
import ./links { max_cores }

pub type Priority = normal | urgent

pub data Message {
  arrival: Cycle,
  // The cycle of the send. A core sends at most once in a cycle, so this is also its sending order.
  // The host sends any number at once, so its messages have their positions in its list instead.
  sent: Cycle,
  words: [u32; 4],
  // The host's number is the number of cores, which may not fit in 16 bits.
  sender: u32,
  receiver: u16,
  handler: u16,
  priority: Priority,
}

// A core has a context for each priority, which has its own queue and runs one handler at a time.
// Contexts, and the cores that they're made from, are numbered from 0 in each group.
pub type Context = u32 where it < 2 * max_cores

pub inline fn context_of(core: u16, priority: Priority) -> Context {
  claim core_of(result) == core and priority_of(result) == priority

  2 * u32(core) + u32(Int(priority))
}

pub inline fn core_of(context: Context) -> u16 { u16(context / 2) }

// Its priority, as an index.
pub inline fn level_of(context: Context) -> u32 { context % 2 }

pub inline fn priority_of(context: Context) -> Priority {
  if level_of(context) == 0 { :normal } else { :urgent }
}

// Delivered messages of one context, in order. They're stored in its group's Inboxes.
pub type Queue { first: u32 = no_message, last: u32 = no_message }

pub fn Queue.new() -> Queue { Queue {} }

pub inline fn Queue.is_empty(self) -> Bool { @last == no_message }

pub inline fn Queue.has_just_one(self) -> Bool { @first == @last and not @is_empty() }

// A message's place in a chain of the calendar, or in a queue. In the calendar, `previous` holds
// the context that it's going to, and at the front of a queue it means nothing.
type Link { arrival: Cycle, next: u32, previous: u32 }

// The rest of a message, which delivery seldom has to look at.
pub data Contents { words: [u32; 4], sent: Cycle, sender: u32, handler: u16 }

// A message, as the claims see it.
pub data Letter { context: Context, arrival: Cycle, contents: Contents }

pub spec fn letter_of(context: Context, message: Message) -> Letter {
  Message { arrival, sent, words, sender, handler, .. } = message
  Letter { context, arrival, contents: Contents { words, sent, sender, handler } }
}

// Its place in line, in the spec's words.
pub spec fn Letter.place(self) -> (Int, u32, Int) { (@arrival, @contents.sender, @contents.sent) }

const no_link = Link { arrival: end_of_time, next: no_message, previous: no_message }
const no_contents = Contents { words: [0; 4], sent: 0, sender: 0, handler: 0 }

// A delivered message is moved past at most this many that it ties with. More are sorted instead.
const most_moves = 32

// This many messages stay in the host's caches, wherever in the inboxes they are.
const most_cached = 1 << 14

// A backlog has gone once less than one message in this many is left. Those keep their numbers, so
// they mustn't be enough to scatter the next backlog.
const backlog_per_leftover = 16

// Sorting the unused numbers visits every number. So that it's paid for, it's only done after a
// backlog that had more than one message for each this many.
const most_visits_per_message = 8

pub type Inboxes {
  pub readonly calendar: Calendar,
  // How many messages are filed or queued.
  pub readonly size: Int = 0,
  // How many have been delivered in the same cycle as the one before them in their queue.
  pub readonly ties: Int = 0,
  // Both are indexed by a message's number. `no_message` arrives at `end_of_time`.
  links: List<Link> = [no_link],
  contents: List<Contents> = [no_contents],
  // A chain of the numbers that aren't in use, which also arrive at `end_of_time`.
  unused: u32 = no_message,
  // The most messages that a delivery has left here since that chain was last sorted.
  recent_peak: Int = 0,
  // During a delivery, the first message of each tie that has yet to be sorted.
  unsorted: Map<(Context, Cycle), u32>,
  // Every message that has been filed or inserted, and not taken.
  pub readonly waiting: ProofOnly<List<Letter>> = proof_only([]),
  // What each context's queue has to be. The real ones are in their cores' states.
  pub readonly queues: ProofOnly<List<Queue>>,
  // During a delivery, the message that's next.
  pub readonly hand: ProofOnly<u32> = proof_only(no_message),
  // Each number's list and message, and the one that's between two lists.
  tags: ProofOnly<List<Tag>> = proof_only([Tag { home: :nowhere, rank: 0 }]),
  stored: ProofOnly<List<Letter?>> = proof_only([none]),
  loose: ProofOnly<u32> = proof_only(no_message),
}
  claim @size == @waiting.size

// Each message in `waiting` is stored once. It's in its context's queue, in order, if it arrives
// before the calendar's `today`, and otherwise it's in the calendar.
pub spec fn Inboxes.is_sound(self) -> Bool {
  opaque

  @is_intact(@calendar.today)
    and @is_ordered_but(no_message)
    and @loose == no_message
    and @unsorted.size == 0
}

// The same, partway through a delivery of the messages that arrive before `until`.
pub spec fn Inboxes.is_delivering(self, until: Int) -> Bool {
  opaque

  @is_intact(until) and @is_ordered_but(no_message) and @loose == no_message
}

pub spec fn Inboxes.has_queue(self, context: Context, queue: Queue) -> Bool {
  0 <= context < @queues.size and @queues[context] == queue
}

// When the first message in this queue arrives.
pub spec fn Inboxes.front_of(self, queue: Queue) -> Int {
  if queue.first < @links.size { @links[queue.first].arrival } else { end_of_time }
}

// What a queue says about the messages that wait for its context.
pub proof fn queue_shows_earliest(inboxes: Inboxes, context: Context, queue: Queue) {
  require inboxes.is_sound() and inboxes.has_queue(context, queue)

  spec front = inboxes.front_of(queue)
  claim if queue.is_empty() { front == end_of_time } else { front < inboxes.calendar.today }
  claim queue.is_empty()
    or any letter in inboxes.waiting { letter.context == context and letter.arrival == front }
  claim every letter in inboxes.waiting {
    letter.context != context or letter.arrival >= min(front, inboxes.calendar.today)
  }

  unfold inboxes.is_sound()
  if not queue.is_empty() and inboxes.stored[queue.first] is some(first) {
    prove inboxes.stored.count_of(some(first)) > 0
  }
}

pub fn Inboxes.new(today: Cycle, _context_count: Size) -> Inboxes {
  claim result.is_sound() and result.waiting == [] and result.calendar.today == today
  claim result.queues.size == _context_count and every queue in result.queues { queue == Queue() }

  Inboxes {
    calendar: Calendar(today),
    unsorted: Map(),
    queues: proof_only(range_list(0, _context_count).map(_ => Queue {})),
  }
}

// The most messages that have been here at once.
pub fn Inboxes.peak_size(self) -> Size { @links.size - 1 }

// Whether there have been too many at once for the host's caches.
pub inline fn Inboxes.is_large(self) -> Bool { @links.size > most_cached }

// No message that's still filed arrives before this.
pub inline fn Inboxes.next_arrival(self) -> Cycle {
  proved require @is_sound()
  claim result >= @calendar.today
  claim every letter in @waiting {
    letter.arrival < @calendar.today or result <= letter.arrival
  } by {
    is_somewhere(self, letter)
  }

  @calendar.next_arrival()
}

// Keeps a message until the cycle of its arrival, which mustn't have been given out.
pub inline fn Inboxes.file(edit self, context: Context, message: Message) {
  proved require @is_sound() and context < @queues.size
  claim @is_sound() and @waiting == old @waiting + [letter_of(context, message)]
  claim @calendar.today == old @calendar.today

  id = @keep(context, message)
  @chain(context, id, message.arrival)
}

// Queues a message that's due already, for a core that hasn't missed its chance to start it.
pub fn Inboxes.insert(edit self, edit queue: Queue, context: Context, message: Message) {
  proved require @is_sound() and @has_queue(context, queue) and message.arrival < @calendar.today
  claim @is_sound() and @waiting == old @waiting + [letter_of(context, message)]
  claim @queues == (old @queues).with_item_at(context, queue) and not queue.is_empty()

  spec today = @calendar.today
  id = @keep(context, message)
  @append(edit queue, context, id, proof_only(today))
  if not @move_forward(queue, context, Int.max_value(), proof_only(today)) {
    panic("a queue has fewer messages than that")
  }
}

// A quick delivery of one cycle, if it's today and nothing arrives in it.
pub inline fn Inboxes.pass_if_empty(edit self, cycle: Cycle) -> Bool {
  proved require @is_sound()
  claim @is_sound() and @calendar.today == if result { cycle + 1 } else { old @calendar.today }
  claim if result { old @calendar.today == cycle }

  @calendar.pass_if_empty(cycle)
}

// Brings the calendar up to a cycle before which nothing arrives.
pub inline fn Inboxes.skip_to(edit self, cycle: Cycle) {
  proved require @is_sound()
  claim @is_sound() and @calendar.today == cycle >= old @calendar.today

  if @calendar.take_next(cycle) != no_message { panic("a core ran past a message's arrival") }
}

// Returns the first message of the next chain that arrives before `until`, or else `no_message`.
pub inline fn Inboxes.next_chain(edit self, until: Cycle) -> u32 {
  proved require @is_delivering(until) and @hand == no_message
  claim @is_delivering(until) and @hand == result and @calendar.today >= old @calendar.today
  claim result != no_message or @calendar.today == until

  spec before = @calendar
  id = @calendar.take_next(until)
  spec today = @calendar.today
  spec home: Home = if before.times_distant(id, today) > @calendar.times_distant(id, today) {
    :distant(id)
  } else {
    :slot(today)
  }

  @tags = proof_only(if id == no_message { @tags } else { taken_in_hand(@tags, home) })
  @hand = proof_only(id)
  id
}

// Returns the context that the message in hand is for, and the next message in its chain.
pub inline fn Inboxes.label(self, id: u32) -> (Context, u32) {
  (@links[id].previous, @links[id].next)
}

// Queues the message in hand. A delivery has to end with `end_delivery`.
pub inline fn Inboxes.deliver(
  edit self,
  edit queue: Queue,
  context: Context,
  id: u32,
  _until: Cycle,
) {
  proved require @is_delivering(_until) and id == @hand and id != no_message
  proved require @is_labeled(id, context) and @has_queue(context, queue)
  claim @is_delivering(_until) and (old self).is_followed_by(id, @hand)
  claim @queues == (old @queues).with_item_at(context, queue) and not queue.is_empty()

  is_tie = @links[queue.last].arrival == @links[id].arrival
  @let_go(proof_only(_until))
  @append(edit queue, context, id, proof_only(_until))
  if is_tie { @break_tie(queue, context, proof_only(_until)) }
}

pub spec fn Inboxes.is_labeled(self, id: u32, context: Context) -> Bool {
  id < @links.size and @links[id].previous == context
}

pub spec fn Inboxes.is_followed_by(self, id: u32, next: u32) -> Bool {
  id < @links.size and @links[id].next == next
}

// Sorts the ties that the delivery left, and the unused numbers if a large backlog has just gone.
pub inline fn Inboxes.end_delivery(edit self) {
  proved require @is_delivering(@calendar.today)
  claim @is_sound()

  if @unsorted.size > 0 { @sort_ties() }
  @sort_unused_after_backlog()
}

// Numbers are used again in the order that their messages were taken, so each large backlog would
// be more scattered through the host's memory than the last. This sorts them once one has gone.
inline fn Inboxes.sort_unused_after_backlog(edit self) {
  proved require @is_sound()
  claim @is_sound()

  if not @is_large() { return }
  @recent_peak = max(@recent_peak, @size)
  has_gone = @size < @recent_peak / backlog_per_leftover
  if has_gone and @recent_peak > @links.size / most_visits_per_message { @sort_unused() }
}

fn Inboxes.sort_unused(edit self) {
  proved require @is_sound()
  claim @is_sound()

  (@unused, @recent_peak) = (no_message, 0)
  for id in reverse 1..@links.size {
    invariant @has_sizes() and @links.size == old @links.size and @has_sorted_from(id, old self)

    if @links[id].arrival != end_of_time { continue }
    @tags = proof_only(@tags.with_item_at(id, Tag { home: :unused, rank: @rank(@unused) - 1 }))
    @links[id].next = replace(edit @unused, u32(id))
  }
}

// When the first message in this queue arrives, or `end_of_time` if it's empty.
pub inline fn Inboxes.first_arrival(self, queue: Queue) -> Cycle {
  claim result == @front_of(queue)

  @links[queue.first].arrival
}

pub inline fn Inboxes.first_handler(self, queue: Queue) -> u16 { @contents[queue.first].handler }

// `receiver` is the number of the context's core in the machine.
pub inline fn Inboxes.take_first(
  edit self,
  edit queue: Queue,
  context: Context,
  receiver: u16,
) -> Message {
  proved require @is_sound() and @has_queue(context, queue)
  claim @is_sound() and @queues == (old @queues).with_item_at(context, queue)
  claim not (old queue).is_empty() and queue.is_empty() == (old queue).has_just_one()
  claim result.receiver == receiver and result.priority == priority_of(context)
  claim result.arrival == (old self).front_of(old queue)

  // It was waiting for this context, and it's all that leaves.
  claim is_permutation(@waiting + [letter_of(context, result)], old @waiting)

  // None is passed over, whether it's queued or still on its way.
  claim every letter in old @waiting {
    letter.context != context or letter_of(context, result).place() <= letter.place()
  }

  id = queue.first
  if id == no_message {
    panic("a handler is only started from a queue that has a message")
  }

  spec taken = Letter { context, arrival: @links[id].arrival, contents: @contents[id] }
  proof front_goes_first(self, taken, id)
  prove @stored[id] == some(taken) and @stored.count_of(some(taken)) > 0
  @size -= 1
  @waiting = proof_only(@waiting.without(@waiting.find(taken) else never))
  @stored = proof_only(@stored.with_item_at(id, none))
  @tags = proof_only(@tags.with_item_at(id, Tag { home: :unused, rank: @rank(@unused) - 1 }))

  // Messages that were sent together are taken at about the same time, even from a long backlog.
  if @is_large() {
    @links.prefetch(Int(id) + 4)
    @contents.prefetch(Int(id) + 2)
  }

  edit link = @links[id]
  queue.first = replace(edit link.next, replace(edit @unused, id))
  queue.last *= u32(Int(queue.last != id))
  @queues = proof_only(@queues.with_item_at(context, queue))
  Contents { sent, words, sender, handler } = @contents[id]
  Message {
    arrival: replace(edit link.arrival, end_of_time),
    sent,
    words,
    sender,
    receiver,
    handler,
    priority: priority_of(context),
  }
}

// Stores a message, and returns its number, which is on no list yet.
inline fn Inboxes.keep(edit self, _context: Context, message: Message) -> u32 {
  require message.arrival < end_of_time
  proved require @is_intact(@calendar.today) and @is_ordered_but(no_message)
  proved require @loose == no_message and _context < @queues.size
  claim @is_intact(@calendar.today) and @is_ordered_but(no_message)
  claim result == @loose and result != no_message and @holds(result, _context)
  claim @links[result].arrival == message.arrival
  claim @waiting == old @waiting + [letter_of(_context, message)]

  if @unused == no_message { @grow() }
  id = @unused
  @unused = @links[id].next
  Message { arrival, sent, words, sender, handler, .. } = message
  @links[id].arrival = arrival
  @contents[id] = Contents { words, sent, sender, handler }
  @size += 1

  @loose = proof_only(id)
  @tags = proof_only(@tags.with_item_at(id, Tag { home: :nowhere, rank: 0 }))
  @stored = proof_only(@stored.with_item_at(id, some(letter_of(_context, message))))
  @waiting = proof_only(@waiting + [letter_of(_context, message)])
  id
}

fn Inboxes.grow(edit self) {
  proved require @is_intact(@calendar.today)
    and @is_ordered_but(no_message)
    and @unused == no_message
  claim @is_intact(@calendar.today) and @is_ordered_but(no_message) and @unused != no_message

  @unused = u32(@links.size)
  @links.push(no_link)
  @contents.push(no_contents)
  @tags = proof_only(@tags + [Tag { home: :unused, rank: 0 }])
  @stored = proof_only(@stored + [none])
}

// Puts a message that has just been kept in the calendar.
inline fn Inboxes.chain(edit self, context: Context, id: u32, arrival: Cycle) {
  proved require @is_intact(@calendar.today) and @is_ordered_but(no_message)
  proved require id == @loose
    and id != no_message
    and @holds(id, context)
    and @links[id].arrival == arrival
  claim @is_intact(@calendar.today) and @is_ordered_but(no_message) and @loose == no_message
  claim @calendar.today == old @calendar.today

  spec home: Home = if @calendar.is_near(arrival) { :slot(arrival) } else { :distant(id) }
  next = @calendar.add(id, arrival)
  @links[id] = Link { arrival, next, previous: context }
  @tags = proof_only(@tags.with_item_at(id, Tag { home, rank: @rank(next) - 1 }))
  @loose = proof_only(no_message)
}

// Takes the message in hand off its chain. This is only for the proofs.
inline fn Inboxes.let_go(edit self, _until: ProofOnly<Int>) {
  proved require @is_intact(_until) and @is_ordered_but(no_message)
  proved require @loose == no_message and @hand != no_message
  claim @is_intact(_until) and @is_ordered_but(no_message)
  claim @loose == old @hand and @hand == @links[@loose].next
  claim @holds(@loose, @links[@loose].previous)
    and @links[@loose].arrival == @calendar.today < _until

  @loose = proof_only(@hand)
  @tags = proof_only(@tags.with_item_at(@hand, Tag { home: :nowhere, rank: 0 }))
  @hand = proof_only(@links[@hand].next)
}

// Whether a queue is empty is hard to predict, so this and `take_first` don't branch on it.
inline fn Inboxes.append(
  edit self,
  edit queue: Queue,
  _context: Context,
  id: u32,
  _until: ProofOnly<Int>,
) {
  proved require @is_intact(_until) and @is_ordered_but(no_message) and @has_queue(_context, queue)
  proved require id == @loose and id != no_message and @holds(id, _context)
  proved require @links[id].arrival <= @calendar.today and @links[id].arrival < _until
  claim @is_intact(_until) and @is_ordered_but(id) and @loose == no_message
  claim @queues == (old @queues).with_item_at(_context, queue) and queue.last == id
  claim @links[id].arrival == old @links[id].arrival

  // It's in its place already if it arrives today, and the last one didn't.
  claim if @links[id].arrival == @calendar.today
      and (old @links)[(old queue).last].arrival != @calendar.today {
    @is_ordered_but(no_message)
  }

  last = replace(edit queue.last, id)
  (@links[id].previous, @links[id].next) = (last, no_message)
  @links[last].next = id
  prove (last == no_message) == (queue.first == no_message)
  queue.first |= id * u32(Int(last == no_message))

  @tags = proof_only(@tags.with_item_at(id, Tag { home: :queue(_context), rank: @rank(last) + 1 }))
  @queues = proof_only(@queues.with_item_at(_context, queue))
  @loose = proof_only(no_message)
}

fn Inboxes.break_tie(edit self, queue: Queue, context: Context, until: ProofOnly<Int>) {
  proved require @is_intact(until) and @is_ordered_but(queue.last) and @has_queue(context, queue)
  proved require not queue.is_empty() and @links[queue.last].arrival == @calendar.today
  claim @is_intact(until) and @is_ordered_but(no_message) and @links == old @links

  @ties += 1
  tie = (context, @links[queue.last].arrival)
  if @unsorted.size > 0 and @unsorted.has(tie) { return }
  if not @move_forward(queue, context, most_moves, until) {
    @unsorted[tie] = @first_of_tie(queue, context, until)
  }
}

// The first message in this queue that arrives together with its last.
fn Inboxes.first_of_tie(self, queue: Queue, _context: Context, _until: ProofOnly<Int>) -> u32 {
  proved require @is_intact(_until) and @has_queue(_context, queue) and not queue.is_empty()
  proved require @is_by_arrival(_context)
  claim @begins_tie(result, _context, @links[queue.last].arrival)

  var id = queue.last
  while id != queue.first and @links[@links[id].previous].arrival == @links[id].arrival {
    invariant @is_in_tie(id, _context, @links[queue.last].arrival)

    id = @links[id].previous
  }

  id
}

// Moves a queue's last message toward its place, and returns whether it got there.
inline fn Inboxes.move_forward(
  edit self,
  queue: Queue,
  context: Context,
  limit: Int,
  until: ProofOnly<Int>,
) -> Bool {
  spec is_tie = (old @links)[queue.last].arrival == old @calendar.today

  proved require @is_intact(until) and @is_ordered_but(queue.last) and @has_queue(context, queue)
  proved require not queue.is_empty() and (is_tie or @unsorted.size == 0)
  claim @is_intact(until) and (not result or @is_ordered_but(no_message))
  claim if is_tie {
    @links == old @links and any id in 1..@links.size {
      @is_in_tie(id, context, @calendar.today) and @is_ordered_but(id)
    }
  }

  var id = queue.last, moves = 0
  while id != queue.first and moves < limit {
    invariant @is_intact(until) and @is_ordered_but(id) and @home(id) == :queue(context)
    invariant if is_tie {
      @links == old @links and @links[id].arrival == @calendar.today
    }

    previous = @links[id].previous
    if not comes_before(
      @links[id].arrival,
      @contents[id],
      @links[previous].arrival,
      @contents[previous],
    ) {
      break
    }

    @swap_forward(id, previous, context, until)
    (id, moves) = (previous, moves + 1)
  }

  moves < limit
}

// Messages change places by changing numbers, so that the links can stay as they are.
inline fn Inboxes.swap_forward(
  edit self,
  id: u32,
  previous: u32,
  _context: Context,
  _until: ProofOnly<Int>,
) {
  spec is_tie = (old @links)[id].arrival == (old @links)[previous].arrival

  proved require @is_intact(_until) and @is_ordered_but(id) and @home(id) == :queue(_context)
  proved require @home(previous) == @home(id) and @rank(previous) == @rank(id) - 1
  proved require comes_before(
    @links[id].arrival,
    @contents[id],
    @links[previous].arrival,
    @contents[previous],
  )
  proved require is_tie or @unsorted.size == 0
  claim @is_intact(_until) and @is_ordered_but(previous)
  claim if is_tie { @links == old @links }

  (@links[id].arrival, @links[previous].arrival) = (@links[previous].arrival, @links[id].arrival)
  @contents.swap(id, previous)
  @stored = proof_only(@stored.swapped(id, previous))
}

fn Inboxes.sort_ties(edit self) {
  proved require @is_intact(@calendar.today) and @is_ordered_but(no_message)
  claim @is_intact(@calendar.today) and @is_ordered_but(no_message) and @unsorted.size == 0

  while @unsorted.size > 0 {
    invariant @is_intact(@calendar.today) and @is_ordered_but(no_message)

    tie = @unsorted.key_at(@unsorted.size - 1)
    @sort_tie(tie.0, tie.1, @members_from(@unsorted[tie], tie.0))
  }
}

// The messages of the tie that begins with this one.
fn Inboxes.members_from(self, first: u32, _context: Context) -> List<u32> {
  proved require @is_intact(@calendar.today) and @is_ordered_but(no_message)
  proved require first < @links.size and @begins_tie(first, _context, @links[first].arrival)
  claim @is_tie(result, _context, @links[first].arrival)

  arrival = @links[first].arrival
  var id = first, members = List<u32>()
  while @links[id].arrival == arrival {
    invariant id == no_message
      or (@home(id) == :queue(_context) and @rank(id) == @rank(first) + members.size)

    invariant every other in 1..@links.size {
      index = @rank(other) - @rank(first)
      if @is_in_tie(other, _context, arrival) and (id == no_message or @rank(other) < @rank(id)) {
        0 <= index < members.size and members[index] == other
      }
    }

    members.push(id)
    id = @links[id].next
  }

  members
}

fn Inboxes.sort_tie(edit self, context: Context, arrival: Cycle, members: [u32]) {
  proved require @is_intact(@calendar.today) and @is_ordered_but(no_message)
  proved require @is_tie(members, context, arrival)
  claim @is_intact(@calendar.today) and @is_ordered_but(no_message)

  var order = members.map(each => @contents[each])
  spec before = order
  order.sort_with((a, b) => comes_before(arrival, a, arrival, b))
  for index, sorted in order {
    invariant @has_sizes()
    invariant every id in 0..@links.size {
      place = @rank(id) - @rank(members[0])
      if @is_in_tie(id, context, arrival) and place < index {
        @contents[id] == order[place] and @holds(id, context)
      } else {
        @contents[id] == (old @contents)[id] and @stored[id] == (old @stored)[id]
      }
    }

    invariant every letter: Letter {
      @stored.count_of(some(letter))
        == (old @stored).count_of(some(letter))
          + if letter.context == context and letter.arrival == arrival {
            order[..index].count_of(letter.contents) - before[..index].count_of(letter.contents)
          } else {
            0
          }
    }

    prove @stored[members[index]] == some(Letter { context, arrival, contents: before[index] })
    @contents[members[index]] = sorted
    @stored = proof_only(
      @stored.with_item_at(members[index], some(Letter { context, arrival, contents: sorted }))
    )
  }

  @unsorted.swap_remove((context, arrival))
}

// The order of a queue. It uses only what's in the messages, so it doesn't matter in which order
// the host adds them.
inline fn comes_before(a_arrival: Cycle, a: Contents, b_arrival: Cycle, b: Contents) -> Bool {
  claim result == ((a_arrival, a.sender, a.sent) < (b_arrival, b.sender, b.sent))

  if a_arrival != b_arrival { return a_arrival < b_arrival }
  if a.sender != b.sender { return a.sender < b.sender }
  a.sent < b.sent
}
