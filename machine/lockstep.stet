// Advances a group's cores together, a cycle at a time, and runs each instruction once for all the
// cores that are at it. This suits a machine in which many cores are busy with the same code.

import hint
import ./block { Block, compare, compute, lane_count }
import ./calendar { Cycle }
import ./cohorts { Cohort, Cohorts, longest_wait }
import ./core { Cores, Frame, Setup, Shared, State, compose }
import ./inbox { Context, Priority, context_of, core_of, priority_of }
import ./instruction { Instruction }
import ./liveness { each_register }
import ./program { Program }
import ./turns { window_end }

pub type Lockstep {
  // Every handler that's running. One that has been interrupted is in its context's frame.
  //
  // While a handler is here, the cycle in which it came is subtracted from its context's `cycles`.
  cohorts: Cohorts,
  // The first `ready_count` of these may start or resume a handler in the next cycle.
  ready: List<Context>,
  ready_count: Size = 0,
  // Whether each instruction can be reached in more ways than from the one before it.
  is_meeting_place: List<Bool>,
  // Scratch space for one cycle.
  running: List<u32> = [],
  switches: List<Context>,
  scratch: block.Scratch,
}

// Takes over cores that have run every cycle before `now`, and been given no later message.
pub fn Lockstep.new(edit cores: Cores, setup: Setup, now: Cycle) -> Lockstep {
  require cores.common.calendar.today == now

  // The spare item of `ready` lets a context be added without a branch.
  var lockstep = Lockstep {
    cohorts: Cohorts(cores.states.size, setup.live),
    ready: List.filled(cores.frames.size + 1, 0),
    is_meeting_place: meeting_places(setup.program),
    switches: List.filled(cores.frames.size + 1, 0),
    scratch: block.Scratch(cores.states.size),
  }

  for edit state in cores.states {
    var is_interrupted = false
    for priority in [Priority.urgent, :normal] {
      if state.has_handler[Int(priority)] {
        if not is_interrupted { lockstep.resume(edit state, cores.frames, priority, now) }
        is_interrupted = true
      } else if state.has_work(priority) {
        lockstep.ready[lockstep.ready_count] = context_of(state.index, priority)
        lockstep.ready_count += 1
      }
    }
  }

  lockstep
}

fn meeting_places(program: Program) -> List<Bool> {
  var places = List.filled(program.code.size, false)
  for entry in program.entries { places[entry] = true }
  for step in program.code {
    if step.has(:target) { places[step.number] = true }
  }

  places
}

// Puts every handler back in its context's frame.
pub fn Lockstep.finish(edit self, edit cores: Cores, now: Cycle) {
  @cohorts.gather(now)
  for edit state in cores.states {
    for priority in Priority.all {
      if state.is_in_cohort[Int(priority)] {
        @suspend(edit state, edit cores.frames, priority, now)
      }
    }
  }
}

pub fn Lockstep.is_idle(self) -> Bool { @cohorts.is_empty() and @ready_count == 0 }

pub fn Lockstep.trim(edit self) { @cohorts.trim() }

// Runs as `Turns.run` does.
pub fn Lockstep.run(
  edit self,
  edit cores: Cores,
  setup: Setup,
  from: Cycle,
  until: Cycle,
  effort: Int,
) -> Cycle {
  stride = min(setup.delays.links.shortest_delay, longest_wait)
  var clock = from, last = until
  loop {
    now = if @is_idle() { cores.common.calendar.next_arrival() } else { clock }
    if now >= last { return clock }

    @cohorts.gather(now)
    if not cores.common.calendar.pass_if_empty(now) { @deliver(edit cores, now) }
    if @ready_count > 0 { @dispatch(edit cores, setup, now) }

    // A cohort may go on through a window, unless one of its handlers might be interrupted in it.
    horizon = window_end(now, if cores.common.last_urgent_arrival > now { 1 } else { stride }, last)
    @run_cohorts(edit cores, setup, now, horizon)
    clock = now + 1
    cores.common.tally.cycles += 1
    cores.common.tally.moves += replace(edit @cohorts.moves, 0)

    // Before it stops, the cohorts that are behind catch up with those that went on.
    if cores.common.tally.effort() >= effort or cores.common.fault is not none {
      last = min(last, now + stride)
    }
  }
}

fn Lockstep.deliver(edit self, edit cores: Cores, now: Cycle) {
  hint.no_inline()
  edit ready = @ready[..]
  var count = @ready_count
  cores.deliver(now + 1, (edit state, context, was_empty) => {
    ready[count] = context
    count += Int(was_empty & (not state.has_handler[context % 2]))
  })

  @ready_count = count
}

// A normal context that has to wait for the urgent one is made ready again when that one is done.
fn Lockstep.dispatch(edit self, edit cores: Cores, setup: Setup, now: Cycle) {
  hint.no_inline()
  cores.common.tally.dispatches += @ready_count
  edit ready = @ready[..replace(edit @ready_count, 0)]
  edit switches = @switches[..]

  // Which way each context goes is hard to predict, so they're sorted without a branch.
  var start_count = 0, switch_count = 0
  for index in 0..ready.size {
    context = ready[index]
    state = cores.states[core_of(context)]
    is_urgent = priority_of(context) == :urgent
    is_free = not (is_urgent | state.has_work(:urgent))
    has_normal = state.has_handler[Int(Priority.normal)]
    (ready[start_count], switches[switch_count]) = (context, context)
    start_count += Int(is_urgent | (is_free & (not has_normal)))
    switch_count += Int(state.is_in_cohort[Int(Priority.normal)] | (is_free & has_normal))
  }

  for index in 0..switch_count {
    context = @switches[index]
    edit state = cores.states[core_of(context)]
    if priority_of(context) == :urgent {
      @suspend(edit state, edit cores.frames, :normal, now)
    } else {
      @resume(edit state, cores.frames, :normal, now)
    }
  }

  start_all(edit @cohorts, edit cores, setup, @ready[..start_count], now)
}

// Handlers that start together are usually the same one, so each run of them is added at once.
fn start_all(
  edit running: Cohorts,
  edit cores: Cores,
  setup: Setup,
  contexts: [Context],
  now: Cycle,
) {
  hint.no_inline()
  var done = 0
  while done < contexts.size {
    first = contexts[done]
    handler = cores.common.inboxes.first_handler(cores.states[core_of(first)].queues[first % 2])
    entry = setup.entries[handler]
    done += running.add(entry.position, now, contexts[done..], (context, edit joined, lane) => {
      edit state = cores.states[core_of(context)]
      if cores.common.inboxes.first_handler(state.queues[context % 2]) != handler { return false }

      message = cores.common.start_first(edit state, setup, priority_of(context), now)
      state.cycles[context % 2] -= now
      state.is_in_cohort[context % 2] = true
      for index in 0..4 { joined.registers[index + 1][lane] = message.words[index] }
      joined.registers[5][lane] = message.sender
      each_register(entry.to_clear, register => { joined.registers[register][lane] = 0 })
      true
    })
  }
}

fn Lockstep.resume(edit self, edit state: State, frames: [Frame], priority: Priority, now: Cycle) {
  context = context_of(state.index, priority)
  state.cycles[Int(priority)] -= now
  state.is_in_cohort[Int(priority)] = true
  @cohorts.add_frame(context, frames[context], now)
}

fn Lockstep.suspend(
  edit self,
  edit state: State,
  edit frames: [Frame],
  priority: Priority,
  now: Cycle,
) {
  context = context_of(state.index, priority)
  state.cycles[Int(priority)] += now
  state.is_in_cohort[Int(priority)] = false
  @cohorts.remove(context, edit frames[context], now)
}

simd fn Lockstep.run_cohorts(
  edit self,
  edit cores: Cores,
  setup: Setup,
  now: Cycle,
  horizon: Cycle,
) {
  @cohorts.take_due(now, edit @running)
  cores.common.tally.steps += @running.size
  for index in 0..@running.size {
    @run_cohort(edit cores, setup, @running[index], now, horizon)
  }
}

// Runs a cohort from the cycle `from` until it parts, may meet another, or reaches `horizon`.
inline fn Lockstep.run_cohort(
  edit self,
  edit cores: Cores,
  setup: Setup,
  id: u32,
  from: Cycle,
  horizon: Cycle,
) {
  edit cohort = @cohorts.all[id]
  size = Int(cohort.size)
  if size == 0 { return @cohorts.disband(id) }

  edit blocks = cohort.in_use()
  edit scratch = @scratch
  var position = cohort.position, now = from
  loop {
    step = setup.program.code[position]
    var next = position + 1, taken = 0
    match step.operation {
      :end => {
        // The core's next handler isn't known until this cycle's messages are in.
        if now > from { break }
        @ready_count = end(edit cores, blocks, size, now, edit @ready, @ready_count)
        return @cohorts.disband(id)
      }
      :set => compute(edit blocks, step, (_, x) => x)
      :add => compute(edit blocks, step, (b, x) => b +% x)
      :subtract => compute(edit blocks, step, (b, x) => b -% x)
      :multiply => compute(edit blocks, step, (b, x) => b *% x)
      :divide => block.divide(edit blocks, size, step, (_, _, whole) => whole, edit scratch.faults)
      :remainder =>
        block.divide(edit blocks, size, step, (b, x, whole) => b -% whole *% x, edit scratch.faults)
      :bit_and => compute(edit blocks, step, (b, x) => b & x)
      :bit_or => compute(edit blocks, step, (b, x) => b | x)
      :bit_xor => compute(edit blocks, step, (b, x) => b ^ x)
      :shift_left => compute(edit blocks, step, (b, x) => b <<% (x % 32))
      :shift_right => compute(edit blocks, step, (b, x) => b >> (x % 32))
      :shift_right_signed => compute(edit blocks, step, (b, x) => u32.wrap(i32.wrap(b) >> (x % 32)))
      :load_word => block.load(edit blocks, size, step, 4, edit cores.common.memories, edit scratch)
      :load_byte => block.load(edit blocks, size, step, 1, edit cores.common.memories, edit scratch)
      :store_word => block.store(blocks, size, step, 4, edit cores.common.memories, edit scratch)
      :store_byte => block.store(blocks, size, step, 1, edit cores.common.memories, edit scratch)
      :jump => next = step.number
      :if_equal => taken = compare(blocks, size, step, edit scratch.lanes, (a, b) => a == b)
      :if_unequal => taken = compare(blocks, size, step, edit scratch.lanes, (a, b) => a != b)
      :if_less =>
        taken = compare(blocks, size, step, edit scratch.lanes, (a, b) => i32.wrap(a) < i32.wrap(b))
      :if_at_least => taken =
        compare(blocks, size, step, edit scratch.lanes, (a, b) => i32.wrap(a) >= i32.wrap(b))
      :if_less_unsigned => taken = compare(blocks, size, step, edit scratch.lanes, (a, b) => a < b)
      :if_at_least_unsigned =>
        taken = compare(blocks, size, step, edit scratch.lanes, (a, b) => a >= b)
      :call => {
        compute(edit blocks, step, (_, _) => position + 1)
        next = step.number
      }
      :return_to => return @return_each(edit cores, setup, id, position, now)
      :send | :send_urgent => send(edit cores, setup, blocks, size, step, now, edit scratch.faults)
      :read_core => block.read_core(edit blocks, step.a, cores.common.first_core)
      :read_core_count => compute(edit blocks, step, (_, _) => setup.core_count)
      :read_cycle => compute(edit blocks, step, (_, _) => u32.wrap(now))
    }

    cores.common.tally.steps += 1
    cores.common.tally.lane_instructions += size
    if not scratch.faults.is_empty() { note_faults(edit cores, edit scratch.faults, position, now) }
    if taken == size {
      next = step.number
    } else if taken != 0 {
      return @part_ways(id, position, taken, step.number, now + 1)
    }

    // A core may have sent an urgent message to itself, which can arrive inside the window.
    (position, now) = (next, now + 1)
    if now == horizon or @is_meeting_place[position] or step.operation == :send_urgent { break }
  }

  @cohorts.schedule(id, position, now)
}

fn note_faults(edit cores: Cores, edit faults: block.Faults, position: u32, now: Cycle) {
  hint.no_inline()
  for (context, cause) in faults.take() {
    cores.common.note_fault(now, cores.states[core_of(context)].id, position, cause)
  }
}

// At a branch that only some handlers take, the fewer leave. Both parts go on in the cycle `then`.
fn Lockstep.part_ways(edit self, id: u32, position: u32, taken: Int, target: u32, then: Cycle) {
  size = Int(@cohorts.all[id].size)
  edit lanes = @scratch.lanes[..size.ceil_div(lane_count)]
  var (staying, leaving) = (position + 1, target)
  if 2 * taken > size {
    swap(edit staying, edit leaving)
    for edit each in lanes { each = ~each }
    lanes[lanes.size - 1] &= block.occupied(size, lanes.size - 1)
  }

  @cohorts.schedule(@cohorts.split_off(id, position, lanes), leaving, then)
  @cohorts.schedule(id, staying, then)
}

// The handlers that return where the first one does leave, until all that are left do.
simd fn Lockstep.return_each(
  edit self,
  edit cores: Cores,
  setup: Setup,
  id: u32,
  position: u32,
  now: Cycle,
) {
  hint.no_inline()
  step = setup.program.code[position]
  loop {
    (blocks, size) = (@cohorts.all[id].in_use(), @cohorts.all[id].size)
    edit lanes = @scratch.lanes[..blocks.size]
    target = blocks[0].registers[step.a][0]
    is_all = compare(blocks, size, step, edit lanes, (a, _) => a == target) == size
    part = if is_all { id } else { @cohorts.split_off(id, position, lanes) }
    if target < setup.program.code.size {
      @cohorts.schedule(part, target, now + 1)
    } else {
      edit faults = @scratch.faults
      each_handler(@cohorts.all[part].in_use(), @cohorts.all[part].size, (lost, lane) => {
        faults.push((lost.contexts[lane], :bad_return(target)))
      })

      note_faults(edit cores, edit faults, position, now)
      @cohorts.schedule(part, position, now + 1)
    }

    if is_all { return }
  }
}

inline fn each_handler(blocks: [Block], size: Size, visit: fn(Block, Int)) {
  for index in 0..size { visit(blocks[index / lane_count], index % lane_count) }
}

// Adds the context that each core goes on with, if it has one, after the first `count` of `ready`.
// Returns the new count.
fn end(
  edit cores: Cores,
  blocks: [Block],
  size: Size,
  now: Cycle,
  edit ready: [Context],
  count: Size,
) -> Size {
  hint.no_inline()
  cores.common.busy_until = now + 1
  var total = count
  each_handler(blocks, size, (ended, lane) => {
    context = ended.contexts[lane]
    edit state = cores.states[core_of(context)]
    state.cycles[context % 2] += now + 1
    (state.has_handler[context % 2], state.is_in_cohort[context % 2]) = (false, false)

    has_urgent = not state.queues[Int(Priority.urgent)].is_empty()
    ready[total] = context_of(state.index, if has_urgent { :urgent } else { :normal })
    total += Int(has_urgent | state.has_work(:normal))
  })

  total
}

simd fn send(
  edit cores: Cores,
  setup: Setup,
  blocks: [Block],
  size: Size,
  step: Instruction,
  now: Cycle,
  edit faults: block.Faults,
) {
  hint.no_inline()
  for number, from in blocks {
    count = min(size - number * lane_count, lane_count)
    (receivers, holds) = (from.registers[step.a], from.registers[step.c])

    // The delays are looked up first, so that the host can wait for several at once.
    var delays = [u32(0); lane_count]
    for lane in 0..count {
      if receivers[lane] >= setup.core_count { continue }
      edit state = cores.states[core_of(from.contexts[lane])]
      state.messages_sent += 1
      delays[lane] = setup.delays.between(state.id, u16(receivers[lane]))
    }

    for lane in 0..count {
      (context, receiver) = (from.contexts[lane], receivers[lane])
      if receiver >= setup.core_count {
        faults.push((context, :no_such_core(receiver)))
        continue
      }

      words = [
        from.registers[1][lane],
        from.registers[2][lane],
        from.registers[3][lane],
        from.registers[4][lane],
      ]
      sender = core_of(context) + cores.common.first_core
      cores.common.post(compose(step, now, sender, u16(receiver), delays[lane], holds[lane], words))
    }
  }
}
