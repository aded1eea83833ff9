// Advances a group's cores together, a cycle at a time, and runs each instruction once for all the
// cores that are at it. This suits a machine in which many cores are busy with the same code.

import hint
import ./block { Block, compare, compute, lane_count }
import ./calendar { Cycle }
import ./cohorts { Cohort, Cohorts }
import ./core { Cores, Frame, Setup, Shared, State, compose }
import ./inbox { Context, Priority, context_of, core_of, priority_of }
import ./liveness { each_register }

pub type Lockstep {
  // Every handler that's running. One that has been interrupted is in its context's frame.
  //
  // While a handler is here, the cycle in which it came is subtracted from its context's `cycles`.
  cohorts: Cohorts,
  // The first `ready_count` of these may start or resume a handler in the next cycle.
  ready: List<Context>,
  ready_count: Size = 0,
  // Scratch space for one cycle.
  running: List<u32> = [],
  lanes: List<u16>,
  places: List<block.Row>,
  faults: block.Faults = [],
}

// Takes over cores that have run every cycle before `now`, and been given no later message.
pub fn Lockstep.new(edit cores: Cores, setup: Setup, now: Cycle) -> Lockstep {
  require cores.common.calendar.today == now

  block_count = cores.states.size.ceil_div(lane_count)

  // The spare item of `ready` lets a context be added without a branch.
  var lockstep = Lockstep {
    cohorts: Cohorts(cores.states.size, setup.live),
    ready: List.filled(cores.frames.size + 1, 0),
    lanes: List.filled(block_count, 0),
    places: List.filled(block_count, [0; lane_count]),
  }

  for edit state in cores.states {
    var is_interrupted = false
    for priority in [Priority.urgent, :normal] {
      if state.has_handler[Int(priority)] {
        if not is_interrupted { lockstep.resume(edit state, cores.frames, priority, now) }
        is_interrupted = true
      } else if state.has_work(priority) {
        lockstep.ready[lockstep.ready_count] = context_of(state.index, priority)
        lockstep.ready_count += 1
      }
    }
  }

  lockstep
}

// Puts every handler back in its context's frame.
pub fn Lockstep.finish(edit self, edit cores: Cores, now: Cycle) {
  for edit state in cores.states {
    for priority in Priority.all {
      if state.is_in_cohort[Int(priority)] {
        @suspend(edit state, edit cores.frames, priority, now)
      }
    }
  }
}

pub fn Lockstep.is_idle(self) -> Bool { @cohorts.waiting.is_empty() and @ready_count == 0 }

pub fn Lockstep.trim(edit self) { @cohorts.trim() }

// Runs as `Turns.run` does.
pub fn Lockstep.run(
  edit self,
  edit cores: Cores,
  setup: Setup,
  from: Cycle,
  until: Cycle,
  effort: Int,
) -> Cycle {
  var clock = from
  while cores.common.tally.effort() < effort and cores.common.fault is none {
    now = if @is_idle() { cores.common.calendar.next_arrival() } else { clock }
    if now >= until { break }

    @deliver(edit cores, now)
    if @ready_count > 0 { @dispatch(edit cores, setup, now) }
    @run_cohorts(edit cores, setup, now)
    clock = now + 1
    cores.common.busy_until = clock
    cores.common.tally.cycles += 1
    cores.common.tally.moves += replace(edit @cohorts.moves, 0)
  }

  clock
}

fn Lockstep.deliver(edit self, edit cores: Cores, now: Cycle) {
  hint.no_inline()
  edit ready = @ready[..]
  var count = @ready_count
  cores.deliver(now + 1, (edit state, context, was_empty) => {
    ready[count] = context
    count += Int(was_empty & (not state.has_handler[context % 2]))
  })

  @ready_count = count
}

// A normal context that has to wait for the urgent one is made ready again when that one is done.
fn Lockstep.dispatch(edit self, edit cores: Cores, setup: Setup, now: Cycle) {
  hint.no_inline()
  cores.common.tally.dispatches += @ready_count
  for index in 0..replace(edit @ready_count, 0) {
    context = @ready[index]
    edit state = cores.states[core_of(context)]
    if priority_of(context) == :urgent {
      if state.is_in_cohort[Int(Priority.normal)] {
        @suspend(edit state, edit cores.frames, :normal, now)
      }

      @start(edit cores.common, edit state, setup, :urgent, now)
    } else if state.has_work(:urgent) {
      continue
    } else if state.has_handler[Int(Priority.normal)] {
      @resume(edit state, cores.frames, :normal, now)
    } else {
      @start(edit cores.common, edit state, setup, :normal, now)
    }
  }
}

inline fn Lockstep.start(
  edit self,
  edit common: Shared,
  edit state: State,
  setup: Setup,
  priority: Priority,
  now: Cycle,
) {
  message = common.start_first(edit state, setup, priority, now)
  state.cycles[Int(priority)] -= now
  state.is_in_cohort[Int(priority)] = true
  entry = setup.entries[message.handler]
  @cohorts.add(context_of(state.index, priority), entry.position, (edit joined, lane, _) => {
    for index in 0..4 { joined.registers[index + 1][lane] = message.words[index] }
    joined.registers[5][lane] = message.sender
    each_register(entry.to_clear, register => { joined.registers[register][lane] = 0 })
  })
}

fn Lockstep.resume(edit self, edit state: State, frames: [Frame], priority: Priority, now: Cycle) {
  context = context_of(state.index, priority)
  state.cycles[Int(priority)] -= now
  state.is_in_cohort[Int(priority)] = true
  @cohorts.add_frame(context, frames[context])
}

fn Lockstep.suspend(
  edit self,
  edit state: State,
  edit frames: [Frame],
  priority: Priority,
  now: Cycle,
) {
  context = context_of(state.index, priority)
  state.cycles[Int(priority)] += now
  state.is_in_cohort[Int(priority)] = false
  @cohorts.remove(context, edit frames[context])
}

simd fn Lockstep.run_cohorts(edit self, edit cores: Cores, setup: Setup, now: Cycle) {
  @cohorts.begin_round(edit @running)
  cores.common.tally.steps += @running.size
  for index in 0..@running.size {
    id = @running[index]
    if @run_cohort(edit cores, setup, id, now) is some(next) {
      @cohorts.send_on(id, next)
    } else {
      @cohorts.disband(id)
    }
  }
}

// Returns where the handlers that are still in the cohort go next, or none if there are none.
inline fn Lockstep.run_cohort(
  edit self,
  edit cores: Cores,
  setup: Setup,
  id: u32,
  now: Cycle,
) -> Size? {
  edit cohort = @cohorts.all[id]
  (position, size) = (cohort.position, cohort.size)
  if size == 0 { return none }

  cores.common.tally.lane_instructions += size
  edit blocks = cohort.in_use()
  step = setup.program.code[position]
  var taken = 0
  match step.operation {
    :end => {
      @ready_count = end(edit cores, cohort, now, edit @ready, @ready_count)
      return none
    }
    :set => compute(edit blocks, step, (_, x) => x)
    :add => compute(edit blocks, step, (b, x) => b +% x)
    :subtract => compute(edit blocks, step, (b, x) => b -% x)
    :multiply => compute(edit blocks, step, (b, x) => b *% x)
    :divide => block.divide(edit blocks, size, step, (_, _, whole) => whole, edit @faults)
    :remainder =>
      block.divide(edit blocks, size, step, (b, x, whole) => b -% whole *% x, edit @faults)
    :bit_and => compute(edit blocks, step, (b, x) => b & x)
    :bit_or => compute(edit blocks, step, (b, x) => b | x)
    :bit_xor => compute(edit blocks, step, (b, x) => b ^ x)
    :shift_left => compute(edit blocks, step, (b, x) => b <<% (x % 32))
    :shift_right => compute(edit blocks, step, (b, x) => b >> (x % 32))
    :shift_right_signed => compute(edit blocks, step, (b, x) => u32.wrap(i32.wrap(b) >> (x % 32)))
    :load_word =>
      block.load(edit blocks, size, step, 4, edit cores.common.memories, edit @places, edit @faults)
    :load_byte =>
      block.load(edit blocks, size, step, 1, edit cores.common.memories, edit @places, edit @faults)
    :store_word =>
      block.store(blocks, size, step, 4, edit cores.common.memories, edit @places, edit @faults)
    :store_byte =>
      block.store(blocks, size, step, 1, edit cores.common.memories, edit @places, edit @faults)
    :jump => return step.number
    :if_equal => taken = compare(blocks, size, step, edit @lanes, (a, b) => a == b)
    :if_unequal => taken = compare(blocks, size, step, edit @lanes, (a, b) => a != b)
    :if_less =>
      taken = compare(blocks, size, step, edit @lanes, (a, b) => i32.wrap(a) < i32.wrap(b))
    :if_at_least =>
      taken = compare(blocks, size, step, edit @lanes, (a, b) => i32.wrap(a) >= i32.wrap(b))
    :if_less_unsigned => taken = compare(blocks, size, step, edit @lanes, (a, b) => a < b)
    :if_at_least_unsigned => taken = compare(blocks, size, step, edit @lanes, (a, b) => a >= b)
    :call => {
      compute(edit blocks, step, (_, _) => u32(position + 1))
      return step.number
    }
    :return_to => return @return_each(edit cores, setup, id, now)
    :send | :send_urgent => send(edit cores, setup, cohort, now)
    :read_core => block.read_core(edit blocks, step.a, cores.common.first_core)
    :read_core_count => compute(edit blocks, step, (_, _) => setup.core_count)
    :read_cycle => compute(edit blocks, step, (_, _) => u32.wrap(now))
  }

  while @faults.pop() is some((context, cause)) {
    cores.common.note_fault(now, cores.states[core_of(context)].id, position, cause)
  }

  if taken == 0 { return position + 1 }
  if taken == size { return step.number }
  @part_ways(id, taken, step.number)
}

// At a branch that only some take, the fewer handlers leave. Returns where the others go.
fn Lockstep.part_ways(edit self, id: u32, taken: Int, target: Size) -> Size {
  Cohort { position, size, .. } = @cohorts.all[id]
  edit lanes = @lanes[..size.ceil_div(lane_count)]
  if 2 * taken <= size {
    @cohorts.split_off(id, lanes, target)
    return position + 1
  }

  for number, edit leaving in lanes { leaving ^= block.occupied(size, number) }
  @cohorts.split_off(id, lanes, position + 1)
  target
}

// The cohort goes where its first handler returns to, and those that return elsewhere leave it.
fn Lockstep.return_each(edit self, edit cores: Cores, setup: Setup, id: u32, now: Cycle) -> Size? {
  Cohort { position, size, .. } = @cohorts.all[id]
  code = setup.program.code[..]
  register = code[position].a
  common = @cohorts.all[id].blocks[0].registers[register][0]
  for index in reverse 0..size {
    (number, lane) = (index / lane_count, index % lane_count)
    target = @cohorts.all[id].blocks[number].registers[register][lane]
    if target >= code.size {
      context = @cohorts.all[id].blocks[number].contexts[lane]
      cores.common.note_fault(now, cores.states[core_of(context)].id, position, :bad_return(target))
    } else if target != common {
      @cohorts.move_one(id, index, target)
    }
  }

  if common < code.size { common } else { none }
}

inline fn each_handler(cohort: Cohort, visit: fn(Block, Int)) {
  for index in 0..cohort.size { visit(cohort.blocks[index / lane_count], index % lane_count) }
}

// Adds the context that each core goes on with, if it has one, after the first `count` of `ready`.
// Returns the new count.
fn end(edit cores: Cores, cohort: Cohort, now: Cycle, edit ready: [Context], count: Size) -> Size {
  hint.no_inline()
  var total = count
  each_handler(cohort, (ended, lane) => {
    context = ended.contexts[lane]
    edit state = cores.states[core_of(context)]
    state.cycles[context % 2] += now + 1
    (state.has_handler[context % 2], state.is_in_cohort[context % 2]) = (false, false)

    has_urgent = not state.queues[Int(Priority.urgent)].is_empty()
    ready[total] = context_of(state.index, if has_urgent { :urgent } else { :normal })
    total += Int(has_urgent | state.has_work(:normal))
  })

  total
}

fn send(edit cores: Cores, setup: Setup, cohort: Cohort, now: Cycle) {
  step = setup.program.code[cohort.position]
  each_handler(cohort, (from, lane) => {
    (context, receiver) = (from.contexts[lane], from.registers[step.a][lane])
    if receiver >= setup.core_count {
      return cores.common.note_fault(
        now,
        cores.states[core_of(context)].id,
        cohort.position,
        :no_such_core(receiver),
      )
    }

    words = [
      from.registers[1][lane],
      from.registers[2][lane],
      from.registers[3][lane],
      from.registers[4][lane],
    ]
    hold = from.registers[step.c][lane]
    edit state = cores.states[core_of(context)]
    state.messages_sent += 1
    cores.common.post(compose(setup, step, now, state.id, u16(receiver), hold, words))
  })
}
