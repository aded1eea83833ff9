// Runs the instructions of the cohorts that are due in a cycle.

part of lockstep

simd fn Lockstep.run_cohorts(
  edit self,
  edit cores: Cores,
  setup: Setup,
  now: Cycle,
  horizon: Cycle,
) {
  proved require @has_dispatched(cores, setup.delays.links, now)
  proved require may_run_ahead(cores.common, setup.delays.links, now, horizon)
  claim @has_dispatched(cores, setup.delays.links, now)

  // Each cohort sets out now, and is held to this horizon.
  claim before Lockstep.run_cohort(from: start, horizon: stop) { start == now and stop <= horizon }

  @cohorts.take_due(now, edit @running)
  cores.common.tally.steps += @running.size
  for index in 0..@running.size {
    @run_cohort(edit cores, setup, @running[index], now, horizon)
  }
}

// Runs a cohort from the cycle `from` until it parts, may meet another, or reaches `horizon`.
inline fn Lockstep.run_cohort(
  edit self,
  edit cores: Cores,
  setup: Setup,
  id: u32,
  from: Cycle,
  horizon: Cycle,
) {
  proved require @has_dispatched(cores, setup.delays.links, from) and from < horizon
  claim @has_dispatched(cores, setup.delays.links, from)

  // Neither the cohort nor any part of it is taken past `horizon`.
  claim before Cohorts.schedule(cycle: then) { from <= then <= horizon }

  edit cohort = @cohorts.all[id]
  size = Int(cohort.size)
  if size == 0 { return @cohorts.disband(id) }

  edit blocks = cohort.in_use()
  edit scratch = @scratch
  var position = cohort.position, now = from
  loop {
    invariant @has_dispatched(cores, setup.delays.links, from) and from <= now < horizon

    step = setup.program.code[position]
    var next = position + 1, taken = 0
    match step.operation {
      :end => {
        // The core's next handler isn't known until this cycle's messages are in.
        if now > from { break }
        @ready_count = end(edit cores, blocks, size, now, edit @ready, @ready_count)
        return @cohorts.disband(id)
      }
      :set => compute(edit blocks, step, (_, x) => x)
      :add => compute(edit blocks, step, (b, x) => b +% x)
      :subtract => compute(edit blocks, step, (b, x) => b -% x)
      :multiply => compute(edit blocks, step, (b, x) => b *% x)
      :divide => block.divide(edit blocks, size, step, (_, _, whole) => whole, edit scratch.faults)
      :remainder =>
        block.divide(edit blocks, size, step, (b, x, whole) => b -% whole *% x, edit scratch.faults)
      :bit_and => compute(edit blocks, step, (b, x) => b & x)
      :bit_or => compute(edit blocks, step, (b, x) => b | x)
      :bit_xor => compute(edit blocks, step, (b, x) => b ^ x)
      :shift_left => compute(edit blocks, step, (b, x) => b <<% (x % 32))
      :shift_right => compute(edit blocks, step, (b, x) => b >> (x % 32))
      :shift_right_signed => compute(edit blocks, step, (b, x) => u32.wrap(i32.wrap(b) >> (x % 32)))
      :load_word => block.load(edit blocks, size, step, 4, edit cores.common.memories, edit scratch)
      :load_byte => block.load(edit blocks, size, step, 1, edit cores.common.memories, edit scratch)
      :store_word => block.store(blocks, size, step, 4, edit cores.common.memories, edit scratch)
      :store_byte => block.store(blocks, size, step, 1, edit cores.common.memories, edit scratch)
      :jump => next = step.number
      :if_equal => taken = compare(blocks, size, step, edit scratch.lanes, (a, b) => a == b)
      :if_unequal => taken = compare(blocks, size, step, edit scratch.lanes, (a, b) => a != b)
      :if_less =>
        taken = compare(blocks, size, step, edit scratch.lanes, (a, b) => i32.wrap(a) < i32.wrap(b))
      :if_at_least => taken =
        compare(blocks, size, step, edit scratch.lanes, (a, b) => i32.wrap(a) >= i32.wrap(b))
      :if_less_unsigned => taken = compare(blocks, size, step, edit scratch.lanes, (a, b) => a < b)
      :if_at_least_unsigned =>
        taken = compare(blocks, size, step, edit scratch.lanes, (a, b) => a >= b)
      :call => {
        compute(edit blocks, step, (_, _) => position + 1)
        next = step.number
      }
      :return_to => return @return_each(edit cores, setup, id, position, now)
      :send | :send_urgent => send(edit cores, setup, blocks, size, step, now, edit scratch.faults)
      :read_core => block.read_core(edit blocks, step.a, cores.common.first_core)
      :read_core_count => compute(edit blocks, step, (_, _) => setup.core_count)
      :read_cycle => compute(edit blocks, step, (_, _) => u32.wrap(now))
    }

    cores.common.tally.steps += 1
    cores.common.tally.lane_instructions += size
    if not scratch.faults.is_empty() { note_faults(edit cores, edit scratch.faults, position, now) }
    if taken == size {
      next = step.number
    } else if taken != 0 {
      return @part_ways(id, position, taken, step.number, now + 1)
    }

    // A core may have sent an urgent message to itself, which can arrive before the horizon.
    (position, now) = (next, now + 1)
    if now == horizon or @is_meeting_place[position] or step.operation == :send_urgent { break }
  }

  @cohorts.schedule(id, position, now)
}

// A handler goes on after its fault, until the group stops. Nothing that it does then is reported.
fn note_faults(edit cores: Cores, edit faults: block.Faults, position: u32, now: Cycle) {
  for (context, cause) in faults.take() {
    cores.common.note_fault(now, cores.states[core_of(context)].id, position, cause)
  }
}

// At a branch that only some handlers take, the fewer leave. Both parts go on in the cycle `then`.
fn Lockstep.part_ways(edit self, id: u32, position: u32, taken: Int, target: u32, then: Cycle) {
  size = Int(@cohorts.all[id].size)
  edit lanes = @scratch.lanes[..size.ceil_div(lane_count)]
  var (staying, leaving) = (position + 1, target)
  if 2 * taken > size {
    swap(edit staying, edit leaving)
    for edit each in lanes { each = ~each }
    lanes[lanes.size - 1] &= block.occupied(size, lanes.size - 1)
  }

  @cohorts.schedule(@cohorts.split_off(id, position, lanes), leaving, then)
  @cohorts.schedule(id, staying, then)
}

// The handlers that return where the first one does leave, until all that are left do.
simd fn Lockstep.return_each(
  edit self,
  edit cores: Cores,
  setup: Setup,
  id: u32,
  position: u32,
  now: Cycle,
) {
  step = setup.program.code[position]
  loop {
    (blocks, size) = (@cohorts.all[id].in_use(), @cohorts.all[id].size)
    edit lanes = @scratch.lanes[..blocks.size]
    target = blocks[0].registers[step.a][0]
    is_all = compare(blocks, size, step, edit lanes, (a, _) => a == target) == size
    part = if is_all { id } else { @cohorts.split_off(id, position, lanes) }
    if target < setup.program.code.size {
      @cohorts.schedule(part, target, now + 1)
    } else {
      edit faults = @scratch.faults
      each_handler(@cohorts.all[part].in_use(), @cohorts.all[part].size, (lost, lane) => {
        faults.push((lost.contexts[lane], :bad_return(target)))
      })

      note_faults(edit cores, edit faults, position, now)
      @cohorts.schedule(part, position, now + 1)
    }

    if is_all { return }
  }
}

inline fn each_handler(blocks: [Block], size: Size, visit: fn(Block, Int)) {
  for index in 0..size { visit(blocks[index / lane_count], index % lane_count) }
}

simd fn send(
  edit cores: Cores,
  setup: Setup,
  blocks: [Block],
  size: Size,
  step: Instruction,
  now: Cycle,
  edit faults: block.Faults,
) {
  spec today = (old cores).common.today()

  proved require cores.is_at(today)
    and today <= now + 1
    and cores.common.is_sealed(setup.delays.links, now)
  claim cores.is_at(today) and are_alike(cores.states, old cores.states)

  cores.common.ledger.note_sends(now, size)
  for number, from in blocks {
    count = min(size - number * lane_count, lane_count)
    (receivers, holds) = (from.registers[step.a], from.registers[step.c])

    // The delays are looked up first, so that the host can wait for several at once.
    var delays = [u32(0); lane_count]
    for lane in 0..count {
      invariant every done in 0..lane {
        receivers[done] >= setup.core_count or from.contexts[done] / 2 < cores.states.size
      }

      invariant every done in 0..lane {
        receivers[done] >= setup.core_count
          or setup.delays.links.has_delay(
            from.contexts[done] / 2 + cores.common.first_core,
            receivers[done],
            delays[done],
          )
      }

      if receivers[lane] >= setup.core_count { continue }
      core = core_of(from.contexts[lane])
      cores.states[core].messages_sent += 1
      delays[lane] = setup.delays.between(core + cores.common.first_core, u16(receivers[lane]))
    }

    for lane in 0..count {
      (context, receiver) = (from.contexts[lane], receivers[lane])
      if receiver >= setup.core_count {
        faults.push((context, :no_such_core(receiver)))
        continue
      }

      words = [
        from.registers[1][lane],
        from.registers[2][lane],
        from.registers[3][lane],
        from.registers[4][lane],
      ]
      sender = core_of(context) + cores.common.first_core
      cores.common.post(
        compose(
          setup.delays.links,
          step,
          now,
          sender,
          u16(receiver),
          delays[lane],
          holds[lane],
          words,
        )
      )
    }
  }
}
