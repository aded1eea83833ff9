// Sorts running handlers into cohorts. A cohort is all the handlers that are at one instruction,
// with their registers side by side. It goes from one instruction to the next without any copying,
// and handlers are only moved where their paths part or meet.

import ./block { Block, lane_count }
import ./calendar { Cycle }
import ./core { Frame }
import ./inbox { Context, core_of }
import ./liveness { RegisterSet, each_register }

// A cohort may be due up to this many cycles after the one that's being run.
pub const longest_wait = 15

pub data Cohort { position: u32 = 0, size: u32 = 0, blocks: List<Block> = [] }

// The blocks that have any handlers.
pub inline fn Cohort.in_use(self) -> edit [Block] {
  @blocks[..(Int(@size) + lane_count - 1) / lane_count]
}

// Where a handler is.
type Seat { cohort: u32 = 0, index: u32 = 0 }

// The cohort that was last gathered at an instruction, and the cycle in which it was.
type Stop { cycle: Int = -1, cohort: u32 = 0, live: RegisterSet }

pub type Cohorts {
  pub all: List<Cohort> = [],
  unused: List<u32> = [],
  // The cohorts that are due in each of the next cycles.
  due: List<List<u32>>,
  stops: List<Stop>,
  // For each core whose handler is in a cohort.
  seats: List<Seat>,
  // How many times a handler has changed cohorts.
  pub moves: Int = 0,
}

pub fn Cohorts.new(core_count: Size, live: [RegisterSet]) -> Cohorts {
  Cohorts {
    due: List.filled(longest_wait + 1, []),
    stops: live.map(set => Stop { live: set }),
    seats: List.filled(core_count, Seat {}),
  }
}

pub fn Cohorts.is_empty(self) -> Bool { @unused.size == @all.size }

inline fn Cohorts.due_in(self, cycle: Cycle) -> edit List<u32> { @due[cycle & longest_wait] }

// Has a cohort run the instruction at `position` in this cycle.
pub inline fn Cohorts.schedule(edit self, id: u32, position: u32, cycle: Cycle) {
  @all[id].position = position
  @due_in(cycle).push(id)
}

// Merges the cohorts that are due now at one instruction. Handlers may then be added and removed.
pub inline fn Cohorts.gather(edit self, now: Cycle) {
  for index in 0..@due_in(now).size {
    id = @due_in(now)[index]
    edit stop = @stops[@all[id].position]
    if stop.cycle == now and stop.cohort != id {
      @merge(id)
    } else {
      (stop.cycle, stop.cohort) = (now, id)
    }
  }
}

// Replaces `running` with the cohorts that are due now. Each has to be scheduled again or
// disbanded, and may be empty.
pub inline fn Cohorts.take_due(edit self, now: Cycle, edit running: List<u32>) {
  running.clear()
  swap(edit running, edit @due_in(now))
}

fn Cohorts.found(edit self, position: u32, now: Cycle) {
  id = @new_cohort()
  @schedule(id, position, now)
  (@stops[position].cycle, @stops[position].cohort) = (now, id)
}

inline fn Cohorts.new_cohort(edit self) -> u32 {
  @unused.pop() else {
    @all.push(Cohort {})
    u32(@all.size - 1)
  }
}

// Adds handlers at `position`, until `fill(context, block, lane)` returns false. Otherwise that has
// to set the handler's live registers. Returns how many were added.
pub inline fn Cohorts.add(
  edit self,
  position: u32,
  now: Cycle,
  contexts: [Context],
  fill: fn(Context, edit Block, Int) -> Bool,
) -> Size {
  if @stops[position].cycle != now { @found(position, now) }
  id = @stops[position].cohort
  edit cohort = @all[id]
  var count = 0
  while count < contexts.size {
    cohort.reserve_lane()
    (size, before) = (cohort.size, count)
    edit block = cohort.blocks[size / lane_count]
    for lane in Int(size % lane_count)..lane_count {
      if count == contexts.size or not fill(contexts[count], edit block, lane) {
        cohort.size += u32(count - before)
        return count
      }

      block.contexts[lane] = contexts[count]
      @seats[core_of(contexts[count])] = Seat {
        cohort: id,
        index: (size & ~u32(lane_count - 1)) | u32(lane),
      }

      count += 1
    }

    cohort.size += u32(count - before)
  }

  count
}

pub fn Cohorts.add_frame(edit self, context: Context, frame: Frame, now: Cycle) {
  live = @stops[frame.position].live
  _ = @add(frame.position, now, [context], (_, edit block, lane) => {
    each_register(live, register => { block.registers[register][lane] = frame.registers[register] })
    true
  })
}

// Takes a handler out, and leaves its position and live registers in `frame`.
pub fn Cohorts.remove(edit self, context: Context, edit frame: Frame, now: Cycle) {
  seat = @seats[core_of(context)]
  edit cohort = @all[seat.cohort]
  Stop { cycle, cohort: gathered, live } = @stops[cohort.position]
  if (cycle, gathered) != (now, seat.cohort) {
    panic("a handler ran past the cycle in which it had to stop")
  }

  block = cohort.blocks[seat.index / lane_count]
  each_register(live, register => {
    frame.registers[register] = block.registers[register][seat.index % lane_count]
  })

  frame.position = cohort.position
  cohort.close_gap(seat.index, live, edit @seats)
}

pub inline fn Cohorts.disband(edit self, id: u32) {
  @all[id].size = 0
  @unused.push(id)
}

// Moves some handlers of a cohort at `position` to a new one, and returns it. `lanes` has a bit for
// each of them, by block.
pub inline fn Cohorts.split_off(edit self, id: u32, position: u32, lanes: [u16]) -> u32 {
  (to, live) = (@new_cohort(), @stops[position].live)
  edit seats = @seats[..]
  @all.edit_two(id, to, (edit source, edit target) => {
    // Going backward, each gap is filled by a handler that stays.
    for number, leaving in reverse lanes {
      var rest = leaving
      while rest != 0 {
        lane = rest.bit_width() - 1
        rest ^= u16(1) << lane
        target.copy_in(to, source.blocks[number], lane, live, edit seats)
        source.close_gap(u32(number * lane_count + lane), live, edit seats)
      }
    }
  })

  @moves += @all[to].size
  to
}

// Moves the handlers of this cohort, or of the one that's at its stop, into the larger of the two.
fn Cohorts.merge(edit self, id: u32) {
  edit stop = @stops[@all[id].position]
  from = if @all[id].size > @all[stop.cohort].size { replace(edit stop.cohort, id) } else { id }
  (to, live) = (stop.cohort, stop.live)
  edit seats = @seats[..]
  @moves += @all[from].size
  @all.edit_two(from, to, (edit source, edit target) => {
    for index in 0..replace(edit source.size, 0) {
      target.copy_in(to, source.blocks[index / lane_count], index % lane_count, live, edit seats)
    }
  })
}

// Frees the blocks that aren't in use, if there are many more than all the handlers would fill.
pub fn Cohorts.trim(edit self) {
  if @all.sum(cohort => cohort.blocks.size) <= @all.size + @seats.size / 2 { return }
  for edit cohort in @all {
    cohort.blocks.truncate(cohort.in_use().size)
    cohort.blocks.shrink_to_fit()
  }
}

inline fn Cohort.reserve_lane(edit self) {
  if @size / lane_count >= @blocks.size { @add_block() }
}

fn Cohort.add_block(edit self) { @blocks.push(Block {}) }

inline fn Cohort.copy_in(
  edit self,
  id: u32,
  from: Block,
  lane: Int,
  live: RegisterSet,
  edit seats: [Seat],
) {
  @reserve_lane()
  index = @size
  @size += 1
  edit to = @blocks[index / lane_count]
  each_register(live, register => {
    to.registers[register][index % lane_count] = from.registers[register][lane]
  })

  to.contexts[index % lane_count] = from.contexts[lane]
  seats[core_of(from.contexts[lane])] = Seat { cohort: id, index }
}

// Puts the last handler in the place of one that has left.
inline fn Cohort.close_gap(edit self, gap: u32, live: RegisterSet, edit seats: [Seat]) {
  @size -= 1
  last = @size
  if gap == last { return }

  edit blocks = @blocks[..]
  context = blocks[last / lane_count].contexts[last % lane_count]
  blocks[gap / lane_count].contexts[gap % lane_count] = context
  seats[core_of(context)].index = gap
  each_register(live, register => {
    value = blocks[last / lane_count].registers[register][last % lane_count]
    blocks[gap / lane_count].registers[register][gap % lane_count] = value
  })
}
