// Sorts running handlers into cohorts. A cohort is all the handlers that are at one instruction,
// with their registers side by side. It goes from one instruction to the next without any copying,
// and handlers are only moved where their paths part or meet.

import ./block { Block, lane_count }
import ./core { Frame }
import ./inbox { Context, core_of }
import ./liveness { RegisterSet, each_register }

pub data Cohort { position: Size, size: Size = 0, blocks: List<Block> = [] }

// The blocks that have any handlers.
pub inline fn Cohort.in_use(self) -> edit [Block] { @blocks[..@size.ceil_div(lane_count)] }

// Where a handler is.
type Seat { cohort: u32 = 0, index: u32 = 0 }

// The cohort that last came to an instruction, which is only still there if `round` is this one.
// `place` is its index in `waiting`.
type Stop { round: Int = -1, cohort: u32 = 0, place: u32 = 0, live: RegisterSet }

pub type Cohorts {
  pub all: List<Cohort> = [],
  unused: List<u32> = [],
  // The cohorts that will run in the next round, no two of which are at the same instruction.
  pub readonly waiting: List<u32> = [],
  round: Int = 0,
  stops: List<Stop>,
  // For each core whose handler is in a cohort.
  seats: List<Seat>,
  // How many times a handler has changed cohorts.
  pub moves: Int = 0,
}

pub fn Cohorts.new(core_count: Size, live: [RegisterSet]) -> Cohorts {
  Cohorts { stops: live.map(set => Stop { live: set }), seats: List.filled(core_count, Seat {}) }
}

// Replaces `running` with the cohorts that were waiting. Each has to be sent on or disbanded.
pub inline fn Cohorts.begin_round(edit self, edit running: List<u32>) {
  swap(edit running, edit @waiting)
  @waiting.clear()
  @round += 1
}

// Adds a handler for the next round. `fill(block, lane, live)` has to set its live registers.
pub inline fn Cohorts.add(
  edit self,
  context: Context,
  position: Size,
  fill: fn(edit Block, Int, RegisterSet),
) {
  id = @waiting_at(position)
  edit cohort = @all[id]
  index = cohort.add_lane()
  edit block = cohort.blocks[index / lane_count]
  block.contexts[index % lane_count] = context
  fill(edit block, index % lane_count, @stops[position].live)
  @seats[core_of(context)] = Seat { cohort: id, index: u32(index) }
}

pub fn Cohorts.add_frame(edit self, context: Context, frame: Frame) {
  @add(context, frame.position, (edit block, lane, live) => {
    each_register(live, register => { block.registers[register][lane] = frame.registers[register] })
  })
}

// Takes a handler out between rounds, and leaves its position and live registers in `frame`.
pub fn Cohorts.remove(edit self, context: Context, edit frame: Frame) {
  seat = @seats[core_of(context)]
  edit cohort = @all[seat.cohort]
  live = @stops[cohort.position].live
  block = cohort.blocks[seat.index / lane_count]
  each_register(live, register => {
    frame.registers[register] = block.registers[register][seat.index % lane_count]
  })

  frame.position = u32(cohort.position)
  cohort.close_gap(seat.index, live, edit @seats)
}

pub inline fn Cohorts.disband(edit self, id: u32) {
  @all[id].size = 0
  @unused.push(id)
}

// Has a running cohort wait at `position` for the next round, along with any that's there already.
pub inline fn Cohorts.send_on(edit self, id: u32, position: Size) {
  @all[id].position = position
  edit stop = @stops[position]
  if stop.round == @round { return @merge(id, position) }
  (stop.round, stop.cohort, stop.place) = (@round, id, u32(@waiting.size))
  @waiting.push(id)
}

// Moves some handlers of a running cohort to `position`. `lanes` has a bit for each, by block.
pub fn Cohorts.split_off(edit self, id: u32, lanes: [u16], position: Size) {
  to = @waiting_at(position)
  (live, live_here) = (@stops[position].live, @stops[@all[id].position].live)
  edit seats = @seats[..]
  @moves += @all.edit_two(id, to, (edit source, edit target) => {
    before = source.size

    // Going backward, each gap is filled by a handler that stays.
    for number, leaving in reverse lanes {
      var rest = leaving
      while rest != 0 {
        lane = rest.bit_width() - 1
        rest ^= u16(1) << lane
        target.copy_in(to, source.blocks[number], lane, live, edit seats)
        source.close_gap(number * lane_count + lane, live_here, edit seats)
      }
    }

    before - source.size
  })
}

// Moves one handler of a running cohort to `position`, and puts the last one in its place.
pub fn Cohorts.move_one(edit self, id: u32, index: Size, position: Size) {
  to = @waiting_at(position)
  (live, live_here) = (@stops[position].live, @stops[@all[id].position].live)
  edit seats = @seats[..]
  @moves += 1
  @all.edit_two(id, to, (edit source, edit target) => {
    target.copy_in(to, source.blocks[index / lane_count], index % lane_count, live, edit seats)
    source.close_gap(index, live_here, edit seats)
  })
}

// Moves the handlers of the smaller cohort into the larger.
fn Cohorts.merge(edit self, id: u32, position: Size) {
  edit stop = @stops[position]
  var from = id
  if @all[id].size > @all[stop.cohort].size {
    from = replace(edit stop.cohort, id)
    @waiting[stop.place] = id
  }

  (to, live) = (stop.cohort, stop.live)
  edit seats = @seats[..]
  @moves += @all[from].size
  @all.edit_two(from, to, (edit source, edit target) => {
    for index in 0..source.size {
      target.copy_in(to, source.blocks[index / lane_count], index % lane_count, live, edit seats)
    }
  })

  @disband(from)
}

// Returns the cohort that's waiting at `position`, which is a new one if there was none.
inline fn Cohorts.waiting_at(edit self, position: Size) -> u32 {
  if @stops[position].round != @round { @found(position) }
  @stops[position].cohort
}

fn Cohorts.found(edit self, position: Size) {
  id = @unused.pop() else {
    @all.push(Cohort { position })
    u32(@all.size - 1)
  }

  @send_on(id, position)
}

// Frees the blocks that aren't in use, if there are many more than all the handlers would fill.
pub fn Cohorts.trim(edit self) {
  if @all.sum(cohort => cohort.blocks.size) <= @all.size + @seats.size / 2 { return }
  for edit cohort in @all {
    cohort.blocks.truncate(cohort.in_use().size)
    cohort.blocks.shrink_to_fit()
  }
}

inline fn Cohort.add_lane(edit self) -> Size {
  if @size / lane_count >= @blocks.size { @add_block() }
  @size += 1
  @size - 1
}

fn Cohort.add_block(edit self) { @blocks.push(Block {}) }

inline fn Cohort.copy_in(
  edit self,
  id: u32,
  from: Block,
  lane: Int,
  live: RegisterSet,
  edit seats: [Seat],
) {
  index = @add_lane()
  edit to = @blocks[index / lane_count]
  each_register(live, register => {
    to.registers[register][index % lane_count] = from.registers[register][lane]
  })

  to.contexts[index % lane_count] = from.contexts[lane]
  seats[core_of(from.contexts[lane])] = Seat { cohort: id, index: u32(index) }
}

// Puts the last handler in the place of one that has left.
inline fn Cohort.close_gap(edit self, gap: Size, live: RegisterSet, edit seats: [Seat]) {
  @size -= 1
  last = @size
  if gap == last { return }

  edit blocks = @blocks[..]
  context = blocks[last / lane_count].contexts[last % lane_count]
  blocks[gap / lane_count].contexts[gap % lane_count] = context
  seats[core_of(context)].index = u32(gap)
  each_register(live, register => {
    value = blocks[last / lane_count].registers[register][last % lane_count]
    blocks[gap / lane_count].registers[register][gap % lane_count] = value
  })
}
