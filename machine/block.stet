// Runs one instruction for many handlers at once, each in a lane of the host's vectors.
//
// The handlers fill the first `size` lanes of one or more blocks. The rest of the last block is
// vacant, and whatever is computed there is ignored.

import masks
import ./inbox { Context, core_of }
import ./instruction { Instruction, Register, register_count }
import ./memory { Memories, load_at, store_at }
import ./report { Cause }

pub const lane_count = 16

pub type Row = [u32; lane_count]

pub data Block {
  registers: [Row; register_count] = [[0; lane_count]; register_count],
  contexts: [Context; lane_count] = [0; lane_count],
}

// The handlers that couldn't carry out an instruction.
pub type Faults = List<(Context, Cause)>

// What an instruction leaves for its caller, or needs for itself. The first two are by block.
pub data Scratch { lanes: List<u16>, places: List<Row>, faults: Faults = [] }

pub fn Scratch.new(most_handlers: Size) -> Scratch {
  block_count = most_handlers.ceil_div(lane_count)
  Scratch { lanes: List.filled(block_count, 0), places: List.filled(block_count, [0; lane_count]) }
}

// The instruction's `x`, in one lane.
pub inline fn Block.value(self, step: Instruction, lane: Int) -> u32 {
  @registers[step.c][lane] +% step.number
}

// Sets register a to `operation(b, x)`. Here and in `compare` a `for` would be unrolled, which
// costs more than it saves on a few blocks.
pub inline fn compute(edit blocks: [Block], step: Instruction, operation: fn(u32, u32) -> u32) {
  var index = blocks.size
  loop {
    index -= 1
    blocks[index].compute(step, operation)
    if index == 0 { break }
  }
}

inline fn Block.compute(edit self, step: Instruction, operation: fn(u32, u32) -> u32) {
  var row: Row = [0; lane_count]
  for lane in 0..lane_count {
    row[lane] = operation(@registers[step.b][lane], @value(step, lane))
  }

  @registers[step.a] = row
}

pub inline fn read_core(edit blocks: [Block], output: Register, first_core: u16) {
  for edit block in blocks {
    var row: Row = [0; lane_count]
    for lane in 0..lane_count { row[lane] = block.contexts[lane] / 2 + first_core }
    block.registers[output] = row
  }
}

// Sets a bit of `passed` for each handler whose `condition(a, b)` holds, and returns their count.
pub inline fn compare(
  blocks: [Block],
  size: Size,
  step: Instruction,
  edit passed: [u16],
  condition: fn(u32, u32) -> Bool,
) -> Int {
  var count = 0, index = blocks.size, present = occupied(size, blocks.size - 1)
  loop {
    index -= 1
    (left, right) = (blocks[index].registers[step.a], blocks[index].registers[step.b])
    lanes = masks.bitmask_x16(lane => condition(left[lane], right[lane])) & present
    passed[index] = lanes
    count += lanes.count_ones()
    if index == 0 { return count }
    present = 0xffff
  }
}

// A bit for each lane of this block that has a handler.
pub inline fn occupied(size: Size, block: Size) -> u16 {
  u16((1 << min(size - block * lane_count, lane_count)) - 1)
}

// Sets register a to `finish(b, x, b / x)`.
pub inline fn divide(
  edit blocks: [Block],
  size: Size,
  step: Instruction,
  finish: fn(u32, u32, u32) -> u32,
  edit faults: Faults,
) {
  for index, edit block in blocks {
    left = block.registers[step.b]
    awkward =
      masks.bitmask_x16(lane => (left[lane] | (block.value(step, lane) -% 1)) >= small_limit)
    if awkward & occupied(size, index) == 0 {
      block.compute(step, (b, x) => finish(b, x, small_quotient(b, x)))
      continue
    }

    zeros = masks.bitmask_x16(lane => block.value(step, lane) == 0) & occupied(size, index)
    each_lane(zeros, lane => faults.push((block.contexts[lane], :division_by_zero)))
    block.compute(step, (b, x) => finish(b, x, quotient(b, x)))
  }
}

// Vectors can only divide floats. A quotient that isn't whole falls short of the next whole number
// by at least 1 / x, and rounding moves it by less than that if b is below 2^24 in an F32, or 2^53
// in an F64. So the whole part is exact.
const small_limit = 1 << 24

inline fn small_quotient(b: u32, x: u32) -> u32 {
  u32((F32(i32.wrap(b)) / F32(i32.wrap(x))).to_int_clamped(0, small_limit))
}

inline fn quotient(b: u32, x: u32) -> u32 {
  // Adding 2^52 puts a whole number in the low bits of the float.
  u32.wrap(((F64(b) / F64(x)).floor() + F64(1 << 52)).bits())
}

pub inline fn each_lane(lanes: u16, visit: fn(Int)) {
  var rest = lanes
  while rest != 0 {
    visit(rest.trailing_zeros())
    rest &= rest - 1
  }
}

// Loads register a from address x.
pub inline fn load(
  edit blocks: [Block],
  size: Size,
  step: Instruction,
  width: Size,
  edit memories: Memories,
  edit scratch: Scratch,
) {
  if locate(blocks, size, step, width, memories, edit scratch.places) {
    gather(edit blocks, step.a, width, memories.packed, scratch.places)
  } else {
    load_each(edit blocks, size, step, width, edit memories, edit scratch.faults)
  }
}

// Stores register a at address x.
pub inline fn store(
  blocks: [Block],
  size: Size,
  step: Instruction,
  width: Size,
  edit memories: Memories,
  edit scratch: Scratch,
) {
  if locate(blocks, size, step, width, memories, edit scratch.places) {
    scatter(blocks, step.a, width, edit memories.packed, scratch.places)
  } else {
    store_each(blocks, size, step, width, edit memories, edit scratch.faults)
  }
}

// Finds each lane's address in the packed memories, and returns false if any is beyond them. Vacant
// lanes get the spare word at the end.
inline fn locate(
  blocks: [Block],
  size: Size,
  step: Instruction,
  width: Size,
  memories: Memories,
  edit places: [Row],
) -> Bool {
  (limit, spare) = (u32(max(Int(memories.reach) - width + 1, 0)), u32(memories.packed.size - 4))
  var beyond: u16 = 0
  for index, block in blocks {
    count = u32(size - index * lane_count)
    beyond |= masks.bitmask_x16(lane => (block.value(step, lane) >= limit) & (u32(lane) < count))
    var row: Row = [0; lane_count]
    for lane in 0..lane_count {
      place = block.contexts[lane] / 2 * memories.stride +% block.value(step, lane)
      row[lane] = if u32(lane) < count { place } else { spare }
    }

    places[index] = row
  }

  beyond == 0
}

fn gather(edit blocks: [Block], register: Register, width: Size, packed: [u8], places: [Row]) {
  for index, edit block in blocks {
    edit row = block.registers[register]
    from = places[index]
    if width == 4 {
      every_lane(lane => { row[lane] = load_at(packed, from[lane], 4) })
    } else {
      every_lane(lane => { row[lane] = load_at(packed, from[lane], 1) })
    }
  }
}

fn scatter(blocks: [Block], register: Register, width: Size, edit packed: [u8], places: [Row]) {
  for index, block in blocks {
    (row, to) = (block.registers[register], places[index])
    if width == 4 {
      every_lane(lane => store_at(edit packed, to[lane], 4, row[lane]))
    } else {
      every_lane(lane => store_at(edit packed, to[lane], 1, row[lane]))
    }
  }
}

// The compiler doesn't unroll a loop that has a guard in it.
inline fn every_lane(visit: fn(masks.Lane16)) {
  for lane in 0..lane_count by 4 {
    visit(lane)
    visit(lane + 1)
    visit(lane + 2)
    visit(lane + 3)
  }
}

fn load_each(
  edit blocks: [Block],
  size: Size,
  step: Instruction,
  width: Size,
  edit memories: Memories,
  edit faults: Faults,
) {
  for index, edit block in blocks {
    each_lane(occupied(size, index), lane => {
      (context, address) = (block.contexts[lane], block.value(step, lane))
      if memories.load(core_of(context), address, width) is some(value) {
        block.registers[step.a][lane] = value
      } else {
        faults.push((context, :bad_address(address)))
      }
    })
  }
}

fn store_each(
  blocks: [Block],
  size: Size,
  step: Instruction,
  width: Size,
  edit memories: Memories,
  edit faults: Faults,
) {
  for index, block in blocks {
    each_lane(occupied(size, index), lane => {
      (context, address) = (block.contexts[lane], block.value(step, lane))
      if not memories.store(core_of(context), address, width, block.registers[step.a][lane]) {
        faults.push((context, :bad_address(address)))
      }
    })
  }
}
