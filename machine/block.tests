test "floats give exact quotients, just below a multiple and on one" (b: u32, x: u32, shift: u8) {
  divisor = max(x >> (shift % 32), 1)
  for top in [b, ~b, ~b >> 8, u32.max_value(), small_limit - 1] {
    multiple = top - top % divisor
    for dividend in [top, multiple, multiple -% 1] {
      expect quotient(dividend, divisor) == dividend / divisor
      if dividend < small_limit and divisor <= small_limit {
        expect small_quotient(dividend, divisor) == dividend / divisor
      }
    }
  }
}

// Lane n belongs to core n, and has `first + n` in r1.
fn counting_block(first: u32) -> Block {
  var block = Block {}
  for lane in 0..lane_count {
    block.contexts[lane] = u32(2 * lane)
    block.registers[1][lane] = first +% u32(lane)
  }

  block
}

test "only a lane that has a handler can branch or divide by zero" {
  size = each(3, 4, 16)
  var blocks = [counting_block(u32.wrap(-3))], passed = [u16(0)], faults = Faults()
  branch = Instruction { operation: :if_equal, a: 1 }
  expect compare(blocks, size, branch, edit passed, (a, b) => a == b) == Int(size > 3)

  step = Instruction { operation: :divide, a: 2, b: 1, c: 1 }
  divide(edit blocks, size, step, (_, _, whole) => whole, edit faults)
  expect faults.size == Int(size > 3) and faults.all(fault => fault == (6, :division_by_zero))
  expect blocks[0].registers[2][..3] == [1, 1, 1]
}

test "each lane reaches only its own memory, and a vacant one reaches none" {
  var blocks = [counting_block(1)], memories = Memories(List.filled(16, []), 8)
  var scratch = Scratch(lane_count)
  size = each(4, 5)
  step = Instruction { operation: :store_word, a: 1, c: 1 }
  store(blocks, size, step, 4, edit memories, edit scratch)
  expect scratch.faults.size == size - 4
    and scratch.faults.all(fault => fault == (8, :bad_address(5)))

  load(edit blocks, 4, Instruction { ..step, a: 2 }, each(1, 4), edit memories, edit scratch)
  expect blocks[0].registers[2][..4] == [1, 2, 3, 4]
  for core, bytes in memories.into_prefixes() {
    for address, byte in bytes {
      expect byte == if core < 4 and address == core + 1 { address } else { 0 }
    }
  }
}
