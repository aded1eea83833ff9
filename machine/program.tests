// Two handlers, three instructions and two bytes of data, written out from MACHINE.md.
const sample: List<u8> = concat([
  "KLC1",
  [2, 0, 0, 0, 3, 0, 0, 0, 2, 0, 0, 0],
  [0, 0, 0, 0, 2, 0, 0, 0],
  [2, 1, 2, 3, 4, 3, 2, 1],
  [26, 1, 0, 0, 1, 0, 0, 0],
  [17, 0, 0, 0, 2, 0, 0, 0],
  [7, 9],
])

fn sample_with(at: Int, byte: u8) -> List<u8> {
  var bytes = copy sample
  bytes[at] = byte
  bytes
}

test "a program is read from its bytes, and written back the same" {
  program = Program.decode(sample)
  expect program.entries == [0, 2]
  expect program.code == [
    Instruction { operation: :add, a: 1, b: 2, c: 3, number: 0x01020304 },
    Instruction { operation: :send, a: 1, number: 1 },
    Instruction { operation: :jump, number: 2 },
  ]

  expect program.initial_data == [7, 9]
  expect program.encode() == sample
}

test "every instruction reads back as it was written" (step: Instruction) {
  expect Instruction.decode(step.encode()) == step
}

test "bytes that aren't a whole program are refused" {
  expect Program.decode(sample[..each(0..16)]) fails :not_a_program
  expect Program.decode(sample_with(3, '2')) fails :not_a_program
  expect Program.decode(sample[..49]) fails :wrong_size(50)
  expect Program.decode(sample + [0]) fails :wrong_size(50)
  expect Program.decode(sample_with(11, 255)) fails :wrong_size(34_225_520_690)
}

test "a program that names what doesn't exist is refused" {
  expect Program.decode(sample_with(20, 3)) fails :bad_entry(1)
  expect Program.decode(sample_with(24, 31)) fails :bad_instruction(0, :unknown)
  expect Program.decode(sample_with(each(25..28), 16)) fails :bad_instruction(0, :unknown)
  expect Program.decode(sample_with(25, 0)) fails :bad_instruction(0, :writes_r0)
  expect Program.decode(sample_with(36, 2)) fails :bad_instruction(1, :no_such_handler)
  expect Program.decode(sample_with(44, 3)) fails :bad_instruction(2, :no_such_target)
  expect Program.decode(sample_with(40, 18)) fails :bad_instruction(2, :runs_off_end)
}

test "a field that an instruction doesn't use needn't be a register" {
  // These are the send's b, and the jump's a, b and c.
  expect Program.decode(sample_with(each(34, 41, 42, 43), 0xff)) succeeds
}

fn with_handlers(count: Size) -> Program {
  code = [Instruction { operation: :end }]
  Program { entries: List.filled(count, 0), code, initial_data: [] }
}

test "a program has from 1 to 65,536 handlers" {
  expect with_handlers(each(1, 65_536)).check() succeeds
  expect with_handlers(each(0, 65_537)).check() fails :bad_handler_count
}
