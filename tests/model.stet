// A slow, plain machine, written from MACHINE.md. It reads the program's bytes as it goes, steps
// every core through every cycle, and numbers messages as they're sent. It takes only the types of
// the input and the report from the package, and has to stay that way.

import kilocore { Cause, CoreReport, Fault, HandlerStart, HostMessage, Input, Report }

const word = 1 << 32

data Letter { arrival: Int, sender: Int, serial: Int, sent: Int, handler: Int, words: List<Int> }
data Activation { registers: List<Int>, position: Int }

// Index 0 is for normal priority, and 1 for urgent.
data Level { waiting: List<Letter> = [], active: Activation? = none }

data Machine {
  bytes: List<u8>,
  delays: List<List<Int>>,
  levels: List<List<Level>>,
  reports: List<CoreReport>,
  // The host messages whose cycles haven't come, in the order listed.
  coming: List<HostMessage>,
  max_starts: Int?,
  // The core of each start that's still recorded, oldest first.
  recorded: Deque<Int> = Deque(),
  starts_dropped: Int = 0,
  cycle: Int = 0,
  serial: Int = 0,
}

fn read_word(bytes: [u8], at: Int) -> Int {
  Int(bytes[at])
    + Int(bytes[at + 1]) * 0x100
    + Int(bytes[at + 2]) * 0x1_0000
    + Int(bytes[at + 3]) * 0x100_0000
}

fn signed(n: Int) -> Int {
  if n >= word / 2 { n - word } else { n }
}

table used_fields(opcode: u8) -> Str {
  1 or 13..=16 or 26 or 27 => "ac"
  2..=12                   => "abc"
  18..=23                  => "ab"
  24 or 25 or 28..=30      => "a"
  else                     => ""
}

// The fields a, b and c of the instruction at this byte, with r0 for each that it doesn't use.
fn named_registers(bytes: [u8], at: Int) -> [u8; 3] {
  var named = [u8(0); 3]
  for field in used_fields(bytes[at]).bytes { named[field - 'a'] = bytes[at + 1 + (field - 'a')] }
  named
}

// Whether MACHINE.md accepts these bytes.
pub fn is_program(bytes: [u8]) -> Bool {
  if bytes.size < 16 or not bytes.starts_with("KLC1") { return false }
  (handler_count, code_size) = (read_word(bytes, 4), read_word(bytes, 8))
  code_start = 16 + 4 * handler_count
  if bytes.size != code_start + 8 * code_size + read_word(bytes, 12) { return false }
  if not (1 <= handler_count <= 65_536) { return false }
  for handler in 0..handler_count {
    if read_word(bytes, 16 + 4 * handler) >= code_size { return false }
  }

  for position in 0..code_size {
    at = code_start + 8 * position
    if named_registers(bytes, at).any(register => register > 15) { return false }
    if position == code_size - 1 and bytes[at] is not (0 | 17 | 25) { return false }
    (a, number) = (bytes[at + 1], read_word(bytes, at + 4))
    is_valid = match bytes[at] {
      0 | 15 | 16 | 25 => true
      1..=14 | 28..=30 => a != 0
      17..=23 => number < code_size
      24 => a != 0 and number < code_size
      26 | 27 => number < handler_count
      else => false
    }

    if not is_valid { return false }
  }

  true
}

pub fn run_plainly(
  bytes: [u8],
  delays: [List<Int>],
  memory_size: Size,
  max_cycles: Int,
  max_pending: Int,
  input: Input = Input {},
  max_starts: Int? = none,
) -> Report {
  require is_program(bytes) and read_word(bytes, 12) <= memory_size

  handler_count = read_word(bytes, 4)
  var memory = copy bytes[bytes.size - read_word(bytes, 12)..]
  memory.grow_to(memory_size, 0)

  var machine = Machine {
    bytes,
    delays,
    levels: [],
    reports: [],
    coming: input.messages,
    max_starts,
  }

  for id in 0..delays.size {
    boot = Letter { arrival: 0, sender: id, serial: 0, sent: 0, handler: 0, words: [0, 0, 0, 0] }
    machine.levels.push([Level { waiting: [boot] }, Level {}])
    machine.reports.push(CoreReport { memory, handler_counts: List.filled(handler_count, 0) })
  }

  for load in input.loads {
    for offset, byte in load.bytes {
      machine.reports[load.core].memory[load.address + offset] = byte
    }
  }

  var is_flooded = false
  while machine.has_work() and machine.cycle < max_cycles and not is_flooded {
    machine.hear_host()
    for id in 0..delays.size { machine.tick(id) }
    machine.cycle += 1
    is_flooded = machine.pending() > max_pending
  }

  Report {
    ending: if is_flooded {
      :message_limit
    } else if machine.has_work() {
      :cycle_limit
    } else {
      :finished
    },
    cycles: machine.cycle,
    handler_counts: List.filled_by(
      handler_count,
      n => machine.reports.sum(r => r.handler_counts[n]),
    ),
    messages_pending: machine.pending(),
    host_messages_left: machine.coming.size,
    starts_dropped: machine.starts_dropped,
    cores: machine.reports,
  }
}

fn Machine.pending(self) -> Int { @levels.sum(both => both.sum(level => level.waiting.size)) }

fn Machine.has_work(self) -> Bool {
  @coming.size > 0
    or @levels.any(both => both.any(level => level.active is not none or level.waiting.size > 0))
}

fn Machine.hear_host(edit self) {
  now = @cycle
  for message in @coming.filter(each => each.cycle == now) {
    @serial += 1
    @levels[message.core][if message.priority == :urgent { 1 } else { 0 }].waiting.push(Letter {
      arrival: now,
      sender: @delays.size,
      serial: @serial,
      sent: now,
      handler: message.handler,
      words: message.words.map(each => Int(each)),
    })
  }

  @coming.retain(each => each.cycle != now)
}

fn Machine.tick(edit self, id: Int) {
  for level in [1, 0] {
    if @levels[id][level].active is none { @start_if_arrived(id, level) }
    if @levels[id][level].active is some(activation) {
      if level == 1 { @reports[id].urgent_cycles += 1 } else { @reports[id].normal_cycles += 1 }
      after = @execute(id, activation)
      @levels[id][level].active = after
      return
    }
  }
}

fn Machine.start_if_arrived(edit self, id: Int, level: Int) {
  edit waiting = @levels[id][level].waiting
  first = waiting.find_min_by(each => (each.arrival, each.sender, each.serial)) else return
  if waiting[first].arrival > @cycle { return }

  Letter { arrival, sender, sent, handler, words, .. } = waiting.remove(first)
  var registers = [0] + words + [sender]
  registers.grow_to(16, 0)
  @levels[id][level].active = Activation {
    registers,
    position: read_word(@bytes, 16 + 4 * handler),
  }

  @reports[id].handler_counts[handler] += 1
  @reports[id].starts.push(HandlerStart {
    cycle: @cycle,
    handler,
    priority: if level == 1 { :urgent } else { :normal },
    sender,
    sent,
    arrival,
  })

  @recorded.push_back(id)
  if @max_starts is some(most) and @recorded.size > most {
    _ = @reports[@recorded.remove(0)].starts.remove(0)
    @starts_dropped += 1
  }
}

// Returns the handler's state after one instruction, or none if it ended.
fn Machine.execute(edit self, id: Int, take before: Activation) -> Activation? {
  at = 16 + 4 * read_word(@bytes, 4) + 8 * before.position
  opcode = @bytes[at]
  named = named_registers(@bytes, at)
  (a, b, c) = (before.registers[named[0]], before.registers[named[1]], before.registers[named[2]])
  number = read_word(@bytes, at + 4)
  x = (c + number) % word
  if @cause_of_fault(opcode, a, x) is some(cause) {
    fail Fault { cycle: @cycle, core: id, position: before.position, cause }
  }

  var after = Activation { ..before, position: before.position + 1 }
  output: Int? = match opcode {
    1 => x
    2..=12 => calculate(opcode, b, x)
    13 => read_word(@reports[id].memory, x)
    14 => Int(@reports[id].memory[x])
    24 => before.position + 1
    28 => id
    29 => @delays.size
    30 => @cycle
    else => none
  }

  if output is some(n) { after.registers[@bytes[at + 1]] = n.floor_mod(word) }
  match opcode {
    0 => return none
    15 => for k in 0..4 { @reports[id].memory[x + k] = u8(a / 256.pow(k) % 256) }
    16 => @reports[id].memory[x] = u8(a % 256)
    17..=24 => if is_taken(opcode, a, b) { after.position = number }
    25 => after.position = a
    26 | 27 => {
      @serial += 1
      @reports[id].messages_sent += 1
      @levels[a][opcode - 26].waiting.push(Letter {
        arrival: @cycle + @delays[id][a] + c,
        sender: id,
        serial: @serial,
        sent: @cycle,
        handler: number,
        words: before.registers[1..=4],
      })
    }
    else => {}
  }

  after
}

fn Machine.cause_of_fault(self, opcode: u8, a: Int, x: Int) -> Cause? {
  memory_size = @reports[0].memory.size
  match opcode {
    5 | 6 if x == 0 => :division_by_zero
    13 | 15 if x + 3 >= memory_size => :bad_address(u32(x))
    14 | 16 if x >= memory_size => :bad_address(u32(x))
    25 if a >= read_word(@bytes, 8) => :bad_return(u32(a))
    26 | 27 if a >= @delays.size => :no_such_core(u32(a))
    else => none
  }
}

fn calculate(opcode: u8, b: Int, x: Int) -> Int {
  match opcode {
    2 => b + x
    3 => b - x
    4 => signed(b) * signed(x)
    5 => b / x
    6 => b % x
    7 => b & x
    8 => b | x
    9 => b ^ x
    10 => b * 2.pow(x % 32)
    11 => b / 2.pow(x % 32)
    else => signed(b).floor_div(2.pow(x % 32))
  }
}

fn is_taken(opcode: u8, a: Int, b: Int) -> Bool {
  match opcode {
    18 => a == b
    19 => a != b
    20 => signed(a) < signed(b)
    21 => signed(a) >= signed(b)
    22 => a < b
    23 => a >= b
    else => true
  }
}
