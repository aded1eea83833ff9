// Makes random programs and delays for the tests. The programs are full of sends, ties and
// interruptions, and what they store depends on the order and the cycles of their handlers.

import kilocore { HostMessage, Input, Load, MemorySize, Options, PendingCount, StartCount }
import random { Rng }
import ./sources { bytes_of }

const handler_count = 4

pub data Experiment {
  bytes: List<u8>,
  delays: List<List<Int>>,
  memory_size: MemorySize = 32,
  max_pending: PendingCount = Options {}.max_pending,
  max_starts: StartCount? = none,
  input: Input = Input {},
}

pub fn Experiment.random(seed: Int, core_count: Size) -> Experiment {
  var rng = random.new(seed)
  may_fault = rng.below(4) == 0
  var source = "data {rng.below(1 << 32)}, {rng.below(1 << 32)}\n"
  for handler in 0..handler_count {
    // r13 mixes the message into memory. r15 keeps the number of cores.
    source.add("""
      handler h{handler}
      cores r15\ncore r8\ncycle r9
      load r13, 0\nmul r13, r13, 31\nadd r13, r13, r1\nxor r13, r13, r9\nadd r13, r13, r5\nstore r13, 0

      """)

    for part in 0..rng.below(9) {
      source.add("{random_lines(edit rng, "l{handler}_{part}", may_fault)}\n")
    }

    source.add("end\n")
  }

  source.add("double:\nadd r1, r1, r1\nret r14\n")

  Experiment { bytes: kilocore.assemble(source), delays: random_delays(edit rng, core_count) }
}

// One message wanders among idle cores. Its handlers work for uneven times before and after they
// pass it on, and now and then send a second one, which may be held for long.
pub fn Experiment.relay(seed: Int, core_count: Size) -> Experiment {
  var rng = random.new(seed)
  source = """
    handler boot / core r6 / set r1, {rng.below(1 << 32)} / beq r6, r0, hop / end
    handler hop / mul r1, r1, 1664525 / add r1, r1, r9 + 1 / cycle r9 / store r9, 0
    shr r7, r1, 29 / before: / sub r7, r7, 1 / bge r7, r0, before
    shr r6, r1, 8 / cores r7 / rem r6, r6, r7 / and r7, r1, 0x30000 / beq r7, r0, hurry
    send r6, hop / jump sent / hurry: / urgent r6, hop / sent:
    and r7, r1, {pick(edit rng, "0x700000 0x1f00000")} / bne r7, r0, linger
    and r7, r1, {pick(edit rng, "0 63 2047")} / {pick(edit rng, "send urgent")} r5, note, r7
    linger: / and r7, r1, {pick(edit rng, "0 3 15")} / after: / sub r7, r7, 1 / bge r7, r0, after
    and r7, r1, {pick(edit rng, "-1 -1 0xf000")} / div r7, r9, r7 / store r7, 4 / end
    handler note / load r7, 0 / store r7, 8 / end
    """

  Experiment { bytes: bytes_of(source), delays: random_delays(edit rng, core_count) }
}

// Branches go anywhere, handlers run on into each other, and registers are read before they're set.
pub fn Experiment.tangle(seed: Int, core_count: Size) -> Experiment {
  var rng = random.new(seed), source = ""
  part_count = 6 * handler_count
  for part in 0..part_count {
    if part % 6 == 0 { source.add("handler h{part / 6}\ncores r15\ncore r8\n") }
    branch = "{pick(edit rng, "beq bne bltu bgeu")} r{rng.below(14)}, r{rng.below(14)}"
    source.add("p{part}:\n{random_lines(edit rng, "l{part}", false)}\n")
    if rng.below(4) == 0 { source.add("{branch}, p{rng.below(part_count)}\n") }
  }

  source.add("end\ndouble:\nadd r1, r1, r8\nret r14\n")
  Experiment { bytes: kilocore.assemble(source), delays: random_delays(edit rng, core_count) }
}

// Cores stay busy in one loop, and interrupt each other, while their addresses creep up past each
// size at which memories are spread out. They load what was stored earlier, wherever it is now.
pub fn Experiment.sprawl(seed: Int, core_count: Size) -> Experiment {
  var rng = random.new(seed)
  memory_size = [300, 1100, 4096, 4160, 4163, 4300, 9000][rng.below(7)]
  word_count = min([0, 0, 0, 0, 40, 1042][rng.below(6)], memory_size / 4)
  words = List.filled_by(word_count, _ => "data {rng.below(1 << 32)}\n").join("")

  // An address is below `span`, and now and then that lets a word overhang the memory's end.
  span = memory_size - if rng.below(5) == 0 { 2 } else { 3 }
  source = """
    handler boot / core r8 / cores r15 / add r1, r8, {rng.below(1 << 32)} / set r14, {span}
    again: / mul r1, r1, 1664525 / add r1, r1, r2 + 1
    add r9, r9, {1 + span / (20 + rng.below(60))} / bltu r9, r14, inside / set r9, r14 / inside:
    shr r7, r1, {pick(edit rng, "8 28")} / rem r7, r7, r9 / sub r7, r9, r7 + 1
    {pick(edit rng, "store store storeb")} r1, r7 / {pick(edit rng, "load load loadb")} r2, r10
    shr r10, r7, {pick(edit rng, "0 0 1")} / and r6, r1, 0x70000 / bne r6, r0, again
    rem r6, r1, r15 / set r3, r7 / urgent r6, peek / jump again
    handler peek / load r6, r3 / load r7, 0 / add r6, r6, r7 + 1 / store r6, 0 / store r1, r3 / end
    """

  bytes = bytes_of(words + source)
  Experiment { bytes, delays: random_delays(edit rng, core_count), memory_size }
}

// Cores work for a while, and then all send as fast as they can, so that the pending messages rise
// as steeply as they can. They fall again when the messages arrive, unless those start it all over.
pub fn Experiment.burst(seed: Int, core_count: Size) -> Experiment {
  var rng = random.new(seed)
  send = "{pick(edit rng, "send send urgent")} r6, {pick(edit rng, "note note boot")}, r9 /"
  source = """
    handler boot / core r8 / cores r15 / add r6, r8, {rng.below(3)} / rem r6, r6, r15
    and r7, r8, {pick(edit rng, "0 0 1 7")} / add r7, r7, {rng.below(30)}
    set r9, {pick(edit rng, "0 0 40")} / work: / sub r7, r7, 1 / bge r7, r0, work
    {send.repeat(1 + rng.below(40))} sub r7, r8, {rng.below(4 * core_count)} / div r7, r8, r7 / end
    handler note / cycle r7 / store r7, 0 / end
    """

  Experiment { bytes: bytes_of(source), delays: random_delays(edit rng, core_count) }
}

// In each of three rounds, every core sends a stream to one of a few cores, which may be itself.
pub fn Experiment.gather(seed: Int, core_count: Size, stream: Size) -> Experiment {
  var rng = random.new(seed)
  send = "{pick(edit rng, "send send urgent")} r6, note, r9 /"
  source = """
    handler boot / core r8 / cores r15 / and r6, r8, {pick(edit rng, "0 0 1")}
    add r6, r6, r1 + {rng.below(core_count)} / rem r6, r6, r15 / and r9, r8, {pick(edit rng, "0 0 3")}
    {send.repeat(stream)} add r1, r1, 1 / set r7, 3 / beq r1, r7, done
    set r7, {8 * core_count * stream} / send r8, boot, r7 / done: / end
    handler note / load r7, 0 / mul r7, r7, 31 / add r7, r7, r5 / store r7, 0 / end
    """

  Experiment { bytes: bytes_of(source), delays: random_delays(edit rng, core_count) }
}

// Cores are idle but for what the host sends them. Its messages keep them busy for a while, and
// some are passed on. None is answered, which would be a fault.
pub fn Experiment.listeners(seed: Int, core_count: Size) -> Experiment {
  var rng = random.new(seed)
  source = """
    handler boot / end
    handler pass / cores r7 / rem r6, r2, r7 / and r7, r3, {pick(edit rng, "0 7 2047")}
    {pick(edit rng, "send urgent")} r6, work, r7
    handler work / and r7, r4, {pick(edit rng, "0 15 63")}
    more: / sub r7, r7, 1 / bge r7, r0, more
    handler note / load r7, 0 / mul r7, r7, 31 / cycle r9 / add r7, r7, r9 / xor r7, r7, r1
    add r7, r7, r5 / store r7, 0 / end
    """

  Experiment { bytes: bytes_of(source), delays: random_delays(edit rng, core_count) }
}

// Program bytes that no assembler wrote. Any instruction may follow any other, `ret` may go
// anywhere, and the fields that an instruction doesn't use aren't 0.
pub fn Experiment.noise(seed: Int, core_count: Size) -> Experiment {
  var rng = random.new(seed), bytes = copy "KLC1".bytes
  code_size = 8 + rng.below(40)
  for count in [handler_count, code_size, 0] { bytes.put_le32(u32(count)) }
  for handler in 0..handler_count {
    bytes.put_le32(u32(handler * rng.below(code_size) % code_size))
  }

  for position in 0..code_size {
    // Each core first reads its number, so that their paths differ.
    opcode = if position == 0 { 28 } else if position == code_size - 1 { 0 } else { rng.below(31) }
    var (a, b, c) = (1 + rng.below(7), rng.below(8), rng.below(8)), number = rng.below(1 << 32)

    // Most addresses, receivers and holds are kept small, so that not every run ends in a fault.
    is_tame = rng.below(8) > 0
    match opcode {
      1..=4 => if is_tame { number %= 3 }
      13..=16 => if is_tame { (c, number) = (0, number % 29) }
      17..=24 => number %= code_size
      26 | 27 => {
        number %= handler_count
        if is_tame { (a, c) = (5 * rng.below(2), 0) }
      }
      else => {}
    }

    bytes.extend([u8(opcode), u8(a), u8(b), u8(c)])
    bytes.put_le32(u32(number))
  }

  Experiment { bytes, delays: random_delays(edit rng, core_count) }
}

// The same program, with delays around the longest wait of a cohort, the longest turn, and one or
// more laps of the calendar. Half of these machines also have some very short links.
pub fn Experiment.with_long_delays(self, seed: Int) -> Experiment {
  var rng = random.new(seed + 1)
  (bases, count) = ([14, 126, 500, 1022, 1022, 2046], @delays.size)
  (near, far) = (bases[rng.below(6)], bases[rng.below(6)])
  (own, is_mixed) = ([1, 1, near, far][rng.below(4)], rng.below(2) == 0)
  delays = List.filled_by(count, sender => List.filled_by(count, receiver => {
    base = if sender / 2 != receiver / 2 { far } else if is_mixed { 1 } else { near }
    rng.below(4) + if sender == receiver { own } else { base }
  }))

  Experiment { ..self, delays }
}

// The same experiment, with loads that overlap, are empty or reach the end of memory.
pub fn Experiment.with_loads(take self, seed: Int) -> Experiment {
  var rng = random.new(seed + 2)
  for _ in 0..rng.below(3 * @delays.size) {
    size = rng.below(1 + min(@memory_size, [0, 8, 8, 5000][rng.below(4)]))
    last = @memory_size - size
    address = [0, last, rng.below(last + 1), rng.below(min(last, 16) + 1)][rng.below(4)]
    bytes = List.filled_by(size, _ => u8(rng.below(256)))
    @input.loads.push(Load { core: rng.below(@delays.size), address, bytes })
  }

  self
}

// The same experiment, with host messages in no order, in about the first `span` cycles. They come
// alone or in clumps, which may all be for one core, and some are in cycle 0.
pub fn Experiment.with_trace(take self, seed: Int, span: Size, clumps: Size = 12) -> Experiment {
  var rng = random.new(seed + 3)
  (core_count, handlers) = (@delays.size, Int(@bytes.load_le32(4)))
  for _ in 0..1 + rng.below(clumps) {
    (cycle, target) = (if rng.below(12) == 0 { 0 } else { rng.below(span) }, rng.below(core_count))
    (width, spread) = ([1, 1, 4][rng.below(3)], [1, core_count][rng.below(2)])
    for _ in 0..1 + rng.below([1, 1, 4, 4, 80][rng.below(5)]) {
      var words = [u32(0); 4]
      for edit word in words { word = u32(rng.below(1 << 32) >> rng.below(32)) }
      @input.messages.push(HostMessage {
        cycle: cycle + rng.below(width),
        core: (target + rng.below(spread)) % core_count,
        handler: rng.below(handlers),
        priority: if rng.below(3) == 0 { :urgent } else { :normal },
        words,
      })
    }
  }

  rng.shuffle(edit @input.messages)
  self
}

// A core's delay to itself may be shorter than a window.
fn random_delays(edit rng: Rng, core_count: Size) -> List<List<Int>> {
  (shortest, spread) = (1 + rng.below(20), 1 + rng.below(6))
  List.filled_by(core_count, sender => List.filled_by(core_count, receiver => {
    rng.below(spread) + if sender == receiver { 1 } else { shortest }
  }))
}

fn pick(edit rng: Rng, words: Str) -> Text {
  choices = words.words().list()
  choices[rng.below(choices.size)]
}

fn random_lines(edit rng: Rng, label: Str, may_fault: Bool) -> Text {
  output = pick(edit rng, "r1 r2 r3 r4 r10")
  left = pick(edit rng, "r0 r1 r2 r3 r4 r5 r8 r9 r10 r13")
  right = pick(edit rng, "r0 r1 r2 r3 r4 r5 r8 r9 r10 r13")
  value = "{right} + {pick(edit rng, "0 1 33 -1 0x80000000")}"
  send = "{pick(edit rng, "send send urgent")} r6, h{rng.below(handler_count)}"
  match rng.below(if may_fault { 15 } else { 12 }) {
    0 | 1 => "{pick(edit rng, "add sub mul and or xor shl shr sar")} {output}, {left}, {value}"
    2 => "or r7, {right}, 1\n{pick(edit rng, "div rem")} {output}, {left}, r7"
    3 => "and r7, {left}, 15\n{pick(edit rng, "load loadb store storeb")} {output}, r7 + 13"
    4 => "{pick(edit rng, "beq bne blt bge bltu bgeu")} {left}, {right}, {label}\nend\n{label}:"
    5 => "and r7, {left}, 15\n{label}:\nsub r7, r7, 1\nbge r7, r0, {label}"
    6 => "call r14, double\njump {label}\nend\n{label}:\nset {output}, {value}"
    7 | 8 | 9 => "rem r6, {left}, r15\n{send}"
    10 => "rem r6, {left}, r15\nand r7, {right}, 31\n{send}, r7"
    // Two messages that arrive together.
    11 => "rem r6, {left}, r15\nset r7, 2\n{send}, r7\nadd r1, r1, 1\n{send}"
    else => match rng.below(4) {
      0 => "and r7, {left}, 3\n{pick(edit rng, "div rem")} {output}, {right}, r7"
      1 => "and r7, {left}, 7\n{pick(edit rng, "load loadb store storeb")} {output}, r7 + 26"
      2 => "and r6, {left}, 7\n{send}"
      else => "ret {left}"
    }
  }
}
