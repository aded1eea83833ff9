import ../tests/setups { program_of }
import ./core { Core }
import ./inbox { Message }
import ./input { HostMessage }
import ./links { Links }
import ./report { Cause, CoreReport, Fault }
import ./trace { Trace }

// Runs core 1 of 2 by itself, with 16 bytes of memory and delays of 3 cycles. Returns the core's
// report, and what it sent to others.
fn run_alone(source: Str, turn: Int = 100) -> (CoreReport, List<Message>) {
  links = Links.uniform(2, 3)
  setup = Setup(program_of("handler boot / {source}"), links, 16, true)
  var cores = Cores(1, [Core(1, setup.program)], setup, 0), turns = Turns(edit cores)
  cores.common.outbox_from = 0
  for count in 0..100 / turn {
    turns.deliver(edit cores, (count + 1) * turn)
    turns.advance(edit cores, setup, count * turn, (count + 1) * turn)
  }

  if cores.common.fault is some(fault) { fail fault }
  outbox = cores.common.outbox.take()
  (cores.into_members()[0].report, outbox)
}

fn r1_after(source: Str) -> u32 {
  run_alone("{source} / store r1, 0 / end").0.memory.load_le32(0)
}

test r1_after {
  "set r2, -1 / add r1, r2, 3"                   => 2
  "set r2, 4 / sub r1, r0, r2 + 1"               => 0xffff_fffb
  "set r2, 0x10001 / mul r1, r2, r2"             => 0x2_0001
  "set r2, -1 / div r1, r2, 2"                   => 0x7fff_ffff
  "set r2, -1 / rem r1, r2, 10"                  => 5
  "set r2, 12 / and r1, r2, 10"                  => 8
  "set r2, 12 / or r1, r2, 10"                   => 14
  "set r2, 12 / xor r1, r2, 10"                  => 6
  "set r2, -1 / shl r1, r2, 36"                  => 0xffff_fff0
  "set r2, -16 / shr r1, r2, 34"                 => 0x3fff_fffc
  "set r2, -16 / sar r1, r2, 34"                 => 0xffff_fffc
  "data 0x44332211, 0x55 / load r1, 1"           => 0x5544_3322
  "data 0x8000 / loadb r1, 1"                    => 0x80
  "set r2, 0x1234 / storeb r2, 15 / load r1, 12" => 0x3400_0000
  "call r1, f / jump out / f: / add r1, r1, 0 / ret r1 / out:" => 1
  "core r1"                                      => 1
  "cores r1"                                     => 2
  "set r2, 0 / set r2, 0 / cycle r1"             => 2
}

// Whether the branch is taken for -1 and 1, for 1 and 1, and for 1 and -1.
fn branches(mnemonic: Str) -> List<Bool> {
  [(-1, 1), (1, 1), (1, -1)].map(((a, b)) => {
    r1_after("set r2, {a} / set r3, {b} / {mnemonic} r2, r3, taken / set r1, 1 / taken:") == 0
  })
}

test branches {
  "beq"  => [false, true, false]
  "bne"  => [true, false, true]
  "blt"  => [true, false, false]
  "bge"  => [false, true, true]
  "bltu" => [false, false, true]
  "bgeu" => [true, true, false]
}

test "an instruction that can't be carried out is a fault" {
  (line, cause) = each(
    ("load r1, 13", Cause.bad_address(13)),
    ("store r1, 13", Cause.bad_address(13)),
    ("store r1, -1", Cause.bad_address(0xffff_ffff)),
    ("loadb r1, 16", Cause.bad_address(16)),
    ("storeb r1, 16", Cause.bad_address(16)),
    ("div r1, r2, 0", Cause.division_by_zero),
    ("rem r1, r2, 0", Cause.division_by_zero),
    ("send r2, boot", Cause.no_such_core(2)),
    ("ret r3", Cause.bad_return(4)),
  )

  _ = run_alone("set r2, 2 / set r3, 4 / {line} / end") catch Fault(found) {
    expect found == Fault { cycle: 2, core: 1, position: 2, cause }
    return
  }

  expect false
}

test "a message carries r1 to r4, and arrives after the link's delay and its hold" {
  (_, sent) = run_alone("set r1, 7 / set r4, 9 / urgent r0, other, r1 / handler other / end")
  expect sent == [
    Message {
      arrival: 12,
      sent: 2,
      words: [7, 0, 0, 9],
      sender: 1,
      receiver: 0,
      handler: 1,
      priority: :urgent,
    },
  ]
}

test "an urgent handler interrupts a normal one, which then goes on with its own registers" {
  source = """
    core r6 / set r7, 5 / urgent r6, alarm
    again: / add r1, r1, 1 / bne r1, r7, again
    store r1, 0 / end
    handler alarm / store r5, 4 / store r7, 8 / set r1, 99 / end
    """

  (result, _) = run_alone(source, turn: each(1, 2, 5, 100))
  expect result.starts.map(start => (start.cycle, start.handler)) == [(0, 0), (5, 1)]
  expect [0, 4, 8].map(address => result.memory.load_le32(address)) == [5, 1, 0]
  expect (result.normal_cycles, result.urgent_cycles) == (15, 4)
  expect result.handler_counts == [1, 1] and result.messages_sent == 1
}

test "an urgent message that's still on its way doesn't hold up a normal one" {
  expect next_stretch(3, normal_ready: 3, urgent_ready: 4)
    == Stretch { priority: :normal, from: 3, until: 4 }
}

test "only an urgent message interrupts, and only a normal handler" {
  // The messages arrive in cycles 4, 5 and 6, while `boot` and then `slow` are running.
  source = """
    core r6 / send r6, quick / urgent r6, slow / urgent r6, quick / set r1, 0 / set r1, 0 / end
    handler slow / set r1, 0 / set r1, 0 / end
    handler quick / end
    """

  (result, _) = run_alone(source, turn: each(1, 2, 5, 100))
  expect result.starts.map(start => (start.cycle, start.priority))
    == [(0, :normal), (5, :urgent), (8, :urgent), (11, :normal)]
}

// The delays of that many cores would take 16 GiB, so this runs just one of them.
test "the host of the largest machine is sender 65,536" {
  links = Links.uniform(1, 1)
  program = program_of("handler boot / store r5, 0 / end")
  setup = Setup { ..Setup(program, links, 4, true), core_count: 65_536 }
  var core = Core(65_535, setup.program)
  listed = HostMessage { cycle: 0, core: 65_535, handler: 0 }
  core.messages.extend(Trace([listed], setup.core_count).messages)
  var cores = Cores(65_535, [core], setup, 0), turns = Turns(edit cores)
  turns.deliver(edit cores, 10)
  turns.advance(edit cores, setup, 0, 10)
  report = cores.into_members()[0].report
  expect report.starts.map(start => start.sender) == [65_535, 65_536]
  expect report.memory.load_le32(0) == 65_536
}

test "a turn ends with the cycle that brings too many ties" {
  links = Links.uniform(40, 1000)
  setup = Setup(program_of("handler boot / end"), links, 0, false)
  members = List.filled_by(40, id => Core(u16(id), setup.program))
  var cores = Cores(0, members, setup, 0), turns = Turns(edit cores)

  // Forty arrive in each of the cycles from 10 to 17.
  (receivers, ends) = each((1, [15, 200]), (16, [18, 200]), (40, [100, 200]))
  messages = List.filled_by(320, index => {
    HostMessage { cycle: 10 + index / 40, core: index % receivers, handler: 0 }
  })

  for message in Trace(messages, 40).messages { cores.common.receive(message) }
  expect turns.deliver_until_many_ties(edit cores, 0, 100) == ends[0]
  turns.advance(edit cores, setup, 0, ends[0])
  expect turns.deliver_until_many_ties(edit cores, ends[0], 200) == ends[1]
}
