// Emulates a machine of message-driven cores, exactly to the cycle, on any number of host threads.
// MACHINE.md defines the machine.

pub module

import ./machine/assembler
import ./machine/calendar { most_cycles }
import ./machine/core { Setup }
import ./machine/inbox
import ./machine/input
import ./machine/links
import ./machine/program { Program }
import ./machine/recording
import ./machine/report
import ./machine/scheduler
import ./machine/watch

pub type Links = links.Links
pub type Delay = links.Delay
pub type CycleCount = watch.CycleCount
pub type PendingCount = watch.PendingCount
pub type StartCount = recording.StartCount

pub type Input = input.Input
pub type Load = input.Load
pub type HostMessage = input.HostMessage
pub type HostCycle = input.HostCycle

pub type Report = report.Report
pub type CoreReport = report.CoreReport
pub type Ending = report.Ending
pub type HandlerStart = report.HandlerStart
pub type Priority = inbox.Priority

pub type BadLinks = links.BadLinks
pub type BadAssembly = assembler.BadAssembly
pub type BadProgram = program.BadProgram
pub type Flaw = program.Flaw
pub type BadInput = input.BadInput
pub type InputFlaw = input.InputFlaw
pub type Fault = report.Fault
pub type Cause = report.Cause

// An address has 32 bits.
pub type MemorySize = Int where 0 <= it <= 1 << 32

pub type ThreadCount = Int where it >= 1

pub data Options {
  // The most host threads to use, each of which advances a group of cores. It changes how long a
  // run takes on the host, and nothing in its report.
  threads: ThreadCount = 1,
  // The bytes of memory that each core has.
  memory_size: MemorySize = 4096,
  // The run stops after this many cycles. Set it for any program that might not finish.
  max_cycles: CycleCount = most_cycles,
  // The run stops after the first cycle that leaves more messages than this pending, so that a
  // flood of them can't use up the host's memory.
  max_pending: PendingCount = 10_000_000,
  // Whether each core's report lists the start of every handler.
  records_starts: Bool = false,
  // The most recorded starts that the report holds, on all cores together. It keeps the latest.
  max_starts: StartCount? = none,
}

// The program's data doesn't fit in a core's memory.
pub data MemoryTooSmall { needed: Int }

MemoryTooSmall is Shown {
  fn text(self) -> Text {
    "the program's data needs a memory_size of at least {@needed}"
  }
}

// Turns assembly text into program bytes.
pub fn assemble(source: Str) -> List<u8> fails BadAssembly { assembler.assemble(source) }

// Runs the program on every core of `network`, until no work is left or a limit is reached.
pub fn run(
  program_bytes: [u8],
  network: Links,
  options: Options = Options {},
  input: Input = Input {},
) -> Report fails BadProgram | MemoryTooSmall | BadInput | Fault {
  claim if succeeds { report.has_right_ending(result, options.max_pending) }

  decoded = Program.decode(program_bytes)
  needed = decoded.initial_data.size
  if needed > options.memory_size { fail MemoryTooSmall { needed } }
  input.check(network.core_count(), decoded.entries.size, options.memory_size)

  setup = Setup(decoded, network, options.memory_size, options.records_starts, options.max_starts)
  scheduler.run(setup, input, options.max_cycles, options.max_pending, options.threads)
}
