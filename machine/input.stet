// What an experiment is given from outside the machine.

import ./calendar { most_cycles }
import ./inbox { Priority }

pub data Input { loads: List<Load> = [], messages: List<HostMessage> = [] }

// Bytes that are written to one core's memory before cycle 0.
pub data Load { core: Int, address: Int, bytes: List<u8> }

pub type HostCycle = Int where 0 <= it < most_cycles

// A message that arrives at a core in exactly this cycle. Its sender is the number of cores.
pub data HostMessage {
  cycle: HostCycle,
  core: Int,
  handler: Int,
  priority: Priority = :normal,
  words: [u32; 4] = [0; 4],
}

// Why an input was refused. It holds the entry's position in its list.
pub type BadInput = bad_load(Int, InputFlaw) | bad_message(Int, InputFlaw)

pub table InputFlaw | description: Str {
  no_such_core      | "names a core that doesn't exist"
  no_such_handler   | "names a handler that doesn't exist"
  outside_memory    | "doesn't fit in a core's memory"
}

BadInput is Shown {
  fn text(self) -> Text {
    match self {
      :bad_load(position, flaw) => "load {position} {flaw.description}"
      :bad_message(position, flaw) => "host message {position} {flaw.description}"
    }
  }
}

// Fails with the first entry that doesn't suit the machine.
pub fn Input.check(self, core_count: Size, handler_count: Size, memory_size: Size) fails BadInput {
  spec bad_load = @loads.find_where(load => {
    load.core < 0
      or load.core >= core_count
      or load.address < 0
      or load.address + load.bytes.size > memory_size
  })

  spec bad_message = @messages.find_where(message => {
    message.core < 0
      or message.core >= core_count
      or message.handler < 0
      or message.handler >= handler_count
  })

  claim never panics
  claim if bad_load is some(at) {
    fails BadInput.bad_load(position, flaw)
      and position == at
      and flaw == if 0 <= @loads[at].core < core_count { :outside_memory } else { :no_such_core }
  } else if bad_message is some(at) {
    fails BadInput.bad_message(position, flaw)
      and position == at
      and flaw
        == if 0 <= @messages[at].core < core_count { :no_such_handler } else { :no_such_core }
  } else {
    succeeds
  }

  for position, load in @loads {
    if not (0 <= load.core < core_count) { fail :bad_load(position, :no_such_core) }
    if not (0 <= load.address <= memory_size - load.bytes.size) {
      fail :bad_load(position, :outside_memory)
    }
  }

  for position, message in @messages {
    if not (0 <= message.core < core_count) { fail :bad_message(position, :no_such_core) }
    if not (0 <= message.handler < handler_count) { fail :bad_message(position, :no_such_handler) }
  }
}
