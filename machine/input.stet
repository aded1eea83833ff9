// What an experiment is given from outside the machine.

pub data Input { loads: List<Load> = [] }

// Bytes that are written to one core's memory before cycle 0.
pub data Load { core: Int, address: Int, bytes: List<u8> }

// Why an input was refused. It holds the entry's position in its list.
pub type BadInput = | bad_load(Int, InputFlaw)

pub table InputFlaw | description: Str {
  no_such_core      | "names a core that doesn't exist"
  outside_memory    | "doesn't fit in a core's memory"
}

BadInput is Shown {
  fn text(self) -> Text {
    match self {
      :bad_load(position, flaw) => "load {position} {flaw.description}"
    }
  }
}

// Fails with the first entry that doesn't suit the machine.
pub fn Input.check(self, core_count: Size, memory_size: Size) fails BadInput {
  for position, load in @loads {
    if not (0 <= load.core < core_count) { fail :bad_load(position, :no_such_core) }
    if not (0 <= load.address <= memory_size - load.bytes.size) {
      fail :bad_load(position, :outside_memory)
    }
  }
}
