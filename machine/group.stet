// The cores that one host thread advances. Groups share nothing but the mail between windows.

import ./core { Core, Setup }
import ./inbox { Message, end_of_time }
import ./report { Fault }

// What one group sent in one window, with a list for each group that it's going to.
pub type Mail = List<List<Message>>

// How the cores are divided: into runs of consecutive numbers, whose sizes differ by at most one.
pub type Layout { pub readonly group_count: Size, group_of: List<u16> }

pub fn Layout.new(core_count: Size, group_count: Size) -> Layout {
  require 1 <= group_count <= core_count

  group_of = List.filled_by(core_count, id => u16(id * group_count / core_count))
  Layout { group_count, group_of }
}

pub fn Layout.empty_mail(self) -> Mail { List.filled(@group_count, []) }

fn Layout.first_core(self, group: Int) -> Int { @group_of.partition_point(each => each < group) }

// A window passes over this many idle cores at once.
const block_size = 32

pub type Group {
  index: Size,
  first_core: Size,
  cores: List<Core>,
  // Each core's next busy cycle. It's kept apart, so that a window doesn't touch idle cores.
  busy_from: List<Int>,
  // The least `busy_from` in each block of cores.
  block_busy_from: List<Int>,
  outbox: List<Message> = [],
  outgoing: Mail,
  // The first cycle in which one of these cores is busy, or a message that they just sent arrives.
  pub readonly next_event: Int = 0,
  // The earliest fault of these cores.
  pub readonly fault: Fault? = none,
}

pub fn Group.new(index: Size, layout: Layout, setup: Setup, memory_size: Size) -> Group {
  first_core = layout.first_core(index)
  size = layout.first_core(index + 1) - first_core
  cores = List.filled_by(size, offset => Core(u16(first_core + offset), setup.program, memory_size))
  Group {
    index,
    first_core,
    cores,
    busy_from: List.filled(size, 0),
    block_busy_from: List.filled(size.ceil_div(block_size), 0),
    outgoing: layout.empty_mail(),
  }
}

pub fn Group.into_cores(take self) -> List<Core> { take @cores }

// Gives these cores their share of what every group sent in the last window.
pub fn Group.collect(edit self, posted: [Mail]) {
  for mail in posted {
    for message in mail[@index] {
      offset = message.receiver - @first_core
      block = offset / block_size
      @cores[offset].receive(message)
      @busy_from[offset] = min(@busy_from[offset], message.arrival)
      @block_busy_from[block] = min(@block_busy_from[block], message.arrival)
    }
  }
}

// Runs these cores through every cycle before `until`. They all do so even if one has a fault, so
// that the fault which is reported doesn't depend on which ran first.
pub fn Group.advance(edit self, setup: Setup, layout: Layout, until: Int) {
  var next_event = end_of_time
  for block in 0..@block_busy_from.size {
    if @block_busy_from[block] < until { @advance_block(setup, block, until) }
    next_event = min(next_event, @block_busy_from[block])
  }

  for message in @outbox {
    next_event = min(next_event, message.arrival)
    @outgoing[layout.group_of[message.receiver]].push(message)
  }

  @outbox.clear()
  @next_event = next_event
}

fn Group.advance_block(edit self, setup: Setup, block: Size, until: Int) {
  var earliest = end_of_time
  for offset in block * block_size..min((block + 1) * block_size, @cores.size) {
    if @busy_from[offset] < until {
      edit each = @cores[offset]
      each.advance(setup, until, edit @outbox) catch found { @fault = found.or_earlier(@fault) }
      @busy_from[offset] = each.next_busy_cycle()
    }

    earliest = min(earliest, @busy_from[offset])
  }

  @block_busy_from[block] = earliest
}

// Puts what was just sent in the place of the last window's mail, which every group has collected.
pub fn Group.post(edit self, edit slot: Mail) {
  swap(edit @outgoing, edit slot)
  for edit collected in @outgoing { collected.clear() }
}
