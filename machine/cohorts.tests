import random

// Every position has a different set of live registers, and r1 and r15 are in them all.
const live: [RegisterSet] = [0x8002, 0x8006, 0x800a, 0xfffe]

test "each handler keeps its registers and its path, however cohorts part and meet" (seed: u32) {
  var rng = random.new(seed), cohorts = Cohorts(50, live), running = List<u32>()
  var positions = List<u32?>.filled(100, none)
  for now in 0..8 {
    cohorts.gather(now)
    for context in 0..u32(100) by 2 {
      var frame = Frame { position: u32(rng.below(2)) }
      if positions[context] is none {
        (frame.registers[1], frame.registers[15]) = (context, ~context)
        cohorts.add_frame(context, frame, now)
        positions[context] = frame.position
      } else if rng.below(4) == 0 {
        cohorts.remove(context, edit frame, now)
        expect positions[context].take() == frame.position
        expect (frame.registers[1], frame.registers[15]) == (context, ~context)
      }
    }

    cohorts.trim()
    cohorts.take_due(now, edit running)
    running.retain(id => cohorts.all[id].size > 0)
    expect Set.of(running.map(id => cohorts.all[id].position)).size == running.size
    expect running.sum(id => cohorts.all[id].size) == positions.count(each => each is not none)
    for id in running {
      (stay, leave) = (u32(rng.below(4)), u32(rng.below(4)))
      var lanes = List<u16>.filled(cohorts.all[id].in_use().size, 0)
      for index in 0..cohorts.all[id].size {
        context = cohorts.all[id].blocks[index / lane_count].contexts[index % lane_count]
        expect positions[context] == cohorts.all[id].position
        leaves = rng.below(3) == 0
        if leaves { lanes[index / lane_count] |= u16(1) << (index % lane_count) }
        positions[context] = if leaves { leave } else { stay }
      }

      cohorts.schedule(cohorts.split_off(id, cohorts.all[id].position, lanes), leave, now + 1)
      cohorts.schedule(id, stay, now + 1)
    }
  }
}

test "trimming frees the blocks that handlers have left, and keeps those that they're in" {
  var cohorts = Cohorts(200, live), frame = Frame {}
  for context in 0..u32(400) by 2 {
    frame.registers[1] = context
    cohorts.add_frame(context, frame, 0)
  }

  // A cohort that has shrunk keeps its blocks, so these stand for many that have.
  cohorts.all[0].blocks.grow_to(200, Block {})
  for context in 0..u32(366) by 2 { cohorts.remove(context, edit frame, 0) }
  cohorts.trim()
  expect cohorts.all[0].blocks.size == 2
  for context in 366..u32(400) by 2 {
    cohorts.remove(context, edit frame, 0)
    expect frame.registers[1] == context
  }
}
