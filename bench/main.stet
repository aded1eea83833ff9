// Times four kinds of work on a thousand cores, on several numbers of host threads.

import kilocore { Links, Options }

// Every core computes, and none sends.
const compute = """
  handler boot
    core r1
  again:
    mul r1, r1, 1664525
    add r1, r1, 1013904223
    shr r2, r1, 24
    load r3, r2
    xor r3, r3, r1
    store r3, r2
    jump again
  """

// Every core starts four messages, which hop to random cores. A quarter of the hops are urgent.
const storm = """
  handler boot
    core r6
    mul r1, r6, 4
    add r7, r1, 4
  launch:
    send r6, hop
    add r1, r1, 1
    bne r1, r7, launch
    end
  handler hop
    mul r1, r1, 1664525
    add r1, r1, 1013904223
    store r1, 0
    shr r6, r1, 8
    cores r7
    rem r6, r6, r7
    shr r7, r1, 30
    beq r7, r0, hurry
    send r6, hop
    end
  hurry:
    urgent r6, hop
    end
  """

// One message goes around all the cores, so nearly all of them are idle.
const ring = """
  handler boot
    core r6
    beq r6, r0, pass
    end
  handler pass
    core r6
    add r6, r6, 1
    cores r7
    rem r6, r6, r7
    send r6, pass
    end
  """

// Every core keeps asking core 0 for a reply, so its queue stays long.
const hotspot = """
  handler ask
    send r0, reply
    end
  handler reply
    send r5, ask
    end
  """

fn time(name: Str, source: Str, links: Links, max_cycles: kilocore.CycleCount) {
  program = kilocore.assemble(source)
  for threads in [1, 2, 4] {
    start = Clock.monotonic()
    report = kilocore.run(program, links, Options { threads, max_cycles })
    elapsed = Clock.monotonic() - start
    work = "{report.busy_cycles().with_commas()} instructions"
    handlers = "{report.handler_counts.sum().with_commas()} handlers"
    Console.print("{name.pad_end(20)} threads: {threads}  {elapsed.ms()} ms  {work}, {handlers}")
  }
}

fn main() {
  mesh = Links.mesh(40, 25, base: 20, per_hop: 2)
  time("compute", compute, mesh, 500_000)
  time("compute, delay 1", compute, Links.uniform(1000, 1), 100_000)
  time("storm", storm, mesh, 200_000)
  time("ring", ring, mesh, 30_000_000)
  time("hotspot", hotspot, mesh, 5_000_000)
}
