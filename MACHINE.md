# The machine
This page defines the machine exactly. Nothing here depends on the host.

## Instructions
Every core runs the same code, which isn't in its memory. A handler has sixteen 32-bit registers, r0 to r15. r0 is always 0, and a program that would write it is refused. Every instruction takes one cycle, and arithmetic wraps.

An instruction has three register fields, `a`, `b` and `c`, and a 32-bit `number`. Below, `x` is register `c` plus `number`. Fields that an instruction doesn't use are ignored.

| Opcode | Instruction | What it does |
|-|-|-|
| 0 | `end` | Ends the handler |
| 1 | `set a, x` | a = x |
| 2, 3, 4 | `add`, `sub`, `mul a, b, x` | a = b + x, b - x, b * x |
| 5, 6 | `div`, `rem a, b, x` | a = the unsigned quotient or remainder of b / x |
| 7, 8, 9 | `and`, `or`, `xor a, b, x` | a = b and x, combined bit by bit |
| 10, 11, 12 | `shl`, `shr`, `sar a, b, x` | a = b shifted by x mod 32: left, right, or right keeping its sign |
| 13, 14 | `load`, `loadb a, x` | a = the little-endian word, or the byte, at address x. A word needn't be aligned |
| 15, 16 | `store`, `storeb a, x` | Stores a, or its low byte, at address x |
| 17 | `jump number` | Goes to that instruction, counting from 0 |
| 18, 19 | `beq`, `bne a, b, number` | Goes there if a = b, or if a ≠ b |
| 20, 21 | `blt`, `bge a, b, number` | Goes there if a < b, or if a ≥ b, as signed numbers |
| 22, 23 | `bltu`, `bgeu a, b, number` | The same, as unsigned numbers |
| 24 | `call a, number` | a = the next instruction's position, and goes to `number` |
| 25 | `ret a` | Goes to the position in a |
| 26, 27 | `send`, `urgent a, number, c` | Sends r1 to r4 to handler `number` on core a, at normal or urgent priority, held for c extra cycles |
| 28, 29 | `core`, `cores a` | a = this core's number, counting from 0, or how many cores there are |
| 30 | `cycle a` | a = the low 32 bits of this instruction's cycle |

## Program bytes
Numbers are little-endian, and nothing may follow the data.

| Bytes | What |
|-|-|
| 4 | `KLC1` |
| 4 | How many handlers there are, from 1 to 65,536 |
| 4 | How many instructions there are |
| 4 | How many bytes of data there are |
| 4 for each handler | The position of its first instruction |
| 8 for each instruction | The opcode, `a`, `b` and `c` in a byte each, and then `number` |
| the rest | The data, which each core's memory begins with |

A program is refused if it names an opcode, register, handler or instruction that doesn't exist, or if its last instruction isn't `end`, `jump` or `ret`.

## Assembly
`kilocore.assemble` turns text into program bytes. A line holds one of these, and `;` begins a comment.

| Line | Meaning |
|-|-|
| `handler name` | A handler begins here. Handlers are numbered from 0 in the order they're written |
| `name:` | A label. Labels and handlers share one set of names, and a jump may go to either |
| `data 1, -2, 0xff` | Adds these words to the data |
| `add r1, r2, 5` | An instruction, with its operands in the table's order |

Write `x` as `r3`, `12`, `r3 + 12` or `r3 - 12`. A number is decimal or hexadecimal, from -2^31 to 2^32 - 1. A send may leave out its last operand, and then isn't held.

A target or a handler is always written as a name, and never as a position or a handler's number. So `jump 0` is refused, unless `0` has been defined as a name. Every handler needs an instruction somewhere after it, and several may begin at the same one.

## Messages and dispatch
A message that's sent in cycle `t` arrives in cycle `t + delay + hold`, where `delay` is the link's, from the sender to the receiver. A core may send to itself. Sending never blocks, and no queue fills.

Each core begins with one normal message, from itself to handler 0, whose words are zero and which arrives in cycle 0. In every cycle, a core does this:
1. If no urgent handler is running and an urgent message has arrived, it starts that message's handler. A normal handler that was running is suspended, and keeps its registers.
2. Otherwise, if no handler is running or suspended and a normal message has arrived, it starts that message's handler.
3. It runs one instruction of its urgent handler if it has one, or else of its normal handler. With neither, it's idle.

So a handler's first instruction runs in the cycle in which it starts. Of the messages of one priority that have arrived, the earliest arrival is taken. If several arrived together, it's the one from the lowest-numbered sender, and then the one that was sent first.

A handler starts with the message's words in r1 to r4, the sender's number in r5, and 0 in the other registers.

## Input
A run may be given a list of loads and a list of host messages. Either may be empty, and neither is part of the program bytes.

A load has a core, an address and some bytes. They're written over the program's data in that core's memory before cycle 0, and take no cycles. Loads are written in the order given, so where two overlap the later one wins.

A host message has a cycle from 0 to 2^62 - 1, a core, a handler, a priority and four words. It arrives in exactly that cycle, with no link delay. Host messages may be listed in any order, and any number may share a cycle.
- It's dispatched like any other message. So an urgent one interrupts a normal handler, and in cycle 0 it goes before the message that starts the core.
- The host's number as a sender is the number of cores, which is what r5 and a recorded start show. So among equal arrivals of one priority, host messages come after the cores' messages, and in the order listed. Sending to that number is still a fault.
- It counts in `handler_counts`, and in nobody's `messages_sent`. Its recorded start has `sent` equal to `arrival`.

The whole input is checked before cycle 0, even a message that the run would never reach. It's refused if it names a core or a handler that doesn't exist, or if a load's address is negative or that plus its length is more than `memory_size`. The failure says whether it's a load or a message, its position in its list, counting from 0, and what's wrong. A bad program is refused first, then data that doesn't fit in memory, then the first bad load, and then the first bad message. Within one entry, a bad core comes first.

## Faults
It's a fault to load or store a byte that's outside the core's memory, to divide by zero, to send to a core that doesn't exist, or to `ret` to an instruction that doesn't exist.

A run that has a fault gives no report. It fails with the fault of the earliest cycle, and of the lowest-numbered core in that cycle.

## The end of a run
Cycles are counted from 0. A run is finished when no handler is running and no message is left, and its length is one more than the last cycle in which an instruction ran. If it hasn't finished within `max_cycles`, it stops with every core exactly as it was after that many cycles.

The report's `host_messages_left` is how many host messages have a cycle that the run didn't reach. A run isn't finished while any is left, even if every core is idle, so at `max_cycles` its ending is then `cycle_limit`.

A run is also limited by `max_pending`. A message is pending from the cycle in which it's sent until its handler starts, whether it's on its way, held or queued. A host message is pending from its own cycle until its handler starts, and not before. The count covers both priorities and all cores. It's judged at the end of each cycle, after every core's start and instruction, and not before cycle 0. So the message that starts a core only counts if an urgent host message has kept it waiting.

The run stops after the first cycle at whose end more than `max_pending` messages are pending, even if the count would have fallen in the next one. Its ending is then `message_limit`, even if that cycle is the last that `max_cycles` allows. Its length is the number of cycles that ran, and the rest of its report is what a `max_cycles` of that number gives. A fault in that cycle or an earlier one fails the run, and one that would have come later isn't reported.

This limits the run and not the machine: sending still never blocks, and no message is dropped.
