# Reviews

## 2027-01-08, at a714dab
I found no wrong report and no panic. I found two cases in which `max_pending` costs much more than README.md allows.

### What I tried
- 104,200 random runs on 1 to 100 cores against the plain machine, and 1,421 on 257 to 1,000 cores against one thread. They mixed loads, host messages, `max_starts`, and `max_pending` at and just under its peak. Each ran on one thread, on a few, on up to 304, and with random regroupings. They reached every ending, and faults, and all agreed.
- Memories of 0 bytes and of 4 GiB, 65,536 handlers, a host message in the last cycle, a million host messages in one cycle and far apart, and floods on up to 256 threads.
- The ticket's case 6, which took 17 to 19 MB on 1, 4 and 256 threads.
- Odd assembly: numbers at their limits, keywords and registers as names, tabs, CR LF and comments.

In the programs below, a slash separates lines. Times are from a four-core host.

### Bugs
**1. When cores change partners, the memory that messages take grows with the run and with the threads, and `max_pending` doesn't bound it.**

Run this on `Links.uniform(1000, 4000)`. In each of 100 rounds, every core sends 1,000 messages to one partner, and then moves on to another.

    handler boot / core r2 / add r2, r2, 500 / set r1, 100
    handler round / add r2, r2, 10 / rem r2, r2, 1000 / set r8, 1000
    more: / send r2, take / sub r8, r8, 1 / bne r8, r0, more
    sub r1, r1, 1 / beq r1, r0, take / core r6 / send r6, round
    handler take / end

It never has more than 1,001,000 messages pending, and finishes with that as its `max_pending`. README.md says that the limit "bounds the memory that messages take on the host", at up to about 160 bytes each. That's 160 MB, or about 820 MB with its allowance of 4,096 more for each core. Its other allowance, for backlogs that move from core to core, doesn't apply: every core gets the same share in every round.

| Threads | 1 | 4 | 16 | 64 |
|-|-|-|-|-|
| Peak memory | 70 MB | 520 MB | 1.3 GB | 3.1 GB |

The 64 threads took 3.1 GB both at the default limit and at 1,001,000. Stopped at 100,000, 200,000 and 400,000 of its 700,598 cycles, that run had taken 0.6, 1.0 and 1.8 GB. With fixed partners (`add r2, r2, 0`), the same traffic takes 230 MB. A variant with 250 rounds took 5.5 GB on 64 threads. So an all-to-all exchange that fits on one host could run out of memory on a host with more cores.

**2. On several threads with long delays, a `max_pending` that's never approached makes a run take about 2.4 times as long.**

Run `handler boot / core r6 / send r6, boot / end` on `Links.from_function(1000, (from, to) => if from == to { 1 } else { 5000 })`, with 4 threads and `max_cycles` 1,500,000. It never has more than 1,000 messages pending.

At the default limit it takes 3.4 s and 11 MB. With `max_pending` 100,000 it takes 8.4 s and 69 MB, in each of three tries. On one thread it takes 10.5 and 10.8 s, so the limit removes most of what the threads gain. Rule 8 allows what README.md says, which is about 15% longer, or 70% within a few thousand of the limit.

### For the owner to decide
- **Delays of over about 1,024 cycles are much slower, and README.md doesn't say so.** On one thread, bug 1's traffic takes 2.6 s with every delay 1,000, and 16.8 s with every delay 1,030. Is that acceptable, or worth a warning?
- **Should the assembler take a number as a target or a handler?** MACHINE.md's table has `jump number` and `send a, number, c`, but `jump 0` and `send r0, 0` are refused with "'0' isn't defined". Only names work.
- **A recording's earliest cycle can be incomplete,** as NOTES.md's open question says. Its low-numbered cores then look as if they started nothing in that cycle, and the report doesn't say whether that has happened. README.md does warn of it.
- **The proofs don't join up into a claim about the report.** In a copy, I planted six slips at once, and `stet prove kilocore.stet` still passed. They halved `max_cycles`, kept only the first host message, called a run with waiting messages `finished`, let cores in lockstep run past a host message that hadn't been handed out, and, outside lockstep, ran handler 0 for every message and reversed its words. README.md now says that those jobs are only tested. Are any worth a claim?

## 2027-01-08, second review, at 6285a91
I found no wrong report and no panic. I found one more bug of cost. The code hasn't changed since the review above, so its two bugs are still open.

### What I tried
I used the package from another project, added with `stet add`.
- 4,310 random runs against a second plain machine, which I wrote in C from MACHINE.md. Their work came in bursts, for up to 200,000 cycles. 1,062 had from 1,025 to 5,000 cores, and 2,143 ran across cycle 2^31 or 2^32. They had computed `ret`s, division near 2^24 and 2^32, memories of over 4,160 bytes, input and both limits. Each ran on 1, 2, 4 and 7 threads, and half were built without AVX-512. They reached every ending, and faults, and all agreed.
- The largest machine, of 65,536 cores, with a load and host messages for its last ones. It agreed on 1, 4 and 256 threads.
- Twelve runs at once on the same links, runs in tasks, and a run after one that a CPU limit had stopped. The reports were the same.
- A program of a million instructions, a thousand cores using the top of 4 GiB memories, loads and urgent host messages in runs of up to ten million cycles, and floods whose target moves, which stayed under 1.3 GB.
- `max_starts` 100,000 over four billion starts on 4 threads. Memory crept from about 52 MB to 74 MB and then stayed there, which is about what README.md allows.
- More odd assembly, and bad links.

### Bug
**When every core streams messages to one core, including that core itself, a run takes up to 18 times as long, and more threads can make it slower still.** The reports that I checked were right.

Both programs run on `Links.from_function(1000, (from, to) => if from == to { 1 } else { 128 })`. SENDS stands for the line `send r0, take`, repeated. Times are from a four-core host.

The first has 1,000 SENDS. In each of 40 rounds, every core sends 1,000 messages to core 0, which handles them all before the next round.

    handler boot / set r1, 40
    handler round / SENDS
    sub r1, r1, 1 / beq r1, r0, take / core r6 / set r7, 1100000 / send r6, round, r7
    handler take / end

It should take a few seconds: it has 40 million starts and 80 million instructions, and README.md's fifty million starts take 2.3 s. It took 54 s on one thread, twice, and 56 s on four. With about the same counts:

| Change | Seconds on 1 thread |
|-|-|
| None | 54 |
| The 40 by 25 mesh, with base 20 and 2 a hop | 32 |
| Every delay is 128 | 20 to 22 |
| Core 0 doesn't send | 17 |
| SENDS is a loop of three instructions, so twice as many run | 11 |
| Each core sends to the next one, and not to core 0 | 3 |

The second is `handler boot / SENDS / handler take / end`, with 9,000 SENDS. In three tries it took about 3 s on one thread, 8 to 9 s on four, and 15 s on 64. README.md says that fewer threads are used while there's too little work for them, and warns only of asking for more than the host has, when 64 "can take twice as long as one". Here the host's own four take nearly three times as long, and 64 five times.

### For the owner to decide
- **Should a handler with no instructions be refused with its line?** README.md says that `assemble` "fails with the line that's wrong". But `handler a / end / handler b` gives no line and no name, only "handler 1 begins at an instruction that doesn't exist".
