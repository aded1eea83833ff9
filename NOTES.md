# Notes

## Open questions about the spec
- **Does an urgent message interrupt a normal handler that's already running?** The spec says only that urgent messages go first. Here it does, between two instructions, and the normal handler then goes on where it stopped.
- **Is a link's delay for one hop or for the whole trip?** Here the caller gives one delay for each ordered pair of cores. There's no routing and no contention, and queues never fill.
- **How can two messages from one sender arrive together?** With a fixed delay and one send in a cycle they couldn't, though the spec orders them. Here a send may hold its message for extra cycles, which also gives programs timers.
- **What should a core's mistake do,** such as a store outside its memory? Here the whole run fails with the earliest one, so that nobody takes a broken experiment for a result.
- **Should a run have a limit on waiting messages?** Here it has none, so a program that sends faster than it handles can use up the host's memory, and a large `max_cycles` doesn't prevent it. A limit would be a new way to fail, and would have to be reached in the same cycle on any number of threads.
- **May a core's delay to itself be 0?** Here every delay is at least 1, so a table of distances with zeros on its diagonal is refused, and so is a mesh whose `base` is 0. The alternative is to let such a message start in the next cycle.
- **May a busy handler run past the arrival of normal messages that it hasn't been given?** They can't interrupt it, so no result would change, and long computations such as the primes could then make real use of threads. Here it may not, since the spec ties how far cores advance to the shortest delay (rule 4).

## Rules that must always hold
1. The same program and delays give the same memories, counts and cycles, on any number of host threads.
2. A message is never handled before its arrival cycle, and no later than the first cycle in which its core may take it.
3. Urgent messages go first. Within a priority the earliest arrival goes first, and equal arrivals are ordered by sender and then by sending order.
4. No core runs past a cycle in which a message that it hasn't been given could still arrive.
5. No message is lost or handled twice, and only a core's own handlers change its memory.
6. Bad program bytes are refused, and a core's mistake is reported as a fault. Neither crashes the host.

## Other rules
- MACHINE.md is the contract with partners. A change to it changes their results, so it needs a new magic number in the program bytes.
- The message that starts each core counts in `handler_counts`, but not in `messages_sent`.
- Asking for more threads than there are cores, or than 256, is allowed, and uses no more than that. A run uses fewer, or just one, while its windows have too little work to share.
