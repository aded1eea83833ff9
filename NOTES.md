# Notes

## Rules that must always hold
README.md and the comments in machine/ cite these by number.

1. The same program, delays and input give the same report or failure, on any number of host threads.
2. A message, whether it's from a core or from the host, affects no core before its arrival cycle. Unless the run stops first, it's handled in the first cycle in which its core may take it.
3. Urgent messages go first. Within a priority the earliest arrival goes first, and equal arrivals are ordered by sender and then by sending order. The host is the last sender, and its order is that of its list.
4. No core runs past a cycle in which a message that it hasn't been given could still arrive. That includes a busy handler, and normal messages that couldn't interrupt it.
5. No message is lost or handled twice, and once the loads are written, only a core's own handlers change its memory.
6. Bad program bytes and bad input are refused before cycle 0, and a core's mistake is reported as a fault. None of them crashes the host.
7. A run stops after the first cycle at whose end more than `max_pending` messages are pending. A host message isn't pending before its cycle. The limit changes nothing in the report or the fault of a run that stays within it.
8. A recording holds `max_starts` starts, or all of them if there were fewer or it isn't set, and no dropped start is from a later cycle than a kept one. `starts_dropped` counts the rest, and is 0 if starts aren't recorded. `max_starts` changes nothing else in a report or a failure.
9. The host's memory doesn't keep growing as a run goes on, on any number of threads.
   - With steady traffic, messages stay within README.md's allowance, whoever sends to whom.
   - A flood is stopped as it happens, however long the delays are. At the default limit, with no recorded starts, a thousand cores that do nothing but send take under 2 GB.
   - Recorded starts stop taking more memory if `max_starts` is set.
10. A `max_pending` that's never approached makes a run about 15% longer at most, on any number of threads. A run that stays close to it may be slower, by as much as README.md says.
11. On a thousand cores, a million host messages and a 4 KB load for each core add about a second at most, and idle cycles before a host message take no time.
12. With delays of up to 1,024 cycles, gathering messages at one core takes at most four times as long as sending as many between neighbours does on one thread. Four threads slow it by half at most, and with 64 it takes about twice as long at most.

## Other rules
- MACHINE.md is the contract with partners. A change to the machine changes their results, so it needs a new magic number in the program bytes. A limit on a run, such as `max_pending`, doesn't, and nor does its input.
- A delay is for the whole trip from sender to receiver. There's no routing and no contention.
- Every delay is at least 1, even from a core to itself. So a table with zeros on its diagonal is refused, and so is a mesh whose `base` is 0.
- The message that starts each core counts in `handler_counts`, but not in `messages_sent`.
- A negative core or handler in the input doesn't exist, and a load at a negative address doesn't fit, so they're refused. A host message's cycle is limited by its type, as `max_cycles` is.
- Asking for more threads than there are cores, or than 256, is allowed, and uses no more than that.
