# How the emulator works
This page is for someone who changes the code. [MACHINE.md](../MACHINE.md) defines what it emulates, and [NOTES.md](../NOTES.md) has the rules that it must keep.

## Groups and windows
Each thread advances a *group* of cores through a *window* of cycles, and then the threads meet and swap their messages. A window is as long as the shortest delay from one group to another, so nothing that they send each other can arrive within it. It's at most 4,096 cycles, and less on a machine of over 2,048 cores. Cycles in which every core is idle are skipped.

Host messages are sorted by cycle, and handed to their groups between windows, up to 1,000 cycles early. No window goes past one that hasn't been handed out, and those that are early aren't counted as pending.

| Module | Its job |
|-|-|
| scheduler.stet | It chooses how many groups there are. A run begins as one, and is only divided while its windows have enough work to share |
| watch.stet | It chooses how the next window is run, so that the run stops in the right cycle for `max_pending` |
| crew.stet | It runs a window on the threads, does all the work between windows, and makes the report |
| group.stet | It runs one thread's cores, and chooses their engine |

## Engines
A group runs its cores in whichever of three ways suits them at the time.

| Module | What it does | When |
|-|-|-|
| lockstep.stet | An instruction runs once, on the host's vectors, for all the cores that are at it | Many cores are busy with the same code |
| turns.stet | Each core runs alone for a *turn*, which is no longer than the shortest delay between two cores | Few are busy, or they're all at different instructions |
| solo.stet | One handler is followed from core to core, and each of those messages is a *hop* | Nothing else is running or due |

The dispatch rule is `State.may_start` in core_rules.stet, which also has what the three keep true. inbox_lists.stet has the same for the lists in which messages wait.

## Waiting messages
A message waits in its group's calendar until it arrives, and then in one of its core's two queues (inbox.stet). One that's due more than 1,024 cycles ahead waits in a heap instead, which is why long delays are slower.

## Stopping at `max_pending`
A core sends at most one message in a cycle, and the host's are known beforehand, so no window can pass the limit while there's enough *headroom* under it. With less, windows are cut short, so that only their last cycle can pass it.

A run that stays near the limit for thousands of windows goes back to whole ones, and keeps a *ledger* of each cycle's sends and starts. If the ledger shows that the limit was passed partway through a window, the run is made again up to that cycle. Nothing else is ever guessed or undone.
