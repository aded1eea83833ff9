// Emulates a machine of message-driven cores, exactly to the cycle, on any number of host threads.
// MACHINE.md defines the machine.

pub module

import ./machine/program

pub type Flaw = program.Flaw

pub type BadProgram = program.BadProgram
