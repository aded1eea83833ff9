// Emulates a machine of message-driven cores, exactly to the cycle, on any number of host threads.
// MACHINE.md defines the machine.

pub module

import ./machine/assembler
import ./machine/links
import ./machine/program

pub type Delay = links.Delay

pub type Flaw = program.Flaw

pub type Links = links.Links

pub type BadLinks = links.BadLinks
pub type BadAssembly = assembler.BadAssembly
pub type BadProgram = program.BadProgram

// Turns assembly text into program bytes.
pub fn assemble(source: Str) -> List<u8> fails BadAssembly { assembler.assemble(source) }
