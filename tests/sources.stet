// The tests write assembly with a slash between lines, so that a short program fits on one.

import ../machine/assembler { assemble }

pub fn bytes_of(source: Str) -> List<u8> { assemble(source.replace("/", "\n")) }
