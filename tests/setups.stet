// Takes the tests in machine/ from a program's source to the parts that they try.

import ../machine/core { Setup }
import ../machine/crew { Crew }
import ../machine/input { Input }
import ../machine/layout { Layout }
import ../machine/links { Links }
import ../machine/program { Program }
import ../machine/recording { StartCount }
import ./sources { bytes_of }

pub fn program_of(source: Str) -> Program { Program.decode(bytes_of(source)) }

// A machine in its first cycle, whose cores have no memory. It only records starts if it's given
// `max_starts`.
pub fn crew_of(
  source: Str,
  network: read Links,
  groups: Size = 1,
  input: Input = Input {},
  max_starts: StartCount? = none,
) -> (Crew, Setup) {
  setup = Setup(program_of(source), network, 0, max_starts is not none, max_starts)
  (Crew(Layout(setup.delays.links, groups), setup, input), setup)
}
