// Program bytes that no assembler wrote.

import kilocore { BadProgram, Links, Options }
import ../experiments { Experiment }
import ../model { is_program }
import ../outcomes { outcome, plain_outcome }
import ./helpers { expect_agreement }

test "any program that's accepted runs as on the plain machine, or has the same fault" {
  set_time_limit(120s)
  var ran = 0, faulted = 0
  for seed in 0..300 {
    result = expect_agreement(Experiment.noise(seed, 1 + seed % 19), 120, seed)
    if result is :ran(_) { ran += 1 } else { faulted += 1 }
  }

  expect ran >= 50 and faulted >= 50
}

test "damaged program bytes are refused just when MACHINE.md says so" {
  set_time_limit(120s)
  links = Links.uniform(1, 1)
  var accepted = 0, refused = 0
  for seed in 0..3 {
    sample = Experiment.noise(seed, 1).bytes
    for at in 0..sample.size {
      for byte in [u8(0), 1, 4, 15, 16, 24, 26, 30, 31] {
        var bytes = copy sample
        bytes[at] = byte
        if is_program(bytes) {
          expect kilocore.run(bytes, links, Options { max_cycles: 0 }) succeeds
          accepted += 1
        } else {
          expect kilocore.run(bytes, links, Options { max_cycles: 0 }) fails BadProgram(_)
          refused += 1
        }
      }
    }
  }

  expect accepted >= 500 and refused >= 500
}

test "any byte that's allowed in a register field runs as on the plain machine" (
  seed: u32,
  byte: u8,
) {
  var experiment = Experiment.noise(seed, 3)
  code_start = 16 + 4 * Int(experiment.bytes.load_le32(4))
  for start in code_start..experiment.bytes.size by 8 {
    for at in start + 1..start + 4 {
      before = replace(edit experiment.bytes[at], byte | 16)
      if not is_program(experiment.bytes) { experiment.bytes[at] = before }
    }
  }

  expect outcome(experiment, 100, 1) == plain_outcome(experiment, 100)
}
