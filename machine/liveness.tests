import ../tests/setups { program_of }

// The registers that are live as handler 0 starts.
fn live_at_start(source: Str) -> List<u8> {
  program = program_of("handler boot / {source}")
  var found = List<u8>()
  each_register(live_registers(program)[0], register => found.push(register))
  found
}

test live_at_start {
  "end"                                      => []
  "add r1, r2, r15 / end"                    => [2, 15]
  "set r2, 1 / store r2, r3 / end"           => [3]
  "jump over / store r1, 0 / over: / store r2, 0 / end" => [2]
  "beq r1, r0, over / set r2, 0 / over: / store r2, 0 / end" => [1, 2]
  "jump b / a: / store r9, 0 / end / b: / set r1, 0 / jump a" => [9]
  "send r6, other, r7 / end / handler other / store r2, r5 / store r8, 0 / end" => [2, 6, 7]
  "set r1, 0 / ret r14 / store r1, r3 / end" => [3, 14]
  "call r14, f / end / f: / store r14, r4 / end" => [4]
}
