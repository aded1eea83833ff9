; Each core sweeps 64 words of its memory, sends to its four neighbours, and waits for their four
; messages before its next sweep. The cores form rows of 40, which wrap around at the edges.
;
; Memory:  0         how many messages have come since the last sweep
;          4         the sum of what the neighbours sent
;          8 to 263  the 64 words

handler boot
  core r6
  mul r6, r6, 40503
  store r6, 264
sweep:
  set r6, 8
  set r7, 264
relax:
  load r1, r6 - 4
  load r8, r6 + 4
  add r1, r1, r8
  shr r1, r1, 1
  store r1, r6
  add r6, r6, 4
  bne r6, r7, relax
  core r6
  cores r7
  add r9, r6, r7
  add r8, r9, 1
  rem r8, r8, r7
  send r8, edge
  sub r8, r9, 1
  rem r8, r8, r7
  send r8, edge
  add r8, r9, 40
  rem r8, r8, r7
  send r8, edge
  sub r8, r9, 40
  rem r8, r8, r7
  send r8, edge
  end

handler edge
  load r6, 4
  add r6, r6, r1
  store r6, 4
  load r6, 0
  add r6, r6, 1
  and r6, r6, 3
  store r6, 0
  beq r6, r0, sweep
  end
