; Every core starts four messages, which hop to random cores. A quarter of the hops are urgent.

handler boot
  core r6
  mul r1, r6, 4
  add r7, r1, 4
launch:
  send r6, hop
  add r1, r1, 1
  bne r1, r7, launch
  end
handler hop
  mul r1, r1, 1664525
  add r1, r1, 1013904223
  store r1, 0
  shr r6, r1, 8
  cores r7
  rem r6, r6, r7
  shr r7, r1, 30
  beq r7, r0, hurry
  send r6, hop
  end
hurry:
  urgent r6, hop
  end
