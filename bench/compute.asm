; Every core computes, and none sends.

handler boot
  core r1
again:
  mul r1, r1, 1664525
  add r1, r1, 1013904223
  shr r2, r1, 24
  load r3, r2
  xor r3, r3, r1
  store r3, r2
  jump again
