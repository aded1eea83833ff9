; One message goes around all the cores, so nearly all of them are idle.

handler boot
  core r6
  beq r6, r0, pass
  end
handler pass
  core r6
  add r6, r6, 1
  cores r7
  rem r6, r6, r7
  send r6, pass
  end
