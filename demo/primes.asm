; Each core counts the primes among a thousand numbers, and core 0 adds up the counts. Meanwhile,
; core 0 interrupts the last core to ask how far it has got.
;
; Memory:  0  the total, on core 0
;          4  the number that this core is testing
;          8  the last core's answer, on core 0

handler boot
  core r6
  bne r6, r0, count
  cores r7
  sub r7, r7, 1
  set r8, 10000
  urgent r7, ask, r8     ; This is held for 10,000 cycles.
count:
  mul r7, r6, 1000       ; r7 is the number to test, and r1 counts the primes.
  add r8, r7, 1000
  bne r7, r0, test
  set r7, 2
test:
  store r7, 4
  set r9, 2              ; r9 is the divisor to try.
divide:
  mul r10, r9, r9
  bltu r7, r10, prime
  rem r10, r7, r9
  add r9, r9, 1
  bne r10, r0, divide
  jump next
prime:
  add r1, r1, 1
next:
  add r7, r7, 1
  bne r7, r8, test
  send r0, tally         ; The message carries r1 to r4.
  end

handler tally
  load r6, 0
  add r6, r6, r1
  store r6, 0
  end

handler ask
  load r1, 4
  urgent r5, answer      ; r5 is the sender.
  end

handler answer
  store r1, 8
  end
