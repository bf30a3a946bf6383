    call r1
    halt
r1: call r2
    ret
r2: call r3
    ret
r3: call r4
    ret
r4: call r5
    ret
r5: call r6
    ret
r6: call r7
    ret
r7: call r8
    ret
r8: call r9
    ret
r9: ret
