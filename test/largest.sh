#!/bin/sh
# Builds and runs firmware that fills the largest chip's data and program memory.
set -eu
. "$(dirname "$0")/helpers.sh"

# 64 tasks of 32 variables, declared in a shuffled order. Each stores a byte of input in all of its
# variables, and then prints the sum of 28 of them.
awk 'BEGIN {
  for (i = 0; i < 2048; i++) print "var v" (i * 1021) % 2048
  for (task = 0; task < 64; task++) {
    print "in"
    for (i = 0; i < 32; i++) print "store v" task * 32 + i
    print "load 0"
    for (i = 0; i < 28; i++) print "add v" task * 32 + (i * 5 + task) % 32
    print "out"
  }
  print "halt"
}' > tasks.mite

"$PROGRAM" build tasks.mite -o tasks.bin --banks 8 --bank-size 256 --words 4096 > report
[ "$(grep -c ' 256/256 bytes ' report)" = 8 ]

# Each task's variables can share a bank, so there's no call for more than a switch a task.
set -- $(grep '^this build' report)
[ "$3" -le 64 ]
[ "$4" = $((64 * 63 + 1 + $3)) ]
[ "$(wc -c < tasks.bin)" -eq $((10 + 2 * $4)) ]

# 28 times 3 is 84, which is T.
head -c 64 /dev/zero | tr '\0' '\3' | "$PROGRAM" run tasks.bin > out
head -c 64 /dev/zero | tr '\0' T | cmp - out

# With room to spare, eight tasks of 157 variables should still get a bank each.
awk 'BEGIN {
  for (i = 0; i < 8 * 157; i++) print "var v" (i * 1021) % (8 * 157)
  for (task = 0; task < 8; task++)
    for (i = 0; i < 3 * 157; i++) print "inc v" task * 157 + i * (1 + 11 * int(i / 157)) % 157
  print "halt"
}' > roomy.mite

"$PROGRAM" build roomy.mite -o roomy.bin --banks 8 --bank-size 256 --words 4096 > report
set -- $(grep '^this build' report)
[ "$3" -le 7 ]

# The hardest case for the analysis: any of a thousand variables can come before any other.
write_branches
"$PROGRAM" build branches.mite -o branches.bin --banks 8 --bank-size 256 --words 4096 > report
printf '\347\0\347' | "$PROGRAM" run branches.bin > out
printf '\1\1\2' | cmp - out

# Seven routines each call the next 583 times, so there are 583^7 chains of calls, all 8 deep.
# $1 is the first seven lines.
build_layers() {
  awk -v start="$1" 'BEGIN {
    print start
    for (layer = 1; layer < 8; layer++) {
      printf "r%d: ", layer
      for (i = 0; i < 583; i++) print "call r" layer + 1
      print "ret"
    }
    print "r8: ret"
  }' > layers.mite
  timeout 10 "$PROGRAM" build layers.mite -o layers.bin --words 4096 > report 2> warning
  grep -q '^this build .* 4096$' report
}

build_layers 'in\ncall r1\ncall r1\nhalt\nouter: in\ncall r1\nret'
[ ! -s warning ]

# The only way to overflow comes after all of those chains.
build_layers 'in\ncall r1\ncall outer\nhalt\nouter: in\ncall r1\nret'
lines='3, 6, 8, 592, 1176, 1760, 2344, 2928, 3512'
echo "banker: layers.mite: warning: calls can nest more than 8 deep, at lines $lines" | cmp - warning
