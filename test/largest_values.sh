#!/bin/sh
# Builds and runs firmware whose starting values fill the largest chip's program memory, and has
# firmware refused whose values go far past it.
set -eu
. "$(dirname "$0")/helpers.sh"

build() {
  timeout 60 "$PROGRAM" build values.mite -o values.bin --banks 8 --bank-size 256 --words 4096 "$@"
}

# Eight tables fill the data memory. All but the last $1 bytes start as a letter, and the loop
# prints one byte of each table for each byte of input.
write_tables() {
  awk -v zeros="$1" 'BEGIN {
    for (table = 0; table < 8; table++) {
      printf "var t%d[256] =", table
      for (i = 0; i < 256 - (table == 7 ? zeros : 0); i++) printf " %d", 65 + (table + i) % 26
      print ""
    }
    print "top: in\nstore t0\nindex t0"
    for (table = 0; table < 8; table++) print "load t" table "[x]\nout"
    print "jump top"
  }' > values.mite
}

# The loop has 20 instructions and 8 switches, and the startup code has 7 more switches.
write_tables 18
build > report
grep -q '^this build  *15  *4095$' report
printf '\1\355\356' | "$PROGRAM" run values.bin > out
printf 'BCDEFGHIDEFGHIJKEFGHIJK\0' | cmp - out

expect_refusal() {
  expect_exit 1 build --shared "$1"
  grep -q "^banker: values.mite: the code needs $2 words, but the chip has 4096$" err
}

write_tables 17
expect_refusal 0 4097

# Now `top` is past the last address.
write_tables 0
expect_refusal 0 4131

# The most that placement can be given: 2,000 variables with values, and 4,096 instructions.
awk 'BEGIN {
  for (i = 0; i < 2000; i++) print "var v" i " = " 1 + i % 255
  for (i = 0; i < 4095; i++) print "inc v" int(i * 2000 / 4095)
  print "halt"
}' > values.mite

expect_refusal 4 '81[0-9][0-9]'
