#!/bin/sh
# Builds and runs firmware that fills the largest chip's data memory, and most of its program
# memory, with few shared bytes and with many.
set -eu
. "$(dirname "$0")/helpers.sh"

# Eight tasks each have a bank's worth of variables, and there's a counter for each shared byte.
# A task stores a byte of input in all of its variables, counting as it goes, and then prints the
# sum of 84 reads. The first counter is printed last.
build_tasks() {
  awk -v shared="$1" 'BEGIN {
    own = 256 - shared
    for (i = 0; i < 8 * own; i++) print "var v" (i * 1021) % (8 * own)
    for (i = 0; i < shared; i++) print "var count" i
    for (task = 0; task < 8; task++) {
      print "in"
      for (i = 0; i < 256; i++) {
        print "store v" task * own + i % own
        if (i % 2 == 0) print "inc count" (task * 128 + i / 2) % shared
      }
      print "load 0"
      for (i = 0; i < 84; i++) print "add v" task * own + (i * 11) % own
      print "out"
    }
    print "load count0\nout\nhalt"
  }' > tasks.mite

  timeout 30 "$PROGRAM" build tasks.mite -o tasks.bin --banks 8 --bank-size 256 --shared "$1" \
    --words 4096 > report
  [ "$(grep -c "^bank .* $((256 - $1))/$((256 - $1)) bytes " report)" = 8 ]
  grep -q "^shared  *$1/$1 bytes " report

  printf '\1\1\1\1\1\1\1\1' | "$PROGRAM" run tasks.bin > out
  printf "TTTTTTTT$2" | cmp - out

  # If the counters are shared, each task but the first needs one switch.
  set -- $(grep '^this build' report)
  [ "$3" -le 7 ]
}

# The first counter gets its share of 1,024 counts.
build_tasks 4 '\0'
build_tasks 128 '\10'
build_tasks 255 '\5'

# Any of a thousand variables can come before any other, so sharing one reaches all the way round.
write_branches
timeout 30 "$PROGRAM" build branches.mite -o branches.bin --banks 8 --bank-size 256 --shared 149 \
  --words 4096 > report
printf '\347\0\347' | "$PROGRAM" run branches.bin > out
printf '\1\1\2' | cmp - out
