#!/bin/sh
# Builds large firmware for more and more banks, which must never make it longer.
set -eu

# $1 variables are used at random, so no search ends early. The rest are the chip's options.
expect_no_longer() {
  awk -v count="$1" 'BEGIN {
    for (i = 0; i < count; i++) print "var v" i
    for (i = 0; i < 2400; i++) print "inc v" (seed = (seed * 75 + 74) % 65537) % count
    print "halt"
  }' > random.mite
  shift

  words=4096
  for banks in 4 6 8; do
    timeout 120 "$PROGRAM" build random.mite -o random.bin --banks $banks --words $words "$@" \
      > report
    words=$(awk '/^this build/ { print $4 }' report)
  done
}

expect_no_longer 1000 --bank-size 256

# With so many shared bytes, every count of banks gets a search.
expect_no_longer 280 --bank-size 256 --shared 224
