#!/bin/sh
# The search for a roomy fit has no limit on its steps, so this times it. These arrays were the
# slowest that a hill climb could find for it.
set -eu
. "$(dirname "$0")/helpers.sh"

# $1 is the expected exit code, $2 and $3 are the own and the shared bytes, and the rest are sizes.
build_arrays() {
  outcome=$1 own=$2 shared=$3
  shift 3
  echo "$@" | awk '{ for (i = 1; i <= NF; i++) print "var v" i "[" $i "]"; print "halt" }' > a.mite
  expect_exit "$outcome" timeout 60 "$PROGRAM" build a.mite -o a.bin --banks 8 \
    --bank-size $((own + shared)) --shared "$shared"
  [ "$outcome" = 0 ] || grep -q 'the arrays' err
}

build_arrays 0 256 0 83 72 69 68 68 66 62 62 62 61 58 58 58 57 54 54 54 54 54 54 \
  53 53 53 53 53 53 53 53 53 53 49 49 45 4 2 1 1 1 1 1 1 1 1 1 1 1 1

# With no roomy fit, it has to go through every state.
build_arrays 1 63 193 50 33 26 22 22 21 21 21 21 20 20 20 19 19 19 18 18 18 18 17 17 17 17 17 \
  16 16 16 16 16 16 16 16 16
