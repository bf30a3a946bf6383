#!/bin/sh
# Tests the output and exit codes of the built program, $PROGRAM. It runs in an empty folder.
set -eu
. "$(dirname "$0")/helpers.sh"

expect_text() {
  grep -qF -- "$2" "$1" || { echo "expected '$2' in $1, but got: $(cat "$1")"; exit 1; }
}

# in, add 1, out, jump 0
printf 'MITE\0\2\0\4\0\4\0\2\102\1\0\3\40\0' > next.bin
printf HAL | expect_exit 0 "$PROGRAM" run next.bin
expect_text out IBM

expect_exit 2 "$PROGRAM" run missing
expect_text err 'no such file or folder'

expect_exit 0 "$PROGRAM" --help
expect_text out usage

# A bad option or file exits with 2, whether or not the firmware has a mistake too.
mkdir folder
touch f.mite
ln f.mite hard.mite
ln -s f.mite soft.mite
ln -s . here
for firmware in 'halt' 'fly away' 'var a[33]\nhalt'; do
  printf "$firmware" > f.mite
  for name in f.mite ./f.mite "$PWD/f.mite" folder/../f.mite here/f.mite hard.mite soft.mite; do
    expect_exit 2 "$PROGRAM" build f.mite -o "$name"
    expect_text err 'the image would replace the firmware'
    expect_exit 2 "$PROGRAM" build "$name" -o f.mite
    expect_text err 'the image would replace the firmware'
  done

  for options in '--banks 1' '--shared 32' '--words 0' '--fly'; do
    expect_exit 2 "$PROGRAM" build f.mite -o f.bin $options
  done

  printf "$firmware" | cmp - f.mite
done

expect_exit 2 "$PROGRAM" build missing -o missing
expect_exit 2 "$PROGRAM" build folder -o f.bin
