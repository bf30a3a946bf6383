#!/bin/sh
# Runs each example in README.md, which has to print just what's shown there.
set -eu

project=$(dirname "$0")/..
cp -R "$project/examples" .
mkdir tmp
ln -s "$PROGRAM" tmp/banker

# An example is an indented block that starts with a command. Blank lines aren't compared, and
# `stet build` has been run already.
awk '/^[^ ]/ { is_example = 0 }
  /^    \$ / { is_example = 1 }
  is_example && NF && !/^    \$ stet / { print substr($0, 5) }' "$project/README.md" > shown
sed -n 's/^\$ //p' shown > commands
[ -s commands ]

while read -r command; do
  printf '$ %s\n' "$command"
  sh -c "$command" < /dev/null 2>&1 || echo "exit code $?"
done < commands | grep . | diff shown -
