# The other scripts here read this in. It has no #! line, so that it isn't run as a test.

# Runs a command, saves what it prints in the files out and err, and checks its exit code.
expect_exit() {
  expected_code=$1
  shift
  code=0
  "$@" > out 2> err || code=$?
  if [ "$code" != "$expected_code" ]; then
    echo "$*: expected exit code $expected_code, but got $code: $(cat err)"
    exit 1
  fi
}

# Writes branches.mite, in which any of a thousand variables can come before any other. For each
# byte of input, it prints how many so far have been 231.
write_branches() {
  awk 'BEGIN {
    for (i = 0; i < 1000; i++) print "var v" i
    print "top: in"
    for (i = 0; i < 1000; i++) print "skipeq " i % 256 "\njump after" i "\ninc v" i "\nafter" i ":"
    print "load v999\nout\njump top"
  }' > branches.mite
}
