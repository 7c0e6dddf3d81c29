#!/bin/sh
# Tests the output and exit codes of the built program, $PROGRAM. It runs in an empty folder.
set -eu

# Runs a command, saves what it prints in the files out and err, and checks its exit code.
expect_exit() {
  expected_code=$1
  shift
  code=0
  "$@" > out 2> err || code=$?
  if [ "$code" != "$expected_code" ]; then
    echo "$*: expected exit code $expected_code, but got $code: $(cat err)"
    exit 1
  fi
}

expect_text() {
  grep -qF -- "$2" "$1" || { echo "expected '$2' in $1, but got: $(cat "$1")"; exit 1; }
}

level=$(dirname "$0")/../examples/level.bits

expect_exit 0 "$PROGRAM" layout "$level" --from kestrel --to heron
expect_text out 'heron, 12 bytes'

expect_exit 2 "$PROGRAM" layout missing --from kestrel --to heron
expect_text err 'no such file or folder'

# The pipe's writer dies before it writes anything.
echo good > saved
false | expect_exit 2 "$PROGRAM" convert "$level" /dev/stdin saved --from kestrel --to heron
expect_text err empty
expect_text saved good

expect_exit 0 "$PROGRAM" --help
expect_text out usage
