#!/bin/sh
# Tests the output and exit codes of the built program, $PROGRAM. It runs in an empty folder.
set -eu

# Runs a command, saves what it prints in the files out and err, and checks its exit code.
expect_exit() {
  expected_code=$1
  shift
  code=0
  "$@" > out 2> err || code=$?
  if [ "$code" != "$expected_code" ]; then
    echo "$*: expected exit code $expected_code, but got $code: $(cat err)"
    exit 1
  fi
}

expect_text() {
  grep -qF -- "$2" "$1" || { echo "expected '$2' in $1, but got: $(cat "$1")"; exit 1; }
}

echo 'routine walk = repeat 4 (step L forward, step R forward)' > walk
expect_exit 0 "$PROGRAM" walk
expect_text out '4 m forward'

echo 'routine limp = repeat 4 step L' > limp
expect_exit 1 "$PROGRAM" limp
expect_text out 'WRONG FOOT in limp, after beat 1'

expect_exit 2 "$PROGRAM" missing
expect_text err 'no such file or folder'

# A report that's lost gives no verdict, whether it would have passed or not.
if [ -w /dev/full ]; then
  for file in walk limp; do
    expect_exit 3 sh -c '"$PROGRAM" "$1" > /dev/full' sh "$file"
    expect_text err 'the report was lost'
  done
fi

expect_exit 2 "$PROGRAM"
expect_exit 0 "$PROGRAM" --help
expect_text out usage
