#!/bin/sh
# Tests the output and exit codes of the built program, $PROGRAM. It runs in an empty folder.
set -eu

samples=$(dirname "$0")/../samples

# Runs a command, saves what it prints in the files out and err, and checks its exit code.
expect_exit() {
  expected_code=$1
  shift
  code=0
  "$@" > out 2> err || code=$?
  if [ "$code" != "$expected_code" ]; then
    echo "$*: expected exit code $expected_code, but got $code: $(cat err)"
    exit 1
  fi
}

expect_text() {
  grep -qF -- "$2" "$1" || { echo "expected '$2' in $1, but got: $(cat "$1")"; exit 1; }
}

printf '\000\024\006\004\033\024\020' > good.tape
expect_exit 0 "$PROGRAM" --code "$samples/ita2.txt" good.tape
expect_text out 'HI £5'

printf '\024\377\006' > damaged.tape
expect_exit 1 "$PROGRAM" --code "$samples/ita2.txt" damaged.tape
expect_text out 'H�I'
expect_text err 'starting at row 2'

expect_exit 2 "$PROGRAM" --code "$samples/ita2.txt" missing
expect_text err 'no such file or folder'

# A pipe is read in its turn, so all of it goes to the first name.
expect_exit 0 sh -c 'cat good.tape | "$0" --code "$1" /dev/stdin good.tape /dev/stdin' \
  "$PROGRAM" "$samples/ita2.txt"
[ "$(grep '^==' out)" = '== /dev/stdin, message 1, rows 2-7
== good.tape, message 1, rows 2-7
== /dev/stdin, no messages' ] || { echo "the pipe was misread: $(cat out)"; exit 1; }

if [ -w /dev/full ]; then
  expect_exit 3 sh -c '"$0" --code "$1" good.tape > /dev/full' "$PROGRAM" "$samples/ita2.txt"
  expect_text err 'the output is incomplete'

  expect_exit 3 sh -c '"$0" --code "$1" good.tape damaged.tape missing > /dev/full' \
    "$PROGRAM" "$samples/ita2.txt"
  [ "$(wc -l < err)" = 1 ] || { echo "expected one complaint, but got: $(cat err)"; exit 1; }
fi

expect_exit 0 "$PROGRAM" --help
expect_text out usage
