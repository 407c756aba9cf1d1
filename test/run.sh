#!/bin/sh
# Runs the built program, $PROGRAM, on real processes.
set -eu

expect_text() {
  grep -qE -- "$1" out || { echo "expected '$1', but got:"; cat out; exit 1; }
}

sleep 1 &
"$PROGRAM" $! > out
expect_text 'until it ended: 1 thread'

code=0
"$PROGRAM" 99999999 2> out || code=$?
[ "$code" = 2 ]
expect_text 'no running process'
