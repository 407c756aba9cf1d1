#!/bin/sh
# The harder real cases, which need a quiet machine: PROGRAM=$PWD/tmp/main slow/locks.sh
set -eu

test_folder=$(cd "$(dirname "$0")/../test" && pwd)
scratch=$(mktemp -d)
trap 'rm -r "$scratch"' EXIT
cd "$scratch"
. "$test_folder/helpers.sh"

watch 10s lock 8 10000 100
expect 1 'Keep: +1 of 8 threads'
expect 1 'Lock: +likely'

# With the timer's slack, this rest is over a tenth of the hold, which is worth a second thread.
watch 10s lock 8 1000 100
expect 1 'Keep: +2 of 8 threads'
expect 1 'Lock: +likely'

# This one is just on the line, so only its speed is certain.
watch 10s lock 4 5000 500
expect 4 'worker .* group 1$'
expect 1 'they run 1\.(0[7-9]|1[0-5]) times'

# Waiters that have been woken are queued for so much of these turns that the group may be missed.
expect_group_or_warning() {
  if grep -q '^Group 1: 8 threads' out; then
    expect 8 'worker .* group 1$'
  else
    expect 1 'waiting for a processor may have hidden turns'
  fi
}

watch 30s lock 8 20 10
expect_group_or_warning

watch 10s crowded 10 2000 100
expect_group_or_warning

# A fifth as much work again is done outside the lock, which is worth a second thread.
watch 10s part 3 2000 400
expect 1 'Keep: +2 of 3 threads'

watch 10s two-locks 8 1000 100
expect 2 'Keep: +2 of 4 threads'
expect 2 'Lock: +likely'

# These also add up to one processor, but share nothing.
watch 10s free 8 1000 7000
expect 1 '^No group'
