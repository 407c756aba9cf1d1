#!/bin/sh
# Real threads whose speed against one thread is known from counting their jobs. This needs Python 3
# and a quiet machine: PROGRAM=$PWD/tmp/main slow/speeds.sh
set -eu

test_folder=$(cd "$(dirname "$0")/../test" && pwd)
scratch=$(mktemp -d)
trap 'rm -r "$scratch"' EXIT
cd "$scratch"
. "$test_folder/helpers.sh"

# expect_speed LOW HIGH KEEP checks a group of eight. KEEP is a pattern.
expect_speed() {
  expect 1 '^Group 1: 8 threads'
  expect 1 "Keep: +$3 of 8 threads"
  speed=$(sed -n 's/.*they run \([0-9.]*\) times.*/\1/p' out)
  awk "BEGIN { exit !($1 <= $speed && $speed <= $2) }" ||
    { echo "expected a speed of $1 to $2 in:"; cat out; exit 1; }
}

watch 10s lock 8 2000 10000
expect_speed 5 7 '[5-7]'
expect 1 'Parallel: +about [0-9]% '
expect 1 'comes from overlapping waits'

watch 10s lock 8 2000 1000
expect_speed 1.3 1.8 2

for kind in lock file-lock range-lock semaphore inherit pause doze; do
  watch 10s "$kind" 8 5000 100
  expect_speed 1 1.09 1
  case $kind in
    file-lock | range-lock | semaphore) expect 1 'Lock: +possible'; expect 0 'futex sleep' ;;
    inherit) expect 1 'Lock: +likely' ;;
  esac
done

for kind in file-lock semaphore; do
  watch 10s "$kind" 8 2000 6000
  expect_speed 3.3 4.7 '[45]'
done

# These are really 5.9 times as fast as one thread, but their rests can't be told from lock waits.
watch 10s timed 8 2000 10000
expect_speed 1 1.09 1
expect 1 'this takes futex sleep for waiting for a turn'

watch 10s lock 2 2000 1000
expect 1 'Keep: +2 of 2 threads'
expect 0 'futex sleep'

watch_command 10s python3 "$test_folder/../slow/gil.py"
expect_speed 5 8 '[5-8]'
expect 1 'Lock: +likely'
