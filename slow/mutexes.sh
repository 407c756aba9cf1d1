#!/bin/sh
# Real threads that wait for mutexes. This needs a quiet machine: PROGRAM=$PWD/tmp/main slow/mutexes.sh
set -eu

test_folder=$(cd "$(dirname "$0")/../test" && pwd)
scratch=$(mktemp -d)
trap 'rm -r "$scratch"' EXIT
cd "$scratch"
. "$test_folder/helpers.sh"

# expect_mutex NUMBER WAITERS SHARE AVERAGE ADVICE checks one mutex. All but NUMBER are patterns.
expect_mutex() {
  grep -A 2 "^Mutex $1: " out | tr '\n' ' ' |
    grep -qE "has ($2) waiters? .* in ($3)% of the samples, with ($4) waiting .*Advice: +($5)" ||
    { echo "expected mutex $*, in:"; cat out; exit 1; }
}

# These add up what the report says above its total.
spare_waiters() { awk '/Advice: +at least/ { sum += $4 } END { print sum + 0 }' out; }
beyond_keeping() { awk '/Keep: +[0-9]/ { sum += $4 - $2 } END { print sum + 0 }' out; }

watch 10s tight 8 2000 0
expect 1 '^Mutex'
if grep -q 'has 7 waiters' out; then waiters=7 spare=6; else waiters=8 spare='[67]'; fi
waiter_row="^ *($(sed -n 's/^Mutex 1: .*(\(.*\))\.$/\1/p' out | tr ' ' '|')) +worker .*"
advice="at least $spare of"
if [ "$(grep -cE "$waiter_row group 1\$" out)" = "$waiters" ]; then advice='all of .* group 1'; fi
expect_mutex 1 "$waiters" '9[6-9]|100' '6\.[5-9]|7\.0' "$advice"

# A group may have only some of the threads, and the other waiters are then named for the mutex.
expect "$waiters" "$waiter_row (group [0-9]|waits for mutex 1)\$"
expect "$(awk '/^Group / { sum += $3 } END { print sum + 0 }' out)" 'worker .* group [0-9]$'

watch 10s part 8 2000 1500
expect 1 '^No group'
expect 1 '^Mutex'
expect_mutex 1 8 '.*' '5\.[6-9]|6\.[0-4]' 'at least [56] of'

watch 10s batches 8 2000 100
expect 1 '^Mutex'
if grep -q '^Group 1: 8 threads' out; then advice='all of .* group 1'; else advice='at least [5-7] of'; fi
expect_mutex 1 8 '3[5-9]|[45].|6[0-5]' '.*' "$advice"

watch 10s mixed 4 2000 100
expect_mutex 1 4 '.*' '.*' 'none of'

for kind in nap nap-pi; do
  watch 10s "$kind" 12 5000 100
  expect_mutex 1 8 '.*' '.*' 'at least [67] of'
  expect_mutex 2 4 '.*' '.*' 'at least [23] of'
  expect_total "at least $(spare_waiters) of 13 threads can go."
done

for workload_line in 'pool 8 2000 2500' 'pinned 8 2000 100' 'lock 8 2000 80000' 'free 16 2000 0'; do
  watch 10s $workload_line
  expect 0 '^Mutex'
done
expect 1 'waiting for a processor may have hidden turns'
expect_total "$nothing"

wrapper='timeout --preserve-status --signal INT 3'
watch 10s free 16 2000 0
wrapper=
expect 1 'until interrupted'
expect 1 'waiting for a processor may have hidden turns'
expect_total "$nothing"

watch 10s replaced 8 2000 100
expect 1 '^In all, at least [67] of 33 threads can go\.$'

watch 10s inboxes 8 2000 100
expect_mutex 1 8 '.*' '.*' 'at least [56] of'
expect_total "at least $(spare_waiters) of 9 threads can go."

watch 10s hang 8 2000 100
expect_mutex 1 '7|8' '.*' '.*' "it's stuck"
expect 0 'spare'
expect 1 '^In all, .* 1 mutex is stuck\.$'

for workload_line in 'leaver 8 2000 0' 'arrivals 3 2000 500000' 'held 7 2000 5300000'; do
  watch 10s $workload_line
  expect_total "$nothing 1 mutex is stuck."
done

watch 10s lock 8 2000000 1000
expect 1 '^Mutex'
expect 0 'stuck'

watch 10s lock 8 2000 10000
expect 1 '^Mutex'
advice='none of|at least [12] of'
if grep -q '^Group 1: 8 threads' out; then advice='all of .* group 1'; fi
if grep -q '^Group 1: 7 threads' out; then expect 1 'covers only 7 of the 8 waiters'; fi
expect_mutex 1 8 '.*' '1\.[5-9]|2\..|3\.0' "$advice"
if grep -q '^Group 1: 8 threads' out; then
  expect_total "at least $(beyond_keeping) of 9 threads can go."
fi

if watch_private 10s 8 2000 10000; then
  if grep -q '^Group 1: 8 threads' out; then expect 1 'Keep: +at least 1 of 8'; fi
  expect_total "$nothing"
fi
