#!/bin/sh
# Runs the built program, $PROGRAM, on real processes. The cases run one after another, and in one
# script, so that they don't compete for processors.
set -eu

test_folder=$(dirname "$0")
. "$test_folder/helpers.sh"

watch 3s free 2 5000 5000
expect 1 '^No group'
expect 0 'unseen'

# The kernel's rounding is a large share of so short a watch.
watch 50ms free 2 5000 0
expect 0 'unseen'

watch 2s children 2 30000 0
expect 1 ' used 0\.0[0-9] processors'
expect 0 'unseen'

watch 4s phases 3 1000 2000
expect 1 '^No group'

watch 2s pinned 4 1000 100
expect 4 'worker .* confined to one processor'
expect 0 '^Mutex'

watch 2s deadlock 2 0 0
expect 2 '^Mutex [12]: 0x[0-9a-f]+ has 1 waiter '
expect 2 "Advice: +it's stuck"
expect 0 'spare|right to debug'
expect_total "$nothing 2 mutexes are stuck."

watch 10s held 7 2000 2800000
expect 1 'until it ended'
expect_total "$nothing 1 mutex is stuck."

watch 900ms held 7 2000 60000000
expect 1 'none of its waiters was shown to be spare'
expect_total "$nothing"

# These workers are idle on a condition variable.
watch 2s pool 8 2000 20000
expect 0 '^Mutex'

if watch_private 1s 8 2000 10000; then
  expect 0 '^Mutex'
  expect 1 'takes the right to debug the process'
  expect_total "$nothing"
fi

# While two of these run, the watcher can't, so it never sees two busy together.
if chrt -f 10 true 2> /dev/null && taskset -c 0,1 true 2> /dev/null; then
  wrapper='taskset -c 0,1'
  watch_command 3s taskset -c 0,1 chrt -f 10 ./workload free-timed 4 5000 15000
  wrapper=
  expect 1 '^No group'
  expect 4 'worker .* outranks the watcher$'
  expect 1 'at a higher priority'
  expect_total "$nothing"
fi

crowd=$(($(nproc) * 4))
watch 2s free "$crowd" 1000 0
expect "$crowd" 'worker .* mostly waiting for a processor'
expect 1 'waiting for a processor may have hidden turns'
expect_total "$nothing"

# Threads that end while they're being read aren't an error.
watch 3s churn 3 100 0
expect 1 '^Watched process [0-9]+ for 3\.[0-9] s: '
expect 1 '^Of that, .* went to threads that started or ended unseen'
expect 0 'right to debug'

# Nor has the process ended, though a listing finds no thread that's still alive.
watch 2s relay 1 300 0
expect 1 '^Watched process [0-9]+ for 2\.[0-9] s: '
expect 0 'right to debug'

# However long it takes to list the threads, none can run for more than all of the time.
watch 3s one-busy 2000 1000 0
expect 1 ': 2,001 threads used (0\.[0-9]+|1\.0[0-2]) processors'
expect 0 'unseen'

sleep 1 &
"$PROGRAM" $! > out
expect 1 'until it ended: 1 thread '
expect_total "$nothing"

code=0
"$PROGRAM" 99999999 > printed 2> out || code=$?
[ "$code" = 2 ]
[ ! -s printed ]
expect 1 'no running process'

# A virtual machine's host can take its processors away, and then the threads really don't get one
# processor between them. The kernel counts that as stolen time, in hundredths of a second.
stolen() { awk '$1 == "cpu" { print $9 }' /proc/stat; }

# watch_lock WORK_US REST_US KEEP expects KEEP of four threads that share a mutex to be worth keeping.
watch_lock() {
  before=$(stolen)
  watch 10s lock 4 "$1" "$2"
  if ! grep -q "Keep: *$3 of 4" out && [ $(($(stolen) - before)) -gt 200 ]; then
    echo "the host took over a fifth of a processor, so the lock case can't be judged" > "$SKIP_FILE"
    exit 0
  fi
  expect 4 'worker .* group 1$'
  expect 1 "Keep: +$3 of 4 threads"
  expect 1 'Lock: +likely'
  expect 1 '^Mutex 1: 0x[0-9a-f]+ has 4 waiters '
  expect 1 'all of its waiters are in group 1'
  expect_total "at least $((4 - $3)) of 5 threads can go."
}

watch_lock 5000 100 1
watch_lock 2000 3000 3
