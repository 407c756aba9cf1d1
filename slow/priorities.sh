#!/bin/sh
# Real threads that outrank the watcher. This needs the right to use real-time priorities, and a
# quiet machine: PROGRAM=$PWD/tmp/main slow/priorities.sh
set -eu

test_folder=$(cd "$(dirname "$0")/../test" && pwd)
scratch=$(mktemp -d)
trap 'rm -r "$scratch"' EXIT
cd "$scratch"
. "$test_folder/helpers.sh"

# watch_free WATCHER THREADS FINDINGS WARNINGS runs the watcher and four threads that share nothing
# under those two commands, on the same two processors.
watch_free() {
  wrapper="taskset -c 0,1 $1"
  watch_command 10s taskset -c 0,1 $2 ./workload free-timed 4 5000 15000
  wrapper=
  expect 1 '^No group'
  expect "$3" 'outranks the watcher$'
  expect "$4" 'at a higher priority'
  expect_total "$nothing"
}

watch_free '' 'chrt -f 10' 4 1
watch_free 'chrt -f 10' 'chrt -f 10' 4 1
watch_free 'chrt -f 20' 'chrt -f 10' 0 0
watch_free '' 'nice -n -20' 4 1
watch_free 'chrt -i 0' '' 4 1

watch_command 10s chrt -f 10 ./workload bursts 4 2000 100
expect 1 '^Mutex'
expect 1 'none of its waiters was shown to be spare'
expect 1 'at a higher priority'
expect_total "$nothing"

watch_command 10s chrt -f 10 ./workload deadlock 2 0 0
expect_total "$nothing 2 mutexes are stuck."

wrapper='chrt -f 20'
watch_command 10s chrt -f 10 ./workload lock 8 2000 10000
expect 1 'Keep: +6 of 8 threads'
expect 0 'outranks|at a higher priority'
