# Builds the workloads in the current folder. Set test_folder to this file's folder first.

if ! command -v cc > /dev/null || [ "$(nproc)" -lt 4 ]; then
  echo "this needs a C compiler and four processors" > "${SKIP_FILE:-/dev/stderr}"
  exit 0
fi
cc -O1 -pthread "$test_folder/workload.c" -o workload

# watch TIME KIND THREADS WORK_US REST_US leaves the report in the file out.
watch() {
  length=$1
  shift
  watch_command "$length" ./workload "$@"
}

# watch_command TIME COMMAND... does the same for any command.
watch_command() {
  length=$1
  shift
  "$@" &
  workload=$!
  sleep 0.3
  code=0
  ${wrapper:-} "$PROGRAM" "$workload" --for "$length" > out || code=$?
  kill "$workload" 2> /dev/null || true  # It may have ended by itself.
  wait "$workload" 2> /dev/null || true
  [ "$code" = 0 ]
}

# watch_private TIME THREADS WORK_US REST_US watches a lock without the right to debug it. It fails
# if root can't give that right up.
watch_private() {
  [ "$(id -u)" != 0 ] || wrapper='setpriv --bounding-set=-sys_ptrace'
  ${wrapper:-} true 2> /dev/null || { wrapper=; return 1; }
  watch "$1" private "$2" "$3" "$4" || exit 1
  wrapper=
}

# expect COUNT PATTERN checks how many lines of the report match.
expect() {
  [ "$(grep -cE -- "$2" out)" = "$1" ] || { echo "expected $1 of '$2' in:"; cat out; exit 1; }
}

# expect_total TEXT checks that the report ends with a blank line, and then "In all, TEXT".
expect_total() {
  [ "$(tail -n 2 out)" = "$(printf '\nIn all, %s' "$1")" ] ||
    { echo "expected the total '$1' in:"; cat out; exit 1; }
}

nothing='nothing shows that any thread can go.'
