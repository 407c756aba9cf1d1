// These tests sample and report on pools of threads whose true speed is known.
import clock { FakeRandom }
import sockets { FakeSignals }
import system { FakeDisk }
import ./made_up_pool { Outcome, Pool, watch }

with Fs, Disk, FileInfo, FileControl = FakeDisk.new(), Signals = FakeSignals.new()

fn watch_eight(pool: Pool) -> Outcome {
  outcome = watch(pool, 10s)
  expect outcome.report.contains("Group 1: 8 threads ")
  outcome
}

test "threads that rest for five times as long as they hold a mutex are worth keeping" {
  outcome = watch_eight(Pool { hold: 2ms, rest: 10ms })
  expect 5.8 <= outcome.true_speed <= 6.0
  expect 5.0 <= outcome.speed() <= 7.0
  expect 5.0 <= outcome.keep() <= 7.0
  expect any share in 0..10 {
    outcome.report.contains("about {share}% of their work, but ")
  }

  expect outcome.report.contains(" of that speed comes from overlapping waits")
  (above, last_line) = outcome.report.cut_text("\nIn all, ")
  expect not above.contains("at least")
  expect last_line == "at least {8.0 - outcome.keep()} of 9 threads can go.\n"
}

test "a rest of half the hold is worth a second thread" {
  outcome = watch_eight(Pool { hold: 2ms, rest: 1ms })
  expect 1.3 <= outcome.speed() <= 1.8
  expect outcome.keep() == 2.0
}

test "waiting for a lock makes no thread worth keeping" {
  outcome = watch_eight(Pool { hold: 5ms, rest: 100us, lock_wchan: each(Lock.all).wchan })
  expect outcome.speed() < 1.1
  expect outcome.report.contains("Keep:      1 of 8 threads.")
}

test "threads that always wait for a lock aren't said to sleep elsewhere" {
  outcome = watch_eight(Pool { hold: 5ms, rest: 100us, lock_wchan: each(Lock.all).wchan })
  expect outcome.report.contains("Lock:      possible.")
}

test "a rest outside a file lock counts" {
  outcome = watch_eight(Pool { hold: 2ms, rest: 6ms, lock_wchan: Lock.whole_file.wchan })
  expect 3.3 <= outcome.speed() <= 4.7
  expect 4.0 <= outcome.keep() <= 5.0
}

test "threads behind a System V semaphore aren't all kept" {
  outcome = watch_eight(Pool { hold: 5ms, rest: 100us, lock_wchan: "__do_semtimedop" })
  expect outcome.speed() < 1.1
  expect outcome.keep() == 1.0
  expect outcome.report.contains("Lock:      possible.")
  expect not outcome.report.contains(futex_line)
}

test "a rest outside a System V semaphore counts" {
  outcome = watch_eight(Pool { hold: 2ms, rest: 6ms, lock_wchan: "__do_semtimedop" })
  expect 3.3 <= outcome.speed() <= 4.7
  expect 4.0 <= outcome.keep() <= 5.0
}

const futex_line = "this takes futex sleep for waiting for a turn"

test "threads that rest in timed waits are told what keeping one of them assumes" {
  outcome = watch_eight(Pool { hold: 2ms, rest: 10ms, rest_wchan: "futex_do_wait" })
  expect 5.8 <= outcome.true_speed <= 6.0
  expect outcome.speed() < 1.1
  expect outcome.keep() == 1.0
  expect outcome.report.count(futex_line) == 1
}

test "nothing is said of futex sleep if all of the threads are kept" {
  outcome = watch(Pool { threads: 2, hold: 2ms, rest: 1ms }, 10s)
  expect outcome.report.contains("Keep:      2 of 2 threads.")
  expect not outcome.report.contains(futex_line)
}

test "waiting for an answer on a socket counts" {
  outcome = watch_eight(Pool { hold: 1200us, rest: 6ms, rest_wchan: Rest.socket.wchan })
  expect 5.0 <= outcome.speed() <= 8.0
  expect 5.0 <= outcome.keep() <= 8.0
}

test "a pause in which they all stop work counts for nothing" {
  outcome = watch_eight(Pool { hold: 5ms, rest: 100us, pause: 3s })
  expect outcome.speed() < 1.1
  expect outcome.keep() == 1.0
}

test "if the kernel hides where they sleep, the figures are lower bounds" {
  outcome = watch_eight(Pool { hold: 2ms, rest: 10ms, is_hidden: true })
  expect outcome.speed() < 1.1
  expect outcome.report.contains("so they run at least 1.0")
  expect outcome.report.contains("their waits couldn't be seen")
  expect outcome.report.contains("Keep:      at least 1 of 8 threads.")
  expect outcome.report.ends_with("\n\nIn all, nothing shows that any thread can go.\n")
}

// Each of these is a kernel function that such a sleep has been shown in.
table Lock        | wchan: Str {
  mutex           | "futex_do_wait"
  older_mutex     | "futex_wait_queue_me"
  inheriting      | "rt_mutex_schedule"
  whole_file      | "locks_lock_inode_wait"
  range_of_a_file | "fcntl_setlk"
  semaphore       | "__do_semtimedop"
}

table Rest | wchan: Str {
  timer    | "hrtimer_nanosleep"
  pipe     | "pipe_read"
  socket   | "unix_stream_read_generic"
  poll     | "ep_poll"
  disk     | "folio_wait_bit_common"
}

type Threads = Int where 2 <= it <= 5
type Few = Int where 0 <= it <= 3
type HoldMs = Int where 1 <= it <= 5
type Tenths = Int where 0 <= it <= 10

// The rest goes from none up to one hold for each other thread. With much more, they'd use too
// little of a processor to be a group.
data Drawn {
  threads: Threads,
  hold_ms: HoldMs,
  rest_tenths: Tenths,
  lock: Lock,
  rest: Rest,
  has_pause: Bool,
  idle_threads: Few,
  seed: u64,
}

// Generated random numbers lean toward 0, and the gaps between samples need even ones.
test "the speed is within a tenth of the jobs that any pool really finishes" (drawn: Drawn)
    with Random = FakeRandom { seed: drawn.seed } {
  set_time_limit(120s)
  hold = 1ms * drawn.hold_ms
  pool = Pool {
    threads: drawn.threads,
    hold,
    rest: hold * (drawn.threads - 1) * drawn.rest_tenths / 10,
    lock_wchan: drawn.lock.wchan,
    rest_wchan: drawn.rest.wchan,
    pause: if drawn.has_pause { 1s } else { 0s },
    idle_threads: drawn.idle_threads,
    seed: drawn.seed,
  }

  outcome = watch(pool, 6s)
  expect outcome.report.contains("Group 1: {pool.threads} threads ")
  (low, high) = (0.9 * outcome.true_speed, 1.1 * outcome.true_speed)
  expect low <= outcome.speed() <= high
  expect low - 0.1 <= outcome.keep() <= high + 0.9
}

test "I'm never told to drop a thread that's worth keeping without being told what that assumes" {
  set_time_limit(120s)
  pool = Pool {
    threads: 4,
    hold: 2ms,
    rest: each(2ms, 5ms),
    lock_wchan: each(Lock.mutex, Lock.whole_file, Lock.semaphore).wchan,
    rest_wchan: each("hrtimer_nanosleep", "futex_do_wait", "futex_wait_multiple"),
  }

  outcome = watch(pool, 4s)
  expect outcome.keep() >= 0.9 * outcome.true_speed - 0.1 or outcome.report.contains(futex_line)
}
