import ./made_up

// Each argument lists where one of two threads slept.
fn hint_for(first: [(Place, Int)], second: [(Place, Int)]) -> Hint {
  var recording = made_up.record(2, 0, (_, _) => false)
  recording.threads[0].sleeps = Map.of_pairs(first)
  recording.threads[1].sleeps = Map.of_pairs(second)
  hint(recording, [0, 1])
}

test "a futex is shared only if every thread slept on it, and often" {
  expect hint_for([(:futex(8), 1), (:timer, 6)], [(:futex(8), 1)]) == :one_futex
  expect hint_for([(:futex(8), 1), (:timer, 7)], [(:futex(8), 1)]) == :elsewhere
  expect hint_for([(:futex(8), 90)], [(:futex(16), 1)]) == :locks
}

test "futexes with hidden addresses aren't taken to be the same one" {
  expect hint_for([(:hidden_futex, 5)], [(:hidden_futex, 5)]) == :locks
}

test "no looks give no hint" { expect hint_for([], []) == :unknown }

table Sleep       | wchan: Str                 | is_lock: Bool {
  mutex           | "futex_do_wait"            | true
  inheriting      | "rt_mutex_schedule"        | true
  whole_file      | "locks_lock_inode_wait"    | true
  range_of_a_file | "fcntl_setlk"              | true
  nfs_file        | "nlmclnt_wait"             | true
  semaphore       | "__do_semtimedop"          | true
  older_semaphore | "SYSC_semtimedop"          | true
  inlined_semop   | "__x64_sys_semop"          | true
  kernel_rwsem    | "rwsem_down_read_slowpath" | false
  message_queue   | "do_msgrcv"                | false
  timer           | "hrtimer_nanosleep"        | false
  pipe            | "pipe_read"                | false
  socket          | "unix_stream_read_generic" | false
}

type Looks = List<Sleep> where it.size > 0

test "threads sleep elsewhere just if most looks didn't find them at a lock" (looks: Looks) {
  var recording = made_up.record(2, 0, (_, _) => false)
  for index, sleep in looks {
    place = procfs.parse_place(sleep.wchan) else panic("the kernel showed it")
    recording.threads[index % 2].sleeps.increment(place)
  }

  is_elsewhere = hint(recording, [0, 1]) is :elsewhere
  expect is_elsewhere == (looks.count(sleep => not sleep.is_lock) > looks.size / 2)
}

type Thread = Int where 0 <= it <= 1
type Lock = Int where 0 <= it <= 2

// A look finds a thread on a timer, or at a lock, on either of the lock's two futexes.
data Look { thread: Thread, lock: Lock?, is_on_second: Bool }

test "a lock is likely just if they all slept on it, and often, whichever of its futexes that was" (
  looks: List<Look>,
) {
  var recording = made_up.record(2, 0, (_, _) => false)
  for look in looks {
    place: Place = match look.lock {
      some(lock) => :futex(0x1000 + 12 * lock + if look.is_on_second { 4 } else { 0 })
      none => :timer
    }

    recording.threads[look.thread].sleeps.increment(place)
  }

  is_likely = [0, 1, 2].any(lock => {
    there = looks.filter(look => look.lock == lock)
    4 * there.size >= looks.size and [0, 1].all(thread => there.any(look => look.thread == thread))
  })

  expect (hint(recording, [0, 1]) is :one_futex) == is_likely
}
