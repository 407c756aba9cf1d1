import ./made_up

// Each argument lists where one of two threads slept.
fn hint_for(first: [(Place, Int)], second: [(Place, Int)]) -> Hint {
  var recording = made_up.record(2, 0, (_, _) => false)
  recording.threads[0].sleeps = Map.of_pairs(first)
  recording.threads[1].sleeps = Map.of_pairs(second)
  hint(by_place(recording, [0, 1]), 2)
}

test "a futex is shared only if every thread slept on it, and often" {
  expect hint_for([(:futex(8), 1), (:timer, 6)], [(:futex(8), 1)]) == :one_futex
  expect hint_for([(:futex(8), 1), (:timer, 7)], [(:futex(8), 1)]) == :elsewhere
  expect hint_for([(:futex(8), 90)], [(:futex(16), 1)]) == :locks
}

test "futexes with hidden addresses aren't taken to be the same one" {
  expect hint_for([(:hidden_futex, 5)], [(:hidden_futex, 5)]) == :locks
}

test "no looks give no hint" { expect hint_for([], []) == :unknown }

table Sleep       | wchan: Str                 | is_lock: Bool {
  mutex           | "futex_do_wait"            | true
  inheriting      | "rt_mutex_schedule"        | true
  whole_file      | "locks_lock_inode_wait"    | true
  range_of_a_file | "fcntl_setlk"              | true
  nfs_file        | "nlmclnt_wait"             | true
  semaphore       | "__do_semtimedop"          | true
  older_semaphore | "SYSC_semtimedop"          | true
  inlined_semop   | "__x64_sys_semop"          | true
  kernel_rwsem    | "rwsem_down_read_slowpath" | false
  message_queue   | "do_msgrcv"                | false
  timer           | "hrtimer_nanosleep"        | false
  pipe            | "pipe_read"                | false
  socket          | "unix_stream_read_generic" | false
}

type Looks = List<Sleep> where it.size > 0

test "threads sleep elsewhere just if most looks didn't find them at a lock" (looks: Looks) {
  var recording = made_up.record(2, 0, (_, _) => false)
  for index, sleep in looks {
    place = procfs.parse_place(sleep.wchan) else panic("the kernel showed it")
    recording.threads[index % 2].sleeps.increment(place)
  }

  is_elsewhere = hint(by_place(recording, [0, 1]), 2) is :elsewhere
  expect is_elsewhere == (looks.count(sleep => not sleep.is_lock) > looks.size / 2)
}
