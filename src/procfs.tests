test "reads a thread's state and name" {
  expect parse_state("71 (encoder) R 1 71 71 0 -1") == :busy
  expect parse_state("71 (encoder) {each("S", "D")} 1") == :asleep
  expect parse_state("71 (encoder) {each("T", "t")} 1") == :stopped
  expect parse_state("71 (encoder) Z 1") == :ended
  expect parse_name("71 (encoder) R 1") == "encoder"
}

test "reads how many threads the process has" {
  stat = "70 (a) 1 (b) Z 1 70 70 0 -1 4227084 95 0 0 0 3 1 0 0 20 0 9 0 5120 0 0"
  expect parse_thread_count(stat) == 9
  expect parse_thread_count("70 (audio) Z 1 70") is none
}

test "reads how long a process has run, without its children" {
  stat = "70 (a) 1 (b) S 1 70 70 0 -1 4227084 95 0 0 0 300 12 5000 700 20 0 9 0 5120 0 0"
  expect parse_time_run(stat) == 3120ms
  expect parse_time_run("70 (audio) Z 1 70") is none
}

fn priority_in(effective: Int, nice: Int, level: Int, policy: Int) -> Priority? {
  parse_priority(
    "2737 (a) 1 (b) S 2577 2577 1459 0 -1 4194304 178 0 0 0 1 1 0 0 {effective} {nice} 2 0 42462 "
      + "453099520 498 18446744073709551615 1 1 1 0 0 0 0 6 0 1 0 0 17 3 {level} {policy} 0 0 0"
  )
}

test "reads a thread's priority, even one that it has inherited" {
  expect priority_in(15, -5, 0, 0) == :ordinary(-5, false)
  expect priority_in(20, 0, 0, 5) == :ordinary(0, true)
  expect priority_in(-11, 0, 10, 1) == :real_time(10)
  expect priority_in(-11, 0, 0, 0) == :real_time(10)
  expect parse_priority("70 (audio) Z 1 70") is none
}

test "a name can't pass for a state" (name: List<u8>) {
  stat = concat(["71 (", name, ") R (x) S 1 71"])
  expect parse_state(stat) == :asleep
  expect parse_name(stat) == concat([name, ") R (x"]).utf8_lossy()
}

test "reads the scheduler's counters" {
  expect parse_counters("2500000000 43650 12\n") == Counters { ran: 2.5s, waited: 43us }
  expect parse_counters(each("", "12", "-1 0 0", "1 x 0")) is none
}

fn usable(allowed: Str, online: Str) -> Int? {
  status = "Name:\tCpus_allowed_list:\nCpus_allowed:\tf\nCpus_allowed_list:\t{allowed}\n"
  count_usable(try parse_affinity(status), try parse_processors(online))
}

test "counts only the allowed processors that are online" {
  expect usable("0-3", "0-3\n") == 4
  expect usable("2", "0-3\n") == 1
  expect usable("0-127", "0\n") == 1
  expect usable("0,2-5,9", "0-2,5-7\n") == 3
  expect usable(each("", "3-1", "1-", "a"), "0-3\n") is none
}

test "finds a thread's process" {
  expect parse_process_id("Name:\tx\nTgid:\t70\nPid:\t71\n") == 70
}

test "no bytes make a parser panic" (bytes: List<u8>) {
  _ = parse_state(bytes)
  _ = parse_name(bytes)
  _ = parse_thread_count(bytes)
  _ = parse_is_ending(bytes)
  _ = parse_is_doomed(bytes)
  _ = parse_priority(bytes)
  _ = parse_time_run(bytes)
  _ = parse_counters(bytes)
  _ = parse_processors(bytes)
  _ = parse_affinity(bytes)
  _ = parse_place(bytes)
  _ = parse_futex(bytes)
  _ = parse_mutex(bytes)
}

test "reads where a thread sleeps" {
  expect parse_place(each("futex_wait_queue_me", "__futex_wait", "futex_do_wait")) == :hidden_futex
  expect parse_place("hrtimer_nanosleep") == :timer
  expect parse_place("pipe_read") == :kernel("pipe_read")
  expect parse_place("0") is none
  expect parse_futex("202 0x55d0c0de4040 0x80 0x2 0x0\n") == :futex(0x55d0_c0de_4040)
  expect parse_futex(each("running\n", "-1 0x7ffc6284ac68 0x7f9bb4e522ad\n")) is none
}

fn cause_in(wchan: Str) -> Cause { cause_of(parse_place(wchan)) }

test "only sleep on a futex, a file lock or a System V semaphore is waiting for a turn" {
  futexes = ["futex_wait_queue", "rt_mutex_schedule", "rt_mutex_wait_proxy_lock"]
  whole_files = ["locks_lock_inode_wait", "flock_lock_file_wait", "__do_sys_flock"]
  ranges = ["fcntl_setlk", "do_lock_file_wait", "posix_lock_inode_wait", "nlmclnt_wait"]
  for wchan in futexes { expect cause_in(wchan) == :turn }
  for wchan in whole_files { expect cause_in(wchan) == :turn }
  for wchan in ranges { expect cause_in(wchan) == :turn }
  for wchan in ["do_semtimedop", "sys_semtimedop"] { expect cause_in(wchan) == :turn }

  expect cause_in(each("hrtimer_nanosleep", "pipe_read", "sk_wait_data", "do_select")) == :job
  expect cause_in(each("__folio_lock", "__lock_buffer", "read_block_bitmap", "posix_cpu_nsleep"))
    == :job
  expect cause_in(each("0", "")) == :unseen
}

test "a plain wait for 2 is for a mutex, and so is a lock that inherits priority" {
  call = each(202, 98, 240, 422)
  arguments = each("0x80 0x2", "0x0 0x2", "0x86 0x0", "0x6 0x1", "0x8d 0x0", "0x18d 0x0")
  expect parse_mutex("{call} 0x4040 {arguments} 0x0 0x0 0x0 0x7f00 0x7f10\n") == 0x4040
}

test "only the low half of a register is the futex call's argument" {
  expect parse_mutex("202 0x4040 0xffffffff00000080 0xffffffff00000002 0x0") == 0x4040
  expect parse_mutex("202 0x4040 0x80 0x10000002 0x0") is none
}

test "no other futex call is a wait for a mutex" {
  operation = each(0..16)
  flags = each(0, 0x80, 0x100, 0x180)
  value = each(0, 1, 2, 3, 0x20, 0x8000_0002)
  syscall = "202 0x4040 0x{(operation + flags).hex(1)} 0x{value.hex(1)} 0x0"
  expect (parse_mutex(syscall) is not none) == (operation is 6 | 13 or (operation, value) == (0, 2))
}

test "nor is another system call with the same arguments, or a thread that has woken" {
  expect parse_mutex("{each(0, 7, 230, 449)} 0x4040 0x80 0x2 0x0") is none
  expect parse_mutex(each("running\n", "-1 0x7ffc6284ac68 0x7f9bb4e522ad\n")) is none
}
