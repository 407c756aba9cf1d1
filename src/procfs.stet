// Parses the files in which Linux describes a thread. Each parser returns none for text that
// doesn't have the kernel's format.

// Linux doesn't tell a thread that's running from one that's queued to run, so both are busy.
pub type State = busy | asleep | stopped | ended

// What the scheduler has counted since the thread began.
pub data Counters {
  ran: Duration,
  waited: Duration,  // The time spent ready to run, without a processor.
}

// Where a thread sleeps. Most locks sleep on a futex, which is known by its address.
pub type Place = futex(Int) | hidden_futex | timer | kernel(Text)

// Why a thread sleeps: to wait for its turn at a lock, as part of its job, or for an unseen reason.
pub type Cause = turn | job | unseen

// How the scheduler ranks a thread. A higher real-time level runs first, and so does a lower nice.
pub type Priority = real_time(level: Int) | ordinary(nice: Int, is_idle: Bool)

pub data ProcessorRange { first: u32, last: u32 } where first <= last

// Parses a `stat` file, which begins "ID (NAME) STATE". The name may hold any bytes, even ")".
pub fn parse_state(stat: [u8]) -> State? {
  name_end = try stat.find_last(')')
  match try stat.get(name_end + 2) {
    'R' => :busy
    'T' | 't' => :stopped
    'Z' | 'X' | 'x' => :ended
    'S' | 'D' | 'I' | 'P' | 'K' | 'W' => :asleep
    else => none
  }
}

// Parses the 20th field of a `stat` file, which counts the threads in its process.
pub fn parse_thread_count(stat: [u8]) -> Int? { stat_field(stat, 20) }

// The kernel's PF_EXITING. It's set as a thread begins to end, well before its state shows that.
const ending_flag = 0x4

// Parses the ninth field of a `stat` file, which holds the thread's flags.
pub fn parse_is_ending(stat: [u8]) -> Bool? { ((try stat_field(stat, 9)) & ending_flag) != 0 }

// The kernel's PF_SIGNALED, which is set once a thread has taken a fatal signal.
const signaled_flag = 0x400

// SIGKILL, in a mask of signals. Whatever ends a process sends it to each of the other threads.
const kill_signal = 0x100

// Says whether a thread is ending or is bound to, by its flags and the pending signals in field 31.
pub fn parse_is_doomed(stat: [u8]) -> Bool? {
  ((try stat_field(stat, 9)) & (ending_flag | signaled_flag)) != 0
    or ((try stat_field(stat, 31)) & kill_signal) != 0
}

// The unit of the times in a `stat` file, whatever the kernel's own timer does.
pub const clock_tick = 10ms

// Adds up the user and system time in a `stat` file. The children's come after, and are left out.
pub fn parse_time_run(stat: [u8]) -> Duration? {
  clock_tick * (try stat_field(stat, 14)) + clock_tick * (try stat_field(stat, 15))
}

// The kernel's SCHED_IDLE.
const idle_policy = 5

// Parses the 18th, 19th and 41st fields of a `stat` file. The 18th is negative for any thread that
// runs as real-time. That includes one that inherits its priority through a mutex, and one with a
// deadline, whose level comes out as 100.
pub fn parse_priority(stat: [u8]) -> Priority? {
  effective = try stat_field(stat, 18)
  if effective < 0 { return :real_time(-1 - effective) }
  :ordinary(try stat_field(stat, 19), (try stat_field(stat, 41)) == idle_policy)
}

// The fields are numbered from 1, and the name is the second.
fn stat_field(stat: [u8], number: Size) -> Int? {
  (_, after_name) = stat.cut_last(')')
  (try (try after_name).words().get(number - 3)).to_int()
}

pub fn parse_name(stat: [u8]) -> Text? {
  name = try stat.slice((try stat.find('(')) + 1, try stat.find_last(')'))
  name.utf8_lossy()
}

// Parses a `schedstat` file, which is "RAN WAITED TIMESLICES".
pub fn parse_counters(schedstat: [u8]) -> Counters? {
  (ran, rest) = schedstat.cut(' ')
  (waited, _) = (try rest).cut(' ')
  Counters { ran: try parse_nanoseconds(ran), waited: try parse_nanoseconds(waited) }
}

fn parse_nanoseconds(digits: [u8]) -> Duration? {
  Duration.checked_from_micros(try Int.of((try digits.to_u64()) / 1000))
}

// Parses a list such as "0-3,8".
pub fn parse_processors(list: [u8]) -> List<ProcessorRange>? {
  var ranges = List<ProcessorRange>()
  for item in list.trim().split(',') {
    (low, high) = item.cut('-')
    first = try u32.of(try low.to_u64())
    last = try u32.of(try (high else low).to_u64())
    if first > last { return none }
    ranges.push(ProcessorRange { first, last })
  }

  ranges
}

// Returns the processors that a `status` file allows its thread to use.
pub fn parse_affinity(status: [u8]) -> List<ProcessorRange>? {
  parse_processors(try status_field(status, "Cpus_allowed_list:"))
}

// Returns the process that a `status` file's thread belongs to.
pub fn parse_process_id(status: [u8]) -> Int? { (try status_field(status, "Tgid:")).to_int() }

fn status_field(status: [u8], label: Str) -> [u8]? {
  for line in status.split('\n') {
    if line.strip_prefix(label) is some(value) { return value.trim() }
  }

  none
}

// An affinity can name processors that are offline or were never fitted, and those don't count.
pub fn count_usable(allowed: [ProcessorRange], online: [ProcessorRange]) -> Int {
  allowed.sum(a => online.sum(b => max(Int(min(a.last, b.last)) - max(a.first, b.first) + 1, 0)))
}

// Parses a `wchan` file, which names the kernel function that a thread sleeps in. It's "0" if the
// thread has woken, or if the reader may not know.
pub fn parse_place(wchan: [u8]) -> Place? {
  if wchan.is_empty() or wchan == "0".bytes { return none }

  // A futex that inherits priority is waited for in an rt_mutex.
  if wchan.contains("futex") or wchan.contains("rt_mutex") { return :hidden_futex }
  if wchan.contains("nanosleep") { :timer } else { :kernel(wchan.utf8_lossy()) }
}

// Parts of the names of the kernel functions that wait for a file lock or a System V semaphore.
// They vary with the kernel's version and compiler. A plain "lock" would match "clock" and "block",
// and a plain "sem" the kernel's own semaphores.
const lock_waits: List<Text> = [
  "flock",
  "setlk",
  "posix_lock",
  "lock_inode_wait",
  "lock_file_wait",
  "nlmclnt",  // A file lock on NFS.
  "semtimedop",
  "semop",
]

// Sleep on a futex, a file lock or a System V semaphore is waiting for a turn, and any other is
// part of the job.
pub fn cause_of(place: Place?) -> Cause {
  claim if place is some(:futex(_) | :hidden_futex) { result is :turn }
  claim if place is some(:timer) { result is :job }
  claim (result is :unseen) == (place is none)

  match place {
    none => :unseen
    some(:futex(_) | :hidden_futex) => :turn
    some(:timer) => :job
    some(:kernel(function)) => if lock_waits.any(part => function.contains(part)) {
      :turn
    } else {
      :job
    }
  }
}

// The numbers of the futex call: on x86-64, on arm64, and the two that 32-bit programs use.
const futex_calls = [202, 98, 240, 422]

// Parses the `syscall` file of a thread that was just seen on a futex. Unless it has woken, that's
// "NUMBER 0xARGUMENT ...". Only the futex call has the address as its first argument.
pub fn parse_futex(syscall: [u8]) -> Place? {
  number = try (try syscall.words().first()).parse_digits(10)
  if not futex_calls.has(number) { return :hidden_futex }
  :futex(try (try (try syscall.words().get(1)).strip_prefix("0x")).parse_digits(16))
}

// Returns the address of the mutex that a `syscall` file's thread waits for, if it waits for one.
pub fn parse_mutex(syscall: [u8]) -> Int? {
  :futex(address) = try parse_futex(syscall) else return none
  operation = try parse_int_argument(try syscall.words().get(2))
  value = try parse_int_argument(try syscall.words().get(3))
  if is_mutex_wait(operation & ~futex_flags, value) { address } else { none }
}

// The file shows a whole register, of which an `int` is only the low half.
fn parse_int_argument(word: [u8]) -> Int? {
  (try word.strip_prefix("0x")).last_items(8).parse_digits(16)
}

// These bits of an operation only say whether the futex is private, and which clock it uses.
const futex_flags = 0x180

// A mutex holds 2 while it's locked and has waiters.
table is_mutex_wait(operation: Int, value: Int) -> Bool {
  0       | 2 => true  // FUTEX_WAIT
  6 or 13 | _ => true  // FUTEX_LOCK_PI and FUTEX_LOCK_PI2, which inherit priority.
  _       | _ => false
}
