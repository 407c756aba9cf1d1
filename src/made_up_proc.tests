// Shows process 70 in the /proc of a simulated machine, which has four processors.
import sim
import sockets { FakeSignals }
import system { FakeDisk }
import ./process { Process }
import ./recording { Recording }
import ./sampler { Ending, Schedule }

with Fs, Disk, FileInfo, FileControl = FakeDisk.new(), Signals = FakeSignals.new()

// The process starts with one thread, 70, which sleeps on a pipe.
pub fn start_process() {
  sim.set_max_delay(0s)
  Fs.write_file("/sys/devices/system/cpu/online", "0-3\n")
  Fs.write_file("/proc/70/status", "Tgid:\t70\n")
  show_total(0s)
  show_watcher(Scheduling {})
  start_thread(70)
}

pub table Policy | number: Int {
  other          | 0
  fifo           | 1
  round_robin    | 2
  batch          | 3
  idle           | 5
  deadline       | 6
}

// What `chrt` and `nice` set. `level` is the real-time priority, under a policy that has one.
pub data Scheduling { policy: Policy = :other, level: Int = 0, nice: Int = 0 }

pub fn fifo(level: Int) -> Scheduling { Scheduling { policy: :fifo, level } }

pub fn show_watcher(scheduling: Scheduling) {
  Fs.write_file("/proc/self/stat", stat_line(99, "turns", "R", scheduling: scheduling))
}

// The whole process's time, which the kernel rounds down to hundredths of a second.
pub fn total_line(user: Duration, kernel: Duration = 0s, children: Duration = 0s) -> Text {
  times = "{user / 10ms} {kernel / 10ms} {children / 10ms} {children / 10ms}"
  "70 (audio) S 1 70 70 0 -1 4194368 95 0 0 0 {times} 20 0 1 0 5120 0 0\n"
}

pub fn show_total(user: Duration, kernel: Duration = 0s, children: Duration = 0s) {
  Fs.write_file("/proc/70/stat", total_line(user, kernel, children))
}

pub fn start_thread(id: Int) {
  allow(id, "0-3")
  show(id, "S", 0s, "pipe_read")
}

pub fn allow(id: Int, processors: Str) {
  Fs.write_file("/proc/70/task/{id}/status", "Cpus_allowed_list:\t{processors}\n")
}

// How far a thread has got with ending. SIGKILL is pending until the thread runs, and takes it.
pub table Fate | flags: Int | pending: Int {
  living       | 0          | 0
  killed       | 0          | 0x100
  signaled     | 0x400      | 0
  exiting      | 0x4        | 0
}

// `threads` is the kernel's count, which includes a first thread that has ended.
pub fn stat_line(
  id: Int,
  name: Str,
  state: Str,
  threads: Int = 1,
  scheduling: Scheduling = Scheduling {},
  fate: Fate = :living,
) -> Text {
  (priority, level) = match scheduling.policy {
    :fifo | :round_robin => (-1 - scheduling.level, scheduling.level)
    :deadline => (-101, 0)
    else => (20 + scheduling.nice, 0)
  }

  "{id} ({name}) {state} 1 70 70 0 -1 {4_194_368 + fate.flags} 95 0 0 0 3 1 0 0 "
    + "{priority} {scheduling.nice} {threads} 0 5120 0 0 18446744073709551615 0 0 0 0 0 "
    + "{fate.pending} 0 0 0 0 0 0 -1 2 {level} {scheduling.policy.number} 0 0 0\n"
}

pub fn show(
  id: Int,
  state: Str,
  ran: Duration,
  wchan: Str = "0",
  waited: Duration = 0s,
  scheduling: Scheduling = Scheduling {},
) {
  Fs.write_file("/proc/70/task/{id}/stat", stat_line(id, "worker", state, scheduling: scheduling))
  Fs.write_file(
    "/proc/70/task/{id}/schedstat",
    "{ran.micros() * 1000} {waited.micros() * 1000} 1\n",
  )
  Fs.write_file("/proc/70/task/{id}/wchan", wchan)
}

pub fn show_ending(id: Int, state: Str, ran: Duration, fate: Fate) {
  show(id, state, ran, "do_exit")
  Fs.write_file("/proc/70/task/{id}/stat", stat_line(id, "worker", state, fate: fate))
}

// The arguments are those of a wait for a mutex, unless others are given.
pub fn show_on_futex(id: Int, ran: Duration, address: Int, arguments: Str = "0x80 0x2") {
  show(id, "S", ran, "futex_do_wait")
  Fs.write_file("/proc/70/task/{id}/syscall", "202 0x{address.hex(1)} {arguments} 0x0\n")
}

// The simulated clock rounds each wait up to a whole millisecond, so gaps of 2 ms average 2.5 ms.
pub fn record_for(length: Duration, mean_gap: Duration = 2ms) -> (Recording, Ending) {
  process = Process.open(70)
  schedule = Schedule { length, window: 500ms, mean_gap }
  sockets.receive_signals([:int], signals => sampler.record(process, schedule, signals))
}
