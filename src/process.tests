import sockets { FakeSignals }
import system { FakeDisk }
import ./made_up_proc { show, start_process }

with Fs, Disk, FileInfo, FileControl = FakeDisk.new(), Signals = FakeSignals.new()

// These are system calls that a thread can sleep in. The numbers are x86-64's, unless it says.
table Call        | number: Int | is_on_its_first_argument: Bool {
  futex           | 202         | true
  futex_on_arm64  | 98          | true
  futex_32_bit    | 240         | true
  futex_time64    | 422         | true
  futex_waitv     | 449         | false
  read            | 0           | false
  poll            | 7           | false
  nanosleep       | 35          | false
  flock           | 73          | false
  clock_nanosleep | 230         | false
  epoll_wait      | 232         | false
}

// The thread may have gone on to any other sleep by the time that its system call is read.
test "an address is given only for a futex that the thread is waiting on" (call: Call, first: u32) {
  start_process()
  show(70, "S", 0s, "futex_do_wait")
  Fs.write_file("/proc/70/task/70/syscall", "{call.number} 0x{first.hex(1)} 0x80 0x2 0x0\n")
  expected: Place = if call.is_on_its_first_argument { :futex(first) } else { :hidden_futex }
  var was_refused = false
  expect Process.open(70).look(70, edit was_refused).place == expected
}
