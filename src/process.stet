// Reads a live process through /proc. Any thread may end at any moment, which is never a failure.
import io
import ./procfs { Cause, Counters, Place, Priority, ProcessorRange, State }

pub type Failure = no_such_process(Int) | unreadable(io.Error) | malformed(Text)

// The open stat files stay tied to the process, even if another one is later given its id.
pub type Process {
  pub readonly id: Int,
  stat: io.File,        // The first thread's.
  whole_stat: io.File,  // This one adds up all of the threads, even those that have ended.
  watcher_stat: io.File,
  online: List<ProcessorRange>,
}

// A thread's files, which are kept open so that a sample costs only a read.
pub type Probe {
  pub readonly id: Int,
  stat: io.File,
  schedstat: io.File,
  buffer: [u8; 128] = [0; 128],  // This holds all of schedstat, and stat well past the state.
}

// What the kernel showed of a sleeping thread. `mutex` is the address of the one that it waits for.
pub data Look { cause: Cause = :unseen, place: Place? = none, mutex: Int? = none }

// `id` may be that of any thread in the process.
pub fn Process.open(id: Int) -> Process {
  {
    status = io.read("/proc/{id}/status") catch io.Error { reason: :missing, .. } {
      fail Failure.no_such_process(id)
    }

    leader = procfs.parse_process_id(status) else fail Failure.malformed("/proc/{id}/status")
    online = procfs.parse_processors(io.read("/sys/devices/system/cpu/online"))
      else fail Failure.malformed("the list of online processors")
    stat = io.open("/proc/{leader}/task/{leader}/stat")
    whole_stat = io.open("/proc/{leader}/stat")
    watcher_stat = io.open("/proc/self/stat")
    Process { id: leader, stat, whole_stat, watcher_stat, online }
  } catch io.Error(e) {
    fail Failure.unreadable(e)
  }
}

// Returns no ids once the process has gone.
pub fn Process.thread_ids(self) -> List<Int> {
  _ = @stat.read_exact(0, 1) catch e {
    expect_owner_gone(e)
    return []
  }

  names = io.list_names("/proc/{@id}/task") catch e {
    @expect_gone(@id, e)
    return []
  }

  names.filter_map(name => name.to_int()).sorted()
}

// A listing can miss every live thread, if each starts the next and ends. So this goes by the
// kernel's count, which includes the first thread even after it has ended.
pub fn Process.has_ended(self) -> Bool {
  var buffer: [u8; 512] = [0; 512]  // This holds stat well past the count.
  size = @stat.read_at(0, edit buffer) catch e {
    expect_owner_gone(e)
    return true
  }

  state = procfs.parse_state(buffer[..size]) else fail Failure.malformed(@stat.name)
  threads = procfs.parse_thread_count(buffer[..size]) else fail Failure.malformed(@stat.name)
  state is :ended and threads == 1
}

// Returns how long all of its threads have run since it began, or none once it has gone.
pub fn Process.time_run(self) -> Duration? {
  var buffer: [u8; 512] = [0; 512]  // This holds stat well past the times.
  size = @whole_stat.read_at(0, edit buffer) catch e {
    expect_owner_gone(e)
    return none
  }

  procfs.parse_time_run(buffer[..size]) else fail Failure.malformed(@whole_stat.name)
}

pub fn Process.watcher_priority(self) -> Priority {
  read_priority(@watcher_stat) catch io.Error(e) { fail Failure.unreadable(e) }
}

fn read_priority(stat: io.File) -> Priority {
  var buffer: [u8; 1024] = [0; 1024]  // This holds stat well past the policy.
  size = stat.read_at(0, edit buffer)
  procfs.parse_priority(buffer[..size]) else fail Failure.malformed(stat.name)
}

// This and the functions below return none, or :ended, for a thread that has gone.
pub fn Process.probe(self, id: Int) -> Probe? {
  Probe {
    id,
    stat: io.open(@path(id, "stat")),
    schedstat: io.open(@path(id, "schedstat")),
  } catch e {
    @expect_gone(id, e)
    none
  }
}

pub fn Process.state(self, edit probe: Probe) -> State {
  size = probe.stat.read_at(0, edit probe.buffer) catch e {
    expect_owner_gone(e)
    return :ended
  }

  procfs.parse_state(probe.buffer[..size]) else fail Failure.malformed(probe.stat.name)
}

pub fn Process.counters(self, edit probe: Probe) -> Counters? {
  size = probe.schedstat.read_at(0, edit probe.buffer) catch e {
    expect_owner_gone(e)
    return none
  }

  procfs.parse_counters(probe.buffer[..size]) else fail Failure.malformed(probe.schedstat.name)
}

pub fn Process.priority(self, probe: Probe) -> Priority? {
  read_priority(probe.stat) catch io.Error(e) {
    expect_owner_gone(e)
    none
  }
}

pub fn Process.is_doomed(self, probe: Probe) -> Bool {
  var buffer: [u8; 1024] = [0; 1024]  // This holds stat well past the signals.
  size = probe.stat.read_at(0, edit buffer) catch e {
    expect_owner_gone(e)
    return true
  }

  procfs.parse_is_doomed(buffer[..size]) else fail Failure.malformed(probe.stat.name)
}

pub fn Process.name(self, id: Int) -> Text? {
  procfs.parse_name(try @read(id, "stat")) else fail Failure.malformed("/proc/{@id}/task/{id}/stat")
}

pub fn Process.usable_processors(self, id: Int) -> Int? {
  allowed = procfs.parse_affinity(try @read(id, "status"))
    else fail Failure.malformed("/proc/{@id}/task/{id}/status")
  procfs.count_usable(allowed, @online)
}

// Sees nothing if the thread has woken or gone, or if the kernel won't say. The report can do
// without this, and says so when it has to.
pub fn Process.look(self, id: Int, edit was_refused: Bool) -> Look {
  place = @wait_channel(id)
  cause = procfs.cause_of(place)

  // The kernel holds up a read of the system call until the thread has left its processor, which
  // takes long if it's spinning. One that shows a wait channel has left.
  if place is not some(:hidden_futex) { return Look { cause, place } }

  syscall = @read_as_debugger(id, "syscall", edit was_refused) else return Look { cause, place }
  Look { cause, place: procfs.parse_futex(syscall), mutex: procfs.parse_mutex(syscall) }
}

// A hidden wait channel may be a refusal, or the thread may just have woken. This tells which, by a
// file that takes the same right as the system call's, but is never held up.
pub fn Process.check_for_refusal(self, id: Int, edit was_refused: Bool) {
  _ = @read_as_debugger(id, "personality", edit was_refused)
}

// Reads a file that takes the right to debug the process. After a refusal it stops asking, since
// the kernel may log each one.
fn Process.read_as_debugger(self, id: Int, file: Str, edit was_refused: Bool) -> List<u8>? {
  if was_refused { return none }

  io.read(@path(id, file)) catch e {
    // The file of a thread that's ending belongs to root, whoever may debug the process.
    was_refused = e.reason is :denied and @is_live(id)
    none
  }
}

fn Process.is_live(self, id: Int) -> Bool {
  procfs.parse_is_ending(io.read(@path(id, "stat")) catch _ { return false }) == false
}

fn Process.wait_channel(self, id: Int) -> Place? {
  procfs.parse_place(io.read(@path(id, "wchan")) catch _ { return none })
}

fn Process.path(self, id: Int, file: Str) -> Path { "/proc/{@id}/task/{id}/{file}" }

fn Process.read(self, id: Int, file: Str) -> List<u8>? {
  io.read(@path(id, file)) catch e {
    @expect_gone(id, e)
    none
  }
}

// Passes on an error from a file that's already open, unless it's "no such process", which arrives
// as :other. The file's path is no guide, since another thread may have been given the same id.
fn expect_owner_gone(error: io.Error) {
  if error.reason is not :other { fail Failure.unreadable(error) }
}

// Passes on an error from opening one of a thread's files, unless the thread's end explains it. The
// reason alone can't say, since a kernel may lack the file.
fn Process.expect_gone(self, id: Int, error: io.Error) {
  is_there = io.exists(@path(id, "stat")) catch e {
    if e.reason is not :other { fail Failure.unreadable(e) }
    false
  }

  if is_there { fail Failure.unreadable(error) }
}
