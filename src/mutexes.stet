// Finds the mutexes that threads were often seen waiting for. Threads are named by their position
// in the recording.
import ./analysis { Group }
import ./recording { Recording, Thread }
import ./standing
import ./usage

// A mutex is listed if it was waited for in this many samples, and in a tenth of them all.
const min_samples_waited = 50

// A mutex is stuck if nothing has happened at it for this long, when the watch ends.
const stuck_time = 1s

// `group` is the position of the one that has all of the waiters, and `spare` may be 0.
pub type Advice = stuck | group(Size) | spare(Size)

pub data Mutex {
  address: Int,
  waiters: List<Size>,
  samples_waited: Size,  // The samples in which any thread waited for it.
  total_waiting: Int,    // The number waiting, added up over all of the samples.
  advice: Advice,
}

// What the recorded waits for one mutex come to, before they're lined up sample by sample.
data Tally { waiters: List<Size> = [], samples: Int = 0 }

// Returns the most waited for first.
pub fn list(recording: Recording, groups: [Group]) -> List<Mutex> {
  samples = recording.samples()
  var listed = List<Mutex>()
  for address, tally in tally_waits(recording) {
    // A process may have very many mutexes that are seldom waited for, so this skips them early.
    if not is_often(tally.samples, samples) { continue }

    mutex = measure(recording, groups, address, tally.waiters)
    if is_often(mutex.samples_waited, samples) { listed.push(mutex) }
  }

  listed.sorted_by(mutex => (-mutex.total_waiting, mutex.address))
}

fn is_often(samples_waited: Int, samples: Int) -> Bool {
  samples_waited >= min_samples_waited and samples_waited * 10 >= samples
}

fn tally_waits(recording: Recording) -> Map<Int, Tally> {
  var tallies = Map<Int, Tally>()
  for index, thread in recording.threads {
    if not may_be_waiter(recording, thread) { continue }

    for wait in thread.waits {
      address = wait.mutex else continue
      edit tally = tallies.get_or_insert(address, Tally {})
      if tally.waiters.last() != index { tally.waiters.push(index) }
      tally.samples += wait.end - wait.start
    }
  }

  tallies
}

// A confined thread's standing doesn't say so if it was also seldom busy.
fn may_be_waiter(recording: Recording, thread: Thread) -> Bool {
  thread.fewest_processors > 1 and standing.of(recording, thread) is not :starved
}

fn measure(recording: Recording, groups: [Group], address: Int, waiters: [Size]) -> Mutex {
  waiting = count_waiting(recording, address, waiters)
  Mutex {
    address,
    waiters,
    samples_waited: waiting.count(threads => threads > 0),
    total_waiting: waiting.sum(),
    advice: advise(recording, groups, waiters, waiting),
  }
}

// Returns how many were waiting at each sample of the watch.
fn count_waiting(recording: Recording, address: Int, waiters: [Size]) -> List<Int> {
  var waiting = List.filled(recording.samples(), 0)
  for waiter in waiters {
    for wait in recording.threads[waiter].waits {
      if wait.mutex != address { continue }
      for sample in wait.start..wait.end { waiting[sample] += 1 }
    }
  }

  waiting
}

fn advise(recording: Recording, groups: [Group], waiters: [Size], waiting: [Int]) -> Advice {
  if is_stuck(recording, waiters, waiting) { return :stuck }
  if groups.find_where(group => count_covered(group, waiters) == waiters.size) is some(index) {
    return :group(index)
  }

  :spare(count_spare(waiting_in_use(recording, waiters, waiting), waiters.size))
}

pub fn count_covered(group: Group, waiters: [Size]) -> Size {
  waiters.count(waiter => group.members.has(waiter))
}

// A thread that's waiting at the end, and hasn't run for a second, has waited all through it.
fn is_stuck(recording: Recording, waiters: [Size], waiting: [Int]) -> Bool {
  quiet_from = recording.length() - stuck_time
  quiet_from >= 0s
    and waiting.last() is some(at_end)
    and at_end > 0
    and waiters.all(waiter => recording.threads[waiter].last_ran <= quiet_from)
}

// Leaves out the samples in which the mutex wasn't in use, since no waiter was busy or waiting.
fn waiting_in_use(recording: Recording, waiters: [Size], waiting: [Int]) -> List<Int> {
  var is_busy = List<Bool>()
  for index in 0..recording.windows.size {
    is_busy.append(usage.mark_busy_samples(recording, waiters, index))
  }

  var in_use = List<Int>()
  for sample, threads in waiting {
    if threads > 0 or is_busy[sample] { in_use.push(threads) }
  }

  in_use
}

// Finds the most threads, short of all, that were waiting but for an average shortfall of under
// 0.1.
fn count_spare(in_use: [Int], waiters: Size) -> Size {
  var spare: Size = 0
  while spare + 1 < waiters and shortfall(in_use, spare + 1) * 10 < in_use.size { spare += 1 }
  spare
}

fn shortfall(in_use: [Int], spare: Int) -> Int { in_use.sum(threads => max(spare - threads, 0)) }
