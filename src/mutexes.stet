// Finds the mutexes that threads were often seen waiting for. Threads are named by their position
// in the recording.
import ./recording { Recording, Thread }
import ./standing

// A mutex is listed if it was waited for in this many samples, and in a tenth of them all.
const min_samples_waited = 50

// A mutex is stuck if nothing has happened at it for this long, when the watch ends.
const stuck_time = 1s

pub data Mutex {
  address: Int,
  waiters: List<Size>,
  samples_waited: Size,  // The samples in which any thread waited for it.
  total_waiting: Int,    // The number waiting, added up over all of the samples.
  is_stuck: Bool,
}

// What the recorded waits for one mutex come to, before they're lined up sample by sample.
data Tally { waiters: List<Size> = [], samples: Int = 0 }

// Returns the most waited for first.
pub fn list(recording: Recording) -> List<Mutex> {
  samples = recording.samples()
  var listed = List<Mutex>()
  for address, tally in tally_waits(recording) {
    // A process may have very many mutexes that are seldom waited for, so this skips them early.
    if not is_often(tally.samples, samples) { continue }

    mutex = measure(recording, address, tally.waiters)
    if is_often(mutex.samples_waited, samples) { listed.push(mutex) }
  }

  listed.sorted_by(mutex => (-mutex.total_waiting, mutex.address))
}

fn is_often(samples_waited: Int, samples: Int) -> Bool {
  samples_waited >= min_samples_waited and samples_waited * 10 >= samples
}

fn tally_waits(recording: Recording) -> Map<Int, Tally> {
  var tallies = Map<Int, Tally>()
  for index, thread in recording.threads {
    if not may_be_waiter(recording, thread) { continue }

    for wait in thread.waits {
      address = wait.mutex else continue
      edit tally = tallies.get_or_insert(address, Tally {})
      if tally.waiters.last() != index { tally.waiters.push(index) }
      tally.samples += wait.end - wait.start
    }
  }

  tallies
}

// A confined thread's standing doesn't say so if it was also seldom busy.
fn may_be_waiter(recording: Recording, thread: Thread) -> Bool {
  thread.fewest_processors > 1 and standing.of(recording, thread) is not :starved
}

fn measure(recording: Recording, address: Int, waiters: [Size]) -> Mutex {
  waiting = count_waiting(recording, address, waiters)
  Mutex {
    address,
    waiters,
    samples_waited: waiting.count(threads => threads > 0),
    total_waiting: waiting.sum(),
    is_stuck: is_stuck(recording, waiters, waiting),
  }
}

// Returns how many were waiting at each sample of the watch.
fn count_waiting(recording: Recording, address: Int, waiters: [Size]) -> List<Int> {
  var waiting = List.filled(recording.samples(), 0)
  for waiter in waiters {
    for wait in recording.threads[waiter].waits {
      if wait.mutex != address { continue }
      for sample in wait.start..wait.end { waiting[sample] += 1 }
    }
  }

  waiting
}

// A thread that's waiting at the end, and hasn't run for a second, has waited all through it.
fn is_stuck(recording: Recording, waiters: [Size], waiting: [Int]) -> Bool {
  quiet_from = recording.length() - stuck_time
  quiet_from >= 0s
    and waiting.last() is some(at_end)
    and at_end > 0
    and waiters.all(waiter => recording.threads[waiter].last_ran <= quiet_from)
}
