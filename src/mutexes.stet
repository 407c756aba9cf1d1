// Finds the mutexes that threads were often seen waiting for. Threads are named by their position
// in the recording.
import ./analysis { Group, are_distinct }
import ./mutexes_spec {
  busy_by_sample, has_outranking_waiter, in_use, is_first_that_fits, is_measured, is_most_spare,
  is_never_let_go, is_safe, is_waiter, is_waiting, none_woke, waiting_at, waiting_by_sample,
  was_quiet_for_a_second, were_mostly_waiting, while_in_use,
}
import ./recording { Recording, Thread, Wait }
import ./standing
import ./usage

// A mutex is listed if it was waited for in this many samples, and in a tenth of them all.
const min_samples_waited = 50

// A mutex is never called stuck unless nothing has happened at it for this long.
const stuck_time = 1s

// `group` is the position of the one that has all of the waiters, and `spare` may be 0.
pub type Advice = stuck | group(Size) | spare(Size)

pub data Mutex {
  address: Int,
  waiters: List<Size>,   // In order.
  samples_waited: Size,  // The samples in which any thread waited for it.
  total_waiting: Int,    // The number waiting, added up over all of the samples.
  advice: Advice,
}

pub fn Mutex.has_waiter(self, thread: Size) -> Bool {
  @waiters.get(@waiters.partition_point(waiter => waiter < thread)) == thread
}

type Hold = broken | possible | certain

// What the recorded waits for one mutex come to, before they're lined up sample by sample.
data Tally { waiters: List<Size> = [], samples: Int = 0 }

// Returns the most waited for first.
pub fn list(recording: Recording, groups: [Group]) -> List<Mutex> {
  // Each waiter was recorded waiting for its mutex, is neither confined nor starved, and counts
  // once.
  claim every mutex in result {
    are_distinct(mutex.waiters)
      and every waiter in mutex.waiters { is_waiter(recording, waiter, mutex.address) }
  }

  // No such thread is left out.
  claim every mutex in result {
    every index: Size {
      if is_waiter(recording, index, mutex.address) { mutex.waiters.has(index) }
    }
  }

  claim every mutex in result { is_measured(recording, groups, mutex) }
  claim every mutex in result { is_safe(recording, mutex) }
  claim every mutex in result {
    mutex.samples_waited >= 50
      and 10 * mutex.samples_waited >= recording.windows.sum(window => window.samples)
  }

  samples = recording.samples()
  var listed = List<Mutex>()
  for address, tally in tally_waits(recording) {
    // A process may have very many mutexes that are seldom waited for, so this skips them early.
    if not is_often(tally.samples, samples) { continue }

    mutex = measure(recording, groups, address, tally.waiters)
    if is_often(mutex.samples_waited, samples) { listed.push(mutex) }
  }

  listed.sorted_by(mutex => (-mutex.total_waiting, mutex.address))
}

fn is_often(samples_waited: Int, samples: Int) -> Bool {
  samples_waited >= min_samples_waited and samples_waited * 10 >= samples
}

spec fn is_ascending(waiters: [Size]) -> Bool {
  every later in 0..waiters.size {
    every earlier in 0..later { waiters[earlier] < waiters[later] }
  }
}

spec fn is_tallied(tallies: Map<Int, Tally>, address: Int, index: Size) -> Bool {
  tallies.get(address) is some(tally) and tally.waiters.has(index)
}

spec fn has_waiters_before(recording: Recording, tallies: Map<Int, Tally>, end: Size) -> Bool {
  every index: Size {
    every address: Int {
      if index < end and is_waiter(recording, index, address) {
        is_tallied(tallies, address, index)
      }
    }
  }
}

fn tally_waits(recording: Recording) -> Map<Int, Tally> {
  claim every address, tally in result {
    are_distinct(tally.waiters)
      and every waiter in tally.waiters { is_waiter(recording, waiter, address) }
  }

  claim has_waiters_before(recording, result, recording.threads.size)

  var tallies = Map<Int, Tally>()
  for index, thread in recording.threads {
    if not may_be_waiter(recording, thread) { continue }

    for done, wait in thread.waits {
      invariant every key, tally in tallies {
        is_ascending(tally.waiters) and every waiter in tally.waiters {
          waiter <= index and is_waiter(recording, waiter, key)
        }
      }

      invariant has_waiters_before(recording, tallies, index)
      invariant every earlier in thread.waits[..done] {
        if earlier.mutex is some(key) { is_tallied(tallies, key, index) }
      }

      address = wait.mutex else continue
      edit tally = tallies.get_or_insert(address, Tally {})
      if tally.waiters.last() != index { tally.waiters.push(index) }
      tally.samples += wait.end - wait.start
    }
  }

  tallies
}

// A confined thread's standing doesn't say so if it was also seldom busy.
fn may_be_waiter(recording: Recording, thread: Thread) -> Bool {
  thread.fewest_processors > 1 and standing.of(recording, thread) is not :starved
}

fn measure(recording: Recording, groups: [Group], address: Int, waiters: [Size]) -> Mutex {
  claim result.address == address and result.waiters == waiters
  claim is_measured(recording, groups, result) and is_safe(recording, result)

  waiting = count_waiting(recording, address, waiters)
  Mutex {
    address,
    waiters,
    samples_waited: waiting.count(threads => threads > 0),
    total_waiting: waiting.sum(),
    advice: advise(recording, groups, address, waiters, waiting),
  }
}

// How many were waiting at one sample. `last` is the number of the last waiter that was counted, so
// that none is counted twice.
data Count { threads: Int = 0, last: Int = -1 }

// Returns how many were waiting at each sample of the watch.
fn count_waiting(recording: Recording, address: Int, waiters: [Size]) -> List<Int> {
  claim result == waiting_by_sample(recording, address, waiters)

  var counts = List.filled(recording.samples(), Count {})
  for done, waiter in waiters {
    invariant every sample, count in counts {
      count.last < done and count.threads == waiting_at(recording, address, waiters[..done], sample)
    }

    count_waiter(edit counts, done, recording.threads[waiter].waits, address)
  }

  counts.map(count => count.threads)
}

// This visits only the samples in which it waited, since most waiters may live for few of them.
fn count_waiter(edit counts: [Count], number: Size, waits: [Wait], address: Int) {
  claim every sample, count in counts {
    if is_waiting(waits, address, sample) and (old counts)[sample].last != number {
      count.threads == (old counts)[sample].threads + 1 and count.last == number
    } else {
      count == (old counts)[sample]
    }
  }

  for wait in waits {
    if wait.mutex != address { continue }
    for edit count in counts[wait.start..wait.end] {
      if count.last != number { count = Count { threads: count.threads + 1, last: number } }
    }
  }
}

fn advise(
  recording: Recording,
  groups: [Group],
  address: Int,
  waiters: [Size],
  waiting: [Int],
) -> Advice {
  claim is_first_that_fits(recording, groups, address, waiters, waiting, result)
  claim if result is :spare(spare) and spare > 0 {
    were_mostly_waiting(in_use(recording, waiters, waiting), spare)
      and not has_outranking_waiter(recording, waiters)
      and not is_never_let_go(recording, address)
  }

  hold = find_hold(recording, address)
  is_long_enough = recording.length() >= stuck_time * 2
  if is_quiet(recording, waiters, waiting) or (hold is :certain and is_long_enough) {
    return :stuck
  }

  if groups.find_where(group => waiters.all(waiter => group.members.has(waiter))) is some(index) {
    return :group(index)
  }

  if hold is not :broken or any_outranks_watcher(recording, waiters) { return :spare(0) }

  :spare(count_spare(waiting_in_use(recording, waiters, waiting), waiters.size))
}

pub fn any_outranks_watcher(recording: Recording, waiters: [Size]) -> Bool {
  claim result == has_outranking_waiter(recording, waiters)

  waiters.any(waiter => recording.threads[waiter].outranks_watcher)
}

// A thread that's waiting at the end, and hasn't run for a second, has waited all through it.
fn is_quiet(recording: Recording, waiters: [Size], waiting: [Int]) -> Bool {
  claim result == was_quiet_for_a_second(recording, waiters, waiting)

  quiet_from = recording.length() - stuck_time
  quiet_from >= 0s
    and waiting.last() is some(at_end)
    and at_end > 0
    and waiters.all(waiter => recording.threads[waiter].last_ran <= quiet_from)
}

// Says whether the mutex was held all through the watch's second half. A waiter that woke between
// samples may have found it let go and taken again, or only had a signal, so that leaves it
// possible.
fn find_hold(recording: Recording, address: Int) -> Hold {
  claim (result is not :broken) == is_never_let_go(recording, address)
  claim (result is :certain)
    == (is_never_let_go(recording, address) and none_woke(recording, address))

  (start, end) = (recording.halfway, recording.samples() - recording.samples_ending)
  slept_through = any_wait(
    recording,
    address,
    wait => max(wait.start, wait.last_woken) <= start and wait.end >= end,
  )
  if not slept_through or any_wait(recording, address, wait => start < wait.end < end) {
    return :broken
  }

  if any_wait(recording, address, wait => wait.last_woken > start) { :possible } else { :certain }
}

// Even a thread that's left out of the waiters shows whether the mutex is let go.
fn any_wait(recording: Recording, address: Int, fits: fn(Wait) -> Bool) -> Bool {
  recording.threads.any(thread => thread.waits.any(wait => wait.mutex == address and fits(wait)))
}

// Leaves out the samples in which the mutex wasn't in use, since no waiter was busy or waiting.
fn waiting_in_use(recording: Recording, waiters: [Size], waiting: [Int]) -> List<Int> {
  claim result == in_use(recording, waiters, waiting)

  var is_busy = List<Bool>()
  for index, positions in recording.active_by_window(waiters) {
    invariant is_busy == busy_by_sample(recording, waiters, index)

    active = positions.map(position => waiters[position])
    is_busy.append(usage.mark_busy_samples(recording, active, index))
  }

  var kept = List<Int>()
  for sample, threads in waiting {
    invariant kept == while_in_use(waiting, is_busy, sample)

    if threads > 0 or is_busy[sample] { kept.push(threads) }
  }

  kept
}

// Finds the most threads, short of all, that were waiting but for an average shortfall of under
// 0.1.
fn count_spare(waiting: [Int], waiters: Size) -> Size {
  claim is_most_spare(waiting, waiters, result)
  claim if result > 0 { were_mostly_waiting(waiting, result) }

  var spare: Size = 0
  while spare + 1 < waiters and shortfall(waiting, spare + 1) * 10 < waiting.size { spare += 1 }
  proof each_miss_falls_short(waiting, spare)
  spare
}

// A sample in which too few were waiting adds at least 1 to the shortfall.
proof fn each_miss_falls_short(waiting: [Int], spare: Int) {
  claim waiting.size - waiting.count(threads => threads >= spare)
    <= waiting.sum(threads => max(spare - threads, 0))

  if waiting.size > 0 { each_miss_falls_short(waiting[..waiting.size - 1], spare) }
}

fn shortfall(waiting: [Int], spare: Int) -> Int { waiting.sum(threads => max(spare - threads, 0)) }
