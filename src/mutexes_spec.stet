// Says what `mutexes.list` has to find, slowly and plainly. It mustn't call the code that it
// judges. `waiters` are positions among the recording's threads, and samples are numbered from its
// start.
import ./analysis { Group }
import ./mutexes { Advice, Mutex }
import ./recording { Recording, Wait }
import ./standing { is_starved }
import ./usage_spec { is_any_busy }

pub spec fn is_waiter(recording: Recording, index: Size, address: Int) -> Bool {
  recording.threads.get(index) is some(thread)
    and thread.fewest_processors > 1
    and not is_starved(recording, thread)
    and any wait in thread.waits { wait.mutex == address }
}

pub spec fn is_waiting(waits: [Wait], address: Int, sample: Int) -> Bool {
  any wait in waits { wait.mutex == address and wait.start <= sample < wait.end }
}

pub spec fn waiting_at(recording: Recording, address: Int, waiters: [Size], sample: Int) -> Int {
  waiters.count(waiter => {
    recording.threads.get(waiter) is some(thread) and is_waiting(thread.waits, address, sample)
  })
}

// How many were waiting at each sample.
pub spec fn waiting_by_sample(recording: Recording, address: Int, waiters: [Size]) -> [Int] {
  range_list(0, recording.windows.sum(window => window.samples))
    .map(sample => waiting_at(recording, address, waiters, sample))
}

// Whether any of them was busy, for each sample of the windows before `end`.
pub spec fn busy_by_sample(recording: Recording, waiters: [Size], end: Int) -> [Bool] {
  decreases end

  if not (0 < end <= min(recording.windows.size, 1 << 56)) { return [] }
  index = end - 1
  busy_by_sample(recording, waiters, index) + range_list(0, recording.windows[index].samples)
    .map(sample => is_any_busy(recording, waiters, index, sample))
}

// The numbers in `waiting` before `end`, for just the samples in which the mutex was in use.
pub spec fn while_in_use(waiting: [Int], is_busy: [Bool], end: Int) -> [Int] {
  range_list(0, end)
    .filter(sample => (waiting.get(sample) else 0) > 0 or is_busy.get(sample) == true)
    .map(sample => waiting.get(sample) else 0)
}

pub spec fn in_use(recording: Recording, waiters: [Size], waiting: [Int]) -> [Int] {
  while_in_use(waiting, busy_by_sample(recording, waiters, recording.windows.size), waiting.size)
}

pub spec fn has_small_shortfall(waiting: [Int], spare: Int) -> Bool {
  10 * waiting.sum(threads => max(spare - threads, 0)) < waiting.size
}

pub spec fn is_most_spare(waiting: [Int], waiters: Int, spare: Int) -> Bool {
  (spare == 0 or (spare < waiters and has_small_shortfall(waiting, spare)))
    and every more in spare + 1..waiters { not has_small_shortfall(waiting, more) }
}

pub spec fn were_mostly_waiting(waiting: [Int], spare: Int) -> Bool {
  10 * waiting.count(threads => threads >= spare) >= 9 * waiting.size
}

pub spec fn was_quiet_for_a_second(recording: Recording, waiters: [Size], waiting: [Int]) -> Bool {
  length = recording.windows.sum(window => window.length)
  length >= 1s and waiting.last() is some(at_end) and at_end > 0 and every waiter in waiters {
    recording.threads.get(waiter) is some(thread) and thread.last_ran <= length - 1s
  }
}

// It went on until the watch was over, or the process was ending.
spec fn is_unfinished(recording: Recording, wait: Wait) -> Bool {
  wait.end + recording.samples_ending >= recording.windows.sum(window => window.samples)
}

spec fn spans_second_half(recording: Recording, wait: Wait) -> Bool {
  wait.start <= recording.halfway
    and wait.last_woken <= recording.halfway
    and is_unfinished(recording, wait)
}

// One thread slept on it through the watch's second half, and no wait for it ended in that half.
pub spec fn is_never_let_go(recording: Recording, address: Int) -> Bool {
  (any thread in recording.threads {
    any wait in thread.waits { wait.mutex == address and spans_second_half(recording, wait) }
  })
    and every thread in recording.threads {
      every wait in thread.waits {
        wait.mutex != address or wait.end <= recording.halfway or is_unfinished(recording, wait)
      }
    }
}

// Nor did any of its waiters wake between two samples of that half.
pub spec fn none_woke(recording: Recording, address: Int) -> Bool {
  every thread in recording.threads {
    every wait in thread.waits {
      wait.mutex != address or wait.last_woken <= recording.halfway
    }
  }
}

pub spec fn has_outranking_waiter(recording: Recording, waiters: [Size]) -> Bool {
  any waiter in waiters {
    recording.threads.get(waiter) is some(thread) and thread.outranks_watcher
  }
}

pub spec fn has_all(group: Group, waiters: [Size]) -> Bool {
  every waiter in waiters { group.members.has(waiter) }
}

pub spec fn is_first_that_fits(
  recording: Recording,
  groups: [Group],
  address: Int,
  waiters: [Size],
  waiting: [Int],
  advice: Advice,
) -> Bool {
  is_stuck = was_quiet_for_a_second(recording, waiters, waiting)
    or (is_never_let_go(recording, address)
      and none_woke(recording, address)
      and recording.windows.sum(window => window.length) >= 2s)
  match advice {
    :stuck => is_stuck
    :group(index) => not is_stuck and groups.get(index) is some(group) and has_all(group, waiters)
    :spare(spare) => not is_stuck
      and (every group in groups { not has_all(group, waiters) })
      and if has_outranking_waiter(recording, waiters) or is_never_let_go(recording, address) {
        spare == 0
      } else {
        is_most_spare(in_use(recording, waiters, waiting), waiters.size, spare)
      }
  }
}

// Its figures come from its own waiters alone.
pub spec fn is_measured(recording: Recording, groups: [Group], mutex: Mutex) -> Bool {
  waiting = waiting_by_sample(recording, mutex.address, mutex.waiters)
  mutex.samples_waited == waiting.count(threads => threads > 0)
    and mutex.total_waiting == waiting.sum()
    and is_first_that_fits(recording, groups, mutex.address, mutex.waiters, waiting, mutex.advice)
}

// Acting on its advice leaves a thread, and drops only as many as were nearly always waiting. It
// never drops a thread that outranks the watcher, or one that waits in a hang.
pub spec fn is_safe(recording: Recording, mutex: Mutex) -> Bool {
  waiting = waiting_by_sample(recording, mutex.address, mutex.waiters)
  if mutex.advice is :spare(spare) and spare > 0 {
    spare < mutex.waiters.size
      and were_mostly_waiting(in_use(recording, mutex.waiters, waiting), spare)
      and not has_outranking_waiter(recording, mutex.waiters)
      and not is_never_let_go(recording, mutex.address)
  } else {
    true
  }
}
