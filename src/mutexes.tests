import ./made_up { Doing, record_doings }
import ./recording { Activity }
import ./usage { Usage }

fn addresses(recording: Recording) -> List<Int> { list(recording, []).map(mutex => mutex.address) }

test "a mutex is listed from a tenth of the samples, and from 50, however many threads wait" {
  (samples, least) = each((1000, 100), (1001, 101), (200, 50))
  waited = each(least - 1, least)
  recording = record_doings(each(1, 4), samples, (_, sample) => {
    if sample < waited { :waiting(0x40) } else { :resting }
  })

  expect list(recording, []).size == if waited == least { 1 } else { 0 }
}

test "the highest average comes first, before it's rounded, and then the lower address" {
  recording = record_doings(3, 1000, (thread, sample) => {
    (address, waited) = [(0x50, 500), (0x40, 500), (0x60, 501)][thread]
    if sample < waited { :waiting(address) } else { :resting }
  })

  expect addresses(recording) == [0x60, 0x40, 0x50]
}

test "a thread that one sample found waiting is a waiter, and may be one of several mutexes" {
  recording = record_doings(2, 1000, (thread, sample) => {
    :waiting(if thread == 0 or sample == 7 { 0x40 } else { 0x50 })
  })

  expect list(recording, [])
      .map(mutex => (mutex.waiters, mutex.samples_waited, mutex.total_waiting))
    == [([0, 1], 1000, 1001), ([1], 999, 999)]
}

test "a confined thread adds nothing, though it's seldom busy, and nor does a starved one" {
  var recording = record_doings(4, 1000, (thread, sample) => {
    if thread < 2 and sample < 100 {
      :busy
    } else if thread == 3 and sample >= 200 {
      :resting
    } else {
      :waiting(0x40)
    }
  })

  recording.threads[0].fewest_processors = 1
  recording.threads[1].activity[0].waited = 201ms
  recording.threads[2].fewest_processors = 1
  expect list(recording, [])
      .map(mutex => (mutex.waiters, mutex.samples_waited, mutex.total_waiting))
    == [([3], 200, 200)]
}

test "a thread that takes longer to wake than to work is only seldom busy, so it counts" {
  var recording = record_doings(1, 1000, (_, _) => :waiting(0x40))
  recording.threads[0].activity[0] = Activity { busy: [], ran: 1ms, waited: 5ms }
  expect addresses(recording) == [0x40]
}

test "there are no mutexes in next to nothing" {
  expect list(record_doings(each(0, 2), each(0, 1), (_, _) => :waiting(0x40)), []).is_empty()
}

fn are_stuck(recording: Recording) -> List<Bool> {
  list(recording, []).map(mutex => mutex.advice is :stuck)
}

test "two threads that each hold what the other wants are stuck, if they're watched for a second" {
  samples = each(499, 500, 5000)
  recording = record_doings(2, samples, (thread, _) => :waiting(0x40 + thread))
  expect are_stuck(recording) == [samples >= 500, samples >= 500]
}

// The watch's last second is its last 500 samples.
test "in a watch of under 2 s, a mutex isn't stuck if any of its waiters ran in the last second" {
  samples = each(999, 1000)
  falls_asleep = each(samples - 501, samples - 500, samples)
  recording = record_doings(2, samples, (thread, sample) => {
    if thread == 0 or sample == 0 {
      :waiting(0x40)
    } else if sample < falls_asleep {
      :busy
    } else {
      :resting
    }
  })

  expect are_stuck(recording) == [falls_asleep < samples - 500 or samples == 1000]
}

test "a mutex is stuck though other threads run, but not if its waiters have gone to other sleep" {
  afterward = each(Doing.waiting(0x40), Doing.waiting(0x50), Doing.resting)
  recording = record_doings(2, 1000, (thread, sample) => {
    if thread == 1 { :busy } else if sample < 200 { :waiting(0x40) } else { afterward }
  })

  mutex = list(recording, []).first_where(each => each.address == 0x40) else panic("it's listed")
  expect (mutex.advice is :stuck) == (afterward == :waiting(0x40))
}

// Four waiters take turns to be the ones that wait. `count` says how many wait at each sample, and
// whether one more is busy. The rest are asleep on a timer.
fn record_four(count: fn(Int) -> (Int, Bool)) -> Recording {
  record_doings(4, 1000, (thread, sample) => {
    (waiting, is_one_busy) = count(sample)
    place = (thread + sample) % 4
    if place < waiting {
      :waiting(0x40)
    } else if place == waiting and is_one_busy {
      :busy
    } else {
      :resting
    }
  })
}

fn advice_on(recording: Recording, groups: [List<Size>] = []) -> Advice {
  [mutex] = list(recording, groups.map(members => Group { members, usage: Usage {} }))
    else panic("one mutex is listed")
  mutex.advice
}

test "the average shortfall has to be under a tenth" {
  (full, spare) = each((901, 3), (900, 2))
  expect advice_on(record_four(sample => (if sample < full { 3 } else { 2 }, true)))
    == :spare(spare)
}

test "a sample counts against the spare threads if a waiter is busy, but not if they all rest" {
  (is_one_busy, spare) = each((true, 2), (false, 3))
  recording = record_four(sample => if sample < 960 { (3, true) } else { (0, is_one_busy) })
  expect advice_on(recording) == :spare(spare)
}

test "a waiter that's busy for only a moment puts the mutex in use too" {
  var recording = record_four(sample => if sample < 960 { (3, true) } else { (0, false) })
  recording.threads[0].activity[3].fleeting = List.filled_by(40, index => 210 + index)
  expect advice_on(recording) == :spare(2)
}

test "the waiters are never all spare, though they all wait all the time that it's in use" {
  threads = each(1, 2, 8)
  recording =
    record_doings(threads, 400, (_, sample) => if sample < 399 { :waiting(0x40) } else { :resting })
  expect advice_on(recording) == :spare(threads - 1)
}

test "none is spare if they all work without the mutex for half of the time" {
  recording = record_doings(4, 1000, (thread, sample) => {
    if sample < 500 and sample % 4 != thread { :waiting(0x40) } else { :busy }
  })

  expect advice_on(recording) == :spare(0)
}

test "a group is named just if it has all of the waiters" {
  recording = record_four(_ => (3, true))
  expect advice_on(recording, [[5, 6], [0, 1, 2, 3, 4]]) == :group(1)
  expect advice_on(recording, [[0, 1, 2, 4]]) == :spare(3)
  expect advice_on(recording, [[0, 1], [2, 3]]) == :spare(3)
}

test "being stuck comes before being a group" {
  expect advice_on(record_doings(2, 1000, (_, _) => :waiting(0x40)), [[0, 1]]) == :stuck
}

test "eight threads that each hold a mutex for 2 s aren't stuck" {
  recording = record_doings(8, 5000, (thread, sample) => {
    if sample / 1000 == thread { :busy } else { :waiting(0x40) }
  })

  expect advice_on(recording) == :spare(7)
}

// The second half begins at sample 500. Thread 0 waits from `start`, and thread 1 until `end`.
test "the hold has to cover all of the second half, in which any thread's wait counts" {
  (start, end) = (each(500, 501), each(500, 501, 999))
  var recording = record_doings(2, 1000, (thread, sample) => {
    if (thread == 0 and sample >= start) or (thread == 1 and sample < end) {
      :waiting(0x40)
    } else {
      :busy
    }
  })

  recording.threads[1].fewest_processors = each(1, 4)
  recording.threads[0].last_ran = 2s  // This keeps the rule on the last second out of it.
  expect are_stuck(recording) == [start == 500 and end == 500]
}

// Its count of running time is read before it's seen asleep, so the next sample may find more.
test "a new waiter isn't taken to have woken, just because its count was a sample late" {
  late_by = each(1, 2)
  var recording =
    record_doings(2, 1000, (thread, _) => if thread == 0 { :waiting(0x40) } else { :busy })
  for sample in 900..1000 {
    recording.threads[1].add_wait(sample, :turn, 0x40, sample == 900 + late_by)
  }

  expect are_stuck(recording) == [late_by == 1]
}
