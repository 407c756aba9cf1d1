import ./made_up { Doing, record_doings }
import ./recording { Activity }

fn addresses(recording: Recording) -> List<Int> { list(recording).map(mutex => mutex.address) }

test "a mutex is listed from a tenth of the samples, and from 50, however many threads wait" {
  (samples, least) = each((1000, 100), (1001, 101), (200, 50))
  waited = each(least - 1, least)
  recording = record_doings(each(1, 4), samples, (_, sample) => {
    if sample < waited { :waiting(0x40) } else { :resting }
  })

  expect list(recording).size == if waited == least { 1 } else { 0 }
}

test "the highest average comes first, before it's rounded, and then the lower address" {
  recording = record_doings(3, 1000, (thread, sample) => {
    (address, waited) = [(0x50, 500), (0x40, 500), (0x60, 501)][thread]
    if sample < waited { :waiting(address) } else { :resting }
  })

  expect addresses(recording) == [0x60, 0x40, 0x50]
}

test "a thread that one sample found waiting is a waiter, and may be one of several mutexes" {
  recording = record_doings(2, 1000, (thread, sample) => {
    :waiting(if thread == 0 or sample == 7 { 0x40 } else { 0x50 })
  })

  expect list(recording).map(mutex => (mutex.waiters, mutex.samples_waited, mutex.total_waiting))
    == [([0, 1], 1000, 1001), ([1], 999, 999)]
}

test "a confined thread adds nothing, though it's seldom busy, and nor does a starved one" {
  var recording = record_doings(4, 1000, (thread, sample) => {
    if thread < 2 and sample < 100 {
      :busy
    } else if thread == 3 and sample >= 200 {
      :resting
    } else {
      :waiting(0x40)
    }
  })

  recording.threads[0].fewest_processors = 1
  recording.threads[1].activity[0].waited = 201ms
  recording.threads[2].fewest_processors = 1
  expect list(recording).map(mutex => (mutex.waiters, mutex.samples_waited, mutex.total_waiting))
    == [([3], 200, 200)]
}

test "a thread that takes longer to wake than to work is only seldom busy, so it counts" {
  var recording = record_doings(1, 1000, (_, _) => :waiting(0x40))
  recording.threads[0].activity[0] = Activity { busy: [], ran: 1ms, waited: 5ms }
  expect addresses(recording) == [0x40]
}

test "there are no mutexes in next to nothing" {
  expect list(record_doings(each(0, 2), each(0, 1), (_, _) => :waiting(0x40))).is_empty()
}

fn are_stuck(recording: Recording) -> List<Bool> { list(recording).map(mutex => mutex.is_stuck) }

test "two threads that each hold what the other wants are stuck, if they're watched for a second" {
  samples = each(499, 500, 5000)
  recording = record_doings(2, samples, (thread, _) => :waiting(0x40 + thread))
  expect are_stuck(recording) == [samples >= 500, samples >= 500]
}

// The watch's last second is its last 500 samples.
test "a mutex isn't stuck if any of its waiters ran in the last second" {
  falls_asleep = each(499, 500, 1000)
  recording = record_doings(2, 1000, (thread, sample) => {
    if thread == 0 or sample == 0 {
      :waiting(0x40)
    } else if sample < falls_asleep {
      :busy
    } else {
      :resting
    }
  })

  expect are_stuck(recording) == [falls_asleep < 500]
}

test "a mutex is stuck though other threads run, but not if its waiters have gone to other sleep" {
  afterward = each(Doing.waiting(0x40), Doing.waiting(0x50), Doing.resting)
  recording = record_doings(2, 1000, (thread, sample) => {
    if thread == 1 { :busy } else if sample < 200 { :waiting(0x40) } else { afterward }
  })

  mutex = list(recording).first_where(each => each.address == 0x40) else panic("it's listed")
  expect mutex.is_stuck == (afterward == :waiting(0x40))
}
