import ./made_up
import ./recording { Activity }

// Two threads split every 100 samples evenly, and the second also takes `extra` of the first one's.
fn with_overlap(extra: Int) -> Usage {
  recording = made_up.record(2, 4, (thread, sample) => {
    if thread == 0 { sample % 100 < 50 } else { sample % 100 >= 50 - extra }
  })

  measure(recording, [0, 1])
}

test "threads that never overlap do nothing in parallel, and one is enough" {
  usage = with_overlap(0)
  expect usage
    == Usage { length: 2s, length_near_one: 2s, ran: 2s, samples: 1000, busy_samples: 1000 }
  expect usage.parallel_share() == 0.0
  expect usage.threads_worth_keeping(2) == 1
}

test "a second thread is worth keeping once it adds a tenth" {
  expect with_overlap(9).threads_worth_keeping(8) == 1
  expect with_overlap(11).threads_worth_keeping(8) == 2
  expect (with_overlap(25).parallel_share() - 0.2).abs() < 1e-9
}

test "time in which nobody is busy doesn't hide parallel work" {
  usage = Usage { length: 1s, ran: 1s, samples: 100, busy_samples: 80 }
  expect usage.processor_speedup() == 1.25
}

// Two threads together use `busy[window]` hundredths of a processor in each window.
fn is_near_one_with(busy: [Int]) -> Bool {
  recording = made_up.record(2, busy.size, (_, sample) => sample % 50 * 4 < busy[sample / 250])
  measure(recording, [0, 1]).stays_near_one()
}

test "near one is from 0.7 to 1.4 processors" {
  expect is_near_one_with([each(72, 100, 140)])
  expect not is_near_one_with([each(0, 68, 144, 200)])
}

test "an average of one processor isn't enough, unless it stays there" {
  expect not is_near_one_with([20, 180, 20, 180])
  expect not is_near_one_with([100, 100, 40, 160])
  expect is_near_one_with([100, 100, 100, 40])
}

test "windows in which the threads are idle don't count" {
  expect is_near_one_with([0, 0, 0, 100, 100, 0])
}

test "windows in which one thread works alone don't count" {
  // Together they use 0.4 of a processor, and then the first uses a whole one by itself.
  var recording = made_up.record(2, 10, (thread, sample) => {
    if sample < 500 { sample % 5 == thread } else { thread == 0 }
  })

  recording.threads[1].activity[9] = Activity { busy: [], fleeting: [7], ran: 1ms, waited: 0s }
  expect measure(recording, [0, 1])
    == Usage { length: 1s, ran: 400ms, samples: 500, busy_samples: 200 }
}

test "fleeting samples count as busy time, and so aren't mistaken for parallel work" {
  var recording = made_up.record(2, 1, (thread, sample) => sample % 2 == thread)
  edit activity = recording.threads[0].activity[0]
  activity.fleeting = activity.busy.split_off(50)
  expect measure(recording, [0, 1]).processor_speedup() == 1.0
}

// Threads 0 and 1 take turns in samples 0 to 599, and then stop. Thread 2 is never busy.
fn with_waits(thread: Size, waits: List<Wait>) -> Usage {
  var recording = made_up.record(4, 4, (number, sample) => sample < 600 and sample % 2 == number)
  recording.threads[thread].waits = waits
  measure(recording, [0, 1, 2])
}

test "a member's sleep counts for just as long as the group is at work" {
  usage = with_waits(2, [
    Wait { start: 0, end: 300, cause: :turn },
    Wait { start: 300, end: 1000, cause: :job },
  ])
  expect usage.waits == Waits { turn: 300, job: 300 }
  expect (usage.speed(3) - 1.5).abs() < 1e-9
  expect usage.threads_worth_keeping(3) == 2
}

test "sleep doesn't count in a window in which the threads only wake to look for work" {
  (busy, counted) = each((24, 0), (25, 25))
  var recording = made_up.record(3, 1, (thread, sample) => sample < busy and sample % 2 == thread)
  recording.threads[2].waits = [Wait { start: 0, end: 250, cause: :job }]
  expect measure(recording, [0, 1, 2]).waits.job == counted
}

test "the sleep of a thread outside the group doesn't count" {
  expect with_waits(3, [Wait { start: 0, end: 1000, cause: :job }]).waits == Waits {}
}

fn usage_with(waits: Waits) -> Usage {
  Usage { length: 1s, ran: 1s, samples: 100, busy_samples: 100, waits }
}

test "sampling error can't make the speed more than the group's size" {
  expect usage_with(Waits { job: 230 }).speed(3) == 3.0
}

test "waits are hidden once over a tenth of the sleep wasn't seen" {
  expect not usage_with(Waits {}).has_hidden_waits()
  expect not usage_with(Waits { turn: 60, job: 30, unseen: 10 }).has_hidden_waits()
  expect usage_with(Waits { turn: 60, job: 29, unseen: 11 }).has_hidden_waits()
}
