// These tests read what the report says of mutexes.
import random
import ./made_up { record_doings }
import ./recording { Recording }
import ./report

fn report_on(recording: Recording) -> Text { report.write(100, recording, :finished, false) }

// Thread 100 never lets go of the mutex that 101 to 103 want. 103 first waits for another, and 104
// waits for a third too seldom.
test "the whole report" {
  recording = record_doings(5, 1000, (thread, sample) => match thread {
    0 => :busy
    1 | 2 => if sample < 900 { :waiting(0x5050) } else { :busy }
    3 => :waiting(if sample < 260 { 0x4040 } else { 0x5050 })
    else => if sample < 99 { :waiting(0x6060) } else { :resting }
  })

  expect report_on(recording) == """
    Watched process 100 for 2.0 s: 5 threads used 1.20 processors, in 1,000 samples.

    THREAD  NAME    BUSY   RAN  QUEUED  CPUS  SLEEPS IN  FINDING
       100  worker  100%  100%      0%     4  -          often busy alongside others
       101  worker   10%   10%      0%     4  -          waits for mutex 1
       102  worker   10%   10%      0%     4  -          waits for mutex 1
       103  worker    0%    0%      0%     4  -          waits for mutex 1
       104  worker    0%    0%      0%     4  -          seldom busy

    No group of threads was found to take turns.

    Mutex 1: 0x5050 has 3 waiters (101 102 103).
      Waited:    in 100% of the samples, with 2.5 waiting on average.
      Advice:    at least 1 of its waiters is spare.

    Mutex 2: 0x4040 has 1 waiter (103).
      Waited:    in 26% of the samples, with 0.3 waiting on average.
      Advice:    none of its waiters was shown to be spare.

    In all, at least 1 of 5 threads can go.

    """
}

// Eight threads take one mutex in a random order. Only the first `working` are busy in their turns.
fn report_on_eight(working: Int) -> Text {
  var rng = random.new(1)
  holders = made_up.holders(edit rng, 8, 1, 20)
  report_on(record_doings(8, 5000, (thread, sample) => {
    if holders[sample] != thread {
      :waiting(0x4040)
    } else if thread < working {
      :busy
    } else {
      :resting
    }
  }))
}

test "a mutex whose waiters are one group names it, and calls none spare" {
  text = report_on_eight(8)
  expect text.count("  group 1\n") == 8
  expect not text.contains("covers")
  expect text.ends_with("""
    Mutex 1: 0x4040 has 8 waiters (100 101 102 103 104 105 106 107).
      Waited:    in 100% of the samples, with 7.0 waiting on average.
      Advice:    all of its waiters are in group 1, whose number to keep stands.

    In all, at least 7 of 8 threads can go.

    """)
}

test "a mutex has its own advice if a group has only some of its waiters" {
  text = report_on_eight(7)
  expect text.count("  group 1\n") == 7 and text.count("  waits for mutex 1\n") == 1
  expect text.contains(
    " of 7 threads.\n  Partial:   that covers only 7 of the 8 waiters of mutex 1.\n"
  )
  expect text.contains("  Advice:    at least 7 of its waiters are spare.\n")
}

// Threads 0 to 2 are one group, and 3 and 4 another. Thread 5 waits with the second, and 6 alone.
test "a group says nothing of a mutex that none of its members wait for" {
  var rng = random.new(1)
  three = made_up.holders(edit rng, 3, 1, 4)
  two = made_up.holders(edit rng, 2, 1, 4)
  text = report_on(record_doings(7, 1000, (thread, sample) => {
    is_busy = three[sample] == thread or two[sample] + 3 == thread
    if is_busy { :busy } else { :waiting([0x60, 0x60, 0x60, 0x50, 0x50, 0x50, 0x40][thread]) }
  }))

  expect text.lines().filter(line => line.contains("Keep:") or line.contains("covers")) == [
    "  Keep:      1 of 3 threads.",
    "  Keep:      1 of 2 threads.",
    "  Partial:   that covers only 2 of the 3 waiters of mutex 1.",
  ]
}

test "nobody is called spare at a mutex that's stuck" {
  text = report_on(record_doings(8, 1000, (_, _) => :waiting(0x4040)))
  expect text.ends_with("""
      Advice:    it's stuck, as in a deadlock or a very long hold.

    In all, nothing shows that any thread can go. 1 mutex is stuck.

    """)
  expect not text.contains("spare")
}

test "a mutex with a waiter that outranks the watcher is listed, and may be stuck, with one warning" {
  (samples, advice) = each((400, "none of its waiters was shown"), (1000, "it's stuck"))
  var recording = record_doings(4, samples, (thread, sample) => {
    if samples == 400 and sample % 4 == thread { :resting } else { :waiting(0x4040) }
  })

  recording.threads[2].outranks_watcher = true
  text = report_on(recording)
  expect text.count("  waits for mutex 1\n") == 4  // They're too seldom busy to be compared anyway.
  expect text.contains("  Advice:    {advice}")
  expect text.count("at a higher priority") == 1
  expect text.contains("as in: sudo chrt -f 99 turns 100\n\nIn all, nothing shows")
}
