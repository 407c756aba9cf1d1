import random
import ./made_up

// Threads 100 to 102 share a lock. 103 is always busy, 104 is pinned, and 105 sleeps.
fn mixed_program() -> Recording {
  var rng = random.new(1)
  holders = made_up.holders(edit rng, 3, 1, 4)
  var recording =
    made_up.record(6, 4, (thread, sample) => { holders[sample] == thread or thread is 3 | 4 })
  recording.threads[4].fewest_processors = 1
  for thread in 0..3 { recording.threads[thread].sleeps[:futex(0x4040)] = 30 }
  recording.threads[1].sleeps[:timer] = 10
  recording.threads[5].sleeps[:kernel("pipe_read")] = 4
  recording
}

test "the whole report" {
  expect write(100, mixed_program(), :finished, false) == """
    Watched process 100 for 2.0 s: 6 threads used 3.00 processors, in 1,000 samples.

    THREAD  NAME    BUSY   RAN  QUEUED  CPUS  SLEEPS IN     FINDING
       100  worker   34%   34%      0%     4  futex 0x4040  group 1
       101  worker   34%   34%      0%     4  futex 0x4040  group 1
       102  worker   33%   33%      0%     4  futex 0x4040  group 1
       103  worker  100%  100%      0%     4  -             often busy alongside others
       104  worker  100%  100%      0%     1  -             confined to one processor
       105  worker    0%    0%      0%     4  pipe_read     seldom busy

    Group 1: 3 threads appear to take turns (100 101 102).
      Overlap:   two were busy together 0 times, where chance predicts 332.
      Each pair: at most 0% of the predicted overlap, with a chance of at most 1 in 1,000,000,000.
      Use:       1.00 processors, and near one for 100% of their 2.0 s together.
      Asleep:    90% of 100 looks in futex 0x4040, by 3 of 3 threads.
      Asleep:    10% of 100 looks in a timer, by 1 of 3 threads.
      Lock:      likely. They all sleep on one futex, which is a shared lock or queue.
      Parallel:  about 0% of their work, so they run 1.00 times as fast as one thread.
      Keep:      1 of 3 threads.

    """
}

test "lists the pairs if it's asked to" {
  text = write(100, mixed_program(), :finished, true)
  expect text.count("1 in 1,000,000,000  rivals\n") == 3
  expect text.count("-  often together\n") == 3
}

fn report_on(windows: Size, is_busy: fn(Int, Int) -> Bool) -> Text {
  write(100, made_up.record(2, windows, is_busy), :finished, false)
}

test "says why two threads that are never busy together aren't a group" {
  phases = report_on(4, (thread, sample) => sample / 500 == thread)
  expect phases.count("nothing to compare in its phases") == 2
  expect phases.ends_with("No group of threads was found to take turns.\n")

  rare = report_on(4, (thread, sample) => sample % 25 == thread)
  expect rare.count("too little evidence") == 2
  expect rare.ends_with(
    "may settle them,\nwith a longer --window too if the threads seldom swap.\n"
  )

  var rng = random.new(1)
  holders = made_up.holders(edit rng, 4, 1, 4)
  light = report_on(4, (thread, sample) => holders[sample] == thread)
  expect light.count("has 1 rival, but fits no group") == 2
}

test "odds never overstate the evidence" {
  expect [1.0, 0.11, 0.009, 0.0].map(chance => odds(chance))
    == ["1 in 1", "1 in 1", "1 in 100", "1 in 1,000,000,000"]
}

test "gives the gain from the waits that were seen, though others weren't" {
  waits = usage.Waits { turn: 100, job: 250, unseen: 350 }
  used = Usage { length: 1s, ran: 1.25s, samples: 100, busy_samples: 100, waits }
  expect describe_speed(used, 8) == """
      Parallel:  about 20% of their work, but they run at least 3.75 times as fast as one thread.
      Waits:     2.50 of that speed comes from overlapping waits, which one thread would sit through.
      Unseen:    their waits couldn't be seen, and may make more threads worth keeping.
      Keep:      at least 4 of 8 threads.

    """
}
