import random
import ./made_up
import ./recording { Wait }

// Threads 100 to 102 share a lock. 103 is always busy, 104 is pinned, and 105 sleeps.
fn mixed_program() -> Recording {
  var rng = random.new(1)
  holders = made_up.holders(edit rng, 3, 1, 4)
  var recording =
    made_up.record(6, 4, (thread, sample) => { holders[sample] == thread or thread is 3 | 4 })
  recording.threads[4].fewest_processors = 1
  for thread in 0..3 { recording.threads[thread].sleeps[:futex(0x4040)] = 30 }
  recording.threads[1].sleeps[:timer] = 10
  recording.threads[5].sleeps[:kernel("pipe_read")] = 4
  recording
}

test "the whole report" {
  expect write(100, mixed_program(), :finished, false) == """
    Watched process 100 for 2.0 s: 6 threads used 3.00 processors, in 1,000 samples.

    THREAD  NAME    BUSY   RAN  QUEUED  CPUS  SLEEPS IN     FINDING
       100  worker   34%   34%      0%     4  futex 0x4040  group 1
       101  worker   34%   34%      0%     4  futex 0x4040  group 1
       102  worker   33%   33%      0%     4  futex 0x4040  group 1
       103  worker  100%  100%      0%     4  -             often busy alongside others
       104  worker  100%  100%      0%     1  -             confined to one processor
       105  worker    0%    0%      0%     4  pipe_read     seldom busy

    Group 1: 3 threads appear to take turns (100 101 102).
      Overlap:   two were busy together 0 times, where chance predicts 332.
      Each pair: at most 0% of the predicted overlap, with a chance of at most 1 in 1,000,000,000.
      Use:       1.00 processors, and near one for 100% of their 2.0 s together.
      Asleep:    90% of 100 looks in futex 0x4040, by 3 of 3 threads.
      Asleep:    10% of 100 looks in a timer, by 1 of 3 threads.
      Lock:      likely. They all sleep on one futex, which is a shared lock or queue.
      Parallel:  about 0% of their work, so they run 1.00 times as fast as one thread.
      Keep:      1 of 3 threads.
      Assumed:   this takes futex sleep for waiting for a turn, and more may be worth keeping if they also rest there, as in timed waits.

    In all, at least 2 of 6 threads can go.

    """
}

// One thread runs throughout a watch of 10 s, and the whole process runs for `ran`.
fn summary_with_total(ran: Duration) -> Text {
  var recording = made_up.record(1, 20, (_, _) => true)
  recording.ran = ran
  summary(100, recording, :finished)
}

test "says what went to unseen threads, from a tenth of a processor up" {
  expect summary_with_total(10.99s)
    == "Watched process 100 for 10.0 s: 1 thread used 1.10 processors, in 5,000 samples.\n"
  expect summary_with_total(11s) == """
    Watched process 100 for 10.0 s: 1 thread used 1.10 processors, in 5,000 samples.
    Of that, 0.10 processors went to threads that started or ended unseen.

    """
}

test "the first line gives no less than the table, though the process's count is behind" {
  expect summary_with_total(each(0s, 9.9s)).contains(" used 1.00 processors, ")
}

test "lists the pairs if it's asked to" {
  text = write(100, mixed_program(), :finished, true)
  expect text.count("1 in 1,000,000,000  rivals\n") == 3
  expect text.count("-  often together\n") == 3
}

fn report_on(windows: Size, is_busy: fn(Int, Int) -> Bool) -> Text {
  write(100, made_up.record(2, windows, is_busy), :finished, false)
}

test "says why two threads that are never busy together aren't a group" {
  phases = report_on(4, (thread, sample) => sample / 500 == thread)
  expect phases.count("nothing to compare in its phases") == 2
  expect phases.ends_with("""
    No group of threads was found to take turns.

    Some threads didn't swap back and forth within a window, so they weren't compared.
    If they may be taking slow turns, try a longer --window and --for.

    In all, nothing shows that any thread can go.

    """)

  rare = report_on(4, (thread, sample) => sample % 25 == thread)
  expect rare.count("too little evidence") == 2
  expect rare.ends_with(
    "may settle them,\nwith a longer --window too if the threads seldom swap.\n"
      + "\nIn all, nothing shows that any thread can go.\n"
  )

  var rng = random.new(1)
  holders = made_up.holders(edit rng, 4, 1, 4)
  light = report_on(4, (thread, sample) => holders[sample] == thread)
  expect light.count("has 1 rival, but fits no group") == 2
}

// The threads hold one lock in order, for `hold` samples each.
fn report_on_lock(threads: Size, hold: Size, windows: Size) -> Text {
  recording =
    made_up.record(threads, windows, (thread, sample) => sample / hold % threads == thread)
  write(100, recording, :finished, false)
}

test "suggests a longer window for eight threads that each hold a lock for 50 ms" {
  expect report_on_lock(8, 25, 20).contains("a longer --window")
}

test "suggests a longer watch for so many threads behind a lock that each is seldom busy" {
  expect report_on_lock(300, 1, 8).contains("A longer --for")
}

test "threads behind one lock are found as a group, or else I'm told to watch for longer" {
  threads = each(2, 3, 8, 13, 30, 110, 400)
  hold = each(1, 4, 25, 60, 125, 300)
  windows = each(1, 4, 20)
  if threads * hold > windows * made_up.window_samples { return }  // Some would get no turn.

  text = report_on_lock(threads, hold, windows)
  expect text.contains("Group 1: {threads} threads ") != text.contains(" --for")
}

const queue_warning = "waiting for a processor may have hidden turns"

// One thread is busy for `ran` of a watch of 10 s, and the kernel counts it as queued for `queued`.
fn report_on_queued(ran: Duration, queued: Duration) -> Text {
  var recording = made_up.record(1, 20, (_, sample) => sample < ran / made_up.gap)
  recording.threads[0].activity[0].waited = queued
  write(100, recording, :finished, false)
}

test "warns of hidden turns if a thread was queued for a tenth of its run, and 1% of the watch" {
  expect report_on_queued(2s, 200ms).count(queue_warning) == 1
  expect report_on_queued(2s, each(190ms, 199_999us)).count(queue_warning) == 0
  expect report_on_queued(500ms, 100ms).count(queue_warning) == 1
  expect report_on_queued(500ms, each(90ms, 99_999us)).count(queue_warning) == 0
}

test "gives no advice about two pools that follow each other, if both were found" {
  var rng = random.new(1)
  holders = made_up.holders(edit rng, 2, 1, 8)
  recording =
    made_up.record(4, 8, (thread, sample) => holders[sample] + sample / 1000 * 2 == thread)
  expect write(100, recording, :finished, false)
    .ends_with("Keep:      1 of 2 threads.\n\nIn all, at least 2 of 4 threads can go.\n")
}

// Threads 0 to 2 are all rivals, and each pair has different evidence.
fn uneven_pairs() -> Pairs {
  Map.of_pairs([
    ((0, 1), Pair { verdict: :rivals, together: 30, expected: 100.0, chance: 2e-7 }),
    ((0, 2), Pair { verdict: :rivals, together: 4, expected: 40.0, chance: 5e-4 }),
    ((1, 2), Pair { verdict: :rivals, together: 12, expected: 60.0, chance: 3e-6 }),
    ((2, 3), Pair { verdict: :often_together, together: 1200, expected: 1250.0, chance: none }),
  ])
}

test "a group is given its weakest evidence, and the share of its time near one processor" {
  used = Usage { length: 2s, length_near_one: 1.6s, ran: 1.8s, samples: 100, busy_samples: 90 }
  group = Group { members: [0, 1, 2], usage: used }
  expect describe_group(mixed_program(), uneven_pairs(), [], group, 2).lines()[..4] == [
    "Group 2: 3 threads appear to take turns (100 101 102).",
    "  Overlap:   two were busy together 46 times, where chance predicts 200.",
    "  Each pair: at most 30% of the predicted overlap, with a chance of at most 1 in 1,000.",
    "  Use:       0.90 processors, and near one for 80% of their 2.0 s together.",
  ]
}

test "each pair is listed with its own figures" {
  expect pair_table(mixed_program(), uneven_pairs()) == """
    THREAD  THREAD  TOGETHER  EXPECTED          CHANCE  VERDICT
       100     101        30     100.0  1 in 1,000,000  rivals
       100     102         4      40.0      1 in 1,000  rivals
       101     102        12      60.0    1 in 100,000  rivals
       102     103     1,200   1,250.0               -  often together

    """
}

test "each of two groups gets its own threads and figures" {
  // Threads 0 and 1 share one lock, and 2 to 4 another. Thread 0 also sleeps as part of its job.
  var rng = random.new(1)
  two = made_up.holders(edit rng, 2, 1, 4)
  three = made_up.holders(edit rng, 3, 1, 4)
  var recording =
    made_up.record(5, 4, (thread, sample) => two[sample] == thread or three[sample] + 2 == thread)
  recording.threads[0].waits = [Wait { start: 0, end: 500, cause: :job }]

  lines = write(100, recording, :finished, false).lines()
  expect lines[3..8].map(line => line.last_bytes(7))
    == ["group 2", "group 2", "group 1", "group 1", "group 1"]
  expect lines.filter(line => line.starts_with("Group") or line.contains("Keep:")) == [
    "Group 1: 3 threads appear to take turns (102 103 104).",
    "  Keep:      1 of 3 threads.",
    "Group 2: 2 threads appear to take turns (100 101).",
    "  Keep:      2 of 2 threads.",
  ]
}

test "a thread's busy and queued time include the samples in which it was busy for a moment" {
  var recording = made_up.record(1, 1, (_, sample) => sample < 100)
  recording.threads[0].activity[0].fleeting = List.filled_by(25, index => 100 + index)
  expect thread_row(recording, analysis.analyze(recording), [], 0)[2..5] == ["50%", "40%", "10%"]
}

test "odds never overstate the evidence" {
  expect [1.0, 0.11, 0.009, 0.0].map(chance => odds(chance))
    == ["1 in 1", "1 in 1", "1 in 100", "1 in 1,000,000,000"]
}

test "gives the gain from the waits that were seen, though others weren't" {
  waits = usage.Waits { turn: 100, job: 250, unseen: 350 }
  used = Usage { length: 1s, ran: 1.25s, samples: 100, busy_samples: 100, waits }
  expect describe_speed(used, 8) == """
      Parallel:  about 20% of their work, but they run at least 3.75 times as fast as one thread.
      Waits:     2.50 of that speed comes from overlapping waits, which one thread would sit through.
      Unseen:    their waits couldn't be seen, and may make more threads worth keeping.
      Keep:      at least 4 of 8 threads.

    """
}

table Sleep | place: Place             | is_futex: Bool {
  futex     | :futex(0x4040)           | true
  hidden    | :hidden_futex            | true
  timer     | :timer                   | false
  pipe      | :kernel("pipe_read")     | false
  file_lock | :kernel("fcntl_setlk")   | false
  semaphore | :kernel("do_semtimedop") | false
}

type Number = Int where 0 <= it <= 4

// Threads 0 and 1 share one lock, 2 and 3 another, and 4 sleeps. The first two may both be worth
// keeping. Each look is of a thread and where it slept.
test "a group has the line on futex sleep just if it was found there and isn't all kept" (
  looks: List<(Number, Sleep)>,
  keeps_both: Bool,
) {
  var rng = random.new(1)
  first = made_up.holders(edit rng, 2, 1, 4)
  second = made_up.holders(edit rng, 2, 1, 4)
  var recording = made_up.record(
    5,
    4,
    (thread, sample) => first[sample] == thread or second[sample] + 2 == thread,
  )
  if keeps_both {
    recording.threads[0].waits = [Wait { start: 0, end: 500, cause: :job }]
  }

  for (thread, sleep) in looks { recording.threads[thread].sleeps.increment(sleep.place) }

  sections = write(100, recording, :finished, false).split_text("\n\n").list()
  for group, ids in ["(100 101)", "(102 103)"] {
    section = sections.first_where(each => each.contains(ids)) else panic("{sections}")
    was_on_futex = looks.any(((thread, sleep)) => thread / 2 == group and sleep.is_futex)
    is_all_kept = keeps_both and group == 0
    expect section.count("futex sleep") == if was_on_futex and not is_all_kept { 1 } else { 0 }
  }
}

// Python's lock is a condition variable, whose waiters sleep on each of two futexes by turns.
test "two futexes that are 4 bytes apart are one lock, and are still listed apart" {
  (second, hint) = each((0x1004, "likely"), (0x1028, "unconfirmed"))
  var rng = random.new(1)
  holders = made_up.holders(edit rng, 8, 1, 20)
  var recording = made_up.record(8, 20, (thread, sample) => holders[sample] == thread)
  for edit thread in recording.threads {
    thread.sleeps =
      Map.of_pairs([(:kernel("sk_wait_data"), 55), (:futex(0x1000), 22), (:futex(second), 23)])
  }

  expect write(100, recording, :finished, false).contains("""
      Asleep:    55% of 800 looks in sk_wait_data, by 8 of 8 threads.
      Asleep:    23% of 800 looks in futex 0x{second.hex(1)}, by 8 of 8 threads.
      Asleep:    22% of 800 looks in futex 0x1000, by 8 of 8 threads.
      Lock:      {hint}.
    """)
  expect write(100, recording, :finished, false).contains("""
      Parallel:  about 0% of their work, so they run 1.00 times as fast as one thread.
      Keep:      1 of 8 threads.
    """)
}

test "there's no warning about priority for threads that wouldn't have been compared anyway" {
  var recording = mixed_program()
  for edit thread in recording.threads[4..] { thread.outranks_watcher = true }
  expect write(100, recording, :finished, false) == write(100, mixed_program(), :finished, false)
}
