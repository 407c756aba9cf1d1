// These tests change a simulated /proc while it's sampled, and look at what was recorded.
import clock { FakeRandom }
import sim
import sockets { FakeSignals }
import system { FakeDisk }
import ./made_up_proc {
  allow, record_for, show, show_on_futex, show_total, start_process, start_thread, stat_line,
}
import ./recording { Wait }
import ./standing { Standing }

with Fs, Disk, FileInfo, FileControl = FakeDisk.new(), Signals = FakeSignals.new()

fn record_during(length: Duration, script: fn()) -> Recording {
  ((recording, _), _) = tasks.all(() => record_for(length), script)
  recording
}

fn wait(length: Duration) { expect tasks.sleep(length) is :woke }

test "each window gets what the counters gained in it, and nothing from before the watch" {
  start_process()
  show(70, "R", 9s, waited: 7s)
  recording = record_during(1400ms, () => {
    wait(250ms)
    show(70, "R", 9s + 100ms, waited: 7s + 30ms)
    wait(1s)
    show(70, "R", 9s + 120ms, waited: 7s + 330ms)
  })

  expect recording.threads[0].activity.map((_, each) => (each.ran, each.waited))
    == [(100ms, 30ms), (0s, 0s), (20ms, 300ms)]
}

test "a thread is starved if the kernel counts more waiting than the samples show" {
  start_process()
  show(70, "R", 0s)
  (waited, expected) = each((400ms, Standing.candidate), (401ms, Standing.starved))
  recording = record_during(1s, () => {
    wait(500ms)
    show(70, "S", 400ms, waited: waited)
  })

  expect standing.of(recording, recording.threads[0]) == expected
}

test "a thread that starts during the watch is sampled from the next window" {
  start_process()
  recording = record_during(2s, () => {
    wait(700ms)
    start_thread(71)
    show(71, "R", 250ms)
    wait(1s)
    show(71, "R", 950ms)
  })

  expect recording.threads.map(thread => thread.id) == [70, 71]
  expect recording.threads[1].activity.map((window, each) => (window, each.busy.size, each.ran))
    == [(2, recording.windows[2].samples, 0s), (3, recording.windows[3].samples, 700ms)]
}

test "a thread that ends keeps what it did, and the others go on" {
  start_process()
  start_thread(71)
  show(71, "R", 0s)
  recording = record_during(2s, () => {
    wait(600ms)
    show(71, "R", 600ms)
    wait(100ms)
    show(71, "Z", 600ms)
  })

  expect recording.length() >= 2s
  expect recording.threads.map(thread => (thread.id, thread.ran())) == [(70, 0s), (71, 600ms)]
  expect recording.threads[1].activity.keys() == [0, 1]
}

// The second may start just as a window ends, and so be found before the first is seen to be gone.
test "a thread's life covers all that it was seen to do, and never meets its replacement's" {
  start_process()
  start_thread(71)
  show(71, "R", 0s)
  recording = record_during(1200ms, () => {
    wait(1ms * each(495..=510))
    show(71, "Z", 0s)
    start_thread(72)
    show(72, "R", 0s)
  })

  [main, first, second] = recording.threads else panic("there are three threads")
  expect main.life == Span { start: 0, end: recording.samples() }
  expect first.life == Span { start: 0, end: first.sightings() }
  expect second.life == Span { start: main.life.end - second.sightings(), end: main.life.end }
  expect first.life.end <= second.life.start
}

test "the watch ends when the process does" {
  start_process()
  ((recording, ending), _) = tasks.all(
    () => record_for(10s),
    () => {
      wait(700ms)
      show(70, "Z", 0s)
    },
  )

  expect ending == :process_ended
  expect 700ms <= recording.length() < 750ms
}

test "if the process ends, its total is the last one that was read" {
  start_process()
  show_total(9s)
  is_reaped = each(false, true)
  recording = record_during(10s, () => {
    wait(200ms)
    show_total(9s + 300ms)
    wait(100ms)
    show(70, "Z", 0s)
    if is_reaped { show_total(0s) }
  })

  expect recording.ran == 300ms
}

type StageMs = Int where 1 <= it <= 300

// In each stage, the process's one live thread is either there to be found, or always just missed.
data Stage { ms: StageMs, is_listed: Bool }
type Stages = List<Stage> where 1 <= it.size <= 5

test "the watch lasts just as long as the process, however its threads come and go" (stages: Stages)
    with Random = FakeRandom { seed: 1 } {
  start_process()
  ((recording, ending), _) = tasks.all(
    () => record_for(10s),
    () => {
      Fs.write_file("/proc/70/task/70/stat", stat_line(70, "main", "Z", threads: 2))
      for index, stage in stages {
        if stage.is_listed { start_thread(71 + index) }
        wait(1ms * stage.ms)
        if stage.is_listed { show(71 + index, "Z", 0s) }
      }

      Fs.write_file("/proc/70/task/70/stat", stat_line(70, "main", "Z", threads: 1))
    },
  )

  life = 1ms * stages.sum(stage => stage.ms)
  expect ending == :process_ended
  expect life <= recording.length() < life + 50ms
}

test "a thread that takes over another's id is recorded apart from it" {
  start_process()
  start_thread(71)
  show(70, "R", 5s, waited: 5s)
  (ran, waited) = each((1s, 6s), (6s, 1s), (60s, 6s))
  recording = record_during(1s, () => {
    wait(200ms)
    show(70, "R", ran, waited: waited)
    wait(500ms)
    show(70, "R", ran + 40ms, waited: waited + 10ms)
  })

  expect recording.threads.map(thread => (thread.id, thread.ran(), thread.waited()))
    == [(70, 0s, 0s), (71, 0s, 0s), (70, 40ms, 10ms)]
}

test "a thread that runs all through a long gap between samples is still the same thread" {
  start_process()
  ((recording, _), _) = tasks.all(
    () => record_for(60s, mean_gap: 10s),
    () => {
      for second in 1..60 {
        wait(1s)
        show(70, "R", 1s * second)
      }
    },
  )

  expect recording.threads.map(thread => thread.ran()) == [59s]
}

// The kernel's count of a running thread may be up to a second behind.
test "no thread runs for much longer than it's watched, whoever takes its id" {
  start_process()
  show(70, each("S", "R"), 5s, waited: 5s)
  recording = record_during(300ms, () => {
    wait(100ms)
    show(70, "S", each(0s, 5s, 6s, 6.4s, 1h), waited: each(0s, 5s, 1h))
  })

  expect recording.threads.sum(thread => thread.ran()) <= recording.length() + 1s
}

test "the watch goes on if a thread ends, and a new one has its id by the next sample" {
  start_process()
  start_thread(71)
  recording = record_during(2s, () => {
    show(70, "R", 0s)  // The idle one is read first, from the second window on.
    wait(700ms)
    Disk.read_at_yielding.answer_next(:failed(:other))  // This is "no such process".
  })

  expect recording.threads.map(thread => thread.id) == [70, 71, 71]
}

test "a thread is confined if it's pinned when it's found, though not for long" {
  start_process()
  allow(70, "2")
  recording = record_during(1s, () => {
    wait(100ms)
    allow(70, "0-3")
  })

  expect recording.threads[0].fewest_processors == 1
}

test "a thread is confined if it's pinned for its one window of work, after a long rest" {
  start_process()
  recording = record_during(3s, () => {
    wait(1700ms)
    allow(70, "2")
    show(70, "S", 20ms)
    wait(500ms)
    allow(70, "0-3")
  })

  expect recording.threads[0].fewest_processors == 1
}

test "a thread is confined if it's pinned after it's found, and ends in the same window" {
  start_process()
  show(70, "R", 0s)
  recording = record_during(1s, () => {
    wait(20ms)
    allow(70, "2")
    wait(400ms)
    show(70, "Z", 0s)
  })

  expect standing.of(recording, recording.threads[0]) == :confined
}

test "a thread is confined if it's pinned during a wait for a mutex that outlasts the watch" {
  start_process()
  show_on_futex(70, 0s, 0x4040)
  recording = record_during(2s, () => {
    wait(1200ms)
    allow(70, "2")
  })

  expect recording.threads[0].fewest_processors == 1
}

type Millis = Int where 0 <= it <= 700
type Afterward = stays_pinned | is_freed | sleeps_freed | ends

// A thread works for at least 100 ms on one processor or two, which is about 40 samples.
data Stint {
  start_ms: Millis,
  extra_ms: Millis,
  was_busy: Bool,
  is_confined: Bool,
  afterward: Afterward,
  seed: u64,
}

test "a thread is confined just if it worked on one processor, whenever that was" (stint: Stint)
    with Random = FakeRandom { seed: stint.seed } {
  start_process()
  start_thread(71)
  if stint.was_busy { show(71, "R", 0s) }
  recording = record_during(1600ms, () => {
    wait(1ms * (1 + stint.start_ms))
    allow(71, if stint.is_confined { "2" } else { "2-3" })
    show(71, "R", 0s)
    wait(1ms * (100 + stint.extra_ms))
    if stint.afterward is :is_freed | :sleeps_freed { allow(71, "0-3") }
    if stint.afterward is :sleeps_freed { show(71, "S", 0s) }
    if stint.afterward is :ends { show(71, "Z", 0s) }
  })

  expect recording.threads.map(thread => thread.fewest_processors)
    == [4, if stint.is_confined { 1 } else { 2 }]
}

test "the gaps between samples are exponential, with the mean that was asked for"
    with Random = FakeRandom { seed: 1 } {
  mean = each(200us, 2ms, 1s)
  gaps = List.filled_by(10_000, _ => random_gap(mean))
  expect mean * 9700 <= gaps.sum() <= mean * 10_300
  for tenths in [1, 5, 10, 20, 40] {
    longer = F64(gaps.count(gap => gap > mean * tenths / 10)) / 10_000.0
    expect (longer - (-F64(tenths) / 10.0).exp()).abs() < 0.015
  }
}

test "a pause includes the fraction of a millisecond" {
  sim.set_max_delay(0s)
  gap = each(300us, 2300us)
  start = Clock.monotonic()
  expect not sockets.receive_signals([:int], signals => pause(gap, signals))
  expect gap <= Clock.monotonic() - start < gap + 1ms
}

// Samples at fixed gaps would find this thread always busy, or never.
test "a thread whose rhythm matches the samples is seen busy for its true share of the time" {
  start_process()
  period = each(20ms, 40ms)
  ((recording, _), _) = tasks.all(
    () => record_for(80s, mean_gap: 40ms),
    () => {
      for _ in 0..80s / period {
        show(70, "R", 0s)
        wait(period / 4)
        show(70, "S", 0s)
        wait(period * 3 / 4)
      }
    },
  )

  expect 1850 <= recording.samples() <= 2150
  expect 21 <= 100 * recording.threads[0].busy_samples() / recording.samples() <= 28
}

test "a sleep's cause is asked for again, if the kernel didn't show it at first" {
  start_process()
  show(70, "S", 0s, "0")
  (wchan, cause) = each(("pipe_read", procfs.Cause.job), ("futex_do_wait", procfs.Cause.turn))
  hidden_for = each(10ms, 100ms)
  recording = record_during(1s, () => {
    wait(hidden_for)
    show(70, "S", 0s, wchan)
  })

  [unseen, seen] = recording.threads[0].waits else panic("{recording.threads[0].waits}")
  expect (unseen.start, unseen.cause) == (0, :unseen)
  expect seen == Wait { start: unseen.end, end: recording.samples(), cause }

  // The time between questions doubles, so the answer is late by no more than it was hidden.
  expect unseen.end <= 2 * (hidden_for / 2ms)
}

test "each sleep gets its own cause, though no sample saw the thread run between them" {
  start_process()
  recording = record_during(1s, () => {
    wait(250ms)
    show(70, "S", 1us, "futex_do_wait")
    wait(250ms)
    show(70, "D", 2us, "folio_wait_bit_common")
    wait(250ms)
    show(70, "S", 3us, "0")
  })

  waits = recording.threads[0].waits
  expect waits.map(each => each.cause) == [:job, :turn, :job, :unseen]
  expect waits.sum(each => each.end - each.start) == recording.samples()
}

test "each sleep is recorded with the mutex that it's for, if any" {
  start_process()
  show_on_futex(70, 0s, 0x4040)
  recording = record_during(1s, () => {
    wait(200ms)
    show_on_futex(70, 1us, 0x5050)
    wait(200ms)
    show_on_futex(70, 2us, 0x5050, "0x189 0x2")  // This is how a condition variable waits.
    wait(200ms)
    show_on_futex(70, 3us, 0x4040, "0x86 0x0")
    wait(200ms)
    show(70, "S", 4us, "hrtimer_nanosleep")
  })

  waits = recording.threads[0].waits
  expect waits.map(each => (each.cause, each.mutex))
    == [(:turn, 0x4040), (:turn, 0x5050), (:turn, none), (:turn, 0x4040), (:job, none)]
  expect waits.sum(each => each.end - each.start) == recording.samples()
}

test "a sleep on a futex is a wait for a turn, though it's over before its system call is read" {
  start_process()
  show(70, "S", 0s, "futex_do_wait")
  Fs.write_file("/proc/70/task/70/syscall", "running\n")
  (recording, _) = record_for(100ms)
  expect recording.threads[0].waits == [Wait { start: 0, end: recording.samples(), cause: :turn }]
}

test "a thread isn't asleep while it's busy or stopped, though its counters stand still" {
  start_process()
  state = each("R", "T")
  recording = record_during(1500ms, () => {
    wait(500ms)
    show(70, state, 0s, "pipe_read")
    wait(500ms)
    show(70, "S", 0s, "pipe_read")
  })

  [before, after] = recording.threads[0].waits else panic("{recording.threads[0].waits}")
  expect 160 <= after.start - before.end <= 240
  expect recording.threads[0].sightings() == if state == "R" { after.start - before.end } else { 0 }
}

test "a wait for a processor is recorded, though the thread was never seen busy and never ran" {
  start_process()
  recording = record_during(1s, () => {
    wait(200ms)
    show(70, "S", 0s, waited: 30ms)
  })

  expect recording.threads[0].waited() == 30ms
}

test "an idle thread costs few reads, whether or not the kernel shows where it sleeps" {
  start_process()
  (wchan, most_reads) = each(("pipe_read", 0), ("0", 4))
  show(70, "S", 0s, wchan)
  (reads, _) = tasks.all(
    () => {
      wait(1s)
      before = Fs.read.calls.size
      wait(9s)
      Fs.read.calls.size - before
    },
    () => record_for(10s),
  )
  expect reads <= most_reads
}

// Those are its name and affinity, twice each, its wait channel and its system call. The shared
// looks vary with the number of samples, and only come in the first window. A mutex's waiter has
// its affinity read once more, when the sampling is over.
test "a thread that's idle on a futex costs six reads in all, apart from the shared looks" {
  start_process()
  (arguments, reads) = each(("0x189 0x0", 6), ("0x80 0x2", 7))
  for id in 70..170 {
    start_thread(id)
    show_on_futex(id, 0s, 0x4040, arguments)
  }

  (recording, _) = record_for(2s, mean_gap: 50ms)
  expect recording.threads.all(thread => thread.sleeps.has(:futex(0x4040)))
  expect Fs.read.calls.size <= reads * 100 + 2 * recording.windows[0].samples + 3
}

test "the looks at sleepers are shared among those that work" {
  start_process()
  for id in 71..=72 { start_thread(id) }
  recording = record_during(4s, () => {
    for step in 1..=40 {
      for id in 71..=72 { show(id, "S", 1ms * step, "futex_do_wait") }
      wait(100ms)
    }
  })

  looks = recording.threads.map(thread => thread.sleeps.values().sum())
  expect looks[0] < recording.samples() / 8
  expect looks[1..].all(each => each > recording.samples() * 2 / 5)
}

test "a thread's name is read again, since most are named after they start" {
  start_process()
  recording = record_during(1s, () => {
    wait(100ms)
    Fs.write_file("/proc/70/task/70/stat", stat_line(70, "encoder", "S"))
  })

  expect recording.threads[0].name == "encoder"
}

type Length = Int where 1 <= it <= 2000
type Gap = Int where 1 <= it <= 5000

// The simulated clock rounds each wait up to a whole millisecond.
test "the watch takes the time that was asked for, with any gaps" (ms: Length, gap: Gap, seed: u64)
    with Random = FakeRandom { seed } {
  start_process()
  (recording, ending) = record_for(1ms * ms, mean_gap: 1ms * gap)
  expect ending == :finished
  expect 1ms * ms <= recording.length() <= 1ms * (ms + 1)
}

// The counters keep running between windows, so time that belonged to none would inflate the use.
test "the windows cover the whole watch, however slow the reads are" {
  start_process()
  show(70, "R", 0s)
  sim.set_max_delay(2ms)
  (recording, _) = record_for(5s)
  expect recording.samples() < 1000  // This shows that the reads took time.
  expect 5s <= recording.length() < 5.1s
}
