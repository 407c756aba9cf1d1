// Acts out a pool of threads that share a lock, in the /proc of a simulated machine. It counts the
// jobs that they finish, so its true speed is known without reasoning about waits.
import random { Rng }
import sockets { FakeSignals }
import system { FakeDisk }
import tasks
import ./made_up_proc { record_for, show, start_process, start_thread }
import ./report

with Fs, Disk, FileInfo, FileControl = FakeDisk.new(), Signals = FakeSignals.new()

// Each thread computes for `hold` under the lock, and then sleeps for `rest` outside it. Both are
// averages, and vary evenly from half to one and a half times that.
pub data Pool {
  threads: Size = 8,
  hold: Duration,
  rest: Duration,
  lock_wchan: Text = "futex_do_wait",  // The kernel function that a thread waits for the lock in.
  rest_wchan: Text = "hrtimer_nanosleep",
  is_hidden: Bool = false,  // The kernel doesn't show where they sleep.
  pause: Duration = 0s,     // They all stop work for this long in the middle, and sleep on a timer.
  idle_threads: Size = 0,   // The process has these too, which sleep on a pipe throughout.
  seed: u64 = 1,
}

// `true_speed` is the jobs finished, over those that one thread would finish in the same time.
pub data Outcome { report: Text, true_speed: F64 }

type Step = holding | queued | resting
type Worker { step: Step = :resting, until: Duration = 0s, ran: Duration = 0s }

type Run {
  pool: Pool,
  rng: Rng,
  pause_start: Duration,
  workers: List<Worker>,
  queue: Deque<Size> = Deque(),
  now: Duration = 0s,
  jobs: Int = 0,
}

// The pool is process 70, and its threads get the ids 71 and up.
pub fn watch(pool: Pool, length: Duration) -> Outcome {
  start_process()
  for id in 71..=70 + pool.threads + pool.idle_threads { start_thread(id) }

  (text, jobs) = tasks.all(() => report_on(length), () => count_jobs(pool, length))
  alone = (length - pool.pause).float_seconds() / (pool.hold + pool.rest).float_seconds()
  Outcome { report: text, true_speed: F64(jobs) / alone }
}

fn report_on(length: Duration) -> Text {
  (recording, ending) = record_for(length)
  report.write(70, recording, ending, false)
}

fn count_jobs(pool: Pool, length: Duration) -> Int {
  var run = Run {
    pool,
    rng: random.new(pool.seed),
    pause_start: (length - pool.pause) / 2 - 130ms,  // This isn't at the edge of a window.
    workers: List.filled(pool.threads, Worker {}),
  }

  start = Clock.monotonic()
  while run.now < length {
    number = run.next_to_move()
    delay = start + run.workers[number].until - Clock.monotonic()
    if delay > 0s { _ = tasks.sleep(delay) }  // Even a sleep of no time would let a sample in.
    run.move(number)
  }

  run.jobs
}

fn Run.next_to_move(self) -> Size {
  @workers.find_min_by(worker => worker.until) else panic("a pool has threads")
}

fn Run.move(edit self, number: Size) {
  @now = @workers[number].until
  pause_end = @pause_start + @pool.pause
  if @workers[number].step is :holding {
    @jobs += 1
    @set(number, :resting, @now + @vary(@pool.rest), @pool.rest_wchan)
  } else if @pause_start <= @now < pause_end {
    @set(number, :resting, pause_end, "hrtimer_nanosleep")
  } else {
    @queue.push_back(number)
    @set(number, :queued, forever, @pool.lock_wchan)
  }

  if @workers.all(worker => worker.step is not :holding) and @queue.pop_front() is some(next) {
    hold = @vary(@pool.hold)
    @set(next, :holding, @now + hold, "0")
    @workers[next].ran += hold  // This shows at its next step, as the kernel's count lags too.
  }
}

fn Run.vary(edit self, mean: Duration) -> Duration { mean * (500 + @rng.below(1001)) / 1000 }

fn Run.set(edit self, number: Size, step: Step, until: Duration, wchan: Str) {
  ran = @workers[number].ran + 1us
  @workers[number] = Worker { step, until, ran }
  show(
    71 + number,
    if step is :holding { "R" } else { "S" },
    ran,
    if @pool.is_hidden { "0" } else { wchan },
  )
}

// These two read the figures of the report's first group.
pub fn Outcome.speed(self) -> F64 {
  (before, some(_)) = @report.cut_text(" times as fast as one thread") else panic("{@report}")
  before.words().last()?.to_float() else panic("{@report}")
}

pub fn Outcome.keep(self) -> F64 {
  line = @report.lines().first_where(line => line.starts_with("  Keep:")) else panic("{@report}")
  line.words().filter_map(word => word.to_float())[0]
}
