// These tests act out a program whose true use is known, and compare the report's first lines.
import clock { FakeRandom }
import sockets { FakeSignals }
import system { FakeDisk }
import tasks
import ./made_up_proc { record_for, show, show_total, start_process, start_thread }
import ./report

with Fs, Disk, FileInfo, FileControl = FakeDisk.new(), Signals = FakeSignals.new()

// A thread computes from `start` until `end`, which are counted from the start of the watch.
data Job { start: Duration, end: Duration }

data Program {
  jobs: List<Job>,
  past_user: Duration = 0s,  // The process ran for this long before the watch.
  past_kernel: Duration = 0s,
  has_children: Bool = false,  // They use one processor more.
}

fn Job.ran_by(self, now: Duration) -> Duration { now.clamp(@start, @end) - @start }

fn Program.ran_by(self, now: Duration) -> Duration { @jobs.sum(job => job.ran_by(now)) }

// A third of the work is done in the kernel.
fn Program.show_at(self, now: Duration) {
  for index, job in @jobs {
    if now == job.start { start_thread(71 + index) }
    if job.start <= now <= job.end {
      show(71 + index, if now < job.end { "R" } else { "Z" }, job.ran_by(now))
    }
  }

  ran = @ran_by(now)
  children = if @has_children { now } else { 0s }
  show_total(@past_user + ran - ran / 3, @past_kernel + ran / 3, children)
}

// These are all in processors. `used` and `unseen` are what the report says.
data Figures { truth: F64, in_table: F64, used: F64, unseen: F64? }

fn watch(program: Program, length: Duration) -> Figures {
  start_process()
  program.show_at(0s)
  ((recording, ending), _) = tasks.all(
    () => record_for(length),
    () => {
      for ms in 1..=length.ms() {
        expect tasks.sleep(1ms) is :woke
        program.show_at(1ms * ms)
      }
    },
  )

  text = report.write(70, recording, ending, false)
  seconds = recording.length().float_seconds()
  Figures {
    truth: program.ran_by(length).float_seconds() / seconds,
    in_table: recording.threads.sum(thread => thread.ran()).float_seconds() / seconds,
    used: number_before(text, " processors, in ") else panic("{text}"),
    unseen: number_before(text, " processors went to threads that started or ended unseen."),
  }
}

fn number_before(text: Str, words: Str) -> F64? {
  (before, some(_)) = text.cut_text(words) else return none
  before.words().last()?.to_float()
}

fn steady(threads: Size) -> List<Job> { List.filled(threads, Job { start: 0s, end: 1h }) }

test "a thread for each 30 ms job, two at a time, uses two processors" {
  jobs = List.filled_by(134, job => Job { start: 30ms * (job / 2), end: 30ms * (job / 2 + 1) })
  figures = watch(Program { jobs }, 2s)
  expect 1.8 <= figures.used <= 2.1
  expect figures.unseen is some(unseen) and unseen > 1.5
}

test "two threads that compute all the time use two processors, and none of it is unseen" {
  figures = watch(Program { jobs: steady(2) }, 2s)
  expect 1.9 <= figures.used <= 2.1
  expect figures.unseen is none
}

test "child processes aren't counted" {
  figures = watch(Program { jobs: [], has_children: true }, 1s)
  expect figures.used == 0.0
  expect figures.unseen is none
}

test "the kernel's rounding isn't taken for unseen threads, however short the watch" {
  program = Program {
    jobs: steady(each(1, 2)),
    past_user: each(0s, 9999us),
    past_kernel: each(0s, 9999us),
  }

  expect watch(program, each(1ms, 3ms, 11ms, 50ms, 91ms, 151ms)).unseen is none
}

table Watch     | ms: Int {
  three_windows | 1300
  one_window    | 400
  brief         | 50
  instant       | 10
}

type Few = Int where 0 <= it <= 2
type Tenths = Int where 1 <= it <= 10

// When each job starts and how long it takes, in tenths of the watch.
type Spans = List<(Tenths, Tenths)> where it.size <= 6

data Drawn {
  watch: Watch,
  steady_threads: Few,
  spans: Spans,
  past_user_us: u32,
  past_kernel_us: u32,
  has_children: Bool,
  seed: u64,
}

test "the first lines account for all that a process used, whenever its threads ran" (drawn: Drawn)
    with Random = FakeRandom { seed: drawn.seed } {
  set_time_limit(120s)
  tenth = 1ms * drawn.watch.ms / 10
  jobs = drawn.spans.map(((at, length)) => Job { start: tenth * at, end: tenth * (at + length) })
  program = Program {
    jobs: steady(drawn.steady_threads) + jobs,
    past_user: 1us * drawn.past_user_us,
    past_kernel: 1us * drawn.past_kernel_us,
    has_children: drawn.has_children,
  }

  figures = watch(program, 1ms * drawn.watch.ms)
  half_a_digit = 0.005_001
  expect figures.used >= figures.in_table - half_a_digit

  // The kernel's total may be 20 ms out, and each thread's last millisecond may come too late.
  // That can also hide as much again, which can't be told from rounding.
  error = F64(20 + program.jobs.size) / F64(drawn.watch.ms)
  expect -2.0 * error - half_a_digit <= figures.used - figures.truth <= error + half_a_digit

  missing = figures.truth - figures.in_table
  match figures.unseen {
    some(unseen) => expect unseen >= 0.1 and (unseen - missing).abs() <= error + half_a_digit
    none => expect missing < max(0.1, error) + error
  }

  if jobs.is_empty() { expect figures.unseen is none }
}
