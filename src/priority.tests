// These tests watch simulated threads whose priority may be above the watcher's. Such threads keep
// it from sampling while they run, so what it sees of them can be anything.
import clock { FakeRandom }
import sockets { FakeSignals }
import system { FakeDisk }
import tasks
import ./made_up_proc {
  Policy, Scheduling, fifo, record_for, show, show_on_futex, show_watcher, start_process,
  start_thread,
}
import ./report

with Fs, Disk, FileInfo, FileControl = FakeDisk.new(), Signals = FakeSignals.new()

const nothing = "In all, nothing shows that any thread can go."
const finding = "outranks the watcher"
const warning = "at a higher priority"

// Threads 71 and 72 seem to take turns of 10 ms for a second, and perhaps to wait for a mutex.
// `settings` gives the watcher's and then each thread's, for a time into the watch.
fn report_on_turns(has_mutex: Bool, settings: fn(Duration) -> [Scheduling; 3]) -> Text {
  start_process()
  for id in 71..=72 { start_thread(id) }
  show_turn(0, has_mutex, settings(0s))
  ((recording, ending), _) = tasks.all(
    () => record_for(1s),
    () => {
      for turn in 1..100 {
        expect tasks.sleep(10ms) is :woke
        show_turn(turn, has_mutex, settings(10ms * turn))
      }
    },
  )

  report.write(70, recording, ending, false)
}

fn show_turn(turn: Int, has_mutex: Bool, settings: [Scheduling; 3]) {
  show_watcher(settings[0])
  for number in 0..2 {
    (id, ran) = (71 + number, 5ms * turn)
    if has_mutex { show_on_futex(id, ran, 0x4040) }
    state = if turn % 2 == number { "R" } else { "S" }
    show(id, state, ran, "futex_do_wait", scheduling: settings[1 + number])
  }
}

test "real-time threads are compared only if the watcher's priority is higher"
    with Random = FakeRandom { seed: 1 } {
  (watcher, is_higher) = each((Scheduling {}, false), (fifo(10), false), (fifo(20), true))
  text = report_on_turns(false, _ => [watcher, fifo(10), fifo(10)])
  expect text.contains("Group 1: ") == is_higher
  expect (text.count(finding), text.count(warning)) == if is_higher { (0, 0) } else { (2, 1) }
  expect text.lines().last()
    == if is_higher { "In all, at least 1 of 3 threads can go." } else { nothing }
}

// Few values are drawn, so that ties are common.
type Pick = Int where 0 <= it <= 2
data Setting { policy: Policy, level: Pick, nice: Pick }

fn Setting.scheduling(self) -> Scheduling {
  Scheduling { policy: @policy, level: [1, 10, 99][@level], nice: [-20, 0, 19][@nice] }
}

// The kernel runs a thread with a deadline ahead of every real-time priority.
fn real_time_level(scheduling: Scheduling) -> Int? {
  match scheduling.policy {
    :fifo | :round_robin => scheduling.level
    :deadline => 100
    :other | :batch | :idle => none
  }
}

fn outranks(thread: Scheduling, watcher: Scheduling) -> Bool {
  match (real_time_level(thread), real_time_level(watcher)) {
    (some(_), none) => true
    (some(its), some(own)) => not (own > its)
    (none, some(_)) => false
    (none, none) =>
      thread.nice < watcher.nice or (watcher.policy is :idle and thread.policy is not :idle)
  }
}

type Tenths = Int where 0 <= it <= 7

// Thread 72 has its setting for at least 300 ms, from `start`. Otherwise it has the lowest there
// is, as thread 71 does throughout.
data Drawn {
  watcher: Setting,
  thread: Setting,
  start: Tenths,
  is_kept: Bool,
  has_mutex: Bool,
  seed: u64,
}

const lowest = Scheduling { policy: :idle, nice: 19 }

test "no thread is blamed or let go just if one outranked the watcher, however and whenever" (
  drawn: Drawn,
) with Random = FakeRandom { seed: drawn.seed } {
  set_time_limit(120s)
  (watcher, thread) = (drawn.watcher.scheduling(), drawn.thread.scheduling())
  start = 100ms * drawn.start
  text = report_on_turns(drawn.has_mutex, time => {
    is_set = time >= start and (drawn.is_kept or time < start + 300ms)
    [watcher, lowest, if is_set { thread } else { lowest }]
  })

  is_outranked = outranks(thread, watcher)
  expect text.contains("Group 1: ") != is_outranked
  expect text.ends_with("{nothing}\n") == is_outranked
  expect text.contains("Mutex 1: ") == drawn.has_mutex
  expect (text.count(finding), text.count(warning)) == if is_outranked { (1, 1) } else { (0, 0) }
}

test "a watcher whose own priority is lowered during the watch is outranked from then on" {
  text = report_on_turns(each(false, true), time => {
    [fifo(if time < 700ms { 20 } else { 5 }), fifo(10), fifo(10)]
  })

  expect text.count(finding) == 2 and text.ends_with("{nothing}\n")
}
