// These tests watch simulated threads whose priority may be above the watcher's. Such threads keep
// it from sampling while they run, so what it sees of them can be anything.
import clock { FakeRandom }
import sockets { FakeSignals }
import system { FakeDisk }
import tasks
import ./made_up_proc {
  Scheduling, fifo, record_for, show, show_on_futex, show_watcher, start_process, start_thread,
}
import ./report

with Fs, Disk, FileInfo, FileControl = FakeDisk.new(), Signals = FakeSignals.new()

const nothing = "In all, nothing shows that any thread can go."
const finding = "outranks the watcher"
const warning = "at a higher priority"

// Threads 71 and 72 seem to take turns of 10 ms for a second, and perhaps to wait for a mutex.
// `settings` gives the watcher's and then each thread's, for a time into the watch.
fn report_on_turns(has_mutex: Bool, settings: fn(Duration) -> [Scheduling; 3]) -> Text {
  start_process()
  for id in 71..=72 { start_thread(id) }
  show_turn(0, has_mutex, settings(0s))
  ((recording, ending), _) = tasks.all(
    () => record_for(1s),
    () => {
      for turn in 1..100 {
        expect tasks.sleep(10ms) is :woke
        show_turn(turn, has_mutex, settings(10ms * turn))
      }
    },
  )

  report.write(70, recording, ending, false)
}

fn show_turn(turn: Int, has_mutex: Bool, settings: [Scheduling; 3]) {
  show_watcher(settings[0])
  for number in 0..2 {
    (id, ran) = (71 + number, 5ms * turn)
    if has_mutex { show_on_futex(id, ran, 0x4040) }
    state = if turn % 2 == number { "R" } else { "S" }
    show(id, state, ran, "futex_do_wait", scheduling: settings[1 + number])
  }
}

test "real-time threads are compared only if the watcher's priority is higher"
    with Random = FakeRandom { seed: 1 } {
  (watcher, is_higher) = each((Scheduling {}, false), (fifo(10), false), (fifo(20), true))
  text = report_on_turns(false, _ => [watcher, fifo(10), fifo(10)])
  expect text.contains("Group 1: ") == is_higher
  expect (text.count(finding), text.count(warning)) == if is_higher { (0, 0) } else { (2, 1) }
  expect text.lines().last()
    == if is_higher { "In all, at least 1 of 3 threads can go." } else { nothing }
}
