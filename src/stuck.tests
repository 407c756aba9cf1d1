// These tests watch a simulated process in which a mutex is waited for from start to end.
import sim
import sockets { FakeSignals }
import system { FakeDisk }
import tasks
import ./made_up_proc { record_for, show, show_on_futex, start_process, start_thread }
import ./report

with Fs, Disk, FileInfo, FileControl = FakeDisk.new(), Signals = FakeSignals.new()

fn is_called_stuck(length: Duration, script: fn()) -> Bool {
  start_process()
  start_thread(71)
  show_on_futex(71, 0s, 0x4040)
  ((recording, ending), _) = tasks.all(() => record_for(length), script)
  text = report.write(70, recording, ending, false)
  expect text.contains("Mutex 1: 0x4040 ")
  text.contains("stuck")
}

fn wait(length: Duration) { expect tasks.sleep(length) is :woke }

test "it takes a watch of a second" {
  expect is_called_stuck(1s, () => {})
  expect not is_called_stuck(990ms, () => {})
}

type Move = runs_unseen | is_busy_for_a_while | ends

// Neither time is near the end of a window. These watches are too short for their second halves to
// make a mutex stuck.
test "the last second is measured from the end of the watch, whatever a waiter last did" {
  (time, is_stuck) = each((700ms, true), (800ms, false))
  move = each(Move.all)
  expect is_stuck == is_called_stuck(1770ms, () => {
    wait(100ms)
    show_on_futex(70, 90ms, 0x4040)  // With no work done, it could be taken for starved.
    wait(time - 100ms)
    match move {
      :runs_unseen => show_on_futex(70, 90ms + 1us, 0x4040)
      :is_busy_for_a_while => {
        show(70, "R", 90ms)
        wait(30ms)
        show_on_futex(70, 90ms, 0x4040)
      }
      :ends => show(70, "Z", 90ms)
    }
  })
}

test "a waiter that started in the last second ran in it" {
  (time, is_stuck) = each((200ms, true), (1200ms, false))
  expect is_stuck == is_called_stuck(1770ms, () => {
    wait(time)
    start_thread(72)
    show_on_futex(72, 0s, 0x4040)
  })
}

// Threads 71 to 77 wait for a mutex that's never let go, whatever else the script does.
fn report_on_hang(length: Duration, script: fn()) -> Text {
  start_process()
  for id in 71..=77 { start_waiting(id) }
  ((recording, ending), _) = tasks.all(() => record_for(length, mean_gap: 10ms), script)
  report.write(70, recording, ending, false)
}

fn start_waiting(id: Int) {
  start_thread(id)
  show_on_futex(id, 0s, 0x4040)
}

const nothing = "In all, nothing shows that any thread can go."
const hung = "{nothing} 1 mutex is stuck."

test "a mutex is stuck though an earlier waiter runs elsewhere" {
  expect hung
    == report_on_hang(10s, () => {
      for step in 1..100 {
        wait(100ms)
        if step >= 10 { show(71, "R", 100ms * (step - 10)) }
      }
    })
      .lines()
      .last()
}

test "a mutex is stuck though new waiters keep arriving" {
  expect hung
    == report_on_hang(10s, () => {
      for id in 78..97 {
        wait(500ms)
        start_waiting(id)
      }
    })
      .lines()
      .last()
}

test "a mutex is stuck though the process ends during the watch" {
  expect hung
    == report_on_hang(10s, () => {
      wait(5s)
      for id in 70..=77 { show(id, "Z", 0s) }
    })
      .lines()
      .last()
}

test "a watch that's too short to call it stuck calls none of its waiters spare" {
  text = report_on_hang(900ms, () => {})
  expect text.ends_with("none of its waiters was shown to be spare.\n\n{nothing}\n")
}

// A holder that takes the mutex again at once wakes each waiter in turn, for too short a time to be
// seen busy. If only some wake, signals may have done it.
test "a mutex whose waiters wake between samples isn't stuck, and has spare ones if they all do" {
  (waking, advice) =
    each((7, "at least 6 of its waiters are spare"), (6, "none of its waiters was shown"))
  text = report_on_hang(3s, () => {
    for step in 1..30 {
      wait(100ms)
      show_on_futex(71 + step % waking, 1us * step, 0x4040)
    }
  })

  expect text.contains("  Advice:    {advice}")
}

test "the second half goes by the time, though the first had far fewer samples" {
  (leaves, is_stuck) = each((1900ms, true), (2100ms, false))
  text = report_on_hang(4s, () => {
    sim.set_max_delay(5ms)
    _ = tasks.sleep(1500ms)
    sim.set_max_delay(0s)
    wait(leaves - 1500ms)
    for step in 0..19 {
      show(71, "R", 100ms * step)
      wait(100ms)
    }
  })

  expect text.contains("stuck") == is_stuck
}
