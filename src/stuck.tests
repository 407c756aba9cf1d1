// These tests watch a simulated process in which thread 71 waits for a mutex from start to end.
import sockets { FakeSignals }
import system { FakeDisk }
import tasks
import ./made_up_proc { record_for, show, show_on_futex, start_process, start_thread }
import ./report

with Fs, Disk, FileInfo, FileControl = FakeDisk.new(), Signals = FakeSignals.new()

fn is_called_stuck(length: Duration, script: fn()) -> Bool {
  start_process()
  start_thread(71)
  show_on_futex(71, 0s, 0x4040)
  ((recording, ending), _) = tasks.all(() => record_for(length), script)
  text = report.write(70, recording, ending, false)
  expect text.contains("Mutex 1: 0x4040 ")
  text.contains("stuck")
}

fn wait(length: Duration) { expect tasks.sleep(length) is :woke }

test "it takes a watch of a second" {
  expect is_called_stuck(1s, () => {})
  expect not is_called_stuck(990ms, () => {})
}

type Move = runs_unseen | is_busy_for_a_while | ends

// Neither time is near the end of a window.
test "the last second is measured from the end of the watch, whatever a waiter last did" {
  (time, is_stuck) = each((1200ms, true), (1300ms, false))
  move = each(Move.all)
  expect is_stuck == is_called_stuck(2270ms, () => {
    wait(100ms)
    show_on_futex(70, 90ms, 0x4040)  // With no work done, it could be taken for starved.
    wait(time - 100ms)
    match move {
      :runs_unseen => show_on_futex(70, 90ms + 1us, 0x4040)
      :is_busy_for_a_while => {
        show(70, "R", 90ms)
        wait(30ms)
        show_on_futex(70, 90ms, 0x4040)
      }
      :ends => show(70, "Z", 90ms)
    }
  })
}

test "a waiter that started in the last second ran in it" {
  (time, is_stuck) = each((700ms, true), (1700ms, false))
  expect is_stuck == is_called_stuck(2270ms, () => {
    wait(time)
    start_thread(72)
    show_on_futex(72, 0s, 0x4040)
  })
}
