// This test acts out a process whose mutex may never be let go, whatever else happens in it.
import clock { FakeRandom }
import sockets { FakeSignals }
import system { FakeDisk }
import tasks
import ./made_up_proc { record_for, show, show_ending, show_on_futex, start_process, start_thread }
import ./report

with Fs, Disk, FileInfo, FileControl = FakeDisk.new(), Signals = FakeSignals.new()

type End =
  | outlives_watch
  | vanishes
  | is_killed_slowly  // One thread is still queued, and another has much memory to free.
  | dumps_core
  | has_unkillable_holder
  | exits_while_queued  // The main thread has killed the rest, but doesn't get to end at once.

// What threads other than the three that wait from the start do, at a step of the watch.
type Event =
  | arrives
  | is_signaled  // It wakes, and is waiting again before a sample can see that.
  | gets_it_and_works
  | gets_it_and_ends

// A watch has 40 steps, of which the last two are for the process's end. The events leave out those
// around the middle, so the later ones are in both the second half and the last second.
type Step = Int where 2 <= it <= 33
type Events = List<(Step, Event)> where it.size <= 4

data Drawn { is_long: Bool, events: Events, end: End, seed: u64 }

fn step_of(drawn: Step) -> Int {
  if drawn < 20 { drawn - 1 } else { drawn + 2 }
}

// Thread 70 holds the mutex, and 71 to 73 wait for it. Each event has a thread of its own, from 74.
fn act_out(drawn: Drawn, step_length: Duration) {
  var live: List<Int> = [70, 71, 72, 73]
  for index, (_, event) in drawn.events {
    if event is not :arrives { live.push(74 + index) }
  }

  for step in 1..=38 {
    expect tasks.sleep(step_length) is :woke
    for index, (at, event) in drawn.events {
      (id, since) = (74 + index, step - step_of(at))
      match event {
        :arrives => if since == 0 {
          start_waiting(id)
          live.push(id)
        }
        :is_signaled => if since == 0 { show_on_futex(id, 1us, 0x4040) }
        :gets_it_and_works => if since >= 0 { show(id, "R", step_length * since) }
        :gets_it_and_ends => if since == 0 {
          show(id, "Z", 0s)
          live.retain(other => other != id)
        }
      }
    }
  }

  end_process(drawn.end, live)
}

fn end_process(end: End, live: [Int]) {
  if end is :outlives_watch { return }
  for id in live { show(id, "Z", 0s) }
  match end {
    :outlives_watch | :vanishes => {}
    :is_killed_slowly => {
      show_ending(70, "R", 0s, :killed)
      show_ending(71, "R", 40ms, :exiting)
    }
    :dumps_core => for id in 70..=73 { show_ending(id, "D", 1us, :signaled) }
    :has_unkillable_holder => show_ending(70, "D", 0s, :killed)
    :exits_while_queued => {
      show(70, "R", 1us)
      expect tasks.sleep(20ms) is :woke
      show(70, "Z", 1us)
    }
  }
}

fn start_waiting(id: Int) {
  start_thread(id)
  show_on_futex(id, 0s, 0x4040)
}

test "a mutex that's never let go in the second half has no spare waiters, and any other has" (
  drawn: Drawn,
) with Random = FakeRandom { seed: drawn.seed } {
  set_time_limit(120s)
  start_process()
  for id in 71..=73 { start_waiting(id) }
  for index, (_, event) in drawn.events {
    if event is not :arrives { start_waiting(74 + index) }
  }

  length = if drawn.is_long { 2120ms } else { 960ms }
  ((recording, ending), _) =
    tasks.all(() => record_for(length, mean_gap: length / 400), () => act_out(drawn, length / 40))
  text = report.write(70, recording, ending, false)

  was_let_go = drawn.events.any(((at, event)) => {
    at >= 20 and event is :gets_it_and_works | :gets_it_and_ends
  })

  was_signaled = drawn.events.any(((at, event)) => at >= 20 and event is :is_signaled)
  expect text.contains("Mutex 1: 0x4040 ")
  expect text.contains("it's stuck") == (drawn.is_long and not was_let_go and not was_signaled)
  expect text.contains("In all, at least ") == was_let_go
}
