// These tests watch a simulated process whose threads the kernel may refuse to show.
import sockets { FakeSignals }
import system { FakeDisk }
import tasks
import ./made_up_proc { record_for, show, show_on_futex, start_process, start_thread, stat_line }
import ./report

with Fs, Disk, FileInfo, FileControl = FakeDisk.new(), Signals = FakeSignals.new()

const notice = "takes the right to debug the process"

fn deny(id: Int) {
  for file in ["syscall", "personality"] { Fs.denied.push("/proc/70/task/{id}/{file}") }
}

fn report_on_watch() -> Text {
  (recording, ending) = record_for(1s)
  report.write(70, recording, ending, false)
}

fn refusals() -> Int { Fs.read.calls.count(call => call.result is :failed(:denied)) }

// Another user's wait channels are hidden too. One's own aren't, though a policy forbids debugging.
test "I'm told once what right it takes, and the kernel only has to refuse once" {
  start_process()
  wchan = each("0", "futex_do_wait")
  for id in 70..=73 {
    start_thread(id)
    show_on_futex(id, 0s, 0x4040)
    show(id, "S", 0s, wchan)
    deny(id)
  }

  text = report_on_watch()
  expect text.count(notice) == 1
  expect not text.contains("0x4040")
  expect refusals() == 1
}

test "I'm told if the right is lost during the watch" {
  start_process()
  show_on_futex(70, 0s, 0x4040)
  (text, _) = tasks.all(report_on_watch, () => {
    _ = tasks.sleep(700ms)
    deny(70)
    show(70, "S", 1us, "0")
  })

  expect text.count(notice) == 1
}

test "a thread that has woken or gone isn't a refusal" {
  start_process()
  show(70, "S", 0s, each("0", "futex_do_wait"))
  if each(false, true) {
    Fs.write_file("/proc/70/task/70/syscall", "running\n")
    Fs.write_file("/proc/70/task/70/personality", "00000000\n")
  }

  expect not report_on_watch().contains(notice)
}

// It may be a zombie by now, or asleep while it closes its files.
test "nor is one that's ending, even the first, and the others' futexes are still shown" {
  start_process()
  show(70, "S", 0s, each("0", "futex_do_wait"))
  ending = stat_line(70, "main", each("Z", "D"), threads: 2).replace("4194368", "4194372")
  Fs.write_file("/proc/70/task/70/stat", ending)
  deny(70)
  start_thread(71)
  show_on_futex(71, 0s, 0x4040)

  text = report_on_watch()
  expect not text.contains(notice)
  expect text.contains("futex 0x4040")
}
