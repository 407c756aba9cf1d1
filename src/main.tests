// These tests run the real main on a simulated machine, whose /proc is made of plain files.
import sim
import tasks
import server/scenarios { CommandResult, run_command, start_command, write_file }
import ./made_up_proc { stat_line, total_line }

fn write_status(id: Int, allowed: Str) {
  write_file("/proc/70/task/{id}/status", "Tgid:\t70\nCpus_allowed_list:\t{allowed}\n")
  write_file("/proc/{id}/status", "Tgid:\t70\nCpus_allowed_list:\t{allowed}\n")
}

fn add_thread(id: Int, name: Str, state: Str) {
  write_file("/proc/70/task/{id}/stat", stat_line(id, name, state))
  write_file("/proc/70/task/{id}/schedstat", "1000 0 1\n")
  write_status(id, "0-7")
}

// Process 70 starts with one sleeping thread.
fn with_process(scene: fn()) {
  scenarios.run(main, autostart: false, () => {
    write_file("/sys/devices/system/cpu/online", "0-3\n")
    write_file("/proc/70/stat", total_line(0s))
    write_file("/proc/self/stat", stat_line(99, "turns", "R"))
    add_thread(70, "audio", "S")
    scene()
  })
}

test "lists each thread, given the id of any of them" with scenarios {
  with_process(() => {
    add_thread(71, "red\u{1b}[31m", "R")
    output = run_command("{each(70, 71)} --for 1s").stdout
    expect output.starts_with("Watched process 70 for 1.0 s: 2 threads used ")
    expect output.contains("    70  audio       0%   0%      0%     4  -          seldom busy\n")
    expect output.contains(
      "    71  red\u{fffd}[31m  100%   0%    100%     4  -          mostly waiting"
    )
  })
}

test "the first line includes threads that were too short-lived to be found" with scenarios {
  with_process(() => {
    sim.set_max_delay(0s)
    command = start_command("70")
    _ = tasks.sleep(5s)
    write_file("/proc/70/stat", total_line(19s, 1s))
    expect command.wait_for_exit(6s) == 0
    lines = command.stdout().lines()
    expect lines[0].contains(" used 2.00 processors, ")
    expect lines[1] == "Of that, 2.00 processors went to threads that started or ended unseen."
  })
}

test "a thread that's pinned for part of the watch is confined" with scenarios {
  with_process(() => {
    add_thread(71, "worker", "R")
    command = start_command("70 --for 3s")
    _ = tasks.sleep(1s)
    write_status(71, "3-7")  // Only processor 3 is online.
    _ = tasks.sleep(1s)
    write_status(71, "0-7")
    expect command.wait_for_exit(2s) == 0
    expect command.stdout().contains("1  -          confined to one processor")
  })
}

test "names a sleeper's futex, if the kernel shows its address" with scenarios {
  with_process(() => {
    write_file("/proc/70/task/70/wchan", each("futex_wait_queue", "rt_mutex_schedule"))
    expect run_command("70 --for 1s").stdout.contains("  some futex  ")
    write_file("/proc/70/task/70/syscall", "202 0x4040 0x80 0x2")
    expect run_command("70 --for 1s").stdout.contains("  futex 0x4040  ")

    // This thread's system call can't be read, though the first one's can.
    add_thread(71, "worker", "S")
    write_file("/proc/70/task/71/wchan", "futex_wait_queue")
    expect run_command("70 --for 1s").stdout.contains("  some futex  ")
  })
}

test "a thread that goes from a futex to a timer between two reads isn't on futex 0x0"
    with scenarios {
  with_process(() => {
    write_file("/proc/70/task/70/wchan", "futex_do_wait")
    write_file("/proc/70/task/70/syscall", "230 0x0 0x0 0x7f9bb4e52e80 0x0")  // clock_nanosleep
    expect run_command("70 --for 1s").stdout.contains("  some futex  ")
  })
}

fn samples_taken(options: Str) -> Int {
  summary = run_command("70 {options}").stdout.lines()[0]
  summary.trim_suffix(" samples.").words().last()?.replace(",", "").to_int() else panic("{summary}")
}

// The simulated clock rounds each wait up to a whole millisecond.
test "samples every 2 ms for 10 s, unless it's told otherwise" with scenarios {
  with_process(() => {
    sim.set_max_delay(0s)
    expect 3700 <= samples_taken("") <= 4200
    expect 420 <= samples_taken("--every 20ms") <= 560
  })
}

test "the watch ends on time, though the next sample is far off" with scenarios {
  with_process(() => {
    output = run_command("70 --for 1s --every 1m --window 10m").stdout
    expect output.starts_with("Watched process 70 for 1.0 s: ")
  })
}

test "lists the pairs only if it's asked to" with scenarios {
  with_process(() => {
    expect not run_command("70 --for 1s").stdout.contains("VERDICT")
    expect run_command("70 --for 1s --pairs").stdout.contains("VERDICT")
  })
}

test "a signal ends the watch with a report" with scenarios {
  with_process(() => {
    command = start_command("70")
    _ = tasks.sleep(1200ms)
    command.signal(each(:int, :term))
    expect command.wait_for_exit(1s) == 0
    expect command.stdout().starts_with("Watched process 70 for 1.2 s, until interrupted: ")
  })
}

const warning_and_total = "as on a busy machine or with very short turns.\n"
  + "\nIn all, nothing shows that any thread can go.\n"

test "the total comes after the warnings, however the watch ends" with scenarios {
  with_process(() => {
    sim.set_max_delay(0s)  // Late reads would leave too few samples for a warning.
    for id in 71..=86 { add_thread(id, "worker", "R") }
    command = start_command("70 --for 4s --every 20ms{each("", " --pairs")}")
    _ = tasks.sleep(3s)
    ending = each("", ", until interrupted", ", until it ended")
    if ending.contains("interrupted") { command.signal(:int) }
    if ending.contains("ended") {
      for id in 70..=86 { add_thread(id, "worker", "Z") }
    }

    expect command.wait_for_exit(2s) == 0
    expect command.stdout().contains(" s{ending}: 17 threads used ")
    expect command.stdout().ends_with(warning_and_total)
  })
}

test "a process is running, though its first thread has ended and the next was missed"
    with scenarios {
  with_process(() => {
    write_file("/proc/70/task/70/stat", stat_line(70, "audio", "Z", threads: 2))
    expect run_command("70 --for 1s").stdout.starts_with("Watched process 70 for 1.0 s: ")
  })
}

fn refused(message: Str) -> CommandResult {
  CommandResult { exit_code: 2, stderr: "turns: {message}\n" }
}

test "says why a process can't be watched" with scenarios {
  with_process(() => {
    expect run_command("99") == refused("no running process has the id 99")
    add_thread(70, "audio", "Z")
    expect run_command("70") == refused("no running process has the id 70")
    add_thread(70, "audio", "?")
    expect run_command("70") == refused("/proc/70/task/70/stat isn't in the format that Linux uses")
  })
}

test "a kernel without scheduler counters isn't taken for a process that ended" with scenarios {
  with_process(() => {
    write_file("/proc/70/task/71/stat", "71 (audio) S 1 70")
    expect run_command("70") == refused("\"/proc/70/task/71/schedstat\": no such file or folder")
  })
}

test "refuses a command line that makes no sense" with scenarios {
  with_process(() => {
    line = each("", "0", "x", "70 --for 0s", "70 --every 0s", "70 --every 100ms")
    expect run_command(line).exit_code == 2
  })
}
