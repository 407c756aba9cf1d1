// These tests change a simulated /proc between one read and the next, as a real kernel does. No
// simulated time passes within a sample, so a task couldn't do that.
import clock { FakeRandom }
import sockets { FakeSignals }
import system { At, FakeDisk, FileAccess, OpenFile, OpenMode }
import ./made_up_proc { record_for, show, show_total, start_process, start_thread }
import ./recording { Thread, Wait }
import ./totals

with Fs, Disk, FileInfo, FileControl = FakeDisk.new(), Signals = FakeSignals.new()

// This stands between the sampler and the files that it keeps open.
type Kernel {
  busy_reads: Int = 0,  // Thread 71 is busy for this many reads at the start of each sample.
  busy_reads_left: Int = 0,

  // This many threads, from 71 up, take a sample each in turn. A turn lasts from the first read of
  // its thread until three more files have been read.
  brief_workers: Int = 0,
  samples: Int = 0,
  reads_into_turn: Int? = none,

  last_read: MonotonicTime? = none,

  // After this many reads, threads 70 to 73 each gain 10 ms at once, as at a tick of the timer.
  reads_until_tick: Int = Int.max_value(),

  reads_until_exit: Int = Int.max_value(),
  reuses_ids: Bool = false,  // After the exit, other threads are at the same paths.
  is_reading_watcher: Bool = false,
}

fn Kernel.show_brief_turn(edit self, edit stat: [u8]) {
  @reads_into_turn = @reads_into_turn.map(reads => reads + 1)
  start = "{71 + @samples % @brief_workers} (worker) "
  if not stat.starts_with(start) { return }

  reads = @reads_into_turn else 0
  @reads_into_turn = reads
  if reads <= 3 { stat[start.size] = 'R' }
}

Kernel is Disk {
  fn read_at(edit self, file: OpenFile, at: Int, edit into: [u8]) -> Disk.read_at {
    result = Disk.read_at(file, at, edit into)
    is_watchers = if at == 0 { into.starts_with("99 (turns)") } else { @is_reading_watcher }
    @is_reading_watcher = is_watchers
    if is_watchers { return result }                      // The watcher outlives the process.
    if @reads_until_exit == 0 { return :failed(:other) }  // This is "no such process".

    if replace(edit @last_read, Clock.monotonic()) != Clock.monotonic() {
      @busy_reads_left = @busy_reads
      @samples += 1
      @reads_into_turn = none
    }

    if @brief_workers > 0 and at == 0 { @show_brief_turn(edit into) }

    if @busy_reads_left > 0 and into.starts_with("71 (worker) S") {
      @busy_reads_left -= 1
      into["71 (worker) ".size] = 'R'
    }

    @reads_until_tick -= 1
    if @reads_until_tick == 0 {
      for id in 70..=73 { show(id, "R", 10ms) }
      show_total(40ms)
    }

    @reads_until_exit -= 1
    if @reads_until_exit == 0 and not @reuses_ids {
      Fs.files.retain((path, _) => not path.starts_with("/proc/70/"))
    }

    result
  }

  fn read_at_yielding(
    edit self,
    file: OpenFile,
    at: Int,
    edit into: [u8],
  ) -> Disk.read_at_yielding {
    match @read_at(file, at, edit into) {
      :ok(size) => :ok(size)
      :failed(reason) => :failed(reason)
    }
  }

  forward open,
    open_like,
    open_to_change,
    open_above,
    save_target,
    draft,
    draft_in_turn,
    draft_like,
    create_to_replace,
    publish,
    copy_range,
    write_at,
    sync,
    sync_yielding,
    resize,
    reserve,
    truncate_and_reopen,
    size,
    stat_file,
    lock,
    is_locked,
    sync_parent,
    unlink,
    keep_open,
    free_space,
    close,
    real_path
}

test "a waiter that wakes for a moment isn't busy together with the lock's holder" {
  start_process()
  start_thread(71)
  show(70, "R", 0s)
  (recording, _) = with Disk = Kernel { busy_reads: 1 } { record_for(1s, mean_gap: 20ms) }
  [holder, waiter] = recording.threads else panic("there are two threads")
  expect holder.busy_samples() == recording.samples()
  expect waiter.busy_samples() == 0
  expect waiter.sightings() == recording.samples()
}

test "a sleep that begins during a sample is recorded in it" {
  start_process()
  start_thread(71)
  (recording, _) = with Disk = Kernel { busy_reads: 2 } { record_for(1s, mean_gap: 20ms) }
  expect recording.threads[1].busy_samples() == recording.samples()
  expect recording.threads[1].waits == [Wait { start: 0, end: recording.samples(), cause: :job }]
}

// Each worker's record in a process that also has idle threads, which started later.
fn record_brief_workers(workers: Int, idle: Int, length: Duration) -> List<Thread> {
  start_process()
  for id in 71..=70 + workers + idle { start_thread(id) }
  (recording, _) = with Disk = Kernel { brief_workers: workers } {
    record_for(length, mean_gap: 20ms)
  }

  recording.threads[1..=workers]
}

test "idle threads don't keep a brief turn from being seen, once they're known to be idle" {
  worker = record_brief_workers(1, 20, 1500ms)[0]
  expect worker.activity[1].fleeting.is_empty()
  expect not worker.activity[1].busy.is_empty()
}

// A turn lasts until its second read only if its thread is among the last three of the six.
test "threads that work alike are seen busy alike, whatever their ids and however many are idle"
    with Random = FakeRandom { seed: 1 } {
  for worker in record_brief_workers(6, each(0, 10), 20s) {
    expect 25 <= 100 * worker.busy_samples() / worker.sightings() <= 75
  }
}

// These reads cover the whole watch, from before the threads are found.
test "a tick between any two reads isn't taken for unseen threads" {
  start_process()
  for id in 70..=73 {
    start_thread(id)
    show(id, "R", 0s)
  }

  reads = each(1..=60)
  (recording, _) = with Disk = Kernel { reads_until_tick: reads } { record_for(1ms) }
  expect totals.unseen(recording) is none
  if reads == 1 { expect totals.whole(recording) == 40ms }  // No thread had been found yet.
  if reads == 60 { expect totals.whole(recording) == 0s }
}

// These reads cover finding the two threads, and several samples.
test "a process may end at any read, which isn't a failure, even if its ids are used again" {
  start_process()
  start_thread(71)
  show(70, "R", 0s)
  kernel = Kernel { reads_until_exit: each(1..40), reuses_ids: each(false, true) }
  (recording, ending) = with Disk = take kernel { record_for(10s) }
  expect ending == :process_ended
  expect recording.length() < 500ms
}

test "a process has ended if the kernel answers \"no such process\" for its path too" {
  start_process()
  Fs.stat_path.answer_next(:failed(:other))

  // It ends just before its threads are listed, by path.
  (_, ending) = with Disk = Kernel { reads_until_exit: 3 } { record_for(10s) }
  expect ending == :process_ended
}
