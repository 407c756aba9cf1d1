// Samples a process's threads at irregular intervals, to make a Recording.
import sockets { SignalQueue }
import tasks
import ./process { Look, Probe, Process }
import ./procfs { Counters, Priority, State }
import ./recording { Activity, Recording, Span, Thread, Window }
import ./standing { min_expected_overlaps, outranks }

// On a processor that has no timer tick, a running thread's count is only updated this often.
const max_counter_lag = 1s

pub data Schedule { length: Duration, window: Duration, mean_gap: Duration }

pub type Ending = finished | process_ended | interrupted

// A live thread, and what has been seen of it in the current window.
type Watched {
  probe: Probe,
  index: Size,  // Its position among the recording's threads.
  at_window_start: Counters,
  latest: Counters,
  has_run: Bool = false,     // It may have run since the sample before the latest.
  is_stalled: Bool = false,  // It's busy, but its count has stood still since then.
  state: State = :asleep,
  samples_alive: Size = 0,
  busy: List<Size> = [],
  fleeting: List<Size> = [],
  was_idle: Bool = false,
  sleep: Sleep? = none,
}

// The sleep that a thread is in. It's the same one for as long as the thread's `ran` stands still.
type Sleep { ran: Duration, samples: Size = 0, look: Look = Look {} }

type Sampler {
  process: read Process,
  watched: List<Watched> = [],
  recording: Recording,
  total_samples: Size = 0,
  second_half: Deque<Duration> = Deque(),  // The time of each sample in that half of the watch.
  last_going_on: Size = 0,  // The last sample to show that the process wasn't ending.
  ran_before_watch: Duration,
  start: MonotonicTime,
  priority: Priority,  // The watcher's own, when it was last read.

  // When the last window's final sample was taken. The counters keep running while the threads are
  // listed again, so that time has to belong to the next window.
  window_start: MonotonicTime,

  counters_read: MonotonicTime,  // No thread's latest counters are older than this.
}

// Any signal in the queue ends the watch early.
pub fn record(process: Process, schedule: Schedule, signals: SignalQueue) -> (Recording, Ending) {
  start = Clock.monotonic()
  deadline = start + schedule.length
  ran_before_watch = process.time_run() else return (Recording(), :process_ended)
  var sampler = Sampler {
    process,
    recording: Recording(),
    ran_before_watch,
    start,
    priority: process.watcher_priority(),
    window_start: start,
    counters_read: start,
  }

  sampler.find_new_threads()
  sampler.read_total()
  sampler.recording.ran_before_sampling = sampler.recording.ran

  loop {
    if sampler.watched.is_empty() and process.has_ended() {
      return (sampler.finish(), :process_ended)
    }

    is_interrupted = sampler.record_window(schedule, deadline, signals)
    if is_interrupted or sampler.window_start >= deadline {
      return (sampler.finish(), if is_interrupted { :interrupted } else { :finished })
    }

    sampler.find_new_threads()
  }
}

fn Sampler.finish(take self) -> Recording {
  @check_waiters_scheduling()
  @recording.halfway = @total_samples - @second_half.size

  // A thread that ends its process runs until it has killed the others. That can show in the
  // sample that it's done in, and in the next.
  if @watched.all(thread => @process.is_doomed(thread.probe)) {
    @recording.samples_ending = @total_samples - max(@last_going_on - 1, 0)
  }

  @recording
}

// This is called after the threads' first counters are read, and before their last. So all that the
// total gains in between is in their counters too, unless it went to a thread that wasn't watched.
fn Sampler.read_total(edit self) {
  total = @process.time_run() else return

  // Older kernels show a total of 0 for a process that's just being reaped.
  @recording.ran = max(@recording.ran, total - @ran_before_watch)
}

fn Sampler.find_new_threads(edit self) {
  known = Set.of(@watched.map(thread => thread.probe.id))
  for id in @process.thread_ids() {
    if known.has(id) { continue }
    var probe = @process.probe(id) else continue
    if @process.state(edit probe) is :ended { continue }
    name = @process.name(id) else continue
    fewest_processors = @process.usable_processors(id) else continue
    priority = @process.priority(probe) else continue
    counters = @process.counters(edit probe) else continue

    index = @recording.threads.size
    @recording.threads.push(Thread {
      id,
      name,
      life: Span { start: @total_samples, end: @total_samples },
      fewest_processors,
      outranks_watcher: outranks(priority, @priority),
      last_ran: @window_start - @start,
    })

    @watched.push(Watched { probe, index, at_window_start: counters, latest: counters })
  }
}

// Returns whether a signal cut the window short.
fn Sampler.record_window(
  edit self,
  schedule: Schedule,
  deadline: MonotonicTime,
  signals: SignalQueue,
) -> Bool {
  end = min(Clock.monotonic() + schedule.window, deadline)
  var samples: Size = 0
  loop {
    time_left = max(deadline - Clock.monotonic(), 0s)
    is_interrupted = pause(min(random_gap(schedule.mean_gap), time_left), signals)
    @take_sample(samples)
    now = Clock.monotonic()
    samples += 1
    @record_who_ran(now - @start)
    @look_at_one_sleeper()
    for position in 0..@watched.size { @record_wait(position, @total_samples) }
    @check_busy_scheduling()
    @record_time(now - @start)
    if @is_going_on() { @last_going_on = @total_samples }
    @total_samples += 1

    if is_interrupted or now >= end or @watched.all(thread => thread.state is :ended) {
      @close_window(Window { length: now - @window_start, samples })
      @window_start = now
      return is_interrupted
    }
  }
}

// Exponential gaps make every instant equally likely to be sampled, so the samples can't fall into
// step with a program that has a rhythm of its own.
fn random_gap(mean: Duration) -> Duration {
  steps = 1 << 32
  uniform = F64(Random.below(steps) + 1) / F64(steps)
  Duration.from_float_seconds(-uniform.ln() * mean.float_seconds()) else forever
}

// Returns whether a signal came. A wait of over a millisecond is rounded up to whole ones, so the
// fraction is slept separately.
fn pause(gap: Duration, signals: SignalQueue) -> Bool {
  whole = gap.round_down(1ms)
  signals.next(wait: whole) is not none or tasks.sleep(gap - whole) is not :woke
}

fn Sampler.take_sample(edit self, sample: Size) {
  // The states are read back to back, to come as near as possible to one instant.
  for edit thread in @watched {
    // This stands if it ends, since that takes running.
    thread.has_run = thread.state is not :ended
    if thread.state is not :ended { thread.state = @process.state(edit thread.probe) }
    if thread.state is not :ended { thread.samples_alive += 1 }
  }

  // A lock can still change hands between two reads, and a waiter can wake only to find it taken.
  // Both look like overlap, and neither lasts, so a thread has to be busy at a second read too.
  for edit thread in @watched {
    if thread.state is not :busy { continue }
    thread.state = @process.state(edit thread.probe)
    if thread.state is :busy { thread.busy.push(sample) } else { thread.fleeting.push(sample) }
  }

  @read_total()
  last_read = replace(edit @counters_read, Clock.monotonic())
  for edit thread in @watched {
    if thread.state is :ended { continue }
    match @process.counters(edit thread.probe) {
      some(now) if is_same_thread(thread.latest, now, Clock.monotonic() - last_read) => {
        // A busy thread's count may be behind.
        thread.has_run = thread.state is :busy or now.ran > thread.latest.ran
        thread.is_stalled = thread.state is :busy and now.ran == thread.latest.ran
        thread.latest = now
      }
      else => thread.state = :ended
    }
  }
}

// A thread that calls exec takes over the first thread's id, and brings its own counters. One
// thread's can't go back, and it can't run for longer than the time that has passed.
fn is_same_thread(before: Counters, now: Counters, elapsed: Duration) -> Bool {
  now.waited >= before.waited and 0s <= now.ran - before.ran <= elapsed + max_counter_lag
}

fn Sampler.record_who_ran(edit self, time: Duration) {
  for thread in @watched {
    if thread.has_run { @recording.threads[thread.index].last_ran = time }
  }
}

fn Sampler.record_time(edit self, time: Duration) {
  @second_half.push_back(time)
  while @second_half.first() is some(first) and first * 2 <= time { _ = @second_half.pop_front() }
}

// A process can take long to end, as when it has much memory to free, and its threads leave their
// waits at the very start of that. A stalled thread shows nothing, since it may have killed the
// others and then lost its processor.
fn Sampler.is_going_on(self) -> Bool {
  @watched.any(thread => {
    thread.state is not :ended and not thread.is_stalled and not @process.is_doomed(thread.probe)
  })
}

// A look costs more than a whole sample of a few threads, so each sample gets just one, at a thread
// that has been working. Each of the others gets one when it falls idle.
fn Sampler.look_at_one_sleeper(edit self) {
  var sleepers = List<Size>()
  for position, thread in @watched {
    if thread.state is :asleep and not thread.was_idle { sleepers.push(position) }
  }

  if not sleepers.is_empty() { @look_at(sleepers[Random.below(sleepers.size)]) }
}

fn Sampler.look_at(edit self, position: Size) {
  thread = @watched[position]
  if thread.state is not :asleep { return }

  // An idle thread is still where it was found when its sleep began.
  known = if thread.was_idle { thread.sleep?.look.place } else { none }
  place = known else @process.look(thread.probe.id, edit @recording.was_refused).place else return
  @recording.threads[thread.index].sleeps.increment(place)
}

// Asks the kernel why a thread sleeps only once for each sleep, so idle threads cost no reads.
fn Sampler.record_wait(edit self, position: Size, sample: Size) {
  edit thread = @watched[position]
  if thread.state is :ended { return }

  // The state is read again, since short sleeps begin and end while a sample is being taken.
  if thread.state is not :asleep or thread.sleep?.ran != thread.latest.ran {
    is_asleep = @process.state(edit thread.probe) is :asleep
    thread.sleep = if is_asleep { Sleep { ran: thread.latest.ran } } else { none }
  }

  edit sleep = thread.sleep else return
  sleep.samples += 1

  // The kernel shows nothing until a sleeper has left its processor's queue, or nothing ever if
  // this user may not know. So it's asked again, but less and less often.
  if sleep.look.cause is :unseen and sleep.samples.is_power_of_two() {
    sleep.look = @process.look(thread.probe.id, edit @recording.was_refused)
    if sleep.look.cause is :unseen and sleep.samples == 1 {
      @process.check_for_refusal(thread.probe.id, edit @recording.was_refused)
    }
  }

  @recording.threads[thread.index].add_wait(
    sample,
    sleep.look.cause,
    sleep.look.mutex,
    sleep.samples == 1,
  )
}

// A thread may be pinned and then freed, or raised and then lowered, or end, all within one window.
// Reading its affinity and priority is too slow for every sample, so it's done just often enough to
// catch any stint that a pair could be judged on.
fn Sampler.check_busy_scheduling(edit self) {
  for position in 0..@watched.size {
    thread = @watched[position]
    is_due = thread.state is :busy and thread.busy.size % min_expected_overlaps == 0
    if is_due { @check_scheduling(position) }
  }
}

// An idle thread isn't checked during the watch, but one that waits for a mutex may yet be named.
fn Sampler.check_waiters_scheduling(edit self) {
  for position in 0..@watched.size {
    if @watched[position].sleep?.look.mutex is not none { @check_scheduling(position) }
  }
}

fn Sampler.check_scheduling(edit self, position: Size) {
  thread = @watched[position]
  edit recorded = @recording.threads[thread.index]
  count = @process.usable_processors(thread.probe.id) else return
  recorded.fewest_processors = min(recorded.fewest_processors, count)
  priority = @process.priority(thread.probe) else return
  if outranks(priority, @priority) { recorded.outranks_watcher = true }
}

fn Sampler.close_window(edit self, window: Window) {
  @priority = @process.watcher_priority()
  for position in 0..@watched.size {
    activity = @watched[position].take_activity()
    is_idle = activity.sightings() == 0 and activity.ran == 0s and activity.waited == 0s
    was_idle = replace(edit @watched[position].was_idle, is_idle)
    edit recorded = @recording.threads[@watched[position].index]
    recorded.life.end = recorded.life.start + @watched[position].samples_alive
    if not is_idle { recorded.activity[@recording.windows.size] = activity }

    // This takes several reads, and a process may have thousands of idle threads.
    if not (is_idle and was_idle) { @refresh(position) }
  }

  @recording.add_window(window)
  @watched.retain(thread => thread.state is not :ended)
  @reorder()
}

// A thread that's read early waits longer for its second read, and so is seen busy less often. So
// idle threads go first, where they delay nobody's, and the rest get new places in each window.
fn Sampler.reorder(edit self) {
  for position in 1..@watched.size { @watched.swap(position, Random.below(position + 1)) }
  @watched.sort_by(thread => not thread.was_idle)
}

// Returns what the thread did in the current window, and starts its next.
fn Watched.take_activity(edit self) -> Activity {
  // All that the counters gained goes to this window, and none of it to the next.
  claim result.ran == old @latest.ran - old @at_window_start.ran
  claim result.waited == old @latest.waited - old @at_window_start.waited
  claim @at_window_start == old @latest and @latest == old @latest

  // So do the samples.
  claim result.busy == old @busy and result.fleeting == old @fleeting
  claim @busy.is_empty() and @fleeting.is_empty()

  at_start = replace(edit @at_window_start, @latest)
  Activity {
    busy: replace(edit @busy, []),
    fleeting: replace(edit @fleeting, []),
    ran: @latest.ran - at_start.ran,
    waited: @latest.waited - at_start.waited,
  }
}

// Reads again what seldom changes.
fn Sampler.refresh(edit self, position: Size) {
  @look_at(position)
  thread = @watched[position]
  if thread.state is :ended { return }

  if @process.name(thread.probe.id) is some(name) { @recording.threads[thread.index].name = name }
  @check_scheduling(position)
}
