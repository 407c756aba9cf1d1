// Measures how much of the processors a set of threads used together, and what that implies.
import ./procfs { Cause }
import ./recording { Recording, Wait, Window, is_active, processors }
import ./usage_spec {
  adds_up, apart_adds_nothing, is_any_busy, members_working, samples_at_work, samples_busy,
  samples_during, time_asleep, time_run, time_together,
}

// A thread is worth keeping if it adds at least this share of one thread's speed.
const worthwhile_gain = 0.1

// This covers the windows in which at least two of the threads were seen busy. In the others, the
// program was idle or doing something else.
pub data Usage {
  length: Duration = 0s,
  length_near_one: Duration = 0s,  // The part of `length` in which they used about one processor.
  ran: Duration = 0s,
  samples: Size = 0,
  busy_samples: Size = 0,  // Those in which at least one of the threads was busy.
  waits: Waits = Waits {},
}

// How many of the threads were asleep for each cause, added up over the samples in which the group
// was at work.
pub data Waits { turn: Size = 0, job: Size = 0, unseen: Size = 0 }

// `members` are positions among the recording's threads.
pub fn measure(recording: Recording, members: [Size]) -> Usage {
  // The use comes from every window in which two were busy, and from no other.
  spec together = time_together(recording, members, recording.windows.size)
  claim adds_up(result, together)

  // So the speed, which divides by the busy samples, is known for any threads with time together.
  claim if result.length > 0s { result.busy_samples >= 1 }

  // All of the members' sleep while they're at work is counted, each kind by itself.
  claim result.waits.job == time_asleep(recording, members, samples_at_work(together), :job)
  claim result.waits.turn == time_asleep(recording, members, samples_at_work(together), :turn)
  claim result.waits.unseen == time_asleep(recording, members, samples_at_work(together), :unseen)

  // Sleep that's a wait for a lock, or that wasn't seen, is never taken for part of the job.
  claim if every member in members {
    every wait in recording.threads[member].waits { wait.cause is not :job }
  } {
    result.waits.job == 0
  }

  (used, at_work) = measure_use(recording, members)
  var usage = used
  usage.waits = Waits {
    turn: count_asleep(recording, members, at_work, :turn),
    job: count_asleep(recording, members, at_work, :job),
    unseen: count_asleep(recording, members, at_work, :unseen),
  }

  usage
}

// This is quicker than `measure`, which goes through all of the members' sleep.
pub fn stay_near_one(recording: Recording, members: [Size]) -> Bool {
  claim every usage: Usage {
    if adds_up(usage, time_together(recording, members, recording.windows.size)) {
      result == is_steady(usage)
    }
  }

  measure_use(recording, members).0.stays_near_one()
}

// Returns all but the waits, and the samples in which the group was at work.
fn measure_use(recording: Recording, members: [Size]) -> (Usage, List<Size>) {
  spec together = time_together(recording, members, recording.windows.size)
  claim adds_up(result.0, together)
  claim if result.0.length > 0s { result.0.busy_samples >= 1 }
  claim result.1 == samples_at_work(together) and result.1.is_sorted()

  (first, end) = bound_time_together(recording, members)
  proof apart_adds_nothing(recording, members, 0, first)

  var usage = Usage {}, at_work = List<Size>()
  for index in first..end {
    invariant adds_up(usage, time_together(recording, members, index))
    invariant at_work == samples_at_work(time_together(recording, members, index))
    invariant every sample in at_work {
      sample < recording.windows[..index].sum(each => each.samples)
    }

    if count_working(recording, members, index) < 2 { continue }

    window = recording.windows[index]
    ran = total_ran(recording, members, index)
    busy = find_busy_samples(recording, members, index)
    usage.add(window, ran, busy.size)
    if not has_stopped_work(ran, window.length) {
      at_work.append(busy.map(sample => recording.starts[index] + sample))
    }
  }

  proof apart_adds_nothing(recording, members, end, recording.windows.size)
  (usage, at_work)
}

// Returns a range of windows that holds all of the members' time together. It takes two to be
// together, so this leaves out the member with the most activity, which may outlive the rest by
// far.
fn bound_time_together(recording: Recording, members: [Size]) -> (Size, Size) {
  claim result.0 <= result.1 <= recording.windows.size
  claim every index in 0..recording.windows.size {
    result.0 <= index < result.1 or members_working(recording, members, index) < 2
  }

  longest =
    members.find_max_by(member => recording.threads[member].activity.size) else return (0, 0)
  var first = recording.windows.size, end: Size = 0
  for at, member in members {
    invariant every other in 0..at {
      every index in 0..recording.windows.size {
        other == longest or first <= index < end or not is_active(recording, members[other], index)
      }
    }

    if at == longest { continue }
    for index, _ in recording.threads[member].activity {
      first = min(first, index)
      end = max(end, index + 1)
    }
  }

  (min(first, end), min(end, recording.windows.size))
}

fn count_working(recording: Recording, members: [Size], index: Size) -> Size {
  claim result == members_working(recording, members, index)

  members.count(member => {
    recording.threads[member].activity.get(index) is some(activity) and not activity.busy.is_empty()
  })
}

fn total_ran(recording: Recording, members: [Size], index: Size) -> Duration {
  claim result == time_run(recording, members, index)

  members.sum(member => recording.threads[member].activity.get(index)?.ran else 0s)
}

// Returns the window's samples in which any member was seen busy, in order.
fn find_busy_samples(recording: Recording, members: [Size], index: Size) -> List<Size> {
  claim result == samples_busy(recording, members, index, recording.windows[index].samples)
  claim result.is_sorted() and every sample in result { sample < recording.windows[index].samples }
  claim if members_working(recording, members, index) > 0 { result.size > 0 }

  is_busy = mark_busy_samples(recording, members, index)
  var busy = List<Size>()
  for sample, mark in is_busy {
    invariant if is_busy[..sample].has(true) { busy.size > 0 }

    if mark { busy.push(sample) }
  }

  busy
}

// Says for each of the window's samples whether any member was seen busy in it.
pub fn mark_busy_samples(recording: Recording, members: [Size], index: Size) -> List<Bool> {
  claim result.size == recording.windows[index].samples
  claim every sample, mark in result { mark == is_any_busy(recording, members, index, sample) }
  claim if members_working(recording, members, index) > 0 { result.has(true) }

  var is_busy = List.filled(recording.windows[index].samples, false)
  for done, member in members {
    invariant every sample, mark in is_busy {
      mark == is_any_busy(recording, members[..done], index, sample)
    }

    activity = recording.threads[member].activity.get(index) else continue
    mark_all(edit is_busy, activity.busy)
    mark_all(edit is_busy, activity.fleeting)
  }

  is_busy
}

fn mark_all(edit marks: [Bool], positions: [Size]) {
  claim every at, mark in marks { mark == ((old marks)[at] or positions.has(at)) }
  claim if positions.size > 0 or (old marks).has(true) { marks.has(true) }

  for position in positions { marks[position] = true }
}

fn count_asleep(recording: Recording, members: [Size], at_work: [Size], cause: Cause) -> Size {
  proved require at_work.is_sorted()
  claim result == time_asleep(recording, members, at_work, cause)

  members.sum(member => {
    recording.threads[member].waits.sum(wait => if wait.cause == cause {
      count_during(wait, at_work)
    } else {
      0
    })
  })
}

fn count_during(wait: Wait, at_work: [Size]) -> Int {
  proved require at_work.is_sorted()
  claim result == samples_during(wait, at_work)

  at_work.partition_point(sample => sample < wait.end)
    - at_work.partition_point(sample => sample < wait.start)
}

fn Usage.add(edit self, window: Window, ran: Duration, busy_samples: Size) {
  @length += window.length
  @ran += ran
  @samples += window.samples
  @busy_samples += busy_samples
  if is_near_one(ran, window.length) { @length_near_one += window.length }
}

// Threads that have stopped work may keep waking to look for more, and so still be seen busy.
fn has_stopped_work(ran: Duration, length: Duration) -> Bool { ran * 10 < length }

// The range leaves room for the time lost in handing a lock over, and for a little work outside it.
fn is_near_one(ran: Duration, length: Duration) -> Bool {
  length > 0s and 7 * i128(length.micros()) <= 10 * i128(ran.micros()) <= 14 * i128(length.micros())
}

pub spec fn is_steady(usage: Usage) -> Bool {
  usage.length > 0s
    and 7 * usage.length.micros() <= 10 * usage.ran.micros() <= 14 * usage.length.micros()
    and 4 * usage.length_near_one.micros() >= 3 * usage.length.micros()
}

// The use has to be near one processor on average, and also for three quarters of the time.
pub fn Usage.stays_near_one(self) -> Bool {
  claim result == is_steady(self)

  is_near_one(@ran, @length) and 4 * @length_near_one.micros() >= 3 * @length.micros()
}

pub fn Usage.processors(self) -> F64 { processors(@ran, @length) }

// Returns how many threads ran at once, on average, while any of them was busy. One thread would
// take this many times as long to do their computing. Sampling error can put the ratio just below
// 1, which it can't really be.
pub fn Usage.processor_speedup(self) -> F64 {
  require @length > 0s, @busy_samples >= 1
  claim result >= 1.0
  claim result
    == max(@ran.float_seconds() / @length.float_seconds() * F64(@samples) / F64(@busy_samples), 1.0)

  max(@processors() * F64(@samples) / F64(@busy_samples), 1.0)
}

// Returns the share of the work that was done alongside the rest, and so took no extra time.
pub fn Usage.parallel_share(self) -> F64 { 1.0 - 1.0 / @processor_speedup() }

// Returns how many times as fast the threads are as one alone, which would have to do all of their
// computing and sit through all the sleep that's part of the job.
pub fn Usage.speed(self, threads: Size) -> F64 {
  require threads >= 1, @length > 0s, @busy_samples >= 1
  claim 1.0 <= result <= F64(threads)

  // Sleep that's part of the job adds in full.
  claim result == min(@processor_speedup() + F64(@waits.job) / F64(@busy_samples), F64(threads))

  // Waits for a lock add nothing, however many there are.
  claim if @waits.job == 0 { result <= @processor_speedup() }

  overlapping = F64(@waits.job) / F64(@busy_samples)
  prove 0.0 <= overlapping <= 1e18
  min(@processor_speedup() + overlapping, F64(threads))
}

// Unseen sleep adds nothing to the speed. A little is always missed, as threads wake and doze off.
pub fn Usage.has_hidden_waits(self) -> Bool {
  10 * @waits.unseen > @waits.turn + @waits.job + @waits.unseen
}

pub fn Usage.threads_worth_keeping(self, threads: Size) -> Size {
  require threads >= 1, @length > 0s, @busy_samples >= 1
  claim 1 <= result <= threads

  // No thread that adds a tenth is dropped, and no other is kept.
  claim result == threads or @speed(threads) < F64(result) + 0.1
  claim result == 1 or @speed(threads) >= F64(result - 1) + 0.1

  var keep: Size = 1
  while keep < threads and @speed(threads) >= F64(keep) + worthwhile_gain { keep += 1 }
  keep
}
