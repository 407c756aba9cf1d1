// What was seen of a process. The watch is cut into windows, and every later judgment is made
// window by window, so that a program whose behavior changes isn't judged by its average.
import ./procfs { Cause, Place }

pub type Recording {
  pub readonly windows: List<Window> = [],

  // These follow from the windows. They're kept because a report needs them for every thread.
  pub readonly starts: List<Size> = [],  // Each window's first sample, from the watch's start.
  samples_taken: Size = 0,
  time_taken: Duration = 0s,

  pub threads: List<Thread> = [],
  pub ran: Duration = 0s,  // What the whole process's count gained, up to its last reading.
  // The part of that while its threads were first being found.
  pub ran_before_sampling: Duration = 0s,
  pub was_refused: Bool = false,  // The kernel refused to show what a sleeping thread waited for.
  pub halfway: Size = 0,          // The first sample of the watch's second half.
  pub samples_ending: Size = 0,   // This many of the last samples may have seen the process ending.
}
  claim @samples_taken == @windows.sum(window => window.samples)
  claim @time_taken == @windows.sum(window => window.length)
  claim @starts.size == @windows.size
    and every index, start in @starts { start == @windows[..index].sum(window => window.samples) }

pub data Window { length: Duration, samples: Size }

// The samples from `start` up to `end`, numbered from the watch's start.
pub data Span { start: Size, end: Size }

pub data Thread {
  id: Int,
  name: Text,
  life: Span,  // The samples that found it alive.
  fewest_processors: Int,  // The fewest that it was allowed to use, whenever that was read.
  outranks_watcher: Bool = false,  // It did at any time that its priority was read.
  activity: Map<Size, Activity> = Map(),  // By window. It leaves out those with nothing to record.
  sleeps: Map<Place, Int> = Map(),  // How many looks found it asleep in each place.
  waits: List<Wait> = [],  // When it was asleep, in order.
  last_ran: Duration = 0s,  // It's known not to have run since this long into the watch.
}

// The samples from `start` up to `end` found a thread asleep. They're numbered from the watch's
// start. `mutex` is the address of the one that it waited for.
pub data Wait {
  start: Size,
  end: Size,
  cause: Cause,
  mutex: Int? = none,
  last_woken: Size = 0,  // The last sample to find that it had run, and was back at its mutex.
} where start <= end

// What one thread did in one window.
pub data Activity {
  busy: List<Size>,           // The window's samples in which it was busy, in order.
  fleeting: List<Size> = [],  // Those in which it was busy at first, but not a moment later.
  ran: Duration,
  waited: Duration,
}

pub fn Recording.new() -> Recording { Recording {} }

pub fn Recording.add_window(edit self, window: Window) {
  @starts.push(@samples_taken)
  @windows.push(window)
  @samples_taken += window.samples
  @time_taken += window.length
}

pub fn Recording.length(self) -> Duration {
  claim result == @windows.sum(window => window.length)

  @time_taken
}

pub fn Recording.samples(self) -> Int {
  claim result == @windows.sum(window => window.samples)

  @samples_taken
}

pub spec fn is_active(recording: Recording, thread: Size, window: Size) -> Bool {
  recording.threads.get(thread) is some(found) and found.activity.has(window)
}

// Lists, for each window, the positions in `threads` of those that did anything in it.
pub fn Recording.active_by_window(self, threads: [Size]) -> List<List<Size>> {
  claim result.size == @windows.size
  claim every window, active in result {
    every position, thread in threads {
      if is_active(self, thread, window) { active.has(position) }
    }
  }

  var by_window = List.filled(@windows.size, List<Size>())
  for position, thread in threads {
    for window, _ in @threads[thread].activity { by_window[window].push(position) }
  }

  by_window
}

pub fn Thread.busy_samples(self) -> Int {
  claim result == @activity.values().sum(activity => activity.busy.size)

  var total = 0
  for _, activity in @activity { total += activity.busy.size }
  total
}

// Counts the fleeting samples too, so that it estimates the time spent busy without bias.
pub fn Activity.sightings(self) -> Int { @busy.size + @fleeting.size }

pub fn Thread.sightings(self) -> Int {
  var total = 0
  for _, activity in @activity { total += activity.sightings() }
  total
}

// Records that a sample, which is later than any so far, found the thread asleep.
pub fn Thread.add_wait(
  edit self,
  sample: Size,
  cause: Cause,
  mutex: Int?,
  is_new_sleep: Bool = false,
) {
  if edit @waits.last() is some(last)
      and last.end == sample
      and last.cause == cause
      and last.mutex == mutex {
    last.end += 1

    // A wait's second sample may only be catching up on the running that came before its first.
    if is_new_sleep and mutex is not none and sample > last.start + 1 { last.last_woken = sample }
    return
  }

  @waits.push(Wait { start: sample, end: sample + 1, cause, mutex })
}

pub fn Thread.ran(self) -> Duration {
  claim result == @activity.values().sum(activity => activity.ran)

  var total = 0s
  for _, activity in @activity { total += activity.ran }
  total
}

pub fn Thread.waited(self) -> Duration {
  claim result == @activity.values().sum(activity => activity.waited)

  var total = 0s
  for _, activity in @activity { total += activity.waited }
  total
}

// Returns how many processors it takes to run for `ran` in a time of `length`.
pub fn processors(ran: Duration, length: Duration) -> F64 {
  ran.float_seconds() / length.float_seconds()
}
