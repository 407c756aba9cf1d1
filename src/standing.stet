// Decides which threads may be compared. The others have a simpler reason than a lock for being
// slow, were seen too seldom to say, or may have run just when they couldn't be seen.
import ./procfs { Priority }
import ./recording { Recording, Thread }

// A pair is judged only if chance predicts this many samples with both busy.
pub const min_expected_overlaps = 10

pub type Standing = candidate | confined | starved | seldom_busy | outranks_watcher

// The watcher can't take a processor from such a thread, so it tends to sample as the thread rests.
pub fn outranks(thread: Priority, watcher: Priority) -> Bool {
  match (thread, watcher) {
    (:real_time(level), :real_time(watchers_level)) => level >= watchers_level
    (:real_time(_), :ordinary(_, _)) => true
    (:ordinary(_, _), :real_time(_)) => false
    (:ordinary(nice, is_idle), :ordinary(watchers_nice, is_watcher_idle)) =>
      nice < watchers_nice or (is_watcher_idle and not is_idle)
  }
}

// How long the samples show the thread to have been running or ready to.
pub spec fn time_seen_busy(recording: Recording, thread: Thread) -> Duration {
  thread.activity.entry_list().sum(entry => {
    if recording.windows.get(entry.key) is some(window) and window.samples > 0 {
      window.length * (entry.value.busy.size + entry.value.fleeting.size) / window.samples
    } else {
      0s
    }
  })
}

// It isn't confined, and it ran for at least as long as it waited, by the kernel's count and by the
// samples. Only the samples may show time that was lost to a CPU quota.
pub spec fn could_run_freely(recording: Recording, thread: Thread) -> Bool {
  thread.fewest_processors > 1
    and thread.waited() <= thread.ran()
    and time_seen_busy(recording, thread).micros() <= 2 * thread.ran().micros()
}

spec fn is_fit_to_compare(recording: Recording, thread: Thread) -> Bool {
  could_run_freely(recording, thread) and thread.busy_samples() >= 10
}

pub spec fn may_be_compared(recording: Recording, thread: Thread) -> Bool {
  is_fit_to_compare(recording, thread) and not thread.outranks_watcher
}

// The table says that such a thread is "mostly waiting for a processor".
pub spec fn is_starved(recording: Recording, thread: Thread) -> Bool {
  queued = max(thread.waited(), time_seen_busy(recording, thread) - thread.ran())
  thread.fewest_processors > 1
    and thread.busy_samples() >= 10
    and queued > thread.ran()
    and queued * 100 >= recording.length()
}

pub fn of(recording: Recording, thread: Thread) -> Standing {
  claim (result is :candidate) == may_be_compared(recording, thread)
  claim (result is :starved) == is_starved(recording, thread)
  claim (result is :outranks_watcher)
    == (is_fit_to_compare(recording, thread) and thread.outranks_watcher)

  // Two threads can't be expected to overlap more often than either one is busy.
  if thread.busy_samples() < min_expected_overlaps { return :seldom_busy }
  if thread.fewest_processors <= 1 { return :confined }

  queued = time_queued(recording, thread)
  if queued <= thread.ran() {
    return if thread.outranks_watcher { :outranks_watcher } else { :candidate }
  }

  // Waking takes longer than the work of a thread that goes straight back to sleep. It can't be
  // blamed either, but more processors wouldn't help it.
  if queued * 100 < recording.length() { :seldom_busy } else { :starved }
}

// The kernel counts a wait only once it's over, and may leave out time lost to a CPU quota. So this
// also works it out from the samples, as the time spent busy without running, and takes the larger.
pub fn time_queued(recording: Recording, thread: Thread) -> Duration {
  claim result == max(thread.waited(), time_seen_busy(recording, thread) - thread.ran())

  var busy = 0s
  for index, activity in thread.activity {
    window = recording.windows[index]
    busy += window.length * activity.sightings() / window.samples
  }

  max(thread.waited(), busy - thread.ran())
}
