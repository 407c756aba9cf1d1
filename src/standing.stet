// Decides which threads may be compared. The others have a simpler reason than a lock for being
// slow, or were seen too seldom to say.
import ./recording { Recording, Thread }

// A pair is judged only if chance predicts this many samples with both busy.
pub const min_expected_overlaps = 10

pub type Standing = candidate | confined | starved | seldom_busy

pub fn of(recording: Recording, thread: Thread) -> Standing {
  claim if result is :candidate { thread.fewest_processors > 1 }
  claim if result is :candidate { thread.waited() <= thread.ran() }

  // Two threads can't be expected to overlap more often than either one is busy.
  if thread.busy_samples() < min_expected_overlaps { return :seldom_busy }
  if thread.fewest_processors <= 1 { return :confined }

  queued = time_queued(recording, thread)
  if queued <= thread.ran() { return :candidate }

  // Waking takes longer than the work of a thread that goes straight back to sleep. It can't be
  // blamed either, but more processors wouldn't help it.
  if queued * 100 < recording.length() { :seldom_busy } else { :starved }
}

// The kernel counts a wait only once it's over, and may leave out time lost to a CPU quota. So this
// also works it out from the samples, as the time spent busy without running, and takes the larger.
pub fn time_queued(recording: Recording, thread: Thread) -> Duration {
  claim result >= thread.waited()

  var busy = 0s
  for index, activity in thread.activity {
    window = recording.windows[index]
    busy += window.length * activity.sightings() / window.samples
  }

  max(thread.waited(), busy - thread.ran())
}
