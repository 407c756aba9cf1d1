// Works out the whole process's use, and the part of it that no thread in the table explains.
import ./procfs { clock_tick }
import ./recording { Recording }

fn in_table(recording: Recording) -> Duration { recording.threads.sum(thread => thread.ran()) }

// The process's user time and its system time are each rounded down to a tick, and each thread's
// time to a microsecond. Between them, that makes less difference than this.
fn rounding(recording: Recording) -> Duration { clock_tick * 2 + 1us * recording.threads.size }

// The threads' own counts are the finer, so they stand unless the process's is clearly more.
pub fn whole(recording: Recording) -> Duration {
  spec threads = recording.threads.sum(thread => thread.ran())
  claim result == threads or result == recording.ran

  // It's never less than the threads had between them, nor than the process had, but for rounding.
  claim result >= threads
  claim recording.ran - result < 20ms + 1us * recording.threads.size

  listed = in_table(recording)
  if recording.ran - listed >= rounding(recording) { recording.ran } else { listed }
}

// Returns the time that went to threads that started or ended unseen, if it's worth a mention.
pub fn unseen(recording: Recording) -> Duration? {
  spec left =
    recording.ran - recording.ran_before_sampling - recording.threads.sum(thread => thread.ran())
  claim if result is some(time) { time == left }
  claim (result is not none)
    == (left * 10 >= recording.length() and left >= 20ms + 1us * recording.threads.size)

  unexplained = recording.ran - recording.ran_before_sampling - in_table(recording)
  if unexplained * 10 < recording.length() or unexplained < rounding(recording) { return none }
  unexplained
}

// What a process has really used, in microseconds.
pub spec data Exact { user: Size, system: Size }

spec fn as_shown(exact: Exact) -> Int { (exact.user / 10_000 + exact.system / 10_000) * 10_000 }

// If the table's threads did all of the work, no rounding of it is taken for unseen threads,
// however short the watch.
pub proof fn rounding_is_never_unseen(recording: Recording, first: Exact, last: Exact) {
  require (recording.ran - recording.ran_before_sampling).micros()
    == as_shown(last) - as_shown(first)
  require last.user + last.system - first.user - first.system
    <= recording.threads.sum(thread => thread.ran()).micros() + recording.threads.size

  claim unseen(recording) is none
}
