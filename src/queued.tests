// These tests report on threads that spend time queued for a processor, and so count as busy.
import random
import ./analysis
import ./made_up
import ./recording { Recording }
import ./report

const warning = "waiting for a processor may have hidden turns"

// The threads take one lock in a random order, and hold it for 10 samples. Each is queued for the
// last `queued` samples of the turn before its own.
fn record_lock(threads: Size, queued: Size) -> Recording {
  var rng = random.new(1)
  holders = made_up.holders(edit rng, threads, 10, 21)
  var recording = made_up.record(threads, 20, (thread, sample) => {
    holders[sample] == thread or holders[sample + queued] == thread
  })

  for number in 0..threads {
    for window in recording.threads[number].activity.keys() {
      start = window * made_up.window_samples
      edit activity = recording.threads[number].activity[window]
      activity.ran = made_up.gap * activity.busy.count(sample => holders[start + sample] == number)
    }
  }

  recording
}

test "a lock whose waiters are queued is found whole, or else I'm told what may have hidden it" {
  threads = each(2, 3, 5, 8)
  queued = each(0..=10)
  text = report.write(100, record_lock(threads, queued), :finished, false)

  // With less than a tenth of a turn queued, on average, it's only missed if the turns are too
  // slow.
  reason = if queued >= 2 { warning } else { "a longer --window" }
  expect text.contains("Group 1: {threads} threads ") != text.contains(reason)
}

type Role = free | confined | seldom_busy
type Percent = Int where 0 <= it <= 120
type Twentieths = Int where 1 <= it <= 20

// Unless it's seldom busy, it runs for `twentieths` of the watch. `queued` is a share of that time.
data Drawn { role: Role, twentieths: Twentieths, queued: Percent }
type Others = List<Drawn> where it.size <= 4

// Threads 0 and 1 share a lock, and the rest are drawn.
test "the warning comes once, for queued threads that are in no group, and changes no group" (
  others: Others,
  members_queued: Bool,
) {
  var rng = random.new(1)
  holders = made_up.holders(edit rng, 2, 1, 4)
  calm = made_up.record(2 + others.size, 4, (thread, sample) => match others.get(thread - 2) {
    none => holders[sample] == thread
    some(other) if other.role is :seldom_busy => sample < 9
    some(other) => sample % 20 < other.twentieths
  })

  var recording = copy calm
  for index, other in others {
    edit thread = recording.threads[2 + index]
    if other.role is :confined { thread.fewest_processors = 1 }
    thread.activity[0].waited = 100ms * other.twentieths * other.queued / 100
  }

  if members_queued { recording.threads[0].activity[0].waited = 500ms }

  is_due = others.any(other => {
    other.role is :free and other.queued >= 10 and other.twentieths * other.queued >= 20
  })

  text = report.write(100, recording, :finished, false)
  expect text.count(warning) == if is_due { 1 } else { 0 }
  expect analysis.analyze(recording).groups == analysis.analyze(calm).groups
}

test "sixteen threads that mostly wait for a processor get the warning, once" {
  var recording = made_up.record(16, 4, (_, _) => true)
  for edit thread in recording.threads {
    for window in 0..4 { thread.activity[window].ran /= 4 }
  }

  text = report.write(100, recording, :finished, false)
  expect text.count("mostly waiting for a processor") == 16
  expect text.count(warning) == 1
}

test "the warning comes beside the advice to watch for longer" {
  (are_phases, advice) = each((false, "A longer --for"), (true, "try a longer --window"))
  var recording = made_up.record(2, 4, (thread, sample) => {
    if are_phases { sample / 500 == thread } else { sample % 25 == thread }
  })

  recording.threads[0].activity[0].waited = recording.threads[0].ran() / 2
  text = report.write(100, recording, :finished, false)
  expect text.contains(advice) and text.contains(warning)
}
