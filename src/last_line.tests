// These tests read the total that ends the report, for made-up watches.
import random
import ./made_up { record_doings }
import ./recording { Recording, Wait }
import ./report

const nothing = "In all, nothing shows that any thread can go."

fn report_on(recording: Recording) -> Text { report.write(100, recording, :finished, false) }

// Returns each group's number to keep, each mutex's advice, and the last line.
fn advice_on(recording: Recording) -> List<Text> {
  text = report_on(recording)
  lines = text.lines()
  expect text.ends_with(".\n") and lines[lines.size - 2] == ""

  var advice = List<Text>()
  for line in lines {
    if line.starts_with("  Keep:") or line.starts_with("  Advice:") { advice.push(line[13..]) }
  }

  advice.push(lines[lines.size - 1])
  advice
}

// Threads 0 to 2 share a lock and rest outside it. Any others share a second lock.
fn record_three_and(others: Size) -> Recording {
  var rng = random.new(1)
  three = made_up.holders(edit rng, 3, 1, 20)
  rest = made_up.holders(edit rng, 8, 1, 20)
  var recording = made_up.record(3 + others, 20, (thread, sample) => {
    three[sample] == thread or rest[sample] + 3 == thread
  })

  for thread in 0..2 {
    recording.threads[thread].waits = [Wait { start: 0, end: 5000, cause: :job }]
  }

  recording
}

test "each group adds its threads beyond its number to keep" {
  expect advice_on(record_three_and(8))
    == ["1 of 8 threads.", "3 of 3 threads.", "In all, at least 7 of 11 threads can go."]
  expect advice_on(record_three_and(0)) == ["3 of 3 threads.", nothing]
}

test "a group adds nothing just if its number to keep is only a lower bound" {
  var recording = record_three_and(8)
  recording.threads[0].waits = []

  // A tenth of the eight's sleep is hidden.
  recording.threads[3].waits = [Wait { start: 0, end: 4500, cause: :turn }]
  recording.threads[4].waits = [Wait { start: 0, end: 500, cause: :unseen }]
  expect advice_on(recording)
    == ["1 of 8 threads.", "2 of 3 threads.", "In all, at least 8 of 11 threads can go."]

  recording.threads[4].waits[0].end += 1
  expect advice_on(recording)
    == ["at least 1 of 8 threads.", "2 of 3 threads.", "In all, at least 1 of 11 threads can go."]
}

test "stuck mutexes are counted, and add nothing" {
  (mutexes, ending) =
    each((1, "1 mutex is stuck."), (2, "2 mutexes are stuck."), (3, "3 mutexes are stuck."))
  recording = record_doings(2 * mutexes, 1000, (thread, _) => :waiting(0x40 + thread / 2))
  expect advice_on(recording).last() == "{nothing} {ending}"
}

// Threads 0 to 3 share a lock that isn't a mutex. The others do as they're told.
fn record_four_and(others: Size, doing: fn(Int, Int) -> made_up.Doing) -> Recording {
  var rng = random.new(1)
  holders = made_up.holders(edit rng, 4, 1, 4)
  var recording = record_doings(4 + others, 1000, (thread, sample) => {
    if thread >= 4 { return doing(thread - 4, sample) }
    if holders[sample] == thread { :busy } else { :resting }
  })

  for edit thread in recording.threads[..4] {
    for edit wait in thread.waits { wait.cause = :turn }
  }

  recording
}

test "a stuck mutex is mentioned after the threads that can go" {
  expect advice_on(record_four_and(3, (_, _) => :waiting(0x40))) == [
    "1 of 4 threads.",
    "it's stuck, as in a deadlock or a very long hold.",
    "In all, at least 3 of 7 threads can go. 1 mutex is stuck.",
  ]
}
