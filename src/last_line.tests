// These tests read the total that ends the report, for made-up watches.
import random
import ./made_up { record_doings }
import ./recording { Recording, Span, Wait }
import ./report

const nothing = "In all, nothing shows that any thread can go."

fn report_on(recording: Recording) -> Text { report.write(100, recording, :finished, false) }

// Returns each group's number to keep, each mutex's advice, and the last line.
fn advice_on(recording: Recording) -> List<Text> {
  text = report_on(recording)
  lines = text.lines()
  expect text.ends_with(".\n") and lines[lines.size - 2] == ""

  var advice = List<Text>()
  for line in lines {
    if line.starts_with("  Keep:") or line.starts_with("  Advice:") { advice.push(line[13..]) }
  }

  advice.push(lines[lines.size - 1])
  advice
}

// Threads 0 to 2 share a lock and rest outside it. Any others share a second lock.
fn record_three_and(others: Size) -> Recording {
  var rng = random.new(1)
  three = made_up.holders(edit rng, 3, 1, 20)
  rest = made_up.holders(edit rng, 8, 1, 20)
  var recording = made_up.record(3 + others, 20, (thread, sample) => {
    three[sample] == thread or rest[sample] + 3 == thread
  })

  for thread in 0..2 {
    recording.threads[thread].waits = [Wait { start: 0, end: 5000, cause: :job }]
  }

  recording
}

test "each group adds its threads beyond its number to keep" {
  expect advice_on(record_three_and(8))
    == ["1 of 8 threads.", "3 of 3 threads.", "In all, at least 7 of 11 threads can go."]
  expect advice_on(record_three_and(0)) == ["3 of 3 threads.", nothing]
}

test "a group adds nothing just if its number to keep is only a lower bound" {
  var recording = record_three_and(8)
  recording.threads[0].waits = []

  // A tenth of the eight's sleep is hidden.
  recording.threads[3].waits = [Wait { start: 0, end: 4500, cause: :turn }]
  recording.threads[4].waits = [Wait { start: 0, end: 500, cause: :unseen }]
  expect advice_on(recording)
    == ["1 of 8 threads.", "2 of 3 threads.", "In all, at least 8 of 11 threads can go."]

  recording.threads[4].waits[0].end += 1
  expect advice_on(recording)
    == ["at least 1 of 8 threads.", "2 of 3 threads.", "In all, at least 1 of 11 threads can go."]
}

test "stuck mutexes are counted, and add nothing" {
  (mutexes, ending) =
    each((1, "1 mutex is stuck."), (2, "2 mutexes are stuck."), (3, "3 mutexes are stuck."))
  recording = record_doings(2 * mutexes, 1000, (thread, _) => :waiting(0x40 + thread / 2))
  expect advice_on(recording).last() == "{nothing} {ending}"
}

// Threads 0 to 3 share a lock that isn't a mutex. The others do as they're told.
fn record_four_and(others: Size, doing: fn(Int, Int) -> made_up.Doing) -> Recording {
  var rng = random.new(1)
  holders = made_up.holders(edit rng, 4, 1, 4)
  var recording = record_doings(4 + others, 1000, (thread, sample) => {
    if thread >= 4 { return doing(thread - 4, sample) }
    if holders[sample] == thread { :busy } else { :resting }
  })

  for edit thread in recording.threads[..4] {
    for edit wait in thread.waits { wait.cause = :turn }
  }

  recording
}

test "a stuck mutex is mentioned after the threads that can go" {
  expect advice_on(record_four_and(3, (_, _) => :waiting(0x40))) == [
    "1 of 4 threads.",
    "it's stuck, as in a deadlock or a very long hold.",
    "In all, at least 3 of 7 threads can go. 1 mutex is stuck.",
  ]
}

test "a group's number to keep stands, though two of its members end up deadlocked" {
  var rng = random.new(1)
  holders = made_up.holders(edit rng, 4, 1, 8)
  recording = record_doings(4, 2000, (thread, sample) => {
    if sample >= 1000 and thread < 2 { return :waiting(0x50 + thread) }
    if sample < 1000 and holders[sample] == thread { :busy } else { :waiting(0x40) }
  })

  expect advice_on(recording).last()
    == "In all, at least 3 of 4 threads can go. 3 mutexes are stuck."
}

// Threads take turns at the mutex, one sample each, and sleep while they hold it.
fn nap_in_turn(thread: Int, threads: Int, sample: Int, address: Int) -> made_up.Doing {
  if sample % threads == thread { :resting } else { :waiting(address) }
}

test "each mutex adds its spare waiters" {
  recording = record_doings(13, 1000, (thread, sample) => match thread {
    0..=7 => nap_in_turn(thread, 8, sample, 0x40)
    8..=11 => nap_in_turn(thread - 8, 4, sample, 0x50)
    else => :resting
  })

  expect advice_on(recording) == [
    "at least 7 of its waiters are spare.",
    "at least 3 of its waiters are spare.",
    "In all, at least 10 of 13 threads can go.",
  ]
}

test "groups and mutexes add up, and idle threads are in the count" {
  recording = record_four_and(2008, (thread, sample) => {
    if thread < 8 { nap_in_turn(thread / 2, 4, sample, 0x40) } else { :resting }
  })

  expect advice_on(recording) == [
    "1 of 4 threads.",
    "at least 6 of its waiters are spare.",
    "In all, at least 9 of 2,012 threads can go.",
  ]
}

test "a thread that once strayed to another pool's mutex makes the two count as one" {
  strays = each(1, 4, 12)
  recording = record_doings(12, 1000, (thread, sample) => {
    is_straying = sample == 500 and thread < strays
    if thread < 8 {
      return nap_in_turn(thread, 8, sample, if is_straying { 0x50 } else { 0x40 })
    }

    nap_in_turn(thread - 8, 4, sample, if is_straying { 0x40 } else { 0x50 })
  })

  expect advice_on(recording).last() == "In all, at least 7 of 12 threads can go."
}

test "the same threads aren't counted again for a mutex that they go on to" {
  (waiting, total) = each((7, "7 of 8"), (5, "5 of 8"), (4, "4 of 8"))
  recording = record_doings(8, 1000, (thread, sample) => {
    if (thread + sample) % 8 < waiting { :waiting(0x40 + sample / 500) } else { :resting }
  })

  expect advice_on(recording)
    == [are_spare(waiting), are_spare(waiting), "In all, at least {total} threads can go."]
}

// Threads 0 to 6 take turns, and thread 7 only ever waits. Plain sums would be 13, 7 and 3.
test "a group and a mutex that describe the same waiting aren't both counted in full" {
  (keep, spare) = each((1, 7), (4, 4), (6, 2))
  var rng = random.new(1)
  holders = made_up.holders(edit rng, 7, 1, 20)
  recording = record_doings(8, 5000, (thread, sample) => {
    place = (thread - holders[sample]).floor_mod(7)
    if thread == 7 or place >= keep { return :waiting(0x40) }
    if place == 0 { :busy } else { :resting }
  })

  expect advice_on(recording) == [
    "{keep} of 7 threads.",
    "at least {spare} of its waiters are spare.",
    "In all, at least {spare} of 8 threads can go.",
  ]
}

// At each sample, a different `counts[n]` of the threads wait for mutex n, and the others rest.
fn wait_in_turn(
  thread: Int,
  threads: Int,
  sample: Int,
  counts: [Int],
  first: Int = 0x40,
) -> made_up.Doing {
  var place = (thread + sample) % threads
  for index, count in counts {
    if place < count { return :waiting(first + index) }
    place -= count
  }

  :resting
}

fn are_spare(threads: Int) -> Text {
  match threads {
    0 => "none of its waiters was shown to be spare."
    1 => "at least 1 of its waiters is spare."
    else => "at least {threads} of its waiters are spare."
  }
}

test "two mutexes with the same waiters count as the larger alone" {
  (threads, larger, smaller) = each((16, 6, 4), (8, 3, 3))
  recording = record_doings(
    threads,
    1000,
    (thread, sample) => wait_in_turn(thread, threads, sample, [larger, smaller]),
  )
  expect advice_on(recording) == [
    are_spare(larger),
    are_spare(smaller),
    "In all, at least {larger} of {threads} threads can go.",
  ]
}

test "a group inside a mutex counts as the larger of the two" {
  var rng = random.new(1)
  holders = made_up.holders(edit rng, 15, 1, 20)
  recording = record_doings(20, 5000, (thread, sample) => {
    if thread >= 15 { return wait_in_turn(thread, 5, sample, [1]) }
    if thread == holders[sample] {
      :busy
    } else {
      wait_in_turn(thread + 14 - holders[sample], 15, 0, [6])
    }
  })

  expect advice_on(recording)
    == ["9 of 15 threads.", are_spare(7), "In all, at least 7 of 20 threads can go."]
}

// Threads 0 to 9 are one pool, and 10 to 14 another. At each sample, one that isn't waiting for its
// own pool's mutex waits for the third, or else now and then works.
test "two pools add up, unless a third mutex that they all wait for has spare waiters" {
  (third, total) = each((0, 10), (1, 7))
  recording = record_doings(15, 1000, (thread, sample) => {
    (pool, size, waiting) = if thread < 10 { (0, 10, 7) } else { (1, 5, 3) }
    if pool == sample % 2 and (thread + sample / 2) % size == size - 1 {
      return if third == 0 and sample < 200 { :busy } else { :waiting(0x60) }
    }

    wait_in_turn(thread, size, sample / 2, [waiting], 0x40 + pool)
  })

  expect advice_on(recording) == [
    are_spare(7),
    are_spare(3),
    are_spare(third),
    "In all, at least {total} of 15 threads can go.",
  ]
}

test "a mutex of each worker's own takes nothing from the total" {
  recording = record_doings(9, 1000, (thread, sample) => {
    held = sample / 125
    if thread == 8 { return :resting }
    if thread == held {
      :waiting(0x50 + thread)
    } else {
      nap_in_turn((thread + 7 - held) % 8, 7, sample, 0x40)
    }
  })

  expect advice_on(recording)
    == [are_spare(6)] + List.filled(8, are_spare(0)) + ["In all, at least 6 of 9 threads can go."]
}

// Threads 0 to 23 are three pools, and any others are a fourth. None of them waits for a mutex.
test "pools that live one after another aren't added up, but one that outlives them is added" {
  (others, total) = each((0, "7 of 24"), (4, "10 of 28"))
  var rng = random.new(1)
  eight = made_up.holders(edit rng, 8, 1, 36)
  four = made_up.holders(edit rng, 4, 1, 36)
  var recording = made_up.record(24 + others, 36, (thread, sample) => {
    thread == eight[sample] + sample / 3000 * 8 or thread == four[sample] + 24
  })

  for number in 0..24 {
    recording.threads[number].life = Span {
      start: number / 8 * 3000,
      end: number / 8 * 3000 + 3000,
    }
  }

  expect advice_on(recording)
    == List<Text>.filled(3, "1 of 8 threads.")
      + List<Text>.filled(others / 4, "1 of 4 threads.")
      + ["In all, at least {total} threads can go."]
}
