import random
import ./made_up
import ./recording { Activity, Window }

fn compare_two(windows: Size, is_busy: fn(Int, Int) -> Bool) -> Pair {
  recording = made_up.record(2, windows, is_busy)
  compare(recording, recording.threads[0], recording.threads[1], 0.01)
}

test "two of eight threads behind a lock are rivals" {
  var rng = random.new(each(0..5))
  holders = made_up.holders(edit rng, 8, each(1, 3), 20)
  pair = compare_two(20, (thread, sample) => holders[sample] == thread)
  expect pair.verdict == :rivals
  expect pair.together == 0
  expect 60.0 < pair.expected < 95.0  // 5,000 samples / 64 is 78.
}

test "threads that are always busy are often together" {
  expect compare_two(2, (_, _) => true)
    == Pair { verdict: :often_together, together: 500, expected: 500.0, chance: none }
}

test "half of what chance predicts is the most that rivals overlap" {
  var rng = random.new(1)
  draws = List.filled_by(5000, _ => rng.below(100))

  // Each is busy half of the time, so chance predicts 25 samples in 100.
  for (both, verdict) in [(10, Verdict.rivals), (15, Verdict.often_together)] {
    pair = compare_two(20, (thread, sample) => 0 <= draws[sample] - thread * (50 - both) < 50)
    expect pair.verdict == verdict
  }
}

test "threads that never meet, but are seldom busy, have too few observations" {
  pair = compare_two(20, (thread, sample) => sample % 25 == thread)
  expect pair.verdict == :too_few_observations
  expect (pair.expected - 8.0).abs() < 1e-9
}

test "a few long turns may be chance, however many samples they hold" {
  expect compare_two(1, (thread, sample) => sample / 25 % 5 == thread).verdict == :may_be_chance
}

test "phases of half a window or more are never rivals" {
  length = each(125, 126, 200, 250, 333, 2500)
  offset = each(0, 1, 77)
  pair = compare_two(20, (thread, sample) => (sample + offset) / length % 2 == thread)
  expect pair.verdict == :separate_phases
}

test "phases aren't rivals, though each thread pauses in its own and wakes in the other's" {
  var rng = random.new(each(0..10))
  length = each(200, 333, 600)
  pair = compare_two(20, (thread, sample) => {
    rng.chance(if sample / length % 2 == thread { 0.85 } else { 0.04 })
  })

  expect pair.verdict != :rivals
}

test "unrelated threads pass for rivals no more often than the limit on chance" {
  share = each(0.1, 0.5)
  burst = each(2.0, 5.0, 20.0, 60.0, 200.0)
  var rng = random.new(7), mistakes = 0
  for _ in 0..200 {
    states = [made_up.loner(edit rng, share, burst, 8), made_up.loner(edit rng, share, burst, 8)]
    if compare_two(8, (thread, sample) => states[thread][sample]).verdict is :rivals {
      mistakes += 1
    }
  }

  expect mistakes <= 2
}

// The rest of this file compares a pair with a slow model, written from README.md and NOTES.md. A
// window is a picture, with a character for each sample: a or b for that thread alone, X for both,
// and a dot for neither.
fn compare_pictures(pictures: [Text]) -> Pair {
  var recording = made_up.record(2, 0, (_, _) => false)
  for index, picture in pictures {
    recording.add_window(Window { length: made_up.gap * picture.size, samples: picture.size })
    for thread, own in "ab".bytes {
      var busy = List<Size>()
      for sample, mark in picture.bytes {
        if mark == own or mark == 'X' { busy.push(sample) }
      }

      recording.threads[thread].activity[index] = Activity { ran: 1ms, waited: 0s, busy }
    }
  }

  compare(recording, recording.threads[0], recording.threads[1], 0.01)
}

// Tries every way to cut `rest` into the turns. Each needs an eighth of its thread's time alone.
fn has_turns(picture: Str, rest: Str, turns: Str) -> Bool {
  if turns.is_empty() { return true }
  for end in 1..=rest.size {
    held = rest[..end].count(turns[..1])
    if held > 0 and 8 * held >= picture.count(turns[..1]) {
      if has_turns(picture, rest[end..], turns[1..]) { return true }
    }
  }

  false
}

fn expect_as_modeled(pictures: [Text]) {
  var compared = 0, phase_changes = 0, together = 0, expected = 0.0
  for picture in pictures {
    both = picture.count("X")
    (first, second) = (picture.count("a") + both, picture.count("b") + both)
    if first == 0 or second == 0 { continue }

    by_chance = F64(first * second) / F64(picture.size)
    swaps = has_turns(picture, picture, "abab") or has_turns(picture, picture, "baba")
    if swaps or F64(both) >= by_chance {
      compared += 1
      together += both
      expected += by_chance
    } else {
      phase_changes += 1
    }
  }

  pair = compare_pictures(pictures)
  expect (pair.verdict is :separate_phases) == (compared <= phase_changes)
  if compared > phase_changes {
    expect (pair.together, pair.expected) == (together, expected)
  }
}

type Mark = first | second | both | neither
type RunLength = Int where 1 <= it <= 9
type Runs = List<(Mark, RunLength)> where 1 <= it.size <= 7
type Windows = List<Runs> where it.size <= 5

test "a pair's figures, and whether it's in phases, agree with a slow model" (windows: Windows) {
  expect_as_modeled(windows.map(runs => {
    runs.map(((mark, length)) => ["a", "b", "X", "."][Int(mark)].repeat(length)).join("")
  }))
}

test "a pair is in phases unless most of the windows that both worked in can be compared" {
  turns = "aaaaaaaaaabbbbbbbbbb".repeat(5)
  change = "a".repeat(50) + "b".repeat(50)
  expect compare_pictures([turns, change, turns, change]).verdict == :separate_phases
  expect compare_pictures([turns, change, turns, change, turns]).verdict == :rivals
  expect compare_pictures([turns, "aaaa", turns, "bbbb", "...."]).verdict == :rivals
}

test "a turn needs an eighth of its thread's time alone" {
  expect compare_pictures(["abaaaaaaab"]).verdict != :separate_phases
  expect compare_pictures(["abaaaaaaaab"]).verdict == :separate_phases
}

test "a change of phase isn't compared until it overlaps as much as chance predicts" {
  expect compare_pictures(["aaXXbb.."]).verdict != :separate_phases
  expect compare_pictures(["aaXXbb."]).verdict == :separate_phases
}
