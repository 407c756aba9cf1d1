import random
import ./made_up

fn compare_two(windows: Size, is_busy: fn(Int, Int) -> Bool) -> Pair {
  recording = made_up.record(2, windows, is_busy)
  compare(recording, recording.threads[0], recording.threads[1], 0.01)
}

test "two of eight threads behind a lock are rivals" {
  var rng = random.new(each(0..5))
  holders = made_up.holders(edit rng, 8, each(1, 3), 20)
  pair = compare_two(20, (thread, sample) => holders[sample] == thread)
  expect pair.verdict == :rivals
  expect pair.together == 0
  expect 60.0 < pair.expected < 95.0  // 5,000 samples / 64 is 78.
}

test "threads that are always busy are often together" {
  expect compare_two(2, (_, _) => true)
    == Pair { verdict: :often_together, together: 500, expected: 500.0, chance: none }
}

test "half of what chance predicts is the most that rivals overlap" {
  var rng = random.new(1)
  draws = List.filled_by(5000, _ => rng.below(100))

  // Each is busy half of the time, so chance predicts 25 samples in 100.
  for (both, verdict) in [(10, Verdict.rivals), (15, Verdict.often_together)] {
    pair = compare_two(20, (thread, sample) => 0 <= draws[sample] - thread * (50 - both) < 50)
    expect pair.verdict == verdict
  }
}

test "threads that never meet, but are seldom busy, have too few observations" {
  pair = compare_two(20, (thread, sample) => sample % 25 == thread)
  expect pair.verdict == :too_few_observations
  expect (pair.expected - 8.0).abs() < 1e-9
}

test "a few long turns may be chance, however many samples they hold" {
  expect compare_two(1, (thread, sample) => sample / 25 % 5 == thread).verdict == :may_be_chance
}

test "phases of half a window or more are never rivals" {
  length = each(125, 126, 200, 250, 333, 2500)
  offset = each(0, 1, 77)
  pair = compare_two(20, (thread, sample) => (sample + offset) / length % 2 == thread)
  expect pair.verdict == :separate_phases
}

test "phases aren't rivals, though each thread pauses in its own and wakes in the other's" {
  var rng = random.new(each(0..10))
  length = each(200, 333, 600)
  pair = compare_two(20, (thread, sample) => {
    rng.chance(if sample / length % 2 == thread { 0.85 } else { 0.04 })
  })

  expect pair.verdict != :rivals
}

test "unrelated threads pass for rivals no more often than the limit on chance" {
  share = each(0.1, 0.5)
  burst = each(2.0, 5.0, 20.0, 60.0, 200.0)
  var rng = random.new(7), mistakes = 0
  for _ in 0..200 {
    states = [made_up.loner(edit rng, share, burst, 8), made_up.loner(edit rng, share, burst, 8)]
    if compare_two(8, (thread, sample) => states[thread][sample]).verdict is :rivals {
      mistakes += 1
    }
  }

  expect mistakes <= 2
}
