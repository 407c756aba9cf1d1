import random
import ./made_up

fn groups_in(recording: Recording) -> List<List<Size>> {
  analyze(recording).groups.map(group => group.members)
}

fn behind_one_lock(threads: Size) -> Recording {
  var rng = random.new(1)
  holders = made_up.holders(edit rng, threads, 1, 20)
  made_up.record(threads, 20, (thread, sample) => holders[sample] == thread)
}

test "eight threads behind one lock are one group" {
  expect groups_in(behind_one_lock(8)) == [[0, 1, 2, 3, 4, 5, 6, 7]]
}

test "two locks make two groups, and a free thread joins neither" {
  var rng = random.new(each(0..3))
  small = made_up.holders(edit rng, 2, 2, 20)
  large = made_up.holders(edit rng, 4, 2, 20)
  free = made_up.loner(edit rng, 0.3, 3.0, 20)
  recording = made_up.record(7, 20, (thread, sample) => {
    if thread == 6 { free[sample] } else { small[sample] == thread or large[sample] + 2 == thread }
  })

  expect groups_in(recording) == [[2, 3, 4, 5], [0, 1]]
}

test "a confined thread and a starved one are left out, though they take turns with the rest" {
  var recording = behind_one_lock(8)
  recording.threads[2].fewest_processors = 1
  recording.threads[5].activity[0].waited = 5s
  expect groups_in(recording) == [[0, 1, 3, 4, 6, 7]]
}

test "a thread that's held back by a quota is left out, though the kernel counted no wait" {
  var recording = behind_one_lock(8)
  for window in 0..20 { recording.threads[5].activity[window].ran /= 3 }
  expect groups_in(recording) == [[0, 1, 2, 3, 4, 6, 7]]
}

test "a pair that passes by itself may be chance among 780 pairs" {
  // The first two take long turns, whose chance is 1 in 2,500. The rest are always busy.
  (threads, verdict) = each((2, pair.Verdict.rivals), (40, pair.Verdict.may_be_chance))
  recording =
    made_up.record(threads, 2, (thread, sample) => thread >= 2 or sample / 25 % 2 == thread)
  expect analyze(recording).pairs[(0, 1)].verdict == verdict
}

test "a rival's rival isn't in the group" {
  // Thread 0 takes turns with 1 and with 2, but those two work together.
  var rng = random.new(1)
  holders = made_up.holders(edit rng, 2, 1, 20)
  recording = made_up.record(3, 20, (thread, sample) => holders[sample] == min(thread, 1))
  expect groups_in(recording) == [[0, 1]]
}

test "the larger group is taken first, though a thread in another has the most rivals" {
  // Threads 0 to 2 share a lock. Thread 7 takes turns with 3 to 6, which work together.
  var rng = random.new(1)
  three = made_up.holders(edit rng, 3, 1, 20)
  two = made_up.holders(edit rng, 2, 1, 20)
  recording = made_up.record(8, 20, (thread, sample) => {
    if thread < 3 { three[sample] == thread } else { two[sample] == thread / 7 }
  })

  expect groups_in(recording) == [[0, 1, 2], [3, 7]]
}

test "rivals that use much less than one processor aren't a group" {
  var recording = behind_one_lock(8)
  recording.threads.truncate(4)
  expect are_rivals(analyze(recording).pairs, 0, 3)
  expect groups_in(recording).is_empty()
}

test "too many threads for the samples aren't a group" {
  expect groups_in(behind_one_lock(40)).is_empty()
}

test "eight unrelated threads that add up to one processor aren't a group" {
  var rng = random.new(each(0..10))
  burst = each(2.0, 10.0, 50.0)
  states = List.filled_by(8, _ => made_up.loner(edit rng, 0.125, burst, 20))
  expect groups_in(made_up.record(8, 20, (thread, sample) => states[thread][sample])).is_empty()
}

test "a pool that follows another is a group of its own" {
  var rng = random.new(1)
  holders = made_up.holders(edit rng, 3, 1, 20)
  recording = made_up.record(6, 20, (thread, sample) => {
    holders[sample] + (if sample < 2600 { 0 } else { 3 }) == thread
  })

  expect groups_in(recording) == [[0, 1, 2], [3, 4, 5]]
}

test "there are no groups in next to nothing" {
  expect groups_in(made_up.record(each(0, 1, 2), each(0, 1), (_, _) => true)).is_empty()
}

// Each thread lives for a stretch of the watch, in which it takes turns at one of two locks with
// whoever else is alive. A lock has a few places, and threads in the same place work together.
fn draw_watch(seed: u64) -> Recording {
  var rng = random.new(seed)
  places = [2 + rng.below(3), 2 + rng.below(3)]
  holders = places.map(count => made_up.holders(edit rng, count, 1, 8))
  threads = List.filled_by(8 + rng.below(10), _ => {
    (lock, start) = (rng.below(2), rng.below(3) * rng.below(800))
    (lock, rng.below(places[lock]), start, start + 400 + rng.below(2000))
  })

  made_up.record(threads.size, 8, (thread, sample) => {
    (lock, place, start, end) = threads[thread]
    start <= sample < end and holders[lock][sample] == place
  })
}

// Takes the largest group that any thread gathers, starting again each time.
fn model_groups(recording: Recording, pairs: Pairs) -> List<List<Size>> {
  all: List<Size> = List.filled_by(recording.threads.size, thread => thread)
  var left = all.sorted_by(a => -all.count(b => are_rivals(pairs, a, b)))
  var groups = List<List<Size>>()
  loop {
    var best = List<Size>()
    for seed in left {
      var members: List<Size> = [seed]
      for other in left {
        if members.all(member => are_rivals(pairs, member, other)) { members.push(other) }
      }

      is_larger = members.size > max(best.size, 1)
      if is_larger and usage.measure(recording, members).stays_near_one() {
        best = members.sorted()
      }
    }

    if best.is_empty() { return groups }
    left.retain(thread => not best.has(thread))
    groups.push(best)
  }
}

test "the pairs and the groups are those of a slow model, in the same order" (seed: u64) {
  set_time_limit(120s)
  recording = draw_watch(seed)
  found = analyze(recording)

  var pairs = Pairs()
  candidates = find_candidates(recording)
  for at, a in candidates {
    for b in candidates[at + 1..] {
      each_pair =
        pair.compare(recording, recording.threads[a], recording.threads[b], found.max_chance)
      if each_pair.verdict is not :separate_phases { pairs[(a, b)] = each_pair }
    }
  }

  expect found.pairs == pairs and found.pairs.keys() == pairs.keys()
  expect found.groups.map(group => group.members) == model_groups(recording, pairs)
}

test "the drawn watches often have several groups" {
  expect List
      .filled_by(40, seed => groups_in(draw_watch(u64(seed))))
      .count(groups => groups.size >= 2)
    >= 10
}
