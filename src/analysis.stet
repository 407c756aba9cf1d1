// Finds the groups of threads that take turns. Threads are named by their position in the
// recording.
import ./pair { Pair, Verdict, never_interleave, passes }
import ./recording { Recording, Thread }
import ./standing { could_run_freely, may_be_compared }
import ./usage { Usage, is_steady }

// The chance that any two unrelated threads pass for rivals. All of the pairs share it.
const max_total_chance = 0.01

// The lower position comes first. Pairs in separate phases are left out, since a program that keeps
// replacing its threads has very many.
pub type Pairs = Map<(Size, Size), Pair>

pub data Group { members: List<Size>, usage: Usage }

pub data Analysis {
  max_chance: F64,
  pairs: Pairs,
  groups: List<Group>,

  // These say the same by thread, since a report may have very many.
  verdicts: Map<Size, List<Verdict>>,
  group_of: Map<Size, Size>,
}

spec fn possible_pairs(recording: Recording) -> Int {
  threads = recording.threads.count(thread => may_be_compared(recording, thread))
  threads * (threads - 1) / 2
}

spec fn are_all_rivals(pairs: Pairs, members: [Size]) -> Bool {
  every a in members {
    every b in members {
      if a < b {
        pairs.get((a, b)) is some(found) and found.verdict is :rivals
      }
    }
  }
}

pub spec fn are_distinct(threads: [Size]) -> Bool {
  every later in 0..threads.size {
    every earlier in 0..later { threads[earlier] != threads[later] }
  }
}

spec fn are_disjoint(groups: [Group]) -> Bool {
  every later in 0..groups.size {
    every earlier in 0..later {
      every member in groups[later].members { not groups[earlier].members.has(member) }
    }
  }
}

spec fn is_group(recording: Recording, pairs: Pairs, threads: [Size], group: Group) -> Bool {
  group.members.size >= 2
    and every member in group.members { threads.has(member) }
    and are_distinct(group.members)
    and are_all_rivals(pairs, group.members)
    and group.usage == usage.measure(recording, group.members)
    and is_steady(usage.measure(recording, group.members))
}

pub fn analyze(recording: Recording) -> Analysis {
  // Nobody is blamed who's confined to one processor, or who mostly waits for one.
  claim every group in result.groups {
    every member in group.members {
      member < recording.threads.size and could_run_freely(recording, recording.threads[member])
    }
  }

  // Nor is anybody who outranks the watcher.
  claim every group in result.groups {
    every member in group.members { not recording.threads[member].outranks_watcher }
  }

  // Every pair in a group passes the test, and isn't merely in separate phases.
  claim every group in result.groups {
    every a in group.members {
      every b in group.members {
        if a < b {
          result.pairs.get((a, b)) is some(found)
            and passes(found, result.max_chance)
            and not never_interleave(recording.threads[a], recording.threads[b])
        }
      }
    }
  }

  // A group's use stays near one processor.
  claim every group in result.groups {
    group.members.size >= 2 and is_steady(usage.measure(recording, group.members))
  }

  // The use that's kept for a group, from which its speed comes, is that group's own.
  claim every group in result.groups { group.usage == usage.measure(recording, group.members) }

  // No thread is counted twice, in one group or in two.
  claim every group in result.groups { are_distinct(group.members) }
  claim are_disjoint(result.groups)

  // The 1% of chance is divided among all the pairs that could be compared. So however many are
  // judged, their limits add up to no more than that, apart from rounding.
  claim result.max_chance == 0.01 / F64(max(possible_pairs(recording), 1))
  claim result.max_chance <= 0.01
  claim result.pairs.size <= possible_pairs(recording)
  claim result.max_chance * F64(result.pairs.size) <= 0.010_000_001

  // The evidence that's kept for a pair is that pair's own.
  claim every key, found in result.pairs {
    identical(
      found,
      pair.compare(
        recording,
        recording.threads[key.0],
        recording.threads[key.1],
        result.max_chance,
      ),
    )
  }

  candidates = find_candidates(recording)
  pair_count = candidates.size * (candidates.size - 1) / 2
  max_chance = max_total_chance / F64(max(pair_count, 1))
  prove max_chance > 0.0
  pairs = compare_all(recording, candidates, max_chance)
  groups = find_groups(recording, candidates, pairs)
  Analysis {
    max_chance,
    verdicts: list_verdicts(pairs),
    group_of: index_members(groups),
    pairs,
    groups,
  }
}

fn list_verdicts(pairs: Pairs) -> Map<Size, List<Verdict>> {
  var verdicts = Map<Size, List<Verdict>>()
  for (a, b), found in pairs {
    for thread in [a, b] { verdicts.get_or_insert(thread, []).push(found.verdict) }
  }

  verdicts
}

fn index_members(groups: [Group]) -> Map<Size, Size> {
  var group_of = Map<Size, Size>()
  for index, group in groups {
    for member in group.members { group_of[member] = index }
  }

  group_of
}

pub fn find_candidates(recording: Recording) -> List<Size> {
  claim every index in result {
    index < recording.threads.size and may_be_compared(recording, recording.threads[index])
  }

  claim result.size == recording.threads.count(thread => may_be_compared(recording, thread))

  var candidates = List<Size>()
  for index, thread in recording.threads {
    if standing.of(recording, thread) is :candidate { candidates.push(index) }
  }

  candidates
}

fn compare_all(recording: Recording, candidates: [Size], max_chance: F64) -> Pairs {
  claim every key, found in result {
    key.0 < recording.threads.size
      and key.1 < recording.threads.size
      and not never_interleave(recording.threads[key.0], recording.threads[key.1])
      and (found.verdict is :rivals) == passes(found, max_chance)
      and identical(
        found,
        pair.compare(recording, recording.threads[key.0], recording.threads[key.1], max_chance),
      )
  }

  claim 2 * result.size <= candidates.size * (candidates.size - 1)

  by_window = recording.active_by_window(candidates)
  var pairs = Pairs()
  for at, a in candidates {
    invariant 2 * pairs.size <= at * (2 * candidates.size - at - 1)

    spec before = pairs.size
    partners = later_partners(recording.threads[a], by_window, at)
    for done, position in partners {
      invariant pairs.size <= before + done
      invariant done == 0 or at + done <= partners[done - 1] < candidates.size

      b = candidates[position]
      found = pair.compare(recording, recording.threads[a], recording.threads[b], max_chance)
      if found.verdict is not :separate_phases { pairs[(a, b)] = found }
    }
  }

  pairs
}

// Returns the positions after `at` that were active in a window with the thread. Any other is in a
// separate phase from it.
fn later_partners(thread: Thread, by_window: [List<Size>], at: Size) -> List<Size> {
  claim every index, position in result {
    position > if index == 0 { at } else { result[index - 1] }
  }

  var partners = Set<Size>()
  for window, _ in thread.activity {
    for position in by_window[window] {
      if position > at { partners.add(position) }
    }
  }

  partners.keys().sorted()
}

pub fn pair_of(pairs: Pairs, a: Size, b: Size) -> Pair? { pairs.get((min(a, b), max(a, b))) }

fn are_rivals(pairs: Pairs, a: Size, b: Size) -> Bool {
  a != b and pair_of(pairs, a, b) is some(found) and found.verdict is :rivals
}

// The thread with this rank gathered this many members, when it last tried.
data Offer { size: Size, rank: Size }

fn is_better(a: Offer, b: Offer) -> Bool { (-a.size, a.rank) < (-b.size, b.rank) }

// Takes the largest group that any thread gathers, again and again, from the threads that are left.
// Taking one can only change what its members' rivals gather, so only they try again.
fn find_groups(recording: Recording, candidates: [Size], pairs: Pairs) -> List<Group> {
  claim every group in result { is_group(recording, pairs, candidates, group) }
  claim are_disjoint(result)

  ranking = rank_rivals(candidates, pairs)
  var groups = List<Group>(), left = Set.of(candidates), offers = Heap<Offer>()
  add_offers(edit offers, ranking.threads, ranking, left, pairs)
  while offers.pop(is_better) is some(offer) {
    invariant are_disjoint(groups)
    invariant every thread in left { candidates.has(thread) }
    invariant every earlier in groups {
      every thread in left { not earlier.members.has(thread) }
    }

    seed = ranking.threads[offer.rank]
    if not left.has(seed) { continue }

    // If the size has changed, the seed has made another offer since.
    members = gather_rivals(seed, ranking.rivals[seed], left, pairs)
    if members.size != offer.size or members.size < 2 { continue }
    if not usage.stay_near_one(recording, members) { continue }

    for member in members { _ = left.swap_remove(member) }
    affected = Set.of(members.flat_map(member => copy ranking.rivals[member])).keys()
    add_offers(edit offers, affected, ranking, left, pairs)
    groups.push(Group { members, usage: usage.measure(recording, members) })
  }

  groups
}

// The threads that have a rival, with the most rivals first. A thread's rank is its position, and
// its rivals are in that order too.
data Ranking { threads: List<Size>, ranks: Map<Size, Size>, rivals: Map<Size, List<Size>> }

fn rank_rivals(candidates: [Size], pairs: Pairs) -> Ranking {
  var rivals = Map<Size, List<Size>>(), ranks = Map<Size, Size>()
  for (a, b), found in pairs {
    if found.verdict is not :rivals { continue }
    rivals.get_or_insert(a, []).push(b)
    rivals.get_or_insert(b, []).push(a)
  }

  threads =
    candidates.filter(thread => rivals.has(thread)).sorted_by(thread => -rivals[thread].size)
  for rank, thread in threads { ranks[thread] = rank }
  for thread in threads { rivals[thread].sort_by(rival => ranks[rival]) }
  Ranking { threads, ranks, rivals }
}

fn add_offers(
  edit offers: Heap<Offer>,
  seeds: [Size],
  ranking: Ranking,
  left: Set<Size>,
  pairs: Pairs,
) {
  for seed in seeds {
    if not left.has(seed) { continue }
    size = gather_rivals(seed, ranking.rivals[seed], left, pairs).size
    offers.push(Offer { size, rank: ranking.ranks[seed] }, is_better)
  }
}

// Starts from `seed`, and adds each of its rivals that's left, and is a rival of all those so far.
fn gather_rivals(seed: Size, rivals: [Size], left: Set<Size>, pairs: Pairs) -> List<Size> {
  claim are_all_rivals(pairs, result) and are_distinct(result)
  claim every member in result { member == seed or left.has(member) }

  var members: List<Size> = [seed]
  for thread in rivals {
    invariant are_distinct(members)

    if left.has(thread) and members.all(member => are_rivals(pairs, member, thread)) {
      members.push(thread)
    }
  }

  members.sorted()
}
