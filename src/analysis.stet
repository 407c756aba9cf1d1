// Finds the groups of threads that take turns. Threads are named by their position in the
// recording.
import ./pair { Pair }
import ./recording { Recording }
import ./standing
import ./usage { Usage }

// The chance that any two unrelated threads pass for rivals. All of the pairs share it.
const max_total_chance = 0.01

// The lower position comes first. Pairs in separate phases are left out, since a program that keeps
// replacing its threads has very many.
pub type Pairs = Map<(Size, Size), Pair>

pub data Group { members: List<Size>, usage: Usage }

pub data Analysis { max_chance: F64, pairs: Pairs, groups: List<Group> }

pub fn analyze(recording: Recording) -> Analysis {
  candidates = find_candidates(recording)
  max_chance = max_total_chance / F64(max(candidates.size * (candidates.size - 1) / 2, 1))
  pairs = compare_all(recording, candidates, max_chance)
  Analysis { max_chance, groups: find_groups(recording, candidates, pairs), pairs }
}

fn find_candidates(recording: Recording) -> List<Size> {
  var candidates = List<Size>()
  for index, thread in recording.threads {
    if standing.of(recording, thread) is :candidate { candidates.push(index) }
  }

  candidates
}

fn compare_all(recording: Recording, candidates: [Size], max_chance: F64) -> Pairs {
  var pairs = Pairs()
  for a in candidates {
    for b in candidates {
      if a >= b { continue }
      found = pair.compare(recording, recording.threads[a], recording.threads[b], max_chance)
      if found.verdict is not :separate_phases { pairs[(a, b)] = found }
    }
  }

  pairs
}

pub fn pair_of(pairs: Pairs, a: Size, b: Size) -> Pair? { pairs.get((min(a, b), max(a, b))) }

fn are_rivals(pairs: Pairs, a: Size, b: Size) -> Bool {
  pair_of(pairs, a, b) is some(found) and found.verdict is :rivals
}

// Takes the largest group that it can find, again and again, from the threads that are left.
fn find_groups(recording: Recording, candidates: [Size], pairs: Pairs) -> List<Group> {
  var groups = List<Group>(), left = most_rivals_first(candidates, pairs)
  while largest_group(recording, left, pairs) is some(group) {
    left.retain(thread => not group.members.has(thread))
    groups.push(group)
  }

  groups
}

// Leaves out the threads that have no rival.
fn most_rivals_first(threads: [Size], pairs: Pairs) -> List<Size> {
  threads
    .map(a => (a, threads.count(b => are_rivals(pairs, a, b))))
    .filter(((_, rivals)) => rivals > 0)
    .sorted_by(((_, rivals)) => -rivals)
    .map(((thread, _)) => thread)
}

fn largest_group(recording: Recording, threads: [Size], pairs: Pairs) -> Group? {
  var best: Group? = none
  for seed in threads {
    members = gather_rivals(seed, threads, pairs)
    if members.size <= (best?.members.size else 1) { continue }
    used = usage.measure(recording, members)
    if used.stays_near_one() { best = Group { members, usage: used } }
  }

  best
}

// Starts from `seed`, and adds each thread that's a rival of all those so far.
fn gather_rivals(seed: Size, threads: [Size], pairs: Pairs) -> List<Size> {
  var members: List<Size> = [seed]
  for thread in threads {
    if members.all(member => are_rivals(pairs, member, thread)) { members.push(thread) }
  }

  members.sorted()
}
