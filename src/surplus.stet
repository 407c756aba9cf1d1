// Works out how many threads the report's advice lets go, in all. Several pieces of advice may name
// the same thread, so this picks the threads themselves, by their position in the recording.
import ./analysis { Group }
import ./mutexes { Mutex }

// A group's members or a mutex's waiters, and how many of them its advice lets go.
data Pool { threads: List<Size>, surplus: Size }

pub fn count(groups: [Group], listed: [Mutex]) -> Size {
  // A group whose waits were hidden lets no thread go, but it has to keep one. That can change
  // which threads are picked, and mustn't lead to more.
  seen = groups.filter(group => not group.usage.has_hidden_waits())
  min(pick(groups, listed).size, pick(seen, listed).size)
}

fn pick(groups: [Group], listed: [Mutex]) -> Set<Size> {
  of_mutexes = listed.filter_map(pool_of)
  of_groups = groups.map(group => Pool { threads: group.members, surplus: beyond_keeping(group) })
  pools = of_mutexes + of_groups
  offers = count_offers(pools)

  var picked = Set<Size>()
  for pool in of_mutexes {
    // A thread waits for one mutex at a time, so their spare waiters add up. But if that would take
    // all of this one's, the same threads were spare at different times.
    already = pool.threads.count(thread => picked.has(thread))
    fits = already + pool.surplus < pool.threads.size
    wanted = if fits { pool.surplus } else { pool.surplus - already }
    pick_from(edit picked, least_offered_first(pool.threads, offers), wanted, pools)
  }

  for pool in of_groups {
    // A group's number to keep already allows for its waits at any mutex.
    wanted = pool.surplus - pool.threads.count(thread => picked.has(thread))
    pick_from(edit picked, least_offered_first(pool.threads, offers), wanted, pools)
  }

  picked
}

// One that's stuck, or that names a group, says nothing of spare waiters.
fn pool_of(mutex: Mutex) -> Pool? {
  :spare(surplus) = mutex.advice else return none
  Pool { threads: mutex.waiters, surplus }
}

// A number to keep that's only "at least" doesn't show that any thread can go.
fn beyond_keeping(group: Group) -> Size {
  if group.usage.has_hidden_waits() { return 0 }
  group.members.size - group.usage.threads_worth_keeping(group.members.size)
}

// Returns how many pools could let each thread go.
fn count_offers(pools: [Pool]) -> Map<Size, Int> {
  var offers = Map<Size, Int>()
  for pool in pools {
    if pool.surplus == 0 { continue }
    for thread in pool.threads { offers.increment(thread) }
  }

  offers
}

// This order leaves the threads that pools share for those that need them.
fn least_offered_first(threads: [Size], offers: Map<Size, Int>) -> List<Size> {
  threads.sorted_by(thread => offers.get(thread) else 0)
}

// Picks up to `wanted` more threads, but never the last that any pool has left.
fn pick_from(edit picked: Set<Size>, threads: [Size], wanted: Int, pools: [Pool]) {
  goal = picked.size + wanted
  for thread in threads {
    if picked.size >= goal { return }
    if not pools.any(pool => is_last_left(pool, thread, picked)) { picked.add(thread) }
  }
}

// Threads are mostly picked from the front, so one that's left is found soonest from the back.
fn is_last_left(pool: Pool, thread: Size, picked: Set<Size>) -> Bool {
  pool.threads.has(thread)
    and pool.threads.last_where(other => other != thread and not picked.has(other)) is none
}
