// Works out how many threads the report's advice lets go, in all. Several pieces of advice may name
// the same thread, so this picks the threads themselves, by their position in the recording.
import ./analysis { Group }
import ./mutexes { Mutex }

// A group's members or a mutex's waiters, and how many of them its advice lets go.
data Pool { threads: List<Size>, surplus: Size }

// What each piece of advice would add, if no other named its threads.
spec fn added_by_group(group: Group) -> Int {
  waits = group.usage.waits
  is_seen = 10 * waits.unseen <= waits.turn + waits.job + waits.unseen
  size = group.members.size
  is_measured = size >= 1 and group.usage.length > 0s and group.usage.busy_samples >= 1
  if is_seen and is_measured { size - group.usage.threads_worth_keeping(size) } else { 0 }
}

spec fn added_by_mutex(mutex: Mutex) -> Int {
  if mutex.advice is :spare(spare) { spare } else { 0 }
}

spec fn keeps_one(threads: [Size], picked: Set<Size>) -> Bool {
  threads.size == 0 or any thread in threads { not picked.has(thread) }
}

pub fn count(groups: [Group], listed: [Mutex]) -> Size {
  // It's never more than the advice adds up to, and a hidden group adds nothing to that.
  claim result <= groups.sum(added_by_group) + listed.sum(added_by_mutex)

  // There really are that many different threads that can go.
  claim result <= pick(groups, listed).size

  // A group whose waits were hidden lets no thread go, but it has to keep one. That can change
  // which threads are picked, and mustn't lead to more.
  seen = groups.filter(group => not group.usage.has_hidden_waits())
  min(pick(groups, listed).size, pick(seen, listed).size)
}

fn pick(groups: [Group], listed: [Mutex]) -> Set<Size> {
  claim result.size <= groups.sum(added_by_group) + listed.sum(added_by_mutex)

  // Dropping them all leaves each group a thread, and a waiter at each mutex that has spare ones.
  claim every group in groups { keeps_one(group.members, result) }
  claim every mutex in listed {
    if mutex.advice is :spare(_) { keeps_one(mutex.waiters, result) }
  }

  // Each of them is named by advice that lets some thread go.
  claim every thread in result {
    (any group in groups { added_by_group(group) > 0 and group.members.has(thread) })
      or (any mutex in listed { added_by_mutex(mutex) > 0 and mutex.waiters.has(thread) })
  }

  of_mutexes = listed.filter_map(pool_of)
  of_groups = groups.map(group => Pool { threads: group.members, surplus: beyond_keeping(group) })
  prove of_mutexes.sum(each => each.surplus) == listed.sum(added_by_mutex)
  prove of_groups.sum(each => each.surplus) == groups.sum(added_by_group)
  pools = of_mutexes + of_groups
  offers = count_offers(pools)

  var picked = Set<Size>()
  for done, pool in of_mutexes {
    invariant picked.size <= of_mutexes[..done].sum(each => each.surplus)
    invariant every each in pools { keeps_one(each.threads, picked) }

    // A thread waits for one mutex at a time, so their spare waiters add up. But if that would take
    // all of this one's, the same threads were spare at different times.
    already = pool.threads.count(thread => picked.has(thread))
    fits = already + pool.surplus < pool.threads.size
    wanted = if fits { pool.surplus } else { pool.surplus - already }
    pick_from(edit picked, least_offered_first(pool.threads, offers), wanted, pools)
  }

  for done, pool in of_groups {
    invariant picked.size
      <= of_mutexes.sum(each => each.surplus) + of_groups[..done].sum(each => each.surplus)
    invariant every each in pools { keeps_one(each.threads, picked) }

    // A group's number to keep already allows for its waits at any mutex.
    wanted = pool.surplus - pool.threads.count(thread => picked.has(thread))
    pick_from(edit picked, least_offered_first(pool.threads, offers), wanted, pools)
  }

  picked
}

// One that's stuck, or that names a group, says nothing of spare waiters.
fn pool_of(mutex: Mutex) -> Pool? {
  :spare(surplus) = mutex.advice else return none
  Pool { threads: mutex.waiters, surplus }
}

// A number to keep that's only "at least" doesn't show that any thread can go.
fn beyond_keeping(group: Group) -> Size {
  claim result == added_by_group(group)

  if group.usage.has_hidden_waits() { return 0 }
  group.members.size - group.usage.threads_worth_keeping(group.members.size)
}

// Returns how many pools could let each thread go.
fn count_offers(pools: [Pool]) -> Map<Size, Int> {
  var offers = Map<Size, Int>()
  for pool in pools {
    if pool.surplus == 0 { continue }
    for thread in pool.threads { offers.increment(thread) }
  }

  offers
}

// This order leaves the threads that pools share for those that need them.
fn least_offered_first(threads: [Size], offers: Map<Size, Int>) -> List<Size> {
  threads.sorted_by(thread => offers.get(thread) else 0)
}

// Picks up to `wanted` more threads, but never the last that any pool has left.
fn pick_from(edit picked: Set<Size>, threads: [Size], wanted: Int, pools: [Pool]) {
  claim picked.size <= (old picked).size + max(wanted, 0)
  claim every thread in picked {
    (old picked).has(thread) or (wanted > 0 and threads.has(thread))
  }

  claim if every pool in pools { keeps_one(pool.threads, old picked) } {
    every pool in pools { keeps_one(pool.threads, picked) }
  }

  goal = picked.size + wanted
  for thread in threads {
    if picked.size >= goal { return }
    if not pools.any(pool => is_last_left(pool, thread, picked)) { picked.add(thread) }
  }
}

// Threads are mostly picked from the front, so one that's left is found soonest from the back.
fn is_last_left(pool: Pool, thread: Size, picked: Set<Size>) -> Bool {
  claim result
    == (pool.threads.has(thread)
      and every other in pool.threads { other == thread or picked.has(other) })

  pool.threads.has(thread)
    and pool.threads.last_where(other => other != thread and not picked.has(other)) is none
}
