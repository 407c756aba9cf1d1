// These tests try the total on drawn advice, whose groups and mutexes may share threads.
import random
import ./mutexes { Advice }
import ./usage { Usage, Waits }

// `offers` has each group's or mutex's threads, and how many of them its advice lets go.
data Drawn { groups: List<Group>, listed: List<Mutex>, offers: List<(List<Size>, Int)> }

fn group_of(members: [Size], keep: Size, is_hidden: Bool) -> Group {
  waits = Waits { job: 100 * (keep - 1), unseen: if is_hidden { 1000 } else { 0 } }
  Group { members, usage: Usage { length: 1s, ran: 1s, samples: 100, busy_samples: 100, waits } }
}

fn mutex_of(waiters: [Size], advice: Advice) -> Mutex {
  Mutex { address: 0x40, waiters, samples_waited: 100, total_waiting: 100, advice }
}

fn draw(seed: u64) -> Drawn {
  var rng = random.new(seed), drawn = Drawn { groups: [], listed: [], offers: [] }
  threads = 2 + rng.below(20)

  var next = 0
  for _ in 0..rng.below(3) {
    size = 2 + rng.below(4)
    if next + size > threads { break }
    members: List<Size> = List.filled_by(size, at => next + at)
    (keep, is_hidden) = (1 + rng.below(size), rng.chance(0.3))
    drawn.groups.push(group_of(members, keep, is_hidden))
    drawn.offers.push((members, if is_hidden { 0 } else { size - keep }))
    next += size
  }

  for _ in 0..rng.below(4) {
    first = rng.below(threads)
    waiters: List<Size> = List.filled_by(1 + rng.below(min(threads - first, 8)), at => first + at)
    advice: Advice = if rng.chance(0.1) {
      :stuck
    } else if drawn.groups.find_where(group => waiters.all(waiter => group.members.has(waiter)))
        is some(index) {
      :group(index)
    } else {
      :spare(rng.below(waiters.size))
    }

    drawn.listed.push(mutex_of(waiters, advice))
    if advice is :spare(spare) { drawn.offers.push((waiters, spare)) }
  }

  drawn
}

fn Drawn.total(self) -> Size { count(@groups, @listed) }

fn Drawn.sum(self) -> Int { @offers.sum(((_, number)) => number) }

// Each piece of advice can drop its number from threads that no other names.
fn Drawn.has_room(self) -> Bool {
  @offers.all(((threads, number)) => {
    number <= threads.count(thread => @offers.count(((others, _)) => others.has(thread)) == 1)
  })
}

test "the total is the plain sum if each piece of advice has enough threads of its own" (
  seed: u64,
) {
  drawn = draw(seed)
  expect if drawn.has_room() { drawn.total() == drawn.sum() } else { drawn.total() <= drawn.sum() }
}

test "the total can be dropped without emptying a pool, or touching a thread that no advice lets go" (
  seed: u64,
) {
  drawn = draw(seed)
  picked = pick(drawn.groups, drawn.listed)
  expect drawn.total() <= picked.size
  for (threads, _) in drawn.offers { expect threads.any(thread => not picked.has(thread)) }
  for thread in picked {
    expect drawn.offers.any(((threads, number)) => number > 0 and threads.has(thread))
  }
}

test "a group whose waits couldn't be seen never adds to the total" (seed: u64) {
  drawn = draw(seed)
  seen = drawn.groups.filter(group => group.usage.waits.unseen == 0)
  expect drawn.total() <= count(seen, drawn.listed)
}

test "nor does it by making one mutex leave more for the next" {
  seen = group_of([0, 1], 1, false)
  listed = [mutex_of([0, 1, 2, 3, 4, 5], :spare(5)), mutex_of([3, 4, 5, 6, 7], :spare(2))]
  expect count([seen, group_of([2, 3, 4, 5], 1, true)], listed) <= count([seen], listed)
}

test "with one group and one mutex, the total is no less than either gives alone" {
  (keep, spare, first) = (each(1..=4), each(0..5), each(0..=4))
  groups: List<Group> = [group_of([0, 1, 2, 3], keep, false)]
  listed: List<Mutex> = [mutex_of(List.filled_by(5, at => first + at), :spare(spare))]
  expect count(groups, listed) >= max(4 - keep, spare)
}

test "three mutexes that share their waiters in a ring each keep one" {
  waiters: List<List<Size>> = [[0, 1], [1, 2], [0, 2]]
  expect count([], waiters.map(pair => mutex_of(pair, :spare(1)))) == 1
}

test "the drawn advice both adds up and overlaps" {
  all = List.filled_by(1000, seed => draw(u64(seed))).filter(drawn => drawn.offers.size >= 2)
  expect all.count(drawn => drawn.has_room() and drawn.sum() > 0) >= 50
  expect all.count(drawn => drawn.total() < drawn.sum()) >= 50
}
