// These tests try the total on drawn advice, whose groups and mutexes may share threads.
import random
import ./mutexes { Advice }
import ./usage { Usage, Waits }

const samples = 8

// A group's or a mutex's threads, and how many of them its advice lets go.
data Offer { threads: List<Size>, number: Int, is_group: Bool }

data Drawn { lives: List<Span>, groups: List<Group>, listed: List<Mutex>, offers: List<Offer> }

fn group_of(members: [Size], keep: Size, is_hidden: Bool) -> Group {
  waits = Waits { job: 100 * (keep - 1), unseen: if is_hidden { 1000 } else { 0 } }
  Group { members, usage: Usage { length: 1s, ran: 1s, samples: 100, busy_samples: 100, waits } }
}

fn mutex_of(waiters: [Size], advice: Advice) -> Mutex {
  Mutex { address: 0x40, waiters, samples_waited: 100, total_waiting: 100, advice }
}

fn life_around(edit rng: random.Rng, sample: Size) -> Span {
  reach = rng.below(samples)
  Span {
    start: max(sample - rng.below(reach + 1), 0),
    end: min(sample + 1 + rng.below(reach + 1), samples),
  }
}

fn draw(seed: u64) -> Drawn {
  var rng = random.new(seed), drawn = Drawn { lives: [], groups: [], listed: [], offers: [] }
  threads = 2 + rng.below(20)

  var next = 0
  for _ in 0..rng.below(5) {
    size = 2 + rng.below(4)
    if next + size > threads { break }
    members: List<Size> = List.filled_by(size, at => next + at)
    (keep, is_hidden) = (1 + rng.below(size), rng.chance(0.3))
    drawn.groups.push(group_of(members, keep, is_hidden))
    drawn.offers.push(Offer {
      threads: members,
      number: if is_hidden { 0 } else { size - keep },
      is_group: true,
    })

    together = rng.below(samples)
    for _ in members { drawn.lives.push(life_around(edit rng, together)) }
    next += size
  }

  for _ in next..threads { drawn.lives.push(life_around(edit rng, rng.below(samples))) }

  for _ in 0..rng.below(6) {
    first = rng.below(threads)
    waiters: List<Size> = List.filled_by(1 + rng.below(min(threads - first, 8)), at => first + at)
    advice: Advice = if rng.chance(0.1) {
      :stuck
    } else if drawn.groups.find_where(group => waiters.all(waiter => group.members.has(waiter)))
        is some(index) {
      :group(index)
    } else {
      :spare(rng.below(waiters.size))
    }

    drawn.listed.push(mutex_of(waiters, advice))
    if advice is :spare(spare) {
      drawn.offers.push(Offer { threads: waiters, number: spare, is_group: false })
    }
  }

  drawn
}

fn Drawn.total(self) -> Int { count(@lives, @groups, @listed) }

fn Drawn.sum(self) -> Int { @offers.sum(offer => offer.number) }

// This stands for `count` if every thread lives throughout.
fn count_together(groups: [Group], listed: [Mutex]) -> Int {
  count(List.filled(30, Span { start: 0, end: samples }), groups, listed)
}

fn Drawn.is_separate(self) -> Bool {
  named = @offers.filter(offer => offer.number > 0).flat_map(offer => offer.threads)
  Set.of(named).size == named.size
}

test "the total is the plain sum just if no advice shares a thread, when they all live together" (
  seed: u64,
) {
  drawn = draw(seed)
  total = count_together(drawn.groups, drawn.listed)
  expect if drawn.is_separate() { total == drawn.sum() } else { total < drawn.sum() }
}

test "a group whose waits couldn't be seen never adds to the total" (seed: u64) {
  drawn = draw(seed)
  seen = drawn.groups.filter(group => group.usage.waits.unseen == 0)
  expect drawn.total() == count(drawn.lives, seen, drawn.listed)
}

test "nor does it by making one mutex leave more for the next" {
  seen = group_of([0, 1], 1, false)
  listed = [mutex_of([0, 1, 2, 3, 4, 5], :spare(5)), mutex_of([3, 4, 5, 6, 7], :spare(2))]
  expect count_together([seen, group_of([2, 3, 4, 5], 1, true)], listed)
    == count_together([seen], listed)
}

test "with one group and one mutex, the total is the larger unless they share no thread" {
  (keep, spare, first) = (each(1..=4), each(0..5), each(0..=4))
  groups: List<Group> = [group_of([0, 1, 2, 3], keep, false)]
  listed: List<Mutex> = [mutex_of(List.filled_by(5, at => first + at), :spare(spare))]
  expect count_together(groups, listed)
    == if first == 4 { 4 - keep + spare } else { max(4 - keep, spare) }
}

test "three mutexes that share their waiters in a ring count as one" {
  waiters: List<List<Size>> = [[0, 1], [1, 2], [0, 2]]
  expect count_together([], waiters.map(pair => mutex_of(pair, :spare(1)))) == 1
}

test "the drawn advice both adds up and overlaps" {
  all = List.filled_by(1000, seed => draw(u64(seed))).filter(drawn => drawn.offers.size >= 2)
  expect all.count(drawn => drawn.offers.all(offer => offer.number < drawn.total())) >= 50
  expect all.count(drawn => drawn.total() < drawn.sum()) >= 50
}

// This and the next follow README.md's rules one by one, and slowly.
fn Drawn.offers_at(self, sample: Int) -> List<Offer> {
  @offers.filter(offer => {
    living = offer.threads.count(thread => @lives[thread].start <= sample < @lives[thread].end)
    offer.number > 0 and if offer.is_group { living == offer.threads.size } else { living > 0 }
  })
}

// Merges two pieces that share a thread, for as long as there are any.
fn add_up(offers: [Offer]) -> Int {
  for later, second in offers {
    for earlier, first in offers[..later] {
      if not first.threads.any(thread => second.threads.has(thread)) { continue }
      var merged = copy offers
      merged[earlier].threads += second.threads
      merged[earlier].number = max(first.number, second.number)
      _ = merged.remove(later)
      return add_up(merged)
    }
  }

  offers.sum(offer => offer.number)
}

fn Drawn.totals(self) -> List<Int> {
  List.filled_by(samples, sample => add_up(@offers_at(sample)))
}

test "the total is that of the model's best moment, and at least any one piece of advice" (
  seed: u64,
) {
  drawn = draw(seed)
  expect drawn.total() == drawn.totals().max()
  expect drawn.offers.all(offer => offer.number <= drawn.total())
}

test "the best moment may come when a mutex that joined two pools has lost its last waiter" {
  lives = [8, 3, 3, 8].map(end => Span { start: 0, end: Size(end) })
  waiters: List<List<Size>> = [[0, 1], [1, 2], [2, 3]]
  listed = waiters.map(pair => mutex_of(pair, :spare(1)))
  expect count_together([], listed) == 1
  expect count(lives, [], listed) == 2
}
