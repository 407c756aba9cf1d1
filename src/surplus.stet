// Works out how many threads the report's advice lets go, in all. Pieces of advice may name the
// same threads, or threads that never lived together, so they can't simply be added up.
import graph { UnionFind }
import ./analysis { Group, are_distinct }
import ./mutexes { Mutex }
import ./recording { Span }

// A group's members or a mutex's waiters, and how many of them its advice lets go. Threads are
// named by their position in the recording, and in `lives`.
data Piece { threads: List<Size>, surplus: Size, is_group: Bool }

// The pieces that are added up at one sample. Pieces are named by their position too.
data Choice { sample: Size = 0, counted: List<Size> = [], total: Int = 0 }

// A piece counts all through this span. A mutex has one for each of its waiters.
data Stay { piece: Size, span: Span }

// What each piece of advice would add by itself.
spec fn added_by_group(group: Group) -> Int {
  waits = group.usage.waits
  is_seen = 10 * waits.unseen <= waits.turn + waits.job + waits.unseen
  size = group.members.size
  is_measured = size >= 1 and group.usage.length > 0s and group.usage.busy_samples >= 1
  if is_seen and is_measured { size - group.usage.threads_worth_keeping(size) } else { 0 }
}

spec fn added_by_mutex(mutex: Mutex) -> Int {
  if mutex.advice is :spare(spare) { spare } else { 0 }
}

spec fn is_alive(lives: [Span], thread: Size, sample: Int) -> Bool {
  lives.get(thread) is some(life) and life.start <= sample < life.end
}

spec fn are_all_alive(lives: [Span], threads: [Size], sample: Int) -> Bool {
  threads.size > 0 and every thread in threads { is_alive(lives, thread, sample) }
}

spec fn is_any_alive(lives: [Span], threads: [Size], sample: Int) -> Bool {
  any thread in threads { is_alive(lives, thread, sample) }
}

spec fn counts_at(lives: [Span], piece: Piece, sample: Int) -> Bool {
  if piece.is_group {
    are_all_alive(lives, piece.threads, sample)
  } else {
    is_any_alive(lives, piece.threads, sample)
  }
}

spec fn share_a_thread(pieces: [Piece], a: Size, b: Size) -> Bool {
  pieces.get(a) is some(first)
    and pieces.get(b) is some(second)
    and any thread in first.threads { second.threads.has(thread) }
}

spec fn are_separate(pieces: [Piece], counted: [Size]) -> Bool {
  are_distinct(counted) and every a in counted {
    a < pieces.size and every b in counted { a == b or not share_a_thread(pieces, a, b) }
  }
}

spec fn surplus_of(pieces: [Piece], index: Size) -> Int { pieces.get(index)?.surplus else 0 }

// It adds up only pieces that count at the same sample, and of which no two share a thread.
spec fn is_sound(lives: [Span], pieces: [Piece], choice: Choice) -> Bool {
  choice.total == choice.counted.sum(index => surplus_of(pieces, index))
    and are_separate(pieces, choice.counted)
    and every index in choice.counted {
      pieces.get(index) is some(piece) and counts_at(lives, piece, choice.sample)
    }
}

pub fn count(lives: [Span], groups: [Group], listed: [Mutex]) -> Int {
  // It's never more than the advice adds up to, and a hidden group adds nothing to that.
  claim result <= groups.sum(added_by_group) + listed.sum(added_by_mutex)

  // It's at least the largest piece of advice.
  claim every group in groups {
    every sample: Size {
      if are_all_alive(lives, group.members, sample) { result >= added_by_group(group) }
    }
  }

  claim every mutex in listed {
    every sample: Size {
      if is_any_alive(lives, mutex.waiters, sample) { result >= added_by_mutex(mutex) }
    }
  }

  // It never adds up advice that shares a thread, or whose threads never lived at the same time.
  spec all = pieces_of(groups, listed)
  claim result == choose(lives, all).total and is_sound(lives, all, choose(lives, all))

  pieces = pieces_of(groups, listed)
  choice = choose(lives, pieces)
  proof part_is_at_most_whole(pieces, choice.counted)
  choice.total
}

spec fn is_advice(groups: [Group], listed: [Mutex], piece: Piece) -> Bool {
  if piece.is_group {
    any group in groups {
      piece.threads == group.members and piece.surplus == added_by_group(group)
    }
  } else {
    any mutex in listed {
      piece.threads == mutex.waiters and piece.surplus == added_by_mutex(mutex)
    }
  }
}

// Leaves out advice that adds nothing. The mutexes come first, for `find_links`.
fn pieces_of(groups: [Group], listed: [Mutex]) -> List<Piece> {
  claim result.sum(piece => piece.surplus)
    == groups.sum(added_by_group) + listed.sum(added_by_mutex)
  claim every piece in result { piece.surplus > 0 and is_advice(groups, listed, piece) }
  claim every group in groups {
    added_by_group(group) == 0 or any piece in result {
      piece.is_group and piece.threads == group.members and piece.surplus == added_by_group(group)
    }
  }

  claim every mutex in listed {
    added_by_mutex(mutex) == 0 or any piece in result {
      not piece.is_group
        and piece.threads == mutex.waiters
        and piece.surplus == added_by_mutex(mutex)
    }
  }

  var pieces = List<Piece>()
  for mutex in listed {
    if mutex.advice is :spare(surplus) and surplus > 0 {
      pieces.push(Piece { threads: mutex.waiters, surplus, is_group: false })
    }
  }

  for group in groups {
    surplus = beyond_keeping(group)
    if surplus > 0 {
      pieces.push(Piece { threads: group.members, surplus, is_group: true })
    }
  }

  pieces
}

// A number to keep that's only "at least" doesn't show that any thread can go.
fn beyond_keeping(group: Group) -> Size {
  claim result == added_by_group(group)

  if group.usage.has_hidden_waits() { return 0 }
  group.members.size - group.usage.threads_worth_keeping(group.members.size)
}

// Finds the sample that gives most. That can be one at which a piece stops counting, if that piece
// joined two others.
fn choose(lives: [Span], pieces: [Piece]) -> Choice {
  claim is_sound(lives, pieces, result)
  claim every piece in pieces {
    every sample: Size {
      if counts_at(lives, piece, sample) { result.total >= piece.surplus }
    }
  }

  stays = find_stays(lives, pieces)
  starting = by_start(stays)
  samples = starting.keys().sorted()
  links = find_links(pieces)
  var best = Choice {}, current = List<Stay>()
  for done, sample in samples {
    invariant is_sound(lives, pieces, best)
    invariant every stay in current { stays.has(stay) }
    invariant every stay in stays {
      if samples[..done].has(stay.span.start) and stay.span.start < stay.span.end {
        best.total >= surplus_of(pieces, stay.piece)
      }
    }

    current.extend(starting[sample])
    current.retain(stay => stay.span.start <= sample < stay.span.end)
    choice = choose_at(pieces, links, sample, current.map(stay => stay.piece))
    if choice.total > best.total { best = choice }
  }

  best
}

fn find_stays(lives: [Span], pieces: [Piece]) -> List<Stay> {
  claim every stay in result {
    stay.piece < pieces.size and every sample: Size {
      if stay.span.start <= sample < stay.span.end { counts_at(lives, pieces[stay.piece], sample) }
    }
  }

  claim every index, piece in pieces {
    every sample: Size {
      if counts_at(lives, piece, sample) {
        any stay in result {
          stay.piece == index and stay.span.start <= sample < stay.span.end
        }
      }
    }
  }

  var stays = List<Stay>()
  for index, piece in pieces {
    stays.append(spans_of(lives, piece).map(span => Stay { piece: index, span }))
  }

  stays
}

// Each sample at which a stay ends is a key too.
fn by_start(stays: [Stay]) -> Map<Size, List<Stay>> {
  claim every stay in stays {
    result.get(stay.span.start) is some(found) and found.has(stay)
  }

  claim every _, found in result {
    every stay in found { stays.has(stay) }
  }

  var starting = Map<Size, List<Stay>>()
  for stay in stays {
    starting.get_or_insert(stay.span.start, []).push(stay)
    _ = starting.get_or_insert(stay.span.end, [])
  }

  starting
}

fn spans_of(lives: [Span], piece: Piece) -> List<Span> {
  claim every sample: Size {
    counts_at(lives, piece, sample) == any span in result { span.start <= sample < span.end }
  }

  spans = piece.threads.map(thread => lives[thread])
  if not piece.is_group { return spans }

  start = spans.map(span => span.start).max() else return []
  end = spans.map(span => span.end).min() else return []
  [Span { start, end }]
}

spec fn has_every_link(pieces: [Piece], links: [Set<Size>]) -> Bool {
  every later, found in links {
    every earlier in 0..later {
      if share_a_thread(pieces, later, earlier) { found.has(earlier) }
    }
  }
}

// Lists, for each piece, the earlier ones that share a thread with it. No two groups do, so that's
// only ever a few mutexes.
fn find_links(pieces: [Piece]) -> List<Set<Size>> {
  claim result.size == pieces.size and has_every_link(pieces, result)

  var named_by = Map<Size, Set<Size>>(), links = List<Set<Size>>()
  for index, piece in pieces {
    invariant links.size == index and has_every_link(pieces, links)
    invariant every earlier in 0..index {
      every thread in pieces[earlier].threads { is_named(named_by, thread, earlier) }
    }

    links.push(pieces_naming(named_by, piece.threads))
    add_names(edit named_by, piece.threads, index)
  }

  links
}

spec fn is_named(named_by: Map<Size, Set<Size>>, thread: Size, piece: Size) -> Bool {
  named_by.get(thread) is some(found) and found.has(piece)
}

fn pieces_naming(named_by: Map<Size, Set<Size>>, threads: [Size]) -> Set<Size> {
  claim every thread in threads {
    every piece: Size {
      if is_named(named_by, thread, piece) { result.has(piece) }
    }
  }

  var pieces = Set<Size>()
  for thread in threads {
    if named_by.get(thread) is some(found) { pieces.add_all(found) }
  }

  pieces
}

fn add_names(edit named_by: Map<Size, Set<Size>>, threads: [Size], piece: Size) {
  claim every thread in threads { is_named(named_by, thread, piece) }
  claim every thread: Size {
    every other: Size {
      if is_named(old named_by, thread, other) { is_named(named_by, thread, other) }
    }
  }

  for thread in threads { named_by.get_or_insert(thread, Set()).add(piece) }
}

// Takes the largest of each cluster, which is the pieces among `present` that share threads,
// directly or through one another.
fn choose_at(pieces: [Piece], links: [Set<Size>], sample: Size, present: [Size]) -> Choice {
  proved require links.size == pieces.size and has_every_link(pieces, links)
  proved require every index in present { index < pieces.size }
  claim result.sample == sample and are_separate(pieces, result.counted)
  claim result.total == result.counted.sum(index => surplus_of(pieces, index))
  claim every index in result.counted { present.has(index) }
  claim every index in present { result.total >= surplus_of(pieces, index) }

  // The root of a cluster is its first piece, so it's the largest.
  order = largest_first(pieces, present)
  var clusters = find_clusters(links, order), choice = Choice { sample }
  spec found = clusters
  for position, index in order {
    invariant every at: Int { clusters.smallest_in_set(at) == found.smallest_in_set(at) }
    invariant are_distinct(choice.counted) and choice.sample == sample
    invariant every each in choice.counted {
      any at in 0..position { order[at] == each and found.smallest_in_set(at) == at }
    }

    invariant choice.total == choice.counted.sum(each => surplus_of(pieces, each))
    invariant choice.total >= if position > 0 { surplus_of(pieces, order[0]) } else { 0 }

    if clusters.find(position) == position {
      choice.counted.push(index)
      choice.total += pieces[index].surplus
    }
  }

  choice
}

// Leaves out repeats.
fn largest_first(pieces: [Piece], present: [Size]) -> List<Size> {
  proved require every index in present { index < pieces.size }
  claim are_distinct(result) and every index in result { present.has(index) }
  claim every index in present {
    result.has(index) and surplus_of(pieces, index) <= surplus_of(pieces, result[0])
  }

  Set.of(present).keys().sorted_by(index => -pieces[index].surplus)
}

// The sets hold positions in `order`.
fn find_clusters(links: [Set<Size>], order: [Size]) -> UnionFind {
  proved require are_distinct(order)
  claim every a in 0..order.size {
    every b in 0..order.size {
      if links[order[a]].has(order[b]) { result.smallest_in_set(a) == result.smallest_in_set(b) }
    }
  }

  var positions = Map<Size, Size>(), clusters = UnionFind.new()
  for position, index in order { positions[index] = position }
  prove every b in 0..order.size { positions.get(order[b]) == b }

  for position, index in order {
    invariant every a in 0..position {
      every b in 0..order.size {
        if links[order[a]].has(order[b]) {
          clusters.smallest_in_set(a) == clusters.smallest_in_set(b)
        }
      }
    }

    join(edit clusters, position, links[index].keys().filter_map(other => positions.get(other)))
  }

  clusters
}

fn join(edit clusters: UnionFind, position: Size, others: [Size]) {
  claim every other in others {
    clusters.smallest_in_set(other) == clusters.smallest_in_set(position)
  }

  claim every a: Size {
    every b: Size {
      if (old clusters).smallest_in_set(a) == (old clusters).smallest_in_set(b) {
        clusters.smallest_in_set(a) == clusters.smallest_in_set(b)
      }
    }
  }

  for other in others { _ = clusters.union(position, other) }
}

proof fn part_is_at_most_whole(pieces: [Piece], counted: [Size]) {
  require are_distinct(counted)
  claim counted.sum(index => surplus_of(pieces, index)) <= pieces.sum(piece => piece.surplus)
}
