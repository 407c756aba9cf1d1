// Compares two threads within one window. A thread is given as the samples in which it was busy.

// A turn has to hold at least one part in this many of the samples that its thread had to itself.
// Otherwise a thread that wakes briefly during another's phase would seem to take turns with it.
const turn_parts = 8

// A window in which two threads can be compared.
pub data Overlap { samples: Size, first: [Size], second: [Size], together: Size }

// How often the two would be busy together, if each were as busy as it was but ignored the other.
pub fn Overlap.expected(self) -> F64 { F64(@first.size * @second.size) / F64(@samples) }

pub spec fn is_before(early: [Size], late: [Size]) -> Bool {
  every a in early {
    every b in late { a < b }
  }
}

// One thread's work is all over before the other's begins.
pub spec fn are_apart(first: [Size], second: [Size]) -> Bool {
  is_before(first, second) or is_before(second, first)
}

// Returns none if the threads only avoid each other because one's phase follows the other's. Such a
// window may count against a lock, but never for one.
pub fn find(first: [Size], second: [Size], samples: Size) -> Overlap? {
  claim if are_apart(first, second) { result is none }

  if first.is_empty() or second.is_empty() { return none }
  only_first = without(first, second)
  only_second = without(second, first)
  together = first.size - only_first.size

  is_rare = together * samples < first.size * second.size
  if is_rare and not alternate(only_first, only_second) and not alternate(only_second, only_first) {
    return none
  }

  Overlap { samples, first, second, together }
}

fn without(busy: [Size], other: [Size]) -> List<Size> {
  busy.filter(sample => other.get(other.partition_point(each => each < sample)) != sample)
}

// Returns whether there are four turns, in the order leader, follower, leader, follower.
fn alternate(leader: [Size], follower: [Size]) -> Bool {
  claim if are_apart(leader, follower) { not result }

  first = end_of_turn(leader, -1) else return false
  second = end_of_turn(follower, first) else return false
  third = end_of_turn(leader, second) else return false
  end_of_turn(follower, third) is not none
}

// Returns the earliest sample by which the thread has had a turn that began after `after`.
fn end_of_turn(alone: [Size], after: Int) -> Size? {
  claim if result is some(end) { end > after and alone.has(end) }

  alone.filter(sample => sample > after).get(alone.size.ceil_div(turn_parts) - 1)
}
