// Sums up where threads were found asleep. That never decides who's in a group, but it's the most
// direct evidence of what the group takes turns behind.
import ./procfs { Place, cause_of }
import ./recording { Recording }

// `threads` is how many of the threads were found there at least once.
pub data Tally { place: Place, looks: Int, threads: Size }

pub type Hint = one_futex | locks | elsewhere | unknown

// Returns the commonest place first. `members` are positions among the recording's threads.
pub fn by_place(recording: Recording, members: [Size]) -> List<Tally> {
  var tallies = Map<Place, Tally>()
  for member in members {
    for place, looks in recording.threads[member].sleeps {
      edit tally = tallies.get_or_insert(place, Tally { place, looks: 0, threads: 0 })
      tally.looks += looks
      tally.threads += 1
    }
  }

  tallies.values().sorted_by(tally => -tally.looks)
}

pub fn hint(recording: Recording, members: [Size]) -> Hint {
  tallies = by_place(recording, members)
  looks = tallies.sum(tally => tally.looks)
  if looks == 0 { return :unknown }

  for tally in tallies {
    :futex(address) = tally.place else continue
    if is_shared(recording, members, address, looks) { return :one_futex }
  }

  locks = tallies.filter(tally => cause_of(tally.place) is :turn)
  if 2 * locks.sum(tally => tally.looks) >= looks { :locks } else { :elsewhere }
}

// A condition variable, such as Python's lock, alternates between two futexes that are 4 bytes
// apart. So the one just below `address` counts as the same.
fn is_shared(recording: Recording, members: [Size], address: Int, looks: Int) -> Bool {
  there = members.map(member => {
    sleeps = recording.threads[member].sleeps
    (sleeps.get(:futex(address)) else 0) + (sleeps.get(:futex(address - 4)) else 0)
  })

  there.all(count => count > 0) and 4 * there.sum() >= looks
}
