// Sums up where threads were found asleep. That never decides who's in a group, but it's the most
// direct evidence of what the group takes turns behind.
import ./procfs { Place, cause_of }
import ./recording { Recording }

// `threads` is how many of the threads were found there at least once.
pub data Tally { place: Place, looks: Int, threads: Size }

pub type Hint = one_futex | locks | elsewhere | unknown

// Returns the commonest place first. `members` are positions among the recording's threads.
pub fn by_place(recording: Recording, members: [Size]) -> List<Tally> {
  var tallies = Map<Place, Tally>()
  for member in members {
    for place, looks in recording.threads[member].sleeps {
      edit tally = tallies.get_or_insert(place, Tally { place, looks: 0, threads: 0 })
      tally.looks += looks
      tally.threads += 1
    }
  }

  tallies.values().sorted_by(tally => -tally.looks)
}

// A quarter of the looks is enough for one futex, since a condition variable alternates between
// two.
pub fn hint(tallies: [Tally], threads: Size) -> Hint {
  looks = tallies.sum(tally => tally.looks)
  if looks == 0 { return :unknown }

  locks = tallies.filter(tally => cause_of(tally.place) is :turn)
  if locks.any(
    tally => tally.place is :futex(_) and tally.threads == threads and 4 * tally.looks >= looks
  ) {
    return :one_futex
  }

  if 2 * locks.sum(tally => tally.looks) >= looks { :locks } else { :elsewhere }
}
