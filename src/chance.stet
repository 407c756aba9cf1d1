// Says how likely two unrelated threads are to overlap as little as a pair did.
//
// Samples aren't independent: a thread that's busy in one is probably busy in the next. So chance
// is modeled by rotating one thread's samples around each window by a random amount. That keeps
// both threads' bursts as they were, and destroys only their timing against each other.
import ./overlap { Overlap }
import ./rotations

// Returns an upper bound on the share of rotations that overlap no more than was seen.
//
// This is Chernoff's bound: for any rate t > 0, P(total <= seen) <= E[exp(t * (seen - total))].
// Windows are rotated independently, so that mean is a product with a factor for each window.
pub fn of_so_little(overlaps: [Overlap]) -> F64 {
  tallies = overlaps.map(overlap => tally_rotations(overlap))
  var best = 0.0, rate = 0.001
  while rate < 20.0 {
    var logarithm = 0.0
    for index, overlap in overlaps { logarithm += log_factor(overlap, tallies[index], rate) }
    best = min(best, logarithm)
    rate *= 1.3
  }

  best.exp()
}

// Maps each amount of overlap to the number of rotations that give it.
fn tally_rotations(overlap: Overlap) -> Map<Int, Int> {
  var tally = Map<Int, Int>()
  for together in rotations.overlaps(overlap) { tally.increment(together) }
  tally
}

// The rotation by 0 is what was seen, so the sum is at least 1. It can reach infinity, which only
// means that this rate gives no bound.
fn log_factor(overlap: Overlap, tally: Map<Int, Int>, rate: F64) -> F64 {
  var sum = 0.0
  for together, count in tally {
    sum += F64(count) * (rate * F64(overlap.together - together)).exp()
  }

  (sum / F64(overlap.samples)).ln()
}
