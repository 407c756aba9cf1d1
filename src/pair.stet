// The test that every pair in a group has to pass.
import ./chance
import ./overlap { Overlap, are_apart }
import ./recording { Recording, Thread }
import ./standing { min_expected_overlaps }

pub type Verdict = rivals | separate_phases | too_few_observations | often_together | may_be_chance

pub data Pair {
  verdict: Verdict,
  together: Int,  // Samples with both busy, in the windows that were compared.
  expected: F64,  // How many of those chance predicts.
  chance: F64?,   // This is only worked out for a pair that passes the other tests.
}

pub spec fn passes(pair: Pair, max_chance: F64) -> Bool {
  pair.expected >= 10.0
    and F64(pair.together) <= pair.expected / 2.0
    and pair.chance is some(chance)
    and chance <= max_chance
}

// In every window in which both worked, one had finished before the other began.
pub spec fn never_interleave(first: Thread, second: Thread) -> Bool {
  every window, a in first.activity {
    if second.activity.get(window) is some(b) { are_apart(a.busy, b.busy) }
  }
}

pub fn compare(recording: Recording, first: Thread, second: Thread, max_chance: F64) -> Pair {
  claim (result.verdict is :rivals) == passes(result, max_chance)
  claim if never_interleave(first, second) { result.verdict is :separate_phases }

  var overlaps = List<Overlap>(), phase_changes = 0
  briefer = if first.activity.size <= second.activity.size { first } else { second }
  for window, _ in briefer.activity {
    a = first.activity.get(window) else continue
    b = second.activity.get(window) else continue
    if a.busy.is_empty() or b.busy.is_empty() { continue }
    match overlap.find(a.busy, b.busy, recording.windows[window].samples) {
      some(found) => overlaps.push(found)
      none => phase_changes += 1
    }
  }

  // Phases of uneven length are now and then short enough to pass for turns.
  if overlaps.size <= phase_changes {
    return Pair { verdict: :separate_phases, together: 0, expected: 0.0, chance: none }
  }

  judge(overlaps, max_chance)
}

fn judge(overlaps: [Overlap], max_chance: F64) -> Pair {
  claim (result.verdict is :rivals) == passes(result, max_chance)

  together = overlaps.sum(each => each.together)
  var expected = 0.0
  for each in overlaps { expected += each.expected() }

  is_enough = expected >= F64(min_expected_overlaps)
  is_rare = F64(together) <= expected / 2.0
  if not is_enough {
    return Pair { verdict: :too_few_observations, together, expected, chance: none }
  }

  if not is_rare {
    return Pair { verdict: :often_together, together, expected, chance: none }
  }

  bound = chance.of_so_little(overlaps)
  verdict: Verdict = if bound <= max_chance { :rivals } else { :may_be_chance }
  Pair { verdict, together, expected, chance: bound }
}
