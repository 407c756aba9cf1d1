import random

fn count_plainly(overlap: Overlap) -> List<Int> {
  var by_rotation = List.filled(overlap.samples, 0)
  for a in overlap.first {
    for b in overlap.second { by_rotation[(a - b).floor_mod(overlap.samples)] += 1 }
  }

  by_rotation
}

fn busy_samples(samples: Size, is_busy: fn(Size) -> Bool) -> List<Size> {
  var busy = List<Size>()
  for sample in 0..samples {
    if is_busy(sample) { busy.push(sample) }
  }

  busy
}

fn expect_plain_counts(first: [Size], second: [Size], samples: Size) {
  overlap = Overlap { samples, first, second, together: 0 }
  expected = count_plainly(overlap)
  expect by_bursts(bursts_of(first), bursts_of(second), samples) == expected
  expect by_transform(overlap) == expected
  expect overlaps(overlap) == expected
}

type Marks = List<(Bool, Bool)> where it.size > 0

test "both ways give the counts that trying each two samples does" (marks: Marks) {
  first = busy_samples(marks.size, sample => marks[sample].0)
  expect_plain_counts(first, busy_samples(marks.size, sample => marks[sample].1), marks.size)
}

test "they do in longer windows too, around a power of two" {
  (samples, share) = (each(4095, 4096, 4097), each(0.02, 0.5, 1.0))
  var rng = random.new(1)
  first = busy_samples(samples, _ => rng.chance(share))
  expect_plain_counts(first, busy_samples(samples, _ => rng.chance(0.3)), samples)
}

test "the transform is still exact for a window of ten minutes" {
  first = busy_samples(300_000, sample => sample % 1700 < 1500)
  second = busy_samples(300_000, sample => sample % 911 < 700)
  expect by_transform(Overlap { samples: 300_000, first, second, together: 0 })
    == by_bursts(bursts_of(first), bursts_of(second), 300_000)
}
