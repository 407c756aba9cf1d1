const samples = 8

fn busy_samples(bits: u8) -> List<Size> {
  var busy = List<Size>()
  for sample in 0..samples {
    if ((bits >> sample) & 1) == 1 { busy.push(sample) }
  }

  busy
}

fn together_after(first: [Size], second: [Size], rotation: Int) -> Size {
  second.count(sample => first.has((sample + rotation) % samples))
}

test "the bound is never below the exact share of rotations" (bits: [(u8, u8); 3]) {
  windows = bits.map(((a, b)) => (busy_samples(a), busy_samples(b)))
  var overlaps = List<Overlap>(), totals: List<Int> = [0]
  for (first, second) in windows {
    overlaps.push(Overlap { samples, first, second, together: together_after(first, second, 0) })

    var next = List<Int>()
    for total in totals {
      for rotation in 0..samples { next.push(total + together_after(first, second, rotation)) }
    }

    totals = next
  }

  exact = F64(totals.count(total => total <= totals[0])) / F64(totals.size)
  expect exact - 1e-12 <= of_so_little(overlaps) <= 1.0
}

fn chance_apart(first: u8, second: u8, windows: Size) -> F64 {
  (a, b) = (busy_samples(first), busy_samples(second))
  of_so_little(List.filled(windows, Overlap { samples, first: a, second: b, together: 0 }))
}

test "with no overlap at all, the bound is the exact chance" {
  // One rotation in 8 fits these together, and 7 in 8 keep two single samples apart.
  expect (chance_apart(0b0001_1011, 0b1110_0100, 3) - 1.0 / 512.0).abs() < 1e-6
  expect (chance_apart(0b0000_0001, 0b0001_0000, 2) - 49.0 / 64.0).abs() < 1e-6
}

test "no windows are no evidence" { expect of_so_little([]) == 1.0 }

test "with some overlap, the bound is as tight as Chernoff's can be" {
  // Half of the rotations give 0 and half give 4, so 100 windows are 100 tosses of a coin. The best
  // bound on at most 25 heads is (2^2 / 3^1.5)^50, or 2.1 in a million.
  (even, odd) = (busy_samples(0b0101_0101), busy_samples(0b1010_1010))
  overlaps = List.filled(25, Overlap { samples, first: even, second: even, together: 4 })
    + List.filled(75, Overlap { samples, first: even, second: odd, together: 0 })
  expect 2.0e-6 <= of_so_little(overlaps) <= 2.6e-6
}
