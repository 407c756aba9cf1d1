// Counts how often two threads would be busy together, for each way of rotating the second's
// samples around a window. Trying each two busy samples would take minutes for a long window.
import math { tau }
import ./overlap { Overlap }

// A thread was busy from `start` up to `end`.
data Burst { start: Size, end: Size }

data Complex { re: F64 = 0.0, im: F64 = 0.0 }

// The transforms take about as long, for each sample, as this many pairs of bursts.
const transform_cost = 30

// Both ways give the same exact counts.
pub fn overlaps(overlap: Overlap) -> List<Int> {
  (first, second) = (bursts_of(overlap.first), bursts_of(overlap.second))
  if first.size * second.size <= transform_cost * overlap.samples {
    by_bursts(first, second, overlap.samples)
  } else {
    by_transform(overlap)
  }
}

fn bursts_of(busy: [Size]) -> List<Burst> {
  var bursts = List<Burst>()
  for sample in busy {
    if edit bursts.last() is some(last) and last.end == sample {
      last.end += 1
    } else {
      bursts.push(Burst { start: sample, end: sample + 1 })
    }
  }

  bursts
}

// As one burst slides past another, their overlap rises, levels off and falls. So this records only
// the four shifts at which its slope changes. A shift is from -samples, and is kept that much
// higher.
fn by_bursts(first: [Burst], second: [Burst], samples: Size) -> List<Int> {
  var bends = List.filled(2 * samples + 1, 0)
  for a in first {
    for b in second {
      bends[samples + a.start - b.end] += 1
      bends[samples + a.start - b.start] -= 1
      bends[samples + a.end - b.end] -= 1
      bends[samples + a.end - b.start] += 1
    }
  }

  var by_rotation = List.filled(samples, 0), slope = 0, together = 0
  for half in bends[..2 * samples].chunks(samples) {
    for rotation, bend in half {
      by_rotation[rotation] += together
      slope += bend
      together += slope
    }
  }

  by_rotation
}

// The counts are the two threads' correlation, which a fast Fourier transform turns into a product.
// The second thread is put in backward, as the imaginary part, so that squaring makes that product.
// The rounding errors stay far below a half for any window that fits in memory.
fn by_transform(overlap: Overlap) -> List<Int> {
  samples = overlap.samples
  var size = 2
  while size < 2 * samples { size *= 2 }

  var points = List.filled(size, Complex {})
  for a in overlap.first { points[a].re = 1.0 }
  for b in overlap.second { points[samples - b].im = 1.0 }

  roots = roots_of_one(size)
  transform(edit points, roots)
  for edit point in points { point = point.times(point) }
  transform_back(edit points, roots)

  List.filled_by(samples, rotation => {
    together = (points[rotation].im + points[samples + rotation].im) / F64(2 * size)
    together.round().to_int() else panic("a count is finite")
  })
}

fn Complex.plus(self, other: Complex) -> Complex {
  Complex { re: @re + other.re, im: @im + other.im }
}

fn Complex.minus(self, other: Complex) -> Complex {
  Complex { re: @re - other.re, im: @im - other.im }
}

fn Complex.times(self, other: Complex) -> Complex {
  Complex { re: @re * other.re - @im * other.im, im: @re * other.im + @im * other.re }
}

// For each power of two n below `size`, the n items from position n go halfway around the circle.
fn roots_of_one(size: Size) -> List<Complex> {
  var roots = List.filled(size, Complex {})
  for step in 0..size / 2 {
    angle = tau * F64(step) / F64(size)
    roots[size / 2 + step] = Complex { re: angle.cos(), im: angle.sin() }
  }

  for at in reverse 1..size / 2 { roots[at] = roots[2 * at] }
  roots
}

// This leaves the frequencies out of order, which is how `transform_back` takes them.
fn transform(edit points: [Complex], roots: [Complex]) {
  half = points.size / 2
  for at in 0..half {
    (low, high) = (points[at], points[half + at])
    points[at] = low.plus(high)
    points[half + at] = low.minus(high).times(roots[half + at])
  }

  if half > 1 {
    transform(edit points[..half], roots)
    transform(edit points[half..], roots)
  }
}

// This undoes `transform`, but leaves each point multiplied by their number.
fn transform_back(edit points: [Complex], roots: [Complex]) {
  half = points.size / 2
  if half > 1 {
    transform_back(edit points[..half], roots)
    transform_back(edit points[half..], roots)
  }

  for at in 0..half {
    root = roots[half + at]
    (low, high) = (points[at], points[half + at].times(Complex { re: root.re, im: -root.im }))
    points[at] = low.plus(high)
    points[half + at] = low.minus(high)
  }
}
