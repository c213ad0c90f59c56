// The power spectrum of a window of evenly spaced points.
import math { tau }

// The four-term Blackman-Harris taper, from 0 to 1 across the window. A tone spreads four lines to
// either side, and beyond those it leaks 92 dB less, so a loud mesh doesn't lend a level to a quiet
// one.
pub fn taper(position: F64) -> F64 {
  angle = tau * position
  0.35875 - 0.48829 * angle.cos() + 0.14128 * (2.0 * angle).cos() - 0.01168 * (3.0 * angle).cos()
}

data Complex { re: F64, im: F64 }

fn Complex.plus(self, other: Complex) -> Complex {
  Complex { re: @re + other.re, im: @im + other.im }
}

fn Complex.minus(self, other: Complex) -> Complex {
  Complex { re: @re - other.re, im: @im - other.im }
}

fn Complex.times(self, other: Complex) -> Complex {
  Complex { re: @re * other.re - @im * other.im, im: @re * other.im + @im * other.re }
}

// The tables for one size of window, which many windows share.
pub type Transform { weights: List<F64>, roots: List<Complex> }

pub fn Transform.new(size: Size) -> Transform {
  require size >= 4, (size & (size - 1)) == 0

  Transform {
    weights: List.filled_by(size, index => taper(F64(index) / F64(size))),
    roots: List.filled_by(size / 2, index => {
      angle = -tau * F64(index) / F64(size)
      Complex { re: angle.cos(), im: angle.sin() }
    }),
  }
}

// Returns the power in each line, where line k is k cycles per window. The lines under a tone add
// up to its mean square. Any constant offset is removed first.
pub fn Transform.powers(self, points: [F64]) -> List<F64> {
  require points.size == @weights.size

  offset = math.dot(points, @weights) / math.sum(@weights)
  half = points.size / 2

  // The points are real, so a transform of half the size can take them two at a time.
  var packed = List.filled_by(half, index => Complex {
    re: (points[2 * index] - offset) * @weights[2 * index],
    im: (points[2 * index + 1] - offset) * @weights[2 * index + 1],
  })

  fourier(edit packed, @roots)

  scale = 0.5 / (F64(points.size) * math.dot(@weights, @weights))
  List.filled_by(half, line => {
    own = packed[line]
    mirror = packed[if line == 0 { 0 } else { half - line }]
    even = Complex { re: own.re + mirror.re, im: own.im - mirror.im }
    odd = Complex { re: own.im + mirror.im, im: mirror.re - own.re }
    sum = even.plus(odd.times(@roots[line]))
    (sum.re * sum.re + sum.im * sum.im) * scale
  })
}

// The radix-2 fast Fourier transform. `roots` go halfway around the circle, in as many steps as
// there are values.
fn fourier(edit values: [Complex], roots: [Complex]) {
  var mirror = 0
  for index in 1..values.size {
    var bit = values.size / 2
    while (mirror & bit) != 0 {
      mirror ^= bit
      bit /= 2
    }

    mirror |= bit
    if index < mirror { values.swap(index, mirror) }
  }

  var span = 1
  while span < values.size {
    stride = roots.size / span
    for start in 0..values.size by 2 * span {
      for step in 0..span {
        even = values[start + step]
        odd = values[start + step + span].times(roots[step * stride])
        values[start + step] = even.plus(odd)
        values[start + step + span] = even.minus(odd)
      }
    }

    span *= 2
  }
}
