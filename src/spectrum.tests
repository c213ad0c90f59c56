import random

fn tone(size: Size, cycles: F64) -> List<F64> {
  List.filled_by(size, index => 9.81 + 2.0 * (tau * cycles * F64(index) / F64(size) + 1.0).sin())
}

test "a tone's lines add up to its mean square, wherever it falls between them" {
  cycles = each(40.0, 40.25, 40.5, 40.9)
  powers = Transform(256).powers(tone(256, cycles))
  expect math.sum(powers[37..=44]).is_near(2.0, 1e-5)
  expect math.sum(powers[..37]) + math.sum(powers[45..]) < 2e-8
}

test "the fast transform agrees with the sums that define it" (seed: u8) {
  size = each(4, 8, 64)
  var rng = random.new(seed)
  points = List.filled_by(size, _ => rng.normal())
  weights = List.filled_by(size, index => taper(F64(index) / F64(size)))
  offset = math.dot(points, weights) / math.sum(weights)
  for line, power in Transform(size).powers(points) {
    var re = 0.0, im = 0.0
    for index, point in points {
      angle = tau * F64(line * index) / F64(size)
      re += (point - offset) * weights[index] * angle.cos()
      im += (point - offset) * weights[index] * angle.sin()
    }

    expect power.is_near(2.0 * (re * re + im * im) / F64(size) / math.dot(weights, weights), 1e-12)
  }
}
