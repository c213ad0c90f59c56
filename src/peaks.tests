// The samples are at 0, 10, 20 Hz and so on.
fn exact(powers: [F64]) -> List<Sample> {
  List.filled_by(powers.size, index => {
    power = powers[index]
    Sample { hertz: 10.0 * F64(index), power, least: power, most: power }
  })
}

fn tops(powers: [F64]) -> List<Int> { find(exact(powers), 4.0).map(peak => peak.index) }

test tops {
  []                                => []
  [1.0, 2.0, 9.0]                   => []
  [9.0, 2.0, 1.0]                   => []
  [0.0, 0.0, 0.0]                   => []
  [1.0, 3.9, 1.0]                   => []
  [1.0, 9.0, 9.0, 1.0]              => [1]
  [1.0, 20.0, 10.0, 30.0, 1.0]      => [3]
  [1.0, 20.0, 2.0, 30.0, 1.0, 90.0] => [1, 3]
}

test "a peak is centered on its upper half" {
  expect find(exact([1.0, 4.0, 8.0, 12.0, 3.0, 2.0]), 4.0)
    == [Peak { index: 3, hertz: 26.0, low_hertz: 10.0, high_hertz: 40.0, rise: 6.0, spacing: 10.0 }]
}

test "a rise that noise could explain isn't a peak" {
  var samples = exact([1.0, 5.0, 1.0])
  if each(true, false) { samples[1].least = 3.0 } else { samples[2].most = 2.0 }
  expect find(samples, 4.0).is_empty()
}
