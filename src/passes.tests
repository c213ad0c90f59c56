fn spans(speeds: [F64]) -> List<(Int, Int)> { split(speeds).map(pass => (pass.first, pass.end)) }

test spans {
  []                                  => [(0, 0)]
  [500.0, 500.0, 500.0]               => [(0, 3)]
  [300.0, 400.0, 500.0, 500.0, 500.0] => [(0, 5)]
  [300.0, 400.0, 370.0, 500.0, 600.0] => [(0, 5)]
  [300.0, 400.0, 500.0, 600.0, 500.0, 400.0, 300.0] => [(0, 2), (5, 7)]
  [600.0, 500.0, 400.0, 401.0, 410.0, 399.0, 500.0, 600.0] => [(0, 1), (7, 8)]
  [1000.0, 1030.0, 1060.0, 1080.0, 1060.0, 1030.0, 1000.0] => [(0, 2), (5, 7)]
  [300.0, 400.0, 500.0, 600.0, 300.0, 400.0, 500.0, 600.0] => [(0, 2), (4, 4), (6, 8)]
}

type Rpm = Int where 1 <= it <= 40

test "any speeds are split into passes that are in order and share no window" (drawn: List<Rpm>) {
  var end = 0
  for pass in split(drawn.map(rpm => F64(rpm))) {
    expect end <= pass.first <= pass.end
    end = pass.end
  }

  expect end == drawn.size
}

test onward {
  []                           => []
  [500.0, 500.0]               => [0, 1]
  [600.0, 500.0, 502.0, 400.0] => [0, 1, 2, 3]
  [300.0, 400.0, 410.0, 420.0, 410.0, 395.0, 405.0, 415.0, 425.0, 500.0] => [0, 1, 7, 8, 9]
  [320.0, 300.0, 350.0, 400.0, 450.0, 500.0, 550.0, 520.0] => [3, 4]
}

test "a sweep that never goes back keeps every window" (drawn: List<Rpm>, is_up: Bool) {
  speeds = drawn.map(rpm => F64(rpm)).sorted_by(rpm => if is_up { rpm } else { -rpm })
  expect split(speeds) == [Pass { first: 0, end: speeds.size }]
  expect onward(speeds) == List.filled_by(speeds.size, index => index)
}

test "the windows that go onward never go back to a step of speed" (drawn: List<Rpm>) {
  kept = onward(drawn.map(rpm => F64(rpm)))
  speeds = kept.map(index => drawn[index])
  expect Set.of(kept).size == kept.size and kept.is_sorted()
  expect speeds.is_sorted() or speeds.reversed().is_sorted()
}
