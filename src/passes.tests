fn spans(speeds: [F64]) -> List<(Int, Int)> { split(speeds).map(pass => (pass.first, pass.end)) }

test spans {
  []                                  => [(0, 0)]
  [500.0, 500.0, 500.0]               => [(0, 3)]
  [300.0, 400.0, 500.0, 500.0, 500.0] => [(0, 5)]
  [300.0, 400.0, 370.0, 500.0, 600.0] => [(0, 5)]
  [300.0, 400.0, 500.0, 600.0, 500.0, 400.0, 300.0] => [(0, 2), (5, 7)]
  [600.0, 500.0, 400.0, 401.0, 410.0, 399.0, 500.0, 600.0] => [(0, 1), (7, 8)]
  [1000.0, 1030.0, 1060.0, 1080.0, 1060.0, 1030.0, 1000.0] => [(0, 2), (5, 7)]
  [300.0, 400.0, 500.0, 600.0, 300.0, 400.0, 500.0, 600.0] => [(0, 2), (4, 4), (6, 8)]
}

type Rpm = Int where 1 <= it <= 40

test "any speeds are split into passes that are in order and share no window" (drawn: List<Rpm>) {
  var end = 0
  for pass in split(drawn.map(rpm => F64(rpm))) {
    expect end <= pass.first <= pass.end
    end = pass.end
  }

  expect end == drawn.size
}
