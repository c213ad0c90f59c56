fn fraction_of(top: Term, bottom: Term) -> Fraction {
  Fraction.one().scaled(top, bottom) else panic("two terms always make a fraction")
}

test "a fraction is shown in lowest terms" {
  expect "{fraction_of(24, 36)}" == "2/3"
  expect "{fraction_of(46, 2)}" == "23"
}

test "a ratio and its inverse cancel exactly" (by: u16, over: u16) {
  start = fraction_of(23, 41)
  there = start.scaled(Int(by) + 1, Int(over) + 1) else panic("it's small")
  expect there.scaled(Int(over) + 1, Int(by) + 1) == start
}

test "a fraction that's too long is refused, and not rounded" {
  expect fraction_of(max_term, 1).scaled(3, 1) is none
  expect fraction_of(1, max_term).scaled(1, max_term) is none
  expect fraction_of(max_term, 1).scaled(3, 3) == fraction_of(max_term, 1)
}
