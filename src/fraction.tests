fn fraction_of(top: Term, bottom: Term) -> Fraction {
  Fraction.one().scaled(top, bottom) else panic("two terms always make a fraction")
}

test "a fraction is shown in lowest terms" {
  expect "{fraction_of(24, 36)}" == "2/3"
  expect "{fraction_of(46, 2)}" == "23"
}

test "a ratio and its inverse cancel exactly" (by: u16, over: u16) {
  start = fraction_of(23, 41)
  there = start.scaled(Int(by) + 1, Int(over) + 1) else panic("it's small")
  expect there.scaled(Int(over) + 1, Int(by) + 1) == start
}

test "a fraction that's too long is refused, and not rounded" {
  expect fraction_of(max_term, 1).scaled(3, 1) is none
  expect fraction_of(1, max_term).scaled(1, max_term) is none
  expect fraction_of(max_term, 1).scaled(3, 3) == fraction_of(max_term, 1)
}

type Small = Int where 1 <= it <= 1000
type Large = Int where 1_000_000_000 <= it <= 1_000_000_000_000

test "a product is refused only if it's too long in lowest terms" (
  terms: [Small; 4],
  shared: [Large; 3],
) {
  [top, bottom, by, over] = terms
  start = fraction_of(top * shared[0], bottom * shared[1])
  product = fraction_of(top * by, bottom * over)
  expect start.scaled(by * shared[1], over * shared[0]) == product
  expect start.scaled(shared[2], shared[2]) == start
}
