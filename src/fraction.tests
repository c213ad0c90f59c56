fn fraction_of(top: Term, bottom: Term) -> Fraction {
  Fraction.one().scaled(top, bottom) else panic("two terms always make a fraction")
}

test "a fraction is shown in lowest terms" {
  expect "{fraction_of(24, 36)}" == "2/3"
  expect "{fraction_of(46, 2)}" == "23"
}

test "a ratio and its inverse cancel exactly" (by: u16, over: u16) {
  start = fraction_of(23, 41)
  there = start.scaled(Int(by) + 1, Int(over) + 1) else panic("it's small")
  expect there.scaled(Int(over) + 1, Int(by) + 1) == start
}

test "a fraction that's too long is refused, and not rounded" {
  expect fraction_of(max_term, 1).scaled(3, 1) is none
  expect fraction_of(1, max_term).scaled(1, max_term) is none
  expect fraction_of(max_term, 1).scaled(3, 3) == fraction_of(max_term, 1)
}

type Small = Int where 1 <= it <= 1000
type Large = Int where 1_000_000_000 <= it <= 1_000_000_000_000

test "a product is refused only if it's too long in lowest terms" (
  terms: [Small; 4],
  shared: [Large; 3],
) {
  [top, bottom, by, over] = terms
  start = fraction_of(top * shared[0], bottom * shared[1])
  product = fraction_of(top * by, bottom * over)
  expect start.scaled(by * shared[1], over * shared[0]) == product
  expect start.scaled(shared[2], shared[2]) == start
}

test "a whole number, a fraction and a decimal are read exactly, in lowest terms" {
  (text, shown) = each(
    ("12", "12"),
    ("6/4", "3/2"),
    ("5.42", "271/50"),
    ("0.1", "1/10"),
    (".5", "1/2"),
    ("007.0", "7"),
    ("1.500000000000000000000000", "3/2"),
    ("0.00000095367431640625", "1/1048576"),
    ("30000000000000000000000/20000000000000000000000", "3/2"),
  )
  expect "{parse(text)}" == shown
}

test "anything but a positive number is refused" {
  text = each("", ".", "0", "0.00", "0/3", "3/0", "3/", "/3", "-3", "+3", "3/-2", "1.-5", "1e3")
  expect parse(text) fails ReadError.not_a_number
}

test "two numbers aren't read as one" {
  expect parse(
    each("1.2.3", "1/2/3", "1.5/2", "1/2.5", "1 1/2", "5,42", "1_000")
  ) fails ReadError.not_a_number
}

test "a number that's too long is refused, and not rounded" {
  text = each("1000000000000001", "0.3333333333333333", "1/18446744073709551617")
  expect parse(text) fails ReadError.too_long
}

test "a fraction reads back as it's shown" (top: Term, bottom: Term) {
  expect parse("{top}/{bottom}") == fraction_of(top, bottom)
  expect parse("{fraction_of(top, bottom)}") == fraction_of(top, bottom)
}

test "a decimal is its digits over a power of ten" (whole: u32, places: Small, zeros: u8) {
  text = "{whole}.{places.zero_pad(5)}" + "0".repeat(zeros)
  expect parse(text) == fraction_of(Int(whole) * 100_000 + places, 100_000)
}
