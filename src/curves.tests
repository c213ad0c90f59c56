test "a level whines from 10 dB above its background" {
  (power, whines) = each((19.9, false), (20.1, true))
  point = Point { rpm: 600.0, spread: 1.0, hertz: 70.0, power, background: 2.0, crest: power }
  expect point.is_whine() == whines
}
