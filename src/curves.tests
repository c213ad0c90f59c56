test "a level whines from 10 dB above its background" {
  (power, whines) = each((19.9, false), (20.1, true))
  point = Point { rpm: 600.0, spread: 1.0, hertz: 70.0, power, background: 2.0, crest: power }
  expect point.is_whine() == whines
}

test "a fast sweep that skips steps of speed has no holes, since its windows reach across them" {
  (spread, count) = each((1.0, 1), (1.1, 0))
  slow = Point { rpm: 600.0, spread, hertz: 70.0, power: 1.0, background: 0.0, crest: 1.0 }
  expect holes([slow, Point { ..slow, rpm: 630.0 }]).size == count
}
