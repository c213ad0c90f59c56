import ./synthetic { steady_point }

test "a level whines from 10 dB above its background" {
  (power, whines) = each((19.9, false), (20.1, true))
  expect steady_point(600.0, power, background: 2.0).is_whine() == whines
}

test "a fast sweep that skips steps of speed has no holes, since its windows reach across them" {
  (spread, count) = each((1.0, 1), (1.1, 0))
  slow = Point { ..steady_point(600.0, 1.0), spread }
  expect holes([slow, Point { ..slow, rpm: 630.0 }]).size == count
}

fn point_at(rpm: F64, whines: Bool) -> Point {
  steady_point(rpm, if whines { 100.0 } else { 1.0 }, background: 1.0)
}

test "a whine lasts from 1.12 times the speed at which it began, even across a hole" {
  (rpm, lasts) = each((573.4, false), (1.12 * 512.0, true), (2000.0, true))
  expect has_lasting_whine([point_at(400.0, false), point_at(512.0, true), point_at(rpm, true)])
    == lasts
}

test "one point with no whine breaks the stretch" {
  whines = each(false, true)
  expect has_lasting_whine([point_at(500.0, true), point_at(530.0, whines), point_at(570.0, true)])
    == whines
}

expect not has_lasting_whine([])
expect not has_lasting_whine([point_at(500.0, false), point_at(900.0, false)])

test "a whine on one pass counts only in a step of speed where the curve has none" {
  curve = [point_at(500.0, true), point_at(600.0, false)]
  louder = Point { ..point_at(500.1, true), power: 900.0 }
  expect loudest_hidden(curve, [louder, point_at(600.1, true)]) == point_at(600.1, true)
  expect loudest_hidden(curve, [louder]) == none
}
