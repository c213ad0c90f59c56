test "a sweep takes twelve steps of speed" {
  steps = each(11, 12)
  by_speed = List.filled(steps, List<Cells>())
  expect Background(Scale { highest_hertz: 100.0 }, by_speed).is_sweep() == (steps == 12)
}
