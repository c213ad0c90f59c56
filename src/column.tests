fn read_all(content: Content, text: Str) -> List<F64> {
  var column = Column(content)
  for line in text.lines() { column.add(line) }
  column.finish()
}

test "comments, spaces and blank lines at either end are skipped" {
  expect read_all(:samples, "# m/s2\n\n 1.5\n-2e-1 \n# more\n3\n\n") == [1.5, -0.2, 3.0]
}

test "a sample that's lost or isn't a finite number is refused" {
  expect read_all(:samples, "1\n\n\n2") fails BadLine { line_number: 2, fault: :gap }
  expect read_all(:samples, "1\n{each("nan", "1,5", "0.1 0.2", "g")}") fails BadLine {
    line_number: 2,
    fault: :not_a_number,
  }

  expect read_all(:samples, "-1e200") fails BadLine { line_number: 1, fault: :too_large }
  expect read_all(:samples, each("inf", "1e999")) fails BadLine { line_number: 1, .. }
}

test "pulse times have to rise" {
  expect read_all(:pulse_times, "0.1\n\n0.2") == [0.1, 0.2]
  expect read_all(:pulse_times, "0.1\n0.2\n{each("0.2", "0.15")}") fails BadLine {
    line_number: 3,
    fault: :not_rising,
  }
}
