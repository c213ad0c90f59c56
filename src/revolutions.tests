// Each character is a pulse: r is repaired, s is stray, and any other was measured.
fn pulses_like(pattern: Str) -> List<Pulse> {
  pattern.bytes.map(mark => {
    Pulse {
      time: 0.0,
      kind: match mark {
        'r' => :repaired
        's' => :stray
        else => :measured
      },
    }
  })
}

test "a revolution is kept up to the limit on repairs, and left out above it" {
  expect judge(pulses_like("|...|r..|rr.|.s.|rrs|.."), 4, 1)
    == [:kept, :kept, :too_many_repairs, :stray_pulse, :too_many_repairs]
}

test "a repaired pulse between two revolutions counts against both" {
  expect judge(pulses_like("..r.."), 1, 0) == [:kept, :too_many_repairs, :too_many_repairs, :kept]
}

test "less than one revolution gives no verdict" {
  expect judge(pulses_like(each("", ".", "....")), 4, 1).is_empty()
}

test default_max_repaired {
  1  => 1
  19 => 1
  60 => 6
}

test "each verdict is counted" {
  expect census([:kept, :stray_pulse, :kept, :too_many_repairs, :kept, :stray_pulse])
    == Census { kept: 3, too_many_repairs: 1, stray_pulse: 2 }
}

test "windows overlap, and start afresh after a revolution that's left out" {
  var verdicts = List.filled(31, Verdict.kept)
  verdicts[13] = each(Verdict.too_many_repairs, :stray_pulse)
  verdicts[21] = :too_many_repairs
  expect window_starts(verdicts, 8) == [0, 2, 4, 22]
}
