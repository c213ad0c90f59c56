import ./bench { Bench }
import ./curves { decibels }
import ./synthetic { Ramp, record, tone }

// Measures a window of 8 turns at each turn of the ramp, from 500 samples a second.
fn frames_of(ramp: Ramp, bench: Bench, signal: fn(F64) -> F64) -> List<Frame> {
  pulses = ramp.pulse_times(4).map(time => Pulse { time, kind: :measured })
  starts = List.filled_by((pulses.size - 1) / 4 - 7, start => start)
  measure(record(500.0, ramp.seconds, signal), pulses, 4, starts, 8, bench.tracks())
}

// Orders 20, 20.75 and 21.5 are one track, though the outer two are further apart than a tone is
// wide.
const chained = Bench { gear_rows: "a,in,20,mid,80\nb,mid,83,x,400\nc,mid,86,y,400", window: 8 }

test "each source of a group reads at its true level" {
  order = each(20.0, 20.75, 21.5)
  ramp = Ramp { from_rpm: 300.0, to_rpm: 500.0, seconds: 6.0 }
  found = frames_of(ramp, chained, time => tone(order * ramp.turns_at(time)))
  expect found.size > 20
  for frame in found {
    expect frame.readings is [some(reading)] and decibels(reading.power).is_near(0.0, 0.05)
  }
}

test "a group is measured only while its whole band is under 0.4 of the rate, in every turn" {
  ramp = Ramp { from_rpm: 400.0, to_rpm: 700.0, seconds: 8.0 }
  turn_starts = ramp.pulse_times(1)
  found = frames_of(ramp, chained, _ => 0.0)
  expect found[0].readings[0] is not none and found[found.size - 1].readings[0] is none
  for frame in found[..found.size - 1] {
    last_turn = turn_starts[frame.first_revolution + 8] - turn_starts[frame.first_revolution + 7]
    expect (frame.readings[0] is none) == (22.0 / last_turn > 200.0)
  }
}

fn slowest_track(gear_rows: Str, source_rows: Str = "") -> Track {
  Bench { gear_rows, source_rows, window: 8 }.tracks()[0]
}

test "a mesh is measured down to 4 cycles in a window" {
  (teeth, is_below) = each((49, true), (50, false))
  expect is_too_slow(slowest_track("a,in,10,mid,1000\nb,mid,{teeth},out,90"), 8) == is_below
}

test "an other source is measured down to 4 cycles in a window, whatever shaft is beside it" {
  (per_turn, is_below) = each(("0.49", true), ("0.5", false))
  expect is_too_slow(slowest_track("a,in,10,out,1000", "pump,in,{per_turn},"), 8) == is_below
}

test "a slow other source doesn't keep the mesh beside it from being measured" {
  slow = slowest_track("a,in,10,mid,1000\nb,mid,50,out,90", "pump,in,0.49,")
  expect slow.name().contains("pump + b") and not is_too_slow(slow, 8)
}

test "a window is skipped if one turn takes more than twice as long as another" {
  (long_turn, count) = each((1.99, 1), (2.01, 0))
  pulses = List.filled_by(9, turn => {
    Pulse { time: F64(turn) + if turn > 3 { long_turn - 1.0 } else { 0.0 }, kind: :measured }
  })

  expect measure(record(50.0, 10.0, _ => 0.0), pulses, 1, [0], 8, []).size == count
}
