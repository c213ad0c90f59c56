import math { tau }
import ./synthetic { Ramp, record }

test "a tone is read truly between its samples, up to the highest frequency" {
  hertz = each(0.0, 3.0, 170.0, 400.0)
  recording = record(1000.0, 1.0, time => (tau * hertz * time).cos())
  for step in 0..200 {
    time = 0.1 + F64(step) * 0.003217
    expect recording.value_at(time).is_near((tau * hertz * time).cos(), 0.002)
  }
}

test "an order has a fixed number of cycles per turn, however the speed changes" {
  ramp = each(
    Ramp { from_rpm: 600.0, to_rpm: 900.0, seconds: 3.0 },
    Ramp { from_rpm: 900.0, to_rpm: 600.0, seconds: 3.0 },
  )
  per_revolution = each(1, 7, 200)
  recording = record(2000.0, 3.0, time => (tau * 23.0 * ramp.turns_at(time)).sin())
  pulses = tach.repair(ramp.pulse_times(per_revolution))[2 * per_revolution..=18 * per_revolution]
  values = recording.at_equal_angles(pulses, 1024)
  expect values.size == 1024
  for index, value in values {
    expect value.is_near((tau * 23.0 * F64(index) / 64.0).sin(), 0.01)
  }
}

test "pulses may reach both ends of the recording" {
  recording = record(100.0, 1.0, _ => 3.0)
  values = recording.at_equal_angles(tach.repair([0.0, 0.5, 1.0]), 256)
  expect values.all(value => value.is_near(3.0, 1e-4))
}
