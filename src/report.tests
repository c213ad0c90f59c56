import random
import ./resample { Recording }
import ./tach

// A run of similar gaps between pulses, from microseconds to seconds long.
data Run { octave: Octave, count: u8 }
type Octave = Int where -18 <= it <= 1
type Runs = List<Run> where it.size <= 4

test "any pulses give a report that accounts for every revolution" (
  runs: Runs,
  max_repaired: u8,
  seed: u8,
) {
  var rng = random.new(seed), times: List<F64> = [0.0]
  for run in runs {
    for _ in 0..run.count / 8 {
      times.push(times[times.size - 1] + (1.0 + 0.1 * rng.float()).ldexp(run.octave))
    }
  }

  gears = train.parse("mesh,driver,driver_teeth,driven,driven_teeth\na,in,3,out,7", none)
  followed = tracks.of_train(gears, 2, 8)
  recording = Recording { samples: List.filled_by(400, _ => rng.normal()), rate: 50.0 }
  settings = analysis.Settings { per_revolution: 2, max_repaired, window: 8 }
  found = analysis.analyze(recording, times, followed, settings) catch tach.MostlyMissing(_) {
    return
  }

  used = found.coverage
  counts = used.revolutions
  expect used.measured_pulses + used.outside_pulses == times.size
  expect counts.kept + counts.too_many_repairs + counts.stray_pulse
    == (used.measured_pulses + used.repaired_pulses - 1) / 2
  if found.rpm_range is some((low, high)) {
    expect not sweep(gears, found, low, high).contains("NaN")
  }
}
