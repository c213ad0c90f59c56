import random
import ./periods { steady_gaps }
import ./revolutions
import ./synthetic { Drive, Leg, Ramp, without }

const run_up = Ramp { from_rpm: 600.0, to_rpm: 1200.0, seconds: 10.0 }
const run_down = Ramp { from_rpm: 1200.0, to_rpm: 600.0, seconds: 10.0 }

// Every pulse has to come back, with the missed ones within `error` of a period from their places.
fn expect_restored(truth: [F64], error: F64, is_missed: fn(Int) -> Bool) {
  pulses = repair(without(truth, is_missed))
  expect pulses.size == truth.size
  for index, pulse in pulses {
    if is_missed(index) {
      expect pulse.kind == :repaired
      expect pulse.time.is_near(truth[index], error * (truth[index] - truth[index - 1]))
    } else {
      expect pulse == Pulse { time: truth[index], kind: :measured }
    }
  }
}

test "a third of the pulses, missed at random, are put back" (seed: u16, is_rising: Bool) {
  truth = (if is_rising { run_up } else { run_down }).pulse_times(each(1, 8))
  var rng = random.new(seed)
  missed = List.filled_by(truth.size, i => 2 <= i < truth.size - 2 and rng.chance(0.3))
  expect_restored(truth, 0.02, index => missed[index])
}

test "a long gap is counted right, though the period before it is out of date" {
  expect_restored(run_up.pulse_times(1), 0.02, index => index is 16 | 19..=26 | 28..=30)
  expect_restored(run_up.pulse_times(1), 0.02, index => index is 4 | 7..=10 | 12..=20 | 23 | 27)
}

test "a repair follows the sweep, where the midpoint would be off by 0.5% of a turn" {
  expect_restored(run_up.pulse_times(1), 0.0002, index => index == 3)
}

test "a stretch that misses every second pulse isn't taken for half the speed" {
  (start, end) = each((0, 300), (500, 800), (900, 1190))
  expect_restored(run_up.pulse_times(8), 0.002, index => start < index < end and index % 2 == 1)
}

test "a faulty stretch isn't trusted just because it's the longest steady run" {
  every_nth = each(2, 3)
  expect_restored(run_up.pulse_times(8), 0.002, index => {
    if 480 < index < 780 { index % every_nth != 0 } else { index % 40 == 10 }
  })
}

test "a wheel with two teeth cut away is filled in on each turn" {
  expect_restored(run_up.pulse_times(60), 0.001, index => index % 60 is 30 | 31)
}

test "jitter isn't taken for a fault" (seed: u16) {
  var rng = random.new(seed)
  times = List.filled_by(500, index => (F64(index) + 0.08 * rng.float()) / 100.0)
  expect repair(times).all(pulse => pulse.kind == :measured)
}

test "an extra pulse is marked, and nothing is made up around it" {
  var times = List.filled_by(100, index => F64(index) / 100.0)
  times.insert(41, 0.4 + each(0.001, 0.003, 0.005, 0.009))
  pulses = repair(times)
  expect pulses.map(pulse => pulse.time) == times
  expect pulses[41].kind == :stray
  expect (pulses[..40] + pulses[43..]).all(pulse => pulse.kind == :measured)
}

test "what an extra pulse leaves of a period isn't taken for the period" {
  var times = List.filled_by(100, index => F64(index) * (1.0 + F64(index) / 1e4))
  times.insert(71, times[70] + 0.1665 * (times[71] - times[70]))
  expect repair(times)[73..].all(pulse => pulse.kind == :measured)
}

test "a stretch of doubled pulses isn't taken for twice the speed" {
  pulses = repair(without(run_up.pulse_times(16), i => i % 2 == 1 and not (400 < i < 800)))
  expect pulses[200..=600].all(pulse => pulse.kind == :stray)
  expect (pulses[..200] + pulses[601..]).all(pulse => pulse.kind == :measured)
}

const wide_run_up = Ramp { from_rpm: 500.0, to_rpm: 2400.0, seconds: 30.0 }
const wide_run_down = Ramp { from_rpm: 2400.0, to_rpm: 500.0, seconds: 30.0 }

test "doubled pulses stay stray while the speed moves far from where they began" {
  pulses = repair(without(wide_run_up.pulse_times(2), i => i % 2 == 1 and not (40 < i < 400)))
  expect pulses.count(pulse => pulse.kind == :repaired) == 0
  expect pulses[20..=380].all(pulse => pulse.kind == :stray)
  expect (pulses[..20] + pulses[381..]).all(pulse => pulse.kind == :measured)
}

test "a bounce near the middle of each period doesn't double the speed after it" {
  truth = wide_run_down.pulse_times(1)
  bounces = List.filled_by(181, i => truth[191 + i] + 0.5668 * (truth[192 + i] - truth[191 + i]))
  expect repair((truth + bounces).sorted()).all(pulse => pulse.kind != :repaired)
}

type Fault = doubled | bouncing | chattering | only_noise

// What the sensor gives for one true pulse, as shares of the period after it.
fn Fault.shares(self, bounce: F64, edit rng: random.Rng) -> List<F64> {
  match self {
    :doubled => [0.0, 0.5]
    :bouncing => [0.0, bounce]
    :chattering => [0.0] + List.filled_by(1 + rng.below(3), _ => 0.01 + 0.3 * rng.float()).sorted()
    :only_noise => List.filled_by(rng.below(4), _ => rng.float()).sorted()
  }
}

test "a faulty stretch costs only its own pulses, and none of them passes for another speed" (
  fault: Fault,
  start: u8,
  shortening: u8,
  is_rising: Bool,
  seed: u8,
) {
  per_revolution = each(1, 8)
  truth = (if is_rising { wide_run_up } else { wide_run_down }).pulse_times(per_revolution)

  // The stretch holds up to a quarter of the pulses.
  first = 20 + truth.size * Int(start) / 360
  end = first + truth.size * (256 - Int(shortening)) / 1024
  var rng = random.new(seed), times = copy truth[..first]
  bounce = 0.02 + 0.96 * rng.float()
  for index in first..end {
    period = truth[index + 1] - truth[index]
    times.append(fault.shares(bounce, edit rng).map(share => truth[index] + share * period))
  }

  pulses = repair(times + truth[end..])

  // A few gaps of noise may look like true pulses, or like a quick change of speed.
  edge = if fault == :only_noise { steady_gaps } else { 1 }
  (before, after) = (truth[..first - edge], truth[end + edge..])
  expect pulses[..before.size] == before.map(time => Pulse { time, kind: :measured })
  expect pulses.last_items(after.size) == after.map(time => Pulse { time, kind: :measured })

  // No window is centered in the stretch.
  for turn in revolutions.window_starts(revolutions.judge(pulses, per_revolution, 1), 32) {
    middle = pulses[(turn + 16) * per_revolution].time
    expect not (truth[first + edge] < middle < truth[end - edge])
  }

  // Wherever 32 periods pass with no stray pulse, the shaft really turned about that far. Noise has
  // no true pulses to go by.
  if fault == :only_noise { return }
  for run in pulses.split_where(pulse => pulse.kind == :stray) {
    if run.size <= 32 { continue }
    true_pulses = truth.count(time => run[0].time <= time <= run[run.size - 1].time)
    expect (true_pulses - run.size).abs() <= 1
  }
}

type Wheel = sound | with_teeth_cut_away | missing_some
type Interference = even | jittery | chirping | erratic

// The next gap of a burst, as a share of its usual one, when it's had `count` pulses.
fn Interference.gap(self, count: Int, edit rng: random.Rng) -> F64 {
  match self {
    :even => 1.0
    :jittery => 0.85 + 0.3 * rng.float()
    :chirping => (0.92).powi(count % 20)
    :erratic => 0.01 + 2.0 * rng.float()
  }
}

// It has 700 to 50,000 pulses a second, among 300 to 600 true ones, which it may drown.
data Burst { kind: Interference, start: u8, length: u8, pace: u8, drowns: Bool }

test "a burst of false pulses leaves the rest as they'd be without it, whatever the wheel" (
  wheel: Wheel,
  burst: Burst,
  is_rising: Bool,
  seed: u8,
) {
  check_burst(wheel, burst, is_rising, seed)
}

test "a slow burst doesn't outvote the few true pulses before it" {
  burst = each(
    Burst { kind: :jittery, start: 6, length: 15, pace: 14, drowns: false },
    Burst { kind: :even, start: 5, length: 5, pace: 2, drowns: true },
  )
  check_burst(:with_teeth_cut_away, burst, true, 0)
}

fn check_burst(wheel: Wheel, burst: Burst, is_rising: Bool, seed: u8) {
  var rng = random.new(seed)
  truth = (if is_rising { run_up } else { run_down }).pulse_times(30)
  missed = List.filled_by(truth.size, index => match wheel {
    :sound => false
    :with_teeth_cut_away => index % 30 is 14 | 15
    :missing_some => 2 <= index < truth.size - 2 and rng.chance(0.02)
  })

  hertz = 700.0 * (1.017).powi(burst.pace)
  seconds = 0.5 * (0.98).powi(burst.length)
  start = (10.0 - seconds) * F64(burst.start) / 255.0
  var false_times: List<F64> = [start + 1e-7]
  while false_times.last() is some(last) and last < start + seconds {
    gap = burst.kind.gap(false_times.size, edit rng) / hertz
    false_times.push(last + gap)
  }

  heard = without(
    truth,
    index => missed[index] or (burst.drowns and start <= truth[index] < start + seconds),
  )
  pulses = repair((heard + false_times).sorted())

  // More than a turn from the burst, every true pulse is there, and nothing else.
  (from, to) = (start - 0.1, start + seconds + 0.1)
  (before, after) = (truth.count(time => time < from), truth.count(time => time > to))
  kept = pulses.first_items(before) + pulses.last_items(after)
  for index, time in truth.first_items(before) + truth.last_items(after) {
    expect kept[index].kind != :stray and kept[index].time.is_near(time, 1e-5)
  }

  // And no window takes the burst for a fast shaft. The quickest true one takes 1.6 s, but a false
  // gap that's within 20% of the period passes for a true one.
  for turn in revolutions.window_starts(revolutions.judge(pulses, 30, 3), 32) {
    expect pulses[(turn + 32) * 30].time - pulses[turn * 30].time > 1.6 - 0.25 * seconds - 0.01
  }
}

test "the period is found again after the speed halves in a silence" {
  times = List.filled_by(300, i => F64(i) / 100.0) + List.filled_by(100, i => 6.0 + F64(i) / 50.0)
  expect repair(times).last_items(100).all(pulse => pulse.kind == :measured)
}

test "the period is found again after the shaft stops and restarts" {
  per_revolution = each(1, 8)
  stop = Ramp { from_rpm: 1200.0, to_rpm: 0.0, seconds: 20.0 }.pulse_times(per_revolution)
  restart = Ramp { from_rpm: 1.0, to_rpm: 1200.0, seconds: 10.0 }.pulse_times(per_revolution)
  pulses = repair(stop + restart.map(time => time + 23.0))

  // Around the stop, the speed changes by more than a tenth in each turn, which can't be followed.
  expect pulses.all(pulse => pulse.kind == :measured or 17.0 < pulse.time < 26.0)
}

// Holds 1200 rpm for 2 s, slows to a stop, waits, and speeds up to 1500 rpm and on to 2000.
fn stop_and_go(slowing: F64, wait: F64, speeding: F64) -> Drive {
  ends = [(1200.0, 2.0), (0.0, slowing), (0.0, wait), (1500.0, speeding), (2000.0, 5.0)]
  Drive { from_rpm: 1200.0, legs: ends.map(((to_rpm, seconds)) => Leg { to_rpm, seconds }) }
}

test "a stop of under a second doesn't make a sound sensor look faulty" {
  pulses = repair(stop_and_go(4.0, 0.3, 2.0).pulse_times(60))
  expect pulses.all(pulse => pulse.kind == :measured or 5.7 < pulse.time < 6.5)
}

test "a faultless sensor is believed on both sides of any stop" (
  braking: u8,
  wait: u8,
  speeding: u8,
) {
  (stop, waiting) = (9.0 - F64(braking) / 32.0, 0.01 + F64(wait) / 128.0)
  times = stop_and_go(stop, waiting, 1.0 + F64(speeding) / 32.0).pulse_times(each(1, 4, 60))
  pulses = repair(times)

  // For a few pulses on either side, the speed changes too fast to be followed.
  restart = times.partition_point(time => time <= 2.0 + stop)
  (from, to) = (times[restart - steady_gaps], times[restart + steady_gaps])
  expect pulses.all(pulse => pulse.kind == :measured or from < pulse.time < to)
}

test "too few pulses to judge are left as they are" {
  times = [0.1, 0.2][..each(0..=2)]
  expect repair(times) == times.map(time => Pulse { time, kind: :measured })
}

test "pulses that are nearly all missing are refused" {
  expect repair([0.0, 1e-300, 2e-300, 3e-300, each(1e-290, 50.0)]) fails MostlyMissing {}
}

test "pulses are refused as soon as more than 99% are missing" {
  // Twenty are measured, and the last comes after a long gap.
  steady = List.filled_by(19, index => F64(index) / 1e4)
  expect repair(steady + [1999.0 / 1e4]).size == 2000
  expect repair(steady + [2000.0 / 1e4]) fails MostlyMissing {}
}

test "a gap is stray once it's more than 20% from the period" {
  (gap, strays) = each((0.79, 2), (0.81, 0), (1.19, 0), (1.21, 2))
  times = List.filled_by(60, i => (F64(i) + if i > 40 { gap - 1.0 } else { 0.0 }) / 100.0)
  expect repair(times).count(pulse => pulse.kind == :stray) == strays
}

test "whatever the gaps, the pulses rise and the measured ones are kept" (gaps: List<u8>) {
  var times: List<F64> = [0.0]
  for gap in gaps { times.push(times[times.size - 1] + (F64(gap) + 4.0) / 50.0) }
  pulses = repair(times)
  expect pulses.filter(pulse => pulse.kind != :repaired).map(pulse => pulse.time) == times
  for index in 1..pulses.size { expect pulses[index - 1].time < pulses[index].time }
}
