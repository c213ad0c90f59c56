import math
import random
import ./bench { Bench }
import ./cautions
import ./curves { decibels }
import ./synthetic { Mode, Ramp, record, tone, without }

const run_up = Ramp { from_rpm: 600.0, to_rpm: 1500.0, seconds: 30.0 }
const run_down = Ramp { from_rpm: 1500.0, to_rpm: 600.0, seconds: 30.0 }

// The orders are 23 for a, and 437/41 for b.
const two_stages = "a,in,23,mid,41\nb,mid,19,out,37"
const order_b = 437.0 / 41.0

// The last mesh is at order 0.72, and is grouped with the shafts at 0.48 and 0.56.
const tractor = """
  head,input,23,counter,41
  third,counter,29,main,34
  range,main,24,pinion,53
  bevel,pinion,11,diff,43
  final,diff,13,wheel,67
  """

fn bench_of(gear_rows: Str) -> Bench { Bench { gear_rows, window: 16, per_revolution: 8 } }

fn sweep(ramp: Ramp, rows: Str, signal: fn(F64) -> F64) -> Analysis {
  bench_of(rows).analyze(record(2000.0, ramp.seconds, signal), ramp.pulse_times(8))
}

fn Analysis.of(self, name: Str) -> Finding {
  @findings.first_where(finding => finding.track.name() == name) else panic("no track {name}")
}

fn Finding.stays_at(self, level: F64) -> Bool {
  @curve.size > 20 and @curve.all(point => decibels(point.power).is_near(level, 0.05))
}

test "each mesh reads at its true level, even 60 dB below another and with missed pulses" {
  ramp = each(run_up, run_down)
  recording = record(2000.0, 30.0, time => {
    9.81 + 10.0 * tone(23.0 * ramp.turns_at(time)) + 0.01 * tone(order_b * ramp.turns_at(time))
  })

  times = without(ramp.pulse_times(8), index => index % 11 == 5)
  found = bench_of(two_stages).analyze(recording, times)
  expect found.of("a").stays_at(20.0) and found.of("b").stays_at(-40.0)
  expect found.of("a").curve.all(point => point.hertz.is_near(23.0 * point.rpm / 60.0, 0.01))
  expect (found.coverage.repaired_pulses, found.coverage.revolutions.kept) == (382, 524)
}

test "a level is reported at the speed where it occurs" {
  found =
    sweep(run_up, two_stages, time => run_up.rpm_at(time) * tone(23.0 * run_up.turns_at(time)))
  expect found.of("a").curve.all(point => point.power.sqrt().is_near(point.rpm, 2.0))
}

test "a bang in a revolution that's left out changes no level" {
  truth = run_up.pulse_times(8)
  recording = record(2000.0, 30.0, time => {
    bang = if truth[1600] < time < truth[1608] { 100.0 } else { 0.0 }
    (1.0 + bang) * tone(23.0 * run_up.turns_at(time))
  })

  found = bench_of(two_stages).analyze(recording, without(truth, i => i is 1602 | 1605))
  expect found.coverage.revolutions == Census { kept: 523, too_many_repairs: 1, stray_pulse: 0 }
  expect found.of("a").stays_at(0.0)
}

test "a bang in a revolution with a stray pulse changes no level" {
  var times = run_up.pulse_times(8)
  (from, to) = (times[1600], times[1608])
  recording = record(2000.0, 30.0, time => {
    (if from < time < to { 101.0 } else { 1.0 }) * tone(23.0 * run_up.turns_at(time))
  })

  times.insert(1604, times[1603] + each(0.1, 0.5) * (times[1604] - times[1603]))
  found = bench_of(two_stages).analyze(recording, times)
  expect found.coverage.revolutions == Census { kept: 524, too_many_repairs: 0, stray_pulse: 1 }
  expect found.of("a").stays_at(0.0)
}

test "a high frequency doesn't fold down into a mesh's order" {
  found = sweep(run_up, two_stages, time => tone(780.0 * time))
  expect found.findings.all(finding => finding.curve.all(point => decibels(point.power) < -80.0))
}

test "an order has no level where it's too high for the rate, or too low for the window" {
  found =
    sweep(run_up, "a,in,40,mid,400\nb,mid,2,out,9", time => tone(40.0 * run_up.turns_at(time)))
  expect found.of("a").stays_at(0.0)
  expect found.of("a").curve.all(point => point.hertz < 800.0)
  expect found.findings[0].track.name() == "shaft out + shaft mid + b"
  expect found.findings[0].curve.is_empty()
  expect found.findings.map(finding => finding.exceeds_rate) == [false, true]
}

test "pulses outside the recording are counted, and windows that change speed too fast" {
  ramp = Ramp { from_rpm: 200.0, to_rpm: 1400.0, seconds: 3.0 }
  times = [-1.0] + ramp.pulse_times(8) + [4.0, 5.0]
  coverage = bench_of(two_stages).analyze(record(2000.0, 3.0, _ => 0.0), times).coverage
  expect (coverage.outside_pulses, coverage.windows, coverage.unsteady_windows) == (3, 5, 1)

  // The windows that are used hold turns 4 to 36, from 0.704 to 2.824 s.
  expect coverage.measured_percent == 70
}

test "a pulse is outside the recording however little it misses it by" {
  times = [-0.001, 0.0, 1.5, 3.0, 3.001]
  coverage = bench_of(two_stages).analyze(record(2000.0, 3.0, _ => 0.0), times).coverage
  expect (coverage.measured_pulses, coverage.outside_pulses) == (3, 2)
}

test "the share that was measured is rounded down, and an exact one stays as it is" {
  // Windows of 1.6 s begin every 0.4 s, and cover 22.8 s in all.
  (seconds, percent) = each((40.0, 57), (40.01, 56), (25.33, 90), (25.34, 89), (24.0, 95))
  start = each(0.0, 0.1, 0.7)
  times = List.filled_by(231 * 8, index => start + F64(index) / 80.0)
  found = bench_of(two_stages).analyze(record(200.0, seconds, _ => 0.0), times)
  expect found.coverage.measured_percent == percent
  expect cautions.of_verdict(found).contains("of the recording was measured") == (percent < 90)
}

fn Analysis.blames(self) -> Text {
  @culprit().map(((blamed, _)) => blamed.track.name()) else "nothing"
}

test "a quiet mesh is blamed, and not the one that crosses a loud hum" {
  hertz = each(300.0, 401.0, 403.0, 560.0)
  var rng = random.new(1)
  found = sweep(run_up, two_stages, time => {
    30.0 * tone(hertz * time) + tone(order_b * run_up.turns_at(time)) + 0.1 * rng.normal()
  })

  expect found.of("a").curve.any(point => decibels(point.power) > 20.0)
  expect found.of("a").loudest_whine() is none
  expect found.blames() == "b" and found.is_sweep
}

// Mesh b is at 0 dB and mesh a is silent. The hum is at 30 dB where `share` gives 1 for the speed.
fn with_hum(ramp: Ramp, hertz: F64, share: fn(F64) -> F64) -> Analysis {
  var rng = random.new(1)
  sweep(ramp, two_stages, time => {
    hum = 30.0 * share(ramp.rpm_at(time)) * tone(hertz * time)
    hum + tone(order_b * ramp.turns_at(time)) + 0.1 * rng.normal()
  })
}

test "a fan that comes on late in the sweep isn't blamed on the mesh that crosses it" {
  found = with_hum(run_up, 500.0, rpm => if rpm > 1140.0 { 1.0 } else { 0.0 })
  expect found.blames() == "b" and found.resonances.all(hum => hum.responses.is_empty())
}

test "a hum that grows with speed isn't blamed on the mesh that crosses it" {
  expect with_hum(run_up, 550.0, rpm => (rpm / 1500.0).powi(5)).blames() == "b"
}

test "no mesh is blamed for a hum, whenever it runs and however it grows" (
  pitch: u8,
  start: u8,
  length: u8,
  growth: u8,
  is_rising: Bool,
) {
  // It lasts while the speed changes by 20% or more, and mesh a meets it at some time in that.
  from_rpm = 1200.0 - 2.2 * F64(start)
  to_rpm = min(from_rpm * (1.2 + F64(length) / 256.0), 1500.0)
  hertz = 23.0 / 60.0 * (from_rpm + (to_rpm - from_rpm) * (20.0 + F64(pitch)) / 296.0)
  found = with_hum(if is_rising { run_up } else { run_down }, hertz, rpm => {
    if from_rpm < rpm < to_rpm { (rpm / to_rpm).pow(F64(growth) / 64.0) } else { 0.0 }
  })

  expect found.of("a").curve.any(point => decibels(point.power) > 0.0)
  expect found.of("a").loudest_whine() is none
  expect found.culprit() is some((_, loudest)) and decibels(loudest.power).is_near(0.0, 3.0)
}

test "a mesh's own sidebands aren't taken for a hum" {
  spacing = each(23.0 / 41.0, 1.0)
  found = sweep(run_up, two_stages, time => {
    turns = run_up.turns_at(time)
    sidebands =
      math.sum_of([-3.0, -2.0, -1.0, 1.0, 2.0, 3.0], k => tone((23.0 + k * spacing) * turns))
    tone(23.0 * turns) + 0.2 * sidebands
  })

  expect found.of("a").curve.all(point => point.is_whine())
}

// The tractor's gears are silent, and there's only a hum.
fn humming_tractor(ramp: Ramp, hertz: F64, window: Window) -> Analysis {
  var rng = random.new(1)
  recording = record(200.0, ramp.seconds, time => tone(hertz * time) + 0.002 * rng.normal())
  Bench { ..bench_of(tractor), harmonics: 3, window }.analyze(recording, ramp.pulse_times(8))
}

test "a slow sway just under a slow mesh's band isn't blamed on it" {
  ramp = Ramp { from_rpm: 800.0, to_rpm: 2400.0, seconds: 60.0 }
  expect humming_tractor(ramp, 12.0, 32).blames() == "nothing"
}

test "a hum that a slow mesh never gets clear of is blamed on it only with a caution" {
  found = humming_tractor(Ramp { from_rpm: 950.0, to_rpm: 1950.0, seconds: 30.0 }, 13.4, 32)
  expect found.blames() == "shaft main + shaft counter + final"
  expect cautions.of_verdict(found).contains("too little to tell {found.blames()} from")
}

test "no group whines for a steady hum without a caution, however slow it is" (
  pitch: u8,
  widening: u8,
  is_rising: Bool,
) {
  // The hum is at 4 to 72 Hz, and the speed changes by 15 to 200%.
  hertz = 4.0 * (18.0).pow(F64(pitch) / 255.0)
  ends = [800.0, 920.0 * (2.6).pow(F64(widening) / 255.0)]
  (from_rpm, to_rpm) = if is_rising { (ends[0], ends[1]) } else { (ends[1], ends[0]) }
  found = humming_tractor(Ramp { from_rpm, to_rpm, seconds: 30.0 }, hertz, each(16, 32))
  for finding in found.findings {
    if finding.loudest_whine() is not none and found.is_sweep {
      expect cautions.of_verdict(found).contains("too little to tell {finding.track.name()} from")
    }
  }
}

test "noise that grows with speed, with a bang in it, isn't whine" {
  var rng = random.new(each(1, 2))
  found = sweep(run_up, two_stages, time => {
    (if 12.0 < time < 12.01 { 1000.0 } else { 1.0 + time }) * rng.normal()
  })

  expect found.blames() == "nothing"
}

test "a dead sensor blames nothing" {
  offset = each(0.0, 9.81)
  expect sweep(run_up, two_stages, _ => offset).blames() == "nothing"
}

test "a mesh that whines only at some speeds is found at those" {
  var rng = random.new(1)
  found = sweep(run_up, two_stages, time => {
    loudness = if 1000.0 < run_up.rpm_at(time) < 1200.0 { 1.0 } else { 0.0 }
    loudness * tone(23.0 * run_up.turns_at(time)) + 0.5 * rng.normal()
  })

  for point in found.of("a").curve {
    if 1005.0 < point.rpm < 1195.0 { expect point.is_whine() }
    if not (985.0 < point.rpm < 1215.0) { expect not point.is_whine() }
  }
}

test "a whine is blamed on both meshes that could have made it, though only one did" {
  found =
    sweep(run_up, "a,in,20,mid,80\nb,mid,81,out,90", time => tone(20.25 * run_up.turns_at(time)))
  expect found.blames() == "a + b"
  expect found.of("a + b").stays_at(0.0)
}

test "a steady speed isn't taken for a sweep" {
  steady = Ramp { from_rpm: 900.0, to_rpm: 900.0, seconds: 10.0 }
  found = sweep(steady, two_stages, time => tone(23.0 * steady.turns_at(time)))
  expect found.blames() == "a" and not found.is_sweep
}

fn ringing(mode: Mode, ramp: Ramp, rows: Str, force: fn(F64) -> F64) -> Analysis {
  recording = mode.excited_by(record(2000.0, ramp.seconds, force))
  bench_of(rows).analyze(recording, ramp.pulse_times(8))
}

test "two meshes that peak at one frequency, each at its own speed, confirm a resonance" {
  ramp = each(run_up, run_down)
  found = ringing(Mode { hertz: 300.0, q: 20.0 }, ramp, "a,in,23,x,41\nb,in,15,y,37", time => {
    tone(23.0 * ramp.turns_at(time)) + 0.1 * tone(15.0 * ramp.turns_at(time))
  })

  [resonance] = found.resonances else panic("there are {found.resonances.size} resonances")
  expect resonance.peak.hertz.is_near(300.0, 3.0) and resonance.is_confirmed()
  expect not resonance.is_in_background
  expect resonance.response_of(0) is some(b) and b.summit.top.rpm.is_near(1200.0, 12.0)
  expect resonance.response_of(1) is some(a) and a.summit.top.rpm.is_near(783.0, 8.0)
}

test "a resonance that only noise excites is found, and no gear is blamed for it" {
  var rng = random.new(each(1, 2))
  found =
    ringing(Mode { hertz: 400.0, q: each(10.0, 100.0) }, run_up, two_stages, _ => rng.normal())
  [resonance] = found.resonances else panic("there are {found.resonances.size} resonances")
  expect resonance.peak.hertz.is_near(400.0, 8.0) and resonance.is_confirmed()
  expect resonance.responses.is_empty() and found.blames() == "nothing"
  (a, b) = (found.of("a"), found.of("b"))
  expect resonance.crossing_rpm(a.track, a.curve) is some((rpm, _)) and rpm.is_near(1043.0, 21.0)
  expect resonance.crossing_rpm(b.track, b.curve) is none
}

test "a load that swells at one speed confirms no resonance" {
  found = sweep(run_up, two_stages, time => {
    load = 1.0 + 9.0 * (-(time - 15.0).powi(2)).exp()
    load * (tone(23.0 * run_up.turns_at(time)) + tone(order_b * run_up.turns_at(time)))
  })

  expect found.resonances.map(resonance => resonance.is_confirmed()) == [false, false]
}

test "a spell of load confirms no resonance, however long it is and wherever each mesh tops out" (
  start: u8,
  shortening: u8,
  tilts: [i8; 3],
  is_rising: Bool,
) {
  ramp = if is_rising { run_up } else { run_down }
  (from, to) = (3.0 + F64(start) / 25.0, 27.0 - F64(shortening) / 25.0)
  var rng = random.new(1)
  found = sweep(ramp, "a,in,23,x,41\nb,in,20,y,37\nc,in,17,z,37", time => {
    load = 1.0 + 9.0 * min(time - from, to - time).clamp(0.0, 1.0)

    // Each mesh grows or fades by up to 2 dB over the whole sweep.
    meshes = List.filled_by(3, index => {
      level = 1.0 + F64(tilts[index]) / 128.0 * (time - 15.0) / 130.0
      level * tone((23.0 - 3.0 * F64(index)) * ramp.turns_at(time))
    })

    load * math.sum(meshes) + 0.1 * rng.normal()
  })

  expect found.resonances.sum(resonance => resonance.responses.size) == 3
  expect found.resonances.all(resonance => not resonance.is_confirmed())
}

test "noise, a faint mesh and orders that aren't listed make no resonance" {
  ramp = each(run_up, Ramp { from_rpm: 1000.0, to_rpm: 1200.0, seconds: 5.0 })
  var rng = random.new(each(1, 2))
  found = sweep(ramp, two_stages, time => {
    turns = ramp.turns_at(time)
    unlisted = math.sum_of([1.0, 2.0, 3.0, 6.0, 17.5, 22.0, 24.0], order => tone(order * turns))
    unlisted + 0.03 * tone(23.0 * turns) + 0.1 * rng.normal()
  })

  expect found.resonances.is_empty()
}

test "the beats of two close meshes aren't resonances, and don't hide one" {
  rows = "a,in,20,mid,1000\nb,mid,1001,out,90"  // The orders are 20 and 20.02.
  force = record(2000.0, 30.0, time => {
    tone(20.0 * run_up.turns_at(time)) + tone(20.02 * run_up.turns_at(time))
  })

  expect bench_of(rows).analyze(force, run_up.pulse_times(8)).resonances.is_empty()

  recording = Mode { hertz: 350.0, q: 20.0 }.excited_by(force)
  found = bench_of(rows).analyze(recording, run_up.pulse_times(8))
  expect found.resonances is [only] and only.peak.hertz.is_near(350.0, 15.0)
}

test "a family of sidebands that's wider than the sweep isn't a resonance" {
  ramp = Ramp { from_rpm: 900.0, to_rpm: 1170.0, seconds: 15.0 }
  var rng = random.new(1)
  found = sweep(ramp, "a,in,23,out,41", time => {
    turns = ramp.turns_at(time)
    family = List.filled_by(17, k => tone((19.0 + F64(k) / 2.0) * turns + F64(k * k) / 17.0))
    math.sum(family) + 0.01 * rng.normal()
  })

  expect found.resonances.is_empty()
}
