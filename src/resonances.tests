// Tests the search for resonances: first on whole recordings, with one pass or several, and then on
// peaks that are made by hand.
import random
import ./bench { Bench }
import ./curves { decibels }
import ./synthetic { Drive, Leg, Mode, peak_at, summit_at, tone }

const rate = 400.0

// The mesh and its second harmonic are at orders 7 and 14.
const one_pair = Bench { gear_rows: "head,in,7,out,19", harmonics: 2, window: 8 }

// Adds the sensor's noise to what `force` does to the modes.
fn resonances_of(
  drive: Drive,
  modes: [Mode],
  seed: Int,
  force: fn(Leg, F64, F64) -> F64,
) -> List<Resonance> {
  var rng = random.new(seed), recording = drive.record(rate, force)
  for mode in modes { recording = mode.excited_by(recording) }
  for index, noise in drive.record(rate, (leg, _, _) => leg.noise * rng.normal()).samples {
    recording.samples[index] += noise
  }

  one_pair.analyze(recording, drive.pulse_times(4)).resonances
}

fn mesh(leg: Leg, _time: F64, turns: F64) -> F64 { leg.level * tone(7.0 * turns) }

fn both_harmonics(leg: Leg, time: F64, turns: F64) -> F64 {
  mesh(leg, time, turns) + 0.5 * mesh(leg, time, 2.0 * turns)
}

table Loudness | rms: F64 {
  silent       | 0.0
  faint        | 0.03
  low          | 0.3
  middle       | 1.0
  high         | 3.0
  loud         | 100.0
}

// The shaft may wait at the end of a pass, under another load.
data DrawnPass { end: u8, pace: u8, mesh: Loudness, noise: Loudness, wait: Loudness? }
type DrawnPasses = List<DrawnPass> where it.size <= 4

// Goes up and down by turns, between 270-420 and 600-750 rpm.
fn drive_of(passes: [DrawnPass], starts_up: Bool) -> Drive {
  var legs = List<Leg>()
  for index, pass in passes {
    to_rpm = (if (index % 2 == 0) == starts_up { 600.0 } else { 270.0 }) + F64(pass.end) / 1.7
    noise = 0.001 + pass.noise.rms / 100.0
    legs.push(Leg { to_rpm, seconds: 5.0 + F64(pass.pace) / 20.0, level: pass.mesh.rms, noise })
    if pass.wait is some(load) and index < passes.size - 1 {
      legs.push(Leg { to_rpm, seconds: 3.0, level: load.rms, noise })
    }
  }

  Drive { from_rpm: if starts_up { 270.0 } else { 750.0 }, legs }
}

test "a mesh that's steady on each pass has no resonance, however the passes differ" (
  first: DrawnPass,
  others: DrawnPasses,
  starts_up: Bool,
  seed: u8,
) {
  expect resonances_of(drive_of([first] + others, starts_up), [], seed, both_harmonics) == []
}

test "a resonance that one pass shows is listed once, whatever the other passes hold" (
  before: DrawnPasses,
  after: DrawnPasses,
  starts_up: Bool,
  sharpness: u8,
  seed: u8,
) {
  clear = DrawnPass { end: 128, pace: 128, mesh: :middle, noise: :silent, wait: none }
  drive = drive_of(before.first_items(2) + [clear] + after.first_items(2), starts_up)
  mode = Mode { hertz: 60.0, q: 15.0 + F64(sharpness) / 5.0 }
  found = resonances_of(drive, [mode], seed, mesh)
  expect found.size == 1
  expect found[0].peak.hertz.is_near(60.0, 2.0) and not found[0].is_confirmed()
  expect found[0].responses is [only] and only.track_index == 0

  // A fast pass may leave the mode too little time to build up to its full gain.
  loudest = drive.legs.filter(leg => leg.seconds > 3.0).map(leg => leg.level).max() else 0.0
  expect -12.0 < decibels(found[0].responses[0].summit.top.power / (loudest * mode.q).powi(2)) < 1.0
}

test "a mode that each fast pass strikes and crosses isn't fixed by its ringing" {
  fast = DrawnPass { end: 0, pace: 0, mesh: :high, noise: :high, wait: none }
  passes = [
    DrawnPass { end: 0, pace: 1, mesh: :high, noise: :faint, wait: :faint },
    DrawnPass { end: 0, pace: 0, mesh: :middle, noise: :low, wait: none },
    DrawnPass { end: 128, pace: 128, mesh: :middle, noise: :silent, wait: none },
    fast,
    fast,
  ]

  mode = Mode { hertz: 60.0, q: each(21.0, 42.0) }
  expect resonances_of(drive_of(passes, false), [mode], 0, mesh) is [only]
    and not only.is_confirmed()
}

test "a mode's ringing and the mesh's peak on it aren't listed apart" {
  passes = [
    DrawnPass { end: 93, pace: 164, mesh: :faint, noise: :silent, wait: :middle },
    DrawnPass { end: 168, pace: 246, mesh: :high, noise: :faint, wait: :silent },
    DrawnPass { end: 128, pace: 128, mesh: :middle, noise: :silent, wait: none },
    DrawnPass { end: 117, pace: 99, mesh: :low, noise: :middle, wait: :loud },
    DrawnPass { end: 0, pace: 96, mesh: :faint, noise: :loud, wait: none },
  ]

  expect resonances_of(drive_of(passes, true), [Mode { hertz: 60.0, q: 52.2 }], 187, mesh).size == 1
}

test "a faint peak on a dying ring doesn't move the frequency that another pass shows clearly" {
  passes = [
    DrawnPass { end: 10, pace: 86, mesh: :silent, noise: :middle, wait: :loud },
    DrawnPass { end: 0, pace: 71, mesh: :silent, noise: :middle, wait: none },
    DrawnPass { end: 128, pace: 128, mesh: :middle, noise: :silent, wait: none },
  ]

  found = resonances_of(drive_of(passes, true), [Mode { hertz: 60.0, q: 28.0 }], 0, mesh)
  expect found is [only] and only.peak.hertz.is_near(60.0, 0.5)
}

test "a ring that's left over from the pass before isn't a second resonance" {
  passes = [
    DrawnPass { end: 128, pace: 128, mesh: :middle, noise: :silent, wait: none },
    DrawnPass { end: 4, pace: 0, mesh: :low, noise: :silent, wait: :loud },
    DrawnPass { end: 25, pace: 84, mesh: :faint, noise: :low, wait: none },
  ]

  expect resonances_of(drive_of(passes, false), [Mode { hertz: 60.0, q: 39.0 }], 0, mesh).size == 1
}

test "a load that comes off just before the turn makes no resonance" (overshoot: u8, seed: u8) {
  drive = Drive {
    from_rpm: 300.0,
    legs: [
      Leg { to_rpm: 300.0, seconds: 4.0, level: 0.1 },
      Leg { to_rpm: 700.0, seconds: 12.0, level: 1.0 },
      Leg { to_rpm: 735.0 - F64(overshoot) / 8.0, seconds: 3.0, level: 0.1 },
      Leg { to_rpm: 300.0, seconds: 10.0, level: 0.3 },
    ],
  }

  expect resonances_of(drive, [], seed, both_harmonics) == []
}

test "a resonance near the turn is found, even if it's broad" {
  (hertz, q) = each((82.0, 40.0), (77.0, 12.0), (62.0, 4.0))
  drive = Drive {
    from_rpm: 300.0,
    legs: [
      Leg { to_rpm: 750.0, seconds: 15.0, level: 1.0 },
      Leg { to_rpm: 300.0, seconds: 10.0, level: 0.0 },
    ],
  }

  expect resonances_of(drive, [Mode { hertz, q }], 1, mesh) is [only]
    and only.peak.hertz.is_near(hertz, 2.0)
}

// Each `Dip` goes back by 3 to 12%, so some are wobbles and some are passes.
data Dip { depth: u8, mesh: Loudness }

// Goes from 300 to 750 rpm or back with the mesh at 1, and dips at any of four even steps, which
// include both ends.
fn drive_with(dips: [Dip?; 4], is_up: Bool, pace: u8) -> Drive {
  var ends = List<(F64, F64)>()
  for index, dip in dips {
    rpm = if is_up { 300.0 + 150.0 * F64(index) } else { 750.0 - 150.0 * F64(index) }
    ratio = (1.03 + F64(dip?.depth else 0) / 2800.0).powi(if is_up { 1 } else { -1 })
    ends.push((if index == 0 and dip is not none { rpm * ratio } else { rpm }, 1.0))
    if dip is some(own) {
      ends.push((if index == 0 { rpm } else { rpm / ratio }, own.mesh.rms))
    }
  }

  legs = List.filled_by(ends.size - 1, index => {
    (to_rpm, level) = ends[index + 1]
    seconds = max((to_rpm - ends[index].0).abs() / (10.0 + F64(pace) / 8.0), 3.0)
    Leg { to_rpm, seconds, level }
  })

  Drive { from_rpm: ends[0].0, legs }
}

test "a short way back at another level is no resonance, at either end or in the middle" (
  dips: [Dip?; 4],
  is_up: Bool,
  pace: u8,
) {
  expect resonances_of(drive_with(dips, is_up, pace), [], 1, both_harmonics) == []
}

test "a loud dip doesn't leak into the windows beside it" {
  dips: [Dip?; 4] = [Dip { depth: 0, mesh: :silent }, Dip { depth: 0, mesh: :loud }, none, none]
  expect resonances_of(drive_with(dips, true, 52), [], 1, both_harmonics) == []
  fast = drive_with([none, none, Dip { depth: 0, mesh: :loud }, none], false, 231)
  expect resonances_of(fast, [], 1, both_harmonics) == []
}

test "a loud start the wrong way, or two quiet dips, are no resonance" {
  loud = Dip { depth: 176, mesh: :high }
  quiet = Dip { depth: 100, mesh: :faint }
  dips: [Dip?; 4] = if each(true, false) {
    [loud, none, none, none]
  } else {
    [none, quiet, quiet, none]
  }

  expect resonances_of(drive_with(dips, each(true, false), 0), [], 1, both_harmonics) == []
}

// Cuts a pass into this many legs, which swing to either side of it by `share` of the speed. The
// first goes the pass's own way, the second goes back, and so on.
fn swings_of(from_rpm: F64, pass: Leg, share: F64, swings: Int) -> List<Leg> {
  List.filled_by(swings, index => {
    rpm = from_rpm + (pass.to_rpm - from_rpm) * F64(index + 1) / F64(swings)
    is_above = (index % 2 == 0) == (pass.to_rpm > from_rpm)
    to_rpm = rpm * if is_above { 1.0 + share } else { 1.0 - share }
    Leg { ..pass, to_rpm, seconds: pass.seconds / F64(swings) }
  })
}

// Goes from 400 to 650 rpm or back in 20 s.
fn one_swinging_pass(is_up: Bool, share: F64, swings: Int) -> Drive {
  (from_rpm, to_rpm) = if is_up { (400.0, 650.0) } else { (650.0, 400.0) }
  Drive { from_rpm, legs: swings_of(from_rpm, Leg { to_rpm, seconds: 20.0 }, share, swings) }
}

test "a wobble doesn't hide a resonance" (is_up: Bool, size: u8, pace: u8, sharpness: u8) {
  drive = one_swinging_pass(is_up, F64(size) / 6400.0, 10 + Int(pace) / 4)
  mode = Mode { hertz: 60.0, q: 10.0 + F64(sharpness) / 8.0 }
  found = resonances_of(drive, [mode], 1, mesh)
  expect found is [only] and only.peak.hertz.is_near(60.0, 2.0) and only.responses.size == 1
}

test "a fast wobble doesn't split a sharp resonance" {
  drive = one_swinging_pass(true, 199.0 / 6400.0, 55)
  found = resonances_of(drive, [Mode { hertz: 60.0, q: 31.375 }], 1, mesh)
  expect found is [only] and only.responses.size == 1
}

test "a wobble doesn't hide or split a resonance when the load wobbles with it" {
  var drive = one_swinging_pass(each(true, false), 0.04, each(10, 16))
  for going_back in 1..drive.legs.size by 2 { drive.legs[going_back].level = 0.3 }
  found = resonances_of(drive, [Mode { hertz: 60.0, q: 20.0 }], 1, mesh)
  expect found is [only] and only.peak.hertz.is_near(60.0, 2.0) and only.responses.size == 1
}

// Takes each leg of `trend` as a pass, and swings to either side of it by `share` of the speed.
fn swinging(trend: Drive, share: F64, swing_seconds: F64) -> Drive {
  var legs = List<Leg>(), from_rpm = trend.from_rpm
  for pass in trend.legs {
    swings = (pass.seconds / swing_seconds).to_int() else panic("a swing takes time")
    legs.append(swings_of(from_rpm, pass, share, swings))
    from_rpm = pass.to_rpm
  }

  Drive { from_rpm: trend.from_rpm, legs }
}

// Each pass is the speed that it ends at, its seconds and the mesh's level.
fn trend_of(from_rpm: F64, passes: [(F64, F64, F64)]) -> Drive {
  Drive { from_rpm, legs: passes.map(((to_rpm, seconds, level)) => Leg { to_rpm, seconds, level }) }
}

const sharp_mode = Mode { hertz: 60.0, q: 100.0 }

test "a sharp mode that a wobble crosses several times is listed once" {
  drive = each(
    swinging(trend_of(270.0, [(636.0, 20.0, 0.6), (396.0, 17.0, 0.6)]), 0.022, 0.59),
    swinging(trend_of(270.0, [(646.0, 24.0, 0.6), (295.0, 15.0, 1.0)]), 0.025, 0.55),
    swinging(trend_of(270.0, [(656.0, 19.0, 0.3), (316.0, 10.0, 0.5)]), 0.029, 0.45),
  )

  found = resonances_of(drive, [sharp_mode], 1, mesh)
  expect found is [only] and only.peak.hertz.is_near(60.0, 1.0) and only.responses.size == 1
}

test "a sharp mode that a wobble blurs to either side on different passes is listed once" {
  drive = each(
    swinging(trend_of(270.0, [(628.0, 13.0, 0.3), (345.0, 7.0, 0.9)]), 0.036, 0.39),
    swinging(trend_of(750.0, [(366.0, 12.0, 1.0), (739.0, 19.0, 0.6)]), 0.036, 0.4),
    swinging(trend_of(270.0, [(689.0, 19.0, 0.8), (393.0, 12.0, 0.5)]), 0.038, 0.67),
  )

  found = resonances_of(drive, [sharp_mode], 1, mesh)
  expect found is [only]
    and only.peak.low_hertz < 60.0 < only.peak.high_hertz
    and only.responses.size == 1
}

test "two sharp modes that are 6% apart are both listed, even with a wobble" {
  drive = swinging(trend_of(270.0, [(700.0, 24.0, 1.0), (300.0, 20.0, 0.3)]), each(0.0, 0.01), 0.5)
  found = resonances_of(drive, [sharp_mode, Mode { ..sharp_mode, hertz: 63.6 }], 1, mesh)
  expect found is [low, high]
    and low.peak.hertz.is_near(60.0, 1.0)
    and high.peak.hertz.is_near(63.6, 1.0)
}

data Wobble { size: u8, pace: u8 }

// Swings by up to 4% to either side, for 0.3 to 1.3 s each way.
fn Wobble.over(self, trend: Drive) -> Drive {
  swinging(trend, F64(@size) / 6400.0, 0.3 + F64(@pace) / 255.0)
}

// Each pass is where it ends, how long it takes and how loud the mesh is.
type PlainPasses = List<(u8, u8, u8)> where 2 <= it.size <= 4

// Goes up and down by turns for 6 to 24 s each way, with the mesh between 0.3 and 1.
fn plain_trend(passes: [(u8, u8, u8)], starts_up: Bool) -> Drive {
  legs = List.filled_by(passes.size, index => {
    (end, pace, level) = passes[index]
    to_rpm = (if (index % 2 == 0) == starts_up { 600.0 } else { 270.0 }) + F64(end) / 1.7
    (to_rpm, 6.0 + F64(pace) / 14.0, 0.3 + F64(level) / 365.0)
  })

  trend_of(if starts_up { 270.0 } else { 750.0 }, legs)
}

test "a sharp mode is listed once however the passes wobble, and one mesh doesn't confirm it" (
  passes: PlainPasses,
  starts_up: Bool,
  wobble: Wobble,
  seed: u8,
) {
  found = resonances_of(wobble.over(plain_trend(passes, starts_up)), [sharp_mode], seed, mesh)
  expect found.size == 1
  expect found[0].peak.hertz.is_near(60.0, 2.0) and found[0].responses.size == 1
  expect found[0].is_confirmed() == found[0].is_in_background
}

test "passes that wobble make no resonance by themselves" (
  passes: PlainPasses,
  starts_up: Bool,
  wobble: Wobble,
  seed: u8,
) {
  expect resonances_of(wobble.over(plain_trend(passes, starts_up)), [], seed, both_harmonics) == []
}

// A quick wobble gives the mesh wide skirts, which keep the mode sounding at its own frequency long
// before and after the mesh crosses it. That shows that it's fixed, just as noise would.
test "a sharp mode is fixed if a wobble keeps it sounding, and that takes only one pass" {
  trend = trend_of(270.0, [(710.0, 23.0, 0.8)])
  drive = swinging(trend, 0.01, 0.39)
  expect resonances_of(drive, [sharp_mode], 1, mesh) is [sounding]
    and sounding.is_in_background
    and sounding.peak.hertz.is_near(60.0, 0.5)
  expect resonances_of(trend, [sharp_mode], 1, mesh) is [crossed] and not crossed.is_confirmed()
  expect resonances_of(drive, [], 1, mesh) == []
}

test "a mode that rings on after each crossing isn't fixed just because it's crossed both ways" {
  drive = Drive {
    from_rpm: 750.0,
    legs: [
      Leg { to_rpm: 270.0, seconds: 10.15, level: 3.0, noise: 0.004 },
      Leg { to_rpm: 675.0, seconds: 11.4, level: 1.0, noise: 0.001 },
    ],
  }

  expect resonances_of(drive, [Mode { hertz: 60.0, q: 53.0 }], 0, mesh) is [only]
    and not only.is_confirmed()
}

// The mesh is only there on the way down, and the way up has loud noise.
const noisy_way_up = Drive {
  from_rpm: 270.0,
  legs: [
    Leg { to_rpm: 750.0, seconds: 40.0, level: 0.0, noise: 100.0 },
    Leg { to_rpm: 270.0, seconds: 20.0, level: 1.0 },
  ],
}

test "the noise of another pass doesn't hide a mesh's peak" {
  expect resonances_of(noisy_way_up, [Mode { hertz: 60.0, q: 20.0 }], 1, mesh) is [only]
    and only.peak.hertz.is_near(60.0, 1.0)
}

test "a hum on just one pass is in the background, and isn't a peak of the mesh that crosses it" {
  found = resonances_of(noisy_way_up, [], 1, (leg, time, _) => leg.level * tone(130.0 * time))
  expect found is [only]
    and only.peak.hertz.is_near(130.0, 2.0)
    and only.is_in_background
    and only.responses.is_empty()
}

test "a hum is still found when it takes several fast passes to see enough speeds" {
  seconds = each(2.5, 7.0)
  legs = List.filled_by(6, index => {
    Leg {
      to_rpm: if index % 2 == 0 { 750.0 } else { 270.0 },
      seconds: seconds + 0.1 * F64(index),
      level: 1.0,
    }
  })

  found = resonances_of(Drive { from_rpm: 270.0, legs }, [], 1, (_, time, _) => tone(110.0 * time))
  expect found is [only]
    and only.peak.hertz.is_near(110.0, 2.0)
    and only.is_in_background
    and only.responses.is_empty()
}

type Hearing = on_one_pass | on_both_passes | on_different_passes

test "a hum on the flank of a broad mode is listed by itself, whichever passes show them" (
  hearing: Hearing,
  sharpness: u8,
  distance: u8,
  is_above: Bool,
) {
  // The hum is 7 to 15% from the mode. A noisy pass drowns it, but not the mesh.
  mode = Mode { hertz: 60.0, q: 4.5 + F64(sharpness) / 64.0 }
  hertz = 60.0 * (1.07 + F64(distance) / 3200.0).powi(if is_above { 1 } else { -1 })
  up = Leg { to_rpm: 750.0, seconds: 90.0, level: 10.0 }
  down = Leg { ..up, to_rpm: 270.0 }
  legs: List<Leg> = match hearing {
    :on_one_pass => [up]
    :on_both_passes => [up, down]
    :on_different_passes => [Leg { ..up, noise: 1.0 }, Leg { ..down, level: 0.0 }]
  }

  drive = Drive { from_rpm: 270.0, legs }
  var rng = random.new(1), recording = mode.excited_by(drive.record(rate, mesh))
  rest = drive.record(rate, (leg, time, _) => 0.02 * tone(hertz * time) + leg.noise * rng.normal())
  for index, sample in rest.samples { recording.samples[index] += sample }

  found = Bench { ..one_pair, window: 32 }.analyze(recording, drive.pulse_times(4)).resonances
  expect found.size == 2
  (hum, real) = if is_above { (found[1], found[0]) } else { (found[0], found[1]) }
  expect hum.peak.hertz.is_near(hertz, 1.0) and hum.is_in_background and hum.responses.is_empty()
  expect real.peak.hertz.is_near(60.0, 1.0)
    and not real.is_in_background
    and real.responses.size == 1
}

test "a mode that noise sounds too is listed once, even if a dropout cuts off the mesh's peak" (
  sharpness: u8,
  pace: u8,
  dropout: i8?,
  seed: u8,
) {
  drive = trend_of(270.0, [(750.0, 30.0 + F64(pace) / 8.0, 1.0)])
  var rng = random.new(seed)
  force = drive.record(rate, (leg, time, turns) => mesh(leg, time, turns) + 0.1 * rng.normal())
  recording = Mode { hertz: 60.0, q: 10.0 + F64(sharpness) / 8.0 }.excited_by(force)

  // The mesh is on the mode 51% of the way through, and a dropout takes 4% of the time.
  times = drive.pulse_times(4).filter(time => {
    not (dropout is some(shift)
      and (time / recording.seconds()).is_near(0.51 + F64(shift) / 2000.0, 0.02))
  })

  expect Bench { ..one_pair, window: 16 }.analyze(recording, times).resonances is [only]
    and only.is_in_background
    and only.responses.size == 1
}

fn sighting(hertz: F64, half_width: F64, track_index: Int, rpm: F64, power: F64) -> Resonance {
  summit = summit_at(peak_at(hertz, half_width), rpm, power)
  Resonance.of_response(Response { track_index, summit })
}

test "a mesh that crosses a resonance again is named once, and doesn't confirm it" {
  sharp = sighting(68.0, 3.0, 0, 560.0, 1.0)
  loud = sighting(74.0, 4.0, 0, 640.0, 9.0)
  found = if each(true, false) {
    merge([[sharp], [loud]])
  } else {
    merge([[loud], [], [sharp], [sharp]])
  }

  expect found == [Resonance { ..sharp, responses: loud.responses }]
  expect not found[0].is_confirmed()
}

test "two meshes confirm a resonance, even if each peaks on a different pass" {
  found = merge([[sighting(70.0, 3.0, 0, 600.0, 1.0)], [sighting(70.0, 3.0, 1, 300.0, 1.0)]])
  expect found is [only] and only.is_confirmed() and only.responses.size == 2
}

test "two peaks confirm a resonance only if neither's top is in the other's upper half" {
  (slow_end, fast_start) = (each(599.0, 600.0), each(401.0, 400.0))
  var slow = sighting(70.0, 3.0, 0, 400.0, 1.0), fast = sighting(70.0, 3.0, 1, 600.0, 1.0)
  slow.responses[0].summit.rpm_range = (300.0, slow_end)
  fast.responses[0].summit.rpm_range = (fast_start, 700.0)
  expect merge([[slow], [fast]]) is [only]
    and only.is_confirmed() == (slow_end == 599.0 and fast_start == 401.0)
}

test "a resonance that one pass confirms stays confirmed" {
  var confirmed = sighting(70.0, 3.0, 0, 600.0, 1.0)
  confirmed.responses.append(sighting(70.0, 3.0, 0, 700.0, 1.0).responses)
  expect merge([[confirmed], [sighting(70.0, 3.0, 0, 600.0, 9.0)]]) is [only]
    and only.is_confirmed()
}

test "two resonances that one pass tells apart stay apart, though another pass blurs them" {
  apart: List<Resonance> = [sighting(60.0, 2.0, 0, 514.0, 1.0), sighting(66.0, 2.0, 0, 566.0, 1.0)]
  blurred: List<Resonance> = [sighting(65.0, 8.0, 0, 557.0, 9.0)]
  found = merge(each([apart, blurred], [blurred, apart]))
  expect found.map(resonance => (resonance.peak.hertz, resonance.responses[0].summit.top.power))
    == [(60.0, 1.0), (66.0, 9.0)]
}

test "a mesh that peaks twice on a resonance in one pass is named once, by its louder peak" {
  loud = sighting(70.0, 3.0, 0, each(620.0, 700.0), 9.0)
  var twice = sighting(70.0, 3.0, 0, 600.0, 1.0)
  twice.responses.append(loud.responses)
  found = merge([[twice]])
  expect found is [only]
    and only.responses == loud.responses
    and only.is_confirmed() == twice.is_confirmed()
}

test "peaks are one resonance if they're under 2% apart, though their ranges don't overlap" {
  (hertz, count) = each((98.2, 1), (101.9, 1), (97.9, 2), (102.1, 2))
  first = sighting(100.0, 0.2, 0, 600.0, 1.0)
  second = sighting(hertz, 0.3, 0, 6.0 * hertz, 9.0)
  expect merge([[first], [second]]).size == count
  expect gather(first.responses + second.responses, []).size == count
}

test "a hum is too near to separate from a peak that's centered within 1% of its range" {
  (hertz, count) = each((96.0, 2), (96.1, 1), (104.0, 1), (104.1, 2))
  hum = peak_at(100.0, 3.0)
  mode = sighting(hertz, 10.0, 0, 600.0, 1.0)
  expect merge([[mode], gather([], [hum])]).size == count
  expect with_background([mode], [hum]).size == count
}

test "peaks that only the passes together show are listed once if they're too near, by the sharper" {
  (hertz, listed) = each((101.0, 1), (110.0, 2))
  found = with_background([], [peak_at(hertz, 3.0), peak_at(100.0, 1.0)])
  expect found.size == listed and found[0].peak.hertz == 100.0
  expect found.all(resonance => resonance.is_in_background and resonance.responses.is_empty())
}
