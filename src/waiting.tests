// Recordings in which the shaft waits at one speed.
import random
import ./analysis { Analysis }
import ./bench { Bench }
import ./cautions
import ./curves { decibels }
import ./synthetic { Drive, Leg, steady_point, tone }

const gear_rows = "head,input,60,counter,71\nrange,counter,16,output,29"
const range_order = 960.0 / 71.0
const head_order = 60.0

table Place | rpm: F64 {
  bottom    | 300.0
  middle    | 480.0
  top       | 720.0
}

// A sweep between 300 and 720 rpm with one wait.
data Run { place: Place, is_rising: Bool, shortening: u8, slowing: u8, lengthening: u8 }

fn Run.window(self) -> Int { 67 - Int(@shortening) / 5 }

// Where head is during the wait.
fn Run.hertz(self) -> F64 { head_order * @place.rpm / 60.0 }

// The seconds that the sweep takes between the wait and this speed. All of it takes 5 to 9 windows.
fn Run.seconds_to(self, rpm: F64) -> F64 {
  seconds_per_rpm = (5.0 + F64(@slowing) / 64.0) * F64(@window()) * 60.0 / 510.0 / 420.0
  (rpm - @place.rpm).abs() * seconds_per_rpm
}

// Adds range, at 0 dB, and noise to a signal that takes whether the shaft is waiting, the time and
// the turns. The wait takes `least_windows`, and up to two more. Any `later` legs follow the sweep.
fn Run.analyzed(
  self,
  least_windows: F64,
  later: [Leg] = [],
  signal: fn(Bool, F64, F64) -> F64,
) -> Analysis {
  (from_rpm, to_rpm) = if @is_rising { (300.0, 720.0) } else { (720.0, 300.0) }
  windows = least_windows + F64(@lengthening) / 128.0
  approach = Leg { to_rpm: @place.rpm, seconds: @seconds_to(from_rpm) }
  wait = Leg { to_rpm: @place.rpm, seconds: windows * F64(@window()) * 60.0 / @place.rpm }
  legs = [approach, wait, Leg { to_rpm, seconds: @seconds_to(to_rpm) }] + later
  drive = Drive { from_rpm, legs: legs.filter(leg => leg.seconds > 0.0) }

  var rng = random.new(1)
  recording = drive.record(2000.0, (leg, time, turns) => {
    is_waiting = approach.seconds <= time < approach.seconds + wait.seconds
    signal(is_waiting, time, turns) + tone(range_order * turns) + leg.noise * rng.normal()
  })

  Bench { gear_rows, window: @window() }.analyze(recording, drive.pulse_times(4))
}

fn head_level(found: Analysis) -> F64? { decibels((try found.findings[1].loudest_whine()).power) }

test "a mesh that waits on a steady hum keeps its own level, however the sweep goes" (
  run: Run,
  offset: i8,
  head_whines: Bool,
) {
  check_hum(run, offset, head_whines)
}

test "a wait of a quarter of a window doesn't get a hum blamed" {
  run = Run { place: :middle, is_rising: false, shortening: 0, slowing: 0, lengthening: 2 }
  check_hum(run, 0, false)
}

fn check_hum(run: Run, offset: i8, head_whines: Bool) {
  // The hum is at 10 dB, and up to six lines from head's order.
  hertz = run.hertz() * (1.0 + F64(offset) / 21.0 / (head_order * F64(run.window())))
  found = run.analyzed(0.25, (_, time, turns) => {
    3.0 * tone(hertz * time) + if head_whines { 0.1 * tone(head_order * turns) } else { 0.0 }
  })

  if head_whines {
    expect head_level(found) is some(level) and level.is_near(-20.0, 3.0)
  } else {
    expect head_level(found) == none
  }

  expect not cautions.of_verdict(found).contains("head")
}

test "a noisy way back doesn't get a hum blamed on the mesh that waited on it" {
  run = Run {
    place: each(Place.bottom, Place.middle),
    is_rising: true,
    shortening: 0,
    slowing: 0,
    lengthening: 0,
  }

  way_back = Leg { to_rpm: 300.0, seconds: 30.0, noise: 300.0 }
  found = run.analyzed(each(0.3, 1.0), later: [way_back], (_, time, turns) => {
    3.0 * tone(run.hertz() * time) + 0.1 * tone(head_order * turns)
  })

  expect head_level(found) is some(level) and level.is_near(-20.0, 3.0)
}

test "a whine that's loudest in a wait counts in full, even on a faint hum" (
  run: Run,
  has_hum: Bool,
) {
  found = run.analyzed(1.0, (is_waiting, time, turns) => {
    hum = if has_hum { 0.2 * tone(run.hertz() * time) } else { 0.0 }
    hum + (if is_waiting { 10.0 } else { 9.0 }) * tone(head_order * turns)
  })

  expect head_level(found) is some(level) and level.is_near(20.0, 0.4)
  expect not cautions.of_verdict(found).contains("head")
}

fn doubts_head(found: Analysis) -> Bool {
  cautions.of_verdict(found)
    .contains("Caution: head may be a hum, as it's only so loud while the shaft")
}

test "a tone that's only there in a wait counts, with a caution, though the mesh has a lasting whine" (
  run: Run,
  has_hum: Bool,
) {
  // The steady hum is 8 dB quieter, and in phase with the tone.
  found = run.analyzed(1.0, (is_waiting, time, turns) => {
    steady = if has_hum { 4.0 } else { 0.0 }
    brief = if is_waiting { 10.0 } else { 0.0 }
    (steady + brief) * tone(run.hertz() * time) + 0.1 * tone(head_order * turns)
  })

  expect head_level(found) is some(level) and level.is_near(if has_hum { 22.9 } else { 20.0 }, 1.5)
  expect doubts_head(found)
}

test "a hum that drifts, or that the sweep's noise drowns, isn't ranked without a caution" (
  run: Run,
  drift: u8,
  noise: u8,
) {
  var rng = random.new(2)
  found = run.analyzed(0.5, (is_waiting, time, _) => {
    cycles = run.hertz() * (time + F64(drift) / 10000.0 * (time / 5.0).sin())
    3.0 * tone(cycles) + (if is_waiting { 0.0 } else { F64(noise) }) * rng.normal()
  })

  expect head_level(found) is none or doubts_head(found)
}

test "a whine in a wait is borne out by one with half its power, whose windows are clear of it" {
  (rpm, spread, power, is_doubted) =
    each((620.0, 1.02, 5.0, false), (620.0, 1.02, 4.9, true), (620.0, 1.03, 5.0, true))
  loudest = steady_point(600.0, 10.0)
  whines = [loudest, Point { ..loudest, rpm, spread, power }]
  expect is_in_doubt(loudest, whines, [600.0]) == is_doubted
  expect not is_in_doubt(loudest, whines, [500.0])
}
