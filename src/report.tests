import random
import ./bench { Bench, all_whining, numbers_in, one_pair, report_of }
import ./plot { curves_csv }
import ./resample { Recording }
import ./revolutions
import ./synthetic { Drive, Leg, Mode, Ramp, record, tone }
import ./tach

// A run of similar gaps between pulses, from microseconds to seconds long.
data Run { octave: Octave, count: u8 }
type Octave = Int where -18 <= it <= 1
type Runs = List<Run> where it.size <= 4

test "any pulses give a report that accounts for every revolution" (
  runs: Runs,
  max_repaired: u8,
  seed: u8,
) {
  var rng = random.new(seed), times: List<F64> = [0.0]
  for run in runs {
    for _ in 0..run.count / 8 {
      times.push(times[times.size - 1] + (1.0 + 0.1 * rng.float()).ldexp(run.octave))
    }
  }

  bench = Bench {
    gear_rows: "a,in,3,out,7",
    harmonics: 2,
    window: 8,
    per_revolution: 2,
    max_repaired,
  }

  recording = Recording { samples: List.filled_by(400, _ => rng.normal()), rate: 50.0 }
  found = bench.analyze(recording, times) catch tach.MostlyMissing(_) { return }

  used = found.coverage
  counts = used.revolutions
  expect used.measured_pulses + used.outside_pulses == times.size
  expect counts.kept + counts.too_many_repairs + counts.stray_pulse
    == (used.measured_pulses + used.repaired_pulses - 1) / 2
  if found.rpm_range is not none { expect not report_of(bench, found).contains("NaN") }
}

type Teeth = Int where 12 <= it <= 32
type Branches = List<Teeth> where 1 <= it.size <= 6

// The middle shaft turns at 1/16, so meshes under 4 teeth apart are grouped, and those of 13 to 19
// teeth are grouped with the first shaft. The meshes' names need quotes in CSV.
test "no line of the report or the CSV names part of a group, except to say what it is" (
  branches: Branches,
  loudest: u8,
) {
  var rows = "top,in,10,mid,160\n"
  for index, teeth in branches { rows.add("\"m,{index}\",mid,{teeth},s{index},1000\n") }
  bench = Bench { gear_rows: rows }
  followed = bench.tracks()
  found = all_whining(bench, Int(loudest) % followed.size)
  printed = report_of(bench, found) + curves_csv(found)
  for index, track in followed {
    names = track.sources.map(source => source.name())
    naming = printed.lines().filter(line => {
      names.any(name => line.contains(name))
        and not names.any(name => line.starts_with("  {name} is "))
    })

    // It's in the table of resonances, its own heading and the CSV, and perhaps in the verdict.
    expect naming.size == if index == Int(loudest) % followed.size { 4 } else { 3 }
    expect naming.all(line => line.contains(names.join(" + ")))
  }
}

test "each count is printed in its own place" {
  var found = all_whining(one_pair, 0)
  found.coverage = analysis.Coverage {
    measured_pulses: 900,
    repaired_pulses: 80,
    outside_pulses: 7,
    revolutions: revolutions.Census { kept: 600, too_many_repairs: 50, stray_pulse: 4 },
    windows: 30,
    unsteady_windows: 2,
    measured_percent: 95,
  }

  expect coverage(found) == """
    pulses: 900 measured, 80 repaired, 7 outside the recording
    revolutions: 600 kept, 50 left out with more than 1 repaired pulse, 4 left out with a stray pulse
    windows of 32 revolutions: 30 used, 2 skipped as the speed changes too fast

    """
}

test "an order that wasn't measured says why, and has no level in either format" {
  bench = Bench { gear_rows: "fast,in,40,mid,4000\nslow,mid,2,out,9" }
  var found = all_whining(bench, 0)
  found.resonances = []
  for edit finding in found.findings { finding.curve = [] }
  report = report_of(bench, found)
  expect report.starts_with("No listed mesh stands out")
  expect report.contains("order 1/50\n  not measured: the order is too low for this --window\n")
  expect report.contains("order 40\n  not measured: the order is too high for the sample rate\n")
  expect report.ends_with("\n  600          -      -\n")
  expect curves_csv(found).lines().size == 1
}

test "a level that doesn't stand out is marked as no whine in either format" {
  bench = Bench { ..one_pair, harmonics: 2 }
  var found = all_whining(bench, 1)
  found.findings[1].curve[0].background = 1.0
  report = report_of(bench, found)
  expect report.starts_with("Loudest whine: a, 0.0 dB")
  expect report.contains("order 14\n  no whine: it never stands out from the background\n")
  expect report.ends_with("\n  600   0.0  (9.5)\n")
  expect curves_csv(found).lines()[1..]
    == ["a,7.00,600.0,70.0,0.0,-inf,yes", "a x2,14.00,600.0,70.0,9.5,0.0,no"]
}

test "a resonance is printed as fixed only if tracks peak on it over 10% apart" {
  (rpm, kind) = each((655.0, "possible"), (665.0, "fixed"))
  var found = all_whining(Bench { ..one_pair, harmonics: 2 }, 0)
  found.resonances[0].responses[0].summit.top.rpm = rpm
  found.resonances[0].responses[0].summit.rpm_range = (rpm, rpm)
  expect resonance_section(found).lines()[2].words().list()[2] == kind
  expect track_section(found, 0).contains("possible resonance") == (kind == "possible")
}

const run_up = Ramp { from_rpm: 600.0, to_rpm: 1500.0, seconds: 60.0 }

// The lines on the only mesh, whose order is `teeth`. `signal` takes the time and the turns.
fn section_on(teeth: Int, pulse_times: [F64], signal: fn(F64, F64) -> F64) -> List<Text> {
  var rng = random.new(1)
  recording = record(500.0, 60.0, time => signal(time, run_up.turns_at(time)) + 0.01 * rng.normal())
  found = Bench { gear_rows: "a,in,{teeth},out,70", window: 16 }.analyze(recording, pulse_times)
  track_section(found, 0).lines().map(line => line.trim())
}

test "a slow mesh passes a 50 Hz hum at the speed that its order gives" {
  lines = section_on(3, run_up.pulse_times(4), (time, _) => tone(50.0 * time))
  expect numbers_in(lines, "passes") is [hertz, rpm] and hertz == 50.0 and rpm.is_near(1000.0, 10.0)
}

test "a mesh passes a resonance where its order has that frequency, whatever its band holds" (
  teeth: Teeth,
  pitch: u8,
  pulls: [i8; 16],
) {
  bench = Bench { gear_rows: "a,in,{teeth},out,70" }
  var found = all_whining(bench, 0)

  // Noise or a hum may draw the band's center up to four lines to either side of the order.
  top = found.findings[0].curve[0]
  found.findings[0].curve = List.filled_by(pulls.size, step => {
    rpm = 1000.0 + 10.0 * F64(step)
    Point { ..top, rpm, hertz: (F64(teeth) + F64(pulls[step]) / 1024.0) * rpm / 60.0 }
  })

  rpm = 950.0 + F64(pitch)
  found.resonances[0].peak.hertz = F64(teeth) * (rpm + 0.25) / 60.0
  found.resonances[0].responses = []
  section = track_section(found, 0)
  expect section.contains("passes") == (1000.0 <= rpm < 1150.0)
  if section.contains("passes") { expect section.contains(" at {rpm} rpm, with no clear peak") }
}

// The tachometer gives nothing between these speeds.
fn dropping_out(from_rpm: F64, to_rpm: F64) -> List<F64> {
  run_up.pulse_times(4).filter(time => not (from_rpm < run_up.rpm_at(time) < to_rpm))
}

fn mesh_and_hum(time: F64, turns: F64) -> F64 { tone(7.0 * turns) + 0.02 * tone(120.0 * time) }

test "a dropout of the tachometer over a resonance isn't reported as if it were measured" {
  lines = section_on(7, dropping_out(900.0, 1150.0), mesh_and_hum)
  expect numbers_in(lines, "whines at") is [_, before, after, _]
    and before < 900.0
    and after > 1150.0
  expect numbers_in(lines, "not measured between") == numbers_in(lines, "whines at")[1..3]
  expect lines.any(
    line => line.starts_with("passes") and line.ends_with("where it wasn't measured")
  )
}

test "the report speaks of no speed in a dropout, and doubts none that was measured" (
  start: u8,
  length: u8,
  has_dropout: Bool,
) {
  from_rpm = 1000.0 - F64(start)
  to_rpm = if has_dropout { from_rpm + 50.0 + F64(length) } else { from_rpm }
  lines = section_on(7, dropping_out(from_rpm, to_rpm), mesh_and_hum)
  ends = numbers_in(lines, "whines at")
  expect ends.size == if has_dropout { 4 } else { 2 }
  expect ends[0] < 620.0 and ends[ends.size - 1] > 1480.0
  if has_dropout {
    expect from_rpm - 25.0 < ends[1] < from_rpm and to_rpm < ends[2] < to_rpm + 25.0
  }

  // The mesh is at the hum's frequency at 1029 rpm.
  is_cleared = lines.any(line => line.ends_with("with no clear peak of its own"))
  if from_rpm < 1029.0 < to_rpm { expect not is_cleared }
  if to_rpm < 1000.0 { expect is_cleared }
}

test "a peak whose top is in a dropout says that it may be louder" {
  (to_rpm, is_cut_off) = each((750.0, false), (1050.0, true))
  lines = section_on(7, dropping_out(to_rpm - 100.0, to_rpm), (time, turns) => {
    tone(7.0 * turns) / (0.1 + ((run_up.rpm_at(time) - 1000.0) / 200.0).powi(2))
  })

  expect lines.filter(line => line.starts_with("peaks on")) is [peak]
    and peak.ends_with("may be louder where it wasn't measured") == is_cut_off
}

// Goes up and down by turns between 270 and 750 rpm. Each pass has the mesh's RMS and the noise's.
fn report_on(passes: [(F64, F64)], modes: [Mode]) -> Text {
  legs = List.filled_by(passes.size, index => {
    (level, noise) = passes[index]
    Leg { to_rpm: if index % 2 == 0 { 750.0 } else { 270.0 }, seconds: 20.0, level, noise }
  })

  drive = Drive { from_rpm: 270.0, legs }
  var rng = random.new(1)
  var recording = drive.record(400.0, (leg, _, turns) => leg.level * tone(7.0 * turns))
  for mode in modes { recording = mode.excited_by(recording) }
  for index, noise in drive.record(400.0, (leg, _, _) => leg.noise * rng.normal()).samples {
    recording.samples[index] += noise
  }

  bench = Bench { ..one_pair, window: 8 }
  report_of(bench, bench.analyze(recording, drive.pulse_times(4)))
}

test "a mesh that peaks on the coast-down is blamed, though the run-up is noisier than it" {
  report = report_on([(0.0, 100.0), (1.0, 0.01)], [Mode { hertz: 60.0, q: 10.0 }])
  expect report.contains("peaks on the 60 Hz")
  expect report.starts_with("Loudest whine: a, ") and not report.contains("never stands out")
  expect report.contains("whines on a pass by itself, but not in the average")
  expect not report.contains(", on a pass by itself")
}

type Noises = List<u8> where 1 <= it.size <= 3

test "a mesh is blamed exactly when it whines on some pass, however noisy the others are" (
  quietings: Noises,
  position: u8,
  whines: Bool,
) {
  // The other passes have noise from 40 dB down to -62 dB.
  var passes = quietings.map(quieting => (0.0, 100.0 * (10.0).pow(-F64(quieting) / 50.0)))
  passes.insert(Int(position) % (passes.size + 1), (if whines { 1.0 } else { 0.0 }, 0.01))
  report = report_on(passes, [])
  expect report.starts_with("Loudest whine: a, ") == whines
  expect report.contains("never stands out") != whines
}

test "an other source has its section, its peak and its rows, but no blame and no column" {
  bench = Bench { ..one_pair, source_rows: "pump,in,3/2,2" }
  found = all_whining(bench, 1)
  report = report_of(bench, found)
  expect report.starts_with("Loudest whine: a, 0.0 dB")
  expect report.contains("pump at 600 rpm; pump x2 at 600 rpm; a at 600 rpm\n")
  expect report.contains(
    "Order 3.00: pump x2\n  pump x2 is 3/2 per turn of in, order 3\n  whines at"
  )
  expect report.ends_with("\n  rpm  7.00\n  600   0.0\n")
  expect curves_csv(found).lines()[2] == "pump x2,3.00,600.0,70.0,9.5,-inf,yes"
}
