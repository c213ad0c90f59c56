// Tests the cautions, and the verdicts that they come under.
import math
import random
import ./bench { Bench, all_whining, numbers_in, one_pair, report_of }
import ./report { verdict }
import ./resample { Recording }
import ./synthetic { Drive, Leg, Ramp, record, tone }

// The orders are 23 for head, and 391/41 for range.
const gearbox = Bench {
  gear_rows: "head,input,23,counter,41\nrange,counter,17,output,29",
  window: 16,
}

const range_order = 391.0 / 41.0

// The pulses come four to a turn.
fn gearbox_report(
  recording: Recording,
  pulse_times: [F64],
  harmonics: tracks.Harmonics = 1,
) -> Text {
  bench = Bench { ..gearbox, harmonics }
  report_of(bench, bench.analyze(recording, pulse_times))
}

fn cautions_in(report: Str) -> List<Text> {
  report.lines().filter(line => line.starts_with("Caution: ")).map(line => copy line)
}

const too_brief = "Caution: head whines too briefly to tell from a knock."

test "a silent mesh is never blamed for a knock without a caution, which names the true whine" (
  moment: u8,
  decay: u8,
  is_rising: Bool,
  range_whines: Bool,
) {
  (from_rpm, to_rpm) = if is_rising { (400.0, 750.0) } else { (750.0, 400.0) }
  ramp = Ramp { from_rpm, to_rpm, seconds: 25.0 }

  // The knock rings at the frequency that head has just then, and dies in 0.02 to 0.2 s.
  start = 2.0 + F64(moment) / 12.5
  (hertz, seconds) = (23.0 * ramp.rpm_at(start) / 60.0, 0.02 + F64(decay) / 1400.0)
  var rng = random.new(1)
  recording = record(800.0, ramp.seconds, time => {
    knock = if time < start { 0.0 } else { 100.0 * ((start - time) / seconds).exp() }
    whine = if range_whines { tone(range_order * ramp.turns_at(time)) } else { 0.0 }
    knock * tone(hertz * (time - start)) + whine + 0.1 * rng.normal()
  })

  report = gearbox_report(recording, ramp.pulse_times(4))
  var wanted = List<Text>()
  if report.starts_with("Loudest whine: head") {
    loudest = report.lines().first_where(line => line.starts_with("  loudest: ")) else ""
    wanted.push(
      too_brief
        + if range_whines {
          " The loudest lasting whine is range, {loudest.trim_prefix("  loudest: ")}."
        } else {
          ""
        }
    )
  }

  expect cautions_in(report) == wanted
}

test "a whine gets the caution if it's brief and not if it lasts, whatever another pass holds" (
  start: u8,
  length: u8,
  lasts: Bool,
  other_noise: u8?,
) {
  // It whines while the speed rises by 1 to 7%, or by 15 to 21%. A window blurs that by up to 3%.
  from_rpm = 450.0 + F64(start) / 2.0
  to_rpm = from_rpm * (F64(length) / 4250.0 + if lasts { 1.15 } else { 1.01 })
  up = Ramp { from_rpm: 400.0, to_rpm: 750.0, seconds: 40.0 }
  var legs: List<Leg> = [Leg { to_rpm: up.to_rpm, seconds: up.seconds, level: 1.0, noise: 0.1 }]

  // The mesh is silent on the way down, which has noise from 40 dB down to -20 dB.
  if other_noise is some(quieting) {
    noise = 100.0 * (10.0).pow(-F64(quieting) / 85.0)
    legs.push(Leg { to_rpm: up.from_rpm, seconds: 20.0, level: 0.0, noise })
  }

  drive = Drive { from_rpm: up.from_rpm, legs }
  var rng = random.new(1)
  recording = drive.record(800.0, (leg, time, turns) => {
    level = if from_rpm < up.rpm_at(time) < to_rpm { leg.level } else { 0.0 }
    level * tone(23.0 * turns) + leg.noise * rng.normal()
  })

  report = gearbox_report(recording, drive.pulse_times(4))
  expect report.starts_with("Loudest whine: head, ")
  expect cautions_in(report).join("\n") == if lasts { "" } else { too_brief }
}

test "the loudest lasting whine is the one that the verdict would name without the brief one" {
  bench = Bench { ..one_pair, harmonics: 4 }
  var found = all_whining(bench, 1)
  found.findings[1].lasts_on_a_pass = false
  (power, named) = each((1.0, "a, 0.0"), (2.0, "a x3, 3.0"))
  found.findings[2].curve[0].power = power
  expect of_verdict(found)
    == "Caution: a x2 whines too briefly to tell from a knock. "
      + "The loudest lasting whine is {named} dB at 600 rpm and 70 Hz.\n"

  found.findings[1].curve = []
  expect verdict(found) == "Loudest whine: {named} dB at 600 rpm and 70 Hz\n"
}

test "a run with too few speeds gets no caution for a knock" {
  var found = all_whining(gearbox, 1)
  found.findings[1].lasts_on_a_pass = false
  found.is_sweep = false
  expect of_verdict(found)
    == "Caution: too few speeds were seen to tell whine from a fixed frequency.\n"
}

test "a whine that lasts on one fast pass gets no caution, though the other passes break it up" {
  drive = Drive {
    from_rpm: 320.0,
    legs: [
      Leg { to_rpm: 740.0, seconds: 6.0, level: 0.0 },
      Leg { to_rpm: 320.0, seconds: 6.0, level: 1.0 },
      Leg { to_rpm: 740.0, seconds: 6.0, level: 0.0 },
    ],
  }

  var rng = random.new(1)
  recording = drive.record(
    800.0,
    (leg, _, turns) => leg.level * tone(23.0 * turns) + leg.noise * rng.normal(),
  )
  report = gearbox_report(recording, drive.pulse_times(4))
  expect report.starts_with("Loudest whine: head, ") and not report.contains("knock")
}

test "the verdict is the quiet pass's own, whichever of its speeds another pass drowns" (
  reach: u8,
  noise: u8,
  pace: u8,
  is_loudest_at_top: Bool,
) {
  // The noisy pass covers the speeds at which head is louder than range, and up to all the rest.
  (loud_rpm, faint_rpm) = if is_loudest_at_top { (750.0, 350.0) } else { (350.0, 750.0) }
  share = 0.4 + F64(reach) / 425.0
  drive = Drive {
    from_rpm: loud_rpm + share * (faint_rpm - loud_rpm),
    legs: [
      Leg { to_rpm: loud_rpm, seconds: 40.0 * share, level: 1.0, noise: 20.0 + F64(noise) },
      Leg { to_rpm: faint_rpm, seconds: 6.0 + F64(pace) / 8.0, level: 1.0 },
    ],
  }

  // Head is at 6 dB for a third of the speeds, and then fades to -6 dB. Range is at 0 dB.
  var rng = random.new(1), last_turns = 0.0
  recording = drive.record(800.0, (leg, _, turns) => {
    done = ((turns - last_turns) * 800.0 * 60.0 - loud_rpm) / (faint_rpm - loud_rpm)
    last_turns = turns
    head = (2.0 - 20.0 * (done - 0.33)).clamp(0.5, 2.0)
    head * tone(23.0 * turns) + tone(range_order * turns) + leg.noise * rng.normal()
  })

  lines = gearbox_report(recording, drive.pulse_times(4)).lines().map(line => copy line)
  expect lines[0].starts_with("Loudest whine: head, ")
  expect numbers_in(lines, "Loudest whine")[0].is_near(6.0, 1.0)
}

type Loss = late_start | early_end | dropout | bouncing

// Spoils `seconds` of the pulses of a 60 s recording.
fn Loss.spoil(self, times: [F64], seconds: F64) -> List<F64> {
  match self {
    :late_start => times.filter(time => time > seconds)
    :early_end => times.filter(time => time < 60.0 - seconds)
    :dropout => times.filter(time => not (20.0 < time < 20.0 + seconds))
    :bouncing => times.flat_map(time => {
      both: List<F64> = [time, time + 0.001]
      both.filter(each => each == time or 20.0 < time < 20.0 + seconds)
    })
  }
}

test "a caution gives the share that was measured if over a tenth was lost, however it was" (
  loss: Loss,
  length: u8,
  is_rising: Bool,
  whines: Bool,
) {
  (from_rpm, to_rpm) = if is_rising { (400.0, 750.0) } else { (750.0, 400.0) }
  ramp = Ramp { from_rpm, to_rpm, seconds: 60.0 }
  var rng = random.new(1)
  recording = record(800.0, 60.0, time => {
    0.1 * rng.normal() + if whines { tone(23.0 * ramp.turns_at(time)) } else { 0.0 }
  })

  lost = F64(length) / 8.0
  report = gearbox_report(recording, loss.spoil(ramp.pulse_times(4), 0.6 * lost))
  expect report.starts_with("Loudest whine: head") == whines

  // A few turns at the end of each stretch fill no window, which loses up to 2.5% more.
  cautions = cautions_in(report)
  if cautions.is_empty() {
    expect lost <= 10.0
  } else {
    expect cautions.size == 1
    expect numbers_in([cautions[0].replace("%", "")], "Caution: only") is [percent]
      and percent < 90.0
      and 96.5 - lost < percent <= 100.0 - lost
  }
}

test "a mesh or a whining harmonic that outgrows the rate gets a caution, and nothing else does" (
  pace: u8,
  harmonics_whine: Bool,
  is_rising: Bool,
) {
  (from_rpm, to_rpm) = if is_rising { (400.0, 750.0) } else { (750.0, 400.0) }
  ramp = Ramp { from_rpm, to_rpm, seconds: 40.0 }
  rate = 120.0 * (14.0).pow(F64(pace) / 255.0)
  groups = [
    ("range", range_order),
    ("range x2", 2.0 * range_order),
    ("head", 23.0),
    ("head x2", 46.0),
  ]

  // The first harmonics are silent. Like a recorder, this leaves out what would fold down.
  var rng = random.new(1)
  recording = record(rate, ramp.seconds, time => {
    var sample = 0.1 * rng.normal()
    for order in [2.0 * range_order, 46.0] {
      if harmonics_whine and order * ramp.rpm_at(time) / 60.0 < rate / 2.0 {
        sample += tone(order * ramp.turns_at(time))
      }
    }

    sample
  })

  cautions = cautions_in(gearbox_report(recording, ramp.pulse_times(4), 2))
  for (name, order) in groups {
    // This is the speed at which its band reaches 0.4 of the rate. A window spans up to 25 rpm.
    limit = 60.0 * 0.4 * rate / (order + 0.25)
    start = "Caution: {name} is too high for the sample rate "
    is_first = not name.ends_with("x2")
    own = cautions.filter(line => line.starts_with(start))
    if own.is_empty() {
      expect limit > 740.0 or (not is_first and (not harmonics_whine or limit < 425.0))
    } else if own == [start + "at every speed."] {
      expect limit < 425.0 and is_first
    } else {
      expect limit < 750.0 and (is_first or harmonics_whine)
      expect numbers_in(own, start + "above") is [rpm] and limit - 25.0 < rpm < limit
    }
  }
}

// Every caution applies. The groups are a, a x2 + b, and b x2, of which the second is blamed.
fn all_in_doubt() -> Analysis {
  bench = Bench { gear_rows: "a,in,7,x,19\nb,in,14,y,19", harmonics: 2 }
  var found = all_whining(bench, 1)
  found.coverage.measured_percent = 89
  for edit finding in found.findings { finding.exceeds_rate = true }
  (found.findings[1].moves_clear, found.findings[1].lasts_on_a_pass) = (false, false)
  found
}

test "the cautions come in order, and each names its whole group" {
  expect verdict(all_in_doubt()) == """
    Loudest whine: a x2 + b (too close to tell apart), 9.5 dB at 600 rpm and 70 Hz
    Caution: the speed changes too little to tell a x2 + b from a fixed frequency.
    Caution: only 89% of the recording was measured, so a louder whine may have been missed.
    Caution: a is too high for the sample rate above 600 rpm.
    Caution: a x2 + b is too high for the sample rate above 600 rpm.
    Caution: b x2 is too high for the sample rate above 600 rpm.
    Caution: a x2 + b whines too briefly to tell from a knock. The loudest lasting whine is a, 0.0 dB at 600 rpm and 70 Hz.

    """
}

test "what wasn't measured gets its cautions even with no whine and too few speeds" {
  var found = all_in_doubt()
  found.is_sweep = false
  for edit finding in found.findings { finding.curve[0].background = 100.0 }
  expect verdict(found) == """
    No listed mesh stands out from the background where it could be measured.
    Caution: too few speeds were seen to tell whine from a fixed frequency.
    Caution: only 89% of the recording was measured, so a louder whine may have been missed.
    Caution: a is too high for the sample rate above 600 rpm.
    Caution: a x2 + b is too high for the sample rate above 600 rpm.

    """
}

test "a harmonic that whines only on one pass gets the caution for the rate" {
  var found = all_in_doubt()
  found.findings[2].loudest_on_a_pass = found.findings[2].curve[0]
  found.findings[2].curve[0].background = 100.0
  expect of_verdict(found).contains("Caution: b x2 is too high")
}

test "no caution names a group without a mesh" {
  bench = Bench { ..one_pair, source_rows: "pump,in,3,1" }
  var found = all_whining(bench, 0)
  (found.findings[0].moves_clear, found.findings[0].exceeds_rate) = (false, true)
  found.findings[0].lasts_on_a_pass = each(true, false)
  found.findings[1].lasts_on_a_pass = false
  expect of_verdict(found) == "Caution: a whines too briefly to tell from a knock.\n"
}

test "the loudest other source is titled and chosen as in the verdict, before the cautions" {
  bench = Bench { ..one_pair, source_rows: "pump,in,1,2" }
  var found = all_whining(bench, 2)
  found.coverage.measured_percent = 89
  (power, named) =
    each((1.0, "pump + shaft in (too close to tell apart), 0.0"), (2.0, "pump x2, 3.0"))
  found.findings[1].curve[0].power = power
  expect verdict(found) == """
    Loudest whine: a, 9.5 dB at 600 rpm and 70 Hz
    Loudest other source: {named} dB at 600 rpm and 70 Hz
    Caution: only 89% of the recording was measured, so a louder whine may have been missed.

    """

  for edit finding in found.findings { finding.lasts_on_a_pass = finding.track.has_mesh() }
  expect not verdict(found).contains("other source")
}

test "a mixed group's caution comes last, and passes over other mixed groups for gears alone" {
  // The groups are a + pump, b + pump x2, c + d and e.
  rows = "a,in,7,v,19\nb,in,14,w,19\nc,in,20,x,19\nd,in,20,y,19\ne,in,30,z,19"
  var found = all_whining(Bench { gear_rows: rows, source_rows: "pump,in,7.1,2" }, 0)
  found.findings[0].lasts_on_a_pass = false
  expect of_verdict(found) == """
    Caution: a + pump whines too briefly to tell from a knock. The loudest lasting whine is b + pump x2, 0.0 dB at 600 rpm and 70 Hz.
    Caution: a + pump may not be gear whine. Try --window 80. The loudest lasting whine of gears alone is c + d, 0.0 dB at 600 rpm and 70 Hz.

    """

  found.is_sweep = false
  for edit finding in found.findings[2..] { finding.lasts_on_a_pass = false }
  expect of_verdict(found) == """
    Caution: too few speeds were seen to tell whine from a fixed frequency.
    Caution: a + pump may not be gear whine. Try --window 80.

    """
}

test "a mixed group gets no caution unless it's blamed" {
  bench = Bench { gear_rows: "a,in,7,x,19\nb,in,20,y,19", source_rows: "pump,in,7,1" }
  expect of_verdict(all_whining(bench, 1)) == ""
}

type Cylinders = Int where 2 <= it <= 8
type Vanes = Int where 7 <= it <= 13

test "under a louder engine and pump, the verdict is the true whine or else has a caution" (
  cylinders: Cylinders,
  vanes: Vanes,
  drive: u8,
  head_whines: Bool,
) {
  check_tractor(cylinders, vanes, drive, head_whines)
}

test "a mesh that's just clear of a louder engine and pump on either side is still blamed" {
  check_tractor(6, 9, 116, false)
}

fn check_tractor(cylinders: Cylinders, vanes: Vanes, drive: u8, head_whines: Bool) {
  // The pump is driven at up to 1.25 times the input's speed.
  (engine, pump) = (F64(cylinders) / 2.0, F64(vanes) * (1.0 + F64(drive) / 1000.0))
  (whining, order) = if head_whines { ("head", 23.0) } else { ("range", range_order) }
  ramp = Ramp { from_rpm: 400.0, to_rpm: 750.0, seconds: 20.0 }
  var rng = random.new(1)
  loud = [engine, 2.0 * engine, 3.0 * engine, pump, 2.0 * pump]
  recording = record(1200.0, ramp.seconds, time => {
    turns = ramp.turns_at(time)
    10.0 * math.sum_of(loud, each => tone(each * turns)) + tone(order * turns) + 0.1 * rng.normal()
  })

  source_rows = "engine,input,{cylinders}/2,3\npump,input,{vanes * (1000 + Int(drive))}/1000,2"
  lines = verdict(Bench { ..gearbox, source_rows }.analyze(recording, ramp.pulse_times(4))).lines()
  expect lines[1].starts_with("Loudest other source: ")
  if lines[0].contains("engine") or lines[0].contains("pump") {
    expect lines[0].contains("head") or lines[0].contains("range")
    expect lines.size == 3 and lines[2].contains("may not be gear whine")
    expect not lines[2].contains("gears alone") or lines[2].contains("gears alone is {whining}, ")
  } else {
    expect lines[0].starts_with("Loudest whine: {whining}, ")

    // Two loud tones near the mesh take turns at its frequency, as a hum would linger there. That
    // can break up its whine, whether or not they're listed.
    is_crowded = loud.count(each => order / 1.14 < each < 1.14 * order) >= 2
    expect lines.size == 2
      or (is_crowded
        and lines[2..] == ["Caution: {whining} whines too briefly to tell from a knock."])
  }
}

test "each further group with a brief whine gets one caution, last and in the ranking's order" {
  // The groups are a, b + c, d and e, and then their second harmonics, which give no line its
  // level.
  rows = "a,in,7,v,19\nb,in,9,w,19\nc,in,9,x,19\nd,in,11,y,19\ne,in,13,z,19"
  bench = Bench { gear_rows: rows, harmonics: 2 }
  var found = all_whining(bench, 3)
  for index in 0..found.findings.size { found.findings[index].lasts_on_a_pass = index == 2 }
  found.findings[1].curve[0].power = 2.0
  found.coverage.measured_percent = 89
  expect of_ranking(bench.train(), found) == """
    Caution: only 89% of the recording was measured, so a louder whine may have been missed.
    Caution: e whines too briefly to tell from a knock. The loudest lasting whine is d, 0.0 dB at 600 rpm and 70 Hz.
    Caution: b + c whines too briefly to tell from a knock.
    Caution: a whines too briefly to tell from a knock.

    """

  found.is_sweep = false
  expect of_ranking(bench.train(), found) == of_verdict(found)
}

test "two groups that are printed with one name share their caution in the ranking" {
  // The groups are a, its harmonic a x2, the mesh a x2, and that mesh's harmonic.
  bench = Bench { gear_rows: "a,in,7,v,19\na x2,in,19,w,23", harmonics: 2 }
  var found = all_whining(bench, 1)
  for edit finding in found.findings { finding.lasts_on_a_pass = false }
  expect of_ranking(bench.train(), found)
    == "Caution: a x2 whines too briefly to tell from a knock.\n"
}
