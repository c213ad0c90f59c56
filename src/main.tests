// These tests run the real main on a simulated machine.
import server/scenarios { CommandResult, run_command, write_file }
import ./bench { gear_list, source_list }
import ./synthetic { Ramp, record, tone, without }

// The second pair's driver has this many teeth.
fn two_stage_list(teeth: Int = 19) -> Text {
  gear_list("first,input,23,counter,41\nsecond,counter,{teeth},output,37")
}

fn with_tool(scene: fn()) {
  scenarios.run(main, autostart: false, files: [("gears", two_stage_list())], scene)
}

// The command for the files that these tests write, with only the options that it has to have.
fn analyze_line(rate: Str = "1000", pulses_per_rev: Int = 4) -> Text {
  "analyze gears --vibration samples --rate {rate} --tach pulses --pulses-per-rev {pulses_per_rev}"
}

fn refusal(exit_code: Int, message: Str) -> CommandResult {
  CommandResult { exit_code, stderr: "ordertrack: {message}\n" }
}

test "orders lists exact ratios" with scenarios {
  with_tool(() => {
    expect run_command("orders gears") == CommandResult {
      stdout: """
        Shafts and meshes, for each turn of input
          shaft     ratio  exactly
          input    1.0000  1
          counter  0.5610  23/41
          output   0.2881  437/1517

          mesh    gears                       order  exactly
          first   input 23T : counter 41T   23.0000  23
          second  counter 19T : output 37T  10.6585  437/41

        """,
    }
  })
}

test "a bad gear list is refused with its name" with scenarios {
  with_tool(() => {
    expect run_command("orders absent") == refusal(2, "\"absent\": no such file or folder")
    expect run_command("orders gears --tach-shaft axle")
      == refusal(1, "gears: no gear is on a shaft named axle")
    write_file("bad", two_stage_list(0))
    expect run_command("orders bad")
      == refusal(1, "bad: driver_teeth: must be 1 to 1000000000000000, on line 3")
  })
}

test "orders says which sources a window can't resolve" with scenarios {
  with_tool(() => {
    write_file("close", two_stage_list(20))
    expect not run_command("orders close").stdout.contains("Too close")
    expect run_command("orders close --window 8").stdout.ends_with("""

      Too close to tell apart in a window of 8 revolutions
        second x2 + first: orders 920/41, 23

      """)
  })
}

test "orders lists every group, up to the highest" with scenarios {
  with_tool(() => {
    write_file("idler", two_stage_list(41))
    expect run_command("orders idler --harmonics 2").stdout.ends_with("""
      Too close to tell apart in a window of 32 revolutions
        first + second: orders 23, 23
        first x2 + second x2: orders 46, 46

      """)
  })
}

test "orders lists twin countershafts, whose meshes no window can resolve" with scenarios {
  rows = "left,input,20,upper,40\nright,input,20,lower,40\n"
    + "first,upper,15,output,46\nsecond,lower,15,output,46"
  with_tool(() => {
    write_file("twins", gear_list(rows))
    expect run_command("orders twins --tach-shaft output --harmonics 1") == CommandResult {
      stdout: """
        Shafts and meshes, for each turn of output
          shaft    ratio  exactly
          output  1.0000  1
          upper   3.0667  46/15
          lower   3.0667  46/15
          input   6.1333  92/15

          mesh    gears                      order  exactly
          left    input 20T : upper 40T   122.6667  368/3
          right   input 20T : lower 40T   122.6667  368/3
          first   upper 15T : output 46T   46.0000  46
          second  lower 15T : output 46T   46.0000  46

        Too close to tell apart in a window of 32 revolutions
          first + second: orders 46, 46
          left + right: orders 368/3, 368/3

        """,
    }
  })
}

// The range pair's driver has this many teeth.
fn tractor(teeth: Int = 16) -> Text { "head,input,24,counter,41\nrange,counter,{teeth},output,29" }

fn write_sources(rows: Str) { write_file("sources", source_list(rows)) }

test "orders lists the other sources, and the groups that they're in" with scenarios {
  with_tool(() => {
    write_file("gears", gear_list(tractor()))
    write_sources("engine,input,1/2,6\npump,input,12,\nbearing,counter,5.42,3\n")
    expect run_command("orders gears --harmonics 2 --sources sources") == CommandResult {
      stdout: """
        Shafts and meshes, for each turn of input
          shaft     ratio  exactly
          input    1.0000  1
          counter  0.5854  24/41
          output   0.3230  384/1189

          mesh   gears                       order  exactly
          head   input 24T : counter 41T   24.0000  24
          range  counter 16T : output 29T   9.3659  384/41

          source   cycles                        order  exactly
          engine   1/2 per turn of input        0.5000  1/2
          pump     12 per turn of input        12.0000  12
          bearing  271/50 per turn of counter   3.1727  3252/1025

        Too close to tell apart in a window of 32 revolutions
          shaft output + engine + shaft counter: orders 384/1189, 1/2, 24/41
          engine x2 + shaft input: orders 1, 1
          engine x6 + bearing: orders 3, 3252/1025
          range + bearing x3: orders 384/41, 9756/1025. Try --window 53.
          head + pump x2: orders 24, 24. No window separates them.

        """,
    }
  })
}

test "a bad list of sources is refused with its name, by either command" with scenarios {
  command = each("orders gears", analyze_line())
  (rows, message) = each(
    ("pump,pto,11,3", "pump is on pto, which isn't a shaft in the gear list"),
    ("range,input,11,3", "range is already the name of a mesh"),
    ("head x2,input,11,1", "head x2 is already the name of a shaft or a harmonic"),
    ("pump,input,11,3\npump,input,12,3", "two sources are named pump"),
    (",input,11,3", "source: must be a printable name, on line 2"),
    ("pump,input,11,101", "harmonics: must be 1 to 100, on line 2"),
    (
      "pump,input,-1,3",
      "the per_turn of pump must be a positive whole number, fraction or decimal, and not \"-1\"",
    ),
    ("pump,input,600000000000000,", "the exact fraction for pump needs more than 15 digits"),
  )
  with_tool(() => {
    write_file("gears", gear_list(tractor()))
    write_sources(rows)
    expect run_command("{command} --sources sources") == refusal(1, "sources: {message}")
    expect run_command("{command} --sources absent")
      == refusal(2, "\"absent\": no such file or folder")
  })
}

test "a list of sources with only a header changes nothing" with scenarios {
  command = each("orders gears --window 8", analyze_line(), "{analyze_line()} --csv")
  with_tool(() => {
    write_sweep()
    write_sources("")
    ran = run_command(command)
    expect ran.exit_code == 0 and run_command("{command} --sources sources") == ran
  })
}

const sweep_report: Str = embed "../test/expected/sweep.txt"
const ramp = Ramp { from_rpm: 900.0, to_rpm: 1140.0, seconds: 6.0 }

fn write_numbers(path: Str, values: [F64]) {
  write_file(path, values.map(value => value.to_fixed(7)).join("\n"))
}

// The meshes grow with speed, and are at 0 and -20 dB at 1000 rpm. One pulse is missed alone, and
// two more in one revolution.
fn write_sweep() {
  recording = record(1000.0, 6.0, time => {
    turns = ramp.turns_at(time)
    ramp.rpm_at(time) / 1000.0 * (tone(23.0 * turns) + 0.1 * tone(437.0 / 41.0 * turns))
  })

  write_numbers("samples", recording.samples)
  write_numbers("pulses", without(ramp.pulse_times(4), index => index is 50 | 201 | 203))
}

test "analyze reports levels against speed, and counts what it left out" with scenarios {
  with_tool(() => {
    write_sweep()
    expect run_command("{analyze_line()} --harmonics 1 --window 16")
      == CommandResult { stdout: sweep_report }
    expect run_command("{analyze_line()} --max-repaired 0").stdout
      .contains("99 kept, 2 left out with more than 0 repaired pulses")
  })
}

test "analyze counts speeds and orders in turns of the tachometer's shaft" with scenarios {
  with_tool(() => {
    write_sweep()

    // The same two meshes, listed from the other end.
    write_file("gears", gear_list("first,counter,41,input,23\nsecond,counter,19,output,37"))
    report = run_command("{analyze_line()} --harmonics 1 --window 16 --tach-shaft input").stdout
    expect report == sweep_report.replace("input 23T : counter 41T", "counter 41T : input 23T")
  })
}

test "analyze says why it can't use its input" with scenarios {
  with_tool(() => {
    write_sweep()
    expect run_command("{analyze_line()} --window 64") == refusal(
      1,
      "no window can be used: pulses: 405 measured, 3 repaired, 0 outside the recording; "
        + "revolutions: 100 kept, 1 left out with more than 1 repaired pulse, 0 left out with a stray pulse; "
        + "windows of 64 revolutions: 0 used, 0 skipped as the speed changes too fast",
    )
    expect run_command(analyze_line(rate: each("0", "nan"))).exit_code == 2
    write_file("pulses", "0\n0.001\n0.002\n0.003\n5")
    expect run_command(analyze_line())
      == refusal(1, "pulses: more than 99% of the pulses are missing")
    write_file("samples", "1\nx")
    expect run_command(analyze_line()) == refusal(1, "samples: line 2: expected one number")
    write_file("pulses", "")
    expect run_command(analyze_line()) == refusal(1, "pulses: there are no numbers in it")
  })
}

test "a blank line among the samples is refused, and comments count as lines" with scenarios {
  with_tool(() => {
    write_sweep()
    write_file("samples", "# accelerometer\n1\n2\n\n3\n")
    expect run_command(analyze_line())
      == refusal(1, "samples: line 4: a blank line among the numbers may be a lost value")
  })
}

test "--csv lists each measured point, and still counts what was left out" with scenarios {
  with_tool(() => {
    write_sweep()
    ran = run_command("{analyze_line()} --harmonics 1 --window 16 --csv")
    rows = ran.stdout.lines()
    expect rows[0] == "sources,order,rpm,hertz,level_db,background_db,whine"
    expect rows[1].starts_with("second,10.66,921.0,163.6,-20.7,") and rows[1].ends_with(",yes")
    expect rows[rows.size - 1].starts_with("first,23.00,1001.0,383.7,0.0,")
    expect ran.stderr.contains("100 kept, 1 left out")
    expect ran.stderr.lines().filter(line => line.contains("Caution"))
      == sweep_report.lines().filter(line => line.contains("Caution"))
  })
}

test "a run with too few speeds says so, in either format" with scenarios {
  with_tool(() => {
    write_sweep()
    expect run_command(analyze_line()).stdout.lines()[1].starts_with("Caution: too few speeds")
    expect run_command("{analyze_line()} --csv").stderr.starts_with("Caution: too few speeds")
  })
}

test "a silent recording is reported, and blames nothing" with scenarios {
  with_tool(() => {
    write_sweep()
    write_file("samples", "0\n".repeat(6000))
    report = run_command(analyze_line()).stdout
    expect report.starts_with("No listed mesh stands out") and report.contains("(-inf)")
  })
}

test "pulses too close to give a finite speed are refused" with scenarios {
  with_tool(() => {
    write_sweep()
    write_file("pulses", List.filled_by(200, index => "{index}e-320").join("\n"))
    expect run_command(analyze_line())
      == refusal(1, "pulses: line 2: each pulse has to come after the one before it")
  })
}

// Each file has a line of samples and a line of pulse times. Its report has the same name.
const sweeps = embed "../test/sweeps/"
const expected = embed "../test/expected/"

// The command for a saved sweep. The defaults suit most of them.
fn sweep_line(
  rate: Int = 800,
  window: Int = 16,
  harmonics: Int = 1,
  pulses_per_rev: Int = 4,
) -> Text {
  "{analyze_line("{rate}", pulses_per_rev)} --window {window} --harmonics {harmonics}"
}

fn text_of(files: [(Str, [u8])], name: Str) -> Text {
  (_, bytes) = files.first_where(file => file.0 == name) else panic("there's no file {name}")
  bytes.utf8_lossy()
}

fn write_saved_sweep(name: Str, gear_rows: Str) {
  lines = text_of(sweeps, name).lines()
  write_file("gears", gear_list(gear_rows))
  write_file("samples", lines[0].replace(" ", "\n"))
  write_file("pulses", lines[1].replace(" ", "\n"))
}

fn expect_saved_report(name: Str, gear_rows: Str) {
  write_saved_sweep(name, gear_rows)
  expect run_command(sweep_line()) == CommandResult { stdout: text_of(expected, name) }
}

const one_pair = "head,input,7,counter,19"
const one_pair_line = sweep_line(rate: 500, window: 8, harmonics: 2)

test "a mesh that's 10 dB louder under load than when coasting has no resonance" with scenarios {
  name = each("up_and_down.txt", "down_and_up.txt", "three_passes.txt")
  with_tool(() => {
    write_saved_sweep(name, one_pair)
    expect run_command(one_pair_line) == CommandResult { stdout: text_of(expected, name) }
  })
}

test "--csv averages the passes" with scenarios {
  with_tool(() => {
    write_saved_sweep("up_and_down.txt", one_pair)
    ran = run_command("{one_pair_line} --csv")
    expect ran.exit_code == 0 and ran.stdout == text_of(expected, "up_and_down.csv")
    expect ran.stderr.contains("127 kept")
  })
}

test "a sweep in one direction reports its resonance" with scenarios {
  with_tool(() => {
    write_saved_sweep("one_way.txt", one_pair)
    expect run_command(one_pair_line) == CommandResult { stdout: text_of(expected, "one_way.txt") }
  })
}

// The meshes are at orders 23 and 9.54. The sweeps of this gearbox are run-ups of 20 s.
const gearbox = "head,input,23,counter,41\nrange,counter,17,output,29"

test "a knock that's blamed on a silent mesh gets a caution" with scenarios {
  name = each("knock.txt", "knock_alone.txt")
  with_tool(() => expect_saved_report(name, gearbox))
}

test "--csv puts the caution for a knock before the counts" with scenarios {
  with_tool(() => {
    write_saved_sweep("knock.txt", gearbox)
    expect run_command("{sweep_line()} --csv") == CommandResult {
      stdout: text_of(expected, "knock.csv"),
      stderr: """
        Caution: head whines too briefly to tell from a knock. The loudest lasting whine is range, 17.1 dB at 635 rpm and 101 Hz.
        pulses: 700 measured, 0 repaired, 0 outside the recording
        revolutions: 174 kept, 0 left out with more than 1 repaired pulse, 0 left out with a stray pulse
        windows of 16 revolutions: 40 used, 0 skipped as the speed changes too fast

        """,
    }
  })
}

// The tachometer loses the pulses from `first` up to `end`, of its 700.
fn write_run_up_without(first: Int, end: Int) {
  write_saved_sweep("late_peak.txt", gearbox)
  pulses = text_of(sweeps, "late_peak.txt").lines()[1].words().list()
  write_file("pulses", (pulses[..first] + pulses[end..]).join("\n"))
}

test "a recording gets a caution if under 90% of it was measured" with scenarios {
  (first, end, name) = each(
    (315, 700, "pulses_stop.txt"),
    (177, 258, "pulses_drop_out.txt"),
    (632, 700, "pulses_nearly_last.txt"),
  )
  with_tool(() => {
    write_run_up_without(first, end)
    expect run_command(sweep_line()) == CommandResult { stdout: text_of(expected, name) }
  })
}

test "--csv says how little was measured, before the counts" with scenarios {
  with_tool(() => {
    write_run_up_without(315, 700)
    expect run_command("{sweep_line()} --csv").stderr.starts_with(
      "Caution: only 54% of the recording was measured, so a louder whine may have been missed.\npulses: "
    )
  })
}

test "a mesh that's too high for the rate gets a caution, and its silent harmonic none"
    with scenarios {
  (rate, harmonics) = each((500, 2), (250, 1))
  name = "late_peak_at_{rate}.txt"
  with_tool(() => {
    write_saved_sweep(name, gearbox)
    expect run_command(sweep_line(rate, harmonics: harmonics))
      == CommandResult { stdout: text_of(expected, name) }
  })
}

test "--csv names the meshes that are too high for the rate, before the counts" with scenarios {
  with_tool(() => {
    write_saved_sweep("late_peak_at_250.txt", gearbox)
    expect run_command("{sweep_line(rate: 250)} --csv").stderr.starts_with("""
      Caution: range is too high for the sample rate above 591 rpm.
      Caution: head is too high for the sample rate at every speed.
      pulses: 700 measured
      """)
  })
}

// These are run-ups of `tractor`, with an engine, a pump or both.
fn write_tractor_run(name: Str, source_rows: Str) {
  write_saved_sweep(name, tractor())
  write_sources(source_rows)
}

fn sources_line(window: Int = 16) -> Text { "{sweep_line(window: window)} --sources sources" }

test "a mesh is blamed, and a louder engine is named after it" with scenarios {
  with_tool(() => {
    write_tractor_run("engine.txt", "engine,input,3,3\n")
    expect run_command(sources_line(window: 22))
      == CommandResult { stdout: text_of(expected, "engine_in_22.txt") }
  })
}

test "with no mesh to blame, the pump is named, and not a knock on the engine's order"
    with scenarios {
  with_tool(() => {
    write_tractor_run("pump.txt", "engine,input,3,2\npump,input,11,3\n")
    expect run_command(sources_line()) == CommandResult { stdout: text_of(expected, "pump.txt") }
  })
}

test "a mesh that's blamed with an other source gets a caution, with its advice" with scenarios {
  (name, rows) = each(
    ("engine_and_pump.txt", "engine,input,3,2\npump,input,12,2\n"),
    ("engine.txt", "engine,input,3,3\n"),
  )
  with_tool(() => {
    write_tractor_run(name, rows)
    expect run_command(sources_line()) == CommandResult { stdout: text_of(expected, name) }
  })
}

test "--csv has the other sources' rows, and a mixed group's caution before the counts"
    with scenarios {
  with_tool(() => {
    write_tractor_run("engine_and_pump.txt", "engine,input,3,2\npump,input,12,2\n")
    expect run_command("{sources_line()} --csv") == CommandResult {
      stdout: text_of(expected, "engine_and_pump.csv"),
      stderr: """
        Caution: head + pump x2 may not be gear whine. No window separates them. The loudest lasting whine of gears alone is range, 17.1 dB at 668 rpm and 104 Hz.
        pulses: 700 measured, 0 repaired, 0 outside the recording
        revolutions: 174 kept, 0 left out with more than 1 repaired pulse, 0 left out with a stray pulse
        windows of 16 revolutions: 40 used, 0 skipped as the speed changes too fast

        """,
    }
  })
}

const with_final_drive = "{tractor()}\nfinal,output,17,axle,52"

const run_up_counts = """
  pulses: 700 measured, 0 repaired, 0 outside the recording
  revolutions: 174 kept, 0 left out with more than 1 repaired pulse, 0 left out with a stray pulse
  windows of 16 revolutions: 40 used, 0 skipped as the speed changes too fast

  """

fn ranking_of(lines: [Str], cautions: Str = "") -> CommandResult {
  CommandResult { stdout: lines.join("\n") + "\n", stderr: cautions + run_up_counts }
}

test "--rank lists the meshes by their loudest harmonic, up to --harmonics" with scenarios {
  with_tool(() => {
    write_saved_sweep("three_whines.txt", with_final_drive)
    expect run_command("{sweep_line(harmonics: 2)} --rank") == ranking_of([
      "range: 35.1 dB at 626 rpm and 196 Hz, harmonic 2",
      "head: 29.1 dB at 572 rpm and 229 Hz, harmonic 1",
      "final: 23.1 dB at 730 rpm and 67 Hz, harmonic 1",
    ])
    expect run_command("{sweep_line(harmonics: 1)} --rank") == ranking_of([
      "head: 29.1 dB at 572 rpm and 229 Hz, harmonic 1",
      "final: 23.1 dB at 730 rpm and 67 Hz, harmonic 1",
      "range: 17.1 dB at 668 rpm and 104 Hz, harmonic 1",
    ])
  })
}

test "--rank is refused with --csv, before any file is read" with scenarios {
  with_tool(() => {
    expect run_command("{analyze_line()} {each("--rank --csv", "--csv --rank")}")
      == refusal(2, "--rank can't be used with --csv (see --help)")
  })
}

test "--rank fails as the report does if no window can be used" with scenarios {
  with_tool(() => {
    write_saved_sweep("three_whines.txt", with_final_drive)
    command = sweep_line(window: 1000, harmonics: 3)
    ran = run_command("{command} --rank")
    expect ran.exit_code == 1 and ran.stdout == "" and ran.stderr.contains("no window can be used")
    expect ran == run_command(command)
  })
}

test "--rank gives a louder engine no line" with scenarios {
  with_tool(() => {
    write_saved_sweep("engine_and_final.txt", with_final_drive)
    write_sources("engine,input,2,2\n")
    expect run_command("{sources_line()} --rank") == ranking_of([
      "final: 17.1 dB at 730 rpm and 67 Hz, harmonic 1",
      "head: no whine",
      "range: no whine",
    ])
  })
}

test "--rank counts a knock, and puts its caution before the counts" with scenarios {
  with_tool(() => {
    write_saved_sweep("knock_and_range.txt", with_final_drive)
    expect run_command("{sweep_line()} --rank") == ranking_of(
      [
        "head: 45.0 dB at 523 rpm and 209 Hz, harmonic 1",
        "range: 17.1 dB at 572 rpm and 89 Hz, harmonic 1",
        "final: no whine",
      ],
      "Caution: head whines too briefly to tell from a knock. "
        + "The loudest lasting whine is range, 17.1 dB at 572 rpm and 89 Hz.\n",
    )
  })
}

test "--rank tells a mesh that wasn't measured from a quiet one, in the gear list's order"
    with scenarios {
  with_tool(() => {
    write_saved_sweep(
      "noise.txt",
      "head,input,24,counter,41\npto,input,71,stub,90\nrange,counter,16,output,29",
    )
    expect run_command("{sweep_line(harmonics: 3)} --rank") == ranking_of(
      ["head: no whine", "pto: not measured", "range: no whine"],
      "Caution: pto is too high for the sample rate at every speed.\n",
    )
  })
}

test "--rank names a mesh with the pump that it can't be told from, and cautions as --csv does"
    with scenarios {
  with_tool(() => {
    write_tractor_run("engine_and_pump.txt", "engine,input,3,2\npump,input,12,2\n")
    group = "head + pump x2 (too close to tell apart)"
    verdict = text_of(expected, "engine_and_pump.txt").lines()[0]
    figures = verdict.trim_prefix("Loudest whine: {group}, ")
    expect run_command("{sources_line()} --rank") == CommandResult {
      stdout: """
        head: {figures}, harmonic 1, in {group}
        range: 17.1 dB at 668 rpm and 104 Hz, harmonic 1

        """,
      stderr: run_command("{sources_line()} --csv").stderr,
    }
  })
}

test "a hum isn't ranked as the whine of a mesh that waits on it" with scenarios {
  (name, window, range, head) = each(
    ("idle_on_a_hum.txt", 32, "543 rpm and 122 Hz", "15.1 dB at 591 rpm and 591 Hz, harmonic 1"),
    ("hold_on_a_hum.txt", 48, "720 rpm and 162 Hz", "no whine"),
  )
  with_tool(() => {
    write_saved_sweep(name, "head,input,60,counter,71\nrange,counter,16,output,29")
    ran = run_command("{sweep_line(2000, window)} --rank")
    expect ran.stdout == "range: 26.5 dB at {range}, harmonic 1\nhead: {head}\n"
    expect ran.exit_code == 0 and not ran.stderr.contains("Caution")
  })
}

test "a noisy pull doesn't hide the loud part of a whine that the coast-down shows" with scenarios {
  with_tool(() => {
    write_tractor_run("noisy_pull.txt", "")
    expect run_command("{sources_line()} --rank").stdout == """
      head: 29.0 dB at 628 rpm and 251 Hz, harmonic 1
      range: 26.6 dB at 392 rpm and 61 Hz, harmonic 1

      """
    lines = run_command(sources_line()).stdout.lines()
    expect lines[0] == "Loudest whine: head, 29.0 dB at 628 rpm and 251 Hz"
    expect lines.filter(line => line.contains("by itself"))
      == ["  loudest: 29.0 dB at 628 rpm and 251 Hz, on a pass by itself"]
  })
}

test "a faint hum is listed beside a broad resonance, which keeps its meshes" with scenarios {
  with_tool(() => expect_saved_report("mode_and_hum.txt", tractor(31)))
}

test "one spell of load is only a possible resonance" with scenarios {
  with_tool(() => expect_saved_report("spell_of_load.txt", tractor(34)))
}

test "a burst of false pulses costs only the revolutions around it" with scenarios {
  with_tool(() => {
    write_tractor_run("burst.txt", "")
    ran = run_command("{sweep_line(pulses_per_rev: 20)} --sources sources --rank")
    expect ran.exit_code == 0 and ran.stdout == """
      head: 29.0 dB at 445 rpm and 178 Hz, harmonic 1
      range: 17.0 dB at 407 rpm and 63 Hz, harmonic 1

      """
    expect ran.stderr.contains(
      "revolutions: 173 kept, 0 left out with more than 2 repaired pulses, 6 left out with a stray pulse"
    )
  })
}

test "--rank gives a caution for a runner-up that's a knock" with scenarios {
  with_tool(() => {
    write_tractor_run("knock_as_runner_up.txt", "")
    expect run_command("{sources_line()} --rank") == ranking_of(
      [
        "range: 49.0 dB at 652 rpm and 102 Hz, harmonic 1",
        "head: 35.5 dB at 523 rpm and 209 Hz, harmonic 1",
      ],
      "Caution: head whines too briefly to tell from a knock.\n",
    )
    expect run_command("{sources_line()} --csv").stderr == run_up_counts
  })
}

test "--rank names both meshes of an idler on each of their lines" with scenarios {
  rows = "range,counter,16,output,29\nhead,input,24,idler,31\nreverse,idler,31,counter,41"
  figures = "23.1 dB at 572 rpm and 229 Hz, harmonic 1, in head + reverse (too close to tell apart)"
  with_tool(() => {
    write_saved_sweep("idler.txt", rows)
    expect run_command("{sweep_line()} --tach-shaft input --rank") == ranking_of([
      "range: 31.0 dB at 457 rpm and 71 Hz, harmonic 1",
      "head: {figures}",
      "reverse: {figures}",
    ])
  })
}

test "a whine that's only so loud in a wait gets a caution" with scenarios {
  with_tool(() => expect_saved_report("loud_in_a_wait.txt", tractor()))
}

test "the report says that a whine is on a pass by itself, and brackets the average"
    with scenarios {
  with_tool(() => expect_saved_report("noisy_pull.txt", tractor()))
}

test "a run with too few speeds gets a caution, and a group that's too slow no level"
    with scenarios {
  rows = "{tractor()}\nworm,output,1,drum,60\nwinch,drum,12,reel,50"
  with_tool(() => expect_saved_report("few_speeds.txt", rows))
}

test "a slow mesh that never leaves its own band gets a caution" with scenarios {
  rows = "head,input,24,counter,240\nfinal,counter,16,axle,67"
  with_tool(() => expect_saved_report("little_change.txt", rows))
}

test "a dropout over a resonance is reported as not measured" with scenarios {
  with_tool(() => expect_saved_report("dropout_on_a_mode.txt", tractor()))
}
