// Sets up what the tests analyze, from the rows of a gear list and a list of sources, and reads
// the reports.
import ./analysis { Analysis, Coverage, Finding, Settings }
import ./others
import ./report
import ./resample { Recording }
import ./resonances { Resonance, Response }
import ./revolutions { Census, PulsesPerRevolution }
import ./synthetic { peak_at, summit_at }
import ./tracks { Harmonics, Track, Window }
import ./train { Train }

pub fn gear_list(rows: Str) -> Text { "mesh,driver,driver_teeth,driven,driven_teeth\n{rows}" }
pub fn source_list(rows: Str) -> Text { "source,shaft,per_turn,harmonics\n{rows}" }

// A gearbox on the test bench, with the options that it's analyzed by.
pub data Bench {
  gear_rows: Str,
  source_rows: Str = "",
  harmonics: Harmonics = 1,
  window: Window = 32,
  per_revolution: PulsesPerRevolution = 4,
  max_repaired: Int = 1,
}

pub const one_pair = Bench { gear_rows: "a,in,7,out,19" }

pub fn Bench.train(self) -> Train { train.parse(gear_list(@gear_rows), none) }

pub fn Bench.tracks(self) -> List<Track> {
  gears = @train()
  listed = others.parse(source_list(@source_rows), gears, @harmonics)
  tracks.of_train(gears, @harmonics, @window, listed)
}

pub fn Bench.analyze(self, recording: Recording, pulse_times: [F64]) -> Analysis {
  settings = Settings {
    per_revolution: @per_revolution,
    max_repaired: @max_repaired,
    window: @window,
  }

  analysis.analyze(recording, pulse_times, @tracks(), settings)
}

// An analysis in which every track whines and peaks on one resonance, and the one at `loudest` is
// blamed.
pub fn all_whining(bench: Bench, loudest: Int) -> Analysis {
  followed = bench.tracks()
  peak = peak_at(70.0, 1.0)
  responses = List.filled_by(followed.size, track_index => {
    power = if track_index == loudest { 9.0 } else { 1.0 }
    Response { track_index, summit: summit_at(peak, 600.0, power) }
  })

  Analysis {
    settings: Settings { per_revolution: 1, max_repaired: 1, window: 32 },
    coverage: Coverage {
      measured_pulses: 33,
      repaired_pulses: 0,
      outside_pulses: 0,
      revolutions: Census { kept: 32, too_many_repairs: 0, stray_pulse: 0 },
      windows: 1,
      unsteady_windows: 0,
      measured_percent: 100,
    },
    rpm_range: (600.0, 600.0),
    is_sweep: true,
    findings: List.filled_by(followed.size, index => Finding {
      track: followed[index],
      curve: [responses[index].summit.top],
      loudest_on_a_pass: none,
      lasts_on_a_pass: true,
      moves_clear: true,
      exceeds_rate: false,
      may_be_hum: false,
    }),
    resonances: [Resonance { peak, placed_by: :track, is_in_background: false, responses }],
  }
}

// The whole report, on an analysis that could use some windows.
pub fn report_of(bench: Bench, found: Analysis) -> Text {
  (low, high) = found.rpm_range else panic("there are windows")
  report.sweep(bench.train(), found, low, high)
}

// The numbers in the only line that begins this way.
pub fn numbers_in(lines: [Text], start: Str) -> List<F64> {
  [line] = lines.filter(line => line.starts_with(start)) else panic("not one {start} in {lines}")
  line.split_in(ascii_set(" ,-")).filter_map(word => word.to_float())
}
