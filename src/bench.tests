// Sets up what the tests analyze, from the rows of a gear list and a list of sources.
import ./analysis { Analysis, Settings }
import ./others
import ./resample { Recording }
import ./revolutions { PulsesPerRevolution }
import ./tracks { Harmonics, Track, Window }
import ./train { Train }

pub fn gear_list(rows: Str) -> Text { "mesh,driver,driver_teeth,driven,driven_teeth\n{rows}" }
pub fn source_list(rows: Str) -> Text { "source,shaft,per_turn,harmonics\n{rows}" }

// A gearbox on the test bench, with the options that it's analyzed by.
pub data Bench {
  gear_rows: Str,
  source_rows: Str = "",
  harmonics: Harmonics = 1,
  window: Window = 32,
  per_revolution: PulsesPerRevolution = 4,
  max_repaired: Int = 1,
}

pub fn Bench.train(self) -> Train { train.parse(gear_list(@gear_rows), none) }

pub fn Bench.tracks(self) -> List<Track> {
  gears = @train()
  listed = others.parse(source_list(@source_rows), gears, @harmonics)
  tracks.of_train(gears, @harmonics, @window, listed)
}

pub fn Bench.analyze(self, recording: Recording, pulse_times: [F64]) -> Analysis {
  settings = Settings {
    per_revolution: @per_revolution,
    max_repaired: @max_repaired,
    window: @window,
  }

  analysis.analyze(recording, pulse_times, @tracks(), settings)
}
