// The whole analysis, from samples and pulses to each track's level against speed.
import ./background { Background, Scale }
import ./curves { Point, Summit }
import ./frames { Frame }
import ./lingering
import ./resample { Recording }
import ./resonances { Resonance }
import ./revolutions { Census, PulsesPerRevolution }
import ./statistics { extremes }
import ./survey { Survey }
import ./tach
import ./tracks { Track, Window }
import ./waiting

pub data Settings { per_revolution: PulsesPerRevolution, max_repaired: Int, window: Window }

// How much of the input could be used.
pub data Coverage {
  measured_pulses: Int,
  repaired_pulses: Int,
  outside_pulses: Int,  // Before the first sample or after the last.
  revolutions: Census,
  windows: Int,
  unsteady_windows: Int,  // Skipped, because the speed changes too fast in them.
  measured_percent: Int,  // Of the recording's length, rounded down.
}

pub data Finding {
  track: Track,
  curve: List<Point>,
  loudest_on_a_pass: Point?,  // Its loudest whine on a pass alone, where the curve has none.
  lasts_on_a_pass: Bool,  // Whether any pass alone has a lasting whine.
  moves_clear: Bool,  // Whether the speed changes by more than the width of the track's band.
  exceeds_rate: Bool,  // Whether it's too high for the sample rate in any window.
  may_be_hum: Bool,  // Whether it's only in a wait that its whine is so loud.
}

pub data Analysis {
  settings: Settings,
  coverage: Coverage,
  rpm_range: (F64, F64)?,  // None if no window could be used.
  is_sweep: Bool,  // Whether the speed changes enough to tell an order from a fixed frequency.
  findings: List<Finding>,
  resonances: List<Resonance>,
}

// The noise of one pass can hide the whine of another in the curve, which averages them.
pub fn Finding.loudest_whine(self) -> Point? {
  claim every point in @curve {
    if point.is_whine() {
      result is some(loudest) and not (point.power > loudest.power)
    }
  }

  claim if @loudest_on_a_pass is some(point) {
    result is some(loudest) and not (point.power > loudest.power)
  }

  loudest_whine_in(@curve, @loudest_on_a_pass)
}

pub fn Finding.is_louder_on_a_pass(self) -> Bool { hides_louder(@curve, @loudest_on_a_pass) }

fn loudest_whine_in(curve: [Point], on_a_pass: Point?) -> Point? {
  if hides_louder(curve, on_a_pass) { return on_a_pass }
  loudest_shown(curve) else on_a_pass
}

// Whether the curve whines, but hides a louder whine at another speed.
fn hides_louder(curve: [Point], on_a_pass: Point?) -> Bool {
  on_a_pass is some(hidden) and loudest_shown(curve) is some(shown) and hidden.power > shown.power
}

fn loudest_shown(curve: [Point]) -> Point? {
  curve.filter(point => point.is_whine()).max_by(point => point.power)
}

// Whether it whines for too long to be a knock. The stretch needn't hold its loudest whine.
pub fn Finding.is_lasting(self) -> Bool { curves.has_lasting_whine(@curve) or @lasts_on_a_pass }

// Only these can be blamed, or named in a caution.
pub fn Analysis.with_mesh(self) -> List<Finding> {
  @findings.filter(finding => finding.track.has_mesh())
}

// The finding with a mesh that has the loudest whine, and where that is.
pub fn Analysis.culprit(self) -> (Finding, Point)? {
  claim if result is some((blamed, _)) {
    any source in blamed.track.sources { source.origin is :mesh(_, _) }
  }

  claim if result is some((blamed, top)) {
    any finding in @findings {
      finding.track == blamed.track and identical(finding.loudest_whine(), some(top))
    }
  }

  claim every finding in @findings {
    if finding.track.has_mesh() and finding.loudest_whine() is some(point) {
      result is some((_, top)) and not (point.power > top.power)
    }
  }

  loudest_of(@with_mesh())
}

// Of the wanted tracks whose whine is lasting, the one that's loudest, and where that is.
pub fn Analysis.loudest_lasting(self, is_wanted: fn(Track) -> Bool) -> (Finding, Point)? {
  loudest_of(@findings.filter(finding => is_wanted(finding.track) and finding.is_lasting()))
}

// Of those that tie, this takes the first.
pub fn loudest_of(findings: [Finding]) -> (Finding, Point)? {
  whines = findings.filter_map(finding => some((finding, try finding.loudest_whine())))
  whines.max_by(((_, point)) => point.power)
}

// `pulse_times` has to rise.
pub fn analyze(
  recording: Recording,
  pulse_times: [F64],
  tracks: [Track],
  settings: Settings,
) -> Analysis {
  // The windows that are measured hold no revolution with a stray pulse or too many repaired ones.
  claim before frames.measure(_, timing, per_revolution, firsts, window, _) {
    every first in firsts {
      every turn in first..first + window {
        spec own = timing[turn * per_revolution..(turn + 1) * per_revolution + 1]
        own.count(pulse => pulse.kind == :repaired) <= settings.max_repaired
          and own.all(pulse => pulse.kind != :stray)
      }
    }
  }

  // They're timed by the pulses just as repair marked them.
  claim before frames.measure(_, timing, per_revolution, _, window, _) {
    per_revolution == settings.per_revolution
      and window == settings.window
      and last tach.repair returned repaired
      and identical(repaired, timing)
  }

  // Every whole revolution is counted.
  claim if succeeds {
    spec used = result.coverage
    spec counts = used.revolutions
    counts.kept + counts.too_many_repairs + counts.stray_pulse
      == max(used.measured_pulses + used.repaired_pulses - 1, 0) / settings.per_revolution
  }

  claim if succeeds { result.findings.map(finding => finding.track) == tracks }
  claim if succeeds {
    every resonance in result.resonances { resonances.names_each_once(resonance.responses) }
  }

  times = pulse_times.filter(time => 0.0 <= time <= recording.seconds())
  pulses = tach.repair(times)
  verdicts = revolutions.judge(pulses, settings.per_revolution, settings.max_repaired)
  starts = revolutions.window_starts(verdicts, settings.window)
  measured =
    frames.measure(recording, pulses, settings.per_revolution, starts, settings.window, tracks)

  coverage = Coverage {
    measured_pulses: times.size,
    repaired_pulses: pulses.size - times.size,
    outside_pulses: pulse_times.size - times.size,
    revolutions: revolutions.census(verdicts),
    windows: measured.size,
    unsteady_windows: starts.size - measured.size,
    measured_percent: whole_percent(frames.seconds_covered(measured) / recording.seconds()),
  }

  fixed = frames.background_of(measured, Scale { highest_hertz: recording.highest_hertz() })
  survey = Survey(measured, tracks, settings.window, fixed)
  evidence = Evidence { measured, fixed, survey, waits: waiting.speeds(measured) }
  Analysis {
    settings,
    coverage,
    rpm_range: extremes(measured.map(frame => frame.rpm)),
    is_sweep: fixed.is_sweep(),
    findings: List.filled_by(tracks.size, index => {
      evidence.finding(tracks[index], index, settings.window)
    }),
    resonances: survey.resonances(),
  }
}

// What the findings on all the tracks are drawn from. `waits` has the speeds of the shaft's waits.
data Evidence { measured: [Frame], fixed: read Background, survey: read Survey, waits: List<F64> }

fn Evidence.finding(self, track: Track, track_index: Int, window: Window) -> Finding {
  curve = curves.curve(curves.points_of(@measured, track, track_index, @fixed))
  on_passes = @survey.whines_of(track_index)
  loudest_on_a_pass = curves.loudest_hidden(curve, on_passes)
  whines = curve.filter(point => point.is_whine()) + on_passes
  may_be_hum = loudest_whine_in(curve, loudest_on_a_pass) is some(loudest)
    and waiting.is_in_doubt(loudest, whines, @waits)

  Finding {
    track,
    curve,
    loudest_on_a_pass,
    lasts_on_a_pass: @survey.has_lasting_whine(track_index),
    moves_clear: lingering.moves_clear(@measured, track_index),
    exceeds_rate: @measured.any(frame => frames.is_too_high(track, window, frame.highest_order)),
    may_be_hum,
  }
}

// Rounds down, but not for an error in the arithmetic: 100 times 0.57 is just under 57.
fn whole_percent(share: F64) -> Int {
  (100.0 * share).round_to(9).floor().to_int() else panic("a recording has samples")
}
