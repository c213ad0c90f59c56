// Surveys each pass as if it were a recording of its own. The load and the noise differ between
// passes, so their average can hide a whine or a peak that one of them shows clearly.
import ./background { Background }
import ./curves { Point, Summit }
import ./frames { Frame }
import ./lingering
import ./passes
import ./peaks { Peak }
import ./resonances { Resonance, Response }
import ./statistics { extremes }
import ./tracks { Track, Window }

// `pooled` has the peaks in the background of all the passes together.
pub type Survey { by_pass: List<PassSurvey>, pooled: List<Peak> }

data PassSurvey {
  by_track: List<TrackSurvey>,
  fixed_peaks: List<Peak>,  // In its own background.
  agreed: List<Peak>,       // The pooled peaks that stay put on this pass too.
  is_sweep: Bool,
}

// What one pass shows of one track.
data TrackSurvey { responses: List<Response>, whines: List<Point>, lasts: Bool }

// `whole` is the background of all the frames.
pub fn Survey.new(measured: [Frame], tracks: [Track], window: Window, whole: Background) -> Survey {
  pooled = peaks_in(whole, measured)
  by_pass = passes.split(measured.map(frame => frame.rpm)).filter_map(pass => {
    alone = try PassAlone.of(measured, pass, whole)
    some(alone.survey(tracks, window, pooled))
  })

  Survey { by_pass, pooled }
}

// The points at which a track whines on any pass.
pub fn Survey.whines_of(self, track_index: Int) -> List<Point> {
  @by_pass.flat_map(pass => pass.by_track[track_index].whines)
}

pub fn Survey.has_lasting_whine(self, track_index: Int) -> Bool {
  @by_pass.any(pass => pass.by_track[track_index].lasts)
}

pub fn Survey.resonances(self) -> List<Resonance> {
  claim every resonance in result { resonances.names_each_once(resonance.responses) }

  // Fast passes may only show a fixed frequency together. But a mixture of passes can have a peak
  // that none of them has, so one has to agree, if any sees enough speeds to tell.
  can_tell = @by_pass.any(pass => pass.is_sweep)
  together = @pooled.filter(peak => not can_tell or @by_pass.any(pass => pass.agreed.has(peak)))
  resonances.with_background(resonances.merge(@by_pass.map(pass => pass.resonances())), together)
}

fn PassSurvey.resonances(self) -> List<Resonance> {
  resonances.gather(@by_track.flat_map(track => track.responses), @fixed_peaks)
}

fn peaks_in(fixed: Background, own: [Frame]) -> List<Peak> {
  coarsest = own.map(frame => frame.line_hertz).max() else return []
  fixed.peaks(coarsest)
}

// One pass's frames, and what they're judged by. Its background is large, so it isn't kept.
data PassAlone {
  own: [Frame],
  fixed: Background,
  onward: List<Int>,
  rpm_range: (F64, F64),
  is_only_pass: Bool,
}

// Returns none if the pass has no frames.
fn PassAlone.of(measured: [Frame], pass: passes.Pass, whole: Background) -> PassAlone? {
  own = measured[pass.first..pass.end]
  speeds = own.map(frame => frame.rpm)
  rpm_range = try extremes(speeds)
  var fixed = frames.background_of(own, whole.scale)
  fixed.fill_from(whole)
  PassAlone {
    own,
    fixed,
    onward: passes.onward(speeds),
    rpm_range,
    is_only_pass: own.size == measured.size,
  }
}

fn PassAlone.survey(self, tracks: [Track], window: Window, pooled: [Peak]) -> PassSurvey {
  PassSurvey {
    by_track: List.filled_by(tracks.size, index => @survey_track(tracks[index], index, window)),
    // All the passes together see more speeds, so they're surer of a peak's frequency.
    fixed_peaks: peaks_in(@fixed, @own).map(peak => {
      pooled.first_where(surer => surer.covers(peak.hertz)) else peak
    }),
    agreed: @fixed.staying_put(pooled),
    is_sweep: @fixed.is_sweep(),
  }
}

fn PassAlone.survey_track(self, track: Track, track_index: Int, window: Window) -> TrackSurvey {
  points = curves.points_of(@own, track, track_index, @fixed)
  summits =
    curves.whine_peaks(points, @onward).filter(summit => not @is_from_turn(summit, track, window))
  curve = curves.curve(points)
  lasts = curves.has_lasting_whine(curve)

  // On a short pass, a whine has to peak or last to be told from a hum.
  var whines = summits.map(summit => summit.top)
  if (@fixed.is_sweep() or lasts) and lingering.moves_clear(@own, track_index) {
    whines.append(curve.filter(point => point.is_whine() and not point.is_leak(track, window)))
  }

  TrackSurvey { responses: summits.map(summit => Response { track_index, summit }), whines, lasts }
}

// Whether a peak comes of turning from one pass to another. A mode may still ring from the pass
// before, and die away as the track comes near it. Or the load may change just beside the turn.
fn PassAlone.is_from_turn(self, summit: Summit, track: Track, window: Window) -> Bool {
  if @is_only_pass { return false }
  (slowest, fastest) = @rpm_range
  summit.top.is_leak(track, window) or summit.is_load_step(slowest, fastest)
}
