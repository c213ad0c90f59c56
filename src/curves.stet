// A track's level against speed.
import math
import ./background { Background }
import ./frames { Frame }
import ./hum_or_whine
import ./lingering { History }
import ./peaks { Peak, Sample }
import ./speed_steps { speed_step, step_ratio }
import ./tracks { Track, Window, lobe_lines }

// A whine that holds while the speed changes by this ratio isn't a knock.
const lasting_ratio = 1.12

// A peak has to have this many times the power of the valleys beside it: 6 dB.
const min_rise = 4.0

// A resonance whose upper half spans this ratio of frequencies takes over `abrupt_ratio` more to
// fall from 3 dB to 6 dB below its top.
const broad_ratio = 1.3
const abrupt_ratio = 1.05

pub data Point {
  rpm: F64,
  spread: F64,  // The ratio by which the speed changed while this was measured.
  hertz: F64,
  power: F64,
  background: F64,  // The power that the track's band would hold without the track.
  crest: F64,       // The power at the top of the nearest beat, if the track's sources beat.
}

pub fn Point.is_whine(self) -> Bool { hum_or_whine.stands_out(@power, @background) }

// Whether the power is at the very edge of the track's band, and so leaks in from a tone beside it.
pub fn Point.is_leak(self, track: Track, window: Window) -> Bool {
  reach = F64(lobe_lines - 1) / F64(window)
  not (track.lowest_order() - reach <= @hertz * 60.0 / @rpm <= track.highest_order() + reach)
}

// The level of the vibration's RMS, in dB above one of the samples' units.
pub fn decibels(power: F64) -> F64 { 10.0 * power.log10() }

// Returns a point for each frame, or none where the track wasn't measured.
pub fn points_of(
  frames: [Frame],
  track: Track,
  track_index: Int,
  fixed: Background,
) -> List<Point?> {
  reach = longest_beat(track, frames) / 2.0
  history = History(fixed.scale, frames)
  List.filled_by(frames.size, index => {
    frame = frames[index]
    reading = try frame.readings[track_index]
    some(Point {
      rpm: frame.rpm,
      spread: frame.spread,
      hertz: reading.hertz,
      power: reading.power,
      background: hum_or_whine.background_of(reading, index, fixed, history),
      crest: crest_near(frame, frames, track_index, reach),
    })
  })
}

// Returns a point for each step at which the track was measured, from the lowest speed up.
pub fn curve(points: [Point?]) -> List<Point> {
  points
    .filter_map(point => point)
    .group_by(point => speed_step(point.rpm))
    .map((_, same) => average(same))
    .sorted_by(point => point.rpm)
}

// The loudest of these whines that's at a speed where the curve shows none.
pub fn loudest_hidden(curve: [Point], whines: [Point]) -> Point? {
  shown = Set.of(curve.filter(point => point.is_whine()).map(point => speed_step(point.rpm)))
  whines.filter(whine => not shown.has(speed_step(whine.rpm))).max_by(whine => whine.power)
}

spec fn whines_long(curve: [Point], first: Int, last: Int) -> Bool {
  0 <= first <= last < curve.size
    and curve[last].rpm >= 1.12 * curve[first].rpm
    and every index in first..=last { curve[index].is_whine() }
}

// Whether a curve whines at every point from some speed to at least `lasting_ratio` times that. A
// hole doesn't break the stretch.
pub fn has_lasting_whine(curve: [Point]) -> Bool {
  claim if result {
    any first in 0..curve.size {
      any last in first..curve.size { whines_long(curve, first, last) }
    }
  }

  var start = 0
  for at, point in curve {
    invariant 0 <= start <= at and every index in start..at { curve[index].is_whine() }

    if not point.is_whine() {
      start = at + 1
    } else if point.rpm >= lasting_ratio * curve[start].rpm {
      return true
    }
  }

  false
}

// The speeds on both sides of each stretch that a curve skips, as where revolutions were left out.
// Neighboring points are otherwise no further apart than their steps and their windows reach.
pub fn holes(curve: [Point]) -> List<(F64, F64)> {
  var found = List<(F64, F64)>()
  for index in 1..curve.size {
    (low, high) = (curve[index - 1], curve[index])
    if high.rpm > step_ratio.powi(2) * max(low.spread, high.spread) * low.rpm {
      found.push((low.rpm, high.rpm))
    }
  }

  found
}

// Two sources with slightly different orders swell and cancel by turns, and each swell would look
// like a resonance. Returns the revolutions in the slowest such beat, or 0 if there's none. A beat
// that's much longer than the recording can't both rise and fall in it, so it doesn't count.
fn longest_beat(track: Track, frames: [Frame]) -> F64 {
  if frames.is_empty() { return 0.0 }
  limit = 1.5 * F64(frames[frames.size - 1].first_revolution - frames[0].first_revolution)
  var longest = 0.0
  for low in track.sources {
    for high in track.sources {
      difference = high.order.to_float() - low.order.to_float()
      if difference * limit >= 1.0 { longest = max(longest, 1.0 / difference) }
    }
  }

  longest
}

// The track's greatest power within `reach` revolutions. The frames are in order of time.
fn crest_near(frame: Frame, frames: [Frame], track_index: Int, reach: F64) -> F64 {
  start =
    frames.partition_point(other => F64(frame.first_revolution - other.first_revolution) > reach)
  end = frames.partition_point(
    other => F64(other.first_revolution - frame.first_revolution) <= reach
  )
  frames[start..end].filter_map(other => other.readings[track_index]?.power).max()
    else panic("the frame itself has a reading")
}

// A peak of a track's level, with the lowest and highest speeds at which it has over half its
// power.
pub data Summit { peak: Peak, top: Point, rpm_range: (F64, F64) }

pub fn Summit.spans(self, rpm: F64) -> Bool { @rpm_range.0 <= rpm <= @rpm_range.1 }

// The places where a track's own level rises and falls again in one pass.
// A peak has to show among the `onward` points. It's measured on all of them if it's there too,
// since they give a steadier level and reach further, and then half the rise is enough to show it.
pub fn whine_peaks(points: [Point?], onward: [Int]) -> List<Summit> {
  overall = peaks_in(curve(points), min_rise)
  var found = List<Summit>()
  for summit in peaks_in(curve(onward.map(index => points[index])), min_rise / 2.0) {
    if overall.filter(other => summit.peak.overlaps(other.peak)) is [same] {
      if not found.any(other => other.peak == same.peak) { found.push(same) }
    } else if summit.peak.rise > min_rise {
      found.push(summit)
    }
  }

  found
}

// Whether a broad peak ends abruptly at either end of its pass. That's the load changing a little
// before or after the speed turns, as when the shaft overshoots.
pub fn Summit.is_load_step(self, slowest_rpm: F64, fastest_rpm: F64) -> Bool {
  rpm_per_hertz = @top.rpm / @top.hertz
  (low_rpm, high_rpm) = (@peak.low_hertz * rpm_per_hertz, @peak.high_hertz * rpm_per_hertz)
  high_rpm > broad_ratio * low_rpm
    and (low_rpm < abrupt_ratio * slowest_rpm or abrupt_ratio * high_rpm > fastest_rpm)
}

fn peaks_in(levels: [Point], rise: F64) -> List<Summit> {
  // The background may add to the track's amplitude or take from it.
  samples = levels.map(point => Sample {
    hertz: point.hertz,
    power: point.power,
    least: if point.is_whine() {
      (point.power.sqrt() - point.background.sqrt()).powi(2)
    } else {
      0.0
    },
    most: (point.crest.sqrt() + point.background.sqrt()).powi(2),
  })

  peaks.find(samples, rise).map(peak => {
    (before, after) = peaks.half_power_ends(samples, peak.index)
    Summit {
      peak,
      top: levels[peak.index],
      rpm_range: (levels[before + 1].rpm, levels[after - 1].rpm),
    }
  })
}

pub fn average(points: [Point]) -> Point {
  require points.size > 0

  count = F64(points.size)
  Point {
    rpm: math.sum_of(points, point => point.rpm) / count,
    spread: math.sum_of(points, point => point.spread) / count,
    hertz: math.sum_of(points, point => point.hertz) / count,
    power: math.sum_of(points, point => point.power) / count,
    background: math.sum_of(points, point => point.background) / count,
    crest: math.sum_of(points, point => point.crest) / count,
  }
}
