// Measures every track in each window of revolutions.
import math
import parallel
import ./resample { Recording }
import ./revolutions { PulsesPerRevolution }
import ./spectrum { Transform }
import ./tach { Pulse }
import ./tracks { Track, Window, lobe_lines }

// A window says little about any one speed if one turn takes this many times as long as another.
const max_speed_ratio = 2.0

pub data Reading {
  power: F64,  // The mean square of the vibration in the track's band.
  hertz: F64,  // Where in the band that power is centered.
}

// What one window showed. A track has no reading if it couldn't be measured at this speed.
pub data Frame { first_revolution: Int, rpm: F64, readings: List<Reading?> }

data Span { first_revolution: Int, pulses: [Pulse], rpm: F64, top_rpm: F64, points: Size }

// Returns a frame for each start, apart from those where the speed changes too fast.
pub fn measure(
  recording: Recording,
  pulses: [Pulse],
  per_revolution: PulsesPerRevolution,
  starts: [Int],
  window: Window,
  tracks: [Track],
) -> List<Frame> {
  var spans = List<Span>(), transforms = Map<Int, Transform>()
  for start in starts {
    own = revolutions.pulses_of(pulses, per_revolution, start, window)
    if span_of(own, start, window, recording.rate) is some(span) {
      if not transforms.has(span.points) { transforms[span.points] = Transform(span.points) }
      spans.push(span)
    }
  }

  parallel.map(spans, span => {
    powers = transforms[span.points].powers(recording.at_equal_angles(span.pulses, span.points))
    highest_order = recording.highest_hertz() * 60.0 / span.top_rpm
    readings = tracks.map(track => read(track, powers, window, span.rpm, highest_order))
    Frame { first_revolution: span.first_revolution, rpm: span.rpm, readings }
  })
}

fn span_of(pulses: [Pulse], first_revolution: Int, window: Window, rate: F64) -> Span? {
  per_revolution = (pulses.size - 1) / window
  turns = List.filled_by(window, turn => {
    pulses[(turn + 1) * per_revolution].time - pulses[turn * per_revolution].time
  })

  (some(shortest), some(longest)) = (turns.min(), turns.max()) else panic("a window has turns")
  if longest > max_speed_ratio * shortest { return none }

  // Even the slowest turn gets a point for each sample, or high frequencies would fold into orders.
  var points = 64
  while F64(points) < longest * rate * F64(window) { points *= 2 }

  // The taper gives the middle half of the window nearly all of the weight.
  middle = turns[window / 4..window - window / 4]
  rpm = 60.0 * F64(middle.size) / math.sum(middle)
  Span { first_revolution, pulses, rpm, top_rpm: 60.0 / shortest, points }
}

// Whether a mesh in this track is too near order 0 to be told from a steady offset.
pub fn is_too_slow(track: Track, window: Window) -> Bool {
  track.sources.any(source => {
    source.is_mesh() and i128(source.order.top) * window < i128(source.order.bottom) * lobe_lines
  })
}

fn read(track: Track, powers: [F64], window: Window, rpm: F64, highest_order: F64) -> Reading? {
  (first, end) = band(track, window, powers.size)
  if is_too_slow(track, window) { return none }
  if track.highest_order() + F64(lobe_lines) / F64(window) > highest_order { return none }

  var power = 0.0, moment = 0.0
  for line in first..end {
    power += powers[line]
    moment += powers[line] * F64(line)
  }

  order = if power > 0.0 { moment / power / F64(window) } else { track.lowest_order() }
  Reading { power, hertz: order * rpm / 60.0 }
}

// The first line that a track's sources spread over, and the one after the last, as far as they're
// in a spectrum of this size.
fn band(track: Track, window: Window, size: Size) -> (Int, Int) {
  first = (track.lowest_order() * F64(window) - F64(lobe_lines)).ceil()
  last = (track.highest_order() * F64(window) + F64(lobe_lines)).floor()
  (first.to_int_clamped(0, size), (last + 1.0).to_int_clamped(0, size))
}
