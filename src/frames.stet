// Measures every track in each window of revolutions.
import math
import parallel
import ./background { Background, Cells, Scale }
import ./hums { Dwell, Hum, Stretch }
import ./resample { Recording }
import ./revolutions { PulsesPerRevolution }
import ./spectrum { Transform }
import ./speed_steps { speed_step }
import ./statistics { extremes, median }
import ./tach { Pulse }
import ./tracks { Track, Window, lobe_lines }

// A window says little about any one speed if one turn takes this many times as long as another.
const max_speed_ratio = 2.0

// The noise under a track is judged from this many clear lines on each side of it.
const floor_lines = 16

// No line is trusted below this share of a window's power, where the arithmetic's own errors begin.
const least_share = 1e-9

pub data Reading {
  power: F64,  // The mean square of the vibration in the track's band.
  floor: F64,  // What the band would hold if it were like the lines beside it.
  hum: F64,    // What the steady hums alone would put in the band.
  hertz: F64,  // Where in the band the power is centered.
  low_hertz: F64,
  high_hertz: F64,
}

// What one window showed. A track has no reading if it couldn't be measured at this speed.
pub data Frame {
  first_revolution: Int,
  start_time: F64,  // Of its first pulse.
  end_time: F64,    // Of its last pulse.
  rpm: F64,
  spread: F64,  // The speed of the fastest turn that `rpm` averages, over that of the slowest.
  pace: F64,  // How fast the speed changes in those turns, in rpm a second.
  line_hertz: F64,  // The width of the spectrum's lines.
  highest_order: F64,  // The most that the sample rate allows in the fastest turn.
  readings: List<Reading?>,
  cells: Cells,        // Between the tracks.
  whole_cells: Cells,  // With the tracks in them.
}

// A window's spectrum. `clear` has the same lines as `powers`, with none for those in any track.
data Lines { powers: List<F64>, clear: List<F64?>, least: F64, line_hertz: F64 }

data Span {
  first_revolution: Int,
  pulses: [Pulse],
  rpm: F64,
  spread: F64,
  pace: F64,
  top_rpm: F64,
  dwell: Dwell,
  points: Size,
}

fn Span.stretch(self) -> Stretch {
  start_time = @pulses[0].time
  Stretch { start_time, seconds: @pulses[@pulses.size - 1].time - start_time, rpm: @rpm }
}

// Returns a frame for each start, apart from those where the speed changes too fast.
pub fn measure(
  recording: Recording,
  pulses: [Pulse],
  per_revolution: PulsesPerRevolution,
  starts: [Int],
  window: Window,
  tracks: [Track],
) -> List<Frame> {
  claim every frame in result { starts.has(frame.first_revolution) }

  var spans = List<Span>(), transforms = Map<Int, Transform>()
  for start in starts {
    invariant every span in spans { starts.has(span.first_revolution) }

    own = revolutions.pulses_of(pulses, per_revolution, start, window)
    if span_of(own, start, window, recording.rate) is some(span) {
      if not transforms.has(span.points) { transforms[span.points] = Transform(span.points) }
      spans.push(span)
    }
  }

  scale = Scale { highest_hertz: recording.highest_hertz() }
  steady = hums.find(recording, spans.map(span => span.stretch()))
  parallel.map(spans, span => {
    powers = transforms[span.points].powers(recording.at_equal_angles(span.pulses, span.points))
    lines = lines_of(powers, tracks, window, span.rpm)
    highest_order = recording.highest_hertz() * 60.0 / span.top_rpm
    Frame {
      first_revolution: span.first_revolution,
      start_time: span.pulses[0].time,
      end_time: span.pulses[span.pulses.size - 1].time,
      rpm: span.rpm,
      spread: span.spread,
      pace: span.pace,
      line_hertz: lines.line_hertz,
      highest_order,
      readings: tracks.map(track => lines.read(track, window, highest_order, steady, span.dwell)),
      cells: scale.cells(lines.clear, lines.line_hertz),
      whole_cells: scale.cells(lines.powers.map(power => some(power)), lines.line_hertz),
    }
  })
}

// The time that's in at least one frame. The frames are in order of time.
pub fn seconds_covered(frames: [Frame]) -> F64 {
  var seconds = 0.0, reached = 0.0
  for frame in frames {
    seconds += frame.end_time - max(frame.start_time, reached)
    reached = frame.end_time
  }

  seconds
}

pub fn background_of(frames: [Frame], scale: Scale) -> Background {
  by_speed = frames.group_by(frame => speed_step(frame.rpm))
  Background(scale, by_speed.keys().sorted().map(step => by_speed[step].map(frame => frame.cells)))
}

fn span_of(pulses: [Pulse], first_revolution: Int, window: Window, rate: F64) -> Span? {
  per_revolution = (pulses.size - 1) / window
  turns = List.filled_by(window, turn => {
    pulses[(turn + 1) * per_revolution].time - pulses[turn * per_revolution].time
  })

  (some(shortest), some(longest)) = (turns.min(), turns.max()) else panic("a window has turns")
  if longest > max_speed_ratio * shortest { return none }

  // Even the slowest turn gets a point for each sample, or high frequencies would fold into orders.
  var points = 64
  while F64(points) < longest * rate * F64(window) { points *= 2 }

  // The taper gives the middle half of the window nearly all of the weight.
  middle = turns[window / 4..window - window / 4]
  rpm = 60.0 * F64(middle.size) / math.sum(middle)
  (some(quick), some(slow)) = (middle.min(), middle.max()) else panic("a window has a middle")
  Span {
    first_revolution,
    pulses,
    rpm,
    spread: slow / quick,
    pace: pace_of(middle),
    top_rpm: 60.0 / shortest,
    dwell: Dwell(turns),
    points,
  }
}

// It compares whole quarters of these turns, so that the pulses' jitter doesn't hide a wait.
fn pace_of(turns: [F64]) -> F64 {
  speeds = List.filled_by(4, quarter => {
    own = turns[quarter * turns.size / 4..(quarter + 1) * turns.size / 4]
    60.0 * F64(own.size) / math.sum(own)
  })

  (slowest, fastest) = extremes(speeds) else panic("there are four")
  (fastest - slowest) / (0.75 * math.sum(turns))
}

// Whether a track is too near order 0 to be told from a steady offset. That goes by its slowest
// mesh, so that nothing else can hide one, or if it has none, by its slowest other source.
pub fn is_too_slow(track: Track, window: Window) -> Bool {
  slowest = track.sources.first_where(source => source.is_mesh())
    else track.sources.first_where(source => not source.is_shaft())
    else panic("a track holds more than shafts")
  i128(slowest.order.top) * window < i128(slowest.order.bottom) * lobe_lines
}

// Whether any of this track's band is above the highest order that the sample rate allows.
pub fn is_too_high(track: Track, window: Window, highest_order: F64) -> Bool {
  track.highest_order() + F64(lobe_lines) / F64(window) > highest_order
}

fn lines_of(take powers: List<F64>, tracks: [Track], window: Window, rpm: F64) -> Lines {
  least = least_share * math.sum(powers)
  var clear: List<F64?> = powers.map(power => some(max(power, least)))
  clear[..lobe_lines].fill(none)  // Removing the offset disturbs these.
  for track in tracks {
    (first, end) = band(track, window, powers.size)
    clear[first..end].fill(none)
  }

  Lines { powers, clear, least, line_hertz: rpm / 60.0 / F64(window) }
}

fn Lines.read(
  self,
  track: Track,
  window: Window,
  highest_order: F64,
  steady: [Hum],
  dwell: Dwell,
) -> Reading? {
  if is_too_slow(track, window) or is_too_high(track, window, highest_order) { return none }

  (first, end) = band(track, window, @powers.size)
  var power = 0.0, moment = 0.0
  for line in first..end {
    power += @powers[line]
    moment += @powers[line] * F64(line)
  }

  center = if power > 0.0 { moment / power } else { F64(first + end - 1) / 2.0 }
  Reading {
    power,
    floor: @floor_around(first, end) * F64(end - first),
    // A hum on the line just beside the band still puts much of its power in it.
    hum: dwell.power_between(steady, F64(first - 1) / F64(window), F64(end) / F64(window)),
    hertz: center * @line_hertz,
    low_hertz: F64(first) * @line_hertz,
    high_hertz: F64(end) * @line_hertz,
  }
}

// The median keeps a mesh's own sidebands from counting as noise.
fn Lines.floor_around(self, first: Int, end: Int) -> F64 {
  var below = List<F64>(), above = List<F64>()
  for line in reverse @clear[..first] {
    if below.size == floor_lines { break }
    if line is some(power) { below.push(power) }
  }

  for line in @clear[end..] {
    if above.size == floor_lines { break }
    if line is some(power) { above.push(power) }
  }

  median(below + above) else @least
}

// The first line that a track's sources spread over, and the one after the last, as far as they're
// in a spectrum of this size.
fn band(track: Track, window: Window, size: Size) -> (Int, Int) {
  first = (track.lowest_order() * F64(window) - F64(lobe_lines)).ceil()
  last = (track.highest_order() * F64(window) + F64(lobe_lines)).floor()
  (first.to_int_clamped(0, size), (last + 1.0).to_int_clamped(0, size))
}
