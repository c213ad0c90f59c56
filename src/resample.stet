// Reads the vibration at equal steps of the shaft's angle.
import math { pi }
import ./spectrum { taper }
import ./tach { Pulse }

pub type Rate = F64 where 1.0 <= it <= 1e9, "must be from 1 to 1e9 samples a second"

// The first sample is at time 0.
pub data Recording { samples: List<F64>, rate: Rate }

// A value between samples is drawn from this many of them.
const taps = 32

// The filter is tabulated at this many places between one sample and the next.
const phases = 256

const filter: List<F64> =
  List.filled_by(phases + 1, phase => filter_row(phase)).flat_map(row => row)

// A tapered sinc. Its weights add up to 1, so that a sensor's steady offset gains no ripple.
fn filter_row(phase: Int) -> List<F64> {
  weights = List.filled_by(taps, tap => {
    distance = F64(tap + 1 - taps / 2) - F64(phase) / F64(phases)
    sinc = if distance == 0.0 { 1.0 } else { (pi * distance).sin() / (pi * distance) }
    sinc * taper(0.5 + distance / F64(taps))
  })

  total = math.sum(weights)
  weights.map(weight => weight / total)
}

// Above this frequency, neither the filter nor a typical recorder keeps a level true.
pub fn Recording.highest_hertz(self) -> F64 { 0.4 * @rate }

pub fn Recording.seconds(self) -> F64 { F64(@samples.size) / @rate }

// Returns `count` values, at equal angles from the first pulse up to the last one.
pub fn Recording.at_equal_angles(self, pulses: [Pulse], count: Size) -> List<F64> {
  require pulses.size >= 3

  var values = List<F64>()
  gaps = pulses.size - 1
  for gap in 0..gaps {
    // Within a gap, time is a cubic in the angle, whose slopes match its neighbors'. Straight lines
    // would smear the high orders when there are few pulses to a turn.
    start = pulses[gap].time
    length = pulses[gap + 1].time - start
    start_bend = period_at(pulses, gap) - length
    end_bend = length - period_at(pulses, gap + 1)
    for point in (gap * count).ceil_div(gaps)..((gap + 1) * count).ceil_div(gaps) {
      done = F64(point * gaps - gap * count) / F64(count)
      left = 1.0 - done
      values.push(@value_at(start + done * (length + left * (start_bend * left + end_bend * done))))
    }
  }

  values
}

// The slope at a pulse of the parabola through it and the two that are nearest.
fn period_at(pulses: [Pulse], index: Int) -> F64 {
  middle = index.clamp(1, pulses.size - 2)
  before = pulses[middle].time - pulses[middle - 1].time
  after = pulses[middle + 1].time - pulses[middle].time
  (before + after) / 2.0 + F64(index - middle) * (after - before)
}

fn Recording.value_at(self, time: F64) -> F64 {
  position = time * @rate * F64(phases)
  tick = position.floor().to_int() else panic("a pulse is within the recording")
  first = tick.floor_div(phases) + 1 - taps / 2
  phase = tick.floor_mod(phases)
  share = position - F64(tick)
  if 0 <= first <= @samples.size - taps {
    return blend(@samples[first..first + taps], phase, share)
  }

  // The recording's end values stand in for what lies beyond them. They can only reach the very
  // edge of a window, where its taper is nearly 0.
  nearby = List.filled_by(taps, tap => @samples[(first + tap).clamp(0, @samples.size - 1)])
  blend(nearby, phase, share)
}

// Filters at `share` of the way from one tabulated phase to the next.
fn blend(samples: [F64], phase: Int, share: F64) -> F64 {
  rows = filter[phase * taps..(phase + 2) * taps]
  (1.0 - share) * math.dot(samples, rows[..taps]) + share * math.dot(samples, rows[taps..])
}
