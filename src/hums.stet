// Tones that keep one frequency throughout the recording, and how much of them a window holds.
//
// The background knows a hum only as the sweep smears it, which leaves little of it in any one
// band. But a track that waits on it holds all of it. So hums are measured here against time, where
// they're sharp and all that turns with the shaft is smeared.
//
// hum_or_whine.stet says how this fits with the other ways of finding a hum.
import math
import parallel
import ./background { sweep_lines, sweep_speeds }
import ./resample { Recording }
import ./spectrum { Transform, taper }
import ./speed_steps { speed_step }
import ./statistics { median, quantile }
import ./tracks { lobe_lines }

// A hum has this many times the power of the lines around it: 6 dB.
const min_rise = 4.0

// Those are this many lines on each side.
const floor_lines = 16

pub data Hum { hertz: F64, power: F64 }

// A stretch of the recording, and the shaft's speed in it.
pub data Stretch { start_time: F64, seconds: F64, rpm: F64 }

fn Stretch.mean_square(self, recording: Recording) -> F64 {
  size = recording.samples.size
  first = (@start_time * recording.rate).to_int_clamped(0, size - 1)
  end = ((@start_time + @seconds) * recording.rate).to_int_clamped(first + 1, size)
  math.dot(recording.samples[first..end], recording.samples[first..end]) / F64(end - first)
}

// Returns them from the lowest up. It finds none if there are too few speeds to tell a hum from an
// order.
pub fn find(recording: Recording, stretches: [Stretch]) -> List<Hum> {
  by_speed = stretches.group_by(stretch => speed_step(stretch.rpm))
  steps = by_speed.keys().sorted()
  if steps.size < sweep_speeds { return [] }

  // Each range of speeds gives its quietest stretch, so that a noisy pass doesn't drown a hum.
  chosen = parallel.filled_by(sweep_speeds, at => {
    own = steps[at * steps.size / sweep_speeds..(at + 1) * steps.size / sweep_speeds]
    own.flat_map(step => by_speed[step]).min_by(stretch => stretch.mean_square(recording))
      else panic("each range has a speed")
  })

  spectra = spectra_of(recording, chosen)
  size = spectra.first()?.size else return []

  // An order crosses a line at only a few speeds, so it drops out of the quietest quarter.
  steady = parallel.filled_by(size, line => {
    quantile(spectra.map(powers => powers[line]), 0.25) else panic("they're numbers")
  })

  // Below this line, the sweep moves an order too little to tell it from a hum.
  lowest = F64(sweep_lines) / (chosen[chosen.size - 1].rpm / chosen[0].rpm).ln()
  var found = List<Hum>()
  for line in floor_lines..size - floor_lines {
    lobe = steady[line - lobe_lines..=line + lobe_lines]
    if F64(line) >= lowest
        and lobe.find_max_by(power => power) == lobe_lines
        and stands_out(steady, line)
        and 4 * spectra.count(powers => stands_out(powers, line)) >= 3 * spectra.size {
      power = math.sum(lobe)
      center = math.dot(lobe, List.filled_by(lobe.size, at => F64(line - lobe_lines + at))) / power
      found.push(Hum { hertz: center * recording.rate / F64(2 * size), power })
    }
  }

  found
}

fn stands_out(powers: [F64], line: Int) -> Bool {
  floor = median(powers[line - floor_lines..=line + floor_lines]) else panic("there are lines")
  powers[line] > min_rise * floor
}

// A spectrum against time for each stretch, all of one size, unless they hold too few samples.
fn spectra_of(recording: Recording, stretches: [Stretch]) -> List<List<F64>> {
  seconds = median(stretches.map(stretch => stretch.seconds)) else panic("there are stretches")
  var size = 4
  if F64(size) > seconds * recording.rate { return [] }
  while F64(2 * size) <= seconds * recording.rate { size *= 2 }

  transform = Transform(size)
  parallel.map(stretches, stretch => {
    // It's centered on the stretch, as nearly as the recording's ends allow.
    middle = (stretch.start_time + stretch.seconds / 2.0) * recording.rate
    first = (middle - F64(size / 2)).to_int_clamped(0, recording.samples.size - size)
    transform.powers(recording.samples[first..first + size])
  })
}

// The speeds that a window goes through, in turns a second, each with its share of the window's
// power.
pub type Dwell { speeds: List<F64>, shares: List<F64> }

// Takes the seconds that each turn lasts.
pub fn Dwell.new(turns: [F64]) -> Dwell {
  // A shorter piece than an eighth of the window would show mostly the pulses' jitter.
  length = turns.size / (2 * lobe_lines)
  var speeds = List<F64>(), weights = List<F64>()
  for first in 0..=turns.size - length by length.ceil_div(4) {
    speeds.push(F64(length) / math.sum(turns[first..first + length]))

    // A wait reaches to the end of its last piece, so a piece weighs as its heaviest turn does.
    heaviest = (turns.size / 2).clamp(first, first + length)
    weights.push(taper(F64(heaviest) / F64(turns.size)).powi(2))
  }

  total = math.sum(weights)
  Dwell { speeds, shares: weights.map(weight => weight / total) }
}

// The power that these hums put between two orders.
pub fn Dwell.power_between(self, hums: [Hum], low_order: F64, high_order: F64) -> F64 {
  var power = 0.0
  for index, speed in @speeds {
    first = hums.partition_point(hum => hum.hertz < low_order * speed)
    end = hums.partition_point(hum => hum.hertz <= high_order * speed)
    power += @shares[index] * math.sum_of(hums[first..end], hum => hum.power)
  }

  power
}
