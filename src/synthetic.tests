// Made-up recordings, whose right answers are known from their formulas, and parts of a curve.
import math { tau }
import ./curves { Point, Summit }
import ./peaks { Peak }
import ./resample { Rate, Recording }

// A shaft whose speed changes at a steady rate.
pub data Ramp { from_rpm: F64, to_rpm: F64, seconds: F64 }

fn Ramp.acceleration(self) -> F64 { (@to_rpm - @from_rpm) / 60.0 / @seconds }

pub fn Ramp.rpm_at(self, time: F64) -> F64 { @from_rpm + 60.0 * @acceleration() * time }
pub fn Ramp.turns_at(self, time: F64) -> F64 { (@from_rpm + @rpm_at(time)) / 120.0 * time }

pub fn Ramp.pulse_times(self, per_revolution: Int) -> List<F64> {
  count = (@turns_at(@seconds) * F64(per_revolution)).to_int() else panic("it's finite")
  List.filled_by(count, index => @time_at(F64(index) / F64(per_revolution)))
}

fn Ramp.time_at(self, turns: F64) -> F64 {
  if turns <= 0.0 { return 0.0 }  // From rest, the formula would divide 0 by 0.
  speed = @from_rpm / 60.0
  2.0 * turns / (speed + (speed * speed + 2.0 * @acceleration() * turns).sqrt())
}

pub fn without(times: [F64], is_missed: fn(Int) -> Bool) -> List<F64> {
  var kept = List<F64>()
  for index, time in times {
    if not is_missed(index) { kept.push(time) }
  }

  kept
}

pub fn record(rate: Rate, seconds: F64, signal: fn(F64) -> F64) -> Recording {
  count = (rate * seconds).to_int(0, 1 << 30) else panic("it's a short recording")
  Recording { samples: List.filled_by(count, index => signal(F64(index) / rate)), rate }
}

// A tone whose RMS is 1.
pub fn tone(cycles: F64) -> F64 { (2.0).sqrt() * (tau * cycles).sin() }

// A mode of the structure, which passes low frequencies unchanged and amplifies its own `q` times.
pub data Mode { hertz: F64, q: F64 }

pub fn Mode.excited_by(self, force: Recording) -> Recording {
  angle = tau * @hertz / force.rate
  decay = (-angle / (2.0 * @q)).exp()
  (first, second) = (2.0 * decay * angle.cos(), -decay * decay)
  var samples = List<F64>(), last = 0.0, before = 0.0
  for sample in force.samples {
    (last, before) = ((1.0 - first - second) * sample + first * last + second * before, last)
    samples.push(last)
  }

  Recording { samples, rate: force.rate }
}

// A stretch of a recording in which the mesh and the sensor's noise each keep one RMS.
pub data Leg { to_rpm: F64, seconds: F64, level: F64 = 1.0, noise: F64 = 0.01 }

// A shaft that follows one ramp after another.
pub data Drive { from_rpm: F64, legs: List<Leg> }

// Each leg with its ramp, and the time and the turns at which it begins.
fn Drive.ramps(self) -> List<(Leg, Ramp, F64, F64)> {
  var ramps = List<(Leg, Ramp, F64, F64)>(), from_rpm = @from_rpm, time = 0.0, turns = 0.0
  for leg in @legs {
    ramp = Ramp { from_rpm, to_rpm: leg.to_rpm, seconds: leg.seconds }
    ramps.push((leg, ramp, time, turns))
    from_rpm = leg.to_rpm
    time += leg.seconds
    turns += ramp.turns_at(leg.seconds)
  }

  ramps
}

pub fn Drive.pulse_times(self, per_revolution: Int) -> List<F64> {
  var times = List<F64>()
  for (_, ramp, start, first_turn) in @ramps() {
    loop {
      turns = F64(times.size) / F64(per_revolution) - first_turn
      if turns >= ramp.turns_at(ramp.seconds) { break }
      times.push(start + ramp.time_at(turns))
    }
  }

  times
}

// `signal` takes the leg, the time and the turns so far.
pub fn Drive.record(self, rate: Rate, signal: fn(Leg, F64, F64) -> F64) -> Recording {
  var samples = List<F64>()
  for (leg, ramp, start, first_turn) in @ramps() {
    loop {
      time = F64(samples.size) / rate
      if time >= start + ramp.seconds { break }
      samples.push(signal(leg, time, first_turn + ramp.turns_at(time - start)))
    }
  }

  Recording { samples, rate }
}

// A point of a curve, measured at a steady speed on a track that doesn't beat.
pub fn steady_point(rpm: F64, power: F64, background: F64 = 0.0, hertz: F64 = 70.0) -> Point {
  Point { rpm, spread: 1.0, hertz, power, background, crest: power }
}

// A peak of 10 dB, whose range is `half_width` to either side.
pub fn peak_at(hertz: F64, half_width: F64) -> Peak {
  (low_hertz, high_hertz) = (hertz - half_width, hertz + half_width)
  Peak { index: 0, hertz, low_hertz, high_hertz, rise: 10.0, spacing: 1.0 }
}

// A track's peak that has over half its power only at its top.
pub fn summit_at(peak: Peak, rpm: F64, power: F64) -> Summit {
  Summit { peak, top: steady_point(rpm, power, hertz: peak.hertz), rpm_range: (rpm, rpm) }
}
