// A track's level against speed.
import math
import ./background { Background }
import ./frames { Frame }

// Windows are averaged in steps of speed that each span this ratio.
pub const step_ratio = 1.01

// A track whines where it has this many times the power that its band would have without it: 10 dB.
const whine_ratio = 10.0

// `background` is the power that the track's band would hold without the track.
pub data Point { rpm: F64, hertz: F64, power: F64, background: F64 }

pub fn Point.is_whine(self) -> Bool { @power > whine_ratio * @background }

// The level of the vibration's RMS, in dB above one of the samples' units.
pub fn decibels(power: F64) -> F64 { 10.0 * power.log10() }

pub fn speed_step(rpm: F64) -> Int {
  (rpm.ln() / step_ratio.ln()).floor().to_int() else panic("a speed is positive and finite")
}

// Returns a point for each step at which the track was measured, from the lowest speed up.
pub fn curve(frames: [Frame], track_index: Int, fixed: Background) -> List<Point> {
  points = frames.filter_map(frame => {
    reading = try frame.readings[track_index]

    // Noise that's louder at this speed shows in the floor, but a hum that the track is crossing
    // shows only at other speeds.
    usual = fixed.power_between(reading.low_hertz, reading.high_hertz)
    background = if usual is some(power) { max(power, reading.floor) } else { reading.floor }
    Point { rpm: frame.rpm, hertz: reading.hertz, power: reading.power, background }
  })

  points
    .group_by(point => speed_step(point.rpm))
    .map((_, same) => average(same))
    .sorted_by(point => point.rpm)
}

pub fn average(points: [Point]) -> Point {
  require points.size > 0

  count = F64(points.size)
  Point {
    rpm: math.sum_of(points, point => point.rpm) / count,
    hertz: math.sum_of(points, point => point.hertz) / count,
    power: math.sum_of(points, point => point.power) / count,
    background: math.sum_of(points, point => point.background) / count,
  }
}
