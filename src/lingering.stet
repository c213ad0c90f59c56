// Finds a fixed frequency that a track is crossing, by the windows just before and after.
//
// The background goes by all the speeds, so it misses a hum that's on for only a while, or that
// grows with speed. But a mesh's tone leaves a frequency as the speed changes, and a hum lingers
// there.
//
// hum_or_whine.stet says how this fits with the other ways of finding a hum.
import ./background { Scale }
import ./frames { Frame, Reading }
import ./speed_steps { speed_step, step_ratio }
import ./statistics { extremes }
import ./tracks { lobe_lines }

// A tone has to linger while the speed changes by at least this ratio. In less, a mesh's sidebands
// could pass it from one to the next.
const least_ratio = 1.12

// The change of speed that takes a reading's band clear of every cell that it's in.
fn clearing_ratio(reading: Reading) -> F64 {
  reading.high_hertz / reading.low_hertz * step_ratio.powi(2)
}

// Whether a track ever moves clear of a frequency. If not, a hum could stay in its band throughout.
pub fn moves_clear(frames: [Frame], track_index: Int) -> Bool {
  speeds = frames.filter(frame => frame.readings[track_index] is not none).map(frame => frame.rpm)
  (slowest, fastest) = extremes(speeds) else return false
  frames.any(
    frame => frame.readings[track_index] is some(reading)
      and fastest >= clearing_ratio(reading) * slowest
  )
}

// `marks` has the position and speed of each frame that enters another step of speed. Looking only
// at those keeps a long stay at one speed cheap.
pub type History { scale: Scale, frames: [Frame], marks: List<(Int, F64)> }

// The frames are in order of time.
pub fn History.new(scale: Scale, frames: [Frame]) -> History {
  var marks = List<(Int, F64)>()
  for index, frame in frames {
    if index == 0 or speed_step(frame.rpm) != speed_step(frames[index - 1].rpm) {
      marks.push((index, frame.rpm))
    }
  }

  History { scale, frames, marks }
}

// The power in a reading's band that stays there while the track moves clear of it: after the frame
// at `index`, before it or around it. It's 0 if the speed never changes enough to tell.
pub fn History.lingering_power(self, index: Int, reading: Reading) -> F64 {
  ratio = max(least_ratio, clearing_ratio(reading))

  // Power that's centered at the band's edge may leak in from a hum just outside it.
  lobe = F64(lobe_lines) * @frames[index].line_hertz
  (first, end) = @scale.cells_around(
    min(reading.low_hertz, max(reading.hertz - lobe, 0.0)),
    max(reading.high_hertz, reading.hertz + lobe),
  )

  var loudest = 0.0
  for share_before in [0.0, 0.25, 0.5, 0.75, 1.0] {
    before = @leaving(index, -1, ratio.pow(share_before))
    stretch = before + [index] + @leaving(index, 1, ratio.pow(1.0 - share_before))
    (slowest, fastest) = extremes(stretch.map(at => @frames[at].rpm)) else continue
    if fastest < ratio * slowest { continue }
    for cell in first..end {
      least = stretch.filter_map(at => @frames[at].whole_cells[cell]).min() else continue
      loudest = max(loudest, least)
    }
  }

  loudest * (reading.high_hertz - reading.low_hertz)
}

// The marks on one side of a frame that each reach a new speed, as far as the first that differs
// from the frame's by `ratio`.
fn History.leaving(self, index: Int, direction: Int, ratio: F64) -> List<Int> {
  own = @frames[index].rpm
  next = @marks.partition_point(mark => mark.0 <= index)
  var found = List<Int>(), at = if direction > 0 { next } else { next - 1 }, low = own, high = own
  while own < ratio * low and high < ratio * own and @marks.get(at) is some((position, rpm)) {
    if not (low <= rpm <= high) {
      found.push(position)
      (low, high) = (min(low, rpm), max(high, rpm))
    }

    at += direction
  }

  found
}
