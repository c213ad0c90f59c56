// Tells a track's whine from noise and hums, by what its band would hold without the track. A
// reading is a whine if it stands out from that.
//
// A hum is anything that keeps its frequency as the speed changes. No one way of looking finds them
// all, so there are four, and each catches what those before it miss.
// 1. `background` knows what a frequency holds at most speeds. That's enough for a hum that's
//    always on, and that the track sweeps through.
// 2. `hums` measures those steady hums against time. It's needed where the track waits on one, and
//    so holds far more of it than the sweep showed.
// 3. `lingering` looks at the windows just before and after. It finds a hum that most speeds don't
//    have, such as one that's on for only a while.
// 4. `waiting` is for what's left: a tone that's only heard while the shaft waits. Nothing can tell
//    that from a whine, so it still counts as one, and the analysis marks it for a caution.
//
// The first three are applied here, to each window. The fourth needs a track's whole curve.
import ./background { Background }
import ./frames { Reading }
import ./lingering { History }

// A track whines where it has this many times the power that its band would have without it: 10 dB.
const whine_ratio = 10.0

// A band with over this many times a hum's power holds something louder than the hum, even if the
// two are in phase.
const beyond_hum_ratio = 4.0

pub fn stands_out(power: F64, background: F64) -> Bool { power > whine_ratio * background }

// The power that a reading's band would hold without its track. That's the first of the estimates
// that explains the reading, or if none does, the usual one.
pub fn background_of(
  reading: Reading,
  frame_index: Int,
  fixed: Background,
  history: History,
) -> F64 {
  usual = usual_power(reading, fixed)
  if not stands_out(reading.power, usual) { return usual }
  if is_steady_hum(reading) { return reading.hum }
  lingers = history.lingering_power(frame_index, reading)
  if not stands_out(reading.power, lingers) { return lingers }
  usual
}

// Noise that's louder at this speed shows in the floor, but a hum that the track is crossing shows
// only at other speeds.
fn usual_power(reading: Reading, fixed: Background) -> F64 {
  max(fixed.power_between(reading.low_hertz, reading.high_hertz) else 0.0, reading.floor)
}

// Whether the steady hums account for the band's power. If it holds under a tenth of theirs,
// they've stopped.
fn is_steady_hum(reading: Reading) -> Bool {
  reading.hum / whine_ratio < reading.power < beyond_hum_ratio * reading.hum
}
