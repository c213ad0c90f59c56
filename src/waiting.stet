// Finds the whines that are heard only while the shaft waits. A hum that runs just then, or that
// drifts or is drowned at other speeds, would look the same.
//
// hum_or_whine.stet says how this fits with the other ways of finding a hum.
import ./curves { Point }
import ./frames { Frame }
import ./speed_steps { speed_step, step_ratio }
import ./statistics { quantile }

// The shaft waits where its speed changes this many times more slowly than in the sweep.
const waiting_ratio = 5.0

// A whine at other speeds bears out one with up to this many times its power: 3 dB.
const support_ratio = 2.0

// The speeds at which the shaft waits, with at most one for each step.
pub fn speeds(frames: [Frame]) -> List<F64> {
  calmest = frames
    .map(frame => (frame.rpm, frame.pace))
    .group_by(((rpm, _)) => speed_step(rpm))
    .filter_map((_, same) => same.min_by(((_, pace)) => pace))

  // A run that goes up in steps may wait at half of its speeds, so the median won't do.
  usual = quantile(calmest.map(((_, pace)) => pace), 0.75) else return []
  calmest.filter(((_, pace)) => waiting_ratio * pace < usual).map(((rpm, _)) => rpm)
}

// Whether a track's loudest whine is in a wait, and none of its `whines` elsewhere is nearly as
// loud.
pub fn is_in_doubt(loudest: Point, whines: [Point], waits: [F64]) -> Bool {
  waits.any(rpm => {
    reaches(loudest, rpm)
      and whines.all(whine => reaches(whine, rpm) or support_ratio * whine.power < loudest.power)
  })
}

// Whether a point's windows may hold some of a wait at this speed.
fn reaches(point: Point, rpm: F64) -> Bool {
  max(point.rpm, rpm) < step_ratio * point.spread * min(point.rpm, rpm)
}
