// Gathers the peaks of the tracks and of the background into resonances. A resonance belongs to the
// structure, so whatever excites it peaks at the same frequency, each at its own speed.
import ./curves { Point }
import ./peaks { Peak }

// Peaks at speeds that are closer than this ratio could come from one change of load.
const distinct_speed_ratio = 1.1

// A track's peak on a resonance.
pub data Response { track_index: Int, top: Point, rise: F64 }

pub data Resonance {
  hertz: F64,
  low_hertz: F64,
  high_hertz: F64,
  is_in_background: Bool,
  responses: List<Response>,
}

// Whether it's known to stay at one frequency. One peak alone may be a change of load.
pub fn Resonance.is_confirmed(self) -> Bool {
  @is_in_background or @responses.any(slow => {
    @responses.any(fast => fast.top.rpm > distinct_speed_ratio * slow.top.rpm)
  })
}

pub fn Resonance.response_of(self, track_index: Int) -> Response? {
  @responses.first_where(response => response.track_index == track_index)
}

// The speed at which a curve passes through this frequency, if it does.
pub fn Resonance.crossing_rpm(self, curve: [Point]) -> F64? {
  index = try curve.find_where(point => point.hertz >= @hertz)
  if index == 0 { none } else { curve[index].rpm * @hertz / curve[index].hertz }
}

// Takes each track's curve. The result is in order of frequency.
pub fn gather(track_curves: [List<Point>], background_peaks: [Peak]) -> List<Resonance> {
  var sightings: List<(Peak, Response?)> = background_peaks.map(peak => (peak, none))
  for track_index, curve in track_curves {
    for peak in curves.whine_peaks(curve) {
      sightings.push((peak, Response { track_index, top: curve[peak.index], rise: peak.rise }))
    }
  }

  // The sharpest peak gives a resonance its frequency, and the broader ones that cover it join it.
  sightings.sort_by(((peak, _)) => peak.high_hertz / peak.low_hertz)
  var found = List<Resonance>()
  for (peak, response) in sightings {
    index = covered_by(peak, found) else found.size
    if index == found.size {
      found.push(Resonance {
        hertz: peak.hertz,
        low_hertz: peak.low_hertz,
        high_hertz: peak.high_hertz,
        is_in_background: false,
        responses: [],
      })
    }

    edit resonance = found[index]
    if response is some(own) {
      resonance.responses.push(own)
    } else {
      resonance.is_in_background = true
    }
  }

  found.sorted_by(resonance => resonance.hertz)
}

// The position of the resonance that's nearest to the peak's center, of those under the peak.
fn covered_by(peak: Peak, found: [Resonance]) -> Int? {
  nearest = try found.find_min_by(resonance => (resonance.hertz - peak.hertz).abs())
  if peak.covers(found[nearest].hertz) { nearest } else { none }
}
