// Gathers the peaks of the tracks and of the background into resonances. A resonance belongs to the
// structure, so whatever excites it peaks at the same frequency, each at its own speed.
import ./curves { Point, Summit }
import ./peaks { Peak }
import ./speed_steps { step_ratio }
import ./tracks { Track }

// Peaks at speeds that are closer than this ratio could come from one change of load.
const distinct_speed_ratio = 1.1

// A track's peak on a resonance.
pub data Response { track_index: Int, summit: Summit }

// One spell of load lifts every track over the same speeds, wherever in them each has its top.
fn are_distinct(slow: Summit, fast: Summit) -> Bool {
  fast.top.rpm > distinct_speed_ratio * slow.top.rpm
    and not slow.spans(fast.top.rpm)
    and not fast.spans(slow.top.rpm)
}

pub type Witness = background | track

pub data Resonance {
  peak: Peak,              // The sharpest of its peaks, which gives its frequency and its range.
  placed_by: Witness,      // Whose peak that is.
  is_in_background: Bool,  // Whether the background has a peak on it, however broad.
  responses: List<Response>,
  was_confirmed: Bool = false,  // By responses that louder ones may have replaced.
}

fn Resonance.of_background(peak: Peak) -> Resonance {
  Resonance { peak, placed_by: :background, is_in_background: true, responses: [] }
}

fn Resonance.of_response(response: Response) -> Resonance {
  peak = blurred(response.summit)
  Resonance { peak, placed_by: :track, is_in_background: false, responses: [response] }
}

// Whether it's known to stay at one frequency. One peak alone may be a change of load.
pub fn Resonance.is_confirmed(self) -> Bool {
  @is_in_background or @was_confirmed or @responses.any(slow => {
    @responses.any(fast => are_distinct(slow.summit, fast.summit))
  })
}

pub fn Resonance.response_of(self, track_index: Int) -> Response? {
  @responses.first_where(response => response.track_index == track_index)
}

// The lowest and highest speeds on a track's curve at which its orders have this frequency, if any.
pub fn Resonance.crossing_rpm(self, track: Track, curve: [Point]) -> (F64, F64)? {
  low = max(60.0 * @peak.hertz / track.highest_order(), (try curve.first()).rpm)
  high = min(60.0 * @peak.hertz / track.lowest_order(), (try curve.last()).rpm)
  if low <= high { (low, high) } else { none }
}

// Takes the peaks of one pass. The result is in order of frequency.
pub fn gather(responses: [Response], background_peaks: [Peak]) -> List<Resonance> {
  sightings = background_peaks.map(peak => Resonance.of_background(peak))
    + responses.map(response => Resonance.of_response(response))

  // The sharpest peak gives a resonance its frequency, and the broader ones that cover it join it.
  var found = List<Resonance>()
  for sighting in sightings.sorted_by(each => each.peak.breadth()) {
    if covered_by(sighting.peak, found) is some(index) {
      found[index].responses.extend(sighting.responses)
      if sighting.is_in_background { found[index].is_in_background = true }
    } else {
      found.push(sighting)
    }
  }

  found.sorted_by(resonance => resonance.peak.hertz)
}

// A track goes through a range of frequencies within each window, and far more so in a wobble. It
// may have met the resonance at any of them, however narrow the peak looks.
fn blurred(summit: Summit) -> Peak {
  peak = summit.peak
  reach = summit.top.spread.sqrt()
  Peak {
    ..peak,
    low_hertz: min(peak.low_hertz, peak.hertz / reach),
    high_hertz: max(peak.high_hertz, peak.hertz * reach),
  }
}

// The position of the resonance that's nearest to the peak's center, if it's under the peak or too
// near to tell from it.
fn covered_by(peak: Peak, found: [Resonance]) -> Int? {
  nearest = try found.find_min_by(
    known => (known.is_hum_beside(peak), (known.peak.hertz - peak.hertz).abs())
  )
  if found[nearest].is_hum_beside(peak) { return none }
  hertz = found[nearest].peak.hertz
  if peak.covers(hertz) or is_too_near(peak.hertz, hertz) { nearest } else { none }
}

// Whether the background placed this, and clearly off the center of another peak. A mode is
// about as broad in the background as in a track, but a hum is sharp wherever it falls.
fn Resonance.is_hum_beside(self, other: Peak) -> Bool {
  // A center is known to a step of speed, or to halfway across any wider gap beside the top.
  leeway = max((step_ratio - 1.0) * other.hertz, other.spacing / 2.0)
  @placed_by == :background
    and not (@peak.low_hertz - leeway <= other.hertz <= @peak.high_hertz + leeway)
}

// Two peaks need a step of speed between them to be told apart. Their ranges may be narrower than
// that, since a sharp mode rings on and draws the frequencies of the steps beside it to its own.
fn is_too_near(a_hertz: F64, b_hertz: F64) -> Bool {
  max(a_hertz, b_hertz) < step_ratio.powi(2) * min(a_hertz, b_hertz)
}

pub spec fn names_each_once(responses: [Response]) -> Bool {
  every i, first in responses {
    every j, second in responses { i == j or first.track_index != second.track_index }
  }
}

spec fn names(responses: [Response], track_index: Int) -> Bool {
  any response in responses { response.track_index == track_index }
}

// Whether every track that these resonances name is named in `found` too.
spec fn keeps_names(found: [Resonance], seen: [Resonance]) -> Bool {
  every resonance in seen { is_named_in(found, resonance) }
}

spec fn is_named_in(found: [Resonance], resonance: Resonance) -> Bool {
  every response in resonance.responses {
    any known in found { names(known.responses, response.track_index) }
  }
}

// Lists once each resonance that any pass shows. The result is in order of frequency.
pub fn merge(by_pass: [List<Resonance>]) -> List<Resonance> {
  claim every resonance in result { names_each_once(resonance.responses) }

  // A track that peaks on any pass is still named.
  claim every own in by_pass { keeps_names(result, own) }

  var found = List<Resonance>()
  for done, own in by_pass {
    // Joining two resonances only ever adds to the tracks that are named.
    invariant every earlier in by_pass[..done] { keeps_names(found, earlier) }

    // A peak lags the sweep, so its center on the way up may be outside its range on the way down.
    var pairs = List<(Int, Int)>()
    for known_index, known in found {
      for own_index, resonance in own {
        if known.could_be(resonance) { pairs.push((known_index, own_index)) }
      }
    }

    // Two that one pass tells apart stay apart, so each is paired just once, the nearest first.
    pairs.sort_by(
      ((known_index, own_index)) => (
        found[known_index].peak.hertz - own[own_index].peak.hertz
      ).abs()
    )
    var paired_known = Set<Int>(), paired_own = Set<Int>()
    for (known_index, own_index) in pairs {
      if paired_known.has(known_index) or paired_own.has(own_index) { continue }
      found[known_index] = joined(found[known_index], own[own_index])
      paired_known.add(known_index)
      paired_own.add(own_index)
    }

    for own_index, resonance in own {
      invariant every earlier in by_pass[..done] { keeps_names(found, earlier) }
      invariant every index, other in own {
        if index < own_index or paired_own.has(index) { is_named_in(found, other) }
      }

      if not paired_own.has(own_index) { found.push(named_once(resonance)) }
    }
  }

  found.sorted_by(resonance => resonance.peak.hertz)
}

// Adds the peaks of the background that only all the passes together show. These confirm nothing
// that's been found, since a mode that rings on after each crossing makes such a peak too.
pub fn with_background(found: [Resonance], pooled: [Peak]) -> List<Resonance> {
  claim if every resonance in found { names_each_once(resonance.responses) } {
    every resonance in result { names_each_once(resonance.responses) }
  }

  // As on one pass, a peak that covers a sharper one is the same resonance.
  var distinct = List<Resonance>()
  for peak in pooled.sorted_by(each => each.breadth()) {
    invariant every resonance in distinct { resonance.responses.is_empty() }

    if covered_by(peak, distinct) is none { distinct.push(Resonance.of_background(peak)) }
  }

  added = distinct.filter(other => not found.any(known => known.could_be(other)))
  (found + added).sorted_by(resonance => resonance.peak.hertz)
}

fn Resonance.could_be(self, other: Resonance) -> Bool {
  if @is_hum_beside(other.peak) or other.is_hum_beside(@peak) { return false }
  @peak.overlaps(other.peak) or is_too_near(@peak.hertz, other.peak.hertz)
}

// One resonance as two passes show it. The sharper gives it its frequency.
fn joined(a: Resonance, b: Resonance) -> Resonance {
  claim names_each_once(result.responses)
  claim every response in a.responses { names(result.responses, response.track_index) }
  claim every response in b.responses { names(result.responses, response.track_index) }

  sharper = if b.peak.breadth() < a.peak.breadth() { b } else { a }
  Resonance {
    ..sharper,
    is_in_background: a.is_in_background or b.is_in_background,
    responses: loudest_of_each_track(a.responses + b.responses),
    was_confirmed: a.is_confirmed() or b.is_confirmed(),
  }
}

// Even one pass may show a track's peak twice, as when each of its sources crosses in turn.
fn named_once(resonance: Resonance) -> Resonance {
  Resonance {
    ..resonance,
    responses: loudest_of_each_track(resonance.responses),
    was_confirmed: resonance.is_confirmed(),
  }
}

fn loudest_of_each_track(responses: [Response]) -> List<Response> {
  claim names_each_once(result)
  claim every response in responses { names(result, response.track_index) }

  responses
    .group_by(response => response.track_index)
    .filter_map((_, same) => same.max_by(response => response.summit.top.power))
}
