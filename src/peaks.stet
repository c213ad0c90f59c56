// Finds the peaks in a level against frequency.
import math

// `least` and `most` bound what the power could be without noise and other such accidents, and
// `power` is between them.
pub data Sample { hertz: F64, power: F64, least: F64, most: F64 }

pub data Peak {
  index: Int,
  hertz: F64,
  // The nearest frequencies at which the power was seen to be down by half. They're far apart if
  // the peak is broad, or if part of it wasn't measured.
  low_hertz: F64,
  high_hertz: F64,
  rise: F64,  // The least that the peak's power can be, over that of the higher valley beside it.
  spacing: F64,  // The hertz from its highest sample to the further of the two beside that.
}

// The ratio of frequencies that its range spans.
pub fn Peak.breadth(self) -> F64 { @high_hertz / @low_hertz }

pub fn Peak.covers(self, hertz: F64) -> Bool { @low_hertz <= hertz <= @high_hertz }

pub fn Peak.overlaps(self, other: Peak) -> Bool {
  @low_hertz <= other.high_hertz and other.low_hertz <= @high_hertz
}

// Returns the samples from which the power surely falls by `min_rise` on both sides, before it
// climbs any higher. So a level that's still rising at the end of the samples isn't a peak.
pub fn find(samples: [Sample], min_rise: F64) -> List<Peak> {
  require min_rise >= 2.0

  var peaks = List<Peak>()
  for index, top in samples {
    // Of two equal tops, only the first is a peak.
    start =
      samples[..index].find_last_where(other => other.power >= top.power).map(at => at + 1) else 0
    end = samples[index..].find_where(other => other.power > top.power).map(at => index + at)
      else samples.size
    left = samples[start..index].map(other => other.most).min() else continue
    right = samples[index + 1..end].map(other => other.most).min() else continue
    valley = max(left, right)
    if top.least > min_rise * valley { peaks.push(peak_at(samples, index, top.least / valley)) }
  }

  peaks
}

// The nearest samples on each side of a peak's top that have no more than half its power.
pub fn half_power_ends(samples: [Sample], index: Int) -> (Int, Int) {
  half = samples[index].power / 2.0
  before = samples[..index].find_last_where(other => other.power <= half) else panic("a peak falls")
  after =
    index + (samples[index..].find_where(other => other.power <= half) else panic("a peak falls"))
  (before, after)
}

fn peak_at(samples: [Sample], index: Int, rise: F64) -> Peak {
  (before, after) = half_power_ends(samples, index)
  summit = samples[before + 1..after]
  hertz =
    math.sum_of(summit, each => each.hertz * each.power) / math.sum_of(summit, each => each.power)

  // The frequency of a track with several sources needn't rise steadily with speed.
  var low_hertz = hertz, high_hertz = hertz
  for sample in samples[before..=after] {
    low_hertz = min(low_hertz, sample.hertz)
    high_hertz = max(high_hertz, sample.hertz)
  }

  top = samples[index].hertz
  spacing = max((top - samples[index - 1].hertz).abs(), (samples[index + 1].hertz - top).abs())
  Peak { index, hertz, low_hertz, high_hertz, rise, spacing }
}
