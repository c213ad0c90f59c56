// Finds the tachometer pulses that were missed, and puts them back.
import math
import ./bursts
import ./periods { Gap, fit, follow, is_near }

// Pulses that would need more repairs than this for each one measured are refused.
const max_repairs_per_pulse = 99

pub type Kind =
  | measured
  | repaired
  | stray  // Measured, but beside a gap that no missed pulses explain, as when the sensor bounces.

pub data Pulse { time: F64, kind: Kind }

pub data MostlyMissing {}

pub MostlyMissing is Shown {
  fn text(self) -> Text { "more than 99% of the pulses are missing" }
}

spec fn measured_times(pulses: [Pulse]) -> [F64] {
  pulses.filter(pulse => pulse.kind != :repaired).map(pulse => pulse.time)
}

// Returns a pulse for each equal step of the shaft's angle. `times` has to rise.
pub fn repair(times: [F64]) -> List<Pulse> {
  // No measured pulse is moved or dropped.
  claim if succeeds { identical(measured_times(result), times) }

  gaps = count_around_bursts(List.filled_by(max(times.size - 1, 0), i => times[i + 1] - times[i]))
  if gaps.sum(gap => i128(gap.periods - 1)) > i128(times.size) * max_repairs_per_pulse {
    fail MostlyMissing {}
  }

  var pulses = List<Pulse>()
  for index, time in times {
    invariant identical(measured_times(pulses), times[..index])

    is_stray = gaps[max(index - 1, 0)..min(index + 1, gaps.size)].any(gap => not gap.fits)
    pulses.push(Pulse { time, kind: if is_stray { :stray } else { :measured } })
    if index < gaps.size {
      gap = gaps[index]
      slope = period_slope(gaps, index)
      for step in 1..gap.periods {
        offset = F64(step) * (gap.period() - slope * F64(gap.periods - step) / 2.0)
        pulses.push(Pulse { time: time + offset, kind: :repaired })
      }
    }
  }

  pulses
}

// How much the period grows with each pulse inside a gap, so that repairs follow the sweep. It's 0
// if the gaps on either side don't show a trend that can be trusted.
fn period_slope(gaps: [Gap], index: Int) -> F64 {
  before = gaps.get(index - 1) else return 0.0
  after = gaps.get(index + 1) else return 0.0
  gap = gaps[index]
  change = after.period() - before.period()
  if not before.fits or not after.fits or change.abs() > gap.period() / 2.0 { return 0.0 }
  change / (F64(gap.periods) + (F64(before.periods) + F64(after.periods)) / 2.0)
}

// A burst of false pulses could set the period for all the rest, since it may be steadier than the
// true pulses, and outnumber them. So a fast one is joined into one gap, and a slower one is
// suspect.
fn count_around_bursts(seconds: [F64]) -> List<Gap> {
  runs = bursts.runs(seconds)
  joined = runs.map(((first, end)) => math.sum(seconds[first..end]))
  var gaps = List<Gap>()
  for index, gap in count_periods(joined, bursts.suspects(joined)) {
    (first, end) = runs[index]
    if end - first == 1 {
      gaps.push(gap)
    } else {
      gaps.append(seconds[first..end].map(length => Gap {
        seconds: length,
        periods: 1,
        fits: false,
      }))
    }
  }

  gaps
}

// Follows the period both ways from the longest steady run, which is the likeliest to be faultless.
// A suspect gap is neither part of that run nor counted as a fault.
fn count_periods(seconds: [F64], is_suspect: [Bool]) -> List<Gap> {
  if seconds.is_empty() { return [] }

  (start, end) = longest_steady_run(seconds, is_suspect)
  middle = (start + end) / 2
  before = seconds[..middle].reversed()

  // Even that run may skip or double its pulses, so take the reading with the fewest faults.
  var best = List<Gap>()
  for multiple in [1.0, 2.0, 3.0, 0.5] {
    period = seconds[middle] / multiple
    gaps = follow(before, period).reversed() + follow(seconds[middle..], period)
    if best.is_empty() or faults(gaps, is_suspect) < faults(best, is_suspect) { best = gaps }
  }

  List.filled_by(best.size, index => recounted(best, index))
}

// Over a long gap, the period from one side can be out by a whole pulse. The mean of the periods on
// both sides cancels the sweep.
fn recounted(gaps: [Gap], index: Int) -> Gap {
  gap = gaps[index]
  if gap.periods == 1 or not gap.fits { return gap }
  before = period_beside(gaps, index, -1) else return gap
  after = period_beside(gaps, index, 1) else return gap
  fit(gap.seconds, (before + after) / 2.0)
}

// The mean period on one side of a gap, over about as long as the gap itself.
fn period_beside(gaps: [Gap], index: Int, direction: Int) -> F64? {
  var seconds = 0.0, periods = 0.0, at = index + direction
  while seconds < gaps[index].seconds and gaps.get(at) is some(gap) and gap.fits {
    seconds += gap.seconds
    periods += F64(gap.periods)
    at += direction
  }

  if periods == 0.0 { none } else { seconds / periods }
}

// Gaps in doubt count too, or a false reading could lose the period and find the true one for free.
fn faults(gaps: [Gap], is_suspect: [Bool]) -> Int {
  var count = 0
  for index, gap in gaps {
    if (gap.is_fault() or gap.is_in_doubt) and not is_suspect[index] { count += 1 }
  }

  count
}

// Of runs that tie, as on a wheel with teeth cut away, this takes one near the middle. At an end, a
// false reading could have too few true pulses against it.
fn longest_steady_run(seconds: [F64], is_suspect: [Bool]) -> (Int, Int) {
  var longest = (0, 1), start = 0
  for index in 1..seconds.size {
    if is_suspect[index] or not is_near(seconds[index], seconds[index - 1]) { start = index }
    lead = index + 1 - start - (longest.1 - longest.0)
    if lead > 0 or (lead == 0 and index < seconds.size / 2) { longest = (start, index + 1) }
  }

  longest
}
