// Finds the tachometer pulses that were missed, and puts them back.
//
// A shaft's speed can't jump, so each gap between pulses should be a whole number of periods, where
// the period follows the gaps before it. A median of the nearby gaps would be simpler, but it takes
// a long stretch in which every second pulse is missed for half the speed.
import math
import ./bursts

// A gap may differ from the period by this fraction. The period is smoothed and lags by about two
// gaps, so it can follow a speed that changes by up to half of this with each pulse.
const tolerance = 0.2

// This many similar gaps in a row show the period afresh.
const steady_gaps = 8

// A shaft is racing if its period changes by this ratio within those gaps.
const racing_ratio = 1.5

// After this long without a pulse that can be followed, the shaft may have any speed.
const silence_seconds = 1.0

// The period is followed through extra pulses that split it into as many parts as this.
const max_parts = 8

// Pulses that would need more repairs than this for each one measured are refused.
const max_repairs_per_pulse = 99

pub type Kind =
  | measured
  | repaired
  | stray  // Measured, but beside a gap that no missed pulses explain, as when the sensor bounces.

pub data Pulse { time: F64, kind: Kind }

pub data MostlyMissing {}

pub MostlyMissing is Shown {
  fn text(self) -> Text { "more than 99% of the pulses are missing" }
}

// A gap between two measured pulses, as a whole number of periods.
data Gap { seconds: F64, periods: Int, fits: Bool, is_in_doubt: Bool = false }

fn Gap.period(self) -> F64 { @seconds / F64(@periods) }
fn Gap.is_fault(self) -> Bool { @periods > 1 or not @fits }

spec fn measured_times(pulses: [Pulse]) -> [F64] {
  pulses.filter(pulse => pulse.kind != :repaired).map(pulse => pulse.time)
}

// Returns a pulse for each equal step of the shaft's angle. `times` has to rise.
pub fn repair(times: [F64]) -> List<Pulse> {
  // No measured pulse is moved or dropped.
  claim if succeeds { identical(measured_times(result), times) }

  gaps = count_around_bursts(List.filled_by(max(times.size - 1, 0), i => times[i + 1] - times[i]))
  if gaps.sum(gap => i128(gap.periods - 1)) > i128(times.size) * max_repairs_per_pulse {
    fail MostlyMissing {}
  }

  var pulses = List<Pulse>()
  for index, time in times {
    invariant identical(measured_times(pulses), times[..index])

    is_stray = gaps[max(index - 1, 0)..min(index + 1, gaps.size)].any(gap => not gap.fits)
    pulses.push(Pulse { time, kind: if is_stray { :stray } else { :measured } })
    if index < gaps.size {
      gap = gaps[index]
      slope = period_slope(gaps, index)
      for step in 1..gap.periods {
        offset = F64(step) * (gap.period() - slope * F64(gap.periods - step) / 2.0)
        pulses.push(Pulse { time: time + offset, kind: :repaired })
      }
    }
  }

  pulses
}

// How much the period grows with each pulse inside a gap, so that repairs follow the sweep. It's 0
// if the gaps on either side don't show a trend that can be trusted.
fn period_slope(gaps: [Gap], index: Int) -> F64 {
  before = gaps.get(index - 1) else return 0.0
  after = gaps.get(index + 1) else return 0.0
  gap = gaps[index]
  change = after.period() - before.period()
  if not before.fits or not after.fits or change.abs() > gap.period() / 2.0 { return 0.0 }
  change / (F64(gap.periods) + (F64(before.periods) + F64(after.periods)) / 2.0)
}

// A burst of false pulses is followed as one gap. Or it could set the period for all the rest,
// since it may be steadier than the true pulses, and outnumber them.
fn count_around_bursts(seconds: [F64]) -> List<Gap> {
  runs = bursts.runs(seconds)
  var gaps = List<Gap>()
  for index, gap in count_periods(runs.map(((first, end)) => math.sum(seconds[first..end]))) {
    (first, end) = runs[index]
    if end - first == 1 {
      gaps.push(gap)
    } else {
      gaps.append(seconds[first..end].map(length => Gap {
        seconds: length,
        periods: 1,
        fits: false,
      }))
    }
  }

  gaps
}

// Follows the period both ways from the longest steady run, which is the likeliest to be faultless.
fn count_periods(seconds: [F64]) -> List<Gap> {
  if seconds.is_empty() { return [] }

  // A slower burst is still among these gaps, and mustn't have a say in the period.
  usual = bursts.usual_gaps(seconds)
  is_suspect = List.filled_by(seconds.size, index => {
    seconds[..=index].last_items(steady_gaps).all(gap => gap < (1.0 - tolerance) * usual[index])
  })

  (start, end) = longest_steady_run(seconds, is_suspect)
  middle = (start + end) / 2
  before = seconds[..middle].reversed()

  // Even that run may skip or double its pulses, so take the reading with the fewest faults.
  var best = List<Gap>()
  for periods in [1.0, 2.0, 3.0, 0.5] {
    period = seconds[middle] / periods
    gaps = follow(before, period).reversed() + follow(seconds[middle..], period)
    if best.is_empty() or faults(gaps, is_suspect) < faults(best, is_suspect) { best = gaps }
  }

  List.filled_by(best.size, index => recounted(best, index))
}

// Over a long gap, the period from one side can be out by a whole pulse. The mean of the periods on
// both sides cancels the sweep.
fn recounted(gaps: [Gap], index: Int) -> Gap {
  gap = gaps[index]
  if gap.periods == 1 or not gap.fits { return gap }
  before = period_beside(gaps, index, -1) else return gap
  after = period_beside(gaps, index, 1) else return gap
  fit(gap.seconds, (before + after) / 2.0)
}

// The mean period on one side of a gap, over about as long as the gap itself.
fn period_beside(gaps: [Gap], index: Int, direction: Int) -> F64? {
  var seconds = 0.0, periods = 0.0, at = index + direction
  while seconds < gaps[index].seconds and gaps.get(at) is some(gap) and gap.fits {
    seconds += gap.seconds
    periods += F64(gap.periods)
    at += direction
  }

  if periods == 0.0 { none } else { seconds / periods }
}

// Gaps in doubt count too, or a false reading could lose the period and find the true one for free.
fn faults(gaps: [Gap], is_suspect: [Bool]) -> Int {
  var count = 0
  for index, gap in gaps {
    if (gap.is_fault() or gap.is_in_doubt) and not is_suspect[index] { count += 1 }
  }

  count
}

// Of runs that tie, as on a wheel with teeth cut away, this takes one near the middle. At an end, a
// false reading could have too few true pulses against it.
fn longest_steady_run(seconds: [F64], is_suspect: [Bool]) -> (Int, Int) {
  var longest = (0, 1), start = 0
  for index in 1..seconds.size {
    if is_suspect[index] or not is_near(seconds[index], seconds[index - 1]) { start = index }
    lead = index + 1 - start - (longest.1 - longest.0)
    if lead > 0 or (lead == 0 and index < seconds.size / 2) { longest = (start, index + 1) }
  }

  longest
}

fn follow(seconds: [F64], first_period: F64) -> List<Gap> {
  var gaps = List<Gap>(), period = first_period

  // A stray pulse or a silence puts the period in doubt, until the gaps are steady again.
  var doubt_seconds: F64? = none, sure_period = first_period, was_racing = false

  // The last period that the shaft clearly had, in case false pulses draw `period` away from it.
  var settled = first_period, unsettled_seconds = 0.0
  for index, length in seconds {
    gap = fit(length, period)
    gaps.push(Gap { ..gap, is_in_doubt: doubt_seconds is not none })
    (behind, ahead) = (seconds[..=index].last_items(steady_gaps), seconds[index + 1..])
    if steady_period(behind) is not none { was_racing = is_racing(behind) }
    if doubt_seconds is none { sure_period = period }
    if gap.is_fault() and (was_racing or is_racing(ahead)) {
      // The shaft itself has outrun the period, as it does on either side of a stop.
      doubt_seconds = F64.infinity()
    } else if doubt_seconds is not none or not gap.fits or length > silence_seconds {
      doubt_seconds = (doubt_seconds else 0.0) + length
    }

    // Among stray pulses, a gap can fit by chance, and mustn't drag the period with it. One of
    // several periods nearly always does.
    if gaps.last_items(4).all(recent => recent.fits)
        and (doubt_seconds is none or gap.periods == 1) {
      period = (period + gap.seconds) / (1.0 + F64(gap.periods))
    }

    // If the pulses soon go back to the settled period, those in between were false.
    is_recent = unsettled_seconds < silence_seconds
    unsettled_seconds += length
    if is_recent
        and gap.is_fault()
        and not is_near(period, settled)
        and steady_period(ahead) is some(fresh)
        and is_near(fresh, settled) {
      (period, doubt_seconds) = (fresh, none)
    } else if (is_near(period, settled) or not is_recent)
        and gaps.last_items(steady_gaps).all(recent => recent.fits) {
      (settled, unsettled_seconds) = (period, 0.0)
    }

    is_lost = (doubt_seconds else continue) > silence_seconds
    if not is_lost and split_period(ahead, sure_period) is some(whole) {
      (period, doubt_seconds) = (whole, none)
    } else if steady_period(ahead) is some(fresh) {
      is_jump = not is_lost and is_multiple(max(fresh, sure_period), min(fresh, sure_period))
      (period, doubt_seconds) = (if is_jump { sure_period } else { fresh }, none)
    }
  }

  gaps
}

// The period at the start of these gaps, if extra pulses steadily split one like `known` into
// parts. The true pulses are still among them, so the speed can be followed.
fn split_period(seconds: [F64], known: F64) -> F64? {
  sums = List.filled_by(min(seconds.size, max_parts), last => math.sum(seconds[..=last]))
  parts = 1 + try sums.find_min_by(sum => (sum - known).abs())
  if parts == 1 or not is_near(sums[parts - 1], known) { return none }
  wholes = min(seconds.size / parts, steady_gaps)
  steady_period(List.filled_by(wholes, at => math.sum(seconds[at * parts..(at + 1) * parts])))
}

fn fit(seconds: F64, period: F64) -> Gap {
  // A count that's too large for an Int is still large enough for `repair` to refuse.
  periods = (seconds / period).round().to_int_clamped(1)
  Gap { seconds, periods, fits: is_near(seconds / F64(periods), period) }
}

// The period at the start of these gaps, if they begin with a steady run.
fn steady_period(seconds: [F64]) -> F64? {
  if seconds.size < steady_gaps { return none }
  for index in 1..steady_gaps {
    if not is_near(seconds[index], seconds[index - 1]) { return none }
  }

  // The first alone may be what a stray pulse left of a period.
  (seconds[0] + seconds[1]) / 2.0
}

// Whether these gaps begin with a steady run in which the speed changes fast.
fn is_racing(seconds: [F64]) -> Bool {
  if steady_period(seconds) is none { return false }
  (first, last) = (seconds[0], seconds[steady_gaps - 1])
  max(first, last) > racing_ratio * min(first, last)
}

// Pulses at a multiple of the known rate, or at a whole fraction of it, are a fault of the sensor.
fn is_multiple(longer: F64, shorter: F64) -> Bool {
  gap = fit(longer, shorter)
  gap.periods > 1 and gap.fits
}

fn is_near(seconds: F64, period: F64) -> Bool { (seconds - period).abs() <= tolerance * period }
