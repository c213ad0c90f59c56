// Follows the shaft's period from each gap between pulses to the next.
//
// A shaft's speed can't jump, so each gap between pulses should be a whole number of periods, where
// the period follows the gaps before it. A median of the nearby gaps would be simpler, but it takes
// a long stretch in which every second pulse is missed for half the speed.
import math

// A gap may differ from the period by this fraction. The period is smoothed and lags by about two
// gaps, so it can follow a speed that changes by up to half of this with each pulse.
pub const tolerance = 0.2

// This many similar gaps in a row show the period afresh.
pub const steady_gaps = 8

// The period follows a gap only if this many in a row have fit. Among stray pulses one gap often
// fits by chance, but seldom so many. It's half of a steady run, since waiting for a whole one
// loses a shaft that speeds up from a stop.
const fitting_gaps = 4

// A shaft is racing if its period changes by this ratio within those gaps.
const racing_ratio = 1.5

// After this long without a pulse that can be followed, the shaft may have any speed.
const silence_seconds = 1.0

// The period is followed through extra pulses that split it into as many parts as this.
const max_parts = 8

// A gap between two measured pulses, as a whole number of periods.
pub data Gap { seconds: F64, periods: Int, fits: Bool, is_in_doubt: Bool = false }

pub fn Gap.period(self) -> F64 { @seconds / F64(@periods) }
pub fn Gap.is_fault(self) -> Bool { @periods > 1 or not @fits }

// How far the period that's being followed can be trusted.
type Trust =
  | sure
  | doubted(Doubt)  // For up to a second after a stray pulse.
  | lost            // After a longer doubt, a silence or a stop. The shaft may have any speed.

// How long a doubt has lasted, and the period when it began.
data Doubt { seconds: F64, sure_period: F64 }

fn Doubt.prolonged(self, seconds: F64) -> Trust {
  longer = Doubt { ..self, seconds: @seconds + seconds }
  if longer.seconds > silence_seconds { :lost } else { :doubted(longer) }
}

// The last period that the shaft clearly had, in case false pulses draw the follower away from it.
data Settled { period: F64, seconds_ago: F64 = 0.0 }

data Follower {
  period: F64,  // What the next gap is measured against.
  trust: Trust = :sure,
  settled: Settled,
  was_racing: Bool = false,  // In the latest steady run.
}

// Counts the periods in each gap, given the period at the first.
pub fn follow(seconds: [F64], first_period: F64) -> List<Gap> {
  var gaps = List<Gap>()
  var follower = Follower { period: first_period, settled: Settled { period: first_period } }
  for index, length in seconds {
    gap = Gap { ..fit(length, follower.period), is_in_doubt: follower.trust is not :sure }
    gaps.push(gap)

    (behind, ahead) = (seconds[..=index].last_items(steady_gaps), seconds[index + 1..])
    follower.judge(gap, behind, ahead)
    if end_with_fits(gaps, fitting_gaps) { follower.adjust_to(gap) }
    follower.settle(gap, gaps, ahead)
    follower.end_doubt(ahead)
  }

  gaps
}

fn end_with_fits(gaps: [Gap], count: Size) -> Bool { gaps.last_items(count).all(gap => gap.fits) }

// Lowers the trust if this gap gives a reason to.
fn Follower.judge(edit self, gap: Gap, behind: [F64], ahead: [F64]) {
  if steady_period(behind) is not none { @was_racing = is_racing(behind) }

  // The shaft itself may outrun the period, as it does on either side of a stop.
  is_outrun = gap.is_fault() and (@was_racing or is_racing(ahead))
  @trust = match @trust {
    _ if is_outrun => :lost
    :sure if gap.fits and gap.seconds <= silence_seconds => :sure
    :sure => Doubt { seconds: 0.0, sure_period: @period }.prolonged(gap.seconds)
    :doubted(doubt) => doubt.prolonged(gap.seconds)
    :lost => :lost
  }
}

// A gap of several periods nearly always fits, so it only counts while the period is sure.
fn Follower.adjust_to(edit self, gap: Gap) {
  if @trust is :sure or gap.periods == 1 {
    @period = (@period + gap.seconds) / (1.0 + F64(gap.periods))
  }
}

// If the pulses soon go back to the settled period, those in between were false. Otherwise the
// period settles after a run of gaps that fit. `gap` is the last of `gaps`.
fn Follower.settle(edit self, gap: Gap, gaps: [Gap], ahead: [F64]) {
  is_recent = @settled.seconds_ago < silence_seconds
  @settled.seconds_ago += gap.seconds
  if is_recent and not is_near(@period, @settled.period) {
    if gap.is_fault() and steady_period(ahead) is some(fresh) and is_near(fresh, @settled.period) {
      @resume_at(fresh)
    }
  } else if end_with_fits(gaps, steady_gaps) {
    @settled = Settled { period: @period }
  }
}

// Takes the period afresh if it isn't sure, and the gaps ahead show it.
fn Follower.end_doubt(edit self, ahead: [F64]) {
  shown = match @trust {
    :sure => none
    :doubted(doubt) => period_after_doubt(ahead, doubt.sure_period)
    :lost => steady_period(ahead)
  }

  if shown is some(period) { @resume_at(period) }
}

fn Follower.resume_at(edit self, period: F64) { (@period, @trust) = (period, :sure) }

// The period at the start of these gaps, if they show it, when it was `known` under a second ago.
fn period_after_doubt(seconds: [F64], known: F64) -> F64? {
  if split_period(seconds, known) is some(whole) { return whole }
  fresh = try steady_period(seconds)
  if is_multiple(max(fresh, known), min(fresh, known)) { known } else { fresh }
}

// The period at the start of these gaps, if extra pulses steadily split one like `known` into
// parts. The true pulses are still among them, so the speed can be followed.
fn split_period(seconds: [F64], known: F64) -> F64? {
  sums = List.filled_by(min(seconds.size, max_parts), last => math.sum(seconds[..=last]))
  parts = 1 + try sums.find_min_by(sum => (sum - known).abs())
  if parts == 1 or not is_near(sums[parts - 1], known) { return none }
  wholes = min(seconds.size / parts, steady_gaps)
  steady_period(List.filled_by(wholes, at => math.sum(seconds[at * parts..(at + 1) * parts])))
}

pub fn fit(seconds: F64, period: F64) -> Gap {
  // A count that's too large for an Int is still large enough for `repair` to refuse.
  periods = (seconds / period).round().to_int_clamped(1)
  Gap { seconds, periods, fits: is_near(seconds / F64(periods), period) }
}

// The period at the start of these gaps, if they begin with a steady run.
fn steady_period(seconds: [F64]) -> F64? {
  if seconds.size < steady_gaps { return none }
  for index in 1..steady_gaps {
    if not is_near(seconds[index], seconds[index - 1]) { return none }
  }

  // The first alone may be what a stray pulse left of a period.
  (seconds[0] + seconds[1]) / 2.0
}

// Whether these gaps begin with a steady run in which the speed changes fast.
fn is_racing(seconds: [F64]) -> Bool {
  if steady_period(seconds) is none { return false }
  (first, last) = (seconds[0], seconds[steady_gaps - 1])
  max(first, last) > racing_ratio * min(first, last)
}

// Pulses at a multiple of the known rate, or at a whole fraction of it, are a fault of the sensor.
fn is_multiple(longer: F64, shorter: F64) -> Bool {
  gap = fit(longer, shorter)
  gap.periods > 1 and gap.fits
}

pub fn is_near(seconds: F64, period: F64) -> Bool { (seconds - period).abs() <= tolerance * period }
