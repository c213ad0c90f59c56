// Splits a recording where the shaft turns from speeding up to slowing down, or back. The load
// differs from one pass to the next, so levels can only be compared within a pass.
//
// `speeds` is always the speed of each window, in order of time.
import ./curves { step_ratio }

// A speed that goes back by less than this ratio has only wobbled.
const wobble_ratio = 1.1

// The windows from `first` up to `end`. A short pass may have none that's clear of its turns.
pub data Pass { first: Int, end: Int }

// There's always at least one pass.
pub fn split(speeds: [F64]) -> List<Pass> {
  // In a narrow sweep, going back over half of it is more than a wobble.
  range = if (speeds.min(), speeds.max()) is (some(low), some(high)) { high / low } else { 1.0 }
  ends = [0] + turns(speeds, range.sqrt().clamp(step_ratio.powi(3), wobble_ratio)) + [speeds.size]

  var passes = List<Pass>(), first = 0
  for index in 1..ends.size - 1 {
    from = ends[index - 1]
    (before, after) = around_turn(speeds[from..ends[index + 1]], ends[index] - from)
    passes.push(Pass { first, end: max(first, from + before) })
    first = from + after
  }

  passes.push(Pass { first, end: speeds.size })
  passes
}

// The positions at which the speed has come one way and then goes back, both by more than `ratio`.
fn turns(speeds: [F64], ratio: F64) -> List<Int> {
  var found = List<Int>(), is_rising: Bool? = none, top = 0, bottom = 0
  for index, rpm in speeds {
    if rpm > speeds[top] { top = index }
    if rpm < speeds[bottom] { bottom = index }
    if is_rising != true and rpm > ratio * speeds[bottom] {
      if is_rising == false { found.push(bottom) }
      (is_rising, top) = (true, index)
    } else if is_rising != false and ratio * rpm < speeds[top] {
      if is_rising == true { found.push(top) }
      (is_rising, bottom) = (false, index)
    }
  }

  found
}

// The first window that may hold the load of either side of a turn, and the one after the last.
// The shaft may wait at a turn, and the load may change at any time while it does. One more window
// on each side overlaps those by more than half.
fn around_turn(speeds: [F64], turn: Int) -> (Int, Int) {
  (low, high) = (speeds[turn] / step_ratio, speeds[turn] * step_ratio)
  first = speeds.find_where(rpm => low <= rpm <= high) else panic("a turn is near itself")
  last = speeds.find_last_where(rpm => low <= rpm <= high) else panic("a turn is near itself")
  (max(first - 1, 0), min(last + 2, speeds.size))
}
