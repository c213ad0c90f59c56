// Splits a recording where the shaft turns from speeding up to slowing down, or back. The load
// differs from one pass to the next, so levels can only be compared within a pass.
//
// `speeds` is always the speed of each window, in order of time.
import ./speed_steps { speed_step, step_ratio }
import ./statistics { extremes }

// A speed that goes back by less than this ratio has only wobbled.
const wobble_ratio = 1.1

// A window that's this many windows from a turn holds next to nothing of the other side.
const clear_depth = 3

// The windows from `first` up to `end`. A short pass may have none that's clear of its turns.
pub data Pass { first: Int, end: Int }

pub fn split(speeds: [F64]) -> List<Pass> {
  // The passes run from the first window to the last, in order, and no window is in two of them.
  claim result.size > 0 and result[0].first == 0 and result[result.size - 1].end == speeds.size
  claim every pass in result { 0 <= pass.first <= pass.end <= speeds.size }
  claim every later, pass in result {
    every earlier in result[..later] { earlier.end <= pass.first }
  }

  // In a narrow sweep, going back over half of it is more than a wobble.
  range = if extremes(speeds) is some((low, high)) { high / low } else { 1.0 }
  ends = [0] + turns(speeds, range.sqrt().clamp(step_ratio.powi(3), wobble_ratio)) + [speeds.size]

  var passes = List<Pass>(), first = 0
  for index in 1..ends.size - 1 {
    invariant 0 <= first <= ends[index]

    from = ends[index - 1]
    (before, after) = around_turn(speeds[from..ends[index + 1]], ends[index] - from)
    passes.push(Pass { first, end: max(first, from + before) })
    first = from + after
  }

  passes.push(Pass { first, end: speeds.size })
  passes
}

// The positions of the windows that carry one pass onward, through each step of speed just once.
// The load may change when the speed wobbles, so only these can be compared with each other.
pub fn onward(speeds: [F64]) -> List<Int> {
  (some(bottom), some(top)) =
    (speeds.find_min_by(rpm => rpm), speeds.find_min_by(rpm => -rpm)) else return []
  (start, finish) = (min(bottom, top), max(bottom, top))
  wobbles = turns(speeds, step_ratio)

  // A turn at either extreme has no clearer window to stand in for it, or for the one beside it.
  first = if wobbles.has(start) { start + 2 } else { 0 }
  end = if wobbles.has(finish) { finish - 1 } else { speeds.size }

  var kept = List<Int>(), furthest = Int.min_value()
  for index in clearest_crossings(speeds, wobbles, bottom < top) {
    step = if bottom < top { speed_step(speeds[index]) } else { -speed_step(speeds[index]) }
    if first <= index < end and step >= furthest {
      kept.push(index)
      furthest = step
    }
  }

  kept
}

// The positions of the windows that go the pass's own way. One that's near a wobble's turn may
// hold the load of the way back, so it's left out if clearer ones can stand in for it.
fn clearest_crossings(speeds: [F64], wobbles: [Int], is_rising: Bool) -> List<Int> {
  ends = [0] + wobbles + [speeds.size - 1]
  var kept = List<Int>(), covered = List<(F64, F64)>()
  for depth in reverse 0..=clear_depth {
    var ranges = List<(F64, F64)>()
    for run in 0..=wobbles.size {
      (from, to) = (ends[run], ends[run + 1])
      if wobbles.size > 0 and (speeds[from] < speeds[to]) != is_rising { continue }
      first = if run == 0 { from } else { from + depth }
      last = if run == wobbles.size { to } else { to - depth }
      if first > last { continue }
      ranges.push(extremes(speeds[first..=last]) else panic("the run has a window"))
      for index in first..=last {
        if not can_skip(speeds[index], covered) { kept.push(index) }
      }
    }

    covered.append(ranges)
  }

  kept.sorted()
}

// Whether a speed is in one of these ranges, or in a gap between two that's no wider than a wobble.
// A resonance can't hide in such a gap, as its skirts are wider.
fn can_skip(rpm: F64, covered: [(F64, F64)]) -> Bool {
  below = covered.filter(((low, _)) => low <= rpm).map(((_, high)) => high).max() else return false
  covered.any(((low, high)) => rpm <= high and low <= wobble_ratio * below)
}

// The positions at which the speed has come one way and then goes back, both by more than `ratio`.
fn turns(speeds: [F64], ratio: F64) -> List<Int> {
  var found = List<Int>(), is_rising: Bool? = none, top = 0, bottom = 0
  for index, rpm in speeds {
    if rpm > speeds[top] { top = index }
    if rpm < speeds[bottom] { bottom = index }
    if is_rising != true and rpm > ratio * speeds[bottom] {
      if is_rising == false { found.push(bottom) }
      (is_rising, top) = (true, index)
    } else if is_rising != false and ratio * rpm < speeds[top] {
      if is_rising == true { found.push(top) }
      (is_rising, bottom) = (false, index)
    }
  }

  found
}

// The first window that may hold the load of either side of a turn, and the one after the last.
// The shaft may wait at a turn, and the load may change at any time while it does. One more window
// on each side overlaps those by more than half.
fn around_turn(speeds: [F64], turn: Int) -> (Int, Int) {
  claim 0 <= result.0 <= turn < result.1 <= speeds.size

  (low, high) = (speeds[turn] / step_ratio, speeds[turn] * step_ratio)
  first = speeds[..=turn].find_where(rpm => low <= rpm <= high) else panic("a turn is near itself")
  beyond =
    speeds[turn..].find_last_where(rpm => low <= rpm <= high) else panic("a turn is near itself")
  (max(first - 1, 0), min(turn + beyond + 2, speeds.size))
}
