// Finds the bursts of false pulses that interference puts on the tachometer's line.
//
// A burst may hold most of the pulses, but it takes little of the time. So the usual gap between
// pulses is judged at even steps of time. Two tests compare the gaps with it, one after the other:
// 1. `runs` finds the bursts that are so fast that they're surely false. Each is then followed as
//    one gap, and all its pulses are stray.
// 2. `suspects` looks among the gaps that are left for slower bursts. These may be true pulses, so
//    they're followed like any others, but they get no say in which period is the true one.
import ./periods { steady_gaps, tolerance }
import ./statistics { median }

// A burst's gaps are this many times shorter than the usual ones, both before and after it. Up to
// three times, it may be the other pulses that are missing.
const least_ratio = 3.5

// The usual gap on one side is the median of this many samples, this far apart, so that a burst of
// up to a second doesn't move it.
const side_samples = 9
const sample_seconds = 0.25

// Splits the gaps into runs, each from its first gap to the one after its last. A burst is one run,
// and every other gap is a run by itself.
pub fn runs(seconds: [F64]) -> List<(Int, Int)> {
  var found = List<(Int, Int)>(), is_in_burst = false
  for index, usual in usual_gaps(seconds) {
    is_short = least_ratio * seconds[index] < usual
    if is_short and is_in_burst {
      found[found.size - 1].1 += 1
    } else {
      found.push((index, index + 1))
    }

    is_in_burst = is_short
  }

  found
}

// For each gap, whether it ends a whole run of gaps that are too short to fit the usual one.
pub fn suspects(seconds: [F64]) -> List<Bool> {
  usual = usual_gaps(seconds)
  List.filled_by(seconds.size, index => {
    seconds[..=index].last_items(steady_gaps).all(gap => gap < (1.0 - tolerance) * usual[index])
  })
}

// For each gap, the usual one before it or the usual one after it, whichever is shorter.
fn usual_gaps(seconds: [F64]) -> List<F64> {
  marks = sampled(seconds)

  // A sample may fall in a dropout, so the gaps beside it have their say.
  samples = marks.map(index => median_from(seconds, index - side_samples / 2))
  var found = List<F64>()
  for next in 1..=marks.size {
    usual = min(median_from(samples, next - side_samples), median_from(samples, next))
    found.grow_to(marks.get(next) else seconds.size, usual)
  }

  found
}

// The position of the first gap, and of the next one each time that `sample_seconds` have passed.
fn sampled(seconds: [F64]) -> List<Int> {
  var marks = List<Int>(), elapsed = sample_seconds
  for index, length in seconds {
    if elapsed >= sample_seconds {
      marks.push(index)
      elapsed = 0.0
    }

    elapsed += length
  }

  marks
}

// The median of `side_samples` values from `first` on, or of the nearest ones if those run past an
// end.
fn median_from(values: [F64], first: Int) -> F64 {
  start = max(min(first, values.size - side_samples), 0)
  median(values[start..].first_items(side_samples)) else panic("there are values")
}
