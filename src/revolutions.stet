// Decides which revolutions can be trusted, and where the analysis windows go.
import ./tach { Pulse }
import ./tracks { Window }

pub type PulsesPerRevolution = Int where it >= 1

pub type Verdict = kept | too_many_repairs | stray_pulse

pub data Census { kept: Size, too_many_repairs: Size, stray_pulse: Size }

pub fn default_max_repaired(per_revolution: PulsesPerRevolution) -> Int {
  max(per_revolution / 10, 1)
}

// The pulses that time `count` revolutions. They include the pulses at both ends, so the one that
// two revolutions share counts against each of them.
pub fn pulses_of(
  pulses: [Pulse],
  per_revolution: PulsesPerRevolution,
  first: Int,
  count: Int,
) -> [Pulse] {
  pulses[first * per_revolution..(first + count) * per_revolution + 1]
}

// Gives a verdict on each whole revolution, starting from the first pulse.
pub fn judge(
  pulses: [Pulse],
  per_revolution: PulsesPerRevolution,
  max_repaired: Int,
) -> List<Verdict> {
  claim result.size == max(pulses.size - 1, 0) / per_revolution
  claim every index, verdict in result {
    spec own = pulses[index * per_revolution..(index + 1) * per_revolution + 1]
    spec repairs = own.count(pulse => pulse.kind == :repaired)
    (verdict == :too_many_repairs) == (repairs > max_repaired)
      and (verdict == :kept) == (repairs <= max_repaired and own.all(pulse => pulse.kind != :stray))
  }

  List.filled_by(max(pulses.size - 1, 0) / per_revolution, index => {
    verdict_on(pulses_of(pulses, per_revolution, index, 1), max_repaired)
  })
}

fn verdict_on(pulses: [Pulse], max_repaired: Int) -> Verdict {
  if pulses.count(pulse => pulse.kind == :repaired) > max_repaired { return :too_many_repairs }
  if pulses.any(pulse => pulse.kind == :stray) { :stray_pulse } else { :kept }
}

pub fn census(verdicts: [Verdict]) -> Census {
  claim result.kept + result.too_many_repairs + result.stray_pulse == verdicts.size
  claim result.kept == verdicts.count(verdict => verdict == :kept)
  claim result.too_many_repairs == verdicts.count(verdict => verdict == :too_many_repairs)

  var counts = Census { kept: 0, too_many_repairs: 0, stray_pulse: 0 }
  for verdict in verdicts {
    match verdict {
      :kept => counts.kept += 1
      :too_many_repairs => counts.too_many_repairs += 1
      :stray_pulse => counts.stray_pulse += 1
    }
  }

  counts
}

spec fn all_kept(verdicts: [Verdict], first: Int, count: Int) -> Bool {
  every index in first..first + count { verdicts.get(index) == :kept }
}

// Returns the first revolution of each window. Windows overlap by three quarters, since their
// taper gives little weight to the ends, and they start afresh after a revolution that's left out.
pub fn window_starts(verdicts: [Verdict], window: Window) -> List<Int> {
  claim every start in result {
    0 <= start
      and start + window <= verdicts.size
      and every index in start..start + window { verdicts[index] == :kept }
  }

  // No room is wasted: wherever a window would fit, one starts there or under a quarter earlier.
  claim every first in 0..verdicts.size - window + 1 {
    if all_kept(verdicts, first, window) {
      any start in result { first - window / 4 < start <= first }
    }
  }

  var starts = List<Int>(), start = 0
  for index, verdict in verdicts {
    invariant 0 <= start <= index < start + window
    invariant every first in 0..start {
      if first + window <= verdicts.size and all_kept(verdicts, first, window) {
        any earlier in starts { first - window / 4 < earlier <= first }
      }
    }

    if verdict != :kept {
      start = index + 1
    } else if index + 1 - start == window {
      starts.push(start)
      start += window / 4
    }
  }

  starts
}
