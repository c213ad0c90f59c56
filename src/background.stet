// What stays at a fixed frequency through the sweep: noise, hum and the ringing of the structure.
//
// It's measured between the tracks, in cells of frequency. Anything else that's tied to rotation
// crosses a cell at only a few speeds, so it drops out of the median over all of them.
//
// hum_or_whine.stet says how this fits with the other ways of finding a hum.
import ./peaks { Peak, Sample }
import ./speed_steps { step_ratio }
import ./statistics { mean, median, quantile }
import ./tracks { lobe_lines }

// Each cell spans this ratio of frequencies, and they reach down to 1/7750 of the highest.
const cell_ratio = 1.01
const cell_count = 900

// A cell's level is unknown unless it was clear of the tracks at this many speeds.
const min_speeds = 5

// With fewer speeds than this, an order and a fixed frequency look alike.
pub const sweep_speeds = 12

// An order also passes for a fixed frequency unless the sweep moves it well clear of where it was,
// by this many lines of the spectrum. That's three times the width of a tone.
pub const sweep_lines = 6 * lobe_lines

// A peak has to have this many times the power of the cells around it: 10 dB.
const min_rise = 10.0

// A valley is judged by the median of this many cells on each side, since one may dip by chance.
const valley_cells = 8

pub data Scale { highest_hertz: F64 }

// The frequency at a position on the scale, where cell n runs from n to n + 1.
fn Scale.hertz(self, position: F64) -> F64 {
  @highest_hertz * cell_ratio.pow(position - F64(cell_count))
}

fn Scale.position(self, hertz: F64) -> F64 {
  F64(cell_count) + (hertz / @highest_hertz).ln() / cell_ratio.ln()
}

// The first cell in or beside a band, and the one after the last. A hum may fall on a cell's edge.
pub fn Scale.cells_around(self, low_hertz: F64, high_hertz: F64) -> (Int, Int) {
  first = (@position(low_hertz) - 1.0).floor().to_int_clamped(0, cell_count)
  (first, (@position(high_hertz) + 1.0).ceil().to_int_clamped(first, cell_count))
}

// The power per hertz in each cell, or none where it couldn't be seen.
pub type Cells = List<F64?>

// Converts one window's spectrum, in which any lines that mustn't count are none.
pub fn Scale.cells(self, lines: [F64?], line_hertz: F64) -> Cells {
  List.filled_by(cell_count, cell => {
    // A cell that's narrower than a line borrows from the lines beside it.
    first = (@hertz(F64(cell)) / line_hertz - 1.0).round().to_int_clamped(0, lines.size)
    end = (@hertz(F64(cell + 1)) / line_hertz + 2.0).round().to_int_clamped(first, lines.size)
    (try mean(lines[first..end].filter_map(power => power))) / line_hertz
  })
}

// `by_cell` has each cell's level at each speed.
pub type Background {
  pub readonly scale: Scale,
  speeds: Size,
  by_cell: List<List<F64?>>,
  medians: Cells,
}

// Takes the windows' cells, grouped by speed from the lowest up, so that a long stay at one speed
// counts just once.
pub fn Background.new(scale: Scale, by_speed: [List<Cells>]) -> Background {
  by_cell = List.filled_by(cell_count, cell => {
    by_speed.map(windows => mean(windows.filter_map(cells => cells[cell])))
  })

  medians = by_cell.map(levels => seen_quantile(levels, 0.5, min_speeds))
  Background { scale, speeds: by_speed.size, by_cell, medians }
}

// A short pass may never see a hum clear of the tracks, so it goes by the whole recording there.
pub fn Background.fill_from(edit self, whole: Background) {
  for cell in 0..cell_count { @medians[cell] = @medians[cell] else whole.medians[cell] }
}

pub fn Background.is_sweep(self) -> Bool { @speeds >= sweep_speeds }

// The power that a band of frequencies typically holds when no track is in it, or none if that's
// unknown. It goes by the loudest cell.
pub fn Background.power_between(self, low_hertz: F64, high_hertz: F64) -> F64? {
  (first, end) = @scale.cells_around(low_hertz, high_hertz)
  (try @medians[first..end].filter_map(level => level).max()) * (high_hertz - low_hertz)
}

// The peaks that stay at one frequency. `line_hertz` is the width of the coarsest spectrum's lines.
pub fn Background.peaks(self, line_hertz: F64) -> List<Peak> {
  whole = @peaks_at(0, @speeds, sweep_speeds, min_rise)
    .filter(peak => @span() * peak.hertz >= F64(sweep_lines) * line_hertz)
  @staying_put(whole)
}

// The share by which the speed changes over the speeds that were seen.
fn Background.span(self) -> F64 { F64(@speeds) * (step_ratio - 1.0) }

// The candidates that are there at both the slower speeds and the faster.
// A wide family of sidebands never leaves the middle of its range, but its center moves by half
// the span between the slower half of the sweep and the faster.
pub fn Background.staying_put(self, candidates: [Peak]) -> List<Peak> {
  if candidates.is_empty() { return [] }
  slower = @peaks_at(0, @speeds / 2, min_speeds, min_rise / 2.0)
  faster = @peaks_at(@speeds / 2, @speeds, min_speeds, min_rise / 2.0)
  candidates.filter(peak => {
    slower.any(slow => faster.any(fast => {
      peak.covers(slow.hertz)
        and peak.covers(fast.hertz)
        and fast.hertz - slow.hertz < @span() / 4.0 * peak.hertz
    }))
  })
}

// The peaks over a range of speeds, among the cells that were seen at `least_seen` of them.
fn Background.peaks_at(self, first: Int, end: Int, least_seen: Int, rise: F64) -> List<Peak> {
  var steady = List<(F64, F64)>()
  for cell, levels in @by_cell {
    // What's fixed is there at every speed, so it shows even among the quietest quarter of them.
    if seen_quantile(levels[first..end], 0.25, least_seen) is some(power) {
      steady.push((@scale.hertz(F64(cell) + 0.5), power))
    }
  }

  samples = List.filled_by(steady.size, index => {
    (hertz, power) = steady[index]
    nearby = steady[max(index - valley_cells, 0)..min(index + valley_cells + 1, steady.size)]
    around = median(nearby.map(cell => cell.1)) else panic("a cell is near itself")
    Sample { hertz, power, least: power, most: max(power, around) }
  })

  peaks.find(samples, rise)
}

// A quantile of the levels that could be seen, if there are enough of them.
fn seen_quantile(levels: [F64?], fraction: F64, least_seen: Int) -> F64? {
  seen = levels.filter_map(level => level)
  if seen.size < least_seen { none } else { quantile(seen, fraction) }
}
