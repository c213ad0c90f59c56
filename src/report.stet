// The report that `analyze` prints: the verdict, the resonances and the levels of each track.
import unicode
import ./analysis { Analysis, Finding }
import ./cautions { warns }
import ./curves { Point, decibels }
import ./frames
import ./resonances { Resonance }
import ./speed_steps { step_ratio }
import ./tracks { full_name }
import ./train { Train }
import ./wording { described, gears, indented, level, order_label, span, title }

// The table of levels has about this many rows at most.
const max_rows = 30.0

pub fn sweep(train: Train, found: Analysis, low_rpm: F64, high_rpm: F64) -> Text {
  // The report opens by blaming a whole track, and never just some of its sources.
  claim if found.culprit() is some((blamed, _)) {
    result.starts_with("Loudest whine: " + full_name(blamed.track))
  }

  claim if found.culprit() is none { result.starts_with("No listed mesh stands out") }
  claim every finding in found.findings { result.contains(full_name(finding.track)) }
  claim warns(result, found)

  sections = List.filled_by(found.findings.size, index => track_section(found, index))
  parts: List<Text> = [
    verdict(found),
    "Sweep of {train.tach_shaft} from {low_rpm.to_fixed(0)} to {high_rpm.to_fixed(0)} rpm\n"
      + indented(coverage(found)),
    resonance_section(found),
    sections.join("\n"),
    levels(found.with_mesh(), low_rpm, high_rpm),
  ]

  prove every index, finding in found.findings {
    parts.join("\n").contains(full_name(finding.track))
  } by {
    join_contains(sections, "\n", index, full_name(finding.track))
  }

  parts.join("\n")
}

proof fn join_contains(texts: [[u8]], separator: [u8], index: Int, part: [u8]) {
  require 0 <= index < texts.size, texts[index].contains(part)
  claim texts.join(separator).contains(part)
  decreases texts.size

  if index < texts.size - 1 {
    join_contains(texts[..texts.size - 1], separator, index, part)
  }
}

// The lines that open the report: what's blamed, and any reasons to doubt it.
pub fn verdict(found: Analysis) -> Text {
  claim if found.culprit() is some((blamed, _)) {
    result.starts_with("Loudest whine: " + full_name(blamed.track))
  }

  claim if found.culprit() is none { result.starts_with("No listed mesh stands out") }
  claim warns(result, found)

  var text = "No listed mesh stands out from the background where it could be measured.\n"
  if found.culprit() is some((blamed, point)) {
    text = "Loudest whine: {title(blamed.track)}, {described(point)}\n"
  }

  if found.loudest_lasting(track => not track.has_mesh()) is some((other, point)) {
    text.add("Loudest other source: {title(other.track)}, {described(point)}\n")
  }

  text + cautions.of_verdict(found)
}

// Says how much of the input was used, and why the rest wasn't.
pub fn coverage(found: Analysis) -> Text {
  used = found.coverage
  counts = used.revolutions
  limit = found.settings.max_repaired.with_noun("repaired pulse", "repaired pulses")
  "pulses: {used.measured_pulses} measured, {used.repaired_pulses} repaired, "
    + "{used.outside_pulses} outside the recording\n"
    + "revolutions: {counts.kept} kept, {counts.too_many_repairs} left out with more than {limit}, "
    + "{counts.stray_pulse} left out with a stray pulse\n"
    + "windows of {found.settings.window} revolutions: {used.windows} used, "
    + "{used.unsteady_windows} skipped as the speed changes too fast\n"
}

fn resonance_section(found: Analysis) -> Text {
  if found.resonances.is_empty() { return "No resonance was found.\n" }
  var rows: List<List<Text>> = [["Hz", "range", "kind", "seen in"]]
  for resonance in found.resonances {
    var seen: List<Text> = if resonance.is_in_background { ["the background"] } else { [] }
    for response in resonance.responses.sorted_by(each => each.summit.top.rpm) {
      track = found.findings[response.track_index].track
      seen.push("{track.name()} at {response.summit.top.rpm.to_fixed(0)} rpm")
    }

    rows.push([
      resonance.peak.hertz.to_fixed(0),
      "{resonance.peak.low_hertz.to_fixed(0)}-{resonance.peak.high_hertz.to_fixed(0)}",
      if resonance.is_confirmed() { "fixed" } else { "possible" },
      seen.join("; "),
    ])
  }

  "Resonances\n" + indented(unicode.format_table(rows, [:right, :right]))
}

fn track_section(found: Analysis, track_index: Int) -> Text {
  claim result.contains(full_name(found.findings[track_index].track))

  finding = found.findings[track_index]
  var lines = List<Text>()
  for source in finding.track.sources {
    what = match source.origin {
      :mesh(pair, _) => gears(pair)
      :other(_, cycles, _) => "{cycles}"
      :shaft(_) => "once per turn"
    }

    lines.push("{source.name()} is {what}, order {source.order}")
  }

  if frames.is_too_slow(finding.track, found.settings.window) {
    lines.push("not measured: the order is too low for this --window")
  } else if finding.curve.is_empty() {
    lines.push("not measured: the order is too high for the sample rate")
  } else if finding.loudest_whine() is some(loudest) {
    if finding.curve.any(point => point.is_whine()) {
      lines.push("whines at {whine_speeds(finding.curve)} rpm")
    } else {
      lines.push("whines on a pass by itself, but not in the average over all of them")
    }

    where_heard = if finding.is_louder_on_a_pass() { ", on a pass by itself" } else { "" }
    lines.push("loudest: {described(loudest)}{where_heard}")
  } else {
    lines.push("no whine: it never stands out from the background")
  }

  for (low, high) in curves.holes(finding.curve) {
    lines.push("not measured between {low.to_fixed(0)} and {high.to_fixed(0)} rpm")
  }

  lines.append(found.resonances.filter_map(resonance => passage(resonance, finding, track_index)))
  "Order {order_label(finding.track)}: {title(finding.track)}\n" + indented(lines.join("\n"))
}

// Says what a track does at a resonance, if it reaches it.
fn passage(resonance: Resonance, finding: Finding, track_index: Int) -> Text? {
  kind = if resonance.is_confirmed() { "resonance" } else { "possible resonance" }
  name = "the {resonance.peak.hertz.to_fixed(0)} Hz {kind}"
  holes = curves.holes(finding.curve)
  if resonance.response_of(track_index) is some(response) {
    top = response.summit.top
    rise = decibels(response.summit.peak.rise).floor()
    is_cut_off = holes.any(((from, to)) => from / step_ratio < top.rpm < to * step_ratio)
    return "peaks on {name}: {described(top)}, a rise of at least {rise} dB"
      + if is_cut_off { ", and may be louder where it wasn't measured" } else { "" }
  }

  (low, high) = try resonance.crossing_rpm(finding.track, finding.curve)
  is_unseen = holes.any(((from, to)) => from < high and low < to)
  "passes {name} at {span(low, high, 0)} rpm, "
    + if is_unseen { "where it wasn't measured" } else { "with no clear peak of its own" }
}

fn whine_speeds(curve: [Point]) -> Text {
  var ranges = List<Text>()
  holes = curves.holes(curve)

  // A range ends where the whine does, and at each hole.
  for run in curve.chunks_by(point => (point.is_whine(), holes.count(hole => hole.0 < point.rpm))) {
    if run[0].is_whine() { ranges.push(span(run[0].rpm, run[run.size - 1].rpm, 0)) }
  }

  ranges.join(", ")
}

fn levels(findings: [Finding], low_rpm: F64, high_rpm: F64) -> Text {
  step = row_step(low_rpm, high_rpm)
  var rows: List<List<Text>> = [["rpm"]]
  for finding in findings { rows[0].push(order_label(finding.track)) }
  for row in row_of(low_rpm, step)..=row_of(high_rpm, step) {
    var cells: List<Text> = ["{F64(row) * step}"]
    for finding in findings {
      cells.push(level_cell(finding.curve.filter(point => row_of(point.rpm, step) == row)))
    }

    rows.push(cells)
  }

  "Level of each order against speed, in dB. Brackets mean no whine, and - not measured.\n"
    + indented(unicode.format_table(rows, List.filled(findings.size + 1, unicode.Align.right)))
}

fn level_cell(points: [Point]) -> Text {
  if points.is_empty() { return "-" }
  point = curves.average(points)
  if point.is_whine() { level(point.power) } else { "({level(point.power)})" }
}

// The smallest of 1, 2, 5, 10, 20 and so on that keeps the table short. A row is also two of a
// curve's steps wide, or some rows would fall between its points.
fn row_step(low_rpm: F64, high_rpm: F64) -> F64 {
  least = max((high_rpm - low_rpm) / max_rows, 2.0 * (step_ratio - 1.0) * high_rpm)
  var decade = 1.0
  loop {
    for multiple in [1.0, 2.0, 5.0] {
      if multiple * decade >= least { return multiple * decade }
    }

    decade *= 10.0
  }
}

fn row_of(rpm: F64, step: F64) -> Int {
  (rpm / step).round().to_int() else panic("a speed is finite")
}
