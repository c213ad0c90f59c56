// The names and figures that several kinds of output word in the same way.
import ./curves { Point, decibels }
import ./tracks { Track, full_name }
import ./train { Pair }

// Whether the text has the full name of each track that has several sources.
pub spec fn names_groups(text: [u8], tracks: [Track]) -> Bool {
  every track in tracks {
    if track.sources.size > 1 { text.contains(full_name(track)) }
  }
}

pub fn title(track: Track) -> Text {
  claim result
    == full_name(track) + if track.sources.size > 1 { " (too close to tell apart)" } else { "" }

  if track.sources.size == 1 { track.name() } else { "{track.name()} (too close to tell apart)" }
}

pub fn order_label(track: Track) -> Text { span(track.lowest_order(), track.highest_order(), 2) }

// A range, or one number if its ends look the same.
pub fn span(low: F64, high: F64, places: Size) -> Text {
  (from, to) = (low.to_fixed(places), high.to_fixed(places))
  if from == to { from } else { "{from}-{to}" }
}

pub fn described(point: Point) -> Text {
  "{level(point.power)} dB at {point.rpm.to_fixed(0)} rpm and {point.hertz.to_fixed(0)} Hz"
}

pub fn level(power: F64) -> Text {
  if power == 0.0 { return "-inf" }
  (decibels(power).round_to(1) + 0.0).to_fixed(1)  // Adding 0 turns a -0 into 0.
}

// How to tell a mixed track's meshes from its other sources.
pub fn advice(track: Track) -> Text {
  window = track.separating_window() else return "No window separates them."
  "Try --window {window}."
}

pub fn gears(pair: Pair) -> Text {
  "{pair.driver} {pair.driver_teeth}T : {pair.driven} {pair.driven_teeth}T"
}

pub fn indented(text: Str) -> Text { text.lines().map(line => "  {line}\n").join("") }
