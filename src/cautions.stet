// The lines that say why the verdict or the ranking may be wrong.
//
// Each kind comes after the spec function that says when it's due. Those spell out their conditions
// and words again on purpose, so that one slip can't change both.
import ./analysis { Analysis, Finding }
import ./curves
import ./ranking
import ./tracks { Track, full_name }
import ./train { Train }
import ./wording { advice, described }

// If less of the recording than this was measured, the verdict gets a caution.
const enough_percent = 90

// Whether the text warns of each thing that could make the verdict name the wrong group.
pub spec fn warns(text: [u8], found: Analysis) -> Bool {
  warns_of_loss(text, found.coverage.measured_percent)
    and warns_of_knock(text, found)
    and warns_of_other_source(text, found)
    and every finding in found.findings { warns_of_rate(text, finding) }
    and every finding in found.findings { warns_of_hum(text, finding, found.is_sweep) }
}

// A line for each reason to doubt the verdict.
pub fn of_verdict(found: Analysis) -> Text {
  claim warns(result, found)

  few_speeds_caution(found)
    + found.with_mesh().map(finding => fixed_frequency_caution(finding, found.is_sweep)).join("")
    + coverage_caution(found)
    + found.with_mesh().map(finding => rate_caution(finding)).join("")
    + knock_caution(found)
    + mixed_caution(found)
}

// A line for each reason to doubt the ranking.
pub fn of_ranking(train: Train, found: Analysis) -> Text {
  claim warns(result, found)

  // No line has the level of a whine that isn't lasting, without a caution.
  claim every entry in ranking.rank(train.meshes, found.findings) {
    if entry.standing is :whines(whine) and not whine.is_lasting {
      if found.is_sweep {
        result.contains("Caution: " + full_name(whine.track) + " whines too briefly")
      } else {
        result.contains("Caution: too few speeds")
      }
    }
  }

  var text = of_verdict(found)
  if not found.is_sweep { return text }

  // Each name gets the knock's caution once, though the verdict and several lines may share it.
  var cautioned = List<Text>()
  if blamed_for_a_knock(found) is some(blamed) { cautioned.push(blamed.name()) }
  entries = ranking.rank(train.meshes, found.findings)
  for done, entry in entries {
    invariant warns(text, found)
    invariant every name in cautioned { text.contains("Caution: " + name + " whines too briefly") }
    invariant every earlier in entries[..done] {
      if earlier.standing is :whines(whine) and not whine.is_lasting {
        text.contains("Caution: " + full_name(whine.track) + " whines too briefly")
      }
    }

    if entry.standing is :whines(whine) and not whine.is_lasting {
      name = whine.track.name()
      if not cautioned.has(name) {
        text.add(knock_sentence(name) + "\n")
        cautioned.push(name)
      }
    }
  }

  text
}

spec fn warns_of_hum(text: [u8], finding: Finding, is_sweep: Bool) -> Bool {
  if finding.may_be_hum and finding.track.has_mesh() and finding.loudest_whine() is not none {
    if not is_sweep {
      text.contains("Caution: too few speeds")
    } else if not finding.moves_clear {
      text.contains("Caution: the speed changes too little to tell " + full_name(finding.track))
    } else {
      text.contains("Caution: " + full_name(finding.track) + " may be a hum")
    }
  }
}

fn few_speeds_caution(found: Analysis) -> Text {
  claim if not found.is_sweep { result.starts_with("Caution: too few speeds") }

  if found.is_sweep { return "" }
  "Caution: too few speeds were seen to tell whine from a fixed frequency.\n"
}

// Says why a track's whine may be a fixed frequency, unless the caution for too few speeds covers
// every track.
fn fixed_frequency_caution(finding: Finding, is_sweep: Bool) -> Text {
  if not is_sweep { return "" }
  loudest = finding.loudest_whine() else return ""
  if not finding.moves_clear { return little_change_caution(finding.track) }
  if finding.may_be_hum { wait_caution(finding.track, loudest.rpm) } else { "" }
}

fn little_change_caution(track: Track) -> Text {
  "Caution: the speed changes too little to tell {track.name()} from a fixed frequency.\n"
}

fn wait_caution(track: Track, rpm: F64) -> Text {
  "Caution: {track.name()} may be a hum, as it's only so loud while the shaft waits at {rpm.to_fixed(0)} rpm.\n"
}

spec fn warns_of_loss(text: [u8], percent: Int) -> Bool {
  if percent < 90 {
    text.contains("Caution: only " + signed_decimal(percent) + "% of the recording")
  }
}

fn coverage_caution(found: Analysis) -> Text {
  claim warns_of_loss(result, found.coverage.measured_percent)

  percent = found.coverage.measured_percent
  if percent >= enough_percent { return "" }
  "Caution: only {percent}% of the recording was measured, so a louder whine may have been missed.\n"
}

spec fn warns_of_rate(text: [u8], finding: Finding) -> Bool {
  if finding.exceeds_rate and any source in finding.track.sources { source.origin is :mesh(_, 1) } {
    text.contains("Caution: " + full_name(finding.track) + " is too high for the sample rate")
  }
}

fn rate_caution(finding: Finding) -> Text {
  claim warns_of_rate(result, finding)

  // Most runs lose their highest harmonics, so a silent one gets no caution.
  matters = finding.track.has_first_harmonic() or finding.loudest_whine() is not none
  if not (finding.exceeds_rate and matters) { return "" }
  speeds = if finding.curve.last() is some(top) {
    "above {top.rpm.to_fixed(0)} rpm"
  } else {
    "at every speed"
  }

  "Caution: {finding.track.name()} is too high for the sample rate {speeds}.\n"
}

spec fn warns_of_knock(text: [u8], found: Analysis) -> Bool {
  if found.culprit() is some((blamed, _))
      and not curves.has_lasting_whine(blamed.curve)
      and not blamed.lasts_on_a_pass {
    if found.is_sweep {
      text.contains("Caution: " + full_name(blamed.track) + " whines too briefly")
    } else {
      text.contains("Caution: too few speeds")
    }
  }
}

fn knock_caution(found: Analysis) -> Text {
  claim if found.is_sweep { warns_of_knock(result, found) }

  blamed = blamed_for_a_knock(found) else return ""
  var line = knock_sentence(blamed.name())
  if found.loudest_lasting(track => track.has_mesh()) is some((other, point)) {
    line.add(" The loudest lasting whine is {other.track.name()}, {described(point)}.")
  }

  line + "\n"
}

// The blamed track, if its whine doesn't last though the sweep gave it room to.
fn blamed_for_a_knock(found: Analysis) -> Track? {
  (blamed, _) = try found.culprit()
  if found.is_sweep and not blamed.is_lasting() { blamed.track } else { none }
}

fn knock_sentence(name: Str) -> Text { "Caution: {name} whines too briefly to tell from a knock." }

spec fn warns_of_other_source(text: [u8], found: Analysis) -> Bool {
  if found.culprit() is some((blamed, _))
      and any source in blamed.track.sources { source.origin is :other(_, _, _) } {
    text.contains("Caution: " + full_name(blamed.track) + " may not be gear whine. ")
  }
}

fn mixed_caution(found: Analysis) -> Text {
  claim warns_of_other_source(result, found)

  (blamed, _) = found.culprit() else return ""
  if not blamed.track.is_mixed() { return "" }
  var line = "Caution: {blamed.track.name()} may not be gear whine. {advice(blamed.track)}"
  if found.loudest_lasting(track => track.has_mesh() and not track.is_mixed())
      is some((gears_alone, point)) {
    line.add(
      " The loudest lasting whine of gears alone is {gears_alone.track.name()}, {described(point)}."
    )
  }

  line + "\n"
}
