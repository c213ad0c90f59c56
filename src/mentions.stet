// Lemmas on what a text contains, for the proofs about the report.

// Text that's put before and after loses nothing.
pub proof fn still_contains(before: [u8], text: [u8], after: [u8], part: [u8]) {
  require text.contains(part)
  claim (before + text + after).contains(part)

  prove every at in 0..text.size + 1 {
    if appears_at(text, part, at) { appears_at(before + text + after, part, before.size + at) }
  }
}

pub proof fn contains_middle(before: [u8], part: [u8], after: [u8]) {
  claim (before + part + after).contains(part)

  prove appears_at(before + part + after, part, before.size)
}

pub proof fn join_contains(texts: [[u8]], separator: [u8], index: Int, part: [u8]) {
  require 0 <= index < texts.size, texts[index].contains(part)
  claim texts.join(separator).contains(part)
  decreases texts.size

  if texts.size > 1 {
    spec earlier = texts[..texts.size - 1]
    spec last = texts[texts.size - 1]
    if index < earlier.size {
      join_contains(earlier, separator, index, part)
      still_contains("", earlier.join(separator), separator + last, part)
    } else {
      still_contains(earlier.join(separator) + separator, last, "", part)
    }
  }
}
