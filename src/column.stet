// Reads the samples or the pulse times: a text file with one number on each line.

// Far beyond any measurement, and small enough that sums of squares stay finite.
const max_magnitude = 1e100

// Pulses within this many seconds count as simultaneous, which keeps every speed finite.
const least_gap = 1e-12

pub type Content = samples | pulse_times

pub table Fault | message: Str {
  not_a_number  | "expected one number"
  too_large     | "the number is too large"
  gap           | "a blank line among the numbers may be a lost value"
  not_rising    | "each pulse has to come after the one before it"
}

pub data BadLine { line_number: Int, fault: Fault }

pub BadLine is Shown {
  fn text(self) -> Text { "line {@line_number}: {@fault.message}" }
}

pub type Column {
  content: Content,
  values: List<F64> = [],
  line_number: Int = 0,
  blank_line: Int? = none,  // The first one since the numbers began.
}

pub fn Column.new(content: Content) -> Column { Column { content } }

// Takes the next line. A line that begins with # is a comment.
pub fn Column.add(edit self, line: [u8]) {
  @line_number += 1
  text = line.trim()
  if text.starts_with("#") { return }
  if text.is_empty() {
    if @blank_line is none and not @values.is_empty() { @blank_line = @line_number }
    return
  }

  // Skipping a lost sample would shift all the later ones against the pulses.
  if @content == :samples and @blank_line is some(line_number) {
    fail BadLine { line_number, fault: :gap }
  }

  value = text.to_float() else fail @bad_line(:not_a_number)
  if value.is_nan() { fail @bad_line(:not_a_number) }
  if value.abs() > max_magnitude { fail @bad_line(:too_large) }
  if @content == :pulse_times and @values.last() is some(last) and value <= last + least_gap {
    fail @bad_line(:not_rising)
  }

  @values.push(value)
}

pub fn Column.finish(take self) -> List<F64> { take @values }

fn Column.bad_line(self, fault: Fault) -> BadLine { BadLine { line_number: @line_number, fault } }
