// Summaries of a list of numbers. Each is none if the list is empty.
import math
import sorted

// The value that has this fraction of the values below it.
pub fn quantile(values: [F64], fraction: F64) -> F64? {
  (try sorted.quantiles(values, [fraction]))[0]
}

pub fn median(values: [F64]) -> F64? { quantile(values, 0.5) }

pub fn mean(values: [F64]) -> F64? {
  if values.is_empty() { none } else { math.sum(values) / F64(values.size) }
}

// The lowest value and the highest.
pub fn extremes(values: [F64]) -> (F64, F64)? { (try values.min(), try values.max()) }
