// Speeds are compared, and windows are averaged, in steps of 1%.

// Each step spans this ratio of speeds.
pub const step_ratio = 1.01

pub fn speed_step(rpm: F64) -> Int {
  (rpm.ln() / step_ratio.ln()).floor().to_int() else panic("a speed is positive and finite")
}
